// Every symbol, with each of its letters either left as it is or written as a capital.

import ../reading
import ../tolerance { AllowanceError }
import ./support/spellings

fn mixtures(symbol: Str) -> List<Text> {
  var starts: List<Text> = [""]
  for letter in symbol.chars {
    capital = spellings.in_capitals("{letter}")
    starts = starts.flat_map(start => ["{start}{letter}", "{start}{capital}"])
  }

  starts
}

test "a symbol in any mixture of cases is read just when it has one meaning" {
  for text in Set.of(spellings.symbols().flat_map(symbol => mixtures(symbol.text))) {
    match spellings.meanings(text) {
      [] => expect reading.parse("-4.70 {text}") fails :unknown_unit(text)
      [(prefix, unit)] if not spellings.everyday.has(text) =>
        expect reading.parse("-4.70 {text}").text() == "-4.70 {prefix.symbol}{unit.symbol}"
      else => expect reading.parse("-4.70 {text}") fails :ambiguous_unit(text)
    }
  }
}

test "a term in any symbol is refused just when it's doubtful and greater than the nominal's size" {
  (sign, form) = each(("", "± T"), ("-", "+T / -0 %"), ("-", "+0 % / -(1 % + T)"))
  for symbol in spellings.symbols() {
    nominal = "{sign}2E{symbol.prefix.power} {symbol.unit.symbol}"
    for number in ["0", "1.999", "2.000", "2.001"] {
      text = "{nominal} {form.replace("T", "{number} {symbol.text}")}"
      if number == "2.001" and spellings.is_doubtful_prefix(symbol.prefix, symbol.unit) {
        expect tolerance.parse(text) fails AllowanceError.doubtful_prefix(symbol.text)
      } else {
        written = tolerance.parse(text).text()
        expect tolerance.parse(written).text() == written
      }
    }
  }
}
