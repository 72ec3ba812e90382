// Every symbol, with each of its letters either left as it is or written as a capital.

import ../reading
import ./spellings

fn mixtures(symbol: Str) -> List<Text> {
  var starts: List<Text> = [""]
  for letter in symbol.chars {
    capital = spellings.in_capitals("{letter}")
    starts = starts.flat_map(start => ["{start}{letter}", "{start}{capital}"])
  }

  starts
}

test "a symbol in any mixture of cases is read just when it has one meaning" {
  for text in Set.of(spellings.symbols().flat_map(symbol => mixtures(symbol.text))) {
    match spellings.meanings(text) {
      [] => expect reading.parse("-4.70 {text}") fails :unknown_unit(text)
      [(prefix, unit)] =>
        expect reading.parse("-4.70 {text}").text() == "-4.70 {prefix.symbol}{unit.symbol}"
      else => expect reading.parse("-4.70 {text}") fails :ambiguous_unit(text)
    }
  }
}
