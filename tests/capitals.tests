// A symbol in capitals is read just when it has one meaning, and is then like any other.

import ../reading { DifferentUnits }
import ../tolerance { AllowanceError, FormError }
import ./comparing { compared }
import ./formatting { formatted }
import ./limits { limits_of }
import ./parsing { parts }
import ./sheets { sheet }
import ./subtracting { difference }
import ./support/model { contents }
import ./support/shapes { Shape }
import ./support/spellings

fn written(text: Str) -> Text { reading.parse(text).text() }

test written {
  "4.70 KOHM"   => "4.70 kΩ"
  "4.70KΩ"      => "4.70 kΩ"
  "50.000 HZ"   => "50.000 Hz"
  "-12.50 UA"   => "-12.50 µA"
  "100 NF"      => "100 nF"
  "3.3 KV"      => "3.3 kV"
  "1.20 KWH"    => "1.20 kWh"
  "101.325 KPA" => "101.325 kPa"
  "-0.00 UV"    => "-0.00 µV"
  "2EHZ"        => "2 EHz"
  "2E3EEV"      => "2E3 EeV"
}

test "a reading from capitals is formatted, compared and subtracted like any other" {
  ohms = each("4.70 KOHM", "4.70KΩ")
  expect reading.parse(ohms).digits() == 3 and compared(ohms, "4700 Ω") == :equal
  expect formatted("+4.74700000E+03 OHM") == "4.74700000 kΩ"
  expect formatted("1.5E-3KHZ") == "1.5 Hz"
  expect reading.parse("2.45 GHZ").format(digits: 2) == "2.4 GHz"
  expect difference("1.0002 KHZ", "1000 Hz") == "0.0002 kHz"
  expect compared("1 KHZ", "1 KV") fails DifferentUnits { left: :hertz, right: :volt }
}

test "capitals that are one of the SI's symbols keep that meaning" {
  expect parts("5 MV") == ("5E6", 1, :mega, :volt)
  expect parts("5 MΩ") == ("5E6", 1, :mega, :ohm)
  expect parts("5 PF") == ("5E15", 1, :peta, :farad)
  expect parts("5 PA") == ("5E15", 1, :peta, :ampere)
  expect parts("5 S") == ("5E0", 1, :base, :siemens)
}

test "a symbol with a small letter isn't in capitals" {
  symbol = each("Kohm", "hz", "kHZ", "uv", "KHz", "kOHM", "\u{b5}OHM", "\u{3bc}HZ", "K\u{3c9}")
  expect reading.parse("4.7 {symbol}") fails :unknown_unit(symbol)
}

test "capitals bring no new unit or prefix" {
  symbol = each("VDC", "OHMS", "KKV", "XV", "U", "PPM", "DB", "K OHM", "\u{39c}A")
  expect reading.parse("4.7 {symbol}") fails :unknown_unit(symbol)
}

test "capitals with two meanings are refused" {
  symbol = each("MOHM", "MHZ", "MM", "MAH", "MPA", "US", "NS", "AH", "DAH")
  expect reading.parse("1 {symbol}") fails :ambiguous_unit(symbol)
}

test "capitals that have an everyday meaning are refused" {
  (number, symbol) = each(
    ("5 ", "FT"),
    ("5 ", "GM"),
    ("5 ", "NM"),
    ("120 ", "AC"),
    ("12 ", "DC"),
    ("5 ", "G"),
    ("4.7", "M"),
  )
  expect reading.parse("{number}{symbol}") fails :ambiguous_unit(symbol)
}

test "the SI's own symbols for the everyday capitals are read" {
  text = each("5 fT", "5 Gm", "5 nm", "120 aC", "12 dC", "5 g", "4.7 m")
  expect written(text) == text
}

test "capitals that have no everyday meaning are read" {
  expect ["5 KG", "5 KM", "5 CM", "5 FA", "1013 HPA"].map(capitals => written(capitals))
    == ["5 kg", "5 km", "5 cm", "5 fA", "1013 hPa"]
}

// The symbol, with each of its letters either left as it is or written as a capital.
fn mixtures(symbol: Str) -> List<Text> {
  var starts: List<Text> = [""]
  for letter in symbol.chars {
    capital = spellings.in_capitals("{letter}")
    starts = starts.flat_map(start => ["{start}{letter}", "{start}{capital}"])
  }

  starts
}

test "a symbol in any mixture of cases is read just when it has one meaning" {
  for text in Set.of(spellings.symbols().flat_map(symbol => mixtures(symbol.text))) {
    match spellings.meanings(text) {
      [] => expect reading.parse("-4.70 {text}") fails :unknown_unit(text)
      [(prefix, unit)] if not spellings.everyday.has(text) =>
        expect reading.parse("-4.70 {text}").text() == "-4.70 {prefix.symbol}{unit.symbol}"
      else => expect reading.parse("-4.70 {text}") fails :ambiguous_unit(text)
    }
  }
}

// All that a caller can learn from reading a text.
fn outcome(text: Str) -> Text {
  parsed = reading.parse(text) catch e { return "refused, since {e}" }
  "{parsed} {contents(parsed)} {parsed.prefix()}"
}

test "capitals make no difference to a number of any shape" (shape: Shape) {
  capitals = spellings.in_capitals(shape.symbol())
  if spellings.meanings(capitals) is [(prefix, unit)] and not spellings.everyday.has(capitals) {
    expect outcome(shape.with_symbol(capitals))
      == outcome(shape.with_symbol("{prefix.symbol}{unit.symbol}"))
  } else {
    expect reading.parse(shape.with_symbol(capitals)) fails _
  }
}

test "a tolerance in capitals is like any other" {
  text = "10 KOHM+/-(35 PPM+0.05 OHM)"
  expect tolerance.parse(text).text() == "10 kΩ ± (35 ppm + 0.05 Ω)"
  expect limits_of(text) == ("9.9996 kΩ", "10.0004 kΩ")
  expect tolerance.parse(text).verdict(reading.parse("10000.4 OHM")) == :within
  expect tolerance.parse(text).verdict(reading.parse("10.00041 KOHM")) == :too_high
  expect sheet(text, "0.01 OHM") == ("9.99960 kΩ", "10.00040 kΩ")
  expect tolerance.parse("1 KHZ ± 1 UA") fails DifferentUnits { left: :ampere, right: :hertz }
}

test "each symbol of a tolerance is read by itself" {
  expect tolerance.parse("100 UF +80 % / -20000 nF").text() == "100 µF +80 % / -20000 nF"
  expect limits_of("100 UF +80 % / -20000 nF") == ("80 µF", "180 µF")
  expect tolerance.parse("1 kHz ± (1 PPM + 2 ppm + 3 HZ)").text()
    == "1 kHz ± (1 ppm + 2 ppm + 3 Hz)"
  expect tolerance.parse("100 NF ± 5 pF").text() == "100 nF ± 5 pF"
}

test "capitals with two meanings are refused in a tolerance" {
  expect tolerance.parse("10 MOHM ± 1 %") fails FormError.bad_nominal(:ambiguous_unit("MOHM"))
  expect tolerance.parse("10 OHM ± 5 MOHM") fails AllowanceError.bad_term(:ambiguous_unit("MOHM"))
  expect tolerance.parse("1 Wh ± 5 MWH") fails AllowanceError.bad_term(:ambiguous_unit("MWH"))
}

test "capitals that have an everyday meaning are refused in a tolerance" {
  expect tolerance.parse("4.7M ± 1 %") fails FormError.bad_nominal(:ambiguous_unit("M"))
  expect tolerance.parse("1 m ± 5 NM") fails AllowanceError.bad_term(:ambiguous_unit("NM"))
}
