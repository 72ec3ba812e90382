import ./tests/comparing { compared }
import ./tests/formatting { formatted }
import ./tests/subtracting { difference }

// The exact value, the count of digits, the prefix and the unit that a text is read as.
fn parts(text: Str) -> (Text, Int, Prefix, Unit) {
  reading = parse(text)
  sign = if reading.is_negative() { "-" } else { "" }
  value = "{sign}{reading.mantissa()}E{reading.exponent()}"
  (value, reading.digits(), reading.prefix(), reading.unit())
}

test parts {
  "4.70kΩ"               => ("470E1", 3, :kilo, :ohm)
  "-1.25E-3 A"           => ("-125E-5", 3, :base, :ampere)
  "3.3 V"                => ("33E-1", 2, :base, :volt)
  "12.0 mF"              => ("120E-4", 3, :milli, :farad)
  "4700 ohm"             => ("4700E0", 4, :base, :ohm)
  "000.0470 V"           => ("470E-4", 3, :base, :volt)
  "+9.99876500E+00V\r\n" => ("999876500E-8", 9, :base, :volt)
  " .5\u{a0}uA"          => ("5E-7", 1, :micro, :ampere)
  "5. s"                 => ("5E0", 1, :base, :second)
  "1e3kHz"               => ("1E6", 1, :kilo, :hertz)
  "0 V"                  => ("0E0", 1, :base, :volt)
  "-0.00 mV"             => ("-0E-5", 1, :milli, :volt)
}

test "an E is an exponent only if digits follow it" {
  expect parts("2eV") == ("2E0", 1, :base, :electronvolt)
  expect parts("2EV") == ("2E18", 1, :exa, :volt)
  expect parts("2E3V") == ("2E3", 1, :base, :volt)
  expect parts("2E3EeV") == ("2E21", 1, :exa, :electronvolt)
}

test "a malformed number is refused" {
  text =
    each("", " ", "V", ". V", "- 1 V", "--1 V", "1.2.3 V", "1,5 V", "1E+ V", "1E1.5 V", "NaN V")
  expect parse(text) fails :bad_number
}

test "only the ASCII hyphen is a minus" { expect parse("\u{2212}1.25 mA") fails :bad_number }

test "a letter that stands alone is a unit" { expect parse("4.7K").text() == "4.7 K" }

test "of two faults, a malformed number is blamed first, then the symbol, and then the range" {
  expect parse("1,5 FT") fails :bad_number
  expect parse("1E40000 FT") fails :ambiguous_unit("FT")
  expect parse("1E40000 xV") fails :unknown_unit("xV")
  expect parse("1E40000") fails :missing_unit
}

test "a unit is never guessed" {
  expect parse(each("4.70", "4.70 ", "1E3")) fails :missing_unit

  symbol = each("k", "Kohm", "v", "xV", "k Ω", "k7Ω", "000 V", "V DC", "E V", "°C")
  expect parse("4 {symbol}") fails :unknown_unit(symbol)
}

test "nothing after the unit is dropped" {
  symbol = each("V,junk", "V,", "V, 5.1 V", "V;", "V\n5.1 V", "V/m", "V2", "V\u{0}")
  expect parse("4.7 {symbol}") fails :unknown_unit(symbol)
}

test "38 digits are kept exactly, and more are refused" {
  nines = "9".repeat(38)
  expect parts("{nines} V") == ("{nines}E0", 38, :base, :volt)
  expect parts("0.{"0".repeat(100)}{nines} V") == ("{nines}E-138", 38, :base, :volt)
  expect parse("{nines}.0 V") fails :too_many_digits
  expect parse("1{"0".repeat(38)} V") fails :too_many_digits
}

test "the range is 1E-32000 to 1E32000, with the prefix counted" {
  expect parse(each("1E32000 V", "-1.000E31997 kV", "1E-32000 V", "1E32003 mV")) succeeds

  text = each(
    "1.001E32000 V",
    "1E32000 daV",
    "9.9E-32001 V",
    "0E-32001 V",
    "1E9223372036854775807 QV",
    "1E-99999999999999999999999 qV",
  )
  expect parse(text) fails :out_of_range
}

fn written(text: Str) -> Text { parse(text).text() }

test written {
  "4.70 KOHM"   => "4.70 kΩ"
  "4.70KΩ"      => "4.70 kΩ"
  "50.000 HZ"   => "50.000 Hz"
  "-12.50 UA"   => "-12.50 µA"
  "100 NF"      => "100 nF"
  "3.3 KV"      => "3.3 kV"
  "1.20 KWH"    => "1.20 kWh"
  "101.325 KPA" => "101.325 kPa"
  "-0.00 UV"    => "-0.00 µV"
  "2EHZ"        => "2 EHz"
  "2E3EEV"      => "2E3 EeV"
}

test "a reading from capitals is formatted, compared and subtracted like any other" {
  ohms = each("4.70 KOHM", "4.70KΩ")
  expect parse(ohms).digits() == 3 and compared(ohms, "4700 Ω") == :equal
  expect formatted("+4.74700000E+03 OHM") == "4.74700000 kΩ"
  expect formatted("1.5E-3KHZ") == "1.5 Hz"
  expect parse("2.45 GHZ").format(digits: 2) == "2.4 GHz"
  expect difference("1.0002 KHZ", "1000 Hz") == "0.0002 kHz"
  expect compared("1 KHZ", "1 KV") fails DifferentUnits { left: :hertz, right: :volt }
}

test "a symbol with a small letter isn't in capitals" {
  symbol = each("Kohm", "hz", "kHZ", "uv", "KHz", "kOHM", "\u{b5}OHM", "\u{3bc}HZ", "K\u{3c9}")
  expect parse("4.7 {symbol}") fails :unknown_unit(symbol)
}

test "capitals bring no new unit or prefix" {
  symbol = each("VDC", "OHMS", "KKV", "XV", "U", "PPM", "DB", "K OHM", "\u{39c}A")
  expect parse("4.7 {symbol}") fails :unknown_unit(symbol)
}

test "capitals with two meanings are refused" {
  symbol = each("MOHM", "MHZ", "MM", "MAH", "MPA", "US", "NS", "AH", "DAH")
  expect parse("1 {symbol}") fails :ambiguous_unit(symbol)
}

test "capitals that have an everyday meaning are refused" {
  (number, symbol) = each(
    ("5 ", "FT"),
    ("5 ", "GM"),
    ("5 ", "NM"),
    ("120 ", "AC"),
    ("12 ", "DC"),
    ("5 ", "G"),
    ("4.7", "M"),
  )
  expect parse("{number}{symbol}") fails :ambiguous_unit(symbol)
}

test "their SI symbols are read, and so are other capitals" {
  text = each("5 fT", "5 Gm", "5 nm", "120 aC", "12 dC", "5 g", "4.7 m")
  expect written(text) == text
  expect ["5 KG", "5 KM", "5 CM", "5 FA", "1013 HPA"].map(capitals => written(capitals))
    == ["5 kg", "5 km", "5 cm", "5 fA", "1013 hPa"]
}

test "capitals that are one of the SI's symbols keep that meaning" {
  expect parts("5 MV") == ("5E6", 1, :mega, :volt)
  expect parts("5 MΩ") == ("5E6", 1, :mega, :ohm)
  expect parts("5 PF") == ("5E15", 1, :peta, :farad)
  expect parts("5 PA") == ("5E15", 1, :peta, :ampere)
  expect parts("5 S") == ("5E0", 1, :base, :siemens)
}
