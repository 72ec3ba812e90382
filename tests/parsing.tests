// Which texts are readings, and what they hold. Symbols in capitals are in capitals.tests.

import ../reading { Prefix, Unit }
import ./support/model { Sample, contents, digits_shown, joined }
import ./support/shapes { Shape }

// The exact value, the count of digits, the prefix and the unit that a text is read as.
pub fn parts(text: Str) -> (Text, Int, Prefix, Unit) {
  parsed = reading.parse(text)
  sign = if parsed.is_negative() { "-" } else { "" }
  value = "{sign}{parsed.mantissa()}E{parsed.exponent()}"
  (value, parsed.digits(), parsed.prefix(), parsed.unit())
}

test parts {
  "4.70kΩ"               => ("470E1", 3, :kilo, :ohm)
  "-1.25E-3 A"           => ("-125E-5", 3, :base, :ampere)
  "3.3 V"                => ("33E-1", 2, :base, :volt)
  "12.0 mF"              => ("120E-4", 3, :milli, :farad)
  "4700 ohm"             => ("4700E0", 4, :base, :ohm)
  "000.0470 V"           => ("470E-4", 3, :base, :volt)
  "+9.99876500E+00V\r\n" => ("999876500E-8", 9, :base, :volt)
  " .5\u{a0}uA"          => ("5E-7", 1, :micro, :ampere)
  "5. s"                 => ("5E0", 1, :base, :second)
  "1e3kHz"               => ("1E6", 1, :kilo, :hertz)
  "0 V"                  => ("0E0", 1, :base, :volt)
  "-0.00 mV"             => ("-0E-5", 1, :milli, :volt)
}

test "an E is an exponent only if digits follow it" {
  expect parts("2eV") == ("2E0", 1, :base, :electronvolt)
  expect parts("2EV") == ("2E18", 1, :exa, :volt)
  expect parts("2E3V") == ("2E3", 1, :base, :volt)
  expect parts("2E3EeV") == ("2E21", 1, :exa, :electronvolt)
}

test "a malformed number is refused" {
  text =
    each("", " ", "V", ". V", "- 1 V", "--1 V", "1.2.3 V", "1,5 V", "1E+ V", "1E1.5 V", "NaN V")
  expect reading.parse(text) fails :bad_number
}

test "only the ASCII hyphen is a minus" {
  expect reading.parse("\u{2212}1.25 mA") fails :bad_number
}

test "38 digits are kept exactly, and more are refused" {
  nines = "9".repeat(38)
  expect parts("{nines} V") == ("{nines}E0", 38, :base, :volt)
  expect parts("0.{"0".repeat(100)}{nines} V") == ("{nines}E-138", 38, :base, :volt)
  expect reading.parse("{nines}.0 V") fails :too_many_digits
  expect reading.parse("1{"0".repeat(38)} V") fails :too_many_digits
}

test "the range is 1E-32000 to 1E32000, with the prefix counted" {
  expect reading.parse(each("1E32000 V", "-1.000E31997 kV", "1E-32000 V", "1E32003 mV")) succeeds

  text = each(
    "1.001E32000 V",
    "1E32000 daV",
    "9.9E-32001 V",
    "0E-32001 V",
    "1E9223372036854775807 QV",
    "1E-99999999999999999999999 qV",
  )
  expect reading.parse(text) fails :out_of_range
}

test "a letter that stands alone is a unit" { expect reading.parse("4.7K").text() == "4.7 K" }

test "a unit is never guessed" {
  expect reading.parse(each("4.70", "4.70 ", "1E3")) fails :missing_unit

  symbol = each("k", "Kohm", "v", "xV", "k Ω", "k7Ω", "000 V", "V DC", "E V", "°C")
  expect reading.parse("4 {symbol}") fails :unknown_unit(symbol)
}

test "nothing after the unit is dropped" {
  symbol = each("V,junk", "V,", "V, 5.1 V", "V;", "V\n5.1 V", "V/m", "V2", "V\u{0}")
  expect reading.parse("4.7 {symbol}") fails :unknown_unit(symbol)
}

test "of two faults, a malformed number is blamed first, then the symbol, and then the range" {
  expect reading.parse("1,5 FT") fails :bad_number
  expect reading.parse("1E40000 FT") fails :ambiguous_unit("FT")
  expect reading.parse("1E40000 xV") fails :unknown_unit("xV")
  expect reading.parse("1E40000") fails :missing_unit
}

test "a reading holds just what was written" (sample: Sample) {
  digits = if sample.digits().is_empty() { "0" } else { joined(sample.digits()) }
  parsed = sample.parse()
  expect contents(parsed)
    == (sample.is_negative, digits, sample.exponent(), digits.size, sample.unit)
  expect parsed.prefix() == sample.prefix
}

test "a reading of any shape holds what was written, and is formatted with its digits" (
  shape: Shape,
) {
  all_digits = shape.whole_text() + shape.fraction_text()
  significant = all_digits.trim_start_chars("0")
  if all_digits.is_empty() {
    expect reading.parse(shape.text()) fails :bad_number
  } else if significant.size > 38 {
    expect reading.parse(shape.text()) fails :too_many_digits
  } else {
    mantissa = if significant.is_empty() { "0" } else { significant }
    power = (shape.exponent?.value.power() else 0) + shape.prefix.power - shape.fraction_text().size
    parsed = reading.parse(shape.text())
    expect contents(parsed) == (shape.sign == :minus, mantissa, power, mantissa.size, shape.unit)
    expect parsed.prefix() == shape.prefix
    expect digits_shown(parsed.format()) == significant
    expect contents(reading.parse(parsed.format())) == contents(parsed)
  }
}

test "a reading with anything more before or after it is refused" (shape: Shape) {
  for extra in [",", ",junk", ";", "#", "\u{0}", "\u{200b}", "5 V,"] {
    expect reading.parse("{shape.text()}{extra}") fails _
    expect reading.parse("{extra}{shape.text()}") fails _
  }
}
