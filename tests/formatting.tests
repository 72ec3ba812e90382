// `format` writes the rounded digits, and no others, under an engineering prefix.

import ../reading
import ./support/model { Sample, contents, digits_shown, joined, value_shown }

pub fn formatted(text: Str) -> Text { reading.parse(text).format() }

test formatted {
  "4.70kΩ"      => "4.70 kΩ"
  "-1.25E-3 A"  => "-1.25 mA"
  "3.3 V"       => "3.3 V"
  "12.0 mF"     => "12.0 mF"
  "4700 ohm"    => "4.700 kΩ"
  "0.470 uF"    => "470 nF"
  "1013.25 hPa" => "101.325 kPa"
  "999.9 V"     => "999.9 V"
  "1000 V"      => "1.000 kV"
}

test "a zero that isn't significant is never added" {
  expect formatted("4.7E5 Ω") == "0.47 MΩ"
  expect formatted("0.47 µF") == "0.47 µF"
  expect formatted("5E1 V") == "0.05 kV"
  expect reading.parse("3.3 V").format(digits: 5) == "3.3 V"
  expect reading.parse("230 V").format(digits: 2) == "0.23 kV"
  expect reading.parse("47 V").format(digits: 1) == "0.05 kV"
}

test "a zero keeps its places and its sign" {
  text = each("0 V", "0.000 V", "-0.00 mV", "0.00000000 kV")
  expect formatted(text) == text
  expect reading.parse("-0.000 V").format(digits: 1) == "-0.000 V"
  expect formatted("0.00 cm") == "0.0 mm"
  expect formatted("0 hPa") == "0.0 kPa"
}

test "beyond the prefixes, an exponent is used" {
  expect formatted("9.99E32 g") == "999 Qg"
  expect formatted("1000 Qg") == "1.000E33 g"
  expect formatted("1.00E-30 g") == "1.00 qg"
  expect formatted("0.999 qg") == "9.99E-31 g"
  expect formatted("1E31 g") == "1E31 g"   // "10 Qg" would have a second digit.
  expect formatted("5E-31 g") == "0.5 qg"  // As in 0.47 MΩ, this is the next prefix up.
  expect formatted("1E-32 g") == "0.01 qg"
  expect formatted("1E-33 g") == "1E-33 g"
}

test "the prefix is chosen after rounding" {
  expect reading.parse("999.5 V").format(3) == "1.00 kV"
  expect reading.parse("999.4 V").format(3) == "999 V"
  expect reading.parse("0.99996 mA").format(4) == "1.000 mA"
  expect reading.parse("474.9 kΩ").format(2) == "0.47 MΩ"
  expect reading.parse("-999.95 UA").format(4) == "-1.000 mA"
}

test "a reading that's formatted at its own precision reads back the same" (sample: Sample) {
  parsed = sample.parse()
  text = parsed.format()
  expect parsed.format(parsed.digits()) == text
  expect digits_shown(text) == joined(sample.digits())
  expect contents(reading.parse(text)) == contents(parsed)
  expect reading.parse(text).format() == text
}

test "formatting shows the rounded digits and their value" (sample: Sample) {
  for count in 1..=39 {
    (digits, exponent) = sample.rounded(count)
    text = sample.parse().format(count)
    power = reading.parse(text).prefix().power
    expect digits_shown(text) == joined(digits) and digits.size <= count
    expect value_shown(text.cut(' ').0, power) == value_shown(joined(digits), exponent)
    expect text.starts_with("-") == sample.is_negative and text.ends_with(sample.unit.symbol)
    expect power % 3 == 0
  }
}
