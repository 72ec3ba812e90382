// Rounding is half to even, to at most the digits that were asked for.

import ../reading { Precision }
import ./support/model { Sample, digits_shown, joined }

fn rounded(text: Str, digits: Precision) -> Text { reading.parse(text).round(digits).text() }

test rounded {
  "1.24 V", 2        => "1.2 V"
  "1.26 V", 2        => "1.3 V"
  "1.25 V", 2        => "1.2 V"
  "1.35 V", 2        => "1.4 V"
  "-1.25 V", 2       => "-1.2 V"
  "-1.35 V", 2       => "-1.4 V"
  "2.675 V", 3       => "2.68 V"  // As a float it's 2.67499…, which rounds down.
  "1.149 V", 2       => "1.1 V"   // Rounding one digit at a time would give 1.2.
  "9.95 mV", 2       => "10 mV"
  "9.5 V", 1         => "1E1 V"
  "3.3 V", 5         => "3.3 V"
  "0.000 V", 1       => "0.000 V"
  "9.99E31999 V", 2  => "1.0E32000 V"
  "1.000E32000 V", 2 => "1.0E32000 V"
}

test "the 38th digit counts in rounding" {
  expect rounded("2.5{"0".repeat(36)} V", 1) == "2 V"
  expect rounded("2.5{"0".repeat(35)}1 V", 1) == "3 V"
  expect rounded("9.{"9".repeat(37)} V", 37) == "10.{"0".repeat(35)} V"
  expect rounded("{"9".repeat(38)} V", Int.max_value()) == "{"9".repeat(38)} V"
}

test "rounding agrees with the model, at every count of digits" (sample: Sample) {
  for count in 1..=39 {
    (digits, exponent) = sample.rounded(count)
    rounded = sample.parse().round(count)
    expect digits_shown(rounded.text()) == joined(digits)
    expect rounded.exponent() == exponent and rounded.is_negative() == sample.is_negative
  }
}
