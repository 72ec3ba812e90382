// The rules in NOTES.md, tried on generated readings.

import ../reading { Prefix }
import ./support/model { Sample, contents, digits_shown, joined, value_shown }

test "a reading holds just what was written" (sample: Sample) {
  digits = if sample.digits().is_empty() { "0" } else { joined(sample.digits()) }
  parsed = sample.parse()
  expect contents(parsed)
    == (sample.is_negative, digits, sample.exponent(), digits.size, sample.unit)
  expect parsed.prefix() == sample.prefix
}

test "under every prefix, the text has the same digits and reads back the same" (sample: Sample) {
  for prefix in Prefix.all {
    text = sample.parse().rescale(prefix).text()
    expect digits_shown(text) == joined(sample.digits())
    expect contents(reading.parse(text)) == contents(sample.parse())
    expect reading.parse(text).prefix() == prefix
  }
}

test "under every prefix, the plain number has the same value" (sample: Sample, prefix: Prefix) {
  plain = sample.parse().rescale(prefix).plain_number()
  expect value_shown(plain, prefix.power) == value_shown(joined(sample.digits()), sample.exponent())
  expect plain.starts_with("-") == sample.is_negative and not plain.contains("E")
}

test "rounding agrees with the model, at every count of digits" (sample: Sample) {
  for count in 1..=39 {
    (digits, exponent) = sample.rounded(count)
    rounded = sample.parse().round(count)
    expect digits_shown(rounded.text()) == joined(digits)
    expect rounded.exponent() == exponent and rounded.is_negative() == sample.is_negative
  }
}

test "a reading that's formatted at its own precision reads back the same" (sample: Sample) {
  parsed = sample.parse()
  text = parsed.format()
  expect parsed.format(parsed.digits()) == text
  expect digits_shown(text) == joined(sample.digits())
  expect contents(reading.parse(text)) == contents(parsed)
  expect reading.parse(text).format() == text
}

test "formatting shows the rounded digits and their value" (sample: Sample) {
  for count in 1..=39 {
    (digits, exponent) = sample.rounded(count)
    text = sample.parse().format(count)
    power = reading.parse(text).prefix().power
    expect digits_shown(text) == joined(digits) and digits.size <= count
    expect value_shown(text.cut(' ').0, power) == value_shown(joined(digits), exponent)
    expect text.starts_with("-") == sample.is_negative and text.ends_with(sample.unit.symbol)
    expect power % 3 == 0
  }
}

test "rescaling through any prefixes leaves a reading equal" (sample: Sample, path: List<Prefix>) {
  var rescaled = sample.parse()
  for prefix in path { rescaled = reading.parse(rescaled.rescale(prefix).text()) }
  expect rescaled.compare(sample.parse()) == :equal
}
