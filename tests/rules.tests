// The rules in NOTES.md, tried on generated readings.

import ./support/model { Sample, contents, joined }

test "a reading holds just what was written" (sample: Sample) {
  digits = if sample.digits().is_empty() { "0" } else { joined(sample.digits()) }
  parsed = sample.parse()
  expect contents(parsed)
    == (sample.is_negative, digits, sample.exponent(), digits.size, sample.unit)
  expect parsed.prefix() == sample.prefix
}
