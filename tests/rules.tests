// The rules in NOTES.md, tried on generated readings.

import ../reading { Prefix, Reading, TooLargeForFloat }
import ./support/exact
import ./support/model { Sample, contents, digits_shown, joined, value_shown }

test "a reading holds just what was written" (sample: Sample) {
  digits = if sample.digits().is_empty() { "0" } else { joined(sample.digits()) }
  parsed = sample.parse()
  expect contents(parsed)
    == (sample.is_negative, digits, sample.exponent(), digits.size, sample.unit)
  expect parsed.prefix() == sample.prefix
}

test "under every prefix, the text has the same digits and reads back the same" (sample: Sample) {
  for prefix in Prefix.all {
    text = sample.parse().rescale(prefix).text()
    expect digits_shown(text) == joined(sample.digits())
    expect contents(reading.parse(text)) == contents(sample.parse())
    expect reading.parse(text).prefix() == prefix
  }
}

test "under every prefix, the plain number has the same value" (sample: Sample, prefix: Prefix) {
  plain = sample.parse().rescale(prefix).plain_number()
  expect value_shown(plain, prefix.power) == value_shown(joined(sample.digits()), sample.exponent())
  expect plain.starts_with("-") == sample.is_negative and not plain.contains("E")
}

test "rounding agrees with the model, at every count of digits" (sample: Sample) {
  for count in 1..=39 {
    (digits, exponent) = sample.rounded(count)
    rounded = sample.parse().round(count)
    expect digits_shown(rounded.text()) == joined(digits)
    expect rounded.exponent() == exponent and rounded.is_negative() == sample.is_negative
  }
}

test "a reading that's formatted at its own precision reads back the same" (sample: Sample) {
  parsed = sample.parse()
  text = parsed.format()
  expect parsed.format(parsed.digits()) == text
  expect digits_shown(text) == joined(sample.digits())
  expect contents(reading.parse(text)) == contents(parsed)
  expect reading.parse(text).format() == text
}

test "formatting shows the rounded digits and their value" (sample: Sample) {
  for count in 1..=39 {
    (digits, exponent) = sample.rounded(count)
    text = sample.parse().format(count)
    power = reading.parse(text).prefix().power
    expect digits_shown(text) == joined(digits) and digits.size <= count
    expect value_shown(text.cut(' ').0, power) == value_shown(joined(digits), exponent)
    expect text.starts_with("-") == sample.is_negative and text.ends_with(sample.unit.symbol)
    expect power % 3 == 0
  }
}

test "rescaling through any prefixes leaves a reading equal" (sample: Sample, path: List<Prefix>) {
  var rescaled = sample.parse()
  for prefix in path { rescaled = reading.parse(rescaled.rescale(prefix).text()) }
  expect rescaled.compare(sample.parse()) == :equal
}

test "small readings compare as whole numbers of millivolts do" {
  var readings = List<(Reading, Int)>()
  for count in [-1000, -101, -100, -10, -9, -1, 0, 1, 9, 10, 11, 99, 100, 101, 1000] {
    for (symbol, millivolts) in [("mV", 1), ("cV", 10), ("dV", 100), ("V", 1000)] {
      readings.push((reading.parse("{count} {symbol}"), count * millivolts))
    }
  }

  for (left, a) in readings {
    for (right, b) in readings {
      expect left.compare(right) == if a < b { :less } else if a > b { :greater } else { :equal }
    }
  }
}

// std's `to_float` is proved to give the nearest float, so this checks what the package hands to
// it.
test "under every prefix, the float is the nearest to the exact value" (sample: Sample) {
  for prefix in Prefix.all {
    exact = "{sample.sign()}0{joined(sample.digits())}E{sample.exponent() - prefix.power}"
    if exact.to_float() is some(nearest) {
      expect reading.to_float_lossy(sample.parse(), prefix).bits() == nearest.bits()
    } else {
      expect reading.to_float_lossy(sample.parse(), prefix) fails TooLargeForFloat {}
    }
  }
}
