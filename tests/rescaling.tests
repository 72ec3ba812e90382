// Under any prefix, a reading keeps its value and its digits, and is written with them.

import ../reading { Prefix }
import ./support/model { Sample, contents, digits_shown, joined, value_shown }

fn rescaled(text: Str, prefix: Prefix) -> (Text, Text) {
  parsed = reading.parse(text).rescale(prefix)
  ("{parsed}", parsed.plain_number())
}

test rescaled {
  "4.70kΩ", :kilo      => ("4.70 kΩ", "4.70")
  "4.70kΩ", :mega      => ("0.00470 MΩ", "0.00470")
  "4.70kΩ", :deca      => ("470 daΩ", "470")
  "4.70kΩ", :base      => ("4.70E3 Ω", "4700")
  "-1.25E-3 A", :micro => ("-1.25E3 µA", "-1250")
  "5 kV", :base        => ("5E3 V", "5000")
  "0.0 V", :milli      => ("0E2 mV", "0")
  "-0.0 mV", :base     => ("-0.0000 V", "-0.0000")
  "1 qg", :base        => ("0.{"0".repeat(29)}1 g", "0.{"0".repeat(29)}1")
  "1 qg", :deca        => ("1E-31 dag", "0.{"0".repeat(30)}1")
}

test "the largest and the smallest readings can be written out in full" {
  expect rescaled("1E32000 V", :quecto) == ("1E32030 qV", "1{"0".repeat(32_030)}")
  expect rescaled("1E-32000 V", :quetta) == ("1E-32030 QV", "0.{"0".repeat(32_029)}1")
}

test "under every prefix, the text has the same digits and reads back the same" (sample: Sample) {
  for prefix in Prefix.all {
    text = sample.parse().rescale(prefix).text()
    expect digits_shown(text) == joined(sample.digits())
    expect contents(reading.parse(text)) == contents(sample.parse())
    expect reading.parse(text).prefix() == prefix
  }
}

test "under every prefix, the plain number has the same value" (sample: Sample, prefix: Prefix) {
  plain = sample.parse().rescale(prefix).plain_number()
  expect value_shown(plain, prefix.power) == value_shown(joined(sample.digits()), sample.exponent())
  expect plain.starts_with("-") == sample.is_negative and not plain.contains("E")
}

test "rescaling through any prefixes leaves a reading equal" (sample: Sample, path: List<Prefix>) {
  var rescaled = sample.parse()
  for prefix in path { rescaled = reading.parse(rescaled.rescale(prefix).text()) }
  expect rescaled.compare(sample.parse()) == :equal
}
