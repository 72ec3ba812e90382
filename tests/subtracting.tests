// A difference is exact, or else it's refused.

import ../reading { DifferentUnits, DoesNotFit }
import ./support/exact { Exact }
import ./support/model { Sample, contents }

pub fn difference(left: Str, right: Str) -> Text {
  reading.parse(left).subtract(reading.parse(right)).text()
}

test difference {
  "4747.0001 Ω", "4.70 kΩ"       => "47.0001 Ω"
  "4.70 kΩ", "4747.0001 Ω"       => "-0.0470001 kΩ"
  "9.99988 V", "10 V"            => "-0.00012 V"
  "-1.5 A", "500 mA"             => "-2.000 A"
  "-4.70 kΩ", "-4700 Ω"          => "0.000 kΩ"
  "1013.25 hPa", "101.3 kPa"     => "0.25 hPa"
  "5 MV", "5000 kV"              => "0.000 MV"
  "-0.0 V", "0 V"                => "0.0 V"
  "5 V", "0.000 V"               => "5.000 V"
  "0E32000 V", "1E-32000 V"      => "-1E-32000 V"
  "1E37 V", "0.1 V"              => "{"9".repeat(37)}.9 V"
  "1E38 V", "1 V"                => "{"9".repeat(38)} V"
  "1E38 V", "{"9".repeat(38)} V" => "1 V"
  "5E31999 V", "-5E31999 V"      => "1.0E32000 V"
}

test "a difference is formatted as any reading is" {
  expect reading.parse("9.99988 V").subtract(reading.parse("10 V")).format() == "-0.12 mV"
}

test "a difference that doesn't fit in a reading is refused" {
  (left, right) = each(
    ("1E37 V", "0.01 V"),
    ("{"9".repeat(38)} V", "-1 V"),
    ("-{"9".repeat(38)} V", "{"9".repeat(38)} V"),
    ("1 V", "0E-38 V"),
    ("1E32000 V", "-1E32000 V"),
    ("1E32000 V", "1E-32000 V"),
    ("1.1E-32000 V", "1E-32000 V"),
    ("1.0E-32000 V", "1.0E-32000 V"),
  )
  expect difference(left, right) fails DoesNotFit {}
}

test "readings in different units can't be subtracted" {
  expect difference("1 V", "1 A") fails DifferentUnits { left: :volt, right: :ampere }
}

// Two samples are seldom near enough to subtract, so the second is placed by the first.
type Gap = Int where -42 <= it <= 42

test "a difference is exact, unless it doesn't fit" (a: Sample, b: Sample, gap: Gap) {
  first = Sample { ..a, unit: :volt }.parse()
  exponent = (a.exponent() + gap).clamp(-31_900, 31_900)
  second = Sample { ..b, unit: :volt, scale: :far(exponent) }.parse()

  if Exact.of(first).minus(Exact.of(second)).in_volts() is some(expected) {
    error = first.subtract(second)
    expect contents(error) == contents(expected) and error.prefix() == a.prefix
    expect Exact.of(error).plus(Exact.of(second)).minus(Exact.of(first)).count.is_zero()
  } else {
    expect first.subtract(second) fails DoesNotFit {}
  }
}
