// `to_float_lossy` gives the nearest float. The ban on it is tried by test/ban_*.sh.

import ../reading { Prefix, TooLargeForFloat }
import ./support/exact
import ./support/model { Sample, joined }

fn as_float(text: Str) -> F64 { reading.to_float_lossy(reading.parse(text)) }

test "a reading converts to the nearest float" {
  expect as_float("4.70kΩ") == 4700.0
  expect as_float("-1.25E-3 A") == -0.00125
  expect as_float("1.1 mV") == 0.0011
  expect as_float("100 ZHz") == 1e23
  expect as_float("9007199254740993 Hz") == 9007199254740992.0  // This is a tie between two floats.
  expect as_float("9007199254740993.0000000000000000000001 Hz") == 9007199254740994.0
  expect as_float("1.7976931348623157E308 V") == F64.max_value()
  expect as_float("1E-32000 V") == 0.0
}

// `==` can't tell 0.0 from -0.0, so this looks at the bits.
test "a zero, or a reading that's too small for a float, keeps its sign" {
  size = each("0", "0.0", "0E9", "0E-32000", "2E-324", "1E-32000")
  expect as_float("{size} V").bits() == 0
  expect as_float("-{size} V").bits() == 1 << 63
}

test "the ends of a float's range are rounded to the nearest" {
  expect as_float("2.4703282292062327E-324 V").bits() == 0
  expect as_float("2.4703282292062328E-324 V").bits() == 1
  expect as_float("1.7976931348623158E308 V") == F64.max_value()
  expect as_float("1.7976931348623159E308 V") fails TooLargeForFloat {}
}

test "a float can be in a prefix of the caller's choice" {
  expect reading.to_float_lossy(reading.parse("-1.25E-3 A"), :milli) == -1.25
  expect reading.to_float_lossy(reading.parse("1E309 V"), :kilo) == 1e306
}

test "a reading that's too large for a float is refused" {
  expect as_float(each("1.8E308 V", "-1E32000 V")) fails TooLargeForFloat {}
}

test "a float that's printed as a reading comes back the same" (value: F64) {
  if value.is_finite() { expect as_float("{value} V") == value }
}

// std's `to_float` is proved to give the nearest float, so this checks what the package hands to
// it.
test "under every prefix, the float is the nearest to the exact value" (sample: Sample) {
  for prefix in Prefix.all {
    exact = "{sample.sign()}0{joined(sample.digits())}E{sample.exponent() - prefix.power}"
    if exact.to_float() is some(nearest) {
      expect reading.to_float_lossy(sample.parse(), prefix).bits() == nearest.bits()
    } else {
      expect reading.to_float_lossy(sample.parse(), prefix) fails TooLargeForFloat {}
    }
  }
}
