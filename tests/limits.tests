// A tolerance's limits are exact, or else it's refused.

import ../reading { DoesNotFit }
import ../tolerance { Limits }
import ./support/cases { Case }
import ./support/model { contents }

pub fn texts(limits: Limits) -> (Text, Text) { (limits.lower.text(), limits.upper.text()) }

pub fn limits_of(text: Str) -> (Text, Text) { texts(tolerance.parse(text).limits()) }

test limits_of {
  "4.7kOhm+/-1%"              => ("4.653 kΩ", "4.747 kΩ")
  "10 V±(35ppm+50uV)"         => ("9.9996 V", "10.0004 V")
  "100uF+80%/-(20%)"          => ("80 µF", "180 µF")
  "1.000 V ± 100.0 %"         => ("0.000 V", "2.000 V")
  "-1.0 V ± 1 V"              => ("-2.0 V", "0.0 V")
  "-12.0 V +1.3 % / -0.275 V" => ("-12.275 V", "-11.844 V")
  "0 V ± (1 % + 4 mV)"        => ("-0.004 V", "0.004 V")
  "-0.0 mV ± 0 V"             => ("0.0 mV", "0.0 mV")
  "1013 hPa ± 0.5 %"          => ("1007.935 hPa", "1018.065 hPa")
  "1 V ± 300 %"               => ("-2 V", "4 V")
  "1E3 V +1 kV / -10 %"       => ("9E2 V", "2E3 V")
  "1 V ± 1E-37 V"             => ("0.{"9".repeat(37)} V", "1.{"0".repeat(36)}1 V")
}

test "only the limits have to fit, and not the terms or their sum" {
  expect limits_of("1 V ± (0E-32000 V + 0E32000 %)") == ("1 V", "1 V")
  expect limits_of("0 V ± 1E32000 %") == ("0 V", "0 V")
  expect limits_of("1E32000 V +0 V / -200 %") == ("-1E32000 V", "1E32000 V")
  expect limits_of("1E-32000 V ± 1E3 %") == ("-9E-32000 V", "1.1E-31999 V")

  // These carry or cancel over 76 places.
  nines = "{"9".repeat(38)}E-38 V + {"9".repeat(38)}E-76 V"
  expect limits_of("1 V ± ({nines} + 1E-76 V)") == ("0 V", "2 V")
  expect limits_of("1 V +0 V / -({nines})") == ("1E-76 V", "1 V")

  // This is 2^54 × 5^54, of which the digits are a 1 and 54 zeros.
  expect limits_of("18014398509481984 V ± 55511151231257827021181583404541015625E-52 %")
    == ("18014398509481983 V", "18014398509481985 V")
}

test "a tolerance is refused if either limit doesn't fit in a reading" {
  text = each(
    "1 V ± 1E-38 V",
    "-1 V ± 1E-38 V",
    "1E32000 V ± 1 %",
    "1E32000 V +0 V / -1E-32000 V",
    "1E-32000 V ± 1 %",
    "1.0E-32000 V ± 100 %",
    "1E-32000 V ± 1E-32000 ppm",
    "1E32000 V ± 1E32000 %",
    "{"9".repeat(38)} V ± 1 V",
  )
  expect tolerance.parse(text) fails DoesNotFit {}
}

test "the limits are the model's, under the nominal's prefix" (case: Case) {
  if not case.is_accepted() { return }
  limits = tolerance.parse(case.typed()).limits()
  (lower, upper) = case.limits()
  for (limit, expected) in [(limits.lower, lower), (limits.upper, upper)] {
    expect contents(limit) == expected.in_volts().map(volts => contents(volts))
    expect limit.prefix() == case.sample.prefix
  }
}
