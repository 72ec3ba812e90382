// A reading is within a tolerance just when it's on or between the limits.

import ../reading { DifferentUnits }
import ../tolerance { Verdict }
import ./support/cases { Case, near }
import ./support/exact { Exact }

fn verdict_of(text: Str) -> Verdict { tolerance.parse("4.7 kΩ ± 1 %").verdict(reading.parse(text)) }

test verdict_of {
  "4653 Ω"                  => :within
  "4.7 kΩ"                  => :within
  "+4.74700000E+03 ohm"     => :within
  "4747.0001 Ω"             => :too_high
  "1E32000 Ω"               => :too_high
  "4.645 kOhm"              => :too_low
  "4652.{"9".repeat(34)} Ω" => :too_low
  "-4.7 kΩ"                 => :too_low
}

test "a reading in another unit gets no verdict" {
  expect verdict_of("12.0 mF") fails DifferentUnits { left: :farad, right: :ohm }
}

test "a reading is within just when it's from one limit to the other" (case: Case) {
  if not case.is_accepted() { return }
  parsed = tolerance.parse(case.typed())
  (lower, upper) = case.limits()
  for measured in near(lower) + near(upper) + [case.nominal()] {
    expect (parsed.verdict(measured) == :too_low) == Exact.of(measured).is_below(lower)
    expect (parsed.verdict(measured) == :too_high) == upper.is_below(Exact.of(measured))
  }
}
