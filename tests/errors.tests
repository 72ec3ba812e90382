// Subtraction, tried on generated readings against the model.

import ../reading { DoesNotFit }
import ./support/exact { Exact }
import ./support/model { Sample, contents }

// Two samples are seldom near enough to subtract, so the second is placed by the first.
type Gap = Int where -42 <= it <= 42

test "an error is the exact difference, unless that doesn't fit" (a: Sample, b: Sample, gap: Gap) {
  first = Sample { ..a, unit: :volt }.parse()
  exponent = (a.exponent() + gap).clamp(-31_900, 31_900)
  second = Sample { ..b, unit: :volt, scale: :far(exponent) }.parse()

  if Exact.of(first).minus(Exact.of(second)).in_volts() is some(expected) {
    error = first.subtract(second)
    expect contents(error) == contents(expected) and error.prefix() == a.prefix
    expect Exact.of(error).plus(Exact.of(second)).minus(Exact.of(first)).count.is_zero()
  } else {
    expect first.subtract(second) fails DoesNotFit {}
  }
}
