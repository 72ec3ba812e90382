// Generated tolerances, tried against the words of README.md.

import ../reading { DoesNotFit }
import ../tolerance { AllowanceError, SheetError }
import ./support/cases { Case, Gap, near }
import ./support/exact { Exact }
import ./support/model { contents }

test "a tolerance is written as it was read, and reads back the same" (case: Case) {
  if case.has_doubtful_term() {
    expect tolerance.parse(case.typed()) fails AllowanceError.doubtful_prefix(_)
    expect tolerance.parse(case.written()) fails AllowanceError.doubtful_prefix(_)
  } else if case.fits() {
    expect tolerance.parse(case.typed()).text() == case.written()
    expect tolerance.parse(case.written()).text() == case.written()
  } else {
    expect tolerance.parse(case.typed()) fails DoesNotFit {}
    expect tolerance.parse(case.written()) fails DoesNotFit {}
  }
}

test "the limits are the model's, under the nominal's prefix" (case: Case) {
  if not case.is_accepted() { return }
  limits = tolerance.parse(case.typed()).limits()
  (lower, upper) = case.limits()
  for (limit, expected) in [(limits.lower, lower), (limits.upper, upper)] {
    expect contents(limit) == expected.in_volts().map(volts => contents(volts))
    expect limit.prefix() == case.sample.prefix
  }
}

test "a reading is within just when it's from one limit to the other" (case: Case) {
  if not case.is_accepted() { return }
  parsed = tolerance.parse(case.typed())
  (lower, upper) = case.limits()
  for measured in near(lower) + near(upper) + [case.nominal()] {
    expect (parsed.verdict(measured) == :too_low) == Exact.of(measured).is_below(lower)
    expect (parsed.verdict(measured) == :too_high) == upper.is_below(Exact.of(measured))
  }
}

test "a display is between the sheet's limits just when it's within" (case: Case, gap: Gap) {
  if not case.is_accepted() { return }
  parsed = tolerance.parse(case.typed())
  place = case.nominal().exponent() + gap
  resolution = reading.parse("1.0E{place} V")
  lower = case.limits().0.rounded(place, :ceiling)
  upper = case.limits().1.rounded(place, :floor)

  if upper.is_below(lower) {
    expect parsed.sheet_limits(resolution) fails SheetError.no_step_within
  } else if lower.in_volts() is some(least) and upper.in_volts() is some(most) {
    sheet = parsed.sheet_limits(resolution)
    expect contents(sheet.lower) == contents(least) and contents(sheet.upper) == contents(most)
    expect sheet.lower.prefix() == case.sample.prefix and sheet.upper.prefix() == case.sample.prefix

    for shown in near(lower) + near(upper) {
      if Exact.of(shown).trimmed(place).exponent < place { continue }
      is_between = shown.compare(sheet.lower) != :less and shown.compare(sheet.upper) != :greater
      expect is_between == (parsed.verdict(shown) == :within)
    }
  } else {
    expect parsed.sheet_limits(resolution) fails DoesNotFit {}
  }
}
