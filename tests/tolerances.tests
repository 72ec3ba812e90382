// Generated tolerances, tried against the words of README.md.

import ../reading { DoesNotFit, Prefix, Reading }
import ../tolerance { AllowanceError, SheetError }
import ./exact { Exact }
import ./model { Digit, Sample, contents, joined }
import ./spellings

type Digits = List<Digit> where it.size <= 38

// How far a term's last place is from the nominal's, or from the ones place for a share.
type Gap = Int where -40 <= it <= 40

type Kind = fixed(Prefix) | percent | ppm
data Term { drawn: Digits, gap: Gap, kind: Kind }
type Terms = List<Term> where 1 <= it.size <= 4

// With no lower allowance, the upper one is for both sides.
data Case { sample: Sample, upper: Terms, lower: Terms? }

fn Case.nominal(self) -> Reading { Sample { ..@sample, unit: :volt }.parse() }

fn Term.digits(self) -> Text { "0{joined(@drawn.map(digit => digit.value()))}" }

// The term with no spaces, and with its number in a shape that's never written.
fn Term.typed(self, nominal: Reading) -> Text {
  match @kind {
    :fixed(prefix) => "{@digits()}e{nominal.exponent() + @gap - prefix.power}{prefix.symbol}V"
    :percent => "{@digits()}e{@gap}%"
    :ppm => "{@digits()}e{@gap}ppm"
  }
}

// Any term's number is written as a reading's would be.
fn Term.written(self, nominal: Reading) -> Text {
  number = reading.parse("{@digits()}e{@gap} V").text().trim_suffix(" V")
  match @kind {
    :fixed(_) => reading.parse(@typed(nominal)).text()
    :percent => "{number} %"
    :ppm => "{number} ppm"
  }
}

fn typed(terms: [Term], nominal: Reading) -> Text {
  "({terms.map(term => term.typed(nominal)).join("+")})"
}

fn written(terms: [Term], nominal: Reading) -> Text {
  if terms is [term] { return term.written(nominal) }
  "({terms.map(term => term.written(nominal)).join(" + ")})"
}

fn Case.typed(self) -> Text {
  nominal = @nominal()
  lower = @lower else return "{nominal}+/-{typed(@upper, nominal)}"
  "{nominal}+{typed(@upper, nominal)}/-{typed(lower, nominal)}"
}

fn Case.written(self) -> Text {
  nominal = @nominal()
  lower = @lower else return "{nominal} ± {written(@upper, nominal)}"
  "{nominal} +{written(@upper, nominal)} / -{written(lower, nominal)}"
}

fn Term.value(self, nominal: Reading) -> Exact {
  number = Exact.of(reading.parse("{@digits()}e{@gap} V"))
  size = Exact { ..Exact.of(nominal), count: Exact.of(nominal).count.abs() }
  match @kind {
    :fixed(_) => Exact.of(reading.parse(@typed(nominal)))
    :percent => size.times(number).times(Exact.of(reading.parse("0.01 V")))
    :ppm => size.times(number).times(Exact.of(reading.parse("0.000001 V")))
  }
}

// The lower and the upper limit.
fn Case.limits(self) -> (Exact, Exact) {
  nominal = @nominal()
  var lower = Exact.of(nominal), upper = Exact.of(nominal)
  for term in @lower else @upper { lower = lower.minus(term.value(nominal)) }
  for term in @upper { upper = upper.plus(term.value(nominal)) }
  (lower.trimmed(nominal.exponent()), upper.trimmed(nominal.exponent()))
}

fn Case.fits(self) -> Bool {
  (lower, upper) = @limits()
  lower.in_volts() is not none and upper.in_volts() is not none
}

// Whether it has a term like "5 MV" that's greater than the nominal's size.
fn Case.has_doubtful_term(self) -> Bool {
  nominal = @nominal()
  size = Exact { ..Exact.of(nominal), count: Exact.of(nominal).count.abs() }
  (@upper + (@lower else [])).any(term => {
    term.kind is :fixed(prefix)
      and spellings.is_doubtful_prefix(prefix, :volt)
      and size.is_below(term.value(nominal))
  })
}

fn Case.is_accepted(self) -> Bool { not @has_doubtful_term() and @fits() }

test "a tolerance is written as it was read, and reads back the same" (case: Case) {
  if case.has_doubtful_term() {
    expect tolerance.parse(case.typed()) fails AllowanceError.doubtful_prefix(_)
    expect tolerance.parse(case.written()) fails AllowanceError.doubtful_prefix(_)
  } else if case.fits() {
    expect tolerance.parse(case.typed()).text() == case.written()
    expect tolerance.parse(case.written()).text() == case.written()
  } else {
    expect tolerance.parse(case.typed()) fails DoesNotFit {}
    expect tolerance.parse(case.written()) fails DoesNotFit {}
  }
}

test "the limits are the model's, under the nominal's prefix" (case: Case) {
  if not case.is_accepted() { return }
  limits = tolerance.parse(case.typed()).limits()
  (lower, upper) = case.limits()
  for (limit, expected) in [(limits.lower, lower), (limits.upper, upper)] {
    expect contents(limit) == expected.in_volts().map(volts => contents(volts))
    expect limit.prefix() == case.sample.prefix
  }
}

// The readings that are on a limit, or one unit of some place away from it.
fn near(limit: Exact) -> List<Reading> {
  var readings = List<Reading>()
  for place in limit.exponent - 3..=limit.exponent + 3 {
    for step in ["-1", "0", "1"] {
      nudge = Exact.of(reading.parse("{step}E{place} V"))
      if limit.plus(nudge).in_volts() is some(measured) { readings.push(measured) }
    }
  }

  readings
}

test "a reading is within just when it's from one limit to the other" (case: Case) {
  if not case.is_accepted() { return }
  parsed = tolerance.parse(case.typed())
  (lower, upper) = case.limits()
  for measured in near(lower) + near(upper) + [case.nominal()] {
    expect (parsed.verdict(measured) == :too_low) == Exact.of(measured).is_below(lower)
    expect (parsed.verdict(measured) == :too_high) == upper.is_below(Exact.of(measured))
  }
}

test "a display is between the sheet's limits just when it's within" (case: Case, gap: Gap) {
  if not case.is_accepted() { return }
  parsed = tolerance.parse(case.typed())
  place = case.nominal().exponent() + gap
  resolution = reading.parse("1.0E{place} V")
  lower = case.limits().0.rounded(place, :ceiling)
  upper = case.limits().1.rounded(place, :floor)

  if upper.is_below(lower) {
    expect parsed.sheet_limits(resolution) fails SheetError.no_step_within
  } else if lower.in_volts() is some(least) and upper.in_volts() is some(most) {
    sheet = parsed.sheet_limits(resolution)
    expect contents(sheet.lower) == contents(least) and contents(sheet.upper) == contents(most)
    expect sheet.lower.prefix() == case.sample.prefix and sheet.upper.prefix() == case.sample.prefix

    for shown in near(lower) + near(upper) {
      if Exact.of(shown).trimmed(place).exponent < place { continue }
      is_between = shown.compare(sheet.lower) != :less and shown.compare(sheet.upper) != :greater
      expect is_between == (parsed.verdict(shown) == :within)
    }
  } else {
    expect parsed.sheet_limits(resolution) fails DoesNotFit {}
  }
}
