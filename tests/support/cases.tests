// Tolerances for tests to generate, and a slow model of them that follows the words of README.md.

import ../../reading { Prefix, Reading }
import ./exact { Exact }
import ./model { Digit, Sample, joined }
import ./spellings

pub type Digits = List<Digit> where it.size <= 38

// How far a term's last place is from the nominal's, or from the ones place for a share.
pub type Gap = Int where -40 <= it <= 40

pub type Kind = fixed(Prefix) | percent | ppm
pub data Term { drawn: Digits, gap: Gap, kind: Kind }
pub type Terms = List<Term> where 1 <= it.size <= 4

// With no lower allowance, the upper one is for both sides.
pub data Case { sample: Sample, upper: Terms, lower: Terms? }

pub fn Case.nominal(self) -> Reading { Sample { ..@sample, unit: :volt }.parse() }

fn Term.digits(self) -> Text { "0{joined(@drawn.map(digit => digit.value()))}" }

// The term with no spaces, and with its number in a shape that's never written.
fn Term.typed(self, nominal: Reading) -> Text {
  match @kind {
    :fixed(prefix) => "{@digits()}e{nominal.exponent() + @gap - prefix.power}{prefix.symbol}V"
    :percent => "{@digits()}e{@gap}%"
    :ppm => "{@digits()}e{@gap}ppm"
  }
}

// Any term's number is written as a reading's would be.
fn Term.written(self, nominal: Reading) -> Text {
  number = reading.parse("{@digits()}e{@gap} V").text().trim_suffix(" V")
  match @kind {
    :fixed(_) => reading.parse(@typed(nominal)).text()
    :percent => "{number} %"
    :ppm => "{number} ppm"
  }
}

fn typed(terms: [Term], nominal: Reading) -> Text {
  "({terms.map(term => term.typed(nominal)).join("+")})"
}

fn written(terms: [Term], nominal: Reading) -> Text {
  if terms is [term] { return term.written(nominal) }
  "({terms.map(term => term.written(nominal)).join(" + ")})"
}

pub fn Case.typed(self) -> Text {
  nominal = @nominal()
  lower = @lower else return "{nominal}+/-{typed(@upper, nominal)}"
  "{nominal}+{typed(@upper, nominal)}/-{typed(lower, nominal)}"
}

pub fn Case.written(self) -> Text {
  nominal = @nominal()
  lower = @lower else return "{nominal} ± {written(@upper, nominal)}"
  "{nominal} +{written(@upper, nominal)} / -{written(lower, nominal)}"
}

fn Term.value(self, nominal: Reading) -> Exact {
  number = Exact.of(reading.parse("{@digits()}e{@gap} V"))
  size = Exact { ..Exact.of(nominal), count: Exact.of(nominal).count.abs() }
  match @kind {
    :fixed(_) => Exact.of(reading.parse(@typed(nominal)))
    :percent => size.times(number).times(Exact.of(reading.parse("0.01 V")))
    :ppm => size.times(number).times(Exact.of(reading.parse("0.000001 V")))
  }
}

// The lower and the upper limit.
pub fn Case.limits(self) -> (Exact, Exact) {
  nominal = @nominal()
  var lower = Exact.of(nominal), upper = Exact.of(nominal)
  for term in @lower else @upper { lower = lower.minus(term.value(nominal)) }
  for term in @upper { upper = upper.plus(term.value(nominal)) }
  (lower.trimmed(nominal.exponent()), upper.trimmed(nominal.exponent()))
}

pub fn Case.fits(self) -> Bool {
  (lower, upper) = @limits()
  lower.in_volts() is not none and upper.in_volts() is not none
}

// Whether it has a term like "5 MV" that's greater than the nominal's size.
pub fn Case.has_doubtful_term(self) -> Bool {
  nominal = @nominal()
  size = Exact { ..Exact.of(nominal), count: Exact.of(nominal).count.abs() }
  (@upper + (@lower else [])).any(term => {
    term.kind is :fixed(prefix)
      and spellings.is_doubtful_prefix(prefix, :volt)
      and size.is_below(term.value(nominal))
  })
}

pub fn Case.is_accepted(self) -> Bool { not @has_doubtful_term() and @fits() }

// The readings that are on a limit, or one unit of some place away from it.
pub fn near(limit: Exact) -> List<Reading> {
  var readings = List<Reading>()
  for place in limit.exponent - 3..=limit.exponent + 3 {
    for step in ["-1", "0", "1"] {
      nudge = Exact.of(reading.parse("{step}E{place} V"))
      if limit.plus(nudge).in_volts() is some(measured) { readings.push(measured) }
    }
  }

  readings
}
