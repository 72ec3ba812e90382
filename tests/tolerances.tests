// Generated tolerances, tried against the words of README.md.

import ../reading { Prefix, Reading }
import ../tolerance
import ./model { Digit, Sample, joined }

type Digits = List<Digit> where it.size <= 24

// How far a term's last place is from the nominal's, or from the ones place for a share.
type Gap = Int where -24 <= it <= 4

type Kind = fixed(Prefix) | percent | ppm
data Term { drawn: Digits, gap: Gap, kind: Kind }
type Terms = List<Term> where 1 <= it.size <= 4

// With no lower allowance, the upper one is for both sides.
data Case { sample: Sample, upper: Terms, lower: Terms? }

fn Case.nominal(self) -> Reading { Sample { ..@sample, unit: :volt }.parse() }

fn Term.digits(self) -> Text { "0{joined(@drawn.map(digit => digit.value()))}" }

// The term with no spaces, and with its number in a shape that's never written.
fn Term.typed(self, nominal: Reading) -> Text {
  match @kind {
    :fixed(prefix) => "{@digits()}e{nominal.exponent() + @gap - prefix.power}{prefix.symbol}V"
    :percent => "{@digits()}e{@gap}%"
    :ppm => "{@digits()}e{@gap}ppm"
  }
}

// Any term's number is written as a reading's would be.
fn Term.written(self, nominal: Reading) -> Text {
  number = reading.parse("{@digits()}e{@gap} V").text().trim_suffix(" V")
  match @kind {
    :fixed(_) => reading.parse(@typed(nominal)).text()
    :percent => "{number} %"
    :ppm => "{number} ppm"
  }
}

fn typed(terms: [Term], nominal: Reading) -> Text {
  "({terms.map(term => term.typed(nominal)).join("+")})"
}

fn written(terms: [Term], nominal: Reading) -> Text {
  if terms is [term] { return term.written(nominal) }
  "({terms.map(term => term.written(nominal)).join(" + ")})"
}

fn Case.typed(self) -> Text {
  nominal = @nominal()
  lower = @lower else return "{nominal}+/-{typed(@upper, nominal)}"
  "{nominal}+{typed(@upper, nominal)}/-{typed(lower, nominal)}"
}

fn Case.written(self) -> Text {
  nominal = @nominal()
  lower = @lower else return "{nominal} ± {written(@upper, nominal)}"
  "{nominal} +{written(@upper, nominal)} / -{written(lower, nominal)}"
}

test "a tolerance is written as it was read, and reads back the same" (case: Case) {
  expect tolerance.parse(case.typed()).text() == case.written()
  expect tolerance.parse(case.written()).text() == case.written()
}
