// Checks readings against a tolerance, such as "4.7 kΩ ± 1 %", exactly.

pub module

must not panic

import unicode
import ./allowance as allowances { Allowance, Side }
import ./grammar
import ./number as numbers { Number, exact }
import ./reading { DifferentUnits, DoesNotFit, ParseError, Reading }
import ./scanning

pub type Tolerance { nominal: Reading, sides: Sides, limits: Limits }
  claim @is_limit(@limits.lower) and @is_limit(@limits.upper)
  claim @limits.lower.number.value() == @least() and @limits.upper.number.value() == @most()
  claim @limits.lower.number.is_trimmed_to(@nominal.exponent())
  claim @limits.upper.number.is_trimmed_to(@nominal.exponent())
  // If "5 MV" was written for millivolts, it never allows more than the nominal's size.
  claim every side: Side { not @sides.on(side).has_doubtful_term(@nominal.number) }

// The exact value of the nominal less its lower allowance. This and `most` pick their sides without
// `Sides.on` on purpose. The limits are worked out through that, so if it swapped the sides, the
// claims above would fail.
internal spec fn Tolerance.least(self) -> Int {
  match @sides {
    :both(lower) | :apart(_, lower) => @nominal.number.value() - lower.value(@nominal.number)
  }
}

// The exact value of the nominal plus its upper allowance.
internal spec fn Tolerance.most(self) -> Int {
  match @sides {
    :both(upper) | :apart(upper, _) => @nominal.number.value() + upper.value(@nominal.number)
  }
}

// Whether `limit` is written as every limit has to be.
spec fn Tolerance.is_limit(self, limit: Reading) -> Bool {
  limit.unit() == @nominal.unit()
    and limit.prefix() == @nominal.prefix()
    and not limit.number.is_minus_zero()
}

pub data Limits { lower: Reading, upper: Reading }

// The allowances, in the form that they were written in.
type Sides = both(Allowance) | apart(Allowance, Allowance)

fn Sides.on(self, side: Side) -> read Allowance {
  match self {
    :both(allowance) => allowance
    :apart(upper, lower) => if side == :upper { upper } else { lower }
  }
}

pub type AllowanceError = allowances.AllowanceError

pub type FormError = bad_nominal(ParseError) | missing_allowance | missing_lower_allowance

FormError is Shown {
  fn text(self) -> Text {
    claim grammar.is_one_line(result)

    match self {
      :bad_nominal(problem) => "a tolerance has to start with its nominal reading: {problem}"
      :missing_allowance => "a nominal needs allowances after it, such as ± 1 % or +2 % / -1 %"
      :missing_lower_allowance => "an upper allowance needs a lower one after it, as in +2 % / -1 %"
    }
  }
}

// Reads a nominal and its allowances, as in "10 V ± (35 ppm + 50 µV)" or "100 µF +80 % / -20 %".
pub fn parse(text: Str) -> Tolerance
    fails FormError | AllowanceError | DifferentUnits | DoesNotFit {
  claim terminates

  (front, rest) = scanning.split_at_plus(text)
  nominal = reading.parse(front) catch e { fail FormError.bad_nominal(e) }
  sides = parse_sides(rest, nominal)
  limits = Limits { lower: limit(nominal, sides, :lower), upper: limit(nominal, sides, :upper) }
  Tolerance { nominal, sides, limits }
}

fn limit(nominal: Reading, sides: Sides, side: Side) -> Reading fails DoesNotFit {
  nominal.with_number(sides.on(side).limit(nominal.number, side) else fail DoesNotFit {})
}

fn parse_sides(text: Str, nominal: Reading) -> Sides
    fails FormError | AllowanceError | DifferentUnits {
  if (text.strip_prefix("±") else text.strip_prefix("+/-")) is some(both) {
    return :both(Allowance.parse(both, nominal))
  }

  pair = text.strip_prefix("+") else fail FormError.missing_allowance
  (upper, after_slash) = pair.cut('/')
  lower =
    unicode.trim(after_slash else "").strip_prefix("-") else fail FormError.missing_lower_allowance
  :apart(Allowance.parse(upper, nominal), Allowance.parse(lower, nominal))
}

pub fn Tolerance.nominal(self) -> Reading { @nominal }

// The exact limits. Each ends at the nominal's last place, or as much further as it needs.
pub fn Tolerance.limits(self) -> Limits { @limits }

pub type Verdict = too_low | within | too_high

// Judges a reading by its exact value. One that's on a limit is within.
pub fn Tolerance.verdict(self, measured: Reading) -> Verdict fails DifferentUnits {
  spec value = measured.number.value()
  claim fails == (measured.unit() != @nominal.unit())
  claim if succeeds {
    (result == :within) == (@least() <= value <= @most())
      and (result == :too_low) == (value < @least())
      and (result == :too_high) == (value > @most())
  }

  if measured.compare(@limits.lower) == :less { return :too_low }
  if measured.compare(@limits.upper) == :greater { :too_high } else { :within }
}

pub type SheetError = bad_resolution | no_step_within

SheetError is Shown {
  fn text(self) -> Text {
    claim grammar.is_one_line(result)

    match self {
      :bad_resolution => "a resolution has to be a positive power of ten, such as 1 mV or 0.01 V"
      :no_step_within => "no whole number of steps of the resolution is within the tolerance"
    }
  }
}

// The limits to print for a display with this resolution, which both end at just that place.
// They're rounded inward, so that whatever the display shows is between them just when it's within.
pub fn Tolerance.sheet_limits(self, resolution: Reading) -> Limits
    fails SheetError | DifferentUnits | DoesNotFit {
  spec step = resolution.number.value()
  claim terminates
  claim if succeeds {
    step == exact(1, result.lower.exponent())
      and result.lower.number.is_next_step(@least(), result.upper.exponent(), :up)
      and result.upper.number.is_next_step(@most(), result.lower.exponent(), :down)
      and result.lower.number.value() <= result.upper.number.value()
      and @is_limit(result.lower)
      and @is_limit(result.upper)
  }

  // It's only refused if the units differ, or if there are no such limits.
  claim (fails DifferentUnits { .. }) == (resolution.unit() != @nominal.unit())
  claim every lower: Number, upper: Number {
    if step == exact(1, lower.exponent)
        and lower.is_next_step(@least(), upper.exponent, :up)
        and upper.is_next_step(@most(), lower.exponent, :down)
        and lower.value() <= upper.value() {
      succeeds or resolution.unit() != @nominal.unit()
    }
  }

  if resolution.unit() != @nominal.unit() {
    fail DifferentUnits { left: resolution.unit(), right: @nominal.unit() }
  }

  if not resolution.number.is_power_of_ten() { fail SheetError.bad_resolution }

  place = resolution.number.leading_power()
  lower = @limits.lower.number.round_to_place(place, :up) else fail DoesNotFit {}
  upper = @limits.upper.number.round_to_place(place, :down) else fail DoesNotFit {}
  if upper.is_below(lower) { fail SheetError.no_step_within }
  Limits { lower: @nominal.with_number(lower), upper: @nominal.with_number(upper) }
}

Tolerance is Shown {
  // Writes the tolerance in the form that it was read in, with each number's digits and prefix.
  fn text(self) -> Text {
    match @sides {
      :both(allowance) => "{@nominal} ± {allowance}"
      :apart(upper, lower) => "{@nominal} +{upper} / -{lower}"
    }
  }
}
