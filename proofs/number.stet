// How a value is counted at another place, and why there's only one way to round it to one.

part of number

proof fn has_one_length(n: Int, a: Int, b: Int) {
  require a >= 1, b >= 1, has_digits(n, a), has_digits(n, b)

  claim a == b

  if a < b { pow10_grows(a, b - 1) }
  if b < a { pow10_grows(b, a - 1) }
}

pub proof fn lower_place(count: Int, place: Int, lower: Int) {
  require -max_place <= lower <= place

  claim exact(count, place) == exact(count * pow10(place - lower), lower)

  pow10_of_sum(place - lower, lower + max_place)
}

// A count that doesn't end in 0 can't be made at any higher place.
pub proof fn needs_its_place(count: Int, place: Int, other: Int, other_place: Int) {
  require place >= -max_place, exact(count, place) == exact(other, other_place)

  claim if place < other_place { count % 10 == 0 }
  claim if place == other_place { count == other }

  if place < other_place { lower_place(other, other_place, place) }
}

proof fn is_one_and_zeros(number: Number, place: Place) {
  require number.value() == exact(1, place)

  claim not number.is_negative and number.mantissa.value() == pow10(number.digits - 1)
  claim number.exponent + number.digits - 1 == place

  needs_its_place(1, place, number.count(), number.exponent)
  lower_place(1, place, number.exponent)
  has_one_length(number.mantissa.value(), number.digits, place - number.exponent + 1)
}

// The count of 10^`place` that `round_to_place` has to find.
spec fn Number.steps(self, place: Int, direction: Direction) -> Int {
  count = if @is_negative { -@mantissa.value() } else { @mantissa.value() }
  if place <= @exponent { return count * pow10(@exponent - place) }
  step = pow10(min(place - @exponent, max_digits))
  if direction == :down { count.floor_div(step) } else { -(-count).floor_div(step) }
}

proof fn steps_are_next(number: Number, place: Place, direction: Direction) {
  spec gained = exact(number.steps(place, direction), place) - number.value()
  claim 0 <= (if direction == :up { gained } else { -gained }) < exact(1, place)

  if place <= number.exponent {
    lower_place(number.count(), number.exponent, place)
  } else {
    steps = number.steps(place, direction)
    step = pow10(place - number.exponent)
    pow10_grows(number.digits, max_digits)
    pow10_grows(min(place - number.exponent, max_digits), place - number.exponent)
    prove if direction == :up { 0 <= steps * step - number.count() < step }
    prove if direction == :down { 0 <= number.count() - steps * step < step }
    lower_place(1, place, number.exponent)
  }
}

proof fn has_one_next_step(from: Number, place: Place, direction: Direction, number: Number) {
  require number.is_next_step(from.value(), place, direction)

  claim number.count() == from.steps(place, direction)
  claim if place <= from.exponent and from.mantissa.value() > 0 {
    number.digits == from.digits + from.exponent - place
  }

  steps_are_next(from, place, direction)
  prove number.count() == from.steps(place, direction)
  if place <= from.exponent and from.mantissa.value() > 0 {
    pow10_of_sum(from.digits, from.exponent - place)
    has_one_length(number.mantissa.value(), number.digits, from.digits + from.exponent - place)
  }
}

// Rounding a bound inward passes over no whole number of steps.
pub proof fn skips_no_step(
  rounded: Number,
  bound: Int,
  place: Int,
  direction: Direction,
  value: Int,
) {
  require rounded.is_next_step(bound, place, direction), value % exact(1, place) == 0

  claim if direction == :up { (value >= rounded.value()) == (value >= bound) }
  claim if direction == :down { (value <= rounded.value()) == (value <= bound) }
}
