// Why rounding keeps a number's size, and why there's only one way to round it to a place.

part of number

proof fn rounding_keeps_size(rounded: Int, original: Int, kept: Int, dropped: Int) {
  require kept >= 1, dropped >= 1, has_digits(original, kept + dropped)
  require mantissas.is_nearest_even(rounded, original, pow10(dropped))

  claim pow10(kept - 1) <= rounded <= pow10(kept)
  claim if original <= pow10(kept + dropped - 1) { rounded == pow10(kept - 1) }

  pow10_of_sum(kept, dropped)
}

// The count of 10^`place` that `round_to_place` has to find.
spec fn Number.steps(self, place: Int, direction: Direction) -> Int {
  count = if @is_negative { -@mantissa.value() } else { @mantissa.value() }
  if place <= @exponent { return count * pow10(@exponent - place) }
  step = pow10(min(place - @exponent, max_digits))
  if direction == :down { count.floor_div(step) } else { -(-count).floor_div(step) }
}

proof fn steps_are_next(number: Number, place: Place, direction: Direction) {
  spec gained = exact(number.steps(place, direction), place) - number.value()
  claim 0 <= (if direction == :up { gained } else { -gained }) < exact(1, place)

  if place <= number.exponent {
    lower_place(number.count(), number.exponent, place)
  } else {
    steps = number.steps(place, direction)
    step = pow10(place - number.exponent)
    pow10_grows(number.digits, max_digits)
    pow10_grows(min(place - number.exponent, max_digits), place - number.exponent)
    prove if direction == :up { 0 <= steps * step - number.count() < step }
    prove if direction == :down { 0 <= number.count() - steps * step < step }
    lower_place(1, place, number.exponent)
  }
}

proof fn has_one_next_step(from: Number, place: Place, direction: Direction, number: Number) {
  require number.is_next_step(from.value(), place, direction)

  claim number.count() == from.steps(place, direction)
  claim if place <= from.exponent and from.mantissa.value() > 0 {
    number.digits == from.digits + from.exponent - place
  }

  steps_are_next(from, place, direction)
  prove number.count() == from.steps(place, direction)
  if place <= from.exponent and from.mantissa.value() > 0 {
    pow10_of_sum(from.digits, from.exponent - place)
    has_one_length(number.mantissa.value(), number.digits, from.digits + from.exponent - place)
  }
}

// Rounding a bound inward passes over no whole number of steps.
pub proof fn skips_no_step(
  rounded: Number,
  bound: Int,
  place: Int,
  direction: Direction,
  value: Int,
) {
  require rounded.is_next_step(bound, place, direction), value % exact(1, place) == 0

  claim if direction == :up { (value >= rounded.value()) == (value >= bound) }
  claim if direction == :down { (value <= rounded.value()) == (value <= bound) }
}
