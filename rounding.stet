// Rounds a number to a count of digits, or to a place.

part of number

// Whether `rounded` is as near as it can be to `original` without its last `dropped` digits.
pub spec fn is_rounded(rounded: Number, original: Number, dropped: Int) -> Bool {
  carry = rounded.exponent - original.exponent - dropped
  steps = rounded.mantissa.value() * pow10(carry)
  carry >= 0 and mantissas.is_nearest_even(steps, original.mantissa.value(), pow10(dropped))
}

// Rounds half to even. A number that has no more than `digits` digits is left as it is.
pub fn Number.round(self, digits: Int) -> Number {
  require digits >= 1

  claim result.digits == min(@digits, digits) and result.is_negative == @is_negative
  claim if digits >= @digits { result == self }
  claim if digits < @digits { is_rounded(result, self, @digits - digits) }

  if digits >= @digits { return self }
  dropped = @digits - digits
  mantissa = mantissas.drop_digits(@mantissa, dropped)
  proof rounding_keeps_size(mantissa.value(), @mantissa.value(), digits, dropped)

  // A carry, as from 9.99 to 10.0, makes one digit too many, and that digit is a zero.
  if mantissa == mantissas.power_of_ten(digits) {
    one = mantissas.power_of_ten(digits - 1)
    return Number { ..self, mantissa: one, digits, exponent: @exponent + dropped + 1 }
  }

  Number { ..self, mantissa, digits, exponent: @exponent + dropped }
}

pub type Direction = up | down

// Whether the number ends at 10^`place`, and is the first such one from `value` in this direction.
pub spec fn Number.is_next_step(self, value: Int, place: Int, direction: Direction) -> Bool {
  moved = if direction == :up { @value() - value } else { value - @value() }
  @exponent == place and 0 <= moved < exact(1, place)
}

// Returns the nearest multiple of 10^`place` in one direction, ending at just that place, with
// zeros added if need be. Returns none if that doesn't fit.
pub fn Number.round_to_place(self, place: Int, direction: Direction) -> Number? {
  require -max_power <= place <= max_power

  claim if result is some(number) {
    number.is_next_step(@value(), place, direction) and not number.is_minus_zero()
  }

  claim every number: Number {
    if number.is_next_step(@value(), place, direction) {
      result is some(same) and same.value() == number.value()
    }
  } by {
    has_one_next_step(self, place, direction, number)
  }

  proof steps_are_next(self, place, direction)
  if @is_zero() { return Number.of_count(0, place) }

  if place <= @exponent {
    width = try DigitCount.of(@digits + @exponent - place)
    return if_in_range(@is_negative, mantissas.widen(@mantissa, @digits, width), width, place)
  }

  // A step of 10^38 is longer than any mantissa, so a longer one would give the same answer.
  dropped = min(place - @exponent, max_digits)
  steps = match direction {
    :down => mantissas.floor(@count(), dropped)
    :up => -mantissas.floor(-@count(), dropped)
  }

  Number.of_count(steps, place)
}
