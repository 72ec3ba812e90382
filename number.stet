// An exact decimal number that knows how many of its digits are significant. This file says
// what one is worth and how to make one, and its parts compare and round them.

part ordering, rounding
part proofs/number, proofs/ordering, proofs/rounding

import u128 { U128 }
import ./grammar { Numeral }
import ./mantissa as mantissas { Count, DigitCount, has_digits, max_digits }

// This limit is our own. Without one, a few bytes of input could stand for a number that takes
// gigabytes to write out.
pub const max_power = 32_000

// A power of ten. This takes in every place of a Number, and of a share of one. A Number may end 37
// places below its range, so a product of two may end 74 below twice that, and ppm takes it 6
// further. The 100 is those 80, rounded up.
pub const max_place = 2 * max_power + 100
pub type Place = Int where -max_place <= it <= max_place

// The value is mantissa × 10^exponent, so 4.70 is 470 and -2. Trailing zeros stay in the mantissa,
// since they're significant. A zero has one digit, and keeps its sign and its exponent.
pub type Number {
  pub readonly is_negative: Bool,
  pub readonly mantissa: U128,
  pub readonly digits: DigitCount,
  pub readonly exponent: Int,
}
  claim has_digits(@mantissa.value(), @digits)
  claim is_in_range(@mantissa.value(), @digits, @exponent)

// The range takes in 10^max_power itself, so that rounding up never leaves it.
spec fn is_in_range(mantissa: Int, digits: Int, exponent: Int) -> Bool {
  leading = exponent + digits - 1
  -max_power <= leading <= max_power and (leading < max_power or mantissa <= pow10(digits - 1))
}

// The exact value of count × 10^`place`, as a count of the lowest Place. That makes whole numbers
// of all the values that claims speak of, so that they can be added and compared.
pub spec fn exact(count: Int, place: Int) -> Int { count * pow10(place + max_place) }

pub spec fn Number.value(self) -> Int {
  exact(if @is_negative { -@mantissa.value() } else { @mantissa.value() }, @exponent)
}

pub spec fn Number.is_minus_zero(self) -> Bool { @is_negative and @mantissa.value() == 0 }

// Whether the number ends at 10^`place`, or only as much further down as its value needs.
pub spec fn Number.is_trimmed_to(self, place: Int) -> Bool {
  @exponent == place or (@exponent < place and @mantissa.value() % 10 != 0)
}

// What the number's text has to say, under a prefix that stands for 10^`power`.
pub spec fn Number.numeral(self, power: Int) -> Numeral {
  Numeral { is_negative: @is_negative, mantissa: @mantissa.value(), exponent: @exponent - power }
}

// Makes a number from its significant digits, of which zero has none. Returns none if it's out of
// range.
pub fn Number.of(is_negative: Bool, significant: [u8], exponent: Int) -> Number? {
  proved require significant.size <= max_digits, significant.all(digit => '0' <= digit <= '9')
  proved require significant.is_empty() or significant[0] != '0'

  spec value = value_of_digits(significant, 10)
  claim (result is not none) == is_in_range(value, max(significant.size, 1), exponent)
  claim if result is some(number) {
    number.is_negative == is_negative
      and number.mantissa.value() == value
      and number.digits == max(significant.size, 1)
      and number.exponent == exponent
  }

  if_in_range(is_negative, mantissas.from_digits(significant), max(significant.size, 1), exponent)
}

// Makes the number count × 10^exponent, which has no minus sign if it's zero. Returns none if it's
// out of range.
pub fn Number.of_count(count: Count, exponent: Int) -> Number? {
  claim if result is some(number) {
    number.count() == count and number.exponent == exponent and not number.is_minus_zero()
  }

  claim every number: Number {
    if number.count() == count and number.exponent == exponent { result is not none }
  } by {
    has_one_length(number.mantissa.value(), number.digits, mantissas.count_digits(count))
  }

  if_in_range(count < 0, mantissas.from_count(count), mantissas.count_digits(count), exponent)
}

fn if_in_range(is_negative: Bool, mantissa: U128, digits: DigitCount, exponent: Int) -> Number? {
  proved require has_digits(mantissa.value(), digits)

  highest = max_power - (digits - 1)
  if exponent < -max_power - (digits - 1) or exponent > highest { return none }
  if exponent == highest and mantissas.power_of_ten(digits - 1).less(mantissa) { return none }
  Number { is_negative, mantissa, digits, exponent }
}

pub fn Number.is_zero(self) -> Bool { @mantissa == u128.zero }

// The mantissa with its sign.
pub fn Number.count(self) -> Count {
  // The lemmas call this, so they have to know that it returns.
  claim never panics
  claim result == if @is_negative { -@mantissa.value() } else { @mantissa.value() }

  proof pow10_grows(@digits, max_digits)
  mantissas.to_count(@is_negative, @mantissa)
}

// The power of ten that the first digit stands for.
pub fn Number.leading_power(self) -> Int { @exponent + @digits - 1 }

// Whether the value is 1, 10, 0.1 or the like, with any number of zeros after its 1.
pub fn Number.is_power_of_ten(self) -> Bool {
  claim if result { @value() == exact(1, @leading_power()) }
  claim every place: Place {
    if @value() == exact(1, place) { result and @leading_power() == place }
  } by {
    is_one_and_zeros(self, place)
  }

  proof lower_place(1, @leading_power(), @exponent)
  not @is_negative and @mantissa == mantissas.power_of_ten(@digits - 1)
}
