// Decimal arithmetic on the digits of a number, without its point.
//
// A number keeps its digits as a mantissa, which is a U128. That's what callers get, and it leaves
// the sign apart, as "-0.0 V" needs. But adding, and rounding up or down, go by the sign, so they
// work on a Count. Only this module turns one into the other.

part proofs/mantissa

import u128 { U128 }

// A U128 holds every number of 38 digits, but only some of 39.
pub const max_digits = 38

pub type DigitCount = Int where 1 <= it <= max_digits

// A mantissa with its sign, which is 38 nines at most. An i128 holds that with room for a carry.
pub const max_count: i128 = 99_999_999_999_999_999_999_999_999_999_999_999_999
pub type Count = i128 where -max_count <= it <= max_count

// Whether `n` is written with just this many digits. Zero has one.
pub spec fn has_digits(n: Int, count: Int) -> Bool {
  n < pow10(count) and (count == 1 or n >= pow10(count - 1))
}

pub fn to_count(is_negative: Bool, mantissa: U128) -> Count {
  proved require mantissa.value() <= max_count

  claim result == if is_negative { -mantissa.value() } else { mantissa.value() }

  size = mantissa.wrap_to_i128()
  if is_negative { -size } else { size }
}

pub fn from_count(count: Count) -> U128 {
  claim result.value() == count.abs()

  u128.wrap(count.abs())
}

pub fn from_digits(digits: [u8]) -> U128 {
  // With a call of `is_digit` in a `proved require`, an importer can't prove `must not panic`.
  proved require digits.size <= max_digits, digits.all(digit => '0' <= digit <= '9')

  claim result.value() == value_of_digits(digits, 10)
  claim result.value() < pow10(digits.size)
  claim if digits.size > 0 and digits[0] != '0' { result.value() >= pow10(digits.size - 1) }

  var mantissa = u128.zero
  for at, digit in digits {
    invariant mantissa.value() < pow10(at)

    proof fits(at + 1)
    mantissa = append_digit(mantissa, digit - '0')
  }

  mantissa
}

pub fn count_digits(count: Count) -> DigitCount {
  claim has_digits(count.abs(), result)

  var digits = 1, bound: i128 = 10
  while bound <= count.abs() {
    invariant 1 <= digits <= max_digits and bound == pow10(digits)
    invariant digits == 1 or pow10(digits - 1) <= count.abs()

    proof fits(digits + 1)
    proof counts_have_38_digits()
    digits += 1
    bound *= 10
  }

  digits
}

pub fn power_of_ten(power: Int) -> U128 {
  require 0 <= power <= max_digits

  claim result.value() == pow10(power)

  var product = U128 { low: 1 }
  for done in 0..power {
    invariant product.value() == pow10(done)

    proof fits(done + 1)
    product = append_digit(product, 0)
  }

  product
}

// Adds zeros to a mantissa of `digits` digits, until it has `width`.
pub fn widen(mantissa: U128, digits: DigitCount, width: DigitCount) -> U128 {
  proved require digits <= width, mantissa.value() < pow10(digits)

  claim result.value() == mantissa.value() * pow10(width - digits)

  proof pow10_of_sum(digits, width - digits)
  proof fits(width)

  // The package is proved without this step, but an importer's `claim never panics` needs it.
  prove mantissa.value() * pow10(width - digits) < pow10(width)
  mantissa.checked_mul(power_of_ten(width - digits)) else never
}

// Whether `rounded` is the multiple of `step` that's nearest to `original`, or the even one of two.
pub spec fn is_nearest_even(rounded: Int, original: Int, step: Int) -> Bool {
  twice_error = 2 * (rounded * step - original)
  -step <= twice_error <= step and (rounded % 2 == 0 or -step < twice_error < step)
}

// Drops the last `count` digits, rounding half to even.
pub fn drop_digits(mantissa: U128, count: DigitCount) -> U128 {
  claim is_nearest_even(result.value(), mantissa.value(), pow10(count))

  step = power_of_ten(count)
  (kept, below) = mantissa.divmod(step) else never
  above = step.checked_sub(below) else never
  rounds_up = above.less(below) or (above == below and kept.low % 2 == 1)
  if rounds_up { kept.checked_add(U128 { low: 1 }) else never } else { kept }
}

// Drops the last `dropped` digits of a count, rounding toward the lower value.
pub fn floor(count: Count, dropped: DigitCount) -> Count {
  claim result == count.floor_div(pow10(dropped))

  count.floor_div(power_of_ten(dropped).wrap_to_i128())
}

fn append_digit(mantissa: U128, digit: u8) -> U128 {
  proved require mantissa.value() * 10 + digit < 1 << 128

  claim result.value() == mantissa.value() * 10 + digit

  shifted = mantissa.checked_mul(U128 { low: 10 }) else never
  shifted.checked_add(U128 { low: digit }) else never
}
