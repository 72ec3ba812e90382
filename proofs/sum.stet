// What a sum's digits stand for.

part of sum

// The lowest digit comes first.
spec fn value_of(digits: [Digit]) -> Int {
  if digits.is_empty() { 0 } else { digits[0] + 10 * value_of(digits[1..]) }
}

proof fn zeros_on_top_add_nothing(short: [Digit], long: [Digit]) {
  require short.size <= long.size, long[..short.size] == short
  require every at in short.size..long.size { long[at] == 0 }

  claim value_of(long) == value_of(short)

  if long.size > 0 {
    zeros_on_top_add_nothing(short[min(1, short.size)..], long[1..])
  }
}

proof fn changing_a_digit(digits: [Digit], at: Int, digit: Digit) {
  require 0 <= at < digits.size

  claim value_of(digits.with_item_at(at, digit))
    == value_of(digits) + (digit - digits[at]) * pow10(at)

  if at > 0 { changing_a_digit(digits[1..], at - 1, digit) }
}

proof fn long_multiplication(a_high: Int, a_low: Int, b_high: Int, b_low: Int, place: Int) {
  require place >= -max_place

  claim exact((a_high * half_step + a_low) * (b_high * half_step + b_low), place)
    == exact(a_low * b_low, place)
      + exact(a_low * b_high, place + 19)
      + exact(a_high * b_low, place + 19)
      + exact(a_high * b_high, place + 38)

  pow10_of_sum(19, place + max_place)
  pow10_of_sum(19, place + 19 + max_place)
}

proof fn low_zeros_multiply(digits: [Digit], zeros: Int) {
  require 0 <= zeros <= digits.size, every at in 0..zeros { digits[at] == 0 }

  claim value_of(digits) == value_of(digits[zeros..]) * pow10(zeros)

  if zeros > 0 { low_zeros_multiply(digits[1..], zeros - 1) }
}

// The count that `to_number` has to find, and the place that it ends at.
spec fn Sum.shortest(self, place: Int) -> (Int, Int) {
  require place >= @lowest

  first = @digits.find_where(digit => digit != 0) else return (0, place)
  last = min(first, place - @lowest)
  (value_of(@digits[last..]), @lowest + last)
}

proof fn zeros_below_add_nothing(sum: Sum, place: Int) {
  require place >= sum.lowest

  spec count = sum.shortest(place).0
  spec end = sum.shortest(place).1
  claim exact(count, end) == sum.value()
  claim end == place or (sum.lowest <= end < place and count % 10 != 0)

  if sum.digits.find_where(digit => digit != 0) is some(first) {
    last = min(first, place - sum.lowest)
    low_zeros_multiply(sum.digits, last)
    numbers.lower_place(count, end, sum.lowest)
  } else {
    low_zeros_multiply(sum.digits, sum.digits.size)
  }
}

proof fn ends_in_one_place(sum: Sum, place: Int, number: Number) {
  require place >= sum.lowest, number.value() == sum.value(), number.is_trimmed_to(place)

  spec count = sum.shortest(place).0
  spec end = sum.shortest(place).1
  claim number.count() == count and number.exponent == end

  zeros_below_add_nothing(sum, place)
  numbers.needs_its_place(count, end, number.count(), number.exponent)
  numbers.needs_its_place(number.count(), number.exponent, count, end)
}
