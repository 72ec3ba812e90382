// How a value is counted at another place, and why its digits then follow from it.

part of number

proof fn has_one_length(n: Int, a: Int, b: Int) {
  require a >= 1, b >= 1, has_digits(n, a), has_digits(n, b)

  claim a == b

  if a < b { pow10_grows(a, b - 1) }
  if b < a { pow10_grows(b, a - 1) }
}

pub proof fn lower_place(count: Int, place: Int, lower: Int) {
  require -max_place <= lower <= place

  claim exact(count, place) == exact(count * pow10(place - lower), lower)

  pow10_of_sum(place - lower, lower + max_place)
}

// A count that doesn't end in 0 can't be made at any higher place.
pub proof fn needs_its_place(count: Int, place: Int, other: Int, other_place: Int) {
  require place >= -max_place, exact(count, place) == exact(other, other_place)

  claim if place < other_place { count % 10 == 0 }
  claim if place == other_place { count == other }

  if place < other_place { lower_place(other, other_place, place) }
}

proof fn is_one_and_zeros(number: Number, place: Place) {
  require number.value() == exact(1, place)

  claim not number.is_negative and number.mantissa.value() == pow10(number.digits - 1)
  claim number.exponent + number.digits - 1 == place

  needs_its_place(1, place, number.count(), number.exponent)
  lower_place(1, place, number.exponent)
  has_one_length(number.mantissa.value(), number.digits, place - number.exponent + 1)
}
