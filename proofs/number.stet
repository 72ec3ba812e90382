// How a value stays the same when it's counted at another place.

part of number

proof fn has_one_length(n: Int, a: Int, b: Int) {
  require a >= 1, b >= 1, has_digits(n, a), has_digits(n, b)

  claim a == b

  if a < b { pow10_grows(a, b - 1) }
  if b < a { pow10_grows(b, a - 1) }
}

pub proof fn lower_place(count: Int, place: Int, lower: Int) {
  require -max_place <= lower <= place

  claim exact(count, place) == exact(count * pow10(place - lower), lower)

  pow10_of_sum(place - lower, lower + max_place)
}

// A count that doesn't end in 0 can't be made at any higher place.
pub proof fn needs_its_place(count: Int, place: Int, other: Int, other_place: Int) {
  require place >= -max_place, exact(count, place) == exact(other, other_place)

  claim if place < other_place { count % 10 == 0 }
  claim if place == other_place { count == other }

  if place < other_place {
    lower_place(other, other_place, place)
    prove count == 10 * (other * pow10(other_place - place - 1))
  }
}

pub proof fn difference_ends_no_lower(a: Number, b: Number, difference: Number) {
  require difference.states(a.value() - b.value(), min(a.exponent, b.exponent))

  claim difference.exponent == min(a.exponent, b.exponent)

  place = min(a.exponent, b.exponent)
  lower_place(a.count(), a.exponent, place)
  lower_place(b.count(), b.exponent, place)
  needs_its_place(
    difference.count(),
    difference.exponent,
    a.count_of(place) - b.count_of(place),
    place,
  )
}

pub proof fn order_is_by_value(a: Number, b: Number) {
  spec lowest = min(a.exponent, b.exponent)
  claim (a.count_of(lowest) < b.count_of(lowest)) == (a.value() < b.value())
  claim (a.count_of(lowest) == b.count_of(lowest)) == (a.value() == b.value())

  lower_place(a.count(), a.exponent, lowest)
  lower_place(b.count(), b.exponent, lowest)
}
