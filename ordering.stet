// Puts numbers in order by their exact values, however they're written.

part of number

pub fn Number.is_below(self, other: Number) -> Bool {
  claim result == (@value() < other.value())

  match (@is_negative, other.is_negative) {
    (false, false) => is_nearer_zero(self, other)
    (true, true) => is_nearer_zero(other, self)
    (true, false) => not (@is_zero() and other.is_zero())
    (false, true) => false
  }
}

// Giving both the same exponent could overflow, so that's only done once they're known to start at
// the same place.
pub fn is_nearer_zero(a: Number, b: Number) -> Bool {
  claim result == (a.value().abs() < b.value().abs())

  if a.is_zero() or b.is_zero() { return not b.is_zero() }

  if a.leading_power() != b.leading_power() {
    proof earlier_start_is_larger(a, b)
    proof earlier_start_is_larger(b, a)
    return a.leading_power() < b.leading_power()
  }

  width = max(a.digits, b.digits)
  proof same_start_goes_by_digits(a, b, width)
  mantissas.widen(a.mantissa, a.digits, width).less(mantissas.widen(b.mantissa, b.digits, width))
}
