// Why sizes go by where their first digits are, and then by their digits.

part of number

proof fn earlier_start_is_larger(a: Number, b: Number) {
  require b.mantissa.value() > 0

  claim if a.exponent + a.digits < b.exponent + b.digits { a.value().abs() < b.value().abs() }

  pow10_of_sum(a.digits, a.exponent + max_place)
  pow10_of_sum(b.digits - 1, b.exponent + max_place)
  if a.exponent + a.digits < b.exponent + b.digits {
    pow10_grows(a.exponent + a.digits + max_place, b.exponent + b.digits - 1 + max_place)
  }
}

proof fn same_start_goes_by_digits(a: Number, b: Number, width: DigitCount) {
  require a.exponent + a.digits == b.exponent + b.digits, a.digits <= width, b.digits <= width

  spec wide_a = a.mantissa.value() * pow10(width - a.digits)
  spec wide_b = b.mantissa.value() * pow10(width - b.digits)
  claim (wide_a < wide_b) == (a.value().abs() < b.value().abs())

  place = a.exponent + a.digits - width
  lower_place(a.mantissa.value(), a.exponent, place)
  lower_place(b.mantissa.value(), b.exponent, place)

  // Both sizes are now counts of the same place.
  prove a.value().abs() == exact(wide_a, place) and b.value().abs() == exact(wide_b, place)
}
