// Why the grammar reads a written number as the one that was meant.

part of notation

// The sign and the mantissa, with this many places after the point and at least one digit before
// it.
spec fn fixed_point(number: Number, places: Int) -> [u8] {
  require places >= 0

  digits = zero_padded(number.mantissa.value(), places + 1)
  joined(number.is_negative, digits[..digits.size - places], digits[digits.size - places..])
}

spec fn joined(is_negative: Bool, whole: [u8], fraction: [u8]) -> [u8] {
  sign = if is_negative { "-".bytes } else { "".bytes }
  sign + whole + if fraction.is_empty() { "".bytes } else { ".".bytes + fraction }
}

proof fn joined_reads_back(is_negative: Bool, whole: [u8], fraction: [u8], tail: [u8]) {
  require whole.size > 0, every digit in whole + fraction { digit.is_digit() }
  require grammar.exponent_of(tail) is not none

  claim grammar.numeral(joined(is_negative, whole, fraction) + tail) == Numeral {
    is_negative,
    mantissa: value_of_digits(whole + fraction, 10),
    exponent: (grammar.exponent_of(tail) else 0) - fraction.size,
  }

  text = joined(is_negative, whole, fraction) + tail
  start = if is_negative { 1 } else { 0 }
  point = start + whole.size
  after_point = if fraction.is_empty() { point } else { point + 1 }
  end = after_point + fraction.size
  prove text[start..point] == whole and text[after_point..end] == fraction and text[end..] == tail
  prove grammar.whole_end(text) == point
}

// The tail is an exponent, or nothing.
proof fn fixed_point_reads_back(number: Number, places: Int, tail: [u8]) {
  require places >= 0

  claim if grammar.exponent_of(tail) is some(exponent) {
    grammar.numeral(fixed_point(number, places) + tail) == Numeral {
      is_negative: number.is_negative,
      mantissa: number.mantissa.value(),
      exponent: exponent - places,
    }
  }

  digits = zero_padded(number.mantissa.value(), places + 1)
  whole = digits[..digits.size - places]
  fraction = digits[digits.size - places..]
  int_reads_back(number.mantissa.value(), places + 1)
  if grammar.exponent_of(tail) is not none {
    joined_reads_back(number.is_negative, whole, fraction, tail)
  }
}

proof fn zeros_multiply(number: Number, zeros: Int) {
  require zeros >= 0

  claim grammar.numeral(fixed_point(number, 0) + repeated_byte('0', zeros)) == Numeral {
    is_negative: number.is_negative,
    mantissa: number.mantissa.value() * pow10(zeros),
    exponent: 0,
  }

  digits = decimal(number.mantissa.value())
  whole = digits + repeated_byte('0', zeros)
  mantissas.trailing_zeros_multiply(digits, zeros)

  // The added zeros are just more digits before the point.
  joined_reads_back(number.is_negative, whole, [], [])
  prove fixed_point(number, 0) + repeated_byte('0', zeros)
    == joined(number.is_negative, whole, []) + []
}

proof fn each_digit_is_a_character(digits: [u8]) {
  require every digit in digits { digit.is_digit() }

  claim digits.char_count() == digits.size
}
