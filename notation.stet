// Writes a number as a multiple of a prefix, so that 4700 in kilo is "4.700".

import ./grammar { Numeral }
import ./mantissa as mantissas
import ./number { Number }
import ./units { Prefix }

// Writes just the significant digits. It uses an exponent if they stop short of the ones place, or
// start further below it than any prefix reaches.
pub fn significant(number: Number, prefix: Prefix) -> Text {
  claim grammar.numeral(result) == number.numeral(prefix.power)

  leading = number.leading_power() - prefix.power
  if number.exponent <= prefix.power and leading >= Prefix.quecto.power {
    return plain(number, prefix)
  }

  proof fixed_point_reads_back(number, number.digits - 1, "E".bytes + signed_decimal(leading))
  "{with_point(number, number.digits - 1)}E{leading}"
}

// Writes the number with no exponent, adding zeros to reach the ones place if need be.
pub fn plain(number: Number, prefix: Prefix) -> Text {
  claim grammar.numeral(result) == number.numeral(prefix.power).written_out()
  claim not result.has('E') and not result.has('e')

  exponent = number.exponent - prefix.power
  proof fixed_point_reads_back(number, max(-exponent, 0), [])
  if exponent <= 0 { return with_point(number, -exponent) }

  proof zeros_multiply(number, exponent)
  whole = with_point(number, 0)
  if number.is_zero() { whole } else { whole + "0".repeat(exponent) }
}

// Writes the sign and the mantissa, with this many places after the point.
fn with_point(number: Number, places: Size) -> Text {
  claim result.bytes == fixed_point(number, places)

  sign = if number.is_negative { "-" } else { "" }
  var digits = "{number.mantissa}".pad_start(places + 1, '0')
  proof each_digit_is_a_character(decimal(number.mantissa.value()))
  if places > 0 { digits.insert(digits.size - places, ".") }

  "{sign}{digits}"
}

// Chooses the prefix that puts a number from 1 up to 1000, or the next one up if that would take a
// zero that isn't significant. Returns none if the number is beyond the prefixes.
pub fn engineering_prefix(number: Number) -> Prefix? {
  usual = number.leading_power().floor_div(3) * 3
  power = if number.exponent > usual { usual + 3 } else { usual }
  Prefix.all.first_where(prefix => prefix.power == power)
}

spec fn fixed_point(number: Number, places: Int) -> [u8] {
  require places >= 0

  digits = zero_padded(number.mantissa.value(), places + 1)
  joined(number.is_negative, digits[..digits.size - places], digits[digits.size - places..])
}

spec fn joined(is_negative: Bool, whole: [u8], fraction: [u8]) -> [u8] {
  sign = if is_negative { "-".bytes } else { "".bytes }
  sign + whole + if fraction.is_empty() { "".bytes } else { ".".bytes + fraction }
}

proof fn joined_reads_back(is_negative: Bool, whole: [u8], fraction: [u8], tail: [u8]) {
  require whole.size > 0, every digit in whole + fraction { digit.is_digit() }
  require grammar.exponent_of(tail) is not none

  claim grammar.numeral(joined(is_negative, whole, fraction) + tail) == Numeral {
    is_negative,
    mantissa: value_of_digits(whole + fraction, 10),
    exponent: (grammar.exponent_of(tail) else 0) - fraction.size,
  }

  text = joined(is_negative, whole, fraction) + tail
  start = if is_negative { 1 } else { 0 }
  point = start + whole.size
  after_point = if fraction.is_empty() { point } else { point + 1 }
  end = after_point + fraction.size
  prove text[start..point] == whole and text[after_point..end] == fraction and text[end..] == tail
  prove grammar.whole_end(text) == point
}

proof fn fixed_point_reads_back(number: Number, places: Int, tail: [u8]) {
  require places >= 0

  claim if grammar.exponent_of(tail) is some(exponent) {
    grammar.numeral(fixed_point(number, places) + tail) == Numeral {
      is_negative: number.is_negative,
      mantissa: number.mantissa.value(),
      exponent: exponent - places,
    }
  }

  digits = zero_padded(number.mantissa.value(), places + 1)
  whole = digits[..digits.size - places]
  fraction = digits[digits.size - places..]
  int_reads_back(number.mantissa.value(), places + 1)
  if grammar.exponent_of(tail) is not none {
    joined_reads_back(number.is_negative, whole, fraction, tail)
  }
}

proof fn zeros_multiply(number: Number, zeros: Int) {
  require zeros >= 0

  claim grammar.numeral(fixed_point(number, 0) + repeated_byte('0', zeros)) == Numeral {
    is_negative: number.is_negative,
    mantissa: number.mantissa.value() * pow10(zeros),
    exponent: 0,
  }

  digits = decimal(number.mantissa.value())
  whole = digits + repeated_byte('0', zeros)
  mantissas.trailing_zeros_multiply(digits, zeros)

  // The added zeros are just more digits before the point.
  joined_reads_back(number.is_negative, whole, [], [])
  prove fixed_point(number, 0) + repeated_byte('0', zeros)
    == joined(number.is_negative, whole, []) + []
}

proof fn each_digit_is_a_character(digits: [u8]) {
  require every digit in digits { digit.is_digit() }

  claim digits.char_count() == digits.size
}
