// Writes a number as a multiple of a prefix, so that 4700 in kilo is "4.700".

part proofs/notation

import ./grammar { Numeral }
import ./mantissa as mantissas
import ./number { Number }
import ./units { Prefix }

// Writes just the significant digits. It uses an exponent if they stop short of the ones place, or
// start further below it than any prefix reaches.
pub fn significant(number: Number, prefix: Prefix) -> Text {
  claim grammar.numeral(result) == number.numeral(prefix.power)

  leading = number.leading_power() - prefix.power
  if number.exponent <= prefix.power and leading >= Prefix.quecto.power {
    return plain(number, prefix)
  }

  proof fixed_point_reads_back(number, number.digits - 1, "E".bytes + signed_decimal(leading))
  "{with_point(number, number.digits - 1)}E{leading}"
}

// Writes the number with no exponent, adding zeros to reach the ones place if need be.
pub fn plain(number: Number, prefix: Prefix) -> Text {
  claim grammar.numeral(result) == number.numeral(prefix.power).written_out()
  claim not result.has('E') and not result.has('e')

  exponent = number.exponent - prefix.power
  proof fixed_point_reads_back(number, max(-exponent, 0), [])
  if exponent <= 0 { return with_point(number, -exponent) }

  proof zeros_multiply(number, exponent)
  whole = with_point(number, 0)
  if number.is_zero() { whole } else { whole + "0".repeat(exponent) }
}

// Writes the sign and the mantissa, with this many places after the point.
fn with_point(number: Number, places: Size) -> Text {
  claim result.bytes == fixed_point(number, places)

  sign = if number.is_negative { "-" } else { "" }
  var digits = "{number.mantissa}".pad_start(places + 1, '0')
  proof each_digit_is_a_character(decimal(number.mantissa.value()))
  if places > 0 { digits.insert(digits.size - places, ".") }

  "{sign}{digits}"
}

// Chooses the prefix that puts a number from 1 up to 1000, or the next one up if that would take a
// zero that isn't significant. Returns none if the number is beyond the prefixes.
pub fn engineering_prefix(number: Number) -> Prefix? {
  usual = number.leading_power().floor_div(3) * 3
  power = if number.exponent > usual { usual + 3 } else { usual }
  Prefix.all.first_where(prefix => prefix.power == power)
}
