// Finds the parts of a reading's text.

import decimal { Written }
import ./grammar { fraction_end, fraction_start, whole_end, whole_start }

// This is `decimal.split`, with the proof that it reads a number just as the grammar does. It
// clamps a huge exponent, which is out of range either way.
pub fn split_numeral(text: Str) -> Written? {
  claim (result is none) == (grammar.numeral(text) is none)
  claim if result is some(written) and grammar.numeral(text) is some(numeral) {
    written.is_negative == numeral.is_negative
      and (written.whole.bytes + written.fraction.bytes).all(digit => digit.is_digit())
      and value_of_digits(written.whole.bytes + written.fraction.bytes, 10) == numeral.mantissa
      and written.exponent == clamped(numeral.exponent + written.fraction.size)
  }

  parts = decimal.split(text)

  spec whole = text.bytes[whole_start(text)..whole_end(text)]
  spec fraction = text.bytes[fraction_start(text)..fraction_end(text)]
  spec end = fraction_end(text)
  spec exponent = grammar.exponent_of(text.bytes[end..])
  prove if parts is some(written) { written.whole.bytes == whole }
  prove if parts is some(written) { written.fraction.bytes == fraction }
  prove if parts is some(written) and end == text.size { written.exponent == 0 }
  prove if parts is some(written) and end < text.size {
    parsed_int(text.bytes[end + 1..]) is some(power) and written.exponent == clamped(power)
  }

  prove if whole.size + fraction.size > 0 and end == text.size { parts is not none }
  prove if whole.size + fraction.size > 0 and end < text.size and exponent is not none {
    parts is not none
  }

  parts
}

spec fn clamped(exponent: Int) -> Int { exponent.clamp(-(1 << 56), 1 << 56) }
