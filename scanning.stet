// Finds the parts of a reading's text.

part proofs/scanning

import decimal { Written }
import unicode
import ./grammar { Numeral, fraction_end, fraction_start, whole_end, whole_start }
import ./units { Prefix, Unit }

// The comma is here so that "1,5 V" is blamed on its number and not on its unit.
const numeral_characters = ascii_set("0123456789+-.,eE")

// Cuts "4.70 kΩ" into "4.70" and "kΩ".
pub fn split_off_symbol(text: Str) -> (Str, Str) {
  // Nothing is lost but white space.
  spec whole = unicode.trim(text)
  claim result.0.size <= whole.size
    and whole.is_boundary(result.0.size)
    and result.0 == whole[..result.0.size]
    and result.1 == unicode.trim(whole[result.0.size..])

  trimmed = trim(text)
  run = trimmed[..trimmed.bytes.skip(0, numeral_characters)]

  // An E with no digits after it isn't an exponent, but the start of a symbol such as eV or EHz.
  numeral = run.trim_end_chars(ascii_set("eE"))
  (numeral, trim(trimmed[numeral.size..]))
}

// Cuts a part of a tolerance off before the next "+" or "±", or else at the end. A plus that's the
// sign of the part's number or of its exponent doesn't count.
pub fn split_at_plus(text: Str) -> (Str, Str) {
  trimmed = unicode.trim(text)
  for at, byte in trimmed.bytes {
    if not trimmed.is_boundary(at) { continue }
    is_sign = at == 0 or trimmed[at - 1] is 'e' | 'E'
    if (byte == '+' and not is_sign) or trimmed[at..].starts_with("±") {
      return (trimmed[..at], trimmed[at..])
    }
  }

  (trimmed, "")
}

// This is `unicode.trim`, with the facts about it that the proofs need.
fn trim(text: Str) -> Str {
  claim result == unicode.trim(text)
  claim if text.size > 0 and is_visible(text[0]) { text.starts_with(result) }
  claim if starts_visibly(text) and ends_visibly(text) { result == text }
  claim if text.starts_with(" ") and starts_visibly(text.bytes[1..]) and ends_visibly(text) {
    result.bytes == text.bytes[1..]
  }

  unicode.trim(text)
}

// This is `decimal.split`, with the proof that it reads a number just as the grammar does. It
// clamps a huge exponent, which is out of range either way.
pub fn split_numeral(text: Str) -> Written? {
  claim (result is none) == (grammar.numeral(text) is none)
  claim if result is some(written) and grammar.numeral(text) is some(numeral) {
    written.is_negative == numeral.is_negative
      and (written.whole.bytes + written.fraction.bytes).all(digit => digit.is_digit())
      and value_of_digits(written.whole.bytes + written.fraction.bytes, 10) == numeral.mantissa
      and written.exponent == clamped(numeral.exponent + written.fraction.size)
  }

  parts = decimal.split(text)

  spec whole = text.bytes[whole_start(text)..whole_end(text)]
  spec fraction = text.bytes[fraction_start(text)..fraction_end(text)]
  spec end = fraction_end(text)
  spec exponent = grammar.exponent_of(text.bytes[end..])
  prove if parts is some(written) { written.whole.bytes == whole }
  prove if parts is some(written) { written.fraction.bytes == fraction }
  prove if parts is some(written) and end < text.size {
    parsed_int(text.bytes[end + 1..]) is some(power) and written.exponent == clamped(power)
  }

  prove if whole.size + fraction.size > 0 and end == text.size { parts is not none }
  prove if whole.size + fraction.size > 0 and end < text.size and exponent is not none {
    parts is not none
  }

  parts
}

spec fn clamped(exponent: Int) -> Int { exponent.clamp(-(1 << 56), 1 << 56) }
