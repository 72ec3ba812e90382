// Why a reading is cut just where its number ends, and why trimming it loses nothing.

part of scanning

spec fn is_visible(byte: u8) -> Bool { '!' <= byte <= '~' }

// Beyond ASCII, only µ and Ω are ever written.
spec fn starts_visibly(text: [u8]) -> Bool {
  (text.size > 0 and is_visible(text[0]))
    or text.starts_with("\u{b5}")
    or text.starts_with("\u{3a9}")
}

spec fn ends_visibly(text: [u8]) -> Bool {
  (text.size > 0 and is_visible(text[text.size - 1])) or text.ends_with("\u{3a9}")
}

// If the text is a reading at all, it's cut where its number ends.
pub proof fn cuts_after_numeral(text: Str) {
  claim every size in 0..=text.size {
    every number: Numeral, prefix: Prefix, unit: Unit {
      if grammar.is_reading(text, size, number, prefix, unit) {
        split_off_symbol(text).0.size == size
      }
    }
  } by {
    cuts_at(text, size, number, prefix, unit)
  }
}

proof fn cuts_at(text: Str, size: Int, number: Numeral, prefix: Prefix, unit: Unit) {
  require grammar.is_reading(text, size, number, prefix, unit)

  claim split_off_symbol(text).0.size == size

  trimmed = unicode.trim(text)
  numeral_has_only_its_characters(trimmed[..size])
  symbol_ends_the_run(trimmed[size..], prefix, unit)
  end = trimmed.bytes.skip(0, numeral_characters)
  prove size <= end <= size + 2
  prove every at in size..end { is_e(trimmed[at]) }
}

spec fn is_e(byte: u8) -> Bool { byte == 'e' or byte == 'E' }

proof fn numeral_has_only_its_characters(text: [u8]) {
  require grammar.numeral(text) is not none

  claim every byte in text { numeral_characters.has(byte) }
  claim text.size > 0 and not is_e(text[text.size - 1])
}

// The most that a symbol shares with a number is the two letters at the start of "EeV".
spec fn ends_a_run(rest: [u8]) -> Bool {
  any at in 0..=2 {
    at < rest.size
      and not numeral_characters.has(rest[at])
      and every before in 0..at { is_e(rest[before]) }
  }
}

proof fn symbol_ends_the_run(rest: Str, prefix: Prefix, unit: Unit) {
  require grammar.means(unicode.trim(rest), prefix, unit)

  claim ends_a_run(rest)

  symbol = trim(rest)
  prove ends_a_run(symbol)
}

// A number, a space and a symbol make a reading.
pub proof fn parts_make_a_reading(
  text: Str,
  digits: Str,
  number: Numeral,
  prefix: Prefix,
  unit: Unit,
) {
  require grammar.numeral(digits) == number
  require text.bytes == digits.bytes + " ".bytes + prefix.symbol.bytes + unit.symbol.bytes

  claim grammar.is_reading(text, digits.size, number, prefix, unit)

  symbol = prefix.symbol.bytes + unit.symbol.bytes
  written_symbol_is_known(prefix, unit)
  prove starts_visibly(text) and ends_visibly(text)
  prove trim(text) == text
  rest = text[digits.size..]
  prove trim(rest).bytes == symbol
}

proof fn written_symbol_is_known(prefix: Prefix, unit: Unit) {
  symbol = prefix.symbol.bytes + unit.symbol.bytes
  claim grammar.spells(symbol, prefix, unit) and starts_visibly(symbol) and ends_visibly(symbol)

  prove symbol[..prefix.symbol.size] == prefix.symbol.bytes
    and symbol[prefix.symbol.size..] == unit.symbol.bytes
}
