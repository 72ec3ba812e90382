// Quotes a caller's text in a message, so that it can't garble or flood a report.

import ./grammar

const max_shown = 20

// The most bytes that one character is shown in, which "<U+10FFFF>" takes.
const max_legible_size = 10

// This is 20 of those, two quotes and "...". It isn't worked out from `max_shown`, so that a slip
// in that can't loosen the claim too.
const max_quoted_size = 20 * max_legible_size + 2 + 3

// Puts the start of a symbol in quotes. A character that might be invisible, or mistaken for
// another, is shown by its code, as in "<U+001B>".
pub fn quoted(symbol: Str) -> Text {
  claim grammar.is_one_line(result) and result.size <= max_quoted_size

  var shown = "\"", count = 0
  for character in symbol.chars {
    invariant grammar.is_one_line(shown) and count <= max_shown
    invariant shown.size <= 1 + max_legible_size * count

    if count == max_shown { return "{shown}...\"" }
    shown.add(legible(character))
    count += 1
  }

  "{shown}\""
}

fn legible(character: Char) -> Text {
  claim grammar.is_one_line(result) and result.size <= max_legible_size

  if character is ' '..='~' | '°' | '\u{3a9}' | '\u{2126}' | '\u{b5}' | '\u{3bc}' {
    "{character}"
  } else {
    "<U+{Int(character).hex(4).upper_ascii()}>"
  }
}
