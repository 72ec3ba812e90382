// Quotes a caller's text in a message, so that it can't garble or flood a report.

import ./grammar

const max_shown = 20

// Puts the start of a symbol in quotes. A character that might be invisible, or mistaken for
// another, is shown by its code, as in "<U+001B>".
pub fn quoted(symbol: Str) -> Text {
  claim grammar.is_one_line(result) and result.size <= 205

  var shown = "\"", count = 0
  for character in symbol.chars {
    invariant grammar.is_one_line(shown) and count <= max_shown and shown.size <= 1 + 10 * count

    if count == max_shown { return "{shown}...\"" }
    shown.add(legible(character))
    count += 1
  }

  "{shown}\""
}

fn legible(character: Char) -> Text {
  claim grammar.is_one_line(result) and result.size <= 10

  if character is ' '..='~' | '°' | '\u{3a9}' | '\u{2126}' | '\u{b5}' | '\u{3bc}' {
    "{character}"
  } else {
    "<U+{Int(character).hex(4).upper_ascii()}>"
  }
}
