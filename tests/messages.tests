// Refusals of any text at all, tried against the words of README.md.

import ../reading { ParseError }
import ../tolerance { AllowanceError }

// The code points that a message shows as they are.
fn is_legible(code: Int) -> Bool {
  0x20 <= code <= 0x7e or [0xb0, 0xb5, 0x3a9, 0x3bc, 0x2126].has(code)
}

fn quoted(symbol: Str) -> Text {
  all = symbol.char_list().map(character => {
    code = Int(character)
    if is_legible(code) { "{character}" } else { "<U+{code.to_radix(16, 4).upper_ascii()}>" }
  })

  "\"{all.first_items(20).join("")}{if all.size > 20 { "..." } else { "" }}\""
}

// README.md gives no figure for "short". A quoted symbol takes 205 bytes at most, and a tolerance's
// refusal puts up to 107 around that. The rest is room to reword it.
const max_message_size = 330

fn is_one_short_line(message: Str) -> Bool {
  message.size <= max_message_size
    and message.char_list().all(shown => is_legible(Int(shown)) or shown == '±')
}

test "every message that holds a symbol quotes it" (start: Text, rest: List<Char>) {
  symbol = start + rest.map(character => "{character}").join("")
  for message in [
    "{ParseError.unknown_unit(symbol)}",
    "{ParseError.ambiguous_unit(symbol)}",
    "{AllowanceError.doubtful_prefix(symbol)}",
  ] {
    expect message.contains(quoted(symbol)) and is_one_short_line(message)
  }
}

test "each character is shown as it is or by its code" {
  for code in u32(0)..0x2200 {
    symbol = "{Char.of(code) else panic("the surrogates come later")}"
    expect "{ParseError.unknown_unit(symbol)}".starts_with(quoted(symbol))
  }
}

// X is where the noise goes.
const forms: List<Text> = ["X", "1 X", "1 X ± 1 %", "1 V ± 1 X", "1 V +1 % / -(1 V + 1 X)", "1 VX"]

test "a refusal is one short line, whatever the text was" (drawn: Text) {
  for noise in [drawn, "{drawn}{"\u{10ffff}".repeat(30)}"] {
    for form in forms {
      text = form.replace("X", noise)
      _ = reading.parse(text) catch e { expect is_one_short_line("{e}") }
      _ = tolerance.parse(text) catch e { expect is_one_short_line("{e}") }
    }
  }
}
