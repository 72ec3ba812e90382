// What the refusals say, and that each is one short line, whatever the text was.

import ../reading { DifferentUnits, ParseError }
import ../tolerance { AllowanceError }

fn refusal(text: Str) -> Text {
  reading.parse(text).text() catch e { "{e}" }
}

fn tolerance_refusal(text: Str) -> Text {
  tolerance.parse(text).text() catch e { "{e}" }
}

test "a refusal names the symbol that wasn't known" {
  expect "{ParseError.unknown_unit("VDC")}"
    == "\"VDC\" isn't a known unit, with or without a prefix"
}

test "the refusal of capitals with two meanings names both" {
  expect "{ParseError.ambiguous_unit("MOHM")}"
    == "\"MOHM\" could be mΩ or MΩ, and its capitals don't say which"
  expect refusal("1 AH") == `"AH" could be aH or Ah, and its capitals don't say which`
  expect tolerance_refusal("1 Wh ± 5 MWH").contains("could be mWh or MWh")
}

test "the refusal of everyday capitals gives the SI's symbol" {
  expect ["FT", "GM", "NM", "AC", "DC", "G", "M"].map(symbol => refusal("5 {symbol}")) == [
    `"FT" may mean feet, so write fT if you meant femtoteslas`,
    `"GM" may mean grams (g), so write Gm if you meant gigameters`,
    `"NM" may mean newton meters, so write nm if you meant nanometers`,
    `"AC" may mean alternating current, so write aC if you meant attocoulombs`,
    `"DC" may mean direct current, so write dC if you meant decicoulombs`,
    `"G" may mean gauss, so write g if you meant grams`,
    `"M" may mean megohms (MΩ), so write m if you meant meters`,
  ]
}

test "the refusal of different units names both" {
  expect "{DifferentUnits { left: :volt, right: :ohm }}"
    == "a reading in V can't be compared with one in Ω"
}

test tolerance_refusal {
  "5 V"        => "a nominal needs allowances after it, such as ± 1 % or +2 % / -1 %"
  "5 V ± -1 %" => "a term can't have a sign"
  "5 V ± 1"    => "a term has to be a reading, or a number and a plain % or ppm: a reading needs a unit after its number"
}

test "the refusal of a doubtful term names its symbol, and says what to write" {
  expect tolerance_refusal("10 V +/- (35 PPM + 5 MV)")
    == "a term in \"MV\" is greater than the nominal's size, so it may mean a smaller prefix: "
      + "write that prefix, or else an exponent and no prefix"
}

test "a refusal shows a symbol's other characters by their codes, and 20 at most" {
  (text, shown) = each(
    ("1 \u{1b}[2JV", "<U+001B>[2JV"),
    ("1 V\n2 V", "V<U+000A>2 V"),
    ("1 \u{212a}", "<U+212A>"),
    ("25 °C", "°C"),
    ("1 \u{3a9}\u{2126}\u{b5}\u{3bc}", "\u{3a9}\u{2126}\u{b5}\u{3bc}"),
    ("1 \u{1f50c}", "<U+1F50C>"),
    ("1 {"x".repeat(20)}", "x".repeat(20)),
    ("1 {"x".repeat(21)}", "{"x".repeat(20)}..."),
    ("1 {"x".repeat(1_000_000)}", "{"x".repeat(20)}..."),
    ("1 {"\u{212a}".repeat(20)}", "<U+212A>".repeat(20)),
    ("1 {"°".repeat(21)}", "{"°".repeat(20)}..."),
  )
  expect refusal(text) == "\"{shown}\" isn't a known unit, with or without a prefix"
}

test "a tolerance's refusal shows a control character by its code" {
  expect tolerance_refusal("1 V ± 1 \u{1b}%").contains(`"<U+001B>%"`)
  expect tolerance_refusal("1 \u{1b}V ± 1 %").contains(`"<U+001B>V"`)
}

// The rest tries any text at all against the words of README.md.

// The code points that a message shows as they are.
fn is_legible(code: Int) -> Bool {
  0x20 <= code <= 0x7e or [0xb0, 0xb5, 0x3a9, 0x3bc, 0x2126].has(code)
}

fn quoted(symbol: Str) -> Text {
  all = symbol.char_list().map(character => {
    code = Int(character)
    if is_legible(code) { "{character}" } else { "<U+{code.to_radix(16, 4).upper_ascii()}>" }
  })

  "\"{all.first_items(20).join("")}{if all.size > 20 { "..." } else { "" }}\""
}

// README.md gives no figure for "short". A quoted symbol takes 205 bytes at most, and a tolerance's
// refusal puts up to 107 around that. The rest is room to reword it. A `:doubtful_prefix` has 132,
// but is only ever given a known symbol, unless it's made by hand.
const max_message_size = 330

fn is_one_short_line(message: Str) -> Bool {
  message.size <= max_message_size
    and message.char_list().all(shown => is_legible(Int(shown)) or shown == '±')
}

test "every message that holds a symbol quotes it" (start: Text, rest: List<Char>) {
  symbol = start + rest.map(character => "{character}").join("")
  for message in [
    "{ParseError.unknown_unit(symbol)}",
    "{ParseError.ambiguous_unit(symbol)}",
    "{AllowanceError.doubtful_prefix(symbol)}",
  ] {
    expect message.contains(quoted(symbol)) and is_one_short_line(message)
  }
}

test "each character is shown as it is or by its code" {
  for code in u32(0)..0x2200 {
    symbol = "{Char.of(code) else panic("the surrogates come later")}"
    expect "{ParseError.unknown_unit(symbol)}".starts_with(quoted(symbol))
  }
}

// X is where the noise goes.
const forms: List<Text> = ["X", "1 X", "1 X ± 1 %", "1 V ± 1 X", "1 V +1 % / -(1 V + 1 X)", "1 VX"]

test "a refusal is one short line, whatever the text was" (drawn: Text) {
  for noise in [drawn, "{drawn}{"\u{10ffff}".repeat(30)}"] {
    for form in forms {
      text = form.replace("X", noise)
      _ = reading.parse(text) catch e { expect is_one_short_line("{e}") }
      _ = tolerance.parse(text) catch e { expect is_one_short_line("{e}") }
    }
  }
}
