// Numbers in all the shapes that instruments send, for tests to generate.

import ../../reading { Prefix, Unit }
import ./model { Digit, Exponent, joined }
import ./spellings

pub table Sign | text: Str {
  unsigned     | ""
  plus         | "+"
  minus        | "-"
}

pub table Space | text: Str {
  nothing       | ""
  one           | " "
  several       | " \t "
  line_end      | "\r\n"
  no_break      | "\u{a0}"
  narrow        | "\u{202f}"
}

pub type Zeros = Int where 0 <= it <= 45
pub type Digits = List<Digit> where it.size <= 22

pub data WrittenExponent { is_capital: Bool, has_plus: Bool, zeros: Zeros, value: Exponent }

// A reading as it's typed, part by part. With no fraction there's no point, and with an empty one
// the point comes last.
pub data Shape {
  before: Space,
  sign: Sign,
  leading_zeros: Zeros,
  whole: Digits,
  fraction: Digits?,
  trailing_zeros: Zeros,
  exponent: WrittenExponent?,
  between: Space,
  prefix: Prefix,
  unit: Unit,
  spelling: u8,
  after: Space,
}

fn typed(digits: [Digit]) -> Text { joined(digits.map(digit => digit.value())) }

pub fn Shape.whole_text(self) -> Text { "0".repeat(@leading_zeros) + typed(@whole) }

pub fn Shape.fraction_text(self) -> Text {
  if @fraction is some(digits) { typed(digits) + "0".repeat(@trailing_zeros) } else { "" }
}

fn WrittenExponent.text(self) -> Text {
  letter = if @is_capital { "E" } else { "e" }
  sign = if @value.power() < 0 { "-" } else if @has_plus { "+" } else { "" }
  "{letter}{sign}{"0".repeat(@zeros)}{@value.power().abs()}"
}

pub fn Shape.symbol(self) -> Text {
  prefixes = spellings.of_prefix(@prefix)
  units = spellings.of_unit(@unit)
  prefixes[@spelling % prefixes.size] + units[@spelling % units.size]
}

pub fn Shape.text(self) -> Text { @with_symbol(@symbol()) }

pub fn Shape.with_symbol(self, symbol: Str) -> Text {
  point = if @fraction is none { "" } else { "." }
  exponent = @exponent?.text() else ""
  number = "{@sign.text}{@whole_text()}{point}{@fraction_text()}{exponent}"
  "{@before.text}{number}{@between.text}{symbol}{@after.text}"
}
