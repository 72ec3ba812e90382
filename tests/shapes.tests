// Numbers in all the shapes that instruments send, and texts that are nearly readings.

import ../reading { Prefix, Unit }
import ./model { Digit, Exponent, contents, digits_shown, joined }
import ./spellings

table Sign | text: Str {
  unsigned | ""
  plus     | "+"
  minus    | "-"
}

table Space | text: Str {
  nothing   | ""
  one       | " "
  several   | " \t "
  line_end  | "\r\n"
  no_break  | "\u{a0}"
  narrow    | "\u{202f}"
}

type Zeros = Int where 0 <= it <= 45
type Digits = List<Digit> where it.size <= 22

data WrittenExponent { is_capital: Bool, has_plus: Bool, zeros: Zeros, value: Exponent }

// A reading as it's typed, part by part. With no fraction there's no point, and with an empty one
// the point comes last.
data Shape {
  before: Space,
  sign: Sign,
  leading_zeros: Zeros,
  whole: Digits,
  fraction: Digits?,
  trailing_zeros: Zeros,
  exponent: WrittenExponent?,
  between: Space,
  prefix: Prefix,
  unit: Unit,
  spelling: u8,
  after: Space,
}

fn typed(digits: [Digit]) -> Text { joined(digits.map(digit => digit.value())) }

fn Shape.whole_text(self) -> Text { "0".repeat(@leading_zeros) + typed(@whole) }

fn Shape.fraction_text(self) -> Text {
  if @fraction is some(digits) { typed(digits) + "0".repeat(@trailing_zeros) } else { "" }
}

fn WrittenExponent.text(self) -> Text {
  letter = if @is_capital { "E" } else { "e" }
  sign = if @value.power() < 0 { "-" } else if @has_plus { "+" } else { "" }
  "{letter}{sign}{"0".repeat(@zeros)}{@value.power().abs()}"
}

fn Shape.symbol(self) -> Text {
  prefixes = spellings.of_prefix(@prefix)
  units = spellings.of_unit(@unit)
  prefixes[@spelling % prefixes.size] + units[@spelling % units.size]
}

fn Shape.text(self) -> Text { @with_symbol(@symbol()) }

fn Shape.with_symbol(self, symbol: Str) -> Text {
  point = if @fraction is none { "" } else { "." }
  exponent = @exponent?.text() else ""
  number = "{@sign.text}{@whole_text()}{point}{@fraction_text()}{exponent}"
  "{@before.text}{number}{@between.text}{symbol}{@after.text}"
}

test "a reading of any shape holds what was written, and is formatted with its digits" (
  shape: Shape,
) {
  all_digits = shape.whole_text() + shape.fraction_text()
  significant = all_digits.trim_start_chars("0")
  if all_digits.is_empty() {
    expect reading.parse(shape.text()) fails :bad_number
  } else if significant.size > 38 {
    expect reading.parse(shape.text()) fails :too_many_digits
  } else {
    mantissa = if significant.is_empty() { "0" } else { significant }
    power = (shape.exponent?.value.power() else 0) + shape.prefix.power - shape.fraction_text().size
    parsed = reading.parse(shape.text())
    expect contents(parsed) == (shape.sign == :minus, mantissa, power, mantissa.size, shape.unit)
    expect parsed.prefix() == shape.prefix
    expect digits_shown(parsed.format()) == significant
    expect contents(reading.parse(parsed.format())) == contents(parsed)
  }
}

// All that a caller can learn from reading a text.
fn outcome(text: Str) -> Text {
  parsed = reading.parse(text) catch e { return "refused, since {e}" }
  "{parsed} {contents(parsed)} {parsed.prefix()}"
}

test "capitals make no difference to a number of any shape" (shape: Shape) {
  capitals = spellings.in_capitals(shape.symbol())
  if spellings.meanings(capitals) is [(prefix, unit)] and not spellings.everyday.has(capitals) {
    expect outcome(shape.with_symbol(capitals))
      == outcome(shape.with_symbol("{prefix.symbol}{unit.symbol}"))
  } else {
    expect reading.parse(shape.with_symbol(capitals)) fails _
  }
}

test "a reading with anything more before or after it is refused" (shape: Shape) {
  for extra in [",", ",junk", ";", "#", "\u{0}", "\u{200b}", "5 V,"] {
    expect reading.parse("{shape.text()}{extra}") fails _
    expect reading.parse("{extra}{shape.text()}") fails _
  }
}
