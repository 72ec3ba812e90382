// Numbers in all the shapes that instruments send, and texts that are nearly readings.

import ../reading
import ./support/model { contents, digits_shown }
import ./support/shapes { Shape }
import ./support/spellings

test "a reading of any shape holds what was written, and is formatted with its digits" (
  shape: Shape,
) {
  all_digits = shape.whole_text() + shape.fraction_text()
  significant = all_digits.trim_start_chars("0")
  if all_digits.is_empty() {
    expect reading.parse(shape.text()) fails :bad_number
  } else if significant.size > 38 {
    expect reading.parse(shape.text()) fails :too_many_digits
  } else {
    mantissa = if significant.is_empty() { "0" } else { significant }
    power = (shape.exponent?.value.power() else 0) + shape.prefix.power - shape.fraction_text().size
    parsed = reading.parse(shape.text())
    expect contents(parsed) == (shape.sign == :minus, mantissa, power, mantissa.size, shape.unit)
    expect parsed.prefix() == shape.prefix
    expect digits_shown(parsed.format()) == significant
    expect contents(reading.parse(parsed.format())) == contents(parsed)
  }
}

// All that a caller can learn from reading a text.
fn outcome(text: Str) -> Text {
  parsed = reading.parse(text) catch e { return "refused, since {e}" }
  "{parsed} {contents(parsed)} {parsed.prefix()}"
}

test "capitals make no difference to a number of any shape" (shape: Shape) {
  capitals = spellings.in_capitals(shape.symbol())
  if spellings.meanings(capitals) is [(prefix, unit)] and not spellings.everyday.has(capitals) {
    expect outcome(shape.with_symbol(capitals))
      == outcome(shape.with_symbol("{prefix.symbol}{unit.symbol}"))
  } else {
    expect reading.parse(shape.with_symbol(capitals)) fails _
  }
}

test "a reading with anything more before or after it is refused" (shape: Shape) {
  for extra in [",", ",junk", ";", "#", "\u{0}", "\u{200b}", "5 V,"] {
    expect reading.parse("{shape.text()}{extra}") fails _
    expect reading.parse("{extra}{shape.text()}") fails _
  }
}
