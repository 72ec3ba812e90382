// A slow, plain model of a reading, which keeps a list of digits and shares no arithmetic with the
// package. The tests in tests/ generate these, and see the package only as its users do.

import ../../reading { Prefix, Reading, Unit }

// Rounding is hardest on ties and on runs of nines, so those digits are drawn more often.
pub type Digit = zero | five | nine | other(Below10)
pub type Below10 = Int where 0 <= it <= 9

pub fn Digit.value(self) -> Int {
  match self {
    :zero => 0
    :five => 5
    :nine => 9
    :other(n) => n
  }
}

// Most exponents are near the prefixes, and a few are far beyond them.
pub type Exponent = near(Near) | far(Far)
pub type Near = Int where -70 <= it <= 40
pub type Far = Int where -31_900 <= it <= 31_900

pub fn Exponent.power(self) -> Int {
  match self {
    :near(n) => n
    :far(n) => n
  }
}

pub data Sample {
  is_negative: Bool,
  drawn: List<Digit>,
  scale: Exponent,
  prefix: Prefix,
  unit: Unit,
} where drawn.size <= 38

// The significant digits, of which zero has none.
pub fn Sample.digits(self) -> List<Int> {
  var digits = @drawn.map(digit => digit.value())
  while digits.first() == 0 { _ = digits.remove(0) }
  digits
}

// The power of ten that the last digit stands for.
pub fn Sample.exponent(self) -> Int { @scale.power() }

pub fn Sample.sign(self) -> Str {
  if @is_negative { "-" } else { "" }
}

pub fn Sample.parse(self) -> Reading {
  exponent = @exponent() - @prefix.power
  reading.parse("{@sign()}0{joined(@digits())}E{exponent}{@prefix.symbol}{@unit.symbol}")
}

pub fn joined(digits: [Int]) -> Text { digits.map(digit => "{digit}").join("") }

// The significant digits that a person would see in a written reading.
pub fn digits_shown(text: Str) -> Text {
  numeral = text.cut(' ').0.cut('E').0
  numeral.replace("-", "").replace(".", "").trim_start_chars("0")
}

// The value of a written number as its digits, with no zero at either end, and the power of ten
// that the last of them stands for. Zero is ("", 0).
pub fn value_shown(numeral: Str, power: Int) -> (Text, Int) {
  (front, exponent_text) = numeral.cut('E')
  (whole, fraction) = front.trim_prefix("-").cut('.')
  exponent = (exponent_text else "0").to_int() else panic("a bad exponent in {numeral}")

  all = "{whole}{fraction else ""}"
  kept = all.trim_end_chars("0")
  if kept.is_empty() { return ("", 0) }
  (kept.trim_start_chars("0"), power + exponent + whole.size - kept.size)
}

// All that a caller can learn about a reading, apart from its prefix.
pub fn contents(reading: Reading) -> (Bool, Text, Int, Int, Unit) {
  (
    reading.is_negative(),
    "{reading.mantissa()}",
    reading.exponent(),
    reading.digits(),
    reading.unit(),
  )
}

// Rounds as it's taught in school, and returns the digits and the power of ten of the last one.
pub fn Sample.rounded(self, count: Int) -> (List<Int>, Int) {
  all = @digits()
  if all.size <= count { return (all, @exponent()) }

  var kept = copy all[..count]
  exponent = @exponent() + all.size - count
  is_tie = all[count] == 5 and all[count + 1..].all(digit => digit == 0)
  if all[count] < 5 or (is_tie and kept[count - 1] % 2 == 0) { return (kept, exponent) }

  for at in reverse 0..count {
    kept[at] = (kept[at] + 1) % 10
    if kept[at] != 0 { return (kept, exponent) }
  }

  kept[0] = 1
  (kept, exponent + 1)
}
