// Reads and writes instrument readings, such as "4.70kΩ" or "-1.25E-3 A", as exact decimals.

pub module

must not panic

import decimal { Written }
import u128 { U128 }
import ./grammar { Numeral }
import ./mantissa as mantissas { max_digits }
import ./notation
import ./number as numbers { Number, max_power }
import ./quoting { quoted }
import ./scanning
import ./sum { Sum }
import ./units

pub type Unit = units.Unit
pub type Prefix = units.Prefix

// How many significant digits to round to.
pub type Precision = Int where it >= 1

// The number is always in the unit itself, and the prefix only says how to write it. The fields
// are private so that callers can't use `==`, which would tell 4.70 kΩ from 4700 Ω.
pub type Reading { internal readonly number: Number, prefix: Prefix, unit: Unit }

pub type ParseError =
  | bad_number
  | too_many_digits
  | out_of_range
  | missing_unit
  | unknown_unit(Text)
  | ambiguous_unit(Text)

ParseError is Shown {
  fn text(self) -> Text {
    claim grammar.is_one_line(result)

    match self {
      :bad_number => "a reading has to start with a number, such as 4.70 or -1.25E-3"
      :too_many_digits => "a reading can have at most {max_digits} significant digits"
      :out_of_range => "a reading has to be between 1E-{max_power} and 1E{max_power} in size"
      :missing_unit => "a reading needs a unit after its number"
      :unknown_unit(symbol) => "{quoted(symbol)} isn't a known unit, with or without a prefix"
      :ambiguous_unit(symbol) => why_ambiguous(symbol)
    }
  }
}

fn why_ambiguous(symbol: Str) -> Text {
  match units.read_capitals(symbol) {
    :everyday(known) => {
      advice = "write {known.si_symbol} if you meant {known.si_name}"
      "{quoted(symbol)} may mean {known.often}, so {advice}"
    }
    :si(meanings) => {
      choices = meanings.map(((prefix, unit)) => "{prefix.symbol}{unit.symbol}").join(" or ")
      "{quoted(symbol)} could be {choices}, and its capitals don't say which"
    }
  }
}

// Reads a number and a unit, which may have a prefix, and may be in capitals. Every digit from the
// first that isn't 0 is significant, so "4700 Ω" has four and "0.0470 V" has three.
pub fn parse(text: Str) -> Reading fails ParseError {
  // The text is a number and a known symbol, with nothing left over, and the result is what they
  // say.
  claim if succeeds { result.is_written_as(text) }

  // Every such text is read, unless it's beyond the limits.
  claim every size in 0..=text.size {
    every number: Numeral, prefix: Prefix, unit: Unit {
      if grammar.is_reading(text, size, number, prefix, unit) {
        if number.digits() > 38 {
          fails :too_many_digits
        } else if not number.is_in_range(prefix) {
          fails :out_of_range
        } else {
          succeeds
            and result.numeral() == number
            and result.prefix() == prefix
            and result.unit() == unit
        }
      }
    }
  }

  proof scanning.cuts_after_numeral(text)
  (numeral, symbol) = scanning.split_off_symbol(text)
  written = scanning.split_numeral(numeral) else fail :bad_number
  if symbol.is_empty() { fail :missing_unit }
  (prefix, unit) = meaning_of(symbol)

  Reading { number: read_number(written, prefix), prefix, unit }
}

fn meaning_of(symbol: Str) -> (Prefix, Unit) fails ParseError {
  claim if succeeds { grammar.means(symbol, result.0, result.1) }
  claim every prefix: Prefix, unit: Unit {
    if grammar.means(symbol, prefix, unit) { succeeds and result == (prefix, unit) }
  }

  // The SI's meaning comes first, or "5 MV" wouldn't read back as the megavolts it was written for.
  if units.read_symbol(symbol) is some(meaning) { return meaning }

  meanings = match units.read_capitals(symbol) {
    // Whoever writes "5 FT" is unlikely to mean femtoteslas.
    :everyday(_) => fail :ambiguous_unit(symbol)
    :si(found) => found
  }

  if meanings.is_empty() { fail :unknown_unit(symbol) }
  prove grammar.capitalizes(symbol, meanings[0].0, meanings[0].1)
  prove if meanings.size > 1 { grammar.capitalizes(symbol, meanings[1].0, meanings[1].1) }

  // A guess at "MOHM" could be wrong by a factor of a billion.
  if meanings.size > 1 { fail :ambiguous_unit(symbol) }
  meanings[0]
}

// The number that's written under a prefix, if it's within the limits on digits and size.
internal fn read_number(written: Written, prefix: Prefix) -> Number fails ParseError {
  proved require (written.whole.bytes + written.fraction.bytes).all(digit => '0' <= digit <= '9')

  digits = written.digits()
  significant = digits.trim_start_chars("0").bytes
  proof mantissas.leading_zeros_add_nothing(digits, digits.size - significant.size)
  proof one_decimal(significant)
  if significant.size > max_digits { fail :too_many_digits }

  exponent = written.scale() + prefix.power
  Number.of(written.is_negative, significant, exponent) else fail :out_of_range
}

// Whether the whole of `text` says just this reading, with its sign, digits, value, prefix and
// unit.
spec fn Reading.is_written_as(self, text: Str) -> Bool {
  any size in 0..=text.size {
    grammar.is_reading(text, size, @numeral(), @prefix(), @unit())
  }
}

// The reading's sign, digits and value, as a number that's written under its prefix.
spec fn Reading.numeral(self) -> Numeral {
  Numeral {
    is_negative: @is_negative(),
    mantissa: @mantissa().value(),
    exponent: @exponent() - @prefix().power,
  }
}

pub fn Reading.unit(self) -> Unit { @unit }

// The prefix that the reading was written with.
pub fn Reading.prefix(self) -> Prefix { @prefix }

// How many significant digits the reading has. A zero has one.
pub fn Reading.digits(self) -> Int { @number.digits }

// The exact value is ±mantissa × 10^exponent of the unit, whatever the prefix. So 4.70 kΩ has the
// mantissa 470 and the exponent 1.
pub fn Reading.mantissa(self) -> U128 { @number.mantissa }
pub fn Reading.exponent(self) -> Int { @number.exponent }

// Whether the reading has a minus sign, as even "-0.00 V" does.
pub fn Reading.is_negative(self) -> Bool { @number.is_negative }

// Returns the same value, with the same significant digits, under another prefix.
pub fn Reading.rescale(self, prefix: Prefix) -> Reading {
  claim result.number == @number and result.unit == @unit and result.prefix == prefix

  Reading { ..self, prefix }
}

// Another value, under the same prefix and in the same unit.
internal fn Reading.with_number(self, number: Number) -> Reading { Reading { ..self, number } }

Reading is Shown {
  // Writes the reading under its own prefix, in a form that `parse` reads back exactly. So 4.70 kΩ
  // that's rescaled to ohms is "4.70E3 Ω", since "4700 Ω" would have a fourth significant digit.
  fn text(self) -> Text {
    claim @is_written_as(result)

    number = notation.significant(@number, @prefix)
    written = "{number} {@prefix.symbol}{@unit.symbol}"
    proof scanning.parts_make_a_reading(written, number, @numeral(), @prefix, @unit)
    written
  }
}

// Writes just the number, under the reading's own prefix and never with an exponent, as for a
// column that's headed with the unit. The value is exact, but may end in zeros that aren't
// significant: 4.70 kΩ that's rescaled to ohms is "4700".
pub fn Reading.plain_number(self) -> Text {
  claim grammar.numeral(result) == @numeral().written_out()
  claim not result.has('E') and not result.has('e')

  notation.plain(@number, @prefix)
}

// Rounds half to even, to at most `digits` significant digits. A reading that has fewer is left as
// it is, since added zeros would claim a precision that wasn't measured.
pub fn Reading.round(self, digits: Precision) -> Reading {
  claim result.digits() == min(@digits(), digits) and result.is_negative() == @is_negative()
  claim result.unit == @unit and result.prefix == @prefix
  claim if digits >= @digits() {
    result.number == @number
  } else {
    numbers.is_rounded(result.number, @number, @digits() - digits)
  }

  Reading { ..self, number: @number.round(digits) }
}

// Rescales to an engineering prefix, so that 4700 Ω becomes 4.700 kΩ. It never needs a zero that
// isn't significant, so 4.7E5 Ω becomes 0.47 MΩ. Beyond the prefixes, it uses the unit alone.
pub fn Reading.normalize(self) -> Reading {
  claim result.number == @number and result.unit == @unit and result.prefix.power % 3 == 0

  // A zero keeps an engineering prefix. Under any other, it's sized by its last place.
  spec keeps_prefix = @mantissa() == u128.zero and @prefix.power % 3 == 0
  claim if keeps_prefix { result.prefix == @prefix }

  // Within the prefixes' reach, it has at most three digits before the point, and they're all
  // significant. It's below 1 only if the next prefix down would need a zero added.
  spec leading = @exponent() + @digits() - 1
  spec is_in_reach = (leading >= -30 or @exponent() > -33) and leading < 33 and @exponent() <= 30
  claim if not keeps_prefix and is_in_reach {
    @exponent() <= result.prefix.power
      and leading < result.prefix.power + 3
      and (leading >= result.prefix.power or @exponent() > result.prefix.power - 3)
  }

  claim if not keeps_prefix and not is_in_reach { result.prefix == :base }

  // A zero has no size to choose a prefix by, and "0.000 V" shouldn't turn into "0 mV".
  if @number.is_zero() and @prefix.is_engineering() { return self }
  @rescale(notation.engineering_prefix(@number) else :base)
}

// Writes the reading with an engineering prefix, rounded half to even to at most `digits`
// significant digits. By default it keeps them all.
pub fn Reading.format(self, digits: Precision = max_digits) -> Text {
  claim @round(digits).normalize().is_written_as(result)

  // Rounding comes first, since it can carry a reading up to the next prefix.
  @round(digits).normalize().text()
}

pub type Order = less | equal | greater
pub data DifferentUnits { left: Unit, right: Unit }

DifferentUnits is Shown {
  fn text(self) -> Text {
    claim grammar.is_one_line(result)

    "a reading in {@left.symbol} can't be compared with one in {@right.symbol}"
  }
}

// Compares the exact values, so 4.70 kΩ equals 4700 Ω, and -0 V equals 0 V.
pub fn Reading.compare(self, other: Reading) -> Order fails DifferentUnits {
  spec difference = @number.value() - other.number.value()
  claim fails == (@unit != other.unit)
  claim if succeeds {
    (result == :less) == (difference < 0) and (result == :equal) == (difference == 0)
  }

  if @unit != other.unit { fail DifferentUnits { left: @unit, right: other.unit } }
  if @number.is_below(other.number) { return :less }
  if other.number.is_below(@number) { :greater } else { :equal }
}

// An exact result that no reading can hold. It's never rounded to fit.
pub data DoesNotFit {}

DoesNotFit is Shown {
  fn text(self) -> Text {
    claim grammar.is_one_line(result)

    "the exact result needs more than {max_digits} significant digits, or isn't between "
      + "1E-{max_power} and 1E{max_power} in size"
  }
}

// Subtracts exactly. The result has this reading's prefix, ends at the finer of the two last
// places, and has no minus sign if it's zero.
pub fn Reading.subtract(self, other: Reading) -> Reading fails DifferentUnits | DoesNotFit {
  spec finer = min(@exponent(), other.exponent())
  claim terminates
  claim if succeeds {
    result.number.value() + other.number.value() == @number.value()
      and result.exponent() == finer
      and not result.number.is_minus_zero()
      and result.prefix == @prefix
      and result.unit == @unit
  }

  // It's only refused if the units differ, or if no reading could hold it.
  claim (fails DifferentUnits { .. }) == (@unit != other.unit)
  claim every number: Number {
    if number.value() + other.number.value() == @number.value() and number.exponent == finer {
      succeeds or @unit != other.unit
    }
  }

  if @unit != other.unit { fail DifferentUnits { left: @unit, right: other.unit } }

  place = min(@exponent(), other.exponent())
  var difference = Sum.new(place)
  difference.add(@number.count(), @exponent())
  difference.add(-other.number.count(), other.exponent())
  @with_number(difference.to_number(place) else fail DoesNotFit {})
}

pub data TooLargeForFloat {}

TooLargeForFloat is Shown {
  fn text(self) -> Text {
    claim grammar.is_one_line(result)

    "the reading is too large for a 64-bit float"
  }
}

// Returns the nearest float, in the unit itself unless a prefix is given, and whatever the
// reading's own prefix is. This is the package's only use of floats.
pub restricted fn to_float_lossy(reading: Reading, prefix: Prefix = :base) -> F64
    fails TooLargeForFloat {
  weakens "The value is rounded to a binary float, which may lose digits, and its precision is forgotten."

  // Going through text rounds once. Multiplying by a power of ten would round twice.
  notation.significant(reading.number, prefix).to_float() else fail TooLargeForFloat {}
}
