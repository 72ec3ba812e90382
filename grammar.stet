// What README.md says that a reading looks like, for the claims to be checked against. None of this
// is built. It repeats the tables in units.stet on purpose, and shares no code with the parser or
// the writer, so that a slip in one of those can't change the claims too.

import unicode
import ./units { Prefix, Unit }

// Every spelling of a unit.
pub spec fn spells_unit(text: [u8], unit: Unit) -> Bool {
  match unit {
    :volt => text == "V"
    :ampere => text == "A"
    :ohm => text == "\u{3a9}" or text == "\u{2126}" or text == "ohm" or text == "Ohm"
    :farad => text == "F"
    :henry => text == "H"
    :siemens => text == "S"
    :coulomb => text == "C"
    :watt => text == "W"
    :volt_ampere => text == "VA"
    :watt_hour => text == "Wh"
    :ampere_hour => text == "Ah"
    :joule => text == "J"
    :electronvolt => text == "eV"
    :tesla => text == "T"
    :weber => text == "Wb"
    :hertz => text == "Hz"
    :second => text == "s"
    :meter => text == "m"
    :gram => text == "g"
    :newton => text == "N"
    :pascal => text == "Pa"
    :kelvin => text == "K"
  }
}

// Every spelling of a prefix.
pub spec fn spells_prefix(text: [u8], prefix: Prefix) -> Bool {
  match prefix {
    :quecto => text == "q"
    :ronto => text == "r"
    :yocto => text == "y"
    :zepto => text == "z"
    :atto => text == "a"
    :femto => text == "f"
    :pico => text == "p"
    :nano => text == "n"
    :micro => text == "\u{b5}" or text == "\u{3bc}" or text == "u"
    :milli => text == "m"
    :centi => text == "c"
    :deci => text == "d"
    :base => text == ""
    :deca => text == "da"
    :hecto => text == "h"
    :kilo => text == "k"
    :mega => text == "M"
    :giga => text == "G"
    :tera => text == "T"
    :peta => text == "P"
    :exa => text == "E"
    :zetta => text == "Z"
    :yotta => text == "Y"
    :ronna => text == "R"
    :quetta => text == "Q"
  }
}

// The power of ten that the SI gives each prefix.
spec fn si_power(prefix: Prefix) -> Int {
  match prefix {
    :quecto => -30
    :ronto => -27
    :yocto => -24
    :zepto => -21
    :atto => -18
    :femto => -15
    :pico => -12
    :nano => -9
    :micro => -6
    :milli => -3
    :centi => -2
    :deci => -1
    :base => 0
    :deca => 1
    :hecto => 2
    :kilo => 3
    :mega => 6
    :giga => 9
    :tera => 12
    :peta => 15
    :exa => 18
    :zetta => 21
    :yotta => 24
    :ronna => 27
    :quetta => 30
  }
}

// The other claims take a prefix's power from units.stet, which is safe because of this.
pub proof fn has_its_si_power(prefix: Prefix) { claim prefix.power == si_power(prefix) }

// Whether the whole of `symbol` is this prefix followed by this unit.
pub spec fn spells(symbol: [u8], prefix: Prefix, unit: Unit) -> Bool {
  any at in 0..=symbol.size {
    spells_prefix(symbol[..at], prefix) and spells_unit(symbol[at..], unit)
  }
}

// No symbol spells two things.
pub proof fn has_one_meaning(symbol: [u8], a: Prefix, x: Unit, b: Prefix, y: Unit) {
  about spells(symbol, a, x), spells(symbol, b, y)

  claim if spells(symbol, a, x) and spells(symbol, b, y) { a == b and x == y }
}

// Every way to write a unit in capitals.
pub spec fn capitalizes_unit(text: [u8], unit: Unit) -> Bool {
  match unit {
    :volt => text == "V"
    :ampere => text == "A"
    :ohm => text == "\u{3a9}" or text == "\u{2126}" or text == "OHM"
    :farad => text == "F"
    :henry => text == "H"
    :siemens => text == "S"
    :coulomb => text == "C"
    :watt => text == "W"
    :volt_ampere => text == "VA"
    :watt_hour => text == "WH"
    :ampere_hour => text == "AH"
    :joule => text == "J"
    :electronvolt => text == "EV"
    :tesla => text == "T"
    :weber => text == "WB"
    :hertz => text == "HZ"
    :second => text == "S"
    :meter => text == "M"
    :gram => text == "G"
    :newton => text == "N"
    :pascal => text == "PA"
    :kelvin => text == "K"
  }
}

// How each prefix is written in capitals.
pub spec fn capitalizes_prefix(text: [u8], prefix: Prefix) -> Bool {
  match prefix {
    :quecto => text == "Q"
    :ronto => text == "R"
    :yocto => text == "Y"
    :zepto => text == "Z"
    :atto => text == "A"
    :femto => text == "F"
    :pico => text == "P"
    :nano => text == "N"
    :micro => text == "U"
    :milli => text == "M"
    :centi => text == "C"
    :deci => text == "D"
    :base => text == ""
    :deca => text == "DA"
    :hecto => text == "H"
    :kilo => text == "K"
    :mega => text == "M"
    :giga => text == "G"
    :tera => text == "T"
    :peta => text == "P"
    :exa => text == "E"
    :zetta => text == "Z"
    :yotta => text == "Y"
    :ronna => text == "R"
    :quetta => text == "Q"
  }
}

// Whether the whole of `symbol` is this prefix followed by this unit, both in capitals.
pub spec fn capitalizes(symbol: [u8], prefix: Prefix, unit: Unit) -> Bool {
  any at in 0..=symbol.size {
    capitalizes_prefix(symbol[..at], prefix) and capitalizes_unit(symbol[at..], unit)
  }
}

// Whether `symbol` is this prefix and unit in capitals, and no others.
spec fn is_only_capitals_of(symbol: [u8], prefix: Prefix, unit: Unit) -> Bool {
  capitalizes(symbol, prefix, unit) and every a: Prefix, x: Unit {
    if capitalizes(symbol, a, x) { a == prefix and x == unit }
  }
}

// Whether `symbol` is one of the capitals that people write for something that isn't listed here.
pub spec fn is_everyday(symbol: [u8]) -> Bool {
  symbol == "FT"
    or symbol == "GM"
    or symbol == "NM"
    or symbol == "AC"
    or symbol == "DC"
    or symbol == "G"
    or symbol == "M"
}

// Whether `symbol` is read as this prefix and unit. Capitals only count if it spells nothing, and
// has no everyday meaning.
pub spec fn means(symbol: [u8], prefix: Prefix, unit: Unit) -> Bool {
  opaque

  spells(symbol, prefix, unit)
    or (is_only_capitals_of(symbol, prefix, unit)
      and not is_everyday(symbol)
      and every a: Prefix, x: Unit { not spells(symbol, a, x) })
}

// A symbol that has a small letter, of which µ is one, only means what it spells.
pub proof fn small_letters_keep_their_meaning(symbol: [u8], prefix: Prefix, unit: Unit) {
  require symbol.any(byte => 'a' <= byte <= 'z')
    or symbol.contains("\u{b5}")
    or symbol.contains("\u{3bc}")

  claim means(symbol, prefix, unit) == spells(symbol, prefix, unit)
}

// Whether this prefix and unit are written just as a smaller prefix would be in capitals, as MV is
// for mV.
pub spec fn is_doubtful_prefix(prefix: Prefix, unit: Unit) -> Bool {
  capitalizes_unit(unit.symbol, unit) and any smaller: Prefix {
    si_power(smaller) < si_power(prefix) and capitalizes_prefix(prefix.symbol, smaller)
  }
}

// What a written number says, which is ±mantissa × 10^exponent. The mantissa has every digit that
// was written, so "4.70" is 470 and -2, and "4.7" is 47 and -1.
pub spec data Numeral { is_negative: Bool, mantissa: Int, exponent: Int }

// Reads a sign, digits with a point, and an exponent, of which only one digit has to be there.
// Returns none unless that's the whole of the text.
pub spec fn numeral(text: [u8]) -> Numeral? {
  claim if result is some(written) { written.mantissa >= 0 }

  whole = text[whole_start(text)..whole_end(text)]
  fraction = text[fraction_start(text)..fraction_end(text)]
  if whole.is_empty() and fraction.is_empty() { return none }
  exponent = try exponent_of(text[fraction_end(text)..])
  Numeral {
    is_negative: text.starts_with("-"),
    mantissa: value_of_digits(whole + fraction, 10),
    exponent: exponent - fraction.size,
  }
}

const digit_set = ascii_set("0123456789")

pub spec fn whole_start(text: [u8]) -> Int {
  if text.starts_with("-") or text.starts_with("+") { 1 } else { 0 }
}

pub spec fn whole_end(text: [u8]) -> Int { text.skip(whole_start(text), digit_set) }

pub spec fn fraction_start(text: [u8]) -> Int {
  if text.get(whole_end(text)) == '.' { whole_end(text) + 1 } else { whole_end(text) }
}

pub spec fn fraction_end(text: [u8]) -> Int { text.skip(fraction_start(text), digit_set) }

pub spec fn exponent_of(text: [u8]) -> Int? {
  if text.is_empty() { return 0 }
  if text[0] == 'e' or text[0] == 'E' { parsed_int(text[1..]) } else { none }
}

// How many of the digits are significant, which is all from the first that isn't 0. A zero has one.
pub spec fn Numeral.digits(self) -> Int { decimal(max(@mantissa, 0)).size }

// The same value, with zeros added to reach the ones place if it stops short of that.
pub spec fn Numeral.written_out(self) -> Numeral {
  if @exponent <= 0 { return self }
  Numeral { ..self, mantissa: @mantissa * pow10(@exponent), exponent: 0 }
}

// Whether the number, with this prefix, is from 1E-32000 to 1E32000 in size. For a zero, that's
// asked of its last place.
pub spec fn Numeral.is_in_range(self, prefix: Prefix) -> Bool {
  leading = @exponent + prefix.power + @digits() - 1
  -32_000 <= leading < 32_000 or (leading == 32_000 and @mantissa <= pow10(@digits() - 1))
}

// Whether the whole of `text` is this number, which takes `size` bytes, and then this prefix and
// unit. There may be white space before, between and after the two, and nothing else.
pub spec fn is_reading(text: Str, size: Int, number: Numeral, prefix: Prefix, unit: Unit) -> Bool {
  trimmed = unicode.trim(text)
  0 <= size <= trimmed.size
    and trimmed.is_boundary(size)
    and numeral(trimmed[..size]) == number
    and means(unicode.trim(trimmed[size..]), prefix, unit)
}

// Whether a message has no control character and no line break. Beyond ASCII, each of those has a
// byte from 0x80 to 0x9f, which of the characters that messages show only the ohm sign has.
pub spec fn is_one_line(text: [u8]) -> Bool {
  every at, byte in text {
    ' ' <= byte <= '~' or byte >= 0xa0 or (byte == 0x84 and at > 0 and text[at - 1] == 0xe2)
  }
}
