// The units and the SI prefixes, and how they're spelled. Case matters, since mW isn't MW, so a
// symbol that's been written in capitals may have several meanings.

import ./grammar {
  capitalizes, capitalizes_prefix, capitalizes_unit, spells, spells_prefix, spells_unit,
}

pub table Unit | symbol: Str {
  volt         | "V"
  ampere       | "A"
  ohm          | "Ω"
  farad        | "F"
  henry        | "H"
  siemens      | "S"
  coulomb      | "C"
  watt         | "W"
  volt_ampere  | "VA"
  watt_hour    | "Wh"
  ampere_hour  | "Ah"
  joule        | "J"
  electronvolt | "eV"
  tesla        | "T"
  weber        | "Wb"
  hertz        | "Hz"
  second       | "s"
  meter        | "m"
  gram         | "g"
  newton       | "N"
  pascal       | "Pa"
  kelvin       | "K"
}

// A prefix multiplies its unit by 10^power. `base` is the unit with no prefix.
pub table Prefix | symbol: Str | power: Int {
  quecto         | "q"         | -30
  ronto          | "r"         | -27
  yocto          | "y"         | -24
  zepto          | "z"         | -21
  atto           | "a"         | -18
  femto          | "f"         | -15
  pico           | "p"         | -12
  nano           | "n"         | -9
  micro          | "µ"         | -6
  milli          | "m"         | -3
  centi          | "c"         | -2
  deci           | "d"         | -1
  base           | ""          | 0
  deca           | "da"        | 1
  hecto          | "h"         | 2
  kilo           | "k"         | 3
  mega           | "M"         | 6
  giga           | "G"         | 9
  tera           | "T"         | 12
  peta           | "P"         | 15
  exa            | "E"         | 18
  zetta          | "Z"         | 21
  yotta          | "Y"         | 24
  ronna          | "R"         | 27
  quetta         | "Q"         | 30
}

// Unicode has two characters that look like Ω and two like µ, and many instruments have neither.
pub fn Unit.is_spelled(self, text: Str) -> Bool {
  claim result == spells_unit(text, self)

  text == @symbol or (self == :ohm and (text == "\u{2126}" or text == "ohm" or text == "Ohm"))
}

pub fn Prefix.is_spelled(self, text: Str) -> Bool {
  claim result == spells_prefix(text, self)

  text == @symbol or (self == :micro and (text == "\u{3bc}" or text == "u"))
}

// Reads a symbol in the SI's own case, such as "kΩ". No such symbol can be split in two ways, so
// the first match is the only one.
pub fn read_symbol(symbol: Str) -> (Prefix, Unit)? {
  claim if result is some((prefix, unit)) { spells(symbol, prefix, unit) }
  claim every prefix: Prefix, unit: Unit {
    if spells(symbol, prefix, unit) { result == (prefix, unit) }
  }

  for at in 0..=symbol.size {
    if not symbol.is_boundary(at) { continue }
    prefix = Prefix.all.first_where(prefix => prefix.is_spelled(symbol[..at])) else continue
    unit = Unit.all.first_where(unit => unit.is_spelled(symbol[at..])) else continue
    return (prefix, unit)
  }

  none
}

// Ω is a capital already, so both of its characters stay as they are.
fn Unit.is_in_capitals(self, text: Str) -> Bool {
  claim result == capitalizes_unit(text, self)

  text == @symbol.upper_ascii() or (self == :ohm and (text == "\u{2126}" or text == "OHM"))
}

fn Prefix.capitals(self) -> Text {
  claim capitalizes_prefix(result, self)

  if self == :micro { "U" } else { @symbol.upper_ascii() }
}

// Every prefix and unit that's written as `symbol` in capitals. "KHZ" can only be kHz, but "MHZ" is
// both mHz and MHz.
fn meanings_in_capitals(symbol: Str) -> List<(Prefix, Unit)> {
  claim every p: Prefix, u: Unit { result.has((p, u)) == capitalizes(symbol, p, u) }

  // The first isn't repeated, so a longer list has a second meaning.
  claim every at in 1..result.size { result[at] != result[0] }

  var meanings = List<(Prefix, Unit)>()
  for row, prefix in Prefix.all {
    // The list has just the meanings under the prefixes that are done.
    invariant every p: Prefix, u: Unit {
      meanings.has((p, u)) == (Int(p) < row and capitalizes(symbol, p, u))
    }

    rest = symbol.strip_prefix(prefix.capitals()) else continue
    for column, unit in Unit.all {
      invariant every p: Prefix, u: Unit {
        meanings.has((p, u))
          == ((Int(p) < row or (p == prefix and Int(u) < column)) and capitalizes(symbol, p, u))
      }

      invariant every at in 1..meanings.size { meanings[at] != meanings[0] }

      if unit.is_in_capitals(rest) { meanings.push((prefix, unit)) }
    }
  }

  meanings
}

// Capitals that stand for just one prefix and unit, but that people write for something else.
pub table Everyday | capitals: Str | often: Str            | si_symbol: Str | si_name: Str {
  ft               | "FT"          | "feet"                | "fT"           | "femtoteslas"
  gm               | "GM"          | "grams (g)"           | "Gm"           | "gigameters"
  nm               | "NM"          | "newton meters"       | "nm"           | "nanometers"
  ac               | "AC"          | "alternating current" | "aC"           | "attocoulombs"
  dc               | "DC"          | "direct current"      | "dC"           | "decicoulombs"
  g                | "G"           | "gauss"               | "g"            | "grams"
  m                | "M"           | "megohms (MΩ)"        | "m"            | "meters"
}

fn everyday(symbol: Str) -> Everyday? {
  claim (result is not none) == grammar.is_everyday(symbol)

  Everyday.all.first_where(known => known.capitals == symbol)
}

// What a symbol in capitals may stand for. With an everyday meaning, the SI's don't count.
pub type Capitals = everyday(Everyday) | si(List<(Prefix, Unit)>)

// The refusal of a symbol and its message both go by this, so they can't differ on the reason.
pub fn read_capitals(symbol: Str) -> Capitals {
  if everyday(symbol) is some(known) { return :everyday(known) }
  :si(meanings_in_capitals(symbol))
}

// A prefix is doubtful if, with this unit, it's written just as a smaller one would be in capitals.
// MV may be meant for mV, but MHz isn't in capitals, and GV can only be giga.
pub fn is_doubtful_prefix(prefix: Prefix, unit: Unit) -> Bool {
  claim result == grammar.is_doubtful_prefix(prefix, unit)

  prefix is :mega | :peta | :zetta | :yotta | :ronna | :quetta and unit.is_in_capitals(unit.symbol)
}

// The engineering prefixes are the powers of a thousand, which leaves out centi and its like.
pub fn Prefix.is_engineering(self) -> Bool { @power % 3 == 0 }
