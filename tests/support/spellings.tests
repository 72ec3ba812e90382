// The spellings that README.md lists, so that no test takes them from the tables that it's testing.
// The first of each is the one that's written.

import ../../reading { Prefix, Unit }

pub fn of_unit(unit: Unit) -> List<Text> {
  match unit {
    :volt => ["V"]
    :ampere => ["A"]
    :ohm => ["\u{3a9}", "\u{2126}", "ohm", "Ohm"]
    :farad => ["F"]
    :henry => ["H"]
    :siemens => ["S"]
    :coulomb => ["C"]
    :watt => ["W"]
    :volt_ampere => ["VA"]
    :watt_hour => ["Wh"]
    :ampere_hour => ["Ah"]
    :joule => ["J"]
    :electronvolt => ["eV"]
    :tesla => ["T"]
    :weber => ["Wb"]
    :hertz => ["Hz"]
    :second => ["s"]
    :meter => ["m"]
    :gram => ["g"]
    :newton => ["N"]
    :pascal => ["Pa"]
    :kelvin => ["K"]
  }
}

pub fn of_prefix(prefix: Prefix) -> List<Text> {
  match prefix {
    :quecto => ["q"]
    :ronto => ["r"]
    :yocto => ["y"]
    :zepto => ["z"]
    :atto => ["a"]
    :femto => ["f"]
    :pico => ["p"]
    :nano => ["n"]
    :micro => ["\u{b5}", "\u{3bc}", "u"]
    :milli => ["m"]
    :centi => ["c"]
    :deci => ["d"]
    :base => [""]
    :deca => ["da"]
    :hecto => ["h"]
    :kilo => ["k"]
    :mega => ["M"]
    :giga => ["G"]
    :tera => ["T"]
    :peta => ["P"]
    :exa => ["E"]
    :zetta => ["Z"]
    :yotta => ["Y"]
    :ronna => ["R"]
    :quetta => ["Q"]
  }
}

// A spelling with its small letters written as capitals, in which µ is U.
pub fn in_capitals(spelling: Str) -> Text {
  spelling.replace("\u{b5}", "u").replace("\u{3bc}", "u").upper_ascii()
}

// Whether a term with this prefix and unit is refused if it's greater than its nominal's size.
pub fn is_doubtful_prefix(prefix: Prefix, unit: Unit) -> Bool {
  ["M", "P", "Z", "Y", "R", "Q"].has(of_prefix(prefix)[0])
    and not of_unit(unit)[0].bytes.any(byte => byte is 'a'..='z')
}

// The capitals that are refused although they stand for just one prefix and unit.
pub const everyday: List<Text> = ["FT", "GM", "NM", "AC", "DC", "G", "M"]

pub data Symbol { text: Text, prefix: Prefix, unit: Unit }

// Every spelling of every prefix and unit.
pub fn symbols() -> List<Symbol> {
  var all = List<Symbol>()
  for prefix in Prefix.all {
    for unit in Unit.all {
      for front in of_prefix(prefix) {
        for back in of_unit(unit) { all.push(Symbol { text: front + back, prefix, unit }) }
      }
    }
  }

  all
}

// What a text may mean: the symbol that it spells, or else every one that it's the capitals of.
pub fn meanings(text: Str) -> List<(Prefix, Unit)> {
  var found = List<(Prefix, Unit)>()
  for symbol in symbols() {
    if symbol.text == text { return [(symbol.prefix, symbol.unit)] }
    if in_capitals(symbol.text) == text { found.push_unique((symbol.prefix, symbol.unit)) }
  }

  found
}
