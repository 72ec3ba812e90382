// The spellings that README.md lists, so that no test takes them from the tables that it's testing.
// The first of each is the one that's written.

import ../reading { Prefix, Unit }

pub fn of_unit(unit: Unit) -> List<Text> {
  match unit {
    :volt => ["V"]
    :ampere => ["A"]
    :ohm => ["\u{3a9}", "\u{2126}", "ohm", "Ohm"]
    :farad => ["F"]
    :henry => ["H"]
    :siemens => ["S"]
    :coulomb => ["C"]
    :watt => ["W"]
    :volt_ampere => ["VA"]
    :watt_hour => ["Wh"]
    :ampere_hour => ["Ah"]
    :joule => ["J"]
    :electronvolt => ["eV"]
    :tesla => ["T"]
    :weber => ["Wb"]
    :hertz => ["Hz"]
    :second => ["s"]
    :meter => ["m"]
    :gram => ["g"]
    :newton => ["N"]
    :pascal => ["Pa"]
    :kelvin => ["K"]
  }
}

pub fn of_prefix(prefix: Prefix) -> List<Text> {
  match prefix {
    :quecto => ["q"]
    :ronto => ["r"]
    :yocto => ["y"]
    :zepto => ["z"]
    :atto => ["a"]
    :femto => ["f"]
    :pico => ["p"]
    :nano => ["n"]
    :micro => ["\u{b5}", "\u{3bc}", "u"]
    :milli => ["m"]
    :centi => ["c"]
    :deci => ["d"]
    :base => [""]
    :deca => ["da"]
    :hecto => ["h"]
    :kilo => ["k"]
    :mega => ["M"]
    :giga => ["G"]
    :tera => ["T"]
    :peta => ["P"]
    :exa => ["E"]
    :zetta => ["Z"]
    :yotta => ["Y"]
    :ronna => ["R"]
    :quetta => ["Q"]
  }
}
