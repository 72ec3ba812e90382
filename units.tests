import ./tests/support/spellings

test read_symbol {
  "V"   => (:base, :volt)
  "kΩ"  => (:kilo, :ohm)
  "mF"  => (:milli, :farad)
  "MHz" => (:mega, :hertz)
  "hPa" => (:hecto, :pascal)
  "daN" => (:deca, :newton)
}

test "a letter that's both a prefix and a unit is the unit when it comes last" {
  expect read_symbol("m") == (:base, :meter)
  expect read_symbol("mm") == (:milli, :meter)
  expect read_symbol("T") == (:base, :tesla)
  expect read_symbol("mT") == (:milli, :tesla)
  expect read_symbol("Tm") == (:tera, :meter)
}

test "an unknown unit or prefix is refused" {
  symbol = each("", "k", "µ", "v", "kv", "KΩ", "hz", "MOHM", "xV", "kkV", "k V", "Vk", "°C", "dB")
  expect read_symbol(symbol) is none
}

test "a letter in the wrong case isn't taken for a unit or a prefix" {
  expect read_symbol(each("w", "kw", "gW", "gHz", "tV", "UA", "NF", "wh", "OHM")) is none
}

// If a new unit made some symbol ambiguous, one of its two meanings would fail here.
test "every spelling of every prefix and unit reads as just that pair" {
  for prefix in Prefix.all {
    for unit in Unit.all {
      for prefix_text in spellings.of_prefix(prefix) {
        for unit_text in spellings.of_unit(unit) {
          expect read_symbol("{prefix_text}{unit_text}") == (prefix, unit)
        }
      }
    }
  }
}

test "the first spelling is the one that's written" {
  for prefix in Prefix.all { expect prefix.symbol == spellings.of_prefix(prefix)[0] }
  for unit in Unit.all { expect unit.symbol == spellings.of_unit(unit)[0] }
}

test "the prefixes have the powers that the SI gives them" {
  for index, letter in "kMGTPEZYRQ".char_list() {
    expect read_symbol("{letter}V")?.0.power == 3 * (index + 1)
  }

  for index, letter in "mµnpfazyrq".char_list() {
    expect read_symbol("{letter}V")?.0.power == -3 * (index + 1)
  }

  expect ["cm", "dm", "m", "dam", "hm"].filter_map(symbol => read_symbol(symbol)?.0.power)
    == [-2, -1, 0, 1, 2]
}

test meanings_in_capitals {
  "KHZ"  => [(:kilo, :hertz)]
  "UF"   => [(:micro, :farad)]
  "OHM"  => [(:base, :ohm)]
  "KΩ"   => [(:kilo, :ohm)]
  "MOHM" => [(:milli, :ohm), (:mega, :ohm)]
  "US"   => [(:micro, :siemens), (:micro, :second)]
  "AH"   => [(:atto, :henry), (:base, :ampere_hour)]
  "kHZ"  => []
  "OHMS" => []
  "U"    => []
  ""     => []
}

test "every spelling in capitals has just the meanings of the spellings that give it" {
  var expected = Map<Text, List<(Prefix, Unit)>>()
  for symbol in spellings.symbols() {
    capitals = spellings.in_capitals(symbol.text)
    expected.get_or_insert(capitals, []).push_unique((symbol.prefix, symbol.unit))
  }

  for capitals, meanings in expected { expect meanings_in_capitals(capitals) == meanings }
}
