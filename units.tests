test read_symbol {
  "V"   => (:base, :volt)
  "kΩ"  => (:kilo, :ohm)
  "mF"  => (:milli, :farad)
  "MHz" => (:mega, :hertz)
  "hPa" => (:hecto, :pascal)
  "daN" => (:deca, :newton)
}

test "a letter that's both a prefix and a unit is the unit when it comes last" {
  expect read_symbol("m") == (:base, :meter)
  expect read_symbol("mm") == (:milli, :meter)
  expect read_symbol("T") == (:base, :tesla)
  expect read_symbol("mT") == (:milli, :tesla)
  expect read_symbol("Tm") == (:tera, :meter)
}

test "an unknown unit or prefix is refused" {
  symbol = each("", "k", "µ", "v", "kv", "KΩ", "hz", "MOHM", "xV", "kkV", "k V", "Vk", "°C", "dB")
  expect read_symbol(symbol) is none
}

// If a new unit made some symbol ambiguous, one of its two meanings would fail here.
test "every spelling of every prefix and unit reads as just that pair" {
  prefixes = Prefix.all.map(prefix => (prefix.symbol, prefix))
    + [("u", :micro), ("\u{b5}", :micro), ("\u{3bc}", :micro)]
  units = Unit.all.map(unit => (unit.symbol, unit))
    + [("ohm", :ohm), ("Ohm", :ohm), ("\u{3a9}", :ohm), ("\u{2126}", :ohm)]

  for (prefix_text, prefix) in prefixes {
    for (unit_text, unit) in units {
      expect read_symbol("{prefix_text}{unit_text}") == (prefix, unit)
    }
  }
}

test "the prefixes have the powers that the SI gives them" {
  for index, letter in "kMGTPEZYRQ".char_list() {
    expect read_symbol("{letter}V")?.0.power == 3 * (index + 1)
  }

  for index, letter in "mµnpfazyrq".char_list() {
    expect read_symbol("{letter}V")?.0.power == -3 * (index + 1)
  }

  expect ["cm", "dm", "m", "dam", "hm"].filter_map(symbol => read_symbol(symbol)?.0.power)
    == [-2, -1, 0, 1, 2]
}
