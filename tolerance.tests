import ./tests/limits { limits_of }
import ./tests/sheets { sheet }

fn written(text: Str) -> Text { parse(text).text() }

test written {
  "4.7kOhm+/-1%"                              => "4.7 kΩ ± 1 %"
  "10 V±(35ppm+50uV)"                         => "10 V ± (35 ppm + 50 µV)"
  "100uF+80%/-(20%)"                          => "100 µF +80 % / -20 %"
  "-12.0 V +1.3 % / -0.275 V"                 => "-12.0 V +1.3 % / -0.275 V"
  " +5\u{a0}V + ( 2 mV + 1 % ) / - 0 ppm\r\n" => "5 V +(2 mV + 1 %) / -0 ppm"
  "5 V +1.0 % / -1.0 %"                       => "5 V +1.0 % / -1.0 %"
  "5 V ± 5e-1%"                               => "5 V ± 0.5 %"
  "5000 mV ± 0.0010 kV"                       => "5000 mV ± 0.0010 kV"
  "2 m ± (1 ppm + 1 pm)"                      => "2 m ± (1 ppm + 1 pm)"
}

test "the sign of an exponent doesn't start a new part" {
  expect written("+1E+1V+1e+1%/-1E-1%") == "1E1 V +1E1 % / -0.1 %"
  expect written("1 V±(1E+3 ppm+1 V)") == "1 V ± (1E3 ppm + 1 V)"
  expect written("2EeV+/-(1e+3eV+1eV)") == "2 EeV ± (1E3 eV + 1 eV)"
}

test "a tolerance starts with a reading" {
  expect parse(each("", "± 1 %", "+/- 1 %", "V ± 1 %")) fails FormError.bad_nominal(:bad_number)
  expect parse(each("5 ± 1 V", "5+/-1 V")) fails FormError.bad_nominal(:missing_unit)
  expect parse("5 % ± 1 %") fails FormError.bad_nominal(:unknown_unit("%"))
  expect parse("5 ppm ± 1 %") fails FormError.bad_nominal(:unknown_unit("ppm"))
  expect parse("5 PPM ± 1 %") fails FormError.bad_nominal(:unknown_unit("PPM"))
  expect parse(each("5 V -1 %", "5 V -1 % / +2 %")) fails FormError.bad_nominal(:unknown_unit(_))
}

test "both sides need an allowance" {
  expect parse("5 V") fails FormError.missing_allowance

  rest = each("+1 %", "+1 % /", "+1 % / 1 %", "+1 % / +1 %", "+1 % -1 %", "+1 % / \u{2212}1 %")
  expect parse("5 V {rest}") fails FormError.missing_lower_allowance
}

test "a term can't be left out" {
  rest = each("±", "± ()", "± ( )", "± (1 % +)", "+ / -1 %", "+/ -1 %", "+1 % / -")
  expect parse("5 V {rest}") fails AllowanceError.missing_term
}

test "a term has no sign" {
  rest = each(
    "± -1 %",
    "± +1 %",
    "± -0 V",
    "± (+1 %)",
    "± (1 % + +2 mV)",
    "++1 % / -1 %",
    "+1 % / --1 %",
  )
  expect parse("5 V {rest}") fails AllowanceError.signed_term
}

test "several terms need just one pair of parentheses" {
  allowance = each(
    "1 % + 2 mV",
    "(1 %",
    "1 %)",
    "((1 %))",
    "(1 %) + (2 mV)",
    "(1 % + (2 mV))",
    "(1 %) V",
    "(1 % ± 2 mV)",
  )
  expect parse("5 V ± {allowance}") fails AllowanceError.bad_parentheses
}

test "a term is a reading, or a number and a plain % or ppm" {
  expect parse("5 V ± 1") fails AllowanceError.bad_term(:missing_unit)
  expect parse("5 V ± {each("%", "1,5 %", "± 1 %")}") fails AllowanceError.bad_term(:bad_number)
  expect parse("5 V ± 1.{"0".repeat(38)} %") fails AllowanceError.bad_term(:too_many_digits)

  number = each("2E32000", "0E-32001")
  expect parse("0 V ± {number} ppm") fails AllowanceError.bad_term(:out_of_range)

  symbol = each("k%", "mppm", "KPPM", "Ppm", "ppb", "% V", "% / -1 %", "% ± 1 %", "% - 2 mV")
  expect parse("5 V ± 1 {symbol}") fails AllowanceError.bad_term(:unknown_unit(symbol))
}

test "a term is in the nominal's unit, even if it's zero" {
  rest = each("± 1 mA", "± (1 % + 0 A)", "+1 mA / -1 mV", "+1 mV / -1 mA")
  expect parse("5 V {rest}") fails DifferentUnits { left: :ampere, right: :volt }
}

test "of two faults, the form is blamed first, and then each term in turn" {
  expect parse("10 V +5 MV") fails FormError.missing_lower_allowance
  expect parse("10 V +1 A / -5 MV") fails DifferentUnits { left: :ampere, right: :volt }
  expect parse("10 V +5 MV / -1 A") fails AllowanceError.doubtful_prefix("MV")
}

test "a doubtful prefix is blamed after a term's other faults, and before the limits' size" {
  expect parse("10 V ± -5 MV") fails AllowanceError.signed_term
  expect parse("10 V ± 5 MA") fails DifferentUnits { left: :ampere, right: :volt }
  expect parse("1 V ± (1E-38 V + 5 MV)") fails AllowanceError.doubtful_prefix("MV")
}

test "a tolerance in capitals is like any other" {
  text = "10 KOHM+/-(35 PPM+0.05 OHM)"
  expect written(text) == "10 kΩ ± (35 ppm + 0.05 Ω)"
  expect limits_of(text) == ("9.9996 kΩ", "10.0004 kΩ")
  expect parse(text).verdict(reading.parse("10000.4 OHM")) == :within
  expect parse(text).verdict(reading.parse("10.00041 KOHM")) == :too_high
  expect sheet(text, "0.01 OHM") == ("9.99960 kΩ", "10.00040 kΩ")
  expect parse("1 KHZ ± 1 UA") fails DifferentUnits { left: :ampere, right: :hertz }
}

test "each symbol of a tolerance is read by itself" {
  expect written("100 UF +80 % / -20000 nF") == "100 µF +80 % / -20000 nF"
  expect limits_of("100 UF +80 % / -20000 nF") == ("80 µF", "180 µF")
  expect written("1 kHz ± (1 PPM + 2 ppm + 3 HZ)") == "1 kHz ± (1 ppm + 2 ppm + 3 Hz)"
  expect written("100 NF ± 5 pF") == "100 nF ± 5 pF"
}

test "capitals with two meanings are refused in a tolerance too" {
  expect parse("10 MOHM ± 1 %") fails FormError.bad_nominal(:ambiguous_unit("MOHM"))
  expect parse("10 OHM ± 5 MOHM") fails AllowanceError.bad_term(:ambiguous_unit("MOHM"))
  expect parse("1 Wh ± 5 MWH") fails AllowanceError.bad_term(:ambiguous_unit("MWH"))
}

test "capitals that have an everyday meaning are refused in a tolerance too" {
  expect parse("4.7M ± 1 %") fails FormError.bad_nominal(:ambiguous_unit("M"))
  expect parse("1 m ± 5 NM") fails AllowanceError.bad_term(:ambiguous_unit("NM"))
}

test "a term like 5 MV is refused if it's greater than the nominal's size" {
  (text, symbol) = each(
    ("10 V +/- (35 PPM + 5 MV)", "MV"),
    ("1.000 A +/- 2 MA", "MA"),
    ("100 NF ± 5 PF", "PF"),
    ("0 V ± 5 MV", "MV"),
    ("10 V +1 % / -5 MV", "MV"),
    ("1 V ± 5 ZV", "ZV"),
    ("100 Ω ± 5 Mohm", "Mohm"),
    ("1 MΩ ± 1.000001 MΩ", "MΩ"),
    ("-4999.999 kV ± 5 MV", "MV"),
  )
  expect parse(text) fails AllowanceError.doubtful_prefix(symbol)
}

test "any other term is read, however large it is" {
  expect limits_of("10 MΩ ± 0.1 MΩ") == ("9.9 MΩ", "10.1 MΩ")
  expect limits_of("500 kΩ ± 0.01 MΩ") == ("490 kΩ", "510 kΩ")
  expect limits_of("-2 MV ± 2 MV") == ("-4 MV", "0 MV")
  expect limits_of("-5000 kV ± 5.000 MV") == ("-10000 kV", "0 kV")
  expect limits_of("1 MW +(1 MW + 1 MW) / -0 W") == ("1 MW", "3 MW")
  expect limits_of("0 V ± 0 MV") == ("0 V", "0 V")
  expect limits_of("0 Hz ± 1 MHz") == ("-1000000 Hz", "1000000 Hz")
  expect limits_of("1 Ω +1 GΩ / -0 Ω") == ("1 Ω", "1000000001 Ω")
  expect limits_of("10 V ± 5E6 V") == ("-4999990 V", "5000010 V")
}

test "an exponent says milli in capitals, and a reading in MV is still megavolts" {
  text = "10 V +/- (35 PPM + 5E-3 V)"
  expect limits_of(text) == ("9.99465 V", "10.00535 V")
  expect parse(text).verdict(reading.parse("500 V")) == :too_high
  expect reading.parse("5 MV").compare(reading.parse("5000 kV")) == :equal
}
