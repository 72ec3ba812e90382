fn written(text: Str) -> Text { parse(text).text() }

test written {
  "4.7kOhm+/-1%"                              => "4.7 kΩ ± 1 %"
  "10 V±(35ppm+50uV)"                         => "10 V ± (35 ppm + 50 µV)"
  "100uF+80%/-(20%)"                          => "100 µF +80 % / -20 %"
  "-12.0 V +1.3 % / -0.275 V"                 => "-12.0 V +1.3 % / -0.275 V"
  " +5\u{a0}V + ( 2 mV + 1 % ) / - 0 ppm\r\n" => "5 V +(2 mV + 1 %) / -0 ppm"
  "5 V +1.0 % / -1.0 %"                       => "5 V +1.0 % / -1.0 %"
  "5 V ± 5e-1%"                               => "5 V ± 0.5 %"
  "5000 mV ± 0.0010 kV"                       => "5000 mV ± 0.0010 kV"
  "2 m ± (1 ppm + 1 pm)"                      => "2 m ± (1 ppm + 1 pm)"
}

test "the sign of an exponent doesn't start a new part" {
  expect written("+1E+1V+1e+1%/-1E-1%") == "1E1 V +1E1 % / -0.1 %"
  expect written("1 V±(1E+3 ppm+1 V)") == "1 V ± (1E3 ppm + 1 V)"
  expect written("2EeV+/-(1e+3eV+1eV)") == "2 EeV ± (1E3 eV + 1 eV)"
}

test "a tolerance starts with a reading" {
  expect parse(each("", "± 1 %", "+/- 1 %", "V ± 1 %")) fails FormError.bad_nominal(:bad_number)
  expect parse(each("5 ± 1 V", "5+/-1 V")) fails FormError.bad_nominal(:missing_unit)
  expect parse("5 % ± 1 %") fails FormError.bad_nominal(:unknown_unit("%"))
  expect parse("5 ppm ± 1 %") fails FormError.bad_nominal(:unknown_unit("ppm"))
  expect parse("5 PPM ± 1 %") fails FormError.bad_nominal(:unknown_unit("PPM"))
  expect parse(each("5 V -1 %", "5 V -1 % / +2 %")) fails FormError.bad_nominal(:unknown_unit(_))
}

test "both sides need an allowance" {
  expect parse("5 V") fails FormError.missing_allowance

  rest = each("+1 %", "+1 % /", "+1 % / 1 %", "+1 % / +1 %", "+1 % -1 %", "+1 % / \u{2212}1 %")
  expect parse("5 V {rest}") fails FormError.missing_lower_allowance
}

test "a term can't be left out" {
  rest = each("±", "± ()", "± ( )", "± (1 % +)", "+ / -1 %", "+/ -1 %", "+1 % / -")
  expect parse("5 V {rest}") fails AllowanceError.missing_term
}

test "a term has no sign" {
  rest = each(
    "± -1 %",
    "± +1 %",
    "± -0 V",
    "± (+1 %)",
    "± (1 % + +2 mV)",
    "++1 % / -1 %",
    "+1 % / --1 %",
  )
  expect parse("5 V {rest}") fails AllowanceError.signed_term
}

test "several terms need just one pair of parentheses" {
  allowance = each(
    "1 % + 2 mV",
    "(1 %",
    "1 %)",
    "((1 %))",
    "(1 %) + (2 mV)",
    "(1 % + (2 mV))",
    "(1 %) V",
    "(1 % ± 2 mV)",
  )
  expect parse("5 V ± {allowance}") fails AllowanceError.bad_parentheses
}

test "a term is a reading, or a number and a plain % or ppm" {
  expect parse("5 V ± 1") fails AllowanceError.bad_term(:missing_unit)
  expect parse("5 V ± {each("%", "1,5 %", "± 1 %")}") fails AllowanceError.bad_term(:bad_number)
  expect parse("5 V ± 1.{"0".repeat(38)} %") fails AllowanceError.bad_term(:too_many_digits)

  number = each("2E32000", "0E-32001")
  expect parse("0 V ± {number} ppm") fails AllowanceError.bad_term(:out_of_range)

  symbol = each("k%", "mppm", "KPPM", "Ppm", "ppb", "% V", "% / -1 %", "% ± 1 %", "% - 2 mV")
  expect parse("5 V ± 1 {symbol}") fails AllowanceError.bad_term(:unknown_unit(symbol))
}

test "a term is in the nominal's unit, even if it's zero" {
  rest = each("± 1 mA", "± (1 % + 0 A)", "+1 mA / -1 mV", "+1 mV / -1 mA")
  expect parse("5 V {rest}") fails DifferentUnits { left: :ampere, right: :volt }
}

test "of two faults, the form is blamed first, and then each term in turn" {
  expect parse("10 V +5 MV") fails FormError.missing_lower_allowance
  expect parse("10 V +1 A / -5 MV") fails DifferentUnits { left: :ampere, right: :volt }
  expect parse("10 V +5 MV / -1 A") fails AllowanceError.doubtful_prefix("MV")
}

test "a doubtful prefix is blamed after a term's other faults, and before the limits' size" {
  expect parse("10 V ± -5 MV") fails AllowanceError.signed_term
  expect parse("10 V ± 5 MA") fails DifferentUnits { left: :ampere, right: :volt }
  expect parse("1 V ± (1E-38 V + 5 MV)") fails AllowanceError.doubtful_prefix("MV")
}

fn Limits.texts(self) -> (Text, Text) { (@lower.text(), @upper.text()) }

fn limits_of(text: Str) -> (Text, Text) { parse(text).limits().texts() }

test limits_of {
  "4.7kOhm+/-1%"              => ("4.653 kΩ", "4.747 kΩ")
  "10 V±(35ppm+50uV)"         => ("9.9996 V", "10.0004 V")
  "100uF+80%/-(20%)"          => ("80 µF", "180 µF")
  "1.000 V ± 100.0 %"         => ("0.000 V", "2.000 V")
  "-1.0 V ± 1 V"              => ("-2.0 V", "0.0 V")
  "-12.0 V +1.3 % / -0.275 V" => ("-12.275 V", "-11.844 V")
  "0 V ± (1 % + 4 mV)"        => ("-0.004 V", "0.004 V")
  "-0.0 mV ± 0 V"             => ("0.0 mV", "0.0 mV")
  "1013 hPa ± 0.5 %"          => ("1007.935 hPa", "1018.065 hPa")
  "1 V ± 300 %"               => ("-2 V", "4 V")
  "1E3 V +1 kV / -10 %"       => ("9E2 V", "2E3 V")
  "1 V ± 1E-37 V"             => ("0.{"9".repeat(37)} V", "1.{"0".repeat(36)}1 V")
}

test "only the limits have to fit, and not the terms or their sum" {
  expect limits_of("1 V ± (0E-32000 V + 0E32000 %)") == ("1 V", "1 V")
  expect limits_of("0 V ± 1E32000 %") == ("0 V", "0 V")
  expect limits_of("1E32000 V +0 V / -200 %") == ("-1E32000 V", "1E32000 V")
  expect limits_of("1E-32000 V ± 1E3 %") == ("-9E-32000 V", "1.1E-31999 V")

  // These carry or cancel over 76 places.
  nines = "{"9".repeat(38)}E-38 V + {"9".repeat(38)}E-76 V"
  expect limits_of("1 V ± ({nines} + 1E-76 V)") == ("0 V", "2 V")
  expect limits_of("1 V +0 V / -({nines})") == ("1E-76 V", "1 V")

  // This is 2^54 × 5^54, of which the digits are a 1 and 54 zeros.
  expect limits_of("18014398509481984 V ± 55511151231257827021181583404541015625E-52 %")
    == ("18014398509481983 V", "18014398509481985 V")
}

test "a tolerance is refused if either limit doesn't fit in a reading" {
  text = each(
    "1 V ± 1E-38 V",
    "-1 V ± 1E-38 V",
    "1E32000 V ± 1 %",
    "1E32000 V +0 V / -1E-32000 V",
    "1E-32000 V ± 1 %",
    "1.0E-32000 V ± 100 %",
    "1E-32000 V ± 1E-32000 ppm",
    "1E32000 V ± 1E32000 %",
    "{"9".repeat(38)} V ± 1 V",
  )
  expect parse(text) fails DoesNotFit {}
}

fn verdict_of(text: Str) -> Verdict { parse("4.7 kΩ ± 1 %").verdict(reading.parse(text)) }

test verdict_of {
  "4653 Ω"                  => :within
  "4.7 kΩ"                  => :within
  "+4.74700000E+03 ohm"     => :within
  "4747.0001 Ω"             => :too_high
  "1E32000 Ω"               => :too_high
  "4.645 kOhm"              => :too_low
  "4652.{"9".repeat(34)} Ω" => :too_low
  "-4.7 kΩ"                 => :too_low
}

test "a reading in another unit gets no verdict" {
  expect verdict_of("12.0 mF") fails DifferentUnits { left: :farad, right: :ohm }
}

fn sheet(text: Str, resolution: Str) -> (Text, Text) {
  parse(text).sheet_limits(reading.parse(resolution)).texts()
}

test sheet {
  "10 V±(35ppm+50uV)", "1 µV"           => ("9.999600 V", "10.000400 V")
  "10 V±(35ppm+50uV)", "1 mV"           => ("10.000 V", "10.000 V")
  "10 V±(35ppm+50uV)", "0.0010 V"       => ("10.000 V", "10.000 V")
  "-12.0 V +1.3 % / -0.275 V", "10 mV"  => ("-12.27 V", "-11.85 V")
  "-12.0 V +1.3 % / -0.275 V", "100 mV" => ("-12.2 V", "-11.9 V")
  "0 V ± (1 % + 4 mV)", "10 mV"         => ("0.00 V", "0.00 V")
  "4.7 kΩ ± 1 %", "10 Ω"                => ("4.66 kΩ", "4.74 kΩ")
  "4700 Ω ± 1 %", "0.01 kΩ"             => ("4.66E3 Ω", "4.74E3 Ω")
  "1.000 V ± 100.0 %", "10 µV"          => ("0.00000 V", "2.00000 V")
  "1013 hPa ± 0.5 %", "1000 mPa"        => ("1007.94 hPa", "1018.06 hPa")
  "3.35 V ± 50 mV", "0.1 V"             => ("3.3 V", "3.4 V")
}

test "a resolution can be far from the limits' own places" {
  expect sheet("0 V ± 1E-32000 V", "1E32000 V") == ("0E32000 V", "0E32000 V")
  expect sheet("0E32000 V ± 0 V", "1E-32000 V") == ("0E-32000 V", "0E-32000 V")
  expect sheet("1E32000 V +0 V / -1 ppm", "1E32000 V") == ("1E32000 V", "1E32000 V")
  expect sheet("0 V ± {"9".repeat(38)} V", "1E38 V") == ("0E38 V", "0E38 V")
  expect sheet("2 V ± 1 V", "1E-37 V") == ("1.{"0".repeat(37)} V", "3.{"0".repeat(37)} V")
}

test "a resolution is a positive power of ten, in the nominal's unit" {
  resolution = each("5 mV", "0 V", "0.0 V", "-1 mV", "11 mV", "1.{"0".repeat(36)}1 mV")
  expect sheet("10 V ± 1 %", resolution) fails SheetError.bad_resolution
  expect sheet("10 V ± 1 %", each("1 mA", "5 mA")) fails DifferentUnits {
    left: :ampere,
    right: :volt,
  }
}

test "there's no sheet if the display could never be within" {
  expect sheet(each("3.35 V ± 20 mV", "-3.35 V ± 20 mV"), "0.1 V") fails SheetError.no_step_within
  expect sheet(each("1 V ± 1 %", "-1 V ± 1 %"), "1E32000 V") fails SheetError.no_step_within
  expect sheet("10 V ± 1 %", "1 MV") fails SheetError.no_step_within
}

test "there's no sheet if either limit doesn't fit in a reading" {
  expect sheet(each("9 V ± 1 V", "-9 V ± 1 V"), "1E-37 V") fails DoesNotFit {}
  expect sheet("1E32000 V ± 0 V", "1E-32000 V") fails DoesNotFit {}
}

test "a tolerance in capitals is like any other" {
  text = "10 KOHM+/-(35 PPM+0.05 OHM)"
  expect written(text) == "10 kΩ ± (35 ppm + 0.05 Ω)"
  expect limits_of(text) == ("9.9996 kΩ", "10.0004 kΩ")
  expect parse(text).verdict(reading.parse("10000.4 OHM")) == :within
  expect parse(text).verdict(reading.parse("10.00041 KOHM")) == :too_high
  expect sheet(text, "0.01 OHM") == ("9.99960 kΩ", "10.00040 kΩ")
  expect parse("1 KHZ ± 1 UA") fails DifferentUnits { left: :ampere, right: :hertz }
}

test "each symbol of a tolerance is read by itself" {
  expect written("100 UF +80 % / -20000 nF") == "100 µF +80 % / -20000 nF"
  expect limits_of("100 UF +80 % / -20000 nF") == ("80 µF", "180 µF")
  expect written("1 kHz ± (1 PPM + 2 ppm + 3 HZ)") == "1 kHz ± (1 ppm + 2 ppm + 3 Hz)"
  expect written("100 NF ± 5 pF") == "100 nF ± 5 pF"
}

test "capitals with two meanings are refused in a tolerance too" {
  expect parse("10 MOHM ± 1 %") fails FormError.bad_nominal(:ambiguous_unit("MOHM"))
  expect parse("10 OHM ± 5 MOHM") fails AllowanceError.bad_term(:ambiguous_unit("MOHM"))
  expect parse("1 Wh ± 5 MWH") fails AllowanceError.bad_term(:ambiguous_unit("MWH"))
}

test "capitals that have an everyday meaning are refused in a tolerance too" {
  expect parse("4.7M ± 1 %") fails FormError.bad_nominal(:ambiguous_unit("M"))
  expect parse("1 m ± 5 NM") fails AllowanceError.bad_term(:ambiguous_unit("NM"))
}

test "a term like 5 MV is refused if it's greater than the nominal's size" {
  (text, symbol) = each(
    ("10 V +/- (35 PPM + 5 MV)", "MV"),
    ("1.000 A +/- 2 MA", "MA"),
    ("100 NF ± 5 PF", "PF"),
    ("0 V ± 5 MV", "MV"),
    ("10 V +1 % / -5 MV", "MV"),
    ("1 V ± 5 ZV", "ZV"),
    ("100 Ω ± 5 Mohm", "Mohm"),
    ("1 MΩ ± 1.000001 MΩ", "MΩ"),
    ("-4999.999 kV ± 5 MV", "MV"),
  )
  expect parse(text) fails AllowanceError.doubtful_prefix(symbol)
}

test "any other term is read, however large it is" {
  expect limits_of("10 MΩ ± 0.1 MΩ") == ("9.9 MΩ", "10.1 MΩ")
  expect limits_of("500 kΩ ± 0.01 MΩ") == ("490 kΩ", "510 kΩ")
  expect limits_of("-2 MV ± 2 MV") == ("-4 MV", "0 MV")
  expect limits_of("-5000 kV ± 5.000 MV") == ("-10000 kV", "0 kV")
  expect limits_of("1 MW +(1 MW + 1 MW) / -0 W") == ("1 MW", "3 MW")
  expect limits_of("0 V ± 0 MV") == ("0 V", "0 V")
  expect limits_of("0 Hz ± 1 MHz") == ("-1000000 Hz", "1000000 Hz")
  expect limits_of("1 Ω +1 GΩ / -0 Ω") == ("1 Ω", "1000000001 Ω")
  expect limits_of("10 V ± 5E6 V") == ("-4999990 V", "5000010 V")
}

test "an exponent says milli in capitals, and a reading in MV is still megavolts" {
  text = "10 V +/- (35 PPM + 5E-3 V)"
  expect limits_of(text) == ("9.99465 V", "10.00535 V")
  expect parse(text).verdict(reading.parse("500 V")) == :too_high
  expect reading.parse("5 MV").compare(reading.parse("5000 kV")) == :equal
}
