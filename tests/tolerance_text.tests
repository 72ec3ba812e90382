// Which texts are tolerances, and how a tolerance is written.

import ../reading { DifferentUnits, DoesNotFit }
import ../tolerance { AllowanceError, FormError }
import ./support/cases { Case }

fn written(text: Str) -> Text { tolerance.parse(text).text() }

test written {
  "4.7kOhm+/-1%"                              => "4.7 kΩ ± 1 %"
  "10 V±(35ppm+50uV)"                         => "10 V ± (35 ppm + 50 µV)"
  "100uF+80%/-(20%)"                          => "100 µF +80 % / -20 %"
  "-12.0 V +1.3 % / -0.275 V"                 => "-12.0 V +1.3 % / -0.275 V"
  " +5\u{a0}V + ( 2 mV + 1 % ) / - 0 ppm\r\n" => "5 V +(2 mV + 1 %) / -0 ppm"
  "5 V +1.0 % / -1.0 %"                       => "5 V +1.0 % / -1.0 %"
  "5 V ± 5e-1%"                               => "5 V ± 0.5 %"
  "5000 mV ± 0.0010 kV"                       => "5000 mV ± 0.0010 kV"
  "2 m ± (1 ppm + 1 pm)"                      => "2 m ± (1 ppm + 1 pm)"
}

test "the sign of an exponent doesn't start a new part" {
  expect written("+1E+1V+1e+1%/-1E-1%") == "1E1 V +1E1 % / -0.1 %"
  expect written("1 V±(1E+3 ppm+1 V)") == "1 V ± (1E3 ppm + 1 V)"
  expect written("2EeV+/-(1e+3eV+1eV)") == "2 EeV ± (1E3 eV + 1 eV)"
}

test "a tolerance is written as it was read, and reads back the same" (case: Case) {
  if case.has_doubtful_term() {
    expect tolerance.parse(case.typed()) fails AllowanceError.doubtful_prefix(_)
    expect tolerance.parse(case.written()) fails AllowanceError.doubtful_prefix(_)
  } else if case.fits() {
    expect tolerance.parse(case.typed()).text() == case.written()
    expect tolerance.parse(case.written()).text() == case.written()
  } else {
    expect tolerance.parse(case.typed()) fails DoesNotFit {}
    expect tolerance.parse(case.written()) fails DoesNotFit {}
  }
}

test "a tolerance starts with a reading" {
  expect tolerance.parse(each("", "± 1 %", "+/- 1 %", "V ± 1 %")) fails FormError.bad_nominal(
    :bad_number
  )
  expect tolerance.parse(each("5 ± 1 V", "5+/-1 V")) fails FormError.bad_nominal(:missing_unit)
  expect tolerance.parse("5 % ± 1 %") fails FormError.bad_nominal(:unknown_unit("%"))
  expect tolerance.parse("5 ppm ± 1 %") fails FormError.bad_nominal(:unknown_unit("ppm"))
  expect tolerance.parse("5 PPM ± 1 %") fails FormError.bad_nominal(:unknown_unit("PPM"))
  expect tolerance.parse(each("5 V -1 %", "5 V -1 % / +2 %")) fails FormError.bad_nominal(
    :unknown_unit(_)
  )
}

test "both sides need an allowance" {
  expect tolerance.parse("5 V") fails FormError.missing_allowance

  rest = each("+1 %", "+1 % /", "+1 % / 1 %", "+1 % / +1 %", "+1 % -1 %", "+1 % / \u{2212}1 %")
  expect tolerance.parse("5 V {rest}") fails FormError.missing_lower_allowance
}

test "a term can't be left out" {
  rest = each("±", "± ()", "± ( )", "± (1 % +)", "+ / -1 %", "+/ -1 %", "+1 % / -")
  expect tolerance.parse("5 V {rest}") fails AllowanceError.missing_term
}

test "a term has no sign" {
  rest = each(
    "± -1 %",
    "± +1 %",
    "± -0 V",
    "± (+1 %)",
    "± (1 % + +2 mV)",
    "++1 % / -1 %",
    "+1 % / --1 %",
  )
  expect tolerance.parse("5 V {rest}") fails AllowanceError.signed_term
}

test "several terms need just one pair of parentheses" {
  allowance = each(
    "1 % + 2 mV",
    "(1 %",
    "1 %)",
    "((1 %))",
    "(1 %) + (2 mV)",
    "(1 % + (2 mV))",
    "(1 %) V",
    "(1 % ± 2 mV)",
  )
  expect tolerance.parse("5 V ± {allowance}") fails AllowanceError.bad_parentheses
}

test "a term is a reading, or a number and a plain % or ppm" {
  expect tolerance.parse("5 V ± 1") fails AllowanceError.bad_term(:missing_unit)
  expect tolerance.parse("5 V ± {each("%", "1,5 %", "± 1 %")}") fails AllowanceError.bad_term(
    :bad_number
  )
  expect tolerance.parse("5 V ± 1.{"0".repeat(38)} %") fails AllowanceError.bad_term(
    :too_many_digits
  )

  number = each("2E32000", "0E-32001")
  expect tolerance.parse("0 V ± {number} ppm") fails AllowanceError.bad_term(:out_of_range)

  symbol = each("k%", "mppm", "KPPM", "Ppm", "ppb", "% V", "% / -1 %", "% ± 1 %", "% - 2 mV")
  expect tolerance.parse("5 V ± 1 {symbol}") fails AllowanceError.bad_term(:unknown_unit(symbol))
}

test "a term is in the nominal's unit, even if it's zero" {
  rest = each("± 1 mA", "± (1 % + 0 A)", "+1 mA / -1 mV", "+1 mV / -1 mA")
  expect tolerance.parse("5 V {rest}") fails DifferentUnits { left: :ampere, right: :volt }
}

test "of two faults, the form is blamed first, and then each term in turn" {
  expect tolerance.parse("10 V +5 MV") fails FormError.missing_lower_allowance
  expect tolerance.parse("10 V +1 A / -5 MV") fails DifferentUnits { left: :ampere, right: :volt }
  expect tolerance.parse("10 V +5 MV / -1 A") fails AllowanceError.doubtful_prefix("MV")
}

// The rest tries texts that are one slip away from a tolerance. In a form, T stands for a term.

// Whether the form may follow a nominal. This shares nothing with the parser.
fn is_allowed(form: Str) -> Bool {
  var reduced = form.replace("+/-", "±")
  while reduced.contains("(T+T") { reduced = reduced.replace("(T+T", "(T") }
  reduced = reduced.replace("(T)", "A").replace("T", "A")
  reduced == "±A" or reduced == "+A/-A"
}

// Every form that has one mark more, fewer or changed.
fn slips(form: Str) -> List<Text> {
  marks = form.char_list().map(mark => "{mark}")
  var slipped = List<Text>()
  for at in 0..=marks.size {
    for mark in ["", "T", "+", "-", "/", "±", "(", ")"] {
      before = marks[..at].join("")
      slipped.push("{before}{mark}{marks[at..].join("")}")
      if at < marks.size { slipped.push("{before}{mark}{marks[at + 1..].join("")}") }
    }
  }

  slipped
}

test "a slip in the marks is refused, unless it makes another tolerance" {
  term = each("1%", " 1E+0 mV ")
  for form in slips(each("±T", "+/-(T)", "±(T+T+T)", "+T/-T", "+(T+T)/-(T+T)")) {
    text = "5 V{form.replace("T", term)}"
    if is_allowed(form) {
      expect tolerance.parse(text) succeeds
    } else {
      expect tolerance.parse(text) fails _
    }
  }
}
