// A term like "5 MV" may be meant for millivolts, so it's refused if it's greater than its
// nominal's size.

import ../reading { DifferentUnits }
import ../tolerance { AllowanceError }
import ./limits { limits_of }
import ./support/spellings

test "a term like 5 MV is refused if it's greater than the nominal's size" {
  (text, symbol) = each(
    ("10 V +/- (35 PPM + 5 MV)", "MV"),
    ("1.000 A +/- 2 MA", "MA"),
    ("100 NF ± 5 PF", "PF"),
    ("0 V ± 5 MV", "MV"),
    ("10 V +1 % / -5 MV", "MV"),
    ("1 V ± 5 ZV", "ZV"),
    ("100 Ω ± 5 Mohm", "Mohm"),
    ("1 MΩ ± 1.000001 MΩ", "MΩ"),
    ("-4999.999 kV ± 5 MV", "MV"),
  )
  expect tolerance.parse(text) fails AllowanceError.doubtful_prefix(symbol)
}

test "a term is read if its prefix isn't doubtful, or it's no greater than the nominal's size" {
  expect limits_of("10 MΩ ± 0.1 MΩ") == ("9.9 MΩ", "10.1 MΩ")
  expect limits_of("500 kΩ ± 0.01 MΩ") == ("490 kΩ", "510 kΩ")
  expect limits_of("-2 MV ± 2 MV") == ("-4 MV", "0 MV")
  expect limits_of("-5000 kV ± 5.000 MV") == ("-10000 kV", "0 kV")
  expect limits_of("1 MW +(1 MW + 1 MW) / -0 W") == ("1 MW", "3 MW")
  expect limits_of("0 V ± 0 MV") == ("0 V", "0 V")
  expect limits_of("0 Hz ± 1 MHz") == ("-1000000 Hz", "1000000 Hz")
  expect limits_of("1 Ω +1 GΩ / -0 Ω") == ("1 Ω", "1000000001 Ω")
  expect limits_of("10 V ± 5E6 V") == ("-4999990 V", "5000010 V")
}

test "an exponent says milli in capitals, and a reading in MV is still megavolts" {
  text = "10 V +/- (35 PPM + 5E-3 V)"
  expect limits_of(text) == ("9.99465 V", "10.00535 V")
  expect tolerance.parse(text).verdict(reading.parse("500 V")) == :too_high
  expect reading.parse("5 MV").compare(reading.parse("5000 kV")) == :equal
}

test "a doubtful prefix is blamed after a term's other faults, and before the limits' size" {
  expect tolerance.parse("10 V ± -5 MV") fails AllowanceError.signed_term
  expect tolerance.parse("10 V ± 5 MA") fails DifferentUnits { left: :ampere, right: :volt }
  expect tolerance.parse("1 V ± (1E-38 V + 5 MV)") fails AllowanceError.doubtful_prefix("MV")
}

test "a term in any symbol is refused just when it's doubtful and greater than the nominal's size" {
  (sign, form) = each(("", "± T"), ("-", "+T / -0 %"), ("-", "+0 % / -(1 % + T)"))
  for symbol in spellings.symbols() {
    nominal = "{sign}2E{symbol.prefix.power} {symbol.unit.symbol}"
    for number in ["0", "1.999", "2.000", "2.001"] {
      text = "{nominal} {form.replace("T", "{number} {symbol.text}")}"
      if number == "2.001" and spellings.is_doubtful_prefix(symbol.prefix, symbol.unit) {
        expect tolerance.parse(text) fails AllowanceError.doubtful_prefix(symbol.text)
      } else {
        written = tolerance.parse(text).text()
        expect tolerance.parse(written).text() == written
      }
    }
  }
}
