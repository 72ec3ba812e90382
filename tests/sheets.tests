// A test sheet's limits are rounded inward, and agree with the verdict. How a sheet is printed is
// tried by test/readme.sh.

import ../reading { DifferentUnits, DoesNotFit }
import ../tolerance { SheetError }
import ./limits { texts }
import ./support/cases { Case, Gap, near }
import ./support/exact { Exact }
import ./support/model { contents }

pub fn sheet(text: Str, resolution: Str) -> (Text, Text) {
  texts(tolerance.parse(text).sheet_limits(reading.parse(resolution)))
}

test sheet {
  "10 V±(35ppm+50uV)", "1 µV"           => ("9.999600 V", "10.000400 V")
  "10 V±(35ppm+50uV)", "1 mV"           => ("10.000 V", "10.000 V")
  "10 V±(35ppm+50uV)", "0.0010 V"       => ("10.000 V", "10.000 V")
  "-12.0 V +1.3 % / -0.275 V", "10 mV"  => ("-12.27 V", "-11.85 V")
  "-12.0 V +1.3 % / -0.275 V", "100 mV" => ("-12.2 V", "-11.9 V")
  "0 V ± (1 % + 4 mV)", "10 mV"         => ("0.00 V", "0.00 V")
  "4.7 kΩ ± 1 %", "10 Ω"                => ("4.66 kΩ", "4.74 kΩ")
  "4700 Ω ± 1 %", "0.01 kΩ"             => ("4.66E3 Ω", "4.74E3 Ω")
  "1.000 V ± 100.0 %", "10 µV"          => ("0.00000 V", "2.00000 V")
  "1013 hPa ± 0.5 %", "1000 mPa"        => ("1007.94 hPa", "1018.06 hPa")
  "3.35 V ± 50 mV", "0.1 V"             => ("3.3 V", "3.4 V")
}

test "a resolution can be far from the limits' own places" {
  expect sheet("0 V ± 1E-32000 V", "1E32000 V") == ("0E32000 V", "0E32000 V")
  expect sheet("0E32000 V ± 0 V", "1E-32000 V") == ("0E-32000 V", "0E-32000 V")
  expect sheet("1E32000 V +0 V / -1 ppm", "1E32000 V") == ("1E32000 V", "1E32000 V")
  expect sheet("0 V ± {"9".repeat(38)} V", "1E38 V") == ("0E38 V", "0E38 V")
  expect sheet("2 V ± 1 V", "1E-37 V") == ("1.{"0".repeat(37)} V", "3.{"0".repeat(37)} V")
}

test "a resolution is a positive power of ten, in the nominal's unit" {
  resolution = each("5 mV", "0 V", "0.0 V", "-1 mV", "11 mV", "1.{"0".repeat(36)}1 mV")
  expect sheet("10 V ± 1 %", resolution) fails SheetError.bad_resolution
  expect sheet("10 V ± 1 %", each("1 mA", "5 mA")) fails DifferentUnits {
    left: :ampere,
    right: :volt,
  }
}

test "there's no sheet if the display could never be within" {
  expect sheet(each("3.35 V ± 20 mV", "-3.35 V ± 20 mV"), "0.1 V") fails SheetError.no_step_within
  expect sheet(each("1 V ± 1 %", "-1 V ± 1 %"), "1E32000 V") fails SheetError.no_step_within
  expect sheet("10 V ± 1 %", "1 MV") fails SheetError.no_step_within
}

test "there's no sheet if either limit doesn't fit in a reading" {
  expect sheet(each("9 V ± 1 V", "-9 V ± 1 V"), "1E-37 V") fails DoesNotFit {}
  expect sheet("1E32000 V ± 0 V", "1E-32000 V") fails DoesNotFit {}
}

test "a display is between the sheet's limits just when it's within" (case: Case, gap: Gap) {
  if not case.is_accepted() { return }
  parsed = tolerance.parse(case.typed())
  place = case.nominal().exponent() + gap
  resolution = reading.parse("1.0E{place} V")
  lower = case.limits().0.rounded(place, :ceiling)
  upper = case.limits().1.rounded(place, :floor)

  if upper.is_below(lower) {
    expect parsed.sheet_limits(resolution) fails SheetError.no_step_within
  } else if lower.in_volts() is some(least) and upper.in_volts() is some(most) {
    sheet = parsed.sheet_limits(resolution)
    expect contents(sheet.lower) == contents(least) and contents(sheet.upper) == contents(most)
    expect sheet.lower.prefix() == case.sample.prefix and sheet.upper.prefix() == case.sample.prefix

    for shown in near(lower) + near(upper) {
      if Exact.of(shown).trimmed(place).exponent < place { continue }
      is_between = shown.compare(sheet.lower) != :less and shown.compare(sheet.upper) != :greater
      expect is_between == (parsed.verdict(shown) == :within)
    }
  } else {
    expect parsed.sheet_limits(resolution) fails DoesNotFit {}
  }
}
