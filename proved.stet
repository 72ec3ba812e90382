// The rules that take several calls to state. They see a reading only as its users do, or by its
// exact value.

import ./grammar { Numeral }
import ./mantissa as mantissas
import ./number as numbers
import ./reading { Precision, Prefix, Reading, Unit }
import ./scanning
import ./tolerance { Tolerance }

// Whether two readings have the same sign, significant digits, value and unit.
spec fn is_same(a: Reading, b: Reading) -> Bool {
  a.is_negative() == b.is_negative()
    and a.mantissa() == b.mantissa()
    and a.digits() == b.digits()
    and a.exponent() == b.exponent()
    and a.unit() == b.unit()
}

// A reading's text is never refused, and reads back as it was.
pub proof fn text_reads_back(measured: Reading) {
  claim reading.parse(measured.text()) == measured

  mantissas.is_written_with_its_digits(measured.mantissa().value(), measured.digits())
  if measured.text() returns text and reading.parse(text) returns back {
    mantissas.is_written_with_its_digits(back.mantissa().value(), back.digits())
    prove back.mantissa().value() == measured.mantissa().value()
    prove back.mantissa() == measured.mantissa()
    prove is_same(back, measured)
  }
}

// Formatting a reading at its own precision changes nothing but the prefix, which is normalized.
pub proof fn format_reads_back(measured: Reading) {
  claim measured.format(measured.digits()) == measured.format()
  claim is_same(reading.parse(measured.format()), measured)
  claim reading.parse(measured.format()).prefix() == measured.normalize().prefix()

  text_reads_back(measured.normalize())
}

// Formatting at any precision writes the rounded reading.
pub proof fn format_shows_the_rounded_reading(measured: Reading, digits: Precision) {
  claim is_same(reading.parse(measured.format(digits)), measured.round(digits))

  text_reads_back(measured.round(digits).normalize())
}

// Whoever reads a formatted reading sees no more digits than were asked for or measured, and is
// never misled by more than half a unit in the last place that's shown.
pub proof fn format_never_misleads(measured: Reading, digits: Precision) {
  claim reading.parse(measured.format(digits)) returns shown
    and is_close(shown, measured)
    and shown.digits() <= min(digits, measured.digits())

  format_shows_the_rounded_reading(measured, digits)
  dropped = max(measured.digits() - digits, 0)
  carry = measured.round(digits).exponent() - measured.exponent() - dropped
  pow10_of_sum(carry, dropped)
}

spec fn is_close(shown: Reading, measured: Reading) -> Bool {
  last_place = pow10(shown.exponent() - measured.exponent())
  error = shown.mantissa().value() * last_place - measured.mantissa().value()
  shown.exponent() >= measured.exponent()
    and 2 * error.abs() <= last_place
    and shown.is_negative() == measured.is_negative()
    and shown.unit() == measured.unit()
}

// A reading that's sent under any other prefix arrives with the same digits and value.
pub proof fn rescaled_text_reads_back(measured: Reading, prefix: Prefix) {
  claim is_same(reading.parse(measured.rescale(prefix).text()), measured)

  text_reads_back(measured.rescale(prefix))
}

// From 1E-30 up to 1E30, a formatted reading never has an exponent. It's a plain number, a space
// and the symbol of its normalized prefix and its unit.
pub proof fn format_needs_no_exponent(measured: Reading, digits: Precision) {
  spec shown = measured.round(digits).normalize()
  claim if shown.mantissa().value() > 0 and -30 <= shown.exponent() + shown.digits() - 1 < 30 {
    measured.format(digits) == "{shown.plain_number()} {shown.prefix().symbol}{shown.unit().symbol}"
  }
}

// Two texts that say the same thing give the very same reading, whether or not either is in
// capitals. So no later call can tell them apart.
pub proof fn capitals_make_no_difference(
  a: Str,
  a_size: Int,
  b: Str,
  b_size: Int,
  number: Numeral,
  prefix: Prefix,
  unit: Unit,
) {
  require grammar.is_reading(a, a_size, number, prefix, unit)
  require grammar.is_reading(b, b_size, number, prefix, unit)

  claim if reading.parse(a) returns first { reading.parse(b) == first }

  if reading.parse(a) returns first and reading.parse(b) returns second {
    mantissas.is_written_with_its_digits(first.mantissa().value(), first.digits())
    mantissas.is_written_with_its_digits(second.mantissa().value(), second.digits())
  }
}

// Whatever a meter meant by its capitals, it's never taken for something else. The one exception is
// a symbol such as "MV", which is also the SI's spelling of what it's taken for.
pub proof fn capitals_are_never_guessed(text: Str, prefix: Prefix, unit: Unit) {
  spec symbol = scanning.split_off_symbol(text).1
  claim if grammar.capitalizes(symbol, prefix, unit) and reading.parse(text) returns taken {
    (taken.prefix() == prefix and taken.unit() == unit)
      or grammar.spells(symbol, taken.prefix(), taken.unit())
  }
}

// Feet, gauss and the like are never taken for one of the SI's units, whatever their number is.
pub proof fn everyday_capitals_are_never_read(text: Str) {
  claim if grammar.is_everyday(scanning.split_off_symbol(text).1) { reading.parse(text) fails _ }
}

// A part that's just what it should be is never failed, and nor is one that's right on a limit.
pub proof fn nominal_and_limits_are_within(allowed: Tolerance) {
  claim allowed.verdict(allowed.nominal()) == :within
  claim allowed.verdict(allowed.limits().lower) == :within
  claim allowed.verdict(allowed.limits().upper) == :within
}

// A technician who compares a display with the test sheet reaches the same verdict as the tool.
pub proof fn sheet_agrees_with_verdict(allowed: Tolerance, resolution: Reading, shown: Reading) {
  require shown.unit() == allowed.nominal().unit()

  claim if allowed.sheet_limits(resolution) returns sheet
      and shown.number.value() % resolution.number.value() == 0 {
    (shown.compare(sheet.lower) != :less and shown.compare(sheet.upper) != :greater)
      == (allowed.verdict(shown) == :within)
  }

  if allowed.sheet_limits(resolution) returns sheet
      and shown.number.value() % resolution.number.value() == 0 {
    place = sheet.lower.exponent()
    numbers.skips_no_step(sheet.lower.number, allowed.least(), place, :up, shown.number.value())
    numbers.skips_no_step(sheet.upper.number, allowed.most(), place, :down, shown.number.value())
  }
}
