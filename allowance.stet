// How far a reading may be from its nominal on one side, such as "1 %" or "(35 ppm + 50 µV)".

import unicode
import ./grammar
import ./notation
import ./number as numbers { Number, Place, exact }
import ./reading { DifferentUnits, ParseError, Reading, Unit }
import ./quoting { quoted }
import ./scanning
import ./sum { Sum }
import ./units

// A share is so many parts in 10^`places` of the nominal's size.
table Ratio | symbol: Str | capitals: Str | places: Int {
  percent   | "%"         | "%"           | 2
  ppm       | "ppm"       | "PPM"         | 6
}

type Term = fixed(Reading) | share(Number, Ratio)

// The sum of its terms, which are kept as they were written.
pub type Allowance { terms: List<Term> }
  claim every term in @terms { not term.has_minus() }

spec fn Term.has_minus(self) -> Bool {
  match self {
    :fixed(amount) => amount.is_negative()
    :share(parts, _) => parts.is_negative
  }
}

pub spec fn Allowance.has_doubtful_term(self, nominal: Number) -> Bool {
  any term in @terms { term.is_doubtful(nominal) }
}

// Whether the term has a doubtful prefix, and is greater than the nominal's size.
spec fn Term.is_doubtful(self, nominal: Number) -> Bool {
  self is :fixed(amount)
    and grammar.is_doubtful_prefix(amount.prefix(), amount.unit())
    and amount.number.value() > nominal.value().abs()
}

// The exact value of the allowance, for this nominal.
pub spec fn Allowance.value(self, nominal: Number) -> Int {
  claim result >= 0

  @terms.sum(term => term.value(nominal))
}

// This repeats Ratio's places on purpose, so that a slip in that table can't change the claims too.
spec fn Term.value(self, nominal: Number) -> Int {
  claim @has_minus() or result >= 0

  match self {
    :fixed(amount) => amount.number.value()
    :share(parts, ratio) => {
      product = parts.mantissa.value() * nominal.mantissa.value()
      exact(product, parts.exponent + nominal.exponent - if ratio == :percent { 2 } else { 6 })
    }
  }
}

pub type AllowanceError =
  | missing_term
  | signed_term
  | bad_term(ParseError)
  | bad_parentheses
  | doubtful_prefix(Text)

AllowanceError is Shown {
  fn text(self) -> Text {
    claim grammar.is_one_line(result)

    match self {
      :missing_term => "a term is missing, such as 1 % or 50 µV"
      :signed_term => "a term can't have a sign"
      :bad_term(problem) =>
        "a term has to be a reading, or a number and a plain % or ppm: {problem}"
      :bad_parentheses =>
        "an allowance has to be one term, or terms joined by + in one pair of parentheses"
      :doubtful_prefix(symbol) =>
        "a term in {quoted(symbol)} is greater than the nominal's size, so it may mean a smaller "
          + "prefix: write that prefix, or else an exponent and no prefix"
    }
  }
}

// Reads one term, or several that are joined by "+" in parentheses.
pub fn Allowance.parse(text: Str, nominal: Reading) -> Allowance
    fails AllowanceError | DifferentUnits {
  claim if succeeds { not result.has_doubtful_term(nominal.number) }

  trimmed = unicode.trim(text)
  opened = trimmed.strip_prefix("(") else return Allowance { terms: [parse_term(trimmed, nominal)] }
  var rest = opened.strip_suffix(")") else fail AllowanceError.bad_parentheses

  var terms = List<Term>()
  loop {
    decreases rest.size

    (first, after) = scanning.split_at_plus(rest)
    terms.push(parse_term(first, nominal))
    if after.is_empty() { return Allowance { terms } }
    rest = after.strip_prefix("+") else fail AllowanceError.bad_parentheses
  }
}

fn parse_term(text: Str, nominal: Reading) -> Term fails AllowanceError | DifferentUnits {
  claim if succeeds { not result.has_minus() }
  claim if succeeds { not result.is_doubtful(nominal.number) }
  claim if succeeds and result is :fixed(amount) { amount.unit() == nominal.unit() }

  (numeral, symbol) = scanning.split_off_symbol(text)
  check_marks(numeral, symbol)
  if Ratio.of(symbol) is some(ratio) { return :share(parse_parts(numeral), ratio) }

  amount = parse_amount(text, nominal.unit())
  if is_doubtful(amount, nominal.number) { fail AllowanceError.doubtful_prefix(symbol) }
  :fixed(amount)
}

// Refuses a term that's empty, has a sign, or holds a mark that belongs between terms.
fn check_marks(numeral: Str, symbol: Str) fails AllowanceError {
  if numeral.is_empty() and symbol.is_empty() { fail :missing_term }
  if numeral.starts_with("+") or numeral.starts_with("-") { fail :signed_term }
  if symbol.bytes.find_in(ascii_set("(+)")) is not none { fail :bad_parentheses }
}

fn Ratio.of(symbol: Str) -> Ratio? {
  Ratio.all.first_where(ratio => ratio.symbol == symbol or ratio.capitals == symbol)
}

// Reads the number of a share, such as the 35 of "35 ppm".
fn parse_parts(numeral: Str) -> Number fails AllowanceError {
  written = scanning.split_numeral(numeral) else fail :bad_term(:bad_number)
  reading.read_number(written, :base) catch e { fail :bad_term(e) }
}

// Reads a fixed amount, such as "50 µV", which has to be in this unit.
fn parse_amount(text: Str, unit: Unit) -> Reading fails AllowanceError | DifferentUnits {
  amount = reading.parse(text) catch e { fail AllowanceError.bad_term(e) }
  if amount.unit() != unit { fail DifferentUnits { left: amount.unit(), right: unit } }
  amount
}

// If "10 V ± 5 MV" was written for millivolts, taking it at its word would pass 500 V.
fn is_doubtful(amount: Reading, nominal: Number) -> Bool {
  units.is_doubtful_prefix(amount.prefix(), amount.unit())
    and numbers.is_nearer_zero(nominal, amount.number)
}

pub table Side | sign: Int {
  lower        | -1
  upper        | 1
}

// The limit on one side of the nominal, which ends at the nominal's last place or as much further
// as it needs to be exact. Returns none if it doesn't fit in a Number.
pub fn Allowance.limit(self, nominal: Number, side: Side) -> Number? {
  spec value = if side == :upper {
    nominal.value() + @value(nominal)
  } else {
    nominal.value() - @value(nominal)
  }

  claim if result is some(number) {
    number.value() == value
      and number.is_trimmed_to(nominal.exponent)
      and not number.is_minus_zero()
  }

  claim every number: Number {
    if number.value() == value and number.is_trimmed_to(nominal.exponent) { result is not none }
  }

  var lowest: Place = nominal.exponent
  for at, term in @terms {
    // The sum has to start low enough for the nominal and for every term.
    invariant lowest <= nominal.exponent
    invariant every done in @terms[..at] { lowest <= done.last_place(nominal) }

    lowest = min(lowest, term.last_place(nominal))
  }

  var limit = Sum.new(lowest)
  limit.add(nominal.count(), nominal.exponent)
  for at, term in @terms {
    invariant limit.lowest == lowest
    invariant limit.value()
      == nominal.value() + side.sign * @terms[..at].sum(term => term.value(nominal))

    place = term.last_place(nominal)
    match term {
      :fixed(amount) => limit.add(side.sign * amount.number.count(), place)
      :share(parts, _) => limit.add_product(side.sign * parts.count(), nominal.count().abs(), place)
    }
  }

  limit.to_number(nominal.exponent)
}

fn Term.last_place(self, nominal: Number) -> Place {
  match self {
    :fixed(amount) => amount.exponent()
    :share(parts, ratio) => nominal.exponent + parts.exponent - ratio.places
  }
}

Term is Shown {
  fn text(self) -> Text {
    match self {
      :fixed(amount) => amount.text()
      :share(number, ratio) => "{notation.significant(number, :base)} {ratio.symbol}"
    }
  }
}

pub Allowance is Shown {
  fn text(self) -> Text {
    terms = @terms.map(term => term.text()).join(" + ")
    if @terms.size == 1 { terms } else { "({terms})" }
  }
}
