// How far a reading may be from its nominal on one side, such as "1 %" or "(35 ppm + 50 µV)".

import unicode
import ./notation
import ./number { Number, Place }
import ./reading { DifferentUnits, ParseError, Reading, Unit }
import ./scanning
import ./sum { Sum }

// A share is so many parts in 10^`places` of the nominal's size.
table Ratio | symbol: Str | places: Int {
  percent   | "%"         | 2
  ppm       | "ppm"       | 6
}

type Term = fixed(Reading) | share(Number, Ratio)

// The sum of its terms, which are kept as they were written.
pub type Allowance { terms: List<Term> }

pub type AllowanceError = missing_term | signed_term | bad_term(ParseError) | bad_parentheses

AllowanceError is Shown {
  fn text(self) -> Text {
    match self {
      :missing_term => "a term is missing, such as 1 % or 50 µV"
      :signed_term => "a term can't have a sign"
      :bad_term(problem) =>
        "a term has to be a reading, or a number and a plain % or ppm: {problem}"
      :bad_parentheses =>
        "an allowance has to be one term, or terms joined by + in one pair of parentheses"
    }
  }
}

// Reads one term, or several that are joined by "+" in parentheses, for a nominal in `unit`.
pub fn Allowance.parse(text: Str, unit: Unit) -> Allowance fails AllowanceError | DifferentUnits {
  trimmed = unicode.trim(text)
  opened = trimmed.strip_prefix("(") else return Allowance { terms: [parse_term(trimmed, unit)] }
  var rest = opened.strip_suffix(")") else fail AllowanceError.bad_parentheses

  var terms = List<Term>()
  loop {
    (first, after) = scanning.split_at_plus(rest)
    terms.push(parse_term(first, unit))
    if after.is_empty() { return Allowance { terms } }
    rest = after.strip_prefix("+") else fail AllowanceError.bad_parentheses
  }
}

fn parse_term(text: Str, unit: Unit) -> Term fails AllowanceError | DifferentUnits {
  (numeral, symbol) = scanning.split_off_symbol(text)
  if numeral.is_empty() and symbol.is_empty() { fail AllowanceError.missing_term }
  if numeral.starts_with("+") or numeral.starts_with("-") { fail AllowanceError.signed_term }
  if symbol.bytes.find_in(ascii_set("(+)")) is not none { fail AllowanceError.bad_parentheses }

  if Ratio.all.first_where(ratio => ratio.symbol == symbol) is some(ratio) {
    written = scanning.split_numeral(numeral) else fail AllowanceError.bad_term(:bad_number)
    number = reading.read_number(written, :base) catch e { fail AllowanceError.bad_term(e) }
    return :share(number, ratio)
  }

  amount = reading.parse(text) catch e { fail AllowanceError.bad_term(e) }
  if amount.unit() != unit { fail DifferentUnits { left: amount.unit(), right: unit } }
  :fixed(amount)
}

pub table Side | sign: Int {
  lower        | -1
  upper        | 1
}

// The limit on one side of the nominal, which ends at the nominal's last place or as much further
// as it needs to be exact. Returns none if it doesn't fit in a Number.
pub fn Allowance.limit(self, nominal: Number, side: Side) -> Number? {
  var lowest = nominal.exponent
  for term in @terms { lowest = min(lowest, term.last_place(nominal)) }

  var limit = Sum.new(lowest)
  limit.add(nominal.count(), nominal.exponent)
  for term in @terms {
    place = term.last_place(nominal)
    match term {
      :fixed(amount) => limit.add(side.sign * amount.number.count(), place)
      :share(parts, _) => limit.add_product(side.sign * parts.count(), nominal.count().abs(), place)
    }
  }

  limit.to_number(nominal.exponent)
}

fn Term.last_place(self, nominal: Number) -> Place {
  match self {
    :fixed(amount) => amount.exponent()
    :share(parts, ratio) => nominal.exponent + parts.exponent - ratio.places
  }
}

Term is Shown {
  fn text(self) -> Text {
    match self {
      :fixed(amount) => amount.text()
      :share(number, ratio) => "{notation.significant(number, :base)} {ratio.symbol}"
    }
  }
}

pub Allowance is Shown {
  fn text(self) -> Text {
    terms = @terms.map(term => term.text()).join(" + ")
    if @terms.size == 1 { terms } else { "({terms})" }
  }
}
