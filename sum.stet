// Adds decimals exactly, however many there are and however far apart their places.
//
// A sum can be far longer than a Number on its way to one that fits, since its digits may carry or
// cancel. So it's kept digit by digit, and each addition only touches the places that it changes.

part proofs/sum

import ./mantissa { Count, max_count }
import ./number as numbers { Number, Place, exact, max_place }

// Each digit has a sign of its own, so that a subtraction never has to look further up to borrow.
type Digit = i8 where -9 <= it <= 9

// The first digit stands for 10^lowest, and each of the others for ten times the one before.
pub type Sum { pub readonly lowest: Place, digits: List<Digit> }

pub spec fn Sum.value(self) -> Int { exact(value_of(@digits), @lowest) }

// Makes a zero, to which nothing can be added that ends below 10^`lowest`.
pub fn Sum.new(lowest: Place) -> Sum {
  claim result.value() == 0 and result.lowest == lowest

  Sum { lowest, digits: [] }
}

// Adds count × 10^`place`.
pub fn Sum.add(edit self, count: Count, place: Place) {
  require place >= @lowest

  claim @value() == (old self).value() + exact(count, place) and @lowest == old @lowest

  proof numbers.lower_place(count, place, @lowest)
  spec total = value_of(@digits) + count * pow10(place - @lowest)
  var carry: i128 = count, at = place - @lowest
  while carry != 0 {
    invariant value_of(@digits) + carry * pow10(at) == total
    decreases (max(@digits.size - at, 0), carry.abs())

    spec before = @digits
    @digits.grow_to(at + 1, 0)
    proof zeros_on_top_add_nothing(before, @digits)
    column = carry + @digits[at]
    proof changing_a_digit(@digits, at, i8(column % 10))
    @digits[at] = i8(column % 10)
    carry = column / 10
    at += 1
  }
}

// Adds a × b × 10^`place`. The product may have 76 digits, so it's made from halves of 19.
pub fn Sum.add_product(edit self, a: Count, b: Count, place: Place) {
  require @lowest <= place <= max_place - 38

  claim @value() == (old self).value() + exact(a * b, place) and @lowest == old @lowest

  (a_high, a_low) = halves(a)
  (b_high, b_low) = halves(b)
  proof long_multiplication(a_high, a_low, b_high, b_low, place)
  @add(a_low * b_low, place)
  @add(a_low * b_high, place + 19)
  @add(a_high * b_low, place + 19)
  @add(a_high * b_high, place + 38)
}

const half_step: i128 = 10_000_000_000_000_000_000
type Half = i128 where -half_step < it < half_step

fn halves(count: Count) -> (Half, Half) {
  claim result.0 * half_step + result.1 == count

  (count / half_step, count % half_step)
}

// Returns the sum, ending at 10^`place` or as much further down as it needs to be exact. Returns
// none if that doesn't fit in a Number.
pub fn Sum.to_number(self, place: Place) -> Number? {
  require place >= @lowest

  claim if result is some(number) {
    number.value() == @value() and number.is_trimmed_to(place) and not number.is_minus_zero()
  }

  claim every number: Number {
    if number.value() == @value() and number.is_trimmed_to(place) { result is not none }
  } by {
    ends_in_one_place(self, place, number)
  }

  proof zeros_below_add_nothing(self, place)
  first = @digits.find_where(digit => digit != 0) else return Number.of_count(0, place)
  last = min(first, place - @lowest)
  Number.of_count(try to_count(@digits[last..]), @lowest + last)
}

fn to_count(digits: [Digit]) -> Count? {
  claim if result is some(count) {
    count == value_of(digits)
  } else {
    value_of(digits).abs() > max_count
  }

  // No digit can bring the count nearer to zero, so once it's too long, it stays too long.
  var count: i128 = 0
  for at, digit in reverse digits {
    invariant count == value_of(digits[at..])

    if count.abs() > (max_count + 1) / 10 { return none }
    count = count * 10 + digit
  }

  Count.of(count)
}
