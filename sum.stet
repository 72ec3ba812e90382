// Adds decimals exactly, however many there are and however far apart their places.
//
// A sum can be far longer than a Number on its way to one that fits, since its digits may carry or
// cancel. So it's kept digit by digit, and each addition only touches the places that it changes.

import ./mantissa { Count, max_count }
import ./number { Number, max_power }

// Each digit has a sign of its own, so that a subtraction never has to look further up to borrow.
type Digit = i8 where -9 <= it <= 9

// The first digit stands for 10^lowest, and each of the others for ten times the one before.
pub type Sum { pub readonly lowest: Place, digits: List<Digit> }

// A power of ten. This takes in every place of any product of two Numbers.
const max_place = 2 * max_power + 100
pub type Place = Int where -max_place <= it <= max_place

// Makes a zero, to which nothing can be added that ends below 10^`lowest`.
pub fn Sum.new(lowest: Place) -> Sum { Sum { lowest, digits: [] } }

// Adds count × 10^`place`.
pub fn Sum.add(edit self, count: Count, place: Place) {
  require place >= @lowest

  var carry: i128 = count, at = place - @lowest
  while carry != 0 {
    @digits.grow_to(at + 1, 0)
    column = carry + @digits[at]
    @digits[at] = i8(column % 10)
    carry = column / 10
    at += 1
  }
}

// Adds a × b × 10^`place`. The product may have 76 digits, so it's made from halves of 19.
pub fn Sum.add_product(edit self, a: Count, b: Count, place: Place) {
  require @lowest <= place <= max_place - 38

  (a_high, a_low) = halves(a)
  (b_high, b_low) = halves(b)
  @add(a_low * b_low, place)
  @add(a_low * b_high, place + 19)
  @add(a_high * b_low, place + 19)
  @add(a_high * b_high, place + 38)
}

const half_step: i128 = 10_000_000_000_000_000_000
type Half = i128 where -half_step < it < half_step

fn halves(count: Count) -> (Half, Half) { (count / half_step, count % half_step) }

// Returns the sum, ending at 10^`place` or as much further down as it needs to be exact. Returns
// none if that doesn't fit in a Number.
pub fn Sum.to_number(self, place: Place) -> Number? {
  require place >= @lowest

  first = @digits.find_where(digit => digit != 0) else return Number.of_count(0, place)
  last = min(first, place - @lowest)

  // No digit can bring the count nearer to zero, so once it's too long, it stays too long.
  var count: i128 = 0
  for digit in reverse @digits[last..] {
    if count.abs() > (max_count + 1) / 10 { return none }
    count = count * 10 + digit
  }

  Number.of_count(try Count.of(count), @lowest + last)
}
