// A slow, plain model of exact arithmetic, on big integers, which the package doesn't use.

import big { Integer }
import ../../reading { Reading }

// The value is count × 10^exponent.
pub data Exact { count: Integer, exponent: Int }

fn power_of_ten(power: Int) -> Integer { Integer.from_int(10).pow(power) }

pub fn Exact.of(measured: Reading) -> Exact {
  size = Integer.parse_decimal("{measured.mantissa()}") else panic("a mantissa is a number")
  count = if measured.is_negative() { size.neg() } else { size }
  Exact { count, exponent: measured.exponent() }
}

pub fn Exact.plus(self, other: Exact) -> Exact {
  exponent = min(@exponent, other.exponent)
  left = @count.mul(power_of_ten(@exponent - exponent))
  right = other.count.mul(power_of_ten(other.exponent - exponent))
  Exact { count: left.add(right), exponent }
}

pub fn Exact.minus(self, other: Exact) -> Exact {
  @plus(Exact { ..other, count: other.count.neg() })
}

pub fn Exact.times(self, other: Exact) -> Exact {
  Exact { count: @count.mul(other.count), exponent: @exponent + other.exponent }
}

pub fn Exact.is_below(self, other: Exact) -> Bool { @minus(other).count.sign() < 0 }

// Drops the zeros at the end that are below 10^`place`.
pub fn Exact.trimmed(self, place: Int) -> Exact {
  var trimmed = self
  while trimmed.exponent < place {
    tenth = trimmed.count.div_rem_floor(power_of_ten(1)) else panic("ten isn't zero")
    if not tenth.remainder.is_zero() { break }
    trimmed = Exact { count: tenth.quotient, exponent: trimmed.exponent + 1 }
  }

  trimmed
}

// The multiple of 10^`place` that the value is rounded to.
pub fn Exact.rounded(self, place: Int, rounding: Round) -> Exact {
  finest = @plus(Exact { count: Integer.from_int(0), exponent: place })
  steps = finest.count.div_rounded(power_of_ten(place - finest.exponent), rounding)
  Exact { count: steps else panic("a power of ten isn't zero"), exponent: place }
}

// The reading in volts that has just these digits, or none if there's no such reading.
pub fn Exact.in_volts(self) -> Reading? {
  reading.parse("{@count}E{@exponent} V") catch _ { return none }
}
