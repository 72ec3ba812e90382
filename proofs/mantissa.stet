// Why 38 digits fit in 128 bits, and what zeros do to the value of some digits.

part of mantissa

pub proof fn fits(count: Int) {
  require count <= max_digits

  claim pow10(count) < 1 << 127
}

pub proof fn counts_have_38_digits() { claim pow10(max_digits) == max_count + 1 }

pub proof fn leading_zeros_add_nothing(digits: [u8], zeros: Int) {
  require 0 <= zeros <= digits.size, every at in 0..zeros { digits[at] == '0' }

  claim value_of_digits(digits[zeros..], 10) == value_of_digits(digits, 10)
}

pub proof fn trailing_zeros_multiply(digits: [u8], zeros: Int) {
  require zeros >= 0

  claim value_of_digits(digits + repeated_byte('0', zeros), 10)
    == value_of_digits(digits, 10) * pow10(zeros)
}

pub proof fn is_written_with_its_digits(n: Int, count: Int) {
  require n >= 0, count >= 1, has_digits(n, count)

  claim decimal(n).size == count

  if n >= 10 { is_written_with_its_digits(n / 10, count - 1) }
}
