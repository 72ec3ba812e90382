#!/bin/sh
# `compare` has to be the only way for a program to compare readings. The built-in ways go field by
# field, so they'd tell 4.70 kΩ from 4700 Ω, and put volts in order with amperes.
. test/support/project.sh

new_project equality

a='reading.parse("4.70 kΩ")'
b='reading.parse("4700 Ω")'
write_program src/main.stet "$a.compare($b)"
stet check

# A program that prints $1 has to be refused with the error $2.
expect_error() {
  write_program src/main.stet "$1"
  expect_refusal "a program can write $1" "error: $2" stet check
}

expect_error "$a == $b" not-comparable
expect_error "$a < $b" not-comparable
expect_error "Set.of([$a, $b]).size" unmet-trait
expect_error "$a.number == $b.number" private-field
