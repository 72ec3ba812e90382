#!/bin/sh
# The ban for a whole project stops a call to to_float_lossy wherever it's written: in a program, in
# one of its modules, in a package that it uses, or in a library.
. test/support/ban.sh

expect_banned() {
  expect_refusal "the ban in README.md doesn't reach $1" \
    "over-limits.*to_float_lossy, which (only deps/lab.reading may|no line allows it to) use" \
    stet check
}

# This is a library that converts, as one for plotting would.
new_project plot
write_file plot.stet <<'STET'
pub module

import lab/reading { ParseError, TooLargeForFloat }

pub fn height(text: Str) -> F64 fails ParseError | TooLargeForFloat uses reading.to_float_lossy {
  reading.to_float_lossy(reading.parse(text))
}
STET
stet check

# This project grants that library the conversion, so only the ban stands in its way.
new_project callers
write_program src/main.stet "$exact"
stet add "$work/plot" lab/plot
awk '1; /^package lab\/plot/ { print "  may use reading.to_float_lossy" }' package.stet > granted
mv granted package.stet
add_limits "$ban"
stet check

for main in src/main.stet src/trim/main.stet; do
  write_program $main "$converted"
  expect_banned "$main"

  sed 1,2d "$work/plot/plot.stet" | write_file src/plot.stet
  write_program $main 'plot.height("1.1 V")' /src/plot
  expect_banned "a module that $main imports"
  rm src/plot.stet

  write_program $main 'plot.height("1.1 V")' lab/plot
  expect_banned "a package that $main imports"

  write_program $main "$exact"
done

cd "$work/plot"
add_limits "$ban"
expect_banned "a library"
