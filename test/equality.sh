#!/bin/sh
# `compare` has to be the only way for a program to compare readings. The built-in ways go field by
# field, so they'd tell 4.70 kΩ from 4700 Ω, and put volts in order with amperes.
set -e

package=$PWD
program=$(mktemp -d)
trap 'rm -rf "$program"' EXIT
cd "$program"
mkdir src

write_main() {
  cat > src/main.stet <<END
import lab/reading

fn main() {
  a = reading.parse("4.70 kΩ")
  b = reading.parse("4700 Ω")
  Console.print("{$1}")
}
END
}

head -n 1 "$package/package.stet" > package.stet
write_main "a.compare(b)"
stet add "$package" lab/reading
stet check

expect_refused() {
  write_main "$1"
  if stet check > refusal.txt 2>&1; then
    echo "a program can write $1"
    exit 1
  fi
  grep "error: $2" refusal.txt
}

expect_refused "a == b" not-comparable
expect_refused "a < b" not-comparable
expect_refused "Set.of([a, b]).size" unmet-trait
expect_refused "a.number == b.number" private-field
