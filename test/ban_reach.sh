#!/bin/sh
# Copies the ban from README.md, as a user would, and checks that it reaches all of their project,
# wherever the conversion is called.
set -e

package=$PWD
work=$(mktemp -d)
trap 'rm -rf "$work"' EXIT

add_ban() {
  sed -n '/^limits/,/^```/p' "$package/README.md" | grep -v '^```' >> package.stet
}

status=0
expect_banned() {
  if stet check > refusal.txt 2>&1 ||
    ! grep -E "over-limits.*to_float_lossy, which (only deps/lab.reading may|no line allows it to) use" \
      refusal.txt; then
    echo "the ban in README.md doesn't reach $1"
    status=1
  fi
}

# Writes a program that imports the module $2, and prints $3.
write_program() {
  mkdir -p "$(dirname "$1")"
  printf 'import %s\n\nfn main() { Console.print("{%s}") }\n' "$2" "$3" > "$1"
}

# This is a library that converts, as one for plotting would.
mkdir "$work/plot"
cd "$work/plot"
head -n 1 "$package/package.stet" > package.stet
cat > plot.stet <<'END'
pub module

import lab/reading { ParseError, TooLargeForFloat }

pub fn height(text: Str) -> F64 fails ParseError | TooLargeForFloat uses reading.to_float_lossy {
  reading.to_float_lossy(reading.parse(text))
}
END
stet add "$package" lab/reading
stet check

# This project grants that library the conversion, so only the ban stands in its way.
mkdir "$work/project"
cd "$work/project"
head -n 1 "$package/package.stet" > package.stet
write_program src/main.stet lab/reading 'reading.parse("1.1 V")'
stet add "$package" lab/reading
stet add "$work/plot" lab/plot
awk '1; /^package lab\/plot/ { print "  may use reading.to_float_lossy" }' package.stet > granted
mv granted package.stet
add_ban
stet check

for main in src/main.stet src/trim/main.stet; do
  write_program $main lab/reading 'reading.to_float_lossy(reading.parse("1.1 V"))'
  expect_banned "$main"

  sed 1,2d "$work/plot/plot.stet" > src/plot.stet
  write_program $main /src/plot 'plot.height("1.1 V")'
  expect_banned "a module that $main imports"
  rm src/plot.stet

  write_program $main lab/plot 'plot.height("1.1 V")'
  expect_banned "a package that $main imports"

  write_program $main lab/reading 'reading.parse("1.1 V")'
done

cd "$work/plot"
add_ban
expect_banned "a library"
exit $status
