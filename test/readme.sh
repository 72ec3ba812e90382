#!/bin/sh
# Runs the examples in README.md, and then has the one for a test sheet print other sheets.
. test/support/project.sh

new_project readme

expect_printed() {
  stet build --dev
  tmp/main > printed.txt
  diff expected.txt printed.txt
}

# Each example says in its comments what it prints.
awk '/^```$/ { file = "" } file { print > file } /^```stet$/ { file = "example" (++n) ".txt" }' \
  "$package/README.md"
for example in example*.txt; do
  write_file src/main.stet < "$example"
  sed -n 's|.*Console.print.*  // ||p' "$example" > expected.txt
  expect_printed
done

# A sheet has to look like the display, whatever the resolution is.
example=$(grep -l sheet_limits example*.txt)
sed -e 's/^fn main()/fn print_sheet(text: Str, resolution: Str)/' \
  -e 's/tolerance.parse(".*")/tolerance.parse(text)/' -e 's/"1 µV"/resolution/' \
  "$example" > src/main.stet
cat >> src/main.stet <<'STET'

fn main() {
  print_sheet("1000 V ± 5 %", "10 V")
  print_sheet("470 kΩ ± 5 %", "10 kΩ")
  print_sheet("10 V ± (35 ppm + 50 µV)", "1 µV")
  print_sheet("-500 mA ± 100 %", "0.1 A")
  print_sheet("1013 hPa ± 0.5 %", "1000 Pa")
}
STET

cat > expected.txt <<'TEXT'
950 V to 1050 V
450 kΩ to 490 kΩ
9.999600 V to 10.000400 V
-1000 mA to 0 mA
1010 hPa to 1010 hPa
TEXT
expect_printed
