#!/bin/sh
# Runs the example on tolerances in README.md, and then has its lines for a test sheet print others.
# A sheet has to look like the display, whatever the resolution is.
. test/support/project.sh

new_project sheet

sed -n '/^## Tolerances/,/^```$/p' "$package/README.md" | sed '1,/^```stet/d; $d' > example.txt
{
  sed 's/^fn main/fn example/' example.txt
  echo
  echo 'fn print_sheet(text: Str, resolution: Str) {'
  echo '  allowed = tolerance.parse(text)'
  sed -n '/sheet_limits/,/^}/p' example.txt | sed 's/"1 µV"/resolution/'
  cat <<'END'

fn main() {
  example()
  print_sheet("1000 V ± 5 %", "10 V")
  print_sheet("470 kΩ ± 5 %", "10 kΩ")
  print_sheet("10 V ± (35 ppm + 50 µV)", "1 µV")
  print_sheet("-500 mA ± 100 %", "0.1 A")
  print_sheet("1013 hPa ± 0.5 %", "1000 Pa")
}
END
} | write_file src/main.stet

# The example says in its comments what it prints.
sed -n 's|.*Console.print.*  // ||p' example.txt > expected.txt
cat >> expected.txt <<'END'
950 V to 1050 V
450 kΩ to 490 kΩ
9.999600 V to 10.000400 V
-1000 mA to 0 mA
1010 hPa to 1010 hPa
END

stet build --dev
tmp/main > printed.txt
diff expected.txt printed.txt
