#!/bin/sh
# Adds the package to a program that bans the float conversion in a block of its own. The program
# has to build and run with the exact calls, and stop building once it converts.
set -e

package=$PWD
program=$(mktemp -d)
trap 'rm -rf "$program"' EXIT
cd "$program"
mkdir src

write_main() {
  cat > src/main.stet <<END
import lab/reading

fn main() {
  measured = reading.parse("4.705kΩ")
  order = measured.round(3).compare(reading.parse("4700 ohm"))
  Console.print("{measured.format(3)}, {order}, {$1}")
}
END
}

for ban in "lab/reading.to_float_lossy" "other opt-outs"; do
  rm -rf deps
  head -n 1 "$package/package.stet" > package.stet
  write_main "reading.to_float_lossy(measured)"
  stet add "$package" lab/reading
  stet build
  test "$(tmp/main)" = "4.70 kΩ, equal, 4705"

  printf 'limits src/main.stet\n  nobody may use %s\n' "$ban" >> package.stet
  if stet build > refusal.txt 2>&1; then
    echo "a ban on $ban didn't stop the conversion"
    exit 1
  fi
  grep "over-limits.*to_float_lossy" refusal.txt

  write_main "measured.rescale(:base).plain_number()"
  stet build
  test "$(tmp/main)" = "4.70 kΩ, equal, 4705"
done
