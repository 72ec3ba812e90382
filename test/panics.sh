#!/bin/sh
# README.md says that no call panics, and a program that imports the package has to be able to rely
# on that. Its proof is made afresh from the package's code, so it can fail where the package's own
# passes.
set -e

package=$PWD
program=$(mktemp -d)
trap 'rm -rf "$program"' EXIT
cd "$program"
mkdir src

# A program can ask for the proof by a line at the top of its file, or by a claim on a function.
write_main() {
  cat > src/main.stet <<END
$1
import lab/reading

fn main() {
  $2
  order = reading.parse("4.70kΩ").compare(reading.parse("4700 ohm"))
  Console.print("{order}")
}
END
}

head -n 1 "$package/package.stet" > package.stet
write_main "" ""
stet add "$package" lab/reading

status=0
write_main "must not panic" ""
stet prove || status=1
write_main "" "claim never panics"
stet prove || status=1
exit $status
