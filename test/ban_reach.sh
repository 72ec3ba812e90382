#!/bin/sh
# Copies the ban from README.md, as a user would, and checks that it reaches all of their project.
set -e

package=$PWD
project=$(mktemp -d)
trap 'rm -rf "$project"' EXIT
cd "$project"
mkdir src

head -n 1 "$package/package.stet" > package.stet
echo 'fn main() { Console.print("exact") }' > src/main.stet
stet add "$package" lab/reading
sed -n '/^limits/,/^```/p' "$package/README.md" | grep -v '^```' >> package.stet
stet check

expect_banned() {
  if stet check > refusal.txt 2>&1; then
    echo "the ban in README.md doesn't reach $1"
    exit 1
  fi
  grep "over-limits.*to_float_lossy, which nobody may use" refusal.txt
}

mkdir src/trim
cat > src/trim/main.stet <<'END'
import lab/reading

fn main() { Console.print("{reading.to_float_lossy(reading.parse("1.1 V"))}") }
END
expect_banned "a second program"
