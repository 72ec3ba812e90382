#!/bin/sh
# Follows README.md's steps for banning floats in a project of two programs, of which only one has
# limits of its own. A call to the conversion has to stop the build in either.
set -e

package=$PWD
project=$(mktemp -d)
trap 'rm -rf "$project"' EXIT
cd "$project"
mkdir -p src/log src/trim

ban=$(sed -n '/^limits$/,/^```/p' "$package/README.md" | grep '^  ')
exact='reading.parse("1.00000000000000000001 V")'

# Writes the program $1, which prints $2.
write_program() {
  printf 'import lab/reading\n\nfn main() { Console.print("{%s}") }\n' "$2" > "src/$1/main.stet"
}

head -n 1 "$package/package.stet" > package.stet
write_program log "$exact"
write_program trim "$exact"
stet add "$package" lab/reading
printf 'limits src/log/main.stet\n  may read data/last.txt\n%s\n' "$ban" >> package.stet

for name in log trim; do
  write_program $name "reading.to_float_lossy($exact)"
  if stet build --dev src/$name/main.stet -o tmp/$name > refusal.txt 2>&1; then
    echo "src/$name still builds, and prints $(tmp/$name)"
    exit 1
  fi
  grep "error: over-limits.*to_float_lossy" refusal.txt

  write_program $name "$exact"
  stet build --dev src/$name/main.stet -o tmp/$name
  test "$(tmp/$name)" = "1.00000000000000000001 V"
done
