#!/bin/sh
# Follows README.md's steps for banning floats in a project that has every kind of program, with
# each choice of which ones have limits of their own. Every program converts, so none may build.
set -e

package=$PWD
project=$(mktemp -d)
trap 'rm -rf "$project"' EXIT
cd "$project"
mkdir -p src/trim tools hosts site/src

convert='reading.to_float_lossy(reading.parse(text))'
write_source() {
  printf 'import %s\n\nfn shown(text: Str) -> Text { "{%s}" catch _ { "" } }\n\n%s\n' \
    "${3:-lab/reading}" "$convert" "$2" > "$1"
}

main='fn main() { Console.print(shown("1.1 V")) }'
write_source src/main.stet "$main"
write_source src/trim/main.stet "$main"
write_source tools/loose.stet "$main"
write_source tools/copy.stet "$main" old/reading
write_source hosts/python.stet 'export fn height(text: Str) -> Text { shown(text) }'
write_source site/src/app.stet 'view Page() { <main>{shown("1.1 V")}</main> }'
echo '<!doctype html><title>Plot</title>%SCRIPTS%' > site/index.html

head -n 1 "$package/package.stet" > package.stet
echo 'ui site/' >> package.stet
stet add "$package" lab/reading
stet add "$package" old/reading
cp package.stet unlimited
stet check

ban=$(sed -n '/^limits$/,/^```/p' "$package/README.md" | grep '^  ')
ban="$ban
  $(grep -o 'only deps/old[^`]*' "$package/README.md")"

# Follows the steps in a project that has a block for each of these paths.
follow_steps() {
  cp unlimited package.stet
  if [ $# = 0 ]; then
    printf 'limits\n%s\n' "$ban" >> package.stet
    return
  fi

  case "$*" in *src* | *tools*) ;; *) set -- "$@" src/main.stet ;; esac
  case "$*" in *hosts*) ;; *) set -- "$@" hosts ;; esac
  case "$*" in *site*) ;; *) set -- "$@" site ;; esac
  for path in "$@"; do printf 'limits %s\n%s\n' "$path" "$ban" >> package.stet; done
}

status=0
for blocks in "" src/main.stet src/trim src tools/loose.stet "src/main.stet tools" hosts site; do
  follow_steps $blocks
  stet check > refusal.txt 2>&1 || true
  for file in src/main src/trim/main tools/loose tools/copy hosts/python site/src/app; do
    if ! grep -q "^$file.stet:.*over-limits.* uses [a-z]*/reading.to_float_lossy" refusal.txt; then
      echo "with blocks for \"$blocks\", the ban in README.md doesn't reach $file.stet"
      status=1
    fi
  done
done
exit $status
