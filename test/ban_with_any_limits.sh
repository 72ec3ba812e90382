#!/bin/sh
# The ban on to_float_lossy holds whichever programs have limits blocks of their own. Each function
# that's run at the end tries one thing about that, in a project of its own.
. test/support/ban.sh

# README.md's steps reach every kind of program, whichever ones have limits of their own.
reaches_every_kind_of_program() {
  new_project kinds
  main='fn main() { Console.print(shown("1.1 V")) }'
  write_converter src/main.stet "$main"
  write_converter src/trim/main.stet "$main"
  write_converter tools/loose.stet "$main"
  write_converter tools/copy.stet "$main" old/reading
  write_converter hosts/python.stet 'export fn height(text: Str) -> Text { shown(text) }'
  write_converter site/src/app.stet 'view Page() { <main>{shown("1.1 V")}</main> }'
  echo '<!doctype html><title>Plot</title>%SCRIPTS%' > site/index.html
  printf '\nui site/\n' >> package.stet
  stet add "$package" old/reading
  cp package.stet unlimited
  stet check

  for blocks in "" src/main.stet src/trim src tools/loose.stet "src/main.stet tools" hosts site; do
    cp unlimited package.stet
    follow_steps $blocks
    stet check > refusal.txt 2>&1 || true
    for file in src/main src/trim/main tools/loose tools/copy hosts/python site/src/app; do
      if ! grep -q "^$file.stet:.*over-limits.* uses [a-z]*/reading.to_float_lossy" refusal.txt; then
        echo "with blocks for \"$blocks\", the ban in README.md doesn't reach $file.stet"
        exit 1
      fi
    done
  done
}

# Writes the file $1, whose code $2 converts by calling `shown`. It imports $3, or else the package.
write_converter() {
  write_file "$1" <<STET
import ${3:-lab/reading}

fn shown(text: Str) -> Text { "{reading.to_float_lossy(reading.parse(text))}" catch _ { "" } }

$2
STET
}

# Follows README.md's steps in a project that has a block for each of these paths.
follow_steps() {
  lines=$(printf '%s\n%s' "$ban" "$ban_for_old_copy")
  if [ $# = 0 ]; then
    add_limits "$lines"
    return
  fi

  case "$*" in *src* | *tools*) ;; *) set -- "$@" src/main.stet ;; esac
  case "$*" in *hosts*) ;; *) set -- "$@" hosts ;; esac
  case "$*" in *site*) ;; *) set -- "$@" site ;; esac
  for path in "$@"; do add_limits "$lines" "$path"; done
}

# From one program's block, the ban stops the build of that program and of one with no block. Both
# still build and run with the exact calls.
stops_only_the_builds_that_convert() {
  new_project builds
  write_program src/log/main.stet "$exact"
  write_program src/trim/main.stet "$exact"
  add_limits "$(printf '  may read data/last.txt\n%s' "$ban")" src/log/main.stet

  for name in log trim; do
    write_program src/$name/main.stet "$converted"
    expect_refusal "src/$name still builds" "error: over-limits.*to_float_lossy" \
      stet build --dev src/$name/main.stet -o tmp/$name

    write_program src/$name/main.stet "$exact"
    stet build --dev src/$name/main.stet -o tmp/$name
    test "$(tmp/$name)" = "1.00000000000000000001 V"
  done
}

# README.md warns against a `nobody` line, since it misses the project's other programs. But it used
# to advise one, so that has to keep binding its own program. A ban on all opt-outs has to as well,
# which shows that the conversion is marked as one.
nobody_line_binds_its_own_program() {
  new_project nobody
  cp package.stet unlimited

  for banned in "lab/reading.to_float_lossy" "other opt-outs"; do
    cp unlimited package.stet
    write_report "reading.to_float_lossy(measured)"
    stet build
    test "$(tmp/main)" = "4.70 kΩ, equal, 4705"

    add_limits "  nobody may use $banned" src/main.stet
    expect_refusal "a ban on $banned didn't stop the conversion" "over-limits.*to_float_lossy" \
      stet build

    write_report "measured.rescale(:base).plain_number()"
    stet build
    test "$(tmp/main)" = "4.70 kΩ, equal, 4705"
  done
}

# Writes a program that makes some exact calls, and then prints the expression $1.
write_report() {
  write_file src/main.stet <<STET
import lab/reading

fn main() {
  measured = reading.parse("4.705kΩ")
  order = measured.round(3).compare(reading.parse("4700 ohm"))
  Console.print("{measured.format(3)}, {order}, {$1}")
}
STET
}

reaches_every_kind_of_program
stops_only_the_builds_that_convert
nobody_line_binds_its_own_program
