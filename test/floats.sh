#!/bin/sh
# A ban on to_float_lossy only keeps floats out if there's no other way to get one. No claim can
# say that, so this looks for other code in the package that names a float or a conversion to one.
set -e

# Prints those lines of a file that do, leaving out comments, strings and the marked function.
other_floats() {
  sed -E -e '/^pub restricted fn to_float_lossy\(/,/^}/d' \
    -e 's/"([^"\\{]|\\.)*"//g' -e 's://.*::' "$@" |
    grep -E '\bB?F(16|32|64)\b|float|f32|\b[0-9][0-9_]*(\.[0-9]|[eE][-+]?[0-9])' || true
}

# Another library could hand over a float that's never named here, as `math.pi` is. None of these
# three does, so look for that before adding a fourth.
other_libraries() {
  grep -E '^import ' "$@" | grep -Ev '^import (\./|(decimal|u128|unicode)( |$))' || true
}

# The searches have to find what they're looking for.
for line in 'pub fn Reading.approximate(self) -> F64 {' 'n = text.to_float()' 'half = 0.5'; do
  test -n "$(echo "$line" | other_floats)"
done
test -n "$(echo 'import math { pi }' | other_libraries)"

status=0
for file in $(find . -name '*.stet' ! -path './demo/*' ! -path './tmp/*' ! -path './out/*'); do
  found=$(other_floats "$file"; other_libraries "$file")
  if [ -n "$found" ]; then
    printf '%s may use a float outside to_float_lossy:\n%s\n' "$file" "$found"
    status=1
  fi
done
exit $status
