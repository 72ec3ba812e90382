# What the scripts share, to try the package from a project that imports it. They source this from
# the package's top.
set -e

package=$PWD
work=$(mktemp -d)
trap 'rm -rf "$work"' EXIT

# Makes the project $work/$1, which has the package as lab/reading, and goes into it.
new_project() {
  mkdir "$work/$1"
  cd "$work/$1"
  head -n 1 "$package/package.stet" > package.stet
  stet add "$package" lab/reading
}

# Writes the file $1 from standard input, and makes its folder if need be.
write_file() {
  mkdir -p "$(dirname "$1")"
  cat > "$1"
}

# Writes the program $1, which prints the expression $2. It imports $3, or else the package.
write_program() {
  printf 'import %s\n\nfn main() { Console.print("{%s}") }\n' "${3:-lab/reading}" "$2" |
    write_file "$1"
}

# Runs the command that follows $1 and $2, which has to fail with a line that matches the pattern
# $2. If it doesn't, this stops the script with the complaint $1.
expect_refusal() {
  complaint=$1 pattern=$2
  shift 2
  if "$@" > refusal.txt 2>&1 || ! grep -E "$pattern" refusal.txt; then
    cat refusal.txt
    echo "$complaint"
    exit 1
  fi
}
