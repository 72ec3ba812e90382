# What the two scripts on the ban share. They're kept apart since each takes half a minute to add a
# package of its own.
. test/support/project.sh

# These lines are copied from README.md, as a user would copy them.
ban=$(sed -n '/^limits$/,/^```/p' "$package/README.md" | grep '^  ')
ban_for_old_copy="  $(grep -o 'only deps/old[^`]*' "$package/README.md")"

# Adds a block with the lines $1 to package.stet, for the path $2, or else for the whole project.
add_limits() { printf 'limits%s\n%s\n' "${2:+ $2}" "$1" >> package.stet; }

exact='reading.parse("1.00000000000000000001 V")'
converted="reading.to_float_lossy($exact)"
