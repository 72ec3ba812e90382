#!/bin/sh
# README.md says that no call panics, and a program that imports the package has to be able to rely
# on that. Its proof is made afresh from the package's code, so it can fail where the package's own
# passes.
. test/support/project.sh

new_project panics

# A program can ask for the proof by a line at the top of its file, or by a claim on a function.
write_main() {
  write_file src/main.stet <<END
$1
import lab/reading { Precision, Prefix }
import lab/reading/tolerance

fn use_everything(left: Str, right: Str, digits: Precision, prefix: Prefix) {
  $2
  a = reading.parse(left)
  b = reading.parse(right)
  Console.print("{a.unit()} {a.prefix()} {a.digits()}")
  Console.print("{a.is_negative()} {a.mantissa()} {a.exponent()}")
  Console.print("{a.rescale(prefix).text()} {a.rescale(prefix).plain_number()}")
  Console.print("{a.round(digits)} {a.normalize()} {a.format()} {a.format(digits)}")
  Console.print("{a.compare(b)} {a.subtract(b)} {reading.to_float_lossy(a, prefix)}")

  t = tolerance.parse(right)
  Console.print("{t.text()} {t.nominal()} {t.limits().lower} {t.verdict(a)}")
  Console.print("{t.sheet_limits(a).upper}")
}

fn main() {
  [left, right] = Env.args() else return
  use_everything("{left}", "{right}", 3, :kilo) catch e { Console.print("{e}") }
}
END
}

write_main "" ""

# A call that's added to the package has to be added above too.
for name in $(sed -nE 's/^pub (restricted )?fn ([A-Za-z]+\.)?([a-z_]+).*/\3/p' \
  "$package/reading.stet" "$package/tolerance.stet")
do
  if ! grep -q "\.$name(" src/main.stet; then
    echo "this test doesn't call $name"
    exit 1
  fi
done

status=0
write_main "must not panic" ""
stet prove || status=1
write_main "" "claim never panics"
stet prove || status=1
exit $status
