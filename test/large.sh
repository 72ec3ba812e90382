#!/bin/sh
# No tolerance may stall its caller. These have up to a million terms, placed so that anything that
# went over the whole sum for each term would take hours.
. test/support/project.sh

new_project large

write_file src/main.stet <<'END'
import lab/reading { DoesNotFit }
import lab/reading/tolerance

fn outcome(text: Str) -> Text {
  parsed = tolerance.parse(text) catch e { return if e is DoesNotFit(_) { "no fit" } else { "bad" } }
  if tolerance.parse(parsed.text()).text() != parsed.text() { return "changed" }
  "{parsed.limits().lower} to {parsed.limits().upper}"
}

fn main() {
  many = 1_000_000
  Console.print(outcome("1 V ± ({"1ppm+".repeat(many)}0V)"))
  Console.print(outcome("1 KOHM ± ({"1PPM+1UOHM+".repeat(many / 2)}0OHM)"))
  Console.print(outcome("1 MV ± ({"1MV+".repeat(many)}0V)"))
  Console.print(outcome("1 MV ± ({"1MV+".repeat(many)}2MV)"))
  Console.print(outcome("1 V ± ({"1E31000V+1E-32000V+".repeat(many / 2)}0V)"))
  Console.print(outcome("1E-32000 V ± ({"1E32000%+1E-32000%+".repeat(many / 2)}0V)"))

  // These nines fill every place below 1E31000, and the last term carries through them all.
  var nines = ""
  for place in reverse -32_000..31_000 { nines.add("9E{place}V+") }
  Console.print(outcome("1E31000 V ± ({nines}1E-32000V)"))
  Console.print(outcome("1E31000 V +0V / -({nines}0V)"))
  Console.print(outcome("1E31000 V ± ({nines}{"1E-32000V+".repeat(many)}0V)"))

  gap = " ".repeat(many)
  Console.print(outcome("{gap}1{gap}V{gap}±{gap}({gap}{"0".repeat(many)}1{gap}%{gap}){gap}"))
  for mark in ["(", "+", "±", "/", "E+", "9", "K"] { Console.print(outcome("1 V ± {mark.repeat(many)}%")) }
}
END

cat > expected.txt <<'END'
0 V to 2 V
0.4995 kΩ to 1.5005 kΩ
-999999 MV to 1000001 MV
bad
no fit
no fit
0E31000 V to 2E31000 V
1E-32000 V to 1E31000 V
no fit
0.99 V to 1.01 V
bad
bad
bad
bad
bad
bad
bad
END

stet build
timeout 60 tmp/main > printed.txt
diff expected.txt printed.txt
