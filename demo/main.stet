// Checks a batch of 4.7 kΩ resistors against their tolerance, from what several meters reported.

import reading
import reading/tolerance { Tolerance, Verdict }

const reported: List<Text> = [
  "4.70kΩ",
  "+4.74700000E+03 ohm",
  "4747.0001 Ω",
  "4.645 kOhm",
  "4.7 KΩ",
  "12.0 mF",
]

table wording(verdict: Verdict) -> Str {
  :too_low  => "too low"
  :within   => "passes"
  :too_high => "too high"
}

fn describe(text: Str, allowed: Tolerance) -> Text {
  measured = reading.parse(text)
  ohms = measured.rescale(:base).plain_number()

  // This uses the exact value, so a part that's just over the limit can't pass by being rounded.
  verdict = allowed.verdict(measured)
  "{measured.format(digits: 3)} {wording(verdict)} (exactly {ohms} Ω)"
}

fn main() {
  allowed = tolerance.parse("4.7 kΩ ± 1 %")
  for text in reported {
    outcome = describe(text, allowed) catch e { "refused, since {e}" }
    Console.print("{text}: {outcome}")
  }
}
