// Checks a batch of 4.7 kΩ resistors against their limits, from what several meters reported.

import reading { Reading }

const reported: List<Text> = [
  "4.70kΩ",
  "+4.74700000E+03 ohm",
  "4747.0001 Ω",
  "4.645 kOhm",
  "4.7 KΩ",
  "12.0 mF",
]

// This uses the exact value, so a part that's just over the limit can't pass by being rounded.
fn verdict(measured: Reading) -> Str {
  if measured.compare(reading.parse("4.653 kΩ")) == :less { return "too low" }
  if measured.compare(reading.parse("4.747 kΩ")) == :greater { "too high" } else { "passes" }
}

fn describe(text: Str) -> Text {
  measured = reading.parse(text)
  ohms = measured.rescale(:base).plain_number()
  "{measured.format(digits: 3)} {verdict(measured)} (exactly {ohms} Ω)"
}

fn main() {
  for text in reported {
    outcome = describe(text) catch e { "refused, since {e}" }
    Console.print("{text}: {outcome}")
  }
}
