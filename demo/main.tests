import system { FakeLog, FakeStdout }

test "each resistor is judged by its exact value" {
  var stdout = FakeStdout.new()
  with Console = edit stdout, Log = FakeLog.new() { _ = main() }
  expect stdout.out.utf8_lossy().lines() == [
    "4.70kΩ: 4.70 kΩ passes (exactly 4700 Ω)",
    "+4.74700000E+03 ohm: 4.75 kΩ passes (exactly 4747.00000 Ω)",
    "4747.0001 Ω: 4.75 kΩ too high (exactly 4747.0001 Ω)",
    "4.645 kOhm: 4.64 kΩ too low (exactly 4645 Ω)",
    "4.7 KΩ: 4.7 kΩ passes (exactly 4700 Ω)",
    "12.0 mF: refused, since a reading in F can't be compared with one in Ω",
  ]
}
