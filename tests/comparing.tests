// Readings compare by their exact values, and only within a unit.

import ../reading { DifferentUnits, Order, Reading }

pub fn compared(left: Str, right: Str) -> Order {
  reading.parse(left).compare(reading.parse(right))
}

test compared {
  "4.70kΩ", "4700 ohm"           => :equal
  "-1.00 kV", "-1E3 V"           => :equal
  "-1E32000 V", "-1E-32000 V"    => :less
  "999 mV", "1 V"                => :less
  "1.01 V", "1.1 V"              => :less
  "-2 A", "-1999 mA"             => :less
  "1 pA", "-1 kA"                => :greater
  "-0.0 V", "0 kV"               => :equal
  "0E9 V", "1 nV"                => :less
  "-1 nV", "-0E9 V"              => :less
  "1E32000 V", "1E-32000 V"      => :greater
  "1.{"0".repeat(36)}1 V", "1 V" => :greater
  "{"9".repeat(38)} V", "9E37 V" => :greater
}

test "readings in different units don't compare, even if they're zero" {
  expect compared("0 V", "0 A") fails DifferentUnits { left: :volt, right: :ampere }
  expect compared("3600 J", "1 Wh") fails DifferentUnits { left: :joule, right: :watt_hour }
}

test "small readings compare as whole numbers of millivolts do" {
  var readings = List<(Reading, Int)>()
  for count in [-1000, -101, -100, -10, -9, -1, 0, 1, 9, 10, 11, 99, 100, 101, 1000] {
    for (symbol, millivolts) in [("mV", 1), ("cV", 10), ("dV", 100), ("V", 1000)] {
      readings.push((reading.parse("{count} {symbol}"), count * millivolts))
    }
  }

  for (left, a) in readings {
    for (right, b) in readings {
      expect left.compare(right) == if a < b { :less } else if a > b { :greater } else { :equal }
    }
  }
}
