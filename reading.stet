// Reads and writes instrument readings, such as "4.70kΩ" or "-1.25E-3 A", as exact decimals.

pub module

import ./units

pub type Unit = units.Unit
pub type Prefix = units.Prefix
