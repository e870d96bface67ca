// Amounts of gas, in bars times microseconds per minute, so that a rise at the limit isn't rounded.
must only panic explicitly

import ./units { Pressure }

pub const micros_per_minute = 60_000_000
const units_per_bar = 100

pub type Rise = Int where 0 <= it <= max_rise

pub const max_rise = 1_000 * micros_per_minute  // No cylinder has room for more.

// This is negative for a fall.
pub fn rise(from: Pressure, to: Pressure) -> Int {
  (to - from).units * (micros_per_minute / units_per_bar)
}

// The claims have their own arithmetic, in the same units.
pub spec fn rise_between(from: Pressure, to: Pressure) -> Int {
  (to.units - from.units) * (1m.micros() / 100)
}

pub spec fn rise_at_limit(bars_per_minute: Int, time: Duration) -> Int {
  bars_per_minute * time.micros()
}
