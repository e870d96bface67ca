// Amounts of gas, in bars times microseconds per minute, so that a rise at the limit isn't rounded.
must only panic explicitly

import ./units { GaugeStep, Pressure }

const micros_per_minute = 60_000_000
const units_per_bar = 100

pub type Rise = Int where 0 <= it <= max_rise

pub const max_rise = 1_000 * micros_per_minute  // No cylinder has room for more.

// A real pressure, as a rise from empty.
pub type Level = Int where 0 <= it <= max_level

const max_level = 1_005 * micros_per_minute  // The highest reading, and the largest step.

// Between two levels.
pub type Difference = Int where -max_level <= it <= max_level

// This is negative for a fall.
pub fn rise(from: Pressure, to: Pressure) -> Difference {
  (to - from).units * (micros_per_minute / units_per_bar)
}

// The most that a cylinder can really hold when its gauge shows that reading.
pub fn highest_real(reading: Pressure, step: GaugeStep) -> Level {
  rise(0, reading) + rise(0, step)
}

// The claims have their own arithmetic, in the same units.
pub spec fn rise_between(from: Pressure, to: Pressure) -> Int {
  (to.units - from.units) * (1m.micros() / 100)
}

pub spec fn rise_at_limit(bars_per_minute: Int, time: Duration) -> Int {
  bars_per_minute * time.micros()
}
