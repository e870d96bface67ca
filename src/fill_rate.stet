// The limit on how fast a cylinder fills, and the wait for one that has filled faster.
//
// A gauge moves in steps, so two readings can't show the rate by themselves. Allowing a step for
// each would let a station that reads often enough fill at any rate. So the readings are held under
// a ceiling, which rises at the limit, and comes down to a step above each that lets gas flow.
must only panic explicitly

import ./rise { Level, highest_real, rise, rise_at_limit }
import ./units { FillLimit, GaugeStep, Pressure }

// The most that a cylinder can really hold if it has kept within the limit. It was set to `level`
// at `since`, and has been rising ever since.
pub data Ceiling { level: Level, since: MonotonicTime }

// The claims have their own account of how it rises.
pub spec fn Ceiling.level_at(self, limit: FillLimit, now: MonotonicTime) -> Int {
  @level + rise_at_limit(limit, now - @since)
}

fn Ceiling.a_step_above(reading: Pressure, step: GaugeStep, now: MonotonicTime) -> Ceiling {
  Ceiling { level: highest_real(reading, step), since: now }
}

fn Ceiling.raised(self, limit: FillLimit, now: MonotonicTime) -> i128 {
  i128((now - @since).micros()) * limit + @level
}

pub fn Ceiling.is_under(self, level: Level, limit: FillLimit, now: MonotonicTime) -> Bool {
  @raised(limit, now) < level
}

// Keeps it to a step above the reading at most, so a slow fill can't save up for a jump.
pub fn Ceiling.follow(
  edit self,
  reading: Pressure,
  step: GaugeStep,
  limit: FillLimit,
  now: MonotonicTime,
) {
  @level = Int(@raised(limit, now).clamp(0, highest_real(reading, step)))
  @since = now
}

// How a cylinder has kept to the limit since a valve first opened onto it, on any whip.
pub data Pace {
  ceiling: Ceiling,
  is_waiting: Bool = false,  // It has read over the ceiling, and no valve has opened since.
}

pub fn Pace.new(reading: Pressure, step: GaugeStep, now: MonotonicTime) -> Pace {
  Pace { ceiling: Ceiling.a_step_above(reading, step, now) }
}

pub fn Pace.wait_if_ahead(edit self, reading: Pressure, limit: FillLimit, now: MonotonicTime) {
  if @ceiling.is_under(rise(0, reading), limit, now) { @is_waiting = true }
}

// A wait lasts until the ceiling is above all that a step could hide, so the old rise can't stop
// the next fill.
pub fn Pace.holds_back(
  self,
  reading: Pressure,
  step: GaugeStep,
  limit: FillLimit,
  now: MonotonicTime,
) -> Bool {
  level = if @is_waiting { highest_real(reading, step) } else { rise(0, reading) }
  @ceiling.is_under(level, limit, now)
}

// Ends any wait as a valve opens, and returns the ceiling for that valve's readings.
pub fn Pace.start_fill(
  edit self,
  reading: Pressure,
  step: GaugeStep,
  limit: FillLimit,
  now: MonotonicTime,
) -> Ceiling {
  // A wait only follows a reading that was over the ceiling. If a fast rise isn't read until the
  // ceiling has just caught up with it, there's no wait, and no room for the gauge's next step
  // either. So when the ceiling had to rise to reach the reading, the valve gets a whole step. The
  // cylinder's own ceiling doesn't, or a station would gain a step with each pause.
  needed_time = rise(0, reading) > @ceiling.level
  @ceiling.follow(reading, step, limit, now)
  @is_waiting = false
  if needed_time { Ceiling.a_step_above(reading, step, now) } else { @ceiling }
}
