// One cylinder on a whip, and the rules for its valve. Other modules can't write its fields.
must only panic explicitly

import ./refusal { Refusal }
import ./sessions { Client }
import ./units { Bank, FillLimit, Pressure }
import ./valves { CloseReason }

const micros_per_minute = 60_000_000
const units_per_bar = 100

pub data Valve {
  bank: Bank,
  since: MonotonicTime,  // When it opened or had its latest reading, whichever is later.
}

// A valve that has just been closed.
pub data Closed { bank: Bank, reason: CloseReason }

pub type Cylinder {
  pub readonly station: Client,
  pub readonly rated: Pressure,
  pub readonly is_clean: Bool,
  pub readonly pressure: Pressure,    // The latest gauge reading.
  pub readonly valve: Valve? = none,  // The one valve that is open onto it, if any is.
  // A valve has closed since the latest reading, or the gauge has failed.
  pub readonly needs_reading: Bool = false,
}
  // Gas richer than 40% never flows into a cylinder that isn't clean.
  claim if @valve is some(open) { @is_clean or open.bank.oxygen <= 40 }

  // No gas flows into a cylinder that has read its rated pressure.
  claim if @valve is not none { @pressure < @rated }

pub fn Cylinder.new(
  station: Client,
  rated: Pressure,
  is_clean: Bool,
  pressure: Pressure,
) -> Cylinder {
  Cylinder { station, rated, is_clean, pressure }
}

pub fn Cylinder.open(edit self, bank: Bank, now: MonotonicTime) {
  // A valve opens whenever that's safe, and never while another is open onto the cylinder.
  spec has_room = old @pressure < old @rated and not old @needs_reading
  claim succeeds == (old @valve is none and (old @is_clean or bank.oxygen <= 40) and has_room)
  claim if succeeds { @valve?.bank == bank } else { identical(self, old self) }

  if @valve is not none { fail Refusal.already_open }
  if bank.is_rich() and not @is_clean { fail Refusal.not_clean }
  if @pressure >= @rated { fail Refusal.full }

  // Otherwise a station could fill a cylinder in bursts, and never report a reading.
  if @needs_reading { fail Refusal.needs_reading }
  @valve = Valve { bank, since: now }
}

pub fn Cylinder.close(edit self, reason: CloseReason) -> Closed? {
  valve = try @valve.take()
  @needs_reading = true
  Closed { bank: valve.bank, reason }
}

// Records a reading, and closes the valve if the reading breaks a rule.
pub fn Cylinder.report(
  edit self,
  pressure: Pressure,
  limit: FillLimit,
  now: MonotonicTime,
) -> Closed? {
  // A valve stays open exactly when the reading is under the rating, and rose within the limit.
  claim (@valve is not none)
    == (old @valve is some(valve)
      and pressure < @rated
      and is_within_limit(old @pressure, pressure, now - valve.since, limit))
  claim @pressure == pressure

  reason = @broken_rule(pressure, limit, now)
  closed = if reason is some(broken) { @close(broken) } else { none }
  if edit @valve is some(valve) { valve.since = now }
  @pressure = pressure
  @needs_reading = closed is not none
  closed
}

// Records that a reading couldn't be understood.
pub fn Cylinder.report_gauge_fault(edit self) -> Closed? {
  @needs_reading = true
  @close(:bad_reading)
}

fn Cylinder.broken_rule(
  self,
  pressure: Pressure,
  limit: FillLimit,
  now: MonotonicTime,
) -> CloseReason? {
  valve = try @valve
  rise = i128((pressure - @pressure).units)
  elapsed = i128((now - valve.since).micros())
  if rise * micros_per_minute > elapsed * limit * units_per_bar { return :too_fast }
  if pressure >= @rated { :full } else { none }
}

// Whether going from one pressure to another in that time keeps to a limit in bars per minute.
pub spec fn is_within_limit(from: Pressure, to: Pressure, time: Duration, limit: Int) -> Bool {
  (to.units - from.units) * 1m.micros() <= limit * 100 * time.micros()
}
