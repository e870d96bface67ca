// One cylinder on a whip, and the rules for its valve. Other modules can't write its fields.
//
// Fills are timed by `now`, which never jumps. Only due times go by `utc`, the server's clock.
must only panic explicitly

part cylinder_staff

import ./departures { Departure }
import ./fill_rate { Ceiling, Pace }
import ./hidden_gas { HiddenGas }
import ./inspection { Inspection, Requirement, needs_record }
import ./refusal { Refusal }
import ./rise { Rise, max_rise, rise, rise_at_limit, rise_between }
import ./sessions { Client }
import ./units { Bank, FillLimit, GaugeStep, Pressure }
import ./valves { CloseReason }

const max_fall: Pressure = 10  // From one reading to the next, while gas is flowing in.

pub data Valve {
  bank: Bank,
  // This is set as it opens and at each reading, so its `since` is when the valve's clock started.
  // It may be up to a step above the cylinder's.
  ceiling: Ceiling,
  limit: FillLimit,  // The highest limit that has been in force since then.
}

// All that's known of a cylinder as it goes on a whip.
pub data Arrival {
  station: Client,
  said_rated: Pressure,
  pressure: Pressure,
  is_clean: Bool,
  inspection: Inspection? = none,
  departure: Departure? = none,  // What was kept when it last left a whip.
}

// When an open valve has to close unless a reading comes first, and why.
pub data Deadline { at: MonotonicTime, reason: CloseReason }

// A valve that has just been closed.
pub data Closed { bank: Bank, reason: CloseReason }

pub type Cylinder {
  pub readonly station: Client,
  pub readonly said_rated: Pressure,  // The rating that its station gave.
  pub readonly inspection: Inspection?,
  pub readonly rated: Pressure,  // The rating that is in force.
  pub readonly is_clean: Bool,
  pub readonly step: GaugeStep,         // How much under the real pressure a reading may be.
  pub readonly pressure: Pressure,      // The latest gauge reading.
  pub readonly read_at: MonotonicTime,  // When that reading arrived.
  pub readonly valve: Valve? = none,    // The one valve that is open onto it, if any is.
  pub readonly pace: Pace?,             // It has none until a valve has been open onto it.
  pub readonly hidden: HiddenGas,
}
  // Gas richer than 40% never flows into a cylinder that isn't clean.
  claim if @valve is some(open) { @is_clean or open.bank.oxygen <= 40 }

  // The lower of the record's rating and the station's is in force.
  claim @rated == min(@said_rated, @inspection?.rated else @said_rated)

  // No gas flows into a cylinder that has read its recorded rating, whatever its station said, or
  // whose gauge's step could hide that.
  claim if @valve is not none and @inspection is some(recorded) {
    @pressure + @step < recorded.rated
  }

  // The same goes for the rating that is in force.
  claim if @valve is not none {
    @pressure + @step < @rated
      and @hidden.reading is :usable(may_miss)
      and may_miss <= rise_between(0, @rated) - @most_behind(@pressure)
  }

  // The cylinder's ceiling follows the readings while a valve is open, and is never set while it's
  // closed.
  claim if @valve is some(open) {
    @pace is some(pace)
      and pace.ceiling.since == open.ceiling.since
      and rise_between(0, @pressure) <= open.ceiling.level <= @most_behind(@pressure)
      and pace.ceiling.level <= open.ceiling.level <= pace.ceiling.level + rise_between(0, @step)
  }

  claim every method {
    if @valve is none { @ceiling() == (old self).ceiling() }
  }

  // A wait begins only at a reading or a new limit, and nothing but an opening ends it.
  claim if @valve is not none { @pace?.is_waiting != true }
  claim every method except [open] { @is_waiting() or not (old self).is_waiting() }
  claim every method except [open, report, allow_for_limit, wait_if_ahead] {
    @is_waiting() == (old self).is_waiting()
  }

  // No gas goes on flowing by a gauge that has dropped more than 10 bar at once.
  claim every method {
    if @valve is not none { @pressure >= old @pressure - 10 }
  }

  // Its station, its step and its station's rating never change, and only staff change its record.
  claim every method {
    @said_rated == old @said_rated and @station == old @station and @step == old @step
  }

  claim every method except [inspect, forget] {
    @inspection == old @inspection and @rated == old @rated
  }

  // Only a new mark makes it clean.
  claim every method except [mark_clean, inspect] {
    if @is_clean { old @is_clean }
  }

  // However a valve closes, gas may have flowed since the latest reading.
  claim every method {
    if old @valve is not none and @valve is none { @needs_reading() }
  }

  // Only a reading changes the pressure, or brings it up to date.
  claim every method except [report] {
    @pressure == old @pressure
      and @read_at == old @read_at
      and (@needs_reading() or not (old self).needs_reading())
  }

  // Only an opening or a reading restarts a valve's clock, or sets its ceiling or the cylinder's.
  claim every method except [open, report] {
    if @valve is some(valve) {
      (old @valve)?.ceiling == valve.ceiling and @ceiling() == (old self).ceiling()
    }
  }

  // Only a reading or the valve's closing changes what a reading may miss. A gauge's fault passes
  // that on to the next one.
  claim every method except [report] {
    @hidden.reading == old @hidden.reading
      or (old @valve is not none and @valve is none)
      or (old @hidden.reading is :usable(may_miss) and @hidden.reading == :out_of_date(may_miss))
  }

  // Only a reading accounts for gas that may have flowed.
  claim every method except [report] { @hidden.register_may_miss >= old @hidden.register_may_miss }

// ## Terms for the claims

pub spec fn Cylinder.needs_reading(self) -> Bool { @hidden.reading is :out_of_date(_) }

pub spec fn Cylinder.ceiling(self) -> Ceiling? { @pace?.ceiling }

spec fn Cylinder.is_waiting(self) -> Bool { @pace is some(pace) and pace.is_waiting }

// What a fill at the limit adds from when the valve's clock started.
spec fn Valve.flow_at_limit(self, now: MonotonicTime) -> Int {
  rise_at_limit(@limit, now - @ceiling.since)
}

// The most that a fill within the limit can have added since the latest reading was taken.
pub spec fn Cylinder.most_since_reading(self, now: MonotonicTime) -> Int {
  flow = if @valve is some(valve) { valve.flow_at_limit(now) } else { 0 }
  min(@hidden.register_may_miss + max(flow, 0), rise_between(0, 1_000))
}

// The room that the cylinder is sure to have left, if it fills within the limit.
pub spec fn Cylinder.sure_room(self, now: MonotonicTime) -> Int {
  :usable(may_miss) = @hidden.reading else return 0
  flow = if @valve is some(valve) { valve.flow_at_limit(now) } else { 0 }
  rise_between(0, @rated) - @most_behind(@pressure) - may_miss - flow
}

// The latest reading isn't over the cylinder's ceiling.
pub spec fn Cylinder.is_within_limit(self, limit: FillLimit, now: MonotonicTime) -> Bool {
  @could_reach(rise_between(0, @pressure), limit, now)
}

// The limit allows for the latest reading, and for a step more if the cylinder is waiting.
pub spec fn Cylinder.needs_no_wait(self, limit: FillLimit, now: MonotonicTime) -> Bool {
  @is_within_limit(limit, now)
    and (not @is_waiting() or @could_reach(@most_behind(@pressure), limit, now))
}

// It's waiting if it was before, or if its valve is closed and its reading is ahead of the limit.
pub spec fn Cylinder.waits_if_ahead(
  self,
  was_waiting: Bool,
  limit: FillLimit,
  now: MonotonicTime,
) -> Bool {
  @is_waiting() == (was_waiting or (@valve is none and not @is_within_limit(limit, now)))
}

// The most that the real pressure can be when the gauge shows that reading.
pub spec fn Cylinder.most_behind(self, reading: Pressure) -> Int {
  rise_between(0, reading) + rise_between(0, @step)
}

// The gauge could show that reading at that real pressure, which is a rise from empty.
spec fn Cylinder.may_show(self, reading: Pressure, real: Int) -> Bool {
  rise_between(0, reading) <= real <= @most_behind(reading)
}

// A fill within the limit could have got there from a real pressure that was under the cylinder's
// ceiling. Any pressure could be a cylinder's first.
spec fn Cylinder.could_reach(self, real: Int, limit: FillLimit, now: MonotonicTime) -> Bool {
  if @ceiling() is some(ceiling) { real <= ceiling.level_at(limit, now) }
}

// The cylinder's ceiling has just been set. It has risen at the limit, to at most a step above the
// reading.
spec fn Cylinder.has_followed(
  self,
  before: Cylinder,
  limit: FillLimit,
  now: MonotonicTime,
) -> Bool {
  highest = @most_behind(@pressure)
  @ceiling() is some(ceiling)
    and ceiling.since == now
    and ceiling.level == match before.ceiling() {
      some(was) => was.level_at(limit, now).clamp(0, highest)
      none => highest
    }
}

// If the valve has closed since `before`, the next reading may miss all that flowed since the last.
spec fn Cylinder.allows_for_flow(self, before: Cylinder, now: MonotonicTime) -> Bool {
  if before.valve is some(was) and @valve is none {
    @hidden.reading is :out_of_date(next_may_miss)
      and next_may_miss == was.flow_at_limit(now).clamp(0, rise_between(0, 1_000))
      and @hidden.register_may_miss == before.most_since_reading(now)
  }
}

// ## Coming and going

pub fn Cylinder.new(
  take arrival: Arrival,
  step: GaugeStep,
  limit: FillLimit,
  now: MonotonicTime,
) -> Cylinder {
  Arrival { station, said_rated, pressure, is_clean, inspection, departure } = take arrival
  var cylinder = Cylinder {
    station,
    said_rated,
    inspection,
    rated: lower_rating(said_rated, inspection),
    is_clean,
    pressure,
    step,
    read_at: now,
    pace: departure?.pace,
    hidden: HiddenGas(departure?.may_be_missed_by(station) else 0),
  }

  cylinder.wait_if_ahead(limit, now)
  cylinder
}

pub fn Cylinder.departure(self, unregistered_by: Client?, now: MonotonicTime) -> Departure? {
  claim result?.pace == @pace
  claim if result is some(kept) {
    kept.register_may_miss == @most_since_reading(now) and kept.unregistered_by == unregistered_by
  }

  Departure {
    pace: try @pace,
    register_may_miss: @hidden.register_may_miss_after(@valve?.most_flow(now) else 0),
    unregistered_by,
  }
}

// ## Opening and closing

pub fn Cylinder.open(
  edit self,
  bank: Bank,
  required: Requirement?,
  limit: FillLimit,
  max_silence: Duration,
  now: MonotonicTime,
  utc: Moment,
) {
  // A valve opens whenever that's safe, and never while another is open onto the cylinder.
  spec is_fresh = not (old self).needs_reading() and now - old @read_at < max_silence
  spec has_room = is_fresh and (old self).sure_room(now) > 0
  spec is_fit = not (old self).is_overdue(utc) and (old @is_clean or bank.oxygen <= 40)
  spec is_known = old @inspection is not none or not needs_record(bank, required)
  spec is_ready = old @valve is none and is_known and is_fit and has_room
  claim succeeds == (is_ready and (old self).needs_no_wait(limit, now))

  // A missing record or an overdue one is refused next, after an open valve.
  claim (fails Refusal.no_record) == (old @valve is none and not is_known)
  claim (fails Refusal.overdue) == (old @valve is none and (old self).is_overdue(utc))

  // It's told to wait only if it has risen too fast, and there's no other reason to refuse.
  claim (fails Refusal.too_fast) == (is_ready and not (old self).needs_no_wait(limit, now))
  claim if succeeds {
    @valve is some(valve) and (valve.bank, valve.ceiling.since, valve.limit) == (bank, now, limit)
  }

  claim if fails { identical(self, old self) }

  // An opening doesn't renew the cylinder's step, nor the valve's unless the reading needed time.
  claim if succeeds { @has_followed(old self, limit, now) }
  claim if succeeds {
    @valve?.ceiling.level
      == if (old self).ceiling() is some(was) and rise_between(0, @pressure) > was.level {
        @most_behind(@pressure)
      } else {
        @ceiling()?.level
      }
  }

  // Whatever the real pressure is behind the reading, if it has kept within the limit then the
  // cylinder isn't held back, and it's still under the ceiling for the next time.
  claim every real: Int {
    if @may_show(@pressure, real) and (old self).could_reach(real, limit, now) {
      ((old self).is_waiting() or not (fails Refusal.too_fast))
        and if succeeds { @could_reach(real, limit, now) }
    }
  }

  // After a wait it's under the ceiling too, however fast it rose, so that rise is over and done.
  claim every real: Int {
    if succeeds and (old self).is_waiting() and @may_show(@pressure, real) {
      @could_reach(real, limit, now) and not @is_waiting()
    }
  }

  if @valve is not none { fail Refusal.already_open }
  if @inspection is none and needs_record(bank, required) { fail Refusal.no_record }
  if @is_due_by(utc) { fail Refusal.overdue }
  if bank.is_rich() and not @is_clean { fail Refusal.not_clean }
  if @shown_room(@pressure, @rated) <= 0 { fail Refusal.full }

  // Otherwise a station could fill a cylinder in bursts, and never report a reading.
  if @hidden.reading is :out_of_date(_) { fail Refusal.needs_reading }

  // It may have been warmed or swapped since.
  if now - @read_at >= max_silence { fail Refusal.needs_reading }

  // The reading may be from before the valve closed, and the cylinder full by now.
  if @room_under(@rated) <= 0 { fail Refusal.needs_reading }

  var pace = @pace else Pace(@pressure, @step, now)
  if pace.holds_back(@pressure, @step, limit, now) { fail Refusal.too_fast }

  @valve = Valve { bank, ceiling: pace.start_fill(@pressure, @step, limit, now), limit }
  @pace = pace
}

// Closes the valve in answer to its station.
pub fn Cylinder.close(edit self, reason: CloseReason, now: MonotonicTime) -> Closed? {
  claim @hidden.register_may_miss == (old self).most_since_reading(now)

  valve = try @valve.take()
  @hidden.note_close(valve.most_flow(now))
  Closed { bank: valve.bank, reason }
}

// Closes the valve unasked.
fn Cylinder.cut_off(edit self, reason: CloseReason, now: MonotonicTime) -> Closed? {
  valve = try @valve.take()
  @hidden.note_cut_off(valve.most_flow(now))
  Closed { bank: valve.bank, reason }
}

// ## Readings

// Takes in a reading, and closes the valve if the reading breaks a rule.
pub fn Cylinder.report(
  edit self,
  pressure: Pressure,
  limit: FillLimit,
  now: MonotonicTime,
) -> Closed? {
  // A valve stays open exactly when the reading is more than a step under the rating, and rose
  // within the limit or fell by 10 bar at most.
  spec has_dropped = pressure < old @pressure - 10
  claim (@valve is not none)
    == (old @valve is some(valve)
      and not has_dropped
      and pressure + @step < @rated
      and rise_between(0, pressure) <= valve.ceiling.level_at(limit, now))
  claim @pressure == pressure and @read_at == now
  claim if @valve is some(valve) { valve.ceiling.since == now and valve.limit == limit }

  // It gives the first reason that applies.
  claim result?.reason == match old @valve {
    none => none
    some(_) if @valve is not none => none
    some(_) if has_dropped => :bad_reading
    some(_) if pressure >= @rated => :full
    some(was) if rise_between(0, pressure) > was.ceiling.level_at(limit, now) => :too_fast
    some(_) => :near_rated
  }

  // With a step of 0, the rate goes from one reading to the next.
  claim if @step == 0 and old @valve is some(was) and pressure < @rated and not has_dropped {
    (@valve is not none)
      == (rise_between(old @pressure, pressure) <= rise_at_limit(limit, now - was.ceiling.since))
  }

  // A reading doesn't renew the step, so reading more often lets no more gas in.
  claim if old @valve is some(was) and @valve is some(valve) {
    valve.ceiling.level == min(was.ceiling.level_at(limit, now), @most_behind(pressure))
      and @has_followed(old self, limit, now)
  }

  // Whatever the real pressure is behind the reading, if it has kept within the limit then the fill
  // isn't stopped as too fast, and it's still under the ceiling for the next time.
  claim every real: Int {
    if @may_show(pressure, real) and (old self).could_reach(real, limit, now) {
      result?.reason != :too_fast
        and @is_waiting() == (old self).is_waiting()
        and if @valve is not none { @could_reach(real, limit, now) }
    }
  }

  // After a reading that was too fast, the cylinder has to wait.
  claim if result?.reason == :too_fast { @is_waiting() and not @is_within_limit(limit, now) }
  claim @waits_if_ahead((old self).is_waiting(), limit, now)

  // The reading is up to date, unless it closed the valve, since gas flowed on after it was taken.
  claim @needs_reading() == (old @valve is not none and @valve is none)

  // A reading adds to the sure room only what it would show if it were as old as it can be.
  claim if old @valve is some(was) and @valve is not none {
    shown = rise_between(0, @rated) - @most_behind(pressure)
    if_earliest = shown - was.flow_at_limit(now)
    @sure_room(now) == max((old self).sure_room(now), if_earliest).clamp(0, shown)
  }

  // The first reading after a valve closes may have been taken before, but the second wasn't.
  claim if old @valve is none {
    @hidden.reading == match old @hidden.reading {
      :out_of_date(next_may_miss) => :usable(next_may_miss)
      :usable(_) => :usable(0)
    }
  }

  // It accounts only for gas that flowed before it can have been taken, and for none if it closes
  // the valve.
  claim @hidden.register_may_miss == match old @valve {
    none => if old @hidden.reading is :out_of_date(next_may_miss) { next_may_miss } else { 0 }
    some(_) if @valve is none => (old self).most_since_reading(now)
    some(was) => was.flow_at_limit(now).clamp(0, rise_between(0, 1_000))
  }

  reason = @broken_rule(pressure, limit, now)
  closed = if reason is some(broken) { @close(broken, now) } else { none }
  room = @shown_room(pressure, @rated)
  if edit @valve is some(valve) and edit @pace is some(pace) {
    @hidden.note_open_reading(valve.most_flow(now), rise(@pressure, pressure), room)
    valve.ceiling.follow(pressure, @step, limit, now)
    valve.limit = limit
    pace.ceiling.follow(pressure, @step, limit, now)
  } else if closed is none {
    @hidden.note_closed_reading()
  }

  @pressure = pressure
  @read_at = now
  @wait_if_ahead(limit, now)
  closed
}

fn Cylinder.broken_rule(
  self,
  pressure: Pressure,
  limit: FillLimit,
  now: MonotonicTime,
) -> CloseReason? {
  valve = try @valve
  if @pressure - pressure > max_fall { return :bad_reading }
  if pressure >= @rated { return :full }
  if valve.ceiling.is_under(rise(0, pressure), limit, now) { return :too_fast }
  if @shown_room(pressure, @rated) <= 0 { :near_rated } else { none }
}

// While a valve is open, it's the valve's ceiling that counts.
fn Cylinder.wait_if_ahead(edit self, limit: FillLimit, now: MonotonicTime) {
  if @valve is none and edit @pace is some(pace) { pace.wait_if_ahead(@pressure, limit, now) }
}

// Takes in a reading that couldn't be understood.
pub fn Cylinder.report_gauge_fault(edit self, now: MonotonicTime) -> Closed? {
  claim @valve is none and @needs_reading()
  claim @hidden.register_may_miss == (old self).most_since_reading(now)

  closed = @close(:bad_reading, now)
  @hidden.note_gauge_fault()
  closed
}

// ## Deadlines

// A lower limit doesn't put off the deadline, since the gas may still be flowing at the old one.
pub fn Cylinder.allow_for_limit(edit self, limit: FillLimit, now: MonotonicTime) {
  claim @waits_if_ahead((old self).is_waiting(), limit, now)
  claim @valve?.bank == (old @valve)?.bank
  claim if old @valve is some(was) {
    @valve is some(valve)
      and valve.ceiling.since == was.ceiling.since
      and valve.limit >= max(was.limit, limit)
  }

  if edit @valve is some(valve) { valve.limit = max(valve.limit, limit) }
  @wait_if_ahead(limit, now)
}

// Gas keeps flowing between readings, so one that shows the rated pressure would come too late.
pub fn Cylinder.deadline(self, max_silence: Duration) -> Deadline? {
  claim (result is none) == (@valve is none)

  // Until then, a cylinder that fills within the limit can't pass its rating.
  claim if result is some(deadline) { @sure_room(deadline.at) >= 0 }

  // It's no later than the time allowed for a reading, and as late as those two rules allow.
  claim if result is some(deadline) and @valve is some(valve) {
    silent_at = valve.ceiling.since + max_silence
    deadline.at <= silent_at
      and (deadline.at == silent_at or @sure_room(deadline.at) < rise_at_limit(valve.limit, 1us))
  }

  valve = try @valve
  room = @room_under(@rated)

  // This runs for every valve at every request, so it divides only when the rating is near.
  if room < i128(valve.limit) * max_silence.micros() {
    Deadline { at: valve.ceiling.since + room / valve.limit * 1us, reason: :near_rated }
  } else {
    Deadline { at: valve.ceiling.since + max_silence, reason: :silent }
  }
}

// Closes the valve if its deadline or its inspection's due time has come.
pub fn Cylinder.expire(
  edit self,
  max_silence: Duration,
  now: MonotonicTime,
  utc: Moment,
) -> Closed? {
  claim if @valve is some(valve) {
    now - valve.ceiling.since < max_silence and @sure_room(now) > 0 and not @is_overdue(utc)
  }

  claim (result?.reason == :overdue) == (old @valve is not none and @is_overdue(utc))
  claim @allows_for_flow(old self, now)

  // No fill is cut short before one of those.
  claim if (old self).deadline(max_silence) is some(next)
      and now < next.at
      and not @is_overdue(utc) {
    self == old self
  }

  deadline = try @deadline(max_silence)
  if @is_due_by(utc) { return @cut_off(:overdue, now) }
  if now < deadline.at { none } else { @cut_off(deadline.reason, now) }
}

// ## Room

// The most that a fill within the limit can have added since the valve's clock started.
fn Valve.most_flow(self, now: MonotonicTime) -> Rise {
  Int((i128(@limit) * (now - @ceiling.since).micros()).clamp(0, max_rise))
}

// The room under that rating that a reading is sure to show.
fn Cylinder.shown_room(self, reading: Pressure, rated: Pressure) -> Int {
  rise(reading, rated) - rise(0, @step)
}

// The same for the latest reading, less what that may have missed.
fn Cylinder.room_under(self, rated: Pressure) -> Int {
  @hidden.less_missed(@shown_room(@pressure, rated))
}
