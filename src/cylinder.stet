// One cylinder on a whip, and the rules for its valve. Other modules can't write its fields.
//
// A gauge moves in steps, so two readings can't show the rate by themselves. Allowing a step for
// each would let a station that reads often enough fill at any rate. So the readings are held under
// a ceiling, which rises at the limit and is never more than a step above the last of them. A
// cylinder that has gone over it waits until the ceiling is above all that a step could hide.
//
// Fills are timed by `now`, which never jumps. Only due times go by `utc`, the server's clock.
must only panic explicitly

import ./hidden_gas { HiddenGas }
import ./inspection { Inspection, Requirement, needs_record }
import ./refusal { Refusal }
import ./rise { Rise, max_rise, micros_per_minute, rise, rise_at_limit, rise_between }
import ./sessions { Client }
import ./units { Bank, FillLimit, GaugeStep, Pressure }
import ./valves { CloseReason }

const max_fall: Pressure = 10  // From one reading to the next, while gas is flowing in.

// The most that a cylinder can really hold if it has kept within the limit, as a rise from empty.
pub type Ceiling = Int where 0 <= it <= max_ceiling

const max_ceiling = 1_005 * micros_per_minute  // The highest reading, and the largest step.

pub data Valve {
  bank: Bank,
  since: MonotonicTime,  // When it opened or had its latest reading, whichever is later.
  limit: FillLimit,      // The highest limit that has been in force since then.
  ceiling: Ceiling,      // As it was then. It may be up to a step above the base's.
}

// What a rise is measured from: the ceiling at the last reading that left a valve open, or at the
// last opening. With a step of 0, that's just the reading.
pub data Base { ceiling: Ceiling, since: MonotonicTime }

// What's kept of a cylinder that has had a valve open, while it's off its whip.
pub data Departure {
  base: Base,
  is_waiting: Bool,
  register_may_miss: Rise,
  unregistered_by: Client?,  // This is none if its station's connection ended.
}

// When an open valve has to close unless a reading comes first, and why.
pub data Deadline { at: MonotonicTime, reason: CloseReason }

// A valve that has just been closed.
pub data Closed { bank: Bank, reason: CloseReason }

pub type Cylinder {
  pub readonly station: Client,
  pub readonly said_rated: Pressure,  // The rating that its station gave.
  pub readonly inspection: Inspection?,
  pub readonly rated: Pressure,  // The rating that is in force.
  pub readonly is_clean: Bool,
  pub readonly pressure: Pressure,      // The latest gauge reading.
  pub readonly step: GaugeStep,         // How much a reading may have dropped.
  pub readonly read_at: MonotonicTime,  // When that reading arrived.
  pub readonly valve: Valve? = none,    // The one valve that is open onto it, if any is.
  pub readonly base: Base?,             // It has none until a valve has been open onto it.
  pub readonly is_waiting: Bool,        // It has risen too fast, and no valve has opened since.
  pub readonly hidden: HiddenGas,
}
  // Gas richer than 40% never flows into a cylinder that isn't clean.
  claim if @valve is some(open) { @is_clean or open.bank.oxygen <= 40 }

  // The lower of the record's rating and the station's is in force.
  claim @rated == min(@said_rated, @inspection?.rated else @said_rated)

  // No gas flows into a cylinder that has read its recorded rating, whatever its station said, or
  // whose gauge's step could hide that.
  claim if @valve is not none and @inspection is some(recorded) {
    @pressure + @step < recorded.rated
  }

  // The same goes for the rating that is in force.
  claim if @valve is not none {
    @pressure + @step < @rated
      and @hidden.reading is :usable(may_miss)
      and may_miss <= rise_between(0, @rated) - @most_behind(@pressure)
  }

  // The base follows the readings while a valve is open, and never moves while it's closed.
  claim if @valve is some(open) {
    @base is some(base)
      and base.since == open.since
      and rise_between(0, @pressure) <= open.ceiling <= @most_behind(@pressure)
      and base.ceiling <= open.ceiling <= base.ceiling + rise_between(0, @step)
  }

  claim every method {
    if @valve is none { @base == old @base }
  }

  // A wait begins only at a reading or a new limit, and nothing but an opening ends it.
  claim not (@is_waiting and @valve is not none)
  claim every method except [open] { @is_waiting or not old @is_waiting }
  claim every method except [open, report, allow_for_limit, note_rise] {
    @is_waiting == old @is_waiting
  }

  // No gas goes on flowing by a gauge that has dropped more than 10 bar at once.
  claim every method {
    if @valve is not none { @pressure >= old @pressure - 10 }
  }

  // Its station, its step and its station's rating never change, and only staff change its record.
  claim every method {
    @said_rated == old @said_rated and @station == old @station and @step == old @step
  }

  claim every method except [inspect, forget] {
    @inspection == old @inspection and @rated == old @rated
  }

  // Only a new mark makes it clean.
  claim every method except [mark_clean, inspect] {
    if @is_clean { old @is_clean }
  }

  // However a valve closes, gas may have flowed since the latest reading.
  claim every method {
    if old @valve is not none and @valve is none { @needs_reading() }
  }

  // Only a reading changes the pressure, or brings it up to date.
  claim every method except [report] {
    @pressure == old @pressure
      and @read_at == old @read_at
      and (@needs_reading() or not (old self).needs_reading())
  }

  // Only an opening or a reading restarts a valve's clock, or moves its ceiling or the base.
  claim every method except [open, report] {
    if @valve is some(valve) {
      old @valve is some(was)
        and valve.since == was.since
        and valve.ceiling == was.ceiling
        and @base == old @base
    }
  }

  // Only a reading or the valve's closing changes what a reading may miss. A gauge's fault passes
  // that on to the next one.
  claim every method except [report] {
    @hidden.reading == old @hidden.reading
      or (old @valve is not none and @valve is none)
      or (old @hidden.reading is :usable(may_miss) and @hidden.reading == :out_of_date(may_miss))
  }

  // Only a reading accounts for gas that may have flowed.
  claim every method except [report] { @hidden.register_may_miss >= old @hidden.register_may_miss }

pub spec fn Cylinder.needs_reading(self) -> Bool { @hidden.reading is :out_of_date(_) }

// The most that a fill within the limit can have added since the latest reading was taken.
pub spec fn Cylinder.most_since_reading(self, now: MonotonicTime) -> Int {
  flow = if @valve is some(valve) { rise_at_limit(valve.limit, now - valve.since) } else { 0 }
  min(@hidden.register_may_miss + max(flow, 0), rise_between(0, 1_000))
}

// The room that the cylinder is sure to have left, if it fills within the limit.
pub spec fn Cylinder.sure_room(self, now: MonotonicTime) -> Int {
  :usable(may_miss) = @hidden.reading else return 0
  flow = if @valve is some(valve) { rise_at_limit(valve.limit, now - valve.since) } else { 0 }
  rise_between(0, @rated) - @most_behind(@pressure) - may_miss - flow
}

// The latest reading is no further above the base than the limit allows for the time since then.
pub spec fn Cylinder.is_within_limit(self, limit: FillLimit, now: MonotonicTime) -> Bool {
  if @base is some(base) {
    rise_between(0, @pressure) <= base.ceiling + rise_at_limit(limit, now - base.since)
  }
}

// The limit allows for the latest reading, and for a step more if the cylinder is waiting.
pub spec fn Cylinder.needs_no_wait(self, limit: FillLimit, now: MonotonicTime) -> Bool {
  @is_within_limit(limit, now)
    and (not @is_waiting or @could_reach(@most_behind(@pressure), limit, now))
}

// It's waiting if it was before, or if its valve is closed and its reading is ahead of the limit.
pub spec fn Cylinder.waits_if_ahead(
  self,
  was_waiting: Bool,
  limit: FillLimit,
  now: MonotonicTime,
) -> Bool {
  @is_waiting == (was_waiting or (@valve is none and not @is_within_limit(limit, now)))
}

// The most that the real pressure can be when the gauge shows that reading.
pub spec fn Cylinder.most_behind(self, reading: Pressure) -> Int {
  rise_between(0, reading) + rise_between(0, @step)
}

// The gauge could show that reading at that real pressure, which is a rise from empty.
spec fn Cylinder.may_show(self, reading: Pressure, real: Int) -> Bool {
  rise_between(0, reading) <= real <= @most_behind(reading)
}

// A fill within the limit could have got there from a real pressure that was under the base's
// ceiling. Any pressure could be a cylinder's first.
spec fn Cylinder.could_reach(self, real: Int, limit: FillLimit, now: MonotonicTime) -> Bool {
  if @base is some(base) {
    real <= base.ceiling + rise_at_limit(limit, now - base.since)
  }
}

// The base has just moved. Its ceiling has risen at the limit, to at most a step above the reading.
spec fn Cylinder.has_followed(
  self,
  before: Cylinder,
  limit: FillLimit,
  now: MonotonicTime,
) -> Bool {
  highest = @most_behind(@pressure)
  @base is some(base)
    and base.since == now
    and base.ceiling == match before.base {
      some(was) => (was.ceiling + rise_at_limit(limit, now - was.since)).clamp(0, highest)
      none => highest
    }
}

pub spec fn Cylinder.is_overdue(self, utc: Moment) -> Bool {
  @inspection is some(recorded) and utc >= recorded.due
}

// If the valve has closed since `before`, the next reading may miss all that flowed since the last.
spec fn Cylinder.allows_for_flow(self, before: Cylinder, now: MonotonicTime) -> Bool {
  if before.valve is some(was) and @valve is none {
    @hidden.reading is :out_of_date(next_may_miss)
      and next_may_miss
        == rise_at_limit(was.limit, now - was.since).clamp(0, rise_between(0, 1_000))
      and @hidden.register_may_miss == before.most_since_reading(now)
  }
}

pub fn Cylinder.new(
  station: Client,
  said_rated: Pressure,
  inspection: Inspection?,
  is_clean: Bool,
  pressure: Pressure,
  step: GaugeStep,
  departure: Departure?,
  limit: FillLimit,
  now: MonotonicTime,
) -> Cylinder {
  var cylinder = Cylinder {
    station,
    said_rated,
    inspection,
    rated: lower_rating(said_rated, inspection),
    is_clean,
    pressure,
    step,
    read_at: now,
    base: departure?.base,
    is_waiting: departure?.is_waiting else false,
    hidden: HiddenGas(departure?.may_be_missed_by(station) else 0),
  }

  cylinder.note_rise(limit, now)
  cylinder
}

// How much gas the pressure in that station's REGISTER may miss. After an UNREGISTER, the same
// connection has had the reply, and another station has the cylinder on a whip of its own.
fn Departure.may_be_missed_by(self, station: Client) -> Rise {
  last = @unregistered_by else return @register_may_miss
  if last.id == station.id or last.name != station.name { 0 } else { @register_may_miss }
}

pub fn Cylinder.departure(self, unregistered_by: Client?, now: MonotonicTime) -> Departure? {
  claim result?.base == @base
  claim if result is some(kept) {
    kept.is_waiting == @is_waiting
      and kept.register_may_miss == @most_since_reading(now)
      and kept.unregistered_by == unregistered_by
  }

  Departure {
    base: try @base,
    is_waiting: @is_waiting,
    register_may_miss: @hidden.register_may_miss_after(@valve?.most_flow(now) else 0),
    unregistered_by,
  }
}

fn lower_rating(said_rated: Pressure, inspection: Inspection?) -> Pressure {
  if inspection is some(recorded) and recorded.rated < said_rated {
    recorded.rated
  } else {
    said_rated
  }
}

pub fn Cylinder.open(
  edit self,
  bank: Bank,
  required: Requirement?,
  limit: FillLimit,
  max_silence: Duration,
  now: MonotonicTime,
  utc: Moment,
) {
  // A valve opens whenever that's safe, and never while another is open onto the cylinder.
  spec is_fresh = not (old self).needs_reading() and now - old @read_at < max_silence
  spec has_room = is_fresh and (old self).sure_room(now) > 0
  spec is_fit = not (old self).is_overdue(utc) and (old @is_clean or bank.oxygen <= 40)
  spec is_known = old @inspection is not none or not needs_record(bank, required)
  spec is_ready = old @valve is none and is_known and is_fit and has_room
  claim succeeds == (is_ready and (old self).needs_no_wait(limit, now))

  // A missing record or an overdue one is refused next, after an open valve.
  claim (fails Refusal.no_record) == (old @valve is none and not is_known)
  claim (fails Refusal.overdue) == (old @valve is none and (old self).is_overdue(utc))

  // It's told to wait only if it has risen too fast, and there's no other reason to refuse.
  claim (fails Refusal.too_fast) == (is_ready and not (old self).needs_no_wait(limit, now))
  claim if succeeds {
    @valve is some(valve) and (valve.bank, valve.since, valve.limit) == (bank, now, limit)
  }

  claim if fails { identical(self, old self) }

  // An opening doesn't renew the base's step, nor the valve's unless the reading needed time.
  claim if succeeds { @has_followed(old self, limit, now) }
  claim if succeeds {
    @valve?.ceiling
      == if old @base is some(was) and rise_between(0, @pressure) > was.ceiling {
        @most_behind(@pressure)
      } else {
        @base?.ceiling
      }
  }

  // Whatever the real pressure is behind the reading, if it has kept within the limit then the
  // cylinder isn't held back, and it's still under the ceiling for the next time.
  claim every real: Int {
    if @may_show(@pressure, real) and (old self).could_reach(real, limit, now) {
      (old @is_waiting or not (fails Refusal.too_fast))
        and if succeeds { @could_reach(real, limit, now) }
    }
  }

  // After a wait it's under the ceiling too, however fast it rose, so that rise is over and done.
  claim every real: Int {
    if succeeds and old @is_waiting and @may_show(@pressure, real) {
      @could_reach(real, limit, now) and not @is_waiting
    }
  }

  if @valve is not none { fail Refusal.already_open }
  if @inspection is none and needs_record(bank, required) { fail Refusal.no_record }
  if @is_due_by(utc) { fail Refusal.overdue }
  if bank.is_rich() and not @is_clean { fail Refusal.not_clean }
  if @shown_room(@pressure, @rated) <= 0 { fail Refusal.full }

  // Otherwise a station could fill a cylinder in bursts, and never report a reading.
  if @hidden.reading is :out_of_date(_) { fail Refusal.needs_reading }

  // It may have been warmed or swapped since.
  if now - @read_at >= max_silence { fail Refusal.needs_reading }

  // The reading may be from before the valve closed, and the cylinder full by now.
  if @room_under(@rated) == 0 { fail Refusal.needs_reading }

  highest = @highest_real(@pressure)
  if @is_over_ceiling(if @is_waiting { highest } else { rise(0, @pressure) }, limit, now) {
    fail Refusal.too_fast
  }

  // The ceiling may have only just reached the reading, which leaves no room for the gauge's next
  // step. So the valve gets a whole one. The base doesn't, or each pause would gain a step.
  needed_time = @base is some(base) and rise(0, @pressure) > base.ceiling
  next = next_base(@base, highest, limit, now)
  ceiling = if needed_time { highest } else { next.ceiling }
  @valve = Valve { bank, since: now, limit, ceiling }
  @base = next
  @is_waiting = false
}

fn Cylinder.is_over_ceiling(self, level: Int, limit: FillLimit, now: MonotonicTime) -> Bool {
  @base is some(base) and level > raised(base.ceiling, limit, now - base.since)
}

// Starts a wait if the valve is closed and the latest reading is ahead of the limit.
fn Cylinder.note_rise(edit self, limit: FillLimit, now: MonotonicTime) {
  if @valve is none and @is_over_ceiling(rise(0, @pressure), limit, now) { @is_waiting = true }
}

// Closes the valve in answer to its station.
pub fn Cylinder.close(edit self, reason: CloseReason, now: MonotonicTime) -> Closed? {
  claim @hidden.register_may_miss == (old self).most_since_reading(now)

  valve = try @valve.take()
  @hidden.note_close(valve.most_flow(now))
  Closed { bank: valve.bank, reason }
}

// Closes the valve unasked.
fn Cylinder.cut_off(edit self, reason: CloseReason, now: MonotonicTime) -> Closed? {
  valve = try @valve.take()
  @hidden.note_cut_off(valve.most_flow(now))
  Closed { bank: valve.bank, reason }
}

// The most that a fill within the limit can have added since the valve's clock started.
fn Valve.most_flow(self, now: MonotonicTime) -> Rise {
  Int((i128(@limit) * (now - @since).micros()).clamp(0, max_rise))
}

// Records a reading, and closes the valve if the reading breaks a rule.
pub fn Cylinder.report(
  edit self,
  pressure: Pressure,
  limit: FillLimit,
  now: MonotonicTime,
) -> Closed? {
  // A valve stays open exactly when the reading is more than a step under the rating, and rose
  // within the limit or fell by 10 bar at most.
  spec has_dropped = pressure < old @pressure - 10
  claim (@valve is not none)
    == (old @valve is some(valve)
      and not has_dropped
      and pressure + @step < @rated
      and rise_between(0, pressure) <= valve.ceiling + rise_at_limit(limit, now - valve.since))
  claim @pressure == pressure and @read_at == now
  claim if @valve is some(valve) { valve.since == now and valve.limit == limit }

  // It gives the first reason that applies.
  claim result?.reason == match old @valve {
    none => none
    some(_) if @valve is not none => none
    some(_) if has_dropped => :bad_reading
    some(_) if pressure >= @rated => :full
    some(was) if rise_between(0, pressure) > was.ceiling + rise_at_limit(limit, now - was.since) =>
      :too_fast
    some(_) => :near_rated
  }

  // With a step of 0, the rate goes from one reading to the next.
  claim if @step == 0 and old @valve is some(was) and pressure < @rated and not has_dropped {
    (@valve is not none)
      == (rise_between(old @pressure, pressure) <= rise_at_limit(limit, now - was.since))
  }

  // A reading doesn't renew the step, so reading more often lets no more gas in.
  claim if old @valve is some(was) and @valve is some(valve) {
    valve.ceiling
        == min(was.ceiling + rise_at_limit(limit, now - was.since), @most_behind(pressure))
      and @has_followed(old self, limit, now)
  }

  // Whatever the real pressure is behind the reading, if it has kept within the limit then the fill
  // isn't stopped as too fast, and it's still under the ceiling for the next time.
  claim every real: Int {
    if @may_show(pressure, real) and (old self).could_reach(real, limit, now) {
      result?.reason != :too_fast
        and @is_waiting == old @is_waiting
        and if @valve is not none { @could_reach(real, limit, now) }
    }
  }

  // After a reading that was too fast, the cylinder has to wait.
  claim if result?.reason == :too_fast { @is_waiting and not @is_within_limit(limit, now) }
  claim @waits_if_ahead(old @is_waiting, limit, now)

  // The reading is up to date, unless it closed the valve, since gas flowed on after it was taken.
  claim @needs_reading() == (old @valve is not none and @valve is none)

  // A reading adds to the sure room only what it would show if it were as old as it can be.
  claim if old @valve is some(was) and @valve is not none {
    shown = rise_between(0, @rated) - @most_behind(pressure)
    if_earliest = shown - rise_at_limit(was.limit, now - was.since)
    @sure_room(now) == max((old self).sure_room(now), if_earliest).clamp(0, shown)
  }

  // The first reading after a valve closes may have been taken before, but the second wasn't.
  claim if old @valve is none {
    @hidden.reading == match old @hidden.reading {
      :out_of_date(next_may_miss) => :usable(next_may_miss)
      :usable(_) => :usable(0)
    }
  }

  // It accounts only for gas that flowed before it can have been taken, and for none if it closes
  // the valve.
  claim @hidden.register_may_miss == match old @valve {
    none => if old @hidden.reading is :out_of_date(next_may_miss) { next_may_miss } else { 0 }
    some(_) if @valve is none => (old self).most_since_reading(now)
    some(was) => rise_at_limit(was.limit, now - was.since).clamp(0, rise_between(0, 1_000))
  }

  reason = @broken_rule(pressure, limit, now)
  closed = if reason is some(broken) { @close(broken, now) } else { none }
  if @valve is some(valve) {
    highest = @highest_real(pressure)
    ceiling = capped(raised(valve.ceiling, limit, now - valve.since), highest)
    room = @shown_room(pressure, @rated)
    @hidden.note_open_reading(valve.most_flow(now), rise(@pressure, pressure), room)
    @valve = Valve { ..valve, since: now, limit, ceiling }
    @base = next_base(@base, highest, limit, now)
  } else if closed is none {
    @hidden.note_closed_reading()
  }

  @pressure = pressure
  @read_at = now
  @note_rise(limit, now)
  closed
}

// Records that a reading couldn't be understood.
pub fn Cylinder.report_gauge_fault(edit self, now: MonotonicTime) -> Closed? {
  claim @valve is none and @needs_reading()
  claim @hidden.register_may_miss == (old self).most_since_reading(now)

  closed = @close(:bad_reading, now)
  @hidden.note_gauge_fault()
  closed
}

pub fn Cylinder.mark_clean(edit self) { @is_clean = true }

pub fn Cylinder.withdraw_mark(edit self, now: MonotonicTime) -> Closed? {
  // Rich gas is shut off, and any other fill carries on.
  claim not @is_clean
  claim @allows_for_flow(old self, now)
  claim if old @valve is some(valve) and valve.bank.oxygen > 40 {
    @valve is none and result?.bank == valve.bank
  } else {
    @valve == old @valve and result is none
  }

  is_rich = @valve is some(valve) and valve.bank.is_rich()
  closed = if is_rich { @cut_off(:not_clean, now) } else { none }
  @is_clean = false
  closed
}

// Puts an inspection in force, and closes the valve if the inspection forbids the fill.
pub fn Cylinder.inspect(
  edit self,
  inspection: Inspection,
  is_clean: Bool,
  now: MonotonicTime,
  utc: Moment,
) -> Closed? {
  claim @inspection == inspection and @is_clean == is_clean
  claim @allows_for_flow(old self, now)

  // It gives the first reason that applies, and if none does, the fill carries on.
  claim result?.reason == match old @valve {
    none => none
    some(_) if @is_overdue(utc) => :overdue
    some(valve) if not is_clean and valve.bank.oxygen > 40 => :not_clean
    some(_) if @pressure >= @rated => :full
    some(valve)
      if (old self).sure_room(max(now, valve.since)) <= rise_between(@rated, old @rated) =>
        :near_rated
    some(_) => none
  }

  claim if result is some(closed) {
    @valve is none and (old @valve)?.bank == closed.bank
  } else {
    @valve == old @valve
  }

  rated = lower_rating(@said_rated, inspection)
  reason = if inspection.is_due_by(utc) { :overdue } else { @reason_to_stop(rated, is_clean, now) }
  closed = if reason is some(broken) { @cut_off(broken, now) } else { none }
  @inspection = inspection
  @rated = rated
  @is_clean = is_clean
  closed
}

// Why the fill couldn't go on with that rating and mark.
fn Cylinder.reason_to_stop(
  self,
  rated: Pressure,
  is_clean: Bool,
  now: MonotonicTime,
) -> CloseReason? {
  valve = try @valve
  if valve.bank.is_rich() and not is_clean { return :not_clean }
  if @pressure >= rated { return :full }
  if valve.most_flow(now) >= @room_under(rated) { :near_rated } else { none }
}

pub fn Cylinder.forget(edit self, required: Requirement?, now: MonotonicTime) -> Closed? {
  // Gas that needs a record is shut off, and any other fill carries on.
  claim @inspection is none
  claim @allows_for_flow(old self, now)
  claim if old @valve is some(valve) and needs_record(valve.bank, required) {
    @valve is none and result == Closed { bank: valve.bank, reason: :no_record }
  } else {
    @valve == old @valve and result is none
  }

  is_forbidden = @valve is some(valve) and needs_record(valve.bank, required)
  closed = if is_forbidden { @cut_off(:no_record, now) } else { none }
  @inspection = none
  @rated = @said_rated
  closed
}

// A lower limit doesn't put off the deadline, since the gas may still be flowing at the old one.
pub fn Cylinder.allow_for_limit(edit self, limit: FillLimit, now: MonotonicTime) {
  claim @waits_if_ahead(old @is_waiting, limit, now)
  claim @valve?.bank == (old @valve)?.bank
  claim if old @valve is some(was) {
    @valve is some(valve) and valve.since == was.since and valve.limit >= max(was.limit, limit)
  }

  if edit @valve is some(valve) { valve.limit = max(valve.limit, limit) }
  @note_rise(limit, now)
}

// Gas keeps flowing between readings, so one that shows the rated pressure would come too late.
pub fn Cylinder.deadline(self, max_silence: Duration) -> Deadline? {
  claim (result is none) == (@valve is none)

  // Until then, a cylinder that fills within the limit can't pass its rating.
  claim if result is some(deadline) { @sure_room(deadline.at) >= 0 }

  // It's no later than the time allowed for a reading, and as late as those two rules allow.
  claim if result is some(deadline) and @valve is some(valve) {
    silent_at = valve.since + max_silence
    deadline.at <= silent_at
      and (deadline.at == silent_at or @sure_room(deadline.at) < rise_at_limit(valve.limit, 1us))
  }

  valve = try @valve
  time_to_fill = @room_under(@rated) / valve.limit * 1us
  if time_to_fill < max_silence {
    Deadline { at: valve.since + time_to_fill, reason: :near_rated }
  } else {
    Deadline { at: valve.since + max_silence, reason: :silent }
  }
}

// Closes the valve if its deadline or its inspection's due time has come.
pub fn Cylinder.expire(
  edit self,
  max_silence: Duration,
  now: MonotonicTime,
  utc: Moment,
) -> Closed? {
  claim if @valve is some(valve) {
    now - valve.since < max_silence and @sure_room(now) > 0 and not @is_overdue(utc)
  }

  claim (result?.reason == :overdue) == (old @valve is not none and @is_overdue(utc))
  claim @allows_for_flow(old self, now)

  // No fill is cut short before one of those.
  claim if (old self).deadline(max_silence) is some(due) and now < due.at and not @is_overdue(utc) {
    self == old self
  }

  deadline = try @deadline(max_silence)
  if @is_due_by(utc) { return @cut_off(:overdue, now) }
  if now < deadline.at { none } else { @cut_off(deadline.reason, now) }
}

fn Cylinder.is_due_by(self, utc: Moment) -> Bool {
  @inspection is some(recorded) and recorded.is_due_by(utc)
}

fn Cylinder.broken_rule(
  self,
  pressure: Pressure,
  limit: FillLimit,
  now: MonotonicTime,
) -> CloseReason? {
  valve = try @valve
  if @pressure - pressure > max_fall { return :bad_reading }
  if pressure >= @rated { return :full }
  if rise(0, pressure) > raised(valve.ceiling, limit, now - valve.since) { return :too_fast }
  if @shown_room(pressure, @rated) <= 0 { :near_rated } else { none }
}

// The base once a valve has opened or stayed open on a reading.
fn next_base(base: Base?, highest: Ceiling, limit: FillLimit, now: MonotonicTime) -> Base {
  was = base else return Base { ceiling: highest, since: now }
  Base { ceiling: capped(raised(was.ceiling, limit, now - was.since), highest), since: now }
}

// The most that the cylinder can really hold when its gauge shows that reading.
fn Cylinder.highest_real(self, reading: Pressure) -> Ceiling { rise(0, reading) + rise(0, @step) }

// The room under that rating that a reading is sure to show.
fn Cylinder.shown_room(self, reading: Pressure, rated: Pressure) -> Int {
  rise(0, rated) - @highest_real(reading)
}

// The same for the latest reading, less what that may have missed.
fn Cylinder.room_under(self, rated: Pressure) -> Int {
  @hidden.less_missed(@shown_room(@pressure, rated))
}

// Each reading brings a ceiling down to a step above it, so a slow fill can't save up for a jump.
fn capped(ceiling: i128, highest: Ceiling) -> Ceiling { Int(ceiling.clamp(0, highest)) }

fn raised(ceiling: Ceiling, limit: FillLimit, time: Duration) -> i128 {
  i128(time.micros()) * limit + ceiling
}
