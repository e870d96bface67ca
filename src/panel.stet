// The state of the whole panel, and the decisions about it. Nothing here waits or reads the clock.
must only panic explicitly

import ./cylinder { Arrival, Closed, Cylinder }
import ./departures { Departures }
import ./fill_rate { Ceiling }
import ./inspection { Inspection, Record, Requirement, needs_record }
import ./refusal { Refusal }
import ./rise { rise_between }
import ./sessions { Client, SessionId }
import ./units { Bank, FillLimit, GaugeStep, Pressure, Serial }
import ./valves { CloseReason }

const max_cylinders = 1_000  // Far more whips than any shop has.

pub data Setup {
  banks: List<Bank>,
  max_silence: Duration,  // How long an open valve may go without a reading.
  require_record: Requirement? = none,
  gauge_step: GaugeStep = 0,
}

pub type Panel {
  setup: Setup,
  pub readonly limit: FillLimit,
  pub readonly cylinders: Map<Serial, Cylinder> = Map(),
  // Staff have withdrawn these cylinders' clean marks.
  pub readonly withdrawn: Set<Serial>,
  pub readonly inspections: Map<Serial, Inspection>,
  departures: Departures = Departures(),
}
  // A cylinder whose mark was withdrawn isn't clean, whatever its station says.
  claim every serial, cylinder in @cylinders { not (@withdrawn.has(serial) and cylinder.is_clean) }

  // A cylinder on a whip goes by its record as it is now.
  claim every serial, cylinder in @cylinders { cylinder.inspection == @inspections.get(serial) }

  // Whatever its station said, no gas flows into a cylinder that has read its recorded rating.
  claim every serial, cylinder in @cylinders {
    if @inspections.get(serial) is some(recorded) {
      cylinder.rated <= recorded.rated
        and (cylinder.valve is none or cylinder.pressure < recorded.rated)
    }
  }

  // Gas that needs a record never flows into a cylinder without one.
  claim every serial, cylinder in @cylinders {
    if cylinder.valve is some(valve) and needs_record(valve.bank, @setup.require_record) {
      @inspections.has(serial)
    }
  }

  // One step goes for the whole panel.
  claim every _, cylinder in @cylinders { cylinder.step == @setup.gauge_step }

  // Each open valve's deadline allows for the limit that is in force.
  claim every _, cylinder in @cylinders {
    if cylinder.valve is some(valve) { valve.limit >= @limit }
  }

  // Only staff can give a withdrawn mark back.
  claim every method except [mark_clean, inspect] {
    every serial in old @withdrawn { @withdrawn.has(serial) }
  }

  // Only registering a cylinder or marking it can make it clean.
  claim every method except [register, mark_clean, inspect] {
    every serial: Serial {
      if @is_clean(serial) { (old self).is_clean(serial) }
    }
  }

  // A cylinder that has no ceiling on its whip didn't leave one behind.
  claim every serial, cylinder in @cylinders {
    if cylinder.pace is none { @departures.get(serial) is none }
  }

  // A ceiling outlasts the valve's closing, the cylinder's leaving and its station's.
  claim every method except [register] {
    every serial: Serial {
      if @bank_onto(serial) is none { @ceiling_of(serial) == (old self).ceiling_of(serial) }
    }
  }

  // What's kept of a cylinder doesn't change while it's away, unless a newcomer has it forgotten.
  claim every method except [register] {
    every serial: Serial {
      (old @cylinders).has(serial) or @departures.get(serial) == (old @departures).get(serial)
    }
  }

  // Nothing but a reading makes a cylinder's last one any fresher.
  claim every method except [register, report] {
    every serial, cylinder in @cylinders {
      (old @cylinders).get(serial)?.read_at == cylinder.read_at
    }
  }

  // Only INSPECT and FORGET change a record's rating, due time or inspector.
  claim every method except [inspect, forget] { identical(@inspections, old @inspections) }

  // Only staff change the limit, and nobody changes the setup.
  claim every method except [set_limit] { @limit == old @limit }
  claim every method { identical(@setup, old @setup) }

spec fn Panel.is_clean(self, serial: Serial) -> Bool {
  @cylinders.get(serial) is some(cylinder) and cylinder.is_clean
}

spec fn Panel.is_overdue(self, serial: Serial, utc: Moment) -> Bool {
  @inspections.get(serial) is some(recorded) and utc >= recorded.due
}

pub spec fn Panel.fills_nothing_overdue(self, utc: Moment) -> Bool {
  every serial: Serial {
    not (@is_overdue(serial, utc) and @bank_onto(serial) is not none)
  }
}

// That cylinder's valve is closed, unless its inspection leaves time and room for the fill.
pub spec fn Panel.obeys(
  self,
  serial: Serial,
  inspection: Inspection,
  now: MonotonicTime,
  utc: Moment,
) -> Bool {
  if @cylinders.get(serial) is some(cylinder) and cylinder.valve is some(valve) {
    utc < inspection.due
      and cylinder.rated <= inspection.rated
      and cylinder.sure_room(max(now, valve.ceiling.since)) > 0
  }
}

spec fn Panel.ceiling_of(self, serial: Serial) -> Ceiling? {
  if @cylinders.get(serial) is some(cylinder) {
    cylinder.ceiling()
  } else {
    @departures.get(serial)?.pace.ceiling
  }
}

// If that cylinder has had a valve open, its pace and the gas since its latest reading are kept.
spec fn Panel.remembers(self, serial: Serial, was: Cylinder, now: MonotonicTime) -> Bool {
  was.pace is none
    or (@departures.get(serial) is some(kept)
      and kept.pace == was.pace
      and kept.register_may_miss == was.most_since_reading(now))
}

spec fn Panel.is_on_whip_of(self, station: SessionId, serial: Serial) -> Bool {
  @cylinders.get(serial)?.station.id == station
}

spec fn Panel.differs_only_in(self, before: Panel, serial: Serial) -> Bool {
  every other: Serial {
    other == serial or identical(@cylinders.get(other), before.cylinders.get(other))
  }
}

// A valve that the panel has decided to close.
pub data Closing { station: SessionId, serial: Serial, bank: Bank, reason: CloseReason }

// The claims count valves. This is 1 if that bank is open onto that cylinder, and otherwise 0.
pub spec fn Panel.count_open(self, serial: Serial, bank: Bank) -> Int {
  if @bank_onto(serial) == bank { 1 } else { 0 }
}

// The list has each valve that has closed since `before`, just once, and no valve has opened.
pub spec fn Panel.has_closed_just(self, before: Panel, closings: [Closing]) -> Bool {
  every serial: Serial, bank: Bank {
    before.count_open(serial, bank) - @count_open(serial, bank)
      == closings.count(closing => closing.serial == serial and closing.bank == bank)
  }
}

spec fn listed(closing: Closing?) -> [Closing] {
  if closing is some(one) { [one] } else { [] }
}

fn Closing.of(station: SessionId, serial: Serial, closed: Closed?) -> Closing? {
  Closed { bank, reason } = try closed
  Closing { station, serial, bank, reason }
}

pub fn Panel.new(
  setup: Setup,
  limit: FillLimit,
  withdrawn: Set<Serial>,
  inspections: Map<Serial, Inspection>,
) -> Panel {
  claim result.cylinders.is_empty() and identical(result.setup, setup)
  claim result.limit == limit and identical(result.withdrawn, withdrawn)
  claim identical(result.inspections, inspections)

  Panel { setup, limit, withdrawn, inspections }
}

// ## Stations

// Returns whether the cylinder counts as clean. A station can't overrule staff who withdrew its
// mark.
pub fn Panel.register(
  edit self,
  station: Client,
  serial: Serial,
  rated: Pressure,
  is_said_clean: Bool,
  pressure: Pressure,
  now: MonotonicTime,
) -> Bool {
  claim succeeds == (not (old @cylinders).has(serial) and (old @cylinders).size < 1_000)
  claim if fails { identical(self, old self) }
  claim @differs_only_in(old self, serial)

  // The cylinder is as its station describes it. It's clean only if the station says so.
  claim if succeeds {
    @cylinders.get(serial) is some(cylinder)
      and cylinder.is_clean == (is_said_clean and not @withdrawn.has(serial))
      and result == cylinder.is_clean
      and (cylinder.station, cylinder.said_rated, cylinder.pressure) == (station, rated, pressure)
      and cylinder.read_at == now
      and cylinder.valve is none
  }

  // It brings its ceiling and any wait with it, whichever whip it was on.
  claim @ceiling_of(serial) == (old self).ceiling_of(serial)
  claim if succeeds and @cylinders.get(serial) is some(cylinder) {
    cylinder.waits_if_ahead((old @departures).get(serial)?.pace.is_waiting else false, @limit, now)
  }

  claim every other: Serial {
    @departures.get(other) is none or @departures.get(other) == (old @departures).get(other)
  }

  // After a lost connection, its pressure is taken to miss all the gas that wasn't reported. So it
  // is after an UNREGISTER, if that station has connected again since.
  claim if succeeds {
    @cylinders.get(serial)?.hidden.reading is some(:usable(may_miss))
      and may_miss == match (old @departures).get(serial) {
        none => 0
        some(kept)
          if kept.unregistered_by is some(last)
            and (last.id == station.id or last.name != station.name) => 0
        some(kept) => kept.register_may_miss
      }
  }

  // That gas still isn't accounted for, so the next REGISTER may miss it too, however many
  // connections are lost in a row.
  claim if succeeds {
    @cylinders.get(serial)?.hidden is some(hidden)
      and hidden.reading == :usable(hidden.register_may_miss)
  }

  if @cylinders.has(serial) { fail Refusal.already_registered }
  if @cylinders.size >= max_cylinders { fail Refusal.panel_full }

  is_clean = is_said_clean and not @withdrawn.has(serial)
  arrival = Arrival {
    station,
    said_rated: rated,
    pressure,
    is_clean,
    inspection: @inspections.get(serial),
    departure: @departures.get(serial),
  }

  @cylinders[serial] = Cylinder(arrival, @setup.gauge_step, @limit, now)

  // Every cylinder that leaves has come this way, so this bounds the departures.
  @departures.forget_oldest()
  is_clean
}

pub fn Panel.unregister(
  edit self,
  station: SessionId,
  serial: Serial,
  now: MonotonicTime,
) -> Closing? {
  claim succeeds == (old self).is_on_whip_of(station, serial)
  claim @has_closed_just(old self, if succeeds { listed(result) } else { [] })
  claim if succeeds { not @cylinders.has(serial) }
  claim if succeeds and (old @cylinders).get(serial) is some(was) {
    @remembers(serial, was, now)
      and (was.pace is none or @departures.get(serial)?.unregistered_by == was.station)
  }

  closed = own_cylinder(edit @cylinders, station, serial).close(:unregistered, now)
  if @cylinders.swap_remove(serial) is some(gone)
      and gone.departure(gone.station, now) is some(kept) {
    @departures.keep(serial, kept)
  }

  Closing.of(station, serial, closed)
}

pub fn Panel.remove_station(edit self, station: SessionId, now: MonotonicTime) -> List<Closing> {
  claim every _, cylinder in @cylinders { cylinder.station.id != station }
  claim every serial: Serial {
    was = (old @cylinders).get(serial)
    @cylinders.get(serial) == if was?.station.id == station { none } else { was }
  }

  claim @has_closed_just(old self, result)
  claim every serial, was in old @cylinders {
    if was.station.id == station {
      @remembers(serial, was, now) and @departures.get(serial)?.unregistered_by is none
    }
  }

  closings = @cylinders.filter_map((serial, cylinder) => {
    if cylinder.station.id != station { return none }
    Closing { station, serial, bank: try cylinder.valve?.bank, reason: :disconnected }
  })

  // The count is far quicker to prove here, before the map changes.
  prove every serial: Serial, bank: Bank {
    closings.count(closing => closing.serial == serial and closing.bank == bank)
      == if @cylinders.get(serial)?.station.id == station { @count_open(serial, bank) } else { 0 }
  }

  keep_departures(edit @departures, @cylinders, station, now)
  @cylinders.retain((_, cylinder) => cylinder.station.id != station)
  closings
}

fn keep_departures(
  edit departures: Departures,
  cylinders: Map<Serial, Cylinder>,
  station: SessionId,
  now: MonotonicTime,
) {
  claim every serial: Serial {
    departures.get(serial)
      == if cylinders.get(serial) is some(its) and its.station.id == station {
        its.departure(none, now) else (old departures).get(serial)
      } else {
        (old departures).get(serial)
      }
  }

  for serial, cylinder in cylinders {
    if cylinder.station.id == station and cylinder.departure(none, now) is some(kept) {
      departures.keep(serial, kept)
    }
  }
}

// Returns the bank that is now open.
pub fn Panel.open(
  edit self,
  station: SessionId,
  serial: Serial,
  bank_name: Str,
  now: MonotonicTime,
  utc: Moment,
) -> Bank {
  // A station gets any bank that is safe for its own cylinder, and nothing for another's.
  claim succeeds
    == ((old self).is_on_whip_of(station, serial)
      and (old @cylinders).get(serial) is some(was)
      and @setup.banks.first_where(each => each.name == bank_name) is some(named)
      and was.valve is none
      and (@inspections.has(serial) or not needs_record(named, @setup.require_record))
      and not @is_overdue(serial, utc)
      and (was.is_clean or named.oxygen <= 40)
      and was.sure_room(now) > 0
      and not was.needs_reading()
      and now - was.read_at < @setup.max_silence
      and was.needs_no_wait(@limit, now))
  claim if fails { identical(self, old self) }
  claim @differs_only_in(old self, serial)
  claim if succeeds {
    result.name == bank_name
      and @setup.banks.has(result)
      and (old self).bank_onto(serial) is none
      and @cylinders.get(serial)?.valve is some(valve)
      and (valve.bank, valve.ceiling.since, valve.limit) == (result, now, @limit)
  }

  bank = @setup.banks.first_where(each => each.name == bank_name) else fail Refusal.unknown_bank
  edit cylinder = own_cylinder(edit @cylinders, station, serial)
  cylinder.open(bank, @setup.require_record, @limit, @setup.max_silence, now, utc)
  bank
}

// A valve that's closed already isn't an error, since the server may have just closed it.
pub fn Panel.close(edit self, station: SessionId, serial: Serial, now: MonotonicTime) -> Closing? {
  claim succeeds == (old self).is_on_whip_of(station, serial)
  claim @has_closed_just(old self, if succeeds { listed(result) } else { [] })
  claim if succeeds { @bank_onto(serial) is none }

  Closing.of(station, serial, own_cylinder(edit @cylinders, station, serial).close(:asked, now))
}

pub fn Panel.report(
  edit self,
  station: SessionId,
  serial: Serial,
  pressure: Pressure,
  now: MonotonicTime,
) -> Closing? {
  claim succeeds == (old self).is_on_whip_of(station, serial)
  claim @has_closed_just(old self, if succeeds { listed(result) } else { [] })

  // A reading counts for its own cylinder, and does nothing for any other.
  claim @differs_only_in(old self, serial)
  claim if fails { identical(self, old self) }
  claim if succeeds { @cylinders.get(serial)?.pressure == pressure }
  claim if succeeds { @cylinders.get(serial)?.read_at == now }
  claim if succeeds and @cylinders.get(serial)?.valve is some(valve) { valve.ceiling.since == now }

  // The valve stays open exactly when the reading is more than a step under the rating, within the
  // panel's limit, and at most 10 bar under the one before.
  claim if succeeds {
    (@bank_onto(serial) is not none)
      == ((old @cylinders).get(serial) is some(was)
        and was.valve is some(valve)
        and pressure >= was.pressure - 10
        and pressure + @setup.gauge_step < was.rated
        and rise_between(0, pressure) <= valve.ceiling.level_at(@limit, now))
  }

  Closing.of(
    station,
    serial,
    own_cylinder(edit @cylinders, station, serial).report(pressure, @limit, now),
  )
}

pub fn Panel.report_gauge_fault(
  edit self,
  station: SessionId,
  serial: Serial,
  now: MonotonicTime,
) -> Closing? {
  claim succeeds == (old self).is_on_whip_of(station, serial)
  claim @has_closed_just(old self, if succeeds { listed(result) } else { [] })
  claim if succeeds { @bank_onto(serial) is none }

  Closing.of(
    station,
    serial,
    own_cylinder(edit @cylinders, station, serial).report_gauge_fault(now),
  )
}

// Returns the bank that is open onto a cylinder, if one is.
pub fn Panel.bank_onto(self, serial: Serial) -> Bank? { @cylinders.get(serial)?.valve?.bank }

// A station may only touch the cylinders that it registered.
fn own_cylinder(
  edit cylinders: Map<Serial, Cylinder>,
  station: SessionId,
  serial: Serial,
) -> edit Cylinder fails Refusal {
  edit cylinder = cylinders.get(serial) else fail Refusal.not_registered
  if cylinder.station.id != station { fail Refusal.not_registered }
  cylinder
}

// ## Staff

// A cylinder needn't be on a whip for any of these.
pub fn Panel.mark_clean(edit self, serial: Serial) {
  claim every other in old @withdrawn { @withdrawn.has(other) == (other != serial) }
  claim @is_clean(serial) == (old @cylinders).has(serial)
  claim @has_closed_just(old self, [])
  claim @differs_only_in(old self, serial)

  @withdrawn.swap_remove(serial)
  if edit @cylinders.get(serial) is some(cylinder) { cylinder.mark_clean() }
}

pub fn Panel.withdraw_mark(edit self, serial: Serial, now: MonotonicTime) -> Closing? {
  claim @withdrawn.has(serial)
  claim @has_closed_just(old self, listed(result))
  claim @differs_only_in(old self, serial)

  // No rich gas is flowing into the cylinder afterward, and if any was, the caller is told.
  claim if @bank_onto(serial) is some(bank) { bank.oxygen <= 40 }
  claim if (old self).bank_onto(serial) is some(bank) and bank.oxygen > 40 {
    result is some(closing) and closing.serial == serial and closing.bank == bank
  }

  // Any other fill carries on.
  claim if (old self).bank_onto(serial) is some(bank) and bank.oxygen <= 40 {
    @bank_onto(serial) == bank
  }

  @withdrawn.add(serial)
  edit cylinder = @cylinders.get(serial) else return none
  closed = cylinder.withdraw_mark(now)
  Closing.of(cylinder.station.id, serial, closed)
}

pub fn Panel.inspect(
  edit self,
  serial: Serial,
  inspection: Inspection,
  is_clean: Bool,
  now: MonotonicTime,
  utc: Moment,
) -> Closing? {
  // It replaces that cylinder's record and its mark, and no other's.
  claim every other: Serial {
    @inspections.get(other)
      == if other == serial { inspection } else { (old @inspections).get(other) }
  }

  claim every other: Serial {
    @withdrawn.has(other)
      == if other == serial { not is_clean } else { (old @withdrawn).has(other) }
  }

  claim @obeys(serial, inspection, now, utc)
  claim @is_clean(serial) == (is_clean and (old @cylinders).has(serial))
  claim @has_closed_just(old self, listed(result))
  claim @differs_only_in(old self, serial)

  @inspections[serial] = inspection
  if is_clean { @withdrawn.swap_remove(serial) } else { @withdrawn.add(serial) }
  edit cylinder = @cylinders.get(serial) else return none
  closed = cylinder.inspect(inspection, is_clean, now, utc)
  Closing.of(cylinder.station.id, serial, closed)
}

pub fn Panel.forget(edit self, serial: Serial, now: MonotonicTime) -> Closing? {
  claim every other: Serial {
    @inspections.get(other) == if other == serial { none } else { (old @inspections).get(other) }
  }

  claim @has_closed_just(old self, listed(result))
  claim @differs_only_in(old self, serial)

  @inspections.swap_remove(serial)
  edit cylinder = @cylinders.get(serial) else return none
  closed = cylinder.forget(@setup.require_record, now)
  Closing.of(cylinder.station.id, serial, closed)
}

pub fn Panel.record_of(self, serial: Serial) -> Record? {
  Record { serial, inspection: try @inspections.get(serial), is_clean: not @withdrawn.has(serial) }
}

// These are in no particular order.
pub fn Panel.records_due_by(self, utc: Moment) -> List<Record> {
  // Each record that is due is listed once, just as RECORD shows it, and nothing else is.
  claim every serial: Serial {
    result.count(record => record.serial == serial) == if @is_overdue(serial, utc) { 1 } else { 0 }
  }

  claim every record in result { @record_of(record.serial) == record }

  @inspections.filter_map((serial, inspection) => {
    if not inspection.is_due_by(utc) { return none }
    Record { serial, inspection, is_clean: not @withdrawn.has(serial) }
  })
}

pub fn Panel.set_limit(edit self, limit: FillLimit, now: MonotonicTime) {
  claim @limit == limit
  claim @has_closed_just(old self, [])

  @limit = limit
  for _, edit cylinder in @cylinders { cylinder.allow_for_limit(limit, now) }
}

// ## Time

// Returns the next time at which `expire` will have a valve to close for want of a reading.
pub fn Panel.next_deadline(self) -> MonotonicTime? {
  // No valve's deadline is sooner, and one's is then.
  claim every _, each in @cylinders {
    if each.deadline(@setup.max_silence) is some(deadline) {
      result is some(next) and next <= deadline.at
    }
  }

  claim if result is some(next) {
    any _, each in @cylinders { each.deadline(@setup.max_silence)?.at == next }
  }

  @cylinders.filter_map((_, cylinder) => cylinder.deadline(@setup.max_silence)?.at).min()
}

// Returns the next time at which a cylinder that is filling falls due for inspection.
pub fn Panel.next_due(self) -> Moment? {
  // None falls due sooner, and one does then.
  claim every serial, each in @cylinders {
    if each.valve is not none and @inspections.get(serial) is some(recorded) {
      result is some(next) and next <= recorded.due
    }
  }

  claim if result is some(next) {
    any _, each in @cylinders { each.valve is not none and each.inspection?.due == next }
  }

  @cylinders
    .filter_map((_, cylinder) => if cylinder.valve is none {
      none
    } else {
      cylinder.inspection?.due
    })
    .min()
}

// Every open valve has had a reading in time, and its cylinder can't have reached the rating, and
// isn't overdue for inspection.
pub spec fn Panel.has_nothing_to_expire(self, now: MonotonicTime, utc: Moment) -> Bool {
  every _, each in @cylinders {
    if each.valve is some(valve) {
      now - valve.ceiling.since < @setup.max_silence
        and each.sure_room(now) > 0
        and not each.is_overdue(utc)
    }
  }
}

pub fn Panel.expire(edit self, now: MonotonicTime, utc: Moment) -> List<Closing> {
  claim @has_nothing_to_expire(now, utc)
  claim @has_closed_just(old self, result)

  // It leaves the other cylinders alone.
  claim every serial, was in old @cylinders {
    (was.deadline(@setup.max_silence) is some(deadline) and deadline.at <= now)
      or (was.valve is not none and was.is_overdue(utc))
      or @cylinders.get(serial) == was
  }

  var closings = List<Closing>()
  for serial, edit cylinder in @cylinders {
    closed = cylinder.expire(@setup.max_silence, now, utc)
    if Closing.of(cylinder.station.id, serial, closed) is some(closing) { closings.push(closing) }
  }

  closings
}
