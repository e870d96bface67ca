// What staff's marks and inspection records do to a cylinder on a whip.
part of cylinder

// ## Marks

pub fn Cylinder.mark_clean(edit self) { @is_clean = true }

pub fn Cylinder.withdraw_mark(edit self, now: MonotonicTime) -> Closed? {
  // Rich gas is shut off, and any other fill carries on.
  claim not @is_clean
  claim @allows_for_flow(old self, now)
  claim if old @valve is some(valve) and valve.bank.oxygen > 40 {
    @valve is none and result?.bank == valve.bank
  } else {
    @valve == old @valve and result is none
  }

  is_rich = @valve is some(valve) and valve.bank.is_rich()
  closed = if is_rich { @cut_off(:not_clean, now) } else { none }
  @is_clean = false
  closed
}

// ## Inspections

pub spec fn Cylinder.is_overdue(self, utc: Moment) -> Bool {
  @inspection is some(recorded) and utc >= recorded.due
}

fn Cylinder.is_due_by(self, utc: Moment) -> Bool {
  @inspection is some(recorded) and recorded.is_due_by(utc)
}

fn lower_rating(said_rated: Pressure, inspection: Inspection?) -> Pressure {
  if inspection is some(recorded) and recorded.rated < said_rated {
    recorded.rated
  } else {
    said_rated
  }
}

// Puts an inspection in force, and closes the valve if the inspection forbids the fill.
pub fn Cylinder.inspect(
  edit self,
  inspection: Inspection,
  is_clean: Bool,
  now: MonotonicTime,
  utc: Moment,
) -> Closed? {
  claim @inspection == inspection and @is_clean == is_clean
  claim @allows_for_flow(old self, now)

  // It gives the first reason that applies, and if none does, the fill carries on.
  claim result?.reason == match old @valve {
    none => none
    some(_) if @is_overdue(utc) => :overdue
    some(valve) if not is_clean and valve.bank.oxygen > 40 => :not_clean
    some(_) if @pressure >= @rated => :full
    some(valve)
      if (old self).sure_room(max(now, valve.ceiling.since)) <= rise_between(@rated, old @rated) =>
        :near_rated
    some(_) => none
  }

  claim if result is some(closed) {
    @valve is none and (old @valve)?.bank == closed.bank
  } else {
    @valve == old @valve
  }

  rated = lower_rating(@said_rated, inspection)
  reason = if inspection.is_due_by(utc) { :overdue } else { @reason_to_stop(rated, is_clean, now) }
  closed = if reason is some(broken) { @cut_off(broken, now) } else { none }
  @inspection = inspection
  @rated = rated
  @is_clean = is_clean
  closed
}

// Why the fill couldn't go on with that rating and mark.
fn Cylinder.reason_to_stop(
  self,
  rated: Pressure,
  is_clean: Bool,
  now: MonotonicTime,
) -> CloseReason? {
  valve = try @valve
  if valve.bank.is_rich() and not is_clean { return :not_clean }
  if @pressure >= rated { return :full }
  if valve.most_flow(now) >= @room_under(rated) { :near_rated } else { none }
}

pub fn Cylinder.forget(edit self, required: Requirement?, now: MonotonicTime) -> Closed? {
  // Gas that needs a record is shut off, and any other fill carries on.
  claim @inspection is none
  claim @allows_for_flow(old self, now)
  claim if old @valve is some(valve) and needs_record(valve.bank, required) {
    @valve is none and result == Closed { bank: valve.bank, reason: :no_record }
  } else {
    @valve == old @valve and result is none
  }

  is_forbidden = @valve is some(valve) and needs_record(valve.bank, required)
  closed = if is_forbidden { @cut_off(:no_record, now) } else { none }
  @inspection = none
  @rated = @said_rated
  closed
}
