import ./sessions { SessionId }
import ./units { Bar }

const air = Bank { name: "air", oxygen: 21 }
const today = Moment.epoch()

fn at(time: Duration) -> MonotonicTime { MonotonicTime.distant_past() + time }

// A cylinder that's rated for 200 bar, and isn't clean. It was read at time 0.
fn cylinder_at(pressure: Pressure, step: GaugeStep = 0) -> Cylinder {
  station = Client { id: SessionId(1), role: :station, name: "left" }
  Cylinder(Arrival { station, said_rated: 200, pressure, is_clean: false }, step, 20, at(0s))
}

// The same, with air flowing into it since time 0.
fn filling_from(pressure: Pressure, step: GaugeStep = 0) -> Cylinder {
  var cylinder = cylinder_at(pressure, step)
  cylinder.open(air, none, 20, 10s, at(0s), today)
  cylinder
}

test "40% oxygen isn't rich, and 40.1% is" {
  var cylinder = cylinder_at(50)
  expect cylinder.open(
    Bank { name: "rich", oxygen: 40.1 },
    none,
    20,
    10s,
    at(0s),
    today,
  ) fails :not_clean
  cylinder.open(Bank { name: "lean", oxygen: 40 }, none, 20, 10s, at(0s), today)
}

test "a rise at exactly the limit is allowed, and one that is a microsecond faster isn't" {
  var cylinder = filling_from(50)
  expect cylinder.report(51, 20, at(3s)) is none
  expect cylinder.report(52, 20, at(6s - 1us))?.reason == :too_fast
}

test "with no time between two readings, only a rise is too fast" {
  var cylinder = filling_from(50)
  expect cylinder.report(50, 20, at(0s)) is none
  expect cylinder.report(49, 20, at(0s)) is none
  expect cylinder.report(49.01, 20, at(0s))?.reason == :too_fast
}

test "the time before a valve opened doesn't excuse a fast rise" {
  var cylinder = cylinder_at(50)
  expect cylinder.report(50, 20, at(0s)) is none
  cylinder.open(air, none, 20, 2h, at(1h), today)
  expect cylinder.report(55, 20, at(1h + 1s))?.reason == :too_fast
}

test "a reading that closes a valve isn't enough to open it again, and the next one is" {
  var cylinder = filling_from(50)
  expect cylinder.report(60, 20, at(1s))?.reason == :too_fast
  expect cylinder.open(air, none, 20, 10s, at(1s), today) fails :needs_reading
  expect cylinder.report(60, 20, at(30s)) is none
  cylinder.open(air, none, 20, 10s, at(30s), today)
}

test "the wait ends at the moment when the limit then in force allows for the rise" {
  var cylinder = filling_from(50)
  expect cylinder.report(51, 20, at(3s)) is none
  _ = cylinder.close(:asked, at(3s))
  expect cylinder.report(53, 20, at(4s)) is none
  expect cylinder.open(air, none, 20, 10s, at(9s - 1us), today) fails :too_fast
  expect cylinder.open(air, none, 19, 10s, at(9s), today) fails :too_fast
  cylinder.open(air, none, 20, 10s, at(9s), today)
}

test "a reading is too old to open on from the moment when the silence allowed is over" {
  var cylinder = cylinder_at(50)
  expect cylinder.open(air, none, 20, 10s, at(10s), today) fails :needs_reading
  expect cylinder.report(50, 20, at(10s)) is none
  cylinder.open(air, none, 20, 10s, at(20s - 1us), today)
}

test "a valve closes at the moment when it has had no reading for too long" {
  var cylinder = filling_from(50)
  expect cylinder.report(51, 20, at(9s)) is none
  expect cylinder.expire(10s, at(19s - 1us), today) is none
  expect cylinder.expire(10s, at(19s), today)?.reason == :silent
}

test "a valve closes at the moment when a fill at the limit would reach the rating" {
  var cylinder = filling_from(199)
  expect cylinder.expire(10s, at(3s - 1us), today) is none
  expect cylinder.expire(10s, at(3s), today)?.reason == :near_rated
}

test "a fill at the limit gets all the way to the rating, and a slower one stops short" {
  var fast = filling_from(198), slow = filling_from(198)
  expect fast.report(199, 20, at(3s)) is none
  expect fast.deadline(10s)?.at == at(6s)

  // The first may be a late reading of a fill at the limit, but the second can't be.
  expect slow.report(198.5, 20, at(3s)) is none
  expect slow.deadline(10s)?.at == at(6s)
  expect slow.report(198.6, 20, at(4.5s)) is none
  expect slow.deadline(10s)?.at == at(7.2s)
}

test "a higher limit brings the deadline forward, and a lower one doesn't put it off" {
  var cylinder = filling_from(199)
  cylinder.allow_for_limit(60, at(0s))
  expect cylinder.deadline(10s)?.at == at(1s)
  cylinder.allow_for_limit(1, at(0s))
  expect cylinder.deadline(10s)?.at == at(1s)
}

fn rated_for(rated: Pressure) -> Inspection {
  Inspection { rated, due: today + 1h, inspector: "ann" }
}

test "a lower rating stops a fill from the moment when one at the limit could have reached it" {
  var early = filling_from(100), late = filling_from(100), full = filling_from(100)
  expect early.inspect(rated_for(101), false, at(3s - 1us), today) is none
  expect early.deadline(10s) == Deadline { at: at(3s), reason: :near_rated }
  expect late.inspect(rated_for(101), false, at(3s), today)?.reason == :near_rated
  expect full.inspect(rated_for(100), false, at(3s), today)?.reason == :full
}

test "a lower rating allows for what the latest reading may have missed" {
  var cylinder = filling_from(100)
  expect cylinder.report(100, 20, at(3s)) is none
  expect cylinder.inspect(rated_for(101.01), false, at(3s), today) is none
  expect cylinder.inspect(rated_for(101), false, at(3s), today)?.reason == :near_rated
}

test "a reading that was on its way as a lower rating closed the valve doesn't open it again" {
  var cylinder = filling_from(100)
  expect cylinder.inspect(rated_for(101), false, at(4s), today)?.reason == :near_rated
  expect cylinder.report(100.1, 20, at(4s)) is none
  expect cylinder.open(air, none, 20, 10s, at(4s), today) fails :needs_reading
  expect cylinder.report(100.9, 20, at(5s)) is none
  cylinder.open(air, none, 20, 10s, at(5s), today)
}

test "a cylinder is overdue from the very moment when it's due" {
  var cylinder = cylinder_at(50)
  due = rated_for(200).due
  expect cylinder.inspect(rated_for(200), false, at(0s), due) is none
  expect cylinder.open(air, none, 20, 10s, at(0s), due) fails :overdue
  cylinder.open(air, none, 20, 10s, at(0s), due - 1us)
  expect cylinder.expire(10s, at(1s), due - 1us) is none
  expect cylinder.expire(10s, at(1s), due)?.reason == :overdue
}

test "a valve that is both overdue and past its deadline closes as overdue" {
  var cylinder = filling_from(199)
  expect cylinder.inspect(rated_for(200), false, at(0s), today) is none
  expect cylinder.expire(10s, at(10s), today + 1h)?.reason == :overdue
}

test "a rise of exactly the limit and a step is allowed, and one that is a microsecond faster isn't" {
  var on_time = filling_from(50, step: 1), early = filling_from(50, step: 1)
  expect on_time.report(51, 20, at(0s)) is none
  expect on_time.report(52, 20, at(3s)) is none
  expect early.report(52, 20, at(3s - 1us))?.reason == :too_fast
}

// At 24 bar a minute, it gains a sixth of a bar on the limit with each step.
test "a fill that is just over the limit is stopped once it's more than a step ahead" {
  var cylinder = filling_from(50, step: 1)
  for steps in 1..=6 {
    expect cylinder.report(Bar.units(5_000 + steps * 100), 20, at(2.5s * steps)) is none
  }

  expect cylinder.report(57, 20, at(17.5s))?.reason == :too_fast
}

test "a slow fill earns its step back, and never more than one" {
  var cylinder = filling_from(50, step: 1)
  expect cylinder.report(51, 20, at(0s)) is none
  expect cylinder.report(51, 20, at(9s)) is none
  expect cylinder.report(52, 20, at(9s)) is none
  expect cylinder.report(52.01, 20, at(9s))?.reason == :too_fast
}

// It may really have held 52.99 bar as the valve opened again.
test "a wait lasts until the limit allows for a step above the reading, and the fill gets just that" {
  var cylinder = filling_from(50, step: 1)
  expect cylinder.report(52, 20, at(0s))?.reason == :too_fast
  expect cylinder.report(52, 20, at(0s)) is none
  expect cylinder.open(air, none, 20, 10s, at(6s - 1us), today) fails :too_fast
  cylinder.open(air, none, 20, 10s, at(6s), today)
  expect cylinder.report(53, 20, at(6s)) is none
  expect cylinder.report(53.01, 20, at(6s))?.reason == :too_fast
  expect cylinder.report(53, 20, at(6s)) is none
  expect cylinder.open(air, none, 20, 10s, at(9s - 1us), today) fails :too_fast
  cylinder.open(air, none, 20, 10s, at(9s), today)
}

test "a fill on a reading that needed time gets one step, which counts toward the next wait" {
  var cylinder = filling_from(50, step: 1)
  _ = cylinder.close(:asked, at(0s))
  expect cylinder.report(52, 20, at(3s)) is none
  cylinder.open(air, none, 20, 10s, at(3s), today)
  expect cylinder.report(53, 20, at(3s)) is none
  expect cylinder.report(53.01, 20, at(3s))?.reason == :too_fast
  expect cylinder.report(53, 20, at(3s)) is none
  expect cylinder.open(air, none, 20, 10s, at(9s - 1us), today) fails :too_fast
  cylinder.open(air, none, 20, 10s, at(9s), today)
}

test "a valve closes at the moment when a fill from the top of its step would reach the rating" {
  var cylinder = filling_from(198, step: 1)
  expect cylinder.expire(10s, at(3s - 1us), today) is none
  expect cylinder.expire(10s, at(3s), today)?.reason == :near_rated
}

test "a reading within a step of the rating is near it, unless it's full or too fast" {
  (reading, reason) = each<(Pressure, CloseReason?)>(
    (194.99, none),
    (195, :near_rated),
    (196.01, :too_fast),
    (200, :full),
  )

  var cylinder = filling_from(190, step: 5)
  expect cylinder.report(reading, 20, at(3s))?.reason == reason
}

test "a lower rating allows for the gauge's step" {
  var cylinder = filling_from(100, step: 1)
  expect cylinder.inspect(rated_for(101.01), false, at(0s), today) is none
  expect cylinder.inspect(rated_for(101), false, at(0s), today)?.reason == :near_rated
}
