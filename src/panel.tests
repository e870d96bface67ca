import random
import ./units { Bar }

const left = Client { id: SessionId(1), role: :station, name: "left" }
const start = MonotonicTime.distant_past()
const today = Moment.epoch()

fn new_panel() -> Panel {
  Panel(Setup { banks: [Bank { name: "air", oxygen: 21 }], max_silence: 10s }, 20, Set(), Map())
}

test "a full panel takes another cylinder only once one comes off" {
  var panel = new_panel()
  for number in 0..1_000 { _ = panel.register(left, "{number}", 200, true, 50, start) }

  expect panel.register(left, "A", 200, true, 50, start) fails :panel_full
  _ = panel.unregister(left.id, "7", start)
  expect panel.register(left, "A", 200, true, 50, start)
}

test "a cylinder that its station calls unclean is unclean, whatever its pressures" (
  rated: Pressure,
  pressure: Pressure,
) {
  var panel = new_panel()
  expect not panel.register(left, "A", rated, false, pressure, start)
  panel.mark_clean("B")
  expect not panel.cylinders["A"].is_clean
}

test "the next deadline is the earliest, and every valve that has reached it closes together" {
  var panel = new_panel()
  fills: List<(Serial, Pressure)> = [("A", 50), ("B", 199), ("C", 198), ("D", 199)]
  for (serial, pressure) in fills {
    _ = panel.register(left, serial, 200, true, pressure, start)
    _ = panel.open(left.id, serial, "air", start, today)
  }

  expect panel.next_deadline() == start + 3s
  expect panel.expire(start + 3s, today).map(closing => closing.serial) == ["B", "D"]
  expect panel.next_deadline() == start + 6s
  expect panel.remove_station(left.id, start + 3s).map(closing => closing.serial) == ["A", "C"]
  expect panel.next_deadline() is none
}

// Registers a cylinder at 50 bar, and opens air onto it.
fn Panel.start_fill(edit self, serial: Serial) {
  _ = @register(left, serial, 200, true, 50, start)
  _ = @open(left.id, serial, "air", start, today)
}

test "the last 1,000 cylinders with a ceiling to leave still have it, however many left before" {
  var panel = new_panel()
  left_before = each(0, 1, 999, 1_000, 1_001, 2_500)
  hangs_up = each(false, true)

  // Those that are checked have left once already, so it's their latest leaving that counts.
  for count in [left_before, 1_000] {
    for number in 0..count {
      panel.start_fill("{number}")
      if not hangs_up { _ = panel.unregister(left.id, "{number}", start) }
      if panel.cylinders.size == 1_000 { _ = panel.remove_station(left.id, start) }
    }

    _ = panel.remove_station(left.id, start)
  }

  // Neither a cylinder with no ceiling nor one that keeps coming back takes another's place.
  for number in 0..2_000 {
    _ = panel.register(left, "NEW-{number}", 200, true, 50, start)
    panel.start_fill("999")
    _ = panel.remove_station(left.id, start)
  }

  for number in 0..1_000 {
    _ = panel.register(left, "{number}", 200, true, 80, start)
    expect panel.open(left.id, "{number}", "air", start, today) fails :too_fast
  }
}

test "an old ceiling is forgotten in the end, unless its cylinder is on a whip" {
  var panel = new_panel()
  for serial in ["GONE", "BACK"] { panel.start_fill(serial) }
  _ = panel.remove_station(left.id, start)
  _ = panel.register(left, "BACK", 200, true, 80, start)
  for number in 0..2_000 {
    panel.start_fill("{number}")
    _ = panel.unregister(left.id, "{number}", start)
  }

  expect panel.open(left.id, "BACK", "air", start, today) fails :too_fast
  expect panel.departures.get("GONE") is none
}

type Pause = Int where 0 <= it <= 12_000  // In milliseconds.
type Step = pause(Pause) | read_and_open | set_limit(FillLimit)

// The cylinder really fills, as fast as the limit allowed when its station last read the gauge.
// Its pressure is counted in 60,000ths of a bar, which a limit of 1 adds each millisecond.
test "however the readings are spaced, a fill at the limit stops by the rated pressure" (
  steps: List<Step>,
) {
  var panel = new_panel(), now = start, real = 195 * 60_000, speed = 0
  _ = panel.register(left, "A", 200, true, 195, start)
  steps_from_open: List<Step> = [:read_and_open] + steps
  for step in steps_from_open {
    match step {
      :pause(ms) => {
        end = now + ms * 1ms
        if panel.next_deadline() is some(deadline) {
          real += speed * (min(deadline, end) - now).ms()
        }

        now = end
      }
      :read_and_open => {
        gauge = Pressure.of(Bar.units(real.ceil_div(600))) else panic("it's at most 200 bar")
        _ = panel.report(left.id, "A", gauge, now)
        _ = panel.open(left.id, "A", "air", now, today) catch _ {}
        speed = panel.limit
      }
      :set_limit(limit) => panel.set_limit(limit, now)
    }

    _ = panel.expire(now, today)
    expect real <= 200 * 60_000
  }
}

type Move = wait | read_gauge | deliver | open | close | withdraw_mark | set_limit

// A cylinder that really fills at the limit, and whose readings take any time to reach the panel.
type Fill {
  panel: Panel,
  now: MonotonicTime = start,
  real: Int,  // In 60,000,000ths of a bar, which a limit of 1 adds each microsecond.
  speed: Int = 0,  // In bars per minute.
  on_its_way: Pressure? = none,  // A reading that the panel hasn't had yet.
  step: Int? = none,  // Its gauge's, in hundredths of a bar. With none, it never reads low.
}

const real_per_bar = 60_000_000

fn Fill.wait(edit self, time: Duration) {
  end = @now + time
  if @panel.next_deadline() is some(deadline) {
    stop = max(@now, min(deadline, end))
    @real += @speed * (stop - @now).micros()
    _ = @panel.expire(stop, today)
  }

  @now = end
}

fn Fill.gauge(self) -> Pressure {
  per_hundredth = real_per_bar / 100
  hundredths = match @step {
    some(step) => @real / (step * per_hundredth) * step
    none => @real.ceil_div(per_hundredth)
  }

  Pressure.of(Bar.units(hundredths)) else panic("it's under 1,000 bar")
}

fn Fill.deliver(edit self) {
  gauge = @on_its_way.take() else return
  _ = @panel.report(left.id, "A", gauge, @now)
  @speed = @panel.limit
}

// The station has the reply to each reading before it sends anything else.
fn Fill.make(edit self, move: Move, edit rng: random.Rng) {
  if move is :read_gauge | :open | :close { @deliver() }
  match move {
    :wait => @wait(rng.below(4_000_000) * 1us)
    :read_gauge => @on_its_way = @gauge()
    :deliver => @deliver()
    :open => {
      _ = @panel.open(left.id, "A", "oxygen", @now, today) catch _ { return }
      @speed = @panel.limit
    }
    :close => _ = @panel.close(left.id, "A", @now)
    :withdraw_mark => {
      _ = @panel.withdraw_mark("A", @now)
      @panel.mark_clean("A")
    }
    :set_limit => {
      @panel.set_limit(10 + rng.below(30), @now)
      @speed = max(@speed, @panel.limit)
    }
  }

  _ = @panel.expire(@now, today)
}

test "however late its readings arrive, a fill at the limit stops by the rated pressure" (
  seed: u64,
) {
  var rng = random.new(seed)
  for _ in 0..20 {
    setup = Setup { banks: [Bank { name: "oxygen", oxygen: 100 }], max_silence: 10s }
    var fill = Fill { panel: Panel(setup, 20, Set(), Map()), real: 196 * real_per_bar }
    _ = fill.panel.register(left, "A", 200, true, 196, start)
    for _ in 0..200 {
      fill.make(Move.all[rng.below(Move.all.size)], edit rng)
      expect fill.real <= 200 * real_per_bar
    }
  }
}

// The station says 300 bar. Staff change the record at any moment, and the fill is checked against
// whichever rating was recorded while the gas flowed.
test "however its record changes, a fill at the limit stops by the recorded rating" (seed: u64) {
  var rng = random.new(seed)
  for _ in 0..20 {
    setup = Setup { banks: [Bank { name: "oxygen", oxygen: 100 }], max_silence: 10s }
    var fill = Fill { panel: Panel(setup, 20, Set(), Map()), real: 196 * real_per_bar }, bars = 300
    _ = fill.panel.register(left, "A", 300, true, 196, start)
    for _ in 0..200 {
      if rng.below(5) == 0 {
        bars = min(fill.real / real_per_bar + rng.below(4), 300)
        rated = Pressure.of(Bar.units(bars * 100)) else panic("it's at most 300 bar")
        inspection = Inspection { rated, due: today + 1h, inspector: "ann" }
        _ = fill.panel.inspect("A", inspection, true, fill.now, today)
      }

      before = fill.real
      fill.make(Move.all[rng.below(Move.all.size)], edit rng)
      expect fill.real == before or fill.real <= bars * real_per_bar
    }
  }
}

// It starts anywhere within a bar of `bars`. Its gauge may be finer than the panel's coarsest.
fn stepped_fill(bars: Int, rated: Pressure, edit rng: random.Rng) -> Fill {
  coarsest = [1, 10, 100, 500][rng.below(4)]
  setup = Setup {
    banks: [Bank { name: "oxygen", oxygen: 100 }],
    max_silence: 10s,
    gauge_step: GaugeStep.units(coarsest),
  }

  var fill = Fill {
    panel: Panel(setup, 20, Set(), Map()),
    real: bars * real_per_bar + rng.below(real_per_bar),
    step: [coarsest, 1 + rng.below(coarsest)][rng.below(2)],
  }

  _ = fill.panel.register(left, "A", rated, true, fill.gauge(), start)
  fill
}

test "whatever its gauge's steps hide, a fill at the limit stops by the rated pressure" (
  seed: u64,
) {
  var rng = random.new(seed)
  for _ in 0..20 {
    var fill = stepped_fill(196, 207, edit rng)
    for _ in 0..400 {
      fill.make(Move.all[rng.below(Move.all.size)], edit rng)
      expect fill.real <= 207 * real_per_bar
    }
  }
}

test "however often a gauge is read, its steps never stop or hold back a fill within the limit" (
  seed: u64,
) {
  var rng = random.new(seed)
  for _ in 0..20 {
    var fill = stepped_fill(50, 1_000, edit rng)
    fill.carry_on_unhindered(edit rng)
  }
}

// Fills within the limit, with changes of bank and of whip, and expects never to be stopped.
fn Fill.carry_on_unhindered(edit self, edit rng: random.Rng) {
  longest_pause = [1_000, 200_000, 4_000_000][rng.below(3)]
  for _ in 0..200 {
    if @panel.bank_onto("A") is none { _ = @panel.open(left.id, "A", "oxygen", @now, today) }

    @speed = [20, 20, rng.below(20)][rng.below(3)]
    @wait(rng.below(longest_pause) * 1us)
    match rng.below(10) {
      0 => _ = @panel.close(left.id, "A", @now)
      1 => @register_again()
      else => {}
    }

    expect @panel.report(left.id, "A", @gauge(), @now) is none
  }
}

fn Fill.register_again(edit self) {
  _ = @panel.unregister(left.id, "A", @now)
  _ = @panel.register(left, "A", 1_000, true, @gauge(), @now)
}

test "however a wait begins and ends, a fill within the limit isn't stopped for the old rise" (
  seed: u64,
) {
  var rng = random.new(seed)
  for _ in 0..20 {
    var fill = stepped_fill(50, 1_000, edit rng)
    _ = fill.panel.open(left.id, "A", "oxygen", fill.now, today)

    // The rise is more than any step and a limit of 20 can explain.
    fill.wait(1s)
    fill.real += 11 * real_per_bar + rng.below(5 * real_per_bar)
    match rng.below(4) {
      0 => fill.register_again()
      1 => for _ in 0..2 { _ = fill.panel.report(left.id, "A", fill.gauge(), fill.now) }
      else => {
        fill.panel.set_limit([20, 1_000][rng.below(2)], fill.now)
        _ = fill.panel.close(left.id, "A", fill.now)
        _ = fill.panel.report(left.id, "A", fill.gauge(), fill.now)
        fill.panel.set_limit(20, fill.now)
      }
    }

    expect fill.panel.open(left.id, "A", "oxygen", fill.now, today) fails :too_fast

    cooling = [1, real_per_bar, 10 * real_per_bar][rng.below(3)]
    while fill.panel.bank_onto("A") is none {
      fill.wait(rng.below(4_000_000) * 1us)
      fill.real -= rng.below(cooling)
      if rng.below(4) == 0 {
        fill.register_again()
      } else {
        _ = fill.panel.report(left.id, "A", fill.gauge(), fill.now)
      }

      _ = fill.panel.open(left.id, "A", "oxygen", fill.now, today) catch :too_fast { continue }
    }

    fill.carry_on_unhindered(edit rng)
  }
}

test "whenever its gauge drops out, a fill stops by its rating and can carry on once it's back" (
  seed: u64,
) {
  var rng = random.new(seed)
  for _ in 0..20 {
    var fill = stepped_fill(150, 207, edit rng)
    _ = fill.panel.open(left.id, "A", "oxygen", fill.now, today)
    fill.speed = rng.below(21)
    for _ in 0..rng.below(20) {
      fill.wait(rng.below(4_000_000) * 1us)
      expect fill.panel.report(left.id, "A", fill.gauge(), fill.now) is none
    }

    false_reading = Pressure.units(rng.below(fill.gauge().units - 1_000))
    for _ in 0..=rng.below(300) {
      fill.wait(rng.below(4_000_000) * 1us)
      _ = fill.panel.report(left.id, "A", false_reading, fill.now)
      expect fill.real <= 207 * real_per_bar
    }

    expect fill.panel.report(left.id, "A", fill.gauge(), fill.now) is none
    _ = fill.panel.open(left.id, "A", "oxygen", fill.now, today)
  }
}

type Message =
  | register(Pressure)
  | reading(Pressure)
  | garbled
  | open
  | close
  | unregister
  | hang_up

// A station on a link that holds things up for any time. It waits for the reply to each request,
// or else gives up and connects again, and what it had sent still arrives.
type Link { station: Client = left, on_the_way: Deque<(Client, Message)> = Deque() }

fn Link.send(edit self, message: Message) { @on_the_way.push_back((@station, message)) }

fn Link.reconnect(edit self, gauge: Pressure) {
  @send(:hang_up)
  @station.id = SessionId(Int(@station.id) + 1)
  @send(:register(gauge))
}

fn Fill.take_in(edit self, station: Client, message: Message) {
  match message {
    :register(gauge) => _ = @panel.register(station, "A", 207, true, gauge, @now)
    :reading(gauge) => _ = @panel.report(station.id, "A", gauge, @now)
    :garbled => _ = @panel.report_gauge_fault(station.id, "A", @now)
    :open => _ = @panel.open(station.id, "A", "oxygen", @now, today)
    :close => _ = @panel.close(station.id, "A", @now)
    :unregister => _ = @panel.unregister(station.id, "A", @now)
    :hang_up => _ = @panel.remove_station(station.id, @now)
  }
}

test "however its link stalls and breaks, a fill within the limit stops by the rated pressure" (
  seed: u64,
) {
  var rng = random.new(seed)
  for _ in 0..50 {
    var fill = stepped_fill(198 + rng.below(8), 207, edit rng), link = Link {}
    for _ in 0..200 {
      gauge = fill.gauge()
      requests: List<Message> = [
        :register(gauge),
        :reading(gauge),
        :reading(gauge),
        :garbled,
        :open,
        :open,
        :open,
        :close,
        :unregister,
      ]

      fill.speed = [20, 20, rng.below(20)][rng.below(3)]
      match rng.below(10) {
        0 | 1 => fill.wait(rng.below(4_000_000) * 1us)
        2 => link.reconnect(gauge)
        else => if link.on_the_way.pop_front() is some((station, message)) {
          fill.take_in(station, message) catch _ {}
        } else {
          link.send(requests[rng.below(requests.size)])
        }
      }

      expect fill.real <= 207 * real_per_bar
    }
  }
}

test "the next due time is the earliest of the cylinders that are filling" {
  var panel = new_panel()
  dues: List<(Serial, Duration)> = [("A", 3s), ("B", 2s), ("C", 1s), ("ELSEWHERE", 1s)]
  for (serial, wait) in dues {
    inspection = Inspection { rated: 200, due: today + wait, inspector: "ann" }
    _ = panel.inspect(serial, inspection, true, start, today)
  }

  for serial in ["A", "B", "C", "NO-RECORD"] { panel.start_fill(serial) }
  _ = panel.close(left.id, "C", start)
  expect panel.next_due() == today + 2s
  expect panel.expire(start + 2s, today + 2s).map(closing => closing.serial) == ["B"]
  expect panel.next_due() == today + 3s
}
