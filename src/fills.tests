// Simulated fills, in which a cylinder's real pressure is checked against what the panel decides.
import random
import ./inspection { Inspection }
import ./panel { Panel, Setup }
import ./sessions { Client, SessionId }
import ./units { Bank, Bar, FillLimit, GaugeStep, Pressure }

const today = Moment.epoch()
const real_per_bar = 60_000_000  // So a speed of 1 bar a minute adds 1 each microsecond.

type Gauge =
  | rounds_up                  // It never reads low, and is right to a hundredth of a bar.
  | in_steps(hundredths: Int)  // It drops what's left over.

// All that a station or the staff can tell the panel.
type Event =
  | register(Pressure)
  | reading(Pressure)
  | garbled_reading
  | open
  | close
  | unregister
  | hang_up
  | withdraw_mark
  | mark_clean
  | inspect(rated: Pressure)
  | set_limit(FillLimit)

// The cylinder A, which really fills while the panel has its valve open.
type Fill {
  panel: Panel,
  rated: Pressure,  // As its station says.
  gauge: Gauge,
  real: Int,
  speed: Int = 0,  // In bars per minute.
  now: MonotonicTime = MonotonicTime.distant_past(),
  station: Client = Client { id: SessionId(1), role: :station, name: "left" },
  on_the_way: Deque<Event> = Deque(),  // The station has sent these, and they haven't arrived.
}

// It's registered, and its valve is closed.
fn Fill.new(real: Int, rated: Pressure, gauge: Gauge, gauge_step: GaugeStep = 0) -> Fill {
  setup = Setup { banks: [Bank { name: "oxygen", oxygen: 100 }], max_silence: 10s, gauge_step }
  var fill = Fill { panel: Panel(setup, 20, Set(), Map()), rated, gauge, real }
  fill.apply(:register(fill.shown()))
  fill
}

// It starts anywhere within a bar of `bars`. Its gauge may be finer than the panel's coarsest.
fn stepped_fill(bars: Int, rated: Pressure, edit rng: random.Rng) -> Fill {
  coarsest = [1, 10, 100, 500][rng.below(4)]
  real = bars * real_per_bar + rng.below(real_per_bar)
  step = [coarsest, 1 + rng.below(coarsest)][rng.below(2)]
  Fill(real, rated, :in_steps(step), GaugeStep.units(coarsest))
}

fn Fill.shown(self) -> Pressure {
  per_hundredth = real_per_bar / 100
  hundredths = match @gauge {
    :rounds_up => @real.ceil_div(per_hundredth)
    :in_steps(step) => @real / (step * per_hundredth) * step
  }

  Pressure.of(Bar.units(hundredths)) else panic("it's under 1,000 bar")
}

// Fails if the panel refuses it.
fn Fill.apply(edit self, event: Event) {
  match event {
    :register(pressure) => _ = @panel.register(@station, "A", @rated, true, pressure, @now)
    :reading(pressure) => _ = @panel.report(@station.id, "A", pressure, @now)
    :garbled_reading => _ = @panel.report_gauge_fault(@station.id, "A", @now)
    :open => _ = @panel.open(@station.id, "A", "oxygen", @now, today)
    :close => _ = @panel.close(@station.id, "A", @now)
    :unregister => _ = @panel.unregister(@station.id, "A", @now)
    :hang_up => {
      _ = @panel.remove_station(@station.id, @now)
      @station.id = SessionId(Int(@station.id) + 1)  // Whatever follows is on a new connection.
    }
    :withdraw_mark => _ = @panel.withdraw_mark("A", @now)
    :mark_clean => @panel.mark_clean("A")
    :inspect(rated) => {
      inspection = Inspection { rated, due: today + 1h, inspector: "ann" }
      _ = @panel.inspect("A", inspection, true, @now, today)
    }
    :set_limit(limit) => @panel.set_limit(limit, @now)
  }
}

// Gas flows until the time is up or the valve's deadline comes.
fn Fill.pause(edit self, time: Duration) {
  end = @now + time
  if @panel.next_deadline() is some(deadline) {
    stop = max(@now, min(deadline, end))
    @real += @speed * (stop - @now).micros()
    _ = @panel.expire(stop, today)
  }

  @now = end
}

fn Fill.pause_under(edit self, longest: Duration, edit rng: random.Rng) {
  @pause(rng.below(longest.micros()) * 1us)
}

fn Fill.expire(edit self) { _ = @panel.expire(@now, today) }

fn Fill.is_open(self) -> Bool { @panel.bank_onto("A") is not none }

fn Fill.read_gauge(edit self) { @apply(:reading(@shown())) }

fn Fill.read_without_closing(edit self) {
  expect @panel.report(@station.id, "A", @shown(), @now) is none
}

fn Fill.register_again(edit self) {
  @apply(:unregister)
  @apply(:register(@shown()))
}

// ## The rating

type Milliseconds = Int where 0 <= it <= 12_000

// The cylinder fills as fast as the limit allowed when its station last read the gauge.
test "however the readings are spaced, a fill at the limit stops by the rated pressure" (
  rounds: List<(Milliseconds, FillLimit?, Bool)>,
) {
  var fill = Fill(195 * real_per_bar, 200, :rounds_up)
  fill.read_and_open()
  for (pause, new_limit, reads) in rounds {
    fill.pause(pause * 1ms)
    expect fill.real <= 200 * real_per_bar

    if new_limit is some(limit) { fill.apply(:set_limit(limit)) }
    fill.expire()
    if reads { fill.read_and_open() }
  }
}

fn Fill.read_and_open(edit self) {
  @read_gauge()
  @apply(:open) catch _ {}
  @speed = @panel.limit
}

// The cylinder fills at the limit, and its readings take any time to reach the panel. The station
// has the reply to each before it sends anything else.
fn Fill.go_on_with_late_readings(edit self, edit rng: random.Rng) {
  match rng.below(7) {
    0 => @pause_under(4s, edit rng)
    1 => {
      @deliver_reading()
      @on_the_way.push_back(:reading(@shown()))
    }
    2 => @deliver_reading()
    3 => {
      @deliver_reading()
      @apply(:open) catch _ { return }
      @speed = @panel.limit
    }
    4 => {
      @deliver_reading()
      @apply(:close)
    }
    5 => {
      @apply(:withdraw_mark)
      @apply(:mark_clean)
    }
    else => {
      @apply(:set_limit(10 + rng.below(30)))
      @speed = max(@speed, @panel.limit)
    }
  }

  @expire()
}

fn Fill.deliver_reading(edit self) {
  reading = @on_the_way.pop_front() else return
  @apply(reading)
  @speed = @panel.limit
}

test "however late its readings arrive, a fill at the limit stops by the rated pressure" (
  seed: u64,
) {
  var rng = random.new(seed)
  for _ in 0..20 {
    var fill = Fill(196 * real_per_bar, 200, :rounds_up)
    for _ in 0..200 {
      fill.go_on_with_late_readings(edit rng)
      expect fill.real <= 200 * real_per_bar
    }
  }
}

// The station says 300 bar. Staff change the record at any moment, and the fill is checked against
// whichever rating was recorded while the gas flowed.
test "however its record changes, a fill at the limit stops by the recorded rating" (seed: u64) {
  var rng = random.new(seed)
  for _ in 0..20 {
    var fill = Fill(196 * real_per_bar, 300, :rounds_up), bars = 300
    for _ in 0..200 {
      if rng.below(5) == 0 {
        bars = min(fill.real / real_per_bar + rng.below(4), 300)
        fill.apply(:inspect(Pressure.units(bars * 100)))
      }

      before = fill.real
      fill.go_on_with_late_readings(edit rng)
      expect fill.real == before or fill.real <= bars * real_per_bar
    }
  }
}

test "whatever its gauge's steps hide, a fill at the limit stops by the rated pressure" (
  seed: u64,
) {
  var rng = random.new(seed)
  for _ in 0..20 {
    var fill = stepped_fill(196, 207, edit rng)
    for _ in 0..400 {
      fill.go_on_with_late_readings(edit rng)
      expect fill.real <= 207 * real_per_bar
    }
  }
}

test "whenever its gauge drops out, a fill stops by its rating and can carry on once it's back" (
  seed: u64,
) {
  var rng = random.new(seed)
  for _ in 0..20 {
    var fill = stepped_fill(150, 207, edit rng)
    fill.apply(:open)
    fill.speed = rng.below(21)
    for _ in 0..rng.below(20) {
      fill.pause_under(4s, edit rng)
      fill.read_without_closing()
    }

    false_reading = Pressure.units(rng.below(fill.shown().units - 1_000))
    for _ in 0..=rng.below(300) {
      fill.pause_under(4s, edit rng)
      fill.apply(:reading(false_reading))
      expect fill.real <= 207 * real_per_bar
    }

    fill.read_without_closing()
    fill.apply(:open)
  }
}

// The link holds things up for any time. The station waits for the reply to each request, or else
// gives up and connects again, and what it had sent still arrives.
test "however its link stalls and breaks, a fill within the limit stops by the rated pressure" (
  seed: u64,
) {
  var rng = random.new(seed)
  for _ in 0..50 {
    var fill = stepped_fill(198 + rng.below(8), 207, edit rng)
    for _ in 0..200 {
      shown = fill.shown()
      requests: List<Event> = [
        :register(shown),
        :reading(shown),
        :reading(shown),
        :garbled_reading,
        :open,
        :open,
        :open,
        :close,
        :unregister,
      ]

      fill.speed = [20, 20, rng.below(20)][rng.below(3)]
      match rng.below(10) {
        0 | 1 => fill.pause_under(4s, edit rng)
        2 => {
          fill.on_the_way.push_back(:hang_up)
          fill.on_the_way.push_back(:register(shown))
        }
        else => if fill.on_the_way.pop_front() is some(event) {
          fill.apply(event) catch _ {}
        } else {
          fill.on_the_way.push_back(requests[rng.below(requests.size)])
        }
      }

      expect fill.real <= 207 * real_per_bar
    }
  }
}

// ## The fill rate

// Fills within the limit, with changes of bank and of whip, and expects never to be stopped.
fn Fill.carry_on_unhindered(edit self, edit rng: random.Rng) {
  longest_pause = [1ms, 200ms, 4s][rng.below(3)]
  for _ in 0..200 {
    if not @is_open() { @apply(:open) }

    @speed = [20, 20, rng.below(20)][rng.below(3)]
    @pause_under(longest_pause, edit rng)
    match rng.below(10) {
      0 => @apply(:close)
      1 => @register_again()
      else => {}
    }

    @read_without_closing()
  }
}

test "however often a gauge is read, its steps never stop or hold back a fill within the limit" (
  seed: u64,
) {
  var rng = random.new(seed)
  for _ in 0..20 {
    var fill = stepped_fill(50, 1_000, edit rng)
    fill.carry_on_unhindered(edit rng)
  }
}

test "however a wait begins and ends, a fill within the limit isn't stopped for the old rise" (
  seed: u64,
) {
  var rng = random.new(seed)
  for _ in 0..20 {
    var fill = stepped_fill(50, 1_000, edit rng)
    fill.apply(:open)

    // The rise is more than any step and a limit of 20 can explain.
    fill.pause(1s)
    fill.real += 11 * real_per_bar + rng.below(5 * real_per_bar)
    match rng.below(4) {
      0 => fill.register_again()
      1 => for _ in 0..2 { fill.read_gauge() }
      else => {
        fill.apply(:set_limit([20, 1_000][rng.below(2)]))
        fill.apply(:close)
        fill.read_gauge()
        fill.apply(:set_limit(20))
      }
    }

    expect fill.apply(:open) fails :too_fast

    cooling = [1, real_per_bar, 10 * real_per_bar][rng.below(3)]
    while not fill.is_open() {
      fill.pause_under(4s, edit rng)
      fill.real -= rng.below(cooling)
      if rng.below(4) == 0 { fill.register_again() } else { fill.read_gauge() }
      fill.apply(:open) catch :too_fast { continue }
    }

    fill.carry_on_unhindered(edit rng)
  }
}
