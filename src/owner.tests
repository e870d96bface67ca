// These tests call the owner directly, to time a request more exactly than a socket can.
import random
import sim
import ./panel { Setup }
import ./sessions { Roster, SessionId }
import ./units { GaugeStep }
import ./valves { CloseReason }

shared type ClosedValves { history: List<Text> = [] }

ClosedValves is Valves {
  fn open(self, _serial: Serial, _bank: Bank, _station: Str) {}

  fn close(edit self, serial: Serial, _bank: Bank, reason: CloseReason) {
    @history.push("{serial} {reason.name}")
  }
}

with Valves = ClosedValves {}, Calls = mailbox.new(), Sessions = Roster.new()
with clerk.Inbox = clerk.new_inbox()

const setup = Setup { banks: [Bank { name: "air", oxygen: 21 }], max_silence: 10s }

fn with_owner(scenario: concurrent fn()) {
  tasks.cancel_when(() => scenario(), () => run(Panel(setup, 20, Set(), Map())))
}

// Returns none if the owner doesn't answer.
fn ask(client: Client, line: Str) -> Text? {
  call = Call { client, request: protocol.parse(line, client.name) }
  reply = tasks.limit_waits(1s, () => mailbox.call(Calls, call)) catch _ { return none }
  :text(text) = reply else panic("only DUE gets records")
  text
}

test "a reading that comes just at its valve's deadline is too late" {
  simulate(only: [], () => with_owner(() => {
    sim.set_max_delay(0s)
    left = Sessions.begin(:station, "left")
    expect ask(left.client, "REGISTER A 200 clean 50") == "OK clean\n"
    expect ask(left.client, "OPEN A air") == "OK\n"
    _ = tasks.sleep(10s)
    expect ask(left.client, "READING A 50") == "CLOSED A silent\nOK closed\n"
  }))
}

// Moves the clock on without firing a timer, as when the process has been held up.
shared type StallingClock { stalled: Duration = 0s }

StallingClock is Clock {
  forward now, monotonic_micros

  fn monotonic(self) -> MonotonicTime { Clock.monotonic() + @stalled }
}

fn StallingClock.stall(edit self, time: Duration) { @stalled += time }

test "after a stall, valves that are past their deadlines close before a waiting reading is taken"
    with Clock = StallingClock {} {
  with_owner(() => {
    left = Sessions.begin(:station, "left")
    for serial in ["A", "B"] {
      expect ask(left.client, "REGISTER {serial} 200 clean 50") == "OK clean\n"
      expect ask(left.client, "OPEN {serial} air") == "OK\n"
    }

    Clock.stall(11s)
    expect ask(left.client, "READING A 50") == "CLOSED A silent\nCLOSED B silent\nOK closed\n"
    expect Valves.history == ["A silent", "B silent"]
  })
}

test "a request from a session that has ended is ignored" {
  with_owner(() => {
    gone = copy Sessions.begin(:station, "left").client
    expect ask(gone, "REGISTER A 200 clean 50") is none
    right = Sessions.begin(:station, "right")
    expect ask(right.client, "REGISTER A 200 clean 50") == "OK clean\n"
  })
}

// A station's reading, in bars, the time from which it counts, and the limit in force then.
data Sample { bars: Int, at: MonotonicTime, limit: Int }

fn Sample.is_within(self, bars_per_minute: Int, step: Int, earlier: Sample) -> Bool {
  (@bars - earlier.bars - step) * 1m.micros() <= bars_per_minute * (@at - earlier.at).micros()
}

// Whether the limit and one step explain the rise from every one of the earlier samples. The time
// between two samples goes by the later one's limit.
fn Sample.is_explained(self, step: Int, earlier: [Sample]) -> Bool {
  var allowed = step * 1m.micros(), later = self
  for sample in reverse earlier {
    allowed += later.limit * (later.at - sample.at).micros()
    if (@bars - sample.bars) * 1m.micros() > allowed { return false }
    later = sample
  }

  true
}

// What the stations know of one cylinder, from what they have sent and heard.
type Logbook {
  latest: Sample? = none,
  has_flowed: Bool = false,      // A valve has been open since the latest reading was taken.
  is_waiting: Bool = false,      // It has read too fast since the last opening.
  accepted: List<Sample> = [],   // Each reading on which a valve has opened or stayed open.
  this_fill: List<Sample> = [],  // Those since the last opening.
  openings: List<Sample> = [],
}

// Judges the latest reading of a cylinder whose valve is closed.
fn Logbook.note_rise(edit self, step: Int, limit: Int, now: MonotonicTime) {
  latest = @latest else panic("it was registered")
  if not Sample { bars: latest.bars, at: now, limit }.is_explained(step, @accepted) {
    @is_waiting = true
  }
}

// Two stations share two cylinders. Their requests go straight to `decide`, at exact times.
type Workshop {
  panel: Panel,
  step: Int,  // In bars.
  now: MonotonicTime = MonotonicTime.distant_past(),
  limit: Int = 60,
  logbooks: Map<Text, Logbook> = Map(),
}

const highest_limit = 120
const today = Moment.epoch()

// Returns the reply, or just the name of a refusal.
fn Workshop.ask(edit self, client: Client, line: Str) -> Text {
  call = Call { client, request: protocol.parse(line, client.name) }
  match decide(edit @panel, call, @now, today) catch reason { :reply(reason.name) } {
    :reply(text) => text.trim()
    :list(records) => inspection.listing(records.value).trim()
    :reply_once_saved(_) => "OK"
  }
}

fn Workshop.report(edit self, station: Client, serial: Str, line: Str, bars: Int) {
  was_open = @panel.cylinders.get(serial)?.valve is not none
  reply = @ask(station, "{line} {bars}")
  if not reply.starts_with("OK") { return }

  edit logbook = @logbooks.get_or_insert(serial, Logbook {})
  sample = Sample { bars, at: @now, limit: @limit }
  logbook.latest = sample
  logbook.has_flowed = was_open
  if reply == "OK open" {
    // A fill gets one step, and the cylinder one more at most, however often it has had to wait.
    expect sample.is_explained(@step, logbook.this_fill)
    expect sample.is_explained(2 * @step, logbook.accepted)
    logbook.accepted.push(sample)
    logbook.this_fill.push(sample)
  } else {
    expect not (was_open and sample.is_explained(@step, logbook.accepted))
    logbook.note_rise(@step, @limit, @now)
  }
}

fn Workshop.open(edit self, station: Client, serial: Str) {
  reply = @ask(station, "OPEN {serial} air")
  if reply is "not_registered" | "already_open" { return }

  edit logbook = @logbooks[serial]
  latest = logbook.latest else panic("it was registered")
  is_out_of_date = logbook.has_flowed or @now - latest.at >= 10s
  expect (reply == "needs_reading") == is_out_of_date
  if is_out_of_date { return }

  opening = Sample { bars: latest.bars, at: @now, limit: @limit }

  // One that has read too fast waits as long again as a step takes.
  judged = Sample { ..opening, bars: latest.bars + if logbook.is_waiting { @step } else { 0 } }
  must_wait = not judged.is_explained(@step, logbook.accepted)
  expect reply == if must_wait { "too_fast" } else { "OK" }
  if must_wait { return }

  // Whatever came between, no run of bursts adds up to more than the limit and one step allow.
  expect logbook.openings.all(earlier => opening.is_within(highest_limit, @step, earlier))
  logbook.openings.push(opening)
  logbook.accepted.push(opening)
  logbook.this_fill = [opening]
  logbook.has_flowed = true
  logbook.is_waiting = false
}

// Rises are whole bars and most pauses are whole seconds, so that many land just on the limit.
fn Workshop.make_move(edit self, edit rng: random.Rng) {
  station = Client { id: SessionId(rng.below(2)), role: :station, name: "left" }
  serial = ["A", "B"][rng.below(2)]
  bars = max((@logbooks.get(serial)?.latest?.bars else 50) + rng.below(7) - 2, 0)
  match rng.below(20) {
    0..=3 => @now += [1s, 1s, 2s, 1s - 1us, 1us, 7s, 9s][rng.below(7)]
    4..=5 => @report(station, serial, "REGISTER {serial} 1000 clean", bars)
    6..=9 => @report(station, serial, "READING {serial}", bars)
    10..=14 => @open(station, serial)
    15..=16 => _ = @ask(station, "CLOSE {serial}")
    17 => _ = @ask(station, "UNREGISTER {serial}")
    18 => _ = @panel.remove_station(station.id, @now)
    else => {
      @limit = [60, highest_limit][rng.below(2)]
      expect @ask(Client { id: SessionId(2), role: :staff, name: "ann" }, "LIMIT {@limit}") == "OK"
      for name, cylinder in @panel.cylinders {
        if cylinder.valve is none { @logbooks[name].note_rise(@step, @limit, @now) }
      }
    }
  }

  _ = @panel.expire(@now, today)
}

test "whatever stations do, a valve opens just when its reading is fresh and within the limit" (
  seed: u64,
) {
  var rng = random.new(seed)
  for _ in 0..10 { run_workshop(0, edit rng) }
}

test "whatever stations do, a rise is allowed just as far as the limit and a step explain it" (
  seed: u64,
) {
  var rng = random.new(seed)
  for _ in 0..10 { run_workshop([1, 2, 5][rng.below(3)], edit rng) }
}

fn run_workshop(step: Int, edit rng: random.Rng) {
  panel = Panel(Setup { ..setup, gauge_step: GaugeStep.units(step * 100) }, 60, Set(), Map())
  var workshop = Workshop { panel, step }
  for _ in 0..200 { workshop.make_move(edit rng) }
}
