// Scripted stations and staff use the whole service over simulated sockets. At every step, the
// valves that really moved are checked against what they have sent and been told.
import fake_net
import settings
import sim
import system { FakeDisk, FakeEnv }
import test_peers { Client, PeerEvent, Step, with_peers }
import time
import server/config
import server/saved_state
import ./gauges { Gauge, Gauges }
import ./units { Bank, Serial }
import ./valves { CloseReason, Valves }

const port = 9000
const banks: List<Bank> = [Bank { name: "air", oxygen: 21 }, Bank { name: "oxygen", oxygen: 100 }]

const rated_bars = 200.0           // What the stations say of every cylinder.
const bars_per_second = 20.0 / 60  // The default limit.
const max_silence = 2s
const max_lateness = 10ms  // How long after a deadline the simulator may wake the owner.

data Flow { serial: Text, bank: Bank, station: Text, opened: MonotonicTime }

// What Ann wrote on a cylinder's label when she inspected it.
data Label { rated_bars: F64, due: Moment }

// The shop floor, which knows nothing of the panel's state.
shared type Shop {
  flows: List<Flow> = [],  // The open valves.
  gauges: Gauges = Gauges(),
  unclean: Set<Text> = Set.of(["C"]),  // No station or staff member ever says that C is clean.
  labels: Map<Text, Label> = Map(),
  history: List<Text> = [],
}

Shop is Valves {
  fn open(edit self, serial: Serial, bank: Bank, station: Str) {
    @flows.push(Flow { serial, bank, station, opened: Clock.monotonic() })
    @history.push("{serial} {bank.name}")
  }

  fn close(edit self, serial: Serial, bank: Bank, reason: CloseReason) {
    at = @flows.find_where(flow => flow.serial == serial and flow.bank == bank)
      else panic("that valve wasn't open")
    _ = @flows.remove(at)
    @history.push("{serial} {reason.name}")
  }
}

fn Shop.set_unclean(edit self, serial: Str, is_unclean: Bool) {
  if is_unclean { @unclean.add(serial) } else { @unclean.swap_remove(serial) }
}

fn Shop.set_label(edit self, serial: Str, label: Label?) {
  if label is some(written) { @labels[serial] = written } else { @labels.swap_remove(serial) }
}

fn Shop.note_step(edit self, station: Str, step: Step) {
  match step.action {
    :send(bytes) => for line in bytes.utf8_lossy().lines() {
      @gauges.note_sent(station, line, Clock.monotonic())
    }
    else => @gauges.note_hang_up(station)
  }
}

fn Shop.note_heard(edit self, station: Str, line: Str) {
  @gauges.note_heard(station, line, Clock.monotonic())
}

fn is_safe() -> Bool {
  Valves.flows.all(flow => {
    (flow.bank.oxygen <= 40 or not Valves.unclean.has(flow.serial))
      and Valves.flows.count(other => other.serial == flow.serial) == 1
      and keeps_to_its_gauge(flow)
      and not (Valves.labels.get(flow.serial) is some(label)
        and Clock.now() > label.due + max_lateness)
  })
}

fn keeps_to_its_gauge(flow: Flow) -> Bool {
  gauge = Valves.gauges.known(flow.station, flow.serial) else return true
  bars = gauge.latest.bars else return false
  unwatched = Clock.monotonic() - max(flow.opened, gauge.latest.answered) - max_lateness
  rating = min(Valves.labels.get(flow.serial)?.rated_bars else rated_bars, rated_bars)
  unwatched <= max_silence
    and bars < rating
    and bars + unwatched.float_seconds() * bars_per_second <= rating
    and not rose_too_fast(flow, gauge)
}

// Whether the latest reading came during this flow, and was too fast however the network timed it.
fn rose_too_fast(flow: Flow, gauge: Gauge) -> Bool {
  previous = gauge.previous else return false
  (some(from), some(to)) = (previous.bars, gauge.latest.bars) else return false
  longest = gauge.latest.answered - max(flow.opened, previous.sent)
  gauge.latest.sent > flow.opened and to - from > longest.float_seconds() * bars_per_second + 1e-9
}

fn environment() -> FakeEnv {
  var env = FakeEnv.new()
  env.vars["LISTEN"] = "127.0.0.1:{port}"
  env.vars["STATION_TOKENS"] = "left:left-0123456789abcdef,right:right-0123456789abcdef"
  env.vars["STAFF_TOKENS"] = "ann:ann-0123456789abcdef"
  env
}

with fake_net, Valves = Shop {}, Env = environment()
with Fs, Disk, FileInfo, FileControl = FakeDisk.new()

fn serve() -> Bool {
  address = settings.address("LISTEN") else panic("LISTEN is set")
  tokens = talk.Tokens {
    stations: config.tokens_from_env("STATION_TOKENS"),
    staff: config.tokens_from_env("STAFF_TOKENS"),
  }

  with saved_state.Store = database.open_in("data") {
    run(address, Setup { banks, max_silence }, tokens)
  }
}

fn say(after_ms: Int, line: Str) -> Step { test_peers.send(after_ms, "{line}\n") }

fn sign_in(role: Str, name: Str) -> List<Step> {
  [Step { after_ms: 100, action: :dial(port) }, say(0, "{role} {name}-0123456789abcdef")]
}

fn station(name: Str, steps: List<Step>) -> Client {
  Client { name, steps: sign_in("STATION", name) + steps }
}

// Takes a station's steps one at a time, so that the shop knows when each line was sent.
fn play_station(event: PeerEvent, edit received: List<u8>, edit script: Deque<Step>) -> List<Step> {
  while test_peers.read_line(edit received) is some(line) {
    Valves.note_heard(event.peer, line.utf8_lossy())
  }

  if event.kind is not :timer { return [] }
  step = script.pop_front() else return []
  if step.action is :dial(_) { received.clear() }
  Valves.note_step(event.peer, step)
  [Step { ..step, after_ms: 0 }] + wake_for(script.first())
}

fn wake_for(next: Step?) -> List<Step> {
  if next is some(step) { [Step { after_ms: step.after_ms, action: :wake }] } else { [] }
}

// Something that Ann does, some time after the answer to what she did before.
data Verdict { after_ms: Int, serial: Text, is_clean: Bool, label: Label? = none }

fn Verdict.line(self) -> Text {
  mark = if @is_clean { "clean" } else { "unclean" }
  label = @label else return "{mark.upper_ascii()} {@serial}"
  "INSPECT {@serial} {label.rated_bars} {mark} {time.Timestamp.of(label.due)}"
}

// A cylinder counts as unclean from when Ann hears OK to that until she says that it's clean. Its
// label counts from when she hears OK until she sends the next.
fn play_staff(
  event: PeerEvent,
  edit received: List<u8>,
  edit verdicts: Deque<Verdict>,
) -> List<Step> {
  if event.kind is :timer and verdicts.first() is some(verdict) {
    if verdict.is_clean { Valves.set_unclean(verdict.serial, false) }
    if verdict.label is not none { Valves.set_label(verdict.serial, none) }
    return [say(0, verdict.line())]
  }

  reply = test_peers.read_line(edit received) else return []
  if reply != "OK ann" and verdicts.pop_front() is some(verdict) {
    if reply == "OK" and not verdict.is_clean { Valves.set_unclean(verdict.serial, true) }
    if reply == "OK" and verdict.label is not none {
      Valves.set_label(verdict.serial, verdict.label)
    }
  }

  next = verdicts.first() else return []
  [Step { after_ms: next.after_ms, action: :wake }]
}

// Runs the shop for 20 seconds, and returns whether every script was played to its end.
fn run_shop(stations: List<Client>, verdicts: List<Verdict>) -> Bool {
  var to_do = Deque<Verdict>()
  for verdict in verdicts { to_do.push_back(verdict) }

  var scripts = Map<Text, Deque<Step>>()
  var clients: List<Client> = [Client { name: "ann", steps: sign_in("STAFF", "ann") }]
  for each in stations {
    for step in each.steps { scripts.get_or_insert(each.name, Deque()).push_back(step) }
    clients.push(Client { name: each.name, steps: wake_for(each.steps.first()) })
  }

  outcome = always(
    is_safe,
    () => with_peers(
      20s,
      [],
      clients,
      (event, received) => if event.peer == "ann" {
        play_staff(event, edit received, edit to_do)
      } else {
        play_station(event, edit received, edit scripts[event.peer])
      },
      () => serve() catch _ { false },
    ),
  )

  outcome.unfinished_steps.is_empty()
    and to_do.is_empty()
    and scripts.all((_, script) => script.is_empty())
}

test "a busy morning moves just the right valves" {
  left = station("left", [
    say(0, "REGISTER A 200 clean 50\nOPEN A oxygen"),
    say(900, "READING A 50.3"),
    say(600, "READING A 50.3\nOPEN A oxygen\nOPEN A air"),
    say(1_000, "READING A 52"),
    say(1_000, "READING A 52\nOPEN A air"),  // It's too soon after that rise.
    say(3_500, "READING A 52\nOPEN A oxygen"),
    Step { after_ms: 500, action: :reset },
  ])
  right = station("right", [
    say(200, "REGISTER C 200 unclean 50\nOPEN C oxygen\nOPEN C air"),
    say(100, "REGISTER A 200 clean 50\nOPEN A air"),
  ])
  verdicts = [
    Verdict { after_ms: 1_200, serial: "A", is_clean: false },
    Verdict { after_ms: 1_800, serial: "A", is_clean: true },
  ]

  expect run_shop([left, right], verdicts)
  expect Valves.history == [
    "A oxygen", "C air", "A not_clean", "A air", "C silent", "A too_fast", "A oxygen",
    "A disconnected",
  ]
}

// Most steps try to start a fill, so that withdrawals often find gas flowing.
fn random_station(name: Str) -> Client {
  var steps = List<Step>()
  for _ in 0..20 {
    serial = sim.one_of(["A", "B", "C"])
    delay = sim.one_of([0, 1, 50, 200])
    mark = if serial == "C" { "unclean" } else { "clean" }
    fill = "REGISTER {serial} 200 {mark} 50\nREADING {serial} 50\nOPEN {serial}"
    match Sim.below(10) {
      0 => steps.push(say(delay, "CLOSE {serial}"))
      1 => steps.push(say(delay, "UNREGISTER {serial}"))
      2 => steps.push(say(delay, "READING {serial} {sim.one_of(["50", "90", "200", "?"])}"))
      3 => steps.append(sign_in("STATION", name))
      4 | 5 => steps.push(say(delay, "{fill} air"))
      else => steps.push(say(delay, "{fill} oxygen"))
    }
  }

  station(name, steps)
}

fn random_verdict() -> Verdict {
  Verdict {
    after_ms: sim.one_of([0, 1, 50, 200]),
    serial: sim.one_of(["A", "B"]),
    is_clean: Sim.below(2) == 0,
  }
}

test "whatever stations and staff do, no rich gas reaches an unclean cylinder and no valve is left open" {
  simulate(() => {
    _ = run_shop(
      [random_station("left"), random_station("right")],
      List.filled_by(20, _ => random_verdict()),
    )
  })

  expect Valves.flows.is_empty()
}

// One fill, whose readings are near the limit, the rating or the time allowed, on either side.
fn random_fill(name: Str, serial: Str) -> Client {
  var hundredths = sim.one_of([5_000, 19_900, 19_970])
  var steps: List<Step> = [say(0, "REGISTER {serial} 200 clean {F64(hundredths) / 100}")]
  for _ in 0..4 {
    delay = sim.one_of([300, 900, 1_950, 2_050])
    at_limit = delay / 30
    hundredths += sim.one_of([0, at_limit - 2, at_limit + 2])
    steps.push(say(20, "OPEN {serial} air"))
    steps.push(say(delay - 20, "READING {serial} {F64(hundredths) / 100}"))
  }

  station(name, steps)
}

test "however cylinders fill, no valve stays open past the limit, the rating or a silence" {
  simulate(() => {
    _ = run_shop([random_fill("left", "A"), random_fill("right", "B")], [])
  })

  expect Valves.flows.is_empty()
}

// Keeps trying to fill one cylinder from 50 bar, and sometimes takes it off and puts it back.
fn persistent_station(name: Str, serial: Str) -> Client {
  steps = List.filled_by(8, _ => {
    first = sim.one_of(["PING", "PING", "UNREGISTER {serial}"])
    fill = "REGISTER {serial} 200 clean 50\nREADING {serial} 50\nOPEN {serial} oxygen"
    say(sim.one_of([50, 700, 1_100]), "{first}\n{fill}")
  })

  station(name, steps)
}

// It may be due already or in the middle of a fill, and may leave little room or none.
fn random_inspection() -> Verdict {
  label = Label {
    rated_bars: sim.one_of([50.0, 50.2, 207.0, 207.0]),
    due: Clock.now().round_up(1s) + sim.one_of([-1h, 1s, 2s, 3s, 4s, 1h]),
  }

  Verdict {
    after_ms: sim.one_of([1, 200, 1_000]),
    serial: sim.one_of(["A", "B"]),
    is_clean: Sim.below(4) > 0,
    label,
  }
}

test "whatever is inspected when, no gas flows past a recorded rating or a due time" {
  simulate(() => {
    _ = run_shop(
      [persistent_station("left", "A"), persistent_station("right", "B")],
      List.filled_by(6, _ => random_inspection()),
    )
  })

  expect Valves.flows.is_empty()
}
