// These tests run the real main on a simulated network and clock. Those of starting and stopping
// are here, and those of the protocol are in scenes/, by subject.
import error
import server/scenarios {
  Checkpoint, checkpoint, close, reload_config, send_sigterm, start, wait, write_bytes,
}
import ./scenes/clients { receive, send, sign_in, start_fill, start_fill_and_send }

with scenarios

const station_tokens = "STATION_TOKENS=left:left-0123456789abcdef,right:right-0123456789abcdef"
const staff_tokens = "STAFF_TOKENS=ann:ann-0123456789abcdef,bob:bob-0123456789abcdef"
const address = "127.0.0.1:8090"
const bank_flags = "--bank air=21 --bank ean40=40 --bank oxygen=100"

// The usual arguments, and then those flags.
fn usual_with(flags: Str) -> List<Text> {
  "--listen {address} {bank_flags} {flags}".words().map(word => copy word)
}

// Tries to start the server, and gives `scenario` a checkpoint from just before. Each setting is an
// argument or a variable, which may replace the usual tokens.
fn with_settings(settings: [Text], scenario: fn(Checkpoint)) {
  scenarios.run(main, autostart: false, settings: [station_tokens, staff_tokens], () => {
    since = checkpoint()
    start(settings)
    scenario(since)
  })
}

fn expect_not_to_start(settings: [Text], logged: Str? = none) {
  with_settings(settings, since => {
    expect since.exit_codes() == [2]
    expect not since.output().contains("listening")
    if logged is some(message) { expect since.was_logged(message) }
  })
}

// Runs a scenario in which the stations left and right have signed in, and so have Ann and Bob.
pub fn with_server(scenario: fn()) { with_flags("", scenario) }

pub fn with_flags(flags: Str, scenario: fn()) {
  settings = usual_with(flags) + [station_tokens, staff_tokens]
  scenarios.run(main, settings: settings, () => {
    for station in ["left", "right"] { sign_in("STATION", station) }
    for person in ["ann", "bob"] { sign_in("STAFF", person) }
    scenario()
  })
}

// ## Settings

test "the server won't start with a station's token that would also sign in as staff" {
  expect_not_to_start(usual_with("STAFF_TOKENS=ann:left-0123456789abcdef"), "a token is in both")
}

test "the server won't start with a station whose name is two words" {
  settings = usual_with("") + ["STATION_TOKENS=whip 2:left-0123456789abcdef"]
  expect_not_to_start(settings, "has a space in it")
}

test "whatever a station is called, staff see its pressures in their columns, or nothing starts" {
  character = Char(u8(each(1..128)))
  if character == ':' { return }  // That ends the name.

  name = "whip{character}2"
  with_settings(usual_with("") + ["STATION_TOKENS={name}:left-0123456789abcdef"], since => {
    if since.exit_codes() == [2] {
      expect not name.bytes.all(byte => byte.is_letter() or byte.is_digit())
      return
    }

    _ = send("left", "STATION left-0123456789abcdef")
    start_fill("left", "A", "air")
    sign_in("STAFF", "ann")
    expect send("ann", "VALVES").words().list() == ["OK", "1", "A", "air", name, "50.00", "200.00"]
  })
}

test "a bank is refused unless it has one name and a percentage" {
  expect parse_banks(["ean32=32.5"]) == [Bank { name: "ean32", oxygen: 32.5 }]
  for banks in ["", "air", "air=", "=21", "air=-1", "oxygen=100.1", "a=40.04", "a=21 a=100"] {
    expect parse_banks(banks.words().map(word => copy word)) fails error.Error { .. }
  }
}

test "the server won't start with a share of oxygen that is written as a fraction" {
  bank = each("oxygen=1.0", "oxygen=1", "ean50=0.5", "ean32=0.32", "air=.209")
  expect_not_to_start(["--listen", address, "--bank", bank], "write a percentage")
}

test "the server starts with a bank that has no oxygen, or just over 1%" {
  with_settings(["--listen", address, "--bank", each("helium=0", "lean=1.1")], since => {
    expect since.output().contains("listening")
    sign_in("STATION", "left")
  })
}

test "a bank has just the oxygen that it was given" (oxygen: OxygenShare) {
  expect parse_banks(["mix={oxygen}"]) == [Bank { name: "mix", oxygen }]
}

test "whether a mix is written as a percentage or a fraction, it's read rightly or refused" {
  for thousandths in 0..=1_000 {
    real = Percent.units(thousandths)
    as_percentage = parse_bank("mix={F64(thousandths) / 10}")?.oxygen
    as_fraction = parse_bank("mix={F64(thousandths) / 1_000}")?.oxygen
    expect as_fraction is none or as_fraction == real
    expect if 0 < real <= 1 { as_percentage is none } else { as_percentage == real }
  }
}

test "--silence sets how long a valve may go without a reading" {
  with_flags("--silence 2s", () => {
    start_fill("left", "A", "air")
    expect receive("left", 1.8s) == ""
    expect receive("left", 200ms) == "CLOSED A silent"
  })
}

test "the server starts with a silence of a minute" {
  with_settings(usual_with("--silence 60s"), _ => sign_in("STATION", "left"))
}

test "the server won't start with no silence, or more than a minute" {
  expect_not_to_start(usual_with("--silence {each("0s", "61s")}"))
}

test "the server won't start with any other value of --require-record" {
  expect_not_to_start(usual_with("--require-record {each("some", "none", "RICH", "r", "")}"))
}

test "the server won't start unless the step is 0 to 5 bar, with up to two decimals" {
  expect_not_to_start(usual_with("--gauge-step {each("5.01", "-1", "0.005", "one", "NaN", "")}"))
}

test "the server starts with the largest step or the smallest, and allows for it" {
  (step, reading) = each(("5", "55"), ("0.01", "50.01"))
  with_flags("--gauge-step {step}", () => {
    expect start_fill_and_send("A", "READING A {reading}") == "OK open"
  })
}

// ## The data folder and the port

test "the server won't start without its data folder once it's told that there is one" {
  expect_not_to_start(usual_with("DATA_THERE=1"), "DATA_THERE")
}

test "a second server can't take the first one's data folder or its port" {
  (flags, exit_code) = each(("--listen 127.0.0.1:8091", 3), ("--listen {address} --data other", 1))
  with_server(() => {
    start_fill("left", "F", "air", rated: 207)
    expect scenarios.run_command("{flags} {bank_flags}").exit_code == exit_code
    expect send("left", "READING F 50") == "OK open"
  })
}

// ## Stopping

test "a valve closes when its cylinder or its station goes, and at a shutdown" {
  with_server(() => {
    since = checkpoint()
    for (station, serial) in [("left", "A"), ("left", "B"), ("right", "C")] {
      start_fill(station, serial, "air")
    }

    expect send("left", "UNREGISTER A") == "OK"
    expect since.was_logged("closed air onto A: unregistered")

    close("left")
    wait(10ms)
    expect since.was_logged("closed air onto B: disconnected")
    expect not since.was_logged("closed air onto C")

    send_sigterm()
    expect since.was_logged("closed air onto C: disconnected")
    expect receive("right") == "BYE shutdown"
    expect since.exit_codes() == [0]
  })
}

fn send_sighup() { reload_config([]) }

test "closing the server's terminal shuts it down" {
  with_server(() => {
    since = checkpoint()
    start_fill("left", "G", "oxygen")
    send_sighup()
    expect receive("left") == "BYE shutdown"
    expect since.was_logged("closed oxygen onto G: disconnected")
    close("left")
    wait(5s)
    expect since.exit_codes() == [0]
  })
}

test "a shutdown closes the valves of stations that are mid-line or have stopped reading" {
  with_server(() => {
    since = checkpoint()
    start_fill("left", "A", "air")
    start_fill("right", "B", "air")
    _ = write_bytes("left", "READING A 5", 0s)
    _ = write_bytes("right", "OPEN B air\n".repeat(3_000), 0s)
    wait(100ms)

    send_sigterm()
    for serial in ["A", "B"] {
      expect since.was_logged("closed air onto {serial}: disconnected")
    }

    expect since.exit_codes() == [0]
  })
}
