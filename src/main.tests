// These tests run the real main on a simulated network and clock.
import error
import tasks
import time
import server/scenarios {
  Checkpoint, checkpoint, close, move_clock, power_loss, reload_config, send_sigterm,
  set_disk_fault, start, wait, write_bytes,
}

with scenarios

const station_tokens = "STATION_TOKENS=left:left-0123456789abcdef,right:right-0123456789abcdef"
const staff_tokens = "STAFF_TOKENS=ann:ann-0123456789abcdef,bob:bob-0123456789abcdef"
const address = "127.0.0.1:8090"
const bank_flags = "--bank air=21 --bank ean40=40 --bank oxygen=100"

// The usual arguments, and then those flags.
fn usual_with(flags: Str) -> List<Text> {
  "--listen {address} {bank_flags} {flags}".words().map(word => copy word)
}

// Tries to start the server, and gives `scenario` a checkpoint from just before. Each setting is an
// argument or a variable, which may replace the usual tokens.
fn with_settings(settings: [Text], scenario: fn(Checkpoint)) {
  scenarios.run(main, autostart: false, settings: [station_tokens, staff_tokens], () => {
    since = checkpoint()
    start(settings)
    scenario(since)
  })
}

fn expect_not_to_start(settings: [Text], logged: Str? = none) {
  with_settings(settings, since => {
    expect since.exit_codes() == [2]
    expect not since.output().contains("listening")
    if logged is some(message) { expect since.was_logged(message) }
  })
}

// Runs a scenario in which the stations left and right have signed in, and so have Ann and Bob.
fn with_server(scenario: fn()) { with_flags("", scenario) }

fn with_flags(flags: Str, scenario: fn()) {
  settings = usual_with(flags) + [station_tokens, staff_tokens]
  scenarios.run(main, settings: settings, () => {
    for station in ["left", "right"] { sign_in("STATION", station) }
    for person in ["ann", "bob"] { sign_in("STAFF", person) }
    scenario()
  })
}

// Signs in on a new connection that has the client's name.
fn sign_in(role: Str, name: Str) {
  expect send(name, "{role} {name}-0123456789abcdef") == "OK {name}"
}

// Sends a line on the named connection, which stays open, and returns the lines that come back.
// That takes 100 ms. A refusal is returned without its explanation.
fn send(connection: Str, line: Str) -> Text { exchange(connection, "{line}\n", 1s) }

// Returns what arrives unasked within `timeout`.
fn receive(connection: Str, timeout: Duration = 100ms) -> Text { exchange(connection, "", timeout) }

fn exchange(connection: Str, text: Str, timeout: Duration) -> Text {
  reply = write_bytes(connection, text, timeout).bytes().utf8_lossy()
  reply.lines().map(without_explanation).join("\n")
}

fn without_explanation(line: Str) -> Text {
  if line.words().list() is ["ERR", reason, _, ..] { "ERR {reason}" } else { line }
}

// Registers a clean cylinder, and opens a bank onto it.
fn start_fill(station: Str, serial: Str, bank: Str, pressure: Str = "50", rated: Int = 200) {
  expect send(station, fill_requests(serial, bank, pressure, rated)) == "OK clean\nOK"
}

// The station left opens air onto a 207 bar cylinder at 50, and sends those lines at the same
// instant, so that the limit allows for no rise. Returns what comes back after the opening's reply.
fn start_fill_and_send(serial: Str, lines: Str) -> Text {
  replies = send("left", "{fill_requests(serial, "air", "50", 207)}\n{lines}")
  expect replies.starts_with("OK clean\nOK\n")
  replies.trim_prefix("OK clean\nOK\n")
}

fn fill_requests(serial: Str, bank: Str, pressure: Str, rated: Int) -> Text {
  "REGISTER {serial} {rated} clean {pressure}\nOPEN {serial} {bank}"
}

test "a cylinder is on one whip at most, however its serial is spelled" {
  with_server(() => {
    expect send("left", "REGISTER AL-80 207 clean 50.5") == "OK clean"
    expect send("left", "REGISTER ST-12 232 unclean 0") == "OK unclean"
    expect send("right", "REGISTER al-80 300 clean 0") == "ERR already_registered"
  })
}

test "when two stations register one cylinder at once, only one gets it" {
  with_server(() => {
    replies = simulate(only: [], () => {
      tasks.map(["left", "right"], station => send(station, "REGISTER A 200 clean 50"))
    })

    expect replies.sorted() == ["ERR already_registered", "OK clean"]
  })
}

test "a line that isn't a command closes the connection, and the lines after it aren't run" {
  with_server(() => {
    expect send("left", "REGISTER A") == "ERR bad_arguments"
    reply = write_bytes("left", "FILL\nREGISTER A 200 clean 50\n", 1s)
    expect reply.bytes() == "ERR unknown_command there is no such command\n" and reply.is_closed()
    expect send("right", "REGISTER A 200 clean 50") == "OK clean"
  })
}

test "a line that is too long closes the connection" {
  with_server(() => { expect send("left", "A".repeat(257)) == "BYE line_too_long" })
}

test "a connection that doesn't begin with the right token for its role is closed" {
  with_server(() => {
    for (line, reason) in [
      ("REGISTER A 200 clean 50", "not_signed_in"),
      ("STATION guess", "bad_token"),
      ("STAFF left-0123456789abcdef", "bad_token"),
      ("STATION ann-0123456789abcdef", "bad_token"),
    ] {
      reply = write_bytes("stranger", "{line}\nREGISTER A 200 clean 50\n", 1s)
      expect reply.bytes().starts_with("ERR {reason} ") and reply.is_closed()
      close("stranger")
    }

    expect send("ann", "REGISTER A 200 clean 50") == "ERR stations_only"
    expect send("left", "REGISTER A 200 clean 50") == "OK clean"
  })
}

test "neither a refusal nor the log gives away anything about a token" {
  with_server(() => {
    since = checkpoint()
    sign_in_again = write_bytes("left", "STATION left-0123456789abcdef\n", 1s)
    expect sign_in_again.bytes() == "ERR unknown_command there is no such command\n"

    // A wild guess, a near miss and a token for the other role all get the same bytes.
    for token in ["guess", "ann-0123456789abcdeX", "left-0123456789abcdef"] {
      reply = write_bytes("stranger", "STAFF {token}\n", 1s)
      expect reply.bytes() == "ERR bad_token that token isn't known\n"
      close("stranger")
    }

    expect send("stranger", "STAFF ann-0123456789abcdef") == "OK ann"
    expect not since.was_logged("0123456789")
  })
}

test "the server won't start with a station's token that would also sign in as staff" {
  expect_not_to_start(usual_with("STAFF_TOKENS=ann:left-0123456789abcdef"), "a token is in both")
}

test "the server won't start with a station whose name is two words" {
  settings = usual_with("") + ["STATION_TOKENS=whip 2:left-0123456789abcdef"]
  expect_not_to_start(settings, "has a space in it")
}

test "a cylinder is free once its own station unregisters it or disconnects" {
  with_server(() => {
    expect send("left", "REGISTER A 200 clean 50") == "OK clean"
    expect send("right", "UNREGISTER A") == "ERR not_registered"
    expect send("left", "UNREGISTER A") == "OK"
    expect send("right", "REGISTER A 200 clean 50") == "OK clean"
    close("right")
    wait(10ms)
    expect send("left", "REGISTER A 200 clean 50") == "OK clean"
  })
}

test "a station that sends nothing for a minute is dropped, and staff aren't" {
  with_server(() => {
    expect send("left", "REGISTER A 200 clean 50") == "OK clean"
    wait(50s)
    expect send("right", "PING") == "OK"
    expect receive("left", 11s) == "BYE idle"
    expect send("right", "REGISTER A 200 clean 50") == "OK clean"
    expect send("ann", "PING") == "OK"
  })
}

test "a bank is refused unless it has one name and a percentage" {
  expect parse_banks(["ean32=32.5"]) == [Bank { name: "ean32", oxygen: 32.5 }]
  for banks in ["", "air", "air=", "=21", "air=-1", "oxygen=100.1", "a=40.04", "a=21 a=100"] {
    expect parse_banks(banks.words().map(word => copy word)) fails error.Error { .. }
  }
}

test "the server won't start with a share of oxygen that is written as a fraction" {
  bank = each("oxygen=1.0", "oxygen=1", "ean50=0.5", "ean32=0.32", "air=.209")
  expect_not_to_start(["--listen", address, "--bank", bank], "write a percentage")
}

test "the server starts with a bank that has no oxygen, or just over 1%" {
  with_settings(["--listen", address, "--bank", each("helium=0", "lean=1.1")], since => {
    expect since.output().contains("listening")
    sign_in("STATION", "left")
  })
}

test "a bank has just the oxygen that it was given" (oxygen: OxygenShare) {
  expect parse_banks(["mix={oxygen}"]) == [Bank { name: "mix", oxygen }]
}

test "whether a mix is written as a percentage or a fraction, it's read rightly or refused" {
  for thousandths in 0..=1_000 {
    real = Percent.units(thousandths)
    as_percentage = parse_bank("mix={F64(thousandths) / 10}")?.oxygen
    as_fraction = parse_bank("mix={F64(thousandths) / 1_000}")?.oxygen
    expect as_fraction is none or as_fraction == real
    expect if 0 < real <= 1 { as_percentage is none } else { as_percentage == real }
  }
}

test "a valve opens only when that's safe, and each refusal says why" {
  with_server(() => {
    expect send("left", "REGISTER A 200 unclean 50") == "OK unclean"
    expect send("left", "REGISTER B 200 clean 200") == "OK clean"
    expect send("left", "OPEN A helium") == "ERR unknown_bank"
    expect send("left", "OPEN C air") == "ERR not_registered"
    expect send("right", "OPEN A air") == "ERR not_registered"
    expect send("left", "OPEN A oxygen") == "ERR not_clean"
    expect send("left", "OPEN B air") == "ERR full"
    expect send("left", "OPEN A ean40") == "OK"
    expect send("left", "OPEN A air") == "ERR already_open"
    expect send("right", "CLOSE A") == "ERR not_registered"
    expect send("left", "CLOSE A") == "OK"
    expect send("left", "CLOSE A") == "OK"
  })
}

test "a valve closes when its cylinder or its station goes, and at a shutdown" {
  with_server(() => {
    since = checkpoint()
    for (station, serial) in [("left", "A"), ("left", "B"), ("right", "C")] {
      start_fill(station, serial, "air")
    }

    expect send("left", "UNREGISTER A") == "OK"
    expect since.was_logged("closed air onto A: unregistered")

    close("left")
    wait(10ms)
    expect since.was_logged("closed air onto B: disconnected")
    expect not since.was_logged("closed air onto C")

    send_sigterm()
    expect since.was_logged("closed air onto C: disconnected")
    expect receive("right") == "BYE shutdown"
    expect since.exit_codes() == [0]
  })
}

fn send_sighup() { reload_config([]) }

test "closing the server's terminal shuts it down" {
  with_server(() => {
    since = checkpoint()
    start_fill("left", "G", "oxygen")
    send_sighup()
    expect receive("left") == "BYE shutdown"
    expect since.was_logged("closed oxygen onto G: disconnected")
    close("left")
    wait(5s)
    expect since.exit_codes() == [0]
  })
}

test "a shutdown closes the valves of stations that are mid-line or have stopped reading" {
  with_server(() => {
    since = checkpoint()
    start_fill("left", "A", "air")
    start_fill("right", "B", "air")
    _ = write_bytes("left", "READING A 5", 0s)
    _ = write_bytes("right", "OPEN B air\n".repeat(3_000), 0s)
    wait(100ms)

    send_sigterm()
    for serial in ["A", "B"] {
      expect since.was_logged("closed air onto {serial}: disconnected")
    }

    expect since.exit_codes() == [0]
  })
}

test "a blend takes oxygen, a reading, and then air" {
  with_server(() => {
    start_fill("left", "A", "oxygen")
    wait(3s)
    expect send("left", "READING A 51") == "OK open"
    expect send("left", "CLOSE A") == "OK"
    expect send("left", "OPEN A air") == "ERR needs_reading"
    wait(1s)
    expect send("left", "READING A 51.2") == "OK closed"
    expect send("left", "OPEN A air") == "OK"
  })
}

test "a reading that rose too fast closes that valve, and no other" {
  with_server(() => {
    start_fill("left", "A", "air")
    start_fill("left", "B", "air")
    wait(3s)
    expect send("right", "READING A 60") == "ERR not_registered"
    expect send("right", "READING A ?") == "ERR not_registered"
    expect send("left", "READING A 52") == "CLOSED A too_fast\nOK closed"
    expect send("left", "READING B 51") == "OK open"
  })
}

test "a station can't get around the limit by filling in bursts" {
  with_server(() => {
    start_fill("left", "A", "oxygen", "0")
    expect send("left", "CLOSE A\nREADING A 80\nOPEN A oxygen") == "OK\nOK closed\nERR too_fast"
    expect send("left", "UNREGISTER A\nREGISTER A 200 clean 80\nOPEN A oxygen")
      == "OK\nOK clean\nERR too_fast"
  })
}

// Runs a scenario under a limit of 10 bar a second.
fn with_fast_limit(scenario: fn()) {
  with_server(() => {
    expect send("ann", "LIMIT 600") == "OK"
    scenario()
  })
}

test "after a rise that was too fast, no bank opens until the limit allows for it" {
  with_fast_limit(() => {
    start_fill("left", "A", "oxygen")
    expect send("left", "READING A 80") == "CLOSED A too_fast\nOK closed"
    expect send("left", "OPEN A oxygen") == "ERR needs_reading"
    expect send("left", "READING A 80") == "OK closed"
    expect send("left", "OPEN A oxygen\nOPEN A air") == "ERR too_fast\nERR too_fast"
    wait(1.5s)  // That's 2 seconds after the opening.
    expect send("left", "OPEN A oxygen") == "ERR too_fast"
    wait(1.9s)
    expect send("left", "OPEN A oxygen") == "OK"
  })
}

test "the wait follows a cylinder to another station, and other refusals come first" {
  hangs_up = each(false, true)
  with_fast_limit(() => {
    start_fill("left", "B", "oxygen", "0")
    expect send("left", "CLOSE B\nREADING B 80\nOPEN B oxygen") == "OK\nOK closed\nERR too_fast"
    if hangs_up { close("left") } else { expect send("left", "UNREGISTER B") == "OK" }
    wait(10ms)

    expect send("right", "REGISTER b 200 unclean 80") == "OK unclean"
    expect send("right", "OPEN b helium") == "ERR unknown_bank"
    expect send("right", "OPEN b oxygen") == "ERR not_clean"
    expect send("right", "OPEN b air") == "ERR too_fast"
    expect send("right", "READING b 200\nOPEN b air") == "OK closed\nERR full"
  })
}

test "a low enough reading ends the wait, so a gauge's spike doesn't hold up a fill" {
  with_fast_limit(() => {
    start_fill("left", "C", "air")
    expect send("left", "READING C 150") == "CLOSED C too_fast\nOK closed"
    expect send("left", "READING C 50\nOPEN C air") == "OK closed\nOK"
  })
}

test "a cylinder doesn't wait if it rose within the limit, or has never had a valve open" {
  with_fast_limit(() => {
    start_fill("left", "D", "oxygen")
    wait(1.9s)
    expect send("left", "CLOSE D\nREADING D 65\nOPEN D air") == "OK\nOK closed\nOK"
    expect send("left", "REGISTER E 200 clean 50\nREADING E 150\nOPEN E air")
      == "OK clean\nOK closed\nOK"
  })
}

test "a reading at the rated pressure closes the valve, which then won't open" {
  with_server(() => {
    start_fill("left", "A", "air", "199")
    wait(2s)
    expect send("left", "READING A 200") == "CLOSED A full\nOK closed"
    expect send("left", "READING A 200\nOPEN A air") == "OK closed\nERR full"
  })
}

test "a reading that isn't a pressure closes the valve" {
  with_server(() => {
    for serial, word in ["-1", "NaN", "1500", "", "50 bar"] {
      start_fill("left", "{serial}", "air")
      expect send("left", "READING {serial} {word}")
        == "CLOSED {serial} bad_reading\nERR bad_pressure"
      expect send("left", "OPEN {serial} air") == "ERR needs_reading"
    }
  })
}

test "a reading that isn't a pressure keeps a closed valve closed until a good one comes" {
  with_server(() => {
    expect send("left", "REGISTER A 200 clean 50\nREADING A ?") == "OK clean\nERR bad_pressure"
    expect send("left", "OPEN A air") == "ERR needs_reading"
    expect send("left", "READING A 50\nOPEN A air") == "OK closed\nOK"
  })
}

test "a gauge that drops to zero closes the valve, and the cylinder doesn't wait for it" {
  with_server(() => {
    start_fill("left", "B", "air", "150", rated: 207)
    wait(900ms)
    expect send("left", "READING B 0") == "CLOSED B bad_reading\nOK closed"
    expect send("left", "OPEN B air") == "ERR needs_reading"
    wait(800ms)
    expect send("left", "READING B 150.5\nOPEN B air") == "OK closed\nOK"
  })
}

test "a reading may fall 10 bar while the valve is open, and any amount while it's closed" {
  with_flags(each("", "--gauge-step 5"), () => {
    start_fill("left", "C", "air", "150", rated: 207)
    expect send("left", "READING C 140\nREADING C 130") == "OK open\nOK open"
    expect send("left", "READING C 119.99") == "CLOSED C bad_reading\nOK closed"
    expect send("left", "READING C 0\nOPEN C air") == "OK closed\nOK"
  })
}

test "a valve with no readings is closed after ten seconds, whatever else its station sends" {
  with_server(() => {
    start_fill("left", "A", "air")
    start_fill("left", "B", "air")
    wait(9s)
    expect send("left", "PING\nOPEN A air\nREADING B 51") == "OK\nERR already_open\nOK open"
    expect receive("left", 500ms) == ""
    expect receive("left", 500ms) == "CLOSED A silent"
    expect send("left", "OPEN A air") == "ERR needs_reading"
    expect send("left", "READING A 51\nREADING B 51") == "OK closed\nOK open"
  })
}

test "--silence sets how long a valve may go without a reading" {
  with_flags("--silence 2s", () => {
    start_fill("left", "A", "air")
    expect receive("left", 1.8s) == ""
    expect receive("left", 200ms) == "CLOSED A silent"
  })
}

test "a valve doesn't open on an old reading, whatever else its station has sent" {
  with_flags("--silence 2s", () => {
    expect send("left", "REGISTER F 200 clean 50") == "OK clean"
    for _ in 0..3 {
      wait(900ms)
      expect send("left", "PING") == "OK"
    }

    expect send("left", "OPEN F air") == "ERR needs_reading"
    expect send("left", "READING F 50\nOPEN F air") == "OK closed\nOK"
  })
}

test "an old reading is refused after a full or unclean cylinder, and before a fast rise" {
  with_flags("--silence 2s", () => {
    expect send("left", "REGISTER A 200 unclean 200") == "OK unclean"
    start_fill("left", "B", "air")
    expect send("left", "CLOSE B\nREADING B 80\nOPEN B air") == "OK\nOK closed\nERR too_fast"
    wait(2s)
    expect send("left", "OPEN A oxygen\nOPEN A air\nOPEN B air")
      == "ERR not_clean\nERR full\nERR needs_reading"
  })
}

test "a valve is closed before a cylinder can pass its rating between two readings" {
  with_server(() => {
    start_fill("left", "A", "air", "199")
    expect receive("left", 2.8s) == ""
    expect receive("left", 200ms) == "CLOSED A near_rated"
  })
}

// At the limit, this cylinder reaches its rating 6 seconds after the valve opens.
test "a reading that the network held up doesn't take a fill past the rating" {
  with_server(() => {
    start_fill("left", "A", "air", "198")
    wait(3.9s)
    expect send("left", "READING A 198.33") == "OK open"  // It was taken 3 seconds ago.
    expect receive("left", 1.8s) == ""
    expect receive("left", 200ms) == "CLOSED A near_rated"
  })
}

test "a reading that was on its way as the valve closed doesn't open it onto a full cylinder" {
  with_server(() => {
    start_fill("left", "A", "air", "199")
    expect receive("left", 3s) == "CLOSED A near_rated"

    // It was taken 0.3 seconds into the fill.
    expect send("left", "READING A 199.1") == "OK closed"
    expect send("left", "OPEN A air") == "ERR needs_reading"

    // The next one was taken with the valve closed, so it shows how much room there is.
    expect send("left", "READING A 199.9") == "OK closed"
    expect send("left", "OPEN A air") == "OK"
  })
}

test "a station that stops reading its replies can't keep a valve open or delay the others" {
  with_server(() => {
    since = checkpoint()
    start_fill("left", "A", "air")
    _ = write_bytes("left", "OPEN A air\n".repeat(3_000), 0s)
    expect send("right", "PING") == "OK"
    wait(10s)
    expect since.was_logged("closed air onto A: silent")
  })
}

test "a station can't do what staff do" {
  with_server(() => {
    for line in ["VALVES", "CLEAN A", "UNCLEAN A", "LIMIT", "LIMIT 1000"] {
      expect send("left", line) == "ERR staff_only"
    }
  })
}

test "staff see the open valves, in order of serial" {
  with_server(() => {
    expect send("ann", "VALVES") == "OK 0"
    start_fill("left", "B", "oxygen", "12.5")
    start_fill("right", "A", "air")
    expect send("left", "REGISTER C 200 clean 50") == "OK clean"
    expect send("ann", "VALVES") == "OK 2\nA air right 50.00 200.00\nB oxygen left 12.50 200.00"
  })
}

test "whatever a station is called, staff see its pressures in their columns, or nothing starts" {
  character = Char(u8(each(1..128)))
  if character == ':' { return }  // That ends the name.

  name = "whip{character}2"
  with_settings(usual_with("") + ["STATION_TOKENS={name}:left-0123456789abcdef"], since => {
    if since.exit_codes() == [2] {
      expect not name.bytes.all(byte => byte.is_letter() or byte.is_digit())
      return
    }

    _ = send("left", "STATION left-0123456789abcdef")
    start_fill("left", "A", "air")
    sign_in("STAFF", "ann")
    expect send("ann", "VALVES").words().list() == ["OK", "1", "A", "air", name, "50.00", "200.00"]
  })
}

test "a cylinder takes rich gas once staff mark it clean" {
  with_server(() => {
    expect send("left", "REGISTER A 200 unclean 50\nOPEN A oxygen") == "OK unclean\nERR not_clean"
    expect send("ann", "CLEAN a") == "OK"
    expect send("left", "OPEN A oxygen") == "OK"
  })
}

test "withdrawing a mark shuts off rich gas, and lets a lean fill carry on" {
  with_server(() => {
    start_fill("left", "A", "oxygen")
    start_fill("left", "B", "ean40")
    expect send("ann", "UNCLEAN A\nUNCLEAN B\nVALVES") == "OK\nOK\nOK 1\nB ean40 left 50.00 200.00"
    expect receive("left") == "CLOSED A not_clean"
    expect send("left", "READING A 50\nOPEN A oxygen") == "OK closed\nERR not_clean"
  })
}

test "a withdrawn mark follows the cylinder to any whip, until staff give it back" {
  with_server(() => {
    expect send("ann", "UNCLEAN A") == "OK"
    expect send("left", "REGISTER a 200 clean 50\nUNREGISTER A") == "OK unclean\nOK"
    expect send("right", "REGISTER A 200 clean 50\nOPEN A oxygen") == "OK unclean\nERR not_clean"
    expect send("right", "UNREGISTER A") == "OK"
    expect send("bob", "CLEAN A") == "OK"
    start_fill("left", "A", "oxygen")
  })
}

test "when a request for oxygen races a withdrawal, the valve ends up closed" {
  with_server(() => {
    expect send("left", "REGISTER A 200 clean 50") == "OK clean"
    (station, staff) = simulate(only: [], () => {
      tasks.all(() => send("left", "OPEN A oxygen"), () => send("ann", "UNCLEAN A\nVALVES"))
    })

    expect staff == "OK\nOK 0"
    expect station is "ERR not_clean" | "OK\nCLOSED A not_clean"
  })
}

test "a new limit applies to a fill that is under way" {
  with_server(() => {
    start_fill("left", "A", "air")
    expect send("ann", "LIMIT\nLIMIT 60\nLIMIT") == "OK 20\nOK\nOK 60"
    wait(3s)
    expect send("left", "READING A 53") == "OK open"
    expect send("ann", "LIMIT 4") == "OK"
    wait(3s)
    expect send("left", "READING A 53.5") == "CLOSED A too_fast\nOK closed"
  })
}

fn restart_after_power_loss() {
  power_loss()
  start([])
  for name in ["left", "ann"] { close(name) }
  sign_in("STATION", "left")
  sign_in("STAFF", "ann")
}

test "marks and the limit survive a power failure, and no valve does" {
  with_server(() => {
    start_fill("left", "C", "air")
    expect send("ann", "UNCLEAN A\nUNCLEAN B\nCLEAN B\nLIMIT 4") == "OK\nOK\nOK\nOK"

    restart_after_power_loss()
    expect send("ann", "LIMIT\nVALVES") == "OK 4\nOK 0"
    expect send("left", "REGISTER A 200 clean 50") == "OK unclean"
    expect send("left", "REGISTER B 200 clean 50") == "OK clean"
  })
}

test "a slow disk delays the answer to staff, but not the valves" {
  with_server(() => {
    start_fill("left", "A", "oxygen")
    start_fill("right", "B", "oxygen")
    set_disk_fault(:slow(5s))
    expect send("ann", "UNCLEAN A") == ""
    expect send("bob", "UNCLEAN B") == ""
    expect receive("left") == "CLOSED A not_clean"
    expect receive("right") == "CLOSED B not_clean"
    expect send("left", "OPEN A oxygen") == "ERR not_clean"
    expect receive("ann", 30s) == "OK"
    expect receive("bob", 30s) == "OK"
  })
}

test "a withdrawal that can't be saved still shuts off the gas, and staff are told" {
  with_server(() => {
    start_fill("left", "A", "oxygen")
    set_disk_fault(:full)
    expect send("ann", "UNCLEAN A") == "ERR not_saved"
    expect receive("left") == "CLOSED A not_clean"

    set_disk_fault(:ok)
    expect send("ann", "UNCLEAN A") == "OK"
    restart_after_power_loss()
    expect send("left", "REGISTER A 200 clean 50") == "OK unclean"
  })
}

test "when two of the staff disagree at once, what's saved is what was in force" {
  with_server(() => {
    replies = simulate(only: [], () => {
      tasks.all(() => send("ann", "CLEAN A\nLIMIT 5"), () => send("bob", "UNCLEAN A\nLIMIT 7"))
    })

    expect replies == ("OK\nOK", "OK\nOK")
    before = (send("left", "REGISTER A 200 clean 50"), send("ann", "LIMIT"))

    restart_after_power_loss()
    expect (send("left", "REGISTER A 200 clean 50"), send("ann", "LIMIT")) == before
  })
}

// This runs many times, with a crash, a power loss, a full disk or a failed sync at each step.
test "whatever fails, a withdrawal that was acknowledged is kept" {
  with_server(() => {
    reply = simulate(() => send("ann", "UNCLEAN A"))

    restart_after_power_loss()
    registered = send("left", "REGISTER A 200 clean 50")
    expect registered == "OK unclean" or (registered == "OK clean" and reply != "OK")
  })
}

// ## Inspection records

test "a record survives a restart, and both staff and stations may read it" {
  with_server(() => {
    since = checkpoint()
    expect send("bob", "INSPECT A 300 unclean 2028-01-07T17:30:00Z") == "OK"
    expect send("ann", "RECORD A") == "OK A 300.00 unclean 2028-01-07T17:30:00Z bob"
    expect since.was_logged("A 300.00 unclean 2028-01-07T17:30:00Z bob")
    expect send("ann", "INSPECT a 207 clean 2999-01-01") == "OK"

    restart_after_power_loss()
    for name in ["ann", "left"] {
      expect send(name, "RECORD A") == "OK A 207.00 clean 2999-01-01T00:00:00Z ann"
    }
  })
}

test "the lower of the record's rating and the station's is in force, even after a restart" {
  with_server(() => {
    expect send("ann", "INSPECT a 207 clean 2999-01-01") == "OK"
    restart_after_power_loss()
    expect send("left", "REGISTER A 300 clean 210\nOPEN A air") == "OK clean\nERR full"
    expect send("left", "READING A 100\nOPEN A oxygen") == "OK closed\nOK"
    expect send("ann", "VALVES") == "OK 1\nA oxygen left 100.00 207.00"
    expect send("left", "UNREGISTER A\nREGISTER A 200 clean 100\nOPEN A air") == "OK\nOK clean\nOK"
    expect send("ann", "VALVES") == "OK 1\nA air left 100.00 200.00"
  })
}

test "a rating that is lowered during a fill closes the valve, or sets where the fill stops" {
  with_server(() => {
    start_fill("left", "C", "air", "220", rated: 300)
    expect send("ann", "INSPECT C 232 clean 2999-01-01\nVALVES")
      == "OK\nOK 1\nC air left 220.00 232.00"
    expect send("ann", "INSPECT C 207 clean 2999-01-01\nVALVES") == "OK\nOK 0"
    expect receive("left") == "CLOSED C full"

    start_fill("left", "D", "air", "206", rated: 300)
    expect send("ann", "INSPECT D 207 clean 2999-01-01") == "OK"
    expect receive("left", 2.7s) == ""
    expect receive("left", 200ms) == "CLOSED D near_rated"
  })
}

test "a fill goes on toward a higher rating, but never above its station's" {
  with_server(() => {
    expect send("ann", "INSPECT A 51 clean 2999-01-01\nINSPECT B 51 clean 2999-01-01") == "OK\nOK"
    for serial in ["A", "B", "C"] { start_fill("left", serial, "air") }
    expect send("ann", "INSPECT A 300 clean 2999-01-01\nFORGET B\nINSPECT C 51 clean 2999-01-01")
      == "OK\nOK\nOK"
    expect send("left", "READING C 51") == "CLOSED C full\nOK closed"
    expect receive("left", 5s) == ""
    expect send("ann", "VALVES") == "OK 2\nA air left 50.00 200.00\nB air left 50.00 200.00"
  })
}

test "a record's mark is the one that CLEAN and UNCLEAN change, and it outlasts the record" {
  with_server(() => {
    since = checkpoint()
    expect send("ann", "INSPECT B 207 unclean 2999-01-01") == "OK"
    expect send("left", "REGISTER B 300 clean 50\nOPEN B oxygen") == "OK unclean\nERR not_clean"
    expect send("bob", "CLEAN B\nRECORD B") == "OK\nOK B 207.00 clean 2999-01-01T00:00:00Z ann"
    expect send("left", "OPEN B oxygen") == "OK"
    expect send("bob", "UNCLEAN B\nRECORD B") == "OK\nOK B 207.00 unclean 2999-01-01T00:00:00Z ann"
    expect receive("left") == "CLOSED B not_clean"
    expect send("ann", "FORGET B\nFORGET B\nRECORD B") == "OK\nOK\nERR no_record"
    expect since.was_logged("removed any record of B")

    restart_after_power_loss()
    expect send("left", "RECORD B\nREGISTER B 300 clean 50") == "ERR no_record\nOK unclean"
  })
}

test "an inspection marks a cylinder on a whip at once, and its next station is still believed" {
  with_server(() => {
    expect send("left", "REGISTER A 200 unclean 50") == "OK unclean"
    expect send("ann", "INSPECT A 200 clean 2999-01-01") == "OK"
    expect send("left", "OPEN A oxygen") == "OK"
    start_fill("left", "B", "ean40")
    expect send("ann", "INSPECT A 200 unclean 2999-01-01\nINSPECT B 200 unclean 2999-01-01\nVALVES")
      == "OK\nOK\nOK 1\nB ean40 left 50.00 200.00"
    expect receive("left") == "CLOSED A not_clean"

    expect send("ann", "INSPECT A 200 clean 2999-01-01") == "OK"
    expect send("left", "UNREGISTER A\nREGISTER A 200 unclean 50\nOPEN A oxygen\nRECORD A")
      == "OK\nOK unclean\nERR not_clean\nOK A 200.00 clean 2999-01-01T00:00:00Z ann"
  })
}

// Waits for the clock's next whole second, and returns the time that is `delay` after it.
fn whole_second_in(delay: Duration) -> time.Timestamp {
  second = Clock.now().round_up(1s)
  wait(second - Clock.now())
  time.Timestamp.of(second + delay)
}

test "a valve closes unasked at its due time, and stays closed until an inspection and a reading" {
  with_server(() => {
    expect send("ann", "INSPECT E 207 clean {whole_second_in(3s)}") == "OK"
    start_fill("left", "E", "air", rated: 207)
    expect receive("left", 2.7s) == ""
    expect receive("left", 200ms) == "CLOSED E overdue"
    expect send("left", "OPEN E air") == "ERR overdue"
    expect send("ann", "INSPECT E 207 clean 2999-01-01") == "OK"
    expect send("left", "OPEN E air") == "ERR needs_reading"
    expect send("left", "READING E 50\nOPEN E air") == "OK closed\nOK"
  })
}

test "an inspection or a removal during a fill moves the time at which its valve closes" {
  with_server(() => {
    soon = whole_second_in(3s)
    for serial in ["A", "B", "C"] { start_fill("left", serial, "air") }
    for serial in ["A", "B", "C"] {
      expect send("ann", "INSPECT {serial} 200 clean {soon}") == "OK"
    }

    expect send("ann", "INSPECT A 200 clean 2999-01-01\nFORGET B") == "OK\nOK"
    expect receive("left", 3s) == "CLOSED C overdue"
    expect receive("left", 3s) == ""
  })
}

test "a due time in the past takes a cylinder out of service, with just one notice" {
  with_server(() => {
    start_fill("left", "F", "oxygen", rated: 207)
    expect send("ann", "INSPECT F 40 unclean 2000-01-01") == "OK"
    expect receive("left") == "CLOSED F overdue"
    expect send("left", "OPEN F oxygen") == "ERR overdue"
    expect send("ann", "CLEAN F") == "OK"
    expect send("left", "OPEN F oxygen") == "ERR overdue"

    restart_after_power_loss()
    expect send("left", "REGISTER F 207 clean 50\nOPEN F oxygen") == "OK clean\nERR overdue"
  })
}

test "a valve closes by its next reading if the clock is set past its due time" {
  with_server(() => {
    expect send("ann", "INSPECT A 200 clean {whole_second_in(1h)}") == "OK"
    start_fill("left", "A", "air")
    move_clock(2h)
    expect send("left", "READING A 50") == "CLOSED A overdue\nOK closed"
  })
}

test "setting the clock back puts off a due time, and not a valve's deadline" {
  with_server(() => {
    expect send("ann", "INSPECT A 200 clean {whole_second_in(3s)}") == "OK"
    start_fill("left", "A", "air")
    move_clock(-1h)
    expect receive("left", 9.7s) == ""
    expect receive("left", 400ms) == "CLOSED A silent"
  })
}

test "--require-record keeps rich gas, or any gas, out of a cylinder that has no record" {
  (required, lean_reply) = each(("rich", "OK"), ("all", "ERR no_record"))
  with_flags("--require-record {required}", () => {
    expect send("left", "REGISTER G 207 clean 50\nOPEN G oxygen") == "OK clean\nERR no_record"
    expect send("ann", "INSPECT G 207 clean 2999-01-01") == "OK"
    expect send("left", "OPEN G oxygen") == "OK"
    expect send("ann", "FORGET G\nVALVES") == "OK\nOK 0"
    expect receive("left") == "CLOSED G no_record"
    expect send("left", "READING G 50\nOPEN G ean40") == "OK closed\n{lean_reply}"
  })
}

test "removing a record lets a lean fill carry on, unless all gas needs one" {
  (required, notice) = each(("rich", ""), ("all", "CLOSED A no_record"))
  with_flags("--require-record {required}", () => {
    expect send("ann", "INSPECT A 200 clean 2999-01-01") == "OK"
    start_fill("left", "A", "ean40")
    expect send("ann", "FORGET A") == "OK"
    expect receive("left") == notice
  })
}

test "a missing record is refused after an open valve, and before an unclean or full cylinder" {
  with_flags("--require-record rich", () => {
    start_fill("left", "A", "air")
    expect send("left", "OPEN A oxygen\nREGISTER B 200 unclean 200\nOPEN B oxygen")
      == "ERR already_open\nOK unclean\nERR no_record"
  })
}

test "the server won't start with any other value of --require-record" {
  expect_not_to_start(usual_with("--require-record {each("some", "none", "RICH", "r", "")}"))
}

test "staff see the records that are due, by due time and then serial" {
  with_server(() => {
    expect send("ann", "INSPECT H 300 clean 2999-01-01") == "OK"
    expect send("ann", "INSPECT K 232 clean 2001-06-01") == "OK"
    expect send("ann", "INSPECT J 207 unclean 2001-06-01T00:00:00Z") == "OK"
    overdue = "J 207.00 unclean 2001-06-01T00:00:00Z ann\nK 232.00 clean 2001-06-01T00:00:00Z ann"
    expect send("ann", "DUE") == "OK 2\n{overdue}"
    expect send("ann", "DUE 2999-01-01")
      == "OK 3\n{overdue}\nH 300.00 clean 2999-01-01T00:00:00Z ann"
    expect send("ann", "DUE 2001-05-31T23:59:59Z") == "OK 0"
  })
}

test "plain DUE goes by the clock, and lists what is in force before it's saved" {
  with_server(() => {
    soon = whole_second_in(2s)
    set_disk_fault(:slow(5s))
    expect write_bytes("bob", "INSPECT A 207 clean {soon}\n", 100ms).bytes().is_empty()
    expect send("ann", "DUE") == "OK 0"
    wait(2s)
    expect send("ann", "DUE\nPING") == "OK 1\nA 207.00 clean {soon} bob\nOK"
    expect receive("bob", 30s) == "OK"
  })
}

test "an inspection with a bad date, or from a station, changes nothing" {
  with_server(() => {
    for due in ["2027-02-29", "2027-1-7", "2027-01-07T12:00:00", "3000-01-01"] {
      expect send("ann", "INSPECT L 207 clean {due}\nRECORD L") == "ERR bad_date\nERR no_record"
    }

    expect send("ann", "INSPECT L 207 clean 2028-02-29") == "OK"
    for line in ["DUE", "FORGET L", "INSPECT L 300 clean 2999-01-01"] {
      expect send("left", line) == "ERR staff_only"
    }

    expect send("left", "RECORD L") == "OK L 207.00 clean 2028-02-29T00:00:00Z ann"
  })
}

test "an inspection or a removal that can't be saved is in force, and staff are told" {
  with_server(() => {
    expect send("ann", "INSPECT B 207 clean 2999-01-01") == "OK"
    set_disk_fault(:full)
    expect send("ann", "INSPECT A 207 clean 2999-01-01\nFORGET B") == "ERR not_saved\nERR not_saved"
    records = "OK A 207.00 clean 2999-01-01T00:00:00Z ann\nERR no_record"
    expect send("left", "RECORD A\nRECORD B") == records

    set_disk_fault(:ok)
    expect send("ann", "INSPECT A 207 clean 2999-01-01\nFORGET B") == "OK\nOK"
    restart_after_power_loss()
    expect send("left", "RECORD A\nRECORD B") == records
  })
}

test "when two of the staff change a record at once, what's saved is what was in force" {
  with_server(() => {
    replies = simulate(
      only: [],
      () => tasks.all(
        () => send("ann", "INSPECT A 207 unclean 2998-01-01\nCLEAN A"),
        () => send("bob", "FORGET A\nINSPECT A 232 unclean 2999-01-01"),
      ),
    )

    expect replies == ("OK\nOK", "OK\nOK")
    before = send("left", "RECORD A")

    restart_after_power_loss()
    expect send("left", "RECORD A") == before
  })
}

test "whatever fails, an inspection is saved whole or not at all, and is kept once acknowledged" {
  with_server(() => {
    expect send("bob", "INSPECT A 300 clean 2998-01-01") == "OK"
    reply = simulate(() => send("ann", "INSPECT A 207 unclean 2999-01-01"))

    restart_after_power_loss()
    record = send("left", "RECORD A")
    expect record == "OK A 207.00 unclean 2999-01-01T00:00:00Z ann"
      or (record == "OK A 300.00 clean 2998-01-01T00:00:00Z bob" and reply != "OK")
  })
}

// The second FORGET finds no record in force, but the first may not have been saved.
test "whatever fails, a record stays forgotten once that is acknowledged" {
  with_server(() => {
    expect send("ann", "INSPECT A 207 clean 2999-01-01") == "OK"
    replies = simulate(() => send("ann", "FORGET A\nFORGET A"))

    restart_after_power_loss()
    record = send("left", "RECORD A")
    expect record == "ERR no_record"
      or (record == "OK A 207.00 clean 2999-01-01T00:00:00Z ann" and not replies.contains("OK"))
  })
}

// ## Gauges that move in steps

test "a gauge's first step isn't too fast, and staff see the reading as it was sent" {
  (reading, listed) = each(("51", "51.00"), ("50.37", "50.37"))
  with_flags("--gauge-step 1", () => {
    expect start_fill_and_send("A", "READING A {reading}") == "OK open"
    expect send("ann", "VALVES") == "OK 1\nA air left {listed} 207.00"
  })
}

test "with a step of 0, or none given, a bar in a moment is too fast" {
  with_flags(each("--gauge-step 0", ""), () => {
    expect start_fill_and_send("A", "READING A 51") == "CLOSED A too_fast\nOK closed"
  })
}

// Opens air onto a cylinder at 50 bar, and sends a reading after each interval.
fn expect_to_stay_open(interval: Duration, readings: Str) {
  start_fill("left", "B", "air", rated: 207)
  for reading in readings.words() {
    wait(interval - 100ms)
    expect send("left", "READING B {reading}") == "OK open"
  }
}

test "a fill at 18 bar a minute can be read each half second, with 1 bar steps" {
  with_flags("--gauge-step 1", () => {
    expect_to_stay_open(500ms, "50 51 51 51 51 51 51 52 52 52 52 52 52 52 53")
  })
}

test "a fill at 10 bar a minute can be read five times a second, with 0.1 bar steps" {
  with_flags("--gauge-step 0.1", () => {
    expect_to_stay_open(
      200ms,
      "50 50 50.1 50.1 50.1 50.2 50.2 50.2 50.3 50.3 50.3 50.4 50.4 50.4 50.5",
    )
  })
}

test "a jump that a step can't explain closes the valve, and the cylinder has to wait" {
  with_flags("--gauge-step 1", () => {
    expect start_fill_and_send("D", "READING D 52") == "CLOSED D too_fast\nOK closed"
    expect send("left", "READING D 52\nOPEN D air") == "OK closed\nERR too_fast"
    wait(1.8s)  // That's 2 seconds after the opening.
    expect send("left", "OPEN D air") == "ERR too_fast"
    wait(3.9s)
    expect send("left", "OPEN D air") == "OK"

    // It may really have held 52.99 bar, so the new fill's first step can come at once.
    expect send("left", "READING D 53") == "OK open"
  })
}

// Tries OPEN each half second, and returns how long it was refused for.
fn serve_wait(serial: Str) -> Duration {
  for tries in 0..20 {
    reply = send("left", "OPEN {serial} air")
    if reply == "OK" { return 500ms * tries }
    expect reply == "ERR too_fast"
    wait(400ms)
  }

  panic("the wait didn't end")
}

test "after a wait, a change of bank doesn't stop a slow fill or hold it back" {
  with_flags("--gauge-step 1 --bank ean32=32", () => {
    expect start_fill_and_send("G", "READING G 52\nREADING G 52")
      == "CLOSED G too_fast\nOK closed\nOK closed"
    expect 3s <= serve_wait("G") <= 6s
    expect send("left", "CLOSE G\nREADING G 52\nOPEN G ean32") == "OK\nOK closed\nOK"
    wait(900ms)
    expect send("left", "READING G 53") == "OK open"
    expect send("left", "CLOSE G\nREADING G 53\nOPEN G air") == "OK\nOK closed\nOK"
  })
}

test "after a wait that cooling has shortened, a slow fill isn't stopped" {
  with_flags("--gauge-step 1", () => {
    expect start_fill_and_send("H", "READING H 52") == "CLOSED H too_fast\nOK closed"
    wait(900ms)
    expect send("left", "READING H 51") == "OK closed"
    expect serve_wait("H") <= 2s
    wait(900ms)
    expect send("left", "READING H 52") == "OK open"
  })
}

test "OPEN allows for a step in the pressure that another station registers, and for no more" {
  (pressure, reply) = each(("51", "OK"), ("53", "ERR too_fast"))
  with_flags("--gauge-step 1", () => {
    expect start_fill_and_send("E", "UNREGISTER E") == "OK"
    expect send("right", "REGISTER E 207 clean {pressure}\nOPEN E air") == "OK clean\n{reply}"
  })
}

test "a station doesn't get another step by reading, reopening or registering again" {
  (lines, replies) = each(
    ("READING A 52", "CLOSED A too_fast\nOK closed"),
    ("CLOSE A\nREADING A 52\nOPEN A air", "OK\nOK closed\nERR too_fast"),
    ("UNREGISTER A\nREGISTER A 200 clean 52\nOPEN A air", "OK\nOK clean\nERR too_fast"),
    (
      "CLOSE A\nREADING A 51\nOPEN A air\nREADING A 52",
      "OK\nOK closed\nOK\nCLOSED A too_fast\nOK closed",
    ),
  )

  with_flags("--gauge-step 1", () => {
    start_fill("left", "A", "air")
    expect send("left", "READING A 51") == "OK open"
    expect send("left", lines) == replies
  })
}

test "the server won't start unless the step is 0 to 5 bar, with up to two decimals" {
  expect_not_to_start(usual_with("--gauge-step {each("5.01", "-1", "0.005", "one", "NaN", "")}"))
}

test "the server starts with the largest step or the smallest, and allows for it" {
  (step, reading) = each(("5", "55"), ("0.01", "50.01"))
  with_flags("--gauge-step {step}", () => {
    expect start_fill_and_send("A", "READING A {reading}") == "OK open"
  })
}

// This gauge would go on reading 205 until the cylinder held 210 bar.
test "a gauge's step can't hide a fill past the rating" {
  with_flags("--gauge-step 5", () => {
    start_fill("left", "A", "air", "200", rated: 207)
    wait(3s)
    expect send("left", "READING A 205") == "CLOSED A near_rated\nOK closed"
    expect send("left", "READING A 205\nOPEN A air") == "OK closed\nERR full"
  })
}

test "a cylinder that is a step short of its rating isn't said to be at it" {
  with_flags("--gauge-step 1", () => {
    expect send("left", "REGISTER K 207 clean 206") == "OK clean"
    expect write_bytes("left", "OPEN K air\n", 1s).bytes()
      == "ERR full that cylinder is at or too near its rated pressure\n"
  })
}

// ## Lost connections

// The station left hangs up and signs in again. That takes 100 ms.
fn reconnect() {
  close("left")
  sign_in("STATION", "left")
}

test "a station that reconnects doesn't get back the room that its fill may have used" {
  with_server(() => {
    start_fill("left", "D", "air", "206", rated: 207)
    wait(1.9s)
    reconnect()
    start_fill("left", "D", "air", "206", rated: 207)
    expect receive("left", 800ms) == ""
    expect receive("left", 200ms) == "CLOSED D near_rated"
  })
}

test "after a reconnection, a cylinder that may be full needs one reading, and others open at once" {
  with_server(() => {
    start_fill("left", "E", "air", "206", rated: 207)
    start_fill("left", "F", "air", rated: 207)
    expect receive("left", 3s) == "CLOSED E near_rated"
    wait(900ms)
    reconnect()
    expect send("left", "REGISTER E 207 clean 206\nOPEN E air") == "OK clean\nERR needs_reading"
    expect send("left", "READING E 206.6\nOPEN E air") == "OK closed\nOK"
    start_fill("left", "F", "air", rated: 207)
  })
}

// The station sent all of this just after the opening, and gave up before any reply came.
test "whatever a stalled link held up before it was lost, the next REGISTER may be as old" {
  (request, reply) = each(
    ("PING", "OK"),
    ("READING A 204", "OK open"),
    ("READING A ?", "CLOSED A bad_reading\nERR bad_pressure"),
    ("CLOSE A", "OK"),
    ("UNREGISTER A", "OK"),
  )
  reconnections = each(1, 2)

  with_server(() => {
    start_fill("left", "A", "air", "204", rated: 207)
    wait(7.9s)
    expect send("left", request) == reply
    for _ in 0..reconnections {
      reconnect()
      expect send("left", "REGISTER A 207 clean 204") == "OK clean"
    }

    // At the limit, it holds about 206.7 bar by now.
    expect send("left", "OPEN A air") == "OK"
    expect receive("left", 900ms) == "CLOSED A near_rated"
  })
}

test "a REGISTER is up to date if it's known to be from after the valve closed" {
  (request, reply, station) = each(
    ("UNREGISTER A", "OK", "left"),
    ("UNREGISTER A", "OK", "right"),
    ("READING A 206\nREADING A 206", "OK closed\nOK closed", "left"),
  )

  with_server(() => {
    start_fill("left", "A", "air", "206", rated: 207)
    expect receive("left", 3s) == "CLOSED A near_rated"
    expect send("left", request) == reply
    if request.starts_with("READING") { reconnect() }
    start_fill(station, "A", "air", "206", rated: 207)
    expect receive(station, 2.8s) == ""
  })
}
