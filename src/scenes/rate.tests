// The limit on the fill rate, what a gauge's step adds to it, and the wait after a fast rise.
import server/scenarios { close, wait }
import ../main { with_flags, with_server }
import ./clients { restart_after_power_loss, send, start_fill, start_fill_and_send }

with scenarios

test "a reading that rose too fast closes that valve, and no other" {
  with_server(() => {
    start_fill("left", "A", "air")
    start_fill("left", "B", "air")
    wait(3s)
    expect send("right", "READING A 60") == "ERR not_registered"
    expect send("right", "READING A ?") == "ERR not_registered"
    expect send("left", "READING A 52") == "CLOSED A too_fast\nOK closed"
    expect send("left", "READING B 51") == "OK open"
  })
}

test "a new limit applies to a fill that is under way" {
  with_server(() => {
    start_fill("left", "A", "air")
    expect send("ann", "LIMIT\nLIMIT 60\nLIMIT") == "OK 20\nOK\nOK 60"
    wait(3s)
    expect send("left", "READING A 53") == "OK open"
    expect send("ann", "LIMIT 4") == "OK"
    wait(3s)
    expect send("left", "READING A 53.5") == "CLOSED A too_fast\nOK closed"
  })
}

// ## Gauges that move in steps

test "a gauge's first step isn't too fast, and staff see the reading as it was sent" {
  (reading, listed) = each(("51", "51.00"), ("50.37", "50.37"))
  with_flags("--gauge-step 1", () => {
    expect start_fill_and_send("A", "READING A {reading}") == "OK open"
    expect send("ann", "VALVES") == "OK 1\nA air left {listed} 207.00"
  })
}

test "with a step of 0, or none given, a bar in a moment is too fast" {
  with_flags(each("--gauge-step 0", ""), () => {
    expect start_fill_and_send("A", "READING A 51") == "CLOSED A too_fast\nOK closed"
  })
}

// Opens air onto a cylinder at 50 bar, and sends a reading after each interval.
fn expect_to_stay_open(interval: Duration, readings: Str) {
  start_fill("left", "B", "air", rated: 207)
  for reading in readings.words() {
    wait(interval - 100ms)
    expect send("left", "READING B {reading}") == "OK open"
  }
}

test "a fill at 18 bar a minute can be read each half second, with 1 bar steps" {
  with_flags("--gauge-step 1", () => {
    expect_to_stay_open(500ms, "50 51 51 51 51 51 51 52 52 52 52 52 52 52 53")
  })
}

test "a fill at 10 bar a minute can be read five times a second, with 0.1 bar steps" {
  with_flags("--gauge-step 0.1", () => {
    expect_to_stay_open(
      200ms,
      "50 50 50.1 50.1 50.1 50.2 50.2 50.2 50.3 50.3 50.3 50.4 50.4 50.4 50.5",
    )
  })
}

test "OPEN allows for a step in the pressure that another station registers, and for no more" {
  (pressure, reply) = each(("51", "OK"), ("53", "ERR too_fast"))
  with_flags("--gauge-step 1", () => {
    expect start_fill_and_send("E", "UNREGISTER E") == "OK"
    expect send("right", "REGISTER E 207 clean {pressure}\nOPEN E air") == "OK clean\n{reply}"
  })
}

test "a station doesn't get another step by reading, reopening or registering again" {
  (lines, replies) = each(
    ("READING A 52", "CLOSED A too_fast\nOK closed"),
    ("CLOSE A\nREADING A 52\nOPEN A air", "OK\nOK closed\nERR too_fast"),
    ("UNREGISTER A\nREGISTER A 200 clean 52\nOPEN A air", "OK\nOK clean\nERR too_fast"),
    (
      "CLOSE A\nREADING A 51\nOPEN A air\nREADING A 52",
      "OK\nOK closed\nOK\nCLOSED A too_fast\nOK closed",
    ),
  )

  with_flags("--gauge-step 1", () => {
    start_fill("left", "A", "air")
    expect send("left", "READING A 51") == "OK open"
    expect send("left", lines) == replies
  })
}

// ## Waits

// Runs a scenario under a limit of 10 bar a second.
fn with_fast_limit(scenario: fn()) {
  with_server(() => {
    expect send("ann", "LIMIT 600") == "OK"
    scenario()
  })
}

test "a station can't get around the limit by filling in bursts" {
  with_server(() => {
    start_fill("left", "A", "oxygen", "0")
    expect send("left", "CLOSE A\nREADING A 80\nOPEN A oxygen") == "OK\nOK closed\nERR too_fast"
    expect send("left", "UNREGISTER A\nREGISTER A 200 clean 80\nOPEN A oxygen")
      == "OK\nOK clean\nERR too_fast"
  })
}

test "after a rise that was too fast, no bank opens until the limit allows for it" {
  with_fast_limit(() => {
    start_fill("left", "A", "oxygen")
    expect send("left", "READING A 80") == "CLOSED A too_fast\nOK closed"
    expect send("left", "OPEN A oxygen") == "ERR needs_reading"
    expect send("left", "READING A 80") == "OK closed"
    expect send("left", "OPEN A oxygen\nOPEN A air") == "ERR too_fast\nERR too_fast"
    wait(1.5s)  // That's 2 seconds after the opening.
    expect send("left", "OPEN A oxygen") == "ERR too_fast"
    wait(1.9s)
    expect send("left", "OPEN A oxygen") == "OK"
  })
}

test "the wait follows a cylinder to another station, and other refusals come first" {
  hangs_up = each(false, true)
  with_fast_limit(() => {
    start_fill("left", "B", "oxygen", "0")
    expect send("left", "CLOSE B\nREADING B 80\nOPEN B oxygen") == "OK\nOK closed\nERR too_fast"
    if hangs_up { close("left") } else { expect send("left", "UNREGISTER B") == "OK" }
    wait(10ms)

    expect send("right", "REGISTER b 200 unclean 80") == "OK unclean"
    expect send("right", "OPEN b helium") == "ERR unknown_bank"
    expect send("right", "OPEN b oxygen") == "ERR not_clean"
    expect send("right", "OPEN b air") == "ERR too_fast"
    expect send("right", "READING b 200\nOPEN b air") == "OK closed\nERR full"
  })
}

test "a low enough reading ends the wait, so a gauge's spike doesn't hold up a fill" {
  with_fast_limit(() => {
    start_fill("left", "C", "air")
    expect send("left", "READING C 150") == "CLOSED C too_fast\nOK closed"
    expect send("left", "READING C 50\nOPEN C air") == "OK closed\nOK"
  })
}

test "a higher limit can end a wait at once" {
  with_server(() => {
    expect start_fill_and_send("B", "READING B 65") == "CLOSED B too_fast\nOK closed"
    wait(1.4s)
    expect send("left", "READING B 65\nOPEN B air") == "OK closed\nERR too_fast"
    expect send("ann", "LIMIT 1000") == "OK"
    expect send("left", "OPEN B air") == "OK"
  })
}

test "a restart ends a wait" {
  with_server(() => {
    expect start_fill_and_send("C", "READING C 65") == "CLOSED C too_fast\nOK closed"
    restart_after_power_loss()
    start_fill("left", "C", "air", "65", rated: 207)
  })
}

test "a cylinder doesn't wait if it rose within the limit, or has never had a valve open" {
  with_fast_limit(() => {
    start_fill("left", "D", "oxygen")
    wait(1.9s)
    expect send("left", "CLOSE D\nREADING D 65\nOPEN D air") == "OK\nOK closed\nOK"
    expect send("left", "REGISTER E 200 clean 50\nREADING E 150\nOPEN E air")
      == "OK clean\nOK closed\nOK"
  })
}

test "a jump that a step can't explain closes the valve, and the cylinder has to wait" {
  with_flags("--gauge-step 1", () => {
    expect start_fill_and_send("D", "READING D 52") == "CLOSED D too_fast\nOK closed"
    expect send("left", "READING D 52\nOPEN D air") == "OK closed\nERR too_fast"
    wait(1.8s)  // That's 2 seconds after the opening.
    expect send("left", "OPEN D air") == "ERR too_fast"
    wait(3.9s)
    expect send("left", "OPEN D air") == "OK"

    // It may really have held 52.99 bar, so the new fill's first step can come at once.
    expect send("left", "READING D 53") == "OK open"
  })
}

// Tries OPEN each half second, and returns how long it was refused for.
fn serve_wait(serial: Str) -> Duration {
  for tries in 0..20 {
    reply = send("left", "OPEN {serial} air")
    if reply == "OK" { return 500ms * tries }
    expect reply == "ERR too_fast"
    wait(400ms)
  }

  panic("the wait didn't end")
}

test "after a wait, a change of bank doesn't stop a slow fill or hold it back" {
  with_flags("--gauge-step 1 --bank ean32=32", () => {
    expect start_fill_and_send("G", "READING G 52\nREADING G 52")
      == "CLOSED G too_fast\nOK closed\nOK closed"
    expect 3s <= serve_wait("G") <= 6s
    expect send("left", "CLOSE G\nREADING G 52\nOPEN G ean32") == "OK\nOK closed\nOK"
    wait(900ms)
    expect send("left", "READING G 53") == "OK open"
    expect send("left", "CLOSE G\nREADING G 53\nOPEN G air") == "OK\nOK closed\nOK"
  })
}

test "after a wait that cooling has shortened, a slow fill isn't stopped" {
  with_flags("--gauge-step 1", () => {
    expect start_fill_and_send("H", "READING H 52") == "CLOSED H too_fast\nOK closed"
    wait(900ms)
    expect send("left", "READING H 51") == "OK closed"
    expect serve_wait("H") <= 2s
    wait(900ms)
    expect send("left", "READING H 52") == "OK open"
  })
}
