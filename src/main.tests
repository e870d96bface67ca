// These tests run the real main on a simulated network and clock.
import tasks
import server/scenarios { write_bytes }

with scenarios

fn with_server(scenario: fn()) {
  scenarios.run(main, settings: ["--listen", "127.0.0.1:8090"], scenario)
}

// Sends a line on the named connection, which stays open, and returns the lines that come back.
// That takes 100 ms. A refusal is returned without its explanation.
fn send(connection: Str, line: Str) -> Text {
  reply = write_bytes(connection, "{line}\n", 1s).bytes().utf8_lossy()
  reply.lines().map(without_explanation).join("\n")
}

fn without_explanation(line: Str) -> Text {
  if line.words().list() is ["ERR", reason, _, ..] { "ERR {reason}" } else { line }
}

test "a cylinder is on one whip at most, however its serial is spelled" {
  with_server(() => {
    expect send("left", "REGISTER AL-80 207 clean 50.5") == "OK clean"
    expect send("left", "REGISTER ST-12 232 unclean 0") == "OK unclean"
    expect send("right", "REGISTER al-80 300 clean 0") == "ERR already_registered"
  })
}

test "when two stations register one cylinder at once, only one gets it" {
  with_server(() => {
    replies = simulate(only: [], () => {
      tasks.map(["left", "right"], station => send(station, "REGISTER A 200 clean 50"))
    })

    expect replies.sorted() == ["ERR already_registered", "OK clean"]
  })
}

test "a line that isn't a command closes the connection, and the lines after it aren't run" {
  with_server(() => {
    expect send("left", "REGISTER A") == "ERR bad_arguments"
    reply = write_bytes("left", "FILL\nREGISTER A 200 clean 50\n", 1s)
    expect reply.bytes() == "ERR unknown_command there is no such command\n" and reply.is_closed()
    expect send("right", "REGISTER A 200 clean 50") == "OK clean"
  })
}

test "a line that is too long closes the connection" {
  with_server(() => { expect send("left", "A".repeat(257)) == "BYE line_too_long" })
}
