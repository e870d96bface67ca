// Signing in, who may do what, and how a connection ends.
import tasks
import server/scenarios { checkpoint, close, wait, write_bytes }
import ../main { with_server }
import ./clients { receive, send, start_fill }

with scenarios

test "a connection that doesn't begin with the right token for its role is closed" {
  with_server(() => {
    for (line, reason) in [
      ("REGISTER A 200 clean 50", "not_signed_in"),
      ("STATION guess", "bad_token"),
      ("STAFF left-0123456789abcdef", "bad_token"),
      ("STATION ann-0123456789abcdef", "bad_token"),
    ] {
      reply = write_bytes("stranger", "{line}\nREGISTER A 200 clean 50\n", 1s)
      expect reply.bytes().starts_with("ERR {reason} ") and reply.is_closed()
      close("stranger")
    }

    expect send("ann", "REGISTER A 200 clean 50") == "ERR stations_only"
    expect send("left", "REGISTER A 200 clean 50") == "OK clean"
  })
}

test "neither a refusal nor the log gives away anything about a token" {
  with_server(() => {
    since = checkpoint()
    sign_in_again = write_bytes("left", "STATION left-0123456789abcdef\n", 1s)
    expect sign_in_again.bytes() == "ERR unknown_command there is no such command\n"

    // A wild guess, a near miss and a token for the other role all get the same bytes.
    for token in ["guess", "ann-0123456789abcdeX", "left-0123456789abcdef"] {
      reply = write_bytes("stranger", "STAFF {token}\n", 1s)
      expect reply.bytes() == "ERR bad_token that token isn't known\n"
      close("stranger")
    }

    expect send("stranger", "STAFF ann-0123456789abcdef") == "OK ann"
    expect not since.was_logged("0123456789")
  })
}

test "a station can't do what staff do" {
  with_server(() => {
    for line in ["VALVES", "CLEAN A", "UNCLEAN A", "LIMIT", "LIMIT 1000"] {
      expect send("left", line) == "ERR staff_only"
    }
  })
}

test "a line that isn't a command closes the connection, and the lines after it aren't run" {
  with_server(() => {
    expect send("left", "REGISTER A") == "ERR bad_arguments"
    reply = write_bytes("left", "FILL\nREGISTER A 200 clean 50\n", 1s)
    expect reply.bytes() == "ERR unknown_command there is no such command\n" and reply.is_closed()
    expect send("right", "REGISTER A 200 clean 50") == "OK clean"
  })
}

test "a request may end in CR LF or be padded to 256 bytes, but an empty line ends the fill" {
  with_server(() => {
    start_fill("left", "E", "oxygen", rated: 207)
    expect send("left", "PING\r") == "OK"
    expect send("left", "PING".pad_end(256)) == "OK"
    reply = write_bytes("left", "\n", 1s)
    expect reply.bytes().starts_with("ERR unknown_command ") and reply.is_closed()
    expect send("ann", "VALVES") == "OK 0"
  })
}

test "a line that is too long closes the connection" {
  with_server(() => { expect send("left", "A".repeat(257)) == "BYE line_too_long" })
}

test "a station that sends nothing for a minute is dropped, and staff aren't" {
  with_server(() => {
    expect send("left", "REGISTER A 200 clean 50") == "OK clean"
    wait(50s)
    expect send("right", "PING") == "OK"
    expect receive("left", 11s) == "BYE idle"
    expect send("right", "REGISTER A 200 clean 50") == "OK clean"
    expect send("ann", "PING") == "OK"
  })
}

test "a station that stops reading its replies can't keep a valve open or delay the others" {
  with_server(() => {
    since = checkpoint()
    start_fill("left", "A", "air")
    _ = write_bytes("left", "OPEN A air\n".repeat(3_000), 0s)
    expect send("right", "PING") == "OK"
    wait(10s)
    expect since.was_logged("closed air onto A: silent")
  })
}

// ## Whips

test "a cylinder is on one whip at most, however its serial is spelled" {
  with_server(() => {
    expect send("left", "REGISTER AL-80 207 clean 50.5") == "OK clean"
    expect send("left", "REGISTER ST-12 232 unclean 0") == "OK unclean"
    expect send("right", "REGISTER al-80 300 clean 0") == "ERR already_registered"
  })
}

test "when two stations register one cylinder at once, only one gets it" {
  with_server(() => {
    replies = simulate(only: [], () => {
      tasks.map(["left", "right"], station => send(station, "REGISTER A 200 clean 50"))
    })

    expect replies.sorted() == ["ERR already_registered", "OK clean"]
  })
}

test "a cylinder is free once its own station unregisters it or disconnects" {
  with_server(() => {
    expect send("left", "REGISTER A 200 clean 50") == "OK clean"
    expect send("right", "UNREGISTER A") == "ERR not_registered"
    expect send("left", "UNREGISTER A") == "OK"
    expect send("right", "REGISTER A 200 clean 50") == "OK clean"
    close("right")
    wait(10ms)
    expect send("left", "REGISTER A 200 clean 50") == "OK clean"
  })
}
