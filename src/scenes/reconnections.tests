// How far the pressure in a REGISTER is believed after a lost connection.
import server/scenarios { close, wait }
import ../main { with_server }
import ./clients { receive, send, sign_in, start_fill }

with scenarios

// The station left hangs up and signs in again. That takes 100 ms.
fn reconnect() {
  close("left")
  sign_in("STATION", "left")
}

test "a station that reconnects doesn't get back the room that its fill may have used" {
  with_server(() => {
    start_fill("left", "D", "air", "206", rated: 207)
    wait(1.9s)
    reconnect()
    start_fill("left", "D", "air", "206", rated: 207)
    expect receive("left", 800ms) == ""
    expect receive("left", 200ms) == "CLOSED D near_rated"
  })
}

test "after a reconnection, a cylinder that may be full needs one reading, and others open at once" {
  with_server(() => {
    start_fill("left", "E", "air", "206", rated: 207)
    start_fill("left", "F", "air", rated: 207)
    expect receive("left", 3s) == "CLOSED E near_rated"
    wait(900ms)
    reconnect()
    expect send("left", "REGISTER E 207 clean 206\nOPEN E air") == "OK clean\nERR needs_reading"
    expect send("left", "READING E 206.6\nOPEN E air") == "OK closed\nOK"
    start_fill("left", "F", "air", rated: 207)
  })
}

test "after a lost connection, another station's REGISTER is taken to be late too" {
  with_server(() => {
    start_fill("left", "A", "air", "206", rated: 207)
    expect receive("left", 3s) == "CLOSED A near_rated"
    close("left")
    wait(10ms)
    expect send("right", "REGISTER A 207 clean 206\nOPEN A air") == "OK clean\nERR needs_reading"
    expect send("right", "READING A 206.6\nOPEN A air") == "OK closed\nOK"
  })
}

// The station sent all of this just after the opening, and gave up before any reply came.
test "whatever a stalled link held up before it was lost, the next REGISTER may be as old" {
  (request, reply) = each(
    ("PING", "OK"),
    ("READING A 204", "OK open"),
    ("READING A ?", "CLOSED A bad_reading\nERR bad_pressure"),
    ("CLOSE A", "OK"),
    ("UNREGISTER A", "OK"),
  )
  reconnections = each(1, 2)

  with_server(() => {
    start_fill("left", "A", "air", "204", rated: 207)
    wait(7.9s)
    expect send("left", request) == reply
    for _ in 0..reconnections {
      reconnect()
      expect send("left", "REGISTER A 207 clean 204") == "OK clean"
    }

    // At the limit, it holds about 206.7 bar by now.
    expect send("left", "OPEN A air") == "OK"
    expect receive("left", 900ms) == "CLOSED A near_rated"
  })
}

test "a REGISTER is up to date if it's known to be from after the valve closed" {
  (request, reply, station) = each(
    ("UNREGISTER A", "OK", "left"),
    ("UNREGISTER A", "OK", "right"),
    ("READING A 206\nREADING A 206", "OK closed\nOK closed", "left"),
  )

  with_server(() => {
    start_fill("left", "A", "air", "206", rated: 207)
    expect receive("left", 3s) == "CLOSED A near_rated"
    expect send("left", request) == reply
    if request.starts_with("READING") { reconnect() }
    start_fill(station, "A", "air", "206", rated: 207)
    expect receive(station, 2.8s) == ""
  })
}
