// What the stations and staff do in the tests of the whole server.
import server/scenarios { close, power_loss, start, write_bytes }

// Signs in on a new connection that has the client's name.
pub fn sign_in(role: Str, name: Str) {
  expect send(name, "{role} {name}-0123456789abcdef") == "OK {name}"
}

// Sends a line on the named connection, which stays open, and returns the lines that come back.
// That takes 100 ms. A refusal is returned without its explanation.
pub fn send(connection: Str, line: Str) -> Text { exchange(connection, "{line}\n", 1s) }

// Returns what arrives unasked within `timeout`.
pub fn receive(connection: Str, timeout: Duration = 100ms) -> Text {
  exchange(connection, "", timeout)
}

fn exchange(connection: Str, text: Str, timeout: Duration) -> Text {
  reply = write_bytes(connection, text, timeout).bytes().utf8_lossy()
  reply.lines().map(without_explanation).join("\n")
}

fn without_explanation(line: Str) -> Text {
  if line.words().list() is ["ERR", reason, _, ..] { "ERR {reason}" } else { line }
}

// Registers a clean cylinder, and opens a bank onto it.
pub fn start_fill(station: Str, serial: Str, bank: Str, pressure: Str = "50", rated: Int = 200) {
  expect send(station, fill_requests(serial, bank, pressure, rated)) == "OK clean\nOK"
}

// The station left opens air onto a 207 bar cylinder at 50, and sends those lines at the same
// instant, so that the limit allows for no rise. Returns what comes back after the opening's reply.
pub fn start_fill_and_send(serial: Str, lines: Str) -> Text {
  replies = send("left", "{fill_requests(serial, "air", "50", 207)}\n{lines}")
  expect replies.starts_with("OK clean\nOK\n")
  replies.trim_prefix("OK clean\nOK\n")
}

fn fill_requests(serial: Str, bank: Str, pressure: Str, rated: Int) -> Text {
  "REGISTER {serial} {rated} clean {pressure}\nOPEN {serial} {bank}"
}

pub fn restart_after_power_loss() {
  power_loss()
  start([])
  for name in ["left", "ann"] { close(name) }
  sign_in("STATION", "left")
  sign_in("STAFF", "ann")
}
