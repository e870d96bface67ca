// Sends the built server each signal that it could catch, while oxygen is flowing.
import exec
import tasks
import unix { SignalKind }
import server/listener { Connection }
import ./harness { as_station, ask, check, start_server }

const stop_signals: List<(Text, SignalKind)> = [
  ("SIGTERM", :term),
  ("SIGINT", :int),
  ("SIGHUP", :hup),
  ("SIGTSTP", :tstp),
]

// Returns the lines that come before the other end closes.
fn last_lines(edit connection: Connection) -> List<Text> {
  var lines = List<Text>()
  loop {
    line = connection.read_line(1_024) catch _ { return lines }
    lines.push(line.utf8_lossy())
  }
}

fn start_fill(edit station: Connection) {
  ask(edit station, "REGISTER G 207 clean 206", "OK clean")
  ask(edit station, "OPEN G oxygen", "OK")
}

fn stop_during_a_fill(name: Str, signal: SignalKind) {
  server = start_server(log: :pipe)
  var log = listener.wrap_outgoing(Exec.stream(server, :error) else panic("it's a pipe"), 30s)
  as_station(station => {
    start_fill(edit station)

    sent = Clock.monotonic()
    check("{name} is sent", Exec.signal(server, signal, false) is :done)
    check("the station hears of {name}", last_lines(edit station) == ["BYE shutdown"])
    check(
      "{name} closes the valve",
      last_lines(edit log).any(line => line.ends_with("closed oxygen onto G: disconnected")),
    )
    check("the exit code after {name} is 0", Exec.wait(server) is :exited(0))
    check("all that takes under a second", Clock.monotonic() - sent < 1s)
  })
}

// A server that has died leaves the valves to close by themselves, but a frozen one holds them
// open.
fn never_freezes(signal: SignalKind) {
  server = start_server(log: :pipe)
  as_station(station => {
    start_fill(edit station)

    // The second may come during a shutdown, or find the server gone.
    check("{signal.name} is sent", Exec.signal(server, signal, false) is :done)
    _ = Exec.signal(server, signal, false)
    _ = tasks.sleep(100ms)
    _ = Exec.signal(server, :term, false)
    check("{signal.name} doesn't freeze the server", Exec.wait(server) is :exited(_) | :killed(_))
  })
}

fn main() {
  for signal in SignalKind.all {
    if signal.can_be_received { never_freezes(signal) }
  }

  for (name, signal) in stop_signals { stop_during_a_fill(name, signal) }
}
