// Sends the built server each signal that it could catch, while oxygen is flowing.
import exec
import net
import settings
import tasks
import unix { SignalKind }
import server/listener { Connection }

const stop_signals: List<(Text, SignalKind)> = [
  ("SIGTERM", :term),
  ("SIGINT", :int),
  ("SIGHUP", :hup),
  ("SIGTSTP", :tstp),
]

fn check(what: Str, holds: Bool) {
  if not holds { panic("this isn't so: {what}") }
}

// Returns the lines that come before the other end closes.
fn last_lines(edit connection: Connection) -> List<Text> {
  var lines = List<Text>()
  loop {
    line = connection.read_line(1_024) catch _ { return lines }
    lines.push(line.utf8_lossy())
  }
}

fn start_server(program: Str, port: net.Port) -> exec.Child {
  command = exec.any_program(program, ["--listen", "127.0.0.1:{port}", "--bank", "oxygen=100"])
  tokens = [
    exec.EnvVar { name: "STATION_TOKENS", value: "left:left-0123456789abcdef" },
    exec.EnvVar { name: "STAFF_TOKENS", value: "ann:ann-0123456789abcdef" },
  ]
  options = exec.Start { output: :pipe, error: :pipe, settings: tokens }
  :started(server) = exec.start(command, options) else panic("the server didn't start")
  check("the server starts", Exec.stream(server, :output)?.next() is not none)
  server
}

fn start_fill(edit station: Connection) {
  station.send("STATION left-0123456789abcdef\nREGISTER G 207 clean 206\nOPEN G oxygen\n")
  for reply in ["OK left", "OK clean", "OK"] {
    check("the fill starts", station.read_line(256) == reply)
  }
}

fn stop_during_a_fill(program: Str, port: net.Port, name: Str, signal: SignalKind) {
  server = start_server(program, port)
  var log = listener.wrap_outgoing(Exec.stream(server, :error) else panic("it's a pipe"), 30s)
  socket = net.connect("127.0.0.1", port)
  var station = listener.wrap_outgoing(socket.id(), 30s)
  start_fill(edit station)

  sent = Clock.monotonic()
  check("{name} is sent", Exec.signal(server, signal, false) is :done)
  check("the station hears of {name}", last_lines(edit station) == ["BYE shutdown"])
  check(
    "{name} closes the valve",
    last_lines(edit log).any(line => line.ends_with("closed oxygen onto G: disconnected")),
  )
  check("the exit code after {name} is 0", Exec.wait(server) is :exited(0))
  check("all that takes under a second", Clock.monotonic() - sent < 1s)
}

// A server that has died leaves the valves to close by themselves, but a frozen one holds them
// open.
fn never_freezes(program: Str, port: net.Port, signal: SignalKind) {
  server = start_server(program, port)
  socket = net.connect("127.0.0.1", port)
  var station = listener.wrap_outgoing(socket.id(), 30s)
  start_fill(edit station)

  // The second may come during a shutdown, or find the server gone.
  check("{signal.name} is sent", Exec.signal(server, signal, false) is :done)
  _ = Exec.signal(server, signal, false)
  _ = tasks.sleep(100ms)
  _ = Exec.signal(server, :term, false)
  check("{signal.name} doesn't freeze the server", Exec.wait(server) is :exited(_) | :killed(_))
}

fn main() {
  program = Env.get("PROGRAM") else panic("PROGRAM isn't set")
  port = settings.port("PORT") else panic("PORT isn't set")
  for signal in SignalKind.all {
    if signal.can_be_received { never_freezes(program, port, signal) }
  }

  for (name, signal) in stop_signals { stop_during_a_fill(program, port, name, signal) }
}
