// What the scripts share: starting the built server, and talking to it.
import exec
import net
import settings
import server/listener { Connection }

pub fn check(what: Str, holds: Bool) {
  if not holds { panic("this isn't so: {what}") }
}

fn port() -> net.Port { settings.port("PORT") else panic("PORT isn't set") }

// Returns once the server is listening. It knows the station left and one staff member.
pub fn start_server(staff_name: Str = "ann", log: exec.Stdio = :default) -> exec.Child {
  program = Env.get("PROGRAM") else panic("PROGRAM isn't set")
  command = exec.any_program(program, [
    "--listen",
    "127.0.0.1:{port()}",
    "--bank",
    "air=21",
    "--bank",
    "oxygen=100",
  ])
  tokens = [
    exec.EnvVar { name: "STATION_TOKENS", value: "left:left-0123456789abcdef" },
    exec.any_env("STAFF_TOKENS", "{staff_name}:ann-0123456789abcdef"),
  ]
  :started(server) = exec.start(command, exec.Start { output: :pipe, error: log, settings: tokens })
    else panic("the server didn't start")
  check("the server starts", Exec.stream(server, :output)?.next() is not none)
  server
}

pub fn stop_server(server: exec.Child) {
  check("the server stops cleanly", exec.stop(server, :term, 10s) is :exited(0))
}

pub fn as_station<R: Owned, E>(work: fn(edit Connection) -> R fails E) -> R {
  signed_in("STATION left-0123456789abcdef", "left", work)
}

pub fn as_staff<R: Owned, E>(name: Str, work: fn(edit Connection) -> R fails E) -> R {
  signed_in("STAFF ann-0123456789abcdef", name, work)
}

fn signed_in<R: Owned, E>(request: Str, name: Str, work: fn(edit Connection) -> R fails E) -> R {
  socket = net.connect("127.0.0.1", port())
  var connection = listener.wrap_outgoing(socket.id(), 30s)
  ask(edit connection, request, "OK {name}")
  work(edit connection)
}

pub fn next_line(edit connection: Connection) -> Text { connection.read_line(512).utf8_lossy() }

pub fn ask(edit connection: Connection, request: Str, expected: Str) {
  connection.send("{request}\n")
  reply = next_line(edit connection)
  check("{request} gets {expected}, and not {reply}", reply == expected)
}
