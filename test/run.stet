// Runs the built server on real sockets, with as many cylinders as its panel takes. Tests of
// behavior, races and failures are in src/.
import exec
import net
import settings
import tasks
import server/listener { Connection }

const stations = 50
const whips = 20

fn check(what: Str, holds: Bool) {
  if not holds { panic("this isn't so: {what}") }
}

fn next_line(edit connection: Connection) -> Text { connection.read_line(256).utf8_lossy() }

fn ask(edit connection: Connection, request: Str, expected: Str) {
  connection.send("{request}\n")
  reply = next_line(edit connection)
  check("{request} gets {expected}, and not {reply}", reply == expected)
}

// Opens oxygen onto each whip, and then goes silent until the server has closed every valve.
// Returns the notices.
fn run_station(port: net.Port, number: Int) -> List<Text> {
  socket = net.connect("127.0.0.1", port)
  var station = listener.wrap_outgoing(socket.id(), 30s), notices = List<Text>()
  ask(edit station, "STATION station-0123456789abcdef", "OK station")
  for whip in 0..whips {
    ask(edit station, "REGISTER {number}-{whip} 200 clean 50", "OK clean")
    ask(edit station, "OPEN {number}-{whip} oxygen", "OK")
    ask(edit station, "READING {number}-{whip} 50", "OK open")
  }

  for _ in 0..whips { notices.push(next_line(edit station)) }
  notices
}

// Returns the number of open valves.
fn list_valves(edit staff: Connection) -> Int {
  staff.send("VALVES\n")
  count = next_line(edit staff).trim_prefix("OK ").to_int() else panic("VALVES gave no count")
  for _ in 0..count { _ = next_line(edit staff) }
  count
}

// Waits until every valve is open, and withdraws one cylinder's mark.
fn run_staff(port: net.Port) {
  socket = net.connect("127.0.0.1", port)
  var staff = listener.wrap_outgoing(socket.id(), 30s)
  ask(edit staff, "STAFF ann-0123456789abcdef", "OK ann")
  give_up = Clock.monotonic() + 10s
  while list_valves(edit staff) < stations * whips {
    check("every valve opens in time", Clock.monotonic() < give_up)
    _ = tasks.sleep(100ms)
  }

  _ = tasks.sleep(1s)  // The last valve's reading may still be on its way.
  ask(edit staff, "UNCLEAN 0-0", "OK")
  check("just that valve has closed", list_valves(edit staff) == stations * whips - 1)
}

fn main() {
  program = Env.get("PROGRAM") else panic("PROGRAM isn't set")
  port = settings.port("PORT") else panic("PORT isn't set")
  command = exec.any_program(program, ["--listen", "127.0.0.1:{port}", "--bank", "oxygen=100"])
  tokens = [
    exec.EnvVar { name: "STATION_TOKENS", value: "station:station-0123456789abcdef" },
    exec.EnvVar { name: "STAFF_TOKENS", value: "ann:ann-0123456789abcdef" },
  ]
  :started(server) = exec.start(command, exec.Start { output: :pipe, settings: tokens })
    else panic("the server didn't start")
  check("the server starts", Exec.stream(server, :output)?.next() is not none)

  (by_station, _) = tasks.all(
    () => tasks.map_index(stations, number => run_station(port, number)),
    () => run_staff(port),
  )
  notices = by_station.flat_map(each => each)
  check("the withdrawal comes first", notices[0] == "CLOSED 0-0 not_clean")
  check("the other valves close for silence", notices[1..].all(line => line.ends_with(" silent")))
  check("no valve closes twice", Set.of(notices).size == stations * whips)
  check("the server stops cleanly", exec.stop(server, :term, 10s) is :exited(0))
}
