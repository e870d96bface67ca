// Runs the built server on real sockets, with as many cylinders as its panel takes. Tests of
// behavior, races and failures are in src/.
import tasks
import server/listener { Connection }
import ./harness { as_staff, as_station, ask, check, next_line, start_server, stop_server }

const stations = 50
const whips = 20

// Opens oxygen onto each whip, and then goes silent until the server has closed every valve.
// Returns the notices.
fn run_station(edit station: Connection, number: Int) -> List<Text> {
  for whip in 0..whips {
    ask(edit station, "REGISTER {number}-{whip} 200 clean 50", "OK clean")
    ask(edit station, "OPEN {number}-{whip} oxygen", "OK")
    ask(edit station, "READING {number}-{whip} 50", "OK open")
  }

  var notices = List<Text>()
  for _ in 0..whips { notices.push(next_line(edit station)) }
  notices
}

// Returns the number of open valves.
fn list_valves(edit staff: Connection) -> Int {
  staff.send("VALVES\n")
  count = next_line(edit staff).trim_prefix("OK ").to_int() else panic("VALVES gave no count")
  for _ in 0..count { _ = next_line(edit staff) }
  count
}

// Waits until every valve is open, and withdraws one cylinder's mark.
fn run_staff(edit staff: Connection) {
  give_up = Clock.monotonic() + 10s
  while list_valves(edit staff) < stations * whips {
    check("every valve opens in time", Clock.monotonic() < give_up)
    _ = tasks.sleep(100ms)
  }

  _ = tasks.sleep(1s)  // The last valve's reading may still be on its way.
  ask(edit staff, "UNCLEAN 0-0", "OK")
  check("just that valve has closed", list_valves(edit staff) == stations * whips - 1)
}

fn main() {
  server = start_server()
  (by_station, _) = tasks.all(
    () => tasks.map_index(
      stations,
      number => as_station(station => run_station(edit station, number)),
    ),
    () => as_staff("ann", staff => run_staff(edit staff)),
  )
  notices = by_station.flat_map(each => each)
  check("the withdrawal comes first", notices[0] == "CLOSED 0-0 not_clean")
  check("the other valves close for silence", notices[1..].all(line => line.ends_with(" silent")))
  check("no valve closes twice", Set.of(notices).size == stations * whips)
  stop_server(server)
}
