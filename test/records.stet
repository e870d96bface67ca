// Has the built server list 20,000 of the longest records, again and again, while a cylinder that
// is filling falls due.
import tasks
import time
import server/listener { Connection }
import ./harness { as_staff, as_station, ask, check, next_line, start_server, stop_server }

const record_count = 20_000
const batch_size = 500
const inspector: Text = "a".repeat(255)

// The record at that place in the list, less its inspector. Each year has 1,000, and later years
// have lower serials.
fn record_at(place: Int) -> Text {
  serial = (19 - place / 1_000) * 1_000 + place % 1_000
  mark = if place % 3 == 0 { "unclean" } else { "clean" }
  "{serial.zero_pad(32)} 1000.00 {mark} {2_000 + place / 1_000}-01-01T00:00:00Z"
}

fn inspect_all(edit staff: Connection) {
  for first in 0..record_count by batch_size {
    // A prime step visits every place, out of order.
    for count in first..first + batch_size {
      staff.send("INSPECT {record_at(count * 7_919 % record_count)}\n")
    }

    for _ in 0..batch_size { check("each is saved", next_line(edit staff) == "OK") }
  }
}

fn list_until(edit staff: Connection, end: Moment) {
  loop {
    ask(edit staff, "DUE 2019-01-01", "OK {record_count}")
    for place in 0..record_count {
      check("the list is in order", next_line(edit staff) == "{record_at(place)} {inspector}")
    }

    if Clock.now() >= end { return }
  }
}

// Returns when the station heard that its valve had closed.
fn fill_until_overdue(edit station: Connection) -> Moment {
  ask(edit station, "REGISTER E 207 clean 50", "OK clean")
  ask(edit station, "OPEN E air", "OK")
  check("the valve closes as overdue", next_line(edit station) == "CLOSED E overdue")
  Clock.now()
}

fn main() {
  server = start_server(staff_name: inspector)
  as_staff(inspector, staff => inspect_all(edit staff))

  due = Clock.now().round_up(1s) + 3s
  as_staff(inspector, staff => {
    ask(edit staff, "INSPECT E 207 clean {time.Timestamp.of(due)}", "OK")

    // This connection never reads its lists.
    staff.send("DUE\n".repeat(10))
    staff.flush()

    (closed, _) = tasks.all(
      () => as_station(station => fill_until_overdue(edit station)),
      () => tasks.each_index(
        4,
        _ => as_staff(inspector, other => list_until(edit other, due + 1s)),
      ),
    )
    check("the valve closes on time, and not {closed - due} late", due <= closed < due + 500ms)
  })

  stop_server(server)
}
