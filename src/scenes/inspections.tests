// Inspection records, and what they do to a fill.
import time
import server/scenarios { checkpoint, move_clock, set_disk_fault, wait, write_bytes }
import ../main { with_flags, with_server }
import ./clients { receive, restart_after_power_loss, send, start_fill }

with scenarios

test "a record survives a restart, and both staff and stations may read it" {
  with_server(() => {
    since = checkpoint()
    expect send("bob", "INSPECT A 300 unclean 2028-01-07T17:30:00Z") == "OK"
    expect send("ann", "RECORD A") == "OK A 300.00 unclean 2028-01-07T17:30:00Z bob"
    expect since.was_logged("A 300.00 unclean 2028-01-07T17:30:00Z bob")
    expect send("ann", "INSPECT a 207 clean 2999-01-01") == "OK"

    restart_after_power_loss()
    for name in ["ann", "left"] {
      expect send(name, "RECORD A") == "OK A 207.00 clean 2999-01-01T00:00:00Z ann"
    }
  })
}

test "an inspection with a bad date, or from a station, changes nothing" {
  with_server(() => {
    for due in ["2027-02-29", "2027-1-7", "2027-01-07T12:00:00", "3000-01-01"] {
      expect send("ann", "INSPECT L 207 clean {due}\nRECORD L") == "ERR bad_date\nERR no_record"
    }

    expect send("ann", "INSPECT L 207 clean 2028-02-29") == "OK"
    for line in ["DUE", "FORGET L", "INSPECT L 300 clean 2999-01-01"] {
      expect send("left", line) == "ERR staff_only"
    }

    expect send("left", "RECORD L") == "OK L 207.00 clean 2028-02-29T00:00:00Z ann"
  })
}

// ## Ratings

test "the lower of the record's rating and the station's is in force, even after a restart" {
  with_server(() => {
    expect send("ann", "INSPECT a 207 clean 2999-01-01") == "OK"
    restart_after_power_loss()
    expect send("left", "REGISTER A 300 clean 210\nOPEN A air") == "OK clean\nERR full"
    expect send("left", "READING A 100\nOPEN A oxygen") == "OK closed\nOK"
    expect send("ann", "VALVES") == "OK 1\nA oxygen left 100.00 207.00"
    expect send("left", "UNREGISTER A\nREGISTER A 200 clean 100\nOPEN A air") == "OK\nOK clean\nOK"
    expect send("ann", "VALVES") == "OK 1\nA air left 100.00 200.00"
  })
}

test "a rating that is lowered during a fill closes the valve, or sets where the fill stops" {
  with_server(() => {
    start_fill("left", "C", "air", "220", rated: 300)
    expect send("ann", "INSPECT C 232 clean 2999-01-01\nVALVES")
      == "OK\nOK 1\nC air left 220.00 232.00"
    expect send("ann", "INSPECT C 207 clean 2999-01-01\nVALVES") == "OK\nOK 0"
    expect receive("left") == "CLOSED C full"

    start_fill("left", "D", "air", "206", rated: 300)
    expect send("ann", "INSPECT D 207 clean 2999-01-01") == "OK"
    expect receive("left", 2.7s) == ""
    expect receive("left", 200ms) == "CLOSED D near_rated"
  })
}

test "a fill goes on toward a higher rating, but never above its station's" {
  with_server(() => {
    expect send("ann", "INSPECT A 51 clean 2999-01-01\nINSPECT B 51 clean 2999-01-01") == "OK\nOK"
    for serial in ["A", "B", "C"] { start_fill("left", serial, "air") }
    expect send("ann", "INSPECT A 300 clean 2999-01-01\nFORGET B\nINSPECT C 51 clean 2999-01-01")
      == "OK\nOK\nOK"
    expect send("left", "READING C 51") == "CLOSED C full\nOK closed"
    expect receive("left", 5s) == ""
    expect send("ann", "VALVES") == "OK 2\nA air left 50.00 200.00\nB air left 50.00 200.00"
  })
}

// ## Due times

// Waits for the clock's next whole second, and returns the time that is `delay` after it.
fn whole_second_in(delay: Duration) -> time.Timestamp {
  second = Clock.now().round_up(1s)
  wait(second - Clock.now())
  time.Timestamp.of(second + delay)
}

test "a valve closes unasked at its due time, and stays closed until an inspection and a reading" {
  with_server(() => {
    expect send("ann", "INSPECT E 207 clean {whole_second_in(3s)}") == "OK"
    start_fill("left", "E", "air", rated: 207)
    expect receive("left", 2.7s) == ""
    expect receive("left", 200ms) == "CLOSED E overdue"
    expect send("left", "OPEN E air") == "ERR overdue"
    expect send("ann", "INSPECT E 207 clean 2999-01-01") == "OK"
    expect send("left", "OPEN E air") == "ERR needs_reading"
    expect send("left", "READING E 50\nOPEN E air") == "OK closed\nOK"
  })
}

test "an inspection or a removal during a fill moves the time at which its valve closes" {
  with_server(() => {
    soon = whole_second_in(3s)
    for serial in ["A", "B", "C"] { start_fill("left", serial, "air") }
    for serial in ["A", "B", "C"] {
      expect send("ann", "INSPECT {serial} 200 clean {soon}") == "OK"
    }

    expect send("ann", "INSPECT A 200 clean 2999-01-01\nFORGET B") == "OK\nOK"
    expect receive("left", 3s) == "CLOSED C overdue"
    expect receive("left", 3s) == ""
  })
}

test "a due time in the past takes a cylinder out of service, with just one notice" {
  with_server(() => {
    start_fill("left", "F", "oxygen", rated: 207)
    expect send("ann", "INSPECT F 40 unclean 2000-01-01") == "OK"
    expect receive("left") == "CLOSED F overdue"
    expect send("left", "OPEN F oxygen") == "ERR overdue"
    expect send("ann", "CLEAN F") == "OK"
    expect send("left", "OPEN F oxygen") == "ERR overdue"

    restart_after_power_loss()
    expect send("left", "REGISTER F 207 clean 50\nOPEN F oxygen") == "OK clean\nERR overdue"
  })
}

test "a valve closes by its next reading if the clock is set past its due time" {
  with_server(() => {
    expect send("ann", "INSPECT A 200 clean {whole_second_in(1h)}") == "OK"
    start_fill("left", "A", "air")
    move_clock(2h)
    expect send("left", "READING A 50") == "CLOSED A overdue\nOK closed"
  })
}

test "setting the clock back puts off a due time, and not a valve's deadline" {
  with_server(() => {
    expect send("ann", "INSPECT A 200 clean {whole_second_in(3s)}") == "OK"
    start_fill("left", "A", "air")
    move_clock(-1h)
    expect receive("left", 9.7s) == ""
    expect receive("left", 400ms) == "CLOSED A silent"
  })
}

test "staff see the records that are due, by due time and then serial" {
  with_server(() => {
    expect send("ann", "INSPECT H 300 clean 2999-01-01") == "OK"
    expect send("ann", "INSPECT K 232 clean 2001-06-01") == "OK"
    expect send("ann", "INSPECT J 207 unclean 2001-06-01T00:00:00Z") == "OK"
    overdue = "J 207.00 unclean 2001-06-01T00:00:00Z ann\nK 232.00 clean 2001-06-01T00:00:00Z ann"
    expect send("ann", "DUE") == "OK 2\n{overdue}"
    expect send("ann", "DUE 2999-01-01")
      == "OK 3\n{overdue}\nH 300.00 clean 2999-01-01T00:00:00Z ann"
    expect send("ann", "DUE 2001-05-31T23:59:59Z") == "OK 0"
  })
}

test "plain DUE goes by the clock, and lists what is in force before it's saved" {
  with_server(() => {
    soon = whole_second_in(2s)
    set_disk_fault(:slow(5s))
    expect write_bytes("bob", "INSPECT A 207 clean {soon}\n", 100ms).bytes().is_empty()
    expect send("ann", "DUE") == "OK 0"
    wait(2s)
    expect send("ann", "DUE\nPING") == "OK 1\nA 207.00 clean {soon} bob\nOK"
    expect receive("bob", 30s) == "OK"
  })
}

// ## Missing records

test "forgetting an overdue record puts its cylinder back in service, at its station's rating" {
  with_server(() => {
    expect send("ann", "INSPECT D 207 clean 2020-01-01") == "OK"
    expect send("left", "REGISTER D 232 clean 210\nOPEN D air") == "OK clean\nERR overdue"
    expect send("ann", "FORGET D") == "OK"
    expect send("left", "OPEN D air") == "OK"
    expect send("ann", "VALVES") == "OK 1\nD air left 210.00 232.00"
  })
}

test "--require-record keeps rich gas, or any gas, out of a cylinder that has no record" {
  (required, lean_reply) = each(("rich", "OK"), ("all", "ERR no_record"))
  with_flags("--require-record {required}", () => {
    expect send("left", "REGISTER G 207 clean 50\nOPEN G oxygen") == "OK clean\nERR no_record"
    expect send("ann", "INSPECT G 207 clean 2999-01-01") == "OK"
    expect send("left", "OPEN G oxygen") == "OK"
    expect send("ann", "FORGET G\nVALVES") == "OK\nOK 0"
    expect receive("left") == "CLOSED G no_record"
    expect send("left", "READING G 50\nOPEN G ean40") == "OK closed\n{lean_reply}"
  })
}

test "removing a record lets a lean fill carry on, unless all gas needs one" {
  (required, notice) = each(("rich", ""), ("all", "CLOSED A no_record"))
  with_flags("--require-record {required}", () => {
    expect send("ann", "INSPECT A 200 clean 2999-01-01") == "OK"
    start_fill("left", "A", "ean40")
    expect send("ann", "FORGET A") == "OK"
    expect receive("left") == notice
  })
}

test "a missing record is refused after an open valve, and before an unclean or full cylinder" {
  with_flags("--require-record rich", () => {
    start_fill("left", "A", "air")
    expect send("left", "OPEN A oxygen\nREGISTER B 200 unclean 200\nOPEN B oxygen")
      == "ERR already_open\nOK unclean\nERR no_record"
  })
}
