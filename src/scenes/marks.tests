// Clean marks, which staff give and withdraw.
import tasks
import server/scenarios { checkpoint }
import ../main { with_server }
import ./clients { receive, restart_after_power_loss, send, start_fill }

with scenarios

test "a cylinder takes rich gas once staff mark it clean" {
  with_server(() => {
    expect send("left", "REGISTER A 200 unclean 50\nOPEN A oxygen") == "OK unclean\nERR not_clean"
    expect send("ann", "CLEAN a") == "OK"
    expect send("left", "OPEN A oxygen") == "OK"
  })
}

test "withdrawing a mark shuts off rich gas, and lets a lean fill carry on" {
  with_server(() => {
    start_fill("left", "A", "oxygen")
    start_fill("left", "B", "ean40")
    expect send("ann", "UNCLEAN A\nUNCLEAN B\nVALVES") == "OK\nOK\nOK 1\nB ean40 left 50.00 200.00"
    expect receive("left") == "CLOSED A not_clean"
    expect send("left", "READING A 50\nOPEN A oxygen") == "OK closed\nERR not_clean"
  })
}

test "a withdrawn mark follows the cylinder to any whip, until staff give it back" {
  with_server(() => {
    expect send("ann", "UNCLEAN A") == "OK"
    expect send("left", "REGISTER a 200 clean 50\nUNREGISTER A") == "OK unclean\nOK"
    expect send("right", "REGISTER A 200 clean 50\nOPEN A oxygen") == "OK unclean\nERR not_clean"
    expect send("right", "UNREGISTER A") == "OK"
    expect send("bob", "CLEAN A") == "OK"
    start_fill("left", "A", "oxygen")
  })
}

test "when a request for oxygen races a withdrawal, the valve ends up closed" {
  with_server(() => {
    expect send("left", "REGISTER A 200 clean 50") == "OK clean"
    (station, staff) = simulate(only: [], () => {
      tasks.all(() => send("left", "OPEN A oxygen"), () => send("ann", "UNCLEAN A\nVALVES"))
    })

    expect staff == "OK\nOK 0"
    expect station is "ERR not_clean" | "OK\nCLOSED A not_clean"
  })
}

test "a record's mark is the one that CLEAN and UNCLEAN change, and it outlasts the record" {
  with_server(() => {
    since = checkpoint()
    expect send("ann", "INSPECT B 207 unclean 2999-01-01") == "OK"
    expect send("left", "REGISTER B 300 clean 50\nOPEN B oxygen") == "OK unclean\nERR not_clean"
    expect send("bob", "CLEAN B\nRECORD B") == "OK\nOK B 207.00 clean 2999-01-01T00:00:00Z ann"
    expect send("left", "OPEN B oxygen") == "OK"
    expect send("bob", "UNCLEAN B\nRECORD B") == "OK\nOK B 207.00 unclean 2999-01-01T00:00:00Z ann"
    expect receive("left") == "CLOSED B not_clean"
    expect send("ann", "FORGET B\nFORGET B\nRECORD B") == "OK\nOK\nERR no_record"
    expect since.was_logged("removed any record of B")

    restart_after_power_loss()
    expect send("left", "RECORD B\nREGISTER B 300 clean 50") == "ERR no_record\nOK unclean"
  })
}

test "an inspection marks a cylinder on a whip at once, and its next station is still believed" {
  with_server(() => {
    expect send("left", "REGISTER A 200 unclean 50") == "OK unclean"
    expect send("ann", "INSPECT A 200 clean 2999-01-01") == "OK"
    expect send("left", "OPEN A oxygen") == "OK"
    start_fill("left", "B", "ean40")
    expect send("ann", "INSPECT A 200 unclean 2999-01-01\nINSPECT B 200 unclean 2999-01-01\nVALVES")
      == "OK\nOK\nOK 1\nB ean40 left 50.00 200.00"
    expect receive("left") == "CLOSED A not_clean"

    expect send("ann", "INSPECT A 200 clean 2999-01-01") == "OK"
    expect send("left", "UNREGISTER A\nREGISTER A 200 unclean 50\nOPEN A oxygen\nRECORD A")
      == "OK\nOK unclean\nERR not_clean\nOK A 200.00 clean 2999-01-01T00:00:00Z ann"
  })
}
