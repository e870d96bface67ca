// Saving the changes that staff make, through slow disks, races and failures.
import tasks
import server/scenarios { set_disk_fault }
import ../main { with_server }
import ./clients { receive, restart_after_power_loss, send, start_fill }

with scenarios

test "marks and the limit survive a power failure, and no valve does" {
  with_server(() => {
    start_fill("left", "C", "air")
    expect send("ann", "UNCLEAN A\nUNCLEAN B\nCLEAN B\nLIMIT 4") == "OK\nOK\nOK\nOK"

    restart_after_power_loss()
    expect send("ann", "LIMIT\nVALVES") == "OK 4\nOK 0"
    expect send("left", "REGISTER A 200 clean 50") == "OK unclean"
    expect send("left", "REGISTER B 200 clean 50") == "OK clean"
  })
}

test "a slow disk delays the answer to staff, but not the valves" {
  with_server(() => {
    start_fill("left", "A", "oxygen")
    start_fill("right", "B", "oxygen")
    set_disk_fault(:slow(5s))
    expect send("ann", "UNCLEAN A") == ""
    expect send("bob", "UNCLEAN B") == ""
    expect receive("left") == "CLOSED A not_clean"
    expect receive("right") == "CLOSED B not_clean"
    expect send("left", "OPEN A oxygen") == "ERR not_clean"
    expect receive("ann", 30s) == "OK"
    expect receive("bob", 30s) == "OK"
  })
}

test "a withdrawal that can't be saved still shuts off the gas, and staff are told" {
  with_server(() => {
    start_fill("left", "A", "oxygen")
    set_disk_fault(:full)
    expect send("ann", "UNCLEAN A") == "ERR not_saved"
    expect receive("left") == "CLOSED A not_clean"

    set_disk_fault(:ok)
    expect send("ann", "UNCLEAN A") == "OK"
    restart_after_power_loss()
    expect send("left", "REGISTER A 200 clean 50") == "OK unclean"
  })
}

test "an inspection or a removal that can't be saved is in force, and staff are told" {
  with_server(() => {
    expect send("ann", "INSPECT B 207 clean 2999-01-01") == "OK"
    set_disk_fault(:full)
    expect send("ann", "INSPECT A 207 clean 2999-01-01\nFORGET B") == "ERR not_saved\nERR not_saved"
    records = "OK A 207.00 clean 2999-01-01T00:00:00Z ann\nERR no_record"
    expect send("left", "RECORD A\nRECORD B") == records

    set_disk_fault(:ok)
    expect send("ann", "INSPECT A 207 clean 2999-01-01\nFORGET B") == "OK\nOK"
    restart_after_power_loss()
    expect send("left", "RECORD A\nRECORD B") == records
  })
}

test "when two of the staff disagree at once, what's saved is what was in force" {
  with_server(() => {
    replies = simulate(only: [], () => {
      tasks.all(() => send("ann", "CLEAN A\nLIMIT 5"), () => send("bob", "UNCLEAN A\nLIMIT 7"))
    })

    expect replies == ("OK\nOK", "OK\nOK")
    before = (send("left", "REGISTER A 200 clean 50"), send("ann", "LIMIT"))

    restart_after_power_loss()
    expect (send("left", "REGISTER A 200 clean 50"), send("ann", "LIMIT")) == before
  })
}

test "when two of the staff change a record at once, what's saved is what was in force" {
  with_server(() => {
    replies = simulate(
      only: [],
      () => tasks.all(
        () => send("ann", "INSPECT A 207 unclean 2998-01-01\nCLEAN A"),
        () => send("bob", "FORGET A\nINSPECT A 232 unclean 2999-01-01"),
      ),
    )

    expect replies == ("OK\nOK", "OK\nOK")
    before = send("left", "RECORD A")

    restart_after_power_loss()
    expect send("left", "RECORD A") == before
  })
}

// This runs many times, with a crash, a power loss, a full disk or a failed sync at each step.
test "whatever fails, a withdrawal that was acknowledged is kept" {
  with_server(() => {
    reply = simulate(() => send("ann", "UNCLEAN A"))

    restart_after_power_loss()
    registered = send("left", "REGISTER A 200 clean 50")
    expect registered == "OK unclean" or (registered == "OK clean" and reply != "OK")
  })
}

test "whatever fails, an inspection is saved whole or not at all, and is kept once acknowledged" {
  with_server(() => {
    expect send("bob", "INSPECT A 300 clean 2998-01-01") == "OK"
    reply = simulate(() => send("ann", "INSPECT A 207 unclean 2999-01-01"))

    restart_after_power_loss()
    record = send("left", "RECORD A")
    expect record == "OK A 207.00 unclean 2999-01-01T00:00:00Z ann"
      or (record == "OK A 300.00 clean 2998-01-01T00:00:00Z bob" and reply != "OK")
  })
}

// The second FORGET finds no record in force, but the first may not have been saved.
test "whatever fails, a record stays forgotten once that is acknowledged" {
  with_server(() => {
    expect send("ann", "INSPECT A 207 clean 2999-01-01") == "OK"
    replies = simulate(() => send("ann", "FORGET A\nFORGET A"))

    restart_after_power_loss()
    record = send("left", "RECORD A")
    expect record == "ERR no_record"
      or (record == "OK A 207.00 clean 2999-01-01T00:00:00Z ann" and not replies.contains("OK"))
  })
}
