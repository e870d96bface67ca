// Opening a valve, and closing it for a bad reading, a silence or the rating.
import server/scenarios { wait, write_bytes }
import ../main { with_flags, with_server }
import ./clients { receive, send, start_fill }

with scenarios

test "a blend takes oxygen, a reading, and then air" {
  with_server(() => {
    start_fill("left", "A", "oxygen")
    wait(3s)
    expect send("left", "READING A 51") == "OK open"
    expect send("left", "CLOSE A") == "OK"
    expect send("left", "OPEN A air") == "ERR needs_reading"
    wait(1s)
    expect send("left", "READING A 51.2") == "OK closed"
    expect send("left", "OPEN A air") == "OK"
  })
}

test "a valve opens only when that's safe, and each refusal says why" {
  with_server(() => {
    expect send("left", "REGISTER A 200 unclean 50") == "OK unclean"
    expect send("left", "REGISTER B 200 clean 200") == "OK clean"
    expect send("left", "OPEN A helium") == "ERR unknown_bank"
    expect send("left", "OPEN C air") == "ERR not_registered"
    expect send("right", "OPEN A air") == "ERR not_registered"
    expect send("left", "OPEN A oxygen") == "ERR not_clean"
    expect send("left", "OPEN B air") == "ERR full"
    expect send("left", "OPEN A ean40") == "OK"
    expect send("left", "OPEN A air") == "ERR already_open"
    expect send("right", "CLOSE A") == "ERR not_registered"
    expect send("left", "CLOSE A") == "OK"
    expect send("left", "CLOSE A") == "OK"
  })
}

test "staff see the open valves, in order of serial" {
  with_server(() => {
    expect send("ann", "VALVES") == "OK 0"
    start_fill("left", "B", "oxygen", "12.5")
    start_fill("right", "A", "air")
    expect send("left", "REGISTER C 200 clean 50") == "OK clean"
    expect send("ann", "VALVES") == "OK 2\nA air right 50.00 200.00\nB oxygen left 12.50 200.00"
  })
}

// ## Bad readings

test "a reading that isn't a pressure closes the valve" {
  with_server(() => {
    for serial, word in ["-1", "NaN", "1500", "", "50 bar"] {
      start_fill("left", "{serial}", "air")
      expect send("left", "READING {serial} {word}")
        == "CLOSED {serial} bad_reading\nERR bad_pressure"
      expect send("left", "OPEN {serial} air") == "ERR needs_reading"
    }
  })
}

test "a reading that isn't a pressure keeps a closed valve closed until a good one comes" {
  with_server(() => {
    expect send("left", "REGISTER A 200 clean 50\nREADING A ?") == "OK clean\nERR bad_pressure"
    expect send("left", "OPEN A air") == "ERR needs_reading"
    expect send("left", "READING A 50\nOPEN A air") == "OK closed\nOK"
  })
}

test "a gauge that drops to zero closes the valve, and the cylinder doesn't wait for it" {
  with_server(() => {
    start_fill("left", "B", "air", "150", rated: 207)
    wait(900ms)
    expect send("left", "READING B 0") == "CLOSED B bad_reading\nOK closed"
    expect send("left", "OPEN B air") == "ERR needs_reading"
    wait(800ms)
    expect send("left", "READING B 150.5\nOPEN B air") == "OK closed\nOK"
  })
}

test "a reading may fall 10 bar while the valve is open, and any amount while it's closed" {
  with_flags(each("", "--gauge-step 5"), () => {
    start_fill("left", "C", "air", "150", rated: 207)
    expect send("left", "READING C 140\nREADING C 130") == "OK open\nOK open"
    expect send("left", "READING C 119.99") == "CLOSED C bad_reading\nOK closed"
    expect send("left", "READING C 0\nOPEN C air") == "OK closed\nOK"
  })
}

// ## Silence

test "a valve with no readings is closed after ten seconds, whatever else its station sends" {
  with_server(() => {
    start_fill("left", "A", "air")
    start_fill("left", "B", "air")
    wait(9s)
    expect send("left", "PING\nOPEN A air\nREADING B 51") == "OK\nERR already_open\nOK open"
    expect receive("left", 500ms) == ""
    expect receive("left", 500ms) == "CLOSED A silent"
    expect send("left", "OPEN A air") == "ERR needs_reading"
    expect send("left", "READING A 51\nREADING B 51") == "OK closed\nOK open"
  })
}

test "a valve doesn't open on an old reading, whatever else its station has sent" {
  with_flags("--silence 2s", () => {
    expect send("left", "REGISTER F 200 clean 50") == "OK clean"
    for _ in 0..3 {
      wait(900ms)
      expect send("left", "PING") == "OK"
    }

    expect send("left", "OPEN F air") == "ERR needs_reading"
    expect send("left", "READING F 50\nOPEN F air") == "OK closed\nOK"
  })
}

test "an old reading is refused after a full or unclean cylinder, and before a fast rise" {
  with_flags("--silence 2s", () => {
    expect send("left", "REGISTER A 200 unclean 200") == "OK unclean"
    start_fill("left", "B", "air")
    expect send("left", "CLOSE B\nREADING B 80\nOPEN B air") == "OK\nOK closed\nERR too_fast"
    wait(2s)
    expect send("left", "OPEN A oxygen\nOPEN A air\nOPEN B air")
      == "ERR not_clean\nERR full\nERR needs_reading"
  })
}

// ## The rating

test "a reading at the rated pressure closes the valve, which then won't open" {
  with_server(() => {
    start_fill("left", "A", "air", "199")
    wait(2s)
    expect send("left", "READING A 200") == "CLOSED A full\nOK closed"
    expect send("left", "READING A 200\nOPEN A air") == "OK closed\nERR full"
  })
}

test "a valve is closed before a cylinder can pass its rating between two readings" {
  with_server(() => {
    start_fill("left", "A", "air", "199")
    expect receive("left", 2.8s) == ""
    expect receive("left", 200ms) == "CLOSED A near_rated"
  })
}

// At the limit, this cylinder reaches its rating 6 seconds after the valve opens.
test "a reading that the network held up doesn't take a fill past the rating" {
  with_server(() => {
    start_fill("left", "A", "air", "198")
    wait(3.9s)
    expect send("left", "READING A 198.33") == "OK open"  // It was taken 3 seconds ago.
    expect receive("left", 1.8s) == ""
    expect receive("left", 200ms) == "CLOSED A near_rated"
  })
}

test "a reading that was on its way as the valve closed doesn't open it onto a full cylinder" {
  with_server(() => {
    start_fill("left", "A", "air", "199")
    expect receive("left", 3s) == "CLOSED A near_rated"

    // It was taken 0.3 seconds into the fill.
    expect send("left", "READING A 199.1") == "OK closed"
    expect send("left", "OPEN A air") == "ERR needs_reading"

    // The next one was taken with the valve closed, so it shows how much room there is.
    expect send("left", "READING A 199.9") == "OK closed"
    expect send("left", "OPEN A air") == "OK"
  })
}

// This gauge would go on reading 205 until the cylinder held 210 bar.
test "a gauge's step can't hide a fill past the rating" {
  with_flags("--gauge-step 5", () => {
    start_fill("left", "A", "air", "200", rated: 207)
    wait(3s)
    expect send("left", "READING A 205") == "CLOSED A near_rated\nOK closed"
    expect send("left", "READING A 205\nOPEN A air") == "OK closed\nERR full"
  })
}

test "a cylinder that is a step short of its rating isn't said to be at it" {
  with_flags("--gauge-step 1", () => {
    expect send("left", "REGISTER K 207 clean 206") == "OK clean"
    expect write_bytes("left", "OPEN K air\n", 1s).bytes()
      == "ERR full that cylinder is at or too near its rated pressure\n"
  })
}
