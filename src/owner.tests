// These tests call the owner directly, to time a request more exactly than a socket can.
import sim
import ./panel { Setup }
import ./sessions { Roster }
import ./valves { CloseReason }

shared type ClosedValves { history: List<Text> = [] }

ClosedValves is Valves {
  fn open(self, _serial: Serial, _bank: Bank, _station: Str) {}

  fn close(edit self, serial: Serial, _bank: Bank, reason: CloseReason) {
    @history.push("{serial} {reason.name}")
  }
}

with Valves = ClosedValves {}, Calls = mailbox.new(), Sessions = Roster.new()
with clerk.Inbox = clerk.new_inbox()

fn with_owner(scenario: concurrent fn()) {
  setup = Setup { banks: [Bank { name: "air", oxygen: 21 }], max_silence: 10s }
  tasks.cancel_when(() => scenario(), () => run(Panel(setup, 20, Set())))
}

// Returns none if the owner doesn't answer.
fn ask(client: Client, line: Str) -> Text? {
  call = Call { client, request: protocol.parse(line) }
  tasks.limit_waits(1s, () => mailbox.call(Calls, call)) catch _ { none }
}

test "a reading that comes just as its valve falls due is too late" {
  simulate(only: [], () => with_owner(() => {
    sim.set_max_delay(0s)
    left = Sessions.begin(:station, "left")
    expect ask(left.client, "REGISTER A 200 clean 50") == "OK clean\n"
    expect ask(left.client, "OPEN A air") == "OK\n"
    _ = tasks.sleep(10s)
    expect ask(left.client, "READING A 50") == "CLOSED A silent\nOK closed\n"
  }))
}

// Moves the clock on without firing a timer, as when the process has been held up.
shared type StallingClock { stalled: Duration = 0s }

StallingClock is Clock {
  forward now, monotonic_micros

  fn monotonic(self) -> MonotonicTime { Clock.monotonic() + @stalled }
}

fn StallingClock.stall(edit self, time: Duration) { @stalled += time }

test "after a stall, overdue valves close before a waiting reading is taken"
    with Clock = StallingClock {} {
  with_owner(() => {
    left = Sessions.begin(:station, "left")
    for serial in ["A", "B"] {
      expect ask(left.client, "REGISTER {serial} 200 clean 50") == "OK clean\n"
      expect ask(left.client, "OPEN {serial} air") == "OK\n"
    }

    Clock.stall(11s)
    expect ask(left.client, "READING A 50") == "CLOSED A silent\nCLOSED B silent\nOK closed\n"
    expect Valves.history == ["A silent", "B silent"]
  })
}

test "a request from a session that has ended is ignored" {
  with_owner(() => {
    gone = copy Sessions.begin(:station, "left").client
    expect ask(gone, "REGISTER A 200 clean 50") is none
    right = Sessions.begin(:station, "right")
    expect ask(right.client, "REGISTER A 200 clean 50") == "OK clean\n"
  })
}
