// The panel's valves. Only the owner moves them.
import ./units { Bank, Serial }

// Why a valve was closed. Its station gets a notice, unless the station caused that itself.
pub table CloseReason | has_notice: Bool {
  asked               | false  // Its station asked.
  unregistered        | false  // Its cylinder was taken off the whip.
  disconnected        | false  // Its station's connection ended.
  too_fast            | true   // A reading rose faster than the limit.
  full                | true   // The latest reading is at or over the rating.
  bad_reading         | true   // A reading wasn't a pressure, or dropped too far.
  silent              | true   // No reading came in time.
  near_rated          | true   // A fill at the limit could now have reached the rating.
  not_clean           | true   // Staff withdrew the clean mark while rich gas was flowing.
  overdue             | true   // The cylinder's inspection fell due.
  no_record           | true   // Staff removed a record that this gas needs.
}

pub port Valves {
  open(serial: Serial, bank: Bank, station: Str)
  close(serial: Serial, bank: Bank, reason: CloseReason)
}

// The spec names no hardware, so a movement is only logged. A driver would take this one's place.
pub data LoggedValves {}

pub LoggedValves is Valves {
  fn open(self, serial: Serial, bank: Bank, station: Str) {
    Log.line("opened {bank.name} onto {serial} for {station}")
  }

  fn close(self, serial: Serial, bank: Bank, reason: CloseReason) {
    Log.line("closed {bank.name} onto {serial}: {reason.name}")
  }
}
