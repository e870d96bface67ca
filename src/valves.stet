// The panel's valves. Only the owner moves them.
import ./units { Bank, Serial }

// Why a valve was closed.
pub type CloseReason =
  | asked         // Its station asked.
  | unregistered  // Its cylinder was taken off the whip.
  | disconnected  // Its station's connection ended.

pub port Valves {
  open(serial: Serial, bank: Bank, station: Str)
  close(serial: Serial, bank: Bank, reason: CloseReason)
}

// The spec names no hardware, so a movement is only logged. A driver would take this one's place.
pub data LoggedValves {}

pub LoggedValves is Valves {
  fn open(self, serial: Serial, bank: Bank, station: Str) {
    Log.line("opened {bank.name} onto {serial} for {station}")
  }

  fn close(self, serial: Serial, bank: Bank, reason: CloseReason) {
    Log.line("closed {bank.name} onto {serial}: {reason.name}")
  }
}
