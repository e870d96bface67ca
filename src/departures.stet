// What's known of the cylinders that have left their whips.
must only panic explicitly

import ./fill_rate { Pace }
import ./rise { Rise }
import ./sessions { Client }
import ./units { Serial }

const min_remembered = 1_000

// What's kept of a cylinder that has had a valve open, while it's off its whip.
pub data Departure {
  pace: Pace,
  register_may_miss: Rise,
  unregistered_by: Client?,  // This is none if its station's connection ended.
}

// How much gas the pressure in that station's REGISTER may miss. After an UNREGISTER, the same
// connection has had the reply, and another station has the cylinder on a whip of its own.
pub fn Departure.may_be_missed_by(self, station: Client) -> Rise {
  last = @unregistered_by else return @register_may_miss
  if last.id == station.id or last.name != station.name { 0 } else { @register_may_miss }
}

// They're kept in two batches, so that the older one can be forgotten all at once.
pub type Departures {
  pub readonly recent: Map<Serial, Departure> = Map(),
  older: Map<Serial, Departure> = Map(),  // These all left before any of the recent ones.
}

pub fn Departures.new() -> Departures { Departures {} }

pub fn Departures.get(self, serial: Serial) -> Departure? {
  @recent.get(serial) else @older.get(serial)
}

pub fn Departures.keep(edit self, serial: Serial, departure: Departure) {
  @recent[serial] = departure
}

pub fn Departures.forget_oldest(edit self) {
  // A cylinder is only forgotten once 1,000 other cylinders have left since.
  claim every serial: Serial {
    @get(serial) == (old self).get(serial)
      or (@get(serial) is none and (old @recent).size >= 1_000 and not (old @recent).has(serial))
  }

  if @recent.size >= min_remembered { @older = replace(edit @recent, Map()) }
}
