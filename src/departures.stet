// What's known of the cylinders that have left their whips. They're kept in two batches, so that
// the older one can be forgotten all at once.
must only panic explicitly

import ./cylinder { Departure }
import ./units { Serial }

const min_remembered = 1_000

pub type Departures {
  pub readonly recent: Map<Serial, Departure> = Map(),
  older: Map<Serial, Departure> = Map(),  // These all left before any of the recent ones.
}

pub fn Departures.new() -> Departures { Departures {} }

pub fn Departures.get(self, serial: Serial) -> Departure? {
  @recent.get(serial) else @older.get(serial)
}

pub fn Departures.record(edit self, serial: Serial, departure: Departure) {
  @recent[serial] = departure
}

pub fn Departures.forget_oldest(edit self) {
  // A cylinder is only forgotten once 1,000 other cylinders have left since.
  claim every serial: Serial {
    @get(serial) == (old self).get(serial)
      or (@get(serial) is none and (old @recent).size >= 1_000 and not (old @recent).has(serial))
  }

  if @recent.size >= min_remembered { @older = replace(edit @recent, Map()) }
}
