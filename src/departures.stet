// The bases of the cylinders that have left their whips. They're kept in two batches, so that the
// older one can be forgotten all at once.
must only panic explicitly

import ./cylinder { Base }
import ./units { Serial }

const min_remembered = 1_000

pub type Departures {
  pub readonly recent: Map<Serial, Base> = Map(),
  older: Map<Serial, Base> = Map(),  // These all left before any of the recent ones.
}

pub fn Departures.new() -> Departures { Departures {} }

pub fn Departures.base_of(self, serial: Serial) -> Base? {
  @recent.get(serial) else @older.get(serial)
}

pub fn Departures.record(edit self, serial: Serial, base: Base) { @recent[serial] = base }

pub fn Departures.forget_oldest(edit self) {
  // A base is only forgotten once 1,000 other cylinders have left since.
  claim every serial: Serial {
    @base_of(serial) == (old self).base_of(serial)
      or (@base_of(serial) is none
        and (old @recent).size >= 1_000
        and not (old @recent).has(serial))
  }

  if @recent.size >= min_remembered { @older = replace(edit @recent, Map()) }
}
