// What staff have decided, saved so that a restart can't undo it. The panel reads it once, at
// startup.
import server/rules
import server/saved_state
import server/store
import ./inspection { Inspection }
import ./protocol { Change }
import ./units { FillLimit, Serial }

const default_limit = 20

// This row's key says it all: staff have withdrawn that cylinder's clean mark.
data Withdrawal {}

pub type StaffData {
  pub readonly limit: FillLimit = default_limit,
  withdrawals: store.Table<Serial, Withdrawal> = store.Table(),
  inspections: store.Table<Serial, Inspection> = store.Table(),
}

pub StaffData is store.Tables

pub StaffData is saved_state.Stored {
  fn rules(_before: StaffData, _after: StaffData, edit _tx: saved_state.Tx) {}
}

pub const database = saved_state.Database<StaffData>.new()

pub fn StaffData.withdrawn(self) -> Set<Serial> {
  claim every serial: Serial { result.has(serial) == @withdrawals.has(serial) }

  Set.of(@withdrawals.all().to_map().keys())
}

pub fn StaffData.inspected(self) -> Map<Serial, Inspection> {
  claim every serial: Serial { result.get(serial) == @inspections.get(serial) }

  @inspections.all().to_map()
}

fn StaffData.apply(edit self, change: Change) {
  claim every serial: Serial {
    @withdrawals.has(serial)
      == (change.withdraws(serial)
        or ((old @withdrawals).has(serial) and not change.cleans(serial)))
  }

  claim every serial: Serial {
    @inspections.get(serial) == match change {
      :inspect(named, inspection, _) if named == serial => inspection
      :forget(named) if named == serial => none
      else => (old @inspections).get(serial)
    }
  }

  claim @limit == if change is :set_limit(limit) { limit } else { old @limit }

  match change {
    :mark_clean(serial) => @withdrawals.remove(serial)
    :withdraw_mark(serial) => @withdrawals.put(serial, Withdrawal {})
    :set_limit(limit) => @limit = limit
    :inspect(serial, inspection, is_clean) => {
      @inspections.put(serial, inspection)
      if is_clean { @withdrawals.remove(serial) } else { @withdrawals.put(serial, Withdrawal {}) }
    }
    :forget(serial) => @inspections.remove(serial)
  }
}

// Returns once the change is on disk. If this fails, the change may still have been saved.
pub fn save(change: Change) {
  // A withdrawal or an inspection has to be saved even when the disk is nearly full or memory is
  // short.
  claim before StaffData.apply(_, applied) {
    applied == change and saved_state.Tx.allow_when_full called
  }

  database.change(rules.no_caller(), (saved, tx) => {
    tx.allow_when_full()
    saved.apply(change)
  })
}
