// What staff found when they inspected a cylinder, and how a record of that reads.
must only panic explicitly

import time
import ./units { Bank, Pressure, Serial }

// The clean mark isn't in here, since CLEAN and UNCLEAN change it too.
pub data Inspection { rated: Pressure, due: Moment, inspector: Text }

pub fn Inspection.is_due_by(self, utc: Moment) -> Bool { @due <= utc }

// An inspection as it's shown. It's clean unless the cylinder's mark is withdrawn.
pub data Record { serial: Serial, inspection: Inspection, is_clean: Bool }

pub fn Record.line(self) -> Text {
  Inspection { rated, due, inspector } = @inspection
  mark = if @is_clean { "clean" } else { "unclean" }
  "{@serial} {rated} {mark} {time.Timestamp.of(due)} {inspector}\n"
}

// The reply to DUE.
pub fn listing(records: [Record]) -> Text {
  in_order = records.sorted_by(record => (record.inspection.due, record.serial[..]))
  var text = "OK {records.size}\n"
  for record in in_order { text.add(record.line()) }
  text
}

// Which gas may only go into a cylinder that has a record.
pub type Requirement = rich | all

pub fn needs_record(bank: Bank, required: Requirement?) -> Bool {
  claim result == (required == :all or (required == :rich and bank.oxygen > 40))

  match required {
    none => false
    some(:rich) => bank.is_rich()
    some(:all) => true
  }
}
