// The gas that may be in a cylinder, though no reading has shown it.
//
// A reading doesn't say when it was taken, and the network may have held it up. There are two
// amounts here because a pressure can be late in two ways:
// - A READING was taken after the reply to the station's last request about the cylinder. So it can
//   only miss what has flowed since that reply. That comes off the cylinder's room.
// - A lost connection may take that reply with it. So the REGISTER that follows is only known to be
//   no older than the latest reading, and even a CLOSE doesn't lessen what it may miss. That amount
//   isn't used until the cylinder is registered again.
must only panic explicitly

import ./rise { Difference, Rise, max_rise }

pub type LatestReading =
  | usable(may_miss: Rise)
  // A valve has closed since, or the gauge has failed. No valve opens until the next one comes.
  | out_of_date(next_may_miss: Rise)

pub data HiddenGas {
  reading: LatestReading,
  register_may_miss: Rise,  // This leaves out an open valve's flow since its clock started.
}

// For a pressure that comes with the valve closed. No gas flows after it, so a REGISTER that is as
// old would miss just the same.
pub fn HiddenGas.new(may_miss: Rise) -> HiddenGas {
  HiddenGas { reading: :usable(may_miss), register_may_miss: may_miss }
}

// What's left of an amount after all that the latest reading may have missed. One that is out of
// date could have missed anything.
pub fn HiddenGas.less_missed(self, amount: Difference) -> Int {
  match @reading {
    :usable(may_miss) => amount - may_miss
    :out_of_date(_) => 0
  }
}

// In these methods, `flow` is the most that can have flowed since the valve's clock started.
pub fn HiddenGas.register_may_miss_after(self, flow: Rise) -> Rise {
  min(@register_may_miss + flow, max_rise)
}

// A reading that is `gain` above the last one, and shows that much room, has left the valve open.
pub fn HiddenGas.note_open_reading(edit self, flow: Rise, gain: Difference, room: Rise) {
  // A gain beyond what the last reading may have missed is flow that this one didn't miss.
  shown = max(@less_missed(gain), 0)
  @reading = :usable((flow - shown).clamp(0, room))
  @register_may_miss = flow
}

// The first reading after a valve closes may have been taken before that, but the second wasn't.
pub fn HiddenGas.note_closed_reading(edit self) {
  self = match @reading {
    :out_of_date(next_may_miss) => HiddenGas(next_may_miss)
    :usable(_) => HiddenGas(0)
  }
}

// The valve has closed in answer to its station, which will take its next reading afterward.
pub fn HiddenGas.note_close(edit self, flow: Rise) {
  @reading = :out_of_date(next_may_miss: 0)
  @register_may_miss = @register_may_miss_after(flow)
}

// The valve has closed unasked, so the next reading may be on its way already.
pub fn HiddenGas.note_cut_off(edit self, flow: Rise) {
  @reading = :out_of_date(next_may_miss: flow)
  @register_may_miss = @register_may_miss_after(flow)
}

// A reading that can't be understood accounts for nothing, so the next is trusted no more than the
// last.
pub fn HiddenGas.note_gauge_fault(edit self) {
  if @reading is :usable(may_miss) { @reading = :out_of_date(next_may_miss: may_miss) }
}
