// The state of the whole panel, and the decisions about it. Nothing here waits or reads the clock.
import ./cylinder { Cylinder }
import ./refusal { Refusal }
import ./units { Pressure, Serial }

const max_cylinders = 1_000  // Far more whips than any shop has.

pub type Panel { pub readonly cylinders: Map<Serial, Cylinder> = Map() }

pub fn Panel.new() -> Panel { Panel {} }

pub fn Panel.register(
  edit self,
  serial: Serial,
  rated: Pressure,
  is_clean: Bool,
  pressure: Pressure,
) {
  if @cylinders.has(serial) { fail Refusal.already_registered }
  if @cylinders.size >= max_cylinders { fail Refusal.panel_full }
  @cylinders[serial] = Cylinder(rated, is_clean, pressure)
}
