// The state of the whole panel, and the decisions about it. Nothing here waits or reads the clock.
import ./cylinder { Cylinder }
import ./refusal { Refusal }
import ./sessions { Client, SessionId }
import ./units { Pressure, Serial }

const max_cylinders = 1_000  // Far more whips than any shop has.

pub type Panel { pub readonly cylinders: Map<Serial, Cylinder> = Map() }

pub fn Panel.new() -> Panel { Panel {} }

pub fn Panel.register(
  edit self,
  station: Client,
  serial: Serial,
  rated: Pressure,
  is_clean: Bool,
  pressure: Pressure,
) {
  if @cylinders.has(serial) { fail Refusal.already_registered }
  if @cylinders.size >= max_cylinders { fail Refusal.panel_full }
  @cylinders[serial] = Cylinder(station, rated, is_clean, pressure)
}

pub fn Panel.unregister(edit self, station: SessionId, serial: Serial) {
  _ = @own_cylinder(station, serial)
  @cylinders.swap_remove(serial)
}

pub fn Panel.remove_station(edit self, station: SessionId) {
  @cylinders.retain((_, cylinder) => cylinder.station.id != station)
}

// A station may only touch the cylinders that it registered.
fn Panel.own_cylinder(edit self, station: SessionId, serial: Serial) -> edit Cylinder
    fails Refusal {
  edit cylinder = @cylinders.get(serial) else fail Refusal.not_registered
  if cylinder.station.id != station { fail Refusal.not_registered }
  cylinder
}
