// The state of the whole panel, and the decisions about it. Nothing here waits or reads the clock.
import ./cylinder { Cylinder }
import ./refusal { Refusal }
import ./sessions { Client, SessionId }
import ./units { Bank, Pressure, Serial }
import ./valves { CloseReason }

const max_cylinders = 1_000  // Far more whips than any shop has.

pub type Panel { banks: List<Bank>, pub readonly cylinders: Map<Serial, Cylinder> = Map() }

// A valve that the panel has decided to close.
pub data Closing { station: SessionId, serial: Serial, bank: Bank, reason: CloseReason }

pub fn Panel.new(banks: List<Bank>) -> Panel { Panel { banks } }

pub fn Panel.register(
  edit self,
  station: Client,
  serial: Serial,
  rated: Pressure,
  is_clean: Bool,
  pressure: Pressure,
) {
  if @cylinders.has(serial) { fail Refusal.already_registered }
  if @cylinders.size >= max_cylinders { fail Refusal.panel_full }
  @cylinders[serial] = Cylinder(station, rated, is_clean, pressure)
}

pub fn Panel.unregister(edit self, station: SessionId, serial: Serial) -> Closing? {
  bank = @own_cylinder(station, serial).close()
  @cylinders.swap_remove(serial)
  Closing { station, serial, bank: try bank, reason: :unregistered }
}

pub fn Panel.remove_station(edit self, station: SessionId) -> List<Closing> {
  closings = @cylinders.filter_map((serial, cylinder) => {
    if cylinder.station.id != station { return none }
    Closing { station, serial, bank: try cylinder.valve?.bank, reason: :disconnected }
  })

  @cylinders.retain((_, cylinder) => cylinder.station.id != station)
  closings
}

// Returns the bank that is now open.
pub fn Panel.open(edit self, station: SessionId, serial: Serial, bank_name: Str) -> Bank {
  bank = @banks.first_where(each => each.name == bank_name) else fail Refusal.unknown_bank
  @own_cylinder(station, serial).open(bank)
  bank
}

// A valve that's closed already isn't an error, since the server may have just closed it.
pub fn Panel.close(edit self, station: SessionId, serial: Serial) -> Closing? {
  bank = try @own_cylinder(station, serial).close()
  Closing { station, serial, bank, reason: :asked }
}

// A station may only touch the cylinders that it registered.
fn Panel.own_cylinder(edit self, station: SessionId, serial: Serial) -> edit Cylinder
    fails Refusal {
  edit cylinder = @cylinders.get(serial) else fail Refusal.not_registered
  if cylinder.station.id != station { fail Refusal.not_registered }
  cylinder
}
