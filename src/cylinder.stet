// One cylinder on a whip.
import ./sessions { Client }
import ./units { Pressure }

pub type Cylinder {
  pub readonly station: Client,
  pub readonly rated: Pressure,
  pub readonly is_clean: Bool,
  pub readonly pressure: Pressure,  // The latest gauge reading.
}

pub fn Cylinder.new(
  station: Client,
  rated: Pressure,
  is_clean: Bool,
  pressure: Pressure,
) -> Cylinder {
  Cylinder { station, rated, is_clean, pressure }
}
