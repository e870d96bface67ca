// One cylinder on a whip.
import ./units { Pressure }

pub type Cylinder {
  pub readonly rated: Pressure,
  pub readonly is_clean: Bool,
  pub readonly pressure: Pressure,  // The latest gauge reading.
}

pub fn Cylinder.new(rated: Pressure, is_clean: Bool, pressure: Pressure) -> Cylinder {
  Cylinder { rated, is_clean, pressure }
}
