// One cylinder on a whip, and the rules for its valve. Other modules can't write its fields.
must only panic explicitly

import ./refusal { Refusal }
import ./sessions { Client }
import ./units { Bank, Pressure }

pub data Valve { bank: Bank }

pub type Cylinder {
  pub readonly station: Client,
  pub readonly rated: Pressure,
  pub readonly is_clean: Bool,
  pub readonly pressure: Pressure,    // The latest gauge reading.
  pub readonly valve: Valve? = none,  // The one valve that is open onto it, if any is.
}
  // Gas richer than 40% never flows into a cylinder that isn't clean.
  claim if @valve is some(open) { @is_clean or open.bank.oxygen <= 40 }

  // No gas flows into a cylinder that has read its rated pressure.
  claim if @valve is not none { @pressure < @rated }

pub fn Cylinder.new(
  station: Client,
  rated: Pressure,
  is_clean: Bool,
  pressure: Pressure,
) -> Cylinder {
  Cylinder { station, rated, is_clean, pressure }
}

pub fn Cylinder.open(edit self, bank: Bank) {
  // A valve opens whenever that's safe, and never while another is open onto the cylinder.
  claim succeeds
    == (old @valve is none and (old @is_clean or bank.oxygen <= 40) and old @pressure < old @rated)
  claim if succeeds { @valve?.bank == bank } else { identical(self, old self) }

  if @valve is not none { fail Refusal.already_open }
  if bank.is_rich() and not @is_clean { fail Refusal.not_clean }
  if @pressure >= @rated { fail Refusal.full }
  @valve = Valve { bank }
}

// Returns the bank that was open, if one was.
pub fn Cylinder.close(edit self) -> Bank? {
  valve = try @valve.take()
  valve.bank
}
