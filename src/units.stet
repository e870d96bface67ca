// The quantities and names of the protocol. Each one's range is part of its type, so it's checked
// once, where it's read.

pub type Bar = Decimal(2)
pub type Pressure = Bar where 0 <= it <= 1_000
pub type FillLimit = Int where 1 <= it <= 1_000  // In bars per minute.

// A gauge drops what's left over, so the real pressure may be up to this much above a reading.
pub type GaugeStep = Bar where 0 <= it <= 5

// A cylinder's serial number, in capitals, so that one cylinder can't have two spellings.
pub type Serial = Text where is_name(it) and it.bytes.all(c => c is not 'a'..='z')

pub type Percent = Decimal(1)

// A share above 0 and at most 1 may be a fraction, which would pass rich gas off as lean.
pub type OxygenShare = Percent where it == 0 or 1 < it <= 100

pub type BankName = Text where is_name(it)
pub data Bank { name: BankName, oxygen: OxygenShare }

const max_lean_oxygen: Percent = 40

// Rich gas may only go into an oxygen-clean cylinder.
pub fn Bank.is_rich(self) -> Bool { @oxygen > max_lean_oxygen }

fn is_name(text: Str) -> Bool {
  1 <= text.size <= 32
    and text.bytes.all(c => c is 'a'..='z' | 'A'..='Z' | '0'..='9' | '-' | '_' | '.' | '/')
}
