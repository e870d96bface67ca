// The quantities and names of the protocol. Each one's range is part of its type, so it's checked
// once, where it's read.

pub type Bar = Decimal(2)
pub type Pressure = Bar where 0 <= it <= 1_000

// A cylinder's serial number, in capitals, so that one cylinder can't have two spellings.
pub type Serial = Text where is_name(it) and it.bytes.all(c => c is not 'a'..='z')

fn is_name(text: Str) -> Bool {
  1 <= text.size <= 32
    and text.bytes.all(c => c is 'a'..='z' | 'A'..='Z' | '0'..='9' | '-' | '_' | '.' | '/')
}
