// The values that planners send, each with its range.

const max_name_size = 64

pub type Megawatts = Decimal(3)

// What a feeder draws under one profile. It's negative if the feeder exports power, as one with
// much solar generation does at midday.
pub type Load = Megawatts where -1_000_000 <= it <= 1_000_000

// A target or a tolerance that's given in megawatts.
pub type Amount = Megawatts where 0 <= it <= 1_000_000

// As the protocol writes it, such as 12.5.
pub fn format(power: Megawatts) -> Text { power.text().without_trailing_zeros() }

// The name of a feeder, a block or a profile. It has none of the protocol's punctuation.
pub type Name = Text where is_name(it)

fn is_name(text: Str) -> Bool {
  first = text.get(0) else return false
  text.size <= max_name_size
    and is_letter_or_digit(first)
    and text.bytes.all(byte => is_letter_or_digit(byte) or byte is '-' | '_' | '.' | '/')
}

fn is_letter_or_digit(byte: u8) -> Bool { byte.is_letter() or byte.is_digit() }

// Where a feeder is. It has just one Place, so it can't be in two blocks, or be protected and in
// a block.
pub type Place = spare | protected | block(Name)

pub fn Place.words(self) -> Text {
  match self {
    :spare => "spare"
    :protected => "protected"
    :block(name) => "block {name}"
  }
}

expect is_name("a") and is_name("7") and is_name("North/11kV-3_b.2")
expect is_name("x".repeat(64)) and not is_name("x".repeat(65))
expect not ["", "-", "-a", "a b", "a=1", "a;b", "é"].any(text => is_name(text))
