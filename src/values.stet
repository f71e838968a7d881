// The values that planners send, each with its range.

const max_name_size = 64

// The name of a feeder, a block or a profile. It has none of the protocol's punctuation.
pub type Name = Text where is_name(it)

fn is_name(text: Str) -> Bool {
  first = text.get(0) else return false
  text.size <= max_name_size
    and is_letter_or_digit(first)
    and text.bytes.all(byte => is_letter_or_digit(byte) or byte is '-' | '_' | '.' | '/')
}

fn is_letter_or_digit(byte: u8) -> Bool { byte.is_letter() or byte.is_digit() }

expect is_name("a") and is_name("7") and is_name("North/11kV-3_b.2")
expect is_name("x".repeat(64)) and not is_name("x".repeat(65))
expect not ["", "-", "-a", "a b", "a=1", "a;b", "é"].any(text => is_name(text))
