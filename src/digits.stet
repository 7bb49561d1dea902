// Strings of dialed digits.

pub const max_digits = 32

// The digits that a rule puts in front of a number. There may be none.
pub type Prefix = Text
  where it.size <= max_digits and is_all_digits(it), "must be at most 32 digits"

// A number as it's dialed. It's text, since its leading zeros matter.
pub type Number = Text
  where 1 <= it.size <= max_digits and is_all_digits(it), "must be 1 to 32 digits"

pub fn is_all_digits(text: Str) -> Bool { text.bytes.all(byte => '0' <= byte <= '9') }

expect Number.of("011") is not none
expect Number.of(each("", "+1", "9 11", "*98", "٩١١", "1".repeat(33))) is none
expect Prefix.of("") is not none
