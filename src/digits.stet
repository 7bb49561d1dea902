// Strings of dialed digits.

pub const max_digits = 32

// The digits that a rule puts in front of a number. There may be none.
pub type Prefix = Text
  where it.size <= max_digits and is_all_digits(it), "must be at most 32 digits"

// A number as it's dialed. It's text, since its leading zeros matter.
pub type Number = Text
  where 1 <= it.size <= max_digits and is_all_digits(it), "must be 1 to 32 digits"

pub fn is_all_digits(text: Str) -> Bool { text.bytes.all(byte => '0' <= byte <= '9') }

// The number that has these digits.
pub spec fn number_of(bytes: [u8]) -> Number? {
  claim if result is some(number) { number.bytes == bytes }
  claim if 1 <= bytes.size <= max_digits and every byte in bytes { '0' <= byte <= '9' } {
    result is not none
  }

  if bytes.size > max_digits { return none }
  text = bytes.utf8() else return none
  Number.of(text)
}

// Every number of this length, once each. A claim counts numbers by going through these.
pub spec fn all_numbers(length: Int) -> [Number] { numbers_from([], length, 10) }

// Those that begin with `prefix`, and whose next digit, if any, is below `limit`.
pub spec fn numbers_from(prefix: [u8], length: Int, limit: Int) -> [Number] {
  decreases (length - prefix.size, limit)

  if prefix.size >= length {
    return if number_of(prefix) is some(number) { [number] } else { [] }
  }

  if not 1 <= limit <= 10 { return [] }
  numbers_from(prefix, length, limit - 1) + numbers_from(prefix + [u8('0' + limit - 1)], length, 10)
}

pub proof fn all_numbers_has_each_once(length: Int, number: Number) {
  claim all_numbers(length).count_of(number) == if number.size == length { 1 } else { 0 }

  if length >= 0 { has_each_once([], length, 10, number) }
}

proof fn has_each_once(prefix: [u8], length: Int, limit: Int, number: Number) {
  require prefix.size <= length, 0 <= limit <= 10
  claim numbers_from(prefix, length, limit).count_of(number)
    == if number.size == length
        and prefix.is_prefix_of(number.bytes)
        and (prefix.size == length or number[prefix.size] < '0' + limit) {
          1
        } else {
          0
        }

  decreases (length - prefix.size, limit)

  if prefix.size < length and limit > 0 {
    has_each_once(prefix, length, limit - 1, number)
    has_each_once(prefix + [u8('0' + limit - 1)], length, 10, number)
  }
}

expect Number.of("011") is not none
expect Number.of(each("", "+1", "9 11", "*98", "٩١١", "1".repeat(33))) is none
expect Prefix.of("") is not none
