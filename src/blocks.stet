// The numbers that a pattern matches, in a form that's quick to compare with another pattern's.
import ./digits { max_digits, Number }
import ./pattern { Pattern }
import ./routing { Rule }

// Bit d is set if the digit d is allowed.
pub type Mask = u16

pub type Digit = Int where 0 <= it <= 9
pub type Length = Int where 1 <= it <= max_digits
pub type Place = Int where 0 <= it <= max_digits

const any_digit: Mask = 0b11_1111_1111
const two_to_nine: Mask = 0b11_1111_1100

pub fn allows(mask: Mask, digit: Digit) -> Bool { ((mask >> digit) & 1) == 1 }

pub fn only(digit: Digit) -> Mask { 1 << digit }

// The numbers of one length whose digits are each allowed at their place. It's never empty. Places
// past its length allow any digit, so that loops over all 32 can be vectorized.
pub type Block { pub readonly length: Length, pub readonly masks: [Mask; max_digits] }
  claim every place in 0..max_digits {
    1 <= @masks[place] <= any_digit and (place < @length or @masks[place] == any_digit)
  }

// The numbers of this length that have these digits, starting at the place `from`.
pub fn Block.with_digits(length: Length, from: Place, fixed: Str) -> Block {
  require from + fixed.size <= length, digits.is_all_digits(fixed)
  claim result.length == length
  claim every number: Number {
    result.has(number.bytes)
      == (number.size == length and number.bytes[from..from + fixed.size] == fixed.bytes)
  }

  var masks = [any_digit; max_digits]
  for offset, byte in fixed.bytes { masks[from + offset] = only(byte - '0') }
  Block { length, masks }
}

pub fn Block.of(pattern: Pattern) -> Block {
  claim result.length == pattern.length()
  claim every number: Number { result.has(number.bytes) == pattern.matches(number) }

  var masks = [any_digit; max_digits]
  for place in 0..pattern.length() {
    invariant every done in 0..place {
      every digit in 0..10 { allows(masks[done], digit) == pattern.allows(done, digit) }
    }

    var mask: Mask = 0
    for digit in 0..10 {
      invariant mask < 1 << digit
      invariant every lower in 0..digit { allows(mask, lower) == pattern.allows(place, lower) }

      if pattern.allows(place, digit) { mask |= only(digit) }
    }

    if mask == 0 { panic("a pattern allows some digit at each place") }
    masks[place] = mask
  }

  Block { length: pattern.length(), masks }
}

pub fn of_rules(rules: [Rule]) -> List<Block> {
  claim are_blocks_of(result, rules)

  rules.map(rule => Block.of(rule.pattern))
}

// Whether any number is in both.
pub fn Block.overlaps(self, other: Block) -> Bool {
  claim result
    == (@length == other.length
      and every place in 0..max_digits { (@masks[place] & other.masks[place]) != 0 })
  claim every number: Number {
    if @has(number.bytes) and other.has(number.bytes) { result }
  }

  if @length != other.length { return false }
  var clashes: u16 = 0
  for place in 0..max_digits {
    clashes |= if (@masks[place] & other.masks[place]) == 0 { 1 } else { 0 }
  }

  clashes == 0
}

// Whether it has every number of `other`.
pub fn Block.covers(self, other: Block) -> Bool {
  claim every number: Number {
    if result and other.has(number.bytes) { @has(number.bytes) }
  }

  if @length != other.length { return false }
  var missing: Mask = 0
  for place in 0..max_digits {
    invariant missing != 0 or every done in 0..place { (other.masks[done] & ~@masks[done]) == 0 }

    missing |= other.masks[place] & ~@masks[place]
  }

  missing == 0
}

// The numbers that are in both, or none if there aren't any.
pub fn Block.shared_with(self, other: Block) -> Block? {
  claim if result is some(both) { both.length == @length and both.length == other.length }
  claim every number: Number {
    (@has(number.bytes) and other.has(number.bytes))
      == (result is some(both) and both.has(number.bytes))
  }

  if not @overlaps(other) { return none }
  var masks = @masks
  for place in 0..max_digits { masks[place] &= other.masks[place] }
  Block { length: @length, masks }
}

// How many numbers these places' masks allow between them.
pub fn count(masks: [Mask]) -> i128 {
  claim result == combinations(masks)

  var product: i128 = 1
  for mask in reverse masks { product *= mask.count_ones() }

  product
}

// The pattern that has these places, with each written in its shortest form.
pub fn written(masks: [Mask]) -> Text {
  var text = ""
  for mask in masks {
    if mask == any_digit {
      text.add("X")
    } else if mask == two_to_nine {
      text.add("N")
    } else if mask.is_power_of_two() {
      text.add_int(mask.trailing_zeros())
    } else {
      text.add("[{runs(mask)}]")
    }
  }

  text
}

// As in 235-8.
fn runs(mask: Mask) -> Text {
  var text = ""
  for digit in 0..10 {
    if not allows(mask, digit) { continue }
    is_inside_run = 0 < digit < 9 and allows(mask, digit - 1) and allows(mask, digit + 1)
    if not is_inside_run { text.add_int(digit) } else if not text.ends_with("-") { text.add("-") }
  }

  text
}

// What a block means. Only claims use the rest of this file.

pub spec fn admits(mask: Mask, byte: u8) -> Bool { '0' <= byte <= '9' and allows(mask, byte - '0') }

pub spec fn Block.has(self, number: [u8]) -> Bool { @has_from(0, number) }

// This leaves out the digits before `from`.
pub spec fn Block.has_from(self, from: Place, number: [u8]) -> Bool {
  number.size == @length and every place in from..@length { admits(@masks[place], number[place]) }
}

pub spec fn are_blocks_of(all: [Block], rules: [Rule]) -> Bool {
  all.size == rules.size and every at in 0..rules.size {
    all[at].length == rules[at].pattern.length() and every number: Number {
      all[at].has(number.bytes) == rules[at].pattern.matches(number)
    }
  }
}

pub spec fn combinations(masks: [Mask]) -> Int {
  first = masks.first() else return 1
  first.count_ones() * combinations(masks[1..])
}
