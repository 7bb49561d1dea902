// Patterns, such as 9NXXXXXX or 1[2-46]X, and the numbers that they match.
import ./digits { max_digits, Number }

// Long enough to list all ten digits in brackets at every position.
const max_text_size = 400

// Whether each of the digits 0 to 9 is allowed at one position.
type DigitSet = [Bool; 10]

// `written` is kept so that a pattern is shown and saved just as its author wrote it.
pub type Pattern { written: Text, sets: List<DigitSet> }

pub Pattern is Equal

pub Pattern is Shown {
  fn text(self) -> Text { @written }
}

pub Pattern is FromText {
  misfit = "must be 1 to 32 digits, X, N or ranges in brackets, as in 9NX[2-46]"
  fn read(text: Str) -> Pattern? { parse(text) }
}

// How many digits a matching number has.
pub fn Pattern.length(self) -> Size { @sets.size }

pub fn Pattern.matches(self, number: Number) -> Bool {
  claim result
    == (number.size == @sets.size and every i in 0..number.size { @sets[i][number[i] - '0'] })

  if number.size != @sets.size { return false }
  for i, set in @sets {
    if not set[number[i] - '0'] { return false }
  }

  true
}

pub fn parse(text: Str) -> Pattern? {
  if text.size > max_text_size { return none }
  var sets = List<DigitSet>(), rest = text.bytes
  while rest.first() is some(symbol) {
    if symbol == '[' {
      (inside, after) = rest[1..].cut(']')
      sets.push(try parse_brackets(inside))
      rest = try after
    } else {
      sets.push(try parse_symbol(symbol))
      rest = rest[1..]
    }
  }

  if 1 <= sets.size <= max_digits { Pattern { written: text, sets } } else { none }
}

fn parse_symbol(symbol: u8) -> DigitSet? {
  var set: DigitSet = [false; 10]
  (low, high) = match symbol {
    'X' => (u8('0'), u8('9'))
    'N' => (u8('2'), u8('9'))
    else => (symbol, symbol)
  }

  if add_range(edit set, low, high) { set } else { none }
}

// Reads what's between brackets, which is one or more digits and ranges, as in 2-46.
fn parse_brackets(inside: [u8]) -> DigitSet? {
  if inside.is_empty() { return none }
  var set: DigitSet = [false; 10], rest = inside
  while rest.first() is some(low) {
    is_range = rest.size >= 3 and rest[1] == '-'
    if not add_range(edit set, low, if is_range { rest[2] } else { low }) { return none }
    rest = rest[if is_range { 3 } else { 1 }..]
  }

  set
}

// Returns false unless both ends are digits, in rising order.
fn add_range(edit set: DigitSet, low: u8, high: u8) -> Bool {
  if not '0' <= low <= high <= '9' { return false }
  for digit in low..=high { set[digit - '0'] = true }
  true
}
