// Patterns, such as 9NXXXXXX or 1[2-46]X, and the numbers that they match.
import ./digits { max_digits, Number }

// Long enough to list all ten digits in brackets at every position.
const max_text_size = 400

// Whether each of the digits 0 to 9 is allowed at one position.
type DigitSet = [Bool; 10]

// `written` is kept so that a pattern is shown and saved just as its author wrote it.
pub type Pattern { written: Text, sets: List<DigitSet> }

pub Pattern is Equal

pub Pattern is Shown {
  fn text(self) -> Text { @written }
}

pub Pattern is FromText {
  misfit = "must be 1 to 32 digits, X, N or ranges in brackets, as in 9NX[2-46]"
  fn read(text: Str) -> Pattern? { parse(text) }
}

// How many digits a matching number has.
pub fn Pattern.length(self) -> Size { @sets.size }

// `place` counts from 0.
pub fn Pattern.allows(self, place: Size, digit: Int) -> Bool { @sets[place][digit] }

pub fn Pattern.matches(self, number: Number) -> Bool {
  claim result
    == (number.size == @sets.size and every i in 0..number.size { @sets[i][number[i] - '0'] })

  if number.size != @sets.size { return false }
  for i, set in @sets {
    if not set[number[i] - '0'] { return false }
  }

  true
}

pub fn parse(text: Str) -> Pattern? {
  spec all = terms(text.bytes)
  claim (result is not none)
    == (text.size <= 400 and 1 <= all.size <= 32 and every term in all { is_term(term) })
  claim if result is some(pattern) { pattern.written == text and are_sets_of(pattern.sets, all) }

  if text.size > max_text_size { return none }
  var sets = List<DigitSet>(), rest = text.bytes
  while rest.first() is some(symbol) {
    invariant sets.size <= all.size and all[sets.size..] == terms(rest)
    invariant every i in 0..sets.size { is_term(all[i]) and is_set_of(sets[i], all[i]) }

    if symbol == '[' {
      (inside, after) = rest[1..].cut(']')
      sets.push(try parse_brackets(inside))
      rest = try after
    } else {
      sets.push(try parse_symbol(symbol))
      rest = rest[1..]
    }
  }

  if 1 <= sets.size <= max_digits { Pattern { written: text, sets } } else { none }
}

fn parse_symbol(symbol: u8) -> DigitSet? {
  claim (result is not none) == is_term(:symbol(symbol))
  claim if result is some(set) { is_set_of(set, :symbol(symbol)) }

  var set: DigitSet = [false; 10]
  (low, high) = match symbol {
    'X' => (u8('0'), u8('9'))
    'N' => (u8('2'), u8('9'))
    else => (symbol, symbol)
  }

  if add_range(edit set, low, high) { set } else { none }
}

// Reads what's between brackets, which is one or more digits and ranges, as in 2-46.
fn parse_brackets(inside: [u8]) -> DigitSet? {
  claim (result is not none) == (inside.size > 0 and every i in 0..inside.size { fits(inside, i) })
  claim if result is some(set) {
    every d in 0..10 { set[d] == lists(inside, '0' + d) }
  }

  if inside.is_empty() { return none }
  var set: DigitSet = [false; 10], rest = inside
  while rest.first() is some(low) {
    is_range = rest.size >= 3 and rest[1] == '-'
    if not add_range(edit set, low, if is_range { rest[2] } else { low }) { return none }
    rest = rest[if is_range { 3 } else { 1 }..]
  }

  set
}

// Returns false unless both ends are digits, in rising order.
fn add_range(edit set: DigitSet, low: u8, high: u8) -> Bool {
  claim result == ('0' <= low <= high <= '9')
  claim if result {
    every d in 0..10 { set[d] == ((old set)[d] or low <= '0' + d <= high) }
  }

  if not '0' <= low <= high <= '9' { return false }
  for digit in low..=high { set[digit - '0'] = true }
  true
}

// This is the check that runs. Its claim compares it with the spec_ functions at the end of this
// file. `parse` has to accept such a pattern, since it also reads those that are already stored.
pub fn Pattern.covers_a_digit_twice(self) -> Bool {
  claim result == @spec_covers_a_digit_twice()

  var rest = @written.bytes
  while rest.first() is some(symbol) {
    invariant @spec_covers_a_digit_twice()
      == any term in terms(rest) { spec_term_covers_a_digit_twice(term) }

    if symbol == '[' {
      (inside, after) = rest[1..].cut(']')
      rest = after else break
      if parse_brackets(inside) is not none and pair_covers_a_digit_twice(inside) { return true }
    } else {
      rest = rest[1..]
    }
  }

  false
}

// `inside` is what's between one pair of brackets.
fn pair_covers_a_digit_twice(inside: [u8]) -> Bool {
  proved require every i in 0..inside.size { fits(inside, i) }
  claim result == spec_pair_covers_a_digit_twice(inside)

  var seen: DigitSet = [false; 10], at = 0
  while at < inside.size {
    invariant inside.get(at) != some('-') and inside.get(at - 1) != some('-')
    invariant every d in 0..10 { seen[d] == is_listed_before(inside, at, '0' + d) }
    invariant every j in 0..at { not spec_covers_a_digit_twice_at(inside, j) }

    last = if inside.get(at + 1) == some('-') { at + 2 } else { at }
    (low, high) = (inside[at], inside[last])
    for digit in low..=high {
      prove if seen[digit - '0'] { spec_covers_a_digit_twice_at(inside, min(at + 1, last)) }
      if seen[digit - '0'] { return true }
    }

    _ = add_range(edit seen, low, high)
    at = last + 1
  }

  false
}

// A pattern matches just the numbers that its author's text describes.
pub proof fn matches_as_written(text: Str, number: Number) {
  spec all = terms(text.bytes)
  claim if parse(text) is some(pattern) { pattern.length() == all.size }
  claim if parse(text) is some(pattern) {
    pattern.matches(number)
      == (number.size == all.size and every i in 0..number.size { allows(all[i], number[i]) })
  }
}

// What a pattern's text means. Only claims use the rest of this file.

// The text for one position. `brackets` holds what's between them.
spec type Term = symbol(u8) | brackets(List<u8>) | unclosed

spec fn terms(text: [u8]) -> [Term] {
  first = text.first() else return []
  if first != '[' { return [Term.symbol(first)] + terms(text[1..]) }
  (inside, after) = text[1..].cut(']')
  rest = after else return [Term.unclosed]
  [Term.brackets(inside)] + terms(rest)
}

spec fn allows(term: Term, digit: Int) -> Bool {
  match term {
    :symbol('X') => '0' <= digit <= '9'
    :symbol('N') => '2' <= digit <= '9'
    :symbol(other) => digit == other
    :brackets(inside) => lists(inside, digit)
    :unclosed => false
  }
}

spec fn lists(inside: [u8], digit: Int) -> Bool {
  any i in 0..inside.size { covers(inside, i, digit) }
}

// In brackets, a digit stands for itself, and a hyphen for all that's between its neighbors.
spec fn covers(inside: [u8], at: Int, digit: Int) -> Bool {
  0 <= at < inside.size
    and if inside[at] == '-' {
      0 < at < inside.size - 1 and inside[at - 1] <= digit <= inside[at + 1]
    } else {
      inside[at] == digit
    }
}

spec fn is_term(term: Term) -> Bool {
  match term {
    :symbol(symbol) => symbol is 'X' | 'N' | '0'..='9'
    :brackets(inside) => inside.size > 0 and every i in 0..inside.size { fits(inside, i) }
    :unclosed => false
  }
}

// A hyphen has to join two digits in rising order, and no digit is in two ranges, as in 1-2-3.
spec fn fits(inside: [u8], at: Int) -> Bool {
  0 <= at < inside.size
    and if inside[at] == '-' {
      0 < at < inside.size - 1
        and '0' <= inside[at - 1] <= inside[at + 1] <= '9'
        and not (at >= 2 and inside[at - 2] == '-')
    } else {
      '0' <= inside[at] <= '9'
    }
}

spec fn is_set_of(set: DigitSet, term: Term) -> Bool {
  every d in 0..10 { set[d] == allows(term, '0' + d) }
}

spec fn are_sets_of(sets: [DigitSet], all: [Term]) -> Bool {
  sets.size == all.size and every i in 0..sets.size { is_set_of(sets[i], all[i]) }
}

// The spec of covering a digit twice, which never runs.

// Whether one pair of its brackets covers some digit twice, as the 1 and the 0-1 in 4[10-19] do.
pub spec fn Pattern.spec_covers_a_digit_twice(self) -> Bool {
  any term in terms(@written.bytes) { spec_term_covers_a_digit_twice(term) }
}

spec fn spec_term_covers_a_digit_twice(term: Term) -> Bool {
  is_term(term) and term is :brackets(inside) and spec_pair_covers_a_digit_twice(inside)
}

spec fn spec_pair_covers_a_digit_twice(inside: [u8]) -> Bool {
  any at in 0..inside.size { spec_covers_a_digit_twice_at(inside, at) }
}

// The digit or range at this place covers a digit that an earlier one does too.
spec fn spec_covers_a_digit_twice_at(inside: [u8], at: Int) -> Bool {
  is_item(inside, at) and any d in 0..10 {
    covers(inside, at, '0' + d) and is_listed_before(inside, at, '0' + d)
  }
}

spec fn is_listed_before(inside: [u8], end: Int, digit: Int) -> Bool {
  any at in 0..end { is_item(inside, at) and covers(inside, at, digit) }
}

// A range counts once, by its hyphen, so its two ends aren't items of their own.
spec fn is_item(inside: [u8], at: Int) -> Bool {
  inside.get(at - 1) != some('-') and inside.get(at + 1) != some('-')
}
