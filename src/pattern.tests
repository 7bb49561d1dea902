import json

fn is_match(text: Str, number: Number) -> Bool {
  (parse(text) else panic("not a pattern")).matches(number)
}

// The digits that a pattern of one position matches.
fn matched_digits(text: Str) -> Text {
  var found = ""
  for digit in 0..10 {
    if is_match(text, "{digit}") { found.add_int(digit) }
  }

  found
}

expect matched_digits("X") == "0123456789"
expect matched_digits("N") == "23456789"
expect matched_digits("[2-46]") == "2346"
expect matched_digits("[90-15]") == "0159"
expect matched_digits("[1-53-7]") == "1234567"

test "a digit matches only itself" {
  digit = each(0..10)
  expect matched_digits("{digit}") == "{digit}" and matched_digits("[{digit}]") == "{digit}"
}

test "a range has both of its ends, and can't run backward" {
  (low, high) = (each(0..10), each(0..10))
  if low <= high {
    expect matched_digits("[{low}-{high}]") == "0123456789"[low..high + 1]
  } else {
    expect parse("[{low}-{high}]") is none
  }
}

test "a number has to have the pattern's length, and match at every position" {
  expect is_match("9N[0-1]X", each("9200", "9919"))
  expect not is_match("9N[0-1]X", each("920", "92000", "8200", "9100", "9220"))
}

fn covers_a_digit_twice(text: Str) -> Bool {
  (parse(text) else panic("not a pattern")).covers_a_digit_twice()
}

expect covers_a_digit_twice(each("[11]", "[1-12]1[01-22]", "[1-22-3]", "[50-9]", "X[0-9]N[1-53-7]"))

expect not covers_a_digit_twice(
  each("11", "XN", "[1-1]", "[12][12]", "1[1]", "[13-57]", "[9876543210]")
)

test "brackets such as [10-19] cover a digit twice, unless they also read as distinct digits" {
  for first in 10..100 {
    for last in first..100 {
      text = "[{first}-{last}]"
      if parse(text) is none { continue }
      named = 2 + (last / 10 - first % 10 + 1)
      expect covers_a_digit_twice(text) == (matched_digits(text).size < named)
    }
  }
}

test "a malformed pattern is refused" {
  expect parse(each("", "x", "Z", "9.", "+1", "9 1", "1-2", "é", "[", "]", "[]", "[12", "1]"))
    is none
  expect parse(each("[1-]", "[-1]", "[1-2-3]", "[X]", "[1-N]", "[[1]]", "[^1]", "[1,2]")) is none
}

test "a pattern has at most 32 positions" {
  symbol = each("X", "[0123456789]")
  expect is_match(symbol.repeat(32), "7".repeat(32))
  expect parse(symbol.repeat(33)) is none
}

test "whatever is accepted reads back the same" (text: Text) {
  if parse(text) is some(pattern) {
    expect "{pattern}" == text and json.try_decode<Pattern>(json.encode(pattern)) == pattern
  }
}
