import ./routing { route }
import ./support/samples { numbers_up_to, pattern_of, short_plan, ShortRule, trunk_rule }

fn ranges_of(base: [Rule], proposed: [Rule]) -> List<Range> {
  var budget = Budget {}
  changed(base, proposed, edit budget)
}

fn lines(base: [Rule], proposed: [Rule]) -> List<Text> {
  ranges_of(base, proposed).map(range => {
    "{range.pattern} {range.is_whole} {range.count} {range.example} {range.before?.rule else "-"} {range.after?.rule else "-"}"
  })
}

fn services() -> Rule { trunk_rule("services", "N11", "pstn") }

test "a range leaves out the numbers that a new rewriting happens to send as before" {
  expect lines([services()], [Rule { ..services(), strip: 1, prepend: "4" }])
    == ["[235-9]11 true 7 211 services services"]
  expect lines(
    [Rule { ..services(), strip: 3, prepend: "0911" }],
    [Rule { ..services(), prepend: "0" }],
  ) == ["[2-8]11 true 7 211 services services"]
  expect lines(
    [services()],
    [Rule { ..services(), name: "renamed", pattern: pattern_of("[2-9]11") }],
  ).is_empty()
}

test "a range's pattern is narrower than its rules' if it can be, and says if it matches more" {
  wide = trunk_rule("wide", "XX", "pstn")
  expect lines([], [trunk_rule("zero", "0X", "a"), trunk_rule("twin", "11", "a"), wide])
    == ["0X true 10 00 - zero", "[1-9]X false 89 10 - wide", "11 true 1 11 - twin"]
}

test "ranges of different lengths are in the order of their examples as text" {
  plan = ["2", "10", "011", "1"].map(text => trunk_rule("r{text}", text, "pstn"))
  expect ranges_of(plan, []).map(range => "{range.example}") == ["011", "1", "10", "2"]
}

// Rules for the first two digits in one plan, and for the last two in the other.
fn grid(name: Str, template: Str) -> List<Rule> {
  List.filled_by(100, i => trunk_rule("{name}{i}", template.replace("..", i.zero_pad(2)), name))
}

test "10,000 ranges are worked out, and one more is too many" {
  (rows, columns) = (grid("row", "..XX"), grid("column", "XX.."))
  expect ranges_of(rows, columns).size == 10_000
  expect ranges_of(rows, columns + [services()]) fails GaveUp.too_many_ranges
}

// The model routes every number that the generated rules could match, one at a time.
fn check_against_model(base: [Rule], proposed: [Rule]) {
  numbers = numbers_up_to(3)
  var groups = Map<Text, List<Number>>()
  for number in numbers {
    (before, after) = (route(base, number), route(proposed, number))
    if before?.destination != after?.destination or before?.digits != after?.digits {
      groups.get_or_insert("{before?.rule else "-"} {after?.rule else "-"}", []).push(number)
    }
  }

  found = ranges_of(base, proposed)
  expect found.size == groups.size
  for at, members in groups.values() {
    range = found[at]
    expect range.count == members.size and range.example == members[0]
    expect range.before == route(base, members[0]) and range.after == route(proposed, members[0])

    // The narrowest pattern has, at each place, just the digits that occur there.
    narrowest = pattern_of(range.pattern)
    expect narrowest.length() == members[0].size
    for place in 0..narrowest.length() {
      for digit in 0..10 {
        expect narrowest.allows(place, digit) == members.any(number => number[place] == '0' + digit)
      }
    }

    expect range.is_whole == (numbers.filter(number => narrowest.matches(number)) == members)
  }
}

test "the ranges between any two plans are a plain model's" (
  base: List<ShortRule>,
  proposed: List<ShortRule>,
) {
  check_against_model(short_plan(base), short_plan(proposed))
}

test "the ranges of a small edit are a plain model's" (
  rules: List<ShortRule>,
  added: ShortRule,
  from: u8,
  to: u8,
) {
  base = short_plan(rules + [added])
  var proposed = copy base
  moved = proposed.remove(from % base.size)
  rewritten = Rule {
    ..moved,
    strip: min(added.strip, moved.pattern.length()),
    prepend: added.prepended.digits,
  }

  proposed.insert(to % base.size, each(moved, rewritten, Rule {
    ..moved,
    pattern: added.shape.pattern(),
    strip: 0,
  }))

  check_against_model(base, proposed)
}
