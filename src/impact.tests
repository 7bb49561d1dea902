import ./support/samples { pattern_of, trunk_rule }

fn changed(base: [Rule], proposed: [Rule]) -> List<Text> {
  numbers = ["0114420", "112", "200", "911"].map(number => TestNumber { number })
  changes(base, proposed, numbers).map(change => "{change.tested.number}")
}

fn emergency() -> Rule { trunk_rule("emergency", "911", "psap") }
fn office() -> Rule { trunk_rule("office", "NXX", "pbx") }

test "moving a broad rule up lists the number that it captures" {
  expect changed([emergency(), office()], [office(), emergency()]) == ["911"]
}

test "a number is listed when it becomes routed or unrouted" {
  expect changed([], [office()]) == ["200", "911"]
  expect changed([office()], []) == ["200", "911"]
}

test "a number is listed when only its digits change" {
  expect changed([emergency()], [Rule { ..emergency(), prepend: "9" }]) == ["911"]
}

test "a trunk isn't the extension of the same name" {
  by_trunk = trunk_rule("emergency", "911", "100")
  expect changed([by_trunk], [Rule { ..by_trunk, destination: :extension("100") }]) == ["911"]
}

test "a number isn't listed when another rule makes the same call" {
  same_call = Rule { ..trunk_rule("other", "9XX", "psap"), strip: 1, prepend: "9" }
  expect changed([emergency()], [same_call, emergency()]).is_empty()
}

// The model below is written from the spec's words. It has few symbols and short numbers, so that
// rules often overlap.
table Symbol | written: Str | digits: Str {
  any_digit  | "X"          | "0123456789"
  two_up     | "N"          | "23456789"
  one        | "1"          | "1"
  low        | "[0-2]"      | "012"
  ends       | "[19]"       | "19"
}

data ModelRule { first: Symbol, second: Symbol?, strips: Bool, prepends: Bool, is_local: Bool }

fn model_outcome(rules: [ModelRule], number: Str) -> Text {
  for rule in rules {
    is_match = rule.first.digits.contains(number[..1]) and match rule.second {
      some(second) => number.size == 2 and second.digits.contains(number[1..])
      none => number.size == 1
    }

    if not is_match { continue }
    kept = if rule.strips { number[1..] } else { number }
    return if rule.prepends { "{rule.is_local} 1{kept}" } else { "{rule.is_local} {kept}" }
  }

  "unrouted"
}

fn ModelRule.real(self) -> Rule {
  Rule {
    name: "rule",
    pattern: pattern_of("{@first.written}{@second?.written else ""}"),
    strip: if @strips { 1 } else { 0 },
    prepend: if @prepends { "1" } else { "" },
    destination: if @is_local { :extension("1") } else { :trunk("1") },
  }
}

test "the list is the same as a plain model's" (base: List<ModelRule>, proposed: List<ModelRule>) {
  var numbers = List<TestNumber>()
  for n in 0..10 { numbers.push(TestNumber { number: "{n}" }) }
  for n in 0..100 { numbers.push(TestNumber { number: n.zero_pad(2) }) }

  found = changes(base.map(rule => rule.real()), proposed.map(rule => rule.real()), numbers)
  expect found.map(change => change.tested) == numbers.filter(tested => {
    model_outcome(base, tested.number) != model_outcome(proposed, tested.number)
  })
}

test "routes that were worked out ahead never alter the list" (
  base: List<ModelRule>,
  proposed: List<ModelRule>,
  other: List<ModelRule>,
) {
  [before, after, stale] = [base, proposed, other].map(rules => rules.map(rule => rule.real()))
    else panic("there are three")
  numbers = List.filled_by(20, n => TestNumber { number: "{n}" })
  earlier = List.filled_by<Number>(20, n => "{n + 5}")
  known = KnownRoutes.of(each(before, stale), each(after, stale), earlier)
  expect changes(before, after, numbers, known) == changes(before, after, numbers)
}
