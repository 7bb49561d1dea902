import ./support/samples { pattern_of, trunk_rule }

test "the first matching rule wins, even over a more exact one" {
  emergency = trunk_rule("emergency", "911", "psap")
  internal_calls = trunk_rule("internal", "NXX", "office")
  expect route([emergency, internal_calls], "911")?.rule == "emergency"
  expect route([internal_calls, emergency], "911")?.rule == "internal"
  expect route([emergency, internal_calls], "912")?.rule == "internal"
}

test "a number that no rule matches is unrouted" {
  expect route([], "911") is none
  expect route([trunk_rule("emergency", "911", "psap")], each("91", "9111", "112")) is none
}

test "a rule strips digits, and then prepends" {
  rule = Rule { ..trunk_rule("local", "9NXX", "pstn"), strip: 1, prepend: "0555" }
  expect route([rule], "9200")
    == Route { rule: "local", destination: :trunk("pstn"), digits: "0555200" }
}

test "a rule may strip every digit" {
  rule = Rule {
    name: "operator",
    pattern: pattern_of("0"),
    strip: 1,
    destination: :extension("100"),
  }

  expect route([rule], "0")
    == Route { rule: "operator", destination: :extension("100"), digits: "" }
}

test "a rule that's read from JSON has to make sense" {
  good = `{"name":"local","pattern":"9XX","strip":3,"destination":{"trunk":"pstn"}}`
  expect json.decode<Rule>(good) == Rule { ..trunk_rule("local", "9XX", "pstn"), strip: 3 }

  (right, wrong) =
    each(("3", "4"), ("3", "-1"), ("9XX", "9X["), ("local", "a b"), ("trunk", "extension"))
  expect json.try_decode<Rule>(good.replace(right, wrong)) is none
}
