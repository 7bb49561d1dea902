import ./support/samples { pattern_of, trunk_rule }

fn named(name: Name) -> Rule { trunk_rule(name, "9XX", "pstn") }
fn abc() -> List<Rule> { [named("a"), named("b"), named("c")] }

fn order_after(edits: [Edit]) -> Text { apply(abc(), edits).map(rule => "{rule.name}").join("") }

fn insert(name: Name, before: Name? = none) -> Edit {
  :insert(Insertion { rule: named(name), before })
}

fn move(name: Name, before: Name? = none) -> Edit { :move(Move { name, before }) }
fn remove(name: Name) -> Edit { :remove(Removal { name }) }

test "a rule is inserted ahead of another, or last" {
  expect order_after([insert("x", "a")]) == "xabc"
  expect order_after([insert("x", "c")]) == "abxc"
  expect order_after([insert("x")]) == "abcx"
}

test "a rule is moved up, down or to the end" {
  expect order_after([move("c", "a")]) == "cab"
  expect order_after([move("a", "c")]) == "bac"
  expect order_after([move("a", "b")]) == "abc"
  expect order_after([move("a")]) == "bca"
}

test "each edit sees the ones before it" {
  expect order_after([remove("b"), insert("b", "a"), insert("x", "b"), move("c", "x")]) == "cxba"
  expect order_after([remove("b"), move("b")]) fails Misfit { index: 1, problem: :no_such_rule }
}

test "a change keeps the rule's place, and whatever it leaves out" {
  base = [named("a"), Rule { ..named("b"), strip: 1, prepend: "0" }, named("c")]
  expect apply(base, [:change(Revised { name: "b" })]) == base

  revised = Revised {
    name: "b",
    pattern: pattern_of("8X"),
    strip: 0,
    prepend: "",
    destination: :trunk("sip"),
  }

  expect apply(base, [:change(revised)]) == [named("a"), trunk_rule("b", "8X", "sip"), named("c")]
}

test "an edit that doesn't apply is refused" {
  expect order_after([insert("a")]) fails Misfit { problem: :name_taken, .. }
  expect order_after([each(remove("x"), move("x"), :change(Revised { name: "x" }))]) fails Misfit {
    problem: :no_such_rule,
    ..,
  }

  expect order_after([each(insert("x", "y"), move("a", "y"), move("a", "a"))]) fails Misfit {
    problem: :no_such_place,
    ..,
  }

  strip_all = Edit.change(Revised { name: "a", strip: 3 })
  shorten = Edit.change(Revised { name: "a", pattern: pattern_of("9X") })
  expect order_after([strip_all, shorten]) fails Misfit { index: 1, problem: :strips_too_much }
}

test "a plan has at most 1,000 rules" {
  full = apply([], List.filled_by(1_000, i => insert("r{i}")))
  expect apply(full, [move("r0")]).size == 1_000
  expect apply(full, [insert("x")]) fails Misfit { problem: :too_many_rules, .. }
}
