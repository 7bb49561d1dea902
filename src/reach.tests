import ./support/samples { numbers_up_to, short_plan, ShortRule, trunk_rule }

fn verdicts(base: [Rule], proposed: [Rule]) -> List<Text> {
  var budget = Budget {}
  unreachable_rules(base, proposed, edit budget).map(rule => "{rule.name} {rule.is_new}")
}

fn services() -> Rule { trunk_rule("services", "N11", "pstn") }
fn low() -> Rule { trunk_rule("low", "[2-5]11", "pstn") }
fn high() -> Rule { trunk_rule("high", "[6-9]11", "pstn") }

test "a rule is unreachable if earlier rules take all of its numbers between them" {
  expect verdicts([], [low(), high(), services()]) == ["services true"]
  expect verdicts([], [services(), low(), high()]) == ["low true", "high true"]
  expect verdicts([], [low(), services(), high()]) == ["high true"]
}

test "one number out of 10^32 keeps a rule reachable" {
  others =
    List.filled_by(32, i => trunk_rule("r{i}", "{"X".repeat(i)}[0-8]{"X".repeat(31 - i)}", "a"))
  rest = trunk_rule("rest", "X".repeat(32), "a")
  expect verdicts([], others + [rest]).is_empty()
  expect verdicts([], others + [trunk_rule("nines", "9".repeat(32), "a"), rest]) == ["rest true"]
}

test "a rule isn't newly unreachable if the base's rule of that name was, whatever its pattern" {
  before = [services(), trunk_rule("low", "411", "other")]
  expect verdicts(before, [services(), high(), low()]) == ["high true", "low false"]
}

fn unused_names(rules: [Rule]) -> List<Name> {
  used = Set.of(numbers_up_to(3).filter_map(number => routing.route(rules, number)?.rule))
  rules.map(rule => rule.name).filter(name => not used.has(name))
}

test "the unreachable rules are those that no number goes by" (
  base: List<ShortRule>,
  proposed: List<ShortRule>,
) {
  (before, after) = (short_plan(base), short_plan(proposed))
  unused_before = unused_names(before)
  expect verdicts(before, after)
    == unused_names(after).map(name => "{name} {not unused_before.has(name)}")
}
