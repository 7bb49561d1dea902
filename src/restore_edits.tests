import ./support/samples { trunk_rule }

// Each letter is a rule. A capital is the rule of the same name, sent to another trunk.
fn plan(letters: Str) -> List<Rule> {
  letters.char_list().map(letter => trunk_rule("{letter.lower_ascii()}", "9XX", "{letter}"))
}

fn steps(base: Str, target: Str) -> Text {
  between(plan(base), plan(target))
    .map(wanted => match wanted {
      :insert(_) => "+{wanted.rule_name()}"
      :remove(_) => "-{wanted.rule_name()}"
      :move(_) => ">{wanted.rule_name()}"
      :change(_) => "~{wanted.rule_name()}"
    })
    .join(" ")
}

test "only the rules that differ are edited" {
  expect steps("abc", "abc") == ""
  expect steps("abc", "") == "-a -b -c"
  expect steps("", "ab") == "+a +b"
  expect steps("acDe", "abcd") == "-d -e +b +d"
  expect steps("abdc", "abcd") == ">c"
}

test "a rule that was changed and moved doesn't move the others" {
  expect steps("Cab", "abc") == "-c +c"
  expect steps("abC", "cab") == "-c +c"
}

test "a pattern is restored as it was written" {
  (base, target) = (trunk_rule("a", "[2-9]11", "pstn"), trunk_rule("a", "N11", "pstn"))
  expect edits.apply([base], between([base], [target]))[0].pattern.text() == "N11"
}

type Letter = Int where 0 <= it <= 5
data Pick { letter: Letter, is_other: Bool }

fn picked(picks: [Pick]) -> List<Rule> {
  var rules = List<Rule>()
  for pick in picks {
    rule = trunk_rule("r{pick.letter}", "9XX", if pick.is_other { "west" } else { "east" })
    if not rules.any(other => other.name == rule.name) { rules.push(rule) }
  }

  rules
}

test "the edits make the target, and leave alike rules alone unless their order differs" (
  first: List<Pick>,
  second: List<Pick>,
) {
  (base, target) = (picked(first), picked(second))
  written = between(base, target)
  expect edits.apply(base, written) == target
  expect written.is_empty() == (base == target)

  alike = base.filter(rule => target.has(rule))
  is_reordered = alike != target.filter(rule => base.has(rule))
  for wanted in written {
    if alike.any(rule => rule.name == wanted.rule_name()) {
      expect is_reordered and wanted is :move(_)
    }
  }
}

test "a full plan is turned into any other within a proposal's 2,000 edits" {
  base = List.filled_by(1_000, i => trunk_rule("a{i}", "9XX", "east"))
  target = each(
    base.reversed(),
    List.filled_by(1_000, i => trunk_rule("b{i}", "9XX", "east")),
    List.filled_by(1_000, i => trunk_rule("a{999 - i}", "9XX", "west")),
    [trunk_rule("new", "9XX", "east")] + base[..999],
  )

  written = between(base, target)
  expect written.size <= 2_000 and edits.apply(base, written) == target
}
