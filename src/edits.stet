// The edits that a proposal makes to a dial plan. They refer to rules by name and not by position,
// so that they mean the same rules on a later revision.
import json { Json }
import ./digits { Prefix }
import ./pattern { Pattern }
import ./routing { Destination, Name, Rule, StripCount }

pub const max_rules = 1_000

pub type Edit = insert(Insertion) | remove(Removal) | move(Move) | change(Revised)
pub Edit is Json { tag = :member("op") }

// `before` names the rule that this one goes ahead of. Without it, the rule goes last.
pub data Insertion { rule: Rule, before: Name? = none }
pub data Move { name: Name, before: Name? = none }

pub data Removal { name: Name }

// What's left out stays as it is, so re-evaluating doesn't undo another proposal's change to it.
pub data Revised {
  name: Name,
  pattern: Pattern? = none,
  strip: StripCount? = none,
  prepend: Prefix? = none,
  destination: Destination? = none,
}

pub table Problem | explanation: Literal {
  no_such_rule    | "there's no rule of that name"
  no_such_place   | "there's no other rule with the name in `before`"
  name_taken      | "there's already a rule of that name"
  strips_too_much | "the rule would strip more digits than its pattern has"
  too_many_rules  | "a plan can have at most 1,000 rules"
}

// The first edit that doesn't apply, counting from 0.
pub data Misfit { index: Int, problem: Problem }

pub fn Edit.rule_name(self) -> Name {
  match self {
    :insert(insertion) => insertion.rule.name
    :remove(removal) => removal.name
    :move(move) => move.name
    :change(revised) => revised.name
  }
}

pub fn Edit.given_pattern(self) -> Pattern? {
  match self {
    :insert(insertion) => insertion.rule.pattern
    :change(revised) => revised.pattern
    :remove(_) | :move(_) => none
  }
}

// Each edit sees the plan as the edits before it have left it.
pub fn apply(base: [Rule], edits: [Edit]) -> List<Rule> {
  claim if is_plan(base) {
    match after_all(base, edits) {
      some(expected) => succeeds and result == expected
      none => fails
    }
  }

  claim if is_plan(base) and succeeds { is_plan(result) }

  // A proposal never drops, alters or reorders a rule that none of its edits names.
  claim if succeeds { untouched(result, edits) == untouched(base, edits) }

  var rules = copy base
  for index, each_edit in edits {
    invariant if is_plan(base) {
      is_plan(rules) and after_all(base, edits[..index]) == some(rules)
    }

    proof named_rule_is_left_out(rules, edits, index)
    apply_one(edit rules, each_edit) catch problem { fail Misfit { index, problem } }
    proof named_rule_is_left_out(rules, edits, index)
  }

  rules
}

fn apply_one(edit rules: List<Rule>, wanted: Edit) {
  // An edit leaves every other rule as it was, and in the same order.
  claim without(rules, wanted.rule_name()) == without(old rules, wanted.rule_name())

  claim if is_plan(old rules) {
    match after_one(old rules, wanted) {
      some(expected) => succeeds and rules == expected
      none => fails
    }
  }

  claim if is_plan(old rules) and succeeds { is_plan(rules) }

  match wanted {
    :insert(Insertion { rule, before }) => {
      if rules.any(other => other.name == rule.name) { fail Problem.name_taken }
      if rules.size >= max_rules { fail Problem.too_many_rules }
      put_in(edit rules, rule, before)
    }
    :remove(Removal { name }) => _ = take_out(edit rules, name)
    :move(Move { name, before }) => {
      rule = take_out(edit rules, name)
      put_in(edit rules, rule, before)
    }
    :change(revised) => {
      at = position(rules, revised.name)
      rules[at] = revised.applied_to(rules[at])
    }
  }
}

fn put_in(edit rules: List<Rule>, rule: Rule, before: Name?) {
  claim without(rules, rule.name) == without(old rules, rule.name)
  claim match placed(old rules, rule, before) {
    some(expected) => succeeds and rules == expected
    none => fails
  }

  claim if succeeds
      and is_plan(old rules)
      and (old rules).size < 1_000
      and rule_called(old rules, rule.name) is none {
    is_plan(rules)
  }

  next = before else return rules.push(rule)
  at = rules.find_where(other => other.name == next) else fail Problem.no_such_place
  rules.insert(at, rule)
}

fn take_out(edit rules: List<Rule>, name: Name) -> Rule {
  claim without(rules, name) == without(old rules, name)
  claim if succeeds { result.name == name }
  claim if rule_called(old rules, name) is some(rule) { succeeds and result == rule } else { fails }
  claim if succeeds and is_plan(old rules) {
    rules == without(old rules, name)
      and is_plan(rules)
      and rules.size < 1_000
      and rule_called(rules, name) is none
  }

  rules.remove(position(rules, name))
}

fn position(rules: [Rule], name: Name) -> Size {
  rules.find_where(rule => rule.name == name) else fail Problem.no_such_rule
}

fn Revised.applied_to(self, rule: Rule) -> Rule {
  (new_pattern, strip) = (@pattern else rule.pattern, @strip else rule.strip)
  if strip > new_pattern.length() { fail Problem.strips_too_much }
  Rule {
    name: rule.name,
    pattern: new_pattern,
    strip,
    prepend: @prepend else rule.prepend,
    destination: @destination else rule.destination,
  }
}

// What edits mean. Only claims use the rest of this file.

// A plan has at most 1,000 rules, and no two have the same name.
pub spec fn is_plan(rules: [Rule]) -> Bool {
  rules.size <= 1_000 and every i in 0..rules.size {
    every j in 0..i { rules[j].name != rules[i].name }
  }
}

// One of the edits gives a pattern whose brackets cover a digit twice.
pub spec fn spec_covers_a_digit_twice(edits: [Edit]) -> Bool {
  any wanted in edits {
    match wanted {
      :insert(insertion) => insertion.rule.pattern.spec_covers_a_digit_twice()
      :change(revised) => revised.pattern is some(pattern) and pattern.spec_covers_a_digit_twice()
      :remove(_) | :move(_) => false
    }
  }
}

// The plan that the edits make, or none if one of them doesn't apply.
pub spec fn after_all(base: [Rule], edits: [Edit]) -> [Rule]? {
  last = edits.last() else return base
  earlier = after_all(base, edits[..edits.size - 1]) else return none
  after_one(earlier, last)
}

pub spec fn after_one(rules: [Rule], wanted: Edit) -> [Rule]? {
  match wanted {
    :insert(Insertion { rule, before }) => if rule_called(rules, rule.name) is none
        and rules.size < 1_000 {
      placed(rules, rule, before)
    } else {
      none
    }
    :remove(Removal { name }) => if rule_called(rules, name) is none {
      none
    } else {
      without(rules, name)
    }
    :move(Move { name, before }) => if rule_called(rules, name) is some(rule) {
      placed(without(rules, name), rule, before)
    } else {
      none
    }
    :change(revised) => changed(rules, revised)
  }
}

// The rule goes just ahead of the one called `before`, or else last.
spec fn placed(rules: [Rule], rule: Rule, before: Name?) -> [Rule]? {
  next = before else return rules + [rule]
  at = rules.find_where(other => other.name == next) else return none
  rules[..at] + [rule] + rules[at..]
}

// The rule keeps its name, its place, and each field that the edit leaves out.
spec fn changed(rules: [Rule], revised: Revised) -> [Rule]? {
  at = rules.find_where(rule => rule.name == revised.name) else return none
  rule = rules[at]
  new_pattern = revised.pattern else rule.pattern
  strip = revised.strip else rule.strip
  if strip > new_pattern.length() { return none }
  rules.with_item_at(at, Rule {
    ..rule,
    pattern: new_pattern,
    strip,
    prepend: revised.prepend else rule.prepend,
    destination: revised.destination else rule.destination,
  })
}

spec fn rule_called(rules: [Rule], name: Str) -> Rule? {
  rules.first_where(rule => rule.name == name)
}

spec fn without(rules: [Rule], name: Str) -> [Rule] { rules.filter(rule => rule.name != name) }

spec fn untouched(rules: [Rule], edits: [Edit]) -> [Rule] {
  rules.filter(rule => every wanted in edits { wanted.rule_name() != rule.name })
}

proof fn named_rule_is_left_out(rules: [Rule], edits: [Edit], at: Int) {
  require 0 <= at < edits.size
  claim untouched(rules, edits) == untouched(without(rules, edits[at].rule_name()), edits)
}

// What each kind of edit does to a plan, in terms of the rules ahead of its place and behind it.

pub proof fn removing(ahead: [Rule], rule: Rule, behind: [Rule]) {
  require is_plan(ahead + [rule] + behind)
  claim after_one(ahead + [rule] + behind, :remove(Removal { name: rule.name }))
    == some(ahead + behind)
  claim is_plan(ahead + behind)

  taking_out(ahead, rule, behind)
}

pub proof fn inserting(ahead: [Rule], rule: Rule, behind: [Rule]) {
  require is_plan(ahead + [rule] + behind)
  claim after_one(ahead + behind, :insert(Insertion { rule, before: behind.first()?.name }))
    == some(ahead + [rule] + behind)
}

pub proof fn moving_up(ahead: [Rule], behind: [Rule], at: Int) {
  require is_plan(ahead + behind), 0 < at < behind.size
  claim after_one(ahead + behind, :move(Move { name: behind[at].name, before: behind[0].name }))
    == some(ahead + [behind[at]] + behind.without(at))

  taking_out(ahead + behind[..at], behind[at], behind[at + 1..])
}

proof fn taking_out(ahead: [Rule], rule: Rule, behind: [Rule]) {
  require is_plan(ahead + [rule] + behind)
  claim rule_called(ahead + [rule] + behind, rule.name) == some(rule)
  claim without(ahead + [rule] + behind, rule.name) == ahead + behind
  claim is_plan(ahead + behind) and rule_called(ahead + behind, rule.name) is none

  spec all = ahead + [rule] + behind
  prove every i in 0..ahead.size { all[i] == ahead[i] and ahead[i].name != rule.name }
}

pub proof fn one_more(base: [Rule], earlier: [Edit], last: Edit) {
  claim if after_all(base, earlier) is some(rules) {
    after_all(base, earlier + [last]) == after_one(rules, last)
  }
}
