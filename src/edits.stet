// The edits that a proposal makes to a dial plan. They refer to rules by name and not by position,
// so that they mean the same rules on a later revision.
import json { Json }
import ./digits { Prefix }
import ./pattern { Pattern }
import ./routing { Destination, Name, Rule, StripCount }

pub const max_rules = 1_000

pub type Edit = insert(Insertion) | remove(Removal) | move(Move) | change(Revised)
pub Edit is Json { tag = :member("op") }

// `before` names the rule that this one goes ahead of. Without it, the rule goes last.
pub data Insertion { rule: Rule, before: Name? = none }
pub data Move { name: Name, before: Name? = none }

pub data Removal { name: Name }

// What's left out stays as it is, so re-evaluating doesn't undo another proposal's change to it.
pub data Revised {
  name: Name,
  pattern: Pattern? = none,
  strip: StripCount? = none,
  prepend: Prefix? = none,
  destination: Destination? = none,
}

pub table Problem | explanation: Literal {
  no_such_rule    | "there's no rule of that name"
  no_such_place   | "there's no other rule with the name in `before`"
  name_taken      | "there's already a rule of that name"
  strips_too_much | "the rule would strip more digits than its pattern has"
  too_many_rules  | "a plan can have at most 1,000 rules"
}

// The first edit that doesn't apply, counting from 0.
pub data Misfit { index: Int, problem: Problem }

pub fn Edit.rule_name(self) -> Name {
  match self {
    :insert(insertion) => insertion.rule.name
    :remove(removal) => removal.name
    :move(move) => move.name
    :change(revised) => revised.name
  }
}

// Each edit sees the plan as the edits before it have left it.
pub fn apply(base: [Rule], edits: [Edit]) -> List<Rule> {
  var rules = copy base
  for index, each_edit in edits {
    apply_one(edit rules, each_edit) catch problem { fail Misfit { index, problem } }
  }

  rules
}

fn apply_one(edit rules: List<Rule>, wanted: Edit) {
  // An edit leaves every other rule as it was, and in the same order.
  claim without(rules, wanted.rule_name()) == without(old rules, wanted.rule_name())

  match wanted {
    :insert(Insertion { rule, before }) => {
      if rules.any(other => other.name == rule.name) { fail Problem.name_taken }
      if rules.size >= max_rules { fail Problem.too_many_rules }
      put_in(edit rules, rule, before)
    }
    :remove(Removal { name }) => _ = take_out(edit rules, name)
    :move(Move { name, before }) => {
      rule = take_out(edit rules, name)
      put_in(edit rules, rule, before)
    }
    :change(revised) => {
      at = position(rules, revised.name)
      rules[at] = revised.applied_to(rules[at])
    }
  }
}

spec fn without(rules: [Rule], name: Str) -> [Rule] { rules.filter(rule => rule.name != name) }

fn put_in(edit rules: List<Rule>, rule: Rule, before: Name?) {
  claim without(rules, rule.name) == without(old rules, rule.name)

  next = before else return rules.push(rule)
  at = rules.find_where(other => other.name == next) else fail Problem.no_such_place
  rules.insert(at, rule)
}

fn take_out(edit rules: List<Rule>, name: Name) -> Rule {
  claim without(rules, name) == without(old rules, name)
  claim if succeeds { result.name == name }

  rules.remove(position(rules, name))
}

fn position(rules: [Rule], name: Name) -> Size {
  rules.find_where(rule => rule.name == name) else fail Problem.no_such_rule
}

fn Revised.applied_to(self, rule: Rule) -> Rule {
  (new_pattern, strip) = (@pattern else rule.pattern, @strip else rule.strip)
  if strip > new_pattern.length() { fail Problem.strips_too_much }
  Rule {
    name: rule.name,
    pattern: new_pattern,
    strip,
    prepend: @prepend else rule.prepend,
    destination: @destination else rule.destination,
  }
}
