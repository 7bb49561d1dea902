// The edits that take a dial plan back to an earlier one.
import ./edits { Edit, Insertion, Move, Removal }
import ./routing { Rule }

// Removals come first, so that the plan never has too many rules on the way. A rule that differs
// between the two is removed and inserted again.
pub fn edits_between(base: [Rule], target: [Rule]) -> List<Edit> {
  var written = List<Edit>(), waiting = List<Rule>()
  for rule in base {
    if target.has(rule) {
      waiting.push(rule)
    } else {
      written.push(:remove(Removal { name: rule.name }))
    }
  }

  // At each step, the plan is the target's rules so far, and then those that are waiting.
  for rule in target {
    before = waiting.first()?.name
    if waiting.find(rule) is some(at) {
      if at > 0 { written.push(:move(Move { name: rule.name, before })) }
      _ = waiting.remove(at)
    } else {
      written.push(:insert(Insertion { rule, before }))
    }
  }

  written
}
