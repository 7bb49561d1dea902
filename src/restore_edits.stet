// The edits that the desk writes for a restore. draft.stet says when one is allowed.
import ./edits { after_all, Edit, Insertion, is_plan, Move, Removal }
import ./routing { Rule }

// Removals come first, so that the plan never has too many rules on the way. A rule that differs
// between the two is removed and inserted again.
pub fn between(base: [Rule], target: [Rule]) -> List<Edit> {
  spec are_plans = is_plan(base) and is_plan(target)
  claim if are_plans { after_all(base, result) == some(target) }
  claim result.size <= base.size + target.size

  // A rule that both plans have is at most moved, and only if such rules are in different orders.
  spec is_same_order =
    base.filter(kept => target.has(kept)) == target.filter(kept => base.has(kept))
  claim if are_plans {
    every wanted in result { is_called_for(wanted, base, target, is_same_order) }
  }

  var written = List<Edit>(), waiting = List<Rule>()
  for index, rule in base {
    invariant waiting == base[..index].filter(kept => target.has(kept))
    invariant if are_plans {
      after_all(base, written) == some(waiting + base[index..]) and is_plan(waiting + base[index..])
    }

    if target.has(rule) {
      waiting.push(rule)
    } else {
      proof if are_plans { edits.removing(waiting, rule, base[index + 1..]) }
      written.push(:remove(Removal { name: rule.name }))
    }
  }

  // At each step, the plan is the target's rules so far, and then those that are waiting.
  for index, rule in target {
    invariant if are_plans {
      every wanted in written { is_called_for(wanted, base, target, is_same_order) }
    }

    invariant if is_same_order { waiting == target[index..].filter(kept => base.has(kept)) }
    invariant every kept in waiting { base.has(kept) }
    invariant if are_plans {
      every i in index..target.size {
        if base.has(target[i]) { waiting.has(target[i]) }
      }
    }

    invariant if are_plans {
      after_all(base, written) == some(target[..index] + waiting)
        and are_to_come(waiting, target, index)
    }

    before = waiting.first()?.name
    proof if are_plans { next_step(waiting, target, index) }
    prove target[..index + 1] == target[..index] + [rule]
    if waiting.find(rule) is some(at) {
      proof if are_plans and at > 0 { edits.moving_up(target[..index], waiting, at) }
      proof edits.one_more(base, written, :move(Move { name: rule.name, before }))
      if at > 0 { written.push(:move(Move { name: rule.name, before })) }
      _ = waiting.remove(at)
    } else {
      proof if are_plans { edits.inserting(target[..index], rule, waiting) }
      written.push(:insert(Insertion { rule, before }))
    }
  }

  written
}

spec fn is_called_for(wanted: Edit, base: [Rule], target: [Rule], is_same_order: Bool) -> Bool {
  wanted is :move(_) and not is_same_order or every rule in base {
    if target.has(rule) { rule.name != wanted.rule_name() }
  }
}

// Each waiting rule is a different one of the target's, from `index` on.
spec fn are_to_come(waiting: [Rule], target: [Rule], index: Int) -> Bool {
  is_plan(waiting) and every rule in waiting {
    any i in max(index, 0)..target.size { target[i] == rule }
  }
}

proof fn next_step(waiting: [Rule], target: [Rule], index: Int) {
  require is_plan(target), 0 <= index < target.size, are_to_come(waiting, target, index)
  claim is_plan(target[..index] + waiting)
  claim if waiting.find(target[index]) is some(at) {
    are_to_come(waiting.without(at), target, index + 1)
  } else {
    are_to_come(waiting, target, index + 1) and is_plan(target[..index] + [target[index]] + waiting)
  }

  makes_a_plan(waiting, target, index)
}

proof fn makes_a_plan(waiting: [Rule], target: [Rule], index: Int) {
  require is_plan(target), 0 <= index <= target.size, are_to_come(waiting, target, index)
  claim is_plan(target[..index] + waiting)

  pigeonhole(waiting, rule => rule, target[index..])
}
