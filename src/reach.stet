// The rules of a proposed plan that no number would go by.
import json { Json }
import ./blocks { Block }
import ./budget { Budget }
import ./digits { Number }
import ./remainder { Remainder }
import ./routing { Name, Rule }

// `is_new` is false only if the base's rule of that name was unreachable too.
pub data Unreachable is Json { name: Name, is_new: Bool }

pub fn unreachable_rules(base: [Rule], proposed: [Rule], edit budget: Budget) -> List<Unreachable> {
  claim if succeeds { result == unreachable_among(base, proposed, proposed.size) }

  (base_blocks, proposed_blocks) = (blocks.of_rules(base), blocks.of_rules(proposed))
  var found = List<Unreachable>()
  for at, rule in proposed {
    invariant found == unreachable_among(base, proposed, at)

    proof is_reached_by_blocks(proposed, proposed_blocks)
    proof is_reached_by_blocks(base, base_blocks)
    if not is_unreachable(proposed_blocks, at, edit budget) { continue }
    was_unreachable = base.find_where(other => other.name == rule.name) is some(base_at)
      and is_unreachable(base_blocks, base_at, edit budget)
    found.push(Unreachable { name: rule.name, is_new: not was_unreachable })
  }

  found
}

fn is_unreachable(plan: [Block], at: Size, edit budget: Budget) -> Bool {
  claim if succeeds {
    result == every number: Number { not is_first_block(plan, at, number) }
  }

  var left = Remainder.of(plan[at])
  left.remove(plan[..at], edit budget)
  left.is_empty(edit budget)
}

// Only claims use the rest of this file.

// Those of the first `count` proposed rules that no number goes by, in order.
pub spec fn unreachable_among(base: [Rule], proposed: [Rule], count: Int) -> [Unreachable] {
  if not 1 <= count <= proposed.size { return [] }
  earlier = unreachable_among(base, proposed, count - 1)
  if is_reached(proposed, count - 1) { return earlier }
  name = proposed[count - 1].name
  was_unreachable =
    base.find_where(rule => rule.name == name) is some(at) and not is_reached(base, at)
  earlier + [Unreachable { name, is_new: not was_unreachable }]
}

spec fn is_reached(rules: [Rule], at: Int) -> Bool {
  any number: Number { routing.is_first_match(rules, at, number) }
}

spec fn is_first_block(plan: [Block], at: Int, number: Number) -> Bool {
  0 <= at < plan.size
    and plan[at].has(number.bytes)
    and every earlier in 0..at { not plan[earlier].has(number.bytes) }
}

proof fn is_reached_by_blocks(rules: [Rule], plan: [Block]) {
  require blocks.are_blocks_of(plan, rules)
  claim every at in 0..rules.size {
    is_reached(rules, at) == any number: Number { is_first_block(plan, at, number) }
  }
}
