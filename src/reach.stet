// The rules of a proposed plan that no number would go by.
import json { Json }
import ./blocks { Block }
import ./budget { Budget }
import ./remainder { Remainder }
import ./routing { Name, Rule }

// `is_new` is false only if the base's rule of that name was unreachable too.
pub data Unreachable is Json { name: Name, is_new: Bool }

pub fn unreachable_rules(base: [Rule], proposed: [Rule], edit budget: Budget) -> List<Unreachable> {
  (base_blocks, proposed_blocks) = (blocks.of_rules(base), blocks.of_rules(proposed))
  var found = List<Unreachable>()
  for at, rule in proposed {
    if not is_unreachable(proposed_blocks, at, edit budget) { continue }
    was_unreachable = base.find_where(other => other.name == rule.name) is some(base_at)
      and is_unreachable(base_blocks, base_at, edit budget)
    found.push(Unreachable { name: rule.name, is_new: not was_unreachable })
  }

  found
}

fn is_unreachable(plan: [Block], at: Size, edit budget: Budget) -> Bool {
  var left = Remainder.of(plan[at])
  left.remove(plan[..at], edit budget)
  left.is_empty(edit budget)
}
