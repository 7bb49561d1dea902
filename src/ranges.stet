// All the numbers, stored or not, that one plan would treat differently from another, grouped by
// their rule before and their rule after.
import ./blocks { Block }
import ./budget { Budget, GaveUp }
import ./digits { Number }
import ./edits { is_plan }
import ./impact { differs }
import ./remainder { Remainder, Tally }
import ./routing { route, Route, Rule }

pub const max_ranges = 10_000

// `before` and `after` are the routes of `example`, which is the range's lowest number. `pattern`
// is the narrowest that matches the whole range, and `is_whole` says that it matches nothing else.
pub data Range {
  pattern: Text,
  is_whole: Bool,
  count: i128,
  example: Number,
  before: Route?,
  after: Route?,
}

// In the order of their examples, as text.
pub fn changed(base: [Rule], proposed: [Rule], edit budget: Budget) -> List<Range> {
  claim if succeeds and is_plan(base) and is_plan(proposed) { are_ranges(result, base, proposed) }
  claim if succeeds { result.size <= 10_000 }

  plans = Plans.of(base, proposed)
  var found = List<Range>()
  for before in 0..base.size + 1 {
    invariant found.size <= max_ranges
    invariant if is_plan(base) and is_plan(proposed) {
      are_ranges_up_to(found, base, proposed, before, 0)
    }

    for after in 0..proposed.size + 1 {
      invariant found.size <= max_ranges
      invariant if is_plan(base) and is_plan(proposed) {
        are_ranges_up_to(found, base, proposed, before, after)
      }

      tally = plans.changed_between(before, after, edit budget) else continue
      if found.size == max_ranges { fail GaveUp.too_many_ranges }
      range = Range {
        pattern: blocks.written(tally.masks),
        is_whole: tally.count == blocks.count(tally.masks),
        count: tally.count,
        example: tally.lowest,
        before: base.get(before)?.route(tally.lowest),
        after: proposed.get(after)?.route(tally.lowest),
      }

      proof names_tell_positions(range, base, proposed, before, after)
      found.push(range)
    }
  }

  found.sort_by(range => range.example[..])
  found
}

// A rule is given by its position, and the position past the last rule stands for being unrouted.
// `last_rival` has, for each rule, the last position in the other plan that its numbers could get
// to.
data Side { rules: [Rule], blocks: List<Block>, last_rival: List<Size> }

data Plans { base: Side, proposed: Side }

fn Plans.of(base: [Rule], proposed: [Rule]) -> Plans {
  claim result.base.rules == base and result.proposed.rules == proposed and result.is_sound()

  (before, after) = (blocks.of_rules(base), blocks.of_rules(proposed))
  Plans {
    base: Side { rules: base, blocks: before, last_rival: first_covers(before, after) },
    proposed: Side { rules: proposed, blocks: after, last_rival: first_covers(after, before) },
  }
}

fn first_covers(covered: [Block], plan: [Block]) -> List<Size> {
  claim are_rivals(result, covered, plan)

  covered.map(block => plan.find_where(other => other.covers(block)) else plan.size)
}

// Whether a number that goes by the rule at `at` might go by the other plan's at `rival`. This
// rules out all pairs of different rules that the proposal leaves alone, however they overlap.
fn Side.may_meet(self, at: Size, rival: Size) -> Bool {
  at == @last_rival.size or rival <= @last_rival[at]
}

const pair_steps = 60

// The numbers that go by both of these rules, and that they treat differently.
fn Plans.changed_between(self, before: Size, after: Size, edit budget: Budget) -> Tally? {
  proved require @is_sound() and before <= @base.rules.size and after <= @proposed.rules.size
  spec base = @base.rules
  spec proposed = @proposed.rules
  claim if succeeds {
    match result {
      some(tally) => changes_between(base, proposed, before, after, tally.lowest)
        and (every number: Number {
          if changes_between(base, proposed, before, after, number) {
            number.size == tally.lowest.size
          }
        })
        and tally.count == digits.all_numbers(tally.lowest.size)
          .count(number => changes_between(base, proposed, before, after, number))
      none => every number: Number { not changes_between(base, proposed, before, after, number) }
    }
  }

  // These tie a position in a plan to its blocks, and to the route that the list would show.
  prove every number: Number {
    (position(base, number) == before) == is_first(@base.blocks, before, number)
      and (position(proposed, number) == after) == is_first(@proposed.blocks, after, number)
  }

  prove every number: Number {
    if position(base, number) == before { route(base, number) == base.get(before)?.route(number) }
  }

  prove every number: Number {
    if position(proposed, number) == after {
      route(proposed, number) == proposed.get(after)?.route(number)
    }
  }

  if not (@base.may_meet(before, after) and @proposed.may_meet(after, before)) { return none }
  both = try matched_by_both(@base.blocks.get(before), @proposed.blocks.get(after))
  budget.spend(pair_steps)

  var left = Remainder.of(both)
  if @base.rules.get(before) is some(first)
      and @proposed.rules.get(after) is some(second)
      and same_calls(first, second, both.length) is some(same) {
    if same.covers(both) { return none }
    left.remove([same], edit budget)
  }

  left.remove(@base.blocks[..before], edit budget)
  left.remove(@proposed.blocks[..after], edit budget)
  prove every number: Number {
    left.has(number.bytes) == changes_between(base, proposed, before, after, number)
  }

  left.tally(edit budget)
}

// A number that's unrouted both before and after doesn't change, so those are left out.
fn matched_by_both(before: read Block?, after: read Block?) -> Block? {
  match (before, after) {
    (some(first), some(second)) => first.shared_with(second)
    (some(only), none) | (none, some(only)) => only
    (none, none) => none
  }
}

// The numbers of this length that both rules would send to the same place with the same digits. The
// rule that strips more has to put back what the other prepends, and then the digits that it keeps.
fn same_calls(first: Rule, second: Rule, length: blocks.Length) -> Block? {
  proved require first.pattern.length() == length and second.pattern.length() == length
  claim every number: Number {
    if number.size == length {
      (result is some(same) and same.has(number.bytes))
        == (first.destination == second.destination
          and first.prepend.bytes + number.bytes[first.strip..]
            == second.prepend.bytes + number.bytes[second.strip..])
    }
  }

  if first.destination != second.destination { return none }
  less = if first.strip <= second.strip { first } else { second }
  more = if first.strip <= second.strip { second } else { first }
  put_back = try more.prepend.strip_prefix(less.prepend)
  if put_back.size != more.strip - less.strip { return none }
  Block.with_digits(length, less.strip, put_back)
}

// What ranges mean. Only claims use the rest of this file.

pub spec fn Range.has(self, base: [Rule], proposed: [Rule], number: Number) -> Bool {
  differs(route(base, number), route(proposed, number))
    and route(base, number)?.rule == @before?.rule
    and route(proposed, number)?.rule == @after?.rule
}

// Every number that would change is in exactly one range, and no other number is in any.
pub spec fn are_ranges(found: [Range], base: [Rule], proposed: [Rule]) -> Bool {
  (every range in found { range.is_exact(base, proposed) }) and every number: Number {
    found.count(range => range.has(base, proposed, number))
      == if differs(route(base, number), route(proposed, number)) { 1 } else { 0 }
  }
}

// Its count is how many numbers it has, and its example is one of them, with its own routes.
spec fn Range.is_exact(self, base: [Rule], proposed: [Rule]) -> Bool {
  @has(base, proposed, @example)
    and @before == route(base, @example)
    and @after == route(proposed, @example)
    and (every number: Number {
      if @has(base, proposed, number) { number.size == @example.size }
    })
    and @count == digits.all_numbers(@example.size).count(number => @has(base, proposed, number))
}

// The same, for the pairs of rules that come before this pair.
spec fn are_ranges_up_to(
  found: [Range],
  base: [Rule],
  proposed: [Rule],
  before: Int,
  after: Int,
) -> Bool {
  (every range in found { range.is_exact(base, proposed) }) and every number: Number {
    is_done = position(base, number) < before
      or position(base, number) == before and position(proposed, number) < after
    found.count(range => range.has(base, proposed, number))
      == if is_done and differs(route(base, number), route(proposed, number)) { 1 } else { 0 }
  }
}

spec fn position(rules: [Rule], number: Number) -> Int {
  rules.find_where(rule => rule.pattern.matches(number)) else rules.size
}

spec fn changes_between(
  base: [Rule],
  proposed: [Rule],
  before: Int,
  after: Int,
  number: Number,
) -> Bool {
  position(base, number) == before
    and position(proposed, number) == after
    and differs(route(base, number), route(proposed, number))
}

spec fn is_first(plan: [Block], at: Int, number: Number) -> Bool {
  0 <= at <= plan.size
    and (at == plan.size or plan[at].has(number.bytes))
    and every earlier in 0..at { not plan[earlier].has(number.bytes) }
}

spec fn are_rivals(last: [Size], covered: [Block], plan: [Block]) -> Bool {
  last.size == covered.size and every at in 0..covered.size {
    last[at] >= plan.size or every number: Number {
      if covered[at].has(number.bytes) { plan[last[at]].has(number.bytes) }
    }
  }
}

spec fn Plans.is_sound(self) -> Bool {
  blocks.are_blocks_of(@base.blocks, @base.rules)
    and blocks.are_blocks_of(@proposed.blocks, @proposed.rules)
    and are_rivals(@base.last_rival, @base.blocks, @proposed.blocks)
    and are_rivals(@proposed.last_rival, @proposed.blocks, @base.blocks)
}

proof fn names_tell_positions(
  range: Range,
  base: [Rule],
  proposed: [Rule],
  before: Int,
  after: Int,
) {
  require changes_between(base, proposed, before, after, range.example)
  require range.before == route(base, range.example)
    and range.after == route(proposed, range.example)
  claim if is_plan(base) and is_plan(proposed) {
    every number: Number {
      range.has(base, proposed, number) == changes_between(base, proposed, before, after, number)
    }
  }
}
