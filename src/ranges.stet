// All the numbers, stored or not, that one plan would treat differently from another, grouped by
// their rule before and their rule after.
import ./blocks { Block }
import ./budget { Budget, GaveUp }
import ./digits { Number }
import ./remainder { Remainder, Tally }
import ./routing { Route, Rule }

pub const max_ranges = 10_000

// `before` and `after` are the routes of `example`, which is the range's lowest number. `pattern`
// is the narrowest that matches the whole range, and `is_whole` says that it matches nothing else.
pub data Range {
  pattern: Text,
  is_whole: Bool,
  count: i128,
  example: Number,
  before: Route?,
  after: Route?,
}

// In the order of their examples, as text.
pub fn changed(base: [Rule], proposed: [Rule], edit budget: Budget) -> List<Range> {
  plans = Plans.of(base, proposed)
  var found = List<Range>()
  for before in 0..base.size + 1 {
    for after in 0..proposed.size + 1 {
      tally = plans.changed_between(before, after, edit budget) else continue
      if found.size == max_ranges { fail GaveUp.too_many_ranges }
      found.push(Range {
        pattern: blocks.written(tally.masks),
        is_whole: tally.count == blocks.count(tally.masks),
        count: tally.count,
        example: tally.lowest,
        before: base.get(before)?.route(tally.lowest),
        after: proposed.get(after)?.route(tally.lowest),
      })
    }
  }

  found.sort_by(range => range.example[..])
  found
}

// A rule is given by its position, and the position past the last rule stands for being unrouted.
// `last_rival` has, for each rule, the last position in the other plan that its numbers could get
// to.
data Side { rules: [Rule], blocks: List<Block>, last_rival: List<Size> }

data Plans { base: Side, proposed: Side }

fn Plans.of(base: [Rule], proposed: [Rule]) -> Plans {
  (before, after) = (blocks.of_rules(base), blocks.of_rules(proposed))
  Plans {
    base: Side { rules: base, blocks: before, last_rival: first_covers(before, after) },
    proposed: Side { rules: proposed, blocks: after, last_rival: first_covers(after, before) },
  }
}

fn first_covers(covered: [Block], plan: [Block]) -> List<Size> {
  covered.map(block => plan.find_where(other => other.covers(block)) else plan.size)
}

// Whether a number that goes by the rule at `at` might go by the other plan's at `rival`. This
// rules out all pairs of different rules that the proposal leaves alone, however they overlap.
fn Side.may_meet(self, at: Size, rival: Size) -> Bool {
  at == @last_rival.size or rival <= @last_rival[at]
}

const pair_steps = 60

// The numbers that go by both of these rules, and that they treat differently.
fn Plans.changed_between(self, before: Size, after: Size, edit budget: Budget) -> Tally? {
  if not (@base.may_meet(before, after) and @proposed.may_meet(after, before)) { return none }
  both = try matched_by_both(@base.blocks.get(before), @proposed.blocks.get(after))
  budget.spend(pair_steps)

  var left = Remainder.of(both)
  if @base.rules.get(before) is some(first)
      and @proposed.rules.get(after) is some(second)
      and same_calls(first, second, both.length) is some(same) {
    if same.covers(both) { return none }
    left.remove([same], edit budget)
  }

  left.remove(@base.blocks[..before], edit budget)
  left.remove(@proposed.blocks[..after], edit budget)
  left.tally(edit budget)
}

// A number that's unrouted both before and after doesn't change, so those are left out.
fn matched_by_both(before: read Block?, after: read Block?) -> Block? {
  match (before, after) {
    (some(first), some(second)) => first.shared_with(second)
    (some(only), none) | (none, some(only)) => only
    (none, none) => none
  }
}

// The numbers of this length that both rules would send to the same place with the same digits. The
// rule that strips more has to put back what the other prepends, and then the digits that it keeps.
fn same_calls(first: Rule, second: Rule, length: blocks.Length) -> Block? {
  if first.destination != second.destination { return none }
  less = if first.strip <= second.strip { first } else { second }
  more = if first.strip <= second.strip { second } else { first }
  put_back = try more.prepend.strip_prefix(less.prepend)
  if put_back.size != more.strip - less.strip { return none }
  Block.with_digits(length, less.strip, put_back)
}
