// What a proposal would do to every number, and not just to the stored ones: its ranges, and its
// unreachable rules. It's either worked out in full, or not at all.
import json { Json }
import ./budget { Budget, GaveUp }
import ./digits { Number }
import ./impact { Change }
import ./ranges { Range }
import ./reach { Unreachable }
import ./routing { Name, Route, Rule }

// `tested` is how many numbers of the proposal's list are in the range.
pub data TestedRange { range: Range, tested: Int }

pub data Findings { ranges: List<TestedRange>, unreachable: List<Unreachable> }

pub type Survey = worked_out(Findings) | gave_up(GaveUp)

// `listed` is the proposal's list, which is for the same two plans.
pub fn of(base: [Rule], proposed: [Rule], listed: [Change]) -> Survey {
  var budget = Budget {}
  changed = ranges.changed(base, proposed, edit budget) catch reason { return :gave_up(reason) }
  unreachable = reach.unreachable_rules(base, proposed, edit budget) catch reason {
    return :gave_up(reason)
  }

  // Every listed number changes, so it's in the range that has its two rules.
  var counts = Map<(Name?, Name?), Int>()
  for change in listed { counts.increment((change.before?.rule, change.after?.rule)) }
  tested_ranges = changed.map(range => TestedRange {
    range,
    tested: counts.get((range.before?.rule, range.after?.rule)) else 0,
  })

  :worked_out(Findings { ranges: tested_ranges, unreachable })
}

// `count` is text, since it can be too large for a JSON number. A null route means unrouted.
pub data RangeView {
  pattern: Text,
  is_whole: Bool,
  count: Text,
  example: Number,
  tested: Int,
  before: Route?,
  after: Route?,
}

pub RangeView is Json { writes_null = true }

// The JSON's `ranges` and `unreachable`, which are both null if the desk gave up.
pub fn Survey.views(self) -> (List<RangeView>?, List<Unreachable>?) {
  :worked_out(found) = self else return (none, none)
  range_views = found.ranges.map((TestedRange { range, tested }) => RangeView {
    pattern: range.pattern,
    is_whole: range.is_whole,
    count: range.count.text(),
    example: range.example,
    tested,
    before: range.before,
    after: range.after,
  })

  (range_views, found.unreachable)
}
