// What a proposal would do to every number, and not just to the stored ones: its ranges, and its
// unreachable rules. It's either worked out in full, or not at all.
import json { Json }
import ./budget { Budget, GaveUp }
import ./digits { Number }
import ./edits { is_plan }
import ./impact { Change }
import ./ranges { Range }
import ./reach { Unreachable }
import ./routing { Name, route, Route, Rule }

// `tested` is how many numbers of the proposal's list are in the range.
pub data TestedRange { range: Range, tested: Int }

pub data Findings { ranges: List<TestedRange>, unreachable: List<Unreachable> }

pub type Survey = worked_out(Findings) | gave_up(GaveUp)

// `listed` is the proposal's list, which is for the same two plans.
pub fn of(base: [Rule], proposed: [Rule], listed: [Change]) -> Survey {
  claim if result is :worked_out(found) { found.are_for(base, proposed, listed) }

  var budget = Budget {}
  changed = ranges.changed(base, proposed, edit budget) catch reason { return :gave_up(reason) }
  unreachable = reach.unreachable_rules(base, proposed, edit budget) catch reason {
    return :gave_up(reason)
  }

  // Every listed number changes, so it's in the range that has its two rules.
  var counts = Map<(Name?, Name?), Int>()
  for at, change in listed {
    invariant every rules: (Name?, Name?) {
      (counts.get(rules) else 0)
        == listed[..at].count(done => (done.before?.rule, done.after?.rule) == rules)
    }

    counts.increment((change.before?.rule, change.after?.rule))
  }

  tested_ranges = changed.map(range => TestedRange {
    range,
    tested: counts.get((range.before?.rule, range.after?.rule)) else 0,
  })

  prove tested_ranges.map(row => row.range) == changed
  :worked_out(Findings { ranges: tested_ranges, unreachable })
}

pub spec fn Findings.are_for(self, base: [Rule], proposed: [Rule], listed: [Change]) -> Bool {
  is_their_list = every change in listed {
    change.before == route(base, change.tested.number)
      and change.after == route(proposed, change.tested.number)
      and impact.differs(change.before, change.after)
  }

  (if is_plan(base) and is_plan(proposed) {
    ranges.are_ranges(@ranges.map(row => row.range), base, proposed)
  })
    and @unreachable == reach.unreachable_among(base, proposed, proposed.size)
    and if is_their_list {
      every row in @ranges {
        row.tested == listed.count(change => row.range.has(base, proposed, change.tested.number))
      }
    }
}

// `count` is text, since it can be too large for a JSON number. A null route means unrouted.
pub data RangeView {
  pattern: Text,
  is_whole: Bool,
  count: Text,
  example: Number,
  tested: Int,
  before: Route?,
  after: Route?,
}

pub RangeView is Json { writes_null = true }

// The JSON's `ranges` and `unreachable`, which are both null if the desk gave up.
pub fn Survey.views(self) -> (List<RangeView>?, List<Unreachable>?) {
  :worked_out(found) = self else return (none, none)
  range_views = found.ranges.map((TestedRange { range, tested }) => RangeView {
    pattern: range.pattern,
    is_whole: range.is_whole,
    count: range.count.text(),
    example: range.example,
    tested,
    before: range.before,
    after: range.after,
  })

  (range_views, found.unreachable)
}
