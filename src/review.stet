// What a reviewer needs to judge a proposal. Its page, its download and its JSON all show this.
import error
import ./digits { Number }
import ./impact { Change, differs }
import ./proposal { Grounds, Proposal, Status }
import ./routing { route, Rule }
import ./state { State }

pub data Review {
  id: Text,
  proposal: Proposal,
  status: Status,
  current_revision: Int,
  test_numbers_version: Int,
  base_rules: List<Rule>,
  tested_count: Int,
  changes: List<Change>,
}

// The list is worked out on each read, so it always covers the test numbers that are stored now.
pub fn of(state: State, id: Str) -> Review {
  claim succeeds == (state.proposals.row(id) is not none)

  // It's this proposal's, judged against its own base, and says which test numbers it covers.
  claim if succeeds {
    result.id == id
      and state.proposals.row(id) == some(result.proposal)
      and state.plan_at(result.proposal.base) == some(result.base_rules)
      and result.current_revision == state.revisions.size()
      and result.status == result.proposal.status(state.revisions.size())
      and result.test_numbers_version == state.test_numbers_version
      and result.tested_count == state.test_numbers.size()
  }

  // No stored number that would change is left out.
  claim if succeeds {
    every number: Number {
      if state.test_numbers.row(number) is not none
          and differs(route(result.base_rules, number), route(result.proposal.rules, number)) {
        any change in result.changes { change.tested.number == number }
      }
    }
  }

  // Each line is a stored number that would change, with its own label and routes.
  claim if succeeds {
    every change in result.changes {
      state.test_numbers.row(change.tested.number) == some(change.tested.label)
        and change.before == route(result.base_rules, change.tested.number)
        and change.after == route(result.proposal.rules, change.tested.number)
        and differs(change.before, change.after)
    }
  }

  claim if succeeds {
    impact.is_in_order(result.changes.map(change => change.tested))
  }

  proposal = error.found(state.proposals.get(id))
  base_rules = state.rules_at(proposal.base) else panic("a proposal's base is a revision")
  changes = impact.changes(base_rules, proposal.rules, state.all_test_numbers())
  Review {
    id,
    proposal,
    status: proposal.status(state.current_revision()),
    current_revision: state.current_revision(),
    test_numbers_version: state.grounds().test_numbers_version,
    base_rules,
    tested_count: state.test_numbers.size(),
    changes,
  }
}

// A reviewer never approves a change that they weren't shown. Whatever has happened since they read
// a list, if an approval with its grounds passes, then the list had all that the approval changes.
pub proof fn what_is_approved_was_read(earlier: State, now: State, id: Str, reviewer: Str) {
  require now.follows(earlier)
  claim if of(earlier, id) returns shown and of(now, id) returns actual {
    seen = Grounds {
      revision: shown.proposal.base,
      test_numbers_version: shown.test_numbers_version,
    }

    if actual.proposal.approval_refusal(reviewer, seen, now.grounds()) is none {
      actual.proposal.rules == shown.proposal.rules
        and actual.base_rules == shown.base_rules
        and every change in actual.changes { shown.changes.has(change) }
    }
  }
}
