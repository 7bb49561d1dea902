// What a reviewer needs to judge a proposal. Its page, its download and its JSON all show this.
import error
import server/http { Request }
import ./impact { ChangeList }
import ./proposal { Grounds, Proposal, Status }
import ./routing { Rule }
import ./state { database, State }
import ./survey { Survey }
import ./turns

// `is_list_kept` is none while it's open, and then says whether `list` was saved with the decision.
// Any other list is for today's test numbers.
pub data Review {
  id: Text,
  proposal: Proposal,
  status: Status,
  current_revision: Int,
  base_rules: List<Rule>,
  list: ChangeList,
  is_list_kept: Bool?,
}

pub fn of(state: State, id: Str) -> Review {
  claim succeeds == (state.proposals.row(id) is not none)

  // It's this proposal's, judged against its own base.
  claim if succeeds {
    result.id == id
      and state.proposals.row(id) == some(result.proposal)
      and state.plan_at(result.proposal.base) == some(result.base_rules)
      and result.current_revision == state.revisions.size()
      and result.status == result.proposal.status(state.revisions.size())
  }

  // A decided proposal shows the list that was kept, if there is one. Any other shows today's.
  claim if succeeds {
    if result.proposal.decision is not none and state.kept_lists.row(id) is some(kept) {
      result.list == kept
    } else {
      state.is_current_list(result.proposal, result.list)
    }
  }

  claim if succeeds { result.is_list_kept == state.is_list_kept(id) }

  proposal = error.found(state.proposals.get(id))
  base_rules = state.base_rules(proposal)
  kept = if proposal.decision is none { none } else { state.kept_lists.get(id) }
  Review {
    id,
    proposal,
    status: proposal.status(state.current_revision()),
    current_revision: state.current_revision(),
    base_rules,
    is_list_kept: proposal.decision.map(_ => kept is not none),
    list: kept else state.current_list(proposal),
  }
}

// The survey isn't part of a Review, since it can take most of a second, and the list doesn't need
// it.
pub fn with_survey(request: Request, id: Str) -> (Review, Survey) {
  // The survey is of this proposal's own two plans, and of the list that's shown with it.
  claim if succeeds and result.1 is :worked_out(found) {
    found.are_for(result.0.base_rules, result.0.proposal.rules, result.0.list.changes)
  }

  turns.wait_for(() => {
    shown = database.read(request, state => of(state, id))
    surveyed =
      request.compute(() => survey.of(shown.base_rules, shown.proposal.rules, shown.list.changes))
    (shown, surveyed)
  })
}

// A reviewer never approves a change that they weren't shown. Whatever has happened since they read
// a list, if an approval with its grounds passes, then the list had just what the approval changes.
pub proof fn what_is_approved_was_read(earlier: State, now: State, id: Str, reviewer: Str) {
  require now.follows(earlier)
  claim if of(earlier, id) returns shown and of(now, id) returns actual {
    seen = Grounds {
      revision: shown.proposal.base,
      test_numbers_version: shown.list.test_numbers_version,
    }

    if actual.proposal.approval_refusal(reviewer, seen, now.grounds()) is none {
      actual.proposal.rules == shown.proposal.rules
        and actual.base_rules == shown.base_rules
        and (every change in actual.list.changes { shown.list.changes.has(change) })
        and every change in shown.list.changes { actual.list.changes.has(change) }
    }
  }
}

// A proposal shows its kept list for good, and one that was decided without it never gains one.
pub proof fn a_decided_list_stays(earlier: State, now: State, id: Str) {
  require now.follows(earlier)
  claim if of(earlier, id) returns first and of(now, id) returns later {
    (if first.proposal.decision is not none { later.is_list_kept == first.is_list_kept })
      and if first.is_list_kept == some(true) { later.list == first.list }
  }
}
