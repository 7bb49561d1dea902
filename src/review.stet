// What a reviewer needs to judge a proposal. Its page, its download and its JSON all show this.
import error
import ./impact { Change }
import ./proposal { Proposal, Status }
import ./routing { Rule }
import ./state { State }

pub data Review {
  id: Text,
  proposal: Proposal,
  status: Status,
  current_revision: Int,
  test_numbers_version: Int,
  base_rules: List<Rule>,
  tested_count: Int,
  changes: List<Change>,
}

// The list is worked out on each read, so it always covers the test numbers that are stored now.
pub fn of(state: State, id: Str) -> Review {
  proposal = error.found(state.proposals.get(id))
  base_rules = state.rules_at(proposal.base) else panic("a proposal's base is a revision")
  changes = impact.changes(base_rules, proposal.rules, state.all_test_numbers())
  Review {
    id,
    proposal,
    status: proposal.status(state.current_revision()),
    current_revision: state.current_revision(),
    test_numbers_version: state.grounds().test_numbers_version,
    base_rules,
    tested_count: state.test_numbers.size(),
    changes,
  }
}
