// What each of the rules in `State.rules` tests, in the same order and under the same headings.
import server/saved_state { Tx }
import ./access { Role }
import ./edits
import ./proposal { Proposal }
import ./state { State }

// Whoever is making the change.
pub type Maker { id: Text, is_administrator: Bool, is_reviewer: Bool }

pub fn Maker.of(tx: Tx) -> Maker {
  // `tx.role` is the role that the request began with, which counts only if they still have it.
  still_has_role = tx.members.get(tx.user_id)?.role == some(tx.role)
  Maker {
    id: tx.user_id,
    is_administrator: still_has_role and tx.role == Role.administrator.rank,
    is_reviewer: still_has_role and tx.role == Role.reviewer.rank,
  }
}

fn Maker.works_on_plan(self) -> Bool { @is_administrator or @is_reviewer }

// Proposals

pub fn proposed_by_administrator(before: State, after: State, maker: Maker) -> Bool {
  after.proposals.all_changes(before.proposals, (_, earlier, later) => {
    earlier is not none or maker.is_administrator and later?.author == maker.id
  })
}

pub fn proposal_is_fixed(before: State, after: State) -> Bool {
  after.proposals.all_changes(before.proposals, (_, earlier, later) => {
    first = earlier else return true
    changed = later else return false
    changed.title == first.title
      and changed.author == first.author
      and changed.created_at == first.created_at
      and changed.edits == first.edits
      and changed.restore == first.restore
  })
}

pub fn base_only_moves_to_current(before: State, after: State, maker: Maker) -> Bool {
  after.proposals.all_changes(before.proposals, (_, earlier, later) => {
    first = earlier else return true
    changed = later else return true
    if changed.base == first.base { return changed.rules == first.rules }
    changed.base == before.revisions.size() and changed.decision is none and maker.works_on_plan()
  })
}

// Otherwise, approving a proposal could undo the revisions that came before it.
pub fn rules_follow_from_edits(before: State, after: State) -> Bool {
  after.proposals.all_changes(before.proposals, (_, earlier, later) => {
    changed = later else return true

    // With the same base, the two rules above keep its edits and its rules as they were.
    earlier?.base == some(changed.base) or is_evaluated(before, changed)
  })
}

fn is_evaluated(state: State, proposal: Proposal) -> Bool {
  base_rules = state.rules_at(proposal.base) else return false
  (edits.apply(base_rules, proposal.edits) catch _ { return false }) == proposal.rules
}

pub fn restore_is_exact(before: State, after: State) -> Bool {
  after.proposals.all_changes(before.proposals, (_, earlier, later) => {
    changed = later else return true
    earlier?.base == some(changed.base) or restores_what_it_says(before, changed)
  })
}

fn restores_what_it_says(state: State, proposal: Proposal) -> Bool {
  revision = proposal.restore else return true
  revision < proposal.base and state.rules_at(revision) == some(proposal.rules)
}

// Decisions and their lists

pub fn decided_by_reviewer(before: State, after: State, maker: Maker, now: Moment) -> Bool {
  after.proposals.all_changes(before.proposals, (_, earlier, later) => {
    decision = later?.decision else return true
    earlier is not none
      and maker.is_reviewer
      and decision.reviewer == maker.id
      and decision.at == now
  })
}

pub fn decision_is_final(before: State, after: State) -> Bool {
  after.proposals.all_old_rows(before.proposals, earlier => earlier.decision is none)
}

pub fn decision_has_list(before: State, after: State) -> Bool {
  after.proposals.all_changes(before.proposals, (id, _, later) => {
    later?.decision is none or after.kept_lists.has(id) and not before.kept_lists.has(id)
  })
}

pub fn list_only_comes_with_decision(before: State, after: State) -> Bool {
  after.kept_lists.all_changes(before.kept_lists, (id, earlier, later) => {
    earlier is none
      and later?.test_numbers_version == some(after.test_numbers_version)
      and before.proposals.get(id)?.decision is none
      and after.proposals.get(id)?.decision is not none
  })
}

// Revisions

pub fn revision_is_fixed(before: State, after: State) -> Bool {
  after.revisions.all_old_rows(before.revisions, _ => false)
}

pub fn revision_is_approved(before: State, after: State, maker: Maker) -> Bool {
  after.revisions.all_changes(before.revisions, (number, _, added) => {
    id = added else return false
    earlier = before.proposals.get(id) else return false
    later = after.proposals.get(id) else return false
    number == before.revisions.size() + 1
      and earlier.base == before.revisions.size()
      and earlier.decision is none
      and later.decision?.verdict == some(:approved)
      and later.rules == earlier.rules
      and maker.is_reviewer
      and maker.id != earlier.author
  })
}

pub fn approval_has_revision(before: State, after: State) -> Bool {
  after.proposals.all_changes(before.proposals, (id, _, later) => {
    changed = later else return true
    changed.decision?.verdict != some(:approved)
      or after.revisions.get(changed.base + 1) == some(id)
  })
}

// Test numbers

pub fn numbers_removed_by_reviewer(before: State, after: State, maker: Maker) -> Bool {
  after.test_numbers.all_old_rows(before.test_numbers, _ => maker.is_reviewer)
}

pub fn numbers_added_by_either_role(before: State, after: State, maker: Maker) -> Bool {
  after.test_numbers.all_changes(before.test_numbers, (_, _, _) => maker.works_on_plan())
}

pub fn version_follows_numbers(before: State, after: State) -> Bool {
  after.test_numbers_version > before.test_numbers_version
    or after.test_numbers_version == before.test_numbers_version
      and after.test_numbers.all_changes(before.test_numbers, (_, _, _) => false)
}

// Proved, but not checked again at each write

// Only the desk's own edits, which restore stored patterns, may cover a digit twice.
pub spec fn no_sent_edit_covers_a_digit_twice(before: State, after: State) -> Bool {
  every id: Text {
    if before.proposals.row(id) is none and after.proposals.row(id) is some(made) {
      made.restore is not none or not edits.spec_covers_a_digit_twice(made.edits)
    }
  }
}

pub spec fn newly_kept_lists_are_right(before: State, after: State) -> Bool {
  every id: Text {
    if before.kept_lists.row(id) is none and after.kept_lists.row(id) is some(list) {
      after.proposals.row(id) is some(decided) and before.is_current_list(decided, list)
    }
  }
}
