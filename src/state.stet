// The stored data, and the rules that every change to it has to pass.
import error
import server/saved_state { Tx }
import server/store
import ./digits { Number }
import ./edits
import ./impact { ChangeList, differs, KnownRoutes, Label, TestNumber }
import ./proposal { Decision, Grounds, Proposal, Refusal, RevisionNumber }
import ./routing { route, Rule }
import ./state_rules

pub const max_test_numbers = 10_000

pub type Shelf = open | decided
pub data ProposalIndexes { shelf: store.Index<Text> }

pub ProposalIndexes is store.Indexes<Text, Proposal> {
  fn add_keys(edit self, _id: Text, proposal: Proposal) {
    shelf: Shelf = if proposal.decision is none { :open } else { :decided }
    @shelf.add(shelf.name)
  }
}

pub type State {
  pub test_numbers: store.Table<Number, Label> = store.Table(),
  pub readonly test_numbers_version: Int = 0,  // It goes up whenever they change.
  pub proposals: store.Table<Text, Proposal, store.InMemory, ProposalIndexes> = store.Table(),
  // The id of the proposal that became each revision, from 1 on. Only `approve` adds one.
  pub readonly revisions: store.Table<Int, Text> = store.Table(),
  // Each decided proposal's list, by its id. Older data has decisions without one. A list can take
  // megabytes, so it isn't in the proposal's row, which every lookup of a number reads.
  pub readonly kept_lists: store.Table<Text, ChangeList> = store.Table(),
}

pub State is store.Tables

pub const database = saved_state.Database<State>.new()

// In the order of their digits, as text.
pub fn State.all_test_numbers(self) -> List<TestNumber> {
  claim impact.is_in_order(result)
  claim every tested in result { @test_numbers.row(tested.number) == some(tested.label) }
  claim every number: Number {
    if @test_numbers.row(number) is some(label) { result.has(TestNumber { number, label }) }
  }

  @test_numbers.all().to_list().map(((number, label)) => TestNumber { number, label })
}

pub fn State.current_revision(self) -> RevisionNumber { @revisions.size() }

pub fn State.grounds(self) -> Grounds {
  Grounds { revision: @current_revision(), test_numbers_version: @test_numbers_version }
}

// Returns none if there's no such revision.
pub fn State.rules_at(self, revision: RevisionNumber) -> List<Rule>? {
  claim result == @plan_at(revision)

  if revision == 0 { return List<Rule>() }
  id = try @revisions.get(revision)
  (@proposals.get(id) else panic("a revision's proposal is never removed")).rules
}

pub fn State.base_rules(self, proposal: Proposal) -> List<Rule> {
  claim @plan_at(proposal.base) == some(result)

  @rules_at(proposal.base) else panic("a proposal's base is a revision")
}

// The proposal's list against its own base, for the test numbers that are stored now.
pub fn State.current_list(
  self,
  proposal: Proposal,
  known: KnownRoutes = KnownRoutes.empty(),
) -> ChangeList {
  claim @is_current_list(proposal, result)

  base_rules = @base_rules(proposal)
  ChangeList {
    test_numbers_version: @test_numbers_version,
    tested_count: @test_numbers.size(),
    changes: impact.changes(base_rules, proposal.rules, @all_test_numbers(), known),
  }
}

pub spec fn State.is_current_list(self, proposal: Proposal, list: ChangeList) -> Bool {
  base = @plan_at(proposal.base) else return false

  // No stored number that would change is left out.
  is_complete = every number: Number {
    if @test_numbers.row(number) is not none
        and differs(route(base, number), route(proposal.rules, number)) {
      any change in list.changes { change.tested.number == number }
    }
  }

  // Each line is a stored number that would change, with its own label and routes.
  is_true = every change in list.changes {
    @test_numbers.row(change.tested.number) == some(change.tested.label)
      and change.before == route(base, change.tested.number)
      and change.after == route(proposal.rules, change.tested.number)
      and differs(change.before, change.after)
  }

  is_complete
    and is_true
    and impact.is_in_order(list.changes.map(change => change.tested))
    and list.test_numbers_version == @test_numbers_version
    and list.tested_count == @test_numbers.size()
}

// It's none unless the proposal has been decided.
pub spec fn State.is_list_kept(self, id: Str) -> Bool? {
  if @proposals.row(id)?.decision is none { none } else { @kept_lists.row(id) is not none }
}

// Makes the proposal the next revision. `seen` is the grounds of the list that the reviewer read.
pub fn State.approve(edit self, id: Str, seen: Grounds, decision: Decision, known: KnownRoutes) {
  proved require decision.verdict is :approved
  claim succeeds
    == ((old @proposals).row(id) is some(open)
      and open.decision is none
      and open.author != decision.reviewer
      and open.base == (old @revisions).size()
      and seen.revision == open.base
      and seen.test_numbers_version == old @test_numbers_version)

  claim if succeeds {
    @revisions.row((old @revisions).size() + 1) == some(id)
      and @proposals.row(id)?.decision == some(decision)
  }

  claim if fails { identical(self, old self) }

  proposal = error.found(@proposals.get(id))
  if proposal.approval_refusal(decision.reviewer, seen, @grounds()) is some(refusal) {
    fail refusal.conflict()
  }

  @save_decision(id, proposal, decision, known)
  @revisions.insert(@current_revision() + 1, id)
}

// Rejecting changes no routing, so it's allowed even if the proposal is out of date.
pub fn State.reject(edit self, id: Str, decision: Decision, known: KnownRoutes) {
  proposal = error.found(@proposals.get(id))
  if proposal.decision is not none { fail Refusal.decided.conflict() }
  @save_decision(id, proposal, decision, known)
}

fn State.save_decision(
  edit self,
  id: Str,
  proposal: Proposal,
  decision: Decision,
  known: KnownRoutes,
) {
  @kept_lists.insert(id, @current_list(proposal, known))
  @proposals.put(id, Proposal { ..proposal, decision })
}

pub State is saved_state.Stored {
  keeps_members = true
  keeps_jobs = true

  fn add_to_change(before: State, edit after: State, edit _tx: Tx) {
    is_unchanged =
      after.test_numbers.all_changes(before.test_numbers, (_, earlier, later) => earlier == later)
    if not is_unchanged { after.test_numbers_version += 1 }
  }

  // This lists the rules by subject, and state_rules.stet has what each one tests, by the same
  // name. A `proved require` has to stay here, since one in a helper isn't passed on to the routes.
  fn rules(before: State, after: State, edit tx: Tx) {
    // A new table won't compile until it's listed here.
    State { test_numbers, test_numbers_version: _, proposals: _, revisions: _, kept_lists: _ } =
      after

    maker = state_rules.Maker.of(tx)

    // Proposals

    proposed_by_administrator = tx.keeps_rule(
      "a proposal is made by an administrator, in their own name",
      state_rules.proposed_by_administrator(before, after, maker),
    )
    proved require proposed_by_administrator

    proposal_is_fixed = tx.keeps_rule(
      "a proposal is never removed, and keeps its title, author, date, edits and `restore`",
      state_rules.proposal_is_fixed(before, after),
    )
    proved require proposal_is_fixed

    base_only_moves_to_current = tx.keeps_rule(
      "an open proposal's base and rules change only as it's re-evaluated against the current revision",
      state_rules.base_only_moves_to_current(before, after, maker),
    )
    proved require base_only_moves_to_current

    rules_follow_from_edits = tx.keeps_rule(
      "a proposal's rules are what its edits make of its base",
      state_rules.rules_follow_from_edits(before, after),
    )
    proved require rules_follow_from_edits

    restore_is_exact = tx.keeps_rule(
      "a proposal that restores an earlier revision has exactly that revision's rules",
      state_rules.restore_is_exact(before, after),
    )
    proved require restore_is_exact

    // Decisions and their lists

    decided_by_reviewer = tx.keeps_rule(
      "a decision is made on a stored proposal by a reviewer, and says who and when",
      state_rules.decided_by_reviewer(before, after, maker, tx.now),
    )
    proved require decided_by_reviewer

    decision_is_final = tx.keeps_rule(
      "a decided proposal never changes",
      state_rules.decision_is_final(before, after),
    )
    proved require decision_is_final

    decision_has_list = tx.keeps_rule(
      "a decision is saved with its list",
      state_rules.decision_has_list(before, after),
    )
    proved require decision_has_list

    list_only_comes_with_decision = tx.keeps_rule(
      "a list is only kept as its proposal is decided, and never changes",
      state_rules.list_only_comes_with_decision(before, after),
    )
    proved require list_only_comes_with_decision

    // Revisions

    revision_is_fixed =
      tx.keeps_rule("a revision never changes", state_rules.revision_is_fixed(before, after))
    proved require revision_is_fixed

    revision_is_approved = tx.keeps_rule(
      "a new revision is a proposal on the current one, approved by a reviewer who didn't write it",
      state_rules.revision_is_approved(before, after, maker),
    )
    proved require revision_is_approved

    approval_has_revision = tx.keeps_rule(
      "an approved proposal is the revision after its base",
      state_rules.approval_has_revision(before, after),
    )
    proved require approval_has_revision

    // Test numbers

    numbers_removed_by_reviewer = tx.keeps_rule(
      "only a reviewer removes a test number",
      state_rules.numbers_removed_by_reviewer(before, after, maker),
    )
    proved require numbers_removed_by_reviewer

    numbers_added_by_either_role = tx.keeps_rule(
      "only an administrator or a reviewer adds a test number",
      state_rules.numbers_added_by_either_role(before, after, maker),
    )
    proved require numbers_added_by_either_role

    version_follows_numbers = tx.keeps_rule(
      "the test numbers' version goes up whenever they change, and never goes down",
      state_rules.version_follows_numbers(before, after),
    )
    proved require version_follows_numbers

    tx.guard_rule(
      "there are at most 10,000 test numbers",
      test_numbers.size() <= max_test_numbers,
      message: "There can be at most 10,000 test numbers.",
    )

    // Proved, but not checked again at each write, which would take too long

    // Only tests skip proofs, to break a rule on purpose.
    if not tx.skips_proof {
      proved require if before.is_valid() { after.is_valid() }
      proved require if before.is_valid() { after.follows(before) }
      proved require state_rules.no_sent_edit_covers_a_digit_twice(before, after)
      proved require state_rules.newly_kept_lists_are_right(before, after)
    }
  }
}

// `State.rules` is about one change. What follows is what it adds up to over a desk's history.

// Revision 0 is empty, and each later one has the rules of the proposal that became it.
pub spec fn State.plan_at(self, revision: Int) -> [Rule]? {
  if revision == 0 { return [] }
  id = @revisions.row(revision) else return none
  proposal = @proposals.row(id) else return none
  proposal.rules
}

pub spec fn State.is_valid(self) -> Bool {
  (every id: Text {
    if @proposals.row(id) is some(proposal) { @is_sound(proposal) }
  })
    and every number: Int {
      match @revisions.row(number) {
        some(id) => 1 <= number <= @revisions.size() and @is_approved_as(id, number)
        none => not 1 <= number <= @revisions.size()
      }
    }
}

spec fn State.is_sound(self, proposal: Proposal) -> Bool {
  edits.is_plan(proposal.rules)
    and @plan_at(proposal.base) is some(base)
    and edits.after_all(base, proposal.edits) == some(proposal.rules)
    and if proposal.restore is some(revision) {
      revision < proposal.base and @plan_at(revision) == some(proposal.rules)
    }
}

spec fn State.is_approved_as(self, id: Text, number: Int) -> Bool {
  @proposals.row(id) is some(proposal)
    and proposal.base == number - 1
    and proposal.decision is some(decision)
    and decision.verdict is :approved
    and decision.reviewer != proposal.author
}

pub proof fn new_state_is_valid() { claim State {}.is_valid() }

// No approval loses another's work: each revision is the one before it, with one proposal's edits.
pub proof fn revisions_build_on_each_other(state: State, number: Int) {
  require state.is_valid(), 1 <= number <= state.revisions.size()
  claim state.revisions.row(number) is some(id)
    and state.proposals.row(id) is some(proposal)
    and state.plan_at(number - 1) is some(earlier)
    and state.plan_at(number) is some(later)
    and edits.after_all(earlier, proposal.edits) == some(later)
    and edits.is_plan(later)
}

// If a revision came from a restoring proposal, it has just the rules of the one that it restores.
pub proof fn a_restored_revision_is_the_same(state: State, number: Int) {
  require state.is_valid()
  claim if state.revisions.row(number) is some(id)
      and state.proposals.row(id)?.restore is some(restored) {
    restored < number - 1
      and state.plan_at(restored) is some(rules)
      and state.plan_at(number) == some(rules)
  }
}

// How a desk compares with itself at any earlier time. Its grounds only move forward, and as long
// as they stand still, so does what they stand for. A decision stays, with its list.
pub spec fn State.follows(self, earlier: State) -> Bool {
  @test_numbers_version >= earlier.test_numbers_version
    and (if @test_numbers_version == earlier.test_numbers_version {
      every number: Number {
        @test_numbers.row(number) == earlier.test_numbers.row(number)
      }
    })
    and (every revision: Int {
      if earlier.plan_at(revision) is some(rules) { @plan_at(revision) == some(rules) }
    })
    and every id: Text {
      if earlier.proposals.row(id) is some(first) {
        @proposals.row(id) is some(later)
          and later.base >= first.base
          and (if later.base == first.base { later.rules == first.rules })
          and if first.decision is not none {
            later.decision is not none and @kept_lists.row(id) == earlier.kept_lists.row(id)
          }
      }
    }
}

// `State.rules` has this of one change, so it's true after any number of them.
pub proof fn following_adds_up(first: State, second: State, third: State) {
  claim first.follows(first)
  claim if second.follows(first) and third.follows(second) { third.follows(first) }
}
