// The stored data, and the rules that every change to it has to pass.
import error
import server/saved_state { Tx }
import server/store
import ./access { Role }
import ./digits { Number }
import ./edits
import ./impact { ChangeList, differs, KnownRoutes, Label, TestNumber }
import ./proposal { Decision, Grounds, Proposal, Refusal, RevisionNumber }
import ./routing { route, Rule }

pub const max_test_numbers = 10_000

pub type Shelf = open | decided
pub data ProposalIndexes { shelf: store.Index<Text> }

pub ProposalIndexes is store.Indexes<Text, Proposal> {
  fn add_keys(edit self, _id: Text, proposal: Proposal) {
    shelf: Shelf = if proposal.decision is none { :open } else { :decided }
    @shelf.add(shelf.name)
  }
}

pub type State {
  pub test_numbers: store.Table<Number, Label> = store.Table(),
  pub readonly test_numbers_version: Int = 0,  // It goes up whenever they change.
  pub proposals: store.Table<Text, Proposal, store.InMemory, ProposalIndexes> = store.Table(),
  // The id of the proposal that became each revision, from 1 on. Only `approve` adds one.
  pub readonly revisions: store.Table<Int, Text> = store.Table(),
  // Each decided proposal's list, by its id. Older data has decisions without one. A list can take
  // megabytes, so it isn't in the proposal's row, which every lookup of a number reads.
  pub readonly kept_lists: store.Table<Text, ChangeList> = store.Table(),
}

pub State is store.Tables

pub const database = saved_state.Database<State>.new()

// In the order of their digits, as text.
pub fn State.all_test_numbers(self) -> List<TestNumber> {
  claim impact.is_in_order(result)
  claim every tested in result { @test_numbers.row(tested.number) == some(tested.label) }
  claim every number: Number {
    if @test_numbers.row(number) is some(label) { result.has(TestNumber { number, label }) }
  }

  @test_numbers.all().to_list().map(((number, label)) => TestNumber { number, label })
}

pub fn State.current_revision(self) -> RevisionNumber { @revisions.size() }

pub fn State.grounds(self) -> Grounds {
  Grounds { revision: @current_revision(), test_numbers_version: @test_numbers_version }
}

// Returns none if there's no such revision.
pub fn State.rules_at(self, revision: RevisionNumber) -> List<Rule>? {
  claim result == @plan_at(revision)

  if revision == 0 { return List<Rule>() }
  id = try @revisions.get(revision)
  (@proposals.get(id) else panic("a revision's proposal is never removed")).rules
}

// The proposal's list against its own base, for the test numbers that are stored now.
pub fn State.current_list(
  self,
  proposal: Proposal,
  known: KnownRoutes = KnownRoutes.empty(),
) -> ChangeList {
  claim @is_current_list(proposal, result)

  base_rules = @rules_at(proposal.base) else panic("a proposal's base is a revision")
  ChangeList {
    test_numbers_version: @test_numbers_version,
    tested_count: @test_numbers.size(),
    changes: impact.changes(base_rules, proposal.rules, @all_test_numbers(), known),
  }
}

pub spec fn State.is_current_list(self, proposal: Proposal, list: ChangeList) -> Bool {
  base = @plan_at(proposal.base) else return false

  // No stored number that would change is left out.
  is_complete = every number: Number {
    if @test_numbers.row(number) is not none
        and differs(route(base, number), route(proposal.rules, number)) {
      any change in list.changes { change.tested.number == number }
    }
  }

  // Each line is a stored number that would change, with its own label and routes.
  is_true = every change in list.changes {
    @test_numbers.row(change.tested.number) == some(change.tested.label)
      and change.before == route(base, change.tested.number)
      and change.after == route(proposal.rules, change.tested.number)
      and differs(change.before, change.after)
  }

  is_complete
    and is_true
    and impact.is_in_order(list.changes.map(change => change.tested))
    and list.test_numbers_version == @test_numbers_version
    and list.tested_count == @test_numbers.size()
}

// It's none unless the proposal has been decided.
pub spec fn State.is_list_kept(self, id: Str) -> Bool? {
  if @proposals.row(id)?.decision is none { none } else { @kept_lists.row(id) is not none }
}

// Makes the proposal the next revision. `seen` is the grounds of the list that the reviewer read.
pub fn State.approve(edit self, id: Str, seen: Grounds, decision: Decision, known: KnownRoutes) {
  proved require decision.verdict is :approved
  claim succeeds
    == ((old @proposals).row(id) is some(open)
      and open.decision is none
      and open.author != decision.reviewer
      and open.base == (old @revisions).size()
      and seen.revision == open.base
      and seen.test_numbers_version == old @test_numbers_version)

  claim if succeeds {
    @revisions.row((old @revisions).size() + 1) == some(id)
      and @proposals.row(id)?.decision == some(decision)
  }

  claim if fails { identical(self, old self) }

  proposal = error.found(@proposals.get(id))
  if proposal.approval_refusal(decision.reviewer, seen, @grounds()) is some(refusal) {
    fail refusal.conflict()
  }

  @save_decision(id, proposal, decision, known)
  @revisions.insert(@current_revision() + 1, id)
}

// Rejecting changes no routing, so it's allowed even if the proposal is out of date.
pub fn State.reject(edit self, id: Str, decision: Decision, known: KnownRoutes) {
  proposal = error.found(@proposals.get(id))
  if proposal.decision is not none { fail Refusal.decided.conflict() }
  @save_decision(id, proposal, decision, known)
}

fn State.save_decision(
  edit self,
  id: Str,
  proposal: Proposal,
  decision: Decision,
  known: KnownRoutes,
) {
  @kept_lists.insert(id, @current_list(proposal, known))
  @proposals.put(id, Proposal { ..proposal, decision })
}

fn State.is_evaluated(self, proposal: Proposal) -> Bool {
  base_rules = @rules_at(proposal.base) else return false
  (edits.apply(base_rules, proposal.edits) catch _ { return false }) == proposal.rules
}

fn State.restores_what_it_says(self, proposal: Proposal) -> Bool {
  revision = proposal.restore else return true
  revision < proposal.base and @rules_at(revision) == some(proposal.rules)
}

pub State is saved_state.Stored {
  keeps_members = true
  keeps_jobs = true

  fn add_to_change(before: State, edit after: State, edit _tx: Tx) {
    is_unchanged =
      after.test_numbers.all_changes(before.test_numbers, (_, earlier, later) => earlier == later)
    if not is_unchanged { after.test_numbers_version += 1 }
  }

  fn rules(before: State, after: State, edit tx: Tx) {
    // A new table won't compile until it's listed here.
    State { test_numbers, test_numbers_version, proposals, revisions, kept_lists } = after

    // `tx.role` is the role that the request began with, which counts only if they still have it.
    still_has_role = tx.members.get(tx.user_id)?.role == some(tx.role)
    is_administrator = still_has_role and tx.role == Role.administrator.rank
    is_reviewer = still_has_role and tx.role == Role.reviewer.rank
    works_on_plan = is_administrator or is_reviewer

    kept_authorship = tx.keeps_rule(
      "a proposal is made by an administrator, in their own name",
      proposals.all_changes(before.proposals, (_, earlier, later) => {
        earlier is not none or is_administrator and later?.author == tx.user_id
      }),
    )
    proved require kept_authorship

    kept_proposals = tx.keeps_rule(
      "a proposal is never removed, and keeps its title, author, date, edits and `restore`",
      proposals.all_changes(before.proposals, (_, earlier, later) => {
        first = earlier else return true
        changed = later else return false
        changed.title == first.title
          and changed.author == first.author
          and changed.created_at == first.created_at
          and changed.edits == first.edits
          and changed.restore == first.restore
      }),
    )
    proved require kept_proposals

    kept_bases = tx.keeps_rule(
      "an open proposal's base and rules change only as it's re-evaluated against the current revision",
      proposals.all_changes(before.proposals, (_, earlier, later) => {
        first = earlier else return true
        changed = later else return true
        if changed.base == first.base { return changed.rules == first.rules }
        changed.base == before.revisions.size() and changed.decision is none and works_on_plan
      }),
    )
    proved require kept_bases

    // Otherwise, approving a proposal could undo the revisions that came before it.
    kept_plans = tx.keeps_rule(
      "a proposal's rules are what its edits make of its base",
      proposals.all_changes(before.proposals, (_, earlier, later) => {
        changed = later else return true

        // With the same base, the two rules above keep its edits and its rules as they were.
        earlier?.base == some(changed.base) or before.is_evaluated(changed)
      }),
    )
    proved require kept_plans

    kept_restorations = tx.keeps_rule(
      "a proposal that restores an earlier revision has exactly that revision's rules",
      proposals.all_changes(before.proposals, (_, earlier, later) => {
        changed = later else return true
        earlier?.base == some(changed.base) or before.restores_what_it_says(changed)
      }),
    )
    proved require kept_restorations

    kept_deciders = tx.keeps_rule(
      "a decision is made on a stored proposal by a reviewer, and says who and when",
      proposals.all_changes(before.proposals, (_, earlier, later) => {
        decision = later?.decision else return true
        earlier is not none
          and is_reviewer
          and decision.reviewer == tx.user_id
          and decision.at == tx.now
      }),
    )
    proved require kept_deciders

    kept_decisions = tx.keeps_rule(
      "a decided proposal never changes",
      proposals.all_old_rows(before.proposals, earlier => earlier.decision is none),
    )
    proved require kept_decisions

    kept_records = tx.keeps_rule(
      "a decision is saved with its list",
      proposals.all_changes(before.proposals, (id, _, later) => {
        later?.decision is none or kept_lists.has(id) and not before.kept_lists.has(id)
      }),
    )
    proved require kept_records

    kept_lists_fixed = tx.keeps_rule(
      "a list is only kept as its proposal is decided, and never changes",
      kept_lists.all_changes(before.kept_lists, (id, earlier, later) => {
        earlier is none
          and later?.test_numbers_version == some(test_numbers_version)
          and before.proposals.get(id)?.decision is none
          and proposals.get(id)?.decision is not none
      }),
    )
    proved require kept_lists_fixed

    kept_revisions = tx.keeps_rule(
      "a revision never changes",
      revisions.all_old_rows(before.revisions, _ => false),
    )
    proved require kept_revisions

    kept_approvals = tx.keeps_rule(
      "a new revision is a proposal on the current one, approved by a reviewer who didn't write it",
      revisions.all_changes(before.revisions, (number, _, added) => {
        id = added else return false
        earlier = before.proposals.get(id) else return false
        later = proposals.get(id) else return false
        number == before.revisions.size() + 1
          and earlier.base == before.revisions.size()
          and earlier.decision is none
          and later.decision?.verdict == some(:approved)
          and later.rules == earlier.rules
          and is_reviewer
          and tx.user_id != earlier.author
      }),
    )
    proved require kept_approvals

    kept_publication = tx.keeps_rule(
      "an approved proposal is the revision after its base",
      proposals.all_changes(before.proposals, (id, _, later) => {
        changed = later else return true
        changed.decision?.verdict != some(:approved) or revisions.get(changed.base + 1) == some(id)
      }),
    )
    proved require kept_publication

    kept_test_numbers = tx.keeps_rule(
      "only a reviewer removes a test number",
      test_numbers.all_old_rows(before.test_numbers, _ => is_reviewer),
    )
    proved require kept_test_numbers

    kept_adders = tx.keeps_rule(
      "only an administrator or a reviewer adds a test number",
      test_numbers.all_changes(before.test_numbers, (_, _, _) => works_on_plan),
    )
    proved require kept_adders

    kept_version = tx.keeps_rule(
      "the test numbers' version goes up whenever they change, and never goes down",
      test_numbers_version > before.test_numbers_version
        or test_numbers_version == before.test_numbers_version
          and test_numbers.all_changes(before.test_numbers, (_, _, _) => false),
    )
    proved require kept_version

    tx.guard_rule(
      "there are at most 10,000 test numbers",
      test_numbers.size() <= max_test_numbers,
      message: "There can be at most 10,000 test numbers.",
    )

    // Only tests skip proofs, to break a rule on purpose.
    if not tx.skips_proof {
      proved require if before.is_valid() { after.is_valid() }
      proved require if before.is_valid() { after.follows(before) }

      // Only the desk's own edits, which restore stored patterns, may cover a digit twice.
      proved require every id: Text {
        if before.proposals.row(id) is none and proposals.row(id) is some(made) {
          made.restore is not none or not edits.has_overlap(made.edits)
        }
      }

      // A newly kept list is right. This would take too long to check at every write as well.
      proved require every id: Text {
        if before.kept_lists.row(id) is none and kept_lists.row(id) is some(list) {
          proposals.row(id) is some(decided) and before.is_current_list(decided, list)
        }
      }
    }
  }
}

// The rules above are about one change. What follows is what they add up to over a desk's history.

// Revision 0 is empty, and each later one has the rules of the proposal that became it.
pub spec fn State.plan_at(self, revision: Int) -> [Rule]? {
  if revision == 0 { return [] }
  id = @revisions.row(revision) else return none
  proposal = @proposals.row(id) else return none
  proposal.rules
}

pub spec fn State.is_valid(self) -> Bool {
  (every id: Text {
    if @proposals.row(id) is some(proposal) { @is_sound(proposal) }
  })
    and every number: Int {
      match @revisions.row(number) {
        some(id) => 1 <= number <= @revisions.size() and @is_approved_as(id, number)
        none => not 1 <= number <= @revisions.size()
      }
    }
}

spec fn State.is_sound(self, proposal: Proposal) -> Bool {
  edits.is_plan(proposal.rules)
    and @plan_at(proposal.base) is some(base)
    and edits.after_all(base, proposal.edits) == some(proposal.rules)
    and if proposal.restore is some(revision) {
      revision < proposal.base and @plan_at(revision) == some(proposal.rules)
    }
}

spec fn State.is_approved_as(self, id: Text, number: Int) -> Bool {
  @proposals.row(id) is some(proposal)
    and proposal.base == number - 1
    and proposal.decision is some(decision)
    and decision.verdict is :approved
    and decision.reviewer != proposal.author
}

pub proof fn new_state_is_valid() { claim State {}.is_valid() }

// No approval loses another's work: each revision is the one before it, with one proposal's edits.
pub proof fn revisions_build_on_each_other(state: State, number: Int) {
  require state.is_valid(), 1 <= number <= state.revisions.size()
  claim state.revisions.row(number) is some(id)
    and state.proposals.row(id) is some(proposal)
    and state.plan_at(number - 1) is some(earlier)
    and state.plan_at(number) is some(later)
    and edits.after_all(earlier, proposal.edits) == some(later)
    and edits.is_plan(later)
}

// If a revision came from a restoring proposal, it has just the rules of the one that it restores.
pub proof fn a_restored_revision_is_the_same(state: State, number: Int) {
  require state.is_valid()
  claim if state.revisions.row(number) is some(id)
      and state.proposals.row(id)?.restore is some(restored) {
    restored < number - 1
      and state.plan_at(restored) is some(rules)
      and state.plan_at(number) == some(rules)
  }
}

// How a desk compares with itself at any earlier time. Its grounds only move forward, and as long
// as they stand still, so does what they stand for. A decision stays, with its list.
pub spec fn State.follows(self, earlier: State) -> Bool {
  @test_numbers_version >= earlier.test_numbers_version
    and (if @test_numbers_version == earlier.test_numbers_version {
      every number: Number {
        @test_numbers.row(number) == earlier.test_numbers.row(number)
      }
    })
    and (every revision: Int {
      if earlier.plan_at(revision) is some(rules) { @plan_at(revision) == some(rules) }
    })
    and every id: Text {
      if earlier.proposals.row(id) is some(first) {
        @proposals.row(id) is some(later)
          and later.base >= first.base
          and (if later.base == first.base { later.rules == first.rules })
          and if first.decision is not none {
            later.decision is not none and @kept_lists.row(id) == earlier.kept_lists.row(id)
          }
      }
    }
}

// `State.rules` has this of one change, so it's true after any number of them.
pub proof fn following_adds_up(first: State, second: State, third: State) {
  claim first.follows(first)
  claim if second.follows(first) and third.follows(second) { third.follows(first) }
}
