// These tests break each rule in `State.rules` on purpose. The routes never do, so nothing else
// would notice if a rule were weakened or removed.
import clock
import server/members
import ./edits { Edit }
import ./proposal { Decision, Verdict }
import ./support/samples
import ./access

// A change by Rex, who had one role as his request began, and has another or the same one now.
fn change_by_rex(first_role: access.Role, role: access.Role) -> Tx {
  // A new generator gives him the same id each time.
  with Random = clock.FakeRandom.new() {
    var tx = saved_state.fake_tx("", Moment.epoch(), first_role.rank)
    id = members.add_account(edit tx, "rex", members.no_password(), database).to_member().id
    members.set_role(edit tx, id, role.rank, members.allowed_by_app(), database)
    saved_state.act_as(edit tx, id)
    tx
  }
}

fn rex_id() -> Text { change_by_rex(:reviewer, :reviewer).user_id }

// Returns whether the rules let Rex, in this role, make this edit.
fn is_allowed(before: State, role: access.Role, make_edit: fn(edit State)) -> Bool {
  is_allowed_in(change_by_rex(role, role), before, make_edit)
}

fn is_allowed_in(take tx: Tx, before: State, make_edit: fn(edit State)) -> Bool {
  var after = copy before
  make_edit(edit after)
  saved_state.run_rules(before, after, edit tx)
  tx.broken_rule is none
}

fn add_test_numbers(edit state: State, count: Int) {
  for n in 0..count { state.test_numbers.put("{n}", "") }
}

test "only a reviewer removes a test number" {
  var state = State {}
  add_test_numbers(edit state, 1)
  role = each(access.Role.all)
  expect is_allowed(state, role, after => after.test_numbers.remove("0")) == (role is :reviewer)
}

test "only an administrator or a reviewer adds a test number" {
  role = each(access.Role.all)
  expect is_allowed(State {}, role, after => add_test_numbers(edit after, 1))
    == (role is not :owner)
}

// The rules run after `add_to_change`, which adds 1 if the numbers changed. So starting from 4
// leaves the version at 5 with a change, and at 4 without one.
test "the version can't stay as it was when test numbers change, or go down" {
  var state = State { test_numbers_version: 5 }
  add_test_numbers(edit state, 1)
  (step, version) = (each("none", "add", "relabel", "remove"), each(4, 5))
  expect is_allowed(state, :reviewer, after => {
    if step == "add" { after.test_numbers.put("911", "") }
    if step == "relabel" { after.test_numbers.put("0", "Operator") }
    if step == "remove" { after.test_numbers.remove("0") }
    after.test_numbers_version = version
  }) == (version == 5)
}

test "there are at most 10,000 test numbers" {
  expect is_allowed(State {}, :reviewer, after => add_test_numbers(edit after, 10_000))
  expect not is_allowed(State {}, :reviewer, after => add_test_numbers(edit after, 10_001))
}

fn proposal_by(author: Str, base: RevisionNumber = 0) -> Proposal {
  rule = samples.trunk_rule("emergency", "911", "psap")
  Proposal {
    title: "Add 911",
    author,
    created_at: Moment.epoch(),
    edits: [:insert(edits.Insertion { rule })],
    base,
    rules: [rule],
  }
}

test "a proposal is made by an administrator, in their own name" {
  (role, author) = (each(access.Role.all), each(rex_id(), "ada"))
  expect is_allowed(State {}, role, after => after.proposals.put("p", proposal_by(author)))
    == (role is :administrator and author == rex_id())
}

fn with_proposal(proposal: Proposal) -> State {
  var state = State {}
  state.proposals.put("p", proposal)
  state
}

fn decide(
  edit state: State,
  verdict: Verdict,
  reviewer: Text? = none,
  at: Moment = Moment.epoch(),
) {
  decision = Decision { verdict, reviewer: reviewer else rex_id(), at, comment: "" }
  _ = state.proposals.update("p", proposal => { proposal.decision = decision })
  state.kept_lists.put("p", empty_list(state))
}

fn empty_list(state: State) -> ChangeList {
  ChangeList {
    test_numbers_version: state.test_numbers_version,
    tested_count: state.test_numbers.size(),
    changes: [],
  }
}

fn publish(edit state: State, revision: Int) {
  decide(edit state, :approved)
  state.revisions.put(revision, "p")
}

test "a new revision takes a reviewer, who isn't the author" {
  (role, author) = (each(access.Role.all), each(rex_id(), "ada"))
  expect is_allowed(with_proposal(proposal_by(author)), role, after => publish(edit after, 1))
    == (role is :reviewer and author == "ada")
}

test "a new revision is the next one, and comes from a proposal on the current one" {
  (base, revision) = (each(0..3), each(1..4))
  var state = with_proposal(proposal_by("ada", base))
  state.revisions.put(1, "older")
  expect is_allowed(state, :reviewer, after => publish(edit after, revision))
    == (base == 1 and revision == 2)
}

test "an approval and its revision go together, with the rules that were proposed" {
  state = with_proposal(proposal_by("ada"))
  expect not is_allowed(state, :reviewer, after => decide(edit after, :approved))
  expect not is_allowed(state, :reviewer, after => after.revisions.put(1, "p"))
  expect not is_allowed(state, :reviewer, after => {
    publish(edit after, 1)
    _ = after.proposals.update("p", proposal => proposal.rules.clear())
  })
}

test "decisions and revisions are final" {
  var state = with_proposal(proposal_by("ada"))
  publish(edit state, 1)
  expect not is_allowed(state, :reviewer, after => decide(edit after, :rejected))
  expect not is_allowed(state, :reviewer, after => after.proposals.remove("p"))
  expect not is_allowed(state, :reviewer, after => after.revisions.remove(1))
}

test "a decision and its list go together, for the test numbers of that moment" {
  state = with_proposal(proposal_by("ada"))
  step = each("none", "drop the list", "drop the decision", "add a number", "age the list")
  expect is_allowed(state, :reviewer, after => {
    if each(false, true) { publish(edit after, 1) } else { decide(edit after, :rejected) }
    if step == "drop the list" { after.kept_lists.remove("p") }
    if step == "drop the decision" { after.proposals.put("p", proposal_by("ada")) }
    if step == "add a number" { after.test_numbers.put("911", "") }
    if step == "age the list" {
      _ = after.kept_lists.update("p", list => { list.test_numbers_version = -1 })
    }
  }) == (step == "none")
}

test "a kept list never changes, and an older decision isn't given one" {
  var state = with_proposal(proposal_by("ada"))
  decide(edit state, :rejected)
  other = ChangeList { ..empty_list(state), tested_count: 7 }
  expect not is_allowed(state, :reviewer, after => after.kept_lists.put("p", other))
  expect not is_allowed(state, :reviewer, after => after.kept_lists.remove("p"))

  state.kept_lists.remove("p")
  expect not is_allowed(state, :reviewer, after => after.kept_lists.put("p", empty_list(state)))
}

test "an open proposal isn't rewritten or removed" {
  (open, role) = (proposal_by("ada"), each(access.Role.all))
  rewritten = each(
    Proposal { ..open, title: "Harmless" },
    Proposal { ..open, author: rex_id() },
    Proposal { ..open, created_at: Moment.epoch() + 1s },
    Proposal { ..open, edits: open.edits + [:move(edits.Move { name: "emergency" })] },
    Proposal { ..open, rules: [] },
    Proposal { ..open, restore: 0 },
  )

  expect not is_allowed(with_proposal(open), role, after => after.proposals.put("p", rewritten))
  expect not is_allowed(with_proposal(open), role, after => after.proposals.remove("p"))
}

test "a rejection takes a reviewer, and says who made it and when" {
  (role, named, delay) = (each(access.Role.all), each(rex_id(), "sue"), each(0s, 1s))
  state = with_proposal(proposal_by("ada"))
  expect is_allowed(
    state,
    role,
    after => decide(edit after, :rejected, named, Moment.epoch() + delay),
  ) == (role is :reviewer and named == rex_id() and delay == 0s)
}

test "a proposal doesn't start out decided" {
  expect not is_allowed(State {}, each(access.Role.all), after => {
    after.proposals.put("p", proposal_by(rex_id()))
    decide(edit after, :rejected)
  })
}

fn fax(number: Int) -> Rule { samples.trunk_rule("fax-{number}", "5{number}", "fax") }

// The proposal "p" is on revision 0, and two revisions have each added a fax rule since.
fn two_revisions_later() -> State {
  var state = with_proposal(proposal_by("ada"))
  for number in 1..=2 {
    state.proposals.put("fax-{number}", Proposal {
      ..proposal_by("ada", number - 1),
      edits: [:insert(edits.Insertion { rule: fax(number) })],
      rules: List.filled_by(number, i => fax(i + 1)),
      decision: Decision {
        verdict: :approved,
        reviewer: rex_id(),
        at: Moment.epoch(),
        comment: "",
      },
    })

    state.revisions.put(number, "fax-{number}")
  }

  state
}

fn reevaluate(edit state: State, base: RevisionNumber) {
  faxes = List.filled_by(base, i => fax(i + 1))
  _ = state.proposals.update("p", proposal => {
    proposal.base = base
    proposal.rules = faxes + proposal.rules
  })
}

test "an administrator or a reviewer re-evaluates, and only against the current revision" {
  (role, base) = (each(access.Role.all), each(1..4))
  expect is_allowed(two_revisions_later(), role, after => reevaluate(edit after, base))
    == (role is not :owner and base == 2)
}

test "a proposal isn't re-evaluated and decided in one step" {
  expect not is_allowed(two_revisions_later(), :reviewer, after => {
    reevaluate(edit after, 2)
    decide(edit after, :rejected)
  })
}

test "a re-evaluation can't just move the base, which would undo the revisions in between" {
  expect not is_allowed(two_revisions_later(), :administrator, after => {
    _ = after.proposals.update("p", proposal => { proposal.base = 2 })
  })
}

test "a new proposal's rules are what its edits make of a revision" {
  honest = Proposal { ..proposal_by(rex_id(), 1), rules: [fax(1)] + proposal_by(rex_id()).rules }
  proposal = each(
    honest,
    Proposal { ..honest, rules: honest.rules.reversed() },
    Proposal { ..honest, rules: honest.rules + [fax(9)] },
    Proposal { ..honest, base: 2 },
    Proposal { ..honest, base: 3 },
    Proposal { ..honest, edits: honest.edits + honest.edits },
  )

  expect is_allowed(
    two_revisions_later(),
    :administrator,
    after => after.proposals.put("q", proposal),
  ) == (proposal == honest)
}

fn removing_second_fax() -> Proposal {
  Proposal {
    ..proposal_by(rex_id(), 2),
    edits: [:remove(edits.Removal { name: "fax-2" })],
    rules: [fax(1)],
  }
}

test "a proposal only says that it restores a revision if it has that revision's rules" {
  proposal = Proposal { ..removing_second_fax(), restore: each(0..4) }
  expect is_allowed(
    two_revisions_later(),
    :administrator,
    after => after.proposals.put("q", proposal),
  ) == (proposal.restore == some(1))
}

test "a re-evaluation can't give a restoring proposal other rules" {
  var state = two_revisions_later()
  removal = Edit.remove(edits.Removal { name: "fax-1" })
  restore = each(none, some(RevisionNumber(0)))
  state.proposals.put("q", Proposal {
    ..proposal_by("ada", 1),
    edits: [removal],
    rules: [],
    restore,
  })

  expect is_allowed(state, :administrator, after => {
    _ = after.proposals.update("q", proposal => {
      proposal.base = 2
      proposal.rules = [fax(2)]
    })
  }) == (restore is none)
}

test "a role that was taken away during a request allows nothing" {
  (first_role, role) = (each(access.Role.all), each(access.Role.all))
  (step, needed) = each(
    ("propose", access.Role.administrator),
    ("re-evaluate", access.Role.administrator),
    ("add a number", access.Role.reviewer),
    ("remove a number", access.Role.reviewer),
    ("approve", access.Role.reviewer),
    ("reject", access.Role.reviewer),
  )

  var state = if step == "re-evaluate" {
    two_revisions_later()
  } else {
    with_proposal(proposal_by("ada"))
  }

  add_test_numbers(edit state, 1)
  is_passed = is_allowed_in(change_by_rex(first_role, role), state, after => match step {
    "propose" => after.proposals.put("q", proposal_by(rex_id()))
    "re-evaluate" => reevaluate(edit after, 2)
    "add a number" => after.test_numbers.put("911", "")
    "remove a number" => after.test_numbers.remove("0")
    "approve" => publish(edit after, 1)
    else => decide(edit after, :rejected)
  })

  if first_role != role { expect not is_passed } else if role == needed { expect is_passed }
}
