// These tests break each rule in `State.rules` on purpose. The routes never do, so nothing else
// would notice if a rule were weakened or removed.
import ./edits
import ./proposal { Decision, Verdict }
import ./samples

// Returns whether the rules let Rex, in this role, make this edit.
fn is_allowed(before: State, role: Role, make_edit: fn(edit State)) -> Bool {
  var after = copy before, tx = saved_state.fake_tx("rex", Moment.epoch(), role.rank)
  make_edit(edit after)
  saved_state.run_rules(before, after, edit tx)
  tx.broken_rule is none
}

fn add_test_numbers(edit state: State, count: Int) {
  for n in 0..count { state.test_numbers.put("{n}", "") }
}

test "only a reviewer removes a test number" {
  var state = State {}
  add_test_numbers(edit state, 1)
  role = each(Role.all)
  expect is_allowed(state, role, after => after.test_numbers.remove("0")) == (role is :reviewer)
}

test "there are at most 10,000 test numbers" {
  expect is_allowed(State {}, :reviewer, after => add_test_numbers(edit after, 10_000))
  expect not is_allowed(State {}, :reviewer, after => add_test_numbers(edit after, 10_001))
}

fn proposal_by(author: Str, base: RevisionNumber = 0) -> Proposal {
  rule = samples.trunk_rule("emergency", "911", "psap")
  Proposal {
    title: "Add 911",
    author,
    created_at: Moment.epoch(),
    edits: [:insert(edits.Insertion { rule })],
    base,
    rules: [rule],
  }
}

test "a proposal is made by an administrator, in their own name" {
  (role, author) = (each(Role.all), each("rex", "ada"))
  expect is_allowed(State {}, role, after => after.proposals.put("p", proposal_by(author)))
    == (role is :administrator and author == "rex")
}

fn with_proposal(proposal: Proposal) -> State {
  var state = State {}
  state.proposals.put("p", proposal)
  state
}

fn decide(edit state: State, verdict: Verdict) {
  decision = Decision { verdict, reviewer: "rex", at: Moment.epoch(), comment: "" }
  _ = state.proposals.update("p", proposal => { proposal.decision = decision })
}

fn publish(edit state: State, revision: Int) {
  decide(edit state, :approved)
  state.revisions.put(revision, "p")
}

test "a new revision takes a reviewer, who isn't the author" {
  (role, author) = (each(Role.all), each("rex", "ada"))
  expect is_allowed(with_proposal(proposal_by(author)), role, after => publish(edit after, 1))
    == (role is :reviewer and author == "ada")
}

test "a new revision is the next one, and comes from a proposal on the current one" {
  (base, revision) = (each(0..3), each(1..4))
  var state = with_proposal(proposal_by("ada", base))
  state.revisions.put(1, "older")
  expect is_allowed(state, :reviewer, after => publish(edit after, revision))
    == (base == 1 and revision == 2)
}

test "an approval and its revision go together, with the rules that were proposed" {
  state = with_proposal(proposal_by("ada"))
  expect not is_allowed(state, :reviewer, after => decide(edit after, :approved))
  expect not is_allowed(state, :reviewer, after => after.revisions.put(1, "p"))
  expect not is_allowed(state, :reviewer, after => {
    publish(edit after, 1)
    _ = after.proposals.update("p", proposal => proposal.rules.clear())
  })
}

test "decisions and revisions are final" {
  var state = with_proposal(proposal_by("ada"))
  publish(edit state, 1)
  expect not is_allowed(state, :reviewer, after => decide(edit after, :rejected))
  expect not is_allowed(state, :reviewer, after => after.proposals.remove("p"))
  expect not is_allowed(state, :reviewer, after => after.revisions.remove(1))
}
