// What a proposal makes of a base, or why it's refused. `Draft.of` is for a new proposal or a
// preview, and `reevaluated` is for a stored proposal that moves to the current revision.
import error
import ./edits { Edit }
import ./proposal { Edits, Proposal, RevisionNumber }
import ./routing { Rule }
import ./state { State }
import ./restore_edits

// `rules` is what `edits` make of `base_rules`.
pub data Draft { base_rules: List<Rule>, edits: Edits, rules: List<Rule> }

pub fn Draft.of(
  state: State,
  base: RevisionNumber,
  sent: Edits?,
  restore: RevisionNumber?,
) -> Draft {
  // Any earlier revision that differs from the base can be restored, and no other.
  claim if restore is some(revision) and state.is_valid() {
    succeeds
      == (sent is none
        and revision < base <= state.revisions.size()
        and state.plan_at(revision) != state.plan_at(base))
  }

  claim if succeeds and restore is some(revision) { state.plan_at(revision) == some(result.rules) }

  // Edits that are sent are accepted just when they apply, and no brackets cover a digit twice.
  claim if restore is none and sent is some(given) and state.is_valid() {
    succeeds
      == (state.plan_at(base) is some(plan)
        and edits.after_all(plan, given) is not none
        and not edits.spec_covers_a_digit_twice(given))
  }

  base_rules = error.check_field("base", state.rules_at(base), "isn't a revision")
  revision = restore else return Draft.editing(base_rules, sent)
  if sent is not none {
    fail error.bad_request("give either edits or restore, and not both")
  }

  target = restore_target(state, revision, base, base_rules)
    else fail error.bad_request("restore: the base has the same rules, so there's nothing to undo")
  Draft.restoring(base_rules, target)
}

// Returns the proposal with the current revision as its base, and the same edits.
pub fn reevaluated(state: State, take proposal: Proposal) -> Proposal {
  current = state.current_revision()
  base_rules = state.rules_at(current) else panic("the current revision exists")
  rules = edits.apply(base_rules, proposal.edits) catch misfit {
    // The page numbers its edits from 1.
    fail error.conflict(
      "Edit {misfit.index + 1} doesn't apply to revision {current}: {misfit.problem.explanation}."
    )
  }

  if proposal.restore is some(revision) {
    target = restore_target(state, revision, current, base_rules) else fail error.conflict(
      "Revision {current} already has revision {revision}'s rules, so there's nothing to undo."
    )

    // Its edits were written for its first base, and may give other rules on this one.
    if rules != target {
      fail error.conflict(
        "These edits no longer restore revision {revision}. Propose restoring it again, on revision {current}."
      )
    }
  }

  Proposal { ..proposal, base: current, rules }
}

// A revision can be restored if it's earlier than the base, and has other rules. Returns those, or
// none if the base has them already, which each caller refuses in its own words.
fn restore_target(
  state: State,
  revision: RevisionNumber,
  base: RevisionNumber,
  base_rules: [Rule],
) -> List<Rule>? {
  earlier = if revision < base { state.rules_at(revision) } else { none }
  target = error.check_field("restore", earlier, "isn't a revision earlier than the base")
  if target == base_rules { none } else { target }
}

fn Draft.restoring(take base_rules: List<Rule>, target: [Rule]) -> Draft {
  // The store's rules are proved for any rows, so they need these checks. They fail instead of
  // panicking so that the claim on `Draft.of` shows that a desk's own plans always pass them.
  bug = error.other("the desk's own edits don't restore the plan")
  written = Edits.of(restore_edits.between(base_rules, target)) else fail bug
  rules = edits.apply(base_rules, written) catch _ { fail bug }
  if rules != target { fail bug }
  Draft { base_rules, edits: written, rules }
}

fn Draft.editing(take base_rules: List<Rule>, sent: Edits?) -> Draft {
  wanted = error.check_field("edits", sent, "is needed, unless restore is given")
  refuse_covering_a_digit_twice(wanted)
  rules = edits.apply(base_rules, wanted) catch misfit {
    fail error.bad_request("edits[{misfit.index}]: {misfit.problem.explanation}", code: "bad_edit")
  }

  Draft { base_rules, edits: wanted, rules }
}

// Whoever writes 4[10-19] probably means 410 to 419. This is only for edits as they're sent, and
// isn't part of `edits.apply`, which also re-evaluates and restores patterns that are already
// stored.
fn refuse_covering_a_digit_twice(sent: [Edit]) {
  claim fails == edits.spec_covers_a_digit_twice(sent)

  for index, wanted in sent {
    if wanted.given_pattern() is some(given) and given.covers_a_digit_twice() {
      fail error.bad_request(
        "edits[{index}]: brackets stand for one digit, and a pair in this pattern covers a digit twice",
        code: "bad_edit",
      )
    }
  }
}
