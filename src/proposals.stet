// The routes by which a program makes a proposal, previews one and reads one.
import json { Json }
import server/http { Created, Reply, Request, Response, SignedIn }
import server/mail
import server/saved_state
import server/verbs { Verbs }
import ./access
import ./digits { Number }
import ./draft { Draft }
import ./edits { Edit }
import ./impact { Change, Label }
import ./notices
import ./proposal { Edits, Proposal, RevisionNumber, Status, Title }
import ./reach { Unreachable }
import ./review
import ./routing { Route, Rule }
import ./state { database, State }
import ./survey { RangeView }
import ./turns

pub fn add_routes(edit router: http.Router<Text>) {
  router.with(http.Options { max_body: 2_000_000 }, group => {
    group.write("POST /api/proposals", propose)
    group.with(turns.options, slow => slow.read("POST /api/previews", preview))
  })

  router.with(turns.options, slow => {
    slow.read("GET /api/proposals/:id", show)
    slow.read("GET /api/proposals/:id/ranges", show_ranges)
  })
}

// This and a preview have either `edits` or `restore`.
data NewProposal is Json {
  title: Title,
  base: RevisionNumber,
  edits: Edits? = none,
  restore: RevisionNumber? = none,
}

data Proposed is Json { id: Text }

fn propose(caller: SignedIn<Text>, request: Request, new: NewProposal) -> Response {
  database.write(request, caller, (state, tx) => {
    // A proposal is never saved without its notices.
    claim if succeeds {
      any notices.queue(_, id, queued) returned _ { state.proposals.row(id) == some(queued) }
    }

    access.permit(tx, :propose)
    draft = Draft.of(state, new.base, new.edits, new.restore)
    proposal = Proposal {
      title: new.title,
      author: tx.user_id,
      created_at: tx.now,
      edits: draft.edits,
      base: new.base,
      rules: draft.rules,
      restore: new.restore,
    }

    id = tx.new_id()
    notices.queue(edit tx, id, proposal)
    state.proposals.insert(id, proposal)
    Created(Proposed { id }).respond()
  })
}

data NewPreview is Json {
  base: RevisionNumber,
  edits: Edits? = none,
  restore: RevisionNumber? = none,
}

data Preview {
  changes: List<ChangeView>,
  ranges: List<RangeView>?,
  unreachable: List<Unreachable>?,
}

Preview is Json { writes_null = true }

fn preview(caller: SignedIn<Text>, request: Request, new: NewPreview) -> Preview {
  // It only reads the store, so it can't save anything or queue a mail. Nor can it send one.
  claim never uses saved_state.Store except [saved_state.Database.read]
  claim never uses mail.Transport

  access.permit_role(caller.role, :preview)
  turns.wait_for(() => {
    (Draft { base_rules, rules, .. }, numbers) = database.read(
      request,
      state => (Draft.of(state, new.base, new.edits, new.restore), state.all_test_numbers()),
    )

    request.compute(() => {
      changes = impact.changes(base_rules, rules, numbers)
      (ranges, unreachable) = survey.of(base_rules, rules, changes).views()
      Preview { changes: changes.map(ChangeView.of), ranges, unreachable }
    })
  })
}

data ProposalView {
  id: Text,
  title: Text,
  status: Status,
  base: Int,
  restore: Int?,
  test_numbers_version: Int,
  is_list_kept: Bool?,
  edits: List<Edit>,
  rules: List<Rule>,
  changes: List<ChangeView>,
}

ProposalView is Json { writes_null = true }

// A null route means that the number is unrouted.
data ChangeView { number: Number, label: Label, before: Route?, after: Route? }
ChangeView is Json { writes_null = true }

fn ChangeView.of(change: Change) -> ChangeView {
  ChangeView {
    number: change.tested.number,
    label: change.tested.label,
    before: change.before,
    after: change.after,
  }
}

fn show(_: SignedIn<Text>, request: Request, id: Str) -> ProposalView {
  turns.wait_for(() => database.read(request, state => ProposalView.of(state, id)))
}

fn ProposalView.of(state: State, id: Str) -> ProposalView {
  claim if succeeds { result.is_list_kept == state.is_list_kept(id) }

  found = review.of(state, id)
  ProposalView {
    id,
    title: found.proposal.title,
    status: found.status,
    base: found.proposal.base,
    restore: found.proposal.restore,
    test_numbers_version: found.list.test_numbers_version,
    is_list_kept: found.is_list_kept,
    edits: found.proposal.edits,
    rules: found.proposal.rules,
    changes: found.list.changes.map(ChangeView.of),
  }
}

data RangesView { base: Int, ranges: List<RangeView>?, unreachable: List<Unreachable>? }
RangesView is Json { writes_null = true }

fn show_ranges(_: SignedIn<Text>, request: Request, id: Str) -> RangesView {
  (shown, surveyed) = review.with_survey(request, id)
  (ranges, unreachable) = surveyed.views()
  RangesView { base: shown.proposal.base, ranges, unreachable }
}
