// The routes by which a program makes a proposal, and reads one.
import error
import json { Json }
import server/http { Created, Reply, Request, Response, SignedIn }
import server/verbs { Verbs }
import ./access
import ./digits { Number }
import ./edits { Edit }
import ./impact { Label }
import ./notices
import ./proposal { Edits, Proposal, RevisionNumber, Status, Title }
import ./reach { Unreachable }
import ./review
import ./routing { Route, Rule }
import ./state { database }
import ./survey { RangeView }

pub fn add_routes(edit router: http.Router<Text>) {
  router.with(
    http.Options { max_body: 2_000_000 },
    group => group.write("POST /api/proposals", propose),
  )
  router.read("GET /api/proposals/:id", show)
  router.read("GET /api/proposals/:id/ranges", show_ranges)
}

data NewProposal is Json { title: Title, base: RevisionNumber, edits: Edits }
data Proposed is Json { id: Text }

fn propose(caller: SignedIn<Text>, request: Request, new: NewProposal) -> Response {
  database.write(request, caller, (state, tx) => {
    // A proposal is never saved without its notices.
    claim if succeeds {
      any notices.queue(_, id, queued) returned _ { state.proposals.row(id) == some(queued) }
    }

    access.permit(tx, :propose)
    base_rules = error.check_field("base", state.rules_at(new.base), "isn't a revision")
    rules = edits.apply(base_rules, new.edits) catch misfit {
      fail error.bad_request(
        "edits[{misfit.index}]: {misfit.problem.explanation}",
        code: "bad_edit",
      )
    }

    proposal = Proposal {
      title: new.title,
      author: tx.user_id,
      created_at: tx.now,
      edits: new.edits,
      base: new.base,
      rules,
    }

    id = tx.new_id()
    notices.queue(edit tx, id, proposal)
    state.proposals.insert(id, proposal)
    Created(Proposed { id }).respond()
  })
}

data ProposalView is Json {
  id: Text,
  title: Text,
  status: Status,
  base: Int,
  test_numbers_version: Int,
  edits: List<Edit>,
  rules: List<Rule>,
  changes: List<ChangeView>,
}

// A null route means that the number is unrouted.
data ChangeView { number: Number, label: Label, before: Route?, after: Route? }
ChangeView is Json { writes_null = true }

fn show(_: SignedIn<Text>, request: Request, id: Str) -> ProposalView {
  database.read(request, state => {
    found = review.of(state, id)
    ProposalView {
      id,
      title: found.proposal.title,
      status: found.status,
      base: found.proposal.base,
      test_numbers_version: found.list.test_numbers_version,
      edits: found.proposal.edits,
      rules: found.proposal.rules,
      changes: found.list.changes.map(change => ChangeView {
        number: change.tested.number,
        label: change.tested.label,
        before: change.before,
        after: change.after,
      }),
    }
  })
}

data RangesView { base: Int, ranges: List<RangeView>?, unreachable: List<Unreachable>? }
RangesView is Json { writes_null = true }

fn show_ranges(_: SignedIn<Text>, request: Request, id: Str) -> RangesView {
  shown = database.read(request, state => review.of(state, id))
  (ranges, unreachable) = request.compute(() => shown.survey().views())
  RangesView { base: shown.proposal.base, ranges, unreachable }
}
