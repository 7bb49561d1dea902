// Approving, rejecting and re-evaluating proposals. These take forms, and lead back to the
// proposal's page.
import error
import server/http { Request, Response, SignedIn }
import server/saved_state { Tx }
import server/verbs { Verbs }
import ./access
import ./draft
import ./impact { KnownRoutes }
import ./notices
import ./proposal { Comment, Decision, Grounds, Refusal, Verdict }
import ./state { database, State }

pub fn add_routes(edit router: http.Router<Text>) {
  router.write("POST /proposals/:id/approve", approve)
  router.write("POST /proposals/:id/reject", reject)
  router.write("POST /proposals/:id/reevaluate", reevaluate)
}

// `base` and `test_numbers_version` are those of the list that the reviewer read.
data Approval is http.Form { base: Int, test_numbers_version: Int, comment: Text = "" }

fn approve(caller: SignedIn<Text>, request: Request, id: Str, form: Approval) -> Response {
  // What's checked is what the reviewer sent, and never the desk's own grounds.
  claim before State.approve(_, approved, grounds, _, _) {
    approved == id
      and grounds.revision == form.base
      and grounds.test_numbers_version == form.test_numbers_version
  }

  seen = Grounds { revision: form.base, test_numbers_version: form.test_numbers_version }
  known = route_ahead(caller, request, id)
  database.write(request, caller, (state, tx) => {
    access.permit(tx, :decide)
    state.approve(id, seen, decision(tx, :approved, form.comment), known)
    http.redirect("/proposals/{id}")
  })
}

data Rejection is http.Form { comment: Text = "" }

fn reject(caller: SignedIn<Text>, request: Request, id: Str, form: Rejection) -> Response {
  known = route_ahead(caller, request, id)
  database.write(request, caller, (state, tx) => {
    access.permit(tx, :decide)
    state.reject(id, decision(tx, :rejected, form.comment), known)
    http.redirect("/proposals/{id}")
  })
}

// The largest list takes about a second, which is all the time that a change is given, and other
// writers would wait for it. So the routing is done first, and the change does only what's new
// since.
fn route_ahead(caller: SignedIn<Text>, request: Request, id: Str) -> KnownRoutes {
  // This takes no turn, so it isn't for someone whom the change is going to refuse.
  if not access.may(caller.role, :decide) { return KnownRoutes.empty() }
  database.read(request, state => {
    proposal = state.proposals.get(id) else return KnownRoutes.empty()
    base_rules = state.base_rules(proposal)
    KnownRoutes.of(base_rules, proposal.rules, state.test_numbers.all().keys())
  })
}

// Makes the current revision the proposal's base. If it already is, nothing changes.
fn reevaluate(caller: SignedIn<Text>, request: Request, id: Str) -> Response {
  database.write(request, caller, (state, tx) => {
    // A new base is never saved without its notices.
    claim if succeeds and state.proposals.row(id)?.base != (old state).proposals.row(id)?.base {
      any notices.queue(_, queued_id, queued) returned _ {
        queued_id == id and state.proposals.row(id) == some(queued)
      }
    }

    access.permit(tx, :reevaluate)
    var proposal = error.found(state.proposals.get(id))
    if proposal.decision is not none { fail Refusal.decided.conflict() }

    if proposal.base != state.current_revision() {
      proposal = draft.reevaluated(state, proposal)
      notices.queue(edit tx, id, proposal)
      state.proposals.put(id, proposal)
    }

    http.redirect("/proposals/{id}")
  })
}

fn decision(tx: Tx, verdict: Verdict, sent_comment: Str) -> Decision {
  // A browser counts a line break as one character, but sends it as CR LF.
  typed = sent_comment.replace("\r\n", "\n")
  comment = error.check_field("comment", Comment.of(typed), "must be at most 2,000 characters")
  Decision { verdict, reviewer: tx.user_id, at: tx.now, comment }
}
