// The routes that read the dial plan, as a phone system would.
import error
import json { Json }
import server/http { Request, SignedIn }
import server/verbs { Verbs }
import ./digits { Number }
import ./proposal { RevisionNumber }
import ./routing { Route, Rule }
import ./state { database, State }

pub fn add_routes(edit router: http.Router<Text>) {
  router.read("GET /api/plan", show_current)
  router.read("GET /api/revisions/:revision", show)
  router.read("GET /api/revisions/:revision/numbers/:number", look_up)
}

// `proposal` is the id of the one that became this revision. Revision 0 has none.
data RevisionView is Json { revision: Int, proposal: Text?, rules: List<Rule> }

fn show_current(_: SignedIn<Text>, request: Request) -> RevisionView {
  database.read(request, state => view(state, state.current_revision()))
}

fn show(_: SignedIn<Text>, request: Request, revision: RevisionNumber) -> RevisionView {
  database.read(request, state => view(state, revision))
}

fn view(state: State, revision: RevisionNumber) -> RevisionView {
  rules = error.found(state.rules_at(revision))
  RevisionView { revision, proposal: state.revisions.get(revision), rules }
}

// A null route means that the number is unrouted.
data Lookup { number: Number, route: Route? }
Lookup is Json { writes_null = true }

fn look_up(
  _: SignedIn<Text>,
  request: Request,
  revision: RevisionNumber,
  number: Number,
) -> Lookup {
  database.read(request, state => {
    Lookup { number, route: routing.route(error.found(state.rules_at(revision)), number) }
  })
}
