// The front page.
import server/http { Response, SignedIn }
import server/verbs { Verbs }
import ./layout

pub fn add_routes(edit router: http.Router<Text>) { router.read("GET /", show) }

fn show(_: SignedIn<Text>) -> Response { layout.member_page("Proposals", "<p>There are none.</p>") }
