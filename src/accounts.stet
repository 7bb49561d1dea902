// Signing in. Nobody joins by themselves.
import server/http { Anyone, NoLimit, Request, Response }
import server/members
import server/verbs { Verbs }
import ./state { database }

pub fn add_routes(edit router: http.Router<Text>) {
  // This hashes a password, so it gets a longer time limit. server/members limits its rate.
  router.with(members.slow, group => group.write("POST /login", log_in))
}

fn log_in(_: Anyone<NoLimit>, request: Request) -> Response {
  members.log_in(request, members.login_in(request, "email"), database, (_, _) => http.empty(204))
}
