// Signing in and out. Nobody joins by themselves.
import error
import markup
import server/http { Anyone, NoLimit, Request, Response, SignedIn }
import server/members
import server/verbs { Verbs }
import ./layout
import ./state { database }

pub fn add_routes(edit router: http.Router<Text>) {
  router.read("GET /login", (_: Anyone, back: Return) => sign_in_page(200, "", back.path()))
  router.write("POST /logout", log_out)

  // This hashes a password, so it gets a longer time limit. server/members limits its rate.
  router.with(members.slow, group => group.write("POST /login", log_in))
}

// The page to go on to after signing in, such as the one that a mail linked to.
data Return is http.Query { next: Text = "/" }

fn Return.path(self) -> Href { Href.on_this_site(@next) else "/" }

fn log_in(_: Anyone<NoLimit>, request: Request, back: Return) -> Response {
  login = members.login_in(request, "email")
  members.log_in(
    request,
    login,
    database,
    (_, _) => http.redirect(back.path()),
  ) catch error.Error { status: 401, .. } {
    sign_in_page(401, layout.notice("That email address or password is wrong."), back.path())
  }
}

fn log_out(caller: SignedIn<Text>, request: Request) -> Response {
  members.log_out(request, caller, database, http.redirect("/login"))
}

pub fn sign_in_page(status: u16, notice: Html, next: Str) -> Response {
  layout.public_page(
    status,
    "Sign in",
    """
      {notice}
      <form method="post" action="/login?next={next}">
        {layout.email_box}
        <label>Password <input name="password" type="password" autocomplete="current-password" required></label>
        <button>Sign in</button>
      </form>
      <p><a href="/forgot">Forgot your password?</a></p>
      """,
  )
}
