// Choosing a password by a mailed link, after an invitation or when one is forgotten.
import server/account
import server/http { Anyone, NoLimit, Request, Response }
import server/members
import server/password_reset
import server/verbs { Verbs }
import ./layout
import ./mail_settings { MailSettings }
import ./state { database }

// server/password_reset limits the rate of both public writes.
pub fn add_routes(edit router: http.Router<Text>, site: MailSettings) {
  router.read("GET /forgot", (_: Anyone) => forgot_page())
  router.write("POST /forgot", request_link)
  router.read("GET /password", show_form)
  router.with(members.slow, group => group.write("POST /password", choose))
  router.background(() => {
    password_reset.mail_codes(
      site.sender.as_str(),
      database,
      code => "To choose your password for the Dial Plan Review Desk, open\n{site.link("/password?code={code}")}\n",
      subject: "Choose your password for the Dial Plan Review Desk",
    )
  })
}

fn forgot_page() -> Response {
  layout.public_page(
    200,
    "Forgot your password?",
    """
      <form method="post" action="/forgot">
        {layout.email_box}
        <button>Mail me a link</button>
      </form>
      """,
  )
}

data Forgotten is http.Form { email: Text }

fn request_link(_: Anyone<NoLimit>, request: Request, form: Forgotten) -> Response {
  password_reset.request_code(request, form.email, database)
  layout.public_page(
    200,
    "Check your mail",
    "<p>If that address has an account, a link is on its way.</p>",
  )
}

data Link is http.Query { code: Text }

// Mail scanners open links, so this only shows the form, and doesn't use up the code.
fn show_form(_: Anyone, link: Link) -> Response {
  layout.public_page(
    200,
    "Choose a password",
    """
      <form method="post" action="/password">
        <input type="hidden" name="code" value="{link.code}">
        <label>New password <input name="password" type="password" autocomplete="new-password" minlength="8" required></label>
        <button>Save</button>
      </form>
      """,
  )
}

data Choice is http.Form { code: Text, password: account.Password }

fn choose(_: Anyone<NoLimit>, request: Request, form: Choice) -> Response {
  password_reset.finish(
    request,
    form.code,
    form.password,
    database,
    (_, _) => http.redirect("/login"),
  )
}
