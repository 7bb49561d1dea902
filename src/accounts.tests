import json
import server/scenarios { anonymous, checkpoint, becomes_true, last_as_reply }
import ./support/scenes { with_server }
import ./support/users { join, try_password }

with scenarios

const credentials = "email=owner@example.com&password=owner+password"

test "a visitor signs in, goes on to the page that they wanted, and signs out" {
  with_server(() => {
    var browser = anonymous().with_cookies()
    action = "/login?next=%2F%3Fa%3D1"
    asked = browser.get("/?a=1")
    expect asked.status() == 401 and asked.body.contains(action)

    wrong = browser.post(action, "email=owner@example.com&password=a+guess")
    expect wrong.status() == 401 and wrong.contains("is wrong") and wrong.body.contains(action)

    expect browser.post(action, credentials).status() == 200 and browser.path == "/?a=1"
    expect browser.post("/logout", "").contains("Sign in")
    expect browser.get("/").status() == 401
  })
}

test "signing in never leads to another site" {
  with_server(() => {
    for next in ["https://evil.test/", "//evil.test", "/%5Cevil.test", ""] {
      expect anonymous().post("/login?next={next}", credentials, :form).header("location") == "/"
    }
  })
}

test "an error is JSON under /api, and a page elsewhere" {
  with_server(() => {
    expect anonymous().get("/api/nothing").text_at("error") == "no_route"
    expect anonymous().get("/nothing").header("content-type").starts_with("text/html")
  })
}

// By the HTML standard, a box of type "email" is only valid if its text is ASCII. A browser refuses
// anything else there, or sends its domain as xn--…, which isn't the account's name.
fn sends_as_typed(page: Str, address: Str) -> Bool {
  box = page.split('<').first_where(tag => tag.contains(`name="email"`))
    else panic("there's no box")
  address.is_ascii() or not box.contains(`type="email"`)
}

test "someone whose address isn't ASCII can type it into the sign-in page" {
  with_server(() => {
    _ = join("zoë", "reviewer")
    expect sends_as_typed(anonymous().get("/login").body, "zoë@example.com")
  })
}

table Piece | text: Str {
  plain     | "ann"
  capital   | "Bo"
  tagged    | "o'b+1"
  accented  | "zoë"
  chinese   | "李"
}

table Domain | text: Str {
  plain      | "example.com"
  accented   | "müller.de"
  encoded    | "xn--mller-kva.de"
}

test "whoever is invited can type their address into each page that asks for it" (
  first: Piece,
  second: Piece,
  domain: Domain,
) {
  set_time_limit(5m)
  with_server(() => {
    address = "{first.text}.{second.text}@{domain.text}"
    since = checkpoint()
    invitation = json.object().put("email", address).put("role", "reviewer").finish()
    expect users.log_in("owner").post("/api/people", invitation).status() == 201
    expect becomes_true(15m, () => not since.outgoing_calls("MAIL").is_empty())
    code = last_as_reply(since.outgoing_calls("MAIL")).body.cut_text("?code=").1
      else panic("the mail has no link")
    expect try_password(code.trim(), "a+new+phrase").status() == 303

    for path in ["/login", "/forgot", "/"] {
      expect sends_as_typed(anonymous().get(path).body, address)
    }

    // A phone's keyboard may add a space.
    form = "email={address.percent_encode()}+&password=a+new+phrase"
    expect anonymous().post("/login", form, :form).status() == 303
  })
}
