// What the pages share.
import markup
import time
import server/http { Response }
import server/members { Members }
import server/page

const style: Html = embed "style.html"

// Its type isn't "email", since a browser would then refuse or alter an address that isn't ASCII.
pub const email_box: Html = """
  <label>Email address <input name="email" inputmode="email" autocomplete="username"
    autocapitalize="none" spellcheck="false" required></label>
  """

pub fn member_page(title: Str, content: Html) -> Response {
  sign_out: Html = `<form method="post" action="/logout"><button>Sign out</button></form>`
  page.html(200, document(title, sign_out, content))
}

pub fn public_page(status: u16, title: Str, content: Html) -> Response {
  page.html(status, document(title, "", content))
}

pub fn notice(text: Str) -> Html { "<p class='notice'>{text}</p>" }

pub fn person(people: Members, id: Str) -> Text {
  (people.get(id) else panic("members are never removed")).name
}

// As in 2027-03-01 09:00 UTC.
pub fn date(moment: Moment) -> Text { "{time.format(moment)[..16].replace("T", " ")} UTC" }

fn document(title: Str, menu: Html, content: Html) -> Html {
  """
    <!doctype html>
    <html lang="en">
    <meta charset="utf-8">
    <meta name="viewport" content="width=device-width, initial-scale=1">
    <title>{title}</title>
    {style}
    <header><a href="/">Dial Plan Review Desk</a>{menu}</header>
    <main><h1>{title}</h1>{content}</main>
    </html>
    """
}
