// Starts the Dial Plan Review Desk. README.md lists its settings, and NOTES.md its rules.

import cores
import error
import settings
import system
import server/auth
import server/config
import server/http
import server/mail
import server/members
import server/password_reset
import server/saved_state
import server/slots
import ./access { Role }
import ./accounts
import ./downloads
import ./decisions
import ./desk_page
import ./impact
import ./layout
import ./mail_settings { MailSettings }
import ./notices
import ./owner
import ./passwords
import ./people
import ./proposal_page
import ./proposals
import ./revisions
import ./state { database, State }
import ./survey
import ./test_numbers
import ./turns

// No other route can approve without the form that says which list was read.
claim never uses State.approve except [decisions.approve]

// No route can change an owner's standing, since staff can only change those of a lower rank.
claim never uses members.allowed_by_app except [owner.install]

// Apart from password links, the only mail is a notice, whose claims say who gets it.
claim never uses mail.Transport except [notices.send, password_reset.mail_codes]

// Only a decision works out a list or ranges without waiting for its turn.
claim before impact.changes inside turns.wait_for, State.approve, State.reject { true }
claim before survey.of inside turns.wait_for { true }
claim never uses impact.KnownRoutes.of except [decisions.approve, decisions.reject]

const member_options = members.Options { names: :confirmed_emails, token_transport: :cookie }

fn add_routes(edit router: http.Router<Text>, site: MailSettings) {
  // A new route needs a sign-in, unless it's added to this list.
  claim before http.Router.adds(_, route, _) {
    route.entry is :credential | :staff
      or route.text is "GET /login" | "POST /login" | "GET /forgot" | "POST /forgot"
        | "GET /password" | "POST /password" | "GET /healthz"
  }

  accounts.add_routes(edit router)
  passwords.add_routes(edit router, site)
  people.add_routes(edit router)
  desk_page.add_routes(edit router)
  proposal_page.add_routes(edit router)
  downloads.add_routes(edit router)
  decisions.add_routes(edit router)
  proposals.add_routes(edit router)
  revisions.add_routes(edit router)
  test_numbers.add_routes(edit router)
  notices.add_sender(edit router, site)
  router.health("/healthz", () => true)
}

fn sign_in(request: http.SignInRequest) -> auth.SignIn<Text> {
  members.identify_caller(request, database.members())
}

// Programs call /api and get JSON. Everything else is for people, who get a page.
fn error_response(request: http.Request, failure: error.Error) -> http.Response {
  if request.path.starts_with("/api/") { return http.coded_errors(request, failure) }
  if failure.status == 401 {
    next = if request.method == "GET" { request.target() } else { "/" }
    return accounts.sign_in_page(401, "", next)
  }

  layout.public_page(failure.status, "That didn't work", layout.notice(explain(failure)))
}

// The library gives some refusals only a code, which means nothing to a person.
fn explain(failure: error.Error) -> Text {
  code = failure.client_code()
  message = failure.public_message()
  if code.is_empty() or not message.ends_with(code) { message } else { sentence_for(code) }
}

table sentence_for(code: Str) -> Str {
  "bad_code" => "This link has expired or been used. Ask for a new one, or for a new invitation."
  "shut_out" => "The desk's owner has shut this account out."
  "busy"     => "The desk is busy. Try again in a moment."
  "too_many" => "There have been too many tries. Wait a while, and then try again."
  else       => "The desk refused that. Go back, reload the page and try again."
}

fn main() {
  claim before http.serve { owner.install returned _ }

  system.private_file_modes()  // so that this machine's other users can't read what it saves
  host = settings.host("HOST") else "127.0.0.1"
  port = settings.port("PORT") else 8080
  site = mail_settings.read()
  http_config = http.Config {
    max_body: 65_536,
    logged_params: ["id"],
    public_url: site.url,
    staff_role: Role.owner.rank,
  }

  // Check the settings first, since opening the data may upgrade it, and that can't be undone.
  http_config.validate(host)
  with saved_state.Store = database.open(saved_state.Options { members: member_options }),
      slots.Slots = slots.SlotTable.new() {
    owner.install()
    cores.each(config.core_count(port), _ => {
      with mail.Transport = mail_settings.relay() {
        http.serve(
          host,
          port,
          http_config,
          sign_in,
          error_response,
          router => add_routes(edit router, site),
          store: database.upkeep(),
        )
      }
    })
  }
}
