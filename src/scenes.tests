// Helpers for the tests that run the real server on a simulated network, disk and clock.
import json
import server/scenarios {
  Checkpoint, Reply, TestClient, anonymous, as_user, becomes_true, checkpoint, last_as_reply,
  consistently, mail_relay_address, stored_rows, wait,
}
import ./main
import ./support/edit_json { insertion, to_extension, to_trunk }

pub fn usual_settings() -> List<Text> {
  [
    "OWNER_EMAIL=owner@example.com",
    "OWNER_PASSWORD=owner password",
    "PUBLIC_URL=http://localhost:8090",
    "MAIL_FROM=desk@example.com",
    "SMTP={mail_relay_address("smtp")}",
  ]
}

pub fn with_server(scene: fn()) { scenarios.run(main.main, settings: usual_settings(), scene) }

pub fn try_log_in(name: Str, password: Str) -> Reply {
  anonymous().post("/login", "email={name}@example.com&password={password}", :form)
}

pub fn log_in(name: Str) -> TestClient {
  as_user(name).with_login(try_log_in(name, "{name}+password"))
}

pub fn try_invite(by: TestClient, name: Str, role: Str) -> Reply {
  by.post(
    "/api/people",
    json.object().put("email", "{name}@example.com").put("role", role).finish(),
  )
}

// Waits for a mail to this person, and returns the latest.
pub fn await_mail(since: Checkpoint, name: Str) -> Reply {
  expect becomes_true(15m, () => not since.outgoing_calls("MAIL {name}@example.com").is_empty())
  last_as_reply(since.outgoing_calls("MAIL {name}@example.com"))
}

pub fn mailed_code(since: Checkpoint, name: Str) -> Text {
  (_, code) = await_mail(since, name).body.cut_text("http://localhost:8090/password?code=")
  (code else panic("the mail has no link")).trim()
}

// Has the owner invite someone, and returns the code that they're mailed.
pub fn invite(name: Str, role: Str) -> Text {
  since = checkpoint()
  expect try_invite(log_in("owner"), name, role).status() == 201
  mailed_code(since, name)
}

pub fn try_password(code: Str, password: Str) -> Reply {
  anonymous().post("/password", "code={code}&password={password}", :form)
}

// Chooses the password that `log_in` uses.
pub fn accept(name: Str, code: Str) { expect try_password(code, "{name}+password").status() == 303 }

pub fn join(name: Str, role: Str) -> TestClient {
  accept(name, invite(name, role))
  log_in(name)
}

// A line for each person whom the owner sees, as in "ada administrator active".
pub fn standings(owner: TestClient) -> List<Text> {
  listed = owner.get("/api/people")
  List.filled_by(listed.int_at("people.size"), i => {
    name = listed.text_at("people.{i}.email").cut('@').0.lower_ascii()
    flags = ["is_active", "has_accepted"].map(field => listed.json_at("people.{i}.{field}"))
    standing = match flags.join(" ") {
      "true true" => "active"
      "false true" => "out"
      "true false" => "active, not accepted"
      "false false" => "out, not accepted"
      else => panic("a flag isn't a Bool")
    }

    "{name} {listed.text_at("people.{i}.role")} {standing}"
  })
}

pub fn id_of(name: Str) -> Text {
  people = log_in("owner").get("/api/people")
  for i in 0..people.int_at("people.size") {
    if people.text_at("people.{i}.email") == "{name}@example.com" {
      return people.text_at("people.{i}.id")
    }
  }

  panic("nobody has that name")
}

pub fn change_standing(name: Str, role: Str, is_active: Bool = true) -> Reply {
  body = json.object().put("role", role).put("is_active", is_active).finish()
  log_in("owner").put("/api/people/{id_of(name)}", body)
}

// Stores four test numbers, and returns Ada the administrator and Rex the reviewer.
pub fn open_desk() -> (TestClient, TestClient) {
  (ada, rex) = (join("ada", "administrator"), join("rex", "reviewer"))
  numbers = """
    \{"numbers":[
      \{"number":"911","label":"Emergency"},
      \{"number":"200","label":"Front desk"},
      \{"number":"011442079460000","label":"London branch"},
      \{"number":"5","label":"Nowhere"}
    ]}
    """

  expect ada.post("/api/test-numbers", numbers).status() == 204
  (ada, rex)
}

pub const first_edits: Text = [
  insertion("emergency", "911", to_trunk("psap")),
  insertion("office", "NXX", to_extension("100")),
  insertion("uk", "01144XXXXXXXXXX", `"strip":3,"prepend":"00",` + to_trunk("world")),
].join(",")

pub const add_fax: Text = insertion("fax", "5", to_extension("5"))

// `edits` is JSON objects, with commas between them.
pub fn try_submit(by: TestClient, base: Int, edits: Str, title: Str = "Tidy up") -> Reply {
  by.post("/api/proposals", "\{\"title\":{json.quote(title)},\"base\":{base},\"edits\":[{edits}]}")
}

pub fn try_preview(by: TestClient, base: Int, edits: Str) -> Reply {
  by.post("/api/previews", "\{\"base\":{base},\"edits\":[{edits}]}")
}

pub fn try_restore(by: TestClient, base: Int, revision: Int, title: Str = "Go back") -> Reply {
  body = json.object().put("title", title).put("base", base).put("restore", revision).finish()
  by.post("/api/proposals", body)
}

// Returns the new proposal's id.
pub fn submit(by: TestClient, base: Int, edits: Str, title: Str = "Tidy up") -> Text {
  try_submit(by, base, edits, title).text_at("id")
}

pub fn changed_numbers(by: TestClient, id: Str) -> List<Text> {
  shown = by.get("/api/proposals/{id}")
  List.filled_by(shown.int_at("changes.size"), i => shown.text_at("changes.{i}.number"))
}

pub fn status_of(by: TestClient, id: Str) -> Text {
  by.get("/api/proposals/{id}").text_at("status")
}

// The form that approves the proposal as it reads now.
pub fn seen_by(by: TestClient, id: Str) -> Text {
  shown = by.get("/api/proposals/{id}")
  "base={shown.int_at("base")}&test_numbers_version={shown.int_at("test_numbers_version")}"
}

pub fn approve_as_read(by: TestClient, id: Str) -> Reply {
  by.post("/proposals/{id}/approve", seen_by(by, id), :form)
}

pub fn request_reevaluation(by: TestClient, id: Str) -> Reply {
  by.post("/proposals/{id}/reevaluate", "", :form)
}

pub fn publish(ada: TestClient, rex: TestClient, base: Int, edits: Str) {
  expect approve_as_read(rex, submit(ada, base, edits)).status() == 303
}

pub fn change_lines(shown: Reply) -> List<Text> {
  List.filled_by(shown.int_at("changes.size"), i => {
    calls = ["changes.{i}.before", "changes.{i}.after"].map(path => {
      if shown.json_at(path) == "null" { return "unrouted" }
      "{shown.json_at("{path}.destination")} {shown.text_at("{path}.digits")}"
    })

    "{shown.text_at("changes.{i}.number")}: {calls.join(" to ")}"
  })
}

// Expects `work` to store nothing and mail nobody.
pub fn expect_no_trace<R>(work: fn() -> R) -> R {
  wait(1m)  // for earlier mail to go
  (rows, since) = (stored_rows(), checkpoint())
  outcome = work()
  expect consistently(20s, () => since.outgoing_calls("MAIL").is_empty())
  expect stored_rows() == rows
  outcome
}
