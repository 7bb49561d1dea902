// Inviting people, signing them in and changing their standing.
import json
import server/scenarios { anonymous, as_user, Checkpoint, checkpoint, Reply, TestClient }
import ./scenes { await_mail }

// Has the owner invite someone, who then chooses a password and signs in.
pub fn join(name: Str, role: Str) -> TestClient {
  accept(name, invite(name, role))
  log_in(name)
}

// Has the owner invite someone, and returns the code that they're mailed.
pub fn invite(name: Str, role: Str) -> Text {
  since = checkpoint()
  expect try_invite(log_in("owner"), name, role).status() == 201
  mailed_code(since, name)
}

pub fn try_invite(by: TestClient, name: Str, role: Str) -> Reply {
  by.post(
    "/api/people",
    json.object().put("email", "{name}@example.com").put("role", role).finish(),
  )
}

pub fn mailed_code(since: Checkpoint, name: Str) -> Text {
  (_, code) = await_mail(since, name).body.cut_text("http://localhost:8090/password?code=")
  (code else panic("the mail has no link")).trim()
}

// Chooses the password that `log_in` uses.
pub fn accept(name: Str, code: Str) { expect try_password(code, "{name}+password").status() == 303 }

pub fn try_password(code: Str, password: Str) -> Reply {
  anonymous().post("/password", "code={code}&password={password}", :form)
}

pub fn log_in(name: Str) -> TestClient {
  as_user(name).with_login(try_log_in(name, "{name}+password"))
}

pub fn try_log_in(name: Str, password: Str) -> Reply {
  anonymous().post("/login", "email={name}@example.com&password={password}", :form)
}

// A line for each person whom the owner sees, as in "ada administrator active".
pub fn standings(owner: TestClient) -> List<Text> {
  listed = owner.get("/api/people")
  List.filled_by(listed.int_at("people.size"), i => {
    name = listed.text_at("people.{i}.email").cut('@').0.lower_ascii()
    flags = ["is_active", "has_accepted"].map(field => listed.json_at("people.{i}.{field}"))
    standing = match flags.join(" ") {
      "true true" => "active"
      "false true" => "out"
      "true false" => "active, not accepted"
      "false false" => "out, not accepted"
      else => panic("a flag isn't a Bool")
    }

    "{name} {listed.text_at("people.{i}.role")} {standing}"
  })
}

pub fn change_standing(name: Str, role: Str, is_active: Bool = true) -> Reply {
  body = json.object().put("role", role).put("is_active", is_active).finish()
  log_in("owner").put("/api/people/{id_of(name)}", body)
}

pub fn id_of(name: Str) -> Text {
  people = log_in("owner").get("/api/people")
  for i in 0..people.int_at("people.size") {
    if people.text_at("people.{i}.email") == "{name}@example.com" {
      return people.text_at("people.{i}.id")
    }
  }

  panic("nobody has that name")
}
