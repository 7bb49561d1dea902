import server/scenarios { TestClient, anonymous, checkpoint, send_sigterm, start }
import ./scenes { join, log_in, mailed_code, send_invitation, try_log_in, with_server }

with scenarios

// A line for each person, as in "ada administrator active".
fn people_seen_by(owner: TestClient) -> List<Text> {
  listed = owner.get("/api/people")
  List.filled_by(listed.int_at("people.size"), i => {
    name = "{listed.text_at("people.{i}.email").cut('@').0}"
    standing = if listed.json_at("people.{i}.is_active") == "true" { "active" } else { "out" }
    "{name} {listed.text_at("people.{i}.role")} {standing}"
  })
}

// Returns whether the desk exits with a failure, and logs this reason.
fn is_refused(settings: [Text], reason: Str) -> Bool {
  send_sigterm()
  since = checkpoint()
  start(settings)
  since.exit_codes() is [code] and code != 0 and since.was_logged(reason)
}

test "a replaced owner is shut out until they're named again, and a failed handover changes nothing" {
  with_server(() => {
    _ = (join("ada", "administrator"), join("rex", "reviewer"))
    first = log_in("owner")
    since = checkpoint()
    expect anonymous().post("/forgot", "email=owner@example.com", :form).status() == 200
    link = "code={mailed_code(since, "owner")}&password=a+new+phrase"

    start(["OWNER_EMAIL=olga@example.com", "OWNER_PASSWORD=olga password"])
    expect first.get("/api/people").status() == 401
    expect try_log_in("owner", "owner+password").status() == 403
    expect anonymous().post("/password", link, :form).status() == 403
    expect try_log_in("owner", "owner+password").status() == 403
    olga = log_in("olga")
    people: List<Text> = [
      "owner owner out",
      "ada administrator active",
      "rex reviewer active",
      "olga owner active",
    ]
    expect people_seen_by(olga) == people
    for name in ["ada", "rex"] { expect log_in(name).get("/").status() == 200 }

    expect is_refused(["OWNER_EMAIL=rex@example.com"], "an administrator or a reviewer")
    expect is_refused(["OWNER_EMAIL=new@example.com", "OWNER_PASSWORD=x"], "8 to 4096 characters")
    start(["OWNER_EMAIL="])
    expect people_seen_by(olga) == people

    start(["OWNER_EMAIL=Owner@Example.com"])
    expect people_seen_by(log_in("owner"))
      == ["owner owner active", "ada administrator active", "rex reviewer active", "olga owner out"]
    expect send_invitation(log_in("owner"), "sue", "reviewer").status() == 201
    expect first.get("/api/people").status() == 401
    expect anonymous().post("/password", link, :form).status() == 403
    expect try_log_in("olga", "olga+password").status() == 403
  })
}
