// What the desk does about someone who has been invited, and hasn't chosen a password yet.
import server/scenarios { anonymous, Checkpoint, checkpoint, kill, set_peer, start, wait }
import ./scenes {
  add_fax, approve_as_read, await_mail, change_standing, first_edits, join, log_in, mailed_code,
  open_desk, request_reevaluation, send_invitation, submit, with_server,
}

with scenarios

// Each person's name, `is_active` and `has_accepted`.
fn standings() -> List<Text> {
  listed = log_in("owner").get("/api/people")
  List.filled_by(listed.int_at("people.size"), i => {
    email = listed.text_at("people.{i}.email")
    flags = ["is_active", "has_accepted"].map(field => listed.json_at("people.{i}.{field}"))
    "{email.cut('@').0} {flags.join(" ")}"
  })
}

// Returns the code that they're mailed.
fn invite(name: Str) -> Text {
  since = checkpoint()
  reply = send_invitation(log_in("owner"), name, "reviewer")
  expect reply.status() == 201
  mailed_code(since, name)
}

fn accept(name: Str, code: Str) {
  expect anonymous().post("/password", "code={code}&password={name}+password", :form).status()
    == 303
}

// How many mails Rex and Eve have had, once the queue has had time to empty.
fn mail_counts(since: Checkpoint) -> (Int, Int) {
  wait(1m)
  (
    since.outgoing_calls("MAIL rex@example.com").size,
    since.outgoing_calls("MAIL eve@example.com").size,
  )
}

test "a reviewer is only mailed about what's proposed or re-evaluated after they accept" {
  with_server(() => {
    (ada, rex) = open_desk()
    code = invite("eve")
    since = checkpoint()
    (first, second) = (submit(ada, 0, add_fax), submit(ada, 0, first_edits))
    expect mail_counts(since) == (2, 0)
    kill()
    start([])

    accept("eve", code)
    front_page = log_in("eve").get("/")
    expect front_page.contains(first) and front_page.contains(second)
    expect mail_counts(since) == (2, 0)

    expect approve_as_read(rex, first).status() == 303
    later = checkpoint()
    expect request_reevaluation(ada, second).status() == 303
    expect mail_counts(later) == (1, 1)
    for name in ["rex", "eve"] { expect await_mail(later, name).body.contains(second) }

    _ = submit(ada, 1, first_edits)
    expect mail_counts(later) == (2, 2)
  })
}

test "accepting during a mail outage doesn't bring mail about earlier proposals" {
  with_server(() => {
    (ada, _) = open_desk()
    code = invite("eve")
    set_peer("smtp", :down)
    _ = submit(ada, 0, add_fax)
    accept("eve", code)

    since = checkpoint()
    set_peer("smtp", :ok)
    wait(15m, jumps: 20)
    expect mail_counts(since) == (1, 0)
  })
}

test "the owner can see who hasn't accepted" {
  with_server(() => {
    _ = (join("ada", "administrator"), join("rex", "reviewer"))
    since = checkpoint()
    reply = send_invitation(log_in("owner"), "eve", "reviewer")
    expect reply.json_at("is_active") == "true" and reply.json_at("has_accepted") == "false"
    code = mailed_code(since, "eve")
    for _ in 0..2 {
      expect standings() == ["owner true true", "ada true true", "rex true true", "eve true false"]
      kill()
      start([])
    }

    accept("eve", code)
    expect standings()[3] == "eve true true"
    expect change_standing("eve", "reviewer", is_active: false).status() == 204
    expect standings()[3] == "eve false true"
  })
}

test "only choosing a password counts as accepting, and forgetting it doesn't undo that" {
  with_server(() => {
    _ = invite("eve")
    expect change_standing("eve", "administrator", is_active: false).status() == 204
    expect standings()[1] == "eve false false"
    expect change_standing("eve", "reviewer").status() == 204
    code = invite("eve")
    expect anonymous().get("/password?code={code}").status() == 200
    expect anonymous().post("/password", "code={code}&password=short", :form).status() == 400
    expect standings()[1] == "eve true false"

    accept("eve", code)
    expect anonymous().post("/forgot", "email=eve@example.com", :form).status() == 200
    wait(1m)
    expect standings()[1] == "eve true true"
  })
}
