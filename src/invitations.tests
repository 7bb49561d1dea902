// What the desk does about someone who has been invited, and hasn't chosen a password yet.
import server/scenarios { anonymous, Checkpoint, checkpoint, kill, set_peer, start, wait }
import ./support/desks { add_fax, first_edits, open_desk }
import ./support/requests { approve_as_read, request_reevaluation, submit }
import ./support/scenes { await_mail, with_server }
import ./support/users {
  accept, change_standing, invite, join, log_in, mailed_code, standings, try_invite, try_password,
}

with scenarios

// How many mails Rex and Eve have had, once the queue has had time to empty.
fn mail_counts(since: Checkpoint) -> (Int, Int) {
  wait(1m)
  (
    since.outgoing_calls("MAIL rex@example.com").size,
    since.outgoing_calls("MAIL eve@example.com").size,
  )
}

test "a reviewer is only mailed about what's proposed or re-evaluated after they accept" {
  with_server(() => {
    (ada, rex) = open_desk()
    code = invite("eve", "reviewer")
    since = checkpoint()
    (first, second) = (submit(ada, 0, add_fax), submit(ada, 0, first_edits))
    expect mail_counts(since) == (2, 0)
    kill()
    start([])

    accept("eve", code)
    front_page = log_in("eve").get("/")
    expect front_page.contains(first) and front_page.contains(second)
    expect mail_counts(since) == (2, 0)

    expect approve_as_read(rex, first).status() == 303
    later = checkpoint()
    expect request_reevaluation(ada, second).status() == 303
    expect mail_counts(later) == (1, 1)
    for name in ["rex", "eve"] { expect await_mail(later, name).body.contains(second) }

    _ = submit(ada, 1, first_edits)
    expect mail_counts(later) == (2, 2)
  })
}

test "accepting during a mail outage doesn't bring mail about earlier proposals" {
  with_server(() => {
    (ada, _) = open_desk()
    code = invite("eve", "reviewer")
    set_peer("smtp", :down)
    _ = submit(ada, 0, add_fax)
    accept("eve", code)

    since = checkpoint()
    set_peer("smtp", :ok)
    wait(15m, jumps: 20)
    expect mail_counts(since) == (1, 0)
  })
}

test "the owner can see who hasn't accepted" {
  with_server(() => {
    _ = (join("ada", "administrator"), join("rex", "reviewer"))
    since = checkpoint()
    reply = try_invite(log_in("owner"), "eve", "reviewer")
    expect reply.json_at("is_active") == "true" and reply.json_at("has_accepted") == "false"
    code = mailed_code(since, "eve")
    for _ in 0..2 {
      expect standings(log_in("owner")) == [
        "owner owner active",
        "ada administrator active",
        "rex reviewer active",
        "eve reviewer active, not accepted",
      ]
      kill()
      start([])
    }

    accept("eve", code)
    expect standings(log_in("owner"))[3] == "eve reviewer active"
    expect change_standing("eve", "reviewer", is_active: false).status() == 204
    expect standings(log_in("owner"))[3] == "eve reviewer out"
  })
}

test "only choosing a password counts as accepting, and forgetting it doesn't undo that" {
  with_server(() => {
    _ = invite("eve", "reviewer")
    expect change_standing("eve", "administrator", is_active: false).status() == 204
    expect standings(log_in("owner"))[1] == "eve administrator out, not accepted"
    expect change_standing("eve", "reviewer").status() == 204
    code = invite("eve", "reviewer")
    expect anonymous().get("/password?code={code}").status() == 200
    expect try_password(code, "short").status() == 400
    expect standings(log_in("owner"))[1] == "eve reviewer active, not accepted"

    accept("eve", code)
    expect anonymous().post("/forgot", "email=eve@example.com", :form).status() == 200
    wait(1m)
    expect standings(log_in("owner"))[1] == "eve reviewer active"
  })
}
