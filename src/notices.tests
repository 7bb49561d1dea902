import tasks
import server/scenarios {
  Checkpoint, checkpoint, consistently, power_loss, set_peer, start, stored_rows, wait,
}
import ./support/desks { add_fax, first_edits, open_desk }
import ./support/requests { approve_as_read, request_reevaluation, submit, try_submit }
import ./support/scenes { await_mail, with_server }
import ./support/users { change_standing, join }

with scenarios

fn mail_count(since: Checkpoint) -> Int { since.outgoing_calls("MAIL").size }

test "every reviewer, and nobody else, is mailed a link to a new proposal" {
  with_server(() => {
    (ada, _) = open_desk()
    _ = (join("sue", "reviewer"), join("bo", "administrator"))
    since = checkpoint()
    title = each("Zürich office", "=?utf-8?q?x?=", "📞".repeat(200))
    id = submit(ada, 0, first_edits, title)
    for name in ["rex", "sue"] {
      received = await_mail(since, name)
      expect received.header("subject") == "Dial plan proposal: {title}"
      expect received.body.contains("http://localhost:8090/proposals/{id}")
    }

    expect try_submit(ada, 7, first_edits).status() == 400
    expect consistently(20s, () => mail_count(since) == 2)
  })
}

test "re-evaluating mails the reviewers again, but only if the base changes" {
  with_server(() => {
    (ada, rex) = open_desk()
    id = submit(ada, 0, first_edits)
    _ = approve_as_read(rex, submit(ada, 0, add_fax))
    wait(20s)

    since = checkpoint()
    for _ in 0..2 { expect request_reevaluation(ada, id).status() == 303 }
    expect await_mail(since, "rex").body.contains("against revision 1")
    expect consistently(20s, () => mail_count(since) == 1)
  })
}

test "mail outlasts an outage and a power failure, unless it's no longer wanted" {
  with_server(() => {
    (ada, rex) = open_desk()
    _ = join("sue", "reviewer")
    set_peer("smtp", :down)
    id = submit(ada, 0, first_edits)
    _ = approve_as_read(rex, submit(ada, 0, add_fax))
    _ = request_reevaluation(ada, id)
    _ = change_standing("sue", "reviewer", is_active: false)
    wait(1m)
    power_loss()

    set_peer("smtp", :ok)
    since = checkpoint()
    start([])
    received = await_mail(since, "rex").body
    expect received.contains(id) and received.contains("against revision 1")
    wait(15m, jumps: 20)
    expect mail_count(since) == 1
  })
}

test "an author who has become a reviewer isn't mailed about their own proposal" {
  with_server(() => {
    (ada, rex) = open_desk()
    bo = join("bo", "administrator")
    id = submit(ada, 0, first_edits)
    _ = approve_as_read(rex, submit(bo, 0, add_fax))
    expect change_standing("ada", "reviewer").status() == 204
    wait(20s)

    since = checkpoint()
    expect request_reevaluation(bo, id).status() == 303
    expect await_mail(since, "rex").body.contains(id)
    expect consistently(20s, () => mail_count(since) == 1)

    // She is mailed about other people's.
    other = submit(bo, 1, first_edits)
    expect await_mail(since, "ada").body.contains(other)
  })
}

test "queued mail is dropped for a reviewer who is made an administrator" {
  with_server(() => {
    (ada, _) = open_desk()
    _ = join("sue", "reviewer")
    set_peer("smtp", :down)
    id = submit(ada, 0, first_edits)
    wait(20s)
    expect change_standing("sue", "administrator").status() == 204

    since = checkpoint()
    set_peer("smtp", :ok)
    expect await_mail(since, "rex").body.contains(id)
    wait(15m, jumps: 20)
    expect mail_count(since) == 1
  })
}

test "mail is still sent after the relay has been down for nearly three days" {
  with_server(() => {
    (ada, _) = open_desk()
    set_peer("smtp", :down)
    id = submit(ada, 0, first_edits)
    wait(70h, jumps: 200)

    since = checkpoint()
    set_peer("smtp", :ok)
    wait(2h, jumps: 20)
    expect await_mail(since, "rex").body.contains(id) and mail_count(since) == 1
  })
}

test "a reviewer whose address isn't ASCII is mailed" {
  with_server(() => {
    (ada, _) = (join("ada", "administrator"), join("zoë", "reviewer"))
    since = checkpoint()
    id = submit(ada, 0, first_edits)
    expect await_mail(since, "zoë").body.contains(id)
  })
}

test "whatever fails, a retried proposal is saved once, and the reviewer hears of it" {
  set_time_limit(5m)
  with_server(() => {
    ada = join("ada", "administrator").with_header("idempotency-key", "k")
    _ = join("rex", "reviewer")
    since = checkpoint()
    first = simulate(() => {
      reply = try_submit(ada, 0, first_edits)
      wait(2s)
      reply
    })

    id = submit(ada, 0, first_edits)
    if first.end is :status(201) { expect first.text_at("id") == id }
    expect stored_rows("proposals").size == 1
    expect await_mail(since, "rex").body.contains(id)
  })
}
