import tasks
import server/scenarios { anonymous, checkpoint, consistently, wait }
import ./support/desks { first_edits, open_desk }
import ./support/requests { seen_by, submit }
import ./support/scenes { with_server }
import ./support/users {
  change_standing, id_of, join, log_in, try_invite, try_log_in, try_password,
}

with scenarios

test "only the owner invites people, and not as owners" {
  with_server(() => {
    for client in [join("ada", "administrator"), join("rex", "reviewer")] {
      expect client.get("/").status() == 200
      expect try_invite(client, "eve", "reviewer").status() == 403
    }

    expect try_invite(anonymous(), "eve", "reviewer").status() == 401
    expect try_invite(log_in("owner"), "eve", "owner").status() == 400
    expect try_invite(log_in("owner"), "rex", "administrator").status() == 409
  })
}

test "someone who is shut out loses their session, until they're let back in" {
  with_server(() => {
    rex = join("rex", "reviewer")
    expect change_standing("rex", "reviewer", is_active: false).status() == 204
    expect rex.get("/").status() == 401 and try_log_in("rex", "rex+password").status() == 403

    expect change_standing("rex", "administrator").status() == 204
    expect log_in("rex").get("/").status() == 200
    expect log_in("owner").get("/api/people").contains(`"role":"administrator"`)
  })
}

test "nobody changes their own role" {
  with_server(() => {
    ada = join("ada", "administrator")
    expect ada.put("/api/people/{id_of("ada")}", `{"role":"reviewer","is_active":true}`).status()
      == 403
    expect change_standing("owner", "reviewer").status() == 403
  })
}

test "the owner can't make someone else an owner" {
  with_server(() => {
    ada = join("ada", "administrator")
    people = log_in("owner").get("/api/people").body
    refused = change_standing("ada", "owner", is_active: each(true, false))
    expect refused.status() == 400 and refused.text_at("field") == "role"
    expect log_in("owner").get("/api/people").body == people
    expect ada.get("/api/people").status() == 403
  })
}

test "someone who is shut out before they accept can't get in by their link" {
  with_server(() => {
    code = users.invite("eve", "reviewer")
    expect change_standing("eve", "reviewer", is_active: false).status() == 204
    expect try_password(code, "eve+password").status() == 403
    expect try_log_in("eve", "eve+password").status() == 401
  })
}

test "a stranger, or someone who is shut out, isn't mailed a way in" {
  with_server(() => {
    _ = join("rex", "reviewer")
    expect change_standing("rex", "reviewer", is_active: false).status() == 204
    since = checkpoint()
    expect anonymous().post("/forgot", "email={each("eve", "rex")}@example.com", :form).status()
      == 200
    expect consistently(20s, () => since.outgoing_calls("MAIL").is_empty())
  })
}

test "a reviewer who is made an administrator can't finish an approval that they had begun" {
  with_server(() => {
    (ada, rex) = open_desk()
    id = submit(ada, 0, first_edits)
    form = seen_by(rex, id)
    statuses = tasks.map_index(2, i => {
      if i == 0 {
        return rex.with_slow_body(20s).post("/proposals/{id}/approve", form, :form).status()
      }

      wait(5s)
      change_standing("rex", "administrator").status()
    })

    expect statuses == [403, 204]
    expect ada.get("/api/plan").int_at("revision") == 0
  })
}
