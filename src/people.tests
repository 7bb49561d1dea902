import server/scenarios { anonymous }
import ./scenes { change_standing, id_of, join, log_in, send_invitation, try_log_in, with_server }

with scenarios

test "only the owner invites people, and not as owners" {
  with_server(() => {
    for client in [join("ada", "administrator"), join("rex", "reviewer")] {
      expect client.get("/").status() == 200
      expect send_invitation(client, "eve", "reviewer").status() == 403
    }

    expect send_invitation(anonymous(), "eve", "reviewer").status() == 401
    expect send_invitation(log_in("owner"), "eve", "owner").status() == 400
    expect send_invitation(log_in("owner"), "rex", "administrator").status() == 409
  })
}

test "someone who is shut out loses their session, until they're let back in" {
  with_server(() => {
    rex = join("rex", "reviewer")
    expect change_standing("rex", "reviewer", is_active: false).status() == 204
    expect rex.get("/").status() == 401 and try_log_in("rex", "rex+password").status() == 403

    expect change_standing("rex", "administrator").status() == 204
    expect log_in("rex").get("/").status() == 200
    expect log_in("owner").get("/api/people").contains(`"role":"administrator"`)
  })
}

test "nobody changes their own role" {
  with_server(() => {
    ada = join("ada", "administrator")
    expect ada.put("/api/people/{id_of("ada")}", `{"role":"reviewer","is_active":true}`).status()
      == 403
    expect change_standing("owner", "reviewer").status() == 403
  })
}
