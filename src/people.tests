import server/scenarios { anonymous }
import ./scenes { send_invitation, join, log_in, with_server }

with scenarios

test "only the owner invites people, and not as owners" {
  with_server(() => {
    for client in [join("ada", "administrator"), join("rex", "reviewer")] {
      expect client.get("/").status() == 200
      expect send_invitation(client, "eve", "reviewer").status() == 403
    }

    expect send_invitation(anonymous(), "eve", "reviewer").status() == 401
    expect send_invitation(log_in("owner"), "eve", "owner").status() == 400
    expect send_invitation(log_in("owner"), "rex", "administrator").status() == 409
  })
}
