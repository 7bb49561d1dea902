import server/scenarios { anonymous, kill, start, stored_rows }
import ./scenes { join, log_in, with_server }

with scenarios

const path = "/api/test-numbers"

test "test numbers are added all together or not at all, and survive a crash" {
  with_server(() => {
    ada = join("ada", "administrator")
    expect ada.post(path, `{"numbers":[{"number":"911","label":"Emergency"}]}`).status() == 204
    expect ada.post(path, `{"numbers":[{"number":"112"},{"number":"911"}]}`).status() == 409
    expect ada.post(path, `{"numbers":[{"number":"112"},{"number":"+1"}]}`).status() == 400
    expect anonymous().post(path, `{"numbers":[{"number":"112"}]}`).status() == 401
    expect log_in("owner").post(path, `{"numbers":[{"number":"112"}]}`).status() == 403

    kill()
    start([])
    expect stored_rows("test_numbers").size == 1
  })
}
