import server/scenarios { anonymous, kill, start }
import ./support/scenes { with_server }
import ./support/users { join, log_in }

with scenarios

const path = "/api/test-numbers"

test "test numbers are added all together or not at all, and survive a crash" {
  with_server(() => {
    ada = join("ada", "administrator")
    expect ada.post(path, `{"numbers":[{"number":"911","label":"Emergency"}]}`).status() == 204
    expect ada.post(path, `{"numbers":[{"number":"112"},{"number":"911"}]}`).status() == 409
    expect ada.post(path, `{"numbers":[{"number":"112"},{"number":"+1"}]}`).status() == 400
    expect anonymous().post(path, `{"numbers":[{"number":"112"}]}`).status() == 401
    expect log_in("owner").post(path, `{"numbers":[{"number":"112"}]}`).status() == 403

    kill()
    start([])
    expect ada.get(path).body == `{"numbers":[{"number":"911","label":"Emergency"}]}`
  })
}

test "only a reviewer removes a test number" {
  with_server(() => {
    (ada, rex) = (join("ada", "administrator"), join("rex", "reviewer"))
    expect rex.post(path, `{"numbers":[{"number":"011"},{"number":"11"}]}`).status() == 204
    expect ada.delete("{path}/011").status() == 403
    expect rex.delete("{path}/011").status() == 204
    expect rex.delete("{path}/011").status() == 404
    expect ada.get(path).json_at("numbers") == `[{"number":"11","label":""}]`
  })
}

test "a label can have 100 characters, however many bytes they take" {
  with_server(() => {
    ada = join("ada", "administrator")
    for (count, status) in [(101, 400), (100, 204)] {
      numbers = "\{\"numbers\":[\{\"number\":\"5\",\"label\":\"{"ë".repeat(count)}\"}]}"
      expect ada.post(path, numbers).status() == status
    }
  })
}
