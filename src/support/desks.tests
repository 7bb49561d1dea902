// Desks for a scene to start from, each followed by the edits that scenes make to it.
import server/scenarios { TestClient }
import ./edit_json { insertion, to_extension, to_trunk }
import ./requests { approve_as_read, publish, submit }
import ./users { join }

// Stores four test numbers, and returns Ada the administrator and Rex the reviewer.
pub fn open_desk() -> (TestClient, TestClient) {
  (ada, rex) = (join("ada", "administrator"), join("rex", "reviewer"))
  numbers = """
    \{"numbers":[
      \{"number":"911","label":"Emergency"},
      \{"number":"200","label":"Front desk"},
      \{"number":"011442079460000","label":"London branch"},
      \{"number":"5","label":"Nowhere"}
    ]}
    """

  expect ada.post("/api/test-numbers", numbers).status() == 204
  (ada, rex)
}

pub const first_edits: Text = [
  insertion("emergency", "911", to_trunk("psap")),
  insertion("office", "NXX", to_extension("100")),
  insertion("uk", "01144XXXXXXXXXX", `"strip":3,"prepend":"00",` + to_trunk("world")),
].join(",")

pub const add_fax: Text = insertion("fax", "5", to_extension("5"))

// The test numbers are 411 and 911. Revision 1 has `emergency`, and revision 2 adds `services`.
pub fn open_with_services() -> (TestClient, TestClient) {
  (ada, rex) = (join("ada", "administrator"), join("rex", "reviewer"))
  numbers = `{"numbers":[{"number":"411"},{"number":"911"}]}`
  expect ada.post("/api/test-numbers", numbers).status() == 204
  publish(ada, rex, 0, insertion("emergency", "911", to_trunk("psap")))
  publish(ada, rex, 1, add_services)
  (ada, rex)
}

pub const add_services: Text = insertion("services", "N11", to_trunk("pstn"))

pub const remove_services = `{"op":"remove","name":"services"}`

// Returns Ada, Rex, and the id of a first proposal whose four rules overlap, which suits ranges.
pub fn propose_plan() -> (TestClient, TestClient, Text) {
  (ada, rex) = (join("ada", "administrator"), join("rex", "reviewer"))
  numbers = `{"numbers":[{"number":"411"},{"number":"911"},{"number":"914152345678"}]}`
  expect ada.post("/api/test-numbers", numbers).status() == 204
  edits = [
    insertion("emergency", "911", to_trunk("psap")),
    add_services,
    insertion("premium", "91900NXXXXXX", to_extension("100")),
    insertion("national", "91NXXNXXXXXX", `"strip":1,` + to_trunk("pstn")),
  ]

  (ada, rex, submit(ada, 0, edits.join(",")))
}

// The same desk, with that proposal approved as revision 1.
pub fn open_with_plan() -> (TestClient, TestClient) {
  (ada, rex, id) = propose_plan()
  expect approve_as_read(rex, id).status() == 303
  (ada, rex)
}

pub const national_first = `{"op":"move","name":"national","before":"premium"}`

pub const rewrite_services = `{"op":"change","name":"services","strip":1,"prepend":"4"}`

pub const cover_services: Text = insertion("low", "[2-5]11", to_trunk("pstn"), "services")
  + ","
  + insertion("high", "[6-8]11", to_trunk("pstn"), "services")
