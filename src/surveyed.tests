// The desk and the proposals that the tests of ranges and previews share.
import server/scenarios { Reply, TestClient }
import ./scenes { approve_as_read, join, publish, submit }
import ./support/edit_json { insertion, to_extension, to_trunk }

// Returns Ada the administrator, Rex the reviewer, and the id of a proposal for revision 1.
pub fn propose_plan() -> (TestClient, TestClient, Text) {
  (ada, rex) = (join("ada", "administrator"), join("rex", "reviewer"))
  numbers = `{"numbers":[{"number":"411"},{"number":"911"},{"number":"914152345678"}]}`
  expect ada.post("/api/test-numbers", numbers).status() == 204
  edits = [
    insertion("emergency", "911", to_trunk("psap")),
    add_services,
    insertion("premium", "91900NXXXXXX", to_extension("100")),
    insertion("national", "91NXXNXXXXXX", `"strip":1,` + to_trunk("pstn")),
  ]

  (ada, rex, submit(ada, 0, edits.join(",")))
}

pub fn open_with_plan() -> (TestClient, TestClient) {
  (ada, rex, id) = propose_plan()
  expect approve_as_read(rex, id).status() == 303
  (ada, rex)
}

pub const national_first = `{"op":"move","name":"national","before":"premium"}`
pub const rewrite_services = `{"op":"change","name":"services","strip":1,"prepend":"4"}`

pub const cover_services: Text = insertion("low", "[2-5]11", to_trunk("pstn"), "services")
  + ","
  + insertion("high", "[6-8]11", to_trunk("pstn"), "services")

pub fn range_lines(shown: Reply) -> List<Text> {
  List.filled_by(shown.int_at("ranges.size"), i => {
    rules = ["ranges.{i}.before", "ranges.{i}.after"].map(path => {
      if shown.json_at(path) == "null" { "unrouted" } else { shown.text_at("{path}.rule") }
    })

    [
      shown.text_at("ranges.{i}.pattern"),
      shown.json_at("ranges.{i}.is_whole"),
      shown.text_at("ranges.{i}.count"),
      shown.text_at("ranges.{i}.example"),
      rules.join(" "),
      shown.json_at("ranges.{i}.tested"),
    ].join(" ")
  })
}

// The test numbers are 411 and 911. Revision 1 has `emergency`, and revision 2 adds `services`.
pub fn open_with_services() -> (TestClient, TestClient) {
  (ada, rex) = (join("ada", "administrator"), join("rex", "reviewer"))
  numbers = `{"numbers":[{"number":"411"},{"number":"911"}]}`
  expect ada.post("/api/test-numbers", numbers).status() == 204
  publish(ada, rex, 0, insertion("emergency", "911", to_trunk("psap")))
  publish(ada, rex, 1, add_services)
  (ada, rex)
}

pub const add_services: Text = insertion("services", "N11", to_trunk("pstn"))
pub const remove_services = `{"op":"remove","name":"services"}`
