import tasks
import server/scenarios { kill, start, TestClient }
import ./support/desks { add_services, first_edits, open_desk, remove_services }
import ./support/requests {
  approve_as_read, changed_numbers, request_reevaluation, seen_by, submit,
}
import ./support/scenes { with_server }
import ./support/users { join }

with scenarios

const as_it_stood = "This is the list as it stood when the proposal was decided."

fn add_number(by: TestClient, number: Str) {
  expect by.post("/api/test-numbers", "\{\"numbers\":[\{\"number\":\"{number}\"}]}").status() == 204
}

fn page_of(by: TestClient, id: Str) -> Text { by.get("/proposals/{id}").body }

// The CSV's lines, without its heading.
fn sheet_of(by: TestClient, id: Str) -> List<Text> {
  by.get("/proposals/{id}/changes.csv").body.lines()[1..].map(line => "{line}")
}

test "a decided proposal keeps its list, and an open one follows today's test numbers" {
  with_server(() => {
    (ada, rex) = (join("ada", "administrator"), join("rex", "reviewer"))

    unchecked = submit(ada, 0, add_services)
    expect rex.post("/proposals/{unchecked}/reject", "", :form).status() == 303
    numbers = `{"numbers":[{"number":"100"},{"number":"411","label":"Directory"},`
      + `{"number":"911","label":"Emergency"}]}`
    expect ada.post("/api/test-numbers", numbers).status() == 204
    expect changed_numbers(rex, unchecked).is_empty() and sheet_of(rex, unchecked).is_empty()
    expect page_of(rex, unchecked).contains("nothing was checked")
    expect page_of(rex, unchecked).contains(as_it_stood)

    approved = submit(ada, 0, add_services)
    expect approve_as_read(rex, approved).status() == 303
    expect rex.delete("/api/test-numbers/911").status() == 204
    add_number(ada, "311")
    for _ in 0..2 {
      page = page_of(rex, approved)
      expect page.contains("2 of 3 test numbers") and page.contains(as_it_stood)
      expect page.contains("Directory") and page.contains("Emergency")
      expect not page.contains("<code>311</code>")
      expect sheet_of(rex, approved) == [
        "411,Directory,unrouted,,,trunk pstn,411,services",
        "911,Emergency,unrouted,,,trunk pstn,911,services",
      ]

      expect changed_numbers(rex, approved) == ["411", "911"]
      expect rex.get("/api/proposals/{approved}").int_at("test_numbers_version") == 1
      kill()
      start([])
    }

    outdated = submit(ada, 1, remove_services)
    backup = submit(ada, 1, `{"op":"change","name":"services","destination":{"trunk":"backup"}}`)
    expect approve_as_read(rex, backup).status() == 303
    expect rex.post("/proposals/{outdated}/reject", "", :form).status() == 303
    add_number(ada, "511")
    expect page_of(rex, outdated).contains("2 of 3 test numbers")
    expect sheet_of(rex, outdated) == [
      "311,,trunk pstn,311,services,unrouted,,",
      "411,Directory,trunk pstn,411,services,unrouted,,",
    ]

    open = submit(ada, 2, remove_services)
    expect changed_numbers(rex, open) == ["311", "411", "511"]
    add_number(ada, "611")
    expect changed_numbers(rex, open) == ["311", "411", "511", "611"]
    expect not page_of(rex, open).contains(as_it_stood)
    expect not page_of(rex, open).contains("wasn't kept")
  })
}

test "a decision that races with other changes keeps the list of the moment that it's saved" {
  set_time_limit(5m)
  with_server(() => {
    (ada, rex) = open_desk()
    id = submit(ada, 0, add_services)
    verb = each("approve", "reject")

    // A rejection's proposal is out of date, and is re-evaluated meanwhile.
    if verb == "reject" { _ = approve_as_read(rex, submit(ada, 0, first_edits)) }
    form = seen_by(rex, id)
    statuses = simulate(only: [], () => {
      tasks.map_index(3, i => match i {
        0 => rex.post("/proposals/{id}/{verb}", form, :form).status()
        1 => ada.post("/api/test-numbers", `{"numbers":[{"number":"01"},{"number":"411"}]}`)
          .status()
        else => request_reevaluation(ada, id).status()
      })
    })

    shown = rex.get("/api/proposals/{id}")
    version = shown.int_at("test_numbers_version")
    expect statuses[..2] == [if verb == "approve" and version == 2 { 409 } else { 303 }, 204]
    expect page_of(rex, id).contains(as_it_stood) == (statuses[0] == 303)

    // On revision 1, earlier rules take every number that `services` matches.
    expected: List<Text> = if shown.int_at("base") == 1 {
      []
    } else if version == 2 {
      ["411", "911"]
    } else {
      ["911"]
    }

    expect changed_numbers(rex, id) == expected
    expect page_of(rex, id)
      .contains("{expected.size} of {if version == 2 { 6 } else { 4 }} test numbers")
  })
}
