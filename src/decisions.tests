import tasks
import server/scenarios { anonymous }
import ./scenes {
  approve_as_read, change_standing, changed_numbers, first_edits, join, log_in, open_desk, seen_by,
  status_of, submit, try_submit, with_server,
}

with scenarios

const office_first = `{"op":"move","name":"office","before":"emergency"}`
const drop_uk = `{"op":"remove","name":"uk"}`

test "an approved proposal becomes the next revision, and keeps the list of its own base" {
  with_server(() => {
    (ada, rex) = open_desk()
    first = submit(ada, 0, first_edits)
    expect approve_as_read(rex, first).status() == 303 and status_of(ada, first) == "approved"

    second = submit(ada, 1, office_first)
    expect changed_numbers(rex, second) == ["911"]
    expect approve_as_read(rex, second).status() == 303

    // Revision 1 still has the emergency rule first, and revision 2 doesn't.
    expect changed_numbers(rex, second) == ["911"]
    expect changed_numbers(rex, submit(ada, 1, `{"op":"remove","name":"emergency"}`)) == ["911"]
    expect changed_numbers(rex, submit(ada, 2, `{"op":"remove","name":"emergency"}`)).is_empty()
  })
}

test "a decision is final, and a rejection makes no revision" {
  with_server(() => {
    (ada, rex) = open_desk()
    id = submit(ada, 0, first_edits)
    expect rex.post("/proposals/{id}/reject", "comment=No", :form).status() == 303
    expect approve_as_read(rex, id).status() == 409 and status_of(ada, id) == "rejected"
    expect try_submit(ada, 1, first_edits).text_at("field") == "base"

    again = submit(ada, 0, first_edits)
    expect approve_as_read(rex, again).status() == 303
    expect approve_as_read(rex, again).status() == 409
    expect rex.post("/proposals/{again}/reject", "comment=No", :form).status() == 409
  })
}

test "only a reviewer decides, and an author who becomes one can't approve their own proposal" {
  with_server(() => {
    (ada, _) = open_desk()
    id = submit(ada, 0, first_edits)
    for client in [ada, join("bo", "administrator"), log_in("owner")] {
      expect approve_as_read(client, id).status() == 403
      expect client.post("/proposals/{id}/reject", "comment=No", :form).status() == 403
    }

    expect change_standing("ada", "reviewer").status() == 204
    expect approve_as_read(ada, id).status() == 409 and status_of(ada, id) == "awaiting_review"
  })
}

test "an approval is refused if the test numbers have changed since its list was read" {
  with_server(() => {
    (ada, rex) = open_desk()
    id = submit(ada, 0, first_edits)
    seen = seen_by(rex, id)
    expect ada.post("/api/test-numbers", `{"numbers":[{"number":"999"}]}`).status() == 204
    expect rex.post("/proposals/{id}/approve", seen, :form).status() == 409
    expect approve_as_read(rex, id).status() == 303
  })
}

test "when two proposals on one base are approved at once, one wins and the other is out of date" {
  with_server(() => {
    (ada, rex) = open_desk()
    reviewers = [rex, join("sue", "reviewer")]
    _ = approve_as_read(rex, submit(ada, 0, first_edits))
    ids = [submit(ada, 1, office_first), submit(ada, 1, drop_uk)]
    statuses = simulate(
      only: [],
      () => tasks.map_index(2, i => approve_as_read(reviewers[i], ids[i]).status()),
    )
    expect statuses.sorted() == [303, 409]
    for i, id in ids {
      expect status_of(ada, id) == if statuses[i] == 303 { "approved" } else { "out_of_date" }
    }
  })
}

test "another site's form can't approve" {
  with_server(() => {
    (ada, rex) = open_desk()
    id = submit(ada, 0, first_edits)
    var browser = anonymous().with_cookies()
    expect browser.post("/login", "email=rex@example.com&password=rex+password").status() == 200
    expect browser.post_cross_site("/proposals/{id}/approve", seen_by(rex, id)).status() == 403
    expect status_of(rex, id) == "awaiting_review"
  })
}
