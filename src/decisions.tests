import tasks
import server/scenarios { anonymous, kill, start }
import ./support/desks { first_edits, open_desk, open_with_services, remove_services }
import ./support/edit_json { insertion, to_extension }
import ./support/requests {
  approve_as_read, change_lines, changed_numbers, publish, range_lines, request_reevaluation,
  seen_by, status_of, submit, try_submit,
}
import ./support/scenes { with_server }
import ./support/users { change_standing, join, log_in }

with scenarios

const office_first = `{"op":"move","name":"office","before":"emergency"}`
const drop_uk = `{"op":"remove","name":"uk"}`

test "an approved proposal becomes the next revision, and keeps the list of its own base" {
  with_server(() => {
    (ada, rex) = open_desk()
    first = submit(ada, 0, first_edits)
    expect approve_as_read(rex, first).status() == 303 and status_of(ada, first) == "approved"

    second = submit(ada, 1, office_first)
    expect changed_numbers(rex, second) == ["911"]
    expect approve_as_read(rex, second).status() == 303

    // Revision 1 still has the emergency rule first, and revision 2 doesn't.
    expect changed_numbers(rex, second) == ["911"]
    expect changed_numbers(rex, submit(ada, 1, `{"op":"remove","name":"emergency"}`)) == ["911"]
    expect changed_numbers(rex, submit(ada, 2, `{"op":"remove","name":"emergency"}`)).is_empty()
  })
}

test "a decision is final, and a rejection makes no revision" {
  with_server(() => {
    (ada, rex) = open_desk()
    id = submit(ada, 0, first_edits)
    expect rex.post("/proposals/{id}/reject", "comment=No", :form).status() == 303
    expect approve_as_read(rex, id).status() == 409 and status_of(ada, id) == "rejected"
    expect try_submit(ada, 1, first_edits).text_at("field") == "base"

    again = submit(ada, 0, first_edits)
    expect approve_as_read(rex, again).status() == 303
    expect approve_as_read(rex, again).status() == 409
    expect rex.post("/proposals/{again}/reject", "comment=No", :form).status() == 409
  })
}

test "only a reviewer decides, and an author who becomes one can't approve their own proposal" {
  with_server(() => {
    (ada, _) = open_desk()
    id = submit(ada, 0, first_edits)
    for client in [ada, join("bo", "administrator"), log_in("owner")] {
      expect approve_as_read(client, id).status() == 403
      expect client.post("/proposals/{id}/reject", "comment=No", :form).status() == 403
    }

    expect change_standing("ada", "reviewer").status() == 204
    expect approve_as_read(ada, id).status() == 409 and status_of(ada, id) == "awaiting_review"
  })
}

test "an approval is refused if the test numbers have changed since its list was read" {
  with_server(() => {
    (ada, rex) = open_desk()
    id = submit(ada, 0, first_edits)
    seen = seen_by(rex, id)
    expect ada.post("/api/test-numbers", `{"numbers":[{"number":"999"}]}`).status() == 204
    expect rex.post("/proposals/{id}/approve", seen, :form).status() == 409
    expect approve_as_read(rex, id).status() == 303
  })
}

test "an approval is refused if a test number was removed since, even if it's put back" {
  with_server(() => {
    (ada, rex) = open_desk()
    id = submit(ada, 0, first_edits)
    seen = seen_by(rex, id)

    // The list has 911, and doesn't have 5.
    (number, label) = each(("911", "Emergency"), ("5", "Nowhere"))
    expect rex.delete("/api/test-numbers/{number}").status() == 204
    refused = rex.post("/proposals/{id}/approve", seen, :form)
    expect refused.status() == 409 and refused.contains("Reload")

    again = "\{\"numbers\":[\{\"number\":\"{number}\",\"label\":\"{label}\"}]}"
    expect rex.post("/api/test-numbers", again).status() == 204
    kill()
    start([])
    expect rex.post("/proposals/{id}/approve", seen, :form).status() == 409
    expect rex.get("/api/plan").int_at("revision") == 0
    expect approve_as_read(rex, id).status() == 303
  })
}

test "a page isn't put out of date by what leaves its list alone" {
  with_server(() => {
    (ada, rex) = open_desk()
    id = submit(ada, 0, first_edits)
    seen = seen_by(rex, id)

    expect ada.post("/api/test-numbers", `{"numbers":[]}`).status() == 204
    expect ada.post("/api/test-numbers", `{"numbers":[{"number":"7"},{"number":"911"}]}`).status()
      == 409
    expect rex.delete("/api/test-numbers/7").status() == 404
    expect request_reevaluation(ada, id).status() == 303
    expect rex.post("/proposals/{submit(ada, 0, first_edits)}/reject", "", :form).status() == 303
    expect rex.post("/proposals/{id}/approve", seen, :form).status() == 303
  })
}

test "when two proposals on one base are approved at once, one wins and the other is out of date" {
  with_server(() => {
    (ada, rex) = open_desk()
    reviewers = [rex, join("sue", "reviewer")]
    _ = approve_as_read(rex, submit(ada, 0, first_edits))
    ids = [submit(ada, 1, office_first), submit(ada, 1, drop_uk)]
    statuses = simulate(
      only: [],
      () => tasks.map_index(2, i => approve_as_read(reviewers[i], ids[i]).status()),
    )
    expect statuses.sorted() == [303, 409]
    for i, id in ids {
      expect status_of(ada, id) == if statuses[i] == 303 { "approved" } else { "out_of_date" }
    }
  })
}

test "when three reviewers decide one proposal at once, one decision stands, in its maker's name" {
  with_server(() => {
    (ada, rex) = open_desk()
    (names, verbs) = (["rex", "sue", "tom"], ["approve", "approve", "reject"])
    reviewers = [rex, join("sue", "reviewer"), join("tom", "reviewer")]
    id = submit(ada, 0, first_edits)
    forms = [seen_by(rex, id), seen_by(rex, id), ""]
    statuses = simulate(only: [], () => {
      tasks.map_index(
        3,
        i => reviewers[i].post("/proposals/{id}/{verbs[i]}", forms[i], :form).status(),
      )
    })

    expect statuses.sorted() == [303, 409, 409]
    winner = statuses.find(303) else panic("one succeeded")
    (outcome, revision) = if verbs[winner] == "approve" {
      ("Approved as revision 1", 1)
    } else {
      ("Rejected", 0)
    }

    expect ada.get("/proposals/{id}").body
      .contains("{outcome}</strong> by {names[winner]}@example.com")
    expect ada.get("/api/plan").int_at("revision") == revision
  })
}

test "whatever fails, an approval makes one revision or none, and one that was confirmed is kept" {
  set_time_limit(5m)
  with_server(() => {
    (ada, rex) = open_desk()
    id = submit(ada, 0, first_edits)
    seen = seen_by(rex, id)
    first = simulate(() => rex.post("/proposals/{id}/approve", seen, :form))

    is_saved = status_of(ada, id) == "approved"
    if first.end is :status(303) { expect is_saved }
    expect ada.get("/api/plan").int_at("revision") == if is_saved { 1 } else { 0 }
    expect rex.post("/proposals/{id}/approve", seen, :form).status()
      == if is_saved { 409 } else { 303 }
    expect ada.get("/api/plan").int_at("revision") == 1
  })
}

test "another site's form can't approve" {
  with_server(() => {
    (ada, rex) = open_desk()
    id = submit(ada, 0, first_edits)
    var browser = anonymous().with_cookies()
    expect browser.post("/login", "email=rex@example.com&password=rex+password").status() == 200
    expect browser.post_cross_site("/proposals/{id}/approve", seen_by(rex, id)).status() == 403
    expect status_of(rex, id) == "awaiting_review"
  })
}

test "an out-of-date proposal is approved only after it's re-evaluated, and its new list is read" {
  with_server(() => {
    (ada, rex) = open_desk()
    _ = approve_as_read(rex, submit(ada, 0, first_edits))

    // This is harmless while the emergency rule comes first.
    id = submit(ada, 1, `{"op":"change","name":"office","destination":{"extension":"101"}}`)
    expect changed_numbers(rex, id) == ["200"]
    old_form = seen_by(rex, id)

    _ = approve_as_read(
      rex,
      submit(ada, 1, office_first + `,{"op":"change","name":"office","prepend":"8"}`),
    )
    expect status_of(rex, id) == "out_of_date" and changed_numbers(rex, id) == ["200"]
    expect approve_as_read(rex, id).status() == 409
    expect rex.post("/proposals/{id}/approve", old_form.replace("base=1", "base=2"), :form).status()
      == 409

    expect request_reevaluation(log_in("owner"), id).status() == 403
    expect request_reevaluation(ada, id).status() == 303
    expect status_of(rex, id) == "awaiting_review" and changed_numbers(rex, id) == ["200", "911"]
    expect rex.post("/proposals/{id}/approve", old_form, :form).status() == 409
    expect approve_as_read(rex, id).status() == 303
    expect request_reevaluation(ada, id).status() == 409

    // Revision 3 has the work of both proposals.
    expect rex.get("/api/revisions/3/numbers/911").json_at("route")
      == `{"rule":"office","destination":{"extension":"101"},"digits":"8911"}`
  })
}

test "a proposal whose edits no longer apply stays out of date, and can be rejected" {
  with_server(() => {
    (ada, rex) = open_desk()
    _ = approve_as_read(rex, submit(ada, 0, first_edits))
    id = submit(ada, 1, office_first + `,{"op":"move","name":"uk"}`)
    _ = approve_as_read(rex, submit(ada, 1, drop_uk))

    refused = request_reevaluation(rex, id)
    expect refused.status() == 409 and refused.contains("Edit 2 doesn't apply to revision 2")
    expect status_of(rex, id) == "out_of_date"
    expect rex.post("/proposals/{id}/reject", "", :form).status() == 303
  })
}

test "a re-evaluated change overrides the fields that it gives, and keeps other people's changes" {
  with_server(() => {
    (ada, rex) = open_with_services()
    id = submit(ada, 2, `{"op":"change","name":"services","destination":{"trunk":"backup"}}`)
    rival = `{"op":"change","name":"services","prepend":"1","destination":{"trunk":"carrier"}}`
    publish(ada, rex, 2, rival)

    expect request_reevaluation(rex, id).status() == 303
    expect change_lines(rex.get("/api/proposals/{id}"))
      == [`411: {"trunk":"carrier"} 1411 to {"trunk":"backup"} 1411`]
  })
}

test "a re-evaluated edit follows its rule's name, even to a new rule" {
  with_server(() => {
    (ada, rex) = open_with_services()
    id = submit(ada, 2, remove_services)
    new_services = insertion("services", "5XX", to_extension("200"))
    publish(ada, rex, 2, "{remove_services},{new_services}")

    expect request_reevaluation(ada, id).status() == 303 and changed_numbers(rex, id).is_empty()
    shown = rex.get("/api/proposals/{id}/ranges")
    expect range_lines(shown) == ["5XX true 100 500 services unrouted 0"]
    expect shown.text_at("ranges.0.before.destination.extension") == "200"
  })
}

test "a proposal that doesn't exist gets 404, unless the caller's role is refused first" {
  with_server(() => {
    (ada, rex) = open_with_services()
    for (verb, form) in [("approve", "base=2&test_numbers_version=1"), ("reject", "")] {
      expect ada.post("/proposals/nothing/{verb}", form, :form).status() == 403
      expect rex.post("/proposals/nothing/{verb}", form, :form).status() == 404
    }

    expect request_reevaluation(log_in("owner"), "nothing").status() == 403
    expect request_reevaluation(ada, "nothing").status() == 404
    for file in ["", "/changes.csv", "/ranges.csv"] {
      expect rex.get("/proposals/nothing{file}").status() == 404
    }
  })
}
