// Restoring an earlier revision, from the proposal to the decision.
import server/scenarios { checkpoint, kill, start, TestClient, wait }
import ./support/desks {
  add_fax, national_first, open_with_plan, open_with_services, remove_services,
}
import ./support/edit_json { insertion, to_trunk }
import ./support/requests {
  approve_as_read, change_lines, changed_numbers, publish, range_lines, request_reevaluation,
  status_of, submit, try_restore,
}
import ./support/scenes { await_mail, expect_no_trace, with_server }

with scenarios

fn rules_at(by: TestClient, revision: Int) -> Text {
  by.get("/api/revisions/{revision}").json_at("rules")
}

fn current_revision(by: TestClient) -> Int { by.get("/api/plan").int_at("revision") }

// Revision 2 puts `national` ahead of `premium`, which lets premium calls through.
fn open_at_revision_2() -> (TestClient, TestClient) {
  (ada, rex) = open_with_plan()
  expect ada.post("/api/test-numbers", `{"numbers":[{"number":"919005550100"}]}`).status() == 204
  publish(ada, rex, 1, national_first)
  (ada, rex)
}

fn open_at_revision_3() -> (TestClient, TestClient) {
  (ada, rex) = open_at_revision_2()
  expect approve_as_read(rex, try_restore(ada, 2, 1).text_at("id")).status() == 303
  (ada, rex)
}

fn open_at_revision_4() -> (TestClient, TestClient) {
  (ada, rex) = open_at_revision_3()
  edits = `{"op":"remove","name":"services"},`
    + `{"op":"change","name":"national","strip":2,"prepend":"0","destination":{"trunk":"backup"}},`
    + insertion("local", "9NXXXXXX", `"strip":1,` + to_trunk("pstn"))
  publish(ada, rex, 3, edits)
  (ada, rex)
}

test "a restoring proposal is mailed, listed and approved like any other" {
  with_server(() => {
    (ada, rex) = open_at_revision_2()
    (first, second) = (rules_at(rex, 1), rules_at(rex, 2))
    wait(1m)
    since = checkpoint()
    created = try_restore(ada, 2, 1, "Block premium calls again")
    expect created.status() == 201
    id = created.text_at("id")
    expect await_mail(since, "rex").contains("/proposals/{id}") and current_revision(rex) == 2

    shown = rex.get("/api/proposals/{id}")
    expect shown.int_at("restore") == 1 and shown.json_at("rules") == first
    expect shown.json_at("edits") == `[{"op":"move","name":"premium","before":"national"}]`
    expect change_lines(shown)
      == [`919005550100: {"trunk":"pstn"} 19005550100 to {"extension":"100"} 919005550100`]

    (above_list, _) = rex.get("/proposals/{id}").body.cut_text("Test numbers that would change")
    expect above_list.contains("<p>Restores revision 1.</p>")

    surveyed = rex.get("/api/proposals/{id}/ranges")
    expect range_lines(surveyed) == ["91900NXXXXXX true 8000000 919002000000 national premium 1"]
    expect surveyed.json_at("unreachable") == "[]"

    expect approve_as_read(rex, id).status() == 303
    kill()
    start([])
    expect rules_at(rex, 3) == first and rules_at(rex, 1) == first and rules_at(rex, 2) == second
    expect rex.get("/api/proposals/{id}").int_at("restore") == 1
    expect rex.get("/proposals/{id}").contains("Restores revision 1.")
    ordinary = rex.get("/api/revisions/2").text_at("proposal")
    expect rex.get("/api/proposals/{ordinary}").json_at("restore") == "null"
    expect not rex.get("/proposals/{ordinary}").contains("Restores")
  })
}

test "a restore is refused, with the reason, unless it's alone and names an earlier, different plan" {
  with_server(() => {
    (ada, rex) = open_at_revision_3()
    expect_no_trace(() => {
      for (by, fields, status, reason) in [
        (ada, `,"restore":1`, 400, "nothing to undo"),
        (ada, `,"restore":3`, 400, "earlier than the base"),
        (ada, `,"restore":4`, 400, "earlier than the base"),
        (ada, `,"restore":-1`, 400, "restore"),
        (ada, `,"restore":"2"`, 400, "restore"),
        (ada, `,"restore":2,"edits":[{"op":"remove","name":"premium"}]`, 400, "not both"),
        (ada, `,"restore":2,"edits":[]`, 400, "edits"),
        (ada, "", 400, "unless restore is given"),
        (ada, `,"restore":null`, 400, "unless restore is given"),
        (rex, `,"restore":2`, 403, "your role"),
      ] {
        refused = by.post("/api/proposals", "\{\"title\":\"Go back\",\"base\":3{fields}}")
        expect refused.status() == status and refused.text_at("message").contains(reason)
        previewed = by.post("/api/previews", "\{\"base\":3{fields}}")
        expect previewed.status() == status and previewed.body == refused.body
      }

      // Revision 2 exists, but it's later than this base.
      expect try_restore(ada, 1, 2).text_at("field") == "restore"
      expect try_restore(ada, 4, 2).text_at("field") == "base"
    })
  })
}

test "a restore can be previewed" {
  with_server(() => {
    (ada, _) = open_at_revision_4()
    expect_no_trace(() => {
      shown = ada.post("/api/previews", `{"base":4,"restore":3}`)
      expect change_lines(shown) == [
        `411: unrouted to {"trunk":"pstn"} 411`,
        `914152345678: {"trunk":"backup"} 04152345678 to {"trunk":"pstn"} 14152345678`,
      ]
      expect range_lines(shown) == [
        "[2-8]11 true 7 211 unrouted services 1",
        "91NXXNXXXXXX false 6392000000 912002000000 national national 1",
        "9NXXXXXX true 8000000 92000000 local unrouted 0",
      ]
    })
  })
}

test "a restore's edits are ordinary ones, and leave alike rules alone" {
  with_server(() => {
    (ada, rex) = open_at_revision_4()
    id = try_restore(ada, 4, 3).text_at("id")
    shown = rex.get("/api/proposals/{id}")
    for i in 0..shown.int_at("edits.size") {
      name = if shown.text_at("edits.{i}.op") == "insert" { "rule.name" } else { "name" }
      expect shown.text_at("edits.{i}.{name}") is not "emergency" | "premium"
    }

    written = shown.json_at("edits")
    expect not written.contains("null")
    by_hand = submit(ada, 4, written[1..written.size - 1])
    copied = rex.get("/api/proposals/{by_hand}")
    expect copied.json_at("rules") == rules_at(rex, 3)
      and shown.json_at("rules") == rules_at(rex, 3)
    expect copied.json_at("restore") == "null"

    for rejected in [id, by_hand] {
      expect rex.post("/proposals/{rejected}/reject", "", :form).status() == 303
    }

    expect current_revision(rex) == 4
  })
}

test "the empty plan of revision 0 can be restored" {
  with_server(() => {
    (ada, rex) = open_at_revision_4()
    id = try_restore(ada, 4, 0).text_at("id")
    shown = rex.get("/api/proposals/{id}")
    expect shown.json_at("rules") == "[]" and shown.int_at("restore") == 0
    expect rex.get("/proposals/{id}").contains("Restores revision 0.")
    expect changed_numbers(rex, id) == ["911", "914152345678", "919005550100"]
    expect change_lines(shown).all(line => line.ends_with(" to unrouted"))
    expect approve_as_read(rex, id).status() == 303 and rules_at(rex, 5) == "[]"
  })
}

test "re-evaluating is refused if the edits would no longer restore the revision" {
  with_server(() => {
    (ada, rex) = open_at_revision_2()
    id = try_restore(ada, 2, 1).text_at("id")
    (meanwhile, reason) = each(
      (add_fax, "Propose restoring it again, on revision 3."),
      (`{"op":"move","name":"premium","before":"national"}`, "nothing to undo"),
      (`{"op":"remove","name":"premium"}`, "Edit 1 doesn't apply to revision 3"),
    )

    publish(ada, rex, 2, meanwhile)
    expect_no_trace(() => {
      refused = request_reevaluation(ada, id)
      expect refused.status() == 409 and refused.contains(reason)
      expect approve_as_read(rex, id).status() == 409 and status_of(rex, id) == "out_of_date"
    })
  })
}

test "a restore is re-evaluated if its edits still restore the revision" {
  with_server(() => {
    (ada, rex) = open_at_revision_2()
    publish(ada, rex, 2, `{"op":"move","name":"premium","before":"emergency"}`)

    // This starts out of date.
    id = try_restore(ada, 2, 1).text_at("id")
    expect approve_as_read(rex, id).status() == 409
    expect request_reevaluation(ada, id).status() == 303
    expect approve_as_read(rex, id).status() == 303 and rules_at(rex, 4) == rules_at(rex, 1)
  })
}

test "an `edits` or a `restore` that's null counts as left out, and a preview takes no title" {
  with_server(() => {
    (ada, rex) = open_with_services()
    for (edits, restore) in [("null", "1"), ("[{remove_services}]", "null")] {
      fields = "\"base\":2,\"edits\":{edits},\"restore\":{restore}"
      titled = "\{\"title\":\"Tidy up\",{fields}}"
      created = ada.post("/api/proposals", titled)
      expect created.status() == 201
      id = created.text_at("id")
      shown = rex.get("/api/proposals/{id}")
      expect shown.json_at("edits") == "[{remove_services}]" and shown.json_at("restore") == restore
      expect changed_numbers(rex, id) == ["411"]

      previewed = ada.post("/api/previews", "\{{fields}}")
      expect previewed.status() == 200 and previewed.json_at("changes") == shown.json_at("changes")
      expect ada.post("/api/previews", titled).status() == 400
    }
  })
}

test "re-evaluating a restore reports a decision first, and then an edit that doesn't apply" {
  with_server(() => {
    (ada, rex) = open_with_services()
    id = try_restore(ada, 2, 1).text_at("id")

    // Revision 3 also has revision 1's rules already, which would be refused in other words.
    publish(ada, rex, 2, remove_services)
    misfit = request_reevaluation(ada, id)
    expect misfit.status() == 409
    expect misfit.contains("Edit 1 doesn't apply to revision 3: there's no rule of that name.")

    expect rex.post("/proposals/{id}/reject", "", :form).status() == 303
    decided = request_reevaluation(ada, id)
    expect decided.status() == 409 and decided.contains("This proposal has already been decided.")
  })
}
