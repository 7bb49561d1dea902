import server/scenarios { TestClient, anonymous }
import ./support/desks { first_edits, open_desk, open_with_plan, open_with_services }
import ./support/edit_json { insertion, to_extension, to_trunk }
import ./support/requests {
  approve_as_read, changed_numbers, range_lines, submit, try_preview, try_submit,
}
import ./support/scenes { expect_no_trace, with_server }
import ./support/users { join, log_in }

with scenarios

test "a proposal lists the test numbers that it would change, as they're stored now" {
  with_server(() => {
    (ada, rex) = open_desk()
    id = submit(ada, 0, first_edits)
    expect changed_numbers(rex, id) == ["011442079460000", "200", "911"]

    shown = rex.get("/api/proposals/{id}")
    expect shown.json_at("changes.2.before") == "null"
    expect shown.json_at("changes.2.after")
      == `{"rule":"emergency","destination":{"trunk":"psap"},"digits":"911"}`

    expect ada.post("/api/test-numbers", `{"numbers":[{"number":"300"},{"number":"7"}]}`).status()
      == 204
    expect rex.delete("/api/test-numbers/200").status() == 204
    expect changed_numbers(rex, id) == ["011442079460000", "300", "911"]
  })
}

test "a proposal is refused unless its edits apply to its base" {
  with_server(() => {
    ada = join("ada", "administrator")
    refused = try_submit(ada, 0, first_edits + `,{"op":"remove","name":"fax"}`)
    expect refused.status() == 400
    expect refused.text_at("message") == "edits[3]: there's no rule of that name"

    expect try_submit(ada, 1, first_edits).text_at("field") == "base"
    expect try_submit(ada, 0, "").text_at("field") == "edits"
    expect try_submit(ada, 0, first_edits.replace("NXX", "N[X")).text_at("field")
      == "edits[1].rule.pattern"

    // Ignoring a misspelled `before` would put the rule last.
    expect try_submit(ada, 0, first_edits + `,{"op":"move","name":"office","befor":"emergency"}`)
        .status()
      == 400
    expect ada.get("/api/proposals/nothing").status() == 404
  })
}

test "only an administrator proposes" {
  with_server(() => {
    for client in [join("rex", "reviewer"), log_in("owner")] {
      expect try_submit(client, 0, first_edits).status() == 403
    }
  })
}

const hide_emergency = `{"op":"change","name":"emergency","pattern":"9911"}`

test "a preview has what the proposal would have, and stores nothing and mails nobody" {
  with_server(() => {
    (ada, _) = open_with_plan()
    front_page = ada.get("/").body
    shown = expect_no_trace(
      () => try_preview(ada.with_header("idempotency-key", "once"), 1, hide_emergency)
    )
    expect ada.get("/").body == front_page

    expect shown.status() == 200 and shown.json_at("unreachable") == "[]"
    expect shown.int_at("changes.size") == 1 and shown.text_at("changes.0.number") == "911"
    expect range_lines(shown)
      == ["911 true 1 911 emergency services 1", "9911 true 1 9911 unrouted emergency 0"]

    id = submit(ada, 1, hide_emergency)
    expect shown.json_at("changes") == ada.get("/api/proposals/{id}").json_at("changes")
    expect shown.json_at("ranges") == ada.get("/api/proposals/{id}/ranges").json_at("ranges")
  })
}

test "a preview is refused just as its proposal would be" {
  with_server(() => {
    (ada, rex) = open_with_plan()
    remove_nothing = `{"op":"remove","name":"nothing"}`
    for (by, base, wanted, status) in [
      (rex, 1, hide_emergency, 403),
      (rex, 1, remove_nothing, 403),
      (log_in("owner"), 1, hide_emergency, 403),
      (anonymous(), 1, hide_emergency, 401),
      (ada, 1, remove_nothing, 400),
      (ada, 0, hide_emergency, 400),
      (ada, 2, hide_emergency, 400),
      (ada, -1, hide_emergency, 400),
      (ada, 1, "", 400),
      (ada, 1, `{"op":"change","name":"emergency","pattern":"9["}`, 400),
      (ada, 1, `{"op":"change","name":"emergency","strip":4}`, 400),
    ] {
      refused = try_preview(by, base, wanted)
      expect refused.status() == status and refused.body == try_submit(by, base, wanted).body
    }
  })
}

fn expect_refused_for_brackets(by: TestClient, base: Int, edits: Str) {
  for refused in [try_submit(by, base, edits), try_preview(by, base, edits)] {
    expect refused.status() == 400
    expect refused.text_at("message").contains("brackets stand for one digit")
  }
}

test "brackets that cover a digit twice are refused, and nothing is stored or mailed" {
  with_server(() => {
    (ada, rex) = open_desk()
    patterns = ["4[10-19]", "[10-12]1", "4[20-35]", "9[00-99]", "2[100-199]", "[11]", "[1-53-7]"]
    expect_no_trace(() => {
      for text in patterns {
        expect_refused_for_brackets(ada, 0, insertion("sales", text, to_trunk("pstn")))
      }
    })

    expect approve_as_read(rex, submit(ada, 0, insertion("sales", "41X", to_trunk("pstn"))))
        .status()
      == 303
    expect_refused_for_brackets(ada, 1, `{"op":"change","name":"sales","pattern":"4[10-19]"}`)
  })
}

test "brackets that cover each digit once stand for one digit" {
  with_server(() => {
    ada = join("ada", "administrator")
    for (text, count) in [
      ("41X", 10),
      ("[13-57]", 5),
      ("[1-35-7]", 6),
      ("[90-15]", 4),
      ("[2-46]", 4),
      ("[12][12]", 4),
      ("[1-1]", 1),
    ] {
      shown = try_preview(ada, 0, insertion("sales", text, to_trunk("pstn")))
      expect shown.int_at("ranges.size") == 1 and shown.text_at("ranges.0.count") == "{count}"
    }
  })
}

test "of several faults, the base is reported first, then `restore`, the brackets and the edits" {
  with_server(() => {
    (ada, _) = open_with_services()
    remove_fax = `{"op":"remove","name":"fax"}`
    add_sales = insertion("sales", "4[10-19]", to_extension("100"))
    three = "{remove_fax},{add_sales}," + `{"op":"change","name":"sales","pattern":"41X"}`

    expect refusal_of(ada, "\"base\":9,\"restore\":1,\"edits\":[{three}]").text_at("message")
      == "base: isn't a revision"
    expect refusal_of(ada, "\"base\":2,\"restore\":1,\"edits\":[{three}]").text_at("message")
      == "give either edits or restore, and not both"

    brackets = refusal_of(ada, "\"base\":2,\"edits\":[{three}]")
    expect brackets.text_at("error") == "bad_edit"
    expect brackets.text_at("message").starts_with("edits[1]: brackets stand for one digit")

    misfit = refusal_of(ada, "\"base\":2,\"edits\":[{remove_fax}]")
    expect misfit.text_at("error") == "bad_edit"
    expect misfit.text_at("message") == "edits[0]: there's no rule of that name"
  })
}

// Expects the same 400 for a proposal and a preview that have these JSON fields, and returns it.
fn refusal_of(by: TestClient, fields: Str) -> scenarios.Reply {
  refused = by.post("/api/proposals", "\{\"title\":\"Tidy up\",{fields}}")
  previewed = by.post("/api/previews", "\{{fields}}")
  expect refused.status() == 400 and previewed.status() == 400 and previewed.body == refused.body
  refused
}

test "a rule's name can have 64 letters, and its case matters" {
  with_server(() => {
    (ada, _) = open_with_services()
    for (name, status) in [
      ("a".repeat(64), 201),
      ("a".repeat(65), 400),
      ("Services", 201),
      ("services", 400),
    ] {
      expect try_submit(ada, 2, insertion(name, "5", to_trunk("pstn"))).status() == status
    }
  })
}

expect Title.of(each("", " ", "two\nlines", "a".repeat(201))) is none
