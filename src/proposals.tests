import server/scenarios
import ./scenes { changed_numbers, first_edits, join, open_desk, submit, try_submit, with_server }

with scenarios

test "a proposal lists the test numbers that it would change, as they're stored now" {
  with_server(() => {
    (ada, rex) = open_desk()
    id = submit(ada, 0, first_edits)
    expect changed_numbers(rex, id) == ["011442079460000", "200", "911"]

    shown = rex.get("/api/proposals/{id}")
    expect shown.json_at("changes.2.before") == "null"
    expect shown.json_at("changes.2.after")
      == `{"rule":"emergency","destination":{"trunk":"psap"},"digits":"911"}`

    expect ada.post("/api/test-numbers", `{"numbers":[{"number":"300"},{"number":"7"}]}`).status()
      == 204
    expect rex.delete("/api/test-numbers/200").status() == 204
    expect changed_numbers(rex, id) == ["011442079460000", "300", "911"]
  })
}

test "a proposal is refused unless its edits apply to its base" {
  with_server(() => {
    ada = join("ada", "administrator")
    refused = try_submit(ada, 0, first_edits + `,{"op":"remove","name":"fax"}`)
    expect refused.status() == 400
    expect refused.text_at("message") == "edits[3]: there's no rule of that name"

    expect try_submit(ada, 1, first_edits).text_at("field") == "base"
    expect try_submit(ada, 0, "").text_at("field") == "edits"
    expect try_submit(ada, 0, first_edits.replace("NXX", "N[X")).text_at("field")
      == "edits[1].rule.pattern"

    // Ignoring a misspelled `before` would put the rule last.
    expect try_submit(ada, 0, first_edits + `,{"op":"move","name":"office","befor":"emergency"}`)
        .status()
      == 400
    expect ada.get("/api/proposals/nothing").status() == 404
  })
}

test "only an administrator proposes" {
  with_server(() => {
    for client in [join("rex", "reviewer"), scenes.log_in("owner")] {
      expect try_submit(client, 0, first_edits).status() == 403
    }
  })
}

expect Title.of(each("", " ", "two\nlines", "a".repeat(201))) is none
