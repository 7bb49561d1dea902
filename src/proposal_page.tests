import server/scenarios { anonymous }
import ./support/desks { add_fax, first_edits, open_desk }
import ./support/requests { approve_as_read, request_reevaluation, submit }
import ./support/scenes { with_server }
import ./support/users { join }

with scenarios

test "the page shows each changed number before and after, and no other" {
  with_server(() => {
    (ada, rex) = open_desk()
    path = "/proposals/{submit(ada, 0, first_edits)}"
    page = rex.get(path).body
    expect page.contains("Proposed by ada@example.com") and page.contains("3 of 4 test numbers")
    expect page.contains("London branch") and not page.contains("Nowhere")
    expect page.contains("unrouted</strong></td><td>trunk world as <code>00442079460000</code>")
    expect anonymous().get(path).status() == 401
  })
}

test "the page describes each kind of edit" {
  with_server(() => {
    ada = join("ada", "administrator")
    more = `,{"op":"move","name":"office","before":"emergency"},{"op":"remove","name":"uk"},`
      + `{"op":"change","name":"office","pattern":"2XX","strip":1,"prepend":"","destination":{"trunk":"pbx"}}`
    page = ada.get("/proposals/{submit(ada, 0, first_edits + more)}").body
    expect page.contains("Insert uk last.") and page.contains("Remove uk.")
    expect page.contains("Move office to go before emergency.")
    expect page.contains("Change office: match 2XX, strip 1, prepend nothing, send to trunk pbx.")
    expect page.contains("No test numbers are stored")
  })
}

test "titles and labels can't add markup to the page" {
  with_server(() => {
    ada = join("ada", "administrator")
    _ = ada.post("/api/test-numbers", `{"numbers":[{"number":"911","label":"<u>label"}]}`)
    page = ada.get("/proposals/{submit(ada, 0, first_edits, "<u>title")}").body
    expect page.contains("&lt;u&gt;label")
      and page.contains("&lt;u&gt;title")
      and not page.contains("<u>")
  })
}

// What a browser would send for the decision form's hidden fields.
fn hidden_fields(page: Str) -> Text {
  ["base", "test_numbers_version"]
    .map(name => {
      (_, rest) = page.cut_text("name=\"{name}\" value=\"")
      "{name}={(rest else panic("the field is missing")).cut('"').0}"
    })
    .join("&")
}

test "a reviewer re-evaluates and approves by the page's forms" {
  with_server(() => {
    (ada, rex) = open_desk()
    path = "/proposals/{submit(ada, 0, first_edits)}"
    expect not ada.get(path).contains("Approve")
    _ = approve_as_read(rex, submit(ada, 0, add_fax))

    var browser = anonymous().with_cookies()
    stale = browser.post("/login?next={path}", "email=rex@example.com&password=rex+password").body
    expect stale.contains("{path}/reevaluate") and stale.contains("disabled")

    fresh = browser.post("{path}/reevaluate", "").body
    expect fresh.contains("judged against revision 1") and not fresh.contains("disabled")

    done = browser.post("{path}/approve", "{hidden_fields(fresh)}&comment=%3Cu%3EFine").body
    expect done.contains("Approved as revision 2</strong> by rex@example.com")
    expect done.contains("&lt;u&gt;Fine") and not done.contains("Your decision")
  })
}

test "an out-of-date page's form can't approve, even once someone else has re-evaluated" {
  with_server(() => {
    (ada, rex) = open_desk()
    id = submit(ada, 0, first_edits)
    _ = approve_as_read(rex, submit(ada, 0, add_fax))
    stale = hidden_fields(rex.get("/proposals/{id}").body)

    expect request_reevaluation(ada, id).status() == 303
    expect rex.post("/proposals/{id}/approve", stale, :form).status() == 409

    before_removal = hidden_fields(rex.get("/proposals/{id}").body)
    expect rex.delete("/api/test-numbers/911").status() == 204
    expect rex.post("/proposals/{id}/approve", before_removal, :form).status() == 409

    fresh = hidden_fields(rex.get("/proposals/{id}").body)
    expect rex.post("/proposals/{id}/approve", fresh, :form).status() == 303
  })
}

test "a comment that fills its box is accepted, though a browser sends each line break as CR LF" {
  with_server(() => {
    (ada, rex) = open_desk()
    id = submit(ada, 0, first_edits)
    comment = "{"x".repeat(39)}%0D%0A".repeat(50)
    expect rex.post("/proposals/{id}/reject", "comment={comment}", :form).status() == 303
  })
}

table Key    | typed: Str | sent: Str {
  letter     | "a"        | "a"
  space      | " "        | "+"
  accented   | "ë"        | "%C3%AB"
  telephone  | "📞"       | "%F0%9F%93%9E"
  line_break | "\n"       | "%0D%0A"
}

type Keys = List<Key> where 1 <= it.size <= 8

test "a decision takes just the comments that fit the page's box, and shows them as typed" (
  keys: Keys,
  approves: Bool,
) {
  set_time_limit(5m)
  with_server(() => {
    (ada, rex) = open_desk()
    path = "/proposals/{submit(ada, 0, first_edits)}"
    page = rex.get(path).body
    room = page.cut_text("maxlength=\"").1?.cut('"').0.to_int() else panic("the box has no limit")
    full = List.filled_by(room, i => keys[i % keys.size])
    action = "{path}/{if approves { "approve" } else { "reject" }}"
    form = "{hidden_fields(page)}&comment={full.map(key => key.sent).join("")}"

    expect rex.post(action, form + keys[0].sent, :form).status() == 400
    expect rex.post(action, form, :form).status() == 303
    expect rex.get(path).body
      .contains("<blockquote>{full.map(key => key.typed).join("")}</blockquote>")
  })
}
