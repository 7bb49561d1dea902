// Making, deciding and reading proposals.
import json
import server/scenarios { Reply, TestClient }

// Returns the new proposal's id.
pub fn submit(by: TestClient, base: Int, edits: Str, title: Str = "Tidy up") -> Text {
  try_submit(by, base, edits, title).text_at("id")
}

// `edits` is JSON objects, with commas between them.
pub fn try_submit(by: TestClient, base: Int, edits: Str, title: Str = "Tidy up") -> Reply {
  by.post("/api/proposals", "\{\"title\":{json.quote(title)},\"base\":{base},\"edits\":[{edits}]}")
}

pub fn try_preview(by: TestClient, base: Int, edits: Str) -> Reply {
  by.post("/api/previews", "\{\"base\":{base},\"edits\":[{edits}]}")
}

pub fn try_restore(by: TestClient, base: Int, revision: Int, title: Str = "Go back") -> Reply {
  body = json.object().put("title", title).put("base", base).put("restore", revision).finish()
  by.post("/api/proposals", body)
}

// The form that approves the proposal as it reads now.
pub fn seen_by(by: TestClient, id: Str) -> Text {
  shown = by.get("/api/proposals/{id}")
  "base={shown.int_at("base")}&test_numbers_version={shown.int_at("test_numbers_version")}"
}

pub fn approve_as_read(by: TestClient, id: Str) -> Reply {
  by.post("/proposals/{id}/approve", seen_by(by, id), :form)
}

// Proposes the edits, and approves them as the next revision.
pub fn publish(ada: TestClient, rex: TestClient, base: Int, edits: Str) {
  expect approve_as_read(rex, submit(ada, base, edits)).status() == 303
}

pub fn request_reevaluation(by: TestClient, id: Str) -> Reply {
  by.post("/proposals/{id}/reevaluate", "", :form)
}

pub fn status_of(by: TestClient, id: Str) -> Text {
  by.get("/api/proposals/{id}").text_at("status")
}

pub fn changed_numbers(by: TestClient, id: Str) -> List<Text> {
  shown = by.get("/api/proposals/{id}")
  List.filled_by(shown.int_at("changes.size"), i => shown.text_at("changes.{i}.number"))
}

// A line for each changed number, with its call before and after.
pub fn change_lines(shown: Reply) -> List<Text> {
  List.filled_by(shown.int_at("changes.size"), i => {
    calls = ["changes.{i}.before", "changes.{i}.after"].map(path => {
      if shown.json_at(path) == "null" { return "unrouted" }
      "{shown.json_at("{path}.destination")} {shown.text_at("{path}.digits")}"
    })

    "{shown.text_at("changes.{i}.number")}: {calls.join(" to ")}"
  })
}

// A line for each range: its pattern, `is_whole`, count, example, two rules and `tested`.
pub fn range_lines(shown: Reply) -> List<Text> {
  List.filled_by(shown.int_at("ranges.size"), i => {
    rules = ["ranges.{i}.before", "ranges.{i}.after"].map(path => {
      if shown.json_at(path) == "null" { "unrouted" } else { shown.text_at("{path}.rule") }
    })

    [
      shown.text_at("ranges.{i}.pattern"),
      shown.json_at("ranges.{i}.is_whole"),
      shown.text_at("ranges.{i}.count"),
      shown.text_at("ranges.{i}.example"),
      rules.join(" "),
      shown.json_at("ranges.{i}.tested"),
    ].join(" ")
  })
}
