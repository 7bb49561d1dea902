import server/scenarios { anonymous, becomes_true, checkpoint, kill, Reply, start, TestClient }
import ./support/desks {
  cover_services, national_first, open_with_plan, propose_plan, rewrite_services,
}
import ./support/edit_json { insertion, to_extension, to_trunk }
import ./support/requests {
  approve_as_read, changed_numbers, range_lines, request_reevaluation, submit, try_preview,
}
import ./support/scenes { with_server }
import ./support/users { log_in }

with scenarios

fn ranges_of(by: TestClient, id: Str) -> Reply { by.get("/api/proposals/{id}/ranges") }

test "a first plan has a range for each rule, which stay the same once it's approved" {
  with_server(() => {
    (_, rex, id) = propose_plan()
    shown = ranges_of(rex, id)
    expect shown.int_at("base") == 0 and shown.json_at("unreachable") == "[]"
    expect range_lines(shown) == [
      "[2-8]11 true 7 211 unrouted services 1",
      "911 true 1 911 unrouted emergency 1",
      "91NXXNXXXXXX false 6392000000 912002000000 unrouted national 1",
      "91900NXXXXXX true 8000000 919002000000 unrouted premium 0",
    ]

    expect approve_as_read(rex, id).status() == 303
    expect ranges_of(rex, id).body == shown.body
    expect ranges_of(log_in("owner"), id).body == shown.body
    expect ranges_of(anonymous(), id).status() == 401
    expect ranges_of(rex, "nothing").status() == 404
  })
}

test "a change that no test number covers has a range, whose `tested` follows the list" {
  with_server(() => {
    (ada, rex) = open_with_plan()
    id = submit(ada, 1, national_first)
    expect changed_numbers(rex, id).is_empty()
    expect ranges_of(rex, id).body.trim()
      == `{"base":1,"ranges":[{"pattern":"91900NXXXXXX","is_whole":true,"count":"8000000",`
        + `"example":"919002000000","tested":0,`
        + `"before":{"rule":"premium","destination":{"extension":"100"},"digits":"919002000000"},`
        + `"after":{"rule":"national","destination":{"trunk":"pstn"},"digits":"19002000000"}}],`
        + `"unreachable":[{"name":"premium","is_new":true}]}`

    expect rex.post("/api/test-numbers", `{"numbers":[{"number":"919005550100"}]}`).status() == 204
    expect ranges_of(rex, id).int_at("ranges.0.tested") == 1
    expect rex.post("/proposals/{id}/reject", "", :form).status() == 303
    expect rex.delete("/api/test-numbers/919005550100").status() == 204
    expect ranges_of(rex, id).int_at("ranges.0.tested") == 1
    kill()
    start([])
    expect ranges_of(rex, id).int_at("ranges.0.tested") == 1
  })
}

test "ranges and unreachable rules are judged against the proposal's own base" {
  with_server(() => {
    (ada, rex) = open_with_plan()
    rewriting = submit(ada, 1, rewrite_services)
    first = ranges_of(rex, rewriting)
    expect range_lines(first) == ["[235-8]11 true 6 211 services services 0"]
    expect first.text_at("ranges.0.before.digits") == "211"
    expect first.text_at("ranges.0.after.digits") == "411"

    covering = submit(ada, 1, cover_services)
    expect ranges_of(rex, covering).body.trim()
      == `{"base":1,"ranges":[],"unreachable":[{"name":"services","is_new":true}]}`
    expect approve_as_read(rex, covering).status() == 303
    expect ranges_of(rex, rewriting).body == first.body

    expect request_reevaluation(ada, rewriting).status() == 303
    expect ranges_of(rex, rewriting).body.trim()
      == `{"base":2,"ranges":[],"unreachable":[{"name":"services","is_new":false}]}`
  })
}

fn exchanges(count: Size) -> Text {
  List
    .filled_by(
      count,
      i => insertion("e{i}", "91NXX{960 + i}XXXX", to_extension("200"), "emergency"),
    )
    .join(",")
}

// Reading a large reply's fields one at a time would parse it for each.
fn occurrences(reply: Reply, text: Str) -> Int { reply.body.count(text) }

test "a large ordinary plan is worked out, and giving up on one changes nothing else" {
  set_time_limit(5m)
  with_server(() => {
    (ada, rex) = open_with_plan()
    expect approve_as_read(rex, submit(ada, 1, cover_services)).status() == 303
    to_carrier = `"strip":1,` + to_trunk("carrier")
    areas = List.filled_by(
      800,
      i => insertion("a{200 + i}", "91{200 + i}NXXXXXX", to_carrier, "national"),
    )
    by_area = submit(ada, 2, areas.join(","))
    shown = ranges_of(rex, by_area)
    expect shown.int_at("ranges.size") == 799
    expect occurrences(shown, `"is_whole":true,"count":"8000000"`) == 799
    expect occurrences(shown, `"tested":0`) == 798
    expect shown.text_at("ranges.215.pattern") == "91415NXXXXXX"
      and shown.int_at("ranges.215.tested") == 1
    expect shown.json_at("unreachable")
      == `[{"name":"services","is_new":false},{"name":"a900","is_new":true},{"name":"national","is_new":true}]`
    expect approve_as_read(rex, by_area).status() == 303

    twelve = ranges_of(rex, submit(ada, 3, exchanges(12)))
    expect twelve.int_at("ranges.size") == 9_600
      and twelve.text_at("ranges.0.pattern") == "91200960XXXX"
    expect occurrences(twelve, `"is_whole":true,"count":"10000"`) == 9_600

    expect ada.post("/api/test-numbers", `{"numbers":[{"number":"914159720000"}]}`).status() == 204
    previewed = try_preview(ada, 3, exchanges(13))
    expect previewed.status() == 200 and previewed.text_at("changes.0.number") == "914159720000"
    expect previewed.json_at("ranges") == "null" and previewed.json_at("unreachable") == "null"

    since = checkpoint()
    thirteen = submit(ada, 3, exchanges(13))
    expect becomes_true(
      15m,
      () => since.outgoing_calls("MAIL rex").any(mail => mail.contains(thirteen)),
    )
    expect ranges_of(rex, thirteen).body.trim() == `{"base":3,"ranges":null,"unreachable":null}`
    sheet = rex.get("/proposals/{thirteen}/ranges.csv")
    expect sheet.status() == 409 and sheet.contains("More than 10,000 ranges would change.")
    page = rex.get("/proposals/{thirteen}").body
    expect page.contains(
      "The ranges couldn't be worked out. Numbers that aren't listed may change too."
    )
    expect page.contains("1 of 4 test numbers") and page.contains("<code>914159720000</code>")
    expect not page.contains("Ranges that would change") and not page.contains("unreachable")
    expect approve_as_read(rex, thirteen).status() == 303
  })
}
