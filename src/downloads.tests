import server/scenarios { anonymous, TestClient }
import ./support/desks {
  cover_services, first_edits, open_desk, open_with_plan, propose_plan, rewrite_services,
}
import ./support/edit_json { insertion, to_trunk }
import ./support/requests { approve_as_read, submit }
import ./support/scenes { with_server }

with scenarios

test "the download has a row for each changed number, which a spreadsheet won't alter or run" {
  with_server(() => {
    (ada, rex) = open_desk()
    _ = ada.post("/api/test-numbers", `{"numbers":[{"number":"300","label":"=1+1, \"two\""}]}`)
    id = submit(ada, 0, first_edits)
    path = "/proposals/{id}/changes.csv"
    expect rex.get("/proposals/{id}").body.contains(path)
    expect anonymous().get(path).status() == 401

    reply = rex.get(path)
    expect reply.header("content-disposition").starts_with("attachment")
    expect csv.rows(reply.body.trim_prefix("\u{feff}"), ',').map(row => row.join("|")) == [
      "number|label|destination_before|digits_before|rule_before|destination_after|digits_after|rule_after",
      "'011442079460000|London branch|unrouted|||trunk world|'00442079460000|uk",
      "200|Front desk|unrouted|||extension 100|200|office",
      `300|'=1+1, "two"|unrouted|||extension 100|300|office`,
      "911|Emergency|unrouted|||trunk psap|911|emergency",
    ]
  })
}

const ranges_heading = "pattern|is_whole|count|tested|example|"
  + "destination_before|digits_before|rule_before|destination_after|digits_after|rule_after"

fn range_rows(by: TestClient, id: Str) -> List<Text> {
  reply = by.get("/proposals/{id}/ranges.csv")
  expect reply.header("content-disposition").starts_with("attachment")
  csv.rows(reply.body.trim_prefix("\u{feff}"), ',').map(row => row.join("|"))
}

test "the ranges' download has a row for each range" {
  with_server(() => {
    (ada, rex, id) = propose_plan()
    expect anonymous().get("/proposals/{id}/ranges.csv").status() == 401
    expect range_rows(rex, id) == [
      ranges_heading,
      "[2-8]11|true|7|1|211|unrouted|||trunk pstn|211|services",
      "911|true|1|1|911|unrouted|||trunk psap|911|emergency",
      "91NXXNXXXXXX|false|6392000000|1|'912002000000|unrouted|||trunk pstn|12002000000|national",
      "91900NXXXXXX|true|8000000|0|'919002000000|unrouted|||extension 100|'919002000000|premium",
    ]

    _ = approve_as_read(rex, id)
    expect range_rows(rex, submit(ada, 1, rewrite_services))[1..]
      == ["[235-8]11|true|6|0|211|trunk pstn|211|services|trunk pstn|411|services"]
    expect range_rows(rex, submit(ada, 1, cover_services)) == [ranges_heading]
  })
}

test "the largest count is exact, and a spreadsheet won't alter or run a range's cells" {
  with_server(() => {
    (ada, rex) = open_with_plan()
    (anything, zeros) = ("X".repeat(32), "0".repeat(32))
    id = submit(
      ada,
      1,
      insertion("-all", anything, to_trunk("pstn"))
        + ","
        + insertion("uk", "011", to_trunk("pstn")),
    )
    expect range_rows(rex, id)[1..] == [
      "{anything}|true|'1{zeros}|0|'{zeros}|unrouted|||trunk pstn|'{zeros}|'-all",
      "'011|true|1|0|'011|unrouted|||trunk pstn|'011|uk",
    ]

    shown = rex.get("/api/proposals/{id}/ranges")
    expect shown.text_at("ranges.0.count") == "1{zeros}"
      and shown.text_at("ranges.0.example") == zeros
  })
}
