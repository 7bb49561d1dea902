import server/scenarios { anonymous }
import ./scenes { first_edits, open_desk, submit, with_server }

with scenarios

test "the download has a row for each changed number, which a spreadsheet won't alter or run" {
  with_server(() => {
    (ada, rex) = open_desk()
    _ = ada.post("/api/test-numbers", `{"numbers":[{"number":"300","label":"=1+1, \"two\""}]}`)
    id = submit(ada, 0, first_edits)
    path = "/proposals/{id}/changes.csv"
    expect rex.get("/proposals/{id}").body.contains(path)
    expect anonymous().get(path).status() == 401

    reply = rex.get(path)
    expect reply.header("content-disposition").starts_with("attachment")
    expect csv.rows(reply.body.trim_prefix("\u{feff}"), ',').map(row => row.join("|")) == [
      "number|label|destination_before|digits_before|rule_before|destination_after|digits_after|rule_after",
      "'011442079460000|London branch|unrouted|||trunk world|'00442079460000|uk",
      "200|Front desk|unrouted|||extension 100|200|office",
      `300|'=1+1, "two"|unrouted|||extension 100|300|office`,
      "911|Emergency|unrouted|||trunk psap|911|emergency",
    ]
  })
}
