import server/scenarios
import ./support/desks { first_edits, open_desk }
import ./support/requests { approve_as_read, submit }
import ./support/scenes { with_server }

with scenarios

test "the front page keeps open proposals apart from decided ones" {
  with_server(() => {
    (ada, rex) = open_desk()
    (first, second) = (submit(ada, 0, first_edits), submit(ada, 0, first_edits))
    expect rex.get("/").body.count("Awaits review") == 2
    _ = approve_as_read(rex, first)

    (open, decided) = (rex.get("/").body, rex.get("/?shelf=decided").body)
    expect open.contains(second)
      and open.contains("Needs re-evaluating")
      and not open.contains(first)
    expect decided.contains(first)
      and decided.contains("as revision 1")
      and not decided.contains(second)
  })
}

test "older proposals are a link away" {
  with_server(() => {
    (ada, rex) = open_desk()
    ids = List.filled_by(page_size + 1, _ => submit(ada, 0, first_edits))
    newest = rex.get("/").body
    expect ids[1..].all(id => newest.contains(id))

    (_, link) = newest.cut_text("&amp;from=")
    older = rex.get("/?from={(link else panic("there's no link")).cut('\'').0}").body
    expect older.contains("/proposals/{ids[0]}") and older.count("Awaits review") == 1
  })
}
