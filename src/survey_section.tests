import server/scenarios { TestClient }
import ./support/desks {
  cover_services, national_first, open_with_plan, propose_plan, rewrite_services,
}
import ./support/requests { approve_as_read, request_reevaluation, submit }
import ./support/scenes { with_server }

with scenarios

// The section as it reads, with a line for each paragraph, row or item, and | between cells.
fn section_of(by: TestClient, id: Str) -> List<Text> {
  page = by.get("/proposals/{id}").body
  section = page.cut_text("<h2>All numbers").1?.cut_text("<h2>Edits").0 else panic("it's missing")
  var text = section.replace("\n", " ").replace("<td>", "|")
  for end in ["</p>", "</tr>", "</li>", "</h2>"] { text = text.replace(end, "\n") }
  text.lines()[1..]
    .map(line => line.split('<').map(part => "{part.cut('>').1 else part}").join(""))
    .map(line => line.words().map(word => "{word}").join(" ").replace(" |", "|"))
    .filter(line => not line.is_empty() and not line.starts_with("Pattern"))
}

test "the page has each range, and marks those that are partial or untested" {
  with_server(() => {
    (_, rex, id) = propose_plan()
    expect section_of(rex, id) == [
      "Ranges that would change: 4. With no test number: 1.",
      "Download the ranges as CSV",
      "[2-8]11|7|1|unrouted|trunk pstn by rule services|211 sent as 211 after",
      "911|1|1|unrouted|trunk psap by rule emergency|911 sent as 911 after",
      "part of 91NXXNXXXXXX|6392000000|1|unrouted|trunk pstn by rule national|912002000000 sent as 12002000000 after",
      "91900NXXXXXX|8000000|untested|unrouted|extension 100 by rule premium|919002000000 sent as 919002000000 after",
      "Rules that no call would reach",
      "Every rule is reached by some number.",
    ]

    above_decision = rex.get("/proposals/{id}").body.cut_text("<h2>Your decision").0
    expect above_decision.contains("href=\"/proposals/{id}/ranges.csv\"")
    expect above_decision.contains("Every rule is reached")
  })
}

test "the page shows a change that no test number covers, and the rule that it cuts off" {
  with_server(() => {
    (ada, rex) = open_with_plan()
    id = submit(ada, 1, national_first)
    expect rex.get("/proposals/{id}").contains("0 of 3 test numbers")
    expect section_of(rex, id) == [
      "Ranges that would change: 1. With no test number: 1.",
      "Download the ranges as CSV",
      "91900NXXXXXX|8000000|untested|extension 100 by rule premium|trunk pstn by rule national|"
        + "919002000000 sent as 919002000000 before sent as 19002000000 after",
      "Rules that no call would reach",
      "Earlier rules take all the numbers of each of these.",
      "premium: newly unreachable",
    ]

    silenced = submit(ada, 1, `{"op":"change","name":"emergency","strip":3}`)
    expect section_of(rex, silenced)[2]
      .ends_with("911 sent as 911 before sent with no digits after")
  })
}

test "the page says when no number would change, and which rules were already unreachable" {
  with_server(() => {
    (ada, rex) = open_with_plan()
    (rewriting, covering) = (submit(ada, 1, rewrite_services), submit(ada, 1, cover_services))
    expect approve_as_read(rex, covering).status() == 303
    expect request_reevaluation(ada, rewriting).status() == 303
    for (id, mark) in [(covering, "newly"), (rewriting, "already")] {
      section = section_of(rex, id)
      expect section[0] == "No number would change."
      expect section[4..] == ["services: {mark} unreachable"]
    }
  })
}
