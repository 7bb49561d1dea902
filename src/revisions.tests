import server/scenarios { power_loss, start }
import ./support/desks { first_edits, open_desk }
import ./support/requests { approve_as_read, submit }
import ./support/scenes { with_server }

with scenarios

test "each revision routes by its own order, even after a power failure" {
  with_server(() => {
    (ada, rex) = open_desk()
    expect ada.get("/api/plan").body == `{"revision":0,"rules":[]}`
    _ = approve_as_read(rex, submit(ada, 0, first_edits))
    id = submit(ada, 1, `{"op":"move","name":"emergency"}`)
    proposed = ada.get("/api/proposals/{id}").json_at("rules")
    expect ada.get("/api/plan").int_at("revision") == 1
    _ = approve_as_read(rex, id)

    power_loss()
    start([])
    plan = ada.get("/api/plan")
    expect plan.body == ada.get("/api/revisions/2").body
    expect plan.text_at("proposal") == id and plan.json_at("rules") == proposed

    expect ada.get("/api/revisions/0/numbers/911").json_at("route") == "null"
    expect ada.get("/api/revisions/1/numbers/911").text_at("route.destination.trunk") == "psap"
    expect ada.get("/api/revisions/2/numbers/911").text_at("route.destination.extension") == "100"
    for missing in ["3", "-1", "3/numbers/911", "1/numbers/9x1"] {
      expect ada.get("/api/revisions/{missing}").status() == 404
    }
  })
}
