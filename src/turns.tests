import tasks
import server/scenarios
import ./support/desks { national_first, open_with_plan }
import ./support/requests { submit, try_preview }
import ./support/scenes { with_server }

with scenarios

test "requests for ranges that come at once all get the same answer, and a decision gets by" {
  set_time_limit(5m)
  with_server(() => {
    (ada, rex) = open_with_plan()
    id = submit(ada, 1, national_first)
    alone = rex.get("/api/proposals/{id}/ranges").json_at("ranges")
    replies = tasks.map_index(11, i => match i {
      5 => rex.post("/proposals/{id}/reject", "", :form)
      0..=4 => try_preview(ada, 1, national_first)
      else => rex.get("/api/proposals/{id}/ranges")
    })

    expect replies[5].status() == 303
    for reply in replies[..5] + replies[6..] { expect reply.json_at("ranges") == alone }
  })
}
