// The first three tests find every route by themselves, including any that's added later.
import tasks
import server/access_test { Customer }
import server/request_search
import server/scenarios { anonymous, Reply, TestClient, wait }
import server/two_worlds
import ./support/desks { first_edits }
import ./support/edit_json { insertion, to_trunk }
import ./support/requests {
  approve_as_read, request_reevaluation, submit, try_preview, try_restore,
}
import ./support/scenes { with_server }
import ./support/users { change_standing, id_of, join, log_in, try_log_in, try_password }

with scenarios

// Takes a proposal through each of its states, and leaves two open. The two teams share a desk, so
// each is rightly mailed the other's titles. A title with `name` in it would be taken for a leak.
fn set_up_team(name: Str) -> Customer {
  owner = log_in("owner")
  (administrator, reviewer) = (join("{name}-ada", "administrator"), join("{name}-rex", "reviewer"))
  spare = join("{name}-sue", "reviewer")

  revision = reviewer.get("/api/plan").int_at("revision")
  numbers = "\{\"numbers\":[\{\"number\":\"91{revision}\",\"label\":\"{name}\"}]}"
  expect administrator.post("/api/test-numbers", numbers).status() == 204

  ids = ["a", "b", "c"].map(suffix => {
    submit(administrator, revision, insertion("{name}-{suffix}", "9XX", to_trunk(suffix)))
  })

  expect approve_as_read(reviewer, ids[0]).status() == 303
  expect request_reevaluation(administrator, ids[1]).status() == 303
  expect reviewer.post("/proposals/{ids[2]}/reject", "comment={name}", :form).status() == 303

  reordered = first_edits + `,{"op":"move","name":"office","before":"emergency"}`
  expect try_preview(administrator, 0, reordered).status() == 200
  restoring = "\{\"base\":{revision + 1},\"restore\":{revision}}"
  expect administrator.post("/api/previews", restoring).status() == 200
  expect try_restore(administrator, revision + 1, revision).status() == 201

  shut_out = `{"role":"reviewer","is_active":false}`
  Customer {
    people: [reviewer, administrator, owner],
    refused: [
      (reviewer, "POST /api/proposals /api/previews"),
      (reviewer, "/api/people/*"),
      (administrator, "/api/people/*"),
      (administrator, "DELETE /api/test-numbers/*"),
      (administrator, "POST /proposals/* except /proposals/:id/reevaluate"),
      (owner, "POST DELETE /proposals/* /api/proposals/* /api/previews /api/test-numbers/*"),
    ],
    leavers: [(spare, owner.new_request("PUT", "/api/people/{id_of("{name}-sue")}", shut_out))],
  }
}

// Everyone works on one dial plan, so this is about guests, roles and people who were shut out.
test "each route refuses those who may not use it" {
  set_time_limit(5m)
  access_test.run(with_server, set_up_team, [:shared("/*")])
}

test "no sequence of requests breaks a rule, panics or gets a 500" (seed: request_search.Seed) {
  set_time_limit(5m)
  request_search.run(with_server, seed, set_up_team)
}

test "a stranger, or someone who is shut out, can't tell what the desk holds" {
  set_time_limit(5m)
  two_worlds.run(with_server, worlds => {
    (ada, rex, sue) =
      (join("ada", "administrator"), join("rex", "reviewer"), join("sue", "reviewer"))
    expect change_standing("sue", "reviewer", is_active: false).status() == 204
    id = submit(ada, 0, first_edits)
    outsiders: List<TestClient> = [sue, anonymous()]
    _ = worlds.secretly(owner: ada, outsiders: outsiders, () => {
      _ = ada.post("/api/test-numbers", `{"numbers":[{"number":"911","label":"Emergency"}]}`)
      approve_as_read(rex, submit(ada, 0, first_edits))
    })

    for outsider in outsiders { _ = request_reevaluation(outsider, id) }
  })
}

table Mishap        | status: Int {
  wrong_link        | 403
  shut_out          | 403
  too_many_requests | 429
  missing_field     | 400
  role_changed      | 503  // The library asks for a retry, if a slow request's rank has gone down.
  no_such_page      | 404
}

fn suffer(mishap: Mishap) -> Reply {
  match mishap {
    :wrong_link => try_password("abc", "a+new+phrase")
    :shut_out => {
      _ = join("rex", "reviewer")
      _ = change_standing("rex", "reviewer", is_active: false)
      try_log_in("rex", "rex+password")
    }
    :too_many_requests => {
      for _ in 0..70 {
        _ = anonymous().post("/forgot", "email=eve@example.com", :form)
      }

      anonymous().post("/forgot", "email=eve@example.com", :form)
    }
    :missing_field => anonymous().post("/login", "password=a+guess", :form)
    :role_changed => {
      ada = join("ada", "administrator")
      path = "/proposals/{submit(ada, 0, first_edits)}/reevaluate"
      tasks.map_index(2, i => {
        if i == 0 {
          return ada.with_slow_body(20s).post(path, "slowly=sent", :form)
        }

        wait(5s)
        change_standing("ada", "reviewer")
      })[0]
    }
    :no_such_page => log_in("owner").get("/proposals/nothing")
  }
}

test "a page explains a refusal in words, and never by a code" {
  with_server(() => {
    mishap = each(Mishap.all)
    refused = suffer(mishap)
    notice =
      refused.body.cut_text("<p class='notice'>").1?.cut('<').0 else panic("there's no notice")
    expect refused.status() == mishap.status
    expect notice.words().count() >= 3 and not notice.contains("_")
  })
}
