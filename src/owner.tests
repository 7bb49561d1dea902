import json
import settings
import server/members
import server/saved_state
import server/scenarios {
  TestClient, anonymous, as_user, checkpoint, consistently, program_is_running, send_sigterm,
  set_disk_fault, set_peer, start, wait,
}
import ./access { Role }
import ./main
import ./state { database }
import ./support/scenes { usual_settings, with_server }
import ./support/users {
  accept, change_standing, id_of, join, log_in, mailed_code, standings, try_invite, try_log_in,
  try_password,
}

with scenarios

const olga_takes_over: List<Text> = ["OWNER_EMAIL=olga@example.com", "OWNER_PASSWORD=olga password"]

// Returns whether the desk exits with a failure, and logs this reason.
fn is_refused(settings: [Text], reason: Str) -> Bool {
  if program_is_running() { send_sigterm() }
  since = checkpoint()
  start(settings)
  since.exit_codes() is [code] and code != 0 and since.was_logged(reason)
}

test "a replaced owner is shut out until they're named again, and a failed handover changes nothing" {
  with_server(() => {
    _ = (join("ada", "administrator"), join("rex", "reviewer"))
    first = log_in("owner")
    since = checkpoint()
    expect anonymous().post("/forgot", "email=owner@example.com", :form).status() == 200
    code = mailed_code(since, "owner")

    start(olga_takes_over)
    expect first.get("/api/people").status() == 401
    expect try_log_in("owner", "owner+password").status() == 403
    expect try_password(code, "a+new+phrase").status() == 403
    expect try_log_in("owner", "owner+password").status() == 403
    olga = log_in("olga")
    people: List<Text> = [
      "owner owner out",
      "ada administrator active",
      "rex reviewer active",
      "olga owner active",
    ]
    expect standings(olga) == people
    for name in ["ada", "rex"] { expect log_in(name).get("/").status() == 200 }

    expect is_refused(["OWNER_EMAIL=rex@example.com"], "an administrator or a reviewer")
    expect is_refused(["OWNER_EMAIL=new@example.com", "OWNER_PASSWORD=x"], "8 to 4096 characters")
    start(["OWNER_EMAIL="])
    expect standings(olga) == people

    start(["OWNER_EMAIL=Owner@Example.com"])
    expect standings(log_in("owner"))
      == ["owner owner active", "ada administrator active", "rex reviewer active", "olga owner out"]
    expect try_invite(log_in("owner"), "sue", "reviewer").status() == 201
    expect first.get("/api/people").status() == 401
    expect try_password(code, "a+new+phrase").status() == 403
    expect try_log_in("olga", "olga+password").status() == 403
  })
}

test "a handover that can't be made says why, and leaves the owner as they were" {
  with_server(() => {
    first = log_in("owner")
    expect try_invite(first, "eve", "reviewer").status() == 201
    (address, password, reason) = each(
      ("eve@example.com", "eve password", "an administrator or a reviewer"),
      ("olga", "olga password", "OWNER_EMAIL: it isn't an email address"),
      (" ", "olga password", "OWNER_EMAIL: it isn't an email address"),
      ("olga@example.com", "", "OWNER_PASSWORD: it isn't set"),
      ("olga@example.com", "password", "most common"),
      ("olga@example.com", "olga password\n", "OWNER_PASSWORD"),
    )

    expect is_refused(["OWNER_EMAIL={address}", "OWNER_PASSWORD={password}"], reason)
    start(["OWNER_EMAIL="])
    expect standings(first) == ["owner owner active", "eve reviewer active, not accepted"]
  })
}

test "no route changes a former owner's standing" {
  with_server(() => {
    path = "/api/people/{id_of("owner")}"
    start(olga_takes_over)
    olga = log_in("olga")
    role = each("reviewer", "administrator")
    for is_active in [true, false] {
      standing = json.object().put("role", role).put("is_active", is_active).finish()
      expect olga.put(path, standing).status() == 403
    }

    expect try_invite(olga, "owner", role).status() == 409
    expect standings(olga) == ["owner owner out", "olga owner active"]
  })
}

test "mail that's waiting at a handover still invites people, but has no link for the old owner" {
  with_server(() => {
    set_peer("smtp", :down)
    since = checkpoint()
    expect anonymous().post("/forgot", "email=owner@example.com", :form).status() == 200
    expect try_invite(log_in("owner"), "eve", "reviewer").status() == 201
    wait(5s)
    start(olga_takes_over)
    set_peer("smtp", :ok)

    accept("eve", mailed_code(since, "eve"))
    expect log_in("eve").get("/").status() == 200

    for name in ["owner", "olga"] {
      expect anonymous().post("/forgot", "email={name}@example.com", :form).status() == 200
    }

    _ = mailed_code(since, "olga")
    expect consistently(1m, () => since.outgoing_calls("MAIL owner@example.com").is_empty())
  })
}

test "whatever fails, a desk that was started for a new owner never serves the old one" {
  set_time_limit(5m)
  with_server(() => {
    first = log_in("owner")
    simulate(() => {
      start(olga_takes_over)
      expect first.get("/api/people").end is not :status(200)
    })

    start(["OWNER_EMAIL="])
    expect standings(log_in("olga")) == ["owner owner out", "olga owner active"]
  })
}

test "the desk still starts on a full disk if its owner is the same" {
  with_server(() => {
    first = log_in("owner")
    set_disk_fault(:full)
    start([])
    expect standings(first) == ["owner owner active"]
  })
}

// Older builds added each owner whom the setting named, and left the others as they were.
fn add_owner_as_older_build() {
  options = members.Options { names: :confirmed_emails, token_transport: :cookie }
  with saved_state.Store = database.open(saved_state.Options { members: options }) {
    members.add_admin_from_env("OWNER_EMAIL", "OWNER_PASSWORD", database, Role.owner.rank)
  }
}

fn either_build() -> u8 {
  if not settings.has("OLDER") { return main.main() }
  add_owner_as_older_build() catch e { panic("{e}") }
  0
}

// Ada is an administrator, and Rex a reviewer who is shut out. The others can only be owners.
type Person = owner | olga | omar | ada | rex
type Spelling = plain | capitals | padded

type Restart =
  | naming(Person, Spelling, has_good_password: Bool)
  | naming_nobody
  | after_older_build_named(Person)

// `cookies` are from each of their sign-ins, and the first `ended` of those must never work again.
data Account { role: Role, is_active: Bool = true, cookies: List<TestClient> = [], ended: Size = 0 }

data Model { accounts: Map<Person, Account> }

fn Model.restart(edit self, restart: Restart) {
  match restart {
    :naming(person, spelling, has_good_password) => {
      address = match spelling {
        :plain => "{person.name}@example.com"
        :capitals => "{person.name.upper_ascii()}@Example.com"
        :padded => " {person.name}@example.com\n"
      }

      // An owner keeps the password that they had, whatever the setting says.
      is_new = not @accounts.has(person)
      password = if not has_good_password {
        "x"
      } else if is_new {
        "{person.name} password"
      } else {
        "another phrase"
      }

      given: List<Text> = ["OWNER_EMAIL={address}", "OWNER_PASSWORD={password}"]
      if person is :ada | :rex or is_new and not has_good_password {
        expect is_refused(given, "OWNER_")
        return start(["OWNER_EMAIL="])
      }

      start(given)
      _ = @accounts.get_or_insert(person, Account { role: :owner })
      for holder, edit account in @accounts {
        if account.role is :owner { account.is_active = holder == person }
        if not account.is_active { account.ended = account.cookies.size }
      }
    }
    :naming_nobody => start(["OWNER_EMAIL="])
    :after_older_build_named(person) => {
      start([
        "OLDER=1",
        "OWNER_EMAIL={person.name}@example.com",
        "OWNER_PASSWORD={person.name} password",
      ])
      start(["OLDER=", "OWNER_EMAIL="])
      _ = @accounts.get_or_insert(person, Account { role: :owner })
    }
  }
}

fn Model.compare(edit self) {
  people = @accounts.map((person, account) => {
    "{person.name} {account.role.name} {if account.is_active { "active" } else { "out" }}"
  })

  for person, edit account in @accounts {
    reply = try_log_in(person.name, "{person.name}+password")
    expect reply.status() == if account.is_active { 303 } else { 403 }
    if account.is_active { account.cookies.push(as_user(person.name).with_login(reply)) }
    for i, client in account.cookies {
      expect client.get("/api/plan").status() == if i < account.ended { 401 } else { 200 }
    }

    if account.role is :owner and account.is_active {
      expect standings(as_user(person.name).with_login(reply)) == people
    }
  }
}

type Restarts = List<Restart> where it.size <= 8

test "after any restarts, each person has just the access that the settings gave them" (
  restarts: Restarts,
) {
  set_time_limit(5m)
  scenarios.run(either_build, settings: usual_settings(), () => {
    _ = (join("ada", "administrator"), join("rex", "reviewer"))
    expect change_standing("rex", "reviewer", is_active: false).status() == 204
    var model = Model {
      accounts: Map.of_pairs([
        (Person.owner, Account { role: :owner }),
        (Person.ada, Account { role: :administrator }),
        (Person.rex, Account { role: :reviewer, is_active: false }),
      ]),
    }

    model.compare()
    for restart in restarts {
      model.restart(restart)
      model.compare()
    }
  })
}
