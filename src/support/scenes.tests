// A scene runs the real server on a simulated network, disk and clock. This starts it and watches
// what it mails and stores, and the folder's other files have the rest of what tests share. A
// helper that's named try_… returns the reply, whatever its status.
import server/scenarios {
  Checkpoint, Reply, becomes_true, checkpoint, last_as_reply, consistently, mail_relay_address,
  stored_rows, wait,
}
import ../main

pub fn usual_settings() -> List<Text> {
  [
    "OWNER_EMAIL=owner@example.com",
    "OWNER_PASSWORD=owner password",
    "PUBLIC_URL=http://localhost:8090",
    "MAIL_FROM=desk@example.com",
    "SMTP={mail_relay_address("smtp")}",
  ]
}

pub fn with_server(scene: fn()) { scenarios.run(main.main, settings: usual_settings(), scene) }

// Waits for a mail to this person, and returns the latest.
pub fn await_mail(since: Checkpoint, name: Str) -> Reply {
  expect becomes_true(15m, () => not since.outgoing_calls("MAIL {name}@example.com").is_empty())
  last_as_reply(since.outgoing_calls("MAIL {name}@example.com"))
}

// Expects `work` to store nothing and mail nobody.
pub fn expect_no_trace<R>(work: fn() -> R) -> R {
  wait(1m)  // for earlier mail to go
  (rows, since) = (stored_rows(), checkpoint())
  outcome = work()
  expect consistently(20s, () => since.outgoing_calls("MAIL").is_empty())
  expect stored_rows() == rows
  outcome
}
