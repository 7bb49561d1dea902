// Helpers for the tests that run the real server on a simulated network, disk and clock.
import server/scenarios { TestClient, anonymous, as_user }
import ./main

pub fn with_server(scene: fn()) {
  settings: List<Text> = ["OWNER_EMAIL=owner@example.com", "OWNER_PASSWORD=owner password"]
  scenarios.run(main.main, settings: settings, scene)
}

pub fn log_in(name: Str) -> TestClient {
  reply = anonymous().post("/login", "email={name}@example.com&password={name}+password", :form)
  as_user(name).with_login(reply)
}
