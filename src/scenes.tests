// Helpers for the tests that run the real server, on a simulated network, disk and clock.
import json
import server/scenarios { TestClient, anonymous, as_user }
import ./main
import ./roles { Role }

pub fn with_server(scene: fn()) {
  scenarios.run(main.main, settings: ["ADMIN_NAME=root", "ADMIN_PASSWORD=root password"], scene)
}

pub fn log_in(name: Str) -> TestClient {
  as_user(name)
    .with_login(anonymous().post("/login", "name={name}&password={name}+password", :form))
}

// Has someone join, and the admin give them a role.
pub fn member(name: Str, role: Role) -> TestClient {
  joined = anonymous().post("/join", "name={name}&password={name}+password", :form)
  body = json.object().put("role", role.name).finish()
  expect log_in("root").put("/members/{joined.text_at("id")}/role", body).status() == 204
  as_user(name).with_login(joined)
}
