// Steps that the scenes share. They run the real server on a simulated network, disk and clock.
import json
import server/scenarios { TestClient, anonymous, as_user }
import ./access { Role }
import ./main

pub fn with_server(scene: fn()) {
  scenarios.run(main.main, settings: ["ADMIN_NAME=admin", "ADMIN_PASSWORD=admin password"], scene)
}

fn login(name: Str) -> Text {
  json.object().put("name", name).put("password", "{name} password").finish()
}

pub fn sign_up(name: Str) -> TestClient {
  as_user(name).with_login(anonymous().post("/join", login(name)))
}

pub fn sign_in_as(name: Str) -> TestClient {
  as_user(name).with_login(anonymous().post("/login", login(name)))
}

// Signs someone up, and has the admin give them a role.
pub fn join_as(role: Role, name: Str) -> TestClient {
  joined = anonymous().post("/join", login(name))
  body = json.object().put("role", role.name).finish()
  expect sign_in_as("admin").put("/members/{joined.text_at("id")}/role", body).status() == 204
  as_user(name).with_login(joined)
}
