// Helpers for the tests that run the real server on a simulated network, disk and clock. Each scene
// begins on 2027-03-01, just after 09:00 UTC.
import json
import server/scenarios { Reply, TestClient, anonymous, as_user }
import ./main
import ./roles { Role }

const first_manager = ["MANAGER_NAME=meg", "MANAGER_PASSWORD=meg password"]

pub fn with_server(scene: fn()) { scenarios.run(main.main, settings: first_manager, scene) }

pub fn log_in(name: Str) -> TestClient {
  as_user(name)
    .with_login(anonymous().post("/login", "name={name}&password={name}+password", :form))
}

pub fn id_of(name: Str) -> Text {
  anonymous().post("/login", "name={name}&password={name}+password", :form).text_at("id")
}

pub fn accept(invitation: Reply, name: Str) -> Reply {
  body = json.object().put("code", invitation.text_at("code")).put("password", "{name} password")
  anonymous().post("/accept", body.finish())
}

pub fn new_person(name: Str, role: Role) -> TestClient {
  meg = log_in("meg")
  invitation = meg.post("/people", json.object().put("name", name).finish())
  expect accept(invitation, name).status() == 204
  body = json.object().put("role", role.name).put("disabled", false).finish()
  expect meg.put("/people/{invitation.text_at("id")}", body).status() == 200
  log_in(name)
}
