// Helpers for the tests that run the real server on a simulated network, disk and clock.
import json
import server/scenarios { Reply, TestClient, anonymous, as_user }
import ../main

pub fn with_server(scene: fn()) {
  scenarios.run(main.main, settings: ["ADMIN_NAME=root", "ADMIN_PASSWORD=root password"], scene)
}

fn enter(path: Str, name: Str) -> TestClient {
  as_user(name).with_login(anonymous().post(path, "name={name}&password={name}+password", :form))
}

pub fn sign_up(name: Str) -> TestClient { enter("/join", name) }
pub fn log_in(name: Str) -> TestClient { enter("/login", name) }

pub fn give_role(admin: TestClient, name: Str, role: Str) -> Reply {
  admin.put("/people/{name}", json.object().put("role", role).finish())
}

pub fn hire(admin: TestClient, name: Str, role: Str) -> TestClient {
  person = sign_up(name)
  expect give_role(admin, name, role).status() == 200
  person
}

// Ann and Bo are developers.
pub data Team {
  admin: TestClient,
  ann: TestClient,
  bo: TestClient,
  lead: TestClient,
  manager: TestClient,
}

pub fn new_team(prefix: Str = "") -> Team {
  admin = log_in("root")
  Team {
    admin,
    ann: hire(admin, "{prefix}ann", "developer"),
    bo: hire(admin, "{prefix}bo", "developer"),
    lead: hire(admin, "{prefix}lead", "quality_lead"),
    manager: hire(admin, "{prefix}manager", "release_manager"),
  }
}

pub fn Team.dismiss(self, name: Str) {
  expect @admin.put("/people/{name}", `{"role":null}`).status() == 200
}

pub fn Team.register(self, name: Str, features: List<Text> = [], owner: Str = "ann") {
  entry = json.object().put("owner", owner).put("features", features).finish()
  expect @lead.put("/tests/{name}", entry).status() == 200
}
