// Helpers for the tests that run the real server on a simulated network, disk and clock.
import codec
import json
import server/scenarios { Reply, TestClient, anonymous, as_user }
import ../main

pub fn with_server(scene: fn()) {
  scenarios.run(main.main, settings: ["ADMIN_NAME=root", "ADMIN_PASSWORD=root password"], scene)
}

fn enter(path: Str, name: Str) -> TestClient {
  as_user(name).with_login(anonymous().post(path, "name={name}&password={name}+password", :form))
}

pub fn sign_up(name: Str) -> TestClient { enter("/join", name) }
pub fn log_in(name: Str) -> TestClient { enter("/login", name) }

pub fn give_role(admin: TestClient, name: Str, role: Str) -> Reply {
  admin.put("/people/{name}", json.object().put("role", role).finish())
}

pub fn hire(admin: TestClient, name: Str, role: Str) -> TestClient {
  person = sign_up(name)
  expect give_role(admin, name, role).status() == 200
  person
}

// Ann and Bo are developers.
pub data Team {
  admin: TestClient,
  ann: TestClient,
  bo: TestClient,
  lead: TestClient,
  manager: TestClient,
  farm: TestClient,
}

pub fn new_team(prefix: Str = "") -> Team {
  admin = log_in("root")
  key = admin.post("/farm-keys", `{"label":"farm"}`).text_at("key")
  Team {
    admin,
    ann: hire(admin, "{prefix}ann", "developer"),
    bo: hire(admin, "{prefix}bo", "developer"),
    lead: hire(admin, "{prefix}lead", "quality_lead"),
    manager: hire(admin, "{prefix}manager", "release_manager"),
    farm: as_user("{prefix}farm").with_header("authorization", "Bearer {key}"),
  }
}

pub fn Team.dismiss(self, name: Str) {
  expect @admin.put("/people/{name}", `{"role":null}`).status() == 200
}

pub fn Team.register(self, name: Str, features: List<Text> = [], owner: Str = "ann") {
  entry = json.object().put("owner", owner).put("features", features).finish()
  expect @lead.put("/tests/{name}", entry).status() == 200
}

data Result is json.Json { test: Text, outcome: Text }

// `outcomes` has a P for each pass and an F for each failure.
fn results_of(test: Str, outcomes: Str) -> List<Result> {
  outcomes.bytes.map(letter => Result {
    test,
    outcome: if letter == 'P' { "passed" } else { "failed" },
  })
}

// `place` is as in "r1 linux m1", or for a branch build "c1 on r1 linux m1". Each of `tests` is a
// test's name, a space and its outcomes.
pub fn build_json(name: Str, place: Str, tests: [Str]) -> Text {
  words = place.words().list()
  results = tests.flat_map(line => {
    (test, outcomes) = line.cut_last(' ')
    results_of(test, outcomes else panic("a test needs outcomes"))
  })

  var body = json.object()
    .put("name", name)
    .put("revision", words[0])
    .put("setup", words[words.size - 2])
    .put("machine", words[words.size - 1])
    .put("results", results)
  if words[1] == "on" { body = body.put("base", words[2]) }
  body.finish()
}

pub fn Team.upload(self, name: Str, place: Str, tests: [Str]) -> Reply {
  @farm.post("/builds", build_json(name, place, tests))
}

// Uploads a build that has to be accepted, under a name of its own.
pub fn Team.add_build(self, place: Str, tests: [Str]) {
  expect @upload(codec.hex(Random.bytes(8)), place, tests).status() == 201
}

// Returns a refusal's status and code, as in "409 not_fixed".
pub fn refusal_in(reply: Reply) -> Text { "{reply.status()} {reply.text_at("error")}" }

// Returns a build's ruling, and how many of its failures block and are excused.
pub fn ruling_in(reply: Reply) -> (Text, Int, Int) {
  (reply.text_at("ruling"), reply.int_at("blocking"), reply.int_at("excused"))
}

data Failure is json.Json { test: Text, blocks: Bool, cause: Text }

// Returns a report's failures, as in "pay blocks flaky" or "pay excused flaky".
pub fn failures_in(report: Reply) -> List<Text> {
  json.decode<List<Failure>>(report.json_at("failures")).map(failure => {
    "{failure.test} {if failure.blocks { "blocks" } else { "excused" }} {failure.cause}"
  })
}

pub fn ask(person: TestClient, test: Str) -> Reply {
  person.post("/tests/{test}/request", `{"reason":"It keeps failing my builds."}`)
}

pub fn approve(person: TestClient, test: Str) -> Reply { person.post("/tests/{test}/approve", "") }
pub fn reject(person: TestClient, test: Str) -> Reply { person.post("/tests/{test}/reject", "") }

// Adds a test of Ann's with these outcomes at r1, and has Bo ask to quarantine it.
pub fn Team.add_request(self, test: Str, features: List<Text> = [], outcomes: Str = "PF") {
  @register(test, features, owner: @ann.name)
  @add_build("r1 linux m1", ["{test} {outcomes}"])
  expect ask(@bo, test).status() == 201
}

// The names that the farm is given, as JSON.
pub fn Team.quarantine(self) -> Text { @farm.get("/quarantine").json_at("tests") }

pub fn Team.freeze(self) {
  expect @manager.put("/freeze", `{"release":"2.0"}`).status() == 200
}

pub fn Team.thaw(self) { expect @manager.delete("/freeze").status() == 204 }

pub fn report_fix(person: TestClient, test: Str, revision: Str) -> Reply {
  person.post("/tests/{test}/fix", json.object().put("revision", revision).finish())
}

pub fn drop_setup(person: TestClient, test: Str, setup: Str, reason: Str = "Retired.") -> Reply {
  body = json.object().put("setup", setup).put("reason", reason).finish()
  person.post("/tests/{test}/drop-setup", body)
}

pub fn reinstate(person: TestClient, test: Str) -> Reply {
  person.post("/tests/{test}/reinstate", "")
}

// Adds a test of Ann's that was quarantined for these outcomes at r1, and fixed at r2.
pub fn Team.add_probation(self, test: Str, outcomes: Str = "PF") {
  @add_request(test, outcomes: outcomes)
  expect approve(@ann, test).status() == 200
  @add_build("r2 linux m1", [])
  expect report_fix(@ann, test, "r2").text_at("status") == "on_probation"
}

pub fn Team.status_of(self, test: Str) -> Text { @bo.get("/tests/{test}").text_at("status") }

pub data Progress is json.Json { setup: Text, passes: Int, needed: Int }

pub fn progress_in(test: Reply) -> List<Progress> {
  json.decode_strict<List<Progress>>(test.json_at("probation.setups"))
}

// Returns a test's status and setups, as in "on_probation: linux 5/20, win 0/15".
pub fn probation_in(test: Reply) -> Text {
  counts = progress_in(test).map(it => "{it.setup} {it.passes}/{it.needed}")
  "{test.text_at("status")}: {counts.join(", ")}"
}

pub fn Team.probation_of(self, test: Str) -> Text { probation_in(@bo.get("/tests/{test}")) }

data Line is json.Json { action: Text, by: Text = "the service", detail: Text = "-" }

// Returns a test's events, as in "fix_reported by ann: r2".
pub fn Team.history_of(self, test: Str) -> List<Text> {
  lines = json.decode<List<Line>>(@bo.get("/tests/{test}/history").json_at("events"))
  lines.map(line => "{line.action} by {line.by}: {line.detail}")
}
