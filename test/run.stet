// Checks the built server, for what a simulation can't show: real sockets, real files and the
// largest inputs. It runs in an empty folder, with the program in PROGRAM and its address in URL.
import exec
import json
import settings
import unix
import web

const password = "a long password"

// Starts the server, and waits until it says that it's ready.
pub fn start() -> exec.Child {
  program = settings.program("PROGRAM") else panic("PROGRAM isn't set")
  options = exec.Start {
    output: :pipe,
    error: :inherit,
    settings: [
      exec.EnvVar { name: "ADMIN_NAME", value: "root" },
      exec.EnvVar { name: "ADMIN_PASSWORD", value: password },
    ],
    overrides: exec.any_environment(),
  }

  :started(server) = exec.start(program, options) else panic("the server didn't start")
  if Exec.stream(server, :output)?.next() is none { panic("the server didn't start") }
  server
}

fn client(token: Text?) -> web.Client {
  url = settings.url("URL") else panic("URL isn't set")
  var api = web.Client { site: web.site(url) }
  if token is some(secret) { api.auth = web.bearer_from_secret(copy secret, url) }
  api
}

// Fails unless the reply is a 2xx.
pub fn send(api: web.Client, method: Str, path: Url, body: Str) -> json.Doc {
  request = web.Request { method, body: :bytes("application/json", body.bytes) }
  json.parse(api.request(path, request).body)
}

pub fn enter(path: Url, name: Str) -> web.Client {
  login = json.object().put("name", name).put("password", password).finish()
  client(send(client(none), "POST", path, login).at("token").text())
}

pub fn new_farm(admin: web.Client) -> web.Client {
  client(send(admin, "POST", "/farm-keys", `{"label":"farm"}`).at("key").text())
}

pub fn longest_label(start_with: Str) -> Text { start_with.pad_end(200, 'x') }
pub fn longest_name(number: Int) -> Text { "{number}".pad_end(1_000, 'x') }

pub data Result is json.Json { test: Text, outcome: Text }

pub fn largest_build(
  name: Str,
  revision: Str,
  base: Str? = none,
  result_at: fn(Int) -> Result,
) -> Text {
  var build = json.object()
  if base is some(shared) { build = build.put("base", longest_label(shared)) }
  build
    .put("name", longest_label(name))
    .put("revision", longest_label(revision))
    .put("setup", longest_label("linux"))
    .put("machine", longest_label("m1"))
    .put("results", List.filled_by(5_000, i => result_at(i)))
    .finish()
}

pub fn upload_largest(farm: web.Client, name: Str, revision: Str, result_at: fn(Int) -> Result) {
  _ = send(farm, "POST", "/builds", largest_build(name, revision, result_at))
}

// Returns the code that an upload is refused with.
fn refusal_of(farm: web.Client, build: Str) -> Text {
  request = web.Request { method: "POST", body: :bytes("application/json", build.bytes) }
  :response(reply) = farm.send("/builds", request) else panic("an upload got no reply")
  json.parse(reply.body).at("error").text()
}

fn main() {
  var server = start()
  (admin, ann, lead) = (enter("/login", "root"), enter("/join", "ann"), enter("/join", "lead"))
  _ = send(admin, "PUT", "/people/ann", `{"role":"developer"}`)
  _ = send(admin, "PUT", "/people/lead", `{"role":"quality_lead"}`)
  farm = new_farm(admin)

  name = longest_name(0)
  features = List.filled_by(100, i => longest_label("{i}"))
  entry = json.object().put("owner", "ann").put("features", features).finish()
  _ = send(lead, "PUT", "/tests/{name}", entry)
  upload_largest(farm, "wide", "r0", i => Result { test: longest_name(i), outcome: "failed" })
  upload_largest(farm, "steady", "r1", _ => Result { test: name, outcome: "passed" })
  upload_largest(farm, "deep", "r1", i => Result {
    test: name,
    outcome: if i % 1_000 == 0 { "failed" } else { "passed" },
  })

  reason = json.object().put("reason", "x".repeat(4_000)).finish()
  _ = send(ann, "POST", "/tests/{name}/request", reason)
  _ = send(ann, "POST", "/tests/{name}/approve", "")
  _ = send(lead, "POST", "/tests/{name}/approve", "")

  // What was saved is really on the disk.
  _ = exec.stop(server, :kill, 0s)
  server = start()
  listed = json.parse(farm.get("/quarantine").body)
  if listed.at("tests").item(0).text() != name { panic("the quarantine is lost") }

  // The second of these differs from the saved build in just its last result.
  for (last, code) in [("failed", "already_uploaded"), ("passed", "name_in_use")] {
    repeat = largest_build("wide", "r0", i => Result {
      test: longest_name(i),
      outcome: if i == 4_999 { last } else { "failed" },
    })

    if refusal_of(farm, repeat) != code { panic("a used name got the wrong answer") }
  }

  branch =
    largest_build("branch", "c1", "r1", i => Result { test: longest_name(i), outcome: "failed" })
  receipt = send(farm, "POST", "/builds", branch)
  if receipt.at("blocking").int() != 4_999 or receipt.at("excused").int() != 1 {
    panic("the branch has the wrong counts")
  }

  var from = "", failed = List<Text>()
  loop {
    page = json.parse(farm.get("/builds/{longest_label("branch")}?from={from}").body)
    for failure in page.at("failures").items() { failed.push(failure.at("test").text()) }
    from = page.at("next").opt_text() else break
  }

  if failed != List.filled_by(4_999, i => longest_name(i + 1)).sorted() + [name] {
    panic("the report doesn't have each failure in order")
  }

  _ = ann.get("/tests/{name}/runs?branches=true")

  // One failure in 2,000 takes exactly two more full builds.
  upload_largest(farm, "fixed", "r2", _ => Result { test: name, outcome: "passed" })
  fix = json.object().put("revision", longest_label("r2")).finish()
  fixed = send(ann, "POST", "/tests/{name}/fix", fix)
  if fixed.at("probation").at("setups").item(0).at("needed").int() != 10_000 {
    panic("the probation has the wrong length")
  }

  for round in 0..2 {
    upload_largest(farm, "probation {round}", "r2", _ => Result { test: name, outcome: "passed" })
  }

  // A stray failure adds its setup, and a lead drops that.
  stray = largest_build("stray", "r0", _ => Result { test: name, outcome: "failed" })
  _ = send(farm, "POST", "/builds", stray.replace(longest_label("linux"), longest_label("lnux")))
  drop = json.object().put("setup", longest_label("lnux")).put("reason", "x".repeat(4_000)).finish()
  if send(lead, "POST", "/tests/{name}/drop-setup", drop).at("status").text() != "recommended" {
    panic("the drop didn't complete the probation")
  }

  _ = send(ann, "POST", "/tests/{name}/reinstate", "")
  diagnosis = json.parse(ann.get("/tests/{name}/diagnosis").body)
  if diagnosis.at("verdict").text() != "passing" { panic("the test still looks flaky") }
  _ = ann.get("/tests/{name}/runs?limit=1000")

  // On Windows, :term is a kill.
  stopped = exec.stop(server, :term, 10s)
  if stopped is not :exited(0) and Process.system() is not :windows {
    panic("the server didn't stop cleanly")
  }
}
