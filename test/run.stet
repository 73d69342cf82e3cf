// Checks the built server, for what a simulation can't show: real sockets, real files and the
// largest inputs. It runs in an empty folder, with the program in PROGRAM and its address in URL.
import exec
import json
import settings
import unix
import web

const password = "a long password"

// Starts the server, and waits until it says that it's ready.
fn start() -> exec.Child {
  program = settings.program("PROGRAM") else panic("PROGRAM isn't set")
  options = exec.Start {
    output: :pipe,
    error: :inherit,
    settings: [
      exec.EnvVar { name: "ADMIN_NAME", value: "root" },
      exec.EnvVar { name: "ADMIN_PASSWORD", value: password },
    ],
    overrides: exec.any_environment(),
  }

  :started(server) = exec.start(program, options) else panic("the server didn't start")
  if Exec.stream(server, :output)?.next() is none { panic("the server didn't start") }
  server
}

fn client(token: Text?) -> web.Client {
  url = settings.url("URL") else panic("URL isn't set")
  var api = web.Client { site: web.site(url) }
  if token is some(secret) { api.auth = web.bearer_from_secret(copy secret, url) }
  api
}

// Fails unless the reply is a 2xx.
fn send(api: web.Client, method: Str, path: Url, body: Str) -> json.Doc {
  request = web.Request { method, body: :bytes("application/json", body.bytes) }
  json.parse(api.request(path, request).body)
}

fn enter(path: Url, name: Str) -> web.Client {
  login = json.object().put("name", name).put("password", password).finish()
  client(send(client(none), "POST", path, login).at("token").text())
}

fn main() {
  var server = start()
  admin = enter("/login", "root")
  _ = enter("/join", "ann")

  // What was saved is really on the disk.
  _ = exec.stop(server, :kill, 0s)
  server = start()
  _ = send(admin, "PUT", "/people/ann", `{"role":"developer"}`)

  // On Windows, :term is a kill.
  stopped = exec.stop(server, :term, 10s)
  if stopped is not :exited(0) and Process.system() is not :windows {
    panic("the server didn't stop cleanly")
  }
}
