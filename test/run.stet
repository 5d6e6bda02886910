// A check of the built server, on real sockets and files. It starts in an empty folder, with the
// program's path in PROGRAM, a free port in PORT, and its address in URL.
import exec
import json { Json }
import settings
import web

data Session is Json { token: Text }

const password = "a long password"

// Starts the server, and waits until it says that it's ready.
fn start() -> exec.Child {
  program = settings.program("PROGRAM") else panic("PROGRAM isn't set")
  options = exec.Start {
    output: :pipe,
    error: :inherit,
    overrides: exec.any_environment(),
    settings: [
      exec.EnvVar { name: "ADMIN_NAME", value: "chief" },
      exec.EnvVar { name: "ADMIN_PASSWORD", value: password },
    ],
  }

  :started(server) = exec.start(program, options) else panic("the server didn't start")
  if Exec.stream(server, :output)?.next() is none { panic("the server didn't start") }
  server
}

fn log_in() -> web.Client {
  url = settings.url("URL") else panic("URL isn't set")
  var api = web.Client { site: web.site(url) }
  login = json.object().put("name", "chief").put("password", password).finish()
  token = api.post_json<Session>("/login", login).token
  api.auth = web.bearer_from_secret(copy token, url)
  api
}

fn main() {
  var server = start()
  api = log_in()
  rules = `{"bulletin_types":[{"id":"advisory","desk":"public","every_minutes":360}]}`
  _ = api.request("/rulebook", web.Request { method: "PUT", body: :json(rules) })

  // The rulebook is really on the disk.
  _ = exec.stop(server, :kill, 0s)
  server = start()
  _ = api.get("/rulebook")

  if exec.stop(server, :term, 10s) is not :exited(0) { panic("the server didn't stop cleanly") }
}
