// Tries the built server, for what a simulation can't show: real sockets and files.
import exec
import json { Json }
import settings
import web

data Session is Json { token: Text }

// Starts the server, and waits until it says that it's ready.
fn start() -> exec.Child {
  program = settings.program("PROGRAM") else panic("PROGRAM isn't set")
  options = exec.Start {
    output: :pipe,
    error: :inherit,
    env: [
      exec.Variable { name: "OWNER_NAME", value: "omar" },
      exec.Variable { name: "OWNER_PASSWORD", value: "a long password" },
    ],
    overrides: exec.any_environment(),
  }

  :started(server) = exec.start(program, options) else panic("the server didn't start")
  if Exec.stream(server, :output)?.next() is none { panic("the server didn't start") }
  server
}

fn log_in() -> web.Client {
  url = settings.url("URL") else panic("URL isn't set")
  var api = web.Client { site: web.site(url) }
  token = api.post_json<Session>("/login", `{"name":"omar","password":"a long password"}`).token
  api.auth = web.bearer_from_secret(copy token, url)
  api
}

fn main() {
  var server = start()
  api = log_in()
  _ = api.request("/points-table", web.Request {
    method: "PUT",
    body: :json(`{"bands":[{"kind":"SLUB","points":1}]}`),
  })

  // The table is really on the disk.
  _ = exec.stop(server, :kill, 0s)
  server = start()
  _ = api.get("/points-table")
  if exec.stop(server, :term, 10s) is not :exited(0) { panic("the server didn't stop cleanly") }
}
