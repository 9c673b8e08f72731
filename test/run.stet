// A check of the built server, for what a simulation can't show: real sockets and files, and speed.
// It starts in an empty folder, with the program's path in PROGRAM and its address in URL.
import exec
import json { Json }
import settings
import web

data Login is Json { name: Text, password: Text }
data Session is Json { token: Text }
data Added is Json { id: Text }

const password = "a long password"

// Starts the server, and waits until it says that it's ready.
fn start() -> exec.Child {
  program = settings.program("PROGRAM") else panic("PROGRAM isn't set")
  options = exec.Start {
    output: :pipe,
    error: :inherit,
    env: [
      exec.Variable { name: "TREASURER_NAME", value: "tess" },
      exec.Variable { name: "TREASURER_PASSWORD", value: password },
    ],
    overrides: exec.any_environment(),
  }

  :started(server) = exec.start(program, options) else panic("the server didn't start")
  if Exec.stream(server, :output)?.next() is none { panic("the server didn't start") }
  server
}

fn log_in(url: Url, name: Str) -> web.Client {
  guest = web.Client { site: web.site(url) }
  session = guest.post_json<Session>("/login", json.encode(Login { name, password }))
  web.Client { site: web.site(url), auth: web.bearer_from_secret(copy session.token, url) }
}

fn main() {
  url = settings.url("URL") else panic("URL isn't set")
  server = start()
  tess = log_in(url, "tess")
  _ = tess.post_json<Added>("/purposes", `{"name":"Roof"}`)
  if exec.stop(server, :term, 10s) is not :exited(0) { panic("the server didn't stop cleanly") }
}
