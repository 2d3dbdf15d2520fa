// A short check of the built server, on real sockets and files.
//
// It runs in an empty folder, with the program's path in PROGRAM, a free port in PORT, and its
// address in URL.
import exec
import json { Json }
import settings
import web

data Session is Json { token: Text }

// Starts the server, and waits until it says that it's ready.
fn start() -> exec.Child {
  program = settings.program("PROGRAM") else panic("PROGRAM isn't set")
  options = exec.Start {
    output: :pipe,
    error: :inherit,
    overrides: exec.any_environment(),
    settings: [
      exec.EnvVar { name: "SUPERVISOR_NAME", value: "sue" },
      exec.EnvVar { name: "SUPERVISOR_PASSWORD", value: "a long password" },
    ],
  }

  :started(server) = exec.start(program, options) else panic("the server didn't start")
  if Exec.stream(server, :output)?.next() is none { panic("the server didn't start") }
  server
}

fn main() {
  url = settings.url("URL") else panic("URL isn't set")
  var api = web.Client { site: web.site(url) }, server = start()
  token = api.post_json<Session>("/login", `{"name":"sue","password":"a long password"}`).token
  api.auth = web.bearer_from_secret(copy token, url)
  _ = api.request("/rooms/a", web.Request { method: "PUT", body: :json(`{"name":"Hall A"}`) })

  // The room is really on the disk.
  _ = exec.stop(server, :kill, 0s)
  server = start()
  if api.get_json<json.Tree>("/rooms").at("rooms").items().count() != 1 {
    panic("the room is lost")
  }

  if exec.stop(server, :term, 10s) is not :exited(0) { panic("the server didn't stop cleanly") }
}
