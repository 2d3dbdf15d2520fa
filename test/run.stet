// A short check of the built server, on real sockets, files and time. slow/largest_campus.stet
// fills it to its quotas.
//
// It runs in an empty folder, with the program's path in PROGRAM, a free port in PORT, and its
// address in URL.
import exec
import json { Json }
import settings
import tasks
import web

data Session is Json { token: Text }
data Job is Json { status: Text }

// Starts the server, and waits until it says that it's ready.
fn start() -> exec.Child {
  program = settings.program("PROGRAM") else panic("PROGRAM isn't set")
  options = exec.Start {
    output: :pipe,
    error: :inherit,
    overrides: exec.any_environment(),
    settings: [
      exec.EnvVar { name: "SUPERVISOR_NAME", value: "sue" },
      exec.EnvVar { name: "SUPERVISOR_PASSWORD", value: "a long password" },
    ],
  }

  :started(server) = exec.start(program, options) else panic("the server didn't start")
  if Exec.stream(server, :output)?.next() is none { panic("the server didn't start") }
  server
}

fn put(api: web.Client, path: Url, body: json.Whole) {
  _ = api.request(path, web.Request { method: "PUT", body: :json(body) })
}

fn book(api: web.Client, ends: Moment) {
  lecture = json.object().put("room", "a").put("title", "Optics").put("starts", ends - 2h)
  put(api, "/lectures/optics", lecture.put("ends", ends).finish())
}

fn return_status(api: web.Client) -> Text { api.get_json<Job>("/jobs/2").status }

fn main() {
  url = settings.url("URL") else panic("URL isn't set")
  var api = web.Client { site: web.site(url) }, server = start()
  token = api.post_json<Session>("/login", `{"name":"sue","password":"a long password"}`).token
  api.auth = web.bearer_from_secret(copy token, url)
  for room in ["a", "b"] { put(api, "/rooms/{room}", `{"name":"Hall"}`) }
  put(api, "/walkways/a/b", `{"seconds":0}`)
  _ = api.post("/items", :json(`{"id":"mic-a","kind":"microphone","plug":"xlr","home":"a"}`))
  _ = api.post("/items", :json(`{"id":"mic-b","kind":"microphone","plug":"xlr","home":"b"}`))
  book(api, ends: Clock.now() + 1h)

  _ = api.post("/items/mic-a/fault", :json(`{}`))
  _ = api.post("/jobs/1/claim", :empty)
  _ = api.post("/jobs/1/collect", :json(`{"item":"mic-b"}`))
  _ = api.post("/jobs/1/deliver", :empty)

  // The loan is really on the disk.
  _ = exec.stop(server, :kill, 0s)
  server = start()
  if return_status(api) != "waiting" { panic("the loan is lost") }

  // The return job opens by itself when the lecture ends.
  book(api, ends: Clock.now() + 1s)
  deadline = Clock.monotonic() + 30s
  while return_status(api) != "open" {
    if Clock.monotonic() > deadline { panic("the return job never opened") }
    _ = tasks.sleep(100ms)
  }

  if exec.stop(server, :term, 10s) is not :exited(0) { panic("the server didn't stop cleanly") }
}
