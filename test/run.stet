// A short check of the built server, on real sockets, files and time. slow/largest_campus.stet
// fills it to its quotas.
import exec
import json { Json }
import tasks
import web
import ./harness { add_microphone, log_in, put, start, stop }

data Job is Json { status: Text }

fn book(api: web.Client, ends: Moment) {
  lecture = json.object().put("room", "a").put("title", "Optics").put("starts", ends - 2h)
  put(api, "/lectures/optics", lecture.put("ends", ends).finish())
}

fn return_status(api: web.Client) -> Text { api.get_json<Job>("/jobs/2").status }

fn main() {
  var server = start(shows_log: true)
  api = log_in()
  for room in ["a", "b"] { put(api, "/rooms/{room}", `{"name":"Hall"}`) }
  put(api, "/walkways/a/b", `{"seconds":0}`)
  for room in ["a", "b"] { add_microphone(api, "mic-{room}", "xlr", room) }
  book(api, ends: Clock.now() + 1h)

  _ = api.post("/items/mic-a/fault", :json(`{}`))
  _ = api.post("/jobs/1/claim", :empty)
  _ = api.post("/jobs/1/collect", :json(`{"item":"mic-b"}`))
  _ = api.post("/jobs/1/deliver", :empty)

  // The loan is really on the disk.
  _ = exec.stop(server, :kill, 0s)
  server = start(shows_log: true)
  if return_status(api) != "waiting" { panic("the loan is lost") }

  // The return job opens by itself when the lecture ends.
  book(api, ends: Clock.now() + 1s)
  deadline = Clock.monotonic() + 30s
  while return_status(api) != "open" {
    if Clock.monotonic() > deadline { panic("the return job never opened") }
    _ = tasks.sleep(100ms)
  }

  stop(server)
}
