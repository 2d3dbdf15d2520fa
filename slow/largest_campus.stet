// Fills the built server to its quotas, and checks that it still answers, and keeps it all through
// a kill. Half of the halls have two broken microphones and two lectures that need them, and every
// spare needs an adapter.
//
// It runs in an empty folder, with the program's path in PROGRAM, and a free port in PORT and URL.
import error
import exec
import json { Json }
import settings
import tasks
import web

const rooms = 500
const busy_halls = 250

data Session is Json { token: Text }

// Starts the server, and waits until it says that it's ready.
fn start() -> exec.Child {
  program = settings.program("PROGRAM") else panic("PROGRAM isn't set")
  options = exec.Start {
    output: :pipe,
    overrides: exec.any_environment(),
    settings: [
      exec.EnvVar { name: "SUPERVISOR_NAME", value: "sue" },
      exec.EnvVar { name: "SUPERVISOR_PASSWORD", value: "a long password" },
    ],
  }

  :started(server) = exec.start(program, options) else panic("the server didn't start")
  if Exec.stream(server, :output)?.next() is none { panic("the server didn't start") }
  server
}

// Calls `send` for each of `count` numbers, 16 at a time, and prints how long that took.
fn repeat(what: Str, count: Size, send: concurrent fn(Int) fails error.Error) {
  began = Clock.monotonic()
  _ = tasks.map_index(16, lane => {
    for i in lane..count by 16 { send(i) }
  })

  Console.print("{count} {what}: {Clock.monotonic() - began}")
}

fn put(body: json.Whole) -> web.Request { web.Request { method: "PUT", body: :json(body) } }

fn lecture(room: Int, starts: Moment) -> Text {
  body = json.object().put("room", "r{room}").put("title", "x".repeat(200))
  body.put("starts", starts).put("ends", starts + 50m).finish()
}

fn item(i: Int) -> Text {
  body = json.object().put("id", "i{i}")
  if i < 2 * busy_halls {
    return body
      .put("kind", "microphone")
      .put("plug", "xlr")
      .put("home", "r{i % busy_halls}")
      .finish()
  }

  spare = body.put("home", "r{busy_halls + i % busy_halls}")
  if i < 4_000 {
    return spare.put("kind", "microphone").put("plug", "trs").finish()
  }

  spare.put("kind", "adapter").put("socket", "trs").put("plug", "xlr").finish()
}

fn count(api: web.Client, path: Url, field: Str) -> Int {
  began = Clock.monotonic()
  found = api.get_json<json.Tree>(path).at(field).items().count()
  Console.print("{found} {field}: {Clock.monotonic() - began}")
  found
}

fn main() {
  url = settings.url("URL") else panic("URL isn't set")
  later_lectures = 200_000 - 2 * busy_halls
  var client = web.Client { site: web.site(url) }, server = start()
  token = client.post_json<Session>("/login", `{"name":"sue","password":"a long password"}`).token
  client.auth = web.bearer_from_secret(copy token, url)
  api = client

  now = Clock.now()
  repeat("rooms", rooms, i => { _ = api.request("/rooms/r{i}", put(`{"name":"Hall"}`)) })
  repeat("walkways", 5_000, i => {
    (from, to) = (i % rooms, (i % rooms + 1 + i / rooms * 23) % rooms)
    _ = api.request(
      "/walkways/r{from}/r{to}",
      put(json.object().put("seconds", 10 + i % 41).finish()),
    )
  })

  repeat("items", 5_000, i => { _ = api.post("/items", :json(item(i))) })
  repeat("later lectures", later_lectures, i => {
    _ = api.request("/lectures/later{i}", put(lecture(i % rooms, now + 3h + i / rooms * 50m)))
  })

  repeat("pressing lectures", 2 * busy_halls, i => {
    _ = api.request("/lectures/soon{i}", put(lecture(i % busy_halls, now + i / busy_halls * 50m)))
  })

  repeat("faults", 2 * busy_halls, i => { _ = api.post("/items/i{i}/fault", :json(`{}`)) })

  if api.send("/rooms/extra", put(`{"name":"Hall"}`)).status() != some(409) { panic("no quota") }
  repeat("claims", 1, _ => { _ = api.post("/jobs/1/claim", :json(`{}`)) })
  _ = api.post("/people", :json(`{"name":"una","password":"another password","role":"technician"}`))
  repeat("handovers", 1, _ => { _ = api.post("/jobs/1/handover", :json(`{"to":"una"}`)) })

  _ = exec.stop(server, :kill, 0s)
  server = start()
  if api.get_json<json.Tree>("/jobs/1").at("technician").text() != "una" {
    panic("the handover is lost")
  }

  if count(api, "/jobs", "jobs") != 2 * busy_halls { panic("a fault has no job") }
  if count(api, "/faults", "items") != 2 * busy_halls { panic("a fault is lost") }
  if count(api, "/risks?hours=336&limit=1000", "risks") != 1_000 { panic("a risk is missed") }
  if count(api, "/rooms/r0", "neighbors") != rooms - 1 { panic("a room is out of reach") }
  if count(api, "/walkways", "walkways") != 5_000 { panic("a walkway is lost") }
  if exec.stop(server, :term, 10s) is not :exited(0) { panic("the server didn't stop cleanly") }
}
