// Fills the built server to its quotas, and checks that it still answers, and keeps it all through
// a kill. Half of the halls have two broken microphones and two lectures that need them, and every
// spare needs an adapter.
import error
import exec
import json
import web
import ../test/harness { add_adapter, add_microphone, log_in, put, start, stop }

const rooms = 500
const busy_halls = 250

// Calls `send` for each of `count` numbers, and prints how long that took.
fn timed(what: Str, count: Size, send: concurrent fn(Int) fails error.Error) {
  began = Clock.monotonic()
  harness.repeat(count, send)
  Console.print("{count} {what}: {Clock.monotonic() - began}")
}

fn lecture(room: Int, starts: Moment) -> Text {
  body = json.object().put("room", "r{room}").put("title", "x".repeat(200))
  body.put("starts", starts).put("ends", starts + 50m).finish()
}

fn add_item(api: web.Client, i: Int) {
  store = "r{busy_halls + i % busy_halls}"
  if i < 2 * busy_halls {
    add_microphone(api, "i{i}", "xlr", "r{i % busy_halls}")
  } else if i < 4_000 {
    add_microphone(api, "i{i}", "trs", store)
  } else {
    add_adapter(api, "i{i}", "trs", "xlr", store)
  }
}

fn count(api: web.Client, path: Url, field: Str) -> Int {
  began = Clock.monotonic()
  found = api.get_json<json.Tree>(path).at(field).items().count()
  Console.print("{found} {field}: {Clock.monotonic() - began}")
  found
}

fn main() {
  later_lectures = 200_000 - 2 * busy_halls
  var server = start()
  api = log_in()

  now = Clock.now()
  timed("rooms", rooms, i => put(api, "/rooms/r{i}", `{"name":"Hall"}`))
  timed("walkways", 5_000, i => {
    (from, to) = (i % rooms, (i % rooms + 1 + i / rooms * 23) % rooms)
    put(api, "/walkways/r{from}/r{to}", json.object().put("seconds", 10 + i % 41).finish())
  })

  timed("items", 5_000, i => add_item(api, i))
  timed("later lectures", later_lectures, i => {
    put(api, "/lectures/later{i}", lecture(i % rooms, now + 3h + i / rooms * 50m))
  })

  timed("pressing lectures", 2 * busy_halls, i => {
    put(api, "/lectures/soon{i}", lecture(i % busy_halls, now + i / busy_halls * 50m))
  })

  timed("faults", 2 * busy_halls, i => { _ = api.post("/items/i{i}/fault", :json(`{}`)) })

  one_more = web.Request { method: "PUT", body: :json(`{"name":"Hall"}`) }
  if api.send("/rooms/extra", one_more).status() != some(409) { panic("no quota") }
  timed("claims", 1, _ => { _ = api.post("/jobs/1/claim", :json(`{}`)) })
  _ = api.post("/people", :json(`{"name":"una","password":"another password","role":"technician"}`))
  timed("handovers", 1, _ => { _ = api.post("/jobs/1/handover", :json(`{"to":"una"}`)) })

  _ = exec.stop(server, :kill, 0s)
  server = start()
  if api.get_json<json.Tree>("/jobs/1").at("technician").text() != "una" {
    panic("the handover is lost")
  }

  if count(api, "/jobs", "jobs") != 2 * busy_halls { panic("a fault has no job") }
  if count(api, "/faults", "items") != 2 * busy_halls { panic("a fault is lost") }
  if count(api, "/risks?hours=336&limit=1000", "risks") != 1_000 { panic("a risk is missed") }
  if count(api, "/rooms/r0", "neighbors") != rooms - 1 { panic("a room is out of reach") }
  if count(api, "/walkways", "walkways") != 5_000 { panic("a walkway is lost") }
  stop(server)
}
