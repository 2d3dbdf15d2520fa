// Every write runs the dispatcher, and is refused if it takes too long. This gives the built server
// as many faults and items as its quotas allow, with no whole substitute to be had, so that each
// search has to look at everything. Whatever the cause of the shortage, people must still be able
// to log in and to report a fault. So must they when every fault needs a second fetch. Last, one
// person holds the return of every item, and the risks still have to be listed.
import json
import web
import ./harness { add_adapter, add_microphone, log_in, put, repeat, start, stop }

const halls = 5
const rooms = 500
const faults = 500
const spares = 4_500

// What's wrong with the spares, and the data folder of the server that has them.
table Shortage    | folder: Setting   | has_stopgaps: Bool {
  other_plug      | "other-plug"      | false  // They have one plug, and no adapter takes it.
  wrong_adapters  | "wrong-adapters"  | false  // Adapters join 31 plugs, but not the halls'.
  too_far         | "too-far"         | false  // They fit, but are hours away.
  too_far_adapted | "too-far-adapted" | false  // The same, through adapters.
  scattered       | "scattered"       | false  // A substitute takes too many rooms.
  needed          | "needed"          | true   // They fit, but their own rooms need them soon.
  needed_adapted  | "needed-adapted"  | true   // The same, with adapters beside them.
  needed_apart    | "needed-apart"    | true   // The same, with the last adapters elsewhere.
  distant_whole   | "distant-whole"   | true   // Stopgaps are near, and whole ones far away.
}

fn add_spare(api: web.Client, shortage: Shortage, i: Int) {
  (id, home) = ("spare-{i}", "r{halls + i * 37 % (rooms - halls)}")
  match shortage {
    :other_plug => add_microphone(api, id, "trs", home)
    :too_far | :needed => add_microphone(api, id, "xlr", home)
    :too_far_adapted if i == 0 => add_adapter(api, id, "plug-0", "xlr", "r{rooms - 1}")
    :distant_whole if i >= spares - faults => add_microphone(api, id, "xlr", "r{rooms - 1}")
    :distant_whole if i % 2 == 0 => add_microphone(api, id, "plug-{i % (rooms - halls) % 31}", home)
    :distant_whole => add_adapter(api, id, "plug-{i % (rooms - halls) % 31}", "xlr", home)
    :needed_adapted if i < 1_000 => add_adapter(api, id, "plug-{i % 31}", "xlr", home)
    :needed_apart if i < 1_000 => add_adapter(api, id, "plug-{i % 31}", "xlr", "r{halls}")
    :needed_apart if home == "r{halls}" => add_microphone(api, id, "trs", home)
    :scattered if i < 3 => {
      add_adapter(
        api,
        id,
        ["plug-0", "one", "two"][i],
        ["one", "two", "xlr"][i],
        "r{rooms - 1 - i}",
      )
    }
    else => if i % 2 == 0 {
      add_microphone(api, id, "plug-{i % 31}", home)
    } else {
      add_adapter(api, id, "plug-{i % 31}", "plug-{i / 31 % 31}", home)
    }
  }
}

// The halls come first along a corridor, and the other rooms have the spares.
fn build_campus(api: web.Client, shortage: Shortage) {
  repeat(rooms, i => put(api, "/rooms/r{i}", `{"name":"Room"}`))
  repeat(rooms - 1, i => put(api, "/walkways/r{i}/r{i + 1}", `{"seconds":1}`))
  seconds = match shortage {
    :too_far | :too_far_adapted => 7_200
    :scattered => 300
    :other_plug | :wrong_adapters | :needed | :needed_adapted | :needed_apart | :distant_whole => 1
  }

  if shortage is :distant_whole {
    put(api, "/walkways/r{rooms - 2}/r{rooms - 1}", `{"seconds":400}`)
  }

  put(api, "/walkways/r{halls - 1}/r{halls}", json.object().put("seconds", seconds).finish())

  repeat(faults, i => add_microphone(api, "mic-{i}", "xlr", "r{i % halls}"))
  repeat(spares, i => add_spare(api, shortage, i))
}

fn book(api: web.Client, id: Int, room: Int, starts: Moment, length: Duration) {
  lecture = json.object().put("room", "r{room}").put("title", "Optics").put("starts", starts)
  put(api, "/lectures/{id}", lecture.put("ends", starts + length).finish())
}

// Gives each hall two lectures within the hour. For stopgaps, every lender is needed as the first
// one ends, apart from the far store.
fn book_lectures(api: web.Client, shortage: Shortage) {
  has_store = shortage is :distant_whole
  first = Clock.now() + if shortage.has_stopgaps and not has_store { 5m } else { 0m }
  length = if shortage.has_stopgaps { 50m } else { 30m }
  if shortage.has_stopgaps {
    lenders = rooms - halls - if has_store { 1 } else { 0 }
    repeat(lenders, i => book(api, 2 * halls + i, halls + i, first + length, length))
  }

  for i in 0..2 * halls { book(api, i, i % halls, first + i / halls * length, length) }
}

fn report_fault(api: web.Client, i: Int) { _ = api.post("/items/mic-{i}/fault", :json(`{}`)) }

fn endure(shortage: Shortage) {
  server = start(shortage.folder)
  api = log_in()
  build_campus(api, shortage)
  repeat(faults - 1, i => report_fault(api, i))
  book_lectures(api, shortage)

  report_fault(log_in(), faults - 1)
  jobs = api.get_json<json.Tree>("/jobs").at("jobs").items().count()
  expected = if shortage is :distant_whole {
    (2 * faults, 0)
  } else if shortage.has_stopgaps {
    (faults, faults / halls)
  } else {
    (0, 0)
  }

  if (jobs, count_problems(api, "stopgap_unclaimed")) != expected {
    panic("the shortage isn't the one that was meant")
  }

  stop(server)
}

// Counts those of the most urgent lecture.
fn count_problems(api: web.Client, reason: Str) -> Size {
  risks = api.get_json<json.Tree>("/risks")
  risks.at("risks")
    .item(0)
    .at("problems")
    .items()
    .filter(problem => problem.at("reason").text() == reason).size
}

// Every room's items are lying next door. Only the returns to the first two rooms clash, so each of
// the others has to be timed against all the rest.
fn hold_every_return() {
  server = start("returns")
  api = log_in()
  items = faults + spares
  repeat(rooms, i => put(api, "/rooms/r{i}", `{"name":"Room"}`))
  repeat(rooms - 1, i => put(api, "/walkways/r{i}/r{i + 1}", `{"seconds":1}`))
  repeat(items, i => {
    add_microphone(api, "mic-{i}", "xlr", "r{i % rooms}")
    put(api, "/items/mic-{i}/room", json.object().put("room", "r{(i + 1) % rooms}").finish())
  })

  repeat(items, i => { _ = api.post("/jobs/{i + 1}/claim", :json(`{}`)) })
  now = Clock.now()
  repeat(rooms, i => book(api, i, i, now + if i < 2 { 9m } else { 2h }, 1h))
  if count_problems(api, "returns_clash") != items / rooms { panic("a clash is missed") }
  stop(server)
}

fn main() {
  var failures = 0
  for shortage in Shortage.all {
    endure(shortage) catch e {
      Log.line("{shortage.name}: {e}")
      failures += 1
    }
  }

  if failures > 0 { panic("a request was refused") }

  hold_every_return()
}
