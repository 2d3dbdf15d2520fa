// Builds a small campus for tests that need no server. Their times count from 1970.
import ./access { Person }
import ./fittings { Fitting }
import ./items { Fault, Item }
import ./rooms { Room }
import ./state { State }
import ./timetable { Lecture }
import ./walking { Walkway }
import ./work

pub fn at(time: Duration) -> Moment { Moment.epoch() + time }

pub fn lecture(room: Str, starts: Duration, ends: Duration, is_streamed: Bool = false) -> Lecture {
  Lecture { room, title: "Optics", starts: at(starts), ends: at(ends), is_streamed }
}

pub fn microphone(home: Str, plug: Str = "xlr") -> Item {
  Item { fitting: Fitting { intake: :device("microphone"), plug }, home }
}

pub fn adapter(home: Str, socket: Str, plug: Str) -> Item {
  Item { fitting: Fitting { intake: :adapter(socket), plug }, home }
}

pub fn break_item(edit state: State, id: Str) {
  fault = Fault { note: "", reported_by: "lea", reported_at: Moment.epoch() }
  expect state.items.update(id, item => { item.fault = fault })
}

// A corridor: a, a minute to b, two more to c, and seven more to the store. Each hall has a
// microphone. Hall a's is broken, and it has a lecture for the first hour.
pub fn corridor() -> State {
  var state = State {}
  for room in ["a", "b", "c", "store"] { state.rooms.put(room, Room { name: "Room" }) }
  state.walkways.put(("a", "b"), Walkway { seconds: 60 })
  state.walkways.put(("b", "c"), Walkway { seconds: 120 })
  state.walkways.put(("c", "store"), Walkway { seconds: 420 })
  for hall in ["a", "b", "c"] { state.items.put("mic-{hall}", microphone(hall)) }
  state.lectures.put("optics", lecture("a", 0h, 1h))
  break_item(edit state, "mic-a")
  state
}

pub fn person(name: Str) -> Person { Person { id: name, name } }

// Tom claims the fetch, collects its one item at this time, and delivers it.
pub fn carry_out_fetch(edit state: State, job: Int, item: Str, time: Duration) {
  work.claim_job(edit state, job, person("tom"))
  work.collect(edit state, job, item, person("tom"), at(time))
  work.deliver(edit state, job, person("tom"))
}
