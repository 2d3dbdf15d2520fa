import ./helpers { adapter, at, break_item, corridor, lecture, microphone, person }
import ./work

// Runs the dispatcher, and describes each loan by its hall, its parts and its end in minutes.
fn loans_at(edit state: State, time: Duration) -> List<Text> {
  run(edit state, at(time))
  state.loans.all().values().map(loan => {
    "{loan.hall}: {loan.parts.map(part => part.item).join("+")} until {(loan.until - at(0s)) / 1m}"
  })
}

test "the nearest idle hall lends, if the item can be back in time" {
  var state = corridor()
  state.lectures.put("next-door", lecture("b", 66m, 2h))  // a minute's walk, and five to set up
  expect loans_at(edit state, 10m) == ["a: mic-b until 60"]

  state.lectures.put("next-door", lecture("b", 66m - 1s, 2h))
  expect loans_at(edit state, 10m) == ["a: mic-c until 60"]
  expect state.loans.all().keys() == [1]
}

test "a hall that's in use lends nothing until its lecture ends" {
  var state = corridor()
  state.lectures.put("next-door", lecture("b", 0m, 20m))
  break_item(edit state, "mic-c")
  expect loans_at(edit state, 5m).is_empty()
  expect state.alarm.get(0) == at(20m)
  expect loans_at(edit state, 20m - 1s).is_empty()
  expect loans_at(edit state, 20m) == ["a: mic-b until 60"]
  expect state.alarm.get(0) == at(58m)
}

test "an adapter has to be as free to borrow as the microphone" {
  var state = corridor()
  state.items.put("mic-b", microphone("b", "trs"))
  state.items.put("lead-c", adapter("c", "trs", "xlr"))
  state.items.put("lead-store", adapter("store", "trs", "xlr"))
  state.items.remove("mic-c")
  expect loans_at(edit state, 0m) == ["a: mic-b+lead-c until 60"]

  state.lectures.put("busy", lecture("c", 30m, 40m))
  expect loans_at(edit state, 0m) == ["a: mic-b+lead-store until 60"]

  break_item(edit state, "lead-store")
  expect loans_at(edit state, 0m).is_empty()
}

test "nothing is borrowed that can't be reached, or can't be fetched before the lecture ends" {
  var state = corridor()
  expect loans_at(edit state, 58m - 1s) == ["a: mic-b until 60"]
  expect loans_at(edit state, 58m).is_empty()

  state.walkways.remove(("a", "b"))
  expect loans_at(edit state, 0m).is_empty()
}

test "of two lenders as near, the one that's needed later is chosen" {
  var state = corridor()
  state.walkways.put(("b", "c"), walking.Walkway { seconds: 0 })
  state.lectures.put("soon", lecture("b", 2h, 3h))
  expect loans_at(edit state, 0m) == ["a: mic-c until 60"]

  state.lectures.put("sooner", lecture("c", 90m, 2h))
  expect loans_at(edit state, 0m) == ["a: mic-b until 60"]
}

test "a streamed lecture takes the only spare from a job that nobody has claimed" {
  var state = corridor()
  state.lectures.put("live", lecture("c", 5m, 50m, is_streamed: true))
  expect loans_at(edit state, 10m) == ["a: mic-b until 60"]

  break_item(edit state, "mic-c")
  expect loans_at(edit state, 10m) == ["c: mic-b until 50"]
}

test "a replacement is planned an hour before a later lecture" {
  var state = corridor()
  state.lectures.put("optics", lecture("a", 5h, 6h))
  expect loans_at(edit state, 0m).is_empty() and state.alarm.get(0) == at(4h)
  expect loans_at(edit state, 4h) == ["a: mic-b until 360"]
  expect loans_at(edit state, 6h).is_empty() and state.alarm.size() == 0
}

test "a loan stretches over the next lecture, unless its lender needs it back" {
  var state = corridor()
  state.lectures.put("second", lecture("a", 1h, 2h))
  expect loans_at(edit state, 10m) == ["a: mic-b until 120"]

  state.lectures.put("next-door", lecture("b", 90m, 2h))
  expect loans_at(edit state, 10m) == ["a: mic-b until 60", "a: mic-c until 120"]
}

// The corridor, in which Tom has claimed the job of fetching hall b's microphone.
fn claimed() -> State {
  var state = corridor()
  run(edit state, at(0m))
  work.claim_job(edit state, 1, person("tom"))
  state
}

test "a claimed job keeps its parts, even from a streamed lecture" {
  var state = claimed()
  state.lectures.put("live", lecture("c", 5m, 50m, is_streamed: true))
  break_item(edit state, "mic-c")
  expect loans_at(edit state, 10m) == ["a: mic-b until 60"]
}

test "a claimed job is called off if its part breaks, or its lender is booked" {
  var state = claimed()
  if each(true, false) {
    break_item(edit state, "mic-b")
  } else {
    state.lectures.put("new", lecture("b", 30m, 2h))
  }

  expect loans_at(edit state, 1m) == ["a: mic-c until 60"] and not state.loans.has(1)
}

test "a claimed job is called off if the fault is mended, or the lecture is canceled" {
  var state = claimed()
  if each(true, false) {
    state.items.put("mic-a", microphone("a"))
  } else {
    state.lectures.remove("optics")
  }

  expect loans_at(edit state, 1m).is_empty()
}

test "with no time to gather a microphone and its adapter, one that fits is fetched from farther" {
  var state = corridor()
  state.walkways.put(("a", "store"), walking.Walkway { seconds: 150 })
  state.items.put("mic-b", microphone("b", "trs"))
  state.items.put("lead", adapter("store", "trs", "xlr"))
  expect loans_at(edit state, 52m) == ["a: mic-b+lead until 60"]
  expect loans_at(edit state, 53m) == ["a: mic-c until 60"]
}
