import ./helpers { adapter, at, break_item, carry_out_fetch, corridor, lecture, microphone, person }
import ./rooms { Room }
import ./work

// Runs the dispatcher, and describes each loan by its hall, its parts and its end in minutes.
fn loans_at(edit state: State, time: Duration) -> List<Text> {
  run(edit state, at(time))
  state.loans.all().values().map(loan => {
    "{loan.hall}: {loan.parts.map(part => part.item).join("+")} until {(loan.until - at(0s)) / 1m}"
  })
}

test "the nearest idle hall lends, if the item can be back in time" {
  var state = corridor()
  state.lectures.put("next-door", lecture("b", 66m, 2h))  // a minute's walk, and five to set up
  expect loans_at(edit state, 10m) == ["a: mic-b until 60"]

  state.lectures.put("next-door", lecture("b", 66m - 1s, 2h))
  expect loans_at(edit state, 10m) == ["a: mic-c until 60"]
  expect state.loans.all().keys() == [1]
}

test "a hall that's in use lends nothing until its lecture ends" {
  var state = corridor()
  state.lectures.put("next-door", lecture("b", 0m, 20m))
  break_item(edit state, "mic-c")
  expect loans_at(edit state, 5m).is_empty()
  expect state.alarm.get(0) == at(20m)
  expect loans_at(edit state, 20m - 1s).is_empty()
  expect loans_at(edit state, 20m) == ["a: mic-b until 60"]
  expect state.alarm.get(0) == at(58m)
}

test "an adapter has to be as free to borrow as the microphone" {
  var state = corridor()
  state.items.put("mic-b", microphone("b", "trs"))
  state.items.put("lead-c", adapter("c", "trs", "xlr"))
  state.items.put("lead-store", adapter("store", "trs", "xlr"))
  state.items.remove("mic-c")
  expect loans_at(edit state, 0m) == ["a: mic-b+lead-c until 60"]

  state.lectures.put("busy", lecture("c", 30m, 40m))
  expect loans_at(edit state, 0m) == ["a: mic-b+lead-store until 60"]

  break_item(edit state, "lead-store")
  expect loans_at(edit state, 0m) == ["a: mic-b+lead-c until 20"]

  state.lectures.put("busy", lecture("c", 20m, 40m))
  expect loans_at(edit state, 0m).is_empty()
}

test "nothing is borrowed that can't be reached, or can't be fetched before the lecture ends" {
  var state = corridor()
  expect loans_at(edit state, 58m - 1s) == ["a: mic-b until 60"]
  expect loans_at(edit state, 58m).is_empty()

  state.walkways.remove(("a", "b"))
  expect loans_at(edit state, 0m).is_empty()
}

test "of two lenders as near, the one that's needed later is chosen" {
  var state = corridor()
  state.walkways.put(("b", "c"), walking.Walkway { seconds: 0 })
  state.lectures.put("soon", lecture("b", 2h, 3h))
  expect loans_at(edit state, 0m) == ["a: mic-c until 60"]

  state.lectures.put("sooner", lecture("c", 90m, 2h))
  expect loans_at(edit state, 0m) == ["a: mic-b until 60"]
}

test "a streamed lecture takes the only spare from a job that nobody has claimed" {
  var state = corridor()
  state.lectures.put("live", lecture("c", 5m, 50m, is_streamed: true))
  expect loans_at(edit state, 10m) == ["a: mic-b until 60"]

  break_item(edit state, "mic-c")
  expect loans_at(edit state, 10m) == ["c: mic-b until 50"]
}

test "a replacement is planned an hour before a later lecture" {
  var state = corridor()
  state.lectures.put("optics", lecture("a", 5h, 6h))
  expect loans_at(edit state, 0m).is_empty() and state.alarm.get(0) == at(4h)
  expect loans_at(edit state, 4h) == ["a: mic-b until 360"]
  expect loans_at(edit state, 6h).is_empty() and state.alarm.size() == 0
}

test "a loan stretches over the next lecture, unless its lender needs it back" {
  var state = corridor()
  state.lectures.put("second", lecture("a", 1h, 2h))
  expect loans_at(edit state, 10m) == ["a: mic-b until 120"]

  state.lectures.put("next-door", lecture("b", 90m, 2h))
  expect loans_at(edit state, 10m) == ["a: mic-b until 60", "a: mic-c until 120"]
}

// The corridor, in which Tom has claimed the job of fetching hall b's microphone.
fn claimed_next_door() -> State {
  var state = corridor()
  run(edit state, at(0m))
  work.claim_job(edit state, 1, person("tom"))
  state
}

test "a claimed job keeps its parts, even from a streamed lecture" {
  var state = claimed_next_door()
  state.lectures.put("live", lecture("c", 5m, 50m, is_streamed: true))
  break_item(edit state, "mic-c")
  expect loans_at(edit state, 10m) == ["a: mic-b until 60"]
}

test "a claimed job is called off if its part breaks, or its lender is booked too soon" {
  var state = claimed_next_door()
  if each(true, false) {
    break_item(edit state, "mic-b")
  } else {
    // It could stay from 2 till just short of 12.
    state.lectures.put("new", lecture("b", 20m - 1s, 2h))
  }

  expect loans_at(edit state, 1m) == ["a: mic-c until 60"] and not state.loans.has(1)
}

test "a claimed job is called off if the fault is mended, or the lecture is canceled" {
  var state = claimed_next_door()
  if each(true, false) {
    state.items.put("mic-a", microphone("a"))
  } else {
    state.lectures.remove("optics")
  }

  expect loans_at(edit state, 1m).is_empty()
}

test "with no time to gather a microphone and its adapter, one that fits is fetched from farther" {
  var state = corridor()
  state.walkways.put(("a", "store"), walking.Walkway { seconds: 150 })
  state.items.put("mic-b", microphone("b", "trs"))
  state.items.put("lead", adapter("store", "trs", "xlr"))
  expect loans_at(edit state, 52m) == ["a: mic-b+lead until 60"]
  expect loans_at(edit state, 53m) == ["a: mic-c until 60"]
}

test "of the rooms with a whole substitute, the nearest lends, then the fewest parts, then as ever" {
  var state = corridor()
  state.walkways.put(("a", "store"), walking.Walkway { seconds: 150 })
  state.items.put("mic-b", microphone("b", "usb"))
  state.items.put("mic-store", microphone("store", "usb"))
  state.items.put("first", adapter("store", "usb", "trs"))
  state.items.put("second", adapter("store", "trs", "xlr"))
  expect loans_at(edit state, 53m) == ["a: mic-store+first+second until 60"]

  state.walkways.put(("a", "store"), walking.Walkway { seconds: 180 })  // as far as c
  expect loans_at(edit state, 53m) == ["a: mic-c until 60"]

  state.items.put("spare", microphone("store"))
  state.lectures.put("later", lecture("c", 2h, 3h))
  expect loans_at(edit state, 53m) == ["a: spare until 60"]
}

// Runs the dispatcher, and describes each loan by its parts and its lecture.
fn jobs_at(edit state: State, time: Duration) -> List<Text> {
  run(edit state, at(time))
  state.loans.all().values().map(loan => {
    (id, _) = loan.lecture(state.lectures, at(time)) else panic("a loan has a lecture")
    "{loan.parts.map(part => part.item).join("+")} for {id}"
  })
}

// The corridor with one spare, in the store. With ten minutes of Optics left, Tom has claimed the
// job of fetching it for a quiz. That's shorter than the round trip, and follows straight on.
fn claimed_for_quiz() -> State {
  var state = corridor()
  for id in ["mic-b", "mic-c"] { state.items.remove(id) }
  state.items.put("spare", microphone("store"))
  state.lectures.put("quiz", lecture("a", 1h, 75m))
  expect jobs_at(edit state, 50m) == ["spare for quiz"]
  work.claim_job(edit state, 1, person("tom"))
  state
}

test "a job that's claimed for a later lecture doesn't keep a nearer spare from this one" {
  var state = claimed_for_quiz()
  state.items.put("mic-b", microphone("b"))
  expect jobs_at(edit state, 51m) == ["spare for quiz", "mic-b for optics"]
  expect loans_at(edit state, 51m) == ["a: spare until 75", "a: mic-b until 60"]
}

test "a claimed job follows its lecture when that's moved, even behind another" {
  var state = claimed_for_quiz()
  state.lectures.put("quiz", lecture("a", 70m, 85m))
  state.lectures.put("talk", lecture("a", 1h, 70m))
  expect jobs_at(edit state, 51m) == ["spare for quiz"]

  state.lectures.remove("quiz")
  expect jobs_at(edit state, 52m).is_empty()
}

test "a claimed job doesn't follow its lecture past the loan's end, even if it's kept on for it" {
  var state = corridor()
  state.lectures.put("optics", lecture("a", 0m, 20m))
  state.lectures.put("second", lecture("a", 20m, 40m))
  expect loans_at(edit state, 0m) == ["a: mic-b until 40"]
  work.claim_job(edit state, 1, person("tom"))
  state.lectures.put("optics", lecture("a", 45m, 1h))
  expect jobs_at(edit state, 1m) == ["mic-b for second"]
  expect loans_at(edit state, 1m) == ["a: mic-b until 60"]
}

test "a job that's claimed for a later lecture is called off if it can't serve that one" {
  var state = claimed_for_quiz()
  match each(0..4) {
    0 => state.lectures.remove("quiz")
    1 => state.lectures.put("quiz", lecture("b", 1h, 75m))
    2 => state.lectures.put("quiz", lecture("a", 24h, 25h))
    else => state.lectures.put("new", lecture("store", 80m, 2h))  // It could stay till 63.
  }

  expect jobs_at(edit state, 51m).is_empty()
}

test "a claimed job passes to the next lecture if its own is canceled, and stays with that" {
  var state = corridor()
  state.lectures.put("second", lecture("a", 1h, 2h))
  expect jobs_at(edit state, 0m) == ["mic-b for optics"]
  work.claim_job(edit state, 1, person("tom"))
  state.lectures.remove("optics")
  expect jobs_at(edit state, 1m) == ["mic-b for second"]

  state.lectures.put("optics", lecture("a", 0h, 1h))
  expect jobs_at(edit state, 2m) == ["mic-b for second", "mic-c for optics"]
}

test "a claimed fetch is timed from its farthest room, with a round trip to each other one" {
  var state = corridor()
  state.items.put("mic-b", microphone("b", "usb"))
  state.items.remove("mic-c")
  state.items.put("tip", adapter("c", "usb", "trs"))
  state.items.put("lead", adapter("store", "trs", "xlr"))
  expect jobs_at(edit state, 0m) == ["mic-b+tip+lead for optics"]
  work.claim_job(edit state, 1, person("tom"))
  expect jobs_at(edit state, 42m - 1s).size == 1 and state.alarm.get(0) == at(42m)  // 10 + 6 + 2
  expect jobs_at(edit state, 42m).is_empty()
}

test "a claimed fetch passes over a later lecture that it can't reach either" {
  var state = claimed_next_door()
  state.lectures.put("quiz", lecture("a", 1h, 65m))
  state.lectures.put("talk", lecture("a", 65m, 2h))
  expect state.loans.update(1, loan => { loan.until = at(2h) })
  state.items.remove("mic-c")
  state.walkways.put(("a", "b"), walking.Walkway { seconds: 600 })
  expect jobs_at(edit state, 55m) == ["mic-b for talk"]
}

test "a claimed fetch is called off if it can't arrive before its loan ends, or has no way there" {
  var state = claimed_next_door()
  state.items.remove("mic-c")
  if each(true, false) {
    state.lectures.put("optics", lecture("a", 0h, 2h))
    state.lectures.put("next-door", lecture("b", 66m, 2h))  // so that it can't be kept on
  } else {
    work.put_down(edit state, "mic-b", "store")
    state.walkways.remove(("c", "store"))
  }

  expect jobs_at(edit state, 59m).is_empty()
}

test "a substitute that's found for the next lecture is for this one while it can reach it" {
  var state = corridor()
  state.walkways.put(("a", "c"), walking.Walkway { seconds: 30 })
  state.walkways.put(("a", "store"), walking.Walkway { seconds: 120 })
  state.items.remove("mic-c")
  state.items.put("mic-b", microphone("b", "usb"))
  state.items.put("spare", microphone("store", "usb"))
  state.items.put("lead", adapter("store", "usb", "trs"))
  state.items.put("tip", adapter("c", "trs", "xlr"))
  state.lectures.put("second", lecture("a", 1h, 2h))
  state.lectures.put("next-door", lecture("b", 90m, 2h))

  // For Optics, the search finds mic-b and the adapters, which take seven minutes. These take five.
  expect jobs_at(edit state, 54m) == ["spare+lead+tip for optics"]
  expect state.alarm.get(0) == at(55m)
  expect jobs_at(edit state, 54m + 1s) == ["spare+lead+tip for optics"] and state.loans.has(1)
  expect jobs_at(edit state, 55m) == ["spare+lead+tip for second"]
}

test "a claimed job that was saved without its lecture's start never passes to an earlier one" {
  var state = corridor()
  state.lectures.put("second", lecture("a", 1h, 2h))
  expect jobs_at(edit state, 59m) == ["mic-b for second"]
  work.claim_job(edit state, 1, person("tom"))
  expect state.loans.update(1, loan => { loan.needed_from = none })
  state.lectures.remove("second")
  expect jobs_at(edit state, 59m).is_empty()
}

// The corridor with no spare but hall b's, which Tom has claimed.
fn claimed_last_spare() -> State {
  var state = claimed_next_door()
  state.items.remove("mic-c")
  state
}

test "a claimed fetch that's cut short is a stopgap if it would still give ten minutes" {
  var state = claimed_last_spare()
  state.lectures.put("botany", lecture("b", 20m, 2h))
  expect loans_at(edit state, 1m) == ["a: mic-b until 12"]

  // From then on the ten minutes matter only if it's cut again.
  expect loans_at(edit state, 8m) == ["a: mic-b until 12"]
  state.lectures.put("botany", lecture("b", 22m, 2h))
  expect loans_at(edit state, 8m) == ["a: mic-b until 14"]
  state.lectures.put("botany", lecture("b", 21m, 2h))
  expect loans_at(edit state, 8m).is_empty()
}

test "a stopgap's end follows the walkways and its own lecture" {
  var state = claimed_last_spare()
  carry_out_fetch(edit state, 1, "mic-b", 0m)
  state.lectures.put("botany", lecture("b", 1h, 2h))
  expect loans_at(edit state, 10m) == ["a: mic-b until 52"]
  state.walkways.put(("a", "b"), walking.Walkway { seconds: 0 })
  expect loans_at(edit state, 10m) == ["a: mic-b until 53"]

  for (ends, until) in [(55, 55), (56, 53), (40, 40), (90, 53)] {
    state.lectures.put("optics", lecture("a", 0m, ends * 1m))
    expect loans_at(edit state, 10m) == ["a: mic-b until {until}"]
  }
}

test "the time to collect a stopgap doesn't come out of a lecture that it can last through" {
  var state = claimed_last_spare()
  state.lectures.put("second", lecture("a", 1h, 2h))
  expect loans_at(edit state, 0m) == ["a: mic-b until 120"]
  for (starts, until) in [(90, 82), (69, 61), (67, 60), (66, 60), (65, 57)] {
    state.lectures.put("botany", lecture("b", starts * 1m, 2h))
    expect loans_at(edit state, 0m) == ["a: mic-b until {until}"]
  }
}

test "a stopgap that ended while the server was down doesn't come back" {
  var state = claimed_last_spare()
  carry_out_fetch(edit state, 1, "mic-b", 0m)
  state.lectures.put("botany", lecture("b", 30m, 40m))
  expect loans_at(edit state, 10m) == ["a: mic-b until 22"]
  expect loans_at(edit state, 45m) == ["a: mic-b until 60"] and not state.loans.has(1)
}

test "a fetch that's cut short is of use only after the stopgaps that ended before it" {
  var state = claimed_next_door()
  state.lectures.put("botany", lecture("b", 38m, 2h))
  expect loans_at(edit state, 0m) == ["a: mic-b until 30", "a: mic-c until 60"]
  work.claim_job(edit state, 2, person("tia"))
  state.lectures.put("chemistry", lecture("c", 51m, 2h))
  expect loans_at(edit state, 0m) == ["a: mic-b until 30", "a: mic-c until 41"]

  // The first isn't called off for the sake of its own relief.
  state.lectures.put("botany", lecture("b", 37m, 2h))
  expect loans_at(edit state, 0m) == ["a: mic-b until 29", "a: mic-c until 41"]
  state.lectures.put("chemistry", lecture("c", 48m, 2h))
  expect loans_at(edit state, 0m) == ["a: mic-b until 29"]
}

test "a stopgap ends, or is called off, once a substitute that stays longer is delivered" {
  var state = claimed_next_door()
  if each(true, false) { carry_out_fetch(edit state, 1, "mic-b", 0m) }
  state.lectures.put("botany", lecture("b", 38m, 2h))
  expect loans_at(edit state, 1m) == ["a: mic-b until 30", "a: mic-c until 60"]
  carry_out_fetch(edit state, state.last_job_id, "mic-c", 5m)
  expect loans_at(edit state, 5m) == ["a: mic-c until 60"]
}

test "a whole loan isn't ended by one that's delivered early for the next lecture" {
  var state = claimed_next_door()
  carry_out_fetch(edit state, 1, "mic-b", 0m)
  state.lectures.put("second", lecture("a", 1h, 2h))
  state.lectures.put("botany", lecture("b", 66m, 2h))
  run(edit state, at(1m))
  carry_out_fetch(edit state, state.last_job_id, "mic-c", 5m)
  expect loans_at(edit state, 5m) == ["a: mic-b until 60", "a: mic-c until 120"]
}

test "a delivered loan that's kept on frees the next lecture's stopgap for another hall" {
  var state = claimed_next_door()
  carry_out_fetch(edit state, 1, "mic-b", 0m)
  state.lectures.put("second", lecture("a", 1h, 2h))
  state.lectures.put("botany", lecture("b", 66m, 2h))
  run(edit state, at(1m))
  work.claim_job(edit state, state.last_job_id, person("tia"))
  state.lectures.put("chemistry", lecture("c", 100m, 2h))
  state.items.put("mic-store", microphone("store"))
  state.lectures.put("talk", lecture("store", 0m, 1h))
  break_item(edit state, "mic-store")
  expect loans_at(edit state, 1m) == ["a: mic-b until 60", "a: mic-c until 90"]

  state.lectures.remove("botany")
  expect loans_at(edit state, 1m) == ["a: mic-b until 120", "store: mic-c until 60"]
}

test "a loan is kept on into the next lecture if that gives ten minutes, and nothing is whole" {
  var state = corridor()
  state.items.remove("mic-c")
  run(edit state, at(0m))
  if each(true, false) { carry_out_fetch(edit state, 1, "mic-b", 0m) }
  state.lectures.put("second", lecture("a", 1h, 2h))
  state.lectures.put("botany", lecture("b", 78m - 1s, 2h))
  expect loans_at(edit state, 1m) == ["a: mic-b until 60"]

  state.lectures.put("botany", lecture("b", 78m, 2h))
  state.items.put("spare", microphone("store"))
  expect loans_at(edit state, 1m) == ["a: mic-b until 60", "a: spare until 120"]

  state.items.remove("spare")
  state.lectures.put("second", Lecture { ..lecture("a", 1h, 2h), takes_stopgaps: false })
  expect loans_at(edit state, 1m) == ["a: mic-b until 60"]

  state.lectures.put("second", lecture("a", 1h, 2h))
  expect loans_at(edit state, 1m) == ["a: mic-b until 70"] and state.loans.has(1)
}

test "a delivered stopgap stays if its lecture opts out, but not if that's canceled" {
  var state = claimed_last_spare()
  carry_out_fetch(edit state, 1, "mic-b", 0m)
  state.lectures.put("second", lecture("a", 1h, 2h))
  state.lectures.put("botany", lecture("b", 90m, 2h))
  expect loans_at(edit state, 1m) == ["a: mic-b until 82"]

  state.lectures.put("second", Lecture { ..lecture("a", 1h, 2h), takes_stopgaps: false })
  expect loans_at(edit state, 1m) == ["a: mic-b until 82"]
  state.lectures.remove("second")
  expect loans_at(edit state, 1m) == ["a: mic-b until 60"]
}

// The corridor, in which both lenders are needed before Optics ends.
fn busy_corridor(botany_starts: Duration, chemistry_starts: Duration) -> State {
  var state = corridor()
  state.lectures.put("botany", lecture("b", botany_starts, 2h))
  state.lectures.put("chemistry", lecture("c", chemistry_starts, 2h))
  state
}

test "a stopgap is offered for just as long as it gives ten minutes" {
  var state = busy_corridor(1h, 0m)
  expect loans_at(edit state, 40m) == ["a: mic-b until 52"]
  expect state.alarm.get(0) == at(40m + 1us)
  expect loans_at(edit state, 40m + 1us).is_empty()
}

test "the stopgap with the most use is offered, then the nearest, then the one with fewest parts" {
  var state = busy_corridor(40m, 46m + 1s)
  expect loans_at(edit state, 0m) == ["a: mic-c until 36"]
  state.lectures.put("chemistry", lecture("c", 46m, 2h))
  expect loans_at(edit state, 0m) == ["a: mic-b until 32"]

  state.items.put("mic-0", microphone("b", "trs"))
  state.items.put("lead", adapter("b", "trs", "xlr"))
  expect loans_at(edit state, 0m) == ["a: mic-b until 32"]

  // These two lie in b, but belong to the store, so they can stay longer.
  state.lectures.put("stocktaking", lecture("store", 1h, 2h))
  for id in ["mic-0", "lead"] {
    state.items.put(id, items.Item { ..state.part(id), home: "store" })
    work.put_down(edit state, id, "b")
  }

  expect loans_at(edit state, 0m) == ["a: mic-0+lead until 43"]
}

test "a far stopgap gives way by the clock alone, once a nearer one gives as much" {
  var state = busy_corridor(40m, 43m)
  expect loans_at(edit state, -30m) == ["a: mic-c until 33"]
  expect state.alarm.get(0) == at(-5m)
  expect loans_at(edit state, -5m - 1us) == ["a: mic-c until 33"]
  expect loans_at(edit state, -5m) == ["a: mic-b until 32"]
}

test "a lecture gets one open stopgap at a time, after any that's kept on for it" {
  var state = busy_corridor(30m, 1h)
  state.lectures.put("optics", lecture("a", 0m, 10m))
  state.lectures.put("second", lecture("a", 10m, 1h))
  expect jobs_at(edit state, 0m) == ["mic-b for optics", "mic-c for second"]
  expect loans_at(edit state, 0m) == ["a: mic-b until 22", "a: mic-c until 50"]

  state.lectures.remove("optics")
  expect jobs_at(edit state, 0m) == ["mic-c for second"]
}

// The busy corridor, in which the halls' microphones need an adapter from the store. That's five
// minutes from hall a.
fn scattered(botany_starts: Duration, chemistry_starts: Duration) -> State {
  var state = busy_corridor(botany_starts, chemistry_starts)
  state.walkways.put(("a", "store"), walking.Walkway { seconds: 300 })
  for hall in ["b", "c"] { state.items.put("mic-{hall}", microphone(hall, "trs")) }
  state.items.put("lead", adapter("store", "trs", "xlr"))
  state
}

test "a stopgap is gathered from several rooms only if no room has one" {
  var state = scattered(1h, 0m)
  expect loans_at(edit state, 30m) == ["a: mic-b+lead until 52"]
  expect loans_at(edit state, 30m + 1us).is_empty()

  state.lectures.put("chemistry", lecture("c", 26m, 2h))
  state.items.put("mic-c", microphone("c"))
  expect loans_at(edit state, 0m) == ["a: mic-c until 16"]
}

test "a farther stopgap is gathered once the nearest has a part that can't give ten minutes" {
  var state = scattered(28m, 1h)
  expect loans_at(edit state, 0m).is_empty() and state.alarm.get(0) == at(8m + 1us)
  expect loans_at(edit state, 8m).is_empty()
  expect loans_at(edit state, 8m + 1us) == ["a: mic-c+lead until 50"]
}

// The search for a whole substitute finds only mic-b and two adapters, which take 18 minutes to
// gather. A microphone and an adapter that are farther away take 14.
fn missed_by_the_first_search() -> State {
  var state = scattered(0m, 0m)
  for id in ["botany", "chemistry"] { state.lectures.remove(id) }
  for room in ["d", "e"] { state.rooms.put(room, Room { name: "Room" }) }
  state.walkways.put(("a", "d"), walking.Walkway { seconds: 360 })
  state.walkways.put(("a", "e"), walking.Walkway { seconds: 60 })
  state.items.remove("mic-c")
  state.items.put("mic-b", microphone("b", "usb"))
  state.items.put("tip", adapter("c", "usb", "trs"))
  state.items.put("mic-d", microphone("d", "mini"))
  state.items.put("plug", adapter("e", "mini", "xlr"))
  state
}

test "a stopgap that would last through an earlier lecture is for that, unless it has an open job" {
  var state = missed_by_the_first_search()
  state.lectures.put("optics", lecture("a", 0m, 16m))
  state.lectures.put("second", lecture("a", 16m, 1h))
  state.lectures.put("botany", lecture("b", 22m, 2h))
  state.lectures.put("drama", lecture("d", 53m, 2h))
  expect jobs_at(edit state, 0m) == ["mic-d+plug for optics"]
  expect loans_at(edit state, 0m) == ["a: mic-d+plug until 40"]

  state.items.put("near", microphone("e"))
  state.items.put("plug", items.Item {
    ..adapter("store", "mini", "xlr"),
    place: :left("e", 99, none),
  })

  state.lectures.put("english", lecture("e", 21m, 2h))
  expect jobs_at(edit state, 0m) == ["near for optics", "mic-d+plug for second"]
}

// The same, where only hall a's turn at stopgaps finds the ones that are farther away.
fn left_over_for_stopgap() -> State {
  var state = missed_by_the_first_search()
  state.lectures.put("optics", lecture("a", 0m, 30m))
  state.walkways.put(("a", "c"), walking.Walkway { seconds: 330 })
  state.walkways.put(("b", "c"), walking.Walkway { seconds: 330 })
  state.walkways.put(("a", "b"), walking.Walkway { seconds: 300 })

  // Those three now take 31 minutes, and a lecture that's later in the queue takes one of them.
  state.items.put("mic-c", microphone("c", "usb"))
  break_item(edit state, "mic-c")
  state.lectures.put("chemistry", lecture("c", 50m, 1h))
  state
}

test "a substitute that's gathered as a stopgap is lent whole if it can be" {
  var state = left_over_for_stopgap()
  expect loans_at(edit state, 0m) == ["c: mic-b until 60", "a: mic-d+plug until 30"]
}

test "a substitute that's gathered as a stopgap is kept on through the next lecture if it can be" {
  var state = left_over_for_stopgap()
  state.lectures.put("quiz", Lecture { ..lecture("a", 30m, 31m), takes_stopgaps: false })
  expect loans_at(edit state, 0m) == ["c: mic-b until 60", "a: mic-d+plug until 31"]
}

// The corridor with a spare in the store, which is a round trip of twenty minutes away. Hall b's
// microphone can stay until 32, and hall c's until 50.
fn waiting_for_store() -> State {
  var state = busy_corridor(40m, 1h)
  state.items.put("spare", microphone("store"))
  state
}

test "a second fetch is the stopgap with the most use, of those that come ten minutes sooner" {
  var state = waiting_for_store()
  state.walkways.put(("c", "store"), walking.Walkway { seconds: 300 })
  expect loans_at(edit state, 0m) == ["a: spare until 60", "a: mic-c until 50"]

  state.walkways.put(("c", "store"), walking.Walkway { seconds: 299 })
  expect loans_at(edit state, 20m) == ["a: spare until 60", "a: mic-b until 32"]
  expect state.loans.all().keys() == [1, 2] and state.alarm.get(0) == at(20m + 1us)
  expect loans_at(edit state, 20m + 1us) == ["a: spare until 60"]
}

test "a second fetch is never gathered from several rooms" {
  var state = waiting_for_store()
  state.items.put("mic-b", microphone("b", "trs"))
  state.items.remove("mic-c")
  state.items.put("lead", adapter("c", "trs", "xlr"))
  expect loans_at(edit state, 0m) == ["a: spare until 60"]
}

test "the first fetch is timed by the rooms where it still has a part to collect" {
  var state = waiting_for_store()
  state.items.put("spare", microphone("store", "trs"))
  state.items.remove("mic-c")
  state.items.put("lead", adapter("store", "trs", "xlr"))
  work.put_down(edit state, "lead", "c")
  expect loans_at(edit state, 0m) == ["a: spare+lead until 60", "a: mic-b until 32"]

  work.claim_job(edit state, 2, person("tom"))
  (collected, expected) = each(("lead", 2), ("spare", 1))
  work.collect(edit state, 2, collected, person("tom"), at(0m))
  expect loans_at(edit state, 0m).size == expected
}

test "a second fetch is kept on for the next lecture only once it's claimed" {
  var state = waiting_for_store()
  for id in ["mic-b", "mic-c"] { state.items.remove(id) }
  state.lectures.put("optics", lecture("a", 0m, 30m))
  state.lectures.put("stocktaking", lecture("store", 45m, 2h))
  run(edit state, at(0m))
  work.claim_job(edit state, 1, person("tom"))
  state.items.put("mic-c", microphone("c"))
  expect loans_at(edit state, 0m) == ["a: spare until 30", "a: mic-c until 30"]

  // The next lecture's own job comes first, so there's nothing left for a second fetch.
  state.lectures.put("second", lecture("a", 30m, 45m))
  if each(true, false) {
    expect jobs_at(edit state, 0m) == ["spare for optics", "mic-c for second"]
  } else {
    work.claim_job(edit state, 2, person("tia"))
    expect loans_at(edit state, 0m) == ["a: spare until 30", "a: mic-c until 45"]
  }
}

// Tom has collected the store's spare, which is ten minutes from hall a.
fn carrying_spare() -> State {
  var state = corridor()
  for id in ["mic-b", "mic-c"] { state.items.remove(id) }
  state.items.put("spare", microphone("store"))
  run(edit state, at(0m))
  work.claim_job(edit state, 1, person("tom"))
  work.collect(edit state, 1, "spare", person("tom"), at(0m))
  state
}

test "a fetch in hand that's cut short has to give ten minutes after its whole walk" {
  var state = carrying_spare()
  state.lectures.put("stocktaking", lecture("store", 42m, 2h))
  expect loans_at(edit state, 5m) == ["a: spare until 25"]

  // It's timed only when it's cut short.
  expect loans_at(edit state, 6m) == ["a: spare until 25"]
  state.lectures.put("stocktaking", lecture("store", 42m - 1s, 2h))
  expect loans_at(edit state, 5m).is_empty()
}

test "an item that was being carried in older data is timed as it was then" {
  var state = carrying_spare(), walks = state.walks()
  expect state.items.update("spare", item => { item.fetched_from = none })
  expect state.part("spare").walk_home(edit walks) == 10m
  state.lectures.put("stocktaking", lecture("store", 32m, 2h))
  expect loans_at(edit state, 5m) == ["a: spare until 15"]
}
