import random { Rng }
import ./helpers { adapter, at, break_item, carry_out_fetch, corridor, lecture, microphone, person }
import ./plain
import ./rooms { Room }
import ./walking { Walkway }
import ./work

// Runs the dispatcher, and describes the problems of the next day's lectures.
fn risks_at(edit state: State, time: Duration) -> List<Text> {
  dispatch.run(edit state, at(time))
  find(state, Set(), at(time), at(time + 24h), 10).flat_map(risk => {
    risk.problems.map(problem => {
      cover = problem.covered_until.map(until => " until {(until - at(0s)) / 1m}") else ""
      "{risk.id}: {problem.item} {problem.reason.name}{cover}"
    })
  })
}

test "a lecture is at risk until its substitute is in the hall" {
  var state = corridor()
  expect risks_at(edit state, 0m) == ["optics: mic-a substitute_unclaimed"]
  work.claim_job(edit state, 1, person("tom"))
  expect risks_at(edit state, 0m) == ["optics: mic-a substitute_on_its_way"]
  carry_out_fetch(edit state, 1, "mic-b", 1m)
  expect risks_at(edit state, 2m).is_empty()
}

test "a hall's later lectures are at risk for as long as its item is broken" {
  var state = corridor()
  state.lectures.put("later", lecture("a", 5h, 6h))
  state.lectures.put("next-week", lecture("a", 168h, 169h))
  for id in ["mic-b", "mic-c"] { state.items.remove(id) }
  expect risks_at(edit state, 0m) == ["optics: mic-a no_substitute", "later: mic-a not_yet_planned"]
}

test "a hall's third lecture within the hour isn't planned for until the first has ended" {
  var state = corridor()
  state.lectures.put("optics", lecture("a", 0m, 15m))
  state.lectures.put("second", lecture("a", 15m, 30m))
  state.lectures.put("third", lecture("a", 30m, 45m))
  dispatch.run(edit state, at(0m))
  carry_out_fetch(edit state, 1, "mic-b", 1m)
  expect risks_at(edit state, 15m - 1s) == ["third: mic-a not_yet_planned"]
  expect state.alarm.get(0) == at(15m)
  expect risks_at(edit state, 15m).is_empty()
}

test "a lender's lecture is at risk while nobody has its return, and once that's late" {
  var state = corridor()
  state.lectures.put("next-door", lecture("b", 2h, 3h))
  dispatch.run(edit state, at(0m))
  carry_out_fetch(edit state, 1, "mic-b", 1m)
  expect risks_at(edit state, 53m).is_empty()
  expect risks_at(edit state, 54m) == ["next-door: mic-b return_unclaimed"]
  work.claim_job(edit state, 2, person("tom"))
  expect risks_at(edit state, 114m).is_empty()
  expect risks_at(edit state, 115m) == ["next-door: mic-b return_late"]
}

test "a lecture is at risk if its substitute is called back before the end" {
  var state = corridor()
  state.items.remove("mic-c")
  dispatch.run(edit state, at(0m))
  carry_out_fetch(edit state, 1, "mic-b", 1m)
  state.lectures.put("new", lecture("b", 40m, 2h))
  expect risks_at(edit state, 10m)
    == ["optics: mic-a stopgap_in_place until 32", "new: mic-b return_unclaimed"]
}

// The corridor with no spare but hall b's, which is in hall a and has been called back.
fn called_back() -> State {
  var state = corridor()
  state.items.remove("mic-c")
  dispatch.run(edit state, at(0m))
  carry_out_fetch(edit state, 1, "mic-b", 1m)
  state.lectures.put("new", lecture("b", 40m, 2h))
  dispatch.run(edit state, at(10m))
  state
}

test "a stopgap isn't said to be in place after its end, even while the dispatcher is held up" {
  state = called_back()
  ends = state.loans.get(1)?.until else panic("it's on loan")
  expect find(state, Set(), ends - 1s, ends, 1)[0].problems[0].reason == :stopgap_in_place
  expect find(state, Set(), ends, ends + 1s, 1)[0].problems
    == [Problem { item: "mic-a", reason: :no_substitute, job: none }]
}

test "a lecture whose own item is mended but not back is told when its stopgap ends" {
  var state = called_back()
  state.items.put("mic-a", Item { ..microphone("a"), place: :left("store", 9, none) })
  expect risks_at(edit state, 10m)[0] == "optics: mic-a return_late until 32"
}

test "a return is late even if its item is promised to a hall that's nearer its home" {
  var state = corridor()
  state.items.remove("mic-c")
  state.lectures.put("next-door", lecture("b", 66m, 2h))
  work.put_down(edit state, "mic-b", "store")  // nine minutes from home
  dispatch.run(edit state, at(0m))
  work.claim_job(edit state, 2, person("tom"))
  expect risks_at(edit state, 52m)[1] == "next-door: mic-b return_unclaimed"
  expect risks_at(edit state, 53m)[1] == "next-door: mic-b return_late"
}

// Six rooms, with items that are on loan to the first, on their way there, or just lying about. Tom
// and Una hold their returns, and a few are in hand or broken.
fn scattered_items(edit rng: Rng) -> State {
  var state = State {}
  for room in 0..6 {
    state.rooms.put("{room}", Room { name: "Room" })
    if room > 0 and rng.below(12) > 0 {
      walkway = Walkway { seconds: rng.below(6) * 60 }
      state.walkways.put(walking.key("{room}", "{rng.below(room)}"), walkway)
    }
  }

  state.lectures.put("optics", lecture("0", 0m, 30m))
  for id in 0..10 {
    home = "{if id < 2 { 0 } else { 1 + rng.below(5) }}"
    item = match id {
      0..=1 => microphone(home)
      2..=6 => microphone(home, "trs")
      else => adapter(home, "trs", "xlr")
    }

    state.items.put("{id}", item)
    if id < 2 { break_item(edit state, "{id}") }
  }

  dispatch.run(edit state, at(0m))
  for (job, loan) in state.loans.all().to_list() {
    work.claim_job(edit state, job, person("tom"))
    for part in loan.parts {
      work.collect(edit state, job, part.item, person("tom"), at(0m))
    }

    if rng.below(4) > 0 { work.deliver(edit state, job, person("tom")) }
  }

  for id in List.filled_by(8, i => "{i + 2}") {
    is_lent = loans.holding(state.loans, id) is not none
    if not is_lent { work.put_down(edit state, id, "{rng.below(6)}") }
    :left(_, job, _) = state.part(id).place else continue
    holder = person(if rng.below(3) == 0 { "una" } else { "tom" })
    work.claim_job(edit state, job, holder)
    if not is_lent and rng.below(4) == 0 { work.collect(edit state, job, id, holder, at(0m)) }
    if rng.below(12) == 0 { break_item(edit state, id) }
  }

  for room in 1..6 {
    starts = (30 + rng.below(25)) * 1m
    for nth in 0..rng.below(3) {
      state.lectures.put(
        "{room}-{nth}",
        lecture("{room}", starts + nth * 5m, starts + (nth + 1) * 5m),
      )
    }
  }

  state
}

test "a held return is a risk just when it's late, by itself or with another" (seed: u64) {
  set_time_limit(120s)
  var rng = random.new(seed)
  for _ in 0..5 {
    var state = scattered_items(edit rng)
    for minute in 0..55 by 5 {
      now = at(minute * 1m)
      dispatch.run(edit state, now)
      errands = items.away(state.items).filter_map(((id, item)) => {
        rooms = [item.returns_from(), item.fetched_from else item.home]
        plain.errand(
          state,
          id,
          try rooms.map(room => plain.walk(state, room, item.home)).max(),
          now,
        )
      })

      found = find(state, Set(), now, now + 24h, 100)
      for errand in errands {
        for nth, (id, next) in plain.lectures_in(state, state.part(errand.item).home, now) {
          problems = found
            .filter(risk => risk.id == id)
            .flat_map(risk => risk.problems)
            .filter(problem => problem.item == errand.item)
          expected: List<Text> = if now + errand.walk_home + 5m > next.starts {
            ["return_late"]
          } else if nth == 0 and plain.clashes(state, errand, errands, now) {
            ["returns_clash"]
          } else {
            []
          }

          expect problems.map(problem => "{problem.reason.name}") == expected
        }
      }
    }
  }
}
