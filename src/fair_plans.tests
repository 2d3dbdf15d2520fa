// Checks who was given which substitute, by trying every chain of items. It follows NOTES.md: the
// most urgent lecture takes its nearest substitute, and the next chooses from what's left. Those
// that are still without then take a turn at stopgaps. Those that are kept waiting have a last one,
// at second fetches, which can't change what the earlier turns gave.
import random { Rng }
import ./dispatch
import ./fittings { Fitting }
import ./helpers { adapter, at, break_item, lecture, microphone, person }
import ./loans { Loan }
import ./plain { part_ids }
import ./risks
import ./rooms { Room }
import ./state { State }
import ./timetable { Lecture }
import ./walking { Walkway }
import ./work

type Turn = whole | stopgap | second_fetch
data Need { broken: Text, lecture: Lecture, turn: Turn = :whole }

// An item that could be lent for a need. `walk` is from its room to the lecture's.
data Spare { id: Text, fitting: Fitting, room: Text, walk: Duration, leave_by: Moment }
type Chain = List<Spare>

pub fn is_fair(state: State, now: Moment) -> Bool {
  var needs = List<Need>()
  for (broken, item) in state.items.all().to_list() {
    if item.fault is none { continue }

    for (_, next) in plain.lectures_in(state, item.home, now).first_items(2) {
      if next.starts <= now + 1h { needs.push(Need { broken, lecture: next }) }
    }
  }

  needs.sort_by(need => (max(need.lecture.starts, now), not need.lecture.is_streamed))
  turns = Turn.all.flat_map(turn => needs.map(need => Need { ..need, turn }))
  explains(
    state,
    now,
    turns,
    state.loans.all().values().filter(loan => loan.stage is not :proposed),
  )
}

// Whether taking these turns can lead from the loans that are `settled` to just those of `state`.
fn explains(state: State, now: Moment, turns: [Need], settled: [Loan]) -> Bool {
  every_loan = state.loans.all().values()
  need = turns.first()
    else return settled.size == every_loan.size and settled.all(loan => every_loan.has(loan))

  if need.turn is :second_fetch { return explains_second_fetch(state, now, turns, settled) }

  Lecture { room: hall, ends, .. } = need.lecture
  coming = settled.filter(loan => comes_for(state, loan, need))
  if coming.any(loan => ends <= loan.until) { return explains(state, now, turns[1..], settled) }

  lasting = coming.filter(loan => ends <= plain.leave_by(state, part_ids(loan), hall, now))
  if not lasting.is_empty() {
    return lasting.any(loan => explains(state, now, turns[1..], kept_on(settled, loan, ends)))
  }

  if need.turn is :stopgap { return explains_stopgaps(state, now, turns, settled) }

  spares = spares_for(state, now, hall, ends, settled.flat_map(part_ids))
  choices(spares, state.part(need.broken).fitting, ends - now)
    .any(chain => { explains_choice(state, now, turns, settled, chain, ends) })
}

// The same for a turn at stopgaps, by a lecture that has no whole substitute.
fn explains_stopgaps(state: State, now: Moment, turns: [Need], settled: [Loan]) -> Bool {
  need = turns[0]
  if not need.lecture.takes_stopgaps { return explains(state, now, turns[1..], settled) }

  coming = settled.filter(loan => comes_for(state, loan, need))
  var from = need.lecture.starts
  for loan in coming { from = max(from, loan.until) }

  ends = coming.map(
    loan => end_in(need.lecture, plain.leave_by(state, part_ids(loan), need.lecture.room, now))
  )
  if ends.max() is some(until) and until - from >= 10m {
    return any i in 0..coming.size {
      ends[i] == until and explains(state, now, turns, kept_on(settled, coming[i], until))
    }
  }

  spares = spares_for(state, now, need.lecture.room, now, settled.flat_map(part_ids))
  stopgap_choices(spares, state.part(need.broken).fitting, Wait {
    lecture: need.lecture,
    from,
    now,
  }).any(chain => explains_choice(state, now, turns, settled, chain, end_of(chain, need.lecture)))
}

// The same for a turn at a second fetch.
fn explains_second_fetch(state: State, now: Moment, turns: [Need], settled: [Loan]) -> Bool {
  need = turns[0]
  Lecture { room: hall, starts, ends, takes_stopgaps, .. } = need.lecture
  coming = settled.filter(loan => comes_for(state, loan, need))
  if now < starts or not takes_stopgaps or coming.size != 1 or coming[0].until < ends {
    return explains(state, now, turns[1..], settled)
  }

  var first_takes = 0s
  for room in Set.of(part_ids(coming[0]).filter_map(id => state.part(id).room())) {
    first_takes += plain.walk(state, hall, room) * 2
  }

  spares = spares_for(state, now, hall, now, settled.flat_map(part_ids))
  sooner = chains(spares, state.part(need.broken).fitting)
    .filter(chain => round_trips(chain) + 10m <= first_takes)
  best = Wait { lecture: need.lecture, from: starts, now }.best_in_one_room(sooner)
  if best.is_empty() { return explains(state, now, turns[1..], settled) }

  best.any(chain => explains_choice(state, now, turns, settled, chain, end_of(chain, need.lecture)))
}

// The same if this turn takes `chain` until then, or takes nothing if that's empty.
fn explains_choice(
  state: State,
  now: Moment,
  turns: [Need],
  settled: [Loan],
  chain: Chain,
  until: Moment,
) -> Bool {
  if chain.is_empty() { return explains(state, now, turns[1..], settled) }

  state.loans.all().values().any(loan => {
    part_ids(loan) == chain.map(spare => spare.id)
      and comes_for(state, loan, turns[0])
      and explains(state, now, turns[1..], settled + [Loan { ..loan, until }])
  })
}

fn kept_on(settled: [Loan], loan: Loan, until: Moment) -> List<Loan> {
  settled.map(each => if each == loan { Loan { ..loan, until } } else { each })
}

// When a loan for the lecture would end, if its parts have to leave by then.
fn end_in(wanting: Lecture, leave_by: Moment) -> Moment {
  if leave_by < wanting.ends { leave_by - 2m } else { wanting.ends }
}

fn end_of(chain: Chain, wanting: Lecture) -> Moment {
  end_in(wanting, chain.map(spare => spare.leave_by).min() else wanting.ends)
}

// A lecture that has no cover from `from`.
data Wait { lecture: Lecture, from: Moment, now: Moment }

fn Wait.use_of(self, chain: Chain) -> Duration {
  end_of(chain, @lecture) - max(@from, @now + round_trips(chain))
}

// What may be chosen as a stopgap. An empty chain stands for none.
fn stopgap_choices(spares: [Spare], wanted: Fitting, wait: Wait) -> List<Chain> {
  every_chain = chains(spares, wanted)
  together = wait.best_in_one_room(every_chain)
  if not together.is_empty() { return together }

  tried = nearest(every_chain.filter(chain => chain.all(spare => wait.use_of([spare]) >= 10m)))
  var allowed = tried.filter(chain => wait.use_of(chain) >= 10m)
  if tried.is_empty() or allowed.size < tried.size { allowed.push([]) }
  allowed
}

fn Wait.best_in_one_room(self, candidates: [Chain]) -> List<Chain> {
  together = candidates.filter(chain => is_in_one_room(chain) and @use_of(chain) >= 10m)
  best = together.map(chain => @rank(chain)).min()
  together.filter(chain => some(@rank(chain)) == best)
}

fn Wait.rank(self, chain: Chain) -> (Duration, Duration, Int) {
  (-@use_of(chain), farthest(chain), chain.size)
}

fn comes_for(state: State, loan: Loan, need: Need) -> Bool {
  first = state.lectures.get(loan.planned_for) else panic("a loan has a lecture")
  loan.broken == need.broken and (loan.stage is :delivered or first.starts <= need.lecture.starts)
}

fn spares_for(
  state: State,
  now: Moment,
  hall: Str,
  until: Moment,
  promised: [Text],
) -> List<Spare> {
  state.items.all().to_list().filter_map(((id, item)) => {
    is_free = item.place is :home | :left(_, _, none) and not promised.has(id)
    if not is_free or not plain.is_spare(state, item, hall, until, now) { return none }

    room = try item.room()
    (walk, leave_by) = (plain.walk(state, room, hall), plain.leave_by(state, [id], hall, now))
    if walk < 24h { Spare { id, fitting: item.fitting, room, walk, leave_by } } else { none }
  })
}

// What may be chosen for a lecture with this long to go. An empty chain stands for no substitute.
fn choices(spares: [Spare], wanted: Fitting, time_left: Duration) -> List<Chain> {
  substitutes = chains(spares, wanted)
  best = nearest(substitutes)
  var allowed = best.filter(chain => round_trips(chain) < time_left)
  if best.is_empty() or allowed.size < best.size {
    whole =
      nearest(substitutes.filter(chain => is_in_one_room(chain) and round_trips(chain) < time_left))
    match whole.map(chain => chain.size).min() {
      none => allowed.push([])
      some(fewest) => allowed.append(whole.filter(chain => chain.size == fewest))
    }
  }

  allowed
}

// Every chain that can stand in for `wanted`, and doesn't come back to a plug that it has had.
fn chains(spares: [Spare], wanted: Fitting) -> List<Chain> {
  var finished = List<Chain>(), begun: List<Chain> = [[]]
  while begun.pop() is some(chain) {
    for spare in spares {
      fits = match chain.last() {
        none => spare.fitting.intake == wanted.intake
        some(last) => spare.fitting.intake == :adapter(last.fitting.plug)
      }

      if not fits or chain.any(other => other.fitting.plug == spare.fitting.plug) { continue }

      longer = chain + [spare]
      if spare.fitting.plug == wanted.plug { finished.push(longer) } else { begun.push(longer) }
    }
  }

  finished
}

fn nearest(substitutes: [Chain]) -> List<Chain> {
  least = substitutes.map(chain => farthest(chain)).min()
  substitutes.filter(chain => some(farthest(chain)) == least)
}

fn farthest(chain: Chain) -> Duration {
  chain.map(spare => spare.walk).max() else panic("a substitute has a part")
}

fn round_trips(chain: Chain) -> Duration {
  var total = 0s
  for _, walk in Map.of(chain, spare => (spare.room, spare.walk)) { total += walk * 2 }
  total
}

// Whether a lecture is said to have no substitute while one room has all the parts of one that's
// free, can be spared and can be fetched in time. The dispatcher may not have run since `state`, so
// what's free is judged by what it would leave over.
pub fn misses_a_substitute(state: State, now: Moment) -> Bool {
  var planned = copy state
  dispatch.run(edit planned, now)
  promised = planned.loans.all().values().flat_map(part_ids)
  risks.find(state, Set(), now, now + 24h, 100).any(risk => {
    risk.problems.any(problem => {
      if problem.reason is not :no_substitute { return false }

      Lecture { room: hall, starts, ends, takes_stopgaps, .. } = risk.lecture
      wait = Wait { lecture: risk.lecture, from: starts, now }
      chains(spares_for(state, now, hall, now, promised), state.part(problem.item).fitting)
        .any(chain => {
          is_whole = end_of(chain, risk.lecture) == ends and now + round_trips(chain) < ends
          is_in_one_room(chain) and (is_whole or (takes_stopgaps and wait.use_of(chain) >= 10m))
        })
    })
  })
}

fn is_in_one_room(chain: Chain) -> Bool { chain.all(spare => spare.room == chain[0].room) }

// Eight rooms, in which half a dozen faults compete for the spares. The lectures are short, so that
// the nearest substitute often can't be gathered in time.
fn crowded_campus(edit rng: Rng) -> State {
  plugs = ["xlr", "trs", "usb", "mini"]
  var state = State {}
  for room in 0..8 {
    state.rooms.put("{room}", Room { name: "Room" })
    if room > 0 {
      walkway = Walkway { seconds: rng.below(4) * 60 }
      state.walkways.put(walking.key("{room}", "{rng.below(room)}"), walkway)
    }

    var starts = if room < 3 { (rng.below(15) - 5) * 1m } else { rng.below(120) * 1m }
    for nth in 0..3 {
      ends = starts + (6 + rng.below(25)) * 1m
      new = lecture("{room}", starts, ends, rng.below(2) == 0)
      state.lectures.put("{room}-{nth}", Lecture { ..new, takes_stopgaps: rng.below(6) > 0 })
      starts = ends + rng.below(3) * 15m
    }
  }

  for id in 0..22 {
    (home, plug) = ("{if id < 6 { id % 3 } else { rng.below(8) }}", plugs[rng.below(4)])
    item = if rng.below(2) == 0 {
      microphone(home, plug)
    } else {
      adapter(home, plugs[rng.below(4)], plug)
    }

    state.items.insert("{id}", item)
    if id < 6 { break_item(edit state, "{id}") }
  }

  state
}

test "each lecture in turn gets the nearest substitute that's left, if there is one" (seed: u64) {
  set_time_limit(120s)
  var rng = random.new(seed)
  for _ in 0..10 {
    var state = crowded_campus(edit rng)
    for minute in 0..30 by 3 {
      dispatch.run(edit state, at(minute * 1m))
      expect is_fair(state, at(minute * 1m))
    }
  }
}

test "a substitute in one room is never missed, even while the dispatcher is held up" (seed: u64) {
  set_time_limit(120s)
  var rng = random.new(seed)
  for _ in 0..5 {
    var state = crowded_campus(edit rng)
    for minute in 0..30 by 3 {
      dispatch.run(edit state, at(minute * 1m))
      for delay in [0m, 10m] {
        expect not misses_a_substitute(state, at(minute * 1m + delay))
      }
    }
  }
}

test "the plan doesn't go out of date before its alarm" (seed: u64) {
  set_time_limit(120s)
  var rng = random.new(seed)
  for _ in 0..5 {
    var state = crowded_campus(edit rng), now = at(-10m)
    while now < at(40m) {
      dispatch.run(edit state, now)
      planned = state.loans.all().to_list()
      now = state.alarm.get(0) else break
      dispatch.run(edit state, now - 1us)
      expect state.loans.all().to_list() == planned
    }
  }
}

// Eight rooms that are up to twelve minutes from the next. Three halls have long lectures and
// faults, the others are needed sooner or later, and the last is a store.
fn sprawling_campus(edit rng: Rng) -> State {
  var state = State {}
  for room in 0..8 {
    state.rooms.put("{room}", Room { name: "Room" })
    if room > 0 {
      walkway = Walkway { seconds: rng.below(if room < 6 { 4 } else { 13 }) * 60 }
      state.walkways.put(walking.key("{room}", "{rng.below(room)}"), walkway)
    }

    if room == 7 { continue }

    var starts = if room < 3 { (rng.below(20) - 10) * 1m } else { rng.below(90) * 1m }
    for nth in 0..2 {
      ends = starts + (25 + rng.below(50)) * 1m
      new = lecture("{room}", starts, ends, rng.below(2) == 0)
      state.lectures.put("{room}-{nth}", Lecture { ..new, takes_stopgaps: rng.below(6) > 0 })
      starts = ends
    }
  }

  for id in 0..16 {
    home = "{if id < 3 { id } else { min(3 + rng.below(6), 7) }}"
    item = if id >= 3 and rng.below(4) == 0 {
      adapter(home, "trs", "xlr")
    } else {
      microphone(home, if rng.below(3) == 0 { "trs" } else { "xlr" })
    }

    state.items.insert("{id}", item)
    if id < 3 { break_item(edit state, "{id}") }
  }

  state
}

// Claims some fetch, or collects a part of it, or delivers it.
fn advance_a_fetch(edit state: State, edit rng: Rng, now: Moment) {
  job = rng.choice(state.loans.all().keys()) else return
  :fetch(loan) = work.find(state, job) else return
  if loan.stage is :proposed { return work.claim_job(edit state, job, person("tom")) }

  id = part_ids(loan).first_where(id => state.part(id).room() is not none)
    else return work.deliver(edit state, job, person("tom"))
  work.collect(edit state, job, id, person("tom"), now) catch :too_late {}
}

test "no lecture is kept waiting for what it could have sooner, and none pays for that" (
  seed: u64,
) {
  set_time_limit(120s)
  var rng = random.new(seed)
  for _ in 0..5 {
    var state = sprawling_campus(edit rng)
    for minute in 0..40 by 4 {
      now = at(minute * 1m)
      dispatch.run(edit state, now)
      expect is_fair(state, now)
      advance_a_fetch(edit state, edit rng, now)
    }
  }
}
