// The dispatcher. It runs at the end of every change, so the loans always fit the latest faults,
// timetable and map.
import server/store
import ./fittings { Fitting }
import ./items
import ./lenders { Found, Lenders }
import ./loans { Loan, Part, least_gain, least_use }
import ./promises { all_fit, same_substitute, share_nothing }
import ./state { State }
import ./timetable { Lecture, has_no_overlap }
import ./walking { Walks }

// A hall with a broken item gets a substitute this long before its next lecture.
pub const lead_time = 1h

// How many of a hall's lectures are planned for at once. With two, one that follows straight on
// from another is planned for in time.
const lectures_ahead = 2

// Whether the dispatcher looks for substitutes for this lecture yet.
pub fn plans_for(state: State, lecture: Lecture, now: Moment) -> Bool {
  lecture.starts <= now + lead_time
    and timetable.coming(state.lectures, lecture.room, now, lectures_ahead)
      .any(((_, next)) => next == lecture)
}

// What the plan would be if the dispatcher had kept up. It falls behind while changes can't be
// saved.
pub fn caught_up(state: State, now: Moment) -> State {
  var planned = copy state
  if state.alarm.get(0) is some(time) and time <= now { run(edit planned, now) }
  planned
}

// When to run again if nothing else has changed. The table has at most one row.
pub data AlarmIndexes { rings: store.Due }
pub type Alarm = store.Table<Int, Moment, store.InMemory, AlarmIndexes>

pub AlarmIndexes is store.Indexes<Int, Moment> {
  fn add_keys(edit self, _id: Int, time: Moment) { @rings.add(time) }
}

// A lecture that needs a substitute for a broken item.
data Need { broken: Text, fitting: Fitting, lecture_id: Text, lecture: Lecture }

// Every need has each of these turns before any has the next. So stopgaps get only what no lecture
// can use as a whole substitute, and second fetches only what no other job needs.
type Turn = whole | stopgap | second_fetch

// What an unclaimed job is for. It keeps its id from one plan to the next while this is the same.
data Purpose { broken: Text, planned_for: Text, is_second_fetch: Bool }

fn purpose_of(loan: Loan) -> Purpose {
  Loan { broken, planned_for, is_second_fetch, .. } = loan
  Purpose { broken, planned_for, is_second_fetch }
}

spec fn Need.is_real(self, inventory: items.Inventory) -> Bool {
  inventory.row(@broken) is some(item) and item.fitting == @fitting
}

// The dispatcher moves no item, changes no lecture or walkway, and gives nobody a job.
spec fn only_plans(before: State, after: State) -> Bool {
  identical(after.items, before.items)
    and identical(after.lectures, before.lectures)
    and identical(after.walkways, before.walkways)
    and every job: Int {
      if after.loans.row(job) is some(loan) and loan.stage is not :proposed {
        before.loans.row(job) is some(was) and was.stage == loan.stage
      }
    }
}

pub fn run(edit state: State, now: Moment) {
  // **Whatever a change did, every loan that's left works, connects, has its parts to itself and
  // can be home in time.**
  claim if (old state).is_consistent() {
    state.is_consistent() and state.has_current_walks() and state.can_honor_all(now)
  }

  claim only_plans(old state, state)

  needs = coming_needs(state, now)
  pressing = needs.filter(need => need.lecture.starts <= now + lead_time)
  has_work = not pressing.is_empty() or state.loans.size() > 0
  good_until = if has_work { plan(edit state, pressing, now) } else { none }
  set_alarm(edit state, needs, has_work, good_until, now)
}

// For a change whose reply shows the plan. This has to be its last edit, since it isn't planned
// again. At the quotas, two runs could pass a change's limit on CPU time.
pub fn run_early(edit state: State, now: Moment) {
  run(edit state, now)
  state.is_planned = true
}

// Every change ends with this, so each is planned just once.
pub fn end_change(edit state: State, now: Moment) {
  if state.is_planned { state.is_planned = false } else { run(edit state, now) }
}

// Returns each broken item's next lectures, the most urgent first.
fn coming_needs(state: State, now: Moment) -> List<Need> {
  claim every need in result { need.is_real(state.items) }

  var needs = List<Need>()
  for (broken, item) in items.broken(state.items) {
    for (lecture_id, lecture) in timetable.coming(state.lectures, item.home, now, lectures_ahead) {
      needs.push(Need { broken, fitting: item.fitting, lecture_id, lecture })
    }
  }

  needs.sort_by(need => need.lecture.urgency(now))
  needs
}

// Returns when time alone could next change a choice of stopgap, if it could.
fn plan(edit state: State, needs: [Need], now: Moment) -> Moment? {
  proved require every need in needs { need.is_real(state.items) }
  spec was_consistent = (old state).is_consistent()
  claim if was_consistent { state.is_consistent() and state.can_honor_all(now) }
  claim only_plans(old state, state)

  job_ids = withdraw_proposals(edit state)
  var walks = state.walks()
  review_loans(edit state, edit walks, now)
  _ = end_relieved(edit state)

  var lenders = Lenders(state, now)
  for turn in Turn.all {
    invariant if was_consistent { is_sound_so_far(state, lenders, now) }

    for need in needs {
      invariant if was_consistent { is_sound_so_far(state, lenders, now) }

      proposal = match turn {
        :whole => whole_turn(edit state, edit lenders, edit walks, need, now)
        :stopgap => stopgap_turn(edit state, edit lenders, edit walks, need, now)
        :second_fetch => second_fetch_turn(state, edit lenders, edit walks, need, now)
      }

      // These keep the proof of the invariant short.
      prove if was_consistent { is_sound_so_far(state, lenders, now) }
      prove if was_consistent and proposal is some(loan) {
        promises.fit_together(state.items, loan.parts, loan.broken)
          and state.can_honor(loan, now)
          and lenders.withholds(loan.parts)
          and every job: Int {
            if state.loans.row(job) is some(other) { promises.are_apart(loan.parts, other.parts) }
          }
      }

      if proposal is some(loan) { propose(edit state, job_ids, loan) }
    }
  }

  // A delivered loan that was just kept on may outlast a stopgap, whose parts are then free.
  // allow(may-not-terminate): each round ends a claimed or delivered loan, and makes none
  if end_relieved(edit state) { plan(edit state, needs, now) } else { lenders.good_until }
}

// What every turn keeps true: the loans keep their promises, and none of their parts is on offer.
spec fn is_sound_so_far(state: State, lenders: Lenders, now: Moment) -> Bool {
  all_fit(state.items, state.loans)
    and share_nothing(state.loans)
    and state.can_honor_all(now)
    and every job: Int {
      if state.loans.row(job) is some(loan) { lenders.withholds(loan.parts) }
    }
}

// This and the other turns return the new loan to propose, if the need gets one.
fn whole_turn(
  edit state: State,
  edit lenders: Lenders,
  edit walks: Walks,
  need: Need,
  now: Moment,
) -> Loan? {
  if stretch_loan(edit state, need, now) { return none }

  found = try lenders.borrow(edit walks, need.fitting, need.lecture, :whole)
  need.loan(found, first_to_serve(state, need, now + found.fetch_time, now))
}

fn stopgap_turn(
  edit state: State,
  edit lenders: Lenders,
  edit walks: Walks,
  need: Need,
  now: Moment,
) -> Loan? {
  // Besides passing over a lecture that's covered, this tries any loan that an earlier lecture has
  // just got in this turn. One that was gathered from several rooms may last through both.
  if stretch_loan(edit state, need, now) { return none }

  Need { broken, fitting, lecture, .. } = need
  if not lecture.takes_stopgaps { return none }

  keep_on_as_stopgap(edit state, need, now)
  from = state.short_from(broken, lecture, lecture.ends, now)
  found = try lenders.borrow(edit walks, fitting, lecture, :stopgap(from))
  need.loan(found, first_to_serve(state, need, now + found.fetch_time, now))
}

fn second_fetch_turn(
  state: State,
  edit lenders: Lenders,
  edit walks: Walks,
  need: Need,
  now: Moment,
) -> Loan? {
  Need { fitting, lecture_id, lecture, .. } = need
  if now < lecture.starts or not lecture.takes_stopgaps { return none }

  wait = try wait_for_only_substitute(state, edit walks, need, now)
  if wait < least_gain { return none }

  found = try lenders.borrow(edit walks, fitting, lecture, :second_fetch(wait - least_gain))
  Loan { ..need.loan(found, (lecture_id, lecture)), is_second_fetch: true }
}

// If all that the lecture has is one whole substitute, returns the round trips to the rooms where
// that has a part to collect.
fn wait_for_only_substitute(state: State, edit walks: Walks, need: Need, now: Moment) -> Duration? {
  [(_, loan)] = state.covering(need.broken, need.lecture, now) else return none
  if not state.stopgaps(need.broken, need.lecture, now).is_empty() { return none }

  walks.round_trips(loan.hall, state.rooms_to_visit(loan))
}

// The loan of what was found for this need, whose job is for the lecture `first`.
fn Need.loan(self, found: Found, first: (Text, Lecture)) -> Loan {
  (planned_for, lecture) = first
  Loan {
    broken: @broken,
    hall: @lecture.room,
    planned_for,
    needed_from: lecture.starts,
    parts: found.parts,
    until: found.until,
    is_stopgap: found.until < @lecture.ends,
    claim_by: min(found.lapses, lecture.ends - found.fetch_time),
  }
}

fn propose(edit state: State, job_ids: Map<Purpose, Int>, take loan: Loan) {
  id = job_ids.get(purpose_of(loan)) else state.new_job_id()
  state.loans.insert(id, loan)
}

// The first lecture that a substitute for this need can serve. That may be the one before the
// need's own, since the search doesn't try every combination for each lecture. But it passes over
// one that has an open fetch already.
fn first_to_serve(state: State, need: Need, arrives: Moment, now: Moment) -> (Text, Lecture) {
  others = loans.standing_in_for(state.loans, need.broken)
  timetable.between(state.lectures, need.lecture.room, arrives, need.lecture.ends)
      .first_where(((id, lecture)) => {
        state.covering(need.broken, lecture, now).is_empty()
          and not others.any(((_, loan)) => loan.stage is :proposed and loan.planned_for == id)
      })
    else panic("it arrives before the need's own lecture ends, and that has no loan yet")
}

// A loan that nobody has claimed is planned afresh each time, so a more urgent need can take its
// parts. Returns their ids, so that each job can keep its own.
fn withdraw_proposals(edit state: State) -> Map<Purpose, Int> {
  claim only_plans(old state, state)
  claim every job: Int {
    if state.loans.row(job) is some(loan) {
      loan.stage is not :proposed and (old state.loans).row(job) == some(loan)
    }
  }

  var job_ids = Map<Purpose, Int>()
  for (id, loan) in state.loans.all().to_list() {
    if loan.stage is not :proposed { continue }

    job_ids[purpose_of(loan)] = id
    state.loans.remove(id)
  }

  job_ids
}

fn review_loans(edit state: State, edit walks: Walks, now: Moment) {
  proved require identical(walks.walkways, state.walkways)
  claim only_plans(old state, state) and identical(walks.walkways, state.walkways)
  claim every job: Int {
    if state.loans.row(job) is some(loan) {
      (old state.loans).row(job) is some(was) and is_reviewed(old state, loan, was, now)
    }
  }

  // A stopgap's use depends on those that end before it, so they go first.
  rows = state.loans.all().to_list().sorted_by(((_, loan)) => loan.until)
  for done, (id, loan) in rows {
    invariant every job: Int {
      if state.loans.row(job) is some(each) {
        (any i in done..rows.size { rows[i].0 == job })
          or ((old state.loans).row(job) is some(was) and is_reviewed(old state, each, was, now))
      }
    }

    if reviewed(state, edit walks, loan, now) is some(kept) {
      state.loans.put(id, kept)
    } else {
      state.loans.remove(id)
    }
  }
}

spec fn is_reviewed(state: State, loan: Loan, was: Loan, now: Moment) -> Bool {
  same_substitute(loan, was)
    and loan.stage == was.stage
    and if has_no_overlap(state.lectures) and was.stage is not :proposed {
      state.can_honor(loan, now)
    }
}

// Returns the loan with the end that its lenders now allow, or none if it has to end at once.
fn reviewed(state: State, edit walks: Walks, loan: Loan, now: Moment) -> Loan? {
  proved require identical(walks.walkways, state.walkways)
  claim identical(walks.walkways, state.walkways)
  claim if result is some(kept) { is_reviewed(state, kept, loan, now) }

  if loan.until <= now or not is_still_needed(state, loan) { return none }

  parts = try usable_parts(state, edit walks, loan)
  latest = state.spared_until(parts, try loan.wanted_until(state.lectures, now), now)
  until = loans.end_by(state.lectures, loan.hall, latest)

  (passed, lecture) = try passed_on(state, edit walks, loan, now)
  if until <= max(lecture.starts, now) { return none }

  is_cut_short = loan.stage is not :delivered and until < min(loan.until, lecture.ends)
  if is_cut_short and not is_worth_the_walk(state, edit walks, passed, lecture, until, now) {
    return none
  }

  is_stopgap = timetable.partway(state.lectures, loan.hall, until) is not none
  Loan { ..passed, parts, until, is_stopgap }
}

// Whether the hall still owns the item that the loan stands in for, and is still without it.
fn is_still_needed(state: State, loan: Loan) -> Bool {
  own = state.items.get(loan.broken) else return false
  own.home == loan.hall and not (own.works() and own.place is :home)
}

// The loan's parts with the walks home that the map now gives, or none if one of them is removed,
// is broken or has no way home.
fn usable_parts(state: State, edit walks: Walks, loan: Loan) -> List<Part>? {
  var parts = List<Part>()
  for done, part in loan.parts {
    invariant parts.size == done and every i in 0..done { parts[i].item == loan.parts[i].item }
    invariant every each in parts {
      state.items.row(each.item) is some(item)
        and item.fault is none
        and walking.takes(walks.walkways, loan.hall, item.home, each.walk_home)
    }

    item = try state.items.get(part.item)
    if not item.works() { return none }

    parts.push(Part { item: part.item, walk_home: try walks.between(loan.hall, item.home) })
  }

  parts
}

// Times what's left of the loan's fetch, and returns the loan with the lecture that it's now for.
// That's a later one if its own is over, gone or out of reach.
fn passed_on(state: State, edit walks: Walks, loan: Loan, now: Moment) -> (Loan, Lecture)? {
  var timed = Loan { ..loan, walk_left: none }
  rooms = state.rooms_to_visit(loan)
  if not rooms.is_empty() { timed.walk_left = try walks.time_to_gather(loan.hall, rooms) }

  (planned_for, lecture) = try timed.lecture(state.lectures, now)
  (Loan { ..timed, planned_for, needed_from: lecture.starts }, lecture)
}

// Whether a fetch would still give ten minutes' use if its end were brought forward to `until`.
// What's in hand may have the whole of its way ahead.
fn is_worth_the_walk(
  state: State,
  edit walks: Walks,
  loan: Loan,
  lecture: Lecture,
  until: Moment,
  now: Moment,
) -> Bool {
  pickups = loan.parts.filter_map(part => state.part(part.item).fetched_from)
  carrying = walks.longest_one_way(loan.hall, pickups) else return false
  arrives = now + max(loan.walk_left else 0s, carrying)
  until - max(arrives, state.short_from(loan.broken, lecture, loan.until, now)) >= least_use
}

// Ends each stopgap that a delivered substitute will outlast. Returns whether there was one.
fn end_relieved(edit state: State) -> Bool {
  claim only_plans(old state, state)
  claim every job: Int {
    if state.loans.row(job) is some(loan) { (old state.loans).row(job) == some(loan) }
  }

  relieved = state.loans.all().to_list().filter(((_, loan)) => {
    loan.is_stopgap
      and loan.stage is not :proposed
      and loans.standing_in_for(state.loans, loan.broken)
        .any(((_, other)) => { other.stage is :delivered and other.until > loan.until })
  })

  for (id, _) in relieved { state.loans.remove(id) }
  not relieved.is_empty()
}

// Returns true if a loan for this item covers the lecture, or can be kept on until it does.
fn stretch_loan(edit state: State, need: Need, now: Moment) -> Bool {
  claim only_plans(old state, state)
  claim every job: Int {
    if state.loans.row(job) is some(loan) {
      (old state.loans).row(job) is some(was) and loan == Loan { ..was, until: loan.until }
    }
  }

  claim if has_no_overlap(state.lectures) and (old state).can_honor_all(now) {
    state.can_honor_all(now)
  }

  until = need.lecture.ends
  if not state.covering(need.broken, need.lecture, now).is_empty() { return true }

  (id, _) = loans.standing_in_for(state.loans, need.broken).first_where(((_, loan)) => {
    loan.comes_for(need.lecture, state.lectures, now) and state.can_keep(loan.parts, until, now)
  }) else return false

  state.loans.update(id, loan => { loan.until = until })
}

// Of the loans for earlier lectures, keeps on the one that can stay longest, if it's of enough use.
// None of them can stay to this lecture's end.
fn keep_on_as_stopgap(edit state: State, need: Need, now: Moment) {
  proved require need.lecture.takes_stopgaps
  claim only_plans(old state, state)
  claim every job: Int {
    if state.loans.row(job) is some(loan) {
      (old state.loans).row(job) is some(was)
        and loan == Loan { ..was, until: loan.until, is_stopgap: loan.is_stopgap }
    }
  }

  claim if has_no_overlap(state.lectures) and (old state).can_honor_all(now) {
    state.can_honor_all(now)
  }

  Need { broken, lecture, .. } = need
  (id, latest) = loans.standing_in_for(state.loans, broken)
      .filter(((_, loan)) => loan.comes_for(lecture, state.lectures, now))
      .map(((id, loan)) => (id, state.spared_until(loan.parts, lecture.ends, now)))
      .max_by(((_, latest)) => latest)
    else return

  until = loans.end_during(lecture.ends, latest)
  if until - state.short_from(broken, lecture, lecture.ends, now) < least_use { return }

  _ = state.loans.update(id, loan => {
    loan.until = until
    loan.is_stopgap = true
  })
}

// Sets the alarm for the next moment at which time alone could change the plan.
fn set_alarm(edit state: State, needs: [Need], has_work: Bool, good_until: Moment?, now: Moment) {
  var times = List<Moment>()
  if good_until is some(time) { times.push(time) }
  for need in needs {
    times.extend([need.lecture.starts - lead_time, need.lecture.starts])
  }

  for loan in state.loans.all().values() { times.push(loan.deadline(state.lectures, now)) }

  // A lender comes free when its lecture ends.
  if has_work and timetable.next_end(state.lectures, now) is some(end) { times.push(end) }

  if times.filter(time => time > now).min() is some(time) {
    state.alarm.put(0, time)
  } else {
    state.alarm.remove(0)
  }
}
