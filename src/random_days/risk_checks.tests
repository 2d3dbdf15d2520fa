// The rules on which lectures are at risk and why, stated plainly.
import /src/dispatch
import /src/items { Item }
import /src/plain
import /src/risks { Reason }
import /src/timetable { Lecture }
import ./day { Day }

// The supervisor is told that a substitute is coming for just those lectures that a job covers.
pub fn check_risks_name_the_covering_job(day: Day) {
  for risk in risks.find(day.state, day.disabled, day.now(), day.now() + 24h, 100) {
    for problem in risk.problems {
      covering = day.covering(problem.item, risk.lecture)
      stopgaps = if covering.is_empty() { day.stopgaps(problem.item, risk.lecture) } else { [] }
      expect problem.covered_until == stopgaps.map(((_, loan)) => loan.until).max()
      if day.state.part(problem.item).works() { continue }

      longest = stopgaps.filter(((_, loan)) => problem.covered_until == some(loan.until))
      named = (covering + longest).first_where(((job, _)) => problem.job == some(job))
      expect match problem.reason {
        :substitute_unclaimed | :stopgap_unclaimed =>
          named is some((_, loan)) and loan.stage is :proposed
        :substitute_on_its_way | :stopgap_on_its_way =>
          named is some((_, loan)) and loan.stage is :claimed(_)
        :stopgap_in_place =>
          longest.any(((_, loan)) => loan.stage is :delivered) and problem.job is none
        :no_substitute | :not_yet_planned =>
          covering.is_empty() and stopgaps.is_empty() and problem.job is none
        else => false
      }
    }
  }
}

// The supervisor is never told that a substitute is on its way when a part that's still to be
// collected can't arrive before the lecture ends, even if the dispatcher doesn't run before
// `later`.
pub fn check_what_is_on_its_way_can_arrive(day: Day, later: Moment) {
  for risk in risks.find(day.state, day.disabled, later, later + 24h, 100) {
    for problem in risk.problems {
      if problem.reason is not :substitute_on_its_way | :stopgap_on_its_way { continue }

      loan =
        day.state.loans.get(problem.job else panic("it names a job")) else panic("it's a fetch")
      for room in day.rooms_to_visit(loan) {
        expect later + day.walk(room, risk.lecture.room)
          < (problem.covered_until else risk.lecture.ends)
      }
    }
  }
}

// A lecture within the hour is off the list only if each of its hall's items is at home, has a
// substitute there, or has a return that's held by someone who can still carry it out.
pub fn check_unattended_returns_are_risks(day: Day) {
  horizon = day.now() + 1h
  listed = risks.find(day.state, day.disabled, day.now(), horizon, 100).map(risk => risk.id)
  for (id, item) in day.state.items.all().to_list() {
    job = item.return_job() else continue
    is_in_hand = day.holders.get(job) is some(holder) and day.technicians.has(holder)
    for (lecture_id, next) in day.lectures_in(item.home) {
      if next.starts >= horizon or listed.has(lecture_id) { continue }

      expect is_in_hand or day.covering(id, next).any(((_, loan)) => loan.stage is :delivered)
    }
  }
}

// The supervisor sees just the lectures that may be short of equipment, each with all of its
// problems, and the most urgent first.
pub fn check_just_the_short_lectures_are_listed(day: Day, horizon: Moment) {
  found = risks.find(day.state, day.disabled, day.now(), horizon, 100)
  expected = day.risks_before(horizon)
  expect found.size == expected.size
  for risk in found {
    expect expected.get(risk.id) == some(risk.problems.map(each => (each.item, each.reason)))
    for problem in risk.problems {
      item = day.state.part(problem.item)
      expect not item.works() or problem.job == item.return_job()
    }
  }

  expect found.map(risk => day.urgency(risk.lecture)).is_sorted()
  if found.size > 1 {
    expect risks.find(day.state, day.disabled, day.now(), horizon, 1) == found[..1]
  }
}

// The right lectures are listed even if the dispatcher doesn't get to run for this long.
pub fn check_risks_follow_the_clock(day: Day, delay: Duration) {
  later = Day { ..day, state: copy day.state, time: day.time + delay }
  horizon = later.now() + 24h
  listed = risks.find(day.state, day.disabled, later.now(), horizon, 100).map(risk => risk.id)
  expect listed.sorted() == later.risks_before(horizon).keys().sorted()
}

// Each lecture's problems, by its id.
fn Day.risks_before(self, horizon: Moment) -> Map<Text, List<(Text, Reason)>> {
  var expected = Map<Text, List<(Text, Reason)>>()
  clashing = @clashing()
  for (id, item) in @state.items.all().to_list() {
    if item.works() and @whereabouts[id] == item.home { continue }

    for (lecture_id, lecture) in @lectures_in(item.home) {
      if lecture.starts < horizon and @trouble(id, item, lecture, clashing) is some(reason) {
        expected.get_or_insert(lecture_id, []).push((id, reason))
      }
    }
  }

  expected
}

// The items whose returns clash, going by the loans that a dispatcher would have if it had kept up.
fn Day.clashing(self) -> List<Text> {
  var planned = copy @state
  dispatch.run(edit planned, @now())
  errands = @state.items.all().to_list().filter_map(((id, item)) => {
    if item.returner() is none { return none }

    plain.errand(planned, id, @walk(@farthest_room(id), item.home), @now())
  })

  errands.filter(own => plain.clashes(@state, own, errands, @now())).map(own => own.item)
}

// Why the lecture is at risk for an item of its hall's that's broken or away, if it is.
fn Day.trouble(self, id: Str, item: Item, lecture: Lecture, clashing: [Text]) -> Reason? {
  covering = @covering(id, lecture).map(((_, loan)) => loan).sorted_by(loan => loan.until)
  if covering.any(loan => loan.stage is :delivered) { return none }

  if not item.works() and covering.is_empty() and @stopgaps(id, lecture).last() is some((_, loan)) {
    return match loan.stage {
      :proposed => :stopgap_unclaimed
      :claimed(_) => :stopgap_on_its_way
      :delivered => :stopgap_in_place
    }
  }

  if not item.works() {
    ahead = @lectures_in(lecture.room).count(((_, other)) => other.starts < lecture.starts)
    return match covering.first()?.stage {
      none => if lecture.starts <= @now() + 1h and ahead < 2 {
        :no_substitute
      } else {
        :not_yet_planned
      }
      some(:proposed) => :substitute_unclaimed
      some(_) => :substitute_on_its_way
    }
  }

  ready = @now() + @walk(@farthest_room(id), item.home) + 5m
  if ready > lecture.starts { return :return_late }
  if @disabled.has(@whereabouts[id]) { return :carrier_disabled }
  if clashing.has(id) and @lectures_in(item.home)[0].1 == lecture { return :returns_clash }

  is_unclaimed = item.place is :left(_, _, none)
  if is_unclaimed and lecture.starts <= ready + 1h { :return_unclaimed } else { none }
}

// A lecture in progress that lacks an item is at risk, unless it has a substitute in its hall.
pub fn check_lacking_lectures_are_at_risk(day: Day) {
  at_risk = risks.find(day.state, day.disabled, day.now(), day.now() + 1h, 100).map(risk => risk.id)
  for (lecture_id, running, id) in day.lacking() {
    expect at_risk.has(lecture_id)
      or day.covering(id, running).any(((_, loan)) => loan.stage is :delivered)
  }
}

// A lecture in progress has a loan for a broken item, if a free one just like it could be fetched.
pub fn check_free_twins_are_lent(day: Day) {
  for (_, running, id) in day.lacking() {
    item = day.state.part(id)
    if day.covering(id, running).is_empty() and not item.works() {
      expect not day.has_free_twin(item, running)
    }
  }
}

// Each lecture in progress, by its id, with the id of each of its hall's items that's broken or
// away.
fn Day.lacking(self) -> List<(Text, Lecture, Text)> {
  var found = List<(Text, Lecture, Text)>()
  for (lecture_id, running) in @state.lectures.all().to_list() {
    if not (running.starts <= @now() < running.ends) { continue }

    for (id, item) in @state.items.all().to_list() {
      if item.home != running.room or (item.works() and @whereabouts[id] == item.home) { continue }

      found.push((lecture_id, running, id))
    }
  }

  found
}

fn Day.has_free_twin(self, broken: Item, wanting: Lecture) -> Bool {
  promised = @state.loans.all().values().flat_map(loan => loan.parts.map(part => part.item))
  @state.items.all().to_list().any(((id, item)) => {
    item.fitting == broken.fitting
      and item.place is :home
      and not promised.has(id)
      and plain.is_spare(@state, item, wanting.room, wanting.ends, @now())
      and @now() + @walk(wanting.room, item.home) * 2 < wanting.ends
  })
}
