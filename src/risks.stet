// Which coming lectures may be short of equipment, and why.
import json { Json }
import ./return_clashes
import ./dispatch { lead_time }
import ./items { Item }
import ./loans { Loan, can_return, leave_by }
import ./state { State }
import ./timetable { Lecture }
import ./walking { Walks }

pub type Reason =
  | no_substitute    // The item is broken, and not even a stopgap can be borrowed.
  | not_yet_planned  // It's broken, and it's too early to look, or the dispatcher is held up.
  | substitute_unclaimed
  | substitute_on_its_way
  | stopgap_unclaimed  // It's broken, and no loan will last to the lecture's end.
  | stopgap_on_its_way
  | stopgap_in_place
  | return_unclaimed  // It's away, has to set off within the hour, and nobody has the job.
  | return_late       // It's away, and can't be back and set up by the start.
  | carrier_disabled  // It's in the hands of someone who can no longer log in to return it.
  | returns_clash     // It's away, and whoever has the job can't make both it and another return.

// `covered_until` is when the last stopgap ends, if the lecture has only stopgaps for the item.
pub data Problem is Json { item: Text, reason: Reason, job: Int?, covered_until: Moment? = none }
pub data Risk { id: Text, lecture: Lecture, problems: List<Problem> }

// Returns the lectures at risk that are in progress or start before `horizon`, the most urgent
// first, and at most `limit` of them. `disabled` is the ids of the disabled accounts.
pub fn find(
  state: State,
  disabled: Set<Text>,
  now: Moment,
  horizon: Moment,
  limit: Int,
) -> List<Risk> {
  missing = state.items.all()
    .to_list()
    .filter(((_, item)) => not item.works() or item.place is not :home)
    .group_by(((_, item)) => item.home)

  var lectures = List<(Text, Lecture)>()
  for hall, _ in missing {
    lectures.append(timetable.between(state.lectures, hall, now, horizon))
  }

  lectures.sort_by(((_, lecture)) => lecture.urgency(now))

  planned = dispatch.caught_up(state, now)
  var risks = List<Risk>(), walks = state.walks()
  clashing = return_clashes.find(planned, edit walks, now)
  for (id, lecture) in lectures {
    if risks.size >= limit { break }

    problems = missing[lecture.room].filter_map(((item_id, item)) => {
      problem(state, planned, disabled, clashing, edit walks, item_id, item, lecture, now)
    })

    if not problems.is_empty() { risks.push(Risk { id, lecture, problems }) }
  }

  risks
}

// `item` belongs to the lecture's hall, and is broken or away. `planned` is `state` as it will be
// once the dispatcher has caught up, and `clashing` is the items whose returns clash with another.
fn problem(
  state: State,
  planned: State,
  disabled: Set<Text>,
  clashing: Set<Text>,
  edit walks: Walks,
  id: Str,
  item: Item,
  lecture: Lecture,
  now: Moment,
) -> Problem? {
  // **A lecture that has only stopgaps for a broken item is at risk, with the end of the last.**
  claim if not item.works() and state.covering(id, lecture, now).is_empty() {
    result is some(found)
      and found.covered_until
        == state.stopgaps(id, lecture, now).map(((_, loan)) => loan.until).max()
  }

  covering = state.covering(id, lecture, now)
  if covering.any(((_, loan)) => loan.stage is :delivered) { return none }

  stopgap = if covering.is_empty() { longest(state.stopgaps(id, lecture, now)) } else { none }
  covered_until = stopgap.map(((_, loan)) => loan.until)
  if item.works() {
    // A return is for its home's first lecture that isn't over.
    is_clash = clashing.has(id)
      and timetable.needed_at(state.lectures, item.home, now) == some(lecture.starts)
    reason = try return_trouble(disabled, is_clash, edit walks, item, lecture, now)
    return Problem { item: id, reason, job: item.return_job(), covered_until }
  }

  if covering.min_by(((_, loan)) => loan.until) is some((job, loan)) {
    reason: Reason = if loan.stage is :proposed {
      :substitute_unclaimed
    } else {
      :substitute_on_its_way
    }

    return Problem { item: id, reason, job }
  }

  if stopgap is some((job, loan)) {
    return match loan.stage {
      :proposed => Problem { item: id, reason: :stopgap_unclaimed, job, covered_until }
      :claimed(_) => Problem { item: id, reason: :stopgap_on_its_way, job, covered_until }
      :delivered => Problem { item: id, reason: :stopgap_in_place, job: none, covered_until }
    }
  }

  is_short = dispatch.plans_for(state, lecture, now)
    and planned.covering(id, lecture, now).is_empty()
    and planned.stopgaps(id, lecture, now).is_empty()
  Problem { item: id, reason: if is_short { :no_substitute } else { :not_yet_planned }, job: none }
}

// Of those that stay as long, it's the one that's furthest along.
fn longest(stopgaps: [(Int, Loan)]) -> (Int, Loan)? {
  stopgaps.max_by(((_, loan)) => (loan.until, loan.stage is :delivered, loan.stage is :claimed(_)))
}

fn return_trouble(
  disabled: Set<Text>,
  is_clash: Bool,
  edit walks: Walks,
  item: Item,
  lecture: Lecture,
  now: Moment,
) -> Reason? {
  walk = item.walk_home(edit walks) else return :return_late

  // An item on loan can be late too, if it hasn't been fetched yet or the dispatcher is held up.
  if not can_return(now, walk, lecture.starts) { return :return_late }

  if item.carrier() is some(person) and disabled.has(person.id) { return :carrier_disabled }
  if is_clash { return :returns_clash }

  is_soon = leave_by(lecture.starts, walk) <= now + lead_time
  if is_soon and item.returner() is none { :return_unclaimed } else { none }
}
