// The jobs as a technician sees them.
import json { Json }
import /src/items { Item }
import /src/loans { Loan }
import /src/state { State }
import /src/timetable
import /src/walking { Walks }
import /src/work { Job }
import ./inventory { ItemView }
import ./lectures { LectureView }

pub type Kind = fetch | bring_back
pub Kind is Json { bring_back as "return" }

// A return is `waiting` for as long as its item is on loan, even if someone has claimed it.
pub type Status = open | claimed | waiting

// The item says where it is. `walk_seconds` is from there to the job's `to`, if there's a way.
pub data Pickup { item: ItemView, walk_seconds: Int? }

pub data JobView {
  id: Int,
  kind: Kind,
  status: Status,
  technician: Text?,
  to: Text,
  pickups: List<Pickup>,  // in the order that they plug together
  lecture: LectureView?,  // The lecture that's waiting for this job.
  lent_until: Moment?,
  replaces: Text? = none,
  leave_by: Moment? = none,
}

pub JobView is Json

// Returns every job. Those that can be done now come first, and the most urgent first among those.
pub fn all_jobs(state: State, now: Moment) -> List<JobView> {
  var walks = state.walks()
  ids = state.loans.all().keys().sorted_by(id => place_in_list(state, id))
    + items.away(state.items).filter_map(((_, item)) => item.return_job())
  ids.filter_map(id => view(state, edit walks, id, now)).sorted_by(job => job.urgency(now))
}

// Fetches that are as urgent go by their ids, except that a second fetch goes just before the ones
// that its lecture already had for that item.
fn place_in_list(state: State, id: Int) -> (Int, Int) {
  loan = state.loans.get(id) else panic("the id is a loan's")
  if not loan.is_second_fetch { return (id, 0) }

  (first, _) = loans.standing_in_for(state.loans, loan.broken)
      .first_where(((_, each)) => each.planned_for == loan.planned_for)
    else panic("it's one of them")
  (first, -id)
}

pub fn job(state: State, id: Int, now: Moment) -> JobView? {
  var walks = state.walks()
  view(state, edit walks, id, now)
}

fn JobView.urgency(self, now: Moment) -> (Bool, Bool, Moment, Bool) {
  is_waiting = @status is :waiting
  lecture = @lecture else return (is_waiting, true, now, true)
  (is_waiting, false, max(@leave_by else lecture.starts, now), not lecture.streamed)
}

fn view(state: State, edit walks: Walks, id: Int, now: Moment) -> JobView? {
  found = try work.find(state, id)
  technician = found.technician()?.name
  match found {
    :fetch(loan) if loan.has_lapsed(state.lectures, now) => none
    :fetch(loan) => fetch_job(state, edit walks, id, loan, technician, now)
    :bring_back(item_id, item) => return_job(state, edit walks, id, item_id, item, technician, now)
  }
}

fn fetch_job(
  state: State,
  edit walks: Walks,
  id: Int,
  loan: Loan,
  technician: Text?,
  now: Moment,
) -> JobView {
  JobView {
    id,
    kind: :fetch,
    status: if technician is none { :open } else { :claimed },
    technician,
    to: loan.hall,
    pickups: loan.parts.map(part => {
      item = state.part(part.item)
      walk = if item.room() is some(room) { walks.between(loan.hall, room) } else { none }
      Pickup { item: inventory.view(state, part.item, item, now), walk_seconds: walk?.seconds() }
    }),
    lecture: loan.lecture(state.lectures, now)
      .map(((lecture_id, lecture)) => lectures.view(lecture_id, lecture)),
    lent_until: loan.until,
    replaces: loan.broken,
  }
}

fn return_job(
  state: State,
  edit walks: Walks,
  id: Int,
  item_id: Str,
  item: Item,
  technician: Text?,
  now: Moment,
) -> JobView {
  lent_until = loans.detaining(state.loans, item_id)?.until
  walk = item.walk_home(edit walks)
  lecture = next_lecture(state, item.home, now)
  JobView {
    id,
    kind: :bring_back,
    status: if lent_until is not none {
      :waiting
    } else if technician is none {
      :open
    } else {
      :claimed
    },
    technician,
    to: item.home,
    pickups: [
      Pickup { item: inventory.view(state, item_id, item, now), walk_seconds: walk?.seconds() },
    ],
    leave_by: if lecture is some(next) and walk is some(time) {
      loans.leave_by(next.starts, time)
    } else {
      none
    },
    lecture,
    lent_until,
  }
}

fn next_lecture(state: State, room: Str, time: Moment) -> LectureView? {
  timetable.coming(state.lectures, room, time, 1)
    .first()
    .map(((id, lecture)) => lectures.view(id, lecture))
}
