// The jobs as a technician sees them.
import json { Json }
import /src/loans { Loan }
import ./inventory { ItemView }
import ./lectures { LectureView }
import /src/state { State }
import /src/timetable
import /src/walking { Walks }

pub type Status = open | claimed

// `walk_seconds` is between `from` and the job's `to`. It's left out if there's no way through.
pub data Pickup { item: ItemView, from: Text, walk_seconds: Int? }

pub data JobView {
  id: Int,
  status: Status,
  technician: Text?,
  to: Text,
  pickups: List<Pickup>,  // in the order that they plug together
  lecture: LectureView?,  // The lecture that's waiting for this job.
  replaces: Text? = none,
  lent_until: Moment? = none,
}

pub JobView is Json

// Returns every job, the most urgent first.
pub fn all_jobs(state: State, now: Moment) -> List<JobView> {
  var walks = state.walks()
  jobs =
    state.loans.all().to_list().map(((id, loan)) => fetch_job(state, edit walks, id, loan, now))
  jobs.sorted_by(job => job.urgency(now))
}

pub fn job(state: State, id: Int, now: Moment) -> JobView? {
  var walks = state.walks()
  fetch_job(state, edit walks, id, try state.loans.get(id), now)
}

fn JobView.urgency(self, now: Moment) -> (Bool, Moment, Bool) {
  if @lecture is some(lecture) {
    (false, max(lecture.starts, now), not lecture.streamed)
  } else {
    (true, now, true)
  }
}

fn fetch_job(state: State, edit walks: Walks, id: Int, loan: Loan, now: Moment) -> JobView {
  // Another loan may see the hall through its first lecture.
  earlier = loans.standing_in_for(state.loans, loan.broken).map(((_, other)) => other.until)
  needed_from = earlier.filter(until => now < until < loan.until).max() else now
  JobView {
    id,
    status: if loan.stage is :proposed { :open } else { :claimed },
    technician: if loan.stage is :claimed(person) { person.name } else { none },
    to: loan.hall,
    pickups: loan.parts.map(part => pickup(state, edit walks, part.item, loan.hall)),
    lecture: next_lecture(state, loan.hall, needed_from),
    replaces: loan.broken,
    lent_until: loan.until,
  }
}

fn pickup(state: State, edit walks: Walks, id: Str, to: Str) -> Pickup {
  item = state.items.get(id) else panic("a job's items exist")
  Pickup {
    item: inventory.view(id, item),
    from: item.home,
    walk_seconds: walks.between(to, item.home)?.seconds(),
  }
}

fn next_lecture(state: State, room: Str, time: Moment) -> LectureView? {
  timetable.coming(state.lectures, room, time, 1)
    .first()
    .map(((id, lecture)) => lectures.view(id, lecture))
}
