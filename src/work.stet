// What a technician can do with a job: claim it, collect each of its items, and deliver them. A job
// either fetches a loan's parts, or returns one item to its home.
import error
import ./access { Person }
import ./items { Inventory, Item }
import ./loans { Loan, turnaround }
import ./state { State }
import ./timetable

// Why a step of a job, or one of a supervisor's corrections, is refused.
pub type Refusal =
  | no_such_job
  | not_yours
  | already_claimed
  | wrong_item
  | not_collected
  | carrying
  | on_loan
  | too_late
  | unknown_technician
  | has_substitute

pub table Refusal.error(self) -> error.Error {
  :no_such_job        => error.not_found("there is no such job, or it's no longer needed")
  :not_yours          => error.conflict("you haven't claimed this job", code: "not_yours")
  :already_claimed    => error.conflict("another technician has this job", code: "already_claimed")
  :wrong_item         => error.conflict("that item isn't part of this job", code: "wrong_item")
  :not_collected      => error.conflict("collect each item first", code: "not_collected")
  :carrying           => error.conflict("the item has been collected", code: "carrying")
  :on_loan            => error.conflict("the item is still on loan", code: "on_loan")
  :too_late           => error.conflict("it's too late to borrow this", code: "too_late")
  :unknown_technician => error.conflict("that isn't an enabled technician", code: "unknown_technician")
  :has_substitute     => error.conflict("a substitute for this item is claimed or delivered; clear the fault first to allow this", code: "has_substitute")
}

pub type Job = fetch(Loan) | bring_back(id: Text, item: Item)

pub fn find(state: State, job: Int) -> Job? {
  if state.loans.get(job) is some(loan) and loan.stage is not :delivered { return :fetch(loan) }

  (id, item) = try state.items.find(it => it.return_job, job)
  :bring_back(id, item)
}

pub fn Job.technician(self) -> Person? {
  match self {
    :fetch(loan) => loan.fetcher()
    :bring_back(_, item) => item.returner()
  }
}

fn own_job(state: State, job: Int, technician: Person) -> Job {
  found = find(state, job) else fail Refusal.no_such_job
  if found.technician()?.id != technician.id { fail Refusal.not_yours }

  found
}

// Claiming a job again changes nothing. A return can be claimed while its item is still in use.
pub fn claim_job(edit state: State, job: Int, technician: Person) {
  // **Nobody takes another technician's job.**
  claim if find(old state, job)?.technician() is some(holder) {
    identical(state, old state) and succeeds == (holder.id == technician.id)
  }

  found = find(state, job) else fail Refusal.no_such_job
  if found.technician() is some(holder) {
    if holder.id == technician.id { return }
    fail Refusal.already_claimed
  }

  match found {
    :fetch(loan) => state.loans.put(job, Loan { ..loan, stage: :claimed(technician) })
    :bring_back(id, item) => {
      if loans.detaining(state.loans, id) is some(loan) and loan.stage is not :delivered {
        fail Refusal.on_loan
      }

      state.items.put(id, item.with_returner(technician))
    }
  }
}

// Gives up a job, for the dispatcher to offer to the others. What has been collected for a fetch
// stays with the technician, who has its return job.
pub fn release(edit state: State, job: Int, technician: Person) {
  match own_job(state, job, technician) {
    :fetch(loan) => state.loans.put(job, Loan { ..loan, stage: :proposed })
    :bring_back(id, item) => {
      if item.carrier() is not none { fail Refusal.carrying }

      state.items.put(id, item.with_returner(none))
    }
  }
}

// For an item that's broken or removed. If it's part of a delivered substitute, this releases the
// returns of the other parts, so that those can be lent again.
pub fn release_other_parts(edit state: State, id: Str, now: Moment) {
  claim identical(state, State { ..old state, items: state.items })
  claim only_releases(old state.items, state.items)
  claim every job: Int {
    if state.loans.row(job) is some(loan) and is_using(loan, id, now) {
      every part in loan.parts { part.item == id or is_released(state.items, part.item) }
    }
  }

  others = state.loans.all()
    .values()
    .filter(loan => is_using(loan, id, now))
    .flat_map(loan => loan.parts.map(part => part.item))
    .filter(other => other != id)
  for done, other in others {
    invariant every i in 0..done { is_released(state.items, others[i]) }

    state.items.put(other, state.part(other).with_returner(none))
  }
}

fn is_using(loan: Loan, id: Str, now: Moment) -> Bool {
  loan.stage is :delivered and loan.is_in_force(now) and loan.parts.any(part => part.item == id)
}

spec fn is_released(inventory: Inventory, id: Str) -> Bool {
  inventory.row(id) is some(item) and item.place is :left(_, _, none)
}

spec fn only_releases(before: Inventory, after: Inventory) -> Bool {
  every id: Text {
    after.row(id) == before.row(id)
      or (before.row(id) is some(was)
        and was.place is :left(room, job, _)
        and after.row(id) == some(Item { ..was, place: :left(room, job, none) }))
  }
}

// Gives a job that someone holds to a colleague, at the request of `user`. `colleague` is none if
// the person who was named can't take jobs.
pub fn hand_over(edit state: State, job: Int, colleague: Person?, user: Str, is_supervisor: Bool) {
  // **A handover changes who holds the job, and nothing else.** A refusal changes nothing.
  claim if fails { identical(state, old state) }
  claim if succeeds {
    find(old state, job) is some(was)
      and colleague is some(person)
      and if was.technician()?.id == person.id {
        identical(state, old state)
      } else {
        is_handed_over(old state, state, job, was, person)
      }
  }

  // It's refused only for one of these reasons.
  claim succeeds
    == (find(old state, job) is some(was)
      and was.technician() is some(from)
      and (from.id == user or is_supervisor)
      and colleague is some(to)
      and (to.id == from.id or not is_under_way(old state, was)))

  found = find(state, job) else fail Refusal.no_such_job
  holder = found.technician() else fail Refusal.not_yours
  if holder.id != user and not is_supervisor { fail Refusal.not_yours }

  taker = colleague else fail Refusal.unknown_technician
  if taker.id == holder.id { return }

  // What's been collected is in the holder's hands, and can't be recorded in anyone else's.
  match found {
    :fetch(loan) => {
      if loan.parts.any(part => state.part(part.item).carrier() is not none) {
        fail Refusal.carrying
      }

      state.loans.put(job, Loan { ..loan, stage: :claimed(taker) })
    }
    :bring_back(id, item) => {
      if item.carrier() is not none { fail Refusal.carrying }

      state.items.put(id, item.with_returner(taker))
    }
  }
}

// Whether any of the job's items is in someone's hands.
spec fn is_under_way(state: State, job: Job) -> Bool {
  match job {
    :fetch(loan) => any part in loan.parts {
      state.items.row(part.item)?.place is some(:carried(_, _, _))
    }
    :bring_back(_, item) => item.place is :carried(_, _, _)
  }
}

// The two states differ only in that `taker` has this job.
spec fn is_handed_over(before: State, after: State, job: Int, was: Job, taker: Person) -> Bool {
  match was {
    :fetch(loan) => identical(after, State { ..before, loans: after.loans })
      and after.loans.differs_only_at(before.loans, job)
      and after.loans.row(job) == some(Loan { ..loan, stage: :claimed(taker) })
    :bring_back(id, item) => identical(after, State { ..before, items: after.items })
      and after.items.differs_only_at(before.items, id)
      and item.place is :left(room, _, _)
      and after.items.row(id) == some(Item { ..item, place: :left(room, job, taker) })
  }
}

// Records that the technician has picked up this item. Collecting it again changes nothing.
pub fn collect(edit state: State, job: Int, id: Str, technician: Person, now: Moment) {
  match own_job(state, job, technician) {
    :fetch(loan) => {
      // If the dispatcher is held up, the clock may have called the job off or passed it on.
      // Picking a part up shortens the walk, but mustn't undo that.
      (planned_for, lecture) = loan.lecture(state.lectures, now) else fail Refusal.no_such_job
      borrow(edit state, loan, id, technician, now)
      state.loans.put(job, Loan { ..loan, planned_for, needed_from: lecture.starts })
    }
    :bring_back(wanted, item) => {
      if id != wanted { fail Refusal.wrong_item }
      if loans.detaining(state.loans, id) is not none { fail Refusal.on_loan }

      room = item.room() else return
      state.items.put(id, Item { ..item, place: :carried(technician, room, job) })
    }
  }
}

// This is the moment at which an item is borrowed, and so when its return job is made. Time has
// passed since the loan was planned, so it's checked again.
fn borrow(edit state: State, loan: Loan, id: Str, technician: Person, now: Moment) {
  // **Nothing is borrowed without time to return it.** From now until the loan's end, the walk home
  // and five minutes more, the item's own hall has no lecture.
  claim if not identical(state.items, old state.items) {
    now < loan.until and any part in loan.parts {
      part.item == id and (old state.items).row(id) is some(item) and every lecture_id: Text {
        if state.lectures.row(lecture_id) is some(lecture) and lecture.room == item.home {
          lecture.ends <= now or loan.until + part.walk_home + 5m <= lecture.starts
        }
      }
    }
  }

  claim state.items.differs_only_at(old state.items, id)

  part = loan.parts.first_where(each => each.item == id) else fail Refusal.wrong_item
  item = state.part(id)
  room = item.room() else return
  ready_again = loan.until + part.walk_home + turnaround
  is_in_time = now < loan.until
    and timetable.is_idle(state.lectures, item.home, now, ready_again)
    and state.can_keep(loan.parts, loan.until, now)
    and can_arrive(state, loan, room, now)
  if not is_in_time { fail Refusal.too_late }

  return_job = item.return_job() else state.new_job_id()
  state.items.put(id, Item {
    ..item,
    place: :carried(technician, loan.hall, return_job),
    fetched_from: room,
  })
}

// Whether a technician in `room` can collect the rest, and reach the hall before the loan ends.
fn can_arrive(state: State, loan: Loan, room: Str, now: Moment) -> Bool {
  var walks = state.walks()
  others = state.rooms_to_visit(loan).filter(other => other != room)
  walks.between(loan.hall, room) is some(walk)
    and walks.round_trips(loan.hall, others) is some(detours)
    and now + walk + detours < loan.until
}

// Records that the job's items have been put in the room that they were for, which finishes it.
pub fn deliver(edit state: State, job: Int, technician: Person) {
  match own_job(state, job, technician) {
    :fetch(loan) => {
      if loan.parts.any(part => state.part(part.item).carrier()?.id != technician.id) {
        fail Refusal.not_collected
      }

      for part in loan.parts { put_down(edit state, part.item, loan.hall) }
      state.loans.put(job, Loan { ..loan, stage: :delivered })
    }
    :bring_back(id, item) => {
      if item.carrier() is none { fail Refusal.not_collected }
      if loans.detaining(state.loans, id) is not none { fail Refusal.on_loan }

      put_down(edit state, id, item.home)
    }
  }
}

pub fn put_down(edit state: State, id: Str, room: Str) {
  var item = state.part(id)
  item.fetched_from = none
  item.place = if room == item.home {
    :home
  } else {
    :left(room, item.return_job() else state.new_job_id(), none)
  }

  state.items.put(id, item)
}
