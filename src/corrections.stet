// What a supervisor does when things haven't gone as the jobs said.
import ./items { Item }
import ./loans { Loan }
import ./promises
import ./state { State }
import ./work { Refusal }

// Records that the item is in this room, wherever it was thought to be. If that's news, its loan
// ends, and it has a return job unless it's home.
pub fn relocate(edit state: State, id: Str, item: Item, room: Str) {
  if item.room() == some(room) { return }

  if loans.holding(state.loans, id) is some((job, _)) { state.loans.remove(job) }
  work.put_down(edit state, id, room)
}

// Gives the item to another room for good. It stays where it is, until its return job moves it.
pub fn rehome(edit state: State, id: Str, item: Item, home: Str, now: Moment) {
  if item.home == home { return }

  refuse_if_substituted(state, id, item, now)
  state.items.put(id, Item { ..item, home })
  if item.room() is some(room) { work.put_down(edit state, id, room) }
}

pub fn write_off(edit state: State, id: Str, item: Item, now: Moment) {
  refuse_if_substituted(state, id, item, now)
  work.release_other_parts(edit state, id, now)
  state.items.remove(id)
}

// A substitute's loan would end if its hall no longer owned the broken item.
fn refuse_if_substituted(state: State, id: Str, item: Item, now: Moment) {
  if item.works() { return }

  if state.loans.all().values().any(loan => loan.broken == id and loan.is_in_force(now)) {
    fail Refusal.has_substitute
  }
}

// Frees the jobs of someone who has left. What they were carrying is still theirs to account for,
// until it's relocated.
pub fn release_all(edit state: State, technician: Str) {
  claim promises.keeps_substitutes(old state.loans, state.loans)
  claim every id: Text {
    if state.items.row(id) is some(item) {
      (old state.items).row(id) is some(was)
        and item.fitting == was.fitting
        and (item.place == was.place or item.place is :left(_, _, none))
    }
  }

  for (job, loan) in state.loans.all().to_list() {
    if loan.is_claimed_by(technician) { state.loans.put(job, Loan { ..loan, stage: :proposed }) }
  }

  for (id, item) in items.away(state.items) {
    if item.place is :left(_, _, some(person)) and person.id == technician {
      state.items.put(id, item.with_returner(none))
    }
  }
}
