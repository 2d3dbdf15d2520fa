// The stored data, and the rules that every change to it has to pass.
part state_proofs

import error
import server/saved_state { Tx }
import server/store
import ./access { Person }
import ./dispatch { Alarm }
import ./fittings
import ./items { Inventory, Item }
import ./loans { Loan, Loans, Part, can_return, leave_by }
import ./promises
import ./rooms { Room }
import ./timetable { Lecture, Timetable }
import ./walking { Walks, Walkway }

pub type State {
  pub rooms: store.Table<Text, Room> = store.Table(),
  pub walkways: store.Table<(Text, Text), Walkway> = store.Table(),
  pub lectures: Timetable = store.Table(),
  pub items: Inventory = store.Table(),
  pub loans: Loans = store.Table(),
  pub alarm: Alarm = store.Table(),
  pub last_job_id: Int = 0,
  // Whether the change that's under way has run the dispatcher already. It's false between changes.
  pub is_planned: Bool = false,
}

pub State is store.Tables { removed = ["early_plans"] }

pub const database = saved_state.Database<State>.new()

pub fn State.walks(self) -> Walks { Walks(@walkways) }

// Technicians read these out and type them in, and they're no secret, so they're just counted.
pub fn State.new_job_id(edit self) -> Int {
  @last_job_id += 1
  @last_job_id
}

// Returns an item that a job names.
pub fn State.part(self, id: Str) -> Item {
  @items.get(id) else panic("the dispatcher ends a loan whose item is removed")
}

// Returns the room of each part that a fetch has still to collect.
pub fn State.rooms_to_visit(self, loan: Loan) -> List<Text> {
  if loan.stage is :delivered { return [] }

  loan.parts.filter_map(part => @part(part.item).room())
}

// Returns the loans for this item that come for the lecture, and last through it.
pub fn State.covering(self, broken: Str, lecture: Lecture, now: Moment) -> List<(Int, Loan)> {
  loans.standing_in_for(@loans, broken)
    .filter(((_, loan)) => loan.until >= lecture.ends and loan.comes_for(lecture, @lectures, now))
}

// Returns the loans for this item that come for the lecture, and will end partway through it.
// `Loan.is_stopgap` can't say that, since one loan may last through a lecture and be the next one's
// stopgap.
pub fn State.stopgaps(self, broken: Str, lecture: Lecture, now: Moment) -> List<(Int, Loan)> {
  loans.standing_in_for(@loans, broken).filter(((_, loan)) => {
    max(lecture.starts, now) < loan.until < lecture.ends and loan.comes_for(lecture, @lectures, now)
  })
}

// The start of the lecture, or the end of its last stopgap for this item that ends before `until`.
pub fn State.short_from(self, broken: Str, lecture: Lecture, until: Moment, now: Moment) -> Moment {
  ends = @stopgaps(broken, lecture, now).map(((_, loan)) => loan.until)
  ends.filter(end => end < until).max() else lecture.starts
}

// Whether each of these parts could stay out until then, and still be home in time.
pub fn State.can_keep(self, parts: [Part], until: Moment, now: Moment) -> Bool {
  claim if timetable.has_no_overlap(@lectures) {
    result == every part in parts {
      @items.row(part.item) is some(item)
        and promises.leaves_time(@lectures, item.home, now, until, part.walk_home)
    }
  }

  parts.all(part => {
    @items.get(part.item) is some(item)
      and can_return(until, part.walk_home, timetable.needed_at(@lectures, item.home, now))
  })
}

// The last moment, up to `limit`, at which all of these parts could set off for home.
pub fn State.spared_until(self, parts: [Part], limit: Moment, now: Moment) -> Moment {
  claim if timetable.has_no_overlap(@lectures) {
    every part in parts {
      @items.row(part.item) is some(item)
        and promises.leaves_time(@lectures, item.home, now, result, part.walk_home)
    }
  }

  var latest = limit
  for part in parts {
    if timetable.needed_at(@lectures, @part(part.item).home, now) is some(start) {
      latest = min(latest, leave_by(start, part.walk_home))
    }
  }

  latest
}

// Whether the loan is made of different items that work, and that connect in place of the broken
// one.
fn State.is_sound(self, loan: Loan) -> Bool {
  spec all_work = every part in loan.parts {
    @items.row(part.item) is some(item) and item.fault is none
  }

  claim if all_work
      and @items.row(loan.broken) is not none
      and promises.fit_together(@items, loan.parts, loan.broken) {
    result
  }

  broken = @items.get(loan.broken) else return false
  ids = Set.of(loan.parts.map(part => part.item))
  working = loan.parts.filter_map(part => @items.get(part.item)).filter(item => item.works())
  prove if all_work { working.size == loan.parts.size }
  prove if all_work {
    every i in 0..working.size { @items.row(loan.parts[i].item) == some(working[i]) }
  }

  ids.size == loan.parts.size
    and working.size == loan.parts.size
    and fittings.connects(working.map(item => item.fitting), broken.fitting)
}

fn State.may_borrow(self, item: Str, technician: Str, now: Moment) -> Bool {
  (_, loan) = loans.holding(@loans, item) else return false
  loan.is_claimed_by(technician) and now < loan.until and @can_keep(loan.parts, loan.until, now)
}

// A technician picks an item up or puts it down. A supervisor may also say which room it's in.
fn may_move(from: Item, to: Item, user: Str, is_supervisor: Bool) -> Bool {
  match (from.carrier(), to.carrier()) {
    (none, none) => is_supervisor or from.room() == to.room()
    (none, some(taker)) => taker.id == user
    (some(holder), none) => is_supervisor or holder.id == user
    (some(holder), some(taker)) => holder == taker
  }
}

// Whether `user` may take a job that `from` held, and leave it with `to`.
fn may_hand_over(from: Person?, to: Person?, user: Str, is_supervisor: Bool) -> Bool {
  holder = from else return true
  to is none or to == from or holder.id == user or is_supervisor
}

// For a room that a request's body names.
pub fn State.check_room(self, room: Str) {
  if not @rooms.has(room) {
    fail error.conflict("there is no such room", code: "unknown_room")
  }
}

pub State is saved_state.Stored {
  keeps_members = true

  fn add_to_change(before: State, edit after: State, edit tx: Tx) {
    proof stays_consistent(before, after)
    if not tx.skips_proof {
      proved require if before.is_valid() { after.is_consistent() }
    }

    dispatch.end_change(edit after, tx.now)
  }

  fn rules(before: State, after: State, edit tx: Tx) {
    // These are proved of every route and job, including any that's added later.
    if not tx.skips_proof {
      proved require if before.is_valid() { after.is_valid() and after.can_honor_all(tx.now) }
      proved require if before.is_valid() {
        lends_only_in_time(before, after.items, tx.user_id, tx.now)
      }

      proved require picks_up_only_by_hand(before.items, after.items, tx.user_id)
      proved require keeps_what_is_stood_in_for(before, after.items, tx.now)
      proved require frees_what_still_works(before, after.items, tx.now)
      spec is_supervisor = access.is_supervisor(tx)
      proved require passes_fetches_on_request(before, after.loans, tx.user_id, is_supervisor)
      proved require passes_returns_on_request(before.items, after.items, tx.user_id, is_supervisor)
    }

    guard_change(before, after, edit tx)
  }
}

fn guard_change(before: State, after: State, edit tx: Tx) {
  // A new table won't compile until it's listed here. Give it a rule, or write `name: _`.
  State { rooms, walkways, lectures, items, loans, alarm: _, last_job_id: _, is_planned: _ } = after

  same_campus = rooms.all_changes(before.rooms, (_, _, _) => false)
    and walkways.all_changes(before.walkways, (_, _, _) => false)
  is_supervisor = access.is_supervisor(tx)
  tx.guard_rule("only a supervisor changes the campus", is_supervisor or same_campus)

  same_inventory = items.all_changes(before.items, (_, was, now) => {
    was?.home == now?.home and was?.fitting == now?.fitting
  })

  tx.guard_rule("only a supervisor changes the inventory", is_supervisor or same_inventory)

  same_timetable = lectures.all_changes(before.lectures, (_, was, now) => {
    now is none and was is some(lecture) and lecture.ends <= tx.now
  })

  tx.guard_rule("only a supervisor changes a coming lecture", is_supervisor or same_timetable)

  no_clash = lectures.all_changes(before.lectures, (id, _, now) => {
    not (now is some(lecture) and timetable.overlaps_another(lectures, id, lecture))
  })

  tx.guard_rule("a room has one lecture at a time", no_clash)

  // These two look at every loan, since a change to any other table could spoil one.
  every_loan = loans.all().values()
  in_time = every_loan.all(loan => after.can_keep(loan.parts, loan.until, tx.now))
  tx.guard_rule("what's on loan can be home before it's needed", in_time)
  tx.guard_rule("a substitute works and connects", every_loan.all(loan => after.is_sound(loan)))

  own_claims = loans.all_changes(before.loans, (_, was, now) => {
    not (was?.fetcher() is none and now?.fetcher() is some(person) and person.id != tx.user_id)
  })

  tx.guard_rule("a technician claims a job only for themselves", own_claims)

  moves_by_hand = items.all_changes(before.items, (_, was, now) => {
    not (was is some(from)
      and now is some(to)
      and not may_move(from, to, tx.user_id, is_supervisor))
  })

  tx.guard_rule("an item moves only in the hands of whoever says so", moves_by_hand)

  taken_on_loan = items.all_changes(before.items, (id, was, now) => {
    is_taken = was?.place == some(:home) and now?.carrier() is not none
    not is_taken or before.may_borrow(id, tx.user_id, tx.now)
  })

  tx.guard_rule("an item is taken from home only on a loan that ends in time", taken_on_loan)

  fair_fetches = loans.all_changes(before.loans, (_, was, now) => {
    may_hand_over(was?.fetcher(), now?.fetcher(), tx.user_id, is_supervisor)
  })

  fair_returns = items.all_changes(before.items, (_, was, now) => {
    may_hand_over(was?.returner(), now?.returner(), tx.user_id, is_supervisor)
  })

  tx.guard_rule("only its holder or a supervisor hands a job over", fair_fetches and fair_returns)
}
