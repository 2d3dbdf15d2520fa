// The terms and lemmas for what `State.rules` proves of every change. None of this runs.
part of state

// What the dispatcher counts on, and no change may spoil even for a moment before it runs.
pub spec fn State.is_consistent(self) -> Bool {
  opaque
  timetable.has_no_overlap(@lectures)
    and promises.all_fit(@items, @loans)
    and promises.share_nothing(@loans)
}

// Each part can be lent for as long as the loan says, and one that's only proposed is free to take.
pub spec fn State.can_honor(self, loan: Loan, now: Moment) -> Bool {
  @items.row(loan.broken) is not none and every part in loan.parts {
    promises.can_lend(@items, @lectures, @walkways, part, loan.hall, now, loan.until)
      and if loan.stage is :proposed { promises.is_at_hand(@items, part) }
  }
}

pub spec fn State.can_honor_all(self, now: Moment) -> Bool {
  opaque
  every job: Int {
    if @loans.row(job) is some(loan) { @can_honor(loan, now) }
  }
}

// What's true between one change and the next. The guards and the dispatcher have always kept it,
// so it's true of older data too.
pub spec fn State.is_valid(self) -> Bool {
  @is_consistent() and @has_current_walks() and not @is_planned
}

// Every item that a loan names exists, and each stored walk home is the one that the map gives.
pub spec fn State.has_current_walks(self) -> Bool {
  opaque
  every job: Int {
    if @loans.row(job) is some(loan) {
      @items.row(loan.broken) is not none and every part in loan.parts {
        @items.row(part.item) is some(item)
          and walking.takes(@walkways, loan.hall, item.home, part.walk_home)
      }
    }
  }
}

pub proof fn new_state_is_valid() { claim State {}.is_valid() }

// An item is picked up from its home only by the technician of a loan that leaves time to return
// it.
spec fn lends_only_in_time(before: State, after: Inventory, user: Str, now: Moment) -> Bool {
  every id: Text {
    if before.items.row(id) is some(item)
        and item.place is :home
        and after.row(id) is some(taken)
        and taken.place is :carried(_, _, _) {
      any job: Int {
        before.loans.row(job) is some(loan)
          and loan.stage is :claimed(person)
          and person.id == user
          and now < loan.until
          and any part in loan.parts {
            part.item == id
              and walking.takes(before.walkways, loan.hall, item.home, part.walk_home)
              and promises.leaves_time(before.lectures, item.home, now, loan.until, part.walk_home)
          }
      }
    }
  }
}

// Nobody is recorded as carrying an item unless they already were, or the change is their own.
spec fn picks_up_only_by_hand(before: Inventory, after: Inventory, user: Str) -> Bool {
  every id: Text {
    if after.row(id) is some(item) and item.place is :carried(by, _, _) and by.id != user {
      before.row(id) is some(was) and was.place == item.place
    }
  }
}

// The loan is claimed or delivered, and has time left once what's still to be collected arrives.
spec fn is_counted_on(loan: Loan, now: Moment) -> Bool {
  loan.stage is :claimed(_) | :delivered and now + (loan.walk_left else 0s) < loan.until
}

// A loan is for one of its hall's items, and can't go on without that. So a broken item stays its
// hall's for as long as its substitute is claimed or delivered.
spec fn keeps_what_is_stood_in_for(before: State, after: Inventory, now: Moment) -> Bool {
  every job: Int {
    if before.loans.row(job) is some(loan)
        and is_counted_on(loan, now)
        and before.items.row(loan.broken) is some(own)
        and own.fault is not none {
      after.row(loan.broken) is some(item) and item.home == own.home
    }
  }
}

// If a delivered substitute loses a part, no claim on a return keeps the rest from being lent
// again.
spec fn frees_what_still_works(before: State, after: Inventory, now: Moment) -> Bool {
  every job: Int {
    if before.loans.row(job) is some(loan)
        and loan.stage is :delivered
        and is_counted_on(loan, now)
        and any part in loan.parts { works(before.items, part) and not works(after, part) } {
      every part in loan.parts {
        if works(after, part) {
          after.row(part.item)?.place is not some(:left(_, _, some(_)))
        }
      }
    }
  }
}

spec fn works(inventory: Inventory, part: Part) -> Bool {
  inventory.row(part.item) is some(item) and item.fault is none
}

// A fetch job goes straight from one person to another only at the request of its holder or a
// supervisor, and only while none of its parts is in anyone's hands.
spec fn passes_fetches_on_request(
  before: State,
  after: Loans,
  user: Str,
  is_supervisor: Bool,
) -> Bool {
  every job: Int {
    if before.loans.row(job) is some(loan)
        and loan.stage is :claimed(holder)
        and after.row(job)?.stage is some(:claimed(person))
        and person != holder {
      (holder.id == user or is_supervisor) and every part in loan.parts {
        before.items.row(part.item)?.place is not some(:carried(_, _, _))
      }
    }
  }
}

// Likewise for the return of an item that stays in a room.
spec fn passes_returns_on_request(
  before: Inventory,
  after: Inventory,
  user: Str,
  is_supervisor: Bool,
) -> Bool {
  every id: Text {
    if before.row(id)?.place is some(:left(_, _, some(holder)))
        and after.row(id)?.place is some(:left(_, _, some(person))) {
      person == holder or holder.id == user or is_supervisor
    }
  }
}

// **The guards on loans never refuse what the dispatcher has planned.**
pub proof fn plans_pass_the_guards(state: State, job: Int, loan: Loan, now: Moment) {
  require state.is_consistent(), state.can_honor_all(now), state.loans.row(job) == some(loan)
  claim state.can_keep(loan.parts, loan.until, now)
  claim state.is_sound(loan)
}

// All that a route has to prove about loans: it makes none, swaps no part of one, changes no item's
// fitting and double-books no room. The dispatcher mends anything else.
spec fn leaves_planning_alone(before: State, after: State) -> Bool {
  promises.keeps_fittings(before.items, after.items)
    and promises.keeps_substitutes(before.loans, after.loans)
    and if timetable.has_no_overlap(before.lectures) { timetable.has_no_overlap(after.lectures) }
}

pub proof fn stays_consistent(before: State, after: State) {
  claim if before.is_valid() and leaves_planning_alone(before, after) { after.is_consistent() }
}
