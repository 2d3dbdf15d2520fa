// What every loan promises, in the words that the proofs use. None of this runs.
import ./items { Inventory }
import ./loans { Loan, Loans, Part }
import ./timetable { Timetable }
import ./walking { Walkways }

// Each of the home's lectures that aren't over starts late enough for an item that's lent till
// `until` to be walked home, with five minutes to spare.
pub spec fn leaves_time(
  lectures: Timetable,
  home: Str,
  now: Moment,
  until: Moment,
  walk: Duration,
) -> Bool {
  every id: Text {
    if lectures.row(id) is some(lecture) and lecture.room == home and now < lecture.ends {
      until <= lecture.starts - walk - 5m
    }
  }
}

// The part works, its walk home is the one that the map gives, and it can be home in time.
pub spec fn can_lend(
  items: Inventory,
  lectures: Timetable,
  walkways: Walkways,
  part: Part,
  hall: Str,
  now: Moment,
  until: Moment,
) -> Bool {
  items.row(part.item) is some(item)
    and item.fault is none
    and walking.takes(walkways, hall, item.home, part.walk_home)
    and leaves_time(lectures, item.home, now, until, part.walk_home)
}

// The part is in a room, and nobody is coming to take it home.
pub spec fn is_at_hand(items: Inventory, part: Part) -> Bool {
  items.row(part.item) is some(item) and item.place is :home | :left(_, _, none)
}

// The parts are all different. The first does the broken item's job, each of the others takes the
// plug before it, and the last has the broken item's plug. This passes over an item that has been
// removed, so that it stays true until the dispatcher ends the loan.
pub spec fn fit_together(items: Inventory, parts: [Part], broken: Str) -> Bool {
  parts.size > 0
    and every j in 0..parts.size {
      every i in 0..j { parts[i].item != parts[j].item }
    }
    and if items.row(broken) is some(own) and items.row(parts[0].item) is some(first) {
      first.fitting.intake == own.fitting.intake
    }
    and every i in 1..parts.size {
      if items.row(parts[i - 1].item) is some(before) and items.row(parts[i].item) is some(item) {
        item.fitting.intake is :adapter(socket) and socket == before.fitting.plug
      }
    }
    and if items.row(broken) is some(own) and items.row(parts[parts.size - 1].item) is some(last) {
      last.fitting.plug == own.fitting.plug
    }
}

pub spec fn all_fit(items: Inventory, loans: Loans) -> Bool {
  every job: Int {
    if loans.row(job) is some(loan) { fit_together(items, loan.parts, loan.broken) }
  }
}

pub spec fn are_apart(parts: [Part], others: [Part]) -> Bool {
  every part in parts {
    every other in others { part.item != other.item }
  }
}

// No item is promised to two loans.
pub spec fn share_nothing(loans: Loans) -> Bool {
  every a: Int {
    every b: Int {
      if a != b and loans.row(a) is some(first) and loans.row(b) is some(second) {
        are_apart(first.parts, second.parts)
      }
    }
  }
}

// The same items stand in for the same one.
pub spec fn same_substitute(loan: Loan, other: Loan) -> Bool {
  loan.broken == other.broken
    and loan.parts.size == other.parts.size
    and every i in 0..loan.parts.size { loan.parts[i].item == other.parts[i].item }
}

pub spec fn keeps_fittings(before: Inventory, after: Inventory) -> Bool {
  every id: Text {
    if before.row(id) is some(was) and after.row(id) is some(item) { item.fitting == was.fitting }
  }
}

// No loan is new, or has other parts.
pub spec fn keeps_substitutes(before: Loans, after: Loans) -> Bool {
  every job: Int {
    if after.row(job) is some(loan) {
      before.row(job) is some(was) and loan.broken == was.broken and loan.parts == was.parts
    }
  }
}
