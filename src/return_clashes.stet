// Finds the returns that one person holds, and can't both make. Only pairs are timed, and with no
// detour to collect the second item.
import ./items { Item }
import ./loans { can_return, turnaround }
import ./state { State }
import ./timetable
import ./walking { Walks }

// A return that someone holds. If it's made first, its item is set up at `ready`. `due` is when its
// lecture starts.
data Errand { item: Text, holder: Text, home: Text, ready: Moment, due: Moment }

// Returns the ids of the items whose returns clash with another.
pub fn find(state: State, edit walks: Walks, now: Moment) -> Set<Text> {
  errands =
    items.away(state.items).filter_map(((id, item)) => errand(state, edit walks, id, item, now))
  var clashing = Set<Text>()
  for _, held in errands.group_by(each => each.holder) {
    // Whatever clashes with a return also clashes with the slowest one to the same home.
    slowest =
      held.group_by(each => each.home).values().filter_map(same => same.max_by(each => each.ready))
    for own in held {
      if slowest.any(other => other.home != own.home and clash(edit walks, own, other)) {
        clashing.add(own.item)
      }
    }
  }

  clashing
}

// It's none for a return that no lecture is waiting for, that's late anyway, or whose item is
// broken or is still being fetched.
fn errand(state: State, edit walks: Walks, id: Str, item: Item, now: Moment) -> Errand? {
  holder = try item.returner()
  loan = loans.detaining(state.loans, id)
  if not item.works() or loan?.fetcher() is not none { return none }

  due = try timetable.needed_at(state.lectures, item.home, now)
  walk = try item.walk_home(edit walks)
  if not can_return(now, walk, due) { return none }

  sets_off = max(now, loan?.until else now)
  Errand { item: id, holder: holder.id, home: item.home, ready: sets_off + walk + turnaround, due }
}

// Whichever goes first is on time, since a loan ends in time for its return.
fn clash(edit walks: Walks, a: Errand, b: Errand) -> Bool {
  between = walks.between(a.home, b.home) else return true
  not can_return(a.ready, between, b.due) and not can_return(b.ready, between, a.due)
}
