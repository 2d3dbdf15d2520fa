// Slow and obvious answers to check the real ones against. They use no index and no search.
import ./items { Item }
import ./loans { Loan }
import ./state { State }
import ./timetable { Lecture }

// It's `forever` if there's no way through.
pub fn walk(state: State, from: Str, to: Str) -> Duration {
  (rooms, walkways) = (state.rooms.all().keys(), state.walkways.all().to_list())
  var best = Map.of(rooms, room => (room, if room == from { 0s } else { forever }))
  for _ in rooms {
    for ((a, b), walkway) in walkways {
      best[a] = min(best[a], best[b] + walkway.seconds * 1s)
      best[b] = min(best[b], best[a] + walkway.seconds * 1s)
    }
  }

  best[to]
}

// Whether the item works, and could stay in `hall` until then.
pub fn is_spare(state: State, item: Item, hall: Str, until: Moment, now: Moment) -> Bool {
  walk_home = walk(state, hall, item.home)
  walk_home < 24h and item.fault is none and state.lectures.all().values().all(other => {
    other.room != item.home or other.ends <= now or until + walk_home + 5m <= other.starts
  })
}

// The earliest `leave_by` that these items would have from `hall`.
pub fn leave_by(state: State, ids: [Text], hall: Str, now: Moment) -> Moment {
  var earliest = now + forever
  for id in ids {
    home = state.part(id).home
    (_, next) = lectures_in(state, home, now).first() else continue
    earliest = min(earliest, next.starts - walk(state, hall, home) - 5m)
  }

  earliest
}

// The hall's lectures that aren't over, in order.
pub fn lectures_in(state: State, hall: Str, now: Moment) -> List<(Text, Lecture)> {
  state.lectures.all()
    .to_list()
    .filter(((_, lecture)) => lecture.room == hall and now < lecture.ends)
    .sorted_by(((_, lecture)) => lecture.starts)
}

pub fn part_ids(loan: Loan) -> List<Text> { loan.parts.map(part => part.item) }

// The return of a working item, which `holder` can set off with at `sets_off`.
pub data Errand { item: Text, holder: Text, sets_off: Moment, walk_home: Duration }

// The return that someone holds for this item, unless it's broken or is still being fetched.
pub fn errand(state: State, id: Str, walk_home: Duration, now: Moment) -> Errand? {
  holder = try state.part(id).returner()
  loan = state.loans.all().values().first_where(each => part_ids(each).has(id))
  if state.part(id).fault is not none or loan?.stage is some(:claimed(_)) { return none }

  Errand { item: id, holder: holder.id, sets_off: max(now, loan?.until else now), walk_home }
}

// Whether whoever holds `own` has another errand to another hall, such that either could be on time
// by itself, but walking them in either order makes one late.
pub fn clashes(state: State, own: Errand, errands: [Errand], now: Moment) -> Bool {
  errands.any(other => {
    other.holder == own.holder
      and state.part(other.item).home != state.part(own.item).home
      and [own, other].all(each => is_on_time(state, [Errand { ..each, sets_off: now }], now))
      and not is_on_time(state, [own, other], now)
      and not is_on_time(state, [other, own], now)
  })
}

fn is_on_time(state: State, round: [Errand], now: Moment) -> Bool {
  var clock = round[0].sets_off
  for i, each in round {
    home = state.part(each.item).home
    clock += 5m
      + if i == 0 { each.walk_home } else { walk(state, state.part(round[i - 1].item).home, home) }
    if lectures_in(state, home, now).first() is some((_, next)) and clock > next.starts {
      return false
    }
  }

  true
}
