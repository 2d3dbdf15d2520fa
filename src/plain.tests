// Slow and obvious answers to check the real ones against. They use no index and no search.
import ./items { Item }
import ./loans { Loan }
import ./state { State }
import ./timetable { Lecture }

// It's `forever` if there's no way through.
pub fn walk(state: State, from: Str, to: Str) -> Duration {
  (rooms, walkways) = (state.rooms.all().keys(), state.walkways.all().to_list())
  var best = Map.of(rooms, room => (room, if room == from { 0s } else { forever }))
  for _ in rooms {
    for ((a, b), walkway) in walkways {
      best[a] = min(best[a], best[b] + walkway.seconds * 1s)
      best[b] = min(best[b], best[a] + walkway.seconds * 1s)
    }
  }

  best[to]
}

// Whether the item works, and could stay in `hall` until then.
pub fn is_spare(state: State, item: Item, hall: Str, until: Moment, now: Moment) -> Bool {
  walk_home = walk(state, hall, item.home)
  walk_home < 24h and item.fault is none and state.lectures.all().values().all(other => {
    other.room != item.home or other.ends <= now or until + walk_home + 5m <= other.starts
  })
}

// The earliest `leave_by` that these items would have from `hall`.
pub fn leave_by(state: State, ids: [Text], hall: Str, now: Moment) -> Moment {
  var earliest = now + forever
  for id in ids {
    home = state.part(id).home
    (_, next) = lectures_in(state, home, now).first() else continue
    earliest = min(earliest, next.starts - walk(state, hall, home) - 5m)
  }

  earliest
}

// The hall's lectures that aren't over, in order.
pub fn lectures_in(state: State, hall: Str, now: Moment) -> List<(Text, Lecture)> {
  state.lectures.all()
    .to_list()
    .filter(((_, lecture)) => lecture.room == hall and now < lecture.ends)
    .sorted_by(((_, lecture)) => lecture.starts)
}

pub fn part_ids(loan: Loan) -> List<Text> { loan.parts.map(part => part.item) }
