// The search for a room that has all the parts of a substitute. In a shortage it runs for every
// lecture, so it covers all the rooms in one pass, and has each part's adapters looked up already.
import ./fittings { Fitting, Intake }

// An *outlet* is one type of plug in one room, and is a position in `Shelves.adapters`.
data Shelved { room: Size, plug: Text, outlet: Size }

// The items to choose from, by room. A *part* is a position in `parts`.
pub type Shelves {
  parts: List<Shelved> = [],
  by_intake: Map<Intake, List<Size>> = Map(),
  adapters: List<List<Size>> = [],  // The parts in each outlet's room that take its plug.
}

// `placed` has each part's room and fitting.
pub fn Shelves.new(placed: [(Size, Fitting)]) -> Shelves {
  var shelves = Shelves {}, outlets = Map<(Size, Text), Size>()
  for part, (room, Fitting { intake, plug }) in placed {
    next = outlets.size
    shelves.parts.push(Shelved { room, plug, outlet: outlets.get_or_insert((room, plug), next) })
    shelves.by_intake.get_or_insert(intake, []).push(part)
  }

  shelves.adapters = List.filled(outlets.size, [])
  for part, (room, fitting) in placed {
    if fitting.intake is :adapter(socket) and outlets.get((room, socket)) is some(outlet) {
      shelves.adapters[outlet].push(part)
    }
  }

  shelves
}

// Returns the nearest room that has a whole substitute. `walk_to` says how far away a part is, or
// none if it can't be had.
//
// The search is breadth first, so between rooms that are as near, the one with the fewest parts
// wins, and then the one with earlier parts.
pub fn Shelves.nearest_room(self, wanted: Fitting, walk_to: pure fn(Size) -> Duration?) -> Size? {
  var queue = copy try @by_intake.get(wanted.intake), next = 0
  var is_reached = List.filled(@adapters.size, false)
  var nearest: Size? = none, least_walk = forever
  while least_walk > 0s and queue.get(next) is some(part) {
    next += 1
    Shelved { room, plug, outlet } = @parts[part]
    walk = walk_to(part) else continue
    if walk >= least_walk or is_reached[outlet] { continue }

    is_reached[outlet] = true
    if plug == wanted.plug {
      nearest = room
      least_walk = walk
    } else {
      queue.extend(@adapters[outlet])
    }
  }

  nearest
}

// Returns the most use that any one room's substitute gives, which is that of its worst part.
// `use_of` says how much a part gives, which is more than nothing, or none if it can't be had.
//
// This is Dijkstra's search over outlets, with the most use first.
pub fn Shelves.most_use(self, wanted: Fitting, use_of: pure fn(Size) -> Duration?) -> Duration? {
  var parts = (try @by_intake.get(wanted.intake))[..], so_far = forever, most = 0s
  var best = List.filled(@adapters.size, 0s), queue = Heap<(Duration, Size)>()
  while so_far > most {
    for part in parts {
      Shelved { plug, outlet, .. } = @parts[part]
      use = min(so_far, use_of(part) else continue)
      if use <= most or use <= best[outlet] { continue }

      best[outlet] = use
      if plug == wanted.plug {
        most = use
      } else if not @adapters[outlet].is_empty() {
        queue.push((use, outlet), (a, b) => a.0 > b.0)
      }
    }

    (use, outlet) = queue.pop((a, b) => a.0 > b.0) else break
    so_far = use
    parts = if use == best[outlet] { @adapters[outlet][..] } else { [] }
  }

  if most > 0s { most } else { none }
}
