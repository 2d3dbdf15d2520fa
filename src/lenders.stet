// Chooses what to borrow, from walking times, connectors and the timetable.
import ./fittings { Fitting }
import ./loans { Part, can_return }
import ./state { State }
import ./substitutes { Stock }
import ./timetable
import ./walking { Walks }

// An item that works, is in a room, and isn't promised to anyone. It may be waiting to go home.
// `room` and `home` are positions in `Lenders.rooms`, since each search looks at every offer.
data Offer {
  item: Text,
  fitting: Fitting,
  room: Size,
  home: Size,
  needed_at: Moment?,
  is_taken: Bool = false,
}

// What can be borrowed at one moment. An offer's position is its part in `stock`.
pub type Lenders { now: Moment, rooms: List<Text>, offers: List<Offer>, stock: Stock }

pub fn Lenders.new(state: State, now: Moment) -> Lenders {
  rooms = state.rooms.all().keys()
  positions = Map.of_pairs(List.filled_by(rooms.size, i => (copy rooms[i], Size(i))))
  needed_at = rooms.map(room => timetable.needed_at(state.lectures, room, now))
  promised = Set.of(state.loans.all().values().flat_map(loan => loan.parts.map(part => part.item)))

  var offers = List<Offer>()
  for (id, item) in state.items.all().to_list() {
    if not item.works() or promised.has(id) or item.returner() is not none { continue }

    room = positions[item.room() else panic("a carried item has a returner")]
    home = positions[item.home]
    offers.push(Offer { item: id, fitting: item.fitting, room, home, needed_at: needed_at[home] })
  }

  // The search breaks a tie by position, so put first the items that will be missed last.
  offers.sort_by(offer => (offer.needed_at is not none, now - (offer.needed_at else now)))
  Lenders { now, rooms, stock: Stock(offers.map(offer => offer.fitting)), offers }
}

// Takes the parts of a substitute that can be fetched to `hall` before `until`, and stay till then.
// Also returns the time that fetching them takes.
pub fn Lenders.borrow(
  edit self,
  edit walks: Walks,
  wanted: Fitting,
  hall: Str,
  until: Moment,
) -> (List<Part>, Duration)? {
  walk_to = @rooms.map(room => walks.between(hall, room))
  var chosen = try @stock.nearest(wanted, part => @offers[part].walk(walk_to, until))

  // Gathering parts from several rooms can take longer than going farther for one that fits.
  if @now + @fetch_time(edit walks, hall, chosen) >= until {
    chosen = try @stock.nearest(wanted, part => {
      if @offers[part].fitting == wanted { @offers[part].walk(walk_to, until) } else { none }
    })
  }

  fetch_time = @fetch_time(edit walks, hall, chosen)
  if @now + fetch_time >= until { return none }

  for part in chosen { @offers[part].is_taken = true }
  parts = chosen.map(part => {
    Offer { item, home, .. } = @offers[part]
    Part { item, walk_home: walk_to[home] else panic("it was in reach") }
  })

  (parts, fetch_time)
}

// How far this is from a hall that has these walks to each room, or none if it can't be lent there
// until then.
fn Offer.walk(self, walk_to: [Duration?], until: Moment) -> Duration? {
  if not @is_taken and can_return(until, try walk_to[@home], @needed_at) {
    walk_to[@room]
  } else {
    none
  }
}

fn Lenders.fetch_time(self, edit walks: Walks, hall: Str, parts: [Size]) -> Duration {
  rooms = parts.map(part => @rooms[@offers[part].room])
  walks.round_trips(hall, rooms) else panic("they were in reach")
}
