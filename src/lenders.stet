// Chooses what to borrow, from walking times, connectors and the timetable.
import ./loans { Part, can_return }
import ./fittings { Fitting }
import ./state { State }
import ./substitutes { Stock }
import ./timetable
import ./walking { Walks }

// An item that works, is in a room, and isn't promised to anyone. It may be waiting to go home.
data Offer {
  item: Text,
  fitting: Fitting,
  room: Text,
  home: Text,
  needed_at: Moment?,
  is_taken: Bool = false,
}

// What can be borrowed at one moment. An offer's position is its part in `stock`.
pub type Lenders { now: Moment, offers: List<Offer>, stock: Stock }

pub fn Lenders.new(state: State, now: Moment) -> Lenders {
  var offers = List<Offer>()
  for (id, item) in state.items.all().to_list() {
    if not item.works() or loans.holding(state.loans, id) is not none { continue }
    if item.returner() is not none { continue }

    room = item.room() else panic("a carried item has a returner")
    needed_at = timetable.needed_at(state.lectures, item.home, now)
    offers.push(Offer { item: id, fitting: item.fitting, room, home: item.home, needed_at })
  }

  // The search breaks a tie by position, so put first the items that will be missed last.
  offers.sort_by(offer => (offer.needed_at is not none, now - (offer.needed_at else now)))
  Lenders { now, stock: Stock(offers.map(offer => offer.fitting)), offers }
}

// Takes the parts of a substitute that can be fetched to `hall` before `until`, and stay till then.
// Also returns the time that fetching them takes.
pub fn Lenders.borrow(
  edit self,
  edit walks: Walks,
  wanted: Fitting,
  hall: Str,
  until: Moment,
) -> (List<Part>, Duration)? {
  var chosen = try @stock.nearest(wanted, part => @offers[part].walk_from(edit walks, hall, until))

  // Gathering parts from several rooms can take longer than going farther for one that fits.
  if @now + @fetch_time(edit walks, hall, chosen) >= until {
    chosen = try @stock.nearest(wanted, part => {
      if @offers[part].fitting == wanted {
        @offers[part].walk_from(edit walks, hall, until)
      } else {
        none
      }
    })
  }

  fetch_time = @fetch_time(edit walks, hall, chosen)
  if @now + fetch_time >= until { return none }

  for part in chosen { @offers[part].is_taken = true }
  parts = chosen.map(part => {
    Offer { item, home, .. } = @offers[part]
    Part { item, walk_home: walks.between(hall, home) else panic("it was in reach") }
  })

  (parts, fetch_time)
}

// How far this is from `hall`, or none if it can't be lent there until then.
fn Offer.walk_from(self, edit walks: Walks, hall: Str, until: Moment) -> Duration? {
  if @is_taken { return none }

  walk_home = try walks.between(hall, @home)
  if not can_return(until, walk_home, @needed_at) { return none }

  if @room == @home { walk_home } else { walks.between(hall, @room) }
}

fn Lenders.fetch_time(self, edit walks: Walks, hall: Str, parts: [Size]) -> Duration {
  walks.round_trips(hall, parts.map(part => @offers[part].room)) else panic("they were in reach")
}
