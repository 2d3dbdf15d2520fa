// Chooses what to borrow, from walking times, connectors and the timetable.
import ./fittings { Fitting }
import ./items { Inventory }
import ./loans { Part, can_return }
import ./promises { can_lend, fit_together, is_at_hand }
import ./shelves { Shelves }
import ./state { State }
import ./substitutes { Stock }
import ./timetable { Timetable, has_no_overlap, is_free_until }
import ./walking { Walks }

// An item that works, is in a room, and isn't promised to anyone. It may be waiting to go home.
// `room` and `home` are positions in `Lenders.rooms`, since each search looks at every offer.
data Offer {
  item: Text,
  fitting: Fitting,
  room: Size,
  home: Size,
  needed_at: Moment?,
  is_taken: Bool = false,
}

// What can be borrowed at one moment. An offer's position is its part in `stock` and `shelves`.
pub type Lenders {
  pub readonly now: Moment,
  pub readonly items: ProofOnly<Inventory>,
  pub readonly lectures: ProofOnly<Timetable>,
  rooms: List<Text>,
  offers: List<Offer>,
  stock: Stock,
  shelves: Shelves,
}
  claim every offer in @offers { offer.is_true(@items, @lectures, @rooms, @now) }
  claim are_different(@offers)
  claim @stock.fittings.size == @offers.size
  claim every part, offer in @offers { @stock.fittings[part] == offer.fitting }
  claim every method {
    @now == old @now and identical(@items, old @items) and identical(@lectures, old @lectures)
  }

spec fn Offer.is_true(
  self,
  items: Inventory,
  lectures: Timetable,
  rooms: [Text],
  now: Moment,
) -> Bool {
  items.row(@item) is some(item)
    and item.fault is none
    and item.place is :home | :left(_, _, none)
    and item.fitting == @fitting
    and @home < rooms.size
    and rooms[@home] == item.home
    and if has_no_overlap(lectures) { is_free_until(lectures, item.home, now, @needed_at) }
}

spec fn are_different(offers: [Offer]) -> Bool {
  every j in 0..offers.size {
    every i in 0..j { offers[i].item != offers[j].item }
  }
}

// None of these parts is still on offer.
pub spec fn Lenders.withholds(self, parts: [Part]) -> Bool {
  every offer in @offers {
    offer.is_taken or every part in parts { part.item != offer.item }
  }
}

pub fn Lenders.new(state: State, now: Moment) -> Lenders {
  claim result.now == now
  claim identical(result.items, state.items) and identical(result.lectures, state.lectures)

  // **Nothing that's promised to a loan is on offer.**
  claim every job: Int {
    if state.loans.row(job) is some(loan) { result.withholds(loan.parts) }
  }

  rooms = state.rooms.all().keys()
  positions = Map.of_pairs(List.filled_by(rooms.size, i => (copy rooms[i], Size(i))))
  needed_at = rooms.map(room => timetable.needed_at(state.lectures, room, now))
  promised = Set.of(state.loans.all().values().flat_map(loan => loan.parts.map(part => part.item)))

  prove every job: Int {
    if state.loans.row(job) is some(loan) {
      every part in loan.parts { promised.has(part.item) }
    }
  }

  var offers = List<Offer>()
  rows = state.items.all().to_list()
  for done, (id, item) in rows {
    invariant every offer in offers { offer.is_true(state.items, state.lectures, rooms, now) }
    invariant every offer in offers { not promised.has(offer.item) }
    invariant every offer in offers {
      every i in done..rows.size { offer.item != rows[i].0 }
    }

    if not item.works() or promised.has(id) or item.returner() is not none { continue }

    room = positions[item.room() else panic("a carried item has a returner")]
    home = positions[item.home]
    offers.push(Offer { item: id, fitting: item.fitting, room, home, needed_at: needed_at[home] })
  }

  // The search breaks a tie by position, so put first the items that will be missed last.
  offers.sort_by(offer => (offer.needed_at is not none, now - (offer.needed_at else now)))
  prove every offer in offers { offer.is_true(state.items, state.lectures, rooms, now) }
  Lenders {
    now,
    items: proof_only(state.items),
    lectures: proof_only(state.lectures),
    rooms,
    stock: Stock(offers.map(offer => offer.fitting)),
    shelves: Shelves(offers.map(offer => (offer.room, offer.fitting))),
    offers,
  }
}

// Takes the parts of a substitute that can be fetched to `hall` before `until`, and stay till then.
// Also returns the time that fetching them takes.
pub fn Lenders.borrow(
  edit self,
  edit walks: Walks,
  wanted: Fitting,
  hall: Str,
  until: Moment,
) -> (List<Part>, Duration)? {
  // **Each part is really available, and can be home in time.**
  claim if result is some((parts, _)) and has_no_overlap(@lectures) {
    every part in parts {
      is_at_hand(@items, part)
        and can_lend(@items, @lectures, walks.walkways, part, hall, @now, until)
    }
  }

  // **They connect in place of any item with that fitting.**
  claim every broken: Text {
    if result is some((parts, _)) and @items.row(broken) is some(own) and own.fitting == wanted {
      fit_together(@items, parts, broken)
    }
  }

  // **No part is handed out twice.**
  claim if result is some((parts, _)) { @withholds(parts) }
  claim every others: List<Part> {
    if (old self).withholds(others) {
      @withholds(others) and if result is some((parts, _)) { promises.are_apart(parts, others) }
    }
  }

  claim identical(walks.walkways, old walks.walkways)

  walk_to = walks.to_each(hall, @rooms)
  var chosen = try @stock.nearest(wanted, part => @offers[part].walk(walk_to, until))

  // Gathering parts from several rooms can take longer than going to one that has them all.
  if @now + @fetch_time(edit walks, hall, chosen) >= until {
    room = try @shelves.nearest_room(wanted, part => {
      walk = try @offers[part].walk(walk_to, until)
      if @now + walk * 2 < until { walk } else { none }
    })

    chosen = @stock.nearest(wanted, part => {
      if @offers[part].room == room { @offers[part].walk(walk_to, until) } else { none }
    }) else panic("the room has a substitute")
  }

  fetch_time = @fetch_time(edit walks, hall, chosen)
  spec offered = @offers
  prove every part in chosen {
    part < offered.size and offered[part].walk(walk_to, until) is not none
  }

  for done, part in chosen {
    invariant @offers.size == offered.size
    invariant every i, offer in @offers {
      offer == Offer { ..offered[i], is_taken: offered[i].is_taken or chosen[..done].has(i) }
    }

    @offers[part].is_taken = true
  }

  parts = chosen.map(part => {
    Offer { item, home, .. } = @offers[part]
    Part { item, walk_home: walk_to[home] else panic("it was in reach") }
  })

  (parts, fetch_time)
}

// How far this is from a hall that has these walks to each room, or none if it can't be lent there
// until then.
fn Offer.walk(self, walk_to: [Duration?], until: Moment) -> Duration? {
  if not @is_taken and can_return(until, try walk_to[@home], @needed_at) {
    walk_to[@room]
  } else {
    none
  }
}

fn Lenders.fetch_time(self, edit walks: Walks, hall: Str, parts: [Size]) -> Duration {
  rooms = parts.map(part => @rooms[@offers[part].room])
  walks.round_trips(hall, rooms) else panic("they were in reach")
}
