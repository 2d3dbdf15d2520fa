// Chooses what to borrow, from walking times, connectors and the timetable.
import ./fittings { Fitting }
import ./items { Inventory }
import ./loans { Part, can_return, least_use, leave_by }
import ./promises { can_lend, fit_together, is_at_hand }
import ./shelves { Shelves }
import ./state { State }
import ./substitutes { Stock }
import ./timetable { Lecture, Timetable, has_no_overlap, is_free_until }
import ./walking { Walks }

// An item that works, is in a room, and isn't promised to anyone. It may be waiting to go home.
// `room` and `home` are positions in `Lenders.rooms`, since each search looks at every offer.
data Offer {
  item: Text,
  fitting: Fitting,
  room: Size,
  home: Size,
  needed_at: Moment?,
  is_taken: Bool = false,
}

// A substitute that has been found. It's no longer worth fetching once it `lapses`.
pub data Found { parts: List<Part>, until: Moment, fetch_time: Duration, lapses: Moment }

// The three ways to borrow for a lecture.
pub type Terms =
  | whole                                 // It stays to the lecture's end.
  | stopgap(from: Moment)                 // The lecture has no cover from then on.
  | second_fetch(longest_trip: Duration)  // It lies in one room, whose round trip is no longer.

// A substitute whose parts are still on offer, at these positions.
data Choice { parts: List<Size>, until: Moment, fetch_time: Duration, lapses: Moment }

// The time that a stopgap is wanted for, in a hall that has these walks to each room. Its round
// trip may take `longest_trip` at most.
data Gap {
  hall: Text,
  walk_to: List<Duration?>,
  now: Moment,
  from: Moment,
  ends: Moment,
  longest_trip: Duration = forever,
}

// What can be borrowed at one moment. An offer's position is its part in `stock` and `shelves`.
pub type Lenders {
  pub readonly now: Moment,
  pub readonly items: ProofOnly<Inventory>,
  pub readonly lectures: ProofOnly<Timetable>,
  rooms: List<Text>,
  offers: List<Offer>,
  stock: Stock,
  shelves: Shelves,
  one_shelf: Shelves,  // The same, as if the whole campus were one room.
  // The first moment at which time alone could change a choice of stopgap, short of its lapsing.
  pub readonly good_until: Moment? = none,
}
  claim every offer in @offers { offer.is_true(@items, @lectures, @rooms, @now) }
  claim are_different(@offers)
  claim @stock.fittings.size == @offers.size
  claim every part, offer in @offers { @stock.fittings[part] == offer.fitting }
  claim every method {
    @now == old @now and identical(@items, old @items) and identical(@lectures, old @lectures)
  }

spec fn Offer.is_true(
  self,
  items: Inventory,
  lectures: Timetable,
  rooms: [Text],
  now: Moment,
) -> Bool {
  items.row(@item) is some(item)
    and item.fault is none
    and item.place is :home | :left(_, _, none)
    and item.fitting == @fitting
    and @home < rooms.size
    and rooms[@home] == item.home
    and if has_no_overlap(lectures) { is_free_until(lectures, item.home, now, @needed_at) }
}

spec fn are_different(offers: [Offer]) -> Bool {
  every j in 0..offers.size {
    every i in 0..j { offers[i].item != offers[j].item }
  }
}

// None of these parts is still on offer.
pub spec fn Lenders.withholds(self, parts: [Part]) -> Bool {
  every offer in @offers {
    offer.is_taken or every part in parts { part.item != offer.item }
  }
}

pub fn Lenders.new(state: State, now: Moment) -> Lenders {
  claim result.now == now
  claim identical(result.items, state.items) and identical(result.lectures, state.lectures)

  // **Nothing that's promised to a loan is on offer.**
  claim every job: Int {
    if state.loans.row(job) is some(loan) { result.withholds(loan.parts) }
  }

  rooms = state.rooms.all().keys()
  positions = Map.of_pairs(List.filled_by(rooms.size, i => (copy rooms[i], Size(i))))
  needed_at = rooms.map(room => timetable.needed_at(state.lectures, room, now))
  promised = Set.of(state.loans.all().values().flat_map(loan => loan.parts.map(part => part.item)))

  prove every job: Int {
    if state.loans.row(job) is some(loan) {
      every part in loan.parts { promised.has(part.item) }
    }
  }

  var offers = List<Offer>()
  rows = state.items.all().to_list()
  for done, (id, item) in rows {
    invariant every offer in offers { offer.is_true(state.items, state.lectures, rooms, now) }
    invariant every offer in offers { not promised.has(offer.item) }
    invariant every offer in offers {
      every i in done..rows.size { offer.item != rows[i].0 }
    }

    if not item.works() or promised.has(id) or item.returner() is not none { continue }

    room = positions[item.room() else panic("a carried item has a returner")]
    home = positions[item.home]
    offers.push(Offer { item: id, fitting: item.fitting, room, home, needed_at: needed_at[home] })
  }

  // The search breaks a tie by position, so put first the items that will be missed last.
  offers.sort_by(offer => (offer.needed_at is not none, now - (offer.needed_at else now)))
  Lenders {
    now,
    items: proof_only(state.items),
    lectures: proof_only(state.lectures),
    rooms,
    stock: Stock(offers.map(offer => offer.fitting)),
    shelves: Shelves(offers.map(offer => (offer.room, offer.fitting))),
    one_shelf: Shelves(offers.map(offer => (Size(0), offer.fitting))),
    offers,
  }
}

// Takes the parts of a substitute for this lecture off offer, if there's one on these terms.
pub fn Lenders.borrow(
  edit self,
  edit walks: Walks,
  wanted: Fitting,
  lecture: Lecture,
  terms: Terms,
) -> Found? {
  proved require terms is :whole or lecture.takes_stopgaps
  claim if result is some(found) and terms is :whole { found.until == lecture.ends }

  // **Each part is really available, and can be home in time. If it can't stay to the lecture's
  // end, there are two minutes more to collect it.**
  claim if result is some(Found { parts, until, .. }) and has_no_overlap(@lectures) {
    every part in parts {
      is_at_hand(@items, part)
        and can_lend(@items, @lectures, walks.walkways, part, lecture.room, @now, until)
        and if until < lecture.ends {
          can_lend(@items, @lectures, walks.walkways, part, lecture.room, @now, until + 2m)
        }
    }
  }

  // **They connect in place of any item with that fitting.**
  claim every broken: Text {
    if result is some(Found { parts, .. })
        and @items.row(broken) is some(own)
        and own.fitting == wanted {
      fit_together(@items, parts, broken)
    }
  }

  // **No part is handed out twice.**
  claim if result is some(Found { parts, .. }) { @withholds(parts) }
  claim every others: List<Part> {
    if (old self).withholds(others) {
      @withholds(others)
        and if result is some(Found { parts, .. }) { promises.are_apart(parts, others) }
    }
  }

  claim identical(walks.walkways, old walks.walkways)

  Lecture { room: hall, ends, .. } = lecture
  walk_to = walks.to_each(hall, @rooms)
  choice = match terms {
    :whole => @choose_whole(edit walks, wanted, hall, walk_to, ends)
    :stopgap(from) =>
      @choose_stopgap(edit walks, wanted, Gap { hall, walk_to, now: @now, from, ends })
    :second_fetch(longest_trip) => {
      gap = Gap { hall, walk_to, now: @now, from: @now, ends, longest_trip }
      @choose_second_fetch(edit walks, wanted, gap)
    }
  }

  Choice { parts, until, fetch_time, lapses } = try choice

  // This keeps the proof that they can be home in time short.
  prove every part in parts {
    part < @offers.size
      and walk_to[@offers[part].home] is some(walk)
      and can_return(if until < ends { until + 2m } else { until }, walk, @offers[part].needed_at)
  }

  Found { parts: @hand_out(parts, walk_to), until, fetch_time, lapses }
}

// Chooses what can be fetched to `hall` before `until`, and stay till then.
fn Lenders.choose_whole(
  self,
  edit walks: Walks,
  wanted: Fitting,
  hall: Str,
  walk_to: [Duration?],
  until: Moment,
) -> Choice? {
  if not @has_any(wanted, offer => offer.walk(walk_to, until) is not none) { return none }

  var parts = try @stock.nearest(wanted, part => @offers[part].walk(walk_to, until))

  // Gathering parts from several rooms can take longer than going to one that has them all.
  if @now + @fetch_time(edit walks, hall, parts) >= until {
    room = try @shelves.nearest_room(wanted, part => {
      walk = try @offers[part].walk(walk_to, until)
      if @now + walk * 2 < until { walk } else { none }
    })

    parts = @stock.nearest(wanted, part => {
      if @offers[part].room == room { @offers[part].walk(walk_to, until) } else { none }
    }) else panic("the room has a substitute")
  }

  fetch_time = @fetch_time(edit walks, hall, parts)
  Choice { parts, until, fetch_time, lapses: until - fetch_time }
}

// If no room has all the parts, they're gathered from several, and may then turn out to last the
// whole lecture.
fn Lenders.choose_stopgap(edit self, edit walks: Walks, wanted: Fitting, gap: Gap) -> Choice? {
  if not @has_any(wanted, offer => offer.use(gap) is not none) { return none }

  if @best_in_one_room(wanted, gap) is some(parts) {
    best = @timed(edit walks, parts, gap)
    if @overtaken_at(wanted, gap, best.until, best.fetch_time) is some(time) { @expire_at(time) }
    return best
  }

  parts = try @stock.nearest(wanted, part => @offers[part].walk_for(gap, least_use))
  gathered = @timed(edit walks, parts, gap)
  if @now < gathered.lapses { return gathered }

  // Once one of these can't give ten minutes even by itself, the nearest will be another.
  for part in parts { @expire_at(@timed(edit walks, [part], gap).lapses) }
  none
}

fn Lenders.choose_second_fetch(self, edit walks: Walks, wanted: Fitting, gap: Gap) -> Choice? {
  if not @has_any(wanted, offer => offer.use(gap) is not none) { return none }

  @timed(edit walks, try @best_in_one_room(wanted, gap), gap)
}

// It lapses at the first moment that's too late to set off and still give ten minutes.
fn Lenders.timed(self, edit walks: Walks, parts: [Size], gap: Gap) -> Choice {
  (until, fetch_time) = (@end_of(parts, gap), @fetch_time(edit walks, gap.hall, parts))
  Choice { parts, until, fetch_time, lapses: until - least_use - fetch_time + 1us }
}

// Whether any substitute can be made of the offers that will do. In a shortage every lecture's
// searches would look at everything, and this finds out several times sooner that they'd fail.
fn Lenders.has_any(self, wanted: Fitting, will_do: pure fn(Offer) -> Bool) -> Bool {
  room = @one_shelf.nearest_room(wanted, part => if will_do(@offers[part]) { 0s } else { none })
  room is not none
}

// Of the stopgaps whose parts all lie in one room, the nearest of those that give the most use.
fn Lenders.best_in_one_room(self, wanted: Fitting, gap: Gap) -> List<Size>? {
  most = try @shelves.most_use(wanted, part => @offers[part].use(gap))
  room = @shelves.nearest_room(wanted, part => @offers[part].walk_for(gap, most))
    else panic("a room gives that much")

  @stock.nearest(wanted, part => {
    if @offers[part].room == room { @offers[part].walk_for(gap, most) } else { none }
  })
}

// When a nearer room will give as much use as the one that was chosen. That can happen before the
// gap begins, since a far room's use starts to run down sooner.
fn Lenders.overtaken_at(
  self,
  wanted: Fitting,
  gap: Gap,
  until: Moment,
  fetch_time: Duration,
) -> Moment? {
  if gap.from <= gap.now { return none }

  rival_use = try @shelves.most_use(wanted, part => {
    offer = @offers[part]
    round_trip = (try gap.walk_to[offer.room]) * 2
    will_catch_up =
      round_trip < fetch_time and (try offer.end(gap)) - round_trip >= until - fetch_time
    if will_catch_up { offer.use(gap) } else { none }
  })

  until - fetch_time - rival_use
}

fn Lenders.expire_at(edit self, time: Moment) { @good_until = min(time, @good_until else time) }

fn Lenders.end_of(self, parts: [Size], gap: Gap) -> Moment {
  ends = parts.map(part => @offers[part].end(gap) else panic("it was in reach"))
  ends.min() else panic("a substitute has a part")
}

fn Lenders.hand_out(edit self, chosen: [Size], walk_to: [Duration?]) -> List<Part> {
  spec offered = @offers
  for done, part in chosen {
    invariant @offers.size == offered.size
    invariant every i, offer in @offers {
      offer == Offer { ..offered[i], is_taken: offered[i].is_taken or chosen[..done].has(i) }
    }

    @offers[part].is_taken = true
  }

  chosen.map(part => {
    Offer { item, home, .. } = @offers[part]
    Part { item, walk_home: walk_to[home] else panic("it was in reach") }
  })
}

// How far this is from a hall that has these walks to each room, or none if it can't be lent there
// until then.
fn Offer.walk(self, walk_to: [Duration?], until: Moment) -> Duration? {
  if not @is_taken and can_return(until, try walk_to[@home], @needed_at) {
    walk_to[@room]
  } else {
    none
  }
}

// When a loan of this by itself would end, or none if it can't be lent to that hall.
fn Offer.end(self, gap: Gap) -> Moment? {
  if @is_taken { return none }

  walk_home = try gap.walk_to[@home]
  loans.end_during(gap.ends, leave_by(@needed_at else return gap.ends, walk_home))
}

// The use that it would give by itself, or none if that's too little or would begin too late.
fn Offer.use(self, gap: Gap) -> Duration? {
  round_trip = (try gap.walk_to[@room]) * 2
  use = (try @end(gap)) - max(gap.from, gap.now + round_trip)
  if use >= least_use and round_trip <= gap.longest_trip { use } else { none }
}

// How far away it is, or none unless it would give this much use.
fn Offer.walk_for(self, gap: Gap, use: Duration) -> Duration? {
  if (try @use(gap)) >= use { gap.walk_to[@room] } else { none }
}

fn Lenders.fetch_time(self, edit walks: Walks, hall: Str, parts: [Size]) -> Duration {
  rooms = parts.map(part => @rooms[@offers[part].room])
  walks.round_trips(hall, rooms) else panic("they were in reach")
}
