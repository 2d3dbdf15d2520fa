// The equipment.
import server/store
import ./access { Person }
import ./fittings { Fitting }
import ./walking { Walks }

pub const max_items = 5_000
pub const max_faults = 500

pub type Remark = Text where it.size <= 1_000
pub data Fault { note: Remark, reported_by: Text, reported_at: Moment }

// Where an item is. Its return job is part of its place, so it can't be away without one.
// `returns_from` is where it was picked up for its return, or the hall that it was picked up for.
pub type Place =
  | home
  | left(room: Text, return_job: Int, claimed_by: Person?)
  | carried(by: Person, returns_from: Text, return_job: Int)

// An item's plug is also the socket that its home has for it, which a substitute has to fit.
pub data Item {
  fitting: Fitting,
  home: Text,
  place: Place = :home,
  fault: Fault? = none,
  // The room where it was picked up for a fetch, until it's put down. Older data lacks it.
  fetched_from: Text? = none,
}

pub fn Item.works(self) -> Bool { @fault is none }

// The room that it's in, unless it's in someone's hands.
pub fn Item.room(self) -> Text? {
  match @place {
    :home => @home
    :left(room, _, _) => room
    :carried(_, _, _) => none
  }
}

pub fn Item.carrier(self) -> Person? {
  if @place is :carried(by, _, _) { by } else { none }
}

pub fn Item.return_job(self) -> Int? {
  match @place {
    :home => none
    :left(_, job, _) | :carried(_, _, job) => job
  }
}

pub fn Item.returns_from(self) -> Text {
  match @place {
    :home => @home
    :left(room, _, _) | :carried(_, room, _) => room
  }
}

// The longest that its walk home may be, or none if there may be no way. One that was picked up for
// a fetch may be anywhere between that room and the hall.
pub fn Item.walk_home(self, edit walks: Walks) -> Duration? {
  walk = try walks.between(@returns_from(), @home)
  if @fetched_from is some(room) { max(walk, try walks.between(room, @home)) } else { walk }
}

// The technician who has its return job.
pub fn Item.returner(self) -> Person? {
  match @place {
    :home => none
    :left(_, _, claimed_by) => claimed_by
    :carried(by, _, _) => by
  }
}

pub fn Item.with_returner(self, technician: Person?) -> Item {
  :left(room, job, _) =
    @place else panic("only an item that was left in a room changes its returner")
  Item { ..self, place: :left(room, job, technician) }
}

// `room` finds the items that belong in a room, and those that have been left there.
pub data ItemIndexes {
  room: store.Index<Text>,
  works: store.Index<Bool>,
  return_job: store.Index<Int>,
}

pub ItemIndexes is store.Indexes<Text, Item> {
  fn add_keys(edit self, _id: Text, item: Item) {
    @room.add(item.home)
    if item.place is :left(room, _, _) { @room.add(room) }
    @works.add(item.works())
    if item.return_job() is some(job) { @return_job.add_unique(job) }
  }
}

pub type Inventory = store.Table<Text, Item, store.InMemory, ItemIndexes>

pub fn broken(inventory: Inventory) -> List<(Text, Item)> {
  inventory.all_with_key(it => it.works, false).to_list()
}

pub fn away(inventory: Inventory) -> List<(Text, Item)> {
  inventory.all_by(it => it.return_job).to_list()
}
