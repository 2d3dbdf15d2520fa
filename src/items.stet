// The equipment.
import server/store
import ./fittings { Fitting }

pub const max_items = 5_000
pub const max_faults = 500

pub type Remark = Text where it.size <= 1_000
pub data Fault { note: Remark, reported_by: Text, reported_at: Moment }

// An item's plug is also the socket that its home has for it, which a substitute has to fit.
pub data Item { fitting: Fitting, home: Text, fault: Fault? = none }

pub fn Item.works(self) -> Bool { @fault is none }

pub data ItemIndexes { room: store.Index<Text>, works: store.Index<Bool> }

pub ItemIndexes is store.Indexes<Text, Item> {
  fn add_keys(edit self, _id: Text, item: Item) {
    @room.add(item.home)
    @works.add(item.works())
  }
}

pub type Inventory = store.Table<Text, Item, store.InMemory, ItemIndexes>

pub fn broken(inventory: Inventory) -> List<(Text, Item)> {
  inventory.all_with_key(it => it.works, false).to_list()
}
