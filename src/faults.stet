// Reporting that an item is broken.
import error
import ./dispatch
import ./items { Fault, Item, max_faults }
import ./state { State }
import ./work

// Returns false, and changes nothing, if the item has been reported already. Otherwise it plans at
// once, so that the reporter can be told what's coming.
pub fn report(edit state: State, id: Str, item: Item, fault: Fault, now: Moment) -> Bool {
  if not item.works() { return false }
  if state.items.count_by(it => it.works, false) >= max_faults {
    fail error.conflict("there are too many open faults", code: "over_quota")
  }

  work.release_other_parts(edit state, id, now)
  state.items.put(id, Item { ..item, fault })
  dispatch.run_early(edit state, now)
  true
}
