// The stored data, and the rules that every change to it has to pass.
import server/saved_state { Tx }
import server/store
import ./access { Role }
import ./rooms { Room }

pub type State { pub rooms: store.Table<Text, Room> = store.Table() }
pub State is store.Tables

pub const database = saved_state.Database<State>.new()

pub State is saved_state.Stored {
  keeps_members = true

  fn rules(before: State, after: State, edit tx: Tx) {
    // A new table won't compile until it's listed here. Give it a rule, or write `name: _`.
    State { rooms } = after

    same_campus = rooms.all_changes(before.rooms, (_, _, _) => false)
    is_supervisor = tx.role >= Role.supervisor.rank
    tx.guard_rule("only a supervisor changes the campus", is_supervisor or same_campus)
  }
}
