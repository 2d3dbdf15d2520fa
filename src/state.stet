// The stored data, and the rules that every change to it has to pass.
import server/saved_state { Tx }
import server/store
import ./access { Role }
import ./rooms { Room }
import ./walking { Walks, Walkway }

pub type State {
  pub rooms: store.Table<Text, Room> = store.Table(),
  pub walkways: store.Table<(Text, Text), Walkway> = store.Table(),
}

pub State is store.Tables

pub const database = saved_state.Database<State>.new()

pub fn State.walks(self) -> Walks { Walks(@walkways.all().to_list()) }

pub State is saved_state.Stored {
  keeps_members = true

  fn rules(before: State, after: State, edit tx: Tx) {
    // A new table won't compile until it's listed here. Give it a rule, or write `name: _`.
    State { rooms, walkways } = after

    same_campus = rooms.all_changes(before.rooms, (_, _, _) => false)
      and walkways.all_changes(before.walkways, (_, _, _) => false)
    is_supervisor = tx.role >= Role.supervisor.rank
    tx.guard_rule("only a supervisor changes the campus", is_supervisor or same_campus)
  }
}
