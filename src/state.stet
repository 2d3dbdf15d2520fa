// The stored data, and the rules that every change to it has to pass.
import error
import server/saved_state { Tx }
import server/store
import ./access { Role }
import ./dispatch { Alarm }
import ./items { Inventory }
import ./loans { Loans, Part, can_return }
import ./rooms { Room }
import ./timetable { Timetable }
import ./walking { Walks, Walkway }

pub type State {
  pub rooms: store.Table<Text, Room> = store.Table(),
  pub walkways: store.Table<(Text, Text), Walkway> = store.Table(),
  pub lectures: Timetable = store.Table(),
  pub items: Inventory = store.Table(),
  pub loans: Loans = store.Table(),
  pub alarm: Alarm = store.Table(),
  pub last_job_id: Int = 0,
}

pub State is store.Tables

pub const database = saved_state.Database<State>.new()

pub fn State.walks(self) -> Walks { Walks(@walkways.all().to_list()) }

// Technicians read these out and type them in, and they're no secret, so they're just counted.
pub fn State.new_job_id(edit self) -> Int {
  @last_job_id += 1
  @last_job_id
}

// Whether each of these parts could stay out until then, and still be home in time.
pub fn State.can_keep(self, parts: [Part], until: Moment, now: Moment) -> Bool {
  parts.all(part => {
    @items.get(part.item) is some(item)
      and can_return(until, part.walk_home, timetable.needed_at(@lectures, item.home, now))
  })
}

// For a room that a request's body names.
pub fn State.check_room(self, room: Str) {
  if not @rooms.has(room) {
    fail error.conflict("there is no such room", code: "unknown_room")
  }
}

pub State is saved_state.Stored {
  keeps_members = true

  fn add_to_change(_before: State, edit after: State, edit tx: Tx) {
    dispatch.run(edit after, tx.now)
  }

  fn rules(before: State, after: State, edit tx: Tx) {
    // A new table won't compile until it's listed here. Give it a rule, or write `name: _`.
    State { rooms, walkways, lectures, items, loans: _, alarm: _, last_job_id: _ } = after

    same_campus = rooms.all_changes(before.rooms, (_, _, _) => false)
      and walkways.all_changes(before.walkways, (_, _, _) => false)
    is_supervisor = tx.role >= Role.supervisor.rank
    tx.guard_rule("only a supervisor changes the campus", is_supervisor or same_campus)

    same_inventory = items.all_changes(before.items, (_, was, now) => {
      was?.home == now?.home and was?.fitting == now?.fitting
    })

    tx.guard_rule("only a supervisor changes the inventory", is_supervisor or same_inventory)

    same_timetable = lectures.all_changes(before.lectures, (_, was, now) => {
      now is none and was is some(lecture) and lecture.ends <= tx.now
    })

    tx.guard_rule("only a supervisor changes a coming lecture", is_supervisor or same_timetable)

    no_clash = lectures.all_changes(before.lectures, (id, _, now) => {
      not (now is some(lecture) and timetable.clashes(lectures, id, lecture))
    })

    tx.guard_rule("a room has one lecture at a time", no_clash)
  }
}
