// These tests break each rule in `State.rules` on purpose. The routes never do, so nothing else
// would notice if a rule were weakened or removed.
import ./helpers { lecture, microphone }

// Returns the name of the rule that stops this edit, or "" if none does.
fn broken_rule(before: State, role: Role, make_edit: fn(edit State)) -> Text {
  var after = copy before, tx = saved_state.fake_tx("tom", Moment.epoch(), role.rank)
  make_edit(edit after)
  saved_state.run_rules(before, after, edit tx)
  if tx.broken_rule is some(failure) { "{failure.text()}" } else { "" }
}

test "only a supervisor changes the rooms and walkways" {
  room = Room { name: "Hall A" }
  expect broken_rule(State {}, :supervisor, state => state.rooms.put("a", room)) == ""
  expect broken_rule(State {}, :technician, state => state.rooms.put("a", room))
    == "only a supervisor changes the campus"

  walkway = Walkway { seconds: 5 }
  expect broken_rule(State {}, :technician, state => state.walkways.put(("a", "b"), walkway))
    == "only a supervisor changes the campus"
}

test "only a supervisor changes a coming lecture, and never into a clash" {
  var before = State {}
  before.lectures.put("past", lecture("a", -2h, -1h))
  before.lectures.put("next", lecture("a", 1h, 2h))
  expect broken_rule(before, :lecturer, state => state.lectures.remove("past")) == ""
  expect broken_rule(before, :technician, state => state.lectures.remove("next"))
    == "only a supervisor changes a coming lecture"
  expect broken_rule(before, :supervisor, state => state.lectures.put("new", lecture("a", 2h, 3h)))
    == ""
  expect broken_rule(before, :supervisor, state => state.lectures.put("new", lecture("a", 0h, 3h)))
    == "a room has one lecture at a time"
}

test "only a supervisor changes the inventory" {
  var before = State {}
  before.items.put("mic", microphone("a"))
  rule = "only a supervisor changes the inventory"
  expect broken_rule(before, :supervisor, state => state.items.remove("mic")) == ""
  expect broken_rule(before, :technician, state => state.items.remove("mic")) == rule
  expect broken_rule(before, :technician, state => state.items.put("mic", microphone("b"))) == rule
  expect broken_rule(before, :technician, state => state.items.put("new", microphone("a"))) == rule
}
