// These tests break each rule in `State.rules` on purpose. The routes never do, so nothing else
// would notice if a rule were weakened or removed.
import ./access { Role }
import ./helpers { break_item, corridor, lecture, microphone, person }

// Returns the name of the rule that stops this edit, or "" if none does.
fn broken_rule(before: State, role: Role, make_edit: fn(edit State)) -> Text {
  var after = copy before, tx = saved_state.fake_tx("tom", Moment.epoch(), role.rank)
  make_edit(edit after)
  guard_change(before, after, edit tx)  // `run_rules` would let the dispatcher mend it first.
  if tx.broken_rule is some(failure) { "{failure.text()}" } else { "" }
}

test "only a supervisor changes the rooms and walkways" {
  room = Room { name: "Hall A" }
  expect broken_rule(State {}, :supervisor, state => state.rooms.put("a", room)) == ""
  expect broken_rule(State {}, :technician, state => state.rooms.put("a", room))
    == "only a supervisor changes the campus"

  walkway = Walkway { seconds: 5 }
  expect broken_rule(State {}, :technician, state => state.walkways.put(("a", "b"), walkway))
    == "only a supervisor changes the campus"
}

test "only a supervisor changes a coming lecture, and never into a clash" {
  var before = State {}
  before.lectures.put("past", lecture("a", -2h, -1h))
  before.lectures.put("next", lecture("a", 1h, 2h))
  expect broken_rule(before, :lecturer, state => state.lectures.remove("past")) == ""
  expect broken_rule(before, :technician, state => state.lectures.remove("next"))
    == "only a supervisor changes a coming lecture"
  expect broken_rule(before, :supervisor, state => state.lectures.put("new", lecture("a", 2h, 3h)))
    == ""
  expect broken_rule(before, :supervisor, state => state.lectures.put("new", lecture("a", 0h, 3h)))
    == "a room has one lecture at a time"
}

test "only a supervisor changes the inventory" {
  var before = State {}
  before.items.put("mic", microphone("a"))
  rule = "only a supervisor changes the inventory"
  expect broken_rule(before, :supervisor, state => state.items.remove("mic")) == ""
  expect broken_rule(before, :technician, state => state.items.remove("mic")) == rule
  expect broken_rule(before, :technician, state => state.items.put("mic", microphone("b"))) == rule
  expect broken_rule(before, :technician, state => state.items.put("new", microphone("a"))) == rule
}

// The corridor, in which job 1 is to fetch hall b's microphone to hall a.
fn with_loan() -> State {
  var state = corridor()
  dispatch.run(edit state, Moment.epoch())
  state
}

fn edit_loan(edit state: State, change: fn(edit Loan)) { expect state.loans.update(1, change) }

test "no change may leave a loan that can't be home in time" {
  rule = "what's on loan can be home before it's needed"
  expect broken_rule(
    with_loan(),
    :supervisor,
    state => state.lectures.put("b", lecture("b", 66m, 2h)),
  ) == ""
  expect broken_rule(
    with_loan(),
    :supervisor,
    state => state.lectures.put("b", lecture("b", 65m, 2h)),
  ) == rule
}

test "no change may leave a substitute that's broken or doesn't connect" {
  rule = "a substitute works and connects"
  expect broken_rule(with_loan(), :supervisor, state => break_item(edit state, "mic-b")) == rule
  expect broken_rule(
    with_loan(),
    :supervisor,
    state => state.items.put("mic-b", microphone("b", "usb")),
  ) == rule
  expect broken_rule(
    with_loan(),
    :supervisor,
    state => edit_loan(edit state, loan => loan.parts.clear()),
  ) == rule
}

test "a technician claims a job only for themselves" {
  role = each(Role.technician, Role.supervisor)
  for (name, rule) in [("tom", ""), ("tia", "a technician claims a job only for themselves")] {
    claim_it = broken_rule(with_loan(), role, state => {
      edit_loan(edit state, loan => { loan.stage = :claimed(person(name)) })
    })

    expect claim_it == rule
  }
}

// Puts hall b's microphone in another place, as Tom.
fn move(before: State, role: Role, place: items.Place) -> Text {
  broken_rule(before, role, state => state.items.put("mic-b", Item { ..microphone("b"), place }))
}

test "only its holder or a supervisor hands a job over" {
  (holder, role, rule) = each(
    ("tom", Role.technician, ""),
    ("tia", Role.supervisor, ""),
    ("tia", Role.technician, "only its holder or a supervisor hands a job over"),
  )

  taker = person(if holder == "tom" { "una" } else { each("tom", "una") })
  var fetching = with_loan(), returning = corridor()
  edit_loan(edit fetching, loan => { loan.stage = :claimed(person(holder)) })
  expect broken_rule(fetching, role, state => {
    edit_loan(edit state, loan => { loan.stage = :claimed(taker) })
  }) == rule

  returning.items.put("mic-b", Item { ..microphone("b"), place: :left("c", 9, person(holder)) })
  expect move(returning, role, :left("c", 9, taker)) == rule
}

test "an item moves only in the hands of whoever says so" {
  var before = corridor()
  rule = "an item moves only in the hands of whoever says so"
  expect move(before, :technician, :left("c", 9, none)) == rule
  expect move(before, :supervisor, :left("c", 9, none)) == ""
  expect move(before, :supervisor, :carried(person("tia"), "a", 9)) == rule

  before.items.put("mic-b", Item { ..microphone("b"), place: :carried(person("tia"), "a", 9) })
  expect move(before, :technician, :home) == rule
  expect move(before, :technician, :carried(person("tom"), "a", 9)) == rule
}

test "an item is taken from home only on a loan" {
  var before = with_loan()
  expect move(before, :technician, :carried(person("tom"), "a", 9))
    == "an item is taken from home only on a loan that ends in time"

  edit_loan(edit before, loan => { loan.stage = :claimed(person("tom")) })
  expect move(before, :technician, :carried(person("tom"), "a", 9)) == ""
}
