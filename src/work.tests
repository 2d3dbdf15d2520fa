import ./dispatch
import ./helpers { adapter, at, break_item, corridor, lecture, microphone, person }

fn tom() -> Person { person("tom") }

// The corridor, in which Tom has claimed job 1: to fetch hall b's microphone and hall c's adapter.
fn claimed_with_adapter() -> State {
  var state = corridor()
  state.items.put("mic-b", microphone("b", "trs"))
  state.items.put("lead", adapter("c", "trs", "xlr"))
  state.items.remove("mic-c")
  dispatch.run(edit state, at(0m))
  claim_job(edit state, 1, tom())
  state
}

// The same once he has delivered them. Their return jobs are 2 and 3.
fn delivered_with_adapter() -> State {
  var state = claimed_with_adapter()
  for id in ["mic-b", "lead"] { collect(edit state, 1, id, tom(), at(1m)) }
  deliver(edit state, 1, tom())
  state
}

test "a fetch is delivered only by its technician, and only with all of its parts" {
  var state = claimed_with_adapter()
  expect collect(edit state, 1, "mic-b", person("tia"), at(1m)) fails :not_yours
  expect collect(edit state, 1, "mic-a", tom(), at(1m)) fails :wrong_item
  for _ in 0..2 { collect(edit state, 1, "mic-b", tom(), at(1m)) }
  expect state.part("mic-b").place == :carried(tom(), "a", 2)
  expect deliver(edit state, 1, tom()) fails :not_collected
  expect deliver(edit state, 2, tom()) fails :on_loan

  collect(edit state, 1, "lead", tom(), at(3m))
  expect deliver(edit state, 1, person("tia")) fails :not_yours
  deliver(edit state, 1, tom())
  expect state.part("lead").place == :left("a", 3, none) and find(state, 1) is none
}

test "a technician who comes too late may not take the item" {
  var state = claimed_with_adapter()

  // It's a minute from b to a, and six to go to c and back.
  expect collect(edit state, 1, "mic-b", tom(), at(53m)) fails :too_late
  collect(edit state, 1, "mic-b", tom(), at(53m - 1s))

  state.lectures.put("new", lecture("c", 67m, 2h))
  expect collect(edit state, 1, "lead", tom(), at(55m)) fails :too_late
}

test "a fetch that the clock has passed on isn't brought back by collecting its parts" {
  var state = claimed_with_adapter()
  state.lectures.put("second", lecture("a", 1h, 2h))
  dispatch.run(edit state, at(0m))

  // It's three minutes from c to a, and two to go to b and back. The dispatcher is held up.
  for id in ["lead", "mic-b"] { collect(edit state, 1, id, tom(), at(55m)) }
  dispatch.run(edit state, at(55m))
  expect state.loans.get(1)?.planned_for == some("second")
}

test "a return can be claimed ahead, but not collected until the loan ends" {
  var state = delivered_with_adapter()
  tia = person("tia")
  claim_job(edit state, 2, tia)
  expect claim_job(edit state, 2, tom()) fails :already_claimed
  expect collect(edit state, 2, "mic-b", tia, at(59m)) fails :on_loan

  dispatch.run(edit state, at(1h))
  expect deliver(edit state, 2, tia) fails :not_collected
  expect collect(edit state, 2, "lead", tia, at(1h)) fails :wrong_item
  collect(edit state, 2, "mic-b", tia, at(1h))
  expect release(edit state, 2, tia) fails :carrying
  deliver(edit state, 2, tia)
  expect state.part("mic-b").place is :home and find(state, 2) is none
}

test "a technician who gives up a fetch has to take back what they collected" {
  var state = claimed_with_adapter()
  collect(edit state, 1, "mic-b", tom(), at(1m))
  release(edit state, 1, tom())
  dispatch.run(edit state, at(2m))
  expect state.loans.size() == 0 and find(state, 2)?.technician() == some(tom())
}

test "a fetch is handed over whole, but not once any of its parts has been collected" {
  var state = claimed_with_adapter()
  una = person("una")
  offered = state.loans.get(1) else panic("it was claimed")
  hand_over(edit state, 1, una, "tom", is_supervisor: false)
  expect state.loans.get(1) == Loan { ..offered, stage: :claimed(una) }

  collect(edit state, 1, each("mic-b", "lead"), una, at(1m))
  for job in [1, 2] {
    expect hand_over(edit state, job, tom(), "una", is_supervisor: false) fails :carrying
    expect hand_over(edit state, job, tom(), "sue", is_supervisor: true) fails :carrying
    hand_over(edit state, job, una, "una", is_supervisor: false)
    expect find(state, job)?.technician() == some(una)
  }
}

test "a return is handed over by itself, until its item is collected" {
  var state = delivered_with_adapter()
  una = person("una")
  for job in [2, 3] { claim_job(edit state, job, tom()) }
  hand_over(edit state, 2, una, "tom", is_supervisor: false)
  expect state.part("mic-b").place == :left("a", 2, una)
  expect state.part("lead").place == :left("a", 3, tom())

  dispatch.run(edit state, at(1h))
  collect(edit state, 2, "mic-b", una, at(1h))
  expect hand_over(edit state, 2, tom(), "una", is_supervisor: false) fails :carrying
}

test "a handover's refusals come in order" {
  var state = claimed_with_adapter()
  collect(edit state, 1, "mic-b", tom(), at(1m))
  expect hand_over(edit state, 9, none, "vic", is_supervisor: false) fails :no_such_job
  expect hand_over(edit state, 1, none, "vic", is_supervisor: false) fails :not_yours
  expect hand_over(edit state, 1, none, "tom", is_supervisor: false) fails :unknown_technician

  state = delivered_with_adapter()
  expect hand_over(edit state, 2, none, "sue", is_supervisor: true) fails :not_yours
}

test "a lender that's booked calls its item back in time, and another lender takes over" {
  var state = delivered_with_adapter()
  state.items.put("spare", microphone("store"))
  state.lectures.put("new", lecture("b", 40m, 2h))
  dispatch.run(edit state, at(10m))
  expect state.loans.get(1)?.until == at(32m)
  expect state.loans.get(4)?.parts.map(part => part.item) == some(["spare"])
}

test "if a borrowed item breaks, both halls get a replacement, with the adapter that's there" {
  var state = delivered_with_adapter()
  state.items.put("spare-1", microphone("store", "trs"))
  state.items.put("spare-2", microphone("store", "trs"))
  state.lectures.put("next-door", lecture("b", 70m, 2h))
  break_item(edit state, "mic-b")
  dispatch.run(edit state, at(10m))
  plans = state.loans.all()
    .values()
    .map(loan => "{loan.hall}: {loan.parts.map(part => part.item).join("+")}")
  expect plans == ["a: spare-1+lead", "b: spare-2"]
  expect claim_job(edit state, 3, tom()) fails :on_loan
}
