import ./helpers { at, corridor, microphone }

test "a report plans once, and the change after it plans again" {
  var state = corridor()
  item = microphone("a")
  state.items.put("mic-a", item)
  fault = Fault { note: "", reported_by: "lea", reported_at: at(0m) }
  expect report(edit state, "mic-a", item, fault, at(0m)) and state.loans.has(1)

  // Any plan at the end of Optics would withdraw the job.
  dispatch.end_change(edit state, at(1h))
  expect state.loans.has(1)
  dispatch.end_change(edit state, at(1h))
  expect state.loans.size() == 0
}
