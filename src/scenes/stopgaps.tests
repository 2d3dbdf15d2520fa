// Loans that end partway through a lecture.
import tasks
import server/scenarios { TestClient, kill, set_disk_fault, start }
import ./helpers {
  add_adapter, add_microphone, at, board, book, carry_out, lay_walkway, risk_list, risk_of,
  save_time, wait_for, with_fault, with_optics,
}

with scenarios

test "a hall that's needed on the hour lends a stopgap, and has it back in time" {
  with_optics(botany_at: "10:00", (sue, tom) => {
    expect sue.post("/items/mic-a/fault", `{}`).text_at("fault.substitutes.0.lent_until")
      == at("09:52")
    expect board(tom) == ["open fetch mic-b optics 09:52"]
    expect risk_list(sue) == ["optics stopgap_unclaimed /jobs/1 09:52"]
    _ = tom.post("/jobs/1/claim", "")
    expect risk_list(sue) == ["optics stopgap_on_its_way /jobs/1 09:52"]
    carry_out(tom, "/jobs/1")
    expect risk_of(sue, "optics") == "stopgap_in_place 09:52"

    wait_for("09:52", save_time)
    expect board(tom) == ["open return mic-b botany"]
    expect tom.get("/jobs/2").text_at("leave_by") == at("09:54")
    expect risk_list(sue) == ["optics no_substitute", "botany return_unclaimed /jobs/2"]
  })
}

test "an unclaimed stopgap is withdrawn by the clock, even while the dispatcher is held up" {
  with_fault(botany_at: "10:00", (sue, tom) => {
    if each(false, true) { set_disk_fault(:full) }
    wait_for("09:40", -save_time)
    expect board(tom) == ["open fetch mic-b optics 09:52"]
    wait_for("09:40", 1s)
    expect board(tom).is_empty() and risk_list(sue) == ["optics no_substitute"]

    set_disk_fault(:ok)
    expect tom.post("/jobs/1/claim", "").status() == 404
  })
}

test "a claimed stopgap is timed like any fetch" {
  with_fault(botany_at: "10:00", (sue, tom) => {
    wait_for("09:40", -save_time)
    expect tom.post("/jobs/1/claim", "").status() == 200
    wait_for("09:51", -1s)
    expect tom.get("/jobs/1").text_at("technician") == "tom"
    wait_for("09:51")
    expect tom.get("/jobs/1").status() == 404 and risk_list(sue) == ["optics no_substitute"]
  })
}

test "the stopgap with the most use is offered, unless the lecture opts out or one can be whole" {
  with_fault(botany_at: "10:00", (sue, tom) => {
    _ = book(sue, "botany", "b", "09:40", "11:00")
    lay_walkway(sue, "a", "c", 180)
    _ = book(sue, "chemistry", "c", "10:00", "11:00")
    _ = add_microphone(sue, "mic-c", "xlr", "c")
    expect board(tom) == ["open fetch mic-c optics 09:50"]

    _ = book(sue, "optics", "a", "09:00", "10:00", stopgaps: false)
    expect board(tom).is_empty() and risk_list(sue) == ["optics no_substitute"]

    lay_walkway(sue, "a", "store", 600)
    _ = add_microphone(sue, "spare", "xlr", "store")
    expect board(tom) == ["open fetch spare optics 10:00"]
    expect risk_list(sue) == ["optics substitute_unclaimed /jobs/2"]

    _ = book(sue, "optics", "a", "09:00", "10:00")
    expect board(tom) == ["open fetch mic-c optics 09:50", "open fetch spare optics 10:00"]
    expect risk_list(sue) == ["optics substitute_unclaimed /jobs/2"]
  })
}

test "a stopgap with an adapter waits for both, and ends when the first is needed" {
  with_fault(botany_at: "10:00", (sue, tom) => {
    _ = sue.delete("/items/mic-b")
    _ = add_microphone(sue, "mic-b", "trs", "b")
    if each(true, false) {
      lay_walkway(sue, "a", "store", 300)
      _ = add_adapter(sue, "lead", "trs", "xlr", "store")
      wait_for("09:30", -save_time)
      expect board(tom) == ["open fetch mic-b+lead optics 09:52"]
      wait_for("09:30", 1s)
      expect board(tom).is_empty()
    } else {
      lay_walkway(sue, "a", "c", 180)
      _ = book(sue, "chemistry", "c", "09:50", "11:00")
      _ = add_adapter(sue, "lead", "trs", "xlr", "c")
      _ = sue.put("/items/lead/room", `{"room":"b"}`)
      expect board(tom)
        == ["open fetch mic-b+lead optics 09:40", "waiting return lead chemistry 09:40"]
    }
  })
}

test "a farther stopgap is offered with no write, once the nearest is out of the way" {
  with_fault(botany_at: "10:00", (sue, tom) => {
    _ = sue.delete("/items/mic-b")
    lay_walkway(sue, "a", "c", 180)
    lay_walkway(sue, "a", "store", 300)
    _ = book(sue, "botany", "b", "09:38", "11:00")
    _ = book(sue, "chemistry", "c", "10:00", "11:00")
    for hall in ["b", "c"] { _ = add_microphone(sue, "mic-{hall}", "trs", hall) }
    _ = add_adapter(sue, "lead", "trs", "xlr", "store")
    expect board(tom).is_empty()
    wait_for("09:18", save_time)
    expect board(tom) == ["open fetch mic-c+lead optics 09:50"]
  })
}

test "a later lecture's whole substitute goes before a stopgap" {
  with_fault(botany_at: "10:00", (sue, tom) => {
    lay_walkway(sue, "b", "d", 60)
    _ = book(sue, "drama", "d", "09:20", "09:50")
    _ = add_microphone(sue, "mic-d", "xlr", "d")
    _ = sue.post("/items/mic-d/fault", `{}`)
    expect board(tom) == ["open fetch mic-b drama 09:50"]
      and risk_of(sue, "optics") == "no_substitute"

    _ = sue.delete("/lectures/drama")
    expect board(tom) == ["open fetch mic-b optics 09:52"]
    expect risk_list(sue) == ["optics stopgap_unclaimed /jobs/3 09:52"]
  })
}

// Tom delivers hall b's microphone. Hall c is two minutes away, and its own comes free at 09:45.
fn await_relief(sue: TestClient, tom: TestClient) {
  carry_out(tom, "/jobs/1")
  lay_walkway(sue, "a", "c", 120)
  _ = book(sue, "chemistry", "c", "09:00", "09:45")
  _ = add_microphone(sue, "mic-c", "xlr", "c")
  expect board(tom) == ["waiting return mic-b botany 09:52"]
}

test "a stopgap is relieved when another hall's lecture ends, and can go home at once" {
  with_fault(botany_at: "10:00", (sue, tom) => {
    await_relief(sue, tom)
    wait_for("09:45", save_time)
    expect board(tom) == ["open fetch mic-c optics 10:00", "waiting return mic-b botany 09:52"]
    expect risk_of(sue, "optics") == "substitute_unclaimed /jobs/3"

    _ = tom.post("/jobs/3/claim", "")
    wait_for("09:49")
    expect tom.get("/jobs/2").text_at("status") == "waiting"
    carry_out(tom, "/jobs/3")
    expect tom.get("/jobs/2").text_at("status") == "open" and risk_of(sue, "optics") == "safe"
  })
}

test "a further stopgap has to give ten minutes after the one that's in place" {
  with_fault(botany_at: "10:00", (sue, tom) => {
    await_relief(sue, tom)
    _ = book(sue, "optics", "a", "09:00", "11:00")
    is_enough = each(true, false)
    _ = book(sue, "next", "c", if is_enough { "10:11" } else { "10:10" }, "11:00")
    wait_for("09:45", save_time)
    if is_enough {
      expect board(tom) == ["open fetch mic-c optics 10:02", "waiting return mic-b botany 09:52"]
      expect risk_of(sue, "optics") == "stopgap_unclaimed /jobs/3 10:02"
    } else {
      expect board(tom) == ["waiting return mic-b botany 09:52"]
        and risk_of(sue, "optics") == "stopgap_in_place 09:52"
    }
  })
}

test "a delivered stopgap's end follows its lender's timetable, even after a crash" {
  with_fault(botany_at: "10:00", (sue, tom) => {
    carry_out(tom, "/jobs/1")
    kill()
    start([])
    for (starts, until) in [
      ("09:45", "09:37"),
      ("10:05", "09:57"),
      ("10:06", "10:00"),
      ("10:00", "09:52"),
    ] {
      _ = book(sue, "botany", "b", starts, "11:00")
      expect tom.get("/jobs/2").text_at("lent_until") == at(until)
      expect risk_of(sue, "optics")
        == if until == "10:00" { "safe" } else { "stopgap_in_place {until}" }
    }
  })
}

test "a claimed stopgap that's cut short is called off unless it still gives ten minutes" {
  with_fault(botany_at: "10:00", (sue, tom) => {
    _ = tom.post("/jobs/1/claim", "")
    _ = book(sue, "botany", "b", "09:29", "11:00")
    expect risk_list(sue) == ["optics stopgap_on_its_way /jobs/1 09:21"]
    _ = book(sue, "botany", "b", "09:28", "11:00")
    expect tom.get("/jobs/1").status() == 404 and risk_list(sue) == ["optics no_substitute"]
  })
}

test "one job serves a whole lecture and the start of the next, unless that opts out" {
  with_fault(botany_at: "10:00", (sue, tom) => {
    _ = book(sue, "optics", "a", "09:00", "09:30")
    if each(true, false) {
      _ = book(sue, "algebra", "a", "09:30", "10:30")
      expect board(tom) == ["open fetch mic-b optics 09:52"]
      expect risk_list(sue)
        == ["optics substitute_unclaimed /jobs/1", "algebra stopgap_unclaimed /jobs/1 09:52"]
      carry_out(tom, "/jobs/1")
      expect risk_of(sue, "optics") == "safe"
        and risk_of(sue, "algebra") == "stopgap_in_place 09:52"
    } else {
      _ = book(sue, "algebra", "a", "09:30", "10:30", stopgaps: false)
      expect board(tom) == ["open fetch mic-b optics 09:30"]
        and risk_of(sue, "algebra") == "no_substitute"
    }
  })
}

test "when a stopgap is claimed just as another hall needs it whole, only one of them has it" {
  with_fault(botany_at: "10:00", (sue, tom) => {
    lay_walkway(sue, "b", "d", 60)
    _ = book(sue, "drama", "d", "09:20", "09:50")
    _ = add_microphone(sue, "mic-d", "xlr", "d")
    (claimed, reported) = simulate(only: [], () => {
      tasks.all(() => tom.post("/jobs/1/claim", ""), () => sue.post("/items/mic-d/fault", `{}`))
    })

    expect reported.status() == 201
    if claimed.status() == 200 {
      expect risk_list(sue) == ["optics stopgap_on_its_way /jobs/1 09:52", "drama no_substitute"]
    } else {
      expect claimed.status() == 404
      expect risk_list(sue) == ["optics no_substitute", "drama substitute_unclaimed /jobs/2"]
    }
  })
}
