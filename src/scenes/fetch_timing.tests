// Which lecture a fetch is for, and when it passes to a later one or is called off. The scenes with
// an unclaimed fetch come first.
import server/scenarios { TestClient, kill, minute, move_clock, set_disk_fault, start, wait }
import ./helpers {
  add_adapter, add_microphone, at, board, book, carry_out, claim_job, collect, lay_walkway, log_in,
  report, risk_list, save_time, stock_store, wait_for, with_fault, with_optics, with_server,
}

with scenarios

// Hall a's microphone fails in Optics, and Algebra follows from 09:45 to 10:45. The only spare is a
// round trip of twenty minutes away. Returns the job's path.
fn fail_far_from_spare(sue: TestClient, optics_ends: Str) -> Text {
  for room in ["a", "store"] { _ = sue.put("/rooms/{room}", `{"name":"Room"}`) }
  _ = sue.put("/walkways/a/store", `{"seconds":600}`)
  _ = book(sue, "optics", "a", "08:00", optics_ends)
  _ = book(sue, "algebra", "a", "09:45", "10:45")
  _ = add_microphone(sue, "mic-a", "xlr", "a")
  _ = add_microphone(sue, "spare", "xlr", "store")
  expect sue.post("/items/mic-a/fault", `{}`).status() == 201
  "/jobs/{sue.get("/jobs").int_at("jobs.0.id")}"
}

test "a job that can't reach the lecture in progress is for the next one" {
  with_server(() => {
    sue = log_in("sue")
    path = fail_far_from_spare(sue, optics_ends: "09:02")
    expect board(sue) == ["open fetch spare algebra 10:45"]
    expect sue.get(path).text_at("lecture.id") == "algebra"
    expect sue.get(path).text_at("lent_until") == at("10:45")
    expect risk_list(sue) == ["optics no_substitute", "algebra substitute_unclaimed {path}"]
  })
}

test "a job for a later lecture is listed below one for a lecture in progress" {
  with_server(() => {
    sue = log_in("sue")
    _ = fail_far_from_spare(sue, optics_ends: "09:02")
    _ = sue.put("/rooms/c", `{"name":"Hall"}`)
    _ = sue.put("/walkways/c/store", `{"seconds":60}`)
    _ = book(sue, "history", "c", "08:30", "09:50", streamed: false)
    _ = sue.post("/items", `{"id":"cam-c","kind":"camera","plug":"hdmi","home":"c"}`)
    _ = sue.post("/items", `{"id":"camera","kind":"camera","plug":"hdmi","home":"store"}`)
    _ = sue.post("/items/cam-c/fault", `{}`)
    expect board(sue) == ["open fetch camera history 09:50", "open fetch spare algebra 10:45"]
  })
}

test "an unclaimed job is for the lecture in progress only while it can reach it" {
  with_server(() => {
    sue = log_in("sue")
    path = fail_far_from_spare(sue, optics_ends: "09:30")
    expect board(sue) == ["open fetch spare optics 10:45"]
    expect sue.get(path).text_at("lent_until") == at("10:45")
    expect risk_list(sue)
      == ["optics substitute_unclaimed {path}", "algebra substitute_unclaimed {path}"]

    wait(minute * 11)
    expect board(sue) == ["open fetch spare algebra 10:45"]
    job = sue.get("/jobs").int_at("jobs.0.id")
    expect risk_list(sue) == ["optics no_substitute", "algebra substitute_unclaimed /jobs/{job}"]
  })
}

test "a job isn't offered for a lecture that's out of reach, even while the dispatcher is held up" {
  with_server(() => {
    sue = log_in("sue")
    path = fail_far_from_spare(sue, optics_ends: "09:30")
    set_disk_fault(:full)
    wait(minute * 11)
    expect board(sue).is_empty()
    expect risk_list(sue)[0] == "optics no_substitute"

    set_disk_fault(:ok)
    expect sue.post("{path}/claim", "").status() == 404
    wait(minute * 2)
    expect board(sue) == ["open fetch spare algebra 10:45"]
  })
}

test "a job moves on to the next lecture if its own went out of reach while the server was down" {
  with_server(() => {
    sue = log_in("sue")
    _ = fail_far_from_spare(sue, optics_ends: "09:30")
    kill()
    wait(minute * 11)
    start([])
    expect board(sue) == ["open fetch spare algebra 10:45"]
  })
}

// Setting the clock back leaves a plan that's out of date with no alarm due, as an upgrade can.
test "the saved plan is made afresh when the server starts" {
  with_server(() => {
    sue = log_in("sue")
    _ = fail_far_from_spare(sue, optics_ends: "09:02")
    expect board(sue) == ["open fetch spare algebra 10:45"]

    kill()
    move_clock(-30m)
    start([])
    expect board(sue) == ["open fetch spare optics 09:02"]
  })
}

test "a job that's claimed for a later lecture isn't on its way to this one, even after a crash" {
  with_server(() => {
    sue = log_in("sue")
    path = fail_far_from_spare(sue, optics_ends: "09:02")
    expect sue.post("{path}/claim", "").text_at("lecture.id") == "algebra"
    risks: List<Text> = ["optics no_substitute", "algebra substitute_on_its_way {path}"]
    expect board(sue) == ["claimed fetch spare algebra 10:45"] and risk_list(sue) == risks

    kill()
    start([])
    expect board(sue) == ["claimed fetch spare algebra 10:45"] and risk_list(sue) == risks
    expect collect(sue, path, "spare").text_at("lecture.id") == "algebra"
  })
}

test "a substitute that's delivered early serves the lecture in progress too" {
  with_server(() => {
    sue = log_in("sue")
    carry_out(sue, fail_far_from_spare(sue, optics_ends: "09:02"))
    expect risk_list(sue).is_empty()
  })
}

test "a claimed job stays with its lecture while it can reach it, and then passes to the next" {
  with_server(() => {
    sue = log_in("sue")
    path = fail_far_from_spare(sue, optics_ends: "09:30")
    _ = sue.post("{path}/claim", "")
    wait(minute * 11)
    expect board(sue) == ["claimed fetch spare optics 10:45"]
    expect risk_list(sue)
      == ["optics substitute_on_its_way {path}", "algebra substitute_on_its_way {path}"]

    wait(minute * 9)
    expect board(sue) == ["claimed fetch spare algebra 10:45"]
    expect risk_list(sue) == ["optics no_substitute", "algebra substitute_on_its_way {path}"]

    wait(minute * 11)
    expect board(sue) == ["claimed fetch spare algebra 10:45"]
    expect risk_list(sue) == ["algebra substitute_on_its_way {path}"]
  })
}

test "a claimed job whose lecture is canceled doesn't pass to an earlier one" {
  with_server(() => {
    sue = log_in("sue")
    path = fail_far_from_spare(sue, optics_ends: "09:02")
    _ = sue.post("{path}/claim", "")
    expect sue.delete("/lectures/algebra").status() == 204
    expect board(sue).is_empty() and risk_list(sue) == ["optics no_substitute"]
  })
}

// Optics now ends at 09:35, and Tom has claimed job 1: to fetch the only spare, from a store that's
// ten minutes away.
fn claim_from_store(sue: TestClient, tom: TestClient) {
  _ = book(sue, "optics", "a", "09:00", "09:35")
  stock_store(sue, 600)
  claim_job(tom, "/jobs/1")
}

test "a claimed fetch is called off when its walk grows too long, and a nearer spare is offered" {
  with_fault((sue, tom) => {
    claim_from_store(sue, tom)
    lay_walkway(sue, "a", "store", 1_800)
    lay_walkway(sue, "a", "b", 60)
    _ = add_microphone(sue, "mic-b", "xlr", "b")
    expect tom.get("/jobs/1").status() == 404
    expect board(sue) == ["open fetch mic-b optics 09:35"]
    expect risk_list(sue) == ["optics substitute_unclaimed /jobs/2"]
  })
}

test "a claimed fetch is called off by the clock alone" {
  with_fault((sue, tom) => {
    claim_from_store(sue, tom)
    wait_for("09:24:59")
    expect tom.get("/jobs/1").text_at("technician") == "tom"
    expect risk_list(sue) == ["optics substitute_on_its_way /jobs/1"]

    wait_for("09:25")
    expect board(sue).is_empty() and risk_list(sue) == ["optics no_substitute"]
  })
}

test "a claimed fetch passes to the next lecture when its own is cut too short" {
  with_fault((sue, tom) => {
    claim_from_store(sue, tom)
    expect book(sue, "algebra", "a", "09:55", "10:55").status() == 200
    expect book(sue, "optics", "a", "09:00", "09:15").status() == 200
    expect tom.get("/jobs/1").text_at("technician") == "tom"
    expect board(sue) == ["claimed fetch spare algebra 10:55"]
    expect risk_list(sue) == ["optics no_substitute", "algebra substitute_on_its_way /jobs/1"]
  })
}

test "a fetch is called off for a part that's still to collect, but not once all are in hand" {
  with_optics((sue, tom) => {
    lay_walkway(sue, "a", "b", 60)
    lay_walkway(sue, "a", "store", 600)
    _ = add_microphone(sue, "mic-b", "trs", "b")
    _ = add_adapter(sue, "lead", "trs", "xlr", "store")
    expect book(sue, "optics", "a", "09:00", "09:35").status() == 200
    report(sue, "mic-a")
    _ = tom.post("/jobs/1/claim", "")
    back = "/jobs/{collect(tom, "/jobs/1", "mic-b").int_at("pickups.0.item.return_job")}"
    if each(true, false) {
      expect collect(tom, "/jobs/1", "lead").status() == 200
      wait_for("09:34")
      expect tom.get("/jobs/1").text_at("technician") == "tom"
      expect risk_list(sue) == ["optics substitute_on_its_way /jobs/1"]
    } else {
      wait_for("09:24:59")
      expect tom.get(back).text_at("status") == "waiting"
      wait_for("09:25")
      expect tom.get("/jobs/1").status() == 404
      wait(save_time)
      expect tom.get(back).text_at("status") == "claimed"
      expect tom.get(back).text_at("technician") == "tom"
    }
  })
}

test "a partly collected fetch is timed only by the parts that are still to collect" {
  with_fault((sue, tom) => {
    lay_walkway(sue, "a", "b", 900)
    lay_walkway(sue, "a", "c", 60)
    _ = add_microphone(sue, "mic-b", "trs", "b")
    _ = add_adapter(sue, "lead", "trs", "xlr", "c")
    claim_job(tom, "/jobs/1")
    expect collect(tom, "/jobs/1", "mic-b").status() == 200
    expect book(sue, "optics", "a", "09:00", "09:15").status() == 200
    expect risk_list(sue) == ["optics substitute_on_its_way /jobs/1"]

    wait_for("09:10")
    expect book(sue, "optics", "a", "09:00", "09:11").status() == 200
    expect tom.get("/jobs/1").status() == 404 and board(tom) == ["claimed return mic-b"]
    expect tom.get("/jobs/2").text_at("technician") == "tom"
    expect risk_list(sue) == ["optics no_substitute"]
  })
}

test "a claimed fetch lets go of a part that's lying in a third room while it can still go home" {
  with_optics((sue, tom) => {
    lay_walkway(sue, "a", "b", 60)
    lay_walkway(sue, "b", "c", 900)
    _ = add_microphone(sue, "mic-b", "xlr", "b")
    _ = sue.put("/items/mic-b/room", `{"room":"c"}`)
    expect book(sue, "optics", "a", "09:00", "09:45").status() == 200
    report(sue, "mic-a")
    expect book(sue, "botany", "b", "09:51", "11:10").status() == 200
    expect tom.post("/jobs/2/claim", "").text_at("kind") == "fetch"
    wait_for("09:28:59")
    expect board(sue) == ["claimed fetch mic-b optics 09:45", "waiting return mic-b botany 09:45"]

    wait_for("09:29", save_time)
    expect board(sue) == ["open return mic-b botany"]
    expect tom.get("/jobs/1").text_at("leave_by") == at("09:31")
  })
}

test "a hopeless fetch isn't said to be on its way, even while the dispatcher is held up" {
  with_fault((sue, tom) => {
    claim_from_store(sue, tom)
    set_disk_fault(:full)
    wait_for("09:25")
    expect board(sue).is_empty() and risk_list(sue) == ["optics no_substitute"]
    expect sue.get("/faults").int_at("items.0.fault.substitutes.size") == 0

    set_disk_fault(:ok)
    expect tom.post("/jobs/1/claim", "").status() == 404
    expect collect(tom, "/jobs/1", "spare").status() == 404
  })
}

test "a lecture isn't said to have no substitute just because the dispatcher is held up" {
  with_fault((sue, tom) => {
    claim_from_store(sue, tom)
    lay_walkway(sue, "a", "b", 60)
    _ = add_microphone(sue, "mic-b", "xlr", "b")
    set_disk_fault(:full)
    wait_for("09:25")
    expect risk_list(sue) == ["optics not_yet_planned"]

    set_disk_fault(:ok)
    wait(minute * 2)
    expect risk_list(sue) == ["optics substitute_unclaimed /jobs/3"]  // Job 2 was a second fetch.
  })
}
