// These tests run the real server on a simulated network, disk and clock.
import json
import tasks
import server/access_test { Customer }
import server/request_search
import server/scenarios { Reply, TestClient, hour, kill, minute, set_disk_fault, start, wait }
import ./scenes/helpers {
  add_adapter, add_microphone, add_person, at, board, book, carry_out, claim_job, collect, conflict,
  hand_over, hire, hour_and_minute, lay_walkway, log_in, login_status, offer_two_part_fetch,
  path_of, risk_list, risk_of, save_time, wait_for, with_fault, with_server,
}

with scenarios

test "a late return puts its hall's lecture at risk, even while the dispatcher is held up" {
  with_server(() => {
    sue = log_in("sue")
    carry_out(sue, offer_two_part_fetch(sue))
    path = "/jobs/{sue.get("/items/mic-b").int_at("return_job")}"
    expect sue.post("{path}/claim", "").status() == 200
    set_disk_fault(:full)
    wait(minute * 115)
    expect risk_list(sue) == ["algebra return_late {path}"]
  })
}

test "a lender's lecture is at risk as soon as the account of its item's carrier is disabled" {
  with_server(() => {
    sue = log_in("sue")
    id = add_person(sue, "tom", "technician")
    tom = log_in("tom")
    path = offer_two_part_fetch(sue)
    _ = tom.post("{path}/claim", "")
    back = "/jobs/{collect(tom, path, "mic-b").int_at("pickups.0.item.return_job")}"
    wait(hour)
    expect risk_list(sue).is_empty()

    expect sue.delete("/people/{id}").status() == 204
    expect risk_list(sue) == ["algebra carrier_disabled {back}"]

    expect sue.put("/items/mic-b/room", `{"room":"store"}`).status() == 204
    expect risk_list(sue) == ["algebra return_unclaimed {back}"]
  })
}

test "a colleague carries on with a job that's handed to them, and its former holder can't" {
  with_fault(botany_at: "11:00", (sue, tom) => {
    una = hire(sue, "una", "technician")
    vic = hire(sue, "vic", "technician")
    claim_job(tom, "/jobs/1")
    was = tom.get("/jobs/1").body
    reply = hand_over(tom, "/jobs/1", "una")
    expect reply.status() == 200 and reply.text_at("technician") == "una"
    expect reply.body == was.replace(`"tom"`, `"una"`)
    expect board(sue) == ["claimed fetch mic-b optics 10:00"]
    expect risk_list(sue) == ["optics substitute_on_its_way /jobs/1"]

    expect conflict(collect(tom, "/jobs/1", "mic-b")) == "not_yours"
    expect conflict(hand_over(tom, "/jobs/1", "tom")) == "not_yours"
    for step in ["deliver", "release"] {
      expect conflict(tom.post("/jobs/1/{step}", "")) == "not_yours"
    }

    expect conflict(vic.post("/jobs/1/claim", "")) == "already_claimed"
    expect collect(una, "/jobs/1", "mic-b").status() == 200
    expect una.post("/jobs/1/deliver", "").status() == 204
    expect risk_list(sue).is_empty()
  })
}

test "a job that's handed over isn't planned afresh, though a nearer spare has turned up" {
  with_fault(botany_at: "11:00", (sue, tom) => {
    _ = add_person(sue, "una", "technician")
    claim_job(tom, "/jobs/1")
    lay_walkway(sue, "a", "store", 30)
    _ = add_microphone(sue, "spare", "xlr", "store")
    expect hand_over(tom, "/jobs/1", "una").text_at("pickups.0.item.id") == "mic-b"
    expect board(sue) == ["claimed fetch mic-b optics 10:00"]
  })
}

test "a stopgap is handed over with under ten minutes left, until the clock calls it off" {
  with_fault(botany_at: "11:00", (sue, tom) => {
    una = hire(sue, "una", "technician")
    claim_job(tom, "/jobs/1")
    _ = book(sue, "botany", "b", "10:00", "12:00")
    wait_for("09:45")
    expect hand_over(tom, "/jobs/1", "una").text_at("lent_until") == at("09:52")
    expect sue.get("/jobs/1").text_at("technician") == "una"
    expect risk_list(sue) == ["optics stopgap_on_its_way /jobs/1 09:52"]

    if each(false, true) { set_disk_fault(:full) }  // which holds the dispatcher up
    wait_for("09:51")
    set_disk_fault(:ok)
    expect hand_over(each(una, tom), "/jobs/1", each("tom", "nobody")).status() == 404
  })
}

test "a return is handed over while it's still waiting" {
  with_fault(botany_at: "11:00", (sue, tom) => {
    una = hire(sue, "una", "technician")
    claim_job(tom, "/jobs/1")
    carry_out(tom, "/jobs/1")
    _ = tom.post("/jobs/2/claim", "")
    reply = hand_over(tom, "/jobs/2", "una")
    expect reply.text_at("status") == "waiting" and reply.text_at("technician") == "una"
    expect reply.text_at("leave_by") == at("10:54")

    wait_for("10:00", save_time)
    expect board(sue) == ["claimed return mic-b botany"] and risk_list(sue).is_empty()
    expect conflict(collect(tom, "/jobs/2", "mic-b")) == "not_yours"
    expect collect(una, "/jobs/2", "mic-b").status() == 200
    expect una.post("/jobs/2/deliver", "").status() == 204
    expect sue.get("/items/mic-b").text_at("room") == "b"
  })
}

test "a job is handed over only while someone holds it, by them or by a supervisor" {
  with_fault(botany_at: "11:00", (sue, tom) => {
    vic = hire(sue, "vic", "technician")
    claim_job(tom, "/jobs/1")
    for name in ["vic", "nobody"] {
      expect conflict(hand_over(vic, "/jobs/1", name)) == "not_yours"
    }

    expect hand_over(hire(sue, "lea", "lecturer"), "/jobs/1", "vic").status() == 403
    expect hand_over(sue, "/jobs/1", "vic").text_at("technician") == "vic"
    expect hand_over(vic, "/jobs/1", "sue").text_at("technician") == "sue"

    expect sue.post("/jobs/1/release", "").status() == 204
    expect conflict(hand_over(sue, "/jobs/1", "tom")) == "not_yours"
    expect hand_over(sue, "/jobs/99", "tom").status() == 404
  })
}

test "a job is handed only to an enabled technician, by the name that they log in with" {
  with_fault(botany_at: "11:00", (sue, tom) => {
    _ = add_person(sue, "una", "technician")
    _ = add_person(sue, "vic", "technician")
    claim_job(tom, "/jobs/1")
    _ = add_person(sue, "lea", "lecturer")
    _ = sue.delete(path_of(sue, "una"))
    was = tom.get("/jobs").body
    for name in ["una", "lea", "nobody", "", "x".repeat(60_000)] {
      expect conflict(hand_over(tom, "/jobs/1", name)) == "unknown_technician"
      expect tom.get("/jobs").body == was
    }

    expect tom.post("/jobs/1/handover", `{}`).status() == 400 and tom.get("/jobs").body == was
    expect hand_over(tom, "/jobs/1", "tom").status() == 200 and tom.get("/jobs").body == was

    expect login_status("VIC", "vic password") == 200
    expect hand_over(tom, "/jobs/1", "VIC").text_at("technician") == "vic"
  })
}

test "a job that was handed over is freed by disabling its new holder, and not its former one" {
  with_fault(botany_at: "11:00", (sue, tom) => {
    _ = add_person(sue, "una", "technician")
    claim_job(tom, "/jobs/1")
    _ = hand_over(tom, "/jobs/1", "una")
    expect sue.delete(path_of(sue, "tom")).status() == 204
    expect sue.get("/jobs/1").text_at("technician") == "una"

    kill()
    start([])
    expect sue.get("/jobs/1").text_at("technician") == "una"
    _ = sue.delete(path_of(sue, "una"))
    expect sue.get("/jobs/1").text_at("status") == "open"
  })
}

test "a job stays with whoever has its item in hand" {
  with_fault(botany_at: "11:00", (sue, tom) => {
    _ = add_person(sue, "una", "technician")
    claim_job(tom, "/jobs/1")
    _ = collect(tom, "/jobs/1", "mic-b")
    was = tom.get("/jobs").body
    for path in ["/jobs/1", "/jobs/2"] {
      for caller in [tom, sue] {
        expect conflict(hand_over(caller, path, "una")) == "carrying"
      }

      expect hand_over(tom, path, "tom").status() == 200
    }

    expect tom.get("/jobs").body == was
  })
}

test "when a job is handed to two people at once, only one gets it" {
  with_fault(botany_at: "11:00", (sue, tom) => {
    _ = add_person(sue, "una", "technician")
    _ = add_person(sue, "vic", "technician")
    claim_job(tom, "/jobs/1")
    names = ["una", "vic"]
    replies = simulate(only: [], () => tasks.map_index(2, i => hand_over(tom, "/jobs/1", names[i])))
    winner = replies.find_where(reply => reply.status() == 200) else panic("both were refused")
    expect conflict(replies[1 - winner]) == "not_yours"
    expect sue.get("/jobs/1").text_at("technician") == names[winner]
  })
}

test "when a colleague is disabled just as a job is handed to them, they don't keep it" {
  with_fault(botany_at: "11:00", (sue, tom) => {
    _ = add_person(sue, "una", "technician")
    claim_job(tom, "/jobs/1")
    path = path_of(sue, "una")
    (handed, disabled) = simulate(only: [], () => {
      tasks.all(() => hand_over(tom, "/jobs/1", "una"), () => sue.delete(path))
    })

    expect disabled.status() == 204
    if handed.status() == 200 {
      expect sue.get("/jobs/1").text_at("status") == "open"
    } else {
      expect conflict(handed) == "unknown_technician"
      expect sue.get("/jobs/1").text_at("technician") == "tom"
    }
  })
}

test "when a job is handed over just as its item is collected, only one of those happens" {
  with_fault(botany_at: "11:00", (sue, tom) => {
    _ = add_person(sue, "una", "technician")
    claim_job(tom, "/jobs/1")
    (handed, collected) = simulate(only: [], () => {
      tasks.all(() => hand_over(sue, "/jobs/1", "una"), () => collect(tom, "/jobs/1", "mic-b"))
    })

    job = sue.get("/jobs/1")
    if handed.status() == 200 {
      expect conflict(collected) == "not_yours"
      expect job.text_at("technician") == "una" and job.text_at("pickups.0.item.room") == "b"
    } else {
      expect conflict(handed) == "carrying" and collected.status() == 200
      expect job.text_at("technician") == "tom"
        and job.text_at("pickups.0.item.carried_by") == "tom"
    }
  })
}

// Halls b and c are five minutes from a, and both have a lecture at 10:10. Tom collects b's
// microphone and an adapter for job 1. Their returns are jobs 2 and 3.
fn collect_two_parts(sue: TestClient, tom: TestClient, lead_home: Str) {
  for hall in ["b", "c"] { lay_walkway(sue, "a", hall, 300) }
  _ = book(sue, "botany", "b", "10:10", "11:00")
  _ = book(sue, "chemistry", "c", "10:10", "11:00")
  _ = add_microphone(sue, "mic-b", "trs", "b")
  _ = add_adapter(sue, "lead", "trs", "xlr", lead_home)
  _ = tom.post("/jobs/1/claim", "")
  for item in ["mic-b", "lead"] { expect collect(tom, "/jobs/1", item).status() == 200 }
}

fn deliver_and_claim_returns(tom: TestClient) {
  carry_out(tom, "/jobs/1")
  for job in [2, 3] { expect tom.post("/jobs/{job}/claim", "").status() == 200 }
}

test "two returns clash if one person can't make both, until one is handed over" {
  with_fault((sue, tom) => {
    collect_two_parts(sue, tom, lead_home: "c")
    expect risk_list(sue) == ["optics substitute_on_its_way /jobs/1"]
    carry_out(tom, "/jobs/1")
    expect risk_list(sue)
      == ["chemistry return_unclaimed /jobs/3", "botany return_unclaimed /jobs/2"]
    for job in [2, 3] { expect tom.post("/jobs/{job}/claim", "").status() == 200 }
    expect risk_list(sue) == ["chemistry returns_clash /jobs/3", "botany returns_clash /jobs/2"]

    _ = add_person(sue, "una", "technician")
    expect hand_over(tom, each("/jobs/2", "/jobs/3"), "una").status() == 200
    expect risk_list(sue).is_empty()
  })
}

test "two returns don't clash if there's just time for one after the other" {
  with_fault((sue, tom) => {
    collect_two_parts(sue, tom, lead_home: "c")
    deliver_and_claim_returns(tom)
    _ = book(sue, "chemistry", "c", "10:25", "11:00")
    expect risk_list(sue).is_empty()

    expect book(sue, "chemistry", "c", "10:24:59", "11:00").status() == 200
    expect risk_list(sue) == ["botany returns_clash /jobs/2", "chemistry returns_clash /jobs/3"]

    // Chemistry is past the horizon, but still clashes with Botany.
    wait_for("09:11")
    expect sue.get("/risks?hours=1").int_at("risks.size") == 1
  })
}

test "two returns to one hall don't clash" {
  with_fault((sue, tom) => {
    collect_two_parts(sue, tom, lead_home: "b")
    deliver_and_claim_returns(tom)
    expect risk_list(sue).is_empty()
  })
}

// Hall b is a minute from a, and its microphone is lying in c, 15 minutes farther on. Tom collects
// it for job 3, and its return is job 2.
fn collect_from_afar(sue: TestClient, tom: TestClient) {
  lay_walkway(sue, "a", "b", 60)
  lay_walkway(sue, "b", "c", 900)
  _ = add_microphone(sue, "mic-b", "xlr", "b")
  _ = sue.put("/items/mic-b/room", `{"room":"c"}`)
  _ = tom.post("/jobs/3/claim", "")
  expect collect(tom, "/jobs/3", "mic-b").status() == 200
}

// Describes a return by its walk and its `leave_by`.
fn timing(job: Reply) -> Text {
  "{job.int_at("pickups.0.walk_seconds")} s from {hour_and_minute(job.text_at("leave_by"))}"
}

test "an item that's carried from a far room is timed from there, even after a crash" {
  with_fault((sue, tom) => {
    collect_from_afar(sue, tom)
    expect tom.get("/jobs/2").int_at("pickups.0.walk_seconds") == 900
    _ = book(sue, "botany", "b", "09:22", "11:00")
    if each(false, true) {
      kill()
      start([])
    }

    expect risk_of(sue, "botany") == "return_late /jobs/2"
    expect timing(tom.get("/jobs/2")) == "900 s from 09:02"
    expect conflict(sue.delete("/rooms/c")) == "in_use"
  })
}

test "a fetch from a far room is called off if it's cut too short for the whole walk" {
  with_fault((sue, tom) => {
    collect_from_afar(sue, tom)
    if each(true, false) {
      _ = book(sue, "botany", "b", "09:29", "11:00")
      expect risk_list(sue) == ["optics no_substitute", "botany return_late /jobs/2"]
    } else {
      expect book(sue, "botany", "b", "09:43:59", "11:00").status() == 200
      expect risk_list(sue) == ["optics no_substitute"]
    }

    expect tom.get("/jobs/3").status() == 404
  })
}

test "a fetch from a far room goes on if it would give ten minutes, and is then timed from its hall" {
  with_fault((sue, tom) => {
    collect_from_afar(sue, tom)
    _ = book(sue, "botany", "b", "09:44", "11:00")
    expect board(tom) == ["claimed fetch mic-b optics 09:36", "waiting return mic-b botany 09:36"]
      and tom.get("/jobs/3").text_at("technician") == "tom"
    expect timing(tom.get("/jobs/2")) == "900 s from 09:24"

    carry_out(tom, "/jobs/3")
    expect timing(tom.get("/jobs/2")) == "60 s from 09:38"
    expect sue.delete("/rooms/c").status() == 204
  })
}

// Tom delivers hall b's microphone with its adapter, and claims their returns, which are jobs 2
// and 3.
fn deliver_with_adapter(sue: TestClient, tom: TestClient) {
  for hall in ["b", "c"] { lay_walkway(sue, "a", hall, 60) }
  _ = add_microphone(sue, "mic-b", "trs", "b")
  _ = add_adapter(sue, "lead", "trs", "xlr", "b")
  deliver_and_claim_returns(tom)
}

// Returns a job's status and its technician.
fn standing(job: Reply) -> (Text, Text?) {
  (job.text_at("status"), json.parse(job.body).at("technician").opt_text())
}

test "when a delivered adapter fails, its microphone is lent again though its return was claimed" {
  with_fault((sue, tom) => {
    deliver_with_adapter(sue, tom)
    has_another = each(true, false)
    if has_another { _ = add_adapter(sue, "lead2", "trs", "xlr", "c") }
    if each(true, false) {
      expect hire(sue, "lea", "lecturer").post("/items/lead/fault", `{}`).status() == 201
      expect standing(tom.get("/jobs/3")) == ("claimed", some("tom"))
    } else {
      expect sue.delete("/items/lead").status() == 204
    }

    if has_another {
      expect board(tom).filter(job => job.contains("fetch"))
        == ["open fetch mic-b+lead2 optics 10:00"]
      expect tom.get("/jobs/4").text_at("pickups.0.item.room") == "a"
      expect risk_list(sue) == ["optics substitute_unclaimed /jobs/4"]
      expect standing(tom.get("/jobs/2")) == ("waiting", none)
    } else {
      expect risk_list(sue) == ["optics no_substitute"]
      expect standing(tom.get("/jobs/2")) == ("open", none)
    }
  })
}

test "a return stays claimed if an adapter fails once the clock has ended their loan" {
  with_fault((sue, tom) => {
    deliver_with_adapter(sue, tom)
    if each(false, true) { set_disk_fault(:full) }  // which holds the dispatcher up
    wait_for("10:00", save_time)
    set_disk_fault(:ok)
    expect sue.post("/items/lead/fault", `{}`).status() == 201
    expect standing(tom.get("/jobs/2")) == ("claimed", some("tom"))
  })
}

test "a microphone that's in hand when its adapter fails goes home first" {
  with_fault((sue, tom) => {
    collect_two_parts(sue, tom, lead_home: "b")
    _ = add_adapter(sue, "lead2", "trs", "xlr", "c")
    expect sue.post("/items/lead/fault", `{}`).status() == 201
    expect board(tom) == ["claimed return mic-b botany", "claimed return lead botany"]
      and standing(tom.get("/jobs/2")) == ("claimed", some("tom"))
    carry_out(tom, "/jobs/2")
    expect board(tom) == ["open fetch mic-b+lead2 optics 10:00", "claimed return lead botany"]
  })
}

// The access test and the request search find each route by themselves, and start from this.
fn set_up_department(name: Str) -> Customer {
  sue = log_in("sue")
  technician = hire(sue, "{name}-technician", "technician")
  lecturer = hire(sue, "{name}-lecturer", "lecturer")
  _ = sue.put("/rooms/{name}-hall", `{"name":"Hall"}`)
  _ = sue.put("/rooms/{name}-store", `{"name":"Store"}`)
  for room in ["attic", "shed"] { _ = sue.put("/rooms/{name}-{room}", `{"name":"Empty"}`) }
  _ = sue.delete("/rooms/{name}-shed")
  _ = sue.put("/walkways/{name}-hall/{name}-store", `{"seconds":60}`)
  _ = book(sue, "{name}-optics", "{name}-hall", "09:00", "11:00")
  _ = add_microphone(sue, "{name}-mic", "xlr", "{name}-hall")
  _ = add_microphone(sue, "{name}-spare", "trs", "{name}-store")
  _ = add_adapter(sue, "{name}-lead", "trs", "xlr", "{name}-store")
  _ = lecturer.post("/items/{name}-mic/fault", `{"note":"It hums"}`)
  carry_out(technician, "/jobs/{sue.get("/jobs").int_at("jobs.0.id")}")
  back = "/jobs/{sue.get("/items/{name}-spare").int_at("return_job")}"
  _ = sue.post("{back}/claim", "")
  expect hand_over(sue, back, "{name}-technician").status() == 200
  Customer {
    people: [sue, technician, lecturer],
    refused: [
      (technician, "/people/*"),
      (technician, "PUT DELETE /* except /items/:id/fault"),
      (technician, "POST /items"),
      (technician, "/risks"),
      (lecturer, "/people/*"),
      (lecturer, "PUT DELETE /*"),
      (lecturer, "POST /items"),
      (lecturer, "/jobs/*"),
      (lecturer, "/risks"),
    ],
  }
}

// The whole campus shares its data, so this only tests the roles.
test "each route refuses strangers and the roles that may not use it" {
  set_time_limit(5m)
  access_test.run(with_server, set_up_department, [:shared("/*")])
}

// The search cannot guess an old password, so a scene above tests changing one.
test "no sequence of requests breaks a rule, panics or gets a 500" (seed: request_search.Seed) {
  set_time_limit(5m)
  request_search.run(with_server, seed, set_up_department, except: ["POST /password"])
}
