// When a return is late or clashes with another, how a carried item's walk home is timed, and when
// a claimed return is released.
import json
import server/scenarios { Reply, TestClient, hour, kill, minute, set_disk_fault, start, wait }
import ./helpers {
  add_adapter, add_microphone, add_person, board, book, carry_out, claim_job, collect, conflict,
  hand_over, hire, hour_and_minute, lay_walkway, log_in, offer_two_part_fetch, report, risk_list,
  risk_of, save_time, stock_store, wait_for, with_fault, with_optics, with_server,
}

with scenarios

test "a late return puts its hall's lecture at risk, even while the dispatcher is held up" {
  with_server(() => {
    sue = log_in("sue")
    carry_out(sue, offer_two_part_fetch(sue))
    path = "/jobs/{sue.get("/items/mic-b").int_at("return_job")}"
    expect sue.post("{path}/claim", "").status() == 200
    set_disk_fault(:full)
    wait(minute * 115)
    expect risk_list(sue) == ["algebra return_late {path}"]
  })
}

test "a lender's lecture is at risk as soon as the account of its item's carrier is disabled" {
  with_server(() => {
    sue = log_in("sue")
    id = add_person(sue, "tom", "technician")
    tom = log_in("tom")
    path = offer_two_part_fetch(sue)
    _ = tom.post("{path}/claim", "")
    back = "/jobs/{collect(tom, path, "mic-b").int_at("pickups.0.item.return_job")}"
    wait(hour)
    expect risk_list(sue).is_empty()

    expect sue.delete("/people/{id}").status() == 204
    expect risk_list(sue) == ["algebra carrier_disabled {back}"]

    expect sue.put("/items/mic-b/room", `{"room":"store"}`).status() == 204
    expect risk_list(sue) == ["algebra return_unclaimed {back}"]
  })
}

// Halls b and c are five minutes from a, and both have a lecture at 10:10. Tom collects b's
// microphone and an adapter for job 1. Their returns are jobs 2 and 3.
fn collect_two_parts(sue: TestClient, tom: TestClient, lead_home: Str) {
  for hall in ["b", "c"] { lay_walkway(sue, "a", hall, 300) }
  _ = book(sue, "botany", "b", "10:10", "11:00")
  _ = book(sue, "chemistry", "c", "10:10", "11:00")
  _ = add_microphone(sue, "mic-b", "trs", "b")
  _ = add_adapter(sue, "lead", "trs", "xlr", lead_home)
  _ = tom.post("/jobs/1/claim", "")
  for item in ["mic-b", "lead"] { expect collect(tom, "/jobs/1", item).status() == 200 }
}

fn deliver_and_claim_returns(tom: TestClient) {
  carry_out(tom, "/jobs/1")
  for job in [2, 3] { expect tom.post("/jobs/{job}/claim", "").status() == 200 }
}

test "two returns clash if one person can't make both, until one is handed over" {
  with_fault((sue, tom) => {
    collect_two_parts(sue, tom, lead_home: "c")
    expect risk_list(sue) == ["optics substitute_on_its_way /jobs/1"]
    carry_out(tom, "/jobs/1")
    expect risk_list(sue)
      == ["chemistry return_unclaimed /jobs/3", "botany return_unclaimed /jobs/2"]
    for job in [2, 3] { expect tom.post("/jobs/{job}/claim", "").status() == 200 }
    expect risk_list(sue) == ["chemistry returns_clash /jobs/3", "botany returns_clash /jobs/2"]

    _ = add_person(sue, "una", "technician")
    expect hand_over(tom, each("/jobs/2", "/jobs/3"), "una").status() == 200
    expect risk_list(sue).is_empty()
  })
}

test "two returns don't clash if there's just time for one after the other" {
  with_fault((sue, tom) => {
    collect_two_parts(sue, tom, lead_home: "c")
    deliver_and_claim_returns(tom)
    _ = book(sue, "chemistry", "c", "10:25", "11:00")
    expect risk_list(sue).is_empty()

    expect book(sue, "chemistry", "c", "10:24:59", "11:00").status() == 200
    expect risk_list(sue) == ["botany returns_clash /jobs/2", "chemistry returns_clash /jobs/3"]

    // Chemistry is past the horizon, but still clashes with Botany.
    wait_for("09:11")
    expect sue.get("/risks?hours=1").int_at("risks.size") == 1
  })
}

test "two returns to one hall don't clash" {
  with_fault((sue, tom) => {
    collect_two_parts(sue, tom, lead_home: "b")
    deliver_and_claim_returns(tom)
    expect risk_list(sue).is_empty()
  })
}

test "a broken item's return clashes with none, and a lecture with a substitute is safe from one" {
  with_optics((sue, tom) => {
    lay_walkway(sue, "a", "b", 60)
    lay_walkway(sue, "a", "c", 300)
    _ = book(sue, "optics", "a", "09:25", "10:00")
    _ = book(sue, "chemistry", "c", "09:25", "10:00")
    _ = add_microphone(sue, "mic-b", "xlr", "b")
    _ = sue.post("/items", `{"id":"cam-c","kind":"camera","plug":"hdmi","home":"c"}`)
    _ = sue.put("/items/mic-a/room", `{"room":"c"}`)
    _ = sue.put("/items/cam-c/room", `{"room":"a"}`)
    for job in [1, 2] { claim_job(tom, "/jobs/{job}") }
    expect risk_list(sue) == ["chemistry returns_clash /jobs/2", "optics returns_clash /jobs/1"]

    report(sue, "mic-a")
    expect risk_list(sue) == ["optics substitute_unclaimed /jobs/3"]

    carry_out(hire(sue, "una", "technician"), "/jobs/3")
    expect sue.delete("/items/mic-a/fault").status() == 204
    expect risk_list(sue) == ["chemistry returns_clash /jobs/2"]
  })
}

// Hall b is a minute from a, and its microphone is lying in c, 15 minutes farther on. Tom collects
// it for job 3, and its return is job 2.
fn collect_from_afar(sue: TestClient, tom: TestClient) {
  lay_walkway(sue, "a", "b", 60)
  lay_walkway(sue, "b", "c", 900)
  _ = add_microphone(sue, "mic-b", "xlr", "b")
  _ = sue.put("/items/mic-b/room", `{"room":"c"}`)
  _ = tom.post("/jobs/3/claim", "")
  expect collect(tom, "/jobs/3", "mic-b").status() == 200
}

// Describes a return by its walk and its `leave_by`.
fn timing(job: Reply) -> Text {
  "{job.int_at("pickups.0.walk_seconds")} s from {hour_and_minute(job.text_at("leave_by"))}"
}

test "an item that's carried from a far room is timed from there, even after a crash" {
  with_fault((sue, tom) => {
    collect_from_afar(sue, tom)
    expect tom.get("/jobs/2").int_at("pickups.0.walk_seconds") == 900
    _ = book(sue, "botany", "b", "09:22", "11:00")
    if each(false, true) {
      kill()
      start([])
    }

    expect risk_of(sue, "botany") == "return_late /jobs/2"
    expect timing(tom.get("/jobs/2")) == "900 s from 09:02"
    expect conflict(sue.delete("/rooms/c")) == "in_use"
  })
}

test "a fetch from a far room is called off if it's cut too short for the whole walk" {
  with_fault((sue, tom) => {
    collect_from_afar(sue, tom)
    if each(true, false) {
      _ = book(sue, "botany", "b", "09:29", "11:00")
      expect risk_list(sue) == ["optics no_substitute", "botany return_late /jobs/2"]
    } else {
      expect book(sue, "botany", "b", "09:43:59", "11:00").status() == 200
      expect risk_list(sue) == ["optics no_substitute"]
    }

    expect tom.get("/jobs/3").status() == 404
  })
}

test "a fetch from a far room goes on if it would give ten minutes, and is then timed from its hall" {
  with_fault((sue, tom) => {
    collect_from_afar(sue, tom)
    _ = book(sue, "botany", "b", "09:44", "11:00")
    expect board(tom) == ["claimed fetch mic-b optics 09:36", "waiting return mic-b botany 09:36"]
      and tom.get("/jobs/3").text_at("technician") == "tom"
    expect timing(tom.get("/jobs/2")) == "900 s from 09:24"

    carry_out(tom, "/jobs/3")
    expect timing(tom.get("/jobs/2")) == "60 s from 09:38"
    expect sue.delete("/rooms/c").status() == 204
  })
}

test "a second fetch from a third room is timed from there until it's delivered, even after a crash" {
  with_optics(botany_at: "10:00", (sue, tom) => {
    stock_store(sue, 600)
    lay_walkway(sue, "b", "c", 120)
    _ = sue.put("/items/mic-b/room", `{"room":"c"}`)
    report(sue, "mic-a")
    claim_job(tom, "/jobs/3")
    expect collect(tom, "/jobs/3", "mic-b").status() == 200
    paths = ["/jobs", "/items", "/risks"]
    was = paths.map(path => sue.get(path).body)

    kill()
    start([])
    expect paths.map(path => sue.get(path).body) == was
    expect board(tom) == [
      "claimed fetch mic-b optics 09:52",
      "open fetch spare optics 10:00",
      "waiting return mic-b botany 09:52",
    ]
    expect timing(tom.get("/jobs/1")) == "120 s from 09:53"

    carry_out(tom, "/jobs/3")
    expect timing(tom.get("/jobs/1")) == "60 s from 09:54"
  })
}

// Tom delivers hall b's microphone with its adapter, and claims their returns, which are jobs 2
// and 3.
fn deliver_with_adapter(sue: TestClient, tom: TestClient) {
  for hall in ["b", "c"] { lay_walkway(sue, "a", hall, 60) }
  _ = add_microphone(sue, "mic-b", "trs", "b")
  _ = add_adapter(sue, "lead", "trs", "xlr", "b")
  deliver_and_claim_returns(tom)
}

// Returns a job's status and its technician.
fn standing(job: Reply) -> (Text, Text?) {
  (job.text_at("status"), json.parse(job.body).at("technician").opt_text())
}

test "when a delivered adapter fails, its microphone is lent again though its return was claimed" {
  with_fault((sue, tom) => {
    deliver_with_adapter(sue, tom)
    has_another = each(true, false)
    if has_another { _ = add_adapter(sue, "lead2", "trs", "xlr", "c") }
    if each(true, false) {
      expect hire(sue, "lea", "lecturer").post("/items/lead/fault", `{}`).status() == 201
      expect standing(tom.get("/jobs/3")) == ("claimed", some("tom"))
    } else {
      expect sue.delete("/items/lead").status() == 204
    }

    if has_another {
      expect board(tom).filter(job => job.contains("fetch"))
        == ["open fetch mic-b+lead2 optics 10:00"]
      expect tom.get("/jobs/4").text_at("pickups.0.item.room") == "a"
      expect risk_list(sue) == ["optics substitute_unclaimed /jobs/4"]
      expect standing(tom.get("/jobs/2")) == ("waiting", none)
    } else {
      expect risk_list(sue) == ["optics no_substitute"]
      expect standing(tom.get("/jobs/2")) == ("open", none)
    }
  })
}

test "a delivered adapter that's found elsewhere doesn't release its microphone's return" {
  with_fault((sue, tom) => {
    deliver_with_adapter(sue, tom)
    expect sue.put("/items/lead/room", `{"room":"c"}`).status() == 204
    expect standing(tom.get("/jobs/3")) == ("open", none)
    expect standing(tom.get("/jobs/2")) == ("claimed", some("tom"))
    expect risk_list(sue) == ["optics no_substitute"]

    expect tom.post("/jobs/2/release", "").status() == 204
    expect board(tom)[0] == "open fetch mic-b+lead optics 10:00"
  })
}

test "a return stays claimed if an adapter fails once the clock has ended their loan" {
  with_fault((sue, tom) => {
    deliver_with_adapter(sue, tom)
    if each(false, true) { set_disk_fault(:full) }  // which holds the dispatcher up
    wait_for("10:00", save_time)
    set_disk_fault(:ok)
    expect sue.post("/items/lead/fault", `{}`).status() == 201
    expect standing(tom.get("/jobs/2")) == ("claimed", some("tom"))
  })
}

test "a microphone that's in hand when its adapter fails goes home first" {
  with_fault((sue, tom) => {
    collect_two_parts(sue, tom, lead_home: "b")
    _ = add_adapter(sue, "lead2", "trs", "xlr", "c")
    expect sue.post("/items/lead/fault", `{}`).status() == 201
    expect board(tom) == ["claimed return mic-b botany", "claimed return lead botany"]
      and standing(tom.get("/jobs/2")) == ("claimed", some("tom"))
    carry_out(tom, "/jobs/2")
    expect board(tom) == ["open fetch mic-b+lead2 optics 10:00", "claimed return lead botany"]
  })
}
