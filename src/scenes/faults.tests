// Reporting a fault and clearing it, and writing off the broken item.
import json
import tasks
import server/scenarios { Reply, TestClient, set_disk_fault }
import ./helpers {
  add_microphone, at, board, book, carry_out, claim_job, conflict, hire, lay_walkway, log_in,
  offer_two_part_fetch, stock_store, wait_for, with_fault, with_optics, with_server,
}

with scenarios

test "a lecturer reports a fault, and a technician clears it" {
  with_server(() => {
    sue = log_in("sue")
    (lea, tom) = (hire(sue, "lea", "lecturer"), hire(sue, "tom", "technician"))
    _ = sue.put("/rooms/a", `{"name":"Hall"}`)
    _ = add_microphone(sue, "mic", "xlr", "a")
    expect lea.post("/items/mic/fault", `{"note":"It hums"}`).status() == 201
    expect tom.post("/items/mic/fault", `{}`).status() == 200
    expect sue.get("/faults").text_at("items.0.fault.reported_by") == "lea"

    expect lea.delete("/items/mic/fault").status() == 403
    expect tom.delete("/items/mic/fault").status() == 204
    expect sue.get("/faults").int_at("items.size") == 0
  })
}

test "a lecturer is told what's coming, and the supervisor sees what's at risk" {
  with_server(() => {
    sue = log_in("sue")
    lea = hire(sue, "lea", "lecturer")
    _ = offer_two_part_fetch(sue)
    _ = book(sue, "later", "a", "14:00", "15:00")
    _ = sue.delete("/items/mic-a/fault")
    expect sue.get("/risks").int_at("risks.size") == 0

    report = lea.post("/items/mic-a/fault", `{"note":"No sound"}`)
    expect report.json_at("fault.substitutes.0.items") == `["mic-b","lead"]`
    first = sue.get("/risks?limit=1")
    expect first.text_at("risks.0.problems.0.reason") == "substitute_unclaimed"
    expect first.json_at("has_more") == "true"

    carry_out(sue, "/jobs/{first.int_at("risks.0.problems.0.job")}")
    expect lea.get("/items/mic-a").text_at("fault.substitutes.0.status") == "delivered"
    expect sue.get("/risks").text_at("risks.0.lecture.id") == "later"
    expect sue.get("/risks?hours=4").int_at("risks.size") == 0
  })
}

test "a report's reply has the plan, and a second report changes nothing" {
  with_optics(botany_at: "10:00", (sue, tom) => {
    stock_store(sue, 600)
    first = sue.post("/items/mic-a/fault", `{"note":"No sound"}`)
    expect first.status() == 201 and first.int_at("fault.substitutes.size") == 2
    for i, (item, until) in [("spare", "10:00"), ("mic-b", "09:52")] {
      expect first.text_at("fault.substitutes.{i}.status") == "proposed"
      expect first.json_at("fault.substitutes.{i}.items") == json.encode([item])
      expect first.text_at("fault.substitutes.{i}.lent_until") == at(until)
    }

    jobs = tom.get("/jobs").body
    second = tom.post("/items/mic-a/fault", `{"note":"It hums"}`)
    expect second.status() == 200 and second.body == first.body
    expect tom.get("/jobs").body == jobs
  })
}

test "when two halls' faults are reported at once, only one is promised the spare" {
  with_server(() => {
    sue = log_in("sue")
    _ = offer_two_part_fetch(sue)
    _ = sue.delete("/items/mic-a/fault")
    _ = sue.put("/rooms/c", `{"name":"Hall"}`)
    _ = sue.put("/walkways/b/c", `{"seconds":30}`)
    _ = book(sue, "botany", "c", "09:00", "10:00")
    _ = add_microphone(sue, "mic-c", "xlr", "c")

    paths = ["/items/mic-a/fault", "/items/mic-c/fault"]
    statuses = simulate(only: [], () => tasks.map_index(2, i => sue.post(paths[i], `{}`).status()))
    expect statuses == [201, 201]
    expect sue.get("/jobs").int_at("jobs.size") == 1
    expect sue.get("/risks").contains("no_substitute")
  })
}

fn give_to(sue: TestClient, item: Str, home: Str) -> Reply {
  sue.put("/items/{item}/home", json.object().put("room", home).finish())
}

test "a broken item isn't written off or given away while it has a substitute" {
  with_fault(botany_at: "11:00", (sue, tom) => {
    claim_job(tom, "/jobs/1")
    _ = sue.delete("/lectures/botany")
    _ = book(sue, "algebra", "a", "10:00", "11:00")
    lay_walkway(sue, "a", "store", 60)
    refusal = sue.delete("/items/mic-a")
    expect conflict(refusal) == "has_substitute"
    expect refusal.text_at("message").contains("clear the fault first")

    carry_out(tom, "/jobs/1")
    was = sue.get("/items").body
    expect conflict(sue.delete("/items/mic-a")) == "has_substitute"
    expect conflict(give_to(sue, "mic-a", "store")) == "has_substitute"
    expect conflict(give_to(sue, "mic-a", "attic")) == "unknown_room"
    expect give_to(sue, "mic-a", "a").status() == 204 and sue.get("/items").body == was
    expect sue.put("/items/mic-a/room", `{"room":"store"}`).status() == 204
    back = tom.get("/jobs/2")
    expect back.text_at("status") == "waiting" and back.text_at("lent_until") == at("11:00")

    expect sue.delete("/items/mic-a/fault").status() == 204
    expect sue.delete("/items/mic-a").status() == 204
    expect tom.get("/jobs/2").text_at("status") == "open"
  })
}

test "a broken item can be removed if its fetch is unclaimed, or the clock has called that off" {
  with_fault(botany_at: "11:00", (sue, tom) => {
    claim_job(tom, "/jobs/1")
    if each(true, false) {
      _ = tom.post("/jobs/1/release", "")
    } else {
      set_disk_fault(:full)  // which holds the dispatcher up
      wait_for("09:59")
      set_disk_fault(:ok)
    }

    expect sue.delete("/items/mic-a").status() == 204 and board(sue).is_empty()
  })
}

test "when a broken item is removed just as its substitute is claimed, only one of those happens" {
  with_fault(botany_at: "10:00", (sue, tom) => {
    (claimed, removed) = simulate(only: [], () => {
      tasks.all(() => tom.post("/jobs/1/claim", ""), () => sue.delete("/items/mic-a"))
    })

    expect (claimed.status(), removed.status()) is (200, 409) | (404, 204)
  })
}
