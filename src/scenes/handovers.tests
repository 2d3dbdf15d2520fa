// Handing a claimed job to a colleague.
import tasks
import server/scenarios { kill, set_disk_fault, start }
import ./helpers {
  add_microphone, add_person, at, board, book, carry_out, claim_job, collect, conflict, hand_over,
  hire, lay_walkway, login_status, path_of, risk_list, save_time, wait_for, with_fault,
}

with scenarios

test "a colleague carries on with a job that's handed to them, and its former holder can't" {
  with_fault(botany_at: "11:00", (sue, tom) => {
    una = hire(sue, "una", "technician")
    vic = hire(sue, "vic", "technician")
    claim_job(tom, "/jobs/1")
    was = tom.get("/jobs/1").body
    reply = hand_over(tom, "/jobs/1", "una")
    expect reply.status() == 200 and reply.text_at("technician") == "una"
    expect reply.body == was.replace(`"tom"`, `"una"`)
    expect board(sue) == ["claimed fetch mic-b optics 10:00"]
    expect risk_list(sue) == ["optics substitute_on_its_way /jobs/1"]

    expect conflict(collect(tom, "/jobs/1", "mic-b")) == "not_yours"
    expect conflict(hand_over(tom, "/jobs/1", "tom")) == "not_yours"
    for step in ["deliver", "release"] {
      expect conflict(tom.post("/jobs/1/{step}", "")) == "not_yours"
    }

    expect conflict(vic.post("/jobs/1/claim", "")) == "already_claimed"
    expect collect(una, "/jobs/1", "mic-b").status() == 200
    expect una.post("/jobs/1/deliver", "").status() == 204
    expect risk_list(sue).is_empty()
  })
}

test "a job that's handed over isn't planned afresh, though a nearer spare has turned up" {
  with_fault(botany_at: "11:00", (sue, tom) => {
    _ = add_person(sue, "una", "technician")
    claim_job(tom, "/jobs/1")
    lay_walkway(sue, "a", "store", 30)
    _ = add_microphone(sue, "spare", "xlr", "store")
    expect hand_over(tom, "/jobs/1", "una").text_at("pickups.0.item.id") == "mic-b"
    expect board(sue) == ["claimed fetch mic-b optics 10:00"]
  })
}

test "a stopgap is handed over with under ten minutes left, until the clock calls it off" {
  with_fault(botany_at: "11:00", (sue, tom) => {
    una = hire(sue, "una", "technician")
    claim_job(tom, "/jobs/1")
    _ = book(sue, "botany", "b", "10:00", "12:00")
    wait_for("09:45")
    expect hand_over(tom, "/jobs/1", "una").text_at("lent_until") == at("09:52")
    expect sue.get("/jobs/1").text_at("technician") == "una"
    expect risk_list(sue) == ["optics stopgap_on_its_way /jobs/1 09:52"]

    if each(false, true) { set_disk_fault(:full) }  // which holds the dispatcher up
    wait_for("09:51")
    set_disk_fault(:ok)
    expect hand_over(each(una, tom), "/jobs/1", each("tom", "nobody")).status() == 404
  })
}

test "a return is handed over while it's still waiting" {
  with_fault(botany_at: "11:00", (sue, tom) => {
    una = hire(sue, "una", "technician")
    claim_job(tom, "/jobs/1")
    carry_out(tom, "/jobs/1")
    _ = tom.post("/jobs/2/claim", "")
    reply = hand_over(tom, "/jobs/2", "una")
    expect reply.text_at("status") == "waiting" and reply.text_at("technician") == "una"
    expect reply.text_at("leave_by") == at("10:54")

    wait_for("10:00", save_time)
    expect board(sue) == ["claimed return mic-b botany"] and risk_list(sue).is_empty()
    expect conflict(collect(tom, "/jobs/2", "mic-b")) == "not_yours"
    expect collect(una, "/jobs/2", "mic-b").status() == 200
    expect una.post("/jobs/2/deliver", "").status() == 204
    expect sue.get("/items/mic-b").text_at("room") == "b"
  })
}

test "a job is handed over only while someone holds it, by them or by a supervisor" {
  with_fault(botany_at: "11:00", (sue, tom) => {
    vic = hire(sue, "vic", "technician")
    claim_job(tom, "/jobs/1")
    for name in ["vic", "nobody"] {
      expect conflict(hand_over(vic, "/jobs/1", name)) == "not_yours"
    }

    expect hand_over(hire(sue, "lea", "lecturer"), "/jobs/1", "vic").status() == 403
    expect hand_over(sue, "/jobs/1", "vic").text_at("technician") == "vic"
    expect hand_over(vic, "/jobs/1", "sue").text_at("technician") == "sue"

    expect sue.post("/jobs/1/release", "").status() == 204
    expect conflict(hand_over(sue, "/jobs/1", "tom")) == "not_yours"
    expect hand_over(sue, "/jobs/99", "tom").status() == 404
  })
}

test "a job is handed only to an enabled technician, by the name that they log in with" {
  with_fault(botany_at: "11:00", (sue, tom) => {
    _ = add_person(sue, "una", "technician")
    _ = add_person(sue, "vic", "technician")
    claim_job(tom, "/jobs/1")
    _ = add_person(sue, "lea", "lecturer")
    _ = sue.delete(path_of(sue, "una"))
    was = tom.get("/jobs").body
    for name in ["una", "lea", "nobody", "", "x".repeat(60_000)] {
      expect conflict(hand_over(tom, "/jobs/1", name)) == "unknown_technician"
      expect tom.get("/jobs").body == was
    }

    expect tom.post("/jobs/1/handover", `{}`).status() == 400 and tom.get("/jobs").body == was
    expect hand_over(tom, "/jobs/1", "tom").status() == 200 and tom.get("/jobs").body == was

    expect login_status("VIC", "vic password") == 200
    expect hand_over(tom, "/jobs/1", "VIC").text_at("technician") == "vic"
  })
}

test "a job that was handed over is freed by disabling its new holder, and not its former one" {
  with_fault(botany_at: "11:00", (sue, tom) => {
    _ = add_person(sue, "una", "technician")
    claim_job(tom, "/jobs/1")
    _ = hand_over(tom, "/jobs/1", "una")
    expect sue.delete(path_of(sue, "tom")).status() == 204
    expect sue.get("/jobs/1").text_at("technician") == "una"

    kill()
    start([])
    expect sue.get("/jobs/1").text_at("technician") == "una"
    _ = sue.delete(path_of(sue, "una"))
    expect sue.get("/jobs/1").text_at("status") == "open"
  })
}

test "a job stays with whoever has its item in hand" {
  with_fault(botany_at: "11:00", (sue, tom) => {
    _ = add_person(sue, "una", "technician")
    claim_job(tom, "/jobs/1")
    _ = collect(tom, "/jobs/1", "mic-b")
    was = tom.get("/jobs").body
    for path in ["/jobs/1", "/jobs/2"] {
      for caller in [tom, sue] {
        expect conflict(hand_over(caller, path, "una")) == "carrying"
      }

      expect hand_over(tom, path, "tom").status() == 200
    }

    expect tom.get("/jobs").body == was
  })
}

test "when a job is handed to two people at once, only one gets it" {
  with_fault(botany_at: "11:00", (sue, tom) => {
    _ = add_person(sue, "una", "technician")
    _ = add_person(sue, "vic", "technician")
    claim_job(tom, "/jobs/1")
    names = ["una", "vic"]
    replies = simulate(only: [], () => tasks.map_index(2, i => hand_over(tom, "/jobs/1", names[i])))
    winner = replies.find_where(reply => reply.status() == 200) else panic("both were refused")
    expect conflict(replies[1 - winner]) == "not_yours"
    expect sue.get("/jobs/1").text_at("technician") == names[winner]
  })
}

test "when a colleague is disabled just as a job is handed to them, they don't keep it" {
  with_fault(botany_at: "11:00", (sue, tom) => {
    _ = add_person(sue, "una", "technician")
    claim_job(tom, "/jobs/1")
    path = path_of(sue, "una")
    (handed, disabled) = simulate(only: [], () => {
      tasks.all(() => hand_over(tom, "/jobs/1", "una"), () => sue.delete(path))
    })

    expect disabled.status() == 204
    if handed.status() == 200 {
      expect sue.get("/jobs/1").text_at("status") == "open"
    } else {
      expect conflict(handed) == "unknown_technician"
      expect sue.get("/jobs/1").text_at("technician") == "tom"
    }
  })
}

test "when a job is handed over just as its item is collected, only one of those happens" {
  with_fault(botany_at: "11:00", (sue, tom) => {
    _ = add_person(sue, "una", "technician")
    claim_job(tom, "/jobs/1")
    (handed, collected) = simulate(only: [], () => {
      tasks.all(() => hand_over(sue, "/jobs/1", "una"), () => collect(tom, "/jobs/1", "mic-b"))
    })

    job = sue.get("/jobs/1")
    if handed.status() == 200 {
      expect conflict(collected) == "not_yours"
      expect job.text_at("technician") == "una" and job.text_at("pickups.0.item.room") == "b"
    } else {
      expect conflict(handed) == "carrying" and collected.status() == 200
      expect job.text_at("technician") == "tom"
        and job.text_at("pickups.0.item.carried_by") == "tom"
    }
  })
}
