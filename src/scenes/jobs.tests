// Offering a fetch, and claiming, collecting and delivering it.
import tasks
import server/scenarios { hour, kill, minute, start, wait }
import ./helpers {
  add_adapter, add_microphone, at, board, book, carry_out, collect, hire, lay_walkway, log_in,
  offer_two_part_fetch, report, risk_list, with_optics, with_server,
}

with scenarios

test "a job says what to fetch, from where and with which adapters" {
  with_server(() => {
    sue = log_in("sue")
    (tom, tia) = (hire(sue, "tom", "technician"), hire(sue, "tia", "technician"))
    path = offer_two_part_fetch(sue)
    job = tom.post("{path}/claim", "")
    expect job.text_at("technician") == "tom" and job.text_at("replaces") == "mic-a"
    expect job.text_at("to") == "a" and job.text_at("lecture.id") == "optics"
    expect job.text_at("pickups.0.item.id") == "mic-b" and job.text_at("pickups.0.item.room") == "b"
    expect job.text_at("pickups.1.item.id") == "lead"
      and job.int_at("pickups.1.walk_seconds") == 180

    expect tia.post("{path}/claim", "").text_at("error") == "already_claimed"
    expect tia.post("{path}/release", "").text_at("error") == "not_yours"
    expect tom.post("{path}/release", "").status() == 204
    expect tia.get(path).text_at("status") == "open"
    expect tia.post("/jobs/99/claim", "").status() == 404
  })
}

test "with no time to gather the nearest substitute, one that lies in one room is fetched" {
  with_optics((sue, _) => {
    lay_walkway(sue, "a", "b", 270)
    lay_walkway(sue, "a", "store", 300)
    lay_walkway(sue, "a", "c", 400)
    _ = add_microphone(sue, "near", "trs", "b")
    _ = add_microphone(sue, "far", "trs", "store")
    _ = add_adapter(sue, "lead", "trs", "xlr", "store")
    if each(false, true) { _ = add_microphone(sue, "fits", "xlr", "c") }
    expect book(sue, "optics", "a", "09:00", "09:27").status() == 200
    report(sue, "mic-a")
    expect board(sue) == ["open fetch far+lead optics 09:27"]

    expect book(sue, "optics", "a", "09:00", "09:40").status() == 200
    expect board(sue) == ["open fetch near+lead optics 09:40"]

    expect book(sue, "optics", "a", "09:00", "09:19").status() == 200
    expect board(sue).is_empty() and risk_list(sue) == ["optics no_substitute"]
  })
}

test "a replacement is offered an hour before the hall's next lecture, even after a crash" {
  with_server(() => {
    sue = log_in("sue")
    _ = offer_two_part_fetch(sue)
    _ = book(sue, "later", "a", "14:00", "15:00")
    wait(hour)
    expect sue.get("/jobs").int_at("jobs.size") == 0

    kill()
    start([])
    wait(hour * 3 - minute)
    expect sue.get("/jobs").int_at("jobs.size") == 0
    wait(minute * 2)
    expect sue.get("/jobs").text_at("jobs.0.lecture.id") == "later"
  })
}

test "a microphone is borrowed from next door, and is back before that hall's lecture" {
  with_server(() => {
    sue = log_in("sue")
    (tom, tia) = (hire(sue, "tom", "technician"), hire(sue, "tia", "technician"))
    path = offer_two_part_fetch(sue)
    _ = tom.post("{path}/claim", "")
    _ = collect(tom, path, "mic-b")
    expect sue.get("/items/mic-b").text_at("carried_by") == "tom"
    carry_out(tom, path)
    expect sue.get("/items?room=a").int_at("items.size") == 3

    waiting = tia.get("/jobs")
    expect waiting.text_at("jobs.0.kind") == "return" and waiting.text_at("jobs.0.to") == "b"
    expect waiting.text_at("jobs.0.status") == "waiting"
    expect waiting.text_at("jobs.0.lent_until") == at("10:00")
    expect waiting.text_at("jobs.0.leave_by") == at("10:54")

    wait(hour)
    expect tia.get("/jobs").text_at("jobs.0.status") == "open"
    for i in 0..2 { carry_out(tia, "/jobs/{waiting.int_at("jobs.{i}.id")}") }
    expect sue.get("/items/mic-b").text_at("room") == "b"
    expect sue.get("/items/lead").text_at("room") == "store"
    expect sue.get("/jobs").int_at("jobs.size") == 0
  })
}

test "when two technicians claim a job at once, only one gets it" {
  with_server(() => {
    sue = log_in("sue")
    technicians = [hire(sue, "tom", "technician"), hire(sue, "tia", "technician")]
    path = offer_two_part_fetch(sue)
    statuses = simulate(
      only: [],
      () => tasks.map_index(2, i => technicians[i].post("{path}/claim", "").status()),
    )
    expect statuses.has(200) and statuses.has(409)
  })
}

test "when a lender is booked just as its item is collected, the item stays or is sent back" {
  with_server(() => {
    sue = log_in("sue")
    tom = hire(sue, "tom", "technician")
    path = offer_two_part_fetch(sue)
    _ = tom.post("{path}/claim", "")
    (collected, booked) = simulate(only: [], () => {
      tasks.all(() => collect(tom, path, "mic-b"), () => book(sue, "new", "b", "09:15", "10:30"))
    })

    expect booked.status() == 200
    jobs = tom.get("/jobs")
    if collected.status() == 200 {
      expect jobs.int_at("jobs.size") == 1 and jobs.text_at("jobs.0.to") == "b"
      expect jobs.text_at("jobs.0.status") == "claimed"
    } else {
      expect collected.status() == 404 and jobs.int_at("jobs.size") == 0
      expect tom.get("/items/mic-b").text_at("room") == "b"
    }
  })
}

// `simulate` runs this with a crash, a power loss or a disk fault at each write in turn.
test "whatever fails, a delivery is saved whole, with its return jobs, or not at all" {
  with_server(() => {
    sue = log_in("sue")
    path = offer_two_part_fetch(sue)
    _ = sue.post("{path}/claim", "")
    for item in ["mic-b", "lead"] { _ = collect(sue, path, item) }
    deliverer = sue.with_header("idempotency-key", "delivery")
    reply = simulate(() => deliverer.post("{path}/deliver", ""))

    in_hall = sue.get("/items?room=a").int_at("items.size")
    jobs = sue.get("/jobs").int_at("jobs.size")
    expect (in_hall, jobs) == (3, 2)
      or ((in_hall, jobs) == (1, 3) and reply.end is not :status(204))

    expect deliverer.post("{path}/deliver", "").status() == 204
    expect sue.get("/items?room=a").int_at("items.size") == 3
  })
}
