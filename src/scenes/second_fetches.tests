// A second fetch, for a lecture in progress that's waiting for a distant substitute.
import server/scenarios { kill, start }
import ./helpers {
  add_microphone, board, book, carry_out, claim_job, collect, hire, lay_walkway, risk_list, risk_of,
  save_time, stock_store, wait_for, with_fault,
}

with scenarios

test "a lecture that waits for a distant spare gets a second fetch, from next door" {
  with_fault(botany_at: "10:00", (sue, tom) => {
    stock_store(sue, 1_440)
    expect board(tom) == ["open fetch mic-b optics 09:52", "open fetch spare optics 10:00"]
    expect risk_list(sue) == ["optics substitute_unclaimed /jobs/1"]

    was = tom.get("/jobs").body
    una = hire(sue, "una", "technician")
    expect una.get("/jobs").body == was

    expect tom.post("/jobs/1/claim", "").text_at("pickups.0.item.id") == "spare"
    expect board(sue) == ["open fetch mic-b optics 09:52", "claimed fetch spare optics 10:00"]
    _ = una.post("/jobs/2/claim", "")
    expect board(sue) == ["claimed fetch mic-b optics 09:52", "claimed fetch spare optics 10:00"]
    carry_out(una, "/jobs/2")
    expect risk_of(sue, "optics") == "substitute_on_its_way /jobs/1"
    expect una.get("/jobs/3").text_at("status") == "waiting"

    carry_out(tom, "/jobs/1")
    expect una.get("/jobs/3").text_at("status") == "open"
  })
}

test "a second fetch has to come ten minutes sooner, for a lecture that takes stopgaps" {
  with_fault(botany_at: "10:00", (sue, tom) => {
    stock_store(sue, 360)
    expect board(tom) == ["open fetch mic-b optics 09:52", "open fetch spare optics 10:00"]
    if each(true, false) {
      lay_walkway(sue, "a", "store", 359)
    } else {
      _ = book(sue, "optics", "a", "09:00", "10:00", stopgaps: false)
    }

    expect board(tom) == ["open fetch spare optics 10:00"]
  })
}

test "a second fetch appears when its lecture starts, with no write" {
  with_fault(botany_at: "10:00", (sue, tom) => {
    stock_store(sue, 360)
    _ = book(sue, "optics", "a", "09:15", "10:00")
    wait_for("09:15", -save_time)
    expect board(tom) == ["open fetch spare optics 10:00"]
    wait_for("09:15", save_time)
    expect board(tom) == ["open fetch mic-b optics 09:52", "open fetch spare optics 10:00"]
  })
}

test "another lecture's stopgap goes before a second fetch" {
  with_fault(botany_at: "10:00", (sue, tom) => {
    stock_store(sue, 360)
    lay_walkway(sue, "b", "d", 60)
    _ = book(sue, "drama", "d", "09:00", "10:00")
    _ = add_microphone(sue, "mic-d", "xlr", "d")
    _ = sue.post("/items/mic-d/fault", `{}`)
    expect board(tom) == ["open fetch spare optics 10:00", "open fetch mic-b drama 09:52"]
  })
}

test "a second fetch is lent whole if it can be, and is withdrawn once the first is collected" {
  with_fault(botany_at: "10:00", (sue, tom) => {
    stock_store(sue, 360)
    _ = tom.post("/jobs/1/claim", "")
    _ = sue.delete("/lectures/botany")
    expect board(tom) == ["open fetch mic-b optics 10:00", "claimed fetch spare optics 10:00"]
    expect tom.get("/jobs/2").text_at("status") == "open"
    expect risk_list(sue) == ["optics substitute_on_its_way /jobs/1"]

    expect collect(tom, "/jobs/1", "spare").status() == 200
    expect board(tom) == ["claimed fetch spare optics 10:00", "waiting return spare 10:00"]
      and tom.get("/jobs/2").status() == 404
  })
}

test "a claimed second fetch that becomes whole takes the place of an unclaimed first" {
  with_fault(botany_at: "10:00", (sue, tom) => {
    stock_store(sue, 600)
    claim_job(hire(sue, "una", "technician"), "/jobs/2")
    expect sue.delete("/lectures/botany").status() == 204
    expect board(tom) == ["claimed fetch mic-b optics 10:00"]
    expect tom.get("/jobs/2").text_at("technician") == "una" and tom.get("/jobs/1").status() == 404
    expect risk_list(sue) == ["optics substitute_on_its_way /jobs/2"]
  })
}

test "a claimed first fetch goes on until it's released, though a whole second one is delivered" {
  with_fault(botany_at: "10:00", (sue, tom) => {
    stock_store(sue, 600)
    claim_job(tom, "/jobs/1")
    expect sue.delete("/lectures/botany").status() == 204
    carry_out(hire(sue, "una", "technician"), "/jobs/2")
    expect risk_list(sue).is_empty()
    expect board(tom) == ["claimed fetch spare optics 10:00", "waiting return mic-b 10:00"]

    expect tom.post("/jobs/1/release", "").status() == 204
    expect board(tom) == ["waiting return mic-b 10:00"]
  })
}

test "an item's return waits for a second fetch only once that's claimed" {
  with_fault(botany_at: "10:00", (sue, tom) => {
    stock_store(sue, 1_440)
    _ = sue.put("/items/mic-b/room", `{"room":"a"}`)
    expect board(sue) == [
      "open fetch mic-b optics 09:52",
      "open fetch spare optics 10:00",
      "open return mic-b botany",
    ]
    (fetch, back) = ("/jobs/4", "/jobs/3")
    if each(true, false) {
      expect tom.post("{back}/claim", "").text_at("status") == "claimed"
      expect board(tom) == ["open fetch spare optics 10:00", "claimed return mic-b botany"]
    } else {
      expect tom.post("{fetch}/claim", "").text_at("kind") == "fetch"
      expect tom.get(back).text_at("status") == "waiting"
    }
  })
}

test "a claimed second fetch keeps its id and its place when it's released, even after a crash" {
  with_fault(botany_at: "10:00", (sue, tom) => {
    stock_store(sue, 1_440)
    was = tom.get("/jobs").body
    expect tom.post("/jobs/2/claim", "").status() == 200
    kill()
    start([])
    expect tom.post("/jobs/2/release", "").status() == 204
    expect tom.get("/jobs").body == was
  })
}
