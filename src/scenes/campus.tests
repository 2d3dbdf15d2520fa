// Keeping the rooms, the walkways, the timetable and the inventory.
import server/scenarios { anonymous, day, kill, start, wait }
import ./helpers {
  add_adapter, add_microphone, book, carry_out, log_in, offer_two_part_fetch, with_server,
}

with scenarios

test "a room outlasts a crash, and only those who have logged in see it" {
  with_server(() => {
    sue = log_in("sue")
    expect sue.put("/rooms/a", `{"name":"Hall A"}`).status() == 200
    expect sue.put("/rooms/A", `{"name":"Hall A"}`).status() == 404

    kill()
    start([])
    expect sue.get("/rooms").json_at("rooms") == `[{"id":"a","name":"Hall A"}]`
    expect anonymous().get("/rooms").status() == 401
    expect sue.post("/logout", "").status() == 204
    expect sue.get("/rooms").status() == 401
  })
}

test "a room's neighbors follow the walkways" {
  with_server(() => {
    sue = log_in("sue")
    for room in ["a", "b", "c"] { _ = sue.put("/rooms/{room}", `{"name":"Hall"}`) }
    expect sue.put("/walkways/c/a", `{"seconds":30}`).status() == 200
    expect sue.put("/walkways/b/c", `{"seconds":45}`).status() == 200
    expect sue.put("/walkways/a/a", `{"seconds":1}`).status() == 400
    expect sue.put("/walkways/a/b", `{"seconds":-1}`).status() == 400
    expect sue.put("/walkways/a/attic", `{"seconds":1}`).status() == 404
    expect sue.get("/rooms/a").json_at("neighbors")
      == `[{"room":"c","walk_seconds":30},{"room":"b","walk_seconds":75}]`

    expect sue.delete("/walkways/c/b").status() == 204
    expect sue.get("/walkways").json_at("walkways") == `[{"from":"a","to":"c","seconds":30}]`
    expect sue.get("/rooms/a").int_at("neighbors.size") == 1
  })
}

test "a room can be removed once it has no items or lectures" {
  with_server(() => {
    sue = log_in("sue")
    _ = offer_two_part_fetch(sue)
    expect sue.delete("/rooms/store").text_at("error") == "in_use"
    _ = sue.delete("/items/mic-b")
    expect sue.delete("/rooms/b").text_at("error") == "in_use"
    _ = sue.delete("/lectures/algebra")
    expect sue.delete("/rooms/b").status() == 204
    expect sue.get("/walkways").int_at("walkways.size") == 0
  })
}

test "a hall has one lecture at a time" {
  with_server(() => {
    sue = log_in("sue")
    for room in ["a", "b"] { _ = sue.put("/rooms/{room}", `{"name":"Hall"}`) }
    expect book(sue, "late", "a", "11:00", "12:00").status() == 200
    expect book(sue, "early", "a", "10:00", "11:00").status() == 200
    expect book(sue, "early", "a", "10:00", "11:01").text_at("error") == "clash"
    expect book(sue, "other", "b", "10:30", "11:30").status() == 200
    expect book(sue, "empty", "a", "13:00", "13:00").status() == 400
    expect book(sue, "lost", "attic", "13:00", "14:00").text_at("error") == "unknown_room"

    first = sue.get("/lectures?limit=2")
    expect first.text_at("lectures.0.id") == "early" and first.text_at("lectures.1.id") == "other"
    expect sue.get("/lectures?from={first.text_at("next")}").text_at("lectures.0.id") == "late"
    expect sue.delete("/lectures/early").status() == 204
    expect sue.get("/lectures?room=a").int_at("lectures.size") == 1
  })
}

test "a lecture takes stopgaps unless it's put without them" {
  with_server(() => {
    sue = log_in("sue")
    _ = sue.put("/rooms/a", `{"name":"Hall"}`)
    expect book(sue, "optics", "a", "10:00", "11:00", stopgaps: false).json_at("stopgaps")
      == "false"

    kill()
    start([])
    expect sue.get("/lectures").json_at("lectures.0.stopgaps") == "false"
    expect book(sue, "optics", "a", "10:00", "11:00").json_at("stopgaps") == "true"
  })
}

test "a lecture leaves the list when it ends, and is forgotten after 30 days" {
  with_server(() => {
    sue = log_in("sue")
    _ = sue.put("/rooms/a", `{"name":"Hall"}`)
    _ = book(sue, "first", "a", "10:00", "11:00")
    _ = book(sue, "second", "a", "11:00", "12:00")
    wait(day * 29)
    expect sue.get("/lectures").int_at("lectures.size") == 0
    expect sue.delete("/lectures/first").status() == 204
    wait(day * 2)
    expect log_in("sue").delete("/lectures/second").status() == 404
  })
}

test "a supervisor keeps the inventory" {
  with_server(() => {
    sue = log_in("sue")
    for room in ["a", "b"] { _ = sue.put("/rooms/{room}", `{"name":"Hall"}`) }
    expect add_microphone(sue, "mic", "xlr", "a").status() == 201
    expect add_microphone(sue, "mic", "usb", "b").text_at("error") == "taken"
    expect add_microphone(sue, "loud", "XLR", "a").status() == 400
    expect add_microphone(sue, "lost", "xlr", "attic").text_at("error") == "unknown_room"
    expect sue.post("/items", `{"id":"x","kind":"adapter","plug":"xlr","home":"a"}`).status() == 400
    expect add_adapter(sue, "lead", "trs", "xlr", "b").text_at("socket") == "trs"

    expect sue.get("/items").int_at("items.size") == 2
    expect sue.get("/items?room=b").text_at("items.0.id") == "lead"
    expect sue.delete("/items/lead").status() == 204
    expect sue.get("/items/lead").status() == 404
  })
}

test "a supervisor makes a substitute permanent, or moves an item to another room" {
  with_server(() => {
    sue = log_in("sue")
    carry_out(sue, offer_two_part_fetch(sue))
    expect sue.delete("/items/mic-a/fault").status() == 204
    expect sue.delete("/items/mic-a").status() == 204
    for item in ["mic-b", "lead"] {
      expect sue.put("/items/{item}/home", `{"room":"a"}`).status() == 204
    }

    expect sue.get("/jobs").int_at("jobs.size") == 0

    _ = sue.put("/items/lead/home", `{"room":"store"}`)
    expect sue.get("/jobs").text_at("jobs.0.to") == "store"
    expect sue.get("/items/lead").text_at("room") == "a"
  })
}
