// The tests that try every route of the real server. The scenes for each subject are in scenes/.
import server/access_test { Customer }
import server/request_search
import server/scenarios
import ./scenes/helpers {
  add_adapter, add_microphone, book, carry_out, hand_over, hire, log_in, with_server,
}

with scenarios

// The access test and the request search find each route by themselves, and start from this.
fn set_up_department(name: Str) -> Customer {
  sue = log_in("sue")
  technician = hire(sue, "{name}-technician", "technician")
  lecturer = hire(sue, "{name}-lecturer", "lecturer")
  _ = sue.put("/rooms/{name}-hall", `{"name":"Hall"}`)
  _ = sue.put("/rooms/{name}-store", `{"name":"Store"}`)
  for room in ["attic", "shed"] { _ = sue.put("/rooms/{name}-{room}", `{"name":"Empty"}`) }
  _ = sue.delete("/rooms/{name}-shed")
  _ = sue.put("/walkways/{name}-hall/{name}-store", `{"seconds":60}`)
  _ = book(sue, "{name}-optics", "{name}-hall", "09:00", "11:00")
  _ = add_microphone(sue, "{name}-mic", "xlr", "{name}-hall")
  _ = add_microphone(sue, "{name}-spare", "trs", "{name}-store")
  _ = add_adapter(sue, "{name}-lead", "trs", "xlr", "{name}-store")
  _ = lecturer.post("/items/{name}-mic/fault", `{"note":"It hums"}`)
  carry_out(technician, "/jobs/{sue.get("/jobs").int_at("jobs.0.id")}")
  back = "/jobs/{sue.get("/items/{name}-spare").int_at("return_job")}"
  _ = sue.post("{back}/claim", "")
  expect hand_over(sue, back, "{name}-technician").status() == 200
  Customer {
    people: [sue, technician, lecturer],
    refused: [
      (technician, "/people/*"),
      (technician, "PUT DELETE /* except /items/:id/fault"),
      (technician, "POST /items"),
      (technician, "/risks"),
      (lecturer, "/people/*"),
      (lecturer, "PUT DELETE /*"),
      (lecturer, "POST /items"),
      (lecturer, "/jobs/*"),
      (lecturer, "/risks"),
    ],
  }
}

// The whole campus shares its data, so this only tests the roles.
test "each route refuses strangers and the roles that may not use it" {
  set_time_limit(5m)
  access_test.run(with_server, set_up_department, [:shared("/*")])
}

// The search cannot guess an old password, so a scene above tests changing one.
test "no sequence of requests breaks a rule, panics or gets a 500" (seed: request_search.Seed) {
  set_time_limit(5m)
  request_search.run(with_server, seed, set_up_department, except: ["POST /password"])
}
