// What the scenes share. A scene runs the real server on a simulated network, disk and clock.
import json
import time
import server/scenarios { Reply, TestClient, anonymous, as_user, wait }
import /src/main

pub fn with_server(scene: fn()) {
  scenarios.run(
    main.main,
    settings: ["SUPERVISOR_NAME=sue", "SUPERVISOR_PASSWORD=sue password"],
    scene,
  )
}

pub fn log_in(name: Str) -> TestClient {
  as_user(name)
    .with_login(anonymous().post("/login", "name={name}&password={name}+password", :form))
}

// Returns the new person's id.
pub fn add_person(sue: TestClient, name: Str, role: Str) -> Text {
  body = json.object().put("name", name).put("password", "{name} password").put("role", role)
  sue.post("/people", body.finish()).text_at("id")
}

pub fn hire(sue: TestClient, name: Str, role: Str) -> TestClient {
  _ = add_person(sue, name, role)
  log_in(name)
}

pub fn login_status(name: Str, password: Str) -> Int {
  anonymous()
    .post("/login", json.object().put("name", name).put("password", password).finish())
    .status()
}

pub fn path_of(supervisor: TestClient, name: Str) -> Text {
  people = json.parse(supervisor.get("/people").body)
  person = people.at("people").items().first_where(each => each.at("name").text() == name)
    else panic("there is no such person")
  "/people/{person.at("id").text()}"
}

// Returns a time such as "09:10" or "09:10:30" as the server writes it. A scene begins just after
// 09:00 on this day.
pub fn at(time_of_day: Str) -> Text {
  seconds = if time_of_day.count(":") == 1 { ":00" } else { "" }
  "2027-03-01T{time_of_day}{seconds}.000Z"
}

pub fn hour_and_minute(moment: Str) -> Text {
  expect moment == at(moment[11..16])
  moment[11..16]
}

// Long enough for the dispatcher to save what its alarm rang for.
pub const save_time = 100ms

pub fn wait_for(time_of_day: Str, offset: Duration = 0s) {
  moment = time.parse(at(time_of_day)) else panic("it isn't a time")
  wait(moment + offset - Clock.now() + 1ms)  // `wait` drops a fraction of a millisecond.
}

pub fn lay_walkway(sue: TestClient, from: Str, to: Str, seconds: Int) {
  for room in [from, to] { _ = sue.put("/rooms/{room}", `{"name":"Room"}`) }
  body = json.object().put("seconds", seconds).finish()
  expect sue.put("/walkways/{from}/{to}", body).status() == 200
}

// Leaves out each setting that's the server's default.
pub fn book(
  sue: TestClient,
  id: Str,
  room: Str,
  starts: Str,
  ends: Str,
  streamed: Bool = true,
  stopgaps: Bool = true,
) -> Reply {
  var body = json.object().put("room", room).put("title", "Lecture")
  if streamed { body = body.put("streamed", true) }
  if not stopgaps { body = body.put("stopgaps", false) }
  sue.put("/lectures/{id}", body.put("starts", at(starts)).put("ends", at(ends)).finish())
}

pub fn add_microphone(sue: TestClient, id: Str, plug: Str, home: Str) -> Reply {
  body = json.object().put("id", id).put("kind", "microphone").put("plug", plug).put("home", home)
  sue.post("/items", body.finish())
}

pub fn add_adapter(sue: TestClient, id: Str, socket: Str, plug: Str, home: Str) -> Reply {
  body = json.object().put("id", id).put("kind", "adapter").put("socket", socket).put("plug", plug)
  sue.post("/items", body.put("home", home).finish())
}

// Adds a store that's this far from hall a, and has a spare.
pub fn stock_store(sue: TestClient, seconds: Int) {
  lay_walkway(sue, "a", "store", seconds)
  _ = add_microphone(sue, "spare", "xlr", "store")
}

pub fn report(reporter: TestClient, item: Str) {
  expect reporter.post("/items/{item}/fault", `{}`).status() == 201
}

pub fn claim_job(technician: TestClient, path: Str) {
  expect technician.post("{path}/claim", "").status() == 200
}

pub fn collect(technician: TestClient, path: Str, item: Str) -> Reply {
  technician.post("{path}/collect", json.object().put("item", item).finish())
}

pub fn carry_out(technician: TestClient, path: Str) {
  job = technician.post("{path}/claim", "")
  for i in 0..job.int_at("pickups.size") {
    expect collect(technician, path, job.text_at("pickups.{i}.item.id")).status() == 200
  }

  expect technician.post("{path}/deliver", "").status() == 204
}

pub fn hand_over(caller: TestClient, path: Str, to: Str) -> Reply {
  caller.post("{path}/handover", json.object().put("to", to).finish())
}

pub fn conflict(reply: Reply) -> Text {
  expect reply.status() == 409
  reply.text_at("error")
}

// Describes each job by its status, its kind and its items, and by any lecture and end of its loan.
pub fn board(technician: TestClient) -> List<Text> {
  json.parse(technician.get("/jobs").body).at("jobs").items().map(job => {
    ids = job.at("pickups").items().map(pickup => "{pickup.at("item").at("id").text()}").join("+")
    lecture = job.at("lecture").at("id").opt_text().map(id => " {id}") else ""
    until = job.at("lent_until").opt_text().map(end => " {hour_and_minute(end)}") else ""
    "{job.at("status").text()} {job.at("kind").text()} {ids}{lecture}{until}"
  })
}

// Describes each lecture at risk by its first problem's reason, job and end of cover.
pub fn risk_list(sue: TestClient) -> List<Text> {
  json.parse(sue.get("/risks").body).at("risks").items().map(risk => {
    problem = risk.at("problems").item(0)
    job: Text = if problem.at("job").opt_int() is some(id) { " /jobs/{id}" } else { "" }
    cover = problem.at("covered_until").opt_text().map(until => " {hour_and_minute(until)}") else ""
    "{risk.at("lecture").at("id").text()} {problem.at("reason").text()}{job}{cover}"
  })
}

pub fn risk_of(sue: TestClient, lecture: Str) -> Text {
  risk_list(sue).filter_map(risk => risk.strip_prefix("{lecture} ").map(rest => "{rest}")).first()
    else "safe"
}

// The campus that most scenes start from, with the supervisor Sue and the technician Tom. Optics is
// in hall a from 09:00 to 10:00, with the microphone mic-a. Given `botany_at`, hall b is a minute
// away, and needs its own microphone from then on. It's a second short of 09:10, so that a few more
// requests are in by then.
pub fn with_optics(botany_at: Str? = none, scene: fn(TestClient, TestClient)) {
  with_server(() => {
    sue = log_in("sue")
    tom = hire(sue, "tom", "technician")
    _ = sue.put("/rooms/a", `{"name":"Room"}`)
    _ = add_microphone(sue, "mic-a", "xlr", "a")
    _ = book(sue, "optics", "a", "09:00", "10:00")
    if botany_at is some(starts) {
      lay_walkway(sue, "a", "b", 60)
      _ = add_microphone(sue, "mic-b", "xlr", "b")
      _ = book(sue, "botany", "b", starts, "12:00")
    }

    wait_for("09:10", -1s)
    scene(sue, tom)
  })
}

// The same once mic-a has been reported. If there's a hall b, job 1 is to fetch its microphone.
pub fn with_fault(botany_at: Str? = none, scene: fn(TestClient, TestClient)) {
  with_optics(botany_at, (sue, tom) => {
    report(sue, "mic-a")
    scene(sue, tom)
  })
}

// Hall a's microphone fails in its lecture from 09:00 to 10:00. Hall b is a minute away, and has a
// microphone that needs an adapter from the store. Its own lecture is at 11:00. Returns the job's
// path.
pub fn offer_two_part_fetch(sue: TestClient) -> Text {
  for room in ["a", "b", "store"] { _ = sue.put("/rooms/{room}", `{"name":"Room"}`) }
  _ = sue.put("/walkways/a/b", `{"seconds":60}`)
  _ = sue.put("/walkways/b/store", `{"seconds":120}`)
  _ = book(sue, "optics", "a", "09:00", "10:00")
  _ = book(sue, "algebra", "b", "11:00", "12:00")
  _ = add_microphone(sue, "mic-a", "xlr", "a")
  _ = add_microphone(sue, "mic-b", "trs", "b")
  _ = add_adapter(sue, "lead", "trs", "xlr", "store")
  expect sue.post("/items/mic-a/fault", `{}`).status() == 201
  "/jobs/{sue.get("/jobs").int_at("jobs.0.id")}"
}
