// Handing out accounts, disabling and enabling them, and setting passwords.
import json
import tasks
import server/scenarios { Reply, TestClient, anonymous, as_user, start }
import ./helpers {
  add_microphone, add_person, book, collect, hire, lay_walkway, log_in, login_status,
  offer_two_part_fetch, path_of, risk_list, with_server,
}

with scenarios

test "a supervisor hands out accounts, and takes them away" {
  with_server(() => {
    sue = log_in("sue")
    id = add_person(sue, "tom", "technician")
    tom = log_in("tom")
    expect sue.get("/people").contains(`"name":"tom","role":"technician","disabled":false`)
    expect tom.get("/rooms").status() == 200

    expect sue.delete("/people/nobody").status() == 404
    expect sue.delete("/people/{id}").status() == 204
    expect tom.get("/rooms").status() == 401
    expect anonymous().post("/login", "name=tom&password=tom+password", :form).status() == 403
  })
}

test "a supervisor disables another, but not themselves" {
  with_server(() => {
    sue = log_in("sue")
    sam = hire(sue, "sam", "supervisor")
    job = offer_two_part_fetch(sue)
    expect sam.post("{job}/claim", "").status() == 200
    expect sue.delete(path_of(sue, "sam")).status() == 204
    expect sam.get("/rooms").status() == 401 and login_status("sam", "sam password") == 403
    expect sue.get(job).text_at("status") == "open"

    refusal = sue.delete(path_of(sue, "sue"))
    expect refusal.status() == 403 and refusal.text_at("error") == "outranked"
  })
}

test "when two supervisors disable each other at once, one of them is left" {
  with_server(() => {
    sue = log_in("sue")
    supervisors = [sue, hire(sue, "sam", "supervisor")]
    others = [path_of(sue, "sam"), path_of(sue, "sue")]
    statuses =
      simulate(only: [], () => tasks.map_index(2, i => supervisors[i].delete(others[i]).status()))
    expect statuses.sorted() == [204, 401]
    for i, status in statuses {
      expect supervisors[i].get("/people").status() == if status == 204 { 200 } else { 401 }
    }
  })
}

test "a server that's started with a new name has a new supervisor, who can disable the old" {
  with_server(() => {
    start(["SUPERVISOR_NAME=sam", "SUPERVISOR_PASSWORD=sam password"])
    sam = log_in("sam")
    expect sam.delete(path_of(sam, "sue")).status() == 204

    // The old name neither brings the account back nor changes its password.
    start(["SUPERVISOR_NAME=sue", "SUPERVISOR_PASSWORD=another password"])
    expect login_status("sue", "sue password") == 403
    expect login_status("sue", "another password") == 401
  })
}

test "a supervisor frees the job of a technician who has vanished, and finds what they took" {
  with_server(() => {
    sue = log_in("sue")
    id = add_person(sue, "tom", "technician")
    tom = log_in("tom")
    path = offer_two_part_fetch(sue)
    _ = tom.post("{path}/claim", "")
    expect sue.post("{path}/release", "").status() == 204
    expect tom.post("{path}/claim", "").status() == 200
    _ = collect(tom, path, "mic-b")

    expect sue.delete("/people/{id}").status() == 204
    expect sue.get(path).status() == 404
    expect sue.get("/items/mic-b").text_at("carried_by") == "tom"

    // It can be borrowed from where it was found.
    expect sue.put("/items/mic-b/room", `{"room":"attic"}`).text_at("error") == "unknown_room"
    expect sue.put("/items/mic-b/room", `{"room":"store"}`).status() == 204
    jobs = sue.get("/jobs")
    expect jobs.text_at("jobs.0.status") == "open"
      and jobs.text_at("jobs.0.pickups.0.item.room") == "store"
    expect jobs.text_at("jobs.1.kind") == "return" and jobs.text_at("jobs.1.to") == "b"
  })
}

test "an account of any role can be enabled again, without its old tokens or its jobs" {
  with_server(() => {
    sue = log_in("sue")
    role = each("lecturer", "technician", "supervisor")
    (sam, path, job) = (hire(sue, "sam", role), path_of(sue, "sam"), offer_two_part_fetch(sue))
    if role != "lecturer" { expect sam.post("{job}/claim", "").status() == 200 }
    _ = sue.delete(path)
    expect sue.post("{path}/enable", "").status() == 204
    expect sam.get("/rooms").status() == 401 and log_in("sam").get("/rooms").status() == 200
    expect sue.get(job).text_at("status") == "open"
  })
}

test "enabling an enabled account changes nothing" {
  with_server(() => {
    sue = log_in("sue")
    (tom, job) = (hire(sue, "tom", "technician"), offer_two_part_fetch(sue))
    _ = tom.post("{job}/claim", "")
    for name in ["tom", "sue"] {
      expect sue.post("{path_of(sue, name)}/enable", "").status() == 204
    }

    expect tom.get(job).text_at("technician") == "tom"
    expect sue.post("/people/nobody/enable", "").status() == 404
    expect tom.post("{path_of(sue, "tom")}/enable", "").status() == 403
  })
}

test "a person can replace the password that the supervisor gave them" {
  with_server(() => {
    lea = hire(log_in("sue"), "lea", "lecturer")
    change = `{"old_password":"lea password","new_password":"only lea knows"}`
    expect lea.post("/password", change).status() == 200
    expect anonymous().post("/login", "name=lea&password=lea+password", :form).status() == 401
    expect anonymous().post("/login", "name=lea&password=only+lea+knows", :form).status() == 200
  })
}

fn give_password(supervisor: TestClient, path: Str, password: Str) -> Reply {
  supervisor.put("{path}/password", json.object().put("password", password).finish())
}

test "a supervisor sets a forgotten password, but no supervisor's and no weak one" {
  with_server(() => {
    sue = log_in("sue")
    (lea, sam) = (hire(sue, "lea", "lecturer"), hire(sue, "sam", "supervisor"))
    for name in ["sam", "sue"] {
      expect give_password(sue, path_of(sue, name), "a fresh start").status() == 403
    }

    path = path_of(sue, "lea")
    weak = give_password(sue, path, "short")
    expect weak.status() == 400 and weak.text_at("error") == "bad_password"
    expect give_password(sue, "/people/nobody", "a fresh start").status() == 404
    expect give_password(lea, path, "a fresh start").status() == 403
    expect lea.get("/rooms").status() == 200 and sam.get("/rooms").status() == 200

    // A disabled account stays disabled.
    _ = sue.delete(path)
    expect give_password(sue, path, "a fresh start").status() == 204
    expect login_status("lea", "a fresh start") == 403
    _ = sue.post("{path}/enable", "")
    expect login_status("lea", "a fresh start") == 200
  })
}

test "someone who has guessed at their password too often can log in with a new one" {
  with_server(() => {
    sue = log_in("sue")
    _ = add_person(sue, "tom", "technician")
    for i in 0..20 { expect login_status("tom", "guess number {i}") == 401 }
    expect give_password(sue, path_of(sue, "tom"), "a fresh start").status() == 204
    expect login_status("tom", "a fresh start") == 200
  })
}

test "a technician can still return what they carry after a new password, or being disabled" {
  with_server(() => {
    sue = log_in("sue")
    (tom, path) = (hire(sue, "tom", "technician"), path_of(sue, "tom"))
    lay_walkway(sue, "a", "b", 60)
    _ = add_microphone(sue, "mic-b", "xlr", "b")
    _ = sue.put("/items/mic-b/room", `{"room":"a"}`)
    _ = book(sue, "botany", "b", "09:30", "10:30")
    _ = tom.post("/jobs/1/claim", "")
    expect collect(tom, "/jobs/1", "mic-b").status() == 200

    expect give_password(sue, path, "a fresh start").status() == 204
    expect tom.get("/jobs").status() == 401 and login_status("tom", "tom password") == 401
    expect login_status("tom", "a fresh start") == 200
    expect sue.get("/jobs/1").text_at("technician") == "tom"

    _ = sue.delete(path)
    expect risk_list(sue) == ["botany carrier_disabled /jobs/1"]
    _ = sue.post("{path}/enable", "")
    expect risk_list(sue).is_empty()

    login = anonymous().post("/login", "name=tom&password=a+fresh+start", :form)
    expect as_user("tom").with_login(login).post("/jobs/1/deliver", "").status() == 204
    expect sue.get("/items/mic-b").text_at("room") == "b"
  })
}
