// These tests run the real server on a simulated network, disk and clock.
import server/scenarios { TestClient, anonymous, as_user, kill, start }

with scenarios

fn with_server(scene: fn()) {
  scenarios.run(main, settings: ["SUPERVISOR_NAME=sue", "SUPERVISOR_PASSWORD=sue password"], scene)
}

fn log_in(name: Str) -> TestClient {
  as_user(name)
    .with_login(anonymous().post("/login", "name={name}&password={name}+password", :form))
}

test "a room outlasts a crash, and only those who have logged in see it" {
  with_server(() => {
    sue = log_in("sue")
    expect sue.put("/rooms/a", `{"name":"Hall A"}`).status() == 200
    expect sue.put("/rooms/A", `{"name":"Hall A"}`).status() == 404

    kill()
    start([])
    expect sue.get("/rooms").json_at("rooms") == `[{"id":"a","name":"Hall A"}]`
    expect anonymous().get("/rooms").status() == 401
    expect sue.post("/logout", "").status() == 204
    expect sue.get("/rooms").status() == 401
  })
}
