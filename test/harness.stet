// What the scripts in test/ and slow/ share. Each runs in an empty folder, with the built program's
// path in PROGRAM, a free port in PORT, and its address in URL.
import error
import exec
import json { Json }
import settings
import tasks
import web

data Session is Json { token: Text }

// Starts a server that keeps its data in this folder, and waits until it says that it's ready.
pub fn start(folder: Setting = "data", shows_log: Bool = false) -> exec.Child {
  program = settings.program("PROGRAM") else panic("PROGRAM isn't set")
  options = exec.Start {
    output: :pipe,
    error: if shows_log { :inherit } else { :default },
    overrides: exec.any_environment(),
    settings: [
      exec.EnvVar { name: "DATA", value: folder },
      exec.EnvVar { name: "SUPERVISOR_NAME", value: "sue" },
      exec.EnvVar { name: "SUPERVISOR_PASSWORD", value: "a long password" },
    ],
  }

  :started(server) = exec.start(program, options) else panic("the server didn't start")
  if Exec.stream(server, :output)?.next() is none { panic("the server didn't start") }
  server
}

pub fn stop(take server: exec.Child) {
  if exec.stop(server, :term, 10s) is not :exited(0) { panic("the server didn't stop cleanly") }
}

// Logs in as the supervisor.
pub fn log_in() -> web.Client {
  url = settings.url("URL") else panic("URL isn't set")
  var api = web.Client { site: web.site(url) }
  token = api.post_json<Session>("/login", `{"name":"sue","password":"a long password"}`).token
  api.auth = web.bearer_from_secret(copy token, url)
  api
}

// Calls `send` for each of `count` numbers, 16 at a time.
pub fn repeat(count: Size, send: concurrent fn(Int) fails error.Error) {
  _ = tasks.map_index(16, lane => {
    for i in lane..count by 16 { send(i) }
  })
}

pub fn put(api: web.Client, path: Url, body: json.Whole) {
  _ = api.request(path, web.Request { method: "PUT", body: :json(body) })
}

pub fn add_microphone(api: web.Client, id: Str, plug: Str, home: Str) {
  item = json.object().put("id", id).put("kind", "microphone").put("plug", plug)
  _ = api.post("/items", :json(item.put("home", home).finish()))
}

pub fn add_adapter(api: web.Client, id: Str, socket: Str, plug: Str, home: Str) {
  item = json.object().put("id", id).put("kind", "adapter").put("socket", socket).put("plug", plug)
  _ = api.post("/items", :json(item.put("home", home).finish()))
}
