// What the scripts share. Each is run in an empty folder, with the program's path in PROGRAM, a
// free port in PORT, and that port's address in URL.
import exec
import json { Json }
import settings
import time
import web

data Login is Json { token: Text }
data Saved is Json { id: Text }

// Starts the server, and waits until it says that it's ready.
pub fn start(data_folder: Setting = "data") -> exec.Child {
  program = settings.program("PROGRAM") else panic("PROGRAM isn't set")
  options = exec.Start {
    output: :pipe,
    settings: [
      exec.EnvVar { name: "DATA", value: data_folder },
      exec.EnvVar { name: "MANAGER_NAME", value: "manager" },
      exec.EnvVar { name: "MANAGER_PASSWORD", value: "manager password" },
    ],
    overrides: exec.any_environment(),
  }

  :started(server) = exec.start(program, options) else panic("the server didn't start")
  if Exec.stream(server, :output)?.next() is none { panic("the server didn't start") }
  server
}

pub fn log_in() -> web.Client {
  url = settings.url("URL") else panic("URL isn't set")
  var api = web.Client { site: web.site(url) }
  token = api.post_json<Login>("/login", `{"name":"manager","password":"manager password"}`).token
  api.auth = web.bearer_from_secret(copy token, url)
  api
}

pub fn put(api: web.Client, path: Url, body: json.Whole) {
  _ = api.request(path, web.Request { method: "PUT", body: :json(body) })
}

// Adds a confirmed study that needs this much quiet on each side of a visit, and returns its id.
pub fn add_study(api: web.Client, quiet_days: Int) -> Text {
  minutes = quiet_days * 1_440
  quiet = json.object().put("before_minutes", minutes).put("after_minutes", minutes)
  add_confirmed(api, json.object().put("name", "leaves").object("quiet", quiet).finish())
}

pub fn add_confirmed(api: web.Client, study: json.Whole) -> Text {
  id = api.post_json<Saved>("/studies", study).id
  _ = api.post("/studies/{id}/confirm", :empty)
  id
}

pub fn hour(n: Int) -> Moment {
  (time.parse("2100-01-01T00:00:00Z") else panic("it's a time")) + n * 1h
}
