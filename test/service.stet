// The helpers that the scripts in test/ and slow/ share. Each script is run in an empty folder,
// with the program's path in PROGRAM, a free port in PORT, and that port's address in URL.
import exec
import json { Json }
import settings
import time
import web

data Login is Json { token: Text }
data Saved is Json { id: Text }

// Starts the server, and waits until it says that it's ready.
pub fn start(data_folder: Setting = "data") -> exec.Child {
  program = settings.program("PROGRAM") else panic("PROGRAM isn't set")
  options = exec.Start {
    output: :pipe,
    settings: [
      exec.EnvVar { name: "DATA", value: data_folder },
      exec.EnvVar { name: "MANAGER_NAME", value: "manager" },
      exec.EnvVar { name: "MANAGER_PASSWORD", value: "manager password" },
    ],
    overrides: exec.any_environment(),
  }

  :started(server) = exec.start(program, options) else panic("the server didn't start")
  if Exec.stream(server, :output)?.next() is none { panic("the server didn't start") }
  server
}

pub fn log_in() -> web.Client {
  url = settings.url("URL") else panic("URL isn't set")
  var api = web.Client { site: web.site(url) }
  token = api.post_json<Login>("/login", `{"name":"manager","password":"manager password"}`).token
  api.auth = web.bearer_from_secret(copy token, url)
  api
}

// ## The bodies of requests

pub fn hour(n: Int) -> Moment {
  (time.parse("2100-01-01T00:00:00Z") else panic("it's a time")) + n * 1h
}

pub fn crane(parking: Int, reach: Int, lingers: Int = 0) -> Text {
  json.object()
    .put("parking_bearing", parking)
    .put("swing_reach", reach)
    .put("swing_linger_minutes", lingers)
    .finish()
}

pub fn activity(reach: Int, lingers: Int, takes: Str = "nothing") -> Text {
  json.object().put("takes", takes).put("reach", reach).put("linger_minutes", lingers).finish()
}

pub fn tree(bearing: F64, distance: F64, is_set_aside: Bool = false) -> Text {
  json.object()
    .put("bearing", bearing)
    .put("distance", distance)
    .put("set_aside", is_set_aside)
    .put("cuttings_per_season", 1_000_000)
    .finish()
}

// A visit without its start, as a booking or a search has it.
pub fn trip(study: Str, trees: List<Text>, minutes: Int = 60, doing: Str = "watch") -> json.Writer {
  json.object()
    .put("study", study)
    .put("activity", doing)
    .put("trees", trees)
    .put("minutes", minutes)
}

// ## Requests

// The request has to get this status within 10 seconds, which is as long as a correction may take.
pub fn send(api: web.Client, method: Literal, path: Url, body: Text, status: Int) -> web.Response {
  sent_at = Clock.monotonic()
  sent = api.send(path, web.Request { method, body: :json(body) })
  :response(reply) = sent else panic("{method} {path} wasn't answered")
  if reply.status != status {
    panic("{method} {path} got {reply.status}, and not {status}")
  }

  if Clock.monotonic() - sent_at > 10s { panic("{method} {path} took too long") }
  reply
}

pub fn put(api: web.Client, path: Url, body: Text, status: Int = 200, containing: Str = "") {
  reply = send(api, "PUT", path, body, status)
  if not reply.body.contains(containing) { panic("PUT {path} got the wrong reply") }
}

pub fn book(api: web.Client, take asked: json.Writer, at: Moment, status: Int = 201) {
  _ = send(api, "POST", "/visits", asked.put("start", time.format(at)).finish(), status)
}

// Adds a confirmed study that needs this much quiet on each side of a visit, and returns its id.
pub fn add_study(api: web.Client, quiet_days: Int) -> Text {
  minutes = quiet_days * 1_440
  quiet = json.object().put("before_minutes", minutes).put("after_minutes", minutes)
  add_confirmed(api, json.object().put("name", "leaves").object("quiet", quiet).finish())
}

pub fn add_confirmed(api: web.Client, study: json.Whole) -> Text {
  id = api.post_json<Saved>("/studies", study).id
  _ = api.post("/studies/{id}/confirm", :empty)
  id
}
