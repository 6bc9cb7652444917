// The station that the scenes share, and what its people do there. A scene runs the real server on
// a simulated network, disk and clock, which starts on 2027-03-01 just after 09:00 UTC.
import json
import time
import server/scenarios { Reply, TestClient, anonymous, as_user, day, wait }
import /src/main
import ./bodies { crane_parked_at, in_2040, naming, proposal, season, taking, tomorrow, tree_at }

// ## The server and its accounts

pub const manager_settings: List<Text> = [
  "MANAGER_NAME=manager",
  "MANAGER_PASSWORD=manager password",
]

pub fn with_server(scene: fn()) { scenarios.run(main.main, settings: manager_settings, scene) }

// Everyone's password is their name and then " password".
pub fn try_to_log_in(name: Str) -> Reply {
  anonymous().post("/login", "name={name}&password={name}+password", :form)
}

pub fn log_in(name: Str) -> TestClient { as_user(name).with_login(try_to_log_in(name)) }

pub fn add_researcher(manager: TestClient, name: Str) -> TestClient {
  account = json.object().put("name", name).put("password", "{name} password").finish()
  expect manager.post("/researchers", account).status() == 201
  log_in(name)
}

pub fn keyed(client: TestClient, key: Str) -> TestClient {
  client.with_header("idempotency-key", key)
}

// ## Setting the station up

// A study, and the client who acts for it.
pub data Researcher { client: TestClient, study: Text }

// Ann watches birds, and Bo studies leaves.
pub data Station { manager: TestClient, birds: Researcher, leaves: Researcher }

pub fn put_record(manager: TestClient, path: Str, body: Str) {
  expect manager.put(path, body).status() == 200
}

// The client proposes a study, and the manager confirms it.
pub fn add_study(manager: TestClient, client: TestClient, proposed: Str) -> Researcher {
  study = client.post("/studies", proposed).text_at("id")
  expect manager.post("/studies/{study}/confirm", "").status() == 200
  Researcher { client, study }
}

// The crane parks just west of north. Going east, it swings over the fig, the nest and then the
// palm. The oak is the other way. Fogging the fig reaches the nest, which is set aside. The wet
// season began yesterday, and lasts 100 days.
pub fn open_station(birds_need_quiet: Bool = true) -> Station {
  manager = log_in("manager")
  put_record(manager, "/crane", crane_parked_at(340))
  put_record(manager, "/trees/fig", tree_at(350))
  put_record(manager, "/trees/nest", tree_at(0, is_set_aside: true))
  put_record(manager, "/trees/palm", tree_at(60, distance: 35))
  put_record(manager, "/trees/oak", tree_at(300, distance: 30))
  put_record(manager, "/activities/watch", taking(:nothing, reach: 3))
  put_record(manager, "/activities/fog", taking(:samples, reach: 10, lingers: 240))
  put_record(manager, "/activities/cut", taking(:cuttings, reach: 10, lingers: 240))
  put_record(manager, "/seasons/wet", season("2027-02-28T00:00:00Z", "2027-06-08T00:00:00Z"))
  Station {
    manager,
    birds: add_study(manager, add_researcher(manager, "ann"), proposal("birds", birds_need_quiet)),
    leaves: add_study(manager, add_researcher(manager, "bo"), proposal("leaves")),
  }
}

// This is a third researcher's study.
pub fn add_frogs(manager: TestClient, needs_quiet: Bool) -> Researcher {
  add_study(manager, add_researcher(manager, "cy"), proposal("frogs", needs_quiet))
}

// This is a second study of the same researcher's, and needs no quiet.
pub fn add_moths(manager: TestClient, owner: Researcher) -> Researcher {
  add_study(manager, owner.client, proposal("moths"))
}

// The inga is between the nest and the palm.
pub fn add_inga(manager: TestClient) { put_record(manager, "/trees/inga", tree_at(30)) }

// From the inga, drilling reaches the nest and the palm.
pub fn add_drilling(manager: TestClient) {
  put_record(manager, "/activities/drill", taking(:nothing, reach: 25, lingers: 240))
}

// The fig and the palm allow only five cuttings a season. The wet season ends at noon tomorrow, and
// a dry one runs from 14:00 to 20:00.
pub fn ration_cuttings(manager: TestClient) {
  put_record(manager, "/trees/fig", tree_at(350, cuttings: 5))
  put_record(manager, "/trees/palm", tree_at(60, distance: 35, cuttings: 5))
  put_record(manager, "/seasons/wet", season(tomorrow("00:00"), tomorrow("12:00")))
  put_record(manager, "/seasons/dry", season(tomorrow("14:00"), tomorrow("20:00")))
}

pub fn retire(client: TestClient, activity: Str) -> Reply {
  client.post("/activities/{activity}/retire", "")
}

// ## Visits

pub fn Researcher.trip(self, activity: Str, trees: List<Text>, minutes: Int = 60) -> json.Writer {
  json.object()
    .put("study", @study)
    .put("activity", activity)
    .put("trees", trees)
    .put("minutes", minutes)
}

pub fn Researcher.search(self, activity: Str, tree: Str, from: Str, until: Str) -> Reply {
  asked = @trip(activity, [tree]).put("from", from).put("until", until)
  @client.post("/workable-times", asked.finish())
}

pub fn Researcher.book_at(
  self,
  activity: Str,
  trees: List<Text>,
  start: Str,
  minutes: Int = 60,
) -> Reply {
  @client.post("/visits", @trip(activity, trees, minutes).put("start", start).finish())
}

// Asks for an hour in one tree, at this time tomorrow.
pub fn Researcher.book(self, activity: Str, tree: Str, time: Str) -> Reply {
  @book_at(activity, [tree], tomorrow(time))
}

pub fn Researcher.cut(
  self,
  trees: List<Text>,
  cuttings: Int,
  start: Str,
  minutes: Int = 60,
) -> Reply {
  visit = @trip("cut", trees, minutes).put("cuttings_per_tree", cuttings).put("start", start)
  @client.post("/visits", visit.finish())
}

// Books the first hour that's free on the clock's first day, and waits until it has begun.
pub fn Researcher.begin_watching(self) -> Reply {
  found = @search("watch", "fig", "2027-03-01T09:00:00Z", tomorrow("00:00"))
  start = found.text_at("workable.0.first_start")
  booked = @book_at("watch", ["fig"], start)
  wait((time.parse(start) else panic("it's a time")) - Clock.now() + 1ms)
  booked
}

// Drills for one minute at 09:00 tomorrow, and waits until 09:02.
pub fn Researcher.drill_and_leave(self, tree: Str) -> Reply {
  booked = @book_at("drill", [tree], tomorrow("09:00"), minutes: 1)
  wait(day + 2m)
  booked
}

pub fn cancel(client: TestClient, booked: Reply) -> Reply {
  client.delete("/visits/{booked.text_at("id")}")
}

pub fn hand_over(client: TestClient, booked: Reply, study: Str) -> Reply {
  client.post("/visits/{booked.text_at("id")}/hand-over", naming(study))
}

pub fn end(client: TestClient, booked: Reply) -> Reply {
  client.post("/visits/{booked.text_at("id")}/end", "")
}

// Whether the visit is now just as this reply showed it.
pub fn is_current(client: TestClient, visit: Reply) -> Bool {
  client.get("/visits/{visit.text_at("id")}").body == visit.body
}

// ## Quiet zones

pub fn Researcher.zone(self, trees: List<Text>, start: Str, minutes: Int) -> json.Writer {
  json.object().put("study", @study).put("trees", trees).put("start", start).put("minutes", minutes)
}

pub fn Researcher.propose_zone(
  self,
  trees: List<Text>,
  start: Str,
  minutes: Int,
  days: Int = 1,
) -> Reply {
  @client.post("/quiet-zones", @zone(trees, start, minutes).put("days", days).finish())
}

pub fn Researcher.propose_dawn(self) -> Reply {
  @propose_zone(["nest"], in_2040("03-01T09:00"), 120, days: 3)
}

pub fn path_of(zone: Reply) -> Text { "/quiet-zones/{zone.text_at("id")}" }

pub fn confirm(client: TestClient, zone: Reply) -> Reply {
  client.post("{path_of(zone)}/confirm", "")
}

pub fn confirmed(manager: TestClient, take zone: Reply) -> Reply {
  expect confirm(manager, zone).status() == 200
  zone
}
