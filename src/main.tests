// These tests try every route, as each kind of caller and in generated sequences. The tests of each
// subject are in scenes/.
import json
import server/access_test { Customer }
import server/request_search
import server/scenarios
import ./scenes/helpers/bodies { crane_parked_at, season, taking, tomorrow, tree_at }
import ./scenes/helpers/station {
  add_researcher, add_study, confirmed, end, hand_over, log_in, put_record, retire, with_server,
}

with scenarios

// Makes each kind of request once, so that the tests below can vary them.
fn set_up_customer(name: Str) -> Customer {
  manager = log_in("manager")
  put_record(manager, "/crane", crane_parked_at(340))
  put_record(manager, "/trees/fig", tree_at(10, cuttings: 5))
  put_record(manager, "/trees/palm", tree_at(60, cuttings: 5))
  put_record(manager, "/activities/fog", taking(:samples, reach: 10, lingers: 240))
  put_record(manager, "/activities/cut", taking(:cuttings, reach: 5, lingers: 30))
  put_record(manager, "/seasons/wet", season(tomorrow("00:00"), tomorrow("23:00")))

  quiet = json.object().put("before_minutes", 30).put("after_minutes", 0)
  study = json.object().put("name", name).object("quiet", quiet).finish()
  researcher = add_study(manager, add_researcher(manager, name), study)
  _ = researcher.client.post("/studies", study)
  asked = researcher.trip("cut", ["fig"])
    .put("cuttings_per_tree", 2)
    .put("from", tomorrow("00:00"))
    .put("until", tomorrow("23:00"))
  start =
    researcher.client.post("/workable-times", asked.finish()).text_at("workable.0.first_start")
  booked = researcher.cut(["fig", "palm"], 2, start)
  expect booked.status() == 201
  for next in [add_study(manager, researcher.client, study), researcher] {
    expect hand_over(researcher.client, booked, next.study).status() == 200
  }

  put_record(manager, "/activities/watch", taking(:nothing, reach: 3))
  expect end(researcher.client, researcher.begin_watching()).status() == 200

  expect researcher.propose_zone(["palm"], tomorrow("20:00"), 60, days: 2).status() == 201
  _ = confirmed(manager, researcher.propose_zone(["fig"], tomorrow("20:00"), 60))

  put_record(manager, "/seasons/dry", season(tomorrow("23:00"), tomorrow("23:30")))
  expect manager.delete("/seasons/dry").status() == 204
  put_record(manager, "/activities/prune", taking(:nothing, reach: 3))
  expect retire(manager, "prune").status() == 200
  put_record(manager, "/trees/plam", tree_at(60))
  expect manager.delete("/trees/plam").status() == 204
  Customer {
    people: [researcher.client],
    staff: [manager],
    staff_only: [
      "/researchers/*",
      "PUT /crane",
      "PUT DELETE /trees/*",
      "PUT POST /activities/*",
      "PUT DELETE /seasons/*",
      "/studies/:id/confirm",
      "/quiet-zones/:id/confirm",
    ],
  }
}

test "researchers can't change each other's studies and visits" {
  set_time_limit(5m)
  access_test.run(with_server, set_up_customer, [
    :shared("GET /*"),
    :shared("POST /workable-times"),
  ])
}

test "no sequence of requests breaks a rule" (seed: request_search.Seed) {
  request_search.run(with_server, seed, set_up_customer)
}
