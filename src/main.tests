// These tests run the real server on a simulated network, disk and clock, which starts on
// 2027-03-01 just after 09:00 UTC.
import json
import tasks
import time
import server/access_test { Customer }
import server/request_search
import server/scenarios { Reply, day, power_loss, start, wait }
import ./scenes/helpers/bodies {
  crane_parked_at, in_2040, naming, proposal, season, season_in_2040, taking, tomorrow, tree_at,
}
import ./scenes/helpers/replies {
  conflict_message, conflicts_in, ids_of, refusal, starts_in, studies_in, visits_in,
}
import ./scenes/helpers/station {
  add_drilling, add_moths, add_researcher, add_study, cancel, confirm, confirmed, end, hand_over,
  is_current, keyed, log_in, open_station, put_record, ration_cuttings, Researcher, retire, Station,
  with_server,
}

with scenarios

// ## Handing a visit over

// Books a visit on March 2, 2040.
fn Researcher.watch(self, tree: Str, time: Str) -> Reply {
  booked = @book_at("watch", [tree], in_2040("03-02T{time}"))
  expect booked.status() == 201
  booked
}

test "a researcher hands a visit between their own studies, and it takes the new one's quiet" {
  with_server(() => {
    Station { manager, birds, .. } = open_station()
    moths = add_moths(manager, birds)
    booked = moths.watch("nest", "12:00")
    handed = hand_over(moths.client, booked, birds.study)
    quiet = `"quiet_period":{"from":"2040-03-02T10:00:00.000Z","until":"2040-03-02T13:15:00.000Z"}`
    expect handed.status() == 200
    expect handed.body
      == booked.body.replace(moths.study, birds.study).replace(`"quiet_period":null`, quiet)

    again = hand_over(moths.client, booked, birds.study)
    expect again.status() == 200 and again.body == handed.body

    power_loss()
    start([])
    expect moths.client.get("/visits").json_at("items") == "[{handed.body}]"

    back = hand_over(moths.client, booked, moths.study)
    expect back.status() == 200 and back.body == booked.body
  })
}

test "only the manager hands a visit between researchers, and then it's wholly the new study's" {
  with_server(() => {
    Station { manager, birds, leaves } = open_station()
    booked = leaves.watch("oak", "12:00")
    for client in [leaves.client, birds.client] {
      expect refusal(hand_over(client, booked, birds.study)) == "403 not_yours"
    }

    expect is_current(manager, booked)
    expect hand_over(manager, booked, birds.study).status() == 200
    expect cancel(leaves.client, booked).status() == 403
    expect leaves.client.delete("/studies/{leaves.study}").status() == 204
    expect refusal(birds.client.delete("/studies/{birds.study}")) == "409 has_visits"
    expect cancel(birds.client, booked).status() == 204
  })
}

test "a visit that's handed over keeps its cuttings, which count once" {
  with_server(() => {
    Station { manager, birds, leaves } = open_station()
    moths = add_moths(manager, birds)
    put_record(manager, "/seasons/wet", season_in_2040())
    handed = hand_over(manager, moths.cut(["palm"], 20, in_2040("03-02T12:00")), leaves.study)
    expect handed.status() == 200
    expect handed.int_at("cuttings_per_tree") == 20 and handed.text_at("season") == "wet"

    refused = moths.cut(["palm"], 1, in_2040("03-09T12:00"))
    expect refused.status() == 409 and conflicts_in(refused) == ["too_many_cuttings palm"]
    expect cancel(leaves.client, handed).status() == 204
    expect moths.cut(["palm"], 1, in_2040("03-09T12:00")).status() == 201
  })
}

// Each request also has all the faults of those before it.
test "a hand-over's refusals come in order, and leave the visit as it was" {
  with_server(() => {
    Station { manager, birds, leaves } = open_station()
    moths = add_moths(manager, birds)
    booked = moths.book("watch", "oak", "09:00")
    proposed = leaves.client.post("/studies", proposal("ants")).text_at("id")
    expect refusal(hand_over(manager, booked, proposed)) == "409 not_confirmed"

    studies = [proposed, leaves.study, moths.study]
    expect retire(manager, "watch").status() == 200
    for study in studies {
      expect refusal(hand_over(manager, booked, study)) == "409 retired"
    }

    wait(day + 1m)
    for study in studies {
      expect refusal(hand_over(manager, booked, study)) == "409 has_begun"
      expect refusal(hand_over(leaves.client, booked, study)) == "403 not_yours"
    }

    for study in ["nobody", "", "x".repeat(60_000)] {
      refused = hand_over(leaves.client, booked, study)
      expect refusal(refused) == "400 unknown" and refused.text_at("field") == "study"
    }

    expect leaves.client.post("/visits/none/hand-over", naming("nobody")).status() == 404
    expect leaves.client.post("/visits/none/hand-over", `{}`).status() == 400
    expect is_current(manager, booked)
  })
}

test "a hand-over takes a visit and a study that are on record, and nothing else" {
  with_server(() => {
    Station { manager, birds, leaves } = open_station()
    moths = add_moths(manager, birds)
    booked = moths.watch("oak", "12:00")
    expect manager.post("/visits/none/hand-over", naming(leaves.study)).status() == 404
    expect refusal(hand_over(manager, booked, "nobody")) == "400 unknown"

    longer = json.object().put("study", leaves.study).put("minutes", 90).finish()
    for body in [`{}`, `{"study":null}`, `{"study":1}`, longer] {
      expect manager.post("/visits/{booked.text_at("id")}/hand-over", body).status() == 400
    }

    expect is_current(manager, booked)
  })
}

test "a visit can be handed over until the minute that it begins" {
  with_server(() => {
    Station { manager, birds, leaves } = open_station()
    moths = add_moths(manager, birds)
    booked = leaves.book("watch", "oak", "09:01")
    wait(day)
    handed = hand_over(manager, booked, moths.study)
    expect handed.text_at("study") == moths.study
    for _ in 0..2 {
      wait(1m)
      expect refusal(hand_over(manager, booked, leaves.study)) == "409 has_begun"
    }

    expect is_current(manager, handed)
  })
}

// Books 1,000 visits, and returns the first.
fn Researcher.fill_quota(self) -> Reply {
  new_year = time.parse(in_2040("01-01T00:00")) else panic("it's a time")
  for i in 1..1_000 {
    expect @book_at("watch", ["oak"], time.format(new_year + i * 1h)).status() == 201
  }

  @book_at("watch", ["oak"], time.format(new_year))
}

test "a study that has 1,000 visits to come is handed no more" {
  set_time_limit(120s)
  with_server(() => {
    Station { manager, birds, leaves } = open_station()
    moths = add_moths(manager, birds)
    too_many = "The study has too many visits to come."
    first = leaves.fill_quota()
    booked = moths.watch("oak", "12:00")
    expect conflict_message(hand_over(manager, booked, leaves.study)) == too_many
    expect is_current(manager, booked)
    expect hand_over(manager, first, leaves.study).status() == 200

    // The quota is told of before a conflict.
    _ = birds.watch("nest", "18:00")
    disturbing = birds.watch("nest", "17:00")
    expect hand_over(manager, disturbing, leaves.study).body
      == leaves.book_at("watch", ["oak"], in_2040("04-01T00:00")).body

    expect cancel(manager, first).status() == 204
    expect hand_over(manager, booked, leaves.study).status() == 200
  })
}

test "a visit isn't handed over while it would disturb another of its old study's" {
  (tree, time, causes) =
    each(("palm", "09:00", ["swing"][..]), ("nest", "13:14", ["work", "swing"][..]))
  with_server(() => {
    Station { manager, birds, .. } = open_station()
    moths = add_moths(manager, birds)
    (quiet, booked) = (birds.watch("nest", "12:00"), birds.watch(tree, time))
    refused = hand_over(birds.client, booked, moths.study)
    expect conflict_message(refused) == "the visit can't be handed over"
    expect conflicts_in(refused) == causes.map(cause => "would_disturb {cause} nest of birds")
    expect refused.text_at("conflicts.0.visit") == quiet.text_at("id")
    expect studies_in(refused) == ["birds {causes.size} nest"]
    expect is_current(birds.client, booked)
    expect hand_over(birds.client, booked, birds.study).body == booked.body

    expect cancel(birds.client, quiet).status() == 204
    expect hand_over(birds.client, booked, moths.study).status() == 200
  })
}

test "a visit isn't handed into quiet that another would disturb, even one that's over" {
  with_server(() => {
    Station { manager, birds, leaves } = open_station()
    moths = add_moths(manager, birds)
    add_drilling(manager)
    _ = leaves.drill_and_leave("oak")
    early = moths.book("watch", "oak", "15:00")
    expect conflicts_in(hand_over(manager, early, birds.study))
      == ["would_be_disturbed work oak of leaves"]
    expect is_current(manager, early)

    expect cancel(manager, early).status() == 204
    expect hand_over(manager, moths.book("watch", "oak", "15:01"), birds.study).status() == 200
  })
}

test "a visit isn't handed over inside its old study's zone, if that's confirmed" {
  with_server(() => {
    Station { manager, birds, leaves } = open_station()
    moths = add_moths(manager, birds)
    (zone, booked) = (moths.propose_dawn(), moths.watch("palm", "10:00"))
    expect hand_over(manager, booked, leaves.study).status() == 200
    expect visits_in(confirm(manager, zone)) == [(booked.text_at("id"), "leaves nest")]

    expect hand_over(manager, booked, moths.study).status() == 200
    expect confirm(manager, zone).status() == 200
    refused = hand_over(manager, booked, leaves.study)
    expect refusal(refused) == "409 conflict"
    expect conflicts_in(refused) == ["would_disturb swing nest of moths"]
    expect refused.text_at("conflicts.0.zone") == zone.text_at("id")
    expect is_current(manager, booked)
  })
}

// ## Ending a visit

test "a mistaken visit is ended, which frees the crane and gives no cuttings back" {
  with_server(() => {
    Station { manager, birds, leaves } = open_station()
    booked = leaves.cut(["palm"], 20, tomorrow("09:01"), minutes: 10_080)
    expect refusal(end(birds.client, booked)) == "403 not_yours"
    expect refusal(end(manager, booked)) == "409 not_begun"
    expect birds.client.post("/visits/none/end", "").status() == 404

    wait(day + 1m + 90s)
    expect refusal(end(birds.client, booked)) == "403 not_yours"
    ended = end(manager, booked)
    expect ended.status() == 200
    expect ended.body == booked.body.replace(`"minutes":10080`, `"minutes":2`)

    expect leaves.book("watch", "oak", "09:03").status() == 201
    found = birds.search("watch", "palm", tomorrow("09:00"), tomorrow("23:00"))
    expect starts_in(found, "workable") == ["03-02T15:03 03-02T22:00"]
    refused = leaves.cut(["palm"], 1, "2027-03-03T09:00:00Z")
    expect refused.status() == 409 and conflicts_in(refused) == ["too_many_cuttings palm"]
    expect refusal(cancel(manager, booked)) == "409 has_begun"

    wait(1m)
    start([])
    again = end(leaves.client, booked)
    expect again.status() == 200 and again.body == ended.body
  })
}

type FewMinutes = Int where 1 <= it <= 4
type FewSeconds = Int where 0 <= it <= 6 * 60

test "whenever a visit is ended, it keeps the minutes that have begun, and frees the rest" (
  minutes: FewMinutes,
  seconds: FewSeconds,
  is_manager: Bool,
) {
  with_server(() => {
    Station { manager, birds, leaves } = open_station()
    booked = birds.book_at("watch", ["nest"], tomorrow("09:01"), minutes)
    wait(day + seconds * 1s)
    reply = end(if is_manager { manager } else { birds.client }, booked)
    if seconds < 60 {
      expect refusal(reply) == "409 not_begun" and is_current(manager, booked)
      return
    }

    kept = min(minutes, seconds / 60)
    expect reply.int_at("minutes") == kept and is_current(manager, reply)
    expect reply.text_at("quiet_period.until") == tomorrow("09:{1 + kept + 15}")
    for (tree, first_free) in [("oak", 1 + seconds / 60), ("nest", 1 + kept + 15)] {
      found = leaves.search("watch", tree, tomorrow("09:00"), tomorrow("11:00"))
      expect starts_in(found, "workable") == ["03-02T09:{first_free.zero_pad(2)} 03-02T10:00"]
    }
  })
}

test "a visit is ended though its activity is retired, and a correction has left it clashing" {
  with_server(() => {
    Station { manager, birds, leaves } = open_station()
    expect leaves.book("watch", "oak", "08:00").status() == 201
    booked = birds.book("watch", "nest", "09:00")
    wait(day)
    put_record(manager, "/trees/oak", tree_at(1))
    expect retire(manager, "watch").status() == 200
    expect end(birds.client, booked).int_at("minutes") == 1
  })
}

// ## Callers at once, and failures

fn count_of(statuses: [Int], wanted: Int) -> Int { statuses.count(it => it == wanted) }

test "of three requests at once that all clash, exactly one is booked" {
  with_server(() => {
    Station { birds, leaves, .. } = open_station()
    requests = [
      (birds, "watch", "nest", "12:00"),
      (leaves, "fog", "fig", "11:00"),
      (leaves, "fog", "palm", "11:30"),
    ]
    statuses = simulate(only: [], () => {
      tasks.map(
        requests,
        ((who, activity, tree, time)) => Int(who.book(activity, tree, time).status()),
      )
    })

    expect count_of(statuses, 201) == 1 and count_of(statuses, 409) == 2
    expect birds.client.get("/visits").int_at("items.size") == 1
  })
}

test "three requests at once can't take more cuttings than the tree has" {
  with_server(() => {
    Station { manager, leaves, .. } = open_station()
    ration_cuttings(manager)
    statuses = simulate(only: [], () => {
      tasks.map_index(3, i => Int(leaves.cut(["fig"], 2, tomorrow("0{i}:00")).status()))
    })

    expect count_of(statuses, 201) == 2 and count_of(statuses, 409) == 1
  })
}

test "a tree isn't both set aside and booked for sampling, when the two race" {
  with_server(() => {
    Station { manager, leaves, .. } = open_station()
    statuses = simulate(only: [], () => tasks.map_index(2, i => {
      reply = if i == 0 {
        leaves.book("fog", "fig", "12:00")
      } else {
        manager.put("/trees/fig", tree_at(350, is_set_aside: true))
      }

      Int(reply.status())
    }))

    expect statuses == [201, 409] or statuses == [409, 200]
  })
}

test "a booking that races its activity's retirement is either refused or listed" {
  with_server(() => {
    Station { manager, leaves, .. } = open_station()
    replies = simulate(only: [], () => tasks.map_index(2, i => {
      if i == 0 { leaves.book("fog", "fig", "12:00") } else { retire(manager, "fog") }
    }))

    (booking, listed) = (replies[0], replies[1].json_at("visits_to_come"))
    if booking.status() == 201 {
      expect listed == ids_of([booking])
    } else {
      expect refusal(booking) == "409 retired" and listed == "[]"
    }
  })
}

test "a tree isn't both removed and booked, when the two race" {
  with_server(() => {
    Station { manager, leaves, .. } = open_station()
    statuses = simulate(only: [], () => tasks.map_index(2, i => {
      reply = if i == 0 { leaves.book("fog", "fig", "12:00") } else { manager.delete("/trees/fig") }
      Int(reply.status())
    }))

    expect statuses == [201, 409] or statuses == [400, 204]
  })
}

test "a zone isn't both confirmed and disturbed, when the manager races a booking" {
  with_server(() => {
    Station { manager, birds, leaves } = open_station(birds_need_quiet: false)
    zone = birds.propose_zone(["nest"], tomorrow("12:00"), 60)
    statuses = simulate(only: [], () => tasks.map_index(2, i => {
      reply = if i == 0 { leaves.book("watch", "palm", "12:00") } else { confirm(manager, zone) }
      Int(reply.status())
    }))

    expect statuses == [201, 409] or statuses == [409, 200]
  })
}

test "a zone isn't both confirmed and moved into a visit's way, when the two race" {
  with_server(() => {
    Station { manager, birds, leaves } = open_station(birds_need_quiet: false)
    zone = birds.propose_zone(["nest"], tomorrow("12:00"), 60)
    expect leaves.book("watch", "oak", "12:00").status() == 201
    statuses = simulate(only: [], () => tasks.map_index(2, i => {
      reply = if i == 0 { manager.put("/trees/nest", tree_at(320)) } else { confirm(manager, zone) }
      Int(reply.status())
    }))

    expect statuses.sorted() == [200, 409]
  })
}

test "a visit isn't both handed into quiet and disturbed, when the two race" {
  with_server(() => {
    Station { manager, birds, leaves } = open_station()
    moths = add_moths(manager, birds)
    booked = moths.book("watch", "nest", "12:00")
    statuses = simulate(only: [], () => tasks.map_index(2, i => {
      reply = if i == 0 {
        leaves.book("watch", "palm", "11:00")
      } else {
        hand_over(moths.client, booked, birds.study)
      }

      Int(reply.status())
    }))

    expect statuses == [201, 409] or statuses == [409, 200]
  })
}

test "nobody takes a visit's time or its cuttings while it's handed over" {
  with_server(() => {
    Station { manager, birds, leaves } = open_station()
    moths = add_moths(manager, birds)
    put_record(manager, "/seasons/wet", season_in_2040())
    booked = moths.cut(["palm"], 20, in_2040("03-02T12:00"))
    statuses = simulate(only: [], () => tasks.map_index(3, i => {
      reply = match i {
        0 => hand_over(manager, booked, leaves.study)
        1 => birds.book_at("watch", ["oak"], in_2040("03-02T12:00"))
        else => birds.cut(["palm"], 1, in_2040("03-09T12:00"))
      }

      Int(reply.status())
    }))

    expect statuses == [200, 409, 409]
  })
}

test "whatever fails, a visit is with one study or the other, and an acknowledged hand-over is kept" {
  with_server(() => {
    Station { manager, birds, leaves } = open_station()
    moths = add_moths(manager, birds)
    put_record(manager, "/seasons/wet", season_in_2040())
    booked = moths.cut(["palm"], 20, in_2040("03-02T12:00"))
    reply = simulate(() => hand_over(manager, booked, leaves.study))
    saved = manager.get("/visits").json_at("items")
    expect saved == "[{booked.body.replace(moths.study, leaves.study)}]"
      or (saved == "[{booked.body}]" and reply.end is not :status(200))
  })
}

test "a visit is ended once, and its time goes to one study at most, when they all race" {
  with_server(() => {
    Station { manager, birds, leaves } = open_station()
    booked = leaves.cut(["palm"], 20, tomorrow("09:01"), minutes: 10_080)
    wait(day + 3h)
    replies = simulate(only: [], () => tasks.map_index(4, i => match i {
      0 => end(manager, booked)
      1 => end(leaves.client, booked)
      2 => leaves.book("watch", "oak", "18:00")
      else => birds.book("watch", "oak", "18:00")
    }))

    for reply in replies[..2] { expect reply.int_at("minutes") == 180 }
    made = replies.count(it => it.status() == 201)
    expect made <= 1 and replies.count(it => it.status() == 409) == 2 - made
    expect manager.get("/visits").int_at("items.size") == 1 + made
  })
}

test "whatever fails, an acknowledged ending is kept" {
  with_server(() => {
    Station { manager, leaves, .. } = open_station()
    booked = leaves.cut(["palm"], 20, tomorrow("09:01"), minutes: 10_080)
    wait(day + 3h)
    reply = simulate(() => end(manager, booked))
    if reply.end is :status(200) { expect is_current(manager, reply) }
  })
}

fn cut_with_key(who: Researcher, i: Int) -> Reply {
  Researcher { ..who, client: keyed(who.client, "key-{i}") }.cut(["fig"], 2, tomorrow("0{i}:00"))
}

test "whatever fails, an acknowledged visit is kept and a retry doesn't book it twice" {
  with_server(() => {
    Station { manager, leaves, .. } = open_station()
    ration_cuttings(manager)
    replies = simulate(() => tasks.map_index(2, i => cut_with_key(leaves, i)))
    saved = leaves.client.get("/visits")
    for reply in replies {
      if reply.end is :status(201) { expect saved.contains(reply.text_at("id")) }
    }

    for i in 0..2 { expect cut_with_key(leaves, i).status() == 201 }
    power_loss()
    start([])
    expect leaves.client.get("/visits").int_at("items.size") == 2
    expect conflicts_in(leaves.cut(["fig"], 2, tomorrow("08:00"))) == ["too_many_cuttings fig"]
  })
}

// ## Every route

// Makes each kind of request once, so that the tests below can vary them.
fn set_up_customer(name: Str) -> Customer {
  manager = log_in("manager")
  put_record(manager, "/crane", crane_parked_at(340))
  put_record(manager, "/trees/fig", tree_at(10))
  put_record(manager, "/trees/palm", tree_at(60))
  put_record(manager, "/activities/fog", taking(:samples, reach: 10, lingers: 240))
  put_record(manager, "/activities/cut", taking(:cuttings, reach: 5, lingers: 30))
  put_record(manager, "/seasons/wet", season(tomorrow("00:00"), tomorrow("23:00")))

  quiet = json.object().put("before_minutes", 30).put("after_minutes", 0)
  study = json.object().put("name", name).object("quiet", quiet).finish()
  researcher = add_study(manager, add_researcher(manager, name), study)
  _ = researcher.client.post("/studies", study)
  asked = researcher.trip("cut", ["fig"])
    .put("cuttings_per_tree", 2)
    .put("from", tomorrow("00:00"))
    .put("until", tomorrow("23:00"))
  start =
    researcher.client.post("/workable-times", asked.finish()).text_at("workable.0.first_start")
  booked = researcher.cut(["fig", "palm"], 2, start)
  expect booked.status() == 201
  for next in [add_study(manager, researcher.client, study), researcher] {
    expect hand_over(researcher.client, booked, next.study).status() == 200
  }

  put_record(manager, "/activities/watch", taking(:nothing, reach: 3))
  expect end(researcher.client, researcher.begin_watching()).status() == 200

  expect researcher.propose_zone(["palm"], tomorrow("20:00"), 60, days: 2).status() == 201
  _ = confirmed(manager, researcher.propose_zone(["fig"], tomorrow("20:00"), 60))

  put_record(manager, "/seasons/dry", season(tomorrow("23:00"), tomorrow("23:30")))
  expect manager.delete("/seasons/dry").status() == 204
  put_record(manager, "/activities/prune", taking(:nothing, reach: 3))
  expect retire(manager, "prune").status() == 200
  put_record(manager, "/trees/plam", tree_at(60))
  expect manager.delete("/trees/plam").status() == 204
  Customer {
    people: [researcher.client],
    staff: [manager],
    staff_only: [
      "/researchers/*",
      "PUT /crane",
      "PUT DELETE /trees/*",
      "PUT POST /activities/*",
      "PUT DELETE /seasons/*",
      "/studies/:id/confirm",
      "/quiet-zones/:id/confirm",
    ],
  }
}

test "researchers can't change each other's studies and visits" {
  set_time_limit(5m)
  access_test.run(with_server, set_up_customer, [
    :shared("GET /*"),
    :shared("POST /workable-times"),
  ])
}

test "no sequence of requests breaks a rule" (seed: request_search.Seed) {
  request_search.run(with_server, seed, set_up_customer)
}
