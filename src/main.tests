// These tests run the real server on a simulated network, disk and clock, which starts on
// 2027-03-01 just after 09:00 UTC.
import json
import tasks
import server/access_test { Customer }
import server/request_search
import server/scenarios { Reply, day, power_loss, start, wait }
import ./scenes/helpers/bodies {
  crane_parked_at, in_2040, season, season_in_2040, taking, tomorrow, tree_at,
}
import ./scenes/helpers/replies { conflicts_in, ids_of, refusal }
import ./scenes/helpers/station {
  add_moths, add_researcher, add_study, confirm, confirmed, end, hand_over, is_current, keyed,
  log_in, open_station, put_record, ration_cuttings, Researcher, retire, Station, with_server,
}

with scenarios

// ## Callers at once, and failures

fn count_of(statuses: [Int], wanted: Int) -> Int { statuses.count(it => it == wanted) }

test "of three requests at once that all clash, exactly one is booked" {
  with_server(() => {
    Station { birds, leaves, .. } = open_station()
    requests = [
      (birds, "watch", "nest", "12:00"),
      (leaves, "fog", "fig", "11:00"),
      (leaves, "fog", "palm", "11:30"),
    ]
    statuses = simulate(only: [], () => {
      tasks.map(
        requests,
        ((who, activity, tree, time)) => Int(who.book(activity, tree, time).status()),
      )
    })

    expect count_of(statuses, 201) == 1 and count_of(statuses, 409) == 2
    expect birds.client.get("/visits").int_at("items.size") == 1
  })
}

test "three requests at once can't take more cuttings than the tree has" {
  with_server(() => {
    Station { manager, leaves, .. } = open_station()
    ration_cuttings(manager)
    statuses = simulate(only: [], () => {
      tasks.map_index(3, i => Int(leaves.cut(["fig"], 2, tomorrow("0{i}:00")).status()))
    })

    expect count_of(statuses, 201) == 2 and count_of(statuses, 409) == 1
  })
}

test "a tree isn't both set aside and booked for sampling, when the two race" {
  with_server(() => {
    Station { manager, leaves, .. } = open_station()
    statuses = simulate(only: [], () => tasks.map_index(2, i => {
      reply = if i == 0 {
        leaves.book("fog", "fig", "12:00")
      } else {
        manager.put("/trees/fig", tree_at(350, is_set_aside: true))
      }

      Int(reply.status())
    }))

    expect statuses == [201, 409] or statuses == [409, 200]
  })
}

test "a booking that races its activity's retirement is either refused or listed" {
  with_server(() => {
    Station { manager, leaves, .. } = open_station()
    replies = simulate(only: [], () => tasks.map_index(2, i => {
      if i == 0 { leaves.book("fog", "fig", "12:00") } else { retire(manager, "fog") }
    }))

    (booking, listed) = (replies[0], replies[1].json_at("visits_to_come"))
    if booking.status() == 201 {
      expect listed == ids_of([booking])
    } else {
      expect refusal(booking) == "409 retired" and listed == "[]"
    }
  })
}

test "a tree isn't both removed and booked, when the two race" {
  with_server(() => {
    Station { manager, leaves, .. } = open_station()
    statuses = simulate(only: [], () => tasks.map_index(2, i => {
      reply = if i == 0 { leaves.book("fog", "fig", "12:00") } else { manager.delete("/trees/fig") }
      Int(reply.status())
    }))

    expect statuses == [201, 409] or statuses == [400, 204]
  })
}

test "a zone isn't both confirmed and disturbed, when the manager races a booking" {
  with_server(() => {
    Station { manager, birds, leaves } = open_station(birds_need_quiet: false)
    zone = birds.propose_zone(["nest"], tomorrow("12:00"), 60)
    statuses = simulate(only: [], () => tasks.map_index(2, i => {
      reply = if i == 0 { leaves.book("watch", "palm", "12:00") } else { confirm(manager, zone) }
      Int(reply.status())
    }))

    expect statuses == [201, 409] or statuses == [409, 200]
  })
}

test "a zone isn't both confirmed and moved into a visit's way, when the two race" {
  with_server(() => {
    Station { manager, birds, leaves } = open_station(birds_need_quiet: false)
    zone = birds.propose_zone(["nest"], tomorrow("12:00"), 60)
    expect leaves.book("watch", "oak", "12:00").status() == 201
    statuses = simulate(only: [], () => tasks.map_index(2, i => {
      reply = if i == 0 { manager.put("/trees/nest", tree_at(320)) } else { confirm(manager, zone) }
      Int(reply.status())
    }))

    expect statuses.sorted() == [200, 409]
  })
}

test "a visit isn't both handed into quiet and disturbed, when the two race" {
  with_server(() => {
    Station { manager, birds, leaves } = open_station()
    moths = add_moths(manager, birds)
    booked = moths.book("watch", "nest", "12:00")
    statuses = simulate(only: [], () => tasks.map_index(2, i => {
      reply = if i == 0 {
        leaves.book("watch", "palm", "11:00")
      } else {
        hand_over(moths.client, booked, birds.study)
      }

      Int(reply.status())
    }))

    expect statuses == [201, 409] or statuses == [409, 200]
  })
}

test "nobody takes a visit's time or its cuttings while it's handed over" {
  with_server(() => {
    Station { manager, birds, leaves } = open_station()
    moths = add_moths(manager, birds)
    put_record(manager, "/seasons/wet", season_in_2040())
    booked = moths.cut(["palm"], 20, in_2040("03-02T12:00"))
    statuses = simulate(only: [], () => tasks.map_index(3, i => {
      reply = match i {
        0 => hand_over(manager, booked, leaves.study)
        1 => birds.book_at("watch", ["oak"], in_2040("03-02T12:00"))
        else => birds.cut(["palm"], 1, in_2040("03-09T12:00"))
      }

      Int(reply.status())
    }))

    expect statuses == [200, 409, 409]
  })
}

test "whatever fails, a visit is with one study or the other, and an acknowledged hand-over is kept" {
  with_server(() => {
    Station { manager, birds, leaves } = open_station()
    moths = add_moths(manager, birds)
    put_record(manager, "/seasons/wet", season_in_2040())
    booked = moths.cut(["palm"], 20, in_2040("03-02T12:00"))
    reply = simulate(() => hand_over(manager, booked, leaves.study))
    saved = manager.get("/visits").json_at("items")
    expect saved == "[{booked.body.replace(moths.study, leaves.study)}]"
      or (saved == "[{booked.body}]" and reply.end is not :status(200))
  })
}

test "a visit is ended once, and its time goes to one study at most, when they all race" {
  with_server(() => {
    Station { manager, birds, leaves } = open_station()
    booked = leaves.cut(["palm"], 20, tomorrow("09:01"), minutes: 10_080)
    wait(day + 3h)
    replies = simulate(only: [], () => tasks.map_index(4, i => match i {
      0 => end(manager, booked)
      1 => end(leaves.client, booked)
      2 => leaves.book("watch", "oak", "18:00")
      else => birds.book("watch", "oak", "18:00")
    }))

    for reply in replies[..2] { expect reply.int_at("minutes") == 180 }
    made = replies.count(it => it.status() == 201)
    expect made <= 1 and replies.count(it => it.status() == 409) == 2 - made
    expect manager.get("/visits").int_at("items.size") == 1 + made
  })
}

test "whatever fails, an acknowledged ending is kept" {
  with_server(() => {
    Station { manager, leaves, .. } = open_station()
    booked = leaves.cut(["palm"], 20, tomorrow("09:01"), minutes: 10_080)
    wait(day + 3h)
    reply = simulate(() => end(manager, booked))
    if reply.end is :status(200) { expect is_current(manager, reply) }
  })
}

fn cut_with_key(who: Researcher, i: Int) -> Reply {
  Researcher { ..who, client: keyed(who.client, "key-{i}") }.cut(["fig"], 2, tomorrow("0{i}:00"))
}

test "whatever fails, an acknowledged visit is kept and a retry doesn't book it twice" {
  with_server(() => {
    Station { manager, leaves, .. } = open_station()
    ration_cuttings(manager)
    replies = simulate(() => tasks.map_index(2, i => cut_with_key(leaves, i)))
    saved = leaves.client.get("/visits")
    for reply in replies {
      if reply.end is :status(201) { expect saved.contains(reply.text_at("id")) }
    }

    for i in 0..2 { expect cut_with_key(leaves, i).status() == 201 }
    power_loss()
    start([])
    expect leaves.client.get("/visits").int_at("items.size") == 2
    expect conflicts_in(leaves.cut(["fig"], 2, tomorrow("08:00"))) == ["too_many_cuttings fig"]
  })
}

// ## Every route

// Makes each kind of request once, so that the tests below can vary them.
fn set_up_customer(name: Str) -> Customer {
  manager = log_in("manager")
  put_record(manager, "/crane", crane_parked_at(340))
  put_record(manager, "/trees/fig", tree_at(10))
  put_record(manager, "/trees/palm", tree_at(60))
  put_record(manager, "/activities/fog", taking(:samples, reach: 10, lingers: 240))
  put_record(manager, "/activities/cut", taking(:cuttings, reach: 5, lingers: 30))
  put_record(manager, "/seasons/wet", season(tomorrow("00:00"), tomorrow("23:00")))

  quiet = json.object().put("before_minutes", 30).put("after_minutes", 0)
  study = json.object().put("name", name).object("quiet", quiet).finish()
  researcher = add_study(manager, add_researcher(manager, name), study)
  _ = researcher.client.post("/studies", study)
  asked = researcher.trip("cut", ["fig"])
    .put("cuttings_per_tree", 2)
    .put("from", tomorrow("00:00"))
    .put("until", tomorrow("23:00"))
  start =
    researcher.client.post("/workable-times", asked.finish()).text_at("workable.0.first_start")
  booked = researcher.cut(["fig", "palm"], 2, start)
  expect booked.status() == 201
  for next in [add_study(manager, researcher.client, study), researcher] {
    expect hand_over(researcher.client, booked, next.study).status() == 200
  }

  put_record(manager, "/activities/watch", taking(:nothing, reach: 3))
  expect end(researcher.client, researcher.begin_watching()).status() == 200

  expect researcher.propose_zone(["palm"], tomorrow("20:00"), 60, days: 2).status() == 201
  _ = confirmed(manager, researcher.propose_zone(["fig"], tomorrow("20:00"), 60))

  put_record(manager, "/seasons/dry", season(tomorrow("23:00"), tomorrow("23:30")))
  expect manager.delete("/seasons/dry").status() == 204
  put_record(manager, "/activities/prune", taking(:nothing, reach: 3))
  expect retire(manager, "prune").status() == 200
  put_record(manager, "/trees/plam", tree_at(60))
  expect manager.delete("/trees/plam").status() == 204
  Customer {
    people: [researcher.client],
    staff: [manager],
    staff_only: [
      "/researchers/*",
      "PUT /crane",
      "PUT DELETE /trees/*",
      "PUT POST /activities/*",
      "PUT DELETE /seasons/*",
      "/studies/:id/confirm",
      "/quiet-zones/:id/confirm",
    ],
  }
}

test "researchers can't change each other's studies and visits" {
  set_time_limit(5m)
  access_test.run(with_server, set_up_customer, [
    :shared("GET /*"),
    :shared("POST /workable-times"),
  ])
}

test "no sequence of requests breaks a rule" (seed: request_search.Seed) {
  request_search.run(with_server, seed, set_up_customer)
}
