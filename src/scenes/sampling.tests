// What may be taken from a tree.
import server/scenarios { day, wait }
import ./helpers/bodies { season, taking, tomorrow, tree_at }
import ./helpers/replies { conflict_message, conflicts_in, starts_in, without_added }
import ./helpers/station {
  cancel, log_in, open_station, put_record, ration_cuttings, Station, with_server,
}

with scenarios

// ## Trees that are set aside

test "a tree that's set aside can be watched, but never sampled" {
  with_server(() => {
    Station { manager, leaves, .. } = open_station()
    put_record(manager, "/trees/fig", tree_at(350, is_set_aside: true))
    expect conflicts_in(leaves.book("fog", "fig", "12:00")) == ["set_aside fig"]
    found = leaves.search("fog", "fig", tomorrow("04:00"), tomorrow("18:00"))
    expect starts_in(found, "workable").is_empty() and conflicts_in(found) == ["set_aside fig"]

    expect leaves.book("watch", "fig", "12:00").status() == 201
    sampling = taking(:samples, reach: 3)
    expect manager.put("/activities/watch", sampling).status() == 409
  })
}

test "a tree can't be set aside until the visits that sample it are over" {
  with_server(() => {
    Station { manager, leaves, .. } = open_station()
    booked = leaves.book("fog", "fig", "09:00")
    refused = manager.put("/trees/fig", tree_at(350, is_set_aside: true))
    expect refused.status() == 409 and refused.text_at("stranded.0.visit") == booked.text_at("id")
    expect manager.get("/trees").json_at("items.0.set_aside") == "false"

    wait(day + 59m)
    expect manager.put("/trees/fig", tree_at(350, is_set_aside: true)).status() == 409
    wait(1m)
    expect manager.put("/trees/fig", tree_at(350, is_set_aside: true)).status() == 200
  })
}

// ## Seasons and cuttings

test "the manager records seasons that don't overlap" {
  with_server(() => {
    manager = log_in("manager")
    wet = manager.put("/seasons/wet", season(tomorrow("00:00"), tomorrow("12:00")))
    expect manager.get("/seasons").json_at("items") == "[{without_added(wet)}]"

    overlapping = season(tomorrow("11:59"), tomorrow("20:00"))
    expect conflict_message(manager.put("/seasons/dry", overlapping))
      == "That overlaps another season."
    expect manager.put("/seasons/dry", season(tomorrow("20:00"), tomorrow("20:00"))).status() == 400
    expect manager.delete("/seasons/wet").status() == 204
    expect manager.delete("/seasons/wet").status() == 404
    expect manager.put("/seasons/dry", overlapping).status() == 200
  })
}

test "all studies share a tree's count, which starts again each season" {
  with_server(() => {
    Station { manager, birds, leaves } = open_station()
    ration_cuttings(manager)
    first = birds.cut(["fig"], 3, tomorrow("01:00"))
    expect first.text_at("season") == "wet" and first.int_at("cuttings_per_tree") == 3
    refused = leaves.cut(["palm", "fig"], 3, tomorrow("06:00"))
    expect conflicts_in(refused) == ["too_many_cuttings fig"]
    expect refused.text_at("conflicts.0.season") == "wet"

    expect leaves.cut(["palm", "fig"], 2, tomorrow("06:00")).status() == 201
    expect conflicts_in(leaves.cut(["fig"], 1, tomorrow("08:00"))) == ["too_many_cuttings fig"]
    expect leaves.cut(["fig"], 5, tomorrow("14:00")).text_at("season") == "dry"
    expect cancel(birds.client, first).status() == 204
    expect leaves.cut(["fig"], 3, tomorrow("08:00")).status() == 201
  })
}

test "cuttings are only offered and booked wholly inside a season that has room" {
  with_server(() => {
    Station { manager, leaves, .. } = open_station()
    ration_cuttings(manager)
    for time in ["11:01", "13:59"] {
      expect conflicts_in(leaves.cut(["fig"], 1, tomorrow(time))) == ["out_of_season"]
    }

    asked = leaves.trip("cut", ["fig"])
      .put("cuttings_per_tree", 3)
      .put("from", tomorrow("09:00"))
      .put("until", tomorrow("23:00"))
      .finish()
    expect starts_in(leaves.client.post("/workable-times", asked), "workable")
      == ["03-02T09:00 03-02T11:00", "03-02T14:00 03-02T19:00"]
    expect leaves.cut(["fig"], 3, tomorrow("01:00")).status() == 201
    expect starts_in(leaves.client.post("/workable-times", asked), "workable")
      == ["03-02T14:00 03-02T19:00"]

    put_record(manager, "/trees/palm", tree_at(60, is_set_aside: true))
    expect conflicts_in(leaves.cut(["fig", "palm"], 1, tomorrow("14:00"))) == ["set_aside palm"]
  })
}

test "the manager can't undercut booked cuttings, until their season is over" {
  with_server(() => {
    Station { manager, leaves, .. } = open_station()
    ration_cuttings(manager)
    booked = leaves.cut(["fig"], 4, tomorrow("10:00"))
    outside = "That would leave booked cuttings outside their season."
    expect conflict_message(manager.delete("/seasons/wet")) == outside
    shorter = season(tomorrow("00:00"), tomorrow("10:59"))
    expect conflict_message(manager.put("/seasons/wet", shorter)) == outside
    put_record(manager, "/trees/fig", tree_at(350, cuttings: 4))

    wait(day + 179m)
    refused = manager.put("/trees/fig", tree_at(350, cuttings: 3))
    expect refused.text_at("stranded.0.visit") == booked.text_at("id")
    wait(1m)
    put_record(manager, "/trees/fig", tree_at(350, cuttings: 3))
  })
}

test "a season that's over can't be reopened with more cuttings than a tree now allows" {
  with_server(() => {
    Station { manager, leaves, .. } = open_station()
    ration_cuttings(manager)
    expect leaves.cut(["fig"], 4, tomorrow("10:00")).status() == 201
    wait(day + 3h)
    put_record(manager, "/trees/fig", tree_at(350, cuttings: 3))
    put_record(manager, "/seasons/wet", season(tomorrow("01:00"), tomorrow("12:00")))  // still over
    longer = season(tomorrow("00:00"), tomorrow(each("12:01", "14:00")))
    expect conflict_message(manager.put("/seasons/wet", longer))
      == "That season has more cuttings than a tree's count now allows."
    put_record(manager, "/trees/fig", tree_at(350, cuttings: 4))
    put_record(manager, "/seasons/wet", longer)
  })
}
