// Adding, reading and removing the station's records.
import server/scenarios { anonymous, day, power_loss, start, wait }
import ./helpers/bodies { season, taking, tomorrow, tree_at }
import ./helpers/replies { refusal, without_added }
import ./helpers/station { add_researcher, cancel, log_in, open_station, Station, with_server }

with scenarios

test "the manager records a tree's position" {
  with_server(() => {
    position = `{"bearing":359.9,"distance":30,"set_aside":false,"cuttings_per_season":5}`
    expect anonymous().put("/trees/fig", position).status() == 401
    expect log_in("manager").put("/trees/fig", position).body
      == `{"name":"fig","bearing":359.9,"distance":30.0,"set_aside":false,`
        + `"cuttings_per_season":5,"added":true}`
  })
}

test "a position that's out of range is refused" {
  with_server(() => {
    manager = log_in("manager")
    for wrong in [
      `{"bearing":360,"distance":40,"set_aside":false,"cuttings_per_season":5}`,
      `{"bearing":-0.1,"distance":40,"set_aside":false,"cuttings_per_season":5}`,
      `{"bearing":10.25,"distance":40,"set_aside":false,"cuttings_per_season":5}`,
      `{"bearing":10,"distance":-1,"set_aside":false,"cuttings_per_season":5}`,
      `{"bearing":10,"set_aside":false,"cuttings_per_season":5}`,
    ] {
      expect manager.put("/trees/fig", wrong).status() == 400
    }
  })
}

test "researchers read the crane, the activities and the trees, a page at a time" {
  with_server(() => {
    manager = log_in("manager")
    ann = add_researcher(manager, "ann")
    expect ann.get("/crane").status() == 404

    crane = `{"parking_bearing":340.0,"swing_reach":2.0,"swing_linger_minutes":10}`
    expect manager.put("/crane", crane).status() == 200
    expect ann.get("/crane").body == crane

    cutting = manager.put("/activities/cut", taking(:cuttings, reach: 10, lingers: 240))
    expect without_added(cutting)
      == `{"name":"cut","takes":"cuttings","reach":10.0,"linger_minutes":240,"retired":false}`
    expect ann.get("/activities").json_at("items.0") == without_added(cutting)

    for name in ["palm", "fig"] { _ = manager.put("/trees/{name}", tree_at(0)) }

    first = ann.get("/trees?limit=1")
    expect first.text_at("items.0.name") == "fig"
    expect ann.get("/trees?cursor={first.text_at("next")}").text_at("items.0.name") == "palm"
    expect ann.get("/trees?limit=1&cursor=garbled").body == first.body
  })
}

test "a PUT says that it added a record just when the name was new" {
  (list, body, corrected) = each(
    ("trees", tree_at(10), tree_at(11)),
    ("activities", taking(:nothing, reach: 10), taking(:nothing, reach: 11)),
    (
      "seasons",
      season(tomorrow("00:00"), tomorrow("10:00")),
      season(tomorrow("00:00"), tomorrow("11:00")),
    ),
  )
  with_server(() => {
    manager = log_in("manager")
    expect manager.put("/{list}/first", body).json_at("added") == "true"
    expect manager.put("/{list}/first", body).json_at("added") == "false"
    expect manager.put("/{list}/first", corrected).json_at("added") == "false"
    expect not manager.get("/{list}").contains("added")
  })
}

test "a name can't have a slash, and a time comes back in UTC" {
  with_server(() => {
    Station { manager, .. } = open_station()
    dates = season("2039-12-01T00:00:00-04:00", "2040-06-01T00:00:00Z")
    expect refusal(manager.put("/seasons/2039%2F40", dates)) == "400 odd_path"

    added = manager.put("/seasons/2039-40", dates)
    expect added.status() == 200 and added.json_at("added") == "true"
    expect added.text_at("from") == "2039-12-01T04:00:00.000Z"
  })
}

// ## Removing a tree

test "the manager removes a mistyped tree, which frees its name" {
  with_server(() => {
    Station { manager, leaves, .. } = open_station()
    set_aside = tree_at(60, is_set_aside: true)
    expect manager.put("/trees/plam", set_aside).json_at("added") == "true"
    expect manager.put("/trees/plam", set_aside).json_at("added") == "false"
    expect leaves.book("watch", "palm", "08:00").status() == 201

    expect leaves.client.delete("/trees/plam").status() == 403
    expect manager.delete("/trees/Plam").status() == 404
    expect manager.delete("/trees/plam").status() == 204
    power_loss()
    start([])
    expect manager.delete("/trees/plam").status() == 404
    expect refusal(leaves.book("watch", "plam", "12:00")) == "400 unknown"
    expect manager.put("/trees/Plam", set_aside).json_at("added") == "true"
  })
}

test "a tree can be removed once its visit is canceled, but never once it's made" {
  with_server(() => {
    Station { manager, leaves, .. } = open_station()
    booked = leaves.book_at("watch", ["fig", "palm"], tomorrow("12:00"))
    expect refusal(manager.delete("/trees/palm")) == "409 has_visits"

    is_canceled = each(true, false)
    if is_canceled {
      expect cancel(leaves.client, booked).status() == 204
      expect manager.delete("/trees/palm").status() == 204
    } else {
      wait(200 * day)  // Nothing that's booked now could clash with it.
      expect refusal(log_in("manager").delete("/trees/palm")) == "409 has_visits"
    }
  })
}
