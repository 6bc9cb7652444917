// No record is added under another spelling of a name that is in use.
import server/members
import server/saved_state
import server/scenarios { Reply, TestClient }
import /src/geometry { Position }
import /src/main
import /src/state { database, Tree }
import ./helpers/bodies { season, season_in_2040, taking, tree_at }
import ./helpers/replies { refusal }
import ./helpers/station {
  log_in, manager_settings, open_station, put_record, Station, with_server,
}

with scenarios

fn put_named(manager: TestClient, list: Str, name: Str, body: Str) -> Reply {
  manager.put("/{list}/{name.percent_encode()}", body)
}

fn recorded_as(reply: Reply) -> Text {
  expect reply.status() == 409 and reply.text_at("error") == "other_spelling"
  reply.text_at("recorded_as")
}

test "an activity or a season is corrected by its own spelling, and by no other" {
  (list, body) = each(
    ("activities", taking(:nothing, reach: 0)),
    ("seasons", season("2030-01-01T00:00:00Z", "2030-06-01T00:00:00Z")),
  )
  with_server(() => {
    manager = log_in("manager")
    for _ in 0..2 { put_record(manager, "/{list}/first", body) }

    refused = manager.put("/{list}/First", body)
    expect recorded_as(refused) == "first"
    expect manager.get("/{list}").int_at("items.size") == 1
  })
}

test "setting a tree aside by another spelling of its name is refused, and adds no second tree" {
  with_server(() => {
    manager = log_in("manager")
    put_record(manager, "/trees/{"ipê".percent_encode()}", tree_at(10))
    for name in ["ipe\u{302}", "Ipê", "ipê "] {
      refused = put_named(manager, "trees", name, tree_at(10, is_set_aside: true))
      expect recorded_as(refused) == "ipê"
    }

    expect manager.get("/trees").int_at("items.size") == 1
    put_record(manager, "/trees/ipe", tree_at(20))
  })
}

test "an invisible character or another kind of space doesn't make a new name" {
  with_server(() => {
    Station { manager, .. } = open_station()
    for name in ["ne\u{200b}st", "ne\u{ad}st", "ne\u{2060}st", "\u{feff}Nest"] {
      expect recorded_as(put_named(manager, "trees", name, tree_at(0))) == "nest"
    }

    expect put_named(manager, "trees", "big fig", tree_at(90)).json_at("added") == "true"
    for name in ["big  fig", "big\u{a0}fig", "big \u{200b} fig"] {
      expect recorded_as(put_named(manager, "trees", name, tree_at(90))) == "big fig"
    }

    for name in ["bigfig", "n\u{435}st"] {  // That's a Cyrillic letter.
      expect put_named(manager, "trees", name, tree_at(90)).json_at("added") == "true"
    }

    watching = put_named(manager, "activities", "watch\u{200b}", taking(:nothing, reach: 3))
    expect recorded_as(watching) == "watch"
    later = season_in_2040()
    expect recorded_as(put_named(manager, "seasons", "wet\u{200b}", later)) == "wet"
  })
}

// ## Twins that are already saved

// An earlier version's routes could save these.
fn save_twins() {
  with saved_state.Store = database.open() {
    members.add_admin_from_env_with("MANAGER_NAME", "MANAGER_PASSWORD", database, (draft, _) => {
      position = Position { bearing: 90, distance: 40 }
      for name in ["big fig", "big  fig"] {
        draft.state.trees.put(name, Tree { position, is_set_aside: false, cuttings_per_season: 5 })
      }
    })

    database.close()
  }
}

fn serve_with_twins() -> u8 {
  save_twins() catch _ { return 1 }
  main.main()
}

test "twins that are already saved stay, and each is corrected by its exact name" {
  scenarios.run(serve_with_twins, settings: manager_settings, () => {
    manager = log_in("manager")
    for name in ["big fig", "big  fig"] {
      corrected = put_named(manager, "trees", name, tree_at(91))
      expect corrected.status() == 200 and corrected.json_at("added") == "false"
      expect recorded_as(put_named(manager, "trees", name.upper_ascii(), tree_at(91))) == name
    }

    expect refusal(put_named(manager, "trees", "big   fig", tree_at(91))) == "409 other_spelling"
    expect manager.get("/trees").int_at("items.size") == 2
  })
}
