// Quiet zones. No study here needs quiet around its visits, so only a zone protects a tree.
import server/scenarios { anonymous, day, power_loss, start, wait }
import ./helpers/bodies { in_2040, proposal, tomorrow, tree_at }
import ./helpers/replies {
  conflict_message, conflicts_in, refusal, starts_in, studies_in, visits_in,
}
import ./helpers/station {
  add_drilling, add_frogs, add_inga, add_researcher, add_study, cancel, confirm, confirmed, log_in,
  open_station, path_of, put_record, Researcher, Station, with_server,
}

with scenarios

// ## Proposing, reading and removing a zone

test "anyone reads a zone, and zones are listed by start, a page at a time" {
  with_server(() => {
    Station { manager, birds, leaves } = open_station(birds_need_quiet: false)
    dawn = birds.propose_dawn()
    expect dawn.status() == 201
    expect dawn.body.replace(dawn.text_at("id"), "ID").replace(birds.study, "BIRDS")
      == `{"id":"ID","study":"BIRDS","trees":["nest"],"start":"2040-03-01T09:00:00.000Z",`
        + `"minutes":120,"days":3,"confirmed":false,"visits_in_the_way":[]}`
    expect leaves.client.get(path_of(dawn)).body == dawn.body
    expect anonymous().get(path_of(dawn)).status() == 401

    earlier =
      manager.post("/quiet-zones", birds.zone(["oak", "fig"], tomorrow("09:00"), 1).finish())
    expect earlier.int_at("days") == 1 and earlier.json_at("trees") == `["oak","fig"]`
    first = leaves.client.get("/quiet-zones?limit=1")
    expect first.text_at("items.0.id") == earlier.text_at("id")
    second = leaves.client.get("/quiet-zones?cursor={first.text_at("next")}")
    expect second.text_at("items.0.id") == dawn.text_at("id") and second.json_at("next") == "null"
  })
}

test "a zone keeps its tree and its study, until its researcher or the manager removes it" {
  with_server(() => {
    Station { manager, birds, leaves } = open_station(birds_need_quiet: false)
    expect Researcher { ..leaves, study: birds.study }.propose_dawn().status() == 403
    for client in [birds.client, manager] {
      dawn = birds.propose_dawn()
      expect refusal(manager.delete("/trees/nest")) == "409 has_zones"
      expect refusal(client.delete("/studies/{birds.study}")) == "409 has_zones"

      booked = birds.book("watch", "nest", "12:00")
      expect refusal(manager.delete("/trees/nest")) == "409 has_visits"
      expect refusal(client.delete("/studies/{birds.study}")) == "409 has_visits"
      expect cancel(client, booked).status() == 204

      expect leaves.client.delete(path_of(dawn)).status() == 403
      expect client.delete(path_of(dawn)).status() == 204
      expect client.delete(path_of(dawn)).status() == 404
      expect client.get(path_of(dawn)).status() == 404
    }

    expect manager.delete("/trees/nest").status() == 204
    expect birds.client.delete("/studies/{birds.study}").status() == 204
  })
}

test "a proposal that's wrong is refused with its field, and so is an unconfirmed study's" {
  with_server(() => {
    Station { birds, .. } = open_station(birds_need_quiet: false)
    good = birds.zone(["nest", "fig"], in_2040("03-01T09:00"), 120).put("days", 2).finish()
    for (field, right, wrong) in [
      ("study", birds.study[..], "nothing"),
      ("trees[1]", `"fig"`, `"teak"`),
      ("trees", `"fig"`, `"nest"`),
      ("trees", `"nest","fig"`, ""),
      ("start", "09:00:00", "09:00:30"),
      ("minutes", `"minutes":120`, `"minutes":0`),
      ("minutes", `"minutes":120`, `"minutes":1440`),
      ("minutes", `"minutes":120,"days":2`, `"minutes":527041`),
      ("days", `"days":2`, `"days":0`),
      ("days", `"days":2`, `"days":367`),
    ] {
      refused = birds.client.post("/quiet-zones", good.replace(right, wrong))
      expect refused.status() == 400 and refused.text_at("field") == field
    }

    expect birds.propose_zone(["nest"], "9000-01-01T00:00:00Z", 1_439, days: 366).status() == 201
    unconfirmed = birds.client.post("/studies", proposal("ants")).text_at("id")
    expect refusal(Researcher { ..birds, study: unconfirmed }.propose_dawn()) == "409 not_confirmed"
  })
}

test "a zone is proposed only if some of its quiet comes after the present minute" {
  with_server(() => {
    Station { birds, .. } = open_station(birds_need_quiet: false)
    expect refusal(birds.propose_zone(["nest"], "2020-03-01T09:00:00Z", 120, days: 3))
      == "409 is_over"
    wait(day)
    expect refusal(birds.propose_zone(["nest"], tomorrow("08:00"), 61)) == "409 is_over"
    expect birds.propose_zone(["nest"], tomorrow("08:00"), 62).status() == 201
    expect birds.propose_zone(["nest"], tomorrow("08:00"), 1, days: 2).status() == 201
  })
}

test "a zone is proposed and confirmed before the crane is recorded" {
  with_server(() => {
    manager = log_in("manager")
    put_record(manager, "/trees/nest", tree_at(0))
    _ = confirmed(
      manager,
      add_study(manager, add_researcher(manager, "ann"), proposal("birds")).propose_dawn(),
    )
  })
}

test "a study has at most 100 zones, counting those that are over" {
  with_server(() => {
    Station { manager, birds, .. } = open_station(birds_need_quiet: false)
    frogs = add_frogs(manager, needs_quiet: false)
    over = birds.propose_zone(["nest"], tomorrow("08:00"), 1)
    wait(day)
    for _ in 0..99 { expect birds.propose_dawn().status() == 201 }
    expect conflict_message(birds.propose_dawn()) == "The study has too many zones."
    expect frogs.propose_dawn().status() == 201

    expect birds.client.delete(path_of(over)).status() == 204
    expect birds.propose_dawn().status() == 201
  })
}

// ## Confirming a zone

test "a zone shows the other studies' visits that disturb it, earliest first, and afresh" {
  with_server(() => {
    Station { manager, birds, leaves } = open_station(birds_need_quiet: false)
    frogs = add_frogs(manager, needs_quiet: false)
    add_inga(manager)
    add_drilling(manager)
    swings_over = frogs.book_at("watch", ["palm"], in_2040("03-03T10:59"))
    lingers = leaves.book_at("drill", ["palm"], in_2040("03-02T04:01"))  // Its swing doesn't.
    expect leaves.book_at("drill", ["palm"], in_2040("03-01T04:00")).status() == 201
    expect leaves.book_at("watch", ["oak"], in_2040("03-01T09:00")).status() == 201
    expect birds.book_at("watch", ["nest"], in_2040("03-01T10:00")).status() == 201

    zone = birds.propose_zone(["palm", "nest", "inga"], in_2040("03-01T09:00"), 120, days: 3)
    later = (swings_over.text_at("id"), Text("frogs inga nest palm"))
    expect visits_in(zone) == [(lingers.text_at("id"), "leaves inga palm"), later]
    expect zone.json_at("visits_in_the_way.0.study").replace(leaves.study, "ID")
      == `{"id":"ID","name":"leaves","researcher":"bo"}`

    expect cancel(leaves.client, lingers).status() == 204
    expect visits_in(frogs.client.get(path_of(zone))) == [later]
    expect not frogs.client.get("/quiet-zones").contains("visits_in_the_way")
  })
}

test "a zone protects nothing until the manager confirms it, which takes a clear calendar" {
  with_server(() => {
    Station { manager, birds, leaves } = open_station(birds_need_quiet: false)
    dawn = birds.propose_dawn()
    booked = leaves.book_at("watch", ["palm"], in_2040("03-02T10:00"))
    expect confirm(birds.client, dawn).status() == 403
    disturbed = confirm(manager, dawn)
    expect refusal(disturbed) == "409 disturbed"
    expect visits_in(disturbed) == [(booked.text_at("id"), "leaves nest")]
    expect manager.get(path_of(dawn)).json_at("confirmed") == "false"

    expect cancel(leaves.client, booked).status() == 204
    for _ in 0..2 {
      done = confirm(manager, dawn)
      expect done.status() == 200 and done.body == dawn.body.replace(":false", ":true")
    }

    refused = leaves.book_at("watch", ["palm"], in_2040("03-02T10:00"))
    expect refused.status() == 409
      and conflicts_in(refused) == ["would_disturb swing nest of birds"]
    expect refused.text_at("conflicts.0.zone") == dawn.text_at("id")
    expect not refused.body.contains(`"visit"`)
    expect starts_in(refused, "conflicts") == ["03-02T07:51 03-02T10:59"]
    for time in ["03-02T07:50", "03-02T11:00"] {
      expect leaves.book_at("watch", ["palm"], in_2040(time)).status() == 201
    }

    expect birds.client.delete(path_of(dawn)).status() == 204
    expect confirm(manager, dawn).status() == 404
    expect leaves.book_at("watch", ["palm"], in_2040("03-02T10:00")).status() == 201
  })
}

// ## A zone in force

test "a search goes around each repeat, with a conflict for each cause" {
  with_server(() => {
    Station { manager, birds, leaves } = open_station(birds_need_quiet: false)
    add_inga(manager)
    add_drilling(manager)
    _ = confirmed(manager, birds.propose_dawn())
    found = leaves.search("drill", "inga", in_2040("03-01T00:00"), in_2040("03-05T00:00"))
    expect starts_in(found, "workable") == [
      "03-01T00:00 03-01T04:00",
      "03-01T11:00 03-02T04:00",
      "03-02T11:00 03-03T04:00",
      "03-03T11:00 03-04T23:00",
    ]
    expect starts_in(found, "conflicts").first_items(3)
      == ["03-01T04:01 03-01T10:59", "03-01T07:51 03-01T10:59", "03-02T04:01 03-02T10:59"]
    expect found.int_at("conflict_count") == 6 and studies_in(found) == ["birds 6 nest"]
  })
}

test "a zone leaves the crane free, lets its own study in, and overlaps other zones" {
  with_server(() => {
    Station { manager, birds, leaves } = open_station(birds_need_quiet: false)
    frogs = add_frogs(manager, needs_quiet: false)
    _ = confirmed(manager, birds.propose_dawn())
    expect leaves.book_at("watch", ["oak"], in_2040("03-01T09:00")).status() == 201
    expect birds.book_at("watch", ["nest"], in_2040("03-02T09:00")).status() == 201

    shared_dawn = confirmed(manager, frogs.propose_zone(["nest"], in_2040("03-03T09:00"), 120))
    refused = birds.book_at("watch", ["nest"], in_2040("03-03T09:00"))
    expect conflicts_in(refused)
      == ["would_disturb work nest of frogs", "would_disturb swing nest of frogs"]
    for i in 0..2 {
      expect refused.text_at("conflicts.{i}.zone") == shared_dawn.text_at("id")
    }
  })
}

test "a year of quiet outlasts a power failure, and ends on the minute" {
  with_server(() => {
    Station { manager, leaves, .. } = open_station(birds_need_quiet: false)
    frogs = add_frogs(manager, needs_quiet: false)
    add_inga(manager)
    _ = confirmed(manager, frogs.propose_zone(["inga"], in_2040("01-01T00:00"), 527_040))
    power_loss()
    start([])
    expect leaves.book_at("watch", ["palm"], in_2040("12-31T23:59")).status() == 409
    expect leaves.book_at("watch", ["palm"], "2041-01-01T00:00:00Z").status() == 201
  })
}

test "a visit that's over is in the way while it lingers into quiet that's still to come" {
  with_server(() => {
    Station { manager, birds, leaves } = open_station(birds_need_quiet: false)
    add_inga(manager)
    add_drilling(manager)
    drilled = leaves.drill_and_leave("inga")
    for time in ["09:00", "13:00"] {
      zone = birds.propose_zone(["nest"], tomorrow(time), 1_440)
      expect visits_in(zone) == [(drilled.text_at("id"), "leaves nest")]
      expect refusal(confirm(manager, zone)) == "409 disturbed"
    }

    _ = confirmed(manager, birds.propose_zone(["nest"], tomorrow("13:01"), 1_440))
    _ = confirmed(manager, birds.propose_zone(["nest"], tomorrow("09:00"), 1, days: 2))
  })
}

test "quiet that has passed rules out nothing, though its zone stays" {
  with_server(() => {
    Station { manager, birds, leaves } = open_station(birds_need_quiet: false)
    over = birds.propose_zone(["nest"], tomorrow("08:00"), 61)
    _ = confirmed(manager, birds.propose_zone(["nest"], tomorrow("06:00"), 240))
    wait(day)
    expect confirm(manager, over).status() == 200
    found = leaves.search("watch", "palm", tomorrow("00:00"), tomorrow("12:00"))
    expect conflicts_in(found) == ["in_the_past", "would_disturb swing nest of birds"]
    expect starts_in(found, "conflicts")[1] == "03-02T07:52 03-02T09:59"
    expect manager.get("/quiet-zones").int_at("items.size") == 2
  })
}
