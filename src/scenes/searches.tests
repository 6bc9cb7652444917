// Finding workable times, and being told what's in the way.
import json
import time
import server/scenarios { day }
import ./helpers/bodies { in_2040, proposal, tomorrow, tree_at }
import ./helpers/replies { conflicts_in, starts_in, studies_in }
import ./helpers/station {
  add_frogs, add_inga, open_station, put_record, Researcher, Station, with_server,
}

with scenarios

test "a search gives the starts that work, and what rules out the rest" {
  with_server(() => {
    Station { birds, leaves, .. } = open_station()
    expect birds.book("watch", "nest", "12:00").status() == 201
    found = leaves.search("fog", "fig", tomorrow("04:00"), tomorrow("18:00"))
    expect starts_in(found, "workable") == ["03-02T04:00 03-02T05:00", "03-02T13:15 03-02T17:00"]
    expect conflicts_in(found) == ["crane_in_use of birds", "would_disturb work nest of birds"]

    none_work = leaves.search("fog", "palm", tomorrow("09:00"), tomorrow("11:00"))
    expect starts_in(none_work, "workable").is_empty()
    expect conflicts_in(none_work) == ["would_disturb swing nest of birds"]
  })
}

test "a search leaves out the past, and needs a window that holds the visit" {
  with_server(() => {
    Station { leaves, .. } = open_station()
    today = leaves.search("fog", "fig", "2027-03-01T04:00:00-04:00", "2027-03-01T08:00:00-04:00")
    expect starts_in(today, "workable") == ["03-01T09:01 03-01T11:00"]
      and conflicts_in(today) == ["in_the_past"]

    expect starts_in(leaves.search("fog", "fig", tomorrow("09:00"), tomorrow("10:00")), "workable")
      == ["03-02T09:00 03-02T09:00"]
    for until in [tomorrow("08:00"), tomorrow("09:59"), "2028-03-02T09:01:00Z"] {
      expect leaves.search("fog", "fig", tomorrow("09:00"), until).text_at("field") == "until"
    }
  })
}

test "a reply lists and counts every reason, even if they rule out the same start" {
  with_server(() => {
    Station { birds, leaves, .. } = open_station()
    expect birds.book("watch", "nest", "12:00").status() == 201
    found = leaves.search("fog", "nest", tomorrow("12:00"), tomorrow("13:00"))
    for reply in [found, leaves.book("fog", "nest", "12:00")] {
      expect conflicts_in(reply) == [
        "set_aside nest",
        "crane_in_use of birds",
        "would_disturb work nest of birds",
        "would_disturb swing nest of birds",
      ]
      expect reply.int_at("conflict_count") == 4
    }
  })
}

// ## The studies in the way

test "a busy study doesn't hide another" {
  set_time_limit(120s)
  with_server(() => {
    Station { manager, birds, leaves } = open_station()
    frogs = add_frogs(manager, needs_quiet: true)
    add_inga(manager)
    new_year = time.parse(in_2040("01-01T12:00")) else panic("it's a time")
    for i in 0..250 {
      expect birds.book_at("watch", ["nest"], time.format(new_year + i * day)).status() == 201
    }

    expect frogs.book_at("watch", ["inga"], in_2040("12-01T12:00")).status() == 201
    found = leaves.search("watch", "palm", in_2040("01-01T00:00"), in_2040("12-31T00:00"))
    expect found.int_at("conflicts.size") == 200 and found.int_at("conflict_count") == 502
    expect studies_in(found) == ["birds 500 nest", "frogs 2 inga"]
  })
}

test "the asker's own study can be in the way, and a conflict with no study names none" {
  with_server(() => {
    Station { leaves, .. } = open_station()
    expect leaves.book_at("watch", ["palm"], in_2040("03-02T12:00")).status() == 201
    refused = leaves.book_at("watch", ["palm"], in_2040("03-02T12:00"))
    expect refused.status() == 409
    expect refused.json_at("studies_in_the_way").replace(leaves.study, "ID")
      == `[{"id":"ID","name":"leaves","researcher":"bo","conflict_count":1,"trees":[]}]`

    free = leaves.search("watch", "palm", in_2040("03-05T00:00"), in_2040("03-06T00:00"))
    past = leaves.book_at("watch", ["palm"], "2026-03-02T12:00:00Z")
    for reply in [free, past] { expect reply.json_at("studies_in_the_way") == "[]" }
  })
}

test "a study's entry has the trees whose quiet would be broken, on either side" {
  with_server(() => {
    Station { manager, birds, .. } = open_station()
    frogs = add_frogs(manager, needs_quiet: true)
    add_inga(manager)
    expect frogs.book_at("watch", ["palm", "inga"], tomorrow("12:00")).status() == 201
    expect studies_in(birds.book("watch", "nest", "14:00")) == ["frogs 1 nest"]
    expect studies_in(birds.book_at("watch", ["nest", "inga"], tomorrow("11:00")))
      == ["frogs 4 inga nest"]
  })
}

test "studies and their trees are in the order of the list of trees, and namesakes go by id" {
  with_server(() => {
    Station { manager, leaves, .. } = open_station()
    names: List<Text> = ["é", "b", "a9", "Z", "a10", "a b", "a", "🌴", "ﬁr"]
    for name in names {
      put_record(manager, "/trees/{name.percent_encode()}", tree_at(20))
    }

    // The last to be proposed is the first on the calendar.
    ids = (names + ["Z"]).map(
      name => manager.post("/studies", proposal(name, needs_quiet: true)).text_at("id")
    )
    for i, study in ids {
      expect manager.post("/studies/{study}/confirm", "").status() == 200
      booked =
        Researcher { client: manager, study }.book_at("watch", names, in_2040("03-{20 - i}T12:00"))
      expect booked.status() == 201
    }

    listed =
      json.parse(manager.get("/trees").body).at("items").items().map(it => it.at("name").text())
    in_order = listed.filter(name => names.has(name))
    found = leaves.search("watch", "palm", in_2040("03-01T00:00"), in_2040("04-01T00:00"))
    expect studies_in(found) == (["Z"] + in_order).map(name => "{name} 2 {in_order.join(" ")}")
    expect found.text_at("studies_in_the_way.0.id") < found.text_at("studies_in_the_way.1.id")
  })
}
