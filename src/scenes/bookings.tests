// Booking and canceling visits.
import server/scenarios { day, wait }
import ./helpers/bodies { proposal, taking, tomorrow, tree_at }
import ./helpers/replies { conflicts_in, starts_in }
import ./helpers/station {
  add_researcher, add_study, cancel, log_in, open_station, put_record, Researcher, Station,
  with_server,
}

with scenarios

test "a booked visit shows its quiet period, and the calendar is in order" {
  with_server(() => {
    Station { birds, leaves, .. } = open_station()
    booked = birds.book("watch", "nest", "12:00")
    expect booked.status() == 201
    expect booked.text_at("quiet_period.from") == tomorrow("10:00")
    expect booked.text_at("quiet_period.until") == tomorrow("13:15")
    expect leaves.client.get("/visits/{booked.text_at("id")}").body == booked.body

    earlier = leaves.book("fog", "oak", "11:00")
    expect leaves.client.get("/visits").json_at("items") == "[{earlier.body},{booked.body}]"
    expect leaves.client.get("/visits?from={tomorrow("11:01")}").json_at("items")
      == "[{booked.body}]"
  })
}

test "a visit can't disturb a quiet period from before it or from after it" {
  with_server(() => {
    Station { birds, leaves, .. } = open_station()
    booked = birds.book("watch", "nest", "12:00")
    for time in ["05:01", "13:14"] {
      refused = leaves.book("fog", "fig", time)
      expect refused.status() == 409
      expect conflicts_in(refused) == ["would_disturb work nest of birds"]
      expect refused.text_at("conflicts.0.visit") == booked.text_at("id")
      expect refused.text_at("conflicts.0.study.researcher") == "ann"
      expect refused.text_at("conflicts.0.first_start") == tomorrow("05:01")
      expect refused.text_at("conflicts.0.last_start") == tomorrow("13:14")
    }

    for time in ["05:00", "13:15"] { expect leaves.book("fog", "fig", time).status() == 201 }
  })
}

test "a quiet period can't be booked where a booked visit would disturb it" {
  with_server(() => {
    Station { birds, leaves, .. } = open_station()
    expect leaves.book("fog", "fig", "08:00").status() == 201
    for time in ["06:46", "14:59"] {
      expect conflicts_in(birds.book("watch", "nest", time))
        == ["would_be_disturbed work nest of leaves"]
    }

    for time in ["06:45", "15:00"] { expect birds.book("watch", "nest", time).status() == 201 }
  })
}

test "a swing across north disturbs the nest, and the crane takes one visit at a time" {
  with_server(() => {
    Station { birds, leaves, .. } = open_station()
    expect birds.book("watch", "nest", "12:00").status() == 201
    expect conflicts_in(leaves.book("fog", "palm", "10:30"))
      == ["would_disturb swing nest of birds"]
    expect conflicts_in(leaves.book("fog", "oak", "11:01")) == ["crane_in_use of birds"]
    expect leaves.book("fog", "oak", "11:00").status() == 201
  })
}

test "a request that's wrong is refused with its field" {
  with_server(() => {
    Station { leaves, .. } = open_station()
    good = leaves.trip("fog", ["fig", "palm"]).put("start", tomorrow("12:00")).finish()
    for (field, right, wrong) in [
      ("study", leaves.study[..], "nothing"),
      ("activity", "fog", "dance"),
      ("trees[1]", "palm", "teak"),
      ("trees", "palm", "fig"),
      ("trees", `"fig","palm"`, ""),
      ("minutes", `"minutes":60`, `"minutes":0`),
      ("cuttings_per_tree", "fog", "cut"),
      ("cuttings_per_tree", `"fog"`, `"fog","cuttings_per_tree":1`),
      ("start", "12:00:00", "12:00:30"),
      ("start", "2027-", "9999-"),
    ] {
      refused = leaves.client.post("/visits", good.replace(right, wrong))
      expect refused.status() == 400 and refused.text_at("field") == field
    }

    expect conflicts_in(leaves.client.post("/visits", good.replace("2027-", "2026-")))
      == ["in_the_past"]
  })
}

test "a researcher books only for a study of their own that's confirmed" {
  with_server(() => {
    Station { birds, leaves, .. } = open_station()
    expect Researcher { ..leaves, study: birds.study }.book("fog", "fig", "12:00").status() == 403
    proposed = Researcher {
      ..leaves,
      study: leaves.client.post("/studies", proposal("ants")).text_at("id"),
    }

    expect proposed.book("fog", "fig", "12:00").text_at("error") == "not_confirmed"

    expect leaves.book("fog", "fig", "12:00").status() == 201
    expect leaves.client.delete("/studies/{leaves.study}").text_at("error") == "has_visits"
  })
}

test "nothing is offered or booked until the crane is recorded" {
  with_server(() => {
    manager = log_in("manager")
    put_record(manager, "/trees/fig", tree_at(350))
    put_record(manager, "/activities/watch", taking(:nothing, reach: 0))
    leaves = add_study(manager, add_researcher(manager, "bo"), proposal("leaves"))
    expect leaves.book("watch", "fig", "12:00").text_at("error") == "no_crane"
    expect leaves.search("watch", "fig", tomorrow("04:00"), tomorrow("18:00")).text_at("error")
      == "no_crane"
  })
}

test "the next minute can be booked, and the present one can't" {
  with_server(() => {
    Station { leaves, .. } = open_station()
    wait(day + 59s)
    expect conflicts_in(leaves.book("fog", "fig", "09:00")) == ["in_the_past"]
    expect leaves.book("fog", "fig", "09:01").status() == 201
  })
}

test "the crane goes to the trees in the order that's asked for" {
  with_server(() => {
    Station { manager, birds, leaves } = open_station()
    put_record(manager, "/trees/kapok", tree_at(250))
    put_record(manager, "/trees/oak", tree_at(150))
    put_record(manager, "/trees/teak", tree_at(200))
    expect birds.book("watch", "nest", "12:00").status() == 201

    // From the oak, the shorter way back to parking is across north.
    ends_at_oak = each(true, false)
    trees: List<Text> = if ends_at_oak {
      ["kapok", "teak", "oak"]
    } else {
      ["kapok", "oak", "teak"]
    }

    asked = leaves.trip("fog", trees).put("from", tomorrow("10:30")).put("until", tomorrow("11:30"))
    found = leaves.client.post("/workable-times", asked.finish())
    booked = leaves.book_at("fog", trees, tomorrow("10:30"))
    if ends_at_oak {
      expect conflicts_in(each(found, booked)) == ["would_disturb swing nest of birds"]
    } else {
      expect starts_in(found, "workable") == ["03-02T10:30 03-02T10:30"]
      expect booked.json_at("trees") == `["kapok","oak","teak"]`
    }
  })
}

// ## Canceling

test "its researcher or the manager cancels a visit, which frees its quiet period" {
  with_server(() => {
    Station { manager, birds, leaves } = open_station()
    for client in [birds.client, manager] {
      booked = birds.book("watch", "nest", "12:00")
      expect cancel(leaves.client, booked).status() == 403
      expect cancel(client, booked).status() == 204
      expect cancel(client, booked).status() == 404
    }

    expect leaves.book("watch", "nest", "11:00").status() == 201
  })
}

test "a visit that has begun can't be canceled, and what it disturbed still counts" {
  with_server(() => {
    Station { manager, birds, leaves } = open_station()
    booked = leaves.book("fog", "fig", "09:00")
    wait(day)
    expect cancel(manager, booked).text_at("error") == "has_begun"
    wait(2h)
    expect conflicts_in(birds.book("watch", "nest", "15:59"))
      == ["would_be_disturbed work nest of leaves"]
  })
}
