// Handing a visit to another study.
import json
import time
import server/scenarios { Reply, day, power_loss, start, wait }
import ./helpers/bodies { in_2040, naming, proposal, season_in_2040 }
import ./helpers/replies { conflict_message, conflicts_in, refusal, studies_in, visits_in }
import ./helpers/station {
  add_drilling, add_moths, cancel, confirm, hand_over, is_current, open_station, put_record,
  Researcher, retire, Station, with_server,
}

with scenarios

// Books a visit on March 2, 2040.
fn Researcher.watch(self, tree: Str, time: Str) -> Reply {
  booked = @book_at("watch", [tree], in_2040("03-02T{time}"))
  expect booked.status() == 201
  booked
}

// Books 1,000 visits, and returns the first.
fn Researcher.fill_quota(self) -> Reply {
  new_year = time.parse(in_2040("01-01T00:00")) else panic("it's a time")
  for i in 1..1_000 {
    expect @book_at("watch", ["oak"], time.format(new_year + i * 1h)).status() == 201
  }

  @book_at("watch", ["oak"], time.format(new_year))
}

test "a researcher hands a visit between their own studies, and it takes the new one's quiet" {
  with_server(() => {
    Station { manager, birds, .. } = open_station()
    moths = add_moths(manager, birds)
    booked = moths.watch("nest", "12:00")
    handed = hand_over(moths.client, booked, birds.study)
    quiet = `"quiet_period":{"from":"2040-03-02T10:00:00.000Z","until":"2040-03-02T13:15:00.000Z"}`
    expect handed.status() == 200
    expect handed.body
      == booked.body.replace(moths.study, birds.study).replace(`"quiet_period":null`, quiet)

    again = hand_over(moths.client, booked, birds.study)
    expect again.status() == 200 and again.body == handed.body

    power_loss()
    start([])
    expect moths.client.get("/visits").json_at("items") == "[{handed.body}]"

    back = hand_over(moths.client, booked, moths.study)
    expect back.status() == 200 and back.body == booked.body
  })
}

test "only the manager hands a visit between researchers, and then it's wholly the new study's" {
  with_server(() => {
    Station { manager, birds, leaves } = open_station()
    booked = leaves.watch("oak", "12:00")
    for client in [leaves.client, birds.client] {
      expect refusal(hand_over(client, booked, birds.study)) == "403 not_yours"
    }

    expect is_current(manager, booked)
    expect hand_over(manager, booked, birds.study).status() == 200
    expect cancel(leaves.client, booked).status() == 403
    expect leaves.client.delete("/studies/{leaves.study}").status() == 204
    expect refusal(birds.client.delete("/studies/{birds.study}")) == "409 has_visits"
    expect cancel(birds.client, booked).status() == 204
  })
}

test "a visit that's handed over keeps its cuttings, which count once" {
  with_server(() => {
    Station { manager, birds, leaves } = open_station()
    moths = add_moths(manager, birds)
    put_record(manager, "/seasons/wet", season_in_2040())
    handed = hand_over(manager, moths.cut(["palm"], 20, in_2040("03-02T12:00")), leaves.study)
    expect handed.status() == 200
    expect handed.int_at("cuttings_per_tree") == 20 and handed.text_at("season") == "wet"

    refused = moths.cut(["palm"], 1, in_2040("03-09T12:00"))
    expect refused.status() == 409 and conflicts_in(refused) == ["too_many_cuttings palm"]
    expect cancel(leaves.client, handed).status() == 204
    expect moths.cut(["palm"], 1, in_2040("03-09T12:00")).status() == 201
  })
}

// Each request also has all the faults of those before it.
test "a hand-over's refusals come in order, and leave the visit as it was" {
  with_server(() => {
    Station { manager, birds, leaves } = open_station()
    moths = add_moths(manager, birds)
    booked = moths.book("watch", "oak", "09:00")
    proposed = leaves.client.post("/studies", proposal("ants")).text_at("id")
    expect refusal(hand_over(manager, booked, proposed)) == "409 not_confirmed"

    studies = [proposed, leaves.study, moths.study]
    expect retire(manager, "watch").status() == 200
    for study in studies {
      expect refusal(hand_over(manager, booked, study)) == "409 retired"
    }

    wait(day + 1m)
    for study in studies {
      expect refusal(hand_over(manager, booked, study)) == "409 has_begun"
      expect refusal(hand_over(leaves.client, booked, study)) == "403 not_yours"
    }

    for study in ["nobody", "", "x".repeat(60_000)] {
      refused = hand_over(leaves.client, booked, study)
      expect refusal(refused) == "400 unknown" and refused.text_at("field") == "study"
    }

    expect leaves.client.post("/visits/none/hand-over", naming("nobody")).status() == 404
    expect leaves.client.post("/visits/none/hand-over", `{}`).status() == 400
    expect is_current(manager, booked)
  })
}

test "a hand-over takes a visit and a study that are on record, and nothing else" {
  with_server(() => {
    Station { manager, birds, leaves } = open_station()
    moths = add_moths(manager, birds)
    booked = moths.watch("oak", "12:00")
    expect manager.post("/visits/none/hand-over", naming(leaves.study)).status() == 404
    expect refusal(hand_over(manager, booked, "nobody")) == "400 unknown"

    longer = json.object().put("study", leaves.study).put("minutes", 90).finish()
    for body in [`{}`, `{"study":null}`, `{"study":1}`, longer] {
      expect manager.post("/visits/{booked.text_at("id")}/hand-over", body).status() == 400
    }

    expect is_current(manager, booked)
  })
}

test "a visit can be handed over until the minute that it begins" {
  with_server(() => {
    Station { manager, birds, leaves } = open_station()
    moths = add_moths(manager, birds)
    booked = leaves.book("watch", "oak", "09:01")
    wait(day)
    handed = hand_over(manager, booked, moths.study)
    expect handed.text_at("study") == moths.study
    for _ in 0..2 {
      wait(1m)
      expect refusal(hand_over(manager, booked, leaves.study)) == "409 has_begun"
    }

    expect is_current(manager, handed)
  })
}

test "a study that has 1,000 visits to come is handed no more" {
  set_time_limit(120s)
  with_server(() => {
    Station { manager, birds, leaves } = open_station()
    moths = add_moths(manager, birds)
    too_many = "The study has too many visits to come."
    first = leaves.fill_quota()
    booked = moths.watch("oak", "12:00")
    expect conflict_message(hand_over(manager, booked, leaves.study)) == too_many
    expect is_current(manager, booked)
    expect hand_over(manager, first, leaves.study).status() == 200

    // The quota is told of before a conflict.
    _ = birds.watch("nest", "18:00")
    disturbing = birds.watch("nest", "17:00")
    expect hand_over(manager, disturbing, leaves.study).body
      == leaves.book_at("watch", ["oak"], in_2040("04-01T00:00")).body

    expect cancel(manager, first).status() == 204
    expect hand_over(manager, booked, leaves.study).status() == 200
  })
}

test "a visit isn't handed over while it would disturb another of its old study's" {
  (tree, time, causes) =
    each(("palm", "09:00", ["swing"][..]), ("nest", "13:14", ["work", "swing"][..]))
  with_server(() => {
    Station { manager, birds, .. } = open_station()
    moths = add_moths(manager, birds)
    (quiet, booked) = (birds.watch("nest", "12:00"), birds.watch(tree, time))
    refused = hand_over(birds.client, booked, moths.study)
    expect conflict_message(refused) == "the visit can't be handed over"
    expect conflicts_in(refused) == causes.map(cause => "would_disturb {cause} nest of birds")
    expect refused.text_at("conflicts.0.visit") == quiet.text_at("id")
    expect studies_in(refused) == ["birds {causes.size} nest"]
    expect is_current(birds.client, booked)
    expect hand_over(birds.client, booked, birds.study).body == booked.body

    expect cancel(birds.client, quiet).status() == 204
    expect hand_over(birds.client, booked, moths.study).status() == 200
  })
}

test "a visit isn't handed into quiet that another would disturb, even one that's over" {
  with_server(() => {
    Station { manager, birds, leaves } = open_station()
    moths = add_moths(manager, birds)
    add_drilling(manager)
    _ = leaves.drill_and_leave("oak")
    early = moths.book("watch", "oak", "15:00")
    expect conflicts_in(hand_over(manager, early, birds.study))
      == ["would_be_disturbed work oak of leaves"]
    expect is_current(manager, early)

    expect cancel(manager, early).status() == 204
    expect hand_over(manager, moths.book("watch", "oak", "15:01"), birds.study).status() == 200
  })
}

test "a visit isn't handed over inside its old study's zone, if that's confirmed" {
  with_server(() => {
    Station { manager, birds, leaves } = open_station()
    moths = add_moths(manager, birds)
    (zone, booked) = (moths.propose_dawn(), moths.watch("palm", "10:00"))
    expect hand_over(manager, booked, leaves.study).status() == 200
    expect visits_in(confirm(manager, zone)) == [(booked.text_at("id"), "leaves nest")]

    expect hand_over(manager, booked, moths.study).status() == 200
    expect confirm(manager, zone).status() == 200
    refused = hand_over(manager, booked, leaves.study)
    expect refusal(refused) == "409 conflict"
    expect conflicts_in(refused) == ["would_disturb swing nest of moths"]
    expect refused.text_at("conflicts.0.zone") == zone.text_at("id")
    expect is_current(manager, booked)
  })
}
