// What an activity takes, and retiring one that is wrong.
import server/scenarios { day, power_loss, start, wait }
import ./helpers/bodies { in_2040, proposal, taking, tomorrow, tree_at }
import ./helpers/replies { conflict_message, conflicts_in, ids_of, refusal }
import ./helpers/station {
  cancel, open_station, put_record, Researcher, retire, Station, with_server,
}

with scenarios

test "what an activity takes can change only while no visit has it" {
  with_server(() => {
    Station { manager, leaves, .. } = open_station()
    booked = leaves.book("watch", "fig", "12:00")
    cutting = taking(:cuttings, reach: 3)
    expect conflict_message(manager.put("/activities/watch", cutting))
      == "Visits have been booked for this activity, so what it takes can't change."
    put_record(manager, "/activities/watch", taking(:nothing, reach: 1))
    put_record(manager, "/activities/fog", cutting)

    expect cancel(manager, booked).status() == 204
    put_record(manager, "/activities/watch", cutting)
  })
}

test "the manager retires an activity, and is told of its visits to come" {
  with_server(() => {
    Station { manager, leaves, .. } = open_station()
    put_record(manager, "/activities/prune", taking(:nothing, reach: 3))
    later = leaves.book_at("prune", ["palm"], in_2040("03-03T12:00"))
    earlier = leaves.book_at("prune", ["palm"], in_2040("03-02T12:00"))
    expect retire(leaves.client, "prune").status() == 403

    retired = retire(manager, "prune")
    expect retired.status() == 200
    expect retired.body.replace(ids_of([earlier, later]), "IDS")
      == `{"name":"prune","takes":"nothing","reach":3.0,"linger_minutes":0,`
        + `"retired":true,"visits_to_come":IDS}`
    expect manager.get("/visits").json_at("items") == "[{earlier.body},{later.body}]"

    expect refusal(leaves.book_at("prune", ["palm"], in_2040("03-10T12:00"))) == "409 retired"
    expect refusal(leaves.search("prune", "palm", in_2040("03-10T00:00"), in_2040("03-11T00:00")))
      == "409 retired"

    expect cancel(manager, earlier).status() == 204
    expect retire(manager, "prune").json_at("visits_to_come") == ids_of([later])
    for name in ["nosuch", "Prune"] { expect retire(manager, name).status() == 404 }
  })
}

test "the visits to come are of every study, but not of another activity, nor once they begin" {
  with_server(() => {
    Station { manager, birds, leaves } = open_station()
    put_record(manager, "/activities/prune", taking(:nothing, reach: 3))
    (first, last) = (leaves.book("prune", "palm", "09:00"), leaves.book("prune", "palm", "20:00"))
    second = birds.book("prune", "nest", "14:00")
    expect leaves.book("watch", "palm", "22:00").status() == 201
    wait(day - 1m)
    expect retire(manager, "prune").json_at("visits_to_come") == ids_of([first, second, last])
    wait(1m)
    expect retire(manager, "prune").json_at("visits_to_come") == ids_of([second, last])
  })
}

test "a retired activity is corrected like any other, and never comes back" {
  with_server(() => {
    Station { manager, birds, leaves } = open_station()
    put_record(manager, "/activities/prune", taking(:nothing, reach: 3))
    pruning = leaves.book_at("prune", ["palm"], in_2040("03-02T08:00"))
    expect birds.book_at("watch", ["nest"], in_2040("03-02T12:00")).status() == 201
    expect retire(manager, "prune").status() == 200

    refused = manager.put("/activities/prune", taking(:nothing, reach: 50, lingers: 240))
    expect refused.status() == 409 and refused.text_at("stranded.0.visit") == pruning.text_at("id")
    expect manager.put("/activities/prune", taking(:samples, reach: 3)).status() == 409
    expect refusal(manager.put("/activities/Prune", taking(:nothing, reach: 3)))
      == "409 other_spelling"

    corrected = manager.put("/activities/prune", taking(:nothing, reach: 4))
    expect corrected.status() == 200 and corrected.json_at("retired") == "true"
    expect corrected.json_at("added") == "false"

    power_loss()
    start([])
    expect manager.get("/activities").json_at("items")
      == `[{"name":"cut","takes":"cuttings","reach":10.0,"linger_minutes":240,"retired":false},`
        + `{"name":"fog","takes":"samples","reach":10.0,"linger_minutes":240,"retired":false},`
        + `{"name":"prune","takes":"nothing","reach":4.0,"linger_minutes":0,"retired":true},`
        + `{"name":"watch","takes":"nothing","reach":3.0,"linger_minutes":0,"retired":false}]`
  })
}

test "only a request that's wrong in itself isn't told that its activity is retired" {
  with_server(() => {
    Station { manager, leaves, .. } = open_station()
    put_record(manager, "/activities/prune", taking(:nothing, reach: 3))
    expect retire(manager, "prune").status() == 200
    expect refusal(leaves.book("prune", "teak", "12:00")) == "400 unknown"
    expect refusal(leaves.book_at("prune", ["nest"], "2026-03-02T12:00:00Z")) == "409 retired"

    unconfirmed = leaves.client.post("/studies", proposal("ants")).text_at("id")
    expect refusal(Researcher { ..leaves, study: unconfirmed }.book("prune", "fig", "12:00"))
      == "409 retired"
  })
}

test "a retired activity's visits still disturb, keep their quiet and count their cuttings" {
  with_server(() => {
    Station { manager, birds, leaves } = open_station()
    put_record(manager, "/trees/nest", tree_at(0, cuttings: 5))
    put_record(manager, "/activities/snip", taking(:cuttings, reach: 0))
    snip = birds.trip("snip", ["nest"]).put("cuttings_per_tree", 3).put("start", tomorrow("03:00"))
    expect birds.client.post("/visits", snip.finish()).status() == 201
    expect leaves.book("fog", "fig", "14:00").status() == 201
    for name in ["snip", "fog"] { expect retire(manager, name).status() == 200 }

    expect conflicts_in(birds.book("watch", "nest", "20:00"))
      == ["would_be_disturbed work nest of leaves"]
    expect conflicts_in(leaves.book("watch", "palm", "01:00"))
      == ["would_disturb swing nest of birds"]
    expect conflicts_in(leaves.cut(["nest"], 3, tomorrow("08:00"))) == ["too_many_cuttings nest"]
  })
}
