// Writes during crashes, disk faults and lost replies.
import tasks
import server/scenarios { Reply, day, power_loss, start, wait }
import ./helpers/bodies { in_2040, season_in_2040, tomorrow }
import ./helpers/replies { conflicts_in }
import ./helpers/station {
  add_moths, end, hand_over, is_current, keyed, open_station, put_record, ration_cuttings,
  Researcher, Station, with_server,
}

with scenarios

fn cut_with_key(who: Researcher, i: Int) -> Reply {
  Researcher { ..who, client: keyed(who.client, "key-{i}") }.cut(["fig"], 2, tomorrow("0{i}:00"))
}

test "whatever fails, an acknowledged visit is kept and a retry doesn't book it twice" {
  with_server(() => {
    Station { manager, leaves, .. } = open_station()
    ration_cuttings(manager)
    replies = simulate(() => tasks.map_index(2, i => cut_with_key(leaves, i)))
    saved = leaves.client.get("/visits")
    for reply in replies {
      if reply.end is :status(201) { expect saved.contains(reply.text_at("id")) }
    }

    for i in 0..2 { expect cut_with_key(leaves, i).status() == 201 }
    power_loss()
    start([])
    expect leaves.client.get("/visits").int_at("items.size") == 2
    expect conflicts_in(leaves.cut(["fig"], 2, tomorrow("08:00"))) == ["too_many_cuttings fig"]
  })
}

test "whatever fails, a visit is with one study or the other, and an acknowledged hand-over is kept" {
  with_server(() => {
    Station { manager, birds, leaves } = open_station()
    moths = add_moths(manager, birds)
    put_record(manager, "/seasons/wet", season_in_2040())
    booked = moths.cut(["palm"], 20, in_2040("03-02T12:00"))
    reply = simulate(() => hand_over(manager, booked, leaves.study))
    saved = manager.get("/visits").json_at("items")
    expect saved == "[{booked.body.replace(moths.study, leaves.study)}]"
      or (saved == "[{booked.body}]" and reply.end is not :status(200))
  })
}

test "whatever fails, an acknowledged ending is kept" {
  with_server(() => {
    Station { manager, leaves, .. } = open_station()
    booked = leaves.cut(["palm"], 20, tomorrow("09:01"), minutes: 10_080)
    wait(day + 3h)
    reply = simulate(() => end(manager, booked))
    if reply.end is :status(200) { expect is_current(manager, reply) }
  })
}
