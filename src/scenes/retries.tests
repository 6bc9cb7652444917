// Writes that are repeated with the same `idempotency-key`.
import server/scenarios { Reply, TestClient, day, power_loss, start, stored_rows, wait }
import ./helpers/bodies {
  crane_parked_at, in_2040, naming, proposal, season_in_2040, taking, tree_at,
}
import ./helpers/replies { conflicts_in, refusal }
import ./helpers/station {
  cancel, keyed, log_in, open_station, path_of, put_record, Researcher, Station, with_server,
}

with scenarios

test "a correction that's retried weeks later doesn't lift a tree's protection" {
  with_server(() => {
    Station { manager, leaves, .. } = open_station()
    (moved, ants) = (tree_at(31), proposal("ants"))
    corrected = keyed(manager, "k1").put("/trees/fig", moved)
    proposed = keyed(manager, "k2").post("/studies", ants)
    put_record(manager, "/trees/fig", tree_at(31, is_set_aside: true))

    wait(25h)
    expect keyed(manager, "k1").put("/trees/fig", moved).body == corrected.body
    expect manager.get("/trees").json_at("items.0.set_aside") == "true"
    expect keyed(manager, "k2").post("/studies", ants).body == proposed.body

    wait(29 * day - 25h)
    start([])
    again = log_in("manager")
    expect keyed(again, "k1").put("/trees/fig", moved).body == corrected.body
    expect keyed(again, "k2").post("/studies", ants).body == proposed.body
    expect again.get("/studies").int_at("items.size") == 3

    refused = Researcher { ..leaves, client: log_in("bo") }.cut(["fig"], 1, "2027-03-31T09:00:00Z")
    expect refused.status() == 409 and conflicts_in(refused) == ["set_aside fig"]
  })
}

test "a key is kept only if its write is saved, and is forgotten after 30 days" {
  with_server(() => {
    Station { manager, birds, leaves } = open_station()
    watching = birds.book_at("watch", ["nest"], in_2040("03-02T12:00"))
    (retrying, at) =
      (Researcher { ..leaves, client: keyed(leaves.client, "k1") }, in_2040("03-02T10:00"))
    expect retrying.book_at("watch", ["palm"], at).status() == 409
    expect cancel(birds.client, watching).status() == 204
    booked = retrying.book_at("watch", ["palm"], at)
    repeat = retrying.book_at("watch", ["palm"], at)
    expect booked.status() == 201 and repeat.status() == 201 and repeat.body == booked.body

    first = keyed(manager, "k2").post("/studies", proposal("ants"))
    wait(31 * day)
    second = keyed(log_in("manager"), "k2").post("/studies", proposal("ants"))
    expect second.status() == 201 and second.text_at("id") != first.text_at("id")
  })
}

// ## Every kind of write

data Write { method: Text, path: Text, body: Text, reply: Reply }

// Its key is its place in the list.
fn send(
  edit sent: List<Write>,
  client: TestClient,
  method: Str,
  path: Str,
  body: Str = "",
) -> Reply {
  reply = keyed(client, "{sent.size}").call(method, path, body)
  expect reply.status() < 300
  sent.push(Write { method, path, body, reply })
  reply
}

fn send_each_kind_of_write(manager: TestClient, other_study: Str) -> List<Write> {
  begun = Researcher { client: manager, study: other_study }.begin_watching().text_at("id")
  var sent = List<Write>()
  study = send(edit sent, manager, "POST", "/studies", proposal("ants")).text_at("id")
  _ = send(edit sent, manager, "POST", "/studies/{study}/confirm")
  ants = Researcher { client: manager, study }
  trip = ants.trip("watch", ["oak"]).put("start", in_2040("03-02T12:00")).finish()
  visit = send(edit sent, manager, "POST", "/visits", trip).text_at("id")
  dawn = ants.zone(["nest"], in_2040("03-01T09:00"), 60).finish()
  zone = path_of(send(edit sent, manager, "POST", "/quiet-zones", dawn))
  others: List<(Str, Text, Text)> = [
    ("POST", "/visits/{begun}/end", ""),
    ("POST", "/visits/{visit}/hand-over", naming(other_study)),
    ("DELETE", "/visits/{visit}", ""),
    ("POST", "{zone}/confirm", ""),
    ("DELETE", zone, ""),
    ("DELETE", "/studies/{study}", ""),
    ("PUT", "/crane", crane_parked_at(0)),
    ("PUT", "/trees/fig", tree_at(350)),  // This changes nothing.
    ("DELETE", "/trees/palm", ""),
    ("PUT", "/activities/prune", taking(:nothing, reach: 3)),
    ("POST", "/activities/prune/retire", ""),
    ("PUT", "/seasons/dry", season_in_2040()),
    ("DELETE", "/seasons/dry", ""),
    ("POST", "/researchers", `{"name":"cy","password":"cy password"}`),
    ("PUT", "/researchers/cy/password", `{"password":"another password"}`),
    ("DELETE", "/researchers/cy", ""),
  ]
  for (method, path, body) in others { _ = send(edit sent, manager, method, path, body) }

  sent
}

type HoursEarly = Int where 0 <= it < 30 * 24

test "no kind of write is done again for 30 days" (early: HoursEarly, loses_power: Bool) {
  with_server(() => {
    Station { manager, leaves, .. } = open_station()
    sent = send_each_kind_of_write(manager, leaves.study)
    wait(30 * day - 1m - early * 1h)
    if loses_power {
      power_loss()
      start([])
    }

    again = log_in("manager")
    before = stored_rows()
    for key, Write { method, path, body, reply } in sent {
      repeat = keyed(again, "{key}").call(method, path, body)
      if body.contains("password") {
        expect refusal(repeat) == "409 already_done"
      } else {
        expect repeat.status() == reply.status() and repeat.body == reply.body
      }
    }

    expect stored_rows() == before
  })
}
