// Ending a visit that has begun.
import server/scenarios { day, start, wait }
import ./helpers/bodies { tomorrow, tree_at }
import ./helpers/replies { conflicts_in, refusal, starts_in }
import ./helpers/station {
  cancel, confirm, end, is_current, open_station, put_record, retire, Station, with_server,
}

with scenarios

test "a mistaken visit is ended, which frees the crane and gives no cuttings back" {
  with_server(() => {
    Station { manager, birds, leaves } = open_station()
    booked = leaves.cut(["palm"], 20, tomorrow("09:01"), minutes: 10_080)
    expect refusal(end(birds.client, booked)) == "403 not_yours"
    expect refusal(end(manager, booked)) == "409 not_begun"
    expect birds.client.post("/visits/none/end", "").status() == 404

    wait(day + 1m + 90s)
    expect refusal(end(birds.client, booked)) == "403 not_yours"
    ended = end(manager, booked)
    expect ended.status() == 200
    expect ended.body == booked.body.replace(`"minutes":10080`, `"minutes":2`)

    expect leaves.book("watch", "oak", "09:03").status() == 201
    found = birds.search("watch", "palm", tomorrow("09:00"), tomorrow("23:00"))
    expect starts_in(found, "workable") == ["03-02T15:03 03-02T22:00"]
    refused = leaves.cut(["palm"], 1, "2027-03-03T09:00:00Z")
    expect refused.status() == 409 and conflicts_in(refused) == ["too_many_cuttings palm"]
    expect refusal(cancel(manager, booked)) == "409 has_begun"

    wait(1m)
    start([])
    again = end(leaves.client, booked)
    expect again.status() == 200 and again.body == ended.body
  })
}

test "a visit that's ended lingers from its new end, and is in no later zone's way" {
  with_server(() => {
    Station { manager, birds, leaves } = open_station()
    booked = leaves.cut(["palm"], 20, tomorrow("09:01"), minutes: 10_080)
    earlier = birds.propose_zone(["palm"], tomorrow("13:02"), 60)
    later = birds.propose_zone(["palm"], tomorrow("13:03"), 60)
    expect refusal(confirm(manager, later)) == "409 disturbed"

    wait(day + 1m + 90s)
    expect end(manager, booked).status() == 200
    expect refusal(confirm(manager, earlier)) == "409 disturbed"
    expect confirm(manager, later).status() == 200
  })
}

test "a visit that's ended samples its tree until the minute is out, and its cuttings stay" {
  with_server(() => {
    Station { manager, leaves, .. } = open_station()
    booked = leaves.cut(["palm"], 20, tomorrow("09:01"), minutes: 10_080)
    wait(day + 1m + 90s)
    expect end(manager, booked).status() == 200

    set_aside = tree_at(60, distance: 35, is_set_aside: true)
    early = manager.put("/trees/palm", set_aside)
    expect early.status() == 409 and early.text_at("stranded.0.conflict.reason") == "set_aside"
    wait(30s)
    put_record(manager, "/trees/palm", set_aside)

    lower = manager.put("/trees/palm", tree_at(60, distance: 35, is_set_aside: true, cuttings: 19))
    expect lower.status() == 409
    expect lower.text_at("stranded.0.conflict.reason") == "too_many_cuttings"
  })
}

type FewMinutes = Int where 1 <= it <= 4
type FewSeconds = Int where 0 <= it <= 6 * 60

test "whenever a visit is ended, it keeps the minutes that have begun, and frees the rest" (
  minutes: FewMinutes,
  seconds: FewSeconds,
  is_manager: Bool,
) {
  with_server(() => {
    Station { manager, birds, leaves } = open_station()
    booked = birds.book_at("watch", ["nest"], tomorrow("09:01"), minutes)
    wait(day + seconds * 1s)
    reply = end(if is_manager { manager } else { birds.client }, booked)
    if seconds < 60 {
      expect refusal(reply) == "409 not_begun" and is_current(manager, booked)
      return
    }

    kept = min(minutes, seconds / 60)
    expect reply.int_at("minutes") == kept and is_current(manager, reply)
    expect reply.text_at("quiet_period.until") == tomorrow("09:{1 + kept + 15}")
    for (tree, first_free) in [("oak", 1 + seconds / 60), ("nest", 1 + kept + 15)] {
      found = leaves.search("watch", tree, tomorrow("09:00"), tomorrow("11:00"))
      expect starts_in(found, "workable") == ["03-02T09:{first_free.zero_pad(2)} 03-02T10:00"]
    }
  })
}

test "a visit is ended though its activity is retired, and a correction has left it clashing" {
  with_server(() => {
    Station { manager, birds, leaves } = open_station()
    expect leaves.book("watch", "oak", "08:00").status() == 201
    booked = birds.book("watch", "nest", "09:00")
    wait(day)
    put_record(manager, "/trees/oak", tree_at(1))
    expect retire(manager, "watch").status() == 200
    expect end(birds.client, booked).int_at("minutes") == 1
  })
}
