// Correcting a record that booked visits or confirmed zones use.
import server/scenarios { day, wait }
import ./helpers/bodies { crane_parked_at, in_2040, taking, tomorrow, tree_at }
import ./helpers/replies { conflicts_in }
import ./helpers/station {
  add_drilling, add_inga, cancel, confirmed, open_station, path_of, put_record, Station,
  with_server,
}

with scenarios

// Each of these makes work in the oak disturb the nest.
fn harmful_correction() -> (Text, Text) {
  each(
    ("/crane", crane_parked_at(10)),
    ("/trees/nest", tree_at(305, distance: 30, is_set_aside: true)),
    ("/trees/oak", tree_at(5)),
    ("/activities/fog", taking(:samples, reach: 70, lingers: 240)),
  )
}

test "a correction that would make visits clash is refused, and changes nothing" {
  (path, body) = harmful_correction()
  with_server(() => {
    Station { manager, birds, leaves } = open_station()
    (watching, fogging) = (birds.book("watch", "nest", "12:00"), leaves.book("fog", "oak", "10:00"))
    refused = manager.put(path, body)
    expect refused.status() == 409
    expect refused.contains(watching.text_at("id")) and refused.contains(fogging.text_at("id"))
    expect refused.json_at("stranded.0.conflict.trees") == `["nest"]`
    expect leaves.book("fog", "oak", "11:00").status() == 201
  })
}

test "a refused correction tells of each visit from its own side" {
  with_server(() => {
    Station { manager, birds, leaves } = open_station()
    (watching, fogging) = (birds.book("watch", "nest", "12:00"), leaves.book("fog", "oak", "10:00"))
    refused = manager.put("/crane", crane_parked_at(10))
    expect refused.int_at("stranded.size") == 2
    for i, (own, other, reason) in [
      (fogging, watching, "would_disturb"),
      (watching, fogging, "would_be_disturbed"),
    ] {
      expect refused.text_at("stranded.{i}.visit") == own.text_at("id")
      expect refused.text_at("stranded.{i}.study.id") == own.text_at("study")
      expect refused.text_at("stranded.{i}.conflict.reason") == reason
      expect refused.text_at("stranded.{i}.conflict.visit") == other.text_at("id")
      expect refused.text_at("stranded.{i}.conflict.study.id") == other.text_at("study")
    }
  })
}

test "a correction applies to the visits that are already booked" {
  (path, body) = harmful_correction()
  with_server(() => {
    Station { manager, birds, leaves } = open_station()
    (watching, fogging) = (birds.book("watch", "nest", "12:00"), leaves.book("fog", "oak", "10:00"))
    expect fogging.status() == 201 and cancel(manager, watching).status() == 204
    expect manager.put(path, body).status() == 200
    expect birds.book("watch", "nest", "12:00").status() == 409
  })
}

test "a clash holds up a correction only while one of the visits can be canceled" {
  (path, body) = harmful_correction()
  with_server(() => {
    Station { manager, birds, leaves } = open_station()
    _ = (birds.book("watch", "nest", "12:00"), leaves.book("fog", "oak", "10:00"))
    wait(day + 179m)
    expect manager.put(path, body).status() == 409
    wait(1m)
    expect manager.put(path, body).status() == 200
  })
}

test "a new parking bearing applies to a swing that's over, and still lingers" {
  with_server(() => {
    Station { manager, birds, leaves } = open_station()
    expect leaves.book("watch", "palm", "09:01").status() == 201
    wait(day + 1m + 61m)
    expect conflicts_in(birds.book("watch", "nest", "12:01"))
      == ["would_be_disturbed swing nest of leaves"]
    put_record(manager, "/crane", crane_parked_at(50))
    expect birds.book("watch", "nest", "12:01").status() == 201
  })
}

// ## With a confirmed zone

test "a correction can't make a visit disturb a zone, once that's confirmed and until it's removed" {
  (path, body, cause) = each(
    ("/crane", crane_parked_at(10), "swing"),
    ("/trees/nest", tree_at(320, is_set_aside: true), "swing"),
    ("/trees/oak", tree_at(20), "swing"),
    ("/activities/watch", taking(:nothing, reach: 40), "work"),
  )
  with_server(() => {
    Station { manager, birds, leaves } = open_station(birds_need_quiet: false)
    dawn = confirmed(manager, birds.propose_dawn())
    expect birds.propose_dawn().status() == 201
    booked = leaves.book_at("watch", ["oak"], in_2040("03-01T09:00"))
    refused = manager.put(path, body)
    expect refused.status() == 409 and refused.int_at("stranded.size") == 1
    expect refused.text_at("stranded.0.visit") == booked.text_at("id")
    expect refused.text_at("stranded.0.study.name") == "leaves"
    expect refused.json_at("stranded.0.conflict")
        .replace(birds.study, "BIRDS")
        .replace(dawn.text_at("id"), "DAWN")
        .replace(cause, "CAUSE")
      == `{"reason":"would_disturb","cause":"CAUSE","trees":["nest"],`
        + `"study":{"id":"BIRDS","name":"birds","researcher":"ann"},"zone":"DAWN",`
        + `"first_start":"2040-03-01T09:00:00.000Z","last_start":"2040-03-01T09:00:00.000Z"}`

    put_record(manager, "/activities/watch", taking(:nothing, reach: 36))
    expect manager.delete(path_of(dawn)).status() == 204
    put_record(manager, path, body)
  })
}

test "a visit that's over holds up a correction that would make it linger into a zone" {
  with_server(() => {
    Station { manager, birds, leaves } = open_station(birds_need_quiet: false)
    add_inga(manager)
    add_drilling(manager)
    drilled = leaves.drill_and_leave("inga")
    _ = confirmed(manager, birds.propose_zone(["nest"], tomorrow("13:01"), 1_440))
    longer = taking(:nothing, reach: 25, lingers: 241)
    wait(238m)
    expect manager.put("/activities/drill", longer).text_at("stranded.0.visit")
      == drilled.text_at("id")
    wait(1m)
    put_record(manager, "/activities/drill", longer)
  })
}
