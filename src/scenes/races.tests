// Callers who act at the same time.
import tasks
import server/scenarios { day, wait }
import ./helpers/bodies { in_2040, season_in_2040, tomorrow, tree_at }
import ./helpers/replies { ids_of, refusal }
import ./helpers/station {
  add_moths, confirm, end, hand_over, open_station, put_record, ration_cuttings, retire, Station,
  with_server,
}

with scenarios

fn count_of(statuses: [Int], wanted: Int) -> Int { statuses.count(it => it == wanted) }

test "of three requests at once that all clash, exactly one is booked" {
  with_server(() => {
    Station { birds, leaves, .. } = open_station()
    requests = [
      (birds, "watch", "nest", "12:00"),
      (leaves, "fog", "fig", "11:00"),
      (leaves, "fog", "palm", "11:30"),
    ]
    statuses = simulate(only: [], () => {
      tasks.map(
        requests,
        ((who, activity, tree, time)) => Int(who.book(activity, tree, time).status()),
      )
    })

    expect count_of(statuses, 201) == 1 and count_of(statuses, 409) == 2
    expect birds.client.get("/visits").int_at("items.size") == 1
  })
}

test "three requests at once can't take more cuttings than the tree has" {
  with_server(() => {
    Station { manager, leaves, .. } = open_station()
    ration_cuttings(manager)
    statuses = simulate(only: [], () => {
      tasks.map_index(3, i => Int(leaves.cut(["fig"], 2, tomorrow("0{i}:00")).status()))
    })

    expect count_of(statuses, 201) == 2 and count_of(statuses, 409) == 1
  })
}

test "a tree isn't both set aside and booked for sampling, when the two race" {
  with_server(() => {
    Station { manager, leaves, .. } = open_station()
    statuses = simulate(only: [], () => tasks.map_index(2, i => {
      reply = if i == 0 {
        leaves.book("fog", "fig", "12:00")
      } else {
        manager.put("/trees/fig", tree_at(350, is_set_aside: true))
      }

      Int(reply.status())
    }))

    expect statuses == [201, 409] or statuses == [409, 200]
  })
}

test "a booking that races its activity's retirement is either refused or listed" {
  with_server(() => {
    Station { manager, leaves, .. } = open_station()
    replies = simulate(only: [], () => tasks.map_index(2, i => {
      if i == 0 { leaves.book("fog", "fig", "12:00") } else { retire(manager, "fog") }
    }))

    (booking, listed) = (replies[0], replies[1].json_at("visits_to_come"))
    if booking.status() == 201 {
      expect listed == ids_of([booking])
    } else {
      expect refusal(booking) == "409 retired" and listed == "[]"
    }
  })
}

test "a tree isn't both removed and booked, when the two race" {
  with_server(() => {
    Station { manager, leaves, .. } = open_station()
    statuses = simulate(only: [], () => tasks.map_index(2, i => {
      reply = if i == 0 { leaves.book("fog", "fig", "12:00") } else { manager.delete("/trees/fig") }
      Int(reply.status())
    }))

    expect statuses == [201, 409] or statuses == [400, 204]
  })
}

test "a zone isn't both confirmed and disturbed, when the manager races a booking" {
  with_server(() => {
    Station { manager, birds, leaves } = open_station(birds_need_quiet: false)
    zone = birds.propose_zone(["nest"], tomorrow("12:00"), 60)
    statuses = simulate(only: [], () => tasks.map_index(2, i => {
      reply = if i == 0 { leaves.book("watch", "palm", "12:00") } else { confirm(manager, zone) }
      Int(reply.status())
    }))

    expect statuses == [201, 409] or statuses == [409, 200]
  })
}

test "a zone isn't both confirmed and moved into a visit's way, when the two race" {
  with_server(() => {
    Station { manager, birds, leaves } = open_station(birds_need_quiet: false)
    zone = birds.propose_zone(["nest"], tomorrow("12:00"), 60)
    expect leaves.book("watch", "oak", "12:00").status() == 201
    statuses = simulate(only: [], () => tasks.map_index(2, i => {
      reply = if i == 0 { manager.put("/trees/nest", tree_at(320)) } else { confirm(manager, zone) }
      Int(reply.status())
    }))

    expect statuses.sorted() == [200, 409]
  })
}

test "a visit isn't both handed into quiet and disturbed, when the two race" {
  with_server(() => {
    Station { manager, birds, leaves } = open_station()
    moths = add_moths(manager, birds)
    booked = moths.book("watch", "nest", "12:00")
    statuses = simulate(only: [], () => tasks.map_index(2, i => {
      reply = if i == 0 {
        leaves.book("watch", "palm", "11:00")
      } else {
        hand_over(moths.client, booked, birds.study)
      }

      Int(reply.status())
    }))

    expect statuses == [201, 409] or statuses == [409, 200]
  })
}

test "nobody takes a visit's time or its cuttings while it's handed over" {
  with_server(() => {
    Station { manager, birds, leaves } = open_station()
    moths = add_moths(manager, birds)
    put_record(manager, "/seasons/wet", season_in_2040())
    booked = moths.cut(["palm"], 20, in_2040("03-02T12:00"))
    statuses = simulate(only: [], () => tasks.map_index(3, i => {
      reply = match i {
        0 => hand_over(manager, booked, leaves.study)
        1 => birds.book_at("watch", ["oak"], in_2040("03-02T12:00"))
        else => birds.cut(["palm"], 1, in_2040("03-09T12:00"))
      }

      Int(reply.status())
    }))

    expect statuses == [200, 409, 409]
  })
}

test "a visit is ended once, and its time goes to one study at most, when they all race" {
  with_server(() => {
    Station { manager, birds, leaves } = open_station()
    booked = leaves.cut(["palm"], 20, tomorrow("09:01"), minutes: 10_080)
    wait(day + 3h)
    replies = simulate(only: [], () => tasks.map_index(4, i => match i {
      0 => end(manager, booked)
      1 => end(leaves.client, booked)
      2 => leaves.book("watch", "oak", "18:00")
      else => birds.book("watch", "oak", "18:00")
    }))

    for reply in replies[..2] { expect reply.int_at("minutes") == 180 }
    made = replies.count(it => it.status() == 201)
    expect made <= 1 and replies.count(it => it.status() == 409) == 2 - made
    expect manager.get("/visits").int_at("items.size") == 1 + made
  })
}
