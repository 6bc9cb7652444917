// Researchers' and managers' accounts.
import json
import server/scenarios { Reply, TestClient, anonymous, as_user, start }
import ./helpers/bodies { in_2040, proposal, tree_at }
import ./helpers/replies { conflicts_in }
import ./helpers/station {
  add_researcher, add_study, cancel, confirmed, log_in, open_station, path_of, put_record, Station,
  try_to_log_in, with_server,
}

with scenarios

test "only the manager adds researchers and keeps the records" {
  with_server(() => {
    ann = add_researcher(log_in("manager"), "ann")
    expect ann.post("/researchers", `{"name":"bo","password":"bo password"}`).status() == 403
    expect ann.put("/researchers/manager/password", `{"password":"ann password"}`).status() == 403
    expect ann.put("/trees/fig", tree_at(0)).status() == 403
  })
}

test "a researcher changes their password, is shut out, and is let back in" {
  with_server(() => {
    manager = log_in("manager")
    change = `{"old_password":"ann password","new_password":"a secret of mine"}`
    expect add_researcher(manager, "ann").put("/me/password", change).status() == 200

    login = `{"name":"ann","password":"a secret of mine"}`
    ann = as_user("ann").with_login(anonymous().post("/login", login))
    expect manager.delete("/researchers/ann").status() == 204
    expect ann.put("/me/password", change).status() == 401
    expect anonymous().post("/login", login).status() == 403

    expect manager.put("/researchers/ann/password", `{"password":"ann password"}`).status() == 204
    expect log_in("ann").post("/logout", "").status() == 204
  })
}

test "a researcher who's shut out keeps their quiet, until the manager takes it away" {
  with_server(() => {
    Station { manager, birds, leaves } = open_station()
    booked = birds.book_at("watch", ["nest"], in_2040("03-02T12:00"))
    zone = confirmed(manager, birds.propose_zone(["nest"], in_2040("03-05T09:00"), 120))
    expect manager.delete("/researchers/ann").status() == 204

    starts = [in_2040("03-02T10:00"), in_2040("03-05T10:00")]
    for at in starts {
      refused = leaves.book_at("watch", ["palm"], at)
      expect refused.status() == 409
      expect conflicts_in(refused) == ["would_disturb swing nest of birds"]
    }

    expect cancel(manager, booked).status() == 204
    expect manager.delete(path_of(zone)).status() == 204
    for at in starts { expect leaves.book_at("watch", ["palm"], at).status() == 201 }
  })
}

// ## Several managers

fn restart_with_manager(name: Str) {
  start(["MANAGER_NAME={name}", "MANAGER_PASSWORD={name} password"])
}

// It's the one that `log_in` uses.
fn set_password(client: TestClient, name: Str) -> Reply {
  password = json.object().put("password", "{name} password").finish()
  client.put("/researchers/{name}/password", password)
}

test "a new manager shuts the old one out, and lets them back in" {
  with_server(() => {
    Station { manager, leaves, .. } = open_station()
    restart_with_manager("second")
    second = log_in("second")
    for client in [manager, second] {
      expect client.delete("/researchers/second").status() == 403
      expect set_password(client, "second").status() == 403
    }

    expect second.delete("/researchers/manager").status() == 204
    for _ in 0..2 {
      expect manager.put("/trees/nest", tree_at(0)).status() == 401
      expect try_to_log_in("manager").status() == 403
      restart_with_manager("manager")
    }

    put_record(second, "/trees/fig", tree_at(31))
    ants = add_study(second, leaves.client, proposal("ants"))
    expect cancel(second, ants.book("watch", "oak", "12:00")).status() == 204

    expect set_password(second, "manager").status() == 204
    put_record(log_in("manager"), "/trees/fig", tree_at(32))
  })
}

// The managers are in the order that they're added. The researcher is added last.
type Person = researcher | manager | zoe | abe

test "only a later manager shuts a manager out or sets their password" {
  (caller, target) = (each(Person.all), each(Person.all))
  with_server(() => {
    for name in ["zoe", "manager", "abe"] { restart_with_manager(name) }
    _ = add_researcher(log_in("manager"), "researcher")

    // Naming an account that exists doesn't raise it.
    restart_with_manager(caller.name)

    (client, theirs) = (log_in(caller.name), log_in(target.name))
    replies = [
      client.delete("/researchers/{target.name}"),
      theirs.get("/trees"),
      try_to_log_in(target.name),
      set_password(client, target.name),
      try_to_log_in(target.name),
    ]
    wanted = if Int(caller) > Int(target) {
      [204, 401, 403, 204, 200]
    } else {
      [403, 200, 200, 403, 200]
    }

    expect replies.map(it => Int(it.status())) == wanted
  })
}
