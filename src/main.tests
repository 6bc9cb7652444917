// These tests run the real server on a simulated network, disk and clock, which starts on
// 2027-03-01 just after 09:00 UTC.
import json
import server/scenarios { TestClient, anonymous, as_user }

with scenarios

const manager_settings: List<Text> = ["MANAGER_NAME=manager", "MANAGER_PASSWORD=manager password"]

fn with_server(scene: fn()) { scenarios.run(main, settings: manager_settings, scene) }

fn log_in(name: Str) -> TestClient {
  as_user(name)
    .with_login(anonymous().post("/login", "name={name}&password={name}+password", :form))
}

fn add_researcher(manager: TestClient, name: Str) -> TestClient {
  account = json.object().put("name", name).put("password", "{name} password").finish()
  expect manager.post("/researchers", account).status() == 201
  log_in(name)
}

// ## Accounts

test "only the manager adds researchers and keeps the records" {
  with_server(() => {
    ann = add_researcher(log_in("manager"), "ann")
    expect ann.post("/researchers", `{"name":"bo","password":"bo password"}`).status() == 403
    expect ann.put("/researchers/manager/password", `{"password":"ann password"}`).status() == 403
    expect ann.put("/trees/fig", `{"bearing":0,"distance":30}`).status() == 403
  })
}

test "a researcher changes their password, is shut out, and is let back in" {
  with_server(() => {
    manager = log_in("manager")
    change = `{"old_password":"ann password","new_password":"a secret of mine"}`
    expect add_researcher(manager, "ann").put("/me/password", change).status() == 200

    login = `{"name":"ann","password":"a secret of mine"}`
    ann = as_user("ann").with_login(anonymous().post("/login", login))
    expect manager.delete("/researchers/ann").status() == 204
    expect ann.put("/me/password", change).status() == 401
    expect anonymous().post("/login", login).status() == 403

    expect manager.put("/researchers/ann/password", `{"password":"ann password"}`).status() == 204
    expect log_in("ann").post("/logout", "").status() == 204
  })
}

// ## The station's records

test "the manager records a tree's position" {
  with_server(() => {
    position = `{"bearing":359.9,"distance":30}`
    expect anonymous().put("/trees/fig", position).status() == 401
    expect log_in("manager").put("/trees/fig", position).body
      == `{"name":"fig","bearing":359.9,"distance":30.0}`
  })
}

test "a position that's out of range is refused" {
  with_server(() => {
    manager = log_in("manager")
    for position in [
      `{"bearing":360,"distance":30}`,
      `{"bearing":-0.1,"distance":30}`,
      `{"bearing":10.25,"distance":30}`,
      `{"bearing":10,"distance":-1}`,
      `{"bearing":10}`,
    ] {
      expect manager.put("/trees/fig", position).status() == 400
    }
  })
}

test "researchers read the crane, the activities and the trees, a page at a time" {
  with_server(() => {
    manager = log_in("manager")
    ann = add_researcher(manager, "ann")
    expect ann.get("/crane").status() == 404

    crane = `{"parking_bearing":340.0,"swing_reach":2.0,"swing_linger_minutes":10}`
    expect manager.put("/crane", crane).status() == 200
    expect ann.get("/crane").body == crane

    cutting = manager.put("/activities/cut", `{"takes":"cuttings","reach":10,"linger_minutes":240}`)
    expect cutting.body == `{"name":"cut","takes":"cuttings","reach":10.0,"linger_minutes":240}`
    expect ann.get("/activities").json_at("items.0") == cutting.body

    for name in ["palm", "fig"] {
      _ = manager.put("/trees/{name}", `{"bearing":0,"distance":30}`)
    }

    first = ann.get("/trees?limit=1")
    expect first.text_at("items.0.name") == "fig"
    expect ann.get("/trees?cursor={first.text_at("next")}").text_at("items.0.name") == "palm"
  })
}

// ## Studies

test "a researcher proposes a study, and only the manager confirms it" {
  with_server(() => {
    manager = log_in("manager")
    ann = add_researcher(manager, "ann")
    study = `{"name":"birds","quiet":{"before_minutes":120,"after_minutes":15}}`
    id = ann.post("/studies", study).text_at("id")
    expect ann.post("/studies/{id}/confirm", "").status() == 403
    expect ann.get("/studies/{id}").json_at("confirmed") == "false"

    expect manager.post("/studies/{id}/confirm", "").status() == 200
    expect ann.get("/studies").json_at("items.0").replace(id, "ID")
      == `{"id":"ID","name":"birds","researcher":"ann",`
        + `"quiet":{"before_minutes":120,"after_minutes":15},"confirmed":true}`
  })
}

test "only its researcher or the manager withdraws a study" {
  with_server(() => {
    manager = log_in("manager")
    (ann, bo) = (add_researcher(manager, "ann"), add_researcher(manager, "bo"))
    for client in [ann, manager] {
      id = ann.post("/studies", `{"name":"leaves"}`).text_at("id")
      expect bo.delete("/studies/{id}").status() == 403
      expect client.delete("/studies/{id}").status() == 204
      expect ann.get("/studies/{id}").status() == 404
    }
  })
}
