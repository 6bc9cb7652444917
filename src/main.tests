// These tests run the real server on a simulated network, disk and clock, which starts on
// 2027-03-01 just after 09:00 UTC.
import server/scenarios { TestClient, anonymous, as_user }

with scenarios

const manager_settings: List<Text> = ["MANAGER_NAME=manager", "MANAGER_PASSWORD=manager password"]

fn with_server(scene: fn()) { scenarios.run(main, settings: manager_settings, scene) }

fn log_in(name: Str) -> TestClient {
  as_user(name)
    .with_login(anonymous().post("/login", "name={name}&password={name}+password", :form))
}

// ## The station's records

test "the manager records a tree's position" {
  with_server(() => {
    position = `{"bearing":359.9,"distance":30}`
    expect anonymous().put("/trees/fig", position).status() == 401
    expect log_in("manager").put("/trees/fig", position).body
      == `{"name":"fig","bearing":359.9,"distance":30.0}`
  })
}

test "a position that's out of range is refused" {
  with_server(() => {
    manager = log_in("manager")
    for position in [
      `{"bearing":360,"distance":30}`,
      `{"bearing":-0.1,"distance":30}`,
      `{"bearing":10.25,"distance":30}`,
      `{"bearing":10,"distance":-1}`,
      `{"bearing":10}`,
    ] {
      expect manager.put("/trees/fig", position).status() == 400
    }
  })
}
