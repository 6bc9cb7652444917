// Proposing, confirming and withdrawing studies.
import server/scenarios
import ./helpers/bodies { proposal }
import ./helpers/station { add_researcher, log_in, with_server }

with scenarios

test "a researcher proposes a study, and only the manager confirms it" {
  with_server(() => {
    manager = log_in("manager")
    ann = add_researcher(manager, "ann")
    study = proposal("birds", needs_quiet: true)
    id = ann.post("/studies", study).text_at("id")
    expect ann.post("/studies/{id}/confirm", "").status() == 403
    expect ann.get("/studies/{id}").json_at("confirmed") == "false"

    expect manager.post("/studies/{id}/confirm", "").status() == 200
    expect ann.get("/studies").json_at("items.0").replace(id, "ID")
      == `{"id":"ID","name":"birds","researcher":"ann",`
        + `"quiet":{"before_minutes":120,"after_minutes":15},"confirmed":true}`
  })
}

test "only its researcher or the manager withdraws a study" {
  with_server(() => {
    manager = log_in("manager")
    (ann, bo) = (add_researcher(manager, "ann"), add_researcher(manager, "bo"))
    for client in [ann, manager] {
      id = ann.post("/studies", proposal("leaves")).text_at("id")
      expect bo.delete("/studies/{id}").status() == 403
      expect client.delete("/studies/{id}").status() == 204
      expect ann.get("/studies/{id}").status() == 404
    }
  })
}
