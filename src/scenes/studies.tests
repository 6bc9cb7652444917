// Proposing, confirming and withdrawing studies.
import server/scenarios { Reply }
import ./helpers/bodies { proposal }
import ./helpers/replies { conflicts_in, refusal }
import ./helpers/station { add_researcher, log_in, open_station, Researcher, Station, with_server }

with scenarios

test "a researcher proposes a study, and only the manager confirms it" {
  with_server(() => {
    manager = log_in("manager")
    ann = add_researcher(manager, "ann")
    study = proposal("birds", needs_quiet: true)
    id = ann.post("/studies", study).text_at("id")
    expect ann.post("/studies/{id}/confirm", "").status() == 403
    expect ann.get("/studies/{id}").json_at("confirmed") == "false"

    expect manager.post("/studies/{id}/confirm", "").status() == 200
    expect ann.get("/studies").json_at("items.0").replace(id, "ID")
      == `{"id":"ID","name":"birds","researcher":"ann",`
        + `"quiet":{"before_minutes":120,"after_minutes":15},"confirmed":true}`
  })
}

test "only its researcher or the manager withdraws a study" {
  with_server(() => {
    manager = log_in("manager")
    (ann, bo) = (add_researcher(manager, "ann"), add_researcher(manager, "bo"))
    for client in [ann, manager] {
      id = ann.post("/studies", proposal("leaves")).text_at("id")
      expect bo.delete("/studies/{id}").status() == 403
      expect client.delete("/studies/{id}").status() == 204
      expect ann.get("/studies/{id}").status() == 404
    }
  })
}

// Asks for a visit and for a zone, both long past.
fn ask_for_both(who: Researcher, tree: Str) -> List<Reply> {
  past = "2020-03-02T12:00:00Z"
  [who.book_at("watch", [tree], past), who.propose_zone([tree], past, 60)]
}

test "a study's visits and zones are refused in the same order" {
  with_server(() => {
    Station { manager, birds, leaves } = open_station()
    study = birds.client.post("/studies", proposal("ants")).text_at("id")
    stranger = Researcher { ..leaves, study }
    for reply in ask_for_both(stranger, "teak") { expect refusal(reply) == "400 unknown" }
    for reply in ask_for_both(stranger, "oak") { expect refusal(reply) == "409 not_confirmed" }
    expect manager.post("/studies/{study}/confirm", "").status() == 200
    for reply in ask_for_both(stranger, "oak") { expect refusal(reply) == "403 not_yours" }

    own = ask_for_both(Researcher { ..birds, study }, "oak")
    expect conflicts_in(own[0]) == ["in_the_past"] and refusal(own[1]) == "409 is_over"
  })
}
