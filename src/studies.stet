// The routes for studies. A researcher proposes one, and the manager confirms it.
import error
import json { Json }
import server/http { Request, Response, SignedIn, Staff }
import server/verbs { Verbs }
import ./access
import ./clashes { Quiet, Wait }
import ./state { database, Name, Study }
import ./wire { Listing, Paging }

pub fn add_routes(edit router: http.Router<Text>) {
  router.read("GET /studies", list)
  router.read("GET /studies/:id", show)
  router.write("POST /studies", propose)
  router.write("POST /studies/:id/confirm", confirm)
  router.write("DELETE /studies/:id", withdraw)
}

data QuietForm is Json { before_minutes: Wait, after_minutes: Wait }
data NewStudy is Json { name: Name, quiet: QuietForm? }

data StudyView { id: Text, name: Text, researcher: Text, quiet: QuietForm?, confirmed: Bool }
StudyView is Json { writes_null = true }

fn view(id: Str, study: Study) -> StudyView {
  quiet = study.quiet.map(it => QuietForm { before_minutes: it.before, after_minutes: it.after })
  StudyView {
    id,
    name: study.name,
    researcher: study.researcher_name,
    quiet,
    confirmed: study.is_confirmed,
  }
}

fn list(_: SignedIn<Text>, request: Request, paging: Paging) -> Listing<StudyView> {
  database.read(request, state => {
    rows = state.studies.all()
    wire.listing(rows.page(paging.cursor, paging.limit, (id, study) => view(id, study)))
  })
}

fn show(_: SignedIn<Text>, id: Str) -> StudyView {
  view(id, error.found(database.state().studies.get(id)))
}

fn propose(caller: SignedIn<Text>, request: Request, new: NewStudy) -> Response {
  quiet = new.quiet.map(it => Quiet { before: it.before_minutes, after: it.after_minutes })
  database.write(request, caller, (state, tx) => {
    researcher = tx.members.get(tx.user_id) else panic("accounts are never removed")
    study = Study {
      name: new.name,
      researcher_id: tx.user_id,
      researcher_name: researcher.name,
      quiet,
    }

    id = tx.new_id()
    state.studies.insert(id, study)
    http.json_of(201, view(id, study))
  })
}

fn confirm(manager: Staff<Text>, request: Request, id: Str) -> Response {
  database.write(request, manager, (state, _) => {
    study = Study { ..error.found(state.studies.get(id)), is_confirmed: true }
    state.studies.put(id, study)
    http.json_of(200, view(id, study))
  })
}

// This is also how the manager turns a study down.
fn withdraw(caller: SignedIn<Text>, request: Request, id: Str) -> Response {
  database.write(request, caller, (state, tx) => {
    access.check_may_act_for(tx, error.found(state.studies.get(id)))
    if state.has_visits(id) {
      fail error.conflict("the study has visits", code: "has_visits")
    }

    if state.has_zones(id) {
      fail error.conflict("the study has quiet zones", code: "has_zones")
    }

    state.studies.remove(id)
    http.empty(204)
  })
}
