// The routes for accounts. Nobody signs up by themselves: the manager adds each researcher.
import error
import json { Json }
import server/account { Password }
import server/http { Anyone, NoLimit, Request, Response, SignedIn, Staff }
import server/members { Member }
import server/saved_state { Tx }
import server/verbs { Verbs }
import ./state { database, manager_role }

pub fn add_routes(edit router: http.Router<Text>) {
  router.write("POST /logout", log_out)
  router.write("DELETE /researchers/:name", shut_out)

  // These hash a password, so they get a longer time limit.
  router.with(members.slow, group => {
    group.write("POST /login", log_in)
    group.write("PUT /me/password", change_password)
    group.write("POST /researchers", add_researcher)
    group.write("PUT /researchers/:name/password", reset_password)
  })
}

// Adds the manager that the settings name, if the name is new. Staff can only shut out someone with
// a lower role, or set their password, so each manager's is higher than any before it.
pub fn add_manager() {
  above_all = database.members().list().items.map(member => member.role + 1).max()
  role = above_all else manager_role
  members.add_admin_from_env("MANAGER_NAME", "MANAGER_PASSWORD", database, role)
}

// server/members limits this route's rate itself.
fn log_in(_: Anyone<NoLimit>, request: Request) -> Response {
  members.log_in_by_name(request, database)
}

fn log_out(caller: SignedIn<Text>, request: Request) -> Response {
  members.log_out(request, caller, database)
}

data PasswordChange is Json { old_password: Password, new_password: Password }

fn change_password(caller: SignedIn<Text>, request: Request, form: PasswordChange) -> Response {
  members.new_password(
    request,
    caller,
    form.old_password,
    form.new_password,
    database,
    (_, member) => member.to_response(),
  )
}

data NewResearcher is Json { name: Text, password: Text }

fn add_researcher(manager: Staff<Text>, request: Request, new: NewResearcher) -> Response {
  hash = members.hash_password(new.password, database)
  database.write(request, manager, (_, tx) => {
    members.add_account(edit tx, new.name, hash, database).to_member().to_response(201)
  })
}

fn member_named(tx: Tx, name: Str) -> Member { error.found(tx.members.any_by_name(name)) }

fn shut_out(manager: Staff<Text>, request: Request, name: Str) -> Response {
  database.write(request, manager, (_, tx) => {
    members.disable(edit tx, member_named(tx, name).id, members.as_staff(manager), database)
    http.empty(204)
  })
}

data NewPassword is Json { password: Text }

// This also lets a researcher who was shut out back in.
fn reset_password(manager: Staff<Text>, request: Request, name: Str, new: NewPassword) -> Response {
  hash = members.hash_password(new.password, database)
  database.write(request, manager, (_, tx) => {
    id = member_named(tx, name).id
    members.set_password(edit tx, id, hash, members.as_staff(manager), database)
    members.enable(edit tx, id, members.as_staff(manager), database)
    http.empty(204)
  })
}
