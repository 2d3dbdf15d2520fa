// Logging in and out, and the accounts that a supervisor hands out. Nobody joins by themselves.
import error
import json { Json }
import server/account { Password }
import server/http { Anyone, NoLimit, Request, Response }
import server/members
import server/verbs { Verbs }
import /src/access { Member, Role, Supervisor }
import /src/corrections
import /src/state { database }

pub fn add_routes(edit router: http.Router<Text>) {
  router.write("POST /logout", log_out)
  router.read("GET /people", list_people)
  router.write("DELETE /people/:id", disable_person)
  router.write("POST /people/:id/enable", enable_person)

  // These hash a password, so they get a longer time limit. A login that succeeds is a change, and
  // runs the dispatcher, so it needs the second of CPU time that other changes get by default.
  router.with(http.Options { ..members.slow, cpu: 1s }, group => {
    group.write("POST /login", log_in)
    group.write("POST /password", change_password)
    group.write("POST /people", add_person)
    group.write("PUT /people/:id/password", set_password)
  })
}

// server/members limits the rate of logins itself.
fn log_in(_: Anyone<NoLimit>, request: Request) -> Response {
  login = members.login_in(request, "name")
  members.log_in(request, login, database, (_, member) => http.json_of(200, view(member)))
}

fn log_out(caller: Member, request: Request) -> Response {
  members.log_out(request, caller, database)
}

data PasswordChange is Json { old_password: Password, new_password: Password }

fn change_password(caller: Member, request: Request, change: PasswordChange) -> Response {
  members.new_password(
    request,
    caller,
    change.old_password,
    change.new_password,
    database,
    (_, member) => { http.json_of(200, view(member)) },
  )
}

data PersonView is Json { id: Text, name: Text, role: Role, disabled: Bool }
data PersonList is Json { people: List<PersonView> }

fn view(member: members.Member) -> PersonView {
  role = Role.all.first_where(each => each.rank == member.role) else panic("every rank is a role's")
  PersonView { id: member.id, name: member.name, role, disabled: member.disabled }
}

fn list_people(_: Supervisor) -> PersonList {
  PersonList { people: database.members().list().items.map(member => view(member)) }
}

pub fn disabled_ids() -> Set<Text> {
  Set.of(database.members().list().items.filter(member => member.disabled).map(member => member.id))
}

data NewPerson is Json { name: Text, password: Text, role: Role }

fn add_person(caller: Supervisor, request: Request, new: NewPerson) -> Response {
  hash = members.hash_password(new.password, database)
  database.write(request, caller, (_, tx) => {
    id = members.add_account(edit tx, new.name, hash, database).id
    members.set_role(edit tx, id, new.role.rank, members.as_staff(caller), database)
    http.json_of(201, view(error.found(tx.members.get(id))))
  })
}

// A supervisor may disable another, but not themselves, and the store refuses the change of a
// caller who was disabled meanwhile. So whoever does this is an enabled supervisor afterwards.
fn disable_person(caller: Supervisor, request: Request, id: Str) -> Response {
  database.write(request, caller, (state, tx) => {
    if id == tx.user_id {
      fail error.forbidden("you can't disable your own account", code: "outranked")
    }

    members.disable(edit tx, id, members.allowed_by_app(), database)
    corrections.release_all(edit state, id)
    http.empty(204)
  })
}

fn enable_person(caller: Supervisor, request: Request, id: Str) -> Response {
  database.write(request, caller, (_, tx) => {
    members.enable(edit tx, id, members.allowed_by_app(), database)  // for a supervisor's too
    http.empty(204)
  })
}

data NewPassword is Json { password: Text }

// `as_staff` covers only the lower roles, so no supervisor can come to act as another.
fn set_password(caller: Supervisor, request: Request, id: Str, new: NewPassword) -> Response {
  hash = members.hash_password(new.password, database)
  database.write(request, caller, (_, tx) => {
    members.set_password(edit tx, id, hash, members.as_staff(caller), database)
    http.empty(204)
  })
}
