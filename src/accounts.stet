// The school's people and their sessions. Nobody signs up by themselves, and an account is never
// removed, since assessments name it.
import error
import json { Json }
import server/account
import server/http { Anyone, Created, NoLimit, Reply, Request, Response, SignedIn, Staff }
import server/members
import server/verbs { Verbs }
import ./access
import ./pages { Page, PageWanted }
import ./roles { Role }
import ./state { database }

pub fn add_routes(edit router: http.Router<Text>) {
  router.write("POST /logout", log_out)
  router.read("GET /me", show_self)
  router.read("GET /people", list_people)
  router.write("PUT /people/:id/status", set_status)

  // These hash a password, so they get a longer time limit.
  router.with(members.slow, group => {
    group.write("POST /login", log_in)
    group.write("POST /people", add_person)
    group.write("PUT /me/password", change_password)
    group.write("PUT /people/:id/password", reset_password)
  })
}

data Person is Json { id: Text, name: Text, role: Role, is_active: Bool }

fn person_of(member: members.Member) -> Person {
  role = roles.of_rank(member.role)
  Person { id: member.id, name: member.name, role, is_active: not member.disabled }
}

// server/members limits the rate of logins itself.
fn log_in(_: Anyone<NoLimit>, request: Request) -> Response {
  members.log_in_by_name(request, database)
}

fn log_out(caller: SignedIn<Text>, request: Request) -> Response {
  members.log_out(request, caller, database)
}

fn show_self(caller: SignedIn<Text>) -> Person {
  person_of(error.found(database.members().get(caller.id)))
}

fn list_people(_: Staff<Text>, wanted: PageWanted) -> Page<Person> {
  page = database.members().list(wanted.from, wanted.limit)
  Page { items: page.items.map(person_of), next: page.next }
}

data NewPerson is Json { name: Text, password: Text, role: Role }

fn add_person(caller: Staff<Text>, request: Request, new: NewPerson) -> Response {
  permission = access.to_manage_people(caller)
  password = members.hash_password(new.password, database)
  database.write(request, caller, (_, tx) => {
    member = members.add_account(edit tx, new.name, password, database)
    members.set_role(edit tx, member.id, new.role.rank, permission, database)
    Created(Person { id: member.id, name: member.name, role: new.role, is_active: true }).respond()
  })
}

data Status is Json { is_active: Bool }

fn set_status(caller: Staff<Text>, request: Request, id: Str, status: Status) -> Response {
  over_lower_ranks = access.to_manage_people(caller)
  database.write(request, caller, (_, tx) => {
    permission = access.to_set_owner_status(tx, id) else over_lower_ranks
    if status.is_active {
      members.enable(edit tx, id, permission, database)
    } else {
      members.disable(edit tx, id, permission, database)
    }

    http.empty(204)
  })
}

data PasswordChange is Json { old_password: account.Password, password: account.Password }

fn change_password(caller: SignedIn<Text>, request: Request, change: PasswordChange) -> Response {
  members.new_password(
    request,
    caller,
    change.old_password,
    change.password,
    database,
    (_, member) => { http.json_of(200, person_of(member)) },
  )
}

data PasswordReset is Json { password: Text }

fn reset_password(
  caller: Staff<Text>,
  request: Request,
  id: Str,
  reset: PasswordReset,
) -> Response {
  permission = access.to_manage_people(caller)
  password = members.hash_password(reset.password, database)
  database.write(request, caller, (_, tx) => {
    members.set_password(edit tx, id, password, permission, database)
    http.empty(204)
  })
}
