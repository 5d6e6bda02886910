// The center's staff. Nobody signs up: the first admin comes from the server's settings, and
// supervisors add the rest.
import json { Json }
import server/account
import server/http { Anyone, Created, NoLimit, Request, Response, SignedIn, Staff }
import server/members
import server/verbs { Verbs }
import ./state { database }

// Each role includes the ones before it. The ranks are saved with the accounts.
pub table Role | rank: Int {
  forecaster   | 0
  supervisor   | 1
  admin        | 2
}

pub fn add_routes(edit router: http.Router<Text>) {
  router.write("POST /logout", log_out)
  router.read("GET /staff", list)
  router.write("PUT /staff/:id/access", set_access)

  // These hash a password, so they get a longer time limit.
  router.with(members.slow, group => {
    group.write("POST /login", log_in)
    group.write("POST /staff", add)
    group.write("PUT /me/password", change_password)
  })
}

// server/members limits the rate of logins itself.
fn log_in(_: Anyone<NoLimit>, request: Request) -> Response {
  members.log_in_by_name(request, database)
}

fn log_out(caller: SignedIn<Text>, request: Request) -> Response {
  members.log_out(request, caller, database)
}

data Person is Json { id: Text, name: Text, role: Role, is_disabled: Bool }

fn person_of(member: members.Member) -> Person {
  role = Role.all.first_where(each => each.rank == member.role)
    else panic("an account is only given a Role's rank")
  Person { id: member.id, name: member.name, role, is_disabled: member.disabled }
}

data People is Json { staff: List<Person> }

fn list(_: Staff<Text>) -> People {
  People { staff: database.members().list().items.map(person_of) }
}

data NewPerson is Json { name: Text, password: Text, role: Role = :forecaster }

// The library refuses a role that's above the caller's own.
fn add(caller: Staff<Text>, request: Request, new: NewPerson) -> Response {
  password = members.hash_password(new.password, database)
  database.write(request, caller, (_, tx) => {
    member = members.add_account(edit tx, new.name, password, database)
    members.set_role(edit tx, member.id, new.role.rank, members.as_staff(caller), database)
    Created(Person { id: member.id, name: member.name, role: new.role, is_disabled: false })
      .respond()
  })
}

data Access is Json { is_disabled: Bool }

// An account is disabled and never removed, so that a name in a storm's log means one person.
fn set_access(caller: Staff<Text>, request: Request, id: Str, access: Access) -> Response {
  database.write(request, caller, (_, tx) => {
    if access.is_disabled {
      members.disable(edit tx, id, members.as_staff(caller), database)
    } else {
      members.enable(edit tx, id, members.as_staff(caller), database)
    }

    http.empty(204)
  })
}

data PasswordChange is Json { old_password: account.Password, new_password: account.Password }

fn change_password(caller: SignedIn<Text>, request: Request, change: PasswordChange) -> Response {
  PasswordChange { old_password, new_password } = change
  members.new_password(request, caller, old_password, new_password, database, (_, member) => {
    member.to_response()
  })
}
