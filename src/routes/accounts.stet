// Logging in and out, and the owner's list of staff. Nobody joins by themselves: the owner's
// account comes from the settings, and the owner adds everyone else.
import error
import json { Json }
import server/account
import server/http { Anyone, Created, NoLimit, Reply, Request, Response, SignedIn }
import server/members
import server/verbs { Verbs }
import ../state { database, owner_role }
import ./common/callers { Owner }

pub fn add_routes(edit router: http.Router<Text>) {
  router.write("POST /logout", log_out)
  router.read("GET /staff", list_staff)
  router.write("DELETE /staff/:member", dismiss)

  // These hash a password, so they get a longer time limit.
  router.with(members.slow, group => {
    group.write("POST /login", log_in)
    group.write("POST /password", change_password)
    group.write("POST /staff", hire)
  })
}

// server/members limits guessing itself.
fn log_in(_: Anyone<NoLimit>, request: Request) -> Response {
  members.log_in_by_name(request, database)
}

fn log_out(caller: SignedIn<Text>, request: Request) -> Response {
  members.log_out(request, caller, database)
}

data NewPassword is Json { old_password: account.Password, password: account.Password }

fn change_password(caller: SignedIn<Text>, request: Request, form: NewPassword) -> Response {
  members.new_password(request, caller, form.old_password, form.password, database, (_, member) => {
    member.to_response()
  })
}

data Person is Json { id: Text, name: Text, is_owner: Bool }

fn Person.new(member: members.Member) -> Person {
  Person { id: member.id, name: member.name, is_owner: member.role >= owner_role }
}

data People is Json { staff: List<Person> }

fn list_staff(_: Owner) -> People {
  People { staff: database.members().list().items.map(member => Person(member)) }
}

data NewStaff is Json { name: Text, password: Text }

fn hire(owner: Owner, request: Request, form: NewStaff) -> Response {
  hash = members.hash_password(form.password, database)
  database.write(request, owner, (_, tx) => {
    Created(Person(members.add_account(edit tx, form.name, hash, database).to_member())).respond()
  })
}

fn dismiss(owner: Owner, request: Request, member: Str) -> Response {
  if member == owner.id {
    fail error.conflict("the owner can't remove their own account", code: "is_owner")
  }

  database.write(request, owner, (_, tx) => {
    members.remove_account(edit tx, member, members.as_staff(owner), database)
    http.empty(204)
  })
}
