// Administrators' accounts. Nobody can sign up, so every member is an administrator. The one from
// the settings is also staff, and adds and removes the others.
import json { Json }
import server/account
import server/http { Anyone, NoLimit, Request, Response, SignedIn, Staff }
import server/members
import server/verbs { Verbs }
import ./state { database }

pub const staff_role = 1

// An account or a host's key outlasts the session that made it, so an older session has to send its
// owner's password again.
pub const password_grace = 10m

pub fn add_routes(edit router: http.Router<Text>) {
  router.write("POST /logout", log_out)
  router.read("GET /admins", list)
  router.write("DELETE /admins/:id", remove)

  // These hash a password, so they get a longer time limit.
  router.with(members.slow, group => {
    group.write("POST /login", log_in)
    group.write("POST /password", change_password)
    group.write("POST /admins", add)
  })
}

// server/members limits the rate of logins itself.
fn log_in(_: Anyone<NoLimit>, request: Request) -> Response {
  members.log_in_by_name(request, database)
}

fn log_out(caller: SignedIn<Text>, request: Request) -> Response {
  members.log_out(request, caller, database)
}

data PasswordChange is Json { password: account.Password, new_password: account.Password }

fn change_password(caller: SignedIn<Text>, request: Request, change: PasswordChange) -> Response {
  members.new_password(
    request,
    caller,
    change.password,
    change.new_password,
    database,
    (_, member) => { member.to_response() },
  )
}

// `own_password` is the caller's.
data NewAdmin is Json { name: Text, password: Text, own_password: account.Password? = none }
data Admin is Json { id: Text, name: Text }
data AdminList is Json { admins: List<Admin> }

fn add(caller: Staff<Text>, request: Request, new: NewAdmin) -> Response {
  signed_in = http.caller_of_staff(caller)
  members.confirm_caller(request, signed_in, new.own_password, database, password_grace)
  hash = members.hash_password(new.password, database)
  database.write(request, caller, (_, tx) => {
    member = members.add_account(edit tx, new.name, hash, database)
    http.json_of(201, Admin { id: member.id, name: member.name })
  })
}

fn list(_: Staff<Text>) -> AdminList {
  AdminList {
    admins: database.members()
      .list().items
      .map(member => Admin { id: member.id, name: member.name }),
  }
}

fn remove(caller: Staff<Text>, request: Request, id: Str) -> Response {
  database.write(request, caller, (_, tx) => {
    members.remove_account(edit tx, id, members.as_staff(caller), database)
    http.empty(204)
  })
}
