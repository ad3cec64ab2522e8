// Administrators' accounts. Nobody can sign up, so every member is an administrator. Those from the
// settings are also staff, who add and remove the others, and any staff who came before them.
import json { Json }
import server/account
import server/http { Anyone, NoLimit, Request, Response, SignedIn, Staff }
import server/members
import server/verbs { Verbs }
import ./state { database }

pub const staff_role = 1

// An account or a host's key outlasts the session that made it, so an older session has to send its
// owner's password again.
pub const password_grace = 10m

// Adds the administrator whom the settings name, unless that name has been used before. Their role
// is above everyone else's.
pub fn add_from_settings() {
  highest = database.members().list().items.map(member => member.role).max() else 0
  members.add_admin_from_env("ADMIN_NAME", "ADMIN_PASSWORD", database, max(highest + 1, staff_role))
}

pub fn add_routes(edit router: http.Router<Text>) {
  router.write("POST /logout", log_out)
  router.read("GET /admins", list)
  router.write("DELETE /admins/:id", remove)

  // These hash a password, so they get a longer time limit.
  router.with(members.slow, group => {
    group.write("POST /login", log_in)
    group.write("POST /password", change_password)
    group.write("POST /admins", add)
  })
}

// server/members limits the rate of logins itself.
fn log_in(_: Anyone<NoLimit>, request: Request) -> Response {
  members.log_in_by_name(request, database)
}

fn log_out(caller: SignedIn<Text>, request: Request) -> Response {
  members.log_out(request, caller, database)
}

data PasswordChange is Json { password: account.Password, new_password: account.Password }

fn change_password(caller: SignedIn<Text>, request: Request, change: PasswordChange) -> Response {
  members.new_password(
    request,
    caller,
    change.password,
    change.new_password,
    database,
    (_, member) => { member.to_response() },
  )
}

// `own_password` is the caller's.
data NewAdmin is Json { name: Text, password: Text, own_password: account.Password? = none }
data Admin is Json { id: Text, name: Text }
data AdminList is Json { admins: List<Admin> }

fn add(caller: Staff<Text>, request: Request, new: NewAdmin) -> Response {
  signed_in = http.caller_of_staff(caller)
  members.confirm_caller(request, signed_in, new.own_password, database, password_grace)
  hash = members.hash_password(new.password, database)
  database.write(request, caller, (_, tx) => {
    member = members.add_account(edit tx, new.name, hash, database)
    http.json_of(201, Admin { id: member.id, name: member.name })
  })
}

fn list(_: Staff<Text>) -> AdminList {
  AdminList {
    admins: database.members()
      .list().items
      .map(member => Admin { id: member.id, name: member.name }),
  }
}

fn remove(caller: Staff<Text>, request: Request, id: Str) -> Response {
  database.write(request, caller, (_, tx) => {
    permission = if is_earlier_peer(tx.members, id, tx.user_id) {
      members.allowed_by_app()
    } else {
      members.as_staff(caller)  // This covers just the lower roles.
    }

    members.remove_account(edit tx, id, permission, database)
    http.empty(204)
  })
}

// Older data may have several staff with one role. All that shows their order is when each joined,
// which is by the clock.
fn is_earlier_peer(all: members.Members, id: Str, caller_id: Str) -> Bool {
  in_order = all.list().items
  at = in_order.find_where(member => member.id == caller_id) else return false
  in_order[..at].any(member => member.id == id and member.role == in_order[at].role)
}
