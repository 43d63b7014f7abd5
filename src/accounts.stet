// Signing up, logging in and out, changing passwords, and handing out roles.
import error
import json { Json }
import unicode
import server/account { Password }
import server/http { Anyone, NoLimit, Request, Response, SignedIn }
import server/members
import server/saved_state { Tx }
import server/verbs { Verbs }
import ./access { Admin, Role }
import ./paging { Cursor }
import ./state { database }

pub fn add_routes(edit router: http.Router<Text>) {
  router.write("POST /logout", log_out)
  router.read("GET /members", list_members)
  router.write("PUT /members/:id/role", set_role)

  // These hash a password, so they get a longer time limit.
  router.with(members.slow, group => {
    group.write("POST /join", join)
    group.write("POST /login", log_in)
    group.write("PUT /password", change_password)
    group.write("PUT /members/:id/password", reset_password)
  })
}

// server/members limits the rate of these two itself.
fn join(_: Anyone<NoLimit>, request: Request) -> Response {
  members.sign_up_by_name(request, database)
}

fn log_in(_: Anyone<NoLimit>, request: Request) -> Response {
  members.log_in_by_name(request, database)
}

fn log_out(caller: SignedIn<Text>, request: Request) -> Response {
  members.log_out(request, caller, database)
}

// This is one of the rules at sign-up, and the library leaves it out for a later password.
fn check_is_not_name(password: Str, member: members.Member) {
  if unicode.name_key(password) == unicode.name_key(member.name) {
    fail error.bad_request(
      "the password can't be the name that you sign in with",
      code: "bad_password",
    )
  }
}

data PasswordChange is Json { old_password: Password, new_password: Text }

// This ends all of the caller's sessions, and replies as a login does.
fn change_password(caller: SignedIn<Text>, request: Request, body: PasswordChange) -> Response {
  new_password = Password(body.new_password)
  members.new_password(request, caller, body.old_password, new_password, database, (_, member) => {
    check_is_not_name(body.new_password, member)
    member.to_response()
  })
}

data MemberView is Json { id: Text, name: Text, role: Role }
data MemberList is Json { members: List<MemberView>, next: Text? }

fn list_members(_: Admin, cursor: Cursor) -> MemberList {
  page = database.members().list(cursor.from, cursor.limit)
  views = page.items.map(member => {
    MemberView { id: member.id, name: member.name, role: Role.all[member.role] }
  })

  MemberList { members: views, next: page.next }
}

// An admin may edit any other member, even another admin, which `members.as_staff` doesn't allow.
// The store refuses the change if the caller has lost their role or their session meanwhile.
fn permission_over(tx: Tx, id: Str) -> members.Permission {
  claim succeeds == (tx.role >= Int(Role.admin) and id != tx.user_id)

  if not Role.admin.is_held_by(tx.role) or id == tx.user_id {
    fail error.new(403, code: "outranked")
  }

  members.allowed_by_app()
}

data NewPassword is Json { password: Text }

fn reset_password(admin: Admin, request: Request, id: Str, body: NewPassword) -> Response {
  hash = members.hash_password(body.password, database)
  database.write(request, admin, (_, tx) => {
    permission = permission_over(tx, id)
    check_is_not_name(body.password, error.found(tx.members.get(id)))
    members.set_password(edit tx, id, hash, permission, database)
    http.empty(204)
  })
}

data NewRole is Json { role: Role }

// The caller stays an admin, so there's always one left.
fn set_role(admin: Admin, request: Request, id: Str, body: NewRole) -> Response {
  database.write(request, admin, (_, tx) => {
    members.set_role(edit tx, id, Int(body.role), permission_over(tx, id), database)
    http.empty(204)
  })
}
