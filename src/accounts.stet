// Signing up, logging in and out, changing passwords, and handing out roles.
import json { Json }
import server/account { Password }
import server/http { Anyone, NoLimit, Request, Response, SignedIn }
import server/members
import server/verbs { Verbs }
import ./access { Admin, Role }
import ./paging { Cursor }
import ./state { database }

pub fn add_routes(edit router: http.Router<Text>) {
  router.write("POST /logout", log_out)
  router.read("GET /members", list_members)
  router.write("PUT /members/:id/role", set_role)

  // These hash a password, so they get a longer time limit.
  router.with(members.slow, group => {
    group.write("POST /join", join)
    group.write("POST /login", log_in)
    group.write("PUT /password", change_password)
  })
}

// server/members limits the rate of these two itself.
fn join(_: Anyone<NoLimit>, request: Request) -> Response {
  members.sign_up_by_name(request, database)
}

fn log_in(_: Anyone<NoLimit>, request: Request) -> Response {
  members.log_in_by_name(request, database)
}

fn log_out(caller: SignedIn<Text>, request: Request) -> Response {
  members.log_out(request, caller, database)
}

data PasswordChange is Json { old_password: Password, new_password: Password }

// This ends all of the caller's sessions, and replies as a login does.
fn change_password(caller: SignedIn<Text>, request: Request, body: PasswordChange) -> Response {
  members.new_password(
    request,
    caller,
    body.old_password,
    body.new_password,
    database,
    (_, member) => { member.to_response() },
  )
}

data MemberView is Json { id: Text, name: Text, role: Role }
data MemberList is Json { members: List<MemberView>, next: Text? }

fn list_members(_: Admin, cursor: Cursor) -> MemberList {
  page = database.members().list(cursor.from, cursor.limit)
  views = page.items.map(member => {
    MemberView { id: member.id, name: member.name, role: Role.all[member.role] }
  })

  MemberList { members: views, next: page.next }
}

data NewRole is Json { role: Role }

// The library refuses to change an admin's role, so there's always one left.
fn set_role(admin: Admin, request: Request, id: Str, body: NewRole) -> Response {
  database.write(request, admin, (_, tx) => {
    members.set_role(edit tx, id, Int(body.role), members.as_staff(admin), database)
    http.empty(204)
  })
}
