import json
import tasks
import server/scenarios { Reply, TestClient, anonymous, as_user, kill, start }
import ./access { Role }
import ./helpers {
  add_entry, column, example, expect_refusal, printed, send, set_up_editor, sign_in_as, sign_up,
  sign_up_as, with_server,
}

with scenarios

fn try_role(admin: TestClient, id: Str, role: Role) -> Reply {
  admin.put("/members/{id}/role", json.object().put("role", role.name).finish())
}

test "a new member only reads, until an admin gives them a role, which can be taken back" {
  with_server(() => {
    (admin, ann) = (sign_in_as("admin"), sign_up("ann"))
    listed = admin.get("/members")
    expect listed.text_at("members.1.name") == "ann"
      and listed.text_at("members.1.role") == "reader"

    path = "/members/{listed.text_at("members.1.id")}/role"
    expect admin.put(path, `{"role":"editor"}`).status() == 204
    expect ann.put("/regions/cusco", `{"name":"Cusco"}`).status() == 200
    expect admin.put(path, `{"role":"contributor"}`).status() == 204
    expect ann.put("/regions/cusco", `{"name":"Cusco"}`).status() == 403
  })
}

test "the members come in pages, oldest first" {
  with_server(() => {
    for name in ["ann", "bo"] { _ = sign_up(name) }
    admin = sign_in_as("admin")
    first = admin.get("/members?limit=2")
    second = admin.get("/members?limit=2&from={first.text_at("next")}")
    expect column(first, "members", "name") == ["admin", "ann"]
    expect column(second, "members", "name") == ["bo"] and not second.contains("next")
  })
}

test "an editor can't hand out roles, and an admin can't change their own" {
  with_server(() => {
    (admin, editor) = (sign_in_as("admin"), sign_up_as(:editor, "eva"))
    listed = admin.get("/members")
    (admin_id, editor_id) = (listed.text_at("members.0.id"), listed.text_at("members.1.id"))
    expect editor.get("/members").status() == 403
    expect editor.put("/members/{editor_id}/role", `{"role":"admin"}`).status() == 403
    expect_refusal(try_role(admin, admin_id, each(Role.all)), 403, "outranked")
    expect admin.put("/members/nobody/role", `{"role":"reader"}`).status() == 404
  })
}

test "an editor who's demoted during a change either makes it or is refused" {
  with_server(() => {
    (admin, editor) = (sign_in_as("admin"), sign_up_as(:editor, "eva"))
    path = "/members/{admin.get("/members").text_at("members.1.id")}/role"
    statuses = simulate(only: [], () => tasks.map_index(2, i => {
      if i == 0 {
        admin.put(path, `{"role":"contributor"}`).status()
      } else {
        editor.put("/regions/cusco", `{"name":"Cusco"}`).status()
      }
    }))

    is_saved = admin.get("/regions").int_at("regions.size") == 1
    expect statuses == [204, if is_saved { 200 } else { 403 }]
  })
}

fn log_in_with(name: Str, password: Str) -> Reply {
  anonymous().post("/login", json.object().put("name", name).put("password", password).finish())
}

fn try_change(member: TestClient, from: Str, to: Str) -> Reply {
  member.put("/password", json.object().put("old_password", from).put("new_password", to).finish())
}

// The status of a request that any member may make.
fn status_for(member: TestClient) -> Int { member.get("/contributions").status() }

test "logging out ends just that token" {
  with_server(() => {
    _ = sign_up("ann")
    (first, second) = (sign_in_as("ann"), sign_in_as("ann"))
    expect first.post("/logout", "").status() == 204
    for _ in 0..2 {
      expect status_for(first) == 401 and status_for(second) == 200
      kill()
      start([])
    }
  })
}

test "a member changes their password, which ends the old one and all their earlier tokens" {
  with_server(() => {
    (name, bo) = (each("ann", "admin"), sign_up("bo"))
    _ = sign_up("ann")
    (tokens, was) = ([sign_in_as(name), sign_in_as(name)], "{name} password")
    before = log_in_with(name, was)
    expect_refusal(try_change(tokens[0], "a wrong guess", "a new secret"), 403, "bad_password")
    expect try_change(tokens[0], was, "short").status() == 400
    expect tokens[0].put("/password", `{"new_password":"a new secret"}`).status() == 400
    expect try_change(anonymous(), was, "a new secret").status() == 401
    expect tokens.all(token => status_for(token) == 200) and log_in_with(name, was).status() == 200

    changed = try_change(tokens[0], was, "a new secret")
    expect changed.status() == 200
    for _ in 0..2 {
      expect status_for(as_user(name).with_login(changed)) == 200 and status_for(bo) == 200
      expect tokens.all(token => status_for(token) == 401)
      expect log_in_with(name, was).status() == 401
      after = log_in_with(name, "a new secret")
      expect after.text_at("id") == before.text_at("id")
        and after.int_at("role") == before.int_at("role")
      kill()
      start([])
    }
  })
}

test "of two changes of a password at once, just one is made" {
  with_server(() => {
    (tokens, wanted) = ([sign_up("ann"), sign_in_as("ann")], ["first secret", "second secret"])
    replies = simulate(only: [], () => {
      tasks.map_index(2, i => try_change(tokens[i], "ann password", wanted[i]))
    })

    expect replies.count(reply => reply.status() == 200) == 1
    for i, reply in replies {
      expect (log_in_with("ann", wanted[i]).status() == 200) == (reply.status() == 200)
      expect status_for(tokens[i]) == 401
    }
  })
}

fn id_of(name: Str) -> Text { log_in_with(name, "{name} password").text_at("id") }

fn try_reset(admin: TestClient, id: Str, password: Str) -> Reply {
  admin.put("/members/{id}/password", json.object().put("password", password).finish())
}

test "an admin resets a password, and the member's work isn't saved twice" {
  with_server(() => {
    (admin, editor, ann) = (sign_in_as("admin"), set_up_editor(), sign_up_as(:contributor, "ann"))
    notebook = [example("n1", add_entry(editor, "qucha", ["lake"]).meanings[0])]
    (sent, id) = (send(ann, notebook).text_at("contributions.0.id"), id_of("ann"))
    expect try_reset(editor, id, "a new secret").status() == 403
    expect try_reset(admin, "nobody", "a new secret").status() == 404
    expect_refusal(try_reset(admin, id_of("admin"), "a new secret"), 403, "outranked")
    expect_refusal(try_reset(admin, id, "short"), 400, "bad_password")
    expect status_for(ann) == 200 and status_for(admin) == 200 and id_of("ann") == id

    expect try_reset(admin, id, "a new secret").status() == 204
    for _ in 0..2 {
      expect status_for(ann) == 401 and log_in_with("ann", "ann password").status() == 401
      login = log_in_with("ann", "a new secret")
      expect login.text_at("id") == id
      expect send(as_user("ann").with_login(login), notebook).text_at("contributions.0.id") == sent
      expect printed("quito") == ["qucha 1. lake <n1>"]
      kill()
      start([])
    }
  })
}

test "a reset is refused for a bad password, then for its id, then for the member's name" {
  with_server(() => {
    name = "ann of quito"
    (admin, ann, own_id) = (sign_in_as("admin"), sign_up(name), id_of("admin"))
    expect_refusal(try_reset(admin, own_id, "short"), 400, "bad_password")
    expect_refusal(try_reset(admin, "nobody", "short"), 400, "bad_password")
    expect_refusal(try_reset(admin, own_id, name), 403, "outranked")
    expect try_reset(admin, "nobody", name).status() == 404
    expect_refusal(try_reset(admin, id_of(name), name), 400, "bad_password")
    expect status_for(ann) == 200
  })
}

test "a new password has the same rules as at sign-up" {
  password: Text = each(
    "",
    "ñ".repeat(7),
    "ñandú ñu",
    "password",
    "Ñustamaría",
    " N\u{303}USTAMARÍA ",
    "Nustamaria",
    "a \u{0} in it",
    " spaces around it ",
    "n\u{303}awi n\u{303}awi",
    "ab".repeat(2_048),
    "ab".repeat(2_048) + "c",
    "ñ".repeat(2_049),
  )

  // A rule may depend on the member's name, so each way is tried under the same one.
  name = "Ñustamaría"
  is_reset = each(false, true)
  with_server(() => {
    body = json.object().put("name", name).put("password", password).finish()
    first = anonymous().post("/join", body)
    is_allowed = first.status() == 200
    was: Text = if is_allowed { password } else { "an old secret" }
    member = if is_allowed {
      first
    } else {
      anonymous().post("/join", json.object().put("name", name).put("password", was).finish())
    }

    reply = if is_reset {
      try_reset(sign_in_as("admin"), member.text_at("id"), password)
    } else {
      try_change(as_user("member").with_login(member), was, password)
    }

    expect reply.status() == if not is_allowed { 400 } else if is_reset { 204 } else { 200 }
    expect log_in_with(name, was).status() == 200
    expect status_for(as_user("member").with_login(member)) == if is_allowed { 401 } else { 200 }
  })
}

test "a thief who uses a password while it's being reset is left with no way in" {
  with_server(() => {
    (admin, thief, id) = (sign_in_as("admin"), sign_up("ann"), id_of("ann"))
    replies = simulate(only: [], () => tasks.map_index(3, i => match i {
      0 => try_reset(admin, id, "a new secret")
      1 => try_change(thief, "ann password", "the thief's own")
      else => log_in_with("ann", "ann password")
    }))

    expect replies[0].status() == 204 and status_for(thief) == 401
    for reply in replies[1..] {
      if reply.status() == 200 { expect status_for(as_user("ann").with_login(reply)) == 401 }
    }

    passwords = ["ann password", "the thief's own", "a new secret"]
    expect passwords.map(password => log_in_with("ann", password).status()) == [401, 401, 200]
  })
}

test "when two admins reset each other's password at once, just one does" {
  with_server(() => {
    (admins, names) = ([sign_in_as("admin"), sign_up_as(:admin, "eve")], ["admin", "eve"])
    ids = names.map(name => id_of(name))
    replies = simulate(only: [], () => {
      tasks.map_index(2, i => try_reset(admins[i], ids[1 - i], "a new secret"))
    })

    expect replies.count(reply => reply.status() == 204) == 1
    for i, reply in replies {
      has_won = reply.status() == 204
      expect admins[i].get("/members").status() == if has_won { 200 } else { 401 }
      expect log_in_with(names[i], "a new secret").status() == if has_won { 401 } else { 200 }
    }
  })
}

test "making someone an admin can be undone" {
  with_server(() => {
    (admin, eve) = (sign_in_as("admin"), sign_up_as(:admin, "eve"))
    expect eve.get("/members").status() == 200
    expect try_role(admin, id_of("eve"), :reader).status() == 204
    expect eve.get("/members").status() == 403 and status_for(eve) == 200
  })
}

test "when two admins demote each other at once, just one does, and is still an admin" {
  with_server(() => {
    (admins, ids) =
      ([sign_in_as("admin"), sign_up_as(:admin, "eve")], [id_of("admin"), id_of("eve")])
    statuses = simulate(only: [], () => {
      tasks.map_index(2, i => try_role(admins[i], ids[1 - i], :reader).status())
    })

    expect statuses.sorted() == [204, 403]
    for i, status in statuses {
      expect admins[i].get("/members").status() == if status == 204 { 200 } else { 403 }
    }
  })
}

test "when one admin demotes another who's resetting their password, just one does" {
  with_server(() => {
    (admin, eve) = (sign_in_as("admin"), sign_up_as(:admin, "eve"))
    (admin_id, eve_id) = (id_of("admin"), id_of("eve"))
    (demotion, reset) = simulate(
      only: [],
      () => tasks.all(
        () => {
          _ = tasks.sleep(Duration.from_ms(each(0, 5, 50, 500)))
          try_role(admin, eve_id, :reader).status()
        },
        () => try_reset(eve, admin_id, "a new secret").status(),
      ),
    )

    expect (demotion == 204) != (reset == 204)
    expect eve.get("/members").status() == if reset == 204 { 200 } else { 403 }
    expect log_in_with("admin", "admin password").status() == if reset == 204 { 401 } else { 200 }
  })
}

test "whoever runs the server gets back in by starting it with a name that's new" {
  with_server(() => {
    (id, ann) = (id_of("admin"), sign_up("ann"))
    expect try_role(sign_up_as(:admin, "eve"), id, :reader).status() == 204
    for name in ["admin", "ann", "rescuer"] {
      kill()
      start(["ADMIN_NAME={name}", "ADMIN_PASSWORD=a rescue secret"])
      expect log_in_with(name, "a rescue secret").status()
        == if name == "rescuer" { 200 } else { 401 }
    }

    expect sign_in_as("admin").get("/members").status() == 403
      and ann.get("/members").status() == 403
    rescuer = as_user("rescuer").with_login(log_in_with("rescuer", "a rescue secret"))
    expect try_role(rescuer, id_of("eve"), :reader).status() == 204
    expect try_role(rescuer, id, :admin).status() == 204
    expect try_reset(rescuer, id, "a new secret").status() == 204
    admin = as_user("admin").with_login(log_in_with("admin", "a new secret"))
    expect admin.get("/members").status() == 200
  })
}
