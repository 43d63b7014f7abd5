import json
import tasks
import server/scenarios { Reply, TestClient, anonymous, as_user, kill, start }
import ./helpers { join_as, sign_in_as, sign_up, with_server }

with scenarios

test "a new member only reads, until an admin gives them a role, which can be taken back" {
  with_server(() => {
    (admin, ann) = (sign_in_as("admin"), sign_up("ann"))
    listed = admin.get("/members")
    expect listed.text_at("members.1.name") == "ann"
      and listed.text_at("members.1.role") == "reader"

    path = "/members/{listed.text_at("members.1.id")}/role"
    expect admin.put(path, `{"role":"editor"}`).status() == 204
    expect ann.put("/regions/cusco", `{"name":"Cusco"}`).status() == 200
    expect admin.put(path, `{"role":"contributor"}`).status() == 204
    expect ann.put("/regions/cusco", `{"name":"Cusco"}`).status() == 403
  })
}

test "an editor can't hand out roles, and an admin can't lose theirs" {
  with_server(() => {
    (admin, editor) = (sign_in_as("admin"), join_as(:editor, "eva"))
    listed = admin.get("/members")
    (admin_id, editor_id) = (listed.text_at("members.0.id"), listed.text_at("members.1.id"))
    expect editor.get("/members").status() == 403
    expect editor.put("/members/{editor_id}/role", `{"role":"admin"}`).status() == 403
    expect admin.put("/members/{admin_id}/role", `{"role":"reader"}`).status() == 403
    expect admin.put("/members/nobody/role", `{"role":"reader"}`).status() == 404
  })
}

test "an editor who's demoted during a change either makes it or is refused" {
  with_server(() => {
    (admin, editor) = (sign_in_as("admin"), join_as(:editor, "eva"))
    path = "/members/{admin.get("/members").text_at("members.1.id")}/role"
    statuses = simulate(only: [], () => tasks.map_index(2, i => {
      if i == 0 {
        admin.put(path, `{"role":"contributor"}`).status()
      } else {
        editor.put("/regions/cusco", `{"name":"Cusco"}`).status()
      }
    }))

    is_saved = admin.get("/regions").int_at("regions.size") == 1
    expect statuses == [204, if is_saved { 200 } else { 403 }]
  })
}

fn log_in_with(name: Str, password: Str) -> Reply {
  anonymous().post("/login", json.object().put("name", name).put("password", password).finish())
}

fn try_change(member: TestClient, from: Str, to: Str) -> Reply {
  member.put("/password", json.object().put("old_password", from).put("new_password", to).finish())
}

// The status of a request that any member may make.
fn status_for(member: TestClient) -> Int { member.get("/contributions").status() }

fn expect_refusal(reply: Reply, status: Int, code: Str) {
  expect reply.status() == status and reply.text_at("error") == code
}

test "a member changes their password, which ends the old one and all their earlier tokens" {
  with_server(() => {
    (name, bo) = (each("ann", "admin"), sign_up("bo"))
    _ = sign_up("ann")
    (tokens, was) = ([sign_in_as(name), sign_in_as(name)], "{name} password")
    before = log_in_with(name, was)
    expect_refusal(try_change(tokens[0], "a wrong guess", "a new secret"), 403, "bad_password")
    expect try_change(tokens[0], was, "short").status() == 400
    expect tokens[0].put("/password", `{"new_password":"a new secret"}`).status() == 400
    expect try_change(anonymous(), was, "a new secret").status() == 401
    expect tokens.all(token => status_for(token) == 200) and log_in_with(name, was).status() == 200

    changed = try_change(tokens[0], was, "a new secret")
    expect changed.status() == 200
    for _ in 0..2 {
      expect status_for(as_user(name).with_login(changed)) == 200 and status_for(bo) == 200
      expect tokens.all(token => status_for(token) == 401)
      expect log_in_with(name, was).status() == 401
      after = log_in_with(name, "a new secret")
      expect after.text_at("id") == before.text_at("id")
        and after.int_at("role") == before.int_at("role")
      kill()
      start([])
    }
  })
}

test "of two changes of a password at once, just one is made" {
  with_server(() => {
    (tokens, wanted) = ([sign_up("ann"), sign_in_as("ann")], ["first secret", "second secret"])
    replies = simulate(only: [], () => {
      tasks.map_index(2, i => try_change(tokens[i], "ann password", wanted[i]))
    })

    expect replies.count(reply => reply.status() == 200) == 1
    for i, reply in replies {
      expect (log_in_with("ann", wanted[i]).status() == 200) == (reply.status() == 200)
      expect status_for(tokens[i]) == 401
    }
  })
}
