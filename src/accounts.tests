import tasks
import server/scenarios
import ./helpers { join_as, sign_in_as, sign_up, with_server }

with scenarios

test "a new member only reads, until an admin gives them a role, which can be taken back" {
  with_server(() => {
    (admin, ann) = (sign_in_as("admin"), sign_up("ann"))
    listed = admin.get("/members")
    expect listed.text_at("members.1.name") == "ann"
      and listed.text_at("members.1.role") == "reader"

    path = "/members/{listed.text_at("members.1.id")}/role"
    expect admin.put(path, `{"role":"editor"}`).status() == 204
    expect ann.put("/regions/cusco", `{"name":"Cusco"}`).status() == 200
    expect admin.put(path, `{"role":"contributor"}`).status() == 204
    expect ann.put("/regions/cusco", `{"name":"Cusco"}`).status() == 403
  })
}

test "an editor can't hand out roles, and an admin can't lose theirs" {
  with_server(() => {
    (admin, editor) = (sign_in_as("admin"), join_as(:editor, "eva"))
    listed = admin.get("/members")
    (admin_id, editor_id) = (listed.text_at("members.0.id"), listed.text_at("members.1.id"))
    expect editor.get("/members").status() == 403
    expect editor.put("/members/{editor_id}/role", `{"role":"admin"}`).status() == 403
    expect admin.put("/members/{admin_id}/role", `{"role":"reader"}`).status() == 403
    expect admin.put("/members/nobody/role", `{"role":"reader"}`).status() == 404
  })
}

test "an editor who's demoted during a change either makes it or is refused" {
  with_server(() => {
    (admin, editor) = (sign_in_as("admin"), join_as(:editor, "eva"))
    path = "/members/{admin.get("/members").text_at("members.1.id")}/role"
    statuses = simulate(only: [], () => tasks.map_index(2, i => {
      if i == 0 {
        admin.put(path, `{"role":"contributor"}`).status()
      } else {
        editor.put("/regions/cusco", `{"name":"Cusco"}`).status()
      }
    }))

    is_saved = admin.get("/regions").int_at("regions.size") == 1
    expect statuses == [204, if is_saved { 200 } else { 403 }]
  })
}
