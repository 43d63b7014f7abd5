import server/scenarios { anonymous, kill, start }
import ./helpers { sign_in_as, sign_up, with_server }

with scenarios

test "a region can be added and renamed, and survives a crash" {
  with_server(() => {
    admin = sign_in_as("admin")
    expect admin.put("/regions/quito", `{"name":"Kitu"}`).status() == 200
    expect admin.put("/regions/cusco", `{"name":"Qusqu"}`).status() == 200
    expect admin.put("/regions/quito", `{"name":"Quito"}`).status() == 200

    kill()
    start([])
    expect anonymous().get("/regions").json_at("regions")
      == `[{"code":"cusco","name":"Qusqu"},{"code":"quito","name":"Quito"}]`
  })
}

test "a region needs an editor, a plain code and a name" {
  with_server(() => {
    admin = sign_in_as("admin")
    expect anonymous().put("/regions/cusco", `{"name":"Cusco"}`).status() == 401
    expect sign_up("ann").put("/regions/cusco", `{"name":"Cusco"}`).status() == 403
    expect admin.put("/regions/Cusco", `{"name":"Cusco"}`).status() == 400
    for name in ["", " Cusco", "Cus\nco", "a".repeat(201)] {
      expect admin.put("/regions/cusco", json.object().put("name", name).finish()).status() == 400
    }
  })
}

test "the 201st region is refused" {
  with_server(() => {
    admin = sign_in_as("admin")
    for i in 0..200 {
      expect admin.put("/regions/r{i}", `{"name":"R"}`).status() == 200
    }

    expect admin.put("/regions/r200", `{"name":"R"}`).status() == 409
  })
}
