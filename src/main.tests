// Tests of all the routes together.
import json
import server/access_test { Customer }
import server/request_search
import server/scenarios { anonymous, as_user }
import ./helpers {
  add_entry, candidates, column, example, merged, printed, reference, send, set_up_editor,
  sign_in_as, sign_up, sign_up_as, spelling, split_into, split_keeping, try_choice, try_join,
  try_move, try_renumbering, try_transfer, try_transfer_to_new, with_server,
}

// The two tests below find each route by themselves, and copy the requests that are sent here.
fn set_up_team(name: Str) -> Customer {
  (admin, editor) = (sign_in_as("admin"), sign_up_as(:editor, "{name}-editor"))
  contributor = sign_up_as(:contributor, "{name}-contributor")
  same = json.object().put("old_password", "{name} password").put("new_password", "{name} password")
  reader = as_user(name).with_login(sign_up(name).put("/password", same.finish()))
  spare = json.object().put("name", "{name}-spare").put("password", "forgotten one").finish()
  forgetful = anonymous().post("/join", spare).text_at("id")
  expect admin.put("/members/{forgetful}/password", `{"password":"a new secret"}`).status() == 204
  expect editor.put("/regions/cusco", `{"name":"Cusco"}`).status() == 200
  expect editor.put("/alphabet", `{"letters":["a","ch","k"]}`).status() == 200
  yaku = add_entry(editor, "yaku", ["water", "river", "juice"])
  expect editor.post("/entries/{yaku.id}/meanings", `{"gloss":"sap"}`).status() == 201
  expect editor.patch("/meanings/{yaku.meanings[0]}", `{"regions":["cusco"]}`).status() == 200
  examples = ["{name} a", "{name} b", "{name} c"].map(
    sentence => example(sentence, yaku.meanings[0], "cusco")
  )
  sent = column(send(contributor, examples), "contributions", "id")
  expect send(contributor, [spelling("cusco", "yacu", yaku.meanings[1])]).status() == 200
  see_also =
    send(editor, [reference(yaku.meanings[0], yaku.meanings[1])]).text_at("contributions.0.id")
  parts = split_into(editor, yaku.meanings[0], ["rain", "dew"])
  expect try_choice(editor, sent[0], parts[1]).status() == 200
  expect try_move(editor, sent[1], parts[0]).status() == 200
  expect try_move(editor, see_also, meaning: parts[0], target: parts[1]).status() == 200
  _ = merged(editor, yaku.id, [parts[1], yaku.meanings[1]], "flow")
  expect editor.delete("/meanings/{yaku.meanings[2]}").status() == 200
  order = column(editor.get("/entries/{yaku.id}"), "meanings", "id").reversed()
  expect try_renumbering(editor, yaku.id, order).status() == 200
  _ = split_keeping(editor, order[1], ["stream", "flood"], 0)
  unu = add_entry(editor, "unu", ["drink", "tear", "broth"])
  expect try_transfer(editor, unu.id, unu.meanings[..2], yaku.id).status() == 200
  expect try_transfer_to_new(editor, yaku.id, [parts[0]], "para").status() == 201
  expect try_join(editor, unu.id, yaku.id).status() == 200
  expect reader.get("/editions/cusco").status() == 200
  Customer {
    people: [admin, editor, contributor, reader],
    refused: [
      (editor, "/members/*"),
      (contributor, "/members/*"),
      (
        contributor,
        "POST PUT PATCH DELETE /* except /join /login /logout /password /contributions",
      ),
      (contributor, "/waiting"),
      (reader, "/members/*"),
      (reader, "/waiting"),
      (reader, "POST PUT PATCH DELETE /* except /join /login /logout /password"),
    ],
  }
}

test "each role is refused the routes above it" with scenarios {
  set_time_limit(5m)

  // The whole team shares one dictionary, which anyone may read.
  access_test.run(with_server, set_up_team, [
    :shared("/*"),
    :shared_reply("GET /alphabet"),
    :shared_reply("GET /regions"),
    :shared_reply("GET /editions/:region"),
    :shared_reply("GET /entries"),
    :shared_reply("GET /entries/:id"),
    :shared_reply("GET /meanings/:id"),
  ])
}

test "no sequence of requests breaks a rule, panics or gets a 500" (seed: request_search.Seed)
    with scenarios {
  request_search.run(with_server, seed, set_up_team)
}

test "the health check needs no token" with scenarios {
  with_server(() => { expect anonymous().get("/healthz").status() == 200 })
}

test "README.md's example ends with Quito's spelling on the part that was chosen" with scenarios {
  with_server(() => {
    editor = set_up_editor()
    whole = add_entry(editor, "qucha", ["body of water"]).meanings[0]
    lake = split_into(editor, whole, ["sea", "lake"])[1]
    receipts = send(editor, [spelling("quito", "kucha", whole)])
    expect receipts.text_at("contributions.0.status") == "waiting"
    expect candidates(editor) == ["qucha 1. sea", "qucha 2. lake"]
    chosen = try_choice(editor, receipts.text_at("contributions.0.id"), lake)
    expect chosen.text_at("status") == "attached"
    expect printed("quito") == ["kucha 1. sea", "kucha 2. lake [kucha]"]
  })
}
