import tasks
import server/scenarios { anonymous }
import ./entry_view { EntryView }
import ./helpers {
  add_entry, column, expect_refusal, glosses, merged, set_up_editor, split_into, try_merge,
  try_renumbering, with_server,
}

with scenarios

test "an old meaning shows what it has become" {
  with_server(() => {
    editor = set_up_editor()
    yaku = add_entry(editor, "yaku", ["liquid", "stream"])
    parts = split_into(editor, yaku.meanings[0], ["water", "river"])
    expect glosses(yaku.id) == ["water", "river", "stream"]
    flow = merged(editor, yaku.id, [yaku.meanings[1], parts[1]], "flow")
    expect try_renumbering(editor, yaku.id, [flow, parts[0]]).status() == 200
    expect glosses(yaku.id) == ["flow", "water"]

    expect editor.patch("/meanings/{yaku.meanings[0]}", `{"gloss":"other"}`).status() == 409
    liquid = anonymous().get("/meanings/{yaku.meanings[0]}")
    expect liquid.text_at("gloss") == "liquid" and liquid.text_at("fate") == "split"
    expect column(liquid, "candidates", "gloss") == ["flow", "water"]

    stream = anonymous().get("/meanings/{yaku.meanings[1]}")
    expect stream.text_at("fate") == "merged"
    expect stream.text_at("home.id") == flow and stream.int_at("home.number") == 1
  })
}

test "parts keep their regions, and a merge has those of all its meanings" {
  with_server(() => {
    editor = set_up_editor()
    yaku = add_entry(editor, "yaku", ["water", "river", "sap"])
    _ = editor.patch("/meanings/{yaku.meanings[0]}", `{"regions":["quito"]}`)
    _ = editor.patch("/meanings/{yaku.meanings[1]}", `{"regions":["cusco"]}`)
    parts = split_into(editor, yaku.meanings[0], ["rain", "dew"])
    both = merged(editor, yaku.id, [parts[1], yaku.meanings[1]], "both")
    shown = anonymous().get("/entries/{yaku.id}")
    expect shown.json_at("meanings.0.regions") == `["quito"]`
    expect shown.json_at("meanings.1.regions") == `["cusco","quito"]`

    _ = merged(editor, yaku.id, [both, yaku.meanings[2]], "everywhere")
    expect anonymous().get("/entries/{yaku.id}").json_at("meanings.1.regions") == "[]"
  })
}

test "an entry whose meanings are all withdrawn isn't listed" {
  with_server(() => {
    editor = set_up_editor()
    yaku = add_entry(editor, "yaku", ["water"])
    expect editor.delete("/meanings/{yaku.meanings[0]}").status() == 200
    expect editor.delete("/meanings/{yaku.meanings[0]}").status() == 409
    expect anonymous().get("/entries").int_at("total") == 0
    expect anonymous().get("/meanings/{yaku.meanings[0]}").text_at("fate") == "withdrawn"
  })
}

test "a merge or a renumbering with the wrong meanings changes nothing" {
  with_server(() => {
    editor = set_up_editor()
    (yaku, inti) =
      (add_entry(editor, "yaku", ["water", "river"]), add_entry(editor, "inti", ["sun"]))
    water = yaku.meanings[0]
    for other in [water, inti.meanings[0], "nothing"] {
      expect try_merge(editor, yaku.id, [water, other], "a").status() == 400
    }

    expect try_renumbering(editor, yaku.id, [water]).status() == 409
    expect try_renumbering(editor, yaku.id, [water, water]).status() == 409
    expect editor.post("/meanings/{water}/split", `{"parts":[{"gloss":"a"}]}`).status() == 400
    expect glosses(yaku.id) == ["water", "river"]
  })
}

test "when a meaning is split and merged at once, only one of those happens" {
  with_server(() => {
    editor = set_up_editor()
    yaku = add_entry(editor, "yaku", ["water", "river"])
    edits = [
      ("/meanings/{yaku.meanings[0]}/split", copy `{"parts":[{"gloss":"a"},{"gloss":"b"}]}`),
      (
        "/entries/{yaku.id}/merge",
        json.object().put("meanings", yaku.meanings).put("gloss", "c").finish(),
      ),
    ]

    statuses = simulate(only: [], () => {
      tasks.map_index(2, i => editor.post(edits[i].0, edits[i].1).status())
    })

    expect statuses.sorted() == [200, 409]
    if statuses[0] == 200 {
      expect glosses(yaku.id) == ["a", "b", "river"]
    } else {
      expect glosses(yaku.id) == ["c"]
    }
  })
}

test "an editor can give parts and merged meanings other regions, which a new gloss leaves alone" {
  with_server(() => {
    editor = set_up_editor()
    yaku = add_entry(editor, "yaku", ["water"])
    _ = editor.patch("/meanings/{yaku.meanings[0]}", `{"regions":["quito"]}`)
    parts = `{"parts":[{"gloss":"a","regions":["cusco"]},{"gloss":"b","regions":[]},{"gloss":"c"}]}`
    shown = editor.post("/meanings/{yaku.meanings[0]}/split", parts)
    expect [0, 1, 2].map(i => shown.json_at("meanings.{i}.regions"))
      == [`["cusco"]`, "[]", `["quito"]`]

    ids = column(shown, "meanings", "id")
    both = json.object().put("meanings", ids[..2]).put("gloss", "ab").put("regions", ["quito"])
    whole = editor.post("/entries/{yaku.id}/merge", both.finish())
    expect whole.json_at("meanings.0.regions") == `["quito"]`

    reworded = editor.patch("/meanings/{ids[2]}", `{"gloss":"d"}`)
    expect reworded.json_at("meanings.1.regions") == `["quito"]`
  })
}

test "an entry with 1,000 meanings in its history can still be renumbered, but takes no more" {
  with_server(() => {
    editor = set_up_editor()
    hundred: List<Str> = List.filled(100, "a")
    yaku = add_entry(editor, "yaku", hundred)
    for id in yaku.meanings[..9] { _ = split_into(editor, id, hundred) }

    refused = editor.post("/entries/{yaku.id}/meanings", `{"gloss":"a"}`)
    expect_refusal(refused, 409, "too_many")
    ids = json.decode<EntryView>(anonymous().get("/entries/{yaku.id}").body).meanings
      .map(it => it.id)
    expect ids.size == 991
    expect try_renumbering(editor, yaku.id, ids.reversed()).status() == 200
  })
}
