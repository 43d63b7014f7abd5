import server/scenarios { anonymous, kill, start }
import ./helpers { add_entry, column, headwords, set_up_editor, with_server }

with scenarios

test "an entry is added, extended and reworded, and survives a crash" {
  with_server(() => {
    editor = set_up_editor()
    yaku = add_entry(editor, "yacu", ["watter"])
    river = `{"gloss":"river","regions":["quito","cusco","quito"]}`
    expect editor.post("/entries/{yaku.id}/meanings", river).status() == 201
    expect editor.patch("/entries/{yaku.id}", `{"headword":"yaku"}`).status() == 200
    expect editor.patch("/meanings/{yaku.meanings[0]}", `{"gloss":"water"}`).status() == 200

    kill()
    start([])
    shown = anonymous().get("/entries/{yaku.id}")
    expect shown.text_at("headword") == "yaku"
    expect column(shown, "meanings", "gloss") == ["water", "river"]
    expect shown.text_at("meanings.0.id") == yaku.meanings[0]
    expect shown.int_at("meanings.1.number") == 2
    expect shown.json_at("meanings.1.regions") == `["cusco","quito"]`
  })
}

test "entries are listed by the alphabet as it is now" {
  with_server(() => {
    editor = set_up_editor()
    for word in ["llama", "ch'aki", "Chuqllu", "luqt'u"] { _ = add_entry(editor, word, ["a"]) }
    expect headwords() == ["Chuqllu", "ch'aki", "luqt'u", "llama"]
    expect headwords("?offset=1&limit=2") == ["ch'aki", "luqt'u"]
    expect headwords("?offset=9").is_empty()
    expect headwords("?starts_with=cH") == ["Chuqllu", "ch'aki"]

    expect editor.put("/alphabet", `{"letters":["l","u","c","h"]}`).status() == 200
    expect headwords() == ["llama", "luqt'u", "Chuqllu", "ch'aki"]
  })
}

test "a bad entry saves nothing" {
  with_server(() => {
    editor = set_up_editor()
    for body in [
      `{"headword":"yaku","meanings":[]}`,
      `{"headword":"yaku","meanings":[{"gloss":" "}]}`,
      `{"headword":"yaku","meanings":[{"gloss":"water"},{"gloss":"river","regions":["lima"]}]}`,
    ] {
      expect editor.post("/entries", body).status() == 400
    }

    expect headwords().is_empty()
    expect anonymous().get("/entries/nothing").status() == 404
    expect editor.post("/entries/nothing/meanings", `{"gloss":"a"}`).status() == 404
  })
}
