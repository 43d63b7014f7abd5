// What a keyboard does to a word makes no difference to where it's filed, and it's shown as typed.
import server/scenarios { anonymous }
import ./helpers {
  add_entry, column, example, expect_bad_field, expect_refusal, headwords, printed, send,
  set_up_editor, spelling, with_server,
}

with scenarios

test "an ejective is filed under its own letter, whichever apostrophe it has" {
  with_server(() => {
    editor = set_up_editor()
    for word in ["tuta", "t´anta", "thuta", "t'ika", "t`anta", "t‘anta", "tʻanta", "t'anta"] {
      _ = add_entry(editor, word, ["a"])
    }

    expect printed("quito") == [
      "tuta 1. a",
      "thuta 1. a",
      "t´anta(1) 1. a",
      "t`anta(2) 1. a",
      "t‘anta(3) 1. a",
      "tʻanta(4) 1. a",
      "t'anta(5) 1. a",
      "t'ika 1. a",
    ]

    expect headwords("?starts_with={"t´".percent_encode()}")
      == ["t´anta", "t`anta", "t‘anta", "tʻanta", "t'anta", "t'ika"]
  })
}

test "an alphabet can't have one ejective twice, from two keyboards" {
  with_server(() => {
    refused = set_up_editor().put("/alphabet", `{"letters":["a","k'","k´"]}`)
    expect_bad_field(refused, "letters[2]")
  })
}

test "a pasted word is filed as it looks" {
  with_server(() => {
    editor = set_up_editor()
    for word in [
      "wasi",
      "c\u{ad}haka",
      "chaki",
      "\u{feff}allqu",
      "chaka",
      "mamani",
      "mama\u{a0}qucha",
    ] {
      _ = add_entry(editor, word, ["a"])
    }

    expect printed("quito") == [
      "\u{feff}allqu 1. a",
      "c\u{ad}haka(1) 1. a",
      "chaka(2) 1. a",
      "chaki 1. a",
      "mama\u{a0}qucha 1. a",
      "mamani 1. a",
      "wasi 1. a",
    ]

    prefix = each("cha", "ch\u{200b}a").percent_encode()
    expect headwords("?starts_with={prefix}") == ["c\u{ad}haka", "chaka", "chaki"]
  })
}

test "spellings that look alike are all kept as sent, and an edition shows the first" {
  with_server(() => {
    editor = set_up_editor()
    entry = add_entry(editor, "kaspi", ["stick"])
    forms: List<Text> = ["k´aspi", "k'aspi", "k'as\u{200b}pi", "K'aspi"]

    // Each key has its form in it, so the keys look alike too.
    items = forms.map(form => spelling("quito", form, entry.meanings[0]))
    expect send(editor, items).status() == 200
    expect column(anonymous().get("/entries/{entry.id}"), "meanings.0.spellings", "form") == forms
    expect printed("quito") == ["k´aspi 1. stick [k´aspi] [K'aspi]"]

    refused = send(editor, [items[0].replace(`"form":"k´aspi"`, `"form":"k'aspi"`)])
    expect_refusal(refused, 409, "key_reused")
  })
}

test "a letter is saved without its invisible characters, and needs something else" {
  with_server(() => {
    editor = set_up_editor()
    refused = editor.put("/alphabet", `{"letters":["a","\u200b"]}`)
    expect_bad_field(refused, "letters[1]")

    saved = editor.put("/alphabet", `{"letters":["c\u00adh","\u00a0"]}`)
    expect saved.json_at("letters") == `["ch"," "]`
  })
}

test "an upload with a spelling that nobody can see saves nothing" {
  with_server(() => {
    editor = set_up_editor()
    lake = add_entry(editor, "qucha", ["lake"]).meanings[0]
    refused = send(editor, [example("a", lake), spelling("quito", "\u{200b}", lake)])
    expect_bad_field(refused, "contributions[1].content.form")
    expect editor.get("/contributions").int_at("contributions.size") == 0
  })
}

test "an entry can't be given a headword that nobody can see" {
  with_server(() => {
    editor = set_up_editor()
    qucha = add_entry(editor, "qucha", ["lake"])
    for refused in [
      editor.post("/entries", `{"headword":"\ufeff \u00ad","meanings":[{"gloss":"a"}]}`),
      editor.patch("/entries/{qucha.id}", `{"headword":"\ufeff \u00ad"}`),
    ] {
      expect_bad_field(refused, "headword")
    }

    expect printed("quito") == ["qucha 1. lake"]
  })
}

test "a key, an example or a region's name may still be invisible" {
  with_server(() => {
    editor = set_up_editor()
    lake = add_entry(editor, "qucha", ["lake"]).meanings[0]
    expect send(editor, [example("\u{200b}", lake)]).status() == 200
    expect editor.put("/regions/lima", `{"name":"\u200b"}`).status() == 200
  })
}
