// The least and the most that a request may ask for or send.
import server/scenarios
import ./helpers {
  add_entry, example, printed, send, set_up_editor, sign_in_as, try_entry, try_split, with_server,
}

with scenarios

test "a page has 1 to 200 items, or up to 10,000 in an edition" {
  with_server(() => {
    _ = set_up_editor()
    admin = sign_in_as("admin")
    for (path, most) in [
      ("/entries", 200),
      ("/waiting", 200),
      ("/contributions", 200),
      ("/members", 200),
      ("/editions/quito", 10_000),
    ] {
      statuses = [0, 1, most, most + 1].map(limit => admin.get("{path}?limit={limit}").status())
      expect statuses == [400, 200, 200, 400]
    }
  })
}

test "an upload of no items or of 501 saves nothing" {
  with_server(() => {
    editor = set_up_editor()
    water = add_entry(editor, "yaku", ["water"]).meanings[0]
    items = List.filled_by(each(0, 501), i => example("{i}", water))
    expect send(editor, items).status() == 400
    expect editor.get("/contributions").int_at("contributions.size") == 0
  })
}

test "a new entry with 101 meanings, or a split into 101 parts, saves nothing" {
  with_server(() => {
    editor = set_up_editor()
    water = add_entry(editor, "yaku", ["water"]).meanings[0]
    too_many: List<Str> = List.filled(101, "a")
    expect try_entry(editor, "qucha", too_many).status() == 400
    expect try_split(editor, water, too_many).status() == 400
    expect printed("quito") == ["yaku 1. water"]
  })
}

test "a headword's and a sentence's limits are in bytes" {
  with_server(() => {
    editor = set_up_editor()
    (headword, sentence) = ("ñ".repeat(100), "ñ".repeat(1_000))
    meaning = add_entry(editor, headword, ["a"]).meanings[0]
    expect send(editor, [example(sentence, meaning, key: "fits")]).status() == 200

    expect try_entry(editor, "{headword}a", ["a"]).status() == 400
    expect send(editor, [example("{sentence}a", meaning, key: "too long")]).status() == 400
    expect printed("quito") == ["{headword} 1. a <{sentence}>"]
  })
}
