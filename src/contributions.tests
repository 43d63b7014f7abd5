import tasks
import server/saved_state
import server/scenarios { anonymous, day, kill, start, wait }
import ./helpers {
  add_entry, column, contribute, example, expect_bad_field, meaning_of, merged, plain_dictionary,
  send, set_up_editor, sign_in_as, sign_up_as, spelling, split_into, try_renumbering, with_server,
}
import ./state { Spelling }

with scenarios

fn sentences(entry_id: Str, position: Int) -> List<Text> {
  column(anonymous().get("/entries/{entry_id}"), "meanings.{position}.examples", "sentence")
}

test "early and late examples both follow a merge and a renumbering" {
  with_server(() => {
    (editor, ann) = (set_up_editor(), sign_up_as(:contributor, "ann"))
    yaku = add_entry(editor, "yaku", ["water", "river", "stream"])
    _ = send(ann, [example("early", yaku.meanings[1])])
    flow = merged(editor, yaku.id, yaku.meanings[1..], "flow")
    expect try_renumbering(editor, yaku.id, [flow, yaku.meanings[0]]).status() == 200

    late = send(ann, [example("late", yaku.meanings[2]), example("wet", yaku.meanings[0])])
    expect column(late, "contributions", "status") == ["attached", "attached"]
    expect sentences(yaku.id, 0) == ["early", "late"] and sentences(yaku.id, 1) == ["wet"]
    expect ann.get("/contributions").text_at("contributions.0.meaning.home.id") == flow
    expect editor.get("/contributions").int_at("contributions.size") == 0
  })
}

test "early and late examples both wait after a split" {
  with_server(() => {
    (editor, ann) = (set_up_editor(), sign_up_as(:contributor, "ann"))
    yaku = add_entry(editor, "yaku", ["liquid"])
    _ = send(ann, [example("early", yaku.meanings[0])])
    _ = split_into(editor, yaku.meanings[0], ["water", "river"])
    late = send(ann, [example("late", yaku.meanings[0])])
    expect late.text_at("contributions.0.status") == "waiting"
    expect sentences(yaku.id, 0).is_empty() and sentences(yaku.id, 1).is_empty()
    expect anonymous().get("/entries/{yaku.id}").int_at("waiting") == 2
  })
}

test "a key is saved once for each contributor, however much later it's sent again" {
  with_server(() => {
    (editor, ann) = (set_up_editor(), sign_up_as(:contributor, "ann"))
    yaku = add_entry(editor, "yaku", ["water", "river"])
    item = example("a", yaku.meanings[0])
    first = column(send(ann, [item, item]), "contributions", "id")
    expect first[0] == first[1]

    wait(day * 20)
    kill()
    start([])
    expect send(ann, [item]).text_at("contributions.0.id") == first[0]
    expect send(ann, [example("a", yaku.meanings[1])]).status() == 409
    expect send(editor, [item]).text_at("contributions.0.id") != first[0]
    expect sentences(yaku.id, 0) == ["a", "a"]
  })
}

test "an upload with a bad item saves nothing, and says which it is" {
  with_server(() => {
    editor = set_up_editor()
    yaku = add_entry(editor, "yaku", ["water"])
    good = example("a", yaku.meanings[0])
    for bad in [example("b", "nothing"), example("b", yaku.meanings[0], "lima")] {
      refused = send(editor, [good, bad])
      expect_bad_field(refused, "contributions[1]")
    }

    expect sentences(yaku.id, 0).is_empty()
  })
}

test "an example waits whether it arrives just before a split or just after" {
  with_server(() => {
    (editor, ann) = (set_up_editor(), sign_up_as(:contributor, "ann"))
    yaku = add_entry(editor, "yaku", ["liquid"])
    _ = simulate(only: [], () => tasks.map_index(3, i => {
      if i == 0 {
        _ = split_into(editor, yaku.meanings[0], ["water", "river"])
      } else {
        expect send(ann, [example("a", yaku.meanings[0])]).status() == 200
      }
    }))

    expect column(ann.get("/contributions"), "contributions", "status") == ["waiting"]
  })
}

test "whatever fails, an acknowledged upload is kept and a retry doesn't save it twice" {
  with_server(() => {
    editor = set_up_editor()
    yaku = add_entry(editor, "yaku", ["water"])
    uploads =
      [0, 1].map(i => [example("a{i}", yaku.meanings[0]), example("b{i}", yaku.meanings[0])])
    replies = simulate(() => tasks.map_index(2, i => send(editor, uploads[i])))

    saved = sentences(yaku.id, 0)
    for i, reply in replies {
      expect saved.has("a{i}") == saved.has("b{i}")
      if reply.end is :status(200) { expect saved.has("a{i}") }
    }

    for items in uploads { expect send(editor, items).status() == 200 }
    expect sentences(yaku.id, 0).sorted() == ["a0", "a1", "b0", "b1"]
  })
}

fn spellings(entry_id: Str, position: Int) -> List<Text> {
  (shown, path) = (anonymous().get("/entries/{entry_id}"), "meanings.{position}.spellings")
  forms = column(shown, path, "form")
  List.filled_by(forms.size, i => "{shown.text_at("{path}.{i}.region")}: {forms[i]}")
}

test "no spelling overwrites another, whether they're sent at once or meet in a merge" {
  with_server(() => {
    (editor, ann) = (set_up_editor(), sign_up_as(:contributor, "ann"))
    yaku = add_entry(editor, "yaku", ["water", "river"])
    items = [
      spelling("quito", "yacu", yaku.meanings[0]),
      spelling("cusco", "yakhu", yaku.meanings[0]),
    ]
    statuses = simulate(only: [], () => tasks.map_index(2, i => send(ann, [items[i]]).status()))
    expect statuses == [200, 200]
    expect spellings(yaku.id, 0).sorted() == ["cusco: yakhu", "quito: yacu"]

    _ = merged(editor, yaku.id, yaku.meanings, "water")
    expect send(ann, [spelling("quito", "iacu", yaku.meanings[1])]).status() == 200
    expect spellings(yaku.id, 0).sorted() == ["cusco: yakhu", "quito: iacu", "quito: yacu"]
  })
}

test "a spelling needs a region that exists, and waits after a split" {
  with_server(() => {
    editor = set_up_editor()
    yaku = add_entry(editor, "yaku", ["liquid"])
    expect send(editor, [spelling("lima", "yacu", yaku.meanings[0])]).status() == 400
    _ = split_into(editor, yaku.meanings[0], ["water", "river"])
    late = send(editor, [spelling("quito", "yacu", yaku.meanings[0])])
    expect late.text_at("contributions.0.status") == "waiting"
    expect spellings(yaku.id, 0).is_empty() and spellings(yaku.id, 1).is_empty()
  })
}

test "a blank spelling that an earlier version saved still gets its receipt" {
  var state = plain_dictionary(1), tx = saved_state.fake_tx("ann", Moment.epoch())
  content = Content.spelling(Spelling { region: "quito", form: "\u{200b}" })
  contribute(edit state, 0, content)
  saved = state.contributions.all().to_list()[0]

  again = Submission { key: saved.1.sent.key, meaning: meaning_of(0).origin, content }
  expect receive(edit state, edit tx, again) == saved
  expect receive(edit state, edit tx, Submission { ..again, key: "new" }) fails BlankSpelling {}
}

test "an example is shown everywhere in the words that were sent" {
  with_server(() => {
    (editor, ann) = (set_up_editor(), sign_up_as(:contributor, "ann"))
    yaku = add_entry(editor, "yaku", ["water"])
    (sentence, translation) = ("Ch’uya  YAKUTA upyan\u{303}i. ", `I drink "clear" <water>.`)
    content = json.object()
      .put("type", "example")
      .put("sentence", sentence)
      .put("translation", translation)
      .put("region", "quito")
    item = json.object().put("key", "1").put("meaning", yaku.meanings[0]).object("content", content)
    expect send(ann, [item.finish()]).status() == 200

    own = ann.get("/contributions")
    page = anonymous().get("/entries/{yaku.id}")
    for (reply, path) in [
      (own, "contributions.0.content"),
      (page, "meanings.0.examples.0"),
      (anonymous().get("/editions/quito"), "entries.0.meanings.0.examples.0"),
    ] {
      expect reply.text_at("{path}.sentence") == sentence
      expect reply.text_at("{path}.translation") == translation
    }

    expect page.text_at("meanings.0.examples.0.region") == "quito"
    members = sign_in_as("admin").get("/members")
    expect members.text_at("members.2.name") == "ann"
    expect own.text_at("contributions.0.author") == members.text_at("members.2.id")
  })
}

test "a contributor's own list comes in pages, and misses none" {
  with_server(() => {
    editor = set_up_editor()
    water = add_entry(editor, "yaku", ["water"]).meanings[0]
    _ = send(editor, ["c", "a", "b"].map(sentence => example(sentence, water)))
    first = editor.get("/contributions?limit=2")
    second = editor.get("/contributions?limit=2&from={first.text_at("next")}")
    expect column(first, "contributions", "key") == ["c", "a"]
    expect column(second, "contributions", "key") == ["b"] and not second.contains("next")
  })
}
