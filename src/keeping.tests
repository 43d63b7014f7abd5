import tasks
import server/scenarios { TestClient, anonymous, kill, start }
import ./helpers {
  add_entry, candidates, column, contribute, example, expect_refusal, fetch_edition, meaning_of,
  merged, plain_dictionary, printed, reference, send, set_up_editor, sign_up_as, spelling,
  split_into, split_keeping, try_choice, try_join, try_keeping, try_move, try_rejection,
  try_transfer, waiting_count, waiting_keys, with_server,
}
import ./state { Contribution, Reference, Region, Spelling }

with scenarios

// Returns the ids of the contributions.
fn give(editor: TestClient, submissions: [Text]) -> List<Text> {
  column(send(editor, submissions), "contributions", "id")
}

fn statuses(editor: TestClient) -> List<Text> {
  column(editor.get("/contributions"), "contributions", "status")
}

test "a part keeps the examples, spellings and cross-references, which can then be moved or wait" {
  with_server(() => {
    editor = set_up_editor()
    qucha = add_entry(editor, "qucha", ["lake", "pool"])
    (lake, water) = (qucha.meanings[0], add_entry(editor, "yaku", ["water"]).meanings[0])
    ids = give(editor, [
      example("a", lake),
      example("b", lake),
      spelling("quito", "kucha", lake),
      reference(water, lake),
      reference(lake, water),
    ])

    revision = fetch_edition("quito").revision
    reply = try_keeping(editor, lake, ["sea", "mountain lake"], 1)
    expect reply.status() == 200 and reply.int_at("waiting") == 0
    expect column(reply, "meanings", "gloss") == ["sea", "mountain lake", "pool"]
    expect [0, 1, 2].map(i => reply.int_at("meanings.{i}.number")) == [1, 2, 3]
    parts = column(reply, "meanings", "id")
    expect not parts.has(lake) and anonymous().get("/meanings/{lake}").text_at("fate") == "split"

    for _ in 0..2 {
      expect waiting_keys(editor, "").is_empty()
      expect fetch_edition("quito").revision == revision + 1
      expect printed("quito") == [
        "kucha 1. sea",
        "kucha 2. mountain lake [kucha] <a> <b> see yaku 1",
        "kucha 3. pool",
        "yaku 1. water see kucha 2",
      ]

      expect printed("cusco").last() == "yaku 1. water see qucha 2"
      kill()
      start([])
    }

    expect_refusal(try_choice(editor, ids[0], parts[0]), 409, "not_waiting")
    expect try_move(editor, ids[0], parts[0]).status() == 200
    _ = split_into(editor, parts[1], ["tarn", "reservoir"])
    expect column(editor.get("/waiting"), "contributions", "id") == ids[1..]
    for at, end in ["meaning", "meaning", "target", "meaning"] {
      expect candidates(editor, at, end) == ["qucha 2. tarn", "qucha 3. reservoir"]
    }

    expect printed("quito") == [
      "qucha 1. sea <a>",
      "qucha 2. tarn",
      "qucha 3. reservoir",
      "qucha 4. pool",
      "yaku 1. water",
    ]
  })
}

test "a part keeps what came by a join and a merge" {
  with_server(() => {
    editor = set_up_editor()
    qucha = add_entry(editor, "qucha", ["sea", "ocean"])
    qocha = add_entry(editor, "qocha", ["lagoon"])
    all = qucha.meanings + qocha.meanings
    _ = give(editor, [example("a", all[0]), example("b", all[1]), example("c", all[2])])
    expect try_join(editor, qocha.id, qucha.id).status() == 200
    water = merged(editor, qucha.id, all, "water")
    _ = split_keeping(editor, water, ["salt water", "fresh water"], 0)
    expect printed("quito") == ["qucha 1. salt water <a> <b> <c>", "qucha 2. fresh water"]
    expect waiting_keys(editor, "").is_empty() and waiting_count(qucha.id) == 0
  })
}

test "a part keeps what came by a choice or a move, in the entry that the meaning has gone to" {
  with_server(() => {
    editor = set_up_editor()
    qucha = add_entry(editor, "qucha", ["body of water"])
    yaku = add_entry(editor, "yaku", ["water"])
    ids = give(editor, [example("a", qucha.meanings[0]), example("b", yaku.meanings[0])])
    lake = split_into(editor, qucha.meanings[0], ["sea", "lake"])[1]
    expect try_choice(editor, ids[0], lake).status() == 200
    expect try_move(editor, ids[1], lake).status() == 200
    expect try_transfer(editor, qucha.id, [lake], yaku.id).status() == 200
    _ = split_keeping(editor, lake, ["tarn", "pond"], 0)
    expect printed("quito")
      == ["qucha 1. sea", "yaku 1. water", "yaku 2. tarn <a> <b>", "yaku 3. pond"]
  })
}

test "what was waiting or rejected isn't kept" {
  with_server(() => {
    editor = set_up_editor()
    whole = add_entry(editor, "qucha", ["body of water"]).meanings[0]
    _ = give(editor, [example("A", whole)])
    lake = split_into(editor, whole, ["sea", "lake"])[1]
    ids = give(editor, [example("B", lake), example("C", lake)])
    expect try_rejection(editor, ids[1]).status() == 200
    _ = split_keeping(editor, lake, ["tarn", "pond"], 0)
    expect printed("quito") == ["qucha 1. sea", "qucha 2. tarn <B>", "qucha 3. pond"]
    expect statuses(editor) == ["waiting", "attached", "rejected"]
    expect candidates(editor) == ["qucha 1. sea", "qucha 2. tarn", "qucha 3. pond"]
  })
}

test "what arrives after the split waits, and sending a kept example again leaves it kept" {
  with_server(() => {
    editor = set_up_editor()
    lake = add_entry(editor, "qucha", ["lake"]).meanings[0]
    _ = give(editor, [example("early", lake)])
    _ = split_keeping(editor, lake, ["sea", "tarn"], 1)
    receipts = send(editor, [example("early", lake), example("late", lake)])
    expect column(receipts, "contributions", "status") == ["attached", "waiting"]
    expect candidates(editor) == ["qucha 1. sea", "qucha 2. tarn"]
    expect printed("quito") == ["qucha 1. sea", "qucha 2. tarn <early>"]
  })
}

test "one end of a cross-reference is kept while the other waits, but not both ends" {
  with_server(() => {
    editor = set_up_editor()
    qucha = add_entry(editor, "qucha", ["sea", "ocean"])
    (sea, water) = (qucha.meanings[0], add_entry(editor, "yaku", ["water"]).meanings[0])
    ids = give(editor, [reference(sea, qucha.meanings[1]), reference(sea, water)])
    both = merged(editor, qucha.id, qucha.meanings, "both")
    river = split_into(editor, water, ["rain", "river"])[1]
    gulf = split_keeping(editor, both, ["gulf", "open sea"], 0)[0]

    queue = editor.get("/waiting")
    expect column(queue, "contributions", "id") == ids
    for end in ["meaning", "target"] {
      expect candidates(editor, 0, end) == ["qucha 1. gulf", "qucha 2. open sea"]
    }

    expect queue.text_at("contributions.1.meaning.home.id") == gulf
    expect candidates(editor, 1, "target") == ["yaku 1. rain", "yaku 2. river"]

    expect try_choice(editor, ids[1], target: river).status() == 200
    expect printed("quito")[0] == "qucha 1. gulf see yaku 2"
  })
}

test "a spelling or an example waits if its region doesn't use the keeping part" {
  with_server(() => {
    editor = set_up_editor()
    mayu = add_entry(editor, "mayu", ["river"])
    (river, water) = (mayu.meanings[0], add_entry(editor, "yaku", ["water"]).meanings[0])
    ids = give(editor, [
      spelling("quito", "mayo", river),
      example("A", river, "quito"),
      example("B", river, "cusco"),
      example("C", river),
      reference(water, river),
    ])

    parts = split_keeping(editor, river, ["big river", "stream"], 0, regions: ["cusco"])
    for _ in 0..2 {
      expect statuses(editor) == ["waiting", "waiting", "attached", "attached", "attached"]
      expect printed("cusco")
        == ["mayu 1. big river <B> <C>", "mayu 2. stream", "yaku 1. water see mayu 1"]
      expect column(editor.get("/waiting"), "contributions", "id") == ids[..2]
      for at in 0..2 {
        expect candidates(editor, at) == ["mayu 1. big river", "mayu 2. stream"]
      }

      expect waiting_count(mayu.id) == 2
      kill()
      start([])
    }

    for id in ids[..2] { expect try_choice(editor, id, parts[1]).status() == 200 }

    expect printed("quito") == ["mayo 1. stream [mayo] <A>", "yaku 1. water"]
    expect printed("cusco")
      == ["mayu 1. big river <B> <C>", "mayu 2. stream", "yaku 1. water see mayu 1"]
  })
}

test "a spelling can be chosen for a part that its region doesn't use, and shows once it does" {
  with_server(() => {
    editor = set_up_editor()
    river = add_entry(editor, "mayu", ["river"]).meanings[0]
    id = give(editor, [spelling("quito", "mayo", river)])[0]
    big_river = split_keeping(editor, river, ["big river", "stream"], 0, regions: ["cusco"])[0]
    chosen = try_choice(editor, id, big_river)
    expect chosen.status() == 200 and chosen.text_at("status") == "attached"
    expect printed("quito") == ["mayu 1. stream"]
    expect printed("cusco") == ["mayu 1. big river", "mayu 2. stream"]

    expect editor.patch("/meanings/{big_river}", `{"regions":[]}`).status() == 200
    expect printed("quito") == ["mayo 1. big river [mayo]", "mayo 2. stream"]
    expect printed("cusco") == ["mayu 1. big river", "mayu 2. stream"]
  })
}

test "what a part keeps goes by its own regions, or by those that it inherits" {
  with_server(() => {
    editor = set_up_editor()
    river = add_entry(editor, "mayu", ["river"]).meanings[0]
    lake = add_entry(editor, "qucha", ["lake"]).meanings[0]
    house = add_entry(editor, "wasi", ["house"]).meanings[0]
    expect editor.patch("/meanings/{house}", `{"regions":["cusco"]}`).status() == 200
    _ = give(editor, [
      example("a", river, "quito"),
      example("b", lake, "quito"),
      example("c", house, "quito"),
    ])

    _ = split_keeping(editor, river, ["x", "y"], 0)
    _ = split_keeping(editor, lake, ["x", "y"], 0, regions: ["quito"])
    _ = split_keeping(editor, house, ["x", "y"], 0)
    expect statuses(editor) == ["attached", "attached", "waiting"]
    expect printed("quito") == ["mayu 1. x <a>", "mayu 2. y", "qucha 1. x <b>", "qucha 2. y"]
  })
}

test "a wrong keeps changes nothing, and false is the same as leaving it out" {
  with_server(() => {
    editor = set_up_editor()
    qucha = add_entry(editor, "qucha", ["lake"])
    lake = qucha.meanings[0]
    _ = give(editor, [example("a", lake)])
    (was, path) = (fetch_edition("quito"), "/meanings/{lake}/split")
    for body in [
      `{"parts":[{"gloss":"a","keeps":true},{"gloss":"b","keeps":true}]}`,
      `{"parts":[{"gloss":"a","keeps":"yes"},{"gloss":"b"}]}`,
      `{"parts":[{"gloss":"a","keeps":null},{"gloss":"b"}]}`,
      `{"parts":[{"gloss":"a","keeps":1},{"gloss":"b"}]}`,
      `{"parts":[{"gloss":"a","keeps":true}]}`,
      `{"parts":[{"gloss":"a","keeps":true},{"gloss":"b","regions":["lima"]}]}`,
    ] {
      expect editor.post(path, body).status() == 400
    }

    expect try_keeping(sign_up_as(:contributor, "ann"), lake, ["a", "b"], 0).status() == 403
    expect try_keeping(editor, "nothing", ["a", "b"], 0).status() == 404
    expect fetch_edition("quito") == was and printed("quito") == ["qucha 1. lake <a>"]

    neither = `{"parts":[{"gloss":"a","keeps":false},{"gloss":"b","keeps":false}]}`
    expect editor.post(path, neither).status() == 200
    expect_refusal(try_keeping(editor, lake, ["a", "b"], 0), 409, "retired")
    expect waiting_keys(editor, "") == ["a"]
  })
}

test "no other route takes keeps" {
  with_server(() => {
    editor = set_up_editor()
    qucha = add_entry(editor, "qucha", ["lake", "pool"])
    (was, keeping) = (fetch_edition("quito"), `{"gloss":"a","keeps":true}`)
    expect editor.post("/entries/{qucha.id}/meanings", keeping).status() == 400
    expect editor.patch("/meanings/{qucha.meanings[0]}", keeping).status() == 400
    entry = `{"headword":"yaku","meanings":[{"gloss":"a","keeps":true}]}`
    expect editor.post("/entries", entry).status() == 400
    merge = json.object().put("meanings", qucha.meanings).put("gloss", "a").put("keeps", true)
    expect editor.post("/entries/{qucha.id}/merge", merge.finish()).status() == 400
    expect fetch_edition("quito") == was
  })
}

test "whatever fails, a split is saved with all that it keeps, or not at all" {
  with_server(() => {
    editor = set_up_editor()
    lake = add_entry(editor, "qucha", ["lake"]).meanings[0]
    water = add_entry(editor, "yaku", ["water"]).meanings[0]
    _ = give(editor, [example("a", lake), spelling("quito", "kucha", lake), reference(water, lake)])
    was = printed("quito")
    reply = simulate(() => try_keeping(editor, lake, ["sea", "tarn"], 1))

    kept: List<Text> = ["kucha 1. sea", "kucha 2. tarn [kucha] <a>", "yaku 1. water see kucha 2"]
    expect printed("quito") == kept or (printed("quito") == was and reply.end is not :status(200))
    expect waiting_keys(editor, "").is_empty()
  })
}

test "when both ends of a cross-reference are split at once, each part keeps its end" {
  with_server(() => {
    editor = set_up_editor()
    ends = ["qucha", "yaku"].map(headword => add_entry(editor, headword, ["whole"]).meanings[0])
    _ = give(editor, [reference(ends[0], ends[1])])
    _ = simulate(only: [], () => {
      tasks.map_index(2, i => split_keeping(editor, ends[i], ["a", "b"], i))
    })

    expect printed("quito") == ["qucha 1. a see yaku 2", "qucha 2. b", "yaku 1. a", "yaku 2. b"]
  })
}

test "when two splits and an upload come at once, one part keeps just what was there before it" {
  with_server(() => {
    (editor, ann) = (set_up_editor(), sign_up_as(:contributor, "ann"))
    lake = add_entry(editor, "qucha", ["lake"]).meanings[0]
    _ = give(editor, [example("a", lake)])
    replies = simulate(only: [], () => tasks.map_index(3, i => {
      if i < 2 { try_keeping(editor, lake, ["x", "y"], i) } else { send(ann, [example("b", lake)]) }
    }))

    expect replies[..2].map(reply => reply.status()).sorted() == [200, 409]
    was_in_time = replies[2].text_at("contributions.0.status") == "attached"
    var lines: List<Text> = ["qucha 1. x", "qucha 2. y"]
    lines[if replies[0].status() == 200 { 0 } else { 1 }] += if was_in_time {
      " <a> <b>"
    } else {
      " <a>"
    }

    expect printed("quito") == lines
    expect statuses(ann) == [if was_in_time { "attached" } else { "waiting" }]
  })
}

test "the limit counts another region's material, though it's left to wait" {
  var state = plain_dictionary(3), tx = saved_state.fake_tx("eva", Moment.epoch())
  state.regions.put("cusco", Region { name: "Cusco" })
  to_first = Reference { target: meaning_of(0).origin }
  for i in 0..10_000 { contribute(edit state, 1 + i % 2, :reference(to_first)) }
  contribute(edit state, 0, :spelling(Spelling { region: "quito", form: "yacu" }))

  parts = [true, false].map(keeps => Part { gloss: "a", regions: some(["cusco"]), keeps })
  expect split(edit state, edit tx, meaning_of(0), parts) fails error.Error { status: 409, .. }
}

test "the limit counts a cross-reference that's turned on itself once, and nothing that's rejected" {
  var state = plain_dictionary(3), tx = saved_state.fake_tx("eva", Moment.epoch())
  (count, to_first) = (each(10_001, 10_002), Reference { target: meaning_of(0).origin })
  for i in 0..count { contribute(edit state, i % 3, :reference(to_first)) }
  [(id, first)] = state.contributions.all().limit(1).to_list() else panic("there are some")
  state.revise_contribution(id, Contribution { ..first, is_rejected: true })

  parts = [true, false].map(keeps => Part { gloss: "a", regions: none, keeps })
  if count == 10_001 {
    expect split(edit state, edit tx, meaning_of(0), parts).size == 2
  } else {
    expect split(edit state, edit tx, meaning_of(0), parts) fails error.Error { status: 409, .. }
  }
}
