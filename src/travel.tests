import json
import tasks
import server/scenarios { anonymous, kill, start }
import ./helpers {
  add_entry, candidates, column, example, expect_refusal, fetch_edition, glosses, headwords, merged,
  printed, reference, send, set_up_editor, sign_up_as, spelling, split_into, try_choice, try_join,
  try_merge, try_move, try_rejection, try_renumbering, try_transfer, try_transfer_to_new,
  waiting_count, waiting_keys, with_server,
}

with scenarios

test "a meaning goes to a new entry and back, and cross-references follow it" {
  with_server(() => {
    editor = set_up_editor()
    chaka = add_entry(editor, "chaka", ["bridge", "thigh", "crossbeam"])
    foot = add_entry(editor, "chaki", ["foot"]).meanings[0]
    (bridge, thigh, crossbeam) = (chaka.meanings[0], chaka.meanings[1], chaka.meanings[2])
    expect send(editor, [reference(foot, thigh), reference(bridge, crossbeam)]).status() == 200

    second = try_transfer_to_new(editor, chaka.id, [thigh], "chaka")
    expect second.status() == 201 and column(second, "meanings", "id") == [thigh]
    expect printed("quito") == [
      "chaka(1) 1. bridge see chaka(1) 2",
      "chaka(1) 2. crossbeam",
      "chaka(2) 1. thigh",
      "chaki 1. foot see chaka(2) 1",
    ]

    expect try_transfer(editor, second.text_at("id"), [thigh], chaka.id).status() == 200
    expect printed("quito") == [
      "chaka 1. bridge see chaka 2",
      "chaka 2. crossbeam",
      "chaka 3. thigh",
      "chaki 1. foot see chaka 3",
    ]

    expect glosses(second.text_at("id")).is_empty()
  })
}

test "a retired meaning belongs to its home's entry, and stays where it lost its home" {
  with_server(() => {
    editor = set_up_editor()
    qucha = add_entry(editor, "qucha", ["sea", "ocean"])
    (yaku, sea) = (add_entry(editor, "yaku", ["water"]), qucha.meanings[0])
    both = merged(editor, qucha.id, qucha.meanings, "salt water")
    expect try_transfer(editor, qucha.id, [both], yaku.id).status() == 200
    expect headwords() == ["yaku"]

    expect send(editor, [example("late", sea)]).text_at("contributions.0.status") == "attached"
    expect printed("quito") == ["yaku 1. water", "yaku 2. salt water <late>"]
    expect anonymous().get("/meanings/{sea}").text_at("entry") == yaku.id

    parts = split_into(editor, both, ["bay", "gulf"])
    expect editor.get("/contributions").text_at("contributions.0.status") == "waiting"
    expect waiting_count(yaku.id) == 1 and waiting_count(qucha.id) == 0

    expect try_transfer(editor, yaku.id, parts, qucha.id).status() == 200
    expect headwords() == ["qucha", "yaku"]
    expect anonymous().get("/meanings/{sea}").text_at("entry") == yaku.id
    expect waiting_count(yaku.id) == 1 and waiting_count(qucha.id) == 0
  })
}

test "a transfer or a join that's refused changes nothing" {
  with_server(() => {
    editor = set_up_editor()
    qucha = add_entry(editor, "qucha", ["sea", "lake", "pond"])
    yaku = add_entry(editor, "yaku", ["water"])
    (sea, lake, pond) = (qucha.meanings[0], qucha.meanings[1], qucha.meanings[2])
    expect editor.delete("/meanings/{pond}").status() == 200
    was = fetch_edition("quito")

    expect try_transfer(sign_up_as(:contributor, "ann"), qucha.id, [sea], yaku.id).status() == 403
    expect try_transfer(editor, qucha.id, [], yaku.id).status() == 400
    expect try_transfer(editor, qucha.id, [sea, sea], yaku.id).status() == 400
    expect try_transfer(editor, qucha.id, [sea], qucha.id).status() == 400
    expect try_transfer(editor, "nothing", [sea], yaku.id).status() == 404
    expect_refusal(try_transfer(editor, qucha.id, [sea, pond], yaku.id), 409, "retired")
    for (ids, into, code) in [
      ([sea, yaku.meanings[0]], yaku.id, "other_entry"),
      ([pond, "nothing"], yaku.id, "unknown_meaning"),
      ([sea, lake], "nothing", "unknown_entry"),
    ] {
      expect_refusal(try_transfer(editor, qucha.id, ids, into), 400, code)
    }

    expect try_join(sign_up_as(:contributor, "bo"), qucha.id, yaku.id).status() == 403
    expect try_join(editor, qucha.id, qucha.id).status() == 400
    expect_refusal(try_join(editor, qucha.id, "nothing"), 400, "unknown_entry")
    expect try_join(editor, "nothing", yaku.id).status() == 404

    path = "/entries/{qucha.id}/transfer"
    for body in [
      json.object().put("meanings", [sea]).finish(),
      json.object().put("meanings", [sea]).put("into", yaku.id).put("headword", "unu").finish(),
      json.object().put("meanings", [sea]).put("headword", "\u{200b}").finish(),
    ] {
      expect editor.post(path, body).status() == 400
    }

    expect_refusal(try_transfer_to_new(editor, qucha.id, [pond], "unu"), 409, "retired")
    expect glosses(qucha.id) == ["sea", "lake"] and fetch_edition("quito") == was

    received = try_transfer(editor, qucha.id, [lake, sea], yaku.id)
    expect column(received, "meanings", "gloss") == ["water", "lake", "sea"]
    expect fetch_edition("quito").revision == was.revision + 1
  })
}

test "a cross-reference whose ends were merged, and a rejected example, go with their meaning" {
  with_server(() => {
    editor = set_up_editor()
    (qucha, yaku) = (add_entry(editor, "qucha", ["sea", "lake"]), add_entry(editor, "yaku", ["a"]))
    (sea, lake) = (qucha.meanings[0], qucha.meanings[1])
    sent = send(editor, [reference(sea, lake), example("b", sea)])
    id = sent.text_at("contributions.1.id")
    expect try_rejection(editor, id).status() == 200
    both = merged(editor, qucha.id, qucha.meanings, "both")

    received = try_transfer(editor, qucha.id, [both], yaku.id)
    expect received.text_at("meanings.1.references.0.target.entry") == yaku.id
    own = editor.get("/contributions")
    expect column(own, "contributions", "status") == ["attached", "rejected"]
    expect column(own, "contributions", "meaning.entry") == [yaku.id, yaku.id]

    expect try_move(editor, id, both).status() == 200
    expect printed("quito") == ["yaku 1. a", "yaku 2. both <b>"]
  })
}

test "what waits still waits, with its candidates in whichever entries" {
  with_server(() => {
    editor = set_up_editor()
    yaku = add_entry(editor, "yaku", ["water"])
    qucha = add_entry(editor, "qucha", ["body of water"])
    first = send(editor, [example("first", qucha.meanings[0])]).text_at("contributions.0.id")
    lake = split_into(editor, qucha.meanings[0], ["sea", "lake"])[1]
    expect try_transfer(editor, qucha.id, [lake], yaku.id).status() == 200
    expect candidates(editor) == ["yaku 2. lake", "qucha 1. sea"]
    expect waiting_count(qucha.id) == 1 and waiting_count(yaku.id) == 0
    for query in ["", "?entry={qucha.id}", "?entry={yaku.id}"] {
      expect waiting_keys(editor, query) == ["first"]
    }

    late = send(editor, [example("second", qucha.meanings[0])])
    expect late.text_at("contributions.0.status") == "waiting"
    expect try_choice(editor, first, lake).status() == 200
    expect printed("quito") == ["qucha 1. sea", "yaku 1. water", "yaku 2. lake <first>"]

    expect try_join(editor, qucha.id, yaku.id).int_at("waiting") == 1
    expect candidates(editor) == ["yaku 2. lake", "yaku 3. sea"]
    expect waiting_keys(editor, "?entry={qucha.id}") == ["second"]
  })
}

test "a waiting target is listed wherever its parts go, through more merges and splits" {
  with_server(() => {
    editor = set_up_editor()
    (yaku, qucha) = (add_entry(editor, "yaku", ["water"]), add_entry(editor, "qucha", ["a", "b"]))
    (mayu, unu) = (add_entry(editor, "mayu", ["river"]), add_entry(editor, "unu", ["drink"]))
    id = send(editor, [reference(unu.meanings[0], qucha.meanings[0])]).text_at("contributions.0.id")
    parts = split_into(editor, merged(editor, qucha.id, qucha.meanings, "ab"), ["sea", "lake"])
    expect try_transfer(editor, qucha.id, parts, mayu.id).status() == 200
    flow = merged(editor, mayu.id, [mayu.meanings[0], parts[1]], "flow")
    smaller = split_into(editor, flow, ["brook", "stream"])
    expect try_transfer(editor, mayu.id, smaller.reversed(), yaku.id).status() == 200
    expect candidates(editor, end: "target") == ["yaku 2. stream", "yaku 3. brook", "mayu 1. sea"]

    is_listed_in = [yaku, qucha, mayu, unu].map(it => waiting_keys(editor, "?entry={it.id}").size)
    expect is_listed_in == [1, 1, 1, 1]
    expect editor.delete("/meanings/{parts[0]}").status() == 200
    expect waiting_keys(editor, "?entry={mayu.id}").is_empty()

    expect try_choice(editor, id, target: smaller[0]).status() == 200
    expect printed("quito")[0] == "unu 1. drink see yaku 3"
  })
}

test "a joined entry's meanings keep their ids and contributions, through any number of joins" {
  with_server(() => {
    editor = set_up_editor()
    qucha = add_entry(editor, "qucha", ["sea", "lake"])
    qocha = add_entry(editor, "qocha", ["lagoon", "pond"])
    yaku = add_entry(editor, "yaku", ["water"])
    (lagoon, water) = (qocha.meanings[0], yaku.meanings[0])
    sent = send(editor, [example("a", lagoon), reference(water, qocha.meanings[1])])
    earlier = fetch_edition("quito").revision

    page = try_join(editor, qocha.id, qucha.id)
    expect page.status() == 200 and page.text_at("id") == qucha.id
    expect column(page, "meanings", "id") == qucha.meanings + qocha.meanings
    expect fetch_edition("quito").revision == earlier + 1
    expect printed("quito") == [
      "qucha 1. sea",
      "qucha 2. lake",
      "qucha 3. lagoon <a>",
      "qucha 4. pond",
      "yaku 1. water see qucha 4",
    ]

    _ = merged(editor, qucha.id, [qucha.meanings[1], lagoon], "both")
    expect send(editor, [example("b", lagoon)]).text_at("contributions.0.status") == "attached"
    for _ in 0..2 {
      expect printed("quito")
        == ["qucha 1. sea", "qucha 2. both <a> <b>", "qucha 3. pond", "yaku 1. water see qucha 3"]
      kill()
      start([])
    }

    kucha = add_entry(editor, "kucha", ["pool"])
    expect try_join(editor, qucha.id, kucha.id).status() == 200
    expect anonymous().get("/entries/{qocha.id}").text_at("id") == kucha.id
    expect glosses(qocha.id) == ["pool", "sea", "both", "pond"]
    expect_refusal(editor.patch("/entries/{qocha.id}", `{"headword":"qhocha"}`), 409, "retired")
    expect_refusal(try_join(editor, qocha.id, yaku.id), 409, "retired")
    expect_refusal(try_join(editor, kucha.id, qocha.id), 409, "retired")
    expect_refusal(try_transfer(editor, yaku.id, [water], qucha.id), 409, "retired")

    again = send(editor, [example("a", lagoon)])
    expect again.json_at("contributions.0") == sent.json_at("contributions.0")
    expect anonymous().get("/entries/{kucha.id}").int_at("meanings.2.examples.size") == 2
  })
}

test "a joined entry takes no edit, while one that was only emptied comes back" {
  with_server(() => {
    editor = set_up_editor()
    (qucha, qocha) = (add_entry(editor, "qucha", ["sea"]), add_entry(editor, "qocha", ["a", "b"]))
    expect try_transfer(editor, qucha.id, qucha.meanings, qocha.id).status() == 200
    expect headwords() == ["qocha"]
    expect editor.post("/entries/{qucha.id}/meanings", `{"gloss":"lake"}`).status() == 201
    expect headwords() == ["qucha", "qocha"]  // The alphabet has no o.

    expect try_join(editor, qocha.id, qucha.id).status() == 200
    expect_refusal(editor.post("/entries/{qocha.id}/meanings", `{"gloss":"c"}`), 409, "retired")
    expect_refusal(try_merge(editor, qocha.id, qocha.meanings, "ab"), 409, "retired")
    expect_refusal(try_renumbering(editor, qocha.id, []), 409, "retired")
    expect_refusal(try_transfer(editor, qocha.id, qocha.meanings, qucha.id), 409, "retired")
    expect headwords() == ["qucha"] and glosses(qucha.id) == ["lake", "a", "b", "sea"]
  })
}

test "each region heads a joined entry by its own spelling" {
  with_server(() => {
    editor = set_up_editor()
    (qucha, qocha) = (add_entry(editor, "qucha", ["sea"]), add_entry(editor, "qocha", ["pond"]))
    (water, pond) = (add_entry(editor, "yaku", ["water"]).meanings[0], qocha.meanings[0])
    expect editor.patch("/meanings/{qucha.meanings[0]}", `{"regions":["cusco"]}`).status() == 200
    _ = send(editor, [
      reference(water, pond),
      spelling("quito", "kucha", pond),
      spelling("cusco", "qhocha", pond),
    ])

    expect try_join(editor, qocha.id, qucha.id).status() == 200
    expect printed("quito") == ["kucha 1. pond [kucha]", "yaku 1. water see kucha 1"]
    expect printed("cusco")
      == ["qhocha 1. sea", "qhocha 2. pond [qhocha]", "yaku 1. water see qhocha 2"]
    expect headwords() == ["qucha", "yaku"]
  })
}

test "when two entries are joined into each other at once, one join stands" {
  with_server(() => {
    editor = set_up_editor()
    pair = [add_entry(editor, "qucha", ["sea"]), add_entry(editor, "qocha", ["pond"])]
    statuses = simulate(only: [], () => {
      tasks.map_index(2, i => try_join(editor, pair[i].id, pair[1 - i].id).status())
    })

    expect statuses.sorted() == [200, 409]
    expect glosses(pair[each(0, 1)].id)
      == if statuses[0] == 200 { ["pond", "sea"] } else { ["sea", "pond"] }
  })
}

test "a meaning that's sent to two entries at once ends up in one, with what's uploaded meanwhile" {
  with_server(() => {
    editor = set_up_editor()
    qucha = add_entry(editor, "qucha", ["lake"])
    others = [add_entry(editor, "mayu", ["river"]), add_entry(editor, "yaku", ["water"])]
    statuses = simulate(only: [], () => tasks.map_index(3, i => {
      if i == 2 {
        return send(editor, [example("a", qucha.meanings[0])]).status()
      }

      try_transfer(editor, qucha.id, qucha.meanings, others[i].id).status()
    }))

    if statuses == [200, 400, 200] {
      expect printed("quito") == ["mayu 1. river", "mayu 2. lake <a>", "yaku 1. water"]
    } else {
      expect statuses == [400, 200, 200]
      expect printed("quito") == ["mayu 1. river", "yaku 1. water", "yaku 2. lake <a>"]
    }
  })
}
