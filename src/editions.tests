import tasks
import server/scenarios { TestClient, anonymous }
import ./helpers {
  add_entry, column, contribute, example, fetch_edition, headwords, meaning_of, merged,
  plain_dictionary, printed, reference, send, set_up_editor, sign_up, sign_up_as, spelling,
  split_into, try_join, try_rejection, try_renumbering, with_server,
}
import ./state { Reference, Spelling }

with scenarios

fn limit_to_cusco(editor: TestClient, meaning: Str) {
  expect editor.patch("/meanings/{meaning}", `{"regions":["cusco"]}`).status() == 200
}

test "each region has its own spellings, order, numbers and cross-references" {
  with_server(() => {
    editor = set_up_editor()
    qucha = add_entry(editor, "qucha", ["sea", "lake"])
    mayu = add_entry(editor, "mayu", ["river"])
    unu = add_entry(editor, "unu", ["water"])
    _ = add_entry(editor, "kucha", ["corner"])
    limit_to_cusco(editor, qucha.meanings[0])
    limit_to_cusco(editor, unu.meanings[0])
    _ = send(editor, [
      spelling("quito", "kucha", qucha.meanings[1]),
      spelling("cusco", "qocha", qucha.meanings[1]),
      example("both", mayu.meanings[0]),
      example("north", mayu.meanings[0], "quito"),
      reference(mayu.meanings[0], qucha.meanings[1]),
      reference(mayu.meanings[0], qucha.meanings[0]),
      reference(mayu.meanings[0], unu.meanings[0]),
    ])

    expect printed("cusco") == [
      "kucha 1. corner",
      "mayu 1. river <both> see qocha 2 see qocha 1 see unu 1",
      "qocha 1. sea",
      "qocha 2. lake [qocha]",
      "unu 1. water",
    ]

    expect printed("quito") == [
      "kucha(1) 1. lake [kucha]",
      "kucha(2) 1. corner",
      "mayu 1. river <both> <north> see kucha(1) 1",
    ]

    expect anonymous().get("/editions/lima").status() == 404
  })
}

test "the headword is the oldest spelling of the first meaning that has one" {
  with_server(() => {
    editor = set_up_editor()
    yaku = add_entry(editor, "yaku", ["sap", "water", "river"])
    forms = [("iaku", 2), ("yacu", 1), ("iacu", 1)]
    sent = send(editor, forms.map(((form, i)) => spelling("quito", form, yaku.meanings[i])))
    expect printed("quito")
      == ["yacu 1. sap", "yacu 2. water [yacu] [iacu]", "yacu 3. river [iaku]"]

    _ = try_rejection(editor, sent.text_at("contributions.1.id"))
    expect fetch_edition("quito").entries[0].headword == "iacu"
    _ = split_into(editor, yaku.meanings[1], ["rain", "dew"])
    expect fetch_edition("quito").entries[0].headword == "iaku"
  })
}

test "an edition leaves out repeated, circular and waiting cross-references" {
  with_server(() => {
    editor = set_up_editor()
    (yaku, mayu) = (add_entry(editor, "yaku", ["a", "b"]), add_entry(editor, "mayu", ["c"]))
    (a, b, c) = (yaku.meanings[0], yaku.meanings[1], mayu.meanings[0])
    _ = send(editor, [reference(a, b), reference(a, c), reference(b, c)])
    _ = merged(editor, yaku.id, yaku.meanings, "ab")
    expect printed("cusco") == ["mayu 1. c", "yaku 1. ab see mayu 1"]
    _ = split_into(editor, c, ["d", "e"])
    expect printed("cusco") == ["mayu 1. d", "mayu 2. e", "yaku 1. ab"]
  })
}

test "a page refers to entries on other pages, and its revision shows any change" {
  with_server(() => {
    editor = set_up_editor()
    (yaku, mayu) = (add_entry(editor, "yaku", ["water"]), add_entry(editor, "mayu", ["river"]))
    _ = send(editor, [reference(mayu.meanings[0], yaku.meanings[0])])
    first = fetch_edition("cusco?limit=1")
    expect first.total == 2 and first.next == 1
    expect printed("cusco?limit=1") == ["mayu 1. river see yaku 1"]

    _ = sign_up("ann")
    second = fetch_edition("cusco?offset=1")
    expect second.entries.size == 1 and second.next is none and second.revision == first.revision
    expect fetch_edition("cusco?offset=3").entries.is_empty()
    _ = send(editor, [example("a", yaku.meanings[0])])
    expect fetch_edition("cusco").revision == first.revision + 1
  })
}

test "a reader looks up the headword that their edition shows" {
  with_server(() => {
    editor = set_up_editor()
    lake = add_entry(editor, "qucha", ["lake"]).meanings[0]
    _ = add_entry(editor, "kucha", ["corner"])
    moon = add_entry(editor, "killa", ["moon"]).meanings[0]
    _ = add_entry(editor, "k'uchu", ["nook"])
    expect send(editor, [spelling("quito", "kucha", lake), reference(moon, lake)]).status() == 200

    both: List<Text> = ["kucha(1) 1. lake [kucha]", "kucha(2) 1. corner"]
    cases: List<(Text, List<Text>, Int, Int?)> = [
      ("KU", both, 2, none),
      ("KU&limit=1", copy both[..1], 2, 1),
      ("KU&offset=1", copy both[1..], 2, none),
      ("KU&offset=3", [], 2, none),
      ("qu", [], 0, none),
      ("k%E2%80%99", ["k'uchu 1. nook"], 1, none),
      ("ki", ["killa 1. moon see kucha(1) 1"], 1, none),
    ]

    for (query, lines, total, next) in cases {
      page = fetch_edition("quito?starts_with={query}")
      expect page.total == total and page.next == next
      expect printed("quito?starts_with={query}") == lines
    }

    expect printed("cusco?starts_with=ku") == ["kucha 1. corner"]
    expect fetch_edition("quito?starts_with=") == fetch_edition("quito")
    expect anonymous().get("/editions/lima?starts_with=ku").status() == 404
    expect headwords("?starts_with=qu") == ["qucha"]
  })
}

// How many entries of an edition begin with ku, co, qu and qo.
fn search_totals(region: Str) -> List<Int> {
  ["ku", "co", "qu", "qo"].map(start => fetch_edition("{region}?starts_with={start}").total)
}

test "a search finds no other spelling than the heading, nor a joined entry's headword" {
  with_server(() => {
    editor = set_up_editor()
    (qucha, qocha) = (add_entry(editor, "qucha", ["lake"]), add_entry(editor, "qocha", ["pond"]))
    sent = send(editor, ["kucha", "cocha"].map(form => spelling("quito", form, qucha.meanings[0])))
    expect try_join(editor, qocha.id, qucha.id).status() == 200
    expect search_totals("quito") == [1, 0, 0, 0] and search_totals("cusco") == [0, 0, 1, 0]

    expect try_rejection(editor, sent.text_at("contributions.0.id")).status() == 200
    expect search_totals("quito") == [0, 1, 0, 0]
  })
}

test "an edition is searched just as the list of entries is" {
  with_server(() => {
    editor = set_up_editor()
    for headword in [
      "chaki",
      "Chhala",
      "ch´aki",
      "c\u{ad}huku",
      "ñawi",
      "N\u{303}an",
      "nina",
      "a\u{a0}b",
    ] {
      _ = add_entry(editor, headword, ["a"])
    }

    for start in [
      "c",
      "CH",
      "chh",
      "ch’",
      "chu",
      "n",
      "Ñ",
      "n\u{303}a",
      "a ",
      " ",
      "\u{200b}",
      "x",
    ] {
      query = "starts_with={start.percent_encode()}"
      expect fetch_edition("quito?{query}").entries.map(entry => entry.id)
        == column(anonymous().get("/entries?{query}"), "entries", "id")
    }
  })
}

// Otherwise a reader could join pages whose cross-references and numbers don't match.
test "each kind of edit that can alter an edition gives it a new revision" {
  with_server(() => {
    editor = set_up_editor()
    yaku = add_entry(editor, "yaku", ["water", "river"])
    id = send(editor, [example("a", yaku.meanings[0])]).text_at("contributions.0.id")
    earlier = fetch_edition("cusco").revision
    reply = match each(0..5) {
      0 => editor.put("/alphabet", `{"letters":["y","a"]}`)
      1 => editor.patch("/entries/{yaku.id}", `{"headword":"unu"}`)
      2 => try_renumbering(editor, yaku.id, yaku.meanings.reversed())
      3 => editor.patch("/meanings/{yaku.meanings[0]}", `{"regions":["quito"]}`)
      else => try_rejection(editor, id)
    }

    expect reply.status() == 200 and fetch_edition("cusco").revision == earlier + 1
  })
}

test "an edition that's read during a renumbering has all the old numbers or all the new" {
  with_server(() => {
    editor = set_up_editor()
    (yaku, mayu) = (add_entry(editor, "yaku", ["a", "b"]), add_entry(editor, "mayu", ["c"]))
    _ = send(editor, [reference(mayu.meanings[0], yaku.meanings[1])])
    _ = simulate(only: [], () => tasks.map_index(3, i => {
      if i == 0 {
        expect try_renumbering(editor, yaku.id, yaku.meanings.reversed()).status() == 200
      } else {
        lines = printed("cusco")
        expect lines == ["mayu 1. c see yaku 2", "yaku 1. a", "yaku 2. b"]
          or lines == ["mayu 1. c see yaku 1", "yaku 1. b", "yaku 2. a"]
      }
    }))
  })
}

test "an edition that's read during a join has all the old numbers or all the new" {
  with_server(() => {
    editor = set_up_editor()
    (yaku, unu) = (add_entry(editor, "yaku", ["a"]), add_entry(editor, "unu", ["b"]))
    _ = send(editor, [reference(yaku.meanings[0], unu.meanings[0])])
    _ = simulate(only: [], () => tasks.map_index(3, i => {
      if i == 0 {
        expect try_join(editor, unu.id, yaku.id).status() == 200
      } else {
        lines = printed("cusco")
        expect lines == ["unu 1. b", "yaku 1. a see unu 1"]
          or lines == ["yaku 1. a see yaku 2", "yaku 2. b"]
      }
    }))
  })
}

test "two contributors' equal examples are both shown, and their equal spellings once" {
  with_server(() => {
    (editor, ann) = (set_up_editor(), sign_up_as(:contributor, "ann"))
    water = add_entry(editor, "yaku", ["water"]).meanings[0]
    for author in [editor, ann] {
      expect send(author, [example("a", water), spelling("quito", "yacu", water)]).status() == 200
    }

    expect printed("quito") == ["yacu 1. water [yacu] <a> <a>"]
  })
}

test "a spelling that was typed on two keyboards is shown once, as it was first sent" {
  with_server(() => {
    editor = set_up_editor()
    thin = add_entry(editor, "llañu", ["thin"]).meanings[0]
    forms = ["ch’añu", "ch’an\u{303}u", "ch'añu", "Ch'añu"]
    expect send(editor, forms.map(form => spelling("quito", form, thin))).status() == 200
    expect printed("quito") == ["ch’añu 1. thin [ch’añu] [Ch'añu]"]
  })
}

// Anyone can ask for this page, as often as they like. A test's CPU time is a count of steps, so
// the limit doesn't depend on the machine.
test "an entry that's full of any kind of contribution is quick to write" {
  kind = each(0..3)
  var state = plain_dictionary(5_001)
  for i in 1..=5_000 {
    text = "{i}".pad_start(200, 'a')
    contribute(edit state, 0, match kind {
      0 => :example(Example { sentence: text, translation: none, region: none })
      1 => :reference(Reference { target: meaning_of(i).origin })
      else => :spelling(Spelling { region: "quito", form: text })
    })
  }

  limits = tasks.Limits { cpu: :total(50ms) }
  page = tasks.isolated(limits: limits, () => edition(state, "quito", Wanted { limit: 1 }))
  shown = page.entries[0].meanings[0]
  expect shown.examples.size + shown.references.size + shown.spellings.size == 5_000
}

// Each entry of a thousand is joined into the next, so the first of them travels 999 times.
test "an edition is as quick to write after thousands of joins" {
  set_time_limit(120s)
  var state = plain_dictionary(2_000)
  if each(false, true) {
    for i in 0..2_000 {
      if i % 1_000 == 999 { continue }
      lineage.join(edit state, meaning_of(i).origin, meaning_of(i + 1).origin)
    }
  }

  for i in 0..8_000 {
    contribute(edit state, i % 2_000, :reference(Reference { target: meaning_of(i / 4).origin }))
  }

  limits = tasks.Limits { cpu: :total(30ms) }
  page = tasks.isolated(limits: limits, () => edition(state, "quito", Wanted {}))
  expect page.entries.sum(entry => entry.meanings.sum(it => it.references.size)) == 7_996
}
