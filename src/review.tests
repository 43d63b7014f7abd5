import tasks
import server/saved_state
import server/scenarios { Reply, TestClient, anonymous }
import ./entry_view
import ./helpers {
  add_entry, candidates, column, contribute, example, expect_refusal, meaning_of, merged,
  plain_dictionary, printed, reference, send, set_up_editor, sign_up_as, split_into, try_choice,
  try_move, try_rejection, try_renumbering, with_server,
}
import ./state { Reference }

with scenarios

// An example that was sent for "liquid", which had been split into `parts`.
data Case { editor: TestClient, entry: Text, liquid: Text, sap: Text, parts: List<Text>, id: Text }

fn waiting_example() -> Case {
  editor = set_up_editor()
  yaku = add_entry(editor, "yaku", ["liquid", "sap"])
  parts = split_into(editor, yaku.meanings[0], ["water", "river"])
  id = send(editor, [example("a", yaku.meanings[0])]).text_at("contributions.0.id")
  Case { editor, entry: yaku.id, liquid: yaku.meanings[0], sap: yaku.meanings[1], parts, id }
}

fn Case.try_choice(self, meaning: Str) -> Reply { try_choice(@editor, @id, meaning) }
fn Case.try_move(self, meaning: Str) -> Reply { try_move(@editor, @id, meaning) }

fn Case.example_counts(self) -> List<Int> {
  shown = anonymous().get("/entries/{@entry}")
  List.filled_by(shown.int_at("meanings.size"), i => shown.int_at("meanings.{i}.examples.size"))
}

test "an editor chooses one of the parts, and the example then follows that part" {
  with_server(() => {
    case = waiting_example()
    waiting = case.editor.get("/waiting")
    expect column(waiting, "contributions", "id") == [case.id]
    expect column(waiting, "contributions.0.meaning.candidates", "id") == case.parts
    expect case.try_choice(case.sap).status() == 409
    expect case.try_choice(case.liquid).status() == 409
    expect case.try_choice(case.parts[1]).status() == 200
    expect case.example_counts() == [0, 1, 0]
    expect case.editor.get("/waiting").int_at("contributions.size") == 0

    // Sending it again doesn't undo the choice.
    again = send(case.editor, [example("a", case.liquid)])
    expect again.text_at("contributions.0.status") == "attached"

    flow = merged(case.editor, case.entry, [case.parts[1], case.sap], "flow")
    expect case.example_counts() == [0, 1]
    smaller = split_into(case.editor, flow, ["x", "y"])
    expect column(case.editor.get("/waiting"), "contributions.0.meaning.candidates", "id")
      == smaller
  })
}

test "another entry's meaning isn't a candidate, though it has a candidate's serial" {
  with_server(() => {
    case = waiting_example()
    inti = add_entry(case.editor, "inti", ["a", "b", "c"])
    expect case.try_choice(inti.meanings[2]).status() == 409
    expect case.try_move(inti.meanings[2]).status() == 200
    expect anonymous().get("/entries/{inti.id}").int_at("meanings.2.examples.size") == 1
    expect anonymous().get("/entries/{case.entry}").int_at("waiting") == 0
  })
}

test "when two editors choose at once, the first choice stands" {
  with_server(() => {
    case = waiting_example()
    statuses =
      simulate(only: [], () => tasks.map_index(2, i => case.try_choice(case.parts[i]).status()))
    expect statuses.sorted() == [200, 409]
    expect case.example_counts() == if statuses[0] == 200 { [1, 0, 0] } else { [0, 1, 0] }
  })
}

test "a rejected example stays out until it's moved to a current meaning" {
  with_server(() => {
    case = waiting_example()
    expect try_rejection(case.editor, case.id).status() == 200
    again = send(case.editor, [example("a", case.liquid)])
    expect again.text_at("contributions.0.status") == "rejected"
    expect case.editor.get("/waiting").int_at("contributions.size") == 0
    expect case.try_choice(case.parts[0]).status() == 409
    expect case.try_move(case.liquid).status() == 409
    expect case.example_counts() == [0, 0, 0]

    expect case.try_move(case.sap).status() == 200
    expect case.example_counts() == [0, 0, 1]
  })
}

test "the waiting list comes in pages, oldest first, and can be for one entry" {
  with_server(() => {
    case = waiting_example()
    inti = add_entry(case.editor, "inti", ["sun"])
    _ = send(case.editor, [example("b", inti.meanings[0]), example("c", case.liquid)])
    expect case.editor.delete("/meanings/{inti.meanings[0]}").status() == 200

    first = case.editor.get("/waiting?limit=2")
    second = case.editor.get("/waiting?limit=2&from={first.text_at("next")}")
    expect column(first, "contributions", "key") == ["a", "b"]
    expect column(second, "contributions", "key") == ["c"] and not second.contains("next")
    expect column(case.editor.get("/waiting?entry={inti.id}"), "contributions", "key") == ["b"]
  })
}

test "both ends of a cross-reference follow merges and renumberings" {
  with_server(() => {
    editor = set_up_editor()
    yaku = add_entry(editor, "yaku", ["water", "river"])
    mayu = add_entry(editor, "mayu", ["galaxy", "river", "stream"])
    expect send(editor, [reference(yaku.meanings[1], mayu.meanings[2])]).status() == 200
    _ = merged(editor, yaku.id, yaku.meanings, "water")
    flow = merged(editor, mayu.id, mayu.meanings[1..], "flow")
    path = "meanings.0.references.0.target"
    expect anonymous().get("/entries/{yaku.id}").int_at("{path}.number") == 2

    expect try_renumbering(editor, mayu.id, [flow, mayu.meanings[0]]).status() == 200
    shown = anonymous().get("/entries/{yaku.id}")
    expect shown.text_at("{path}.id") == flow and shown.int_at("{path}.number") == 1
    expect ["entry", "headword", "gloss"].map(field => shown.text_at("{path}.{field}"))
      == [mayu.id, "mayu", "flow"]
  })
}

test "a cross-reference waits until each end that was split is chosen" {
  with_server(() => {
    editor = set_up_editor()
    (yaku, mayu) = (add_entry(editor, "yaku", ["liquid"]), add_entry(editor, "mayu", ["flow"]))
    id = send(editor, [reference(yaku.meanings[0], mayu.meanings[0])]).text_at("contributions.0.id")
    targets = split_into(editor, mayu.meanings[0], ["galaxy", "river"])
    expect anonymous().get("/entries/{yaku.id}").int_at("waiting") == 1
    expect column(editor.get("/waiting"), "contributions.0.target.candidates", "id") == targets
    expect try_choice(editor, id, yaku.meanings[0]).status() == 409

    sources = split_into(editor, yaku.meanings[0], ["water", "river"])
    expect column(editor.get("/waiting"), "contributions", "id") == [id]
    expect try_choice(editor, id, sources[1]).text_at("status") == "waiting"
    expect try_choice(editor, id, target: targets[1]).text_at("status") == "attached"
    shown = anonymous().get("/entries/{yaku.id}")
    expect shown.text_at("meanings.1.references.0.target.id") == targets[1]
  })
}

test "a cross-reference whose target was split is in the waiting list of both its entries" {
  with_server(() => {
    editor = set_up_editor()
    (yaku, mayu) = (add_entry(editor, "yaku", ["liquid"]), add_entry(editor, "mayu", ["flow"]))
    id = send(editor, [reference(yaku.meanings[0], mayu.meanings[0])]).text_at("contributions.0.id")
    _ = split_into(editor, mayu.meanings[0], ["galaxy", "river"])
    expect anonymous().get("/entries/{yaku.id}").int_at("waiting") == 1
    for entry in [mayu, yaku] {
      expect column(editor.get("/waiting?entry={entry.id}"), "contributions", "id") == [id]
    }
  })
}

test "a cross-reference takes an editor and two meanings, and nothing else has a target" {
  with_server(() => {
    case = waiting_example()
    expect send(sign_up_as(:contributor, "ann"), [reference(case.sap, case.parts[0])]).status()
      == 403
    expect send(case.editor, [reference(case.sap, case.sap)]).status() == 400
    expect send(case.editor, [reference(case.sap, "nothing")]).status() == 400
    for target in [some(case.sap), none] {
      expect try_choice(case.editor, case.id, target: target).status() == 400
      expect try_move(case.editor, case.id, target: target).status() == 400
    }
  })
}

// No route does this any more, but saved data may have one.
test "a cross-reference that was moved onto its own target is listed once when both ends wait" {
  var state = plain_dictionary(1), tx = saved_state.fake_tx("eva", Moment.epoch())
  contribute(edit state, 0, :reference(Reference { target: meaning_of(0).origin }))
  parts = ["a", "b"].map(gloss => meanings.NewMeaning { gloss, regions: none })
  _ = meanings.split(edit state, edit tx, meaning_of(0), parts)

  expect all_waiting(state).keys() == state.contributions.all().keys()
  expect entry_view.of(state, meaning_of(0).origin).waiting == 1
}

test "an example waits whether its part is split just before the choice or just after" {
  with_server(() => {
    case = waiting_example()
    halves = `{"parts":[{"gloss":"rain"},{"gloss":"dew"}]}`
    statuses = simulate(only: [], () => tasks.map_index(2, i => {
      if i == 0 {
        case.editor.post("/meanings/{case.parts[0]}/split", halves).status()
      } else {
        case.try_choice(case.parts[0]).status()
      }
    }))

    if statuses == [200, 200] {
      expect candidates(case.editor) == ["yaku 1. rain", "yaku 2. dew"]
    } else {
      expect statuses == [200, 409]
      expect candidates(case.editor) == ["yaku 1. rain", "yaku 2. dew", "yaku 3. river"]
    }

    expect case.example_counts() == [0, 0, 0, 0]
  })
}

// qucha has the meanings sea and lake, and `id` is a cross-reference from the first to the second.
data Link { editor: TestClient, entry: Text, sea: Text, lake: Text, id: Text }

fn sea_to_lake() -> Link {
  editor = set_up_editor()
  qucha = add_entry(editor, "qucha", ["sea", "lake"])
  (sea, lake) = (qucha.meanings[0], qucha.meanings[1])
  id = send(editor, [reference(sea, lake)]).text_at("contributions.0.id")
  Link { editor, entry: qucha.id, sea, lake, id }
}

fn Link.try_choice(self, meaning: Str? = none, target: Str? = none) -> Reply {
  try_choice(@editor, @id, meaning, target)
}

fn Link.try_move(self, meaning: Str? = none, target: Str? = none) -> Reply {
  try_move(@editor, @id, meaning, target)
}

// Both ends then wait. Returns the ids of ocean and pond.
fn Link.merge_and_split(self) -> (Text, Text) {
  parts = split_into(@editor, merged(@editor, @entry, [@sea, @lake], "water"), ["ocean", "pond"])
  (parts[0], parts[1])
}

test "a move can turn a cross-reference around, but can't point it at its own meaning" {
  with_server(() => {
    link = sea_to_lake()
    expect_refusal(link.try_move(meaning: link.lake), 409, "self_reference")
    expect_refusal(link.try_move(target: link.sea), 409, "self_reference")
    expect printed("quito") == ["qucha 1. sea see qucha 2", "qucha 2. lake"]

    expect link.try_move(meaning: link.lake, target: link.sea).status() == 200
    expect printed("quito") == ["qucha 1. sea", "qucha 2. lake see qucha 1"]
  })
}

test "no choice, of both ends or of the last, points a cross-reference at its own meaning" {
  with_server(() => {
    link = sea_to_lake()
    (ocean, pond) = link.merge_and_split()
    expect_refusal(link.try_choice(meaning: ocean, target: ocean), 409, "self_reference")
    waiting = link.editor.get("/waiting")
    expect column(waiting, "contributions", "id") == [link.id]
    expect anonymous().get("/entries/{link.entry}").int_at("waiting") == 1
    for end in ["meaning", "target"] {
      expect column(waiting, "contributions.0.{end}.candidates", "id") == [ocean, pond]
    }

    expect link.try_choice(meaning: ocean).text_at("status") == "waiting"
    expect_refusal(link.try_choice(target: ocean), 409, "self_reference")
    expect link.try_choice(target: pond).text_at("status") == "attached"
  })
}

test "a choice or a move leaves alone an end that's null" {
  with_server(() => {
    link = sea_to_lake()
    (ocean, pond) = link.merge_and_split()
    path = "/contributions/{link.id}/{each("choice", "move")}"
    first = link.editor.post(path, "\{\"meaning\":\"{ocean}\",\"target\":null}")
    second = link.editor.post(path, "\{\"meaning\":null,\"target\":\"{pond}\"}")
    expect first.text_at("status") == "waiting" and second.text_at("status") == "attached"
    expect printed("quito") == ["qucha 1. ocean see qucha 2", "qucha 2. pond"]
  })
}

test "a cross-reference whose ends were merged can be rejected or moved apart, but not put back" {
  with_server(() => {
    link = sea_to_lake()
    water = merged(link.editor, link.entry, [link.sea, link.lake], "water")
    river = add_entry(link.editor, "mayu", ["river"]).meanings[0]
    expect_refusal(link.try_choice(meaning: water), 409, "not_waiting")
    expect_refusal(link.try_move(meaning: link.lake), 409, "retired")
    expect_refusal(link.try_move(meaning: water), 409, "self_reference")

    expect try_rejection(link.editor, link.id).status() == 200
    expect_refusal(link.try_move(target: water), 409, "self_reference")
    expect link.editor.get("/contributions").text_at("contributions.0.status") == "rejected"
    expect link.try_move(target: river).status() == 200
    expect printed("quito") == ["mayu 1. river", "qucha 1. water see mayu 1"]
  })
}

test "when two editors choose one meaning for the two ends at once, the second is refused" {
  with_server(() => {
    link = sea_to_lake()
    (ocean, _) = link.merge_and_split()
    statuses = simulate(only: [], () => tasks.map_index(2, i => {
      reply = if i == 0 { link.try_choice(ocean) } else { link.try_choice(target: ocean) }
      reply.status()
    }))

    expect statuses.sorted() == [200, 409]
    expect column(link.editor.get("/waiting"), "contributions", "id") == [link.id]
  })
}
