import tasks
import server/scenarios { TestClient, anonymous }
import ./helpers {
  add_entry, column, example, merged, place_on, send, set_up_editor, split_into, with_server,
}

with scenarios

// An example that was sent for "liquid", which had been split into `parts`.
data Case { editor: TestClient, entry: Text, liquid: Text, sap: Text, parts: List<Text>, id: Text }

fn waiting_example() -> Case {
  editor = set_up_editor()
  yaku = add_entry(editor, "yaku", ["liquid", "sap"])
  parts = split_into(editor, yaku.meanings[0], ["water", "river"])
  id = send(editor, [example("a", yaku.meanings[0])]).text_at("contributions.0.id")
  Case { editor, entry: yaku.id, liquid: yaku.meanings[0], sap: yaku.meanings[1], parts, id }
}

fn Case.post(self, action: Str, meaning: Str) -> Int {
  @editor.post("/contributions/{@id}/{action}", place_on(meaning)).status()
}

fn Case.example_counts(self) -> List<Int> {
  shown = anonymous().get("/entries/{@entry}")
  List.filled_by(shown.int_at("meanings.size"), i => shown.int_at("meanings.{i}.examples.size"))
}

test "an editor chooses one of the parts, and the example then follows that part" {
  with_server(() => {
    case = waiting_example()
    waiting = case.editor.get("/waiting")
    expect column(waiting, "contributions", "id") == [case.id]
    expect column(waiting, "contributions.0.meaning.candidates", "id") == case.parts
    expect case.post("choice", case.sap) == 409 and case.post("choice", case.liquid) == 409
    expect case.post("choice", case.parts[1]) == 200
    expect case.example_counts() == [0, 1, 0]
    expect case.editor.get("/waiting").int_at("contributions.size") == 0

    // Sending it again doesn't undo the choice.
    again = send(case.editor, [example("a", case.liquid)])
    expect again.text_at("contributions.0.status") == "attached"

    flow = merged(case.editor, case.entry, [case.parts[1], case.sap], "flow")
    expect case.example_counts() == [0, 1]
    smaller = split_into(case.editor, flow, ["x", "y"])
    expect column(case.editor.get("/waiting"), "contributions.0.meaning.candidates", "id")
      == smaller
  })
}

test "another entry's meaning isn't a candidate, though it has a candidate's serial" {
  with_server(() => {
    case = waiting_example()
    inti = add_entry(case.editor, "inti", ["a", "b", "c"])
    expect case.post("choice", inti.meanings[2]) == 409
    expect case.post("move", inti.meanings[2]) == 200
    expect anonymous().get("/entries/{inti.id}").int_at("meanings.2.examples.size") == 1
    expect anonymous().get("/entries/{case.entry}").int_at("waiting") == 0
  })
}

test "when two editors choose at once, the first choice stands" {
  with_server(() => {
    case = waiting_example()
    statuses = simulate(only: [], () => tasks.map_index(2, i => case.post("choice", case.parts[i])))
    expect statuses.sorted() == [200, 409]
    expect case.example_counts() == if statuses[0] == 200 { [1, 0, 0] } else { [0, 1, 0] }
  })
}

test "a rejected example stays out until it's moved to a current meaning" {
  with_server(() => {
    case = waiting_example()
    expect case.editor.post("/contributions/{case.id}/rejection", "").status() == 200
    again = send(case.editor, [example("a", case.liquid)])
    expect again.text_at("contributions.0.status") == "rejected"
    expect case.editor.get("/waiting").int_at("contributions.size") == 0
    expect case.post("choice", case.parts[0]) == 409 and case.post("move", case.liquid) == 409
    expect case.example_counts() == [0, 0, 0]

    expect case.post("move", case.sap) == 200
    expect case.example_counts() == [0, 0, 1]
  })
}

test "the waiting list comes in pages, oldest first, and can be for one entry" {
  with_server(() => {
    case = waiting_example()
    inti = add_entry(case.editor, "inti", ["sun"])
    _ = send(case.editor, [example("b", inti.meanings[0]), example("c", case.liquid)])
    expect case.editor.delete("/meanings/{inti.meanings[0]}").status() == 200

    first = case.editor.get("/waiting?limit=2")
    second = case.editor.get("/waiting?limit=2&from={first.text_at("next")}")
    expect column(first, "contributions", "key") == ["a", "b"]
    expect column(second, "contributions", "key") == ["c"] and not second.contains("next")
    expect column(case.editor.get("/waiting?entry={inti.id}"), "contributions", "key") == ["b"]
  })
}
