// What happens to uploads and moves when an entry has all the contributions that it can.
import server/scenarios { Reply, TestClient }
import ./helpers {
  add_entry, example, expect_conflict, fetch_edition, fill, place_on, send, set_up_editor,
  with_server,
}

with scenarios

// `water` is yaku's meaning, and `lake` is qucha's.
data Case { editor: TestClient, water: Text, lake: Text }

fn yaku_with(count: Int) -> Case {
  editor = set_up_editor()
  water = add_entry(editor, "yaku", ["water"]).meanings[0]
  fill(editor, water, count)
  Case { editor, water, lake: add_entry(editor, "qucha", ["lake"]).meanings[0] }
}

// For qucha, and then yaku.
fn example_counts() -> List<Int> {
  fetch_edition("quito").entries.map(entry => entry.meanings[0].examples.size)
}

fn expect_no_room_at(reply: Reply, at: Int) {
  expect_conflict(reply, "entry_full")
  expect reply.text_at("field") == "contributions[{at}]"
}

test "an upload names its first item that doesn't fit, and a move that doesn't fit is refused" {
  set_time_limit(120s)
  with_server(() => {
    Case { editor, water, lake } = yaku_with(4_999)
    items = [example("a", lake), example("7", water), example("b", water), example("c", water)]
    expect_no_room_at(send(editor, items), 3)
    expect example_counts() == [0, 4_999]

    saved = send(editor, items[..3])
    expect saved.status() == 200
    move = "/contributions/{saved.text_at("contributions.0.id")}/move"
    expect_conflict(editor.post(move, place_on(water)), "entry_full")
    expect example_counts() == [1, 5_000]
  })
}
