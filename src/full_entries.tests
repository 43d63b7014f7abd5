// What happens to uploads, moves, splits, joins and transfers when an entry has all that it can.
import tasks
import server/scenarios { Reply, TestClient, anonymous }
import ./helpers {
  add_entry, example, expect_bad_field, expect_refusal, fetch_edition, fill, glosses, merged,
  printed, reference, send, set_up_editor, sign_up_as, split_into, split_keeping, try_choice,
  try_join, try_keeping, try_move, try_rejection, try_transfer, waiting_count, waiting_keys,
  with_server,
}

with scenarios

// `water` is yaku's meaning, and `lake` is qucha's.
data Case { editor: TestClient, water: Text, lake: Text }

fn yaku_with(count: Int) -> Case {
  editor = set_up_editor()
  water = add_entry(editor, "yaku", ["water"]).meanings[0]
  fill(editor, water, count)
  Case { editor, water, lake: add_entry(editor, "qucha", ["lake"]).meanings[0] }
}

// For qucha, and then yaku.
fn example_counts() -> List<Int> {
  fetch_edition("quito").entries.map(entry => entry.meanings[0].examples.size)
}

fn expect_no_room_at(reply: Reply, at: Int) {
  expect_refusal(reply, 409, "entry_full")
  expect reply.text_at("field") == "contributions[{at}]"
}

test "an upload names its first item that doesn't fit, and a move that doesn't fit is refused" {
  set_time_limit(120s)
  with_server(() => {
    Case { editor, water, lake } = yaku_with(4_999)
    items = [example("a", lake), example("7", water), example("b", water), example("c", water)]
    expect_no_room_at(send(editor, items), 3)
    expect example_counts() == [0, 4_999]

    saved = send(editor, items[..3])
    expect saved.status() == 200
    expect_refusal(try_move(editor, saved.text_at("contributions.0.id"), water), 409, "entry_full")
    expect example_counts() == [1, 5_000]
  })
}

test "a bad item is refused before a full entry is, wherever it comes in the upload" {
  set_time_limit(120s)
  with_server(() => {
    Case { editor, water, .. } = yaku_with(5_000)
    refused = send(editor, [example("a", water), example("b", "nothing")])
    expect_bad_field(refused, "contributions[1]")
  })
}

test "a move that doesn't fit is refused for that, even if it points a cross-reference at itself" {
  set_time_limit(120s)
  with_server(() => {
    Case { editor, water, lake } = yaku_with(5_000)
    id = send(editor, [reference(lake, water)]).text_at("contributions.0.id")
    expect_refusal(try_move(editor, id, water), 409, "entry_full")
  })
}

test "a full entry's contributions can be moved within it, and a rejected one takes no room" {
  set_time_limit(120s)
  with_server(() => {
    Case { editor, water, .. } = yaku_with(5_000)
    id = send(editor, [example("0", water)]).text_at("contributions.0.id")
    expect try_move(editor, id, water).status() == 200
    expect try_rejection(editor, id).status() == 200
    expect send(editor, [example("a", water), example("0", water)]).status() == 200
    expect_refusal(try_move(editor, id, water), 409, "entry_full")
  })
}

test "when two uploads want an entry's last place at once, one gets it" {
  set_time_limit(120s)
  with_server(() => {
    Case { editor, water, lake } = yaku_with(4_999)
    replies = simulate(only: [], () => tasks.map_index(2, i => {
      send(editor, [example("a{i}", lake), example("b{i}", water)])
    }))

    expect replies.map(reply => reply.status()).sorted() == [200, 409]
    expect_no_room_at(replies[if replies[0].status() == 409 { 0 } else { 1 }], 1)
    expect example_counts() == [1, 5_000]
  })
}

fn entry_of(meaning: Str) -> Text { anonymous().get("/meanings/{meaning}").text_at("entry") }

test "a join or a transfer needs room for the contributions that come with it" {
  set_time_limit(120s)
  with_server(() => {
    editor = set_up_editor()
    yaku = add_entry(editor, "yaku", ["water"])
    fill(editor, yaku.meanings[0], 4_999)
    qucha = add_entry(editor, "qucha", ["sea", "lake"])
    (sea, lake) = (qucha.meanings[0], qucha.meanings[1])
    _ = send(editor, [example("a", sea), example("b", sea), example("c", lake)])
    was = fetch_edition("quito")
    expect_refusal(try_join(editor, qucha.id, yaku.id), 409, "entry_full")
    expect_refusal(try_transfer(editor, qucha.id, [sea], yaku.id), 409, "entry_full")
    expect fetch_edition("quito") == was

    expect try_transfer(editor, qucha.id, [lake], yaku.id).status() == 200
    expect_no_room_at(send(editor, [example("d", lake)]), 0)

    // What leaves gives its room back.
    expect try_transfer(editor, yaku.id, [lake], qucha.id).status() == 200
    expect send(editor, [example("d", lake), example("e", yaku.meanings[0])]).status() == 200
  })
}

test "what waits takes room in a join but not in a transfer, and a choice elsewhere needs room" {
  set_time_limit(120s)
  with_server(() => {
    Case { editor, water, lake } = yaku_with(5_000)
    (yaku, qucha) = (entry_of(water), entry_of(lake))
    id = send(editor, [example("a", lake)]).text_at("contributions.0.id")
    parts = split_into(editor, lake, ["pond", "pool"])
    expect try_transfer(editor, qucha, parts, yaku).status() == 200
    expect_refusal(try_choice(editor, id, parts[0]), 409, "entry_full")
    expect_refusal(try_join(editor, qucha, yaku), 409, "entry_full")
    expect waiting_count(qucha) == 1

    expect try_rejection(editor, id).status() == 200
    expect try_join(editor, qucha, yaku).status() == 200
  })
}

test "retired meanings count toward the 1,000 of the entry that they belong to" {
  set_time_limit(120s)
  with_server(() => {
    editor = set_up_editor()
    hundred: List<Str> = List.filled(100, "a")
    yaku = add_entry(editor, "yaku", hundred[..98])
    for id in yaku.meanings[..9] { _ = split_into(editor, id, hundred) }
    qucha = add_entry(editor, "qucha", ["sea", "ocean", "lake", "pond"])
    both = merged(editor, qucha.id, qucha.meanings[..2], "both")
    (lake, pond) = (qucha.meanings[2], qucha.meanings[3])

    // There's no room for this example either, but `too_many` comes first.
    fill(editor, yaku.meanings[9], 5_000)
    expect send(editor, [example("a", both)]).status() == 200
    expect_refusal(try_transfer(editor, qucha.id, [both], yaku.id), 409, "too_many")
    expect_refusal(try_join(editor, qucha.id, yaku.id), 409, "too_many")
    expect try_transfer(editor, qucha.id, [lake], yaku.id).status() == 200
    expect try_transfer(editor, qucha.id, [pond], yaku.id).status() == 200
    expect_refusal(editor.post("/entries/{yaku.id}/meanings", `{"gloss":"a"}`), 409, "too_many")

    // What leaves gives its room back.
    expect try_transfer(editor, yaku.id, [yaku.meanings[10]], qucha.id).status() == 200
    expect editor.post("/entries/{yaku.id}/meanings", `{"gloss":"a"}`).status() == 201
    expect glosses(qucha.id) == ["both", "a"]
  })
}

// Sends cross-references whose keys count from "reference 0".
fn refer_often(editor: TestClient, meaning: Str, target: Str, count: Int) {
  items = List.filled_by(count, i => reference(meaning, target, key: "reference {i}"))
  for chunk in items.chunks(500) { expect send(editor, chunk).status() == 200 }
}

test "a part keeps all of a full entry, and the cross-references to it" {
  set_time_limit(120s)
  with_server(() => {
    editor = set_up_editor()
    lake = add_entry(editor, "qucha", ["lake"]).meanings[0]
    fill(editor, lake, 5_000)
    refer_often(editor, add_entry(editor, "yaku", ["water"]).meanings[0], lake, 1_000)
    reply = try_keeping(editor, lake, ["sea", "tarn"], 1)
    expect reply.status() == 200 and reply.int_at("meanings.1.examples.size") == 5_000
    expect waiting_keys(editor, "").is_empty()
    for region in ["quito", "cusco"] { expect printed(region)[2] == "yaku 1. water see qucha 2" }
  })
}

test "a part can keep 10,000 contributions, and more can only wait" {
  set_time_limit(120s)
  with_server(() => {
    Case { editor, water, lake } = yaku_with(5_000)
    refer_often(editor, lake, water, 5_000)
    river = add_entry(editor, "mayu", ["river"]).meanings[0]
    dew = split_keeping(editor, water, ["rain", "dew"], 1)[1]
    expect waiting_keys(editor, "").is_empty()

    expect send(editor, [reference(river, dew)]).status() == 200
    was = fetch_edition("quito")
    expect_refusal(try_keeping(editor, dew, ["frost", "mist"], 1), 409, "too_many_to_keep")
    unknown = `{"parts":[{"gloss":"a","keeps":true},{"gloss":"b","regions":["lima"]}]}`
    expect_refusal(editor.post("/meanings/{dew}/split", unknown), 400, "unknown_region")
    expect fetch_edition("quito") == was

    _ = split_into(editor, dew, ["frost", "mist"])
    expect waiting_count(entry_of(water)) == 5_000 and waiting_count(entry_of(lake)) == 5_000
  })
}

// There are few of these, so they're often sent twice. Each entry has room for two.
type Serial = Int where 0 <= it < 4
data Item { is_for_yaku: Bool, serial: Serial }
type Items = List<Item> where 1 <= it.size <= 8
type Uploads = List<Items> where 1 <= it.size <= 10

test "an upload is saved if it fits, and otherwise names the item that's one too many" (
  uploads: Uploads,
) {
  set_time_limit(120s)
  with_server(() => {
    Case { editor, water, lake } = yaku_with(4_998)
    fill(sign_up_as(:contributor, "ann"), lake, 4_998)
    var saved = Set<Item>()
    for items in uploads {
      reply = send(editor, items.map(item => {
        example("{item.is_for_yaku} {item.serial}", if item.is_for_yaku { water } else { lake })
      }))

      var wanted = copy saved, too_many: Int? = none
      for at, item in items {
        wanted.add(item)
        if wanted.count(other => other.is_for_yaku == item.is_for_yaku) > 2 {
          too_many = at
          break
        }
      }

      if too_many is some(at) {
        expect_no_room_at(reply, at)
      } else {
        expect reply.status() == 200
        saved = wanted
      }
    }

    for_yaku = saved.count(item => item.is_for_yaku)
    expect example_counts() == [4_998 + saved.size - for_yaku, 4_998 + for_yaku]
  })
}
