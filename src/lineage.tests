import ./entry_view
import ./meanings
import ./state { Meaning }
import ./descent

fn key(serial: Int) -> MeaningKey { MeaningKey { origin: "yaku", serial } }

fn keys(serials: [Int]) -> List<MeaningKey> { serials.map(serial => key(serial)) }

fn with_meanings(count: Int) -> State {
  var state = State()
  state.entries.put("yaku", Entry { headword: "yaku" })
  for _ in 0..count { _ = add(edit state, "yaku") }
  state
}

// In the order that an editor is offered them.
fn offered(state: State, waiting: MeaningKey) -> List<MeaningKey> {
  var described = copy state
  for each_key in state.standings.all().keys() {
    described.meanings.put(each_key, Meaning { id: "{each_key}", gloss: "a", regions: [] })
  }

  mentions = entry_view.trail(described, waiting).candidates else panic("it has a home")
  mentions.map(shown => meanings.find(described, shown.id) else panic("it has no id"))
}

test "a contribution follows any number of merges" {
  var state = with_meanings(4)
  first = merge(edit state, "yaku", keys([2, 0]))
  expect order_of(state, "yaku") == [first, key(1), key(3)]
  second = merge(edit state, "yaku", [key(3), first])
  expect order_of(state, "yaku") == [second, key(1)]
  expect standing(state, each(key(0), key(2), key(3), first)).home == second
  expect standing(state, key(1)).home == key(1)
}

test "a contribution waits if there's a split on its way" {
  var state = with_meanings(3)
  merged = merge(edit state, "yaku", keys([0, 1]))
  parts = split(edit state, merged, 2)
  expect order_of(state, "yaku") == parts + [key(2)]
  expect standing(state, key(0)).home is none and offered(state, key(0)) == parts

  smaller = split(edit state, parts[0], 2)
  wider = merge(edit state, "yaku", [parts[1], key(2)])
  expect standing(state, key(0)).home is none and offered(state, key(0)) == smaller + [wider]
  expect standing(state, key(2)).home == wider
}

test "a contribution still waits once the parts are merged again" {
  var state = with_meanings(1)
  parts = split(edit state, key(0), 2)
  whole = merge(edit state, "yaku", parts)
  expect standing(state, key(0)).home is none and offered(state, key(0)) == [whole]
}

test "a withdrawn meaning leads nowhere" {
  var state = with_meanings(2)
  withdraw(edit state, key(0))
  expect order_of(state, "yaku") == [key(1)]
  expect standing(state, key(0)).home is none and offered(state, key(0)).is_empty()
}

test "a renumbering has to list each current meaning once" {
  var state = with_meanings(4)
  withdraw(edit state, key(3))
  renumber(edit state, "yaku", keys([2, 0, 1]))
  expect order_of(state, "yaku") == keys([2, 0, 1]) and standing(state, key(0)).home == key(0)
  expect renumber(edit state, "yaku", keys([0, 1])) fails :not_each_once
  expect renumber(edit state, "yaku", keys([0, 1, 2, 2])) fails :not_each_once
  expect renumber(edit state, "yaku", keys([0, 1, 2, 3])) fails :not_current
}

test "a retired meaning can't be split, merged or withdrawn" {
  var state = with_meanings(2)
  _ = split(edit state, key(0), 2)
  expect split(edit state, key(0), 2) fails :not_current
  expect merge(edit state, "yaku", keys([1, 0])) fails :not_current
  expect withdraw(edit state, key(0)) fails :not_current
}

test "a full history takes no more meanings" {
  var state = with_meanings(999)
  expect split(edit state, key(0), 2) fails :too_many
  _ = merge(edit state, "yaku", keys([0, 1]))
  expect add(edit state, "yaku") fails :too_many
  expect merge(edit state, "yaku", keys([2, 3])) fails :too_many
}

// There are 2 to the power of 333 paths from the first meaning to the last.
test "a meaning that's split and merged again and again has one candidate" {
  var state = with_meanings(1), last = key(0)
  for _ in 0..333 { last = merge(edit state, "yaku", split(edit state, last, 2)) }
  expect offered(state, key(0)) == [last]
  expect descent.ancestors(state.standings, [last]).size == 1_000
}
