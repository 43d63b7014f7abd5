// The history of the meanings, and where that leads whatever was given for one of them.
//
// A split or a merge retires its meanings and adds new ones, so a key always stands for what its
// contributor saw. Nothing that's attached to a meaning is moved. It goes by that meaning's home,
// so work that arrives late ends up just where it would have if it had been on time.
import server/store
import ./placement { entry_of, home_of, is_consistent, numbering }
import ./state { Entry, MeaningKey, State }

// This counts the retired ones too.
pub const max_meanings = 1_000

pub type Fate = current | merged(MeaningKey) | split | withdrawn

// What has become of a meaning. `home` is the current meaning that a contribution to it is attached
// to. If there's none, because of a split or a withdrawal on the way, the contribution waits for an
// editor. It's kept here so that reading it takes no longer after many merges.
pub data Standing {
  entry: Text,
  fate: Fate = :current,
  home: MeaningKey?,
  split_from: MeaningKey? = none,
}

pub data StandingIndexes {
  entry: store.Index<Text>,
  homeless: store.Index<Text>,  // by entry
  merged_into: store.Index<MeaningKey>,
  split_from: store.Index<MeaningKey>,
}

pub StandingIndexes is store.Indexes<MeaningKey, Standing> {
  fn add_keys(edit self, _key: MeaningKey, standing: Standing) {
    @entry.add(standing.entry)
    if standing.home is none { @homeless.add(standing.entry) }
    if standing.fate is :merged(into) { @merged_into.add(into) }
    if standing.split_from is some(whole) { @split_from.add(whole) }
  }
}

pub type Standings = store.Table<MeaningKey, Standing, store.InMemory, StandingIndexes>

pub type Refusal = not_current | not_each_once | too_many

// Every key comes from an entry, a contribution or the history, and meanings are never removed.
pub fn standing(state: State, key: MeaningKey) -> Standing {
  state.standings.get(key) else panic("a meaning has no history")
}

// How many meanings belong to an entry, counting the retired ones.
pub spec fn size_of(state: State, entry_id: Text) -> Int {
  state.standings.rows_with(it => it.entry, entry_id).size()
}

fn check_room(state: State, entry_id: Text, count: Size) {
  claim succeeds == (size_of(state, entry_id) + count <= max_meanings)

  if state.standings.count_by(it => it.entry, entry_id) + count > max_meanings {
    fail Refusal.too_many
  }
}

fn order_of(state: State, entry_id: Str) -> List<MeaningKey> {
  (state.entries.get(entry_id) else panic("a meaning has no entry")).order
}

fn set_order(edit state: State, entry_id: Str, take order: List<MeaningKey>) {
  entry = state.entries.get(entry_id) else panic("a meaning has no entry")
  state.entries.put(entry_id, Entry { ..entry, order })
}

// Keys for the entry's next new meanings.
fn new_keys(state: State, entry_id: Str, count: Size) -> List<MeaningKey> {
  made_here = state.standings.all()
    .from(MeaningKey { origin: entry_id, serial: 0 })
    .through(MeaningKey { origin: entry_id, serial: Int.max_value() })

  first = if made_here.reversed().limit(1).keys() is [last] { last.serial + 1 } else { 0 }
  List.filled_by(count, i => MeaningKey { origin: entry_id, serial: first + i })
}

// Adds current meanings, and leaves it to the caller to number them.
fn insert_all(edit standings: Standings, keys: [MeaningKey], entry: Text, split_from: MeaningKey?) {
  for key in keys {
    standings.insert(key, Standing { entry, home: key, split_from })
  }
}

// Gives the `retired` meanings this fate, and all that led to them the home that it leads to.
fn retire(edit standings: Standings, entry_id: Text, retired: [MeaningKey], fate: Fate) {
  successor = if fate is :merged(into) { some(into) } else { none }
  for key in standings.all_with_key(it => it.entry, entry_id).keys() {
    var row = standings.get(key) else panic("it was just listed")
    home = row.home else continue
    if not retired.has(home) { continue }
    if key == home { row.fate = fate }
    row.home = successor
    standings.put(key, row)
  }
}

// Adds a meaning with the entry's last number.
pub fn add(edit state: State, entry_id: Str) -> MeaningKey {
  check_room(state, entry_id, 1)
  added = new_keys(state, entry_id, 1)
  insert_all(edit state.standings, added, entry_id, none)
  set_order(edit state, entry_id, order_of(state, entry_id) + added)
  added[0]
}

// Replaces a meaning with `count` new ones, which take its place in the numbering.
pub fn split(edit state: State, key: MeaningKey, count: Int) -> List<MeaningKey> {
  require 2 <= count <= max_meanings

  entry_id = standing(state, key).entry
  order = order_of(state, entry_id)
  position = order.find(key) else fail Refusal.not_current
  check_room(state, entry_id, count)
  parts = new_keys(state, entry_id, count)
  retire(edit state.standings, entry_id, [key], :split)
  insert_all(edit state.standings, parts, entry_id, key)
  set_order(edit state, entry_id, order[..position] + parts + order[position + 1..])
  parts
}

// Replaces some of an entry's meanings with one new one, which takes the place of the earliest in
// the numbering.
pub fn merge(edit state: State, entry_id: Str, keys: [MeaningKey]) -> MeaningKey {
  require not keys.is_empty()

  order = order_of(state, entry_id)
  if not keys.all(key => order.has(key)) { fail Refusal.not_current }
  check_room(state, entry_id, 1)
  added = new_keys(state, entry_id, 1)
  retire(edit state.standings, entry_id, keys, :merged(added[0]))
  insert_all(edit state.standings, added, entry_id, none)
  position = order.find_where(key => keys.has(key)) else panic("they have numbers")
  later = order[position..].filter(key => not keys.has(key))
  set_order(edit state, entry_id, order[..position] + added + later)
  added[0]
}

// Retires a meaning that has no successor.
pub fn withdraw(edit state: State, key: MeaningKey) {
  entry_id = standing(state, key).entry
  order = order_of(state, entry_id)
  if not order.has(key) { fail Refusal.not_current }
  retire(edit state.standings, entry_id, [key], :withdrawn)
  set_order(edit state, entry_id, order.filter(other => other != key))
}

// Numbers an entry's current meanings in a new order, which has to list each of them once.
pub fn renumber(edit state: State, entry_id: Str, order: [MeaningKey]) {
  current = order_of(state, entry_id)
  if not order.all(key => current.has(key)) { fail Refusal.not_current }
  has_each_once = current.all(key => order.has(key))
    and every i in 0..order.size { order.find(order[i]) == i }
  if not has_each_once { fail Refusal.not_each_once }
  set_order(edit state, entry_id, copy order)
}

// Puts some of an entry's current meanings after another's, with all that was merged into them.
pub fn transfer(edit state: State, from: Str, into: Str, keys: [MeaningKey]) {
  proved require from != into, keys.all_distinct(key => key)

  order = order_of(state, from)
  if not keys.all(key => order.has(key)) { fail Refusal.not_current }
  travellers = state.standings
    .all_with_key(it => it.entry, from)
    .keys()
    .filter(key => standing(state, key).home is some(home) and keys.has(home))

  check_room(state, into, travellers.size)
  relocate(edit state.standings, travellers, into)
  set_order(edit state, from, order.filter(key => not keys.has(key)))
  set_order(edit state, into, order_of(state, into) + keys)
}

// Puts all of an entry's meanings in another, with the current ones after that entry's own.
pub fn join(edit state: State, from: Str, into: Str) {
  proved require from != into

  entry = state.entries.get(from) else panic("there's no such entry")
  travellers = state.standings.all_with_key(it => it.entry, from).keys()
  check_room(state, into, travellers.size)
  relocate(edit state.standings, travellers, into)
  state.entries.put(from, Entry { ..entry, order: [], joined_to: into })
  set_order(edit state, into, order_of(state, into) + entry.order)
}

fn relocate(edit standings: Standings, keys: [MeaningKey], entry: Text) {
  for key in keys {
    row = standings.get(key) else panic("a meaning has no history")
    standings.put(key, Standing { ..row, entry })
  }
}
