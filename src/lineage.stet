// The history of the meanings, and where that leads whatever was given for one of them.
//
// A split or a merge retires its meanings and adds new ones, so a key always stands for what its
// contributor saw. Nothing here moves what's attached to a meaning. It goes by that meaning's home,
// so work that arrives late ends up just where it would have if it had been on time, unless an
// editor has chosen for what was there (keeping.stet).
import server/store
import ./descent { has_become }
import ./placement {
  continues, entry_of, home_of, is_consistent, is_meaning, is_open, is_step, numbering,
  stands_right,
}
import ./state { Entry, MeaningKey, State }

// This counts the retired ones too.
pub const max_meanings = 1_000

pub type Fate = current | merged(MeaningKey) | split | withdrawn

// What has become of a meaning. `home` is the current meaning that a contribution to it is attached
// to. If there's none, because of a split or a withdrawal on the way, the contribution waits for an
// editor. It's kept here so that reading it takes no longer after many merges.
pub data Standing {
  entry: Text,
  fate: Fate = :current,
  home: MeaningKey?,
  split_from: MeaningKey? = none,
}

pub data StandingIndexes {
  entry: store.Index<Text>,
  homeless: store.Index<Text>,  // by entry
  merged_into: store.Index<MeaningKey>,
  split_from: store.Index<MeaningKey>,
}

pub StandingIndexes is store.Indexes<MeaningKey, Standing> {
  fn add_keys(edit self, _key: MeaningKey, standing: Standing) {
    @entry.add(standing.entry)
    if standing.home is none { @homeless.add(standing.entry) }
    if standing.fate is :merged(into) { @merged_into.add(into) }
    if standing.split_from is some(whole) { @split_from.add(whole) }
  }
}

pub type Standings = store.Table<MeaningKey, Standing, store.InMemory, StandingIndexes>

pub type Refusal = not_current | not_each_once | too_many

// Every key comes from an entry, a contribution or the history, and meanings are never removed.
pub fn standing(state: State, key: MeaningKey) -> Standing {
  state.standings.get(key) else panic("a meaning has no history")
}

fn check_room(state: State, entry_id: Text, count: Size) {
  claim succeeds == (size_of(state.standings, entry_id) + count <= max_meanings)

  if state.standings.count_by(it => it.entry, entry_id) + count > max_meanings {
    fail Refusal.too_many
  }
}

fn order_of(state: State, entry_id: Str) -> List<MeaningKey> {
  (state.entries.get(entry_id) else panic("a meaning has no entry")).order
}

fn set_order(edit state: State, entry_id: Str, take order: List<MeaningKey>) {
  entry = state.entries.get(entry_id) else panic("a meaning has no entry")
  if entry.joined_to is not none { panic("a joined entry has no meanings") }
  state.entries.put(entry_id, Entry { ..entry, order })
}

// Keys for the entry's next new meanings.
fn new_keys(state: State, entry_id: Str, count: Size) -> List<MeaningKey> {
  claim result.size == count

  made_here = state.standings.all()
    .from(MeaningKey { origin: entry_id, serial: 0 })
    .through(MeaningKey { origin: entry_id, serial: Int.max_value() })

  first = if made_here.reversed().limit(1).keys() is [last] { last.serial + 1 } else { 0 }
  List.filled_by(count, i => MeaningKey { origin: entry_id, serial: first + i })
}

// Adds current meanings, and leaves it to the caller to number them.
fn insert_all(edit standings: Standings, keys: [MeaningKey], entry: Text, split_from: MeaningKey?) {
  claim keys.all_distinct(key => key) and every key in keys { (old standings).row(key) is none }
  claim every key: MeaningKey {
    standings.row(key)
      == if keys.has(key) {
        some(Standing { entry, home: key, split_from })
      } else {
        (old standings).row(key)
      }
  }

  claim size_of(standings, entry) <= size_of(old standings, entry) + keys.size

  for done, key in keys {
    invariant every other: MeaningKey {
      standings.row(other)
        == if keys[..done].has(other) {
          some(Standing { entry, home: other, split_from })
        } else {
          (old standings).row(other)
        }
    }

    standings.insert(key, Standing { entry, home: key, split_from })
  }
}

// Gives the `retired` meanings this fate, and all that led to them the home that it leads to.
fn retire(edit standings: Standings, entry_id: Text, retired: [MeaningKey], fate: Fate) {
  claim every key: MeaningKey {
    standings.row(key) == after_retiring(old standings, key, entry_id, retired, fate)
  }

  claim size_of(standings, entry_id) <= size_of(old standings, entry_id)

  successor = if fate is :merged(into) { some(into) } else { none }
  members = standings.all_with_key(it => it.entry, entry_id).keys()
  for done, key in members {
    invariant every other: MeaningKey {
      standings.row(other)
        == if members[..done].has(other) {
          after_retiring(old standings, other, entry_id, retired, fate)
        } else {
          (old standings).row(other)
        }
    }

    var row = standings.get(key) else panic("it was just listed")
    home = row.home else continue
    if not retired.has(home) { continue }
    if row.fate is :current { row.fate = fate }
    row.home = successor
    standings.put(key, row)
  }
}

// Adds a meaning with the entry's last number.
pub fn add(edit state: State, entry_id: Str) -> MeaningKey {
  proved require is_open(state, entry_id)
  claim succeeds == (size_of(old state.standings, entry_id) < max_meanings)
  claim if fails { identical(state, old state) }
  claim if succeeds { is_addition(old state, state, entry_id, result) }

  check_room(state, entry_id, 1)
  added = new_keys(state, entry_id, 1)
  insert_all(edit state.standings, added, entry_id, none)
  set_order(edit state, entry_id, order_of(state, entry_id) + added)
  added[0]
}

// Replaces a meaning with `count` new ones, which take its place in the numbering.
pub fn split(edit state: State, key: MeaningKey, count: Int) -> List<MeaningKey> {
  require 2 <= count <= max_meanings
  claim if entry_of(old state, key) is some(entry_id) {
    succeeds
      == (numbering(old state, entry_id).has(key)
        and size_of(old state.standings, entry_id) + count <= max_meanings)
  }

  claim if fails { identical(state, old state) }
  claim if succeeds {
    result.size == count and is_split(old state, state, key, result)
  }

  // It has become its parts, and nothing else.
  claim if succeeds and is_consistent(old state) {
    every later: MeaningKey {
      has_become(state.standings, key, later) == (later == key or result.has(later))
    }
  }

  entry_id = standing(state, key).entry
  order = order_of(state, entry_id)
  position = order.find(key) else fail Refusal.not_current
  check_room(state, entry_id, count)
  parts = new_keys(state, entry_id, count)
  retire(edit state.standings, entry_id, [key], :split)
  insert_all(edit state.standings, parts, entry_id, key)
  set_order(edit state, entry_id, order[..position] + parts + order[position + 1..])
  prove if is_consistent(old state) {
    order.all_distinct(each_key => each_key) and every part in parts { not order.has(part) }
  }

  prove if is_consistent(old state) { is_sound_edit(old state, state) } by {
    replacing_is_sound(old state, state, entry_id, [key], :split, parts, key)
  }

  prove if is_consistent(old state) {
    every later: MeaningKey {
      has_become(state.standings, key, later) == (later == key or parts.has(later))
    }
  } by {
    descent.ends_at(state.standings, key, parts)
  }

  parts
}

// Replaces some of an entry's meanings with one new one, which takes the place of the earliest in
// the numbering.
pub fn merge(edit state: State, entry_id: Str, keys: [MeaningKey]) -> MeaningKey {
  require not keys.is_empty()
  claim succeeds
    == (keys.all(key => numbering(old state, entry_id).has(key))
      and size_of(old state.standings, entry_id) < max_meanings)
  claim if fails { identical(state, old state) }
  claim if succeeds { is_merge(old state, state, entry_id, keys, result) }

  order = order_of(state, entry_id)
  if not keys.all(key => order.has(key)) { fail Refusal.not_current }
  check_room(state, entry_id, 1)
  added = new_keys(state, entry_id, 1)
  retire(edit state.standings, entry_id, keys, :merged(added[0]))
  insert_all(edit state.standings, added, entry_id, none)
  set_order(edit state, entry_id, after_merging(order, keys, added[0]))
  prove if is_consistent(old state) { is_sound_edit(old state, state) } by {
    replacing_is_sound(old state, state, entry_id, keys, :merged(added[0]), added, none)
  }

  added[0]
}

fn after_merging(
  order: [MeaningKey],
  sources: [MeaningKey],
  merged: MeaningKey,
) -> List<MeaningKey> {
  claim every key: MeaningKey {
    result.has(key) == (key == merged or (order.has(key) and not sources.has(key)))
  }

  claim if not order.has(merged) {
    result.find(merged) == order.find_where(key => sources.has(key))
      and result.filter(key => key != merged) == order.filter(key => not sources.has(key))
  }

  claim if not order.has(merged) and order.all_distinct(key => key) {
    result.all_distinct(key => key)
  }

  position = order.find_where(key => sources.has(key)) else panic("they have numbers")
  order[..position] + [merged] + order[position..].filter(key => not sources.has(key))
}

// Retires a meaning that has no successor.
pub fn withdraw(edit state: State, key: MeaningKey) {
  claim if entry_of(old state, key) is some(entry_id) {
    succeeds == numbering(old state, entry_id).has(key)
  }

  claim if fails { identical(state, old state) }
  claim every other: MeaningKey { is_meaning(state, other) == is_meaning(old state, other) }
  claim if succeeds { is_withdrawal(old state, state, key) }
  claim if succeeds and is_consistent(old state) { state.standings.row(key)?.fate == :withdrawn }

  entry_id = standing(state, key).entry
  order = order_of(state, entry_id)
  if not order.has(key) { fail Refusal.not_current }
  retire(edit state.standings, entry_id, [key], :withdrawn)
  set_order(edit state, entry_id, order.filter(other => other != key))
}

// Numbers an entry's current meanings in a new order, which has to list each of them once.
pub fn renumber(edit state: State, entry_id: Str, order: [MeaningKey]) {
  claim if numbering(old state, entry_id).all_distinct(key => key) {
    succeeds == is_permutation(order, numbering(old state, entry_id))
  }

  claim identical(state.standings, old state.standings)  // So everything keeps its home.
  claim numbering(state, entry_id) == if succeeds { order } else { numbering(old state, entry_id) }
  claim if succeeds { is_sound_edit(old state, state) }

  current = order_of(state, entry_id)
  if not order.all(key => current.has(key)) { fail Refusal.not_current }
  has_each_once = current.all(key => order.has(key))
    and every i in 0..order.size { order.find(order[i]) == i }
  if not has_each_once { fail Refusal.not_each_once }
  set_order(edit state, entry_id, copy order)
}

// Puts some of an entry's current meanings after another's, with all that was merged into them.
pub fn transfer(edit state: State, from: Str, into: Str, keys: [MeaningKey]) {
  proved require from != into, is_open(state, into), keys.all_distinct(key => key)
  claim if fails { identical(state, old state) }
  claim if succeeds { is_transfer(old state, state, from, into, keys) }

  order = order_of(state, from)
  if not keys.all(key => order.has(key)) { fail Refusal.not_current }
  travellers = led_to(state, from, keys)
  check_room(state, into, travellers.size)
  relocate(edit state.standings, travellers, into)
  set_order(edit state, from, order.filter(key => not keys.has(key)))
  set_order(edit state, into, order_of(state, into) + keys)
  prove every key: MeaningKey {
    numbering(state, from).has(key) == (order.has(key) and not keys.has(key))
  }

  prove every id: Text {
    id == from or id == into or state.entries.row(id) == (old state).entries.row(id)
  }

  prove if is_consistent(old state) {
    every key in keys {
      entry_of(old state, key) == from
        and home_of(old state, key) == key
        and not numbering(old state, into).has(key)
    }
  }

  prove if is_consistent(old state) { numbering(state, from).all_distinct(key => key) }
  prove if is_consistent(old state) { numbering(state, into).all_distinct(key => key) }
  prove every key: MeaningKey {
    if is_consistent(old state) { stands_right(state, key) }
  }
}

// The meanings of this entry that have one of these homes.
pub fn led_to(state: State, entry_id: Text, homes: [MeaningKey]) -> List<MeaningKey> {
  claim every key: MeaningKey {
    result.has(key)
      == (entry_of(state, key) == entry_id
        and home_of(state, key) is some(home)
        and homes.has(home))
  }

  members = state.standings.all_with_key(it => it.entry, entry_id).keys()
  members.filter(key => standing(state, key).home is some(home) and homes.has(home))
}

// Puts all of an entry's meanings in another, with the current ones after that entry's own.
pub fn join(edit state: State, from: Str, into: Str) {
  proved require from != into, is_open(state, from), is_open(state, into)
  claim succeeds
    == (size_of(old state.standings, from) + size_of(old state.standings, into) <= max_meanings)
  claim if fails { identical(state, old state) }
  claim if succeeds { is_join(old state, state, from, into) }

  entry = state.entries.get(from) else panic("there's no such entry")
  travellers = state.standings.all_with_key(it => it.entry, from).keys()
  check_room(state, into, travellers.size)
  relocate(edit state.standings, travellers, into)
  state.entries.put(from, Entry { ..entry, order: [], joined_to: into })
  set_order(edit state, into, order_of(state, into) + entry.order)
}

fn relocate(edit standings: Standings, keys: [MeaningKey], entry: Text) {
  claim every key: MeaningKey {
    was = (old standings).row(key)
    standings.row(key)
      == if keys.has(key) { was.map(row => Standing { ..row, entry }) } else { was }
  }

  claim size_of(standings, entry) <= size_of(old standings, entry) + keys.size

  for done, key in keys {
    invariant every other: MeaningKey {
      was = (old standings).row(other)
      standings.row(other)
        == if keys[..done].has(other) { was.map(saved => Standing { ..saved, entry }) } else { was }
    }

    row = standings.get(key) else panic("a meaning has no history")
    standings.put(key, Standing { ..row, entry })
  }
}

// The rest of this file is for the claims. It begins with what each edit promises, which the
// functions that pass an edit on claim too.

// Whether `added` is a new meaning with the entry's last number, and no other has changed.
pub spec fn is_addition(before: State, after: State, entry_id: Text, added: MeaningKey) -> Bool {
  is_sound_edit(before, after)
    and adds(before, after, entry_id, [added])
    and redirects(before, after, entry_id, [], none)
    and size_of(after.standings, entry_id) <= max_meanings
    and after.standings.differs_only_at(before.standings, added)
    and after.standings.row(added) == Standing { entry: entry_id, home: added }
    and numbering(after, entry_id) == numbering(before, entry_id) + [added]
}

// Whether the new `parts` are numbered where `whole` was, and whatever led to it now waits. The
// other meanings keep their homes and their order.
pub spec fn is_split(before: State, after: State, whole: MeaningKey, parts: [MeaningKey]) -> Bool {
  entry_id = entry_of(before, whole) else return false
  was = numbering(before, entry_id)
  is_sound_edit(before, after)
    and adds(before, after, entry_id, parts)
    and redirects(before, after, entry_id, [whole], none)
    and size_of(after.standings, entry_id) <= max_meanings
    and after.entries.differs_only_at(before.entries, entry_id)
    and (every part in parts { after.standings.row(part)?.split_from == whole })
    and was.find(whole) is some(place)
    and numbering(after, entry_id) == was[..place] + parts + was[place + 1..]
}

// Whether the new meaning `merged` has the lowest of its sources' numbers, and whatever led to one
// of them now leads to it. The other meanings keep their homes and their order.
pub spec fn is_merge(
  before: State,
  after: State,
  entry_id: Text,
  sources: [MeaningKey],
  merged: MeaningKey,
) -> Bool {
  (was, now) = (numbering(before, entry_id), numbering(after, entry_id))
  is_sound_edit(before, after)
    and adds(before, after, entry_id, [merged])
    and redirects(before, after, entry_id, sources, merged)
    and size_of(after.standings, entry_id) <= max_meanings
    and (not is_consistent(before)
      or (now.find(merged) == was.find_where(key => sources.has(key))
        and now.filter(key => key != merged) == was.filter(key => not sources.has(key))))
}

// Whether `key` has lost its number, and whatever led to it now waits. The other meanings keep
// their homes and their order.
pub spec fn is_withdrawal(before: State, after: State, key: MeaningKey) -> Bool {
  entry_id = entry_of(before, key) else return false
  is_sound_edit(before, after)
    and redirects(before, after, entry_id, [key], none)
    and after.entries.differs_only_at(before.entries, entry_id)
    and numbering(after, entry_id) == numbering(before, entry_id).filter(other => other != key)
}

// Whether the `keys` have gone after `into`'s own meanings, with just what was merged into them.
pub spec fn is_transfer(
  before: State,
  after: State,
  from: Str,
  into: Text,
  keys: [MeaningKey],
) -> Bool {
  is_sound_edit(before, after)
    and carries(
      before,
      after,
      from,
      into,
      key => home_of(before, key) is some(home) and keys.has(home),
    )
    and size_of(after.standings, into) <= max_meanings
    and numbering(after, from) == numbering(before, from).filter(key => not keys.has(key))
    and numbering(after, into) == numbering(before, into) + keys
}

// Whether `from` has become `into`, and all its meanings have gone there, after that entry's own.
pub spec fn is_join(before: State, after: State, from: Str, into: Text) -> Bool {
  is_sound_edit(before, after)
    and carries(before, after, from, into, _ => true)
    and size_of(after.standings, into) <= max_meanings
    and after.entries.row(from)?.joined_to == into
    and numbering(after, from).is_empty()
    and numbering(after, into) == numbering(before, into) + numbering(before, from)
}

// Whether an edit keeps the history, and leaves a consistent dictionary consistent.
pub spec fn is_sound_edit(before: State, after: State) -> Bool {
  continues(before, after)
    and if is_consistent(before) { is_consistent(after) and is_step(before, after) } else { true }
}

// Whether all that led to `retired` in this entry now leads to `successor`, or waits if there's
// none, while everything else in the dictionary has the home that it had.
pub spec fn redirects(
  before: State,
  after: State,
  entry_id: Str,
  retired: [MeaningKey],
  successor: MeaningKey?,
) -> Bool {
  every given: MeaningKey {
    if is_meaning(before, given) {
      was = home_of(before, given)
      is_affected = entry_of(before, given) == entry_id and was is some(home) and retired.has(home)
      entry_of(after, given) == entry_of(before, given)
        and home_of(after, given) == if is_affected { successor } else { was }
    }
  }
}

// Whether these are just the meanings that are new, and each is its own home in this entry.
pub spec fn adds(before: State, after: State, entry_id: Text, added: [MeaningKey]) -> Bool {
  (every key in added {
    not is_meaning(before, key)
      and after.is_current(key)
      and home_of(after, key) == key
      and entry_of(after, key) == entry_id
  })
    and (every key: MeaningKey {
      is_meaning(after, key) == (is_meaning(before, key) or added.has(key))
    })
}

// Whether just those of `from`'s meanings that travel now belong to `into`, and nothing else has
// happened to any meaning. Both entries keep their headwords, and the others are untouched.
spec fn carries(
  before: State,
  after: State,
  from: Str,
  into: Text,
  travels: fn(MeaningKey) -> Bool,
) -> Bool {
  (every key: MeaningKey {
    was = before.standings.row(key)
    after.standings.row(key)
      == if entry_of(before, key) == from and travels(key) {
        was.map(row => Standing { ..row, entry: into })
      } else {
        was
      }
  })
    and every id: Text {
      after.entries.row(id)?.headword == before.entries.row(id)?.headword
        and (id == from or id == into or after.entries.row(id) == before.entries.row(id))
    }
}

// How many meanings belong to an entry, counting the retired ones.
pub spec fn size_of(standings: Standings, entry_id: Text) -> Int {
  standings.rows_with(it => it.entry, entry_id).size()
}

spec fn after_retiring(
  standings: Standings,
  key: MeaningKey,
  entry_id: Text,
  retired: [MeaningKey],
  fate: Fate,
) -> Standing? {
  row = try standings.row(key)
  if row.entry == entry_id and row.home is some(home) and retired.has(home) {
    Standing {
      ..row,
      fate: if row.fate is :current { fate } else { row.fate },
      home: if fate is :merged(into) { some(into) } else { none },
    }
  } else {
    row
  }
}

// A split or a merge retires some of an entry's meanings, and numbers new ones in their place.
proof fn replacing_is_sound(
  before: State,
  after: State,
  entry: Text,
  retired: [MeaningKey],
  fate: Fate,
  added: [MeaningKey],
  split_from: MeaningKey?,
) {
  require is_consistent(before),
    is_open(after, entry),
    after.entries.differs_only_at(before.entries, entry)
  require every key in retired { numbering(before, entry).has(key) }
  require every key in added { not is_meaning(before, key) }
  require fate is :split or (fate is :merged(into) and added.has(into))
  require if split_from is some(whole) { fate is :split and retired.has(whole) }
  require every key: MeaningKey {
    after.standings.row(key)
      == if added.has(key) {
        some(Standing { entry, home: key, split_from })
      } else {
        after_retiring(before.standings, key, entry, retired, fate)
      }
  }

  require numbering(after, entry).all_distinct(key => key)
  require every key: MeaningKey {
    numbering(after, entry).has(key)
      == (added.has(key) or (numbering(before, entry).has(key) and not retired.has(key)))
  }

  claim is_sound_edit(before, after)

  prove every key in retired {
    entry_of(before, key) == entry
      and before.is_current(key)
      and home_of(before, key) == key
      and after.standings.row(key)?.fate == fate
  }

  prove every key: MeaningKey { stands_right(after, key) }
}
