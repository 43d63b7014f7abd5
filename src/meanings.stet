// Finding, adding and reshaping the meanings of entries.
import error
import json { Json }
import server/saved_state { Tx }
import ./fields { Prose, RegionCode }
import ./lineage { max_meanings, Refusal }
import ./placement { has_no_loose_ends, home_of, is_meaning }
import ./state { Entry, max_regions, Meaning, MeaningKey, State }

pub type RegionCodes = List<RegionCode> where it.size <= max_regions

// If `regions` is left out, the meaning is used wherever the ones that it replaces were.
pub data NewMeaning is Json { gloss: Prose, regions: RegionCodes? }

pub fn find(state: State, id: Str) -> MeaningKey? {
  state.meanings.find(it => it.id, id).map(((key, _)) => key)
}

// Finds a meaning that's named in a field of a request's body.
pub fn named(state: State, field: Str, id: Str) -> MeaningKey {
  find(state, id) else fail error.with_field(
    error.bad_request("there's no such meaning", code: "unknown_meaning"),
    field,
  )
}

// The same, for a request that needs a meaning which isn't retired.
pub fn current(state: State, field: Str, id: Str) -> MeaningKey {
  key = named(state, field, id)
  check_current(state, key)
  key
}

pub fn check_current(state: State, key: MeaningKey) {
  if not entry_of(state, key).lineage.is_current(key.serial) { fail explained(:not_current) }
}

// Every key comes from a lineage or a contribution, and meanings are never removed.
pub fn at(state: State, key: MeaningKey) -> Meaning {
  state.meanings.get(key) else panic("a meaning has no row")
}

pub fn entry_of(state: State, key: MeaningKey) -> Entry {
  state.entries.get(key.entry) else panic("a meaning has no entry")
}

// The current meaning that `key` leads to, or none if an editor has to choose one.
pub fn home(state: State, key: MeaningKey) -> MeaningKey? {
  MeaningKey { ..key, serial: try entry_of(state, key).lineage.home(key.serial) }
}

// Returns the codes sorted and without repeats, or fails if one isn't a region's.
pub fn known_regions(state: State, codes: [RegionCode]) -> List<RegionCode> {
  if not codes.all(code => state.regions.has(code)) {
    fail error.bad_request("there's no such region", code: "unknown_region")
  }

  var known = codes.sorted()
  known.dedup()
  known
}

// Saves the text of a meaning that has just been added to its entry's lineage.
fn describe(
  edit state: State,
  edit tx: Tx,
  key: MeaningKey,
  new: NewMeaning,
  inherited_regions: [RegionCode],
) {
  regions = known_regions(state, new.regions else copy inherited_regions)
  state.meanings.insert(key, Meaning { id: tx.new_id(), gloss: new.gloss, regions })
}

// Whether all that led to `retired` in this entry now leads to `successor`, or waits if there's
// none, while everything else in the dictionary has the home that it had.
spec fn redirects(
  before: State,
  after: State,
  entry: Str,
  retired: [Int],
  successor: Int?,
) -> Bool {
  every given: MeaningKey {
    if is_meaning(before, given) {
      was = home_of(before, given)
      is_affected = given.entry == entry and was is some(serial) and retired.has(serial)
      home_of(after, given) == if is_affected { successor } else { was }
    }
  }
}

// The serials of an entry's current meanings, in the order that they're numbered.
spec fn numbering(state: State, entry_id: Str) -> [Int] {
  entry = state.entries.row(entry_id) else return []
  entry.lineage.order
}

// The serial that an entry's next new meaning gets.
spec fn next_serial(state: State, entry_id: Str) -> Int {
  entry = state.entries.row(entry_id) else return 0
  entry.lineage.fates.size
}

pub fn add(edit state: State, edit tx: Tx, entry_id: Str, new: NewMeaning) {
  claim if succeeds { redirects(old state, state, entry_id, [], none) }
  claim if succeeds and has_no_loose_ends(old state) { has_no_loose_ends(state) }
  claim state.entries.differs_only_at(old state.entries, entry_id)
  claim if succeeds {
    numbering(state, entry_id)
      == numbering(old state, entry_id) + [next_serial(old state, entry_id)]
  }

  var entry = error.found(state.entries.get(entry_id))
  serial = entry.lineage.add() catch refusal { fail explained(refusal) }
  state.entries.put(entry_id, entry)
  describe(edit state, edit tx, MeaningKey { entry: entry_id, serial }, new, [])
}

pub fn split(edit state: State, edit tx: Tx, key: MeaningKey, parts: [NewMeaning]) {
  require 2 <= parts.size <= max_meanings
  claim if succeeds { redirects(old state, state, key.entry, [key.serial], none) }
  claim if succeeds and has_no_loose_ends(old state) { has_no_loose_ends(state) }
  claim state.entries.differs_only_at(old state.entries, key.entry)

  // The parts are numbered where the meaning was, and the others keep their order.
  claim if succeeds {
    was = numbering(old state, key.entry)
    first = next_serial(old state, key.entry)
    was.find(key.serial) is some(place)
      and numbering(state, key.entry)
        == was[..place] + range_list(first, first + parts.size) + was[place + 1..]
  }

  var entry = entry_of(state, key)
  serials = entry.lineage.split(key.serial, parts.size) catch refusal { fail explained(refusal) }
  state.entries.put(key.entry, entry)
  regions = at(state, key).regions
  for i, serial in serials {
    invariant every other: MeaningKey {
      is_new = other.entry == key.entry and serials[0] <= other.serial < serials[0] + i
      (state.meanings.row(other) is not none)
        == (is_new or (old state).meanings.row(other) is not none)
    }

    describe(edit state, edit tx, MeaningKey { ..key, serial }, parts[i], regions)
  }
}

pub fn merge(edit state: State, edit tx: Tx, entry_id: Str, serials: [Int], new: NewMeaning) {
  require not serials.is_empty()
  claim if succeeds {
    (old state).entries.row(entry_id) is some(entry)
      and redirects(old state, state, entry_id, serials, entry.lineage.fates.size)
  }

  claim state.entries.differs_only_at(old state.entries, entry_id)

  // The new meaning gets the lowest of their numbers, and the others keep their order.
  claim if succeeds {
    was = numbering(old state, entry_id)
    now = numbering(state, entry_id)
    successor = next_serial(old state, entry_id)
    now.find(successor) == was.find_where(serial => serials.has(serial))
      and now.filter(serial => serial != successor) == was.filter(serial => not serials.has(serial))
  }

  var entry = error.found(state.entries.get(entry_id))
  merged = entry.lineage.merge(serials) catch refusal { fail explained(refusal) }
  state.entries.put(entry_id, entry)
  used_in = serials.map(serial => at(state, MeaningKey { entry: entry_id, serial }).regions)
  describe(edit state, edit tx, MeaningKey { entry: entry_id, serial: merged }, new, union(used_in))
}

// An empty list stands for every region.
fn union(lists: [List<RegionCode>]) -> List<RegionCode> {
  if lists.any(codes => codes.is_empty()) { return [] }
  var all = Set<RegionCode>()
  for codes in lists { all.extend(codes) }
  all.keys()
}

pub fn withdraw(edit state: State, key: MeaningKey) {
  claim if succeeds { redirects(old state, state, key.entry, [key.serial], none) }
  claim state.entries.differs_only_at(old state.entries, key.entry)
  claim if succeeds {
    numbering(state, key.entry)
      == numbering(old state, key.entry).filter(other => other != key.serial)
  }

  var entry = entry_of(state, key)
  entry.lineage.withdraw(key.serial) catch refusal { fail explained(refusal) }
  state.entries.put(key.entry, entry)
}

pub fn renumber(edit state: State, entry_id: Str, order: [Int]) {
  claim redirects(old state, state, entry_id, [], none)
  claim state.entries.differs_only_at(old state.entries, entry_id)
  claim if succeeds { state.entries.row(entry_id)?.lineage.order == order }

  var entry = error.found(state.entries.get(entry_id))
  entry.lineage.renumber(order) catch refusal { fail explained(refusal) }
  state.entries.put(entry_id, entry)
}

fn explained(refusal: Refusal) -> error.Error {
  match refusal {
    :not_current => error.conflict("a meaning has been split, merged or withdrawn", code: "retired")
    :not_each_once => error.conflict("list each current meaning once", code: "not_each_once")
    :too_many => error.conflict("an entry can have 1,000 meanings in its history", code: "too_many")
  }
}
