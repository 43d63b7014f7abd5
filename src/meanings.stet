// Finding, adding and reshaping the meanings of entries.
import error
import json { Json }
import server/saved_state { Tx }
import ./descent { descendants }
import ./fields { Prose, RegionCode }
import ./lineage {
  is_addition, is_merge, is_sound_edit, is_split, is_withdrawal, max_meanings, redirects, Refusal,
}
import ./placement { has_end_in, has_no_loose_ends, id_of, is_candidate, is_open, numbering }
import ./state { Entry, max_regions, Meaning, MeaningKey, State }

pub type RegionCodes = List<RegionCode> where it.size <= max_regions

// If `regions` is left out, the meaning is used wherever the ones that it replaces were.
pub data NewMeaning is Json { gloss: Prose, regions: RegionCodes? }

pub fn find(state: State, id: Str) -> MeaningKey? {
  state.meanings.find(it => it.id, id).map(((key, _)) => key)
}

// Finds a meaning that's named in a field of a request's body.
pub fn named(state: State, field: Str, id: Str) -> MeaningKey {
  find(state, id) else fail error.with_field(
    error.bad_request("there's no such meaning", code: "unknown_meaning"),
    field,
  )
}

// The same, for a request that needs a meaning which isn't retired.
pub fn current(state: State, field: Str, id: Str) -> MeaningKey {
  key = named(state, field, id)
  check_current(state, key)
  key
}

pub fn editable_entry(state: State, id: Str) -> Entry {
  found = error.found(state.entries.get(id))
  if found.joined_to is not none {
    fail error.conflict("that entry has been joined to another", code: "retired")
  }

  found
}

// The id of the entry that this one has become, through any number of joins. A join is always into
// an entry that isn't joined, so they never form a circle.
pub fn entry_today(state: State, id: Str) -> Text {
  var today: Text = id
  while error.found(state.entries.get(today)).joined_to is some(next) { today = next }
  today
}

// Finds the `meanings` of a request's body, which have to belong to the entry in its path.
pub fn in_entry(state: State, entry_id: Str, ids: [Text]) -> List<MeaningKey> {
  claim if succeeds {
    is_open(state, entry_id)
      and result.size == ids.size
      and every i, key in result { id_of(state, key) == ids[i] }
  }

  _ = editable_entry(state, entry_id)
  ids.map(id => {
    key = named(state, "meanings", id)
    if entry(state, key) != entry_id {
      fail error.bad_request("a meaning belongs to another entry", code: "other_entry")
    }

    key
  })
}

pub fn check_current(state: State, key: MeaningKey) {
  if not state.is_current(key) { fail explained(:not_current) }
}

// Every key comes from the history, and meanings are never removed.
pub fn at(state: State, key: MeaningKey) -> Meaning {
  state.meanings.get(key) else panic("a meaning has no row")
}

// The id of the entry that a meaning belongs to.
pub fn entry(state: State, key: MeaningKey) -> Text { lineage.standing(state, key).entry }

// The current meaning that `key` leads to, or none if an editor has to choose one.
pub fn home(state: State, key: MeaningKey) -> MeaningKey? { lineage.standing(state, key).home }

// The current meanings that `key` has become.
pub fn candidates(state: State, key: MeaningKey) -> List<MeaningKey> {
  claim every later: MeaningKey { result.has(later) == is_candidate(state, key, later) }
  claim result.all_distinct(later => later)

  descendants(state.standings, key).keys().filter(later => state.is_current(later))
}

// The ids of the contributions that have an end on one of the `keys`, and aren't rejected.
pub fn contributions_at(state: State, keys: [MeaningKey]) -> Set<Text> {
  claim every id: Text { result.has(id) == has_end_in(state, id, keys) }

  contributions_up_to(state, keys, none) else panic("there's no limit")
}

// The same, or none if there are more than `limit`. There may be millions, so it stops as soon as
// it can tell, and doesn't read those of a meaning that has too many by itself.
pub fn contributions_up_to(state: State, keys: [MeaningKey], limit: Int?) -> Set<Text>? {
  claim if limit is none { result is not none }
  claim if result is some(found) {
    every id: Text { found.has(id) == has_end_in(state, id, keys) }
  }

  var ids = Set<Text>()
  for done, key in keys {
    invariant every id: Text { ids.has(id) == has_end_in(state, id, keys[..done]) }

    if limit is some(most) and state.contributions.count_by(it => it.meaning, key) > most {
      return none
    }

    ids.extend(state.contributions.all_with_key(it => it.meaning, key).keys())
    if limit is some(most) and ids.size > most { return none }
  }

  ids
}

// Returns the codes sorted and without repeats, or fails if one isn't a region's.
pub fn known_regions(state: State, codes: [RegionCode]) -> List<RegionCode> {
  if not codes.all(code => state.regions.has(code)) {
    fail error.bad_request("there's no such region", code: "unknown_region")
  }

  var known = codes.sorted()
  known.dedup()
  known
}

// Saves the text of a meaning that has just been added to the history.
fn describe(
  edit state: State,
  edit tx: Tx,
  key: MeaningKey,
  new: NewMeaning,
  inherited_regions: [RegionCode],
) {
  regions = known_regions(state, new.regions else copy inherited_regions)
  state.meanings.insert(key, Meaning { id: tx.new_id(), gloss: new.gloss, regions })
}

pub fn add(edit state: State, edit tx: Tx, entry_id: Str, new: NewMeaning) {
  claim if succeeds {
    any added: MeaningKey { is_addition(old state, state, entry_id, added) }
  }

  claim if succeeds and has_no_loose_ends(old state) { has_no_loose_ends(state) }
  claim state.entries.differs_only_at(old state.entries, entry_id)

  _ = editable_entry(state, entry_id)
  key = lineage.add(edit state, entry_id) catch refusal { fail explained(refusal) }
  describe(edit state, edit tx, key, new, [])
}

pub fn split(
  edit state: State,
  edit tx: Tx,
  key: MeaningKey,
  parts: [NewMeaning],
) -> List<MeaningKey> {
  require 2 <= parts.size <= max_meanings
  claim if succeeds {
    result.size == parts.size and is_split(old state, state, key, result)
  }

  claim if succeeds and has_no_loose_ends(old state) { has_no_loose_ends(state) }

  added = lineage.split(edit state, key, parts.size) catch refusal { fail explained(refusal) }
  regions = at(state, key).regions
  for i, part in added {
    invariant every other: MeaningKey {
      (state.meanings.row(other) is not none)
        == (added[..i].has(other) or (old state).meanings.row(other) is not none)
    }

    describe(edit state, edit tx, part, parts[i], regions)
  }

  added
}

pub fn merge(
  edit state: State,
  edit tx: Tx,
  entry_id: Str,
  keys: [MeaningKey],
  new: NewMeaning,
) -> MeaningKey {
  require not keys.is_empty()
  claim if succeeds { is_merge(old state, state, entry_id, keys, result) }
  claim if succeeds and has_no_loose_ends(old state) { has_no_loose_ends(state) }
  claim state.entries.differs_only_at(old state.entries, entry_id)

  merged = lineage.merge(edit state, entry_id, keys) catch refusal { fail explained(refusal) }
  describe(edit state, edit tx, merged, new, union(keys.map(key => at(state, key).regions)))
  merged
}

// An empty list stands for every region.
fn union(lists: [List<RegionCode>]) -> List<RegionCode> {
  if lists.any(codes => codes.is_empty()) { return [] }
  var all = Set<RegionCode>()
  for codes in lists { all.extend(codes) }
  all.keys()
}

pub fn withdraw(edit state: State, key: MeaningKey) {
  claim if succeeds { is_withdrawal(old state, state, key) }
  claim if succeeds and has_no_loose_ends(old state) { has_no_loose_ends(state) }

  lineage.withdraw(edit state, key) catch refusal { fail explained(refusal) }
}

pub fn renumber(edit state: State, entry_id: Str, order: [MeaningKey]) {
  claim if succeeds { is_sound_edit(old state, state) }
  claim if succeeds and has_no_loose_ends(old state) { has_no_loose_ends(state) }
  claim redirects(old state, state, entry_id, [], none)
  claim state.entries.differs_only_at(old state.entries, entry_id)
  claim if succeeds { numbering(state, entry_id) == order }

  lineage.renumber(edit state, entry_id, order) catch refusal { fail explained(refusal) }
}

pub fn explained(refusal: Refusal) -> error.Error {
  match refusal {
    :not_current => error.conflict("a meaning has been split, merged or withdrawn", code: "retired")
    :not_each_once => error.conflict("list each current meaning once", code: "not_each_once")
    :too_many => error.conflict("an entry can have 1,000 meanings in its history", code: "too_many")
  }
}
