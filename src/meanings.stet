// Finding and adding the meanings of entries.
import error
import json { Json }
import server/saved_state { Tx }
import ./fields { Prose, RegionCode }
import ./lineage { Refusal }
import ./state { max_regions, Meaning, MeaningKey, State }

pub type RegionCodes = List<RegionCode> where it.size <= max_regions

// If `regions` is left out, the meaning is used wherever the ones that it replaces were.
pub data NewMeaning is Json { gloss: Prose, regions: RegionCodes? }

pub fn find(state: State, id: Str) -> MeaningKey? {
  state.meanings.find(it => it.id, id).map(((key, _)) => key)
}

// Every key comes from a lineage or a contribution, and meanings are never removed.
pub fn at(state: State, key: MeaningKey) -> Meaning {
  state.meanings.get(key) else panic("a meaning has no row")
}

// Returns the codes sorted and without repeats, or fails if one isn't a region's.
pub fn known_regions(state: State, codes: [RegionCode]) -> List<RegionCode> {
  if not codes.all(code => state.regions.has(code)) {
    fail error.bad_request("there's no such region", code: "unknown_region")
  }

  var known = codes.sorted()
  known.dedup()
  known
}

// Saves the text of a meaning that has just been added to its entry's lineage.
pub fn describe(
  edit state: State,
  edit tx: Tx,
  key: MeaningKey,
  new: NewMeaning,
  inherited_regions: [RegionCode],
) {
  regions = known_regions(state, new.regions else copy inherited_regions)
  state.meanings.insert(key, Meaning { id: tx.new_id(), gloss: new.gloss, regions })
}

pub fn add(edit state: State, edit tx: Tx, entry_id: Str, new: NewMeaning) {
  var entry = error.found(state.entries.get(entry_id))
  serial = entry.lineage.add() catch refusal { fail explained(refusal) }
  state.entries.put(entry_id, entry)
  describe(edit state, edit tx, MeaningKey { entry: entry_id, serial }, new, [])
}

fn explained(refusal: Refusal) -> error.Error {
  match refusal {
    :not_current => error.conflict("a meaning has been split, merged or withdrawn", code: "retired")
    :not_each_once => error.conflict("list each current meaning once", code: "not_each_once")
    :too_many => error.conflict("an entry can have 1,000 meanings in its history", code: "too_many")
  }
}
