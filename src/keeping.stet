// A split in which one part may keep the meaning's contributions.
//
// The history is that of any other split, so late work still waits. What's already there is moved
// to the keeping part, as if the editor had chosen that for each.
import error
import json { Json }
import server/saved_state { Tx }
import ./fields { Prose }
import ./lineage
import ./meanings { NewMeaning, RegionCodes }
import ./state { MeaningKey, State }

// Other writers wait while a split saves these again. An entry has at most 5,000 contributions, so
// it takes cross-references from other entries to pass this.
const max_material = 10_000

pub data Part is Json { gloss: Prose, regions: RegionCodes?, keeps: Bool = false }

pub type Parts = List<Part>
  where 2 <= it.size <= 100, it.count(part => part.keeps) <= 1, "can have only one part that keeps"

// Returns the new meanings. A failure discards the change.
pub fn split(edit state: State, edit tx: Tx, key: MeaningKey, parts: Parts) -> List<MeaningKey> {
  described = parts.map(part => NewMeaning { gloss: part.gloss, regions: part.regions })
  keeper = parts.find_where(part => part.keeps)
    else return meanings.split(edit state, edit tx, key, described)

  // These have to be found first, since the split takes their home away.
  sources = lineage.led_to(state, meanings.entry(state, key), [key])
  added = meanings.split(edit state, edit tx, key, described)
  hand_over(edit state, sources, added[keeper])
  added
}

// Moves to `part` each end of a contribution that's on one of the `sources`.
fn hand_over(edit state: State, sources: [MeaningKey], part: MeaningKey) {
  is_source = Set.of(sources)
  for id in material(state, sources).keys() {
    var contribution = state.contributions.get(id) else panic("it was just listed")
    if is_source.has(contribution.meaning) {
      contribution.meaning = part
      contribution.file_under(meanings.entry(state, part))
    }

    if contribution.target is some(target) and is_source.has(target) { contribution.target = part }
    if state.is_self_reference(contribution) { continue }
    state.revise_contribution(id, contribution)
  }
}

// The contributions that have an end on one of the `sources`, and aren't rejected. There may be
// millions, so it stops at the first that's one too many.
fn material(state: State, sources: [MeaningKey]) -> Set<Text> {
  var ids = Set<Text>()
  for source in sources {
    for row in state.contributions.all_with_key(it => it.meaning, source) {
      ids.add(row.key())
      if ids.size > max_material {
        fail error.conflict(
          "a part can keep at most 10,000 contributions",
          code: "too_many_to_keep",
        )
      }
    }
  }

  ids
}
