// A split in which one part may keep the meaning's contributions.
//
// The history is that of any other split, so late work still waits. What's already there is moved
// to the keeping part, as if the editor had chosen that for each.
import json { Json }
import server/saved_state { Tx }
import ./fields { Prose }
import ./lineage
import ./meanings { NewMeaning, RegionCodes }
import ./review
import ./state { MeaningKey, State }

pub data Part is Json { gloss: Prose, regions: RegionCodes?, keeps: Bool = false }

pub type Parts = List<Part>
  where 2 <= it.size <= 100, it.count(part => part.keeps) <= 1, "can have only one part that keeps"

// Returns the new meanings. A failure discards the change.
pub fn split(edit state: State, edit tx: Tx, key: MeaningKey, parts: Parts) -> List<MeaningKey> {
  described = parts.map(part => NewMeaning { gloss: part.gloss, regions: part.regions })
  keeper = parts.find_where(part => part.keeps)
    else return meanings.split(edit state, edit tx, key, described)

  // These have to be found first, since the split takes their home away.
  sources = lineage.led_to(state, meanings.entry(state, key), [key])
  added = meanings.split(edit state, edit tx, key, described)
  hand_over(edit state, sources, added[keeper])
  added
}

// Moves to `part` each end of a contribution that's on one of the `sources`.
fn hand_over(edit state: State, sources: [MeaningKey], part: MeaningKey) {
  is_source = Set.of(sources)
  for id in review.contributions_at(state, sources).keys() {
    var contribution = state.contributions.get(id) else panic("it was just listed")
    if is_source.has(contribution.meaning) {
      contribution.meaning = part
      contribution.file_under(meanings.entry(state, part))
    }

    if contribution.target is some(target) and is_source.has(target) { contribution.target = part }
    if state.is_self_reference(contribution) { continue }
    state.revise_contribution(id, contribution)
  }
}
