// An entry as editors and contributors see it, with every region's meanings.
import error
import json { Json }
import ./meanings
import ./state { MeaningKey, State }

pub data EntryView is Json { id: Text, headword: Text, meanings: List<MeaningView> }
pub data MeaningView is Json { id: Text, number: Int, gloss: Text, regions: List<Text> }

pub fn of(state: State, id: Str) -> EntryView {
  entry = error.found(state.entries.get(id))
  var views = List<MeaningView>()
  for position, serial in entry.lineage.order {
    meaning = meanings.at(state, MeaningKey { entry: id, serial })
    views.push(MeaningView {
      id: meaning.id,
      number: position + 1,
      gloss: meaning.gloss,
      regions: meaning.regions.map(code => copy code),
    })
  }

  EntryView { id, headword: entry.headword, meanings: views }
}
