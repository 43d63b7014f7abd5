// An entry as editors and contributors see it, with every region's meanings.
import error
import json { Json }
import ./meanings
import ./state { Entry, MeaningKey, State }

pub data EntryView is Json { id: Text, headword: Text, meanings: List<MeaningView> }
pub data MeaningView is Json { id: Text, number: Int, gloss: Text, regions: List<Text> }

pub fn of(state: State, id: Str) -> EntryView {
  entry = error.found(state.entries.get(id))
  var views = List<MeaningView>()
  for position, serial in entry.lineage.order {
    meaning = meanings.at(state, MeaningKey { entry: id, serial })
    views.push(MeaningView {
      id: meaning.id,
      number: position + 1,
      gloss: meaning.gloss,
      regions: meaning.regions.map(code => copy code),
    })
  }

  EntryView { id, headword: entry.headword, meanings: views }
}

// A current meaning, as it's mentioned away from its entry.
pub data Mention is Json { id: Text, entry: Text, headword: Text, number: Int, gloss: Text }

fn mention(state: State, entry: Entry, key: MeaningKey) -> Mention {
  meaning = meanings.at(state, key)
  position = entry.lineage.order.find(key.serial) else panic("the meaning isn't current")
  Mention {
    id: meaning.id,
    entry: key.entry,
    headword: entry.headword,
    number: position + 1,
    gloss: meaning.gloss,
  }
}

// A meaning that may be retired, and where it leads now. If it has no `home`, an editor chooses
// among the `candidates`.
pub data Trail is Json {
  id: Text,
  entry: Text,
  gloss: Text,
  fate: Text,
  home: Mention?,
  candidates: List<Mention>?,
}

pub fn trail(state: State, key: MeaningKey) -> Trail {
  (entry, meaning) = (meanings.entry_of(state, key), meanings.at(state, key))
  fate = match entry.lineage.fates[key.serial] {
    :current => "current"
    :merged(_) => "merged"
    :split(_) => "split"
    :withdrawn => "withdrawn"
  }

  var shown = Trail {
    id: meaning.id,
    entry: key.entry,
    gloss: meaning.gloss,
    fate,
    home: none,
    candidates: none,
  }

  if entry.lineage.home(key.serial) is some(serial) {
    shown.home = mention(state, entry, MeaningKey { ..key, serial })
  } else {
    serials = entry.lineage.descendants(key.serial)
    shown.candidates = serials.map(serial => mention(state, entry, MeaningKey { ..key, serial }))
  }

  shown
}
