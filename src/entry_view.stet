// An entry as editors and contributors see it, with every region's meanings.
import error
import json { Json }
import ./fields { Prose, RegionCode }
import ./meanings
import ./state { Entry, Example, Meaning, MeaningKey, Spelling, State }

// `waiting` counts the contributions that aren't shown because they wait for an editor.
pub data EntryView is Json { id: Text, headword: Text, meanings: List<MeaningView>, waiting: Int }

pub data MeaningView is Json {
  id: Text,
  number: Int,
  gloss: Text,
  regions: List<RegionCode>,
  examples: List<ExampleView> = [],
  spellings: List<SpellingView> = [],
  references: List<ReferenceView> = [],
}

// In these, `id` is the contribution's.
pub data ExampleView is Json { id: Text, sentence: Text, translation: Prose?, region: RegionCode? }
pub data SpellingView is Json { id: Text, region: Text, form: Text }
pub data ReferenceView is Json { id: Text, target: Mention }

pub fn of(state: State, entry_id: Str) -> EntryView {
  entry = error.found(state.entries.get(entry_id))
  var by_serial = Map<Int, MeaningView>(), waiting = 0
  for position, serial in entry.lineage.order {
    Meaning { id, gloss, regions } = meanings.at(state, MeaningKey { entry: entry_id, serial })
    by_serial[serial] = MeaningView { id, number: position + 1, gloss, regions }
  }

  for (id, contribution) in state.contributions.all_with_key(it => it.entry, entry_id).to_list() {
    home = entry.lineage.home(contribution.meaning.serial) else {
      waiting += 1
      continue
    }

    edit view = by_serial.get(home) else panic("a home is a current meaning")
    match contribution.sent.content {
      :example(Example { sentence, translation, region }) => {
        view.examples.push(ExampleView { id, sentence, translation, region })
      }
      :spelling(Spelling { region, form }) => view.spellings.push(SpellingView { id, region, form })
      :reference(_) => if meanings.home(state, contribution.referred_to()) is some(target) {
        view.references.push(ReferenceView {
          id,
          target: mention(state, meanings.entry_of(state, target), target),
        })
      } else {
        waiting += 1
      }
    }
  }

  EntryView { id: entry_id, headword: entry.headword, meanings: by_serial.values(), waiting }
}

// A current meaning, as it's mentioned away from its entry.
pub data Mention is Json { id: Text, entry: Text, headword: Text, number: Int, gloss: Text }

fn mention(state: State, entry: Entry, key: MeaningKey) -> Mention {
  meaning = meanings.at(state, key)
  position = entry.lineage.order.find(key.serial) else panic("the meaning isn't current")
  Mention {
    id: meaning.id,
    entry: key.entry,
    headword: entry.headword,
    number: position + 1,
    gloss: meaning.gloss,
  }
}

// A meaning that may be retired, and where it leads now. If it has no `home`, an editor chooses
// among the `candidates`.
pub data Trail is Json {
  id: Text,
  entry: Text,
  gloss: Text,
  fate: Text,
  home: Mention?,
  candidates: List<Mention>?,
}

pub fn trail(state: State, key: MeaningKey) -> Trail {
  (entry, meaning) = (meanings.entry_of(state, key), meanings.at(state, key))
  fate = match entry.lineage.fates[key.serial] {
    :current => "current"
    :merged(_) => "merged"
    :split(_) => "split"
    :withdrawn => "withdrawn"
  }

  var shown = Trail {
    id: meaning.id,
    entry: key.entry,
    gloss: meaning.gloss,
    fate,
    home: none,
    candidates: none,
  }

  if entry.lineage.home(key.serial) is some(serial) {
    shown.home = mention(state, entry, MeaningKey { ..key, serial })
  } else {
    serials = entry.lineage.descendants(key.serial)
    shown.candidates = serials.map(serial => mention(state, entry, MeaningKey { ..key, serial }))
  }

  shown
}
