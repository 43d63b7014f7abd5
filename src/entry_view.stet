// An entry as editors and contributors see it, with every region's meanings.
import error
import json { Json }
import ./fields { Prose, RegionCode }
import ./meanings
import ./lineage { has_become }
import ./placement { home_of, id_of, is_attached_to, needs_choice, waits }
import ./state { Contribution, Entry, Example, Meaning, MeaningKey, Spelling, State }

// `waiting` counts the contributions that aren't shown because they wait for an editor.
pub data EntryView is Json { id: Text, headword: Text, meanings: List<MeaningView>, waiting: Int }

pub data MeaningView is Json {
  id: Text,
  number: Int,
  gloss: Text,
  regions: List<RegionCode>,
  examples: List<ExampleView> = [],
  spellings: List<SpellingView> = [],
  references: List<ReferenceView> = [],
}

// In these, `id` is the contribution's.
pub data ExampleView is Json { id: Text, sentence: Text, translation: Prose?, region: RegionCode? }
pub data SpellingView is Json { id: Text, region: Text, form: Text }
pub data ReferenceView is Json { id: Text, target: Mention }

pub fn of(state: State, entry_id: Str) -> EntryView {
  claim succeeds == state.entries.has(entry_id)

  // Each current meaning has its number, and lists just the contributions that are attached to it.
  claim if succeeds and state.entries.row(entry_id) is some(entry) {
    result.meanings.size == entry.lineage.order.size
      and every position, serial in entry.lineage.order {
        view = result.meanings[position]
        view.number == position + 1
          and view.id == id_of(state, entry_id, serial)
          and every id: Text {
            view.lists(id)
              == (state.contributions.row(id) is some(saved)
                and is_attached_to(state, saved, entry_id, serial))
          }
      }
  }

  claim if succeeds {
    result.waiting == given_to(state, entry_id).count(row => waits(state, row.1))
  }

  entry = error.found(state.entries.get(entry_id))
  order = entry.lineage.order
  var views = List.filled_by(order.size, position => {
    Meaning { id, gloss, regions } =
      meanings.at(state, MeaningKey { entry: entry_id, serial: order[position] })
    MeaningView { id, number: position + 1, gloss, regions }
  })

  rows = given_to(state, entry_id)
  var waiting = 0
  for done, row in rows {
    invariant waiting == rows[..done].count(earlier => waits(state, earlier.1))
    invariant views.size == order.size
    invariant every position, serial in order {
      views[position].number == position + 1
        and views[position].id == id_of(state, entry_id, serial)
    }

    invariant every position, serial in order {
      every id: Text {
        views[position].lists(id) == any i in 0..done {
          rows[i].0 == id and is_attached_to(state, rows[i].1, entry_id, serial)
        }
      }
    }

    (id, contribution) = row
    home = entry.lineage.home(contribution.meaning.serial) else {
      waiting += 1
      continue
    }

    position = order.find(home) else panic("a home is a current meaning")
    if not views[position].add(state, id, contribution) { waiting += 1 }
  }

  EntryView { id: entry_id, headword: entry.headword, meanings: views, waiting }
}

// The entry's contributions that aren't rejected, with their ids.
fn given_to(state: State, entry_id: Str) -> List<(Text, Contribution)> {
  claim every row in result {
    state.contributions.row(row.0) == row.1
      and not row.1.is_rejected
      and row.1.meaning.entry == entry_id
  }

  claim every id: Text {
    if state.contributions.row(id) is some(saved)
        and not saved.is_rejected
        and saved.meaning.entry == entry_id {
      any row in result { row.0 == id }
    }
  }

  claim every j in 0..result.size {
    every i in 0..j { result[i].0 != result[j].0 }
  }

  state.contributions.all_with_key(it => it.entry, entry_id).to_list()
}

spec fn MeaningView.lists(self, id: Str) -> Bool {
  @examples.any(example => example.id == id)
    or @spellings.any(spelling => spelling.id == id)
    or @references.any(reference => reference.id == id)
}

// Returns false for a cross-reference whose target waits, which isn't added.
fn MeaningView.add(edit self, state: State, id: Str, contribution: Contribution) -> Bool {
  claim result == not (contribution.target is some(target) and needs_choice(state, target))
  claim if result and contribution.target is some(target) {
    home_of(state, target) is some(home)
      and @references.last()?.target.id == id_of(state, target.entry, home)
  }

  claim every other: Text {
    @lists(other) == ((old self).lists(other) or (result and other == id))
  }

  claim @id == old @id and @number == old @number

  match contribution.sent.content {
    :example(Example { sentence, translation, region }) => {
      @examples.push(ExampleView { id, sentence, translation, region })
    }
    :spelling(Spelling { region, form }) => @spellings.push(SpellingView { id, region, form })
    :reference(_) => {
      target = meanings.home(state, contribution.referred_to()) else return false
      @references.push(ReferenceView {
        id,
        target: mention(state, meanings.entry_of(state, target), target),
      })
    }
  }

  true
}

// A current meaning, as it's mentioned away from its entry.
pub data Mention is Json { id: Text, entry: Text, headword: Text, number: Int, gloss: Text }

// Whether this has the meaning's id, and the number that it has on its entry's page.
spec fn Mention.is_of(self, state: State, entry: Text, serial: Int) -> Bool {
  @id == id_of(state, entry, serial)
    and state.entries.row(entry) is some(saved)
    and saved.lineage.order.get(@number - 1) == serial
}

fn mention(state: State, entry: Entry, key: MeaningKey) -> Mention {
  claim result.id == id_of(state, key.entry, key.serial)
  claim entry.lineage.order.get(result.number - 1) == key.serial

  meaning = meanings.at(state, key)
  position = entry.lineage.order.find(key.serial) else panic("the meaning isn't current")
  Mention {
    id: meaning.id,
    entry: key.entry,
    headword: entry.headword,
    number: position + 1,
    gloss: meaning.gloss,
  }
}

// A meaning that may be retired, and where it leads now. If it has no `home`, an editor chooses
// among the `candidates`.
pub data Trail is Json {
  id: Text,
  entry: Text,
  gloss: Text,
  fate: Text,
  home: Mention?,
  candidates: List<Mention>?,
}

// Whether this names the meaning `key`, and has its home or else all its candidates, in order.
pub spec fn Trail.is_for(self, state: State, key: MeaningKey) -> Bool {
  @id == id_of(state, key.entry, key.serial)
    and (@candidates is not none) == needs_choice(state, key)
    and (if home_of(state, key) is some(serial) {
      @home is some(home) and home.is_of(state, key.entry, serial)
    } else {
      @home is none
    })
    and if @candidates is some(candidates) and state.entries.row(key.entry) is some(entry) {
      serials =
        entry.lineage.order.filter(serial => has_become(entry.lineage.fates, key.serial, serial))
      candidates.size == serials.size
        and every i, serial in serials { candidates[i].is_of(state, key.entry, serial) }
    } else {
      true
    }
}

pub fn trail(state: State, key: MeaningKey) -> Trail {
  claim result.is_for(state, key)

  (entry, meaning) = (meanings.entry_of(state, key), meanings.at(state, key))
  fate = match entry.lineage.fates[key.serial] {
    :current => "current"
    :merged(_) => "merged"
    :split(_) => "split"
    :withdrawn => "withdrawn"
  }

  var shown = Trail {
    id: meaning.id,
    entry: key.entry,
    gloss: meaning.gloss,
    fate,
    home: none,
    candidates: none,
  }

  if entry.lineage.home(key.serial) is some(serial) {
    shown.home = mention(state, entry, MeaningKey { ..key, serial })
  } else {
    serials = entry.lineage.descendants(key.serial)
    shown.candidates = serials.map(serial => mention(state, entry, MeaningKey { ..key, serial }))
  }

  shown
}
