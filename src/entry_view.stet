// An entry as editors and contributors see it, with every region's meanings.
import error
import json { Json }
import ./fields { Prose, RegionCode }
import ./meanings
import ./lineage
import ./placement {
  entry_of, home_of, id_of, is_attached_to, is_candidate, needs_choice, numbering, waits,
}
import ./state { Contribution, Example, Meaning, MeaningKey, Spelling, State }

// `waiting` counts the contributions that aren't shown because they wait for an editor.
pub data EntryView is Json { id: Text, headword: Text, meanings: List<MeaningView>, waiting: Int }

pub data MeaningView is Json {
  id: Text,
  number: Int,
  gloss: Text,
  regions: List<RegionCode>,
  examples: List<ExampleView> = [],
  spellings: List<SpellingView> = [],
  references: List<ReferenceView> = [],
}

// In these, `id` is the contribution's.
pub data ExampleView is Json { id: Text, sentence: Text, translation: Prose?, region: RegionCode? }
pub data SpellingView is Json { id: Text, region: Text, form: Text }
pub data ReferenceView is Json { id: Text, target: Mention }

pub fn of(state: State, entry_id: Str) -> EntryView {
  claim succeeds == state.entries.has(entry_id)

  // Each current meaning has its number, and lists just the contributions that are attached to it.
  // `is_consistent` says that no entry has one twice.
  claim if succeeds
      and state.entries.row(entry_id) is some(entry)
      and entry.order.all_distinct(key => key) {
    result.meanings.size == entry.order.size and every position, key in entry.order {
      view = result.meanings[position]
      view.number == position + 1 and view.id == id_of(state, key) and every id: Text {
        view.lists(id)
          == (state.contributions.row(id) is some(saved)
            and is_attached_to(state, saved, entry_id, key))
      }
    }
  }

  claim if succeeds {
    result.waiting == given_to(state, entry_id).count(row => waits(state, row.1))
  }

  entry = error.found(state.entries.get(entry_id))
  order = entry.order
  var views = List.filled_by(order.size, position => {
    Meaning { id, gloss, regions } = meanings.at(state, order[position])
    MeaningView { id, number: position + 1, gloss, regions }
  })

  rows = given_to(state, entry_id)
  var waiting = 0
  for done, row in rows {
    invariant waiting == rows[..done].count(earlier => waits(state, earlier.1))
    invariant views.size == order.size
    invariant every position, key in order {
      views[position].number == position + 1 and views[position].id == id_of(state, key)
    }

    invariant not order.all_distinct(key => key) or every position, key in order {
      every id: Text {
        views[position].lists(id) == any i in 0..done {
          rows[i].0 == id and is_attached_to(state, rows[i].1, entry_id, key)
        }
      }
    }

    (id, contribution) = row
    home = meanings.home(state, contribution.meaning) else {
      waiting += 1
      continue
    }

    position = order.find(home) else panic("a home is a current meaning")
    if not views[position].add(state, id, contribution) { waiting += 1 }
  }

  EntryView { id: entry_id, headword: entry.headword, meanings: views, waiting }
}

// The entry's contributions that aren't rejected, with their ids.
fn given_to(state: State, entry_id: Str) -> List<(Text, Contribution)> {
  claim every row in result {
    state.contributions.row(row.0) == row.1 and not row.1.is_rejected and row.1.entry() == entry_id
  }

  claim every id: Text {
    if state.contributions.row(id) is some(saved)
        and not saved.is_rejected
        and saved.entry() == entry_id {
      any row in result { row.0 == id }
    }
  }

  claim every j in 0..result.size {
    every i in 0..j { result[i].0 != result[j].0 }
  }

  state.contributions.all_with_key(it => it.entry, entry_id).to_list()
}

spec fn MeaningView.lists(self, id: Str) -> Bool {
  @examples.any(example => example.id == id)
    or @spellings.any(spelling => spelling.id == id)
    or @references.any(reference => reference.id == id)
}

// Returns false for a cross-reference whose target waits, which isn't added.
fn MeaningView.add(edit self, state: State, id: Str, contribution: Contribution) -> Bool {
  claim result == not (contribution.target is some(target) and needs_choice(state, target))
  claim if result and contribution.target is some(target) {
    home_of(state, target) is some(home) and @references.last()?.target.id == id_of(state, home)
  }

  claim every other: Text {
    @lists(other) == ((old self).lists(other) or (result and other == id))
  }

  claim @id == old @id and @number == old @number

  match contribution.sent.content {
    :example(Example { sentence, translation, region }) => {
      @examples.push(ExampleView { id, sentence, translation, region })
    }
    :spelling(Spelling { region, form }) => @spellings.push(SpellingView { id, region, form })
    :reference(_) => {
      target = meanings.home(state, contribution.referred_to()) else return false
      @references.push(ReferenceView { id, target: mention(state, target) })
    }
  }

  true
}

// A current meaning, as it's mentioned away from its entry.
pub data Mention is Json { id: Text, entry: Text, headword: Text, number: Int, gloss: Text }

// Whether this has the meaning's id and entry, and the number that it has on that entry's page.
spec fn Mention.is_of(self, state: State, key: MeaningKey) -> Bool {
  @id == id_of(state, key)
    and @entry == entry_of(state, key)
    and numbering(state, @entry).get(@number - 1) == key
}

fn mention(state: State, key: MeaningKey) -> Mention {
  claim result.is_of(state, key)

  (meaning, entry_id) = (meanings.at(state, key), meanings.entry(state, key))

  // A page can have thousands of these, so the entry isn't copied.
  shown = state.entries.read(entry_id, entry => {
    position = entry.order.find(key) else panic("the meaning isn't current")
    Mention {
      id: meaning.id,
      entry: entry_id,
      headword: entry.headword,
      number: position + 1,
      gloss: meaning.gloss,
    }
  })

  shown else panic("a meaning has no entry")
}

// A meaning that may be retired, and where it leads now. If it has no `home`, an editor chooses
// among the `candidates`.
pub data Trail is Json {
  id: Text,
  entry: Text,
  gloss: Text,
  fate: Text,
  home: Mention?,
  candidates: List<Mention>?,
}

// Whether this names the meaning `key`, and has its home or else all its candidates, in order.
pub spec fn Trail.is_for(self, state: State, key: MeaningKey) -> Bool {
  @id == id_of(state, key)
    and @entry == entry_of(state, key)
    and (@candidates is not none) == needs_choice(state, key)
    and (if home_of(state, key) is some(its_home) {
      @home is some(home) and home.is_of(state, its_home)
    } else {
      @home is none
    })
    and if @candidates is some(candidates) { are_candidates(state, key, candidates) } else { true }
}

// Whether these are just the meaning's candidates: the oldest entry's first, then by number.
spec fn are_candidates(state: State, key: MeaningKey, mentions: [Mention]) -> Bool {
  (every shown in mentions {
    any later: MeaningKey {
      is_candidate(state, key, later) and shown.is_of(state, later)
    }
  })
    and (every later: MeaningKey {
      not is_candidate(state, key, later) or any shown in mentions { shown.is_of(state, later) }
    })
    and every i in 1..mentions.size {
      (mentions[i - 1].entry, mentions[i - 1].number) < (mentions[i].entry, mentions[i].number)
    }
}

fn candidates_of(state: State, key: MeaningKey) -> List<Mention> {
  claim are_candidates(state, key, result)

  var mentions = meanings.candidates(state, key).map(later => mention(state, later))
  mentions.sort_by(shown => (shown.entry[..], shown.number))
  mentions
}

pub fn trail(state: State, key: MeaningKey) -> Trail {
  claim result.is_for(state, key)

  (standing, meaning) = (lineage.standing(state, key), meanings.at(state, key))
  fate = match standing.fate {
    :current => "current"
    :merged(_) => "merged"
    :split => "split"
    :withdrawn => "withdrawn"
  }

  var shown = Trail {
    id: meaning.id,
    entry: standing.entry,
    gloss: meaning.gloss,
    fate,
    home: none,
    candidates: none,
  }

  if standing.home is some(home) {
    shown.home = mention(state, home)
  } else {
    shown.candidates = candidates_of(state, key)
  }

  shown
}
