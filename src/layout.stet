// Which entries and meanings a region's edition has, and how they're spelled, ordered and numbered.
import ./alphabet { Alphabet }
import ./lineage { home_in, Lineage }
import ./meanings
import ./placement { is_used_in, number_in, shown_in, spelling_in }
import ./state { Entry, MeaningKey, State }

// An entry's place in an edition. `shown` has the serials of its meanings there, in order. Entries
// that are spelled alike are told apart by `homograph`, which counts from 1.
pub data Heading {
  entry: Text,
  headword: Text,
  homograph: Int? = none,
  lineage: Lineage,
  shown: List<Int>,
}

// The number that this edition gives to the meaning that `serial` leads to.
pub fn Heading.number_of(self, serial: Int) -> Int? {
  require 0 <= serial < @lineage.fates.size
  claim (result is not none) == (home_in(@lineage.fates, serial) is some(home) and @shown.has(home))
  claim if result is some(number) {
    1 <= number <= @shown.size and home_in(@lineage.fates, serial) == @shown[number - 1]
  }

  position = try @shown.find(try @lineage.home(serial))
  position + 1
}

// Whether this has the entry's history, and just the meanings that are used in the region.
pub spec fn Heading.has_meanings_of(self, state: State, region: Str) -> Bool {
  state.entries.row(@entry) is some(entry)
    and @lineage == entry.lineage
    and @shown == shown_in(state, region, @entry)
}

// A headword is one of the region's own spellings, or the usual one if the region has none.
pub spec fn is_headword(state: State, region: Str, entry: Text, headword: Text) -> Bool {
  if every id: Text { spelling_in(state, region, entry, id) is none } {
    state.entries.row(entry)?.headword == headword
  } else {
    any id: Text { spelling_in(state, region, entry, id) == headword }
  }
}

pub type Layout { pub readonly headings: List<Heading>, positions: Map<Text, Int> }

pub fn Layout.new(state: State, region: Str) -> Layout {
  var unsorted = List<Heading>()
  for row in state.entries.all() {
    if heading_for(state, region, row.key(), row.value()) is some(heading) {
      unsorted.push(heading)
    }
  }

  headings = in_order(state.alphabet, unsorted)
  var positions = Map<Text, Int>()
  for position, heading in headings { positions[heading.entry] = position }
  Layout { headings, positions }
}

// Returns none if the edition has none of the entry's meanings.
pub fn Layout.find(self, entry_id: Str) -> read Heading? { @headings[try @positions.get(entry_id)] }

fn heading_for(state: State, region: Str, id: Str, entry: Entry) -> Heading? {
  proved require state.entries.row(id) == entry
  claim (result is none) == shown_in(state, region, id).is_empty()
  claim if result is some(heading) {
    heading.entry == id
      and heading.has_meanings_of(state, region)
      and is_headword(state, region, id, heading.headword)
  }

  order = entry.lineage.order
  var shown = List<Int>()
  for done, serial in order {
    invariant shown == order[..done].filter(earlier => is_used_in(state, region, id, earlier))

    regions = meanings.at(state, MeaningKey { entry: id, serial }).regions
    if regions.is_empty() or regions.any(code => code == region) { shown.push(serial) }
  }

  if shown.is_empty() { return none }
  var heading = Heading { entry: id, headword: entry.headword, lineage: entry.lineage, shown }
  if regional_spelling(state, region, heading) is some(form) { heading.headword = form }
  heading
}

// The region's oldest spelling of the first meaning that has one.
fn regional_spelling(state: State, region: Str, heading: Heading) -> Text? {
  proved require heading.has_meanings_of(state, region)
  claim if result is none {
    every id: Text { spelling_in(state, region, heading.entry, id) is none }
  }

  claim if result is some(form) {
    any id: Text { spelling_in(state, region, heading.entry, id) == form }
  }

  var best: (Int, Text)? = none
  spec var best_id: Text = ""
  for row in state.contributions.all_with_key(it => it.spelling, (region, heading.entry)) {
    invariant if best is some((_, form)) {
      spelling_in(state, region, heading.entry, best_id) == form
    }

    invariant if best is none {
      every id: Text {
        _rest.rows_left().get(id) is not none
          or spelling_in(state, region, heading.entry, id) is none
      }
    }

    contribution = row.value()
    :spelling(spelling) = contribution.sent.content else panic("the index has only spellings")
    number = heading.number_of(contribution.meaning.serial) else continue
    if best is some((best_number, _)) and best_number <= number { continue }
    best = (number, spelling.form)
    spec best_id = row.key()
  }

  (try best).1
}

fn in_order(alphabet: Alphabet, unsorted: [Heading]) -> List<Heading> {
  sorted = alphabet.sort(unsorted.map(heading => heading.headword))
  var headings = List<Heading>()
  for alike in sorted.chunks_by(word => word.key[..]) {
    for i, word in alike {
      homograph: Int? = if alike.size > 1 { i + 1 } else { none }
      headings.push(Heading { ..unsorted[word.at], homograph })
    }
  }

  headings
}
