// Which entries and meanings a region's edition has, and how they're spelled, ordered and numbered.
import ./alphabet { Alphabet, Ranked }
import ./meanings
import ./placement { is_used_in, number_in, shown_in, spelling_in }
import ./state { Entry, MeaningKey, State }

// An entry's place in an edition. `shown` has its meanings there, in order. Entries
// that are spelled alike are told apart by `homograph`, which counts from 1.
pub type Heading {
  pub readonly entry: Text,
  pub readonly headword: Text,
  pub readonly homograph: Int? = none,
  pub readonly shown: List<MeaningKey>,
  shortcuts: Map<MeaningKey, Int>,
}
  claim every key, position in @shortcuts { @shown.find(key) == position }

// Each contribution looks its meaning up. Serials soon tell an entry's own meanings apart, but
// joins can bring in hundreds that share one, so a long entry indexes those.
fn shortcuts_to(entry_id: Str, shown: [MeaningKey]) -> Map<MeaningKey, Int> {
  claim every key, position in result { shown.find(key) == position }

  var shortcuts = Map<MeaningKey, Int>()
  if shown.size < 32 { return shortcuts }
  for position, key in shown {
    if key.origin != entry_id and not shortcuts.has(key) { shortcuts[key] = position }
  }

  shortcuts
}

// The number that this edition gives to a current meaning, if it's under this heading.
pub fn Heading.number_of(self, home: MeaningKey?) -> Int? {
  claim (result is not none) == (home is some(key) and @shown.has(key))
  claim if result is some(number) { 1 <= number <= @shown.size and home == @shown[number - 1] }

  wanted = try home
  position = try (@shortcuts.get(wanted) else position_of(@shown, wanted))
  position + 1
}

fn position_of(keys: [MeaningKey], wanted: MeaningKey) -> Int? {
  claim result == keys.find(wanted)

  keys.find_where(key => key.serial == wanted.serial and key.origin == wanted.origin)
}

// Whether this has just the entry's meanings that are used in the region.
pub spec fn Heading.has_meanings_of(self, state: State, region: Str) -> Bool {
  state.entries.row(@entry) is not none and @shown == shown_in(state, region, @entry)
}

// A headword is one of the region's own spellings, or the usual one if the region has none.
pub spec fn is_headword(state: State, region: Str, entry: Text, headword: Text) -> Bool {
  if every id: Text { spelling_in(state, region, entry, id) is none } {
    state.entries.row(entry)?.headword == headword
  } else {
    any id: Text {
      spelling_in(state, region, entry, id) == headword and is_preferred(state, region, entry, id)
    }
  }
}

// Whether this is the region's oldest spelling of the first meaning that has one.
spec fn is_preferred(state: State, region: Str, entry: Text, id: Text) -> Bool {
  every other: Text {
    spelling_in(state, region, entry, other) is none or is_ahead(state, region, id, other)
  }
}

spec fn is_ahead(state: State, region: Str, id: Text, other: Text) -> Bool {
  number_for(state, region, id) is some(number)
    and number_for(state, region, other) is some(other_number)
    and (number < other_number or (number == other_number and id <= other))
}

spec fn number_for(state: State, region: Str, id: Text) -> Int? {
  saved = try state.contributions.row(id)
  number_in(state, region, saved.entry(), saved.meaning)
}

pub type Layout { pub readonly headings: List<Heading>, positions: Map<Text, Int> }
  claim every entry, position in @positions { @headings.get(position)?.entry == entry }
  claim every position, heading in @headings { @positions.get(heading.entry) == position }

// Whether these are the headings of just the entries that have a meaning in the region.
pub spec fn are_headings_of(state: State, region: Str, headings: [Heading]) -> Bool {
  (every heading in headings { heading.is_for(state, region) }) and every id: Text {
    shown_in(state, region, id).is_empty() or any heading in headings { heading.entry == id }
  }
}

pub spec fn Heading.is_for(self, state: State, region: Str) -> Bool {
  @has_meanings_of(state, region)
    and not @shown.is_empty()
    and is_headword(state, region, @entry, @headword)
}

pub fn Layout.new(state: State, region: Str) -> Layout {
  claim are_headings_of(state, region, result.headings)
  claim is_in_order(state.alphabet, result.headings)

  headings = in_order(state.alphabet, oldest_first(state, region))
  var positions = Map<Text, Int>()
  for position, heading in headings {
    invariant every at in 0..position { positions.get(headings[at].entry) == at }

    positions[heading.entry] = position
  }

  Layout { headings, positions }
}

fn oldest_first(state: State, region: Str) -> List<Heading> {
  claim are_headings_of(state, region, result) and are_oldest_first(result)

  var unsorted = List<Heading>()
  for row in state.entries.all() {
    invariant every heading in unsorted { heading.is_for(state, region) }
    invariant every id: Text {
      _rest.rows_left().get(id) is not none
        or shown_in(state, region, id).is_empty()
        or any heading in unsorted { heading.entry == id }
    }

    invariant are_oldest_first(unsorted)
    invariant every heading in unsorted {
      every id: Text {
        if _rest.rows_left().get(id) is not none { heading.entry < id }
      }
    }

    if heading_for(state, region, row.key(), row.value()) is some(heading) {
      unsorted.push(heading)
    }
  }

  unsorted
}

// Returns none if the edition has none of the entry's meanings.
pub fn Layout.find(self, entry_id: Str) -> read Heading? {
  claim if result is some(found) { found.entry == entry_id and @headings.has(found) }
  claim every heading in @headings {
    if heading.entry == entry_id { result == heading }
  }

  @headings[try @positions.get(entry_id)]
}

fn heading_for(state: State, region: Str, id: Str, entry: Entry) -> Heading? {
  proved require state.entries.row(id) == entry
  claim (result is none) == shown_in(state, region, id).is_empty()
  claim if result is some(heading) { heading.entry == id and heading.is_for(state, region) }

  order = entry.order
  var shown = List<MeaningKey>()
  for done, key in order {
    invariant shown == order[..done].filter(earlier => is_used_in(state, region, earlier))

    if meanings.at(state, key).is_used_in(region) { shown.push(key) }
  }

  if shown.is_empty() { return none }
  shortcuts = shortcuts_to(id, shown)
  var heading = Heading { entry: id, headword: entry.headword, shown, shortcuts }
  if regional_spelling(state, region, heading) is some(form) { heading.headword = form }
  heading
}

// The region's oldest spelling of the first meaning that has one.
fn regional_spelling(state: State, region: Str, heading: Heading) -> Text? {
  proved require heading.has_meanings_of(state, region)
  claim if result is none {
    every id: Text { spelling_in(state, region, heading.entry, id) is none }
  }

  claim if result is some(form) {
    any id: Text {
      spelling_in(state, region, heading.entry, id) == form
        and is_preferred(state, region, heading.entry, id)
    }
  }

  var best: (Int, Text)? = none
  spec var best_id: Text = ""
  for row in state.contributions.all_with_key(it => it.spelling, (region, heading.entry)) {
    invariant if best is some((best_number, form)) {
      spelling_in(state, region, heading.entry, best_id) == form
        and number_for(state, region, best_id) == best_number
    }

    invariant every id: Text {
      best is none or _rest.rows_left().get(id) is none or best_id < id
    }

    invariant every id: Text {
      if best is some((best_number, _))
          and _rest.rows_left().get(id) is none
          and spelling_in(state, region, heading.entry, id) is not none {
        number_for(state, region, id) is some(other)
          and (best_number < other or (best_number == other and best_id <= id))
      }
    }

    invariant if best is none {
      every id: Text {
        _rest.rows_left().get(id) is not none
          or spelling_in(state, region, heading.entry, id) is none
      }
    }

    contribution = row.value()
    :spelling(spelling) = contribution.sent.content else panic("the index has only spellings")
    number = heading.number_of(meanings.home(state, contribution.meaning)) else continue
    prove number_for(state, region, row.key()) == number
    if best is some((best_number, _)) and best_number <= number { continue }
    best = (number, spelling.form)
    spec best_id = row.key()
  }

  (try best).1
}

spec fn Heading.key(self, alphabet: Alphabet) -> [Int] { alphabet.key_of(@headword) }

// Whether these are in alphabetical order, and those that are spelled alike are numbered from 1.
pub spec fn is_in_order(alphabet: Alphabet, headings: [Heading]) -> Bool {
  every i, heading in headings {
    key = heading.key(alphabet)
    if i > 0 and headings[i - 1].key(alphabet) == key {
      // Ids are in the order that the entries were made.
      headings[i - 1].entry < heading.entry
        and headings[i - 1].homograph is some(earlier)
        and heading.homograph is some(number)
        and number == earlier + 1
    } else {
      is_shared = i + 1 < headings.size and headings[i + 1].key(alphabet) == key
      (i == 0 or headings[i - 1].key(alphabet) < key)
        and heading.homograph == if is_shared { some(1) } else { none }
    }
  }
}

spec fn Heading.is_numbered_copy_of(self, plain: Heading) -> Bool {
  @entry == plain.entry and @headword == plain.headword and @shown == plain.shown
}

spec fn are_oldest_first(headings: [Heading]) -> Bool {
  every j in 0..headings.size {
    every i in 0..j { headings[i].entry < headings[j].entry }
  }
}

spec fn has_no_entry_twice(headings: [Heading]) -> Bool {
  every j in 0..headings.size {
    every i in 0..j { headings[i].entry != headings[j].entry }
  }
}

fn in_order(alphabet: Alphabet, take unsorted: List<Heading>) -> List<Heading> {
  proved require are_oldest_first(unsorted)
  claim every heading in result {
    any plain in old unsorted { heading.is_numbered_copy_of(plain) }
  }

  claim every plain in old unsorted {
    any heading in result { heading.entry == plain.entry }
  }

  claim has_no_entry_twice(result)
  claim is_in_order(alphabet, result)

  sorted = alphabet.sort(unsorted.map(heading => heading.headword))
  homographs = homograph_numbers(sorted)
  spec plain = unsorted

  // They're moved, since a copy would double the memory that millions of meanings take.
  var headings = List<Heading>()
  headings.reserve(sorted.size)
  for done, word in sorted {
    invariant headings.size == done and unsorted.size == plain.size
    invariant every i in done..sorted.size {
      identical(unsorted[sorted[i].at], plain[sorted[i].at])
    }

    invariant every i, heading in headings {
      heading.is_numbered_copy_of(plain[sorted[i].at]) and heading.homograph == homographs[i]
    }

    blank = Heading { entry: "", headword: "", shown: [], shortcuts: Map() }
    var heading = replace(edit unsorted[word.at], blank)
    heading.homograph = homographs[done]
    headings.push(heading)
  }

  prove every i, heading in headings { heading.key(alphabet) == sorted[i].key }
  headings
}

// Numbers each run of words that are spelled alike. A word that's like no other gets none.
fn homograph_numbers(sorted: [Ranked]) -> List<Int?> {
  claim result.size == sorted.size
  claim every i in 0..sorted.size { is_numbered(sorted, result, i) }

  var numbers = List<Int?>(), run = 0
  for at, word in sorted {
    invariant run >= 0
    invariant numbers.size == at and every i in 0..at { is_numbered(sorted, numbers, i) }

    run = if at > 0 and sorted[at - 1].key == word.key { run + 1 } else { 1 }
    is_shared = run > 1 or (sorted.get(at + 1) is some(next) and next.key == word.key)
    numbers.push(if is_shared { run } else { none })
  }

  numbers
}

spec fn is_numbered(sorted: [Ranked], numbers: [Int?], i: Int) -> Bool {
  require 0 <= i < numbers.size <= sorted.size

  if i > 0 and sorted[i - 1].key == sorted[i].key {
    numbers[i - 1] is some(earlier) and numbers[i] is some(number) and number == earlier + 1
  } else {
    numbers[i]
      == if i + 1 < sorted.size and sorted[i + 1].key == sorted[i].key { some(1) } else { none }
  }
}
