// Converts what was saved while each entry held its own meanings' history.
import server/rules
import server/store
import ./lineage { Standing }
import ./placement { is_consistent, stands_right }
import ./state { database, Entry, MeaningKey, State }

// A meaning was known by its serial, which is its position in `fates`.
type OldFate = current | merged(Int) | split(List<Int>) | withdrawn

pub type OldLineage { fates: List<OldFate> = [], order: List<Int> = [] }
  claim @fates.size <= 1_000
  claim every serial, fate in @fates {
    if fate is :merged(into) { serial < into < @fates.size }
  }
  claim every serial, fate in @fates {
    if fate is :split(parts) {
      every part in parts { serial < part < @fates.size }
    }
  }
  claim every serial in @order { 0 <= serial < @fates.size and @fates[serial] is :current }
  // allow(slow-guard): both lists are short.
  claim every serial, fate in @fates {
    if fate is :current { @order.has(serial) }
  }
  // allow(slow-guard): the same.
  claim every i in 0..@order.size {
    every j in 0..i { @order[i] != @order[j] }
  }

pub OldLineage is store.Row
pub OldLineage is Equal

// This has to end before any request is served. Each change converts whole entries, so a start
// that's cut short leaves the rest for the next.
pub fn run() {
  for ids in batches(database.state()) {
    database.change(rules.no_caller(), (state, _) => convert_all(edit state, ids))
  }
}

// The ids of the old entries, in groups that are small enough for one change.
fn batches(state: State) -> List<List<Text>> {
  var all = List<List<Text>>(), batch = List<Text>(), rows = 0
  for row in state.entries.all() {
    history = row.value().old_lineage else continue
    batch.push(row.key())
    rows += 1 + history.fates.size
    if rows >= 5_000 {
      all.push(replace(edit batch, []))
      rows = 0
    }
  }

  if not batch.is_empty() { all.push(batch) }
  all
}

fn convert_all(edit state: State, ids: [Text]) {
  require not ids.is_empty()

  // That's how the rules know this change.
  claim state.entries.sum_change(old state.entries, one_if_old) == -ids.size
  claim if is_sound_so_far(old state) { is_sound_so_far(state) }

  for id in ids { convert(edit state, id) }
}

// Whether what has been converted is consistent. That's so at first, since nothing has been.
spec fn is_sound_so_far(state: State) -> Bool {
  is_consistent(state) and every id: Text {
    if state.entries.row(id) is some(entry) and entry.old_lineage is not none {
      entry.order.is_empty() and entry.joined_to is none
    }
  }
}

pub fn one_if_old(entry: Entry) -> Int {
  if entry.old_lineage is none { 0 } else { 1 }
}

fn convert(edit state: State, id: Text) {
  claim state.entries.sum_change(old state.entries, one_if_old) == -1
  claim if is_sound_so_far(old state) { is_sound_so_far(state) }

  entry = state.entries.get(id) else panic("entries are never removed")
  history = entry.old_lineage else panic("it was converted twice")
  standings = standings_of(id, history)
  for serial, standing in standings {
    invariant every key: MeaningKey {
      if key.origin == id and 0 <= key.serial < serial {
        (old state).standings.row(key) is none and state.standings.row(key) == standings[key.serial]
      } else {
        state.standings.row(key) == (old state).standings.row(key)
      }
    }

    state.standings.insert(MeaningKey { origin: id, serial }, standing)
  }

  order = history.order.map(serial => MeaningKey { origin: id, serial })
  prove every key: MeaningKey {
    order.has(key) == (key.origin == id and history.order.has(key.serial))
  }

  prove order.all_distinct(key => key)
  state.entries.put(id, Entry { ..entry, order, old_lineage: none })
  prove every key: MeaningKey {
    if is_sound_so_far(old state) { stands_right(state, key) }
  } by {
    prove stands_right(old state, key)
    prove if key.origin == id and 0 <= key.serial < standings.size {
      is_converted(id, history, standings, key.serial)
    }
  }
}

// By serial.
fn standings_of(entry: Str, history: OldLineage) -> List<Standing> {
  claim result.size == history.fates.size
  claim every serial in 0..result.size { is_converted(entry, history, result, serial) }

  var standings = List.filled(history.fates.size, Standing { entry, home: none })

  // A meaning only leads to later ones, so those are done first.
  for serial in reverse 0..history.fates.size {
    invariant every done in serial..standings.size { is_converted(entry, history, standings, done) }
    invariant every at in 0..serial { standings[at] == Standing { entry, home: none } }

    key = MeaningKey { origin: entry, serial }
    match history.fates[serial] {
      :current => standings[serial].home = key
      :merged(into) => {
        standings[serial].fate = :merged(MeaningKey { origin: entry, serial: into })
        standings[serial].home = standings[into].home
      }
      :split(parts) => {
        standings[serial].fate = :split
        for part in parts { standings[part].split_from = key }
      }
      :withdrawn => standings[serial].fate = :withdrawn
    }
  }

  standings
}

spec fn is_converted(entry: Str, history: OldLineage, standings: [Standing], serial: Int) -> Bool {
  require 0 <= serial < standings.size == history.fates.size

  row = standings[serial]
  row.entry == entry
    and match history.fates[serial] {
      :current => row.fate is :current and row.home == MeaningKey { origin: entry, serial }
      :merged(into) => row.fate == :merged(MeaningKey { origin: entry, serial: into })
        and row.home == standings[into].home
      :split(_) => row.fate is :split and row.home is none
      :withdrawn => row.fate is :withdrawn and row.home is none
    }
    and (if row.home is some(home) {
      home.origin == entry and history.order.has(home.serial)
    } else {
      true
    })
    and if row.split_from is some(whole) {
      whole.origin == entry and history.fates.get(whole.serial) is some(:split(_))
    } else {
      true
    }
}
