// Converts what was saved while each entry held its own meanings' history.
import server/rules
import server/store
import ./lineage { Standing }
import ./state { database, Entry, MeaningKey, State }

// A meaning was known by its serial, which is its position in `fates`.
type OldFate = current | merged(Int) | split(List<Int>) | withdrawn

pub type OldLineage { fates: List<OldFate> = [], order: List<Int> = [] }
  claim @fates.size <= 1_000
  claim every serial, fate in @fates {
    if fate is :merged(into) { serial < into < @fates.size }
  }
  claim every serial, fate in @fates {
    if fate is :split(parts) {
      every part in parts { serial < part < @fates.size }
    }
  }
  claim every serial in @order { 0 <= serial < @fates.size and @fates[serial] is :current }
  // allow(slow-guard): both lists are short.
  claim every serial, fate in @fates {
    if fate is :current { @order.has(serial) }
  }
  // allow(slow-guard): the same.
  claim every i in 0..@order.size {
    every j in 0..i { @order[i] != @order[j] }
  }

pub OldLineage is store.Row
pub OldLineage is Equal

// This has to end before any request is served. Each change converts whole entries, so a start
// that's cut short leaves the rest for the next.
pub fn run() {
  for ids in batches(database.state()) {
    database.change(rules.no_caller(), (state, _) => for id in ids { convert(edit state, id) })
  }
}

// The ids of the old entries, in groups that are small enough for one change.
fn batches(state: State) -> List<List<Text>> {
  var all = List<List<Text>>(), batch = List<Text>(), rows = 0
  for row in state.entries.all() {
    history = row.value().old_lineage else continue
    batch.push(row.key())
    rows += 1 + history.fates.size
    if rows >= 5_000 {
      all.push(replace(edit batch, []))
      rows = 0
    }
  }

  if not batch.is_empty() { all.push(batch) }
  all
}

fn convert(edit state: State, id: Str) {
  entry = state.entries.get(id) else panic("entries are never removed")
  history = entry.old_lineage else panic("it was converted twice")
  for serial, standing in standings_of(id, history) {
    state.standings.insert(MeaningKey { origin: id, serial }, standing)
  }

  order = history.order.map(serial => MeaningKey { origin: id, serial })
  state.entries.put(id, Entry { ..entry, order, old_lineage: none })
}

// By serial.
fn standings_of(entry: Str, history: OldLineage) -> List<Standing> {
  var standings = List.filled(history.fates.size, Standing { entry, home: none })

  // A meaning only leads to later ones, so those are done first.
  for serial in reverse 0..history.fates.size {
    key = MeaningKey { origin: entry, serial }
    match history.fates[serial] {
      :current => standings[serial].home = key
      :merged(into) => {
        standings[serial].fate = :merged(MeaningKey { origin: entry, serial: into })
        standings[serial].home = standings[into].home
      }
      :split(parts) => {
        standings[serial].fate = :split
        for part in parts { standings[part].split_from = key }
      }
      :withdrawn => standings[serial].fate = :withdrawn
    }
  }

  standings
}
