// test/old_data.py opens a real data folder. These try many more histories.
import ./lineage

type Step = add | merge(u8, u8) | split(u8) | withdraw(u8) | reverse_order
type Steps = List<Step> where it.size <= 40

fn key(serial: Int) -> MeaningKey { MeaningKey { origin: "yaku", serial } }

fn serials(keys: [MeaningKey]) -> List<Int> { keys.map(each_key => each_key.serial) }

fn order_in(state: State) -> List<MeaningKey> {
  (state.entries.get("yaku") else panic("it was added")).order
}

// Edits the entry, and writes in `fates` what the earlier version would have.
fn take_step(edit state: State, edit fates: List<OldFate>, step: Step) {
  order = order_in(state)
  match if order.is_empty() { Step.add } else { step } {
    :add => { _ = lineage.add(edit state, "yaku") }
    :merge(a, b) => {
      sources = [a, b].map(n => order[Int(n) % order.size])
      into = lineage.merge(edit state, "yaku", sources)
      for source in sources { fates[source.serial] = :merged(into.serial) }
    }
    :split(n) => {
      whole = order[Int(n) % order.size]
      fates[whole.serial] = :split(serials(lineage.split(edit state, whole, 3)))
    }
    :withdraw(n) => {
      meaning = order[Int(n) % order.size]
      lineage.withdraw(edit state, meaning)
      fates[meaning.serial] = :withdrawn
    }
    :reverse_order => lineage.renumber(edit state, "yaku", order.reversed())
  }

  fates.grow_to(state.standings.size(), :current)
}

test "an old entry becomes just what the same edits would make today" (steps: Steps) {
  var today = State(), fates = List<OldFate>()
  today.entries.put("yaku", Entry { headword: "yaku" })
  for step in steps { take_step(edit today, edit fates, step) }

  var converted = State()
  old_lineage = OldLineage { fates, order: serials(order_in(today)) }
  converted.entries.put("yaku", Entry { headword: "yaku", old_lineage })
  convert(edit converted, "yaku")
  expect converted.entries.all().to_list() == today.entries.all().to_list()
  expect converted.standings.all().to_list() == today.standings.all().to_list()
}

test "a start that was cut short leaves just the rest for the next" {
  var state = State()
  old_lineage = OldLineage { fates: List.filled(999, :withdrawn) }
  for i in 0..7 {
    state.entries.put("{i}", Entry { headword: "yaku", old_lineage })
  }

  expect batches(state) == [["0", "1", "2", "3", "4"], ["5", "6"]]

  for id in batches(state)[0] { convert(edit state, id) }
  expect batches(state) == [["5", "6"]]
}
