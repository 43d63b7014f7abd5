// What a meaning has become, by any chain of merges and splits.
import ./lineage { Standings }
import ./state { MeaningKey }

// Whether the merge or the split that retired `earlier` made `later`.
pub spec fn gave_way_to(standings: Standings, earlier: MeaningKey, later: MeaningKey) -> Bool {
  standing = standings.row(earlier) else return false
  match standing.fate {
    :merged(into) => into == later
    :split => standings.row(later) is some(part) and part.split_from == earlier
    :current | :withdrawn => false
  }
}

spec data Steps { count: Int }

spec fn leads_to(standings: Standings, key: MeaningKey, later: MeaningKey, steps: Int) -> Bool {
  decreases steps

  later == key
    or (steps > 0 and any at: MeaningKey {
      gave_way_to(standings, at, later) and leads_to(standings, key, at, steps - 1)
    })
}

// Whether `later` is `key` itself, or came from it.
pub spec fn has_become(standings: Standings, key: MeaningKey, later: MeaningKey) -> Bool {
  any steps: Steps { leads_to(standings, key, later, steps.count) }
}

fn successors(standings: Standings, key: MeaningKey) -> List<MeaningKey> {
  standing = standings.get(key) else return []
  match standing.fate {
    :merged(into) => [into]
    :split => standings.all_with_key(it => it.split_from, key).keys()
    :current | :withdrawn => []
  }
}

// All that `key` has become, whether or not it's still current.
pub fn descendants(standings: Standings, key: MeaningKey) -> Set<MeaningKey> {
  claim every later: MeaningKey { result.has(later) == has_become(standings, key, later) }

  var found = Set.of([key]), pending: List<MeaningKey> = [key]
  while pending.pop() is some(at) {
    for next in successors(standings, at) {
      if found.add(next) { pending.push(next) }
    }
  }

  found
}
