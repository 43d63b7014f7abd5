// What a meaning has become, and what it came from, by any chain of merges and splits.
import ./lineage { Standings }
import ./state { MeaningKey }

// Whether the merge or the split that retired `earlier` made `later`.
pub spec fn gave_way_to(standings: Standings, earlier: MeaningKey, later: MeaningKey) -> Bool {
  (standings.row(earlier) is some(source) and source.fate == :merged(later))
    or (standings.row(later) is some(part) and part.split_from == earlier)
}

spec data Steps { count: Int }

spec fn leads_to(standings: Standings, key: MeaningKey, later: MeaningKey, steps: Int) -> Bool {
  decreases steps

  later == key
    or (steps > 0 and any at: MeaningKey {
      gave_way_to(standings, at, later) and leads_to(standings, key, at, steps - 1)
    })
}

// Whether `later` is `key` itself, or came from it.
pub spec fn has_become(standings: Standings, key: MeaningKey, later: MeaningKey) -> Bool {
  any steps: Steps { leads_to(standings, key, later, steps.count) }
}

// All that `key` has become, whether or not it's still current.
pub fn descendants(standings: Standings, key: MeaningKey) -> Set<MeaningKey> {
  claim every later: MeaningKey { result.has(later) == has_become(standings, key, later) }

  search(standings, :forward, [key])
}

// All that has become one of `keys`.
pub fn ancestors(standings: Standings, keys: [MeaningKey]) -> Set<MeaningKey> {
  claim every earlier: MeaningKey {
    result.has(earlier) == any key in keys { has_become(standings, earlier, key) }
  }

  search(standings, :back, keys)
}

type Direction = forward | back

// Merges can bring a split's parts together again, so many paths may lead to one meaning. Each is
// visited once.
fn search(standings: Standings, direction: Direction, starts: [MeaningKey]) -> Set<MeaningKey> {
  var found = Set.of(starts), pending = copy starts
  while pending.pop() is some(at) {
    for next in neighbours(standings, direction, at) {
      if found.add(next) { pending.push(next) }
    }
  }

  found
}

fn neighbours(standings: Standings, direction: Direction, key: MeaningKey) -> List<MeaningKey> {
  standing = standings.get(key) else panic("a meaning has no history")
  match direction {
    :forward => {
      var successors = standings.all_with_key(it => it.split_from, key).keys()
      if standing.fate is :merged(into) { successors.push(into) }
      successors
    }
    :back => {
      var sources = standings.all_with_key(it => it.merged_into, key).keys()
      if standing.split_from is some(whole) { sources.push(whole) }
      sources
    }
  }
}
