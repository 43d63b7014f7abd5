// What a meaning has become, and what it came from, by any chain of merges and splits.
import ./lineage { Standings }
import ./state { MeaningKey }

// Whether the merge or the split that retired `earlier` made `later`.
pub spec fn gave_way_to(standings: Standings, earlier: MeaningKey, later: MeaningKey) -> Bool {
  (standings.row(earlier) is some(source) and source.fate == :merged(later))
    or (standings.row(later) is some(part) and part.split_from == earlier)
}

spec data Steps { count: Int }

spec fn leads_to(standings: Standings, key: MeaningKey, later: MeaningKey, steps: Int) -> Bool {
  decreases steps

  (later == key and steps >= 0)
    or (steps > 0 and any at: MeaningKey {
      gave_way_to(standings, at, later) and leads_to(standings, key, at, steps - 1)
    })
}

// Whether `later` is `key` itself, or came from it.
pub spec fn has_become(standings: Standings, key: MeaningKey, later: MeaningKey) -> Bool {
  any steps: Steps { leads_to(standings, key, later, steps.count) }
}

// All that `key` has become, whether or not it's still current.
pub fn descendants(standings: Standings, key: MeaningKey) -> Set<MeaningKey> {
  claim every later: MeaningKey { result.has(later) == has_become(standings, key, later) }

  search(standings, :forward, [key])
}

// All that has become one of `keys`.
pub fn ancestors(standings: Standings, keys: [MeaningKey]) -> Set<MeaningKey> {
  claim every earlier: MeaningKey {
    result.has(earlier) == any key in keys { has_become(standings, earlier, key) }
  }

  search(standings, :back, keys)
}

type Direction = forward | back

// Merges can bring a split's parts together again, so many paths may lead to one meaning. Each is
// visited once.
fn search(standings: Standings, direction: Direction, starts: [MeaningKey]) -> Set<MeaningKey> {
  claim every key: MeaningKey {
    result.has(key) == is_reached(standings, direction, starts, key)
  }

  var found = Set.of(starts), pending = copy starts
  while pending.pop() is some(at) {
    invariant every key in pending { found.has(key) }
    invariant every key: MeaningKey {
      if found.has(key) { is_reached(standings, direction, starts, key) }
    }

    invariant every key: MeaningKey {
      every next: MeaningKey {
        if found.has(key) and is_next(standings, direction, key, next) {
          pending.has(key) or found.has(next)
        }
      }
    }

    spec was_found = found
    spec was_pending = pending
    near = neighbours(standings, direction, at)
    prove every next in near { is_reached(standings, direction, starts, next) } by {
      one_step_more(standings, direction, starts, at, next)
    }

    for done, next in near {
      invariant every key: MeaningKey {
        found.has(key) == (was_found.has(key) or near[..done].has(key))
      }

      invariant every key: MeaningKey {
        pending.has(key) == (was_pending.has(key) or (found.has(key) and not was_found.has(key)))
      }

      if found.add(next) { pending.push(next) }
    }
  }

  prove every key: MeaningKey {
    if is_reached(standings, direction, starts, key) { found.has(key) }
  } by {
    nothing_is_missed(standings, direction, starts, found, key)
  }

  found
}

fn neighbours(standings: Standings, direction: Direction, key: MeaningKey) -> List<MeaningKey> {
  claim every next: MeaningKey { result.has(next) == is_next(standings, direction, key, next) }

  standing = standings.get(key) else panic("a meaning has no history")
  match direction {
    :forward => {
      var successors = standings.all_with_key(it => it.split_from, key).keys()
      if standing.fate is :merged(into) { successors.push(into) }
      successors
    }
    :back => {
      var sources = standings.all_with_key(it => it.merged_into, key).keys()
      if standing.split_from is some(whole) { sources.push(whole) }
      sources
    }
  }
}

// The rest of this file is for the proofs.

spec fn is_next(
  standings: Standings,
  direction: Direction,
  key: MeaningKey,
  next: MeaningKey,
) -> Bool {
  match direction {
    :forward => gave_way_to(standings, key, next)
    :back => gave_way_to(standings, next, key)
  }
}

spec fn is_reached(
  standings: Standings,
  direction: Direction,
  starts: [MeaningKey],
  key: MeaningKey,
) -> Bool {
  any start in starts {
    match direction {
      :forward => has_become(standings, start, key)
      :back => has_become(standings, key, start)
    }
  }
}

proof fn has_a_chain(standings: Standings, key: MeaningKey, later: MeaningKey, steps: Steps) {
  require leads_to(standings, key, later, steps.count)
  claim has_become(standings, key, later)
}

pub proof fn is_itself(standings: Standings, key: MeaningKey) {
  claim has_become(standings, key, key)
}

pub proof fn chain_grows_at_end(
  standings: Standings,
  key: MeaningKey,
  at: MeaningKey,
  later: MeaningKey,
) {
  require has_become(standings, key, at), gave_way_to(standings, at, later)
  claim has_become(standings, key, later)

  prove every steps: Steps {
    if leads_to(standings, key, at, steps.count) { has_become(standings, key, later) }
  } by {
    has_a_chain(standings, key, later, Steps { count: steps.count + 1 })
  }
}

proof fn chain_grows_at_start(
  standings: Standings,
  earlier: MeaningKey,
  key: MeaningKey,
  later: MeaningKey,
  steps: Int,
) {
  require gave_way_to(standings, earlier, key), leads_to(standings, key, later, steps)
  claim has_become(standings, earlier, later)
  decreases steps

  if later == key {
    chain_grows_at_end(standings, earlier, earlier, key)
  } else {
    prove every at: MeaningKey {
      if gave_way_to(standings, at, later) and leads_to(standings, key, at, steps - 1) {
        has_become(standings, earlier, later)
      }
    } by {
      chain_grows_at_start(standings, earlier, key, at, steps - 1)
    }
  }
}

proof fn one_step_more(
  standings: Standings,
  direction: Direction,
  starts: [MeaningKey],
  key: MeaningKey,
  next: MeaningKey,
) {
  require is_reached(standings, direction, starts, key), is_next(standings, direction, key, next)
  claim is_reached(standings, direction, starts, next)

  if direction is :forward {
    prove every start in starts {
      if has_become(standings, start, key) { has_become(standings, start, next) }
    } by {
      chain_grows_at_end(standings, start, key, next)
    }
  } else {
    prove every start in starts {
      every steps: Steps {
        if leads_to(standings, key, start, steps.count) { has_become(standings, next, start) }
      }
    } by {
      chain_grows_at_start(standings, next, key, start, steps.count)
    }
  }
}

// What every merge and split passes on is passed along a whole chain.
pub proof fn is_inherited(
  standings: Standings,
  test: fn(MeaningKey) -> Bool,
  key: MeaningKey,
  later: MeaningKey,
) {
  require is_passed_on(standings, test), test(key), has_become(standings, key, later)
  claim test(later)

  prove every steps: Steps {
    if leads_to(standings, key, later, steps.count) { test(later) }
  } by {
    is_inherited_in(standings, test, key, later, steps.count)
  }
}

pub spec fn is_passed_on(standings: Standings, test: fn(MeaningKey) -> Bool) -> Bool {
  every earlier: MeaningKey {
    every later: MeaningKey {
      if test(earlier) and gave_way_to(standings, earlier, later) { test(later) }
    }
  }
}

proof fn is_inherited_in(
  standings: Standings,
  test: fn(MeaningKey) -> Bool,
  key: MeaningKey,
  later: MeaningKey,
  steps: Int,
) {
  require is_passed_on(standings, test), test(key), leads_to(standings, key, later, steps)
  claim test(later)
  decreases steps

  if later != key {
    prove every at: MeaningKey {
      if leads_to(standings, key, at, steps - 1) { test(at) }
    } by {
      is_inherited_in(standings, test, key, at, steps - 1)
    }
  }
}

proof fn nothing_is_missed(
  standings: Standings,
  direction: Direction,
  starts: [MeaningKey],
  found: Set<MeaningKey>,
  key: MeaningKey,
) {
  require is_reached(standings, direction, starts, key), every start in starts { found.has(start) }
  require every at: MeaningKey {
    every next: MeaningKey {
      if found.has(at) and is_next(standings, direction, at, next) { found.has(next) }
    }
  }

  claim found.has(key)

  if direction is :forward {
    prove every start in starts {
      if has_become(standings, start, key) { found.has(key) }
    } by {
      is_inherited(standings, at => found.has(at), start, key)
    }
  } else if not found.has(key) {
    prove every start in starts {
      if has_become(standings, key, start) { not found.has(start) }
    } by {
      is_inherited(standings, at => not found.has(at), key, start)
    }
  }
}

// A meaning whose successors have none of their own has become just those.
pub proof fn ends_at(standings: Standings, key: MeaningKey, successors: [MeaningKey]) {
  require every later: MeaningKey { gave_way_to(standings, key, later) == successors.has(later) }
  require every successor in successors {
    every later: MeaningKey { not gave_way_to(standings, successor, later) }
  }

  claim every later: MeaningKey {
    has_become(standings, key, later) == (later == key or successors.has(later))
  }

  is_itself(standings, key)
  prove every later in successors { has_become(standings, key, later) } by {
    chain_grows_at_end(standings, key, key, later)
  }

  prove every later: MeaningKey {
    if has_become(standings, key, later) { later == key or successors.has(later) }
  } by {
    is_inherited(standings, at => at == key or successors.has(at), key, later)
  }
}

// Adding to the history breaks no chain.
pub proof fn chains_stay(before: Standings, after: Standings, key: MeaningKey, later: MeaningKey) {
  require has_become(before, key, later)
  require every a: MeaningKey {
    every b: MeaningKey {
      if gave_way_to(before, a, b) { gave_way_to(after, a, b) }
    }
  }

  claim has_become(after, key, later)

  prove every a: MeaningKey {
    every b: MeaningKey {
      if has_become(after, key, a) and gave_way_to(before, a, b) { has_become(after, key, b) }
    }
  } by {
    chain_grows_at_end(after, key, a, b)
  }

  is_inherited(before, at => has_become(after, key, at), key, later)
}
