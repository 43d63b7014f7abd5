// A split in which one part may keep the meaning's contributions.
//
// The history is that of any other split, so late work still waits. What's already there is moved
// to the keeping part, as if the editor had chosen that for each. What's for a region that doesn't
// use the part is left to wait, since it would be in no edition there.
import error
import json { Json }
import server/saved_state { Tx }
import ./fields { Prose }
import ./lineage { adds, is_split, redirects }
import ./meanings { NewMeaning, RegionCodes }
import ./placement {
  entry_of, has_end_in, has_no_loose_ends, home_of, is_attached, is_foreign_to, is_meaning,
  points_at_itself, waits,
}
import ./state { Contribution, is_kept, max_contributions_per_entry, MeaningKey, State }

// Other writers wait while a split saves these again. An entry has at most 5,000 contributions, so
// it takes cross-references from other entries to pass this.
const max_material = 10_000

pub data Part is Json { gloss: Prose, regions: RegionCodes?, keeps: Bool = false }

pub type Parts = List<Part>
  where 2 <= it.size <= 100, it.count(part => part.keeps) <= 1, "can have only one part that keeps"

// Returns the new meanings. A failure discards the change.
pub fn split(edit state: State, edit tx: Tx, key: MeaningKey, parts: Parts) -> List<MeaningKey> {
  // The history and the numbering are those of any split.
  claim if succeeds {
    result.size == parts.size and is_split(old state, state, key, result)
  }

  claim if succeeds and has_no_loose_ends(old state) { has_no_loose_ends(state) }

  claim if not parts.any(part => part.keeps) {
    identical(state.contributions, old state.contributions)
  }

  claim if succeeds and has_no_loose_ends(old state) {
    every at, part in parts {
      if part.keeps {
        keeps_all(old state, state, key, result[at])
          and leaves_others_empty(state, result, result[at])
          and does_no_harm(old state, state, key, result[at])
      }
    }
  }

  // This is what `State.rules` needs, whatever was stored.
  claim if succeeds {
    only_keeps(old state, state) and changes_fit(old state, state)
  }

  described = parts.map(part => NewMeaning { gloss: part.gloss, regions: part.regions })
  keeper = parts.find_where(part => part.keeps)
    else return meanings.split(edit state, edit tx, key, described)

  // These have to be found first, since the split takes their home away.
  sources = lineage.led_to(state, meanings.entry(state, key), [key])
  added = meanings.split(edit state, edit tx, key, described)
  spec divided = state
  hand_over(edit state, sources, added[keeper])
  prove every at, part in parts { part.keeps == (at == keeper) } by {
    only_one_keeps(parts, keeper, at)
  }

  prove if has_no_loose_ends(old state) {
    keeps_all(old state, state, key, added[keeper])
      and leaves_others_empty(state, added, added[keeper])
      and does_no_harm(old state, state, key, added[keeper])
  } by {
    handing_over_keeps(old state, divided, state, key, sources, added, added[keeper])
  }

  added
}

// Moves to `part` each end that's on one of the `sources`, of the contributions that suit it.
fn hand_over(edit state: State, sources: [MeaningKey], part: MeaningKey) {
  claim if succeeds {
    every id: Text {
      is_handed_over(old state, id, sources, part, state.contributions.row(id))
    }
  }

  claim if succeeds { changes_fit(old state, state) }

  material = meanings.contributions_up_to(state, sources, max_material) else fail error.conflict(
    "a part can keep at most 10,000 contributions",
    code: "too_many_to_keep",
  )

  (ids, is_source) = (material.keys(), Set.of(sources))
  for done, id in ids {
    invariant every other: Text {
      if ids[..done].has(other) {
        is_handed_over(old state, other, sources, part, state.contributions.row(other))
      } else {
        state.contributions.row(other) == (old state).contributions.row(other)
      }
    }

    invariant changes_fit(old state, state)

    var contribution = state.contributions.get(id) else panic("it was just listed")
    if is_source.has(contribution.meaning) {
      contribution.meaning = part
      contribution.file_under(meanings.entry(state, part))
    }

    if contribution.target is some(target) and is_source.has(target) { contribution.target = part }
    if state.is_self_reference(contribution) or not state.fits_its_region(contribution) { continue }
    state.revise_contribution(id, contribution)
    if state.is_overfull(contribution.entry()) { panic("what's kept stays in its entry") }
  }
}

// The rest of this file is for the claims above.

// Whether `part` has each end that led to `whole`, except for other regions' material, and nothing
// else has happened to any contribution.
spec fn keeps_all(before: State, after: State, whole: MeaningKey, part: MeaningKey) -> Bool {
  every id: Text {
    if before.contributions.row(id) is some(was)
        and not was.is_rejected
        and not points_at_itself(before, was)
        and not is_foreign_to(after, was, part) {
      after.contributions.row(id) is some(now)
        and is_moved(was, now, part, end => home_of(before, end) == whole)
    } else {
      after.contributions.row(id) == before.contributions.row(id)
    }
  }
}

// Whether `now` is `was`, with `part` in place of each end that goes there.
spec fn is_moved(
  was: Contribution,
  now: Contribution,
  part: MeaningKey,
  goes: fn(MeaningKey) -> Bool,
) -> Bool {
  now.sent == was.sent
    and now.received_at == was.received_at
    and now.is_rejected == was.is_rejected
    and now.meaning == (if goes(was.meaning) { part } else { was.meaning })
    and now.target
      == if was.target is some(target) and goes(target) { some(part) } else { was.target }
}

// Whether all that waited still does, and the only others that do were on `whole`, and either
// pointed at themselves or are for a region that doesn't use `part`.
spec fn does_no_harm(before: State, after: State, whole: MeaningKey, part: MeaningKey) -> Bool {
  every id: Text {
    if before.contributions.row(id) is some(was) {
      is_left = is_attached(before, was)
        and home_of(before, was.meaning) == whole
        and (points_at_itself(before, was) or is_foreign_to(after, was, part))

      after.contributions.row(id) is some(now)
        and waits(after, now) == (waits(before, was) or is_left)
    }
  }
}

// Whether no contribution is on any of the `parts` but the `keeper`, or points at one.
spec fn leaves_others_empty(state: State, parts: [MeaningKey], keeper: MeaningKey) -> Bool {
  every part in parts {
    part == keeper or every id: Text {
      if state.contributions.row(id) is some(saved) {
        home_of(state, saved.meaning) != part
          and if saved.target is some(target) { home_of(state, target) != part } else { true }
      }
    }
  }
}

// Whether `now` is what `hand_over` should make of the contribution `id`.
spec fn is_handed_over(
  before: State,
  id: Text,
  sources: [MeaningKey],
  part: MeaningKey,
  now: Contribution?,
) -> Bool {
  was = before.contributions.row(id) else return now is none
  home = home_of(before, if sources.has(was.meaning) { part } else { was.meaning })
  would_meet = home is not none
    and was.target is some(target)
    and home_of(before, if sources.has(target) { part } else { target }) == home

  if has_end_in(before, id, sources) and not would_meet and not is_foreign_to(before, was, part) {
    now is some(later)
      and is_moved(was, later, part, end => sources.has(end))
      and if sources.has(was.meaning) {
        entry_of(before, part) == later.entry()
      } else {
        was.entry() == later.entry()
      }
  } else {
    now == was
  }
}

// Whether each contribution that has changed was kept, suits its part and doesn't point at itself.
spec fn only_keeps(before: State, after: State) -> Bool {
  every id: Text {
    after.contributions.row(id) == before.contributions.row(id)
      or (before.contributions.row(id) is some(was)
        and after.contributions.row(id) is some(now)
        and now.sent == was.sent
        and is_kept(before, after, was, now)
        and not is_foreign_to(after, now, now.meaning)
        and not points_at_itself(after, now))
  }
}

// Whether each contribution that has changed is in an entry that has room for it.
spec fn changes_fit(before: State, after: State) -> Bool {
  every id: Text {
    if after.contributions.row(id) is some(now) and before.contributions.row(id) != now {
      after.contributions.rows_with(it => it.entry, now.entry()).size()
        <= max_contributions_per_entry
    }
  }
}

proof fn only_one_keeps(parts: [Part], keeper: Int, at: Int) {
  require parts.count(part => part.keeps) <= 1,
    0 <= keeper < parts.size,
    0 <= at < parts.size,
    parts[keeper].keeps
  claim parts[at].keeps == (at == keeper)
}

// `divided` is the dictionary between the split and the handing over.
proof fn handing_over_keeps(
  before: State,
  divided: State,
  after: State,
  whole: MeaningKey,
  sources: [MeaningKey],
  added: [MeaningKey],
  part: MeaningKey,
) {
  require has_no_loose_ends(before), added.has(part), before.is_current(whole)
  require entry_of(before, whole) is some(entry_id)
    and adds(before, divided, entry_id, added)
    and redirects(before, divided, entry_id, [whole], none)
    and every key: MeaningKey {
      sources.has(key) == (entry_of(before, key) == entry_id and home_of(before, key) == whole)
    }

  require identical(divided.contributions, before.contributions),
    identical(after.standings, divided.standings),
    identical(after.meanings, divided.meanings)
  require every id: Text {
    is_handed_over(divided, id, sources, part, after.contributions.row(id))
  }

  claim keeps_all(before, after, whole, part)
  claim does_no_harm(before, after, whole, part)
  claim leaves_others_empty(after, added, part)

  prove every key: MeaningKey { sources.has(key) == (home_of(before, key) == whole) }
  prove every key: MeaningKey {
    if is_meaning(before, key) {
      home_of(divided, key) == (if sources.has(key) { none } else { home_of(before, key) })
        and every other in added { home_of(divided, key) != other }
    }
  }
}
