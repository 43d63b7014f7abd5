// Where a contribution belongs, in terms of the stored data. None of this runs. The receipts, the
// waiting list, an entry's page and the editions each work it out in their own way, and each claims
// to agree with these definitions, and so with the others.
import ./descent { chain_grows_at_end, chains_stay, has_become, is_inherited }
import ./state { Contribution, MeaningKey, State }

// What clients call a meaning.
pub spec fn id_of(state: State, key: MeaningKey) -> Text? { state.meanings.row(key)?.id }

// The entry that a meaning belongs to.
pub spec fn entry_of(state: State, key: MeaningKey) -> Text? { state.standings.row(key)?.entry }

// The current meaning that `key` leads to.
pub spec fn home_of(state: State, key: MeaningKey) -> MeaningKey? {
  (try state.standings.row(key)).home
}

// Whether `key` is in the history.
pub spec fn is_meaning(state: State, key: MeaningKey) -> Bool {
  state.standings.row(key) is not none
}

// An entry's current meanings, in the order that they're numbered.
pub spec fn numbering(state: State, entry_id: Str) -> [MeaningKey] {
  entry = state.entries.row(entry_id) else return []
  entry.order
}

// Whether the entry exists, and hasn't been joined to another.
pub spec fn is_open(state: State, entry_id: Str) -> Bool {
  state.entries.row(entry_id) is some(entry) and entry.joined_to is none
}

// Whether `later` is one of the current meanings that `key` has become.
pub spec fn is_candidate(state: State, key: MeaningKey, later: MeaningKey) -> Bool {
  state.is_current(later) and has_become(state.standings, key, later)
}

// Whether `key` is a meaning that has no home, because of a split or a withdrawal.
pub spec fn needs_choice(state: State, key: MeaningKey) -> Bool {
  is_meaning(state, key) and home_of(state, key) is none
}

pub spec fn waits(state: State, contribution: Contribution) -> Bool {
  not contribution.is_rejected
    and (needs_choice(state, contribution.meaning)
      or (contribution.target is some(target) and needs_choice(state, target)))
}

pub spec fn is_attached(state: State, contribution: Contribution) -> Bool {
  not contribution.is_rejected
    and home_of(state, contribution.meaning) is not none
    and if contribution.target is some(target) { home_of(state, target) is not none } else { true }
}

// Whether the contribution belongs under this current meaning of this entry.
pub spec fn is_attached_to(
  state: State,
  contribution: Contribution,
  entry: Str,
  key: MeaningKey,
) -> Bool {
  is_attached(state, contribution)
    and contribution.entry() == entry
    and home_of(state, contribution.meaning) == key
}

// Whether it's a cross-reference that's attached to the very meaning that it points at.
pub spec fn points_at_itself(state: State, contribution: Contribution) -> Bool {
  is_attached(state, contribution)
    and contribution.target is some(target)
    and home_of(state, target) == home_of(state, contribution.meaning)
}

// Whether the contribution `id` has one of these meanings at either end, and isn't rejected.
pub spec fn has_end_in(state: State, id: Str, keys: [MeaningKey]) -> Bool {
  saved = state.contributions.row(id) else return false
  not saved.is_rejected
    and (keys.has(saved.meaning) or (saved.target is some(target) and keys.has(target)))
}

pub spec fn is_used_in(state: State, region: Str, key: MeaningKey) -> Bool {
  meaning = state.meanings.row(key) else return false
  meaning.regions.is_empty() or any code in meaning.regions { code == region }
}

// Whether it's a spelling or an example that names a region which doesn't use the meaning `key`.
pub spec fn is_foreign_to(state: State, contribution: Contribution, key: MeaningKey) -> Bool {
  match contribution.sent.content {
    :spelling(spelling) => not is_used_in(state, spelling.region, key)
    :example(example) => example.region is some(region) and not is_used_in(state, region, key)
    :reference(_) => false
  }
}

// The meanings that a region's edition has for an entry, in their order there.
pub spec fn shown_in(state: State, region: Str, entry_id: Text) -> [MeaningKey] {
  numbering(state, entry_id).filter(key => is_used_in(state, region, key))
}

// The number of the meaning that `key` leads to, if a region's edition has it under this entry.
pub spec fn number_in(state: State, region: Str, entry_id: Text, key: MeaningKey) -> Int? {
  (try shown_in(state, region, entry_id).find(try home_of(state, key))) + 1
}

// The form of the contribution `id`, if it's this region's spelling of a meaning that the region's
// edition has under this entry.
pub spec fn spelling_in(state: State, region: Str, entry: Text, id: Text) -> Text? {
  saved = try state.contributions.row(id)
  :spelling(spelling) = saved.sent.content else return none
  is_shown =
    is_attached(state, saved) and number_in(state, region, entry, saved.meaning) is not none
  if is_shown and spelling.region == region and saved.entry() == entry {
    spelling.form
  } else {
    none
  }
}

// Whether a meaning's home and entry are those that its fate gives it.
pub spec fn stands_right(state: State, key: MeaningKey) -> Bool {
  standing = state.standings.row(key) else return true
  state.entries.row(standing.entry) is some(entry)
    and entry.joined_to is none
    and entry.order.has(key) == (standing.fate is :current)
    and match standing.fate {
      :current => standing.home == key
      :merged(into) =>
        entry_of(state, into) == standing.entry and home_of(state, into) == standing.home
      :split | :withdrawn => standing.home is none
    }
    and (if standing.split_from is some(whole) {
      state.standings.row(whole)?.fate == :split
    } else {
      true
    })
    and if standing.home is some(home) { entry.order.has(home) } else { true }
}

// Whether the entries and the history agree. Each current meaning is then in exactly one entry,
// with exactly one number, and no other meaning has any.
pub spec fn is_consistent(state: State) -> Bool {
  (every key: MeaningKey { stands_right(state, key) }) and every id: Text {
    order = numbering(state, id)
    order.all_distinct(key => key) and every key in order { entry_of(state, key) == id }
  }
}

// Whether, besides that, just the meanings in the history have a gloss and an id, and each
// contribution is on such meanings, and filed under its meaning's entry. `State.rules` proves that
// every change keeps this true.
pub spec fn has_no_loose_ends(state: State) -> Bool {
  is_consistent(state)
    and (every key: MeaningKey {
      is_meaning(state, key) == (state.meanings.row(key) is not none)
    })
    and every id: Text {
      if state.contributions.row(id) is some(saved) {
        is_meaning(state, saved.meaning)
          and (saved.is_rejected or entry_of(state, saved.meaning) == saved.entry())
          and if saved.target is some(target) { is_meaning(state, target) } else { true }
      }
    }
}

// No contribution drops out of sight: unless it's rejected, it's either attached or waiting.
pub proof fn nothing_is_stranded(state: State, id: Text) {
  require has_no_loose_ends(state)
  claim if state.contributions.row(id) is some(saved) and not saved.is_rejected {
    is_attached(state, saved) != waits(state, saved)
  }

  // If it's attached, it's filed under the entry that numbers its home.
  claim if state.contributions.row(id) is some(saved) and is_attached(state, saved) {
    home_of(state, saved.meaning) is some(home) and numbering(state, saved.entry()).has(home)
  }
}

pub proof fn a_current_meaning_has_one_place(
  state: State,
  key: MeaningKey,
  entry_id: Text,
  other_id: Text,
  position: Int,
  other: Int,
) {
  require is_consistent(state)
  claim state.is_current(key)
    == (entry_of(state, key) is some(id) and numbering(state, id).has(key))
  claim if numbering(state, entry_id).get(position) == key
      and numbering(state, other_id).get(other) == key {
    entry_id == other_id and position == other
  }
}

// Whether what was retired is as it was, and no meaning has other sources.
pub spec fn continues(before: State, after: State) -> Bool {
  every key: MeaningKey {
    if before.standings.row(key) is some(was) {
      after.standings.row(key) is some(now)
        and now.split_from == was.split_from
        and (was.fate is :current or now.fate == was.fate)
    }
  }
}

// Whether one change took `before` to `after`, as the rules on history and homes allow.
pub spec fn is_step(before: State, after: State) -> Bool {
  continues(before, after) and every key: MeaningKey {
    if is_meaning(before, key) {
      after.is_next_home(home_of(before, key), home_of(after, key))
    } else {
      not is_meaning(after, key) or starts_right(before, after, key)
    }
  }
}

// Whether a new meaning is its own home, and isn't one more part of an earlier split.
spec fn starts_right(before: State, after: State, key: MeaningKey) -> Bool {
  added = after.standings.row(key) else return false
  added.home == key
    and if added.split_from is some(whole) { before.is_current(whole) } else { true }
}

// However the dictionary is edited from now on, the history never makes an editor's choice for
// them, and never pulls apart meanings that share a home.
pub proof fn later_edits_never_guess(before: State, after: State, a: MeaningKey, b: MeaningKey) {
  require is_step(before, after), is_consistent(after), is_meaning(before, a), is_meaning(before, b)
  claim if home_of(before, a) is none { home_of(after, a) is none }
  claim if home_of(before, a) == home_of(before, b) { home_of(after, a) == home_of(after, b) }
}

// Whether each meaning has become its home. That's so of a new dictionary, which has none.
pub spec fn homes_are_related(state: State) -> Bool {
  every key: MeaningKey {
    if home_of(state, key) is some(home) { has_become(state.standings, key, home) }
  }
}

// A contribution never lands on an unrelated meaning.
pub proof fn homes_stay_related(before: State, after: State) {
  require homes_are_related(before), is_step(before, after)
  claim homes_are_related(after)

  prove every key: MeaningKey {
    if home_of(after, key) is some(home) { has_become(after.standings, key, home) }
  } by {
    if home_of(before, key) is some(was) and home_of(after, key) is some(now) {
      chains_stay(before.standings, after.standings, key, was)
      if now != was { chain_grows_at_end(after.standings, key, was, now) }
    }
  }
}

// A contribution is only attached if there's no other current meaning that it could have gone to.
pub proof fn a_home_is_the_only_descendant(state: State, key: MeaningKey, later: MeaningKey) {
  require is_consistent(state), homes_are_related(state), state.is_current(later)
  claim if home_of(state, key) is some(home) {
    has_become(state.standings, key, later) == (later == home)
  }

  if home_of(state, key) is some(home) and has_become(state.standings, key, later) {
    is_inherited(state.standings, at => home_of(state, at) == home, key, later)
  }
}
