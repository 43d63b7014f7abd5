// Where a contribution belongs, in terms of the stored data. None of this runs. The receipts, the
// waiting list, an entry's page and the editions each work it out in their own way, and each claims
// to agree with these definitions, and so with the others.
import ./descent { has_become }
import ./state { Contribution, MeaningKey, State }

// What clients call a meaning.
pub spec fn id_of(state: State, key: MeaningKey) -> Text? { state.meanings.row(key)?.id }

// The entry that a meaning belongs to.
pub spec fn entry_of(state: State, key: MeaningKey) -> Text? { state.standings.row(key)?.entry }

// The current meaning that `key` leads to.
pub spec fn home_of(state: State, key: MeaningKey) -> MeaningKey? {
  (try state.standings.row(key)).home
}

// Whether `key` is in the history.
pub spec fn is_meaning(state: State, key: MeaningKey) -> Bool {
  state.standings.row(key) is not none
}

// An entry's current meanings, in the order that they're numbered.
pub spec fn numbering(state: State, entry_id: Str) -> [MeaningKey] {
  entry = state.entries.row(entry_id) else return []
  entry.order
}

// Whether `later` is one of the current meanings that `key` has become.
pub spec fn is_candidate(state: State, key: MeaningKey, later: MeaningKey) -> Bool {
  state.is_current(later) and has_become(state.standings, key, later)
}

// Whether `key` is a meaning that has no home, because of a split or a withdrawal.
pub spec fn needs_choice(state: State, key: MeaningKey) -> Bool {
  is_meaning(state, key) and home_of(state, key) is none
}

pub spec fn waits(state: State, contribution: Contribution) -> Bool {
  not contribution.is_rejected
    and (needs_choice(state, contribution.meaning)
      or (contribution.target is some(target) and needs_choice(state, target)))
}

pub spec fn is_attached(state: State, contribution: Contribution) -> Bool {
  not contribution.is_rejected
    and home_of(state, contribution.meaning) is not none
    and if contribution.target is some(target) { home_of(state, target) is not none } else { true }
}

// Whether the contribution belongs under this current meaning of this entry.
pub spec fn is_attached_to(
  state: State,
  contribution: Contribution,
  entry: Str,
  key: MeaningKey,
) -> Bool {
  is_attached(state, contribution)
    and contribution.entry() == entry
    and home_of(state, contribution.meaning) == key
}

// Whether it's a cross-reference that's attached to the very meaning that it points at.
pub spec fn points_at_itself(state: State, contribution: Contribution) -> Bool {
  is_attached(state, contribution)
    and contribution.target is some(target)
    and home_of(state, target) == home_of(state, contribution.meaning)
}

pub spec fn is_used_in(state: State, region: Str, key: MeaningKey) -> Bool {
  meaning = state.meanings.row(key) else return false
  meaning.regions.is_empty() or any code in meaning.regions { code == region }
}

// The meanings that a region's edition has for an entry, in their order there.
pub spec fn shown_in(state: State, region: Str, entry_id: Text) -> [MeaningKey] {
  numbering(state, entry_id).filter(key => is_used_in(state, region, key))
}

// The number of the meaning that `key` leads to, if a region's edition has it under this entry.
pub spec fn number_in(state: State, region: Str, entry_id: Text, key: MeaningKey) -> Int? {
  (try shown_in(state, region, entry_id).find(try home_of(state, key))) + 1
}

// The form of the contribution `id`, if it's this region's spelling of a meaning that the region's
// edition has under this entry.
pub spec fn spelling_in(state: State, region: Str, entry: Text, id: Text) -> Text? {
  saved = try state.contributions.row(id)
  :spelling(spelling) = saved.sent.content else return none
  is_shown =
    is_attached(state, saved) and number_in(state, region, entry, saved.meaning) is not none
  if is_shown and spelling.region == region and saved.entry() == entry {
    spelling.form
  } else {
    none
  }
}

// Whether a meaning's home and entry are those that its fate gives it.
spec fn stands_right(state: State, key: MeaningKey) -> Bool {
  standing = state.standings.row(key) else return true
  state.entries.row(standing.entry) is some(entry)
    and entry.joined_to is none
    and entry.order.has(key) == (standing.fate is :current)
    and match standing.fate {
      :current => standing.home == key
      :merged(into) =>
        entry_of(state, into) == standing.entry and home_of(state, into) == standing.home
      :split | :withdrawn => standing.home is none
    }
    and (if standing.split_from is some(whole) {
      state.standings.row(whole)?.fate == :split
    } else {
      true
    })
    and if standing.home is some(home) { entry.order.has(home) } else { true }
}

// Whether the entries and the history agree. Each current meaning is then in exactly one entry,
// with exactly one number, and no other meaning has any.
pub spec fn is_consistent(state: State) -> Bool {
  (every key: MeaningKey { stands_right(state, key) }) and every id: Text {
    order = numbering(state, id)
    order.all_distinct(key => key) and every key in order { entry_of(state, key) == id }
  }
}

// Whether, besides that, just the meanings in the history have a gloss and an id, and each
// contribution is on such meanings, and filed under its meaning's entry. `State.rules` proves that
// every change keeps this true.
pub spec fn has_no_loose_ends(state: State) -> Bool {
  is_consistent(state)
    and (every key: MeaningKey {
      is_meaning(state, key) == (state.meanings.row(key) is not none)
    })
    and every id: Text {
      if state.contributions.row(id) is some(saved) {
        is_meaning(state, saved.meaning)
          and (saved.is_rejected or entry_of(state, saved.meaning) == saved.entry())
          and if saved.target is some(target) { is_meaning(state, target) } else { true }
      }
    }
}

// No contribution drops out of sight: unless it's rejected, it's either attached or waiting.
pub proof fn nothing_is_stranded(state: State, id: Text) {
  require has_no_loose_ends(state)
  claim if state.contributions.row(id) is some(saved) and not saved.is_rejected {
    is_attached(state, saved) != waits(state, saved)
  }
}
