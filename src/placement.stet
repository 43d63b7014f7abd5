// Where a contribution belongs, in terms of the stored data. None of this runs. The receipts, the
// waiting list, an entry's page and the editions each work it out in their own way, and each claims
// to agree with these definitions, and so with the others.
import ./lineage { home_in }
import ./state { Contribution, MeaningKey, State }

// What clients call a meaning.
pub spec fn id_of(state: State, entry: Text, serial: Int) -> Text? {
  state.meanings.row(MeaningKey { entry, serial })?.id
}

// The serial of the current meaning that `key` leads to, in the same entry.
pub spec fn home_of(state: State, key: MeaningKey) -> Int? {
  entry = try state.entries.row(key.entry)
  home_in(entry.lineage.fates, key.serial)
}

// Whether `key` is in its entry's history.
pub spec fn is_meaning(state: State, key: MeaningKey) -> Bool {
  state.entries.row(key.entry) is some(entry) and 0 <= key.serial < entry.lineage.fates.size
}

// Whether `key` is a meaning that has no home, because of a split or a withdrawal.
pub spec fn needs_choice(state: State, key: MeaningKey) -> Bool {
  is_meaning(state, key) and home_of(state, key) is none
}

pub spec fn waits(state: State, contribution: Contribution) -> Bool {
  not contribution.is_rejected
    and (needs_choice(state, contribution.meaning)
      or (contribution.target is some(target) and needs_choice(state, target)))
}

pub spec fn is_attached(state: State, contribution: Contribution) -> Bool {
  not contribution.is_rejected
    and home_of(state, contribution.meaning) is not none
    and if contribution.target is some(target) { home_of(state, target) is not none } else { true }
}

// Whether the contribution belongs under this current meaning of this entry.
pub spec fn is_attached_to(
  state: State,
  contribution: Contribution,
  entry: Str,
  serial: Int,
) -> Bool {
  is_attached(state, contribution)
    and contribution.meaning.entry == entry
    and home_of(state, contribution.meaning) == serial
}

// Whether it's a cross-reference that's attached to the very meaning that it points at.
pub spec fn points_at_itself(state: State, contribution: Contribution) -> Bool {
  contribution.target is some(target)
    and home_of(state, target) is some(home)
    and is_attached_to(state, contribution, target.entry, home)
}

pub spec fn is_used_in(state: State, region: Str, entry: Text, serial: Int) -> Bool {
  meaning = state.meanings.row(MeaningKey { entry, serial }) else return false
  meaning.regions.is_empty() or any code in meaning.regions { code == region }
}

// The serials of the meanings that a region's edition has for an entry, in their order there.
pub spec fn shown_in(state: State, region: Str, entry_id: Text) -> [Int] {
  entry = state.entries.row(entry_id) else return []
  entry.lineage.order.filter(serial => is_used_in(state, region, entry_id, serial))
}

// The number in a region's edition of the meaning that `key` leads to.
pub spec fn number_in(state: State, region: Str, key: MeaningKey) -> Int? {
  (try shown_in(state, region, key.entry).find(try home_of(state, key))) + 1
}

// The form of the contribution `id`, if it's this region's spelling of a meaning that the region's
// edition has under this entry.
pub spec fn spelling_in(state: State, region: Str, entry: Str, id: Text) -> Text? {
  saved = try state.contributions.row(id)
  :spelling(spelling) = saved.sent.content else return none
  is_shown = is_attached(state, saved) and number_in(state, region, saved.meaning) is not none
  if is_shown and spelling.region == region and saved.meaning.entry == entry {
    spelling.form
  } else {
    none
  }
}

// Whether just the meanings in the entries' histories have a gloss and an id, and each contribution
// is on such meanings. `State.rules` proves that every change keeps this true.
pub spec fn has_no_loose_ends(state: State) -> Bool {
  (every key: MeaningKey {
    is_meaning(state, key) == (state.meanings.row(key) is not none)
  })
    and every id: Text {
      if state.contributions.row(id) is some(saved) {
        is_meaning(state, saved.meaning)
          and if saved.target is some(target) { is_meaning(state, target) } else { true }
      }
    }
}

// No contribution drops out of sight: unless it's rejected, it's either attached or waiting.
pub proof fn nothing_is_stranded(state: State, id: Text) {
  require has_no_loose_ends(state)
  claim if state.contributions.row(id) is some(saved) and not saved.is_rejected {
    is_attached(state, saved) != waits(state, saved)
  }
}
