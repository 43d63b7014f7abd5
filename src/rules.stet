// The rules that every change to the stored data has to obey, whichever route made it. If one is
// broken, nothing is saved.
//
// Every rule is tested as the server runs. One that has `keeps_rule` and a `proved require` is also
// proved, so no route can break it.
part of state

pub State is saved_state.Stored {
  keeps_members = true

  fn add_to_change(before: State, edit after: State, edit _tx: Tx) {
    if may_alter_an_edition(before, after) and not is_upgrade(before, after) { after.revision += 1 }
  }

  fn rules(before: State, after: State, edit tx: Tx) {
    // The rules would refuse an upgrade, which has no caller and adds meanings that are already
    // retired. Skipping them is safe, since it only puts the saved history in a new form, and
    // `upgrade.convert_all` proves that consistent. No route's change looks like one, since every
    // entry is converted before a request is served, and none is ever made old again.
    if is_upgrade(before, after) { return }

    enforce_rights(before, after, edit tx)
    enforce_history(before, after, edit tx)
    enforce_content(before, after, edit tx)
    enforce_moves(before, after, edit tx)
    enforce_limits(before, after, edit tx)

    // The tests of these rules skip this proof, and no route may.
    if not tx.skips_proof {
      proved require if has_no_loose_ends(before) { has_no_loose_ends(after) }
      proved require if is_consistent(before) { is_consistent(after) and is_step(before, after) }
    }
  }
}

pub proof fn a_new_dictionary_has_no_loose_ends() {
  claim has_no_loose_ends(State {}) and homes_are_related(State {})
}

// Whether this change converts an entry that an earlier version saved.
fn is_upgrade(before: State, after: State) -> Bool {
  after.entries.total_change(before.entries, upgrade.one_if_old) < 0
}

inline fn may_alter_an_edition(before: State, after: State) -> Bool {
  after.alphabet != before.alphabet
    or not is_unchanged(before.entries, after.entries)
    or not is_unchanged(before.meanings, after.meanings)
    or not is_unchanged(before.standings, after.standings)
    or not is_unchanged(before.contributions, after.contributions)
}

// Whether no row was added, edited or removed. Unlike `==`, this only reads the change's edits.
inline fn is_unchanged<K: SavedKey, V: Copy + Owned + Equal, In: Place<V>, By: Indexes<K, V>>(
  before: store.Table<K, V, In, By>,
  after: store.Table<K, V, In, By>,
) -> Bool {
  after.all_changes(before, (_, _, _) => false)
}

// Who may change what.
inline fn enforce_rights(before: State, after: State, edit tx: Tx) {
  // A new table won't compile until it's listed here.
  State { revision: _, alphabet, regions, entries, meanings, standings, contributions } = after

  only_editors = Role.editor.is_held_by(tx.role)
    or (alphabet == before.alphabet
      and is_unchanged(before.regions, regions)
      and is_unchanged(before.entries, entries)
      and is_unchanged(before.meanings, meanings)
      and is_unchanged(before.standings, standings)
      and contributions.all_old_rows(before.contributions, _ => false)
      and contributions.all_new_values(
        before.contributions,
        row => row.target,
        target => target is none,
      ))

  tx.guard_rule("only an editor changes the dictionary", only_editors)

  // This reads the roles as the change leaves them. main.stet claims that no account is closed.
  admin_remains = tx.members.new_roles().all(new => Role.admin.is_held_by(new.role))
    or (tx.members.get(tx.user_id) is some(caller) and Role.admin.is_held_by(caller.role))
  tx.guard_rule("whoever lowers a role is still an admin", admin_remains)

  by_its_author = contributions.all_new_values(
    before.contributions,
    contribution => contribution.sent.author,
    author => author == tx.user_id and Role.contributor.is_held_by(tx.role),
  )

  tx.guard_rule("a contributor adds only their own work", by_its_author)
}

// Work that's still offline may name any region or meaning that there has ever been, and has to
// find where that leads.
inline fn enforce_history(before: State, after: State, edit tx: Tx) {
  State { regions, entries, meanings, standings, .. } = after

  regions_stay = regions.all_changes(before.regions, (_, _, region) => region is not none)
  held_regions_stay = tx.keeps_rule("a region is never removed", regions_stay)
  proved require held_regions_stay

  history_grows = entries.all_changes(before.entries, (_, _, now) => now is not none)
    and standings.all_changes(before.standings, (_, was, now) => {
      later = now else return false
      earlier = was else return true
      later.split_from == earlier.split_from
        and (earlier.fate is :current or later.fate == earlier.fate)
    })

  held_history_grows = tx.keeps_rule("an entry's history is only added to", history_grows)
  proved require held_history_grows

  joins_are_final = entries.all_changes(before.entries, (_, was, _) => {
    earlier = was else return true
    earlier.joined_to is none
  })

  held_joins_are_final = tx.keeps_rule("a joined entry never changes", joins_are_final)
  proved require held_joins_are_final

  homes_follow = standings.all_changes(before.standings, (key, was, now) => {
    later = now else return true
    if was is some(earlier) {
      after.is_next_home(earlier.home, later.home)
    } else {
      later.home == key
    }
  })

  tx.guard_rule("a home only changes when that meaning is retired", homes_follow)

  nothing_travels = standings.all_changes(before.standings, (_, was, now) => {
    was is none or now?.entry == was?.entry
  })

  only_travels = standings.all_changes(before.standings, (_, was, now) => {
    (some(earlier), some(later)) = (was, now) else return false
    later.fate == earlier.fate and later.home == earlier.home
  })

  homes_travel = nothing_travels or only_travels
  held_homes_travel = tx.keeps_rule("travel changes no meaning's home", homes_travel)
  proved require held_homes_travel

  ids_stay =
    meanings.all_changes(before.meanings, (_, was, now) => was is none or now?.id == was?.id)
  held_ids_stay = tx.keeps_rule("a meaning keeps its id for good", ids_stay)
  proved require held_ids_stay
}

// What's sent is saved as it was sent, and can be seen.
inline fn enforce_content(before: State, after: State, edit tx: Tx) {
  State { entries, contributions, .. } = after

  stays_as_sent = contributions.all_changes(before.contributions, (_, was, now) => {
    was is none or now?.sent == was?.sent
  })

  held_stays_as_sent =
    tx.keeps_rule("a contribution is never removed or overwritten", stays_as_sent)
  proved require held_stays_as_sent

  starts_as_named = contributions.all_changes(before.contributions, (_, was, now) => {
    was is not none or (now is some(new) and after.is_placed_as_sent(new))
  })

  held_starts_as_named =
    tx.keeps_rule("a new contribution is on the meanings that it names", starts_as_named)
  proved require held_starts_as_named

  // `Word` can't say this, since an earlier version may have saved blank ones.
  words_show = entries.all_new_values(
    before.entries,
    entry => entry.headword,
    word => not looks_blank(word),
  )
    and contributions.all_changes(before.contributions, (_, was, now) => {
      was is not none or (now is some(new) and not new.sent.content.is_blank_spelling())
    })

  held_words_show = tx.keeps_rule("a new headword or spelling isn't blank", words_show)
  proved require held_words_show
}

// Where a saved contribution may be moved.
inline fn enforce_moves(before: State, after: State, edit tx: Tx) {
  State { entries, standings, contributions, .. } = after

  // Its home follows from the history, so moving it too would make an editor's choice. Only a
  // split can come with one.
  stays_put = (is_unchanged(before.entries, entries) and is_unchanged(before.standings, standings))
    or contributions.all_changes(before.contributions, (_, was, now) => {
      earlier = was else return true
      now is some(later) and (later.is_like(earlier) or is_kept(before, after, earlier, later))
    })

  held_stays_put =
    tx.keeps_rule("editing an entry only moves what a part of a split keeps", stays_put)
  proved require held_stays_put

  // Another region's would be in no edition, and wouldn't wait. An editor may still move it there.
  stays_in_sight = is_unchanged(before.standings, standings)
    or contributions.all_changes(before.contributions, (_, was, now) => {
      (some(earlier), some(later)) = (was, now) else return true
      later.meaning == earlier.meaning or after.fits_its_region(later)
    })

  held_stays_in_sight = tx.keeps_rule("a part only keeps what's for its regions", stays_in_sight)
  proved require held_stays_in_sight

  moves_to_current = contributions.all_changes(before.contributions, (_, was, now) => {
    (some(earlier), some(later)) = (was, now) else return true
    (later.meaning == earlier.meaning or after.is_current(later.meaning))
      and (later.target == earlier.target or (later.target is some(key) and after.is_current(key)))
  })

  held_moves_to_current =
    tx.keeps_rule("a contribution is only moved to a current meaning", moves_to_current)
  proved require held_moves_to_current

  // A merge can still bring the ends together, before or after the cross-reference arrives.
  ends_differ = contributions.all_changes(before.contributions, (_, was, now) => {
    (some(earlier), some(later)) = (was, now) else return true
    later.is_like(earlier) or not after.is_self_reference(later)
  })

  held_ends_differ = tx.keeps_rule("a cross-reference is never moved onto itself", ends_differ)
  proved require held_ends_differ
}

// Each route refuses an entry's two limits itself, since only the route can say what doesn't fit.
// The others have a `message`, which the caller gets with 409.
inline fn enforce_limits(before: State, after: State, edit tx: Tx) {
  State { regions, entries, standings, contributions, .. } = after

  histories_fit = standings.all_new_values(
    before.standings,
    standing => standing.entry,
    id => standings.count_by(it => it.entry, id) <= max_meanings,
  )

  held_histories_fit = tx.keeps_rule("an entry has at most 1,000 meanings", histories_fit)
  proved require held_histories_fit

  entries_have_room = contributions.all_changes(before.contributions, (_, _, now) => {
    contribution = now else return true
    contributions.count_by(it => it.entry, contribution.entry()) <= max_contributions_per_entry
  })

  held_entries_have_room =
    tx.keeps_rule("an entry has at most 5,000 contributions", entries_have_room)
  proved require held_entries_have_room

  tx.guard_rule(
    "a member has at most 100,000 contributions",
    contributions.count_by(it => it.author, tx.user_id) <= max_contributions_per_member,
    message: "You can have at most 100,000 contributions.",
  )

  tx.guard_rule(
    "there are at most 100,000 entries",
    entries.size() <= max_entries,
    message: "There can be at most 100,000 entries.",
  )

  tx.guard_rule(
    "there are at most 200 regions",
    regions.size() <= max_regions,
    message: "There can be at most 200 regions.",
  )
}

// The rest of this file is for the conditions above.

// Whether a meaning whose home was `was` may now have the home `now`.
pub fn State.is_next_home(self, was: MeaningKey?, now: MeaningKey?) -> Bool {
  if now == was { return true }
  old_home = @standings.get(was else return false) else return false
  match old_home.fate {
    :current => false
    :merged(into) => now == into
    :split | :withdrawn => now is none
  }
}

// Whether a contribution has only gone from a meaning that this change splits to one of its parts.
pub fn is_kept(before: State, after: State, was: Contribution, now: Contribution) -> Bool {
  not was.is_rejected
    and not now.is_rejected
    and now.received_at == was.received_at
    and is_same_or_part(before, after, was.meaning, now.meaning)
    and match (was.target, now.target) {
      (some(earlier), some(later)) => is_same_or_part(before, after, earlier, later)
      else => now.target == was.target
    }
}

fn is_same_or_part(before: State, after: State, was: MeaningKey, now: MeaningKey) -> Bool {
  now == was or (before.home(was) is some(whole) and after.standings.get(now)?.split_from == whole)
}

fn State.has_id(self, key: MeaningKey, id: Str) -> Bool {
  @meanings.get(key) is some(meaning) and meaning.id == id
}

pub fn State.is_placed_as_sent(self, contribution: Contribution) -> Bool {
  if contribution.is_rejected or not @has_id(contribution.meaning, contribution.sent.meaning) {
    return false
  }

  :reference(reference) = contribution.sent.content else return true
  contribution.target is some(target) and @has_id(target, reference.target)
}
