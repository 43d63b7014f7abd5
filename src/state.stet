// The stored data, and the rules that every change to it has to keep.
import json { Json }
import server/saved_state { Tx }
import server/store
import ./access { Role }
import ./alphabet { Alphabet, looks_blank, southern_quechua }
import ./fields { Prose, RegionCode, Word }
import ./lineage { max_meanings, Standings }
import ./placement {
  entry_of, has_no_loose_ends, homes_are_related, is_consistent, is_foreign_to, is_step,
  points_at_itself,
}
import ./upgrade { OldLineage }

pub const max_regions = 200
const max_entries = 100_000
const max_contributions_per_member = 100_000

// Rejected ones don't count toward this.
pub const max_contributions_per_entry = 5_000

pub data Region { name: Word }

pub data Entry {
  headword: Word,
  order: List<MeaningKey> = [],  // the current meanings, in the order that they're numbered
  joined_to: Text? = none,       // the entry that it became, which may since have been joined too

  // What an earlier version saved. upgrade.stet converts it as the server starts.
  old_lineage: OldLineage? = none,
}

pub Entry is store.Row { old_lineage as "lineage" }

// A meaning has this for good. `origin` is the entry in which it was made, and `serial` counts the
// meanings that were made there before it.
pub data MeaningKey { origin: Text, serial: Int }
pub MeaningKey is Ordered
pub MeaningKey is store.Row { origin as "entry" }

// Clients know a meaning by its `id`.
pub data Meaning { id: Text, gloss: Prose, regions: List<RegionCode> }

// A meaning with no `regions` is used everywhere.
pub fn Meaning.is_used_in(self, region: Str) -> Bool {
  @regions.is_empty() or @regions.any(code => code == region)
}

pub data MeaningIndexes { id: store.Index<Text> }

pub MeaningIndexes is store.Indexes<MeaningKey, Meaning> {
  fn add_keys(edit self, _key: MeaningKey, meaning: Meaning) { @id.add_unique(meaning.id) }
}

// An example with a `region` is only for that region's edition.
pub data Example { sentence: Prose, translation: Prose?, region: RegionCode? }

// Each spelling is a contribution of its own, so a meaning can have several, even in one region.
pub data Spelling { region: RegionCode, form: Word }

// A cross-reference from the contribution's meaning to the one whose id is `target`.
pub data Reference { target: Text }

pub type Content = example(Example) | spelling(Spelling) | reference(Reference)
pub Content is Json { tag = :member("type") }

pub fn Content.region(self) -> RegionCode? {
  match self {
    :example(example) => example.region
    :spelling(spelling) => spelling.region
    :reference(_) => none
  }
}

pub fn Content.is_blank_spelling(self) -> Bool {
  self is :spelling(spelling) and looks_blank(spelling.form)
}

// A contribution just as its author sent it. `meaning` is an id.
pub data Sent { author: Text, key: Word, meaning: Text, content: Content }

// `meaning` is the one that was sent, until an editor chooses another. It may have been retired,
// before the contribution arrived or since, and `meanings.home` finds where it leads. A
// cross-reference also has a `target`, which works the same way.
pub data Contribution {
  sent: Sent,
  received_at: Moment,
  meaning: MeaningKey,
  target: MeaningKey? = none,
  is_rejected: Bool = false,
  filed_under: Text? = none,  // See `entry`.
} where (target is not none) == (sent.content is :reference(_))

// The entry that its meaning belongs to. The indexes can only see this row, so it's noted here if
// the meaning has left its origin. A rejected one isn't indexed by entry, or kept up to date.
pub fn Contribution.entry(self) -> Str {
  if @filed_under is some(entry) { entry } else { @meaning.origin }
}

pub fn Contribution.file_under(edit self, entry: Str) {
  @filed_under = if entry == @meaning.origin { none } else { entry }
}

// Whether it's just like `other`, apart from the entry that it's filed under.
pub fn Contribution.is_like(self, other: Contribution) -> Bool {
  Contribution { sent, received_at, meaning, target, is_rejected, filed_under: _ } = other
  @sent == sent
    and @received_at == received_at
    and @meaning == meaning
    and @target == target
    and @is_rejected == is_rejected
}

pub fn Contribution.referred_to(self) -> MeaningKey {
  require @sent.content is :reference(_)

  @target else panic("a cross-reference has a target")
}

pub data ContributionIndexes {
  key: store.Index<(Text, Text)>,
  author: store.Index<Text>,
  entry: store.Index<Text>,
  meaning: store.Index<MeaningKey>,
  spelling: store.Index<(Text, Text)>,  // by region and entry
}

pub ContributionIndexes is store.Indexes<Text, Contribution> {
  fn add_keys(edit self, _id: Text, contribution: Contribution) {
    @key.add_unique((contribution.sent.author, contribution.sent.key))
    @author.add(contribution.sent.author)
    if contribution.is_rejected { return }
    @entry.add(contribution.entry())
    @meaning.add(contribution.meaning)
    if contribution.target is some(target) { @meaning.add(target) }
    if contribution.sent.content is :spelling(spelling) {
      @spelling.add((spelling.region, contribution.entry()))
    }
  }
}

pub type Contributions = store.Table<Text, Contribution, store.InMemory, ContributionIndexes>

pub type State {
  pub revision: Int = 0,  // counts the changes that may have altered an edition
  pub alphabet: Alphabet = southern_quechua(),
  pub regions: store.Table<Text, Region> = store.Table(),  // by code
  pub entries: store.Table<Text, Entry> = store.Table(),   // by id
  pub meanings: store.Table<MeaningKey, Meaning, store.InMemory, MeaningIndexes> = store.Table(),
  pub standings: Standings = store.Table(),

  // By id, so in the order that they arrived. Only the three methods below edit it.
  pub readonly contributions: Contributions = store.Table(),
}

pub State is store.Tables

pub fn State.new() -> State { State {} }

pub fn State.add_contribution(edit self, id: Str, take contribution: Contribution) {
  claim not (old @contributions).has(id) and @contributions.differs_only_at(old @contributions, id)

  @contributions.insert(id, contribution)
}

// The rules can't tell an editor's choice from another route's guess, so main.stet claims which
// routes call this.
pub fn State.revise_contribution(edit self, id: Str, take contribution: Contribution) {
  @contributions.put(id, contribution)
}

// Files under `into` those of `from`'s contributions whose meanings have gone there.
pub fn State.refile_contributions(edit self, from: Text, into: Text) {
  claim every id: Text { is_refiled(old self, id, from, into, @contributions.row(id)) }

  ids = @contributions.all_with_key(it => it.entry, from).keys()
  for done, id in ids {
    invariant every other: Text {
      if ids[..done].has(other) {
        is_refiled(old self, other, from, into, @contributions.row(other))
      } else {
        @contributions.row(other) == (old @contributions).row(other)
      }
    }

    var contribution = @contributions.get(id) else panic("it was just listed")
    if lineage.standing(self, contribution.meaning).entry != into { continue }
    contribution.file_under(into)
    @contributions.put(id, contribution)
  }
}

spec fn is_refiled(before: State, id: Text, from: Text, into: Text, now: Contribution?) -> Bool {
  was = before.contributions.row(id) else return now is none
  if not was.is_rejected and was.entry() == from and entry_of(before, was.meaning) == into {
    now is some(later) and later.is_like(was) and later.entry() == into
  } else {
    now == was
  }
}

// Whether this change converts an old entry. No route can, since none is left when they start.
fn is_upgrade(before: State, after: State) -> Bool {
  after.entries.total_change(before.entries, upgrade.one_if_old) < 0
}

// A route asks this after it has added or moved a contribution, and fails if so.
pub fn State.is_overfull(self, entry_id: Text) -> Bool {
  @contributions.count_by(it => it.entry, entry_id) > max_contributions_per_entry
}

pub fn State.is_self_reference(self, contribution: Contribution) -> Bool {
  claim result == points_at_itself(self, contribution)

  target = contribution.target else return false
  not contribution.is_rejected
    and @home(target) is some(home)
    and @home(contribution.meaning) == home
}

// Whether any region that the contribution names uses the meaning that it's on.
pub fn State.fits_its_region(self, contribution: Contribution) -> Bool {
  claim result == not is_foreign_to(self, contribution, contribution.meaning)

  region = contribution.sent.content.region() else return true
  meaning = @meanings.get(contribution.meaning) else return false
  meaning.is_used_in(region)
}

// Unlike `meanings.home`, this takes any key, since the rules have to judge a wrong one.
fn State.home(self, key: MeaningKey) -> MeaningKey? { (try @standings.get(key)).home }

pub fn State.is_current(self, key: MeaningKey) -> Bool {
  @standings.get(key) is some(standing) and standing.fate is :current
}

// Whether a meaning whose home was `was` may now have the home `now`.
pub fn State.is_next_home(self, was: MeaningKey?, now: MeaningKey?) -> Bool {
  if now == was { return true }
  old_home = @standings.get(was else return false) else return false
  match old_home.fate {
    :current => false
    :merged(into) => now == into
    :split | :withdrawn => now is none
  }
}

// Whether a contribution has only gone from a meaning that this change splits to one of its parts.
pub fn is_kept(before: State, after: State, was: Contribution, now: Contribution) -> Bool {
  not was.is_rejected
    and not now.is_rejected
    and now.received_at == was.received_at
    and is_same_or_part(before, after, was.meaning, now.meaning)
    and match (was.target, now.target) {
      (some(earlier), some(later)) => is_same_or_part(before, after, earlier, later)
      else => now.target == was.target
    }
}

fn is_same_or_part(before: State, after: State, was: MeaningKey, now: MeaningKey) -> Bool {
  now == was or (before.home(was) is some(whole) and after.standings.get(now)?.split_from == whole)
}

fn State.has_id(self, key: MeaningKey, id: Str) -> Bool {
  @meanings.get(key) is some(meaning) and meaning.id == id
}

pub fn State.is_placed_as_sent(self, contribution: Contribution) -> Bool {
  if contribution.is_rejected or not @has_id(contribution.meaning, contribution.sent.meaning) {
    return false
  }

  :reference(reference) = contribution.sent.content else return true
  contribution.target is some(target) and @has_id(target, reference.target)
}

pub proof fn a_new_dictionary_has_no_loose_ends() {
  claim has_no_loose_ends(State {}) and homes_are_related(State {})
}

pub const database = saved_state.Database<State>.new()

pub State is saved_state.Stored {
  keeps_members = true

  fn add_to_change(before: State, edit after: State, edit _tx: Tx) {
    is_unchanged = after.alphabet == before.alphabet
      and after.entries.all_changes(before.entries, (_, _, _) => false)
      and after.meanings.all_changes(before.meanings, (_, _, _) => false)
      and after.standings.all_changes(before.standings, (_, _, _) => false)
      and after.contributions.all_changes(before.contributions, (_, _, _) => false)

    if not is_unchanged and not is_upgrade(before, after) { after.revision += 1 }
  }

  // This runs after every change, whichever route made it. If a rule is broken, nothing is saved.
  fn rules(before: State, after: State, edit tx: Tx) {
    if is_upgrade(before, after) { return }

    // A new table won't compile until it's listed here.
    State { revision: _, alphabet, regions, entries, meanings, standings, contributions } = after

    is_editor = Role.editor.is_held_by(tx.role)

    only_editors = (is_editor or alphabet == before.alphabet)
      and regions.all_changes(before.regions, (_, _, _) => is_editor)
      and entries.all_changes(before.entries, (_, _, _) => is_editor)
      and meanings.all_changes(before.meanings, (_, _, _) => is_editor)
      and standings.all_changes(before.standings, (_, _, _) => is_editor)
      and contributions.all_old_rows(before.contributions, _ => is_editor)
      and contributions.all_new_values(
        before.contributions,
        row => row.target,
        target => target is none or is_editor,
      )
    tx.guard_rule("only an editor changes the dictionary", only_editors)

    // This reads the roles as the change leaves them. main.stet claims that no account is closed.
    admin_remains = tx.members.new_roles().all(new => Role.admin.is_held_by(new.role))
      or (tx.members.get(tx.user_id) is some(caller) and Role.admin.is_held_by(caller.role))
    tx.guard_rule("whoever lowers a role is still an admin", admin_remains)

    // Work that's still offline may name any region or meaning that there has ever been.
    regions_stay = regions.all_changes(before.regions, (_, _, region) => region is not none)
    kept_regions_stay = tx.keeps_rule("a region is never removed", regions_stay)
    proved require kept_regions_stay

    history_grows = entries.all_changes(before.entries, (_, _, now) => now is not none)
      and standings.all_changes(before.standings, (_, was, now) => {
        later = now else return false
        earlier = was else return true
        later.split_from == earlier.split_from
          and (earlier.fate is :current or later.fate == earlier.fate)
      })

    kept_history_grows = tx.keeps_rule("an entry's history is only added to", history_grows)
    proved require kept_history_grows

    joins_are_final = entries.all_changes(before.entries, (_, was, _) => {
      earlier = was else return true
      earlier.joined_to is none
    })

    kept_final = tx.keeps_rule("a joined entry never changes", joins_are_final)
    proved require kept_final

    homes_follow = standings.all_changes(before.standings, (key, was, now) => {
      later = now else return true
      if was is some(earlier) {
        after.is_next_home(earlier.home, later.home)
      } else {
        later.home == key
      }
    })

    tx.guard_rule("a home only changes when that meaning is retired", homes_follow)

    nothing_travels = standings.all_changes(before.standings, (_, was, now) => {
      was is none or now?.entry == was?.entry
    })

    only_travels = standings.all_changes(before.standings, (_, was, now) => {
      (some(earlier), some(later)) = (was, now) else return false
      later.fate == earlier.fate and later.home == earlier.home
    })

    kept_homes = tx.keeps_rule("travel changes no meaning's home", nothing_travels or only_travels)
    proved require kept_homes

    histories_fit = standings.all_new_values(
      before.standings,
      standing => standing.entry,
      id => standings.count_by(it => it.entry, id) <= max_meanings,
    )

    kept_fit = tx.keeps_rule("an entry has at most 1,000 meanings", histories_fit)
    proved require kept_fit

    ids_stay =
      meanings.all_changes(before.meanings, (_, was, now) => was is none or now?.id == was?.id)
    kept_ids_stay = tx.keeps_rule("a meaning keeps its id for good", ids_stay)
    proved require kept_ids_stay

    stays_as_sent = contributions.all_changes(before.contributions, (_, was, now) => {
      was is none or now?.sent == was?.sent
    })

    kept_as_sent = tx.keeps_rule("a contribution is never removed or overwritten", stays_as_sent)
    proved require kept_as_sent

    starts_as_named = contributions.all_changes(before.contributions, (_, was, now) => {
      was is not none or (now is some(new) and after.is_placed_as_sent(new))
    })

    kept_as_named =
      tx.keeps_rule("a new contribution is on the meanings that it names", starts_as_named)
    proved require kept_as_named

    // Its home follows from the history, so moving it too would make an editor's choice. Only a
    // split can come with one.
    stays_put = (entries.all_changes(before.entries, (_, _, _) => false)
        and standings.all_changes(before.standings, (_, _, _) => false))
      or contributions.all_changes(before.contributions, (_, was, now) => {
        earlier = was else return true
        now is some(later) and (later.is_like(earlier) or is_kept(before, after, earlier, later))
      })

    kept_in_place =
      tx.keeps_rule("editing an entry only moves what a part of a split keeps", stays_put)
    proved require kept_in_place

    // It would be in no edition, and nothing would wait. An editor may still move it there.
    stays_in_sight = standings.all_changes(before.standings, (_, _, _) => false)
      or contributions.all_changes(before.contributions, (_, was, now) => {
        (some(earlier), some(later)) = (was, now) else return true
        later.meaning == earlier.meaning or after.fits_its_region(later)
      })

    kept_in_sight = tx.keeps_rule("a part only keeps what's for its regions", stays_in_sight)
    proved require kept_in_sight

    moves_to_current = contributions.all_changes(before.contributions, (_, was, now) => {
      (some(earlier), some(later)) = (was, now) else return true
      (later.meaning == earlier.meaning or after.is_current(later.meaning))
        and (later.target == earlier.target
          or (later.target is some(key) and after.is_current(key)))
    })

    kept_to_current =
      tx.keeps_rule("a contribution is only moved to a current meaning", moves_to_current)
    proved require kept_to_current

    // A merge can still bring the ends together, before or after the cross-reference arrives.
    ends_differ = contributions.all_changes(before.contributions, (_, was, now) => {
      (some(earlier), some(later)) = (was, now) else return true
      later.is_like(earlier) or not after.is_self_reference(later)
    })

    kept_apart = tx.keeps_rule("a cross-reference is never moved onto itself", ends_differ)
    proved require kept_apart

    // `Word` can't say this, since an earlier version may have saved blank ones.
    words_show = entries.all_new_values(
      before.entries,
      entry => entry.headword,
      word => not looks_blank(word),
    )
      and contributions.all_changes(before.contributions, (_, was, now) => {
        was is not none or (now is some(new) and not new.sent.content.is_blank_spelling())
      })

    kept_words_show = tx.keeps_rule("a new headword or spelling isn't blank", words_show)
    proved require kept_words_show

    by_its_author = contributions.all_new_values(
      before.contributions,
      contribution => contribution.sent.author,
      author => author == tx.user_id and Role.contributor.is_held_by(tx.role),
    )

    tx.guard_rule("a contributor adds only their own work", by_its_author)

    tx.guard_rule(
      "a member has at most 100,000 contributions",
      contributions.count_by(it => it.author, tx.user_id) <= max_contributions_per_member,
      message: "You can have at most 100,000 contributions.",
    )

    entries_have_room = contributions.all_changes(before.contributions, (_, _, now) => {
      contribution = now else return true
      contributions.count_by(it => it.entry, contribution.entry()) <= max_contributions_per_entry
    })

    // Each route refuses this itself, since only the route can say what doesn't fit.
    kept_room = tx.keeps_rule("an entry has at most 5,000 contributions", entries_have_room)
    proved require kept_room

    tx.guard_rule(
      "there are at most 100,000 entries",
      entries.size() <= max_entries,
      message: "There can be at most 100,000 entries.",
    )

    tx.guard_rule(
      "there are at most 200 regions",
      regions.size() <= max_regions,
      message: "There can be at most 200 regions.",
    )

    // The tests of these rules skip this proof, and no route may.
    if not tx.skips_proof {
      proved require if has_no_loose_ends(before) { has_no_loose_ends(after) }
      proved require if is_consistent(before) { is_consistent(after) and is_step(before, after) }
    }
  }
}
