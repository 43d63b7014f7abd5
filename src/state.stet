// The stored data. rules.stet has the rules that every change to it has to obey.
part rules

import json { Json }
import server/saved_state { Tx }
import server/store { Indexes, Place, SavedKey }
import ./access { Role }
import ./alphabet { Alphabet, looks_blank, southern_quechua }
import ./fields { Prose, RegionCode, Word }
import ./lineage { max_meanings, Standings }
import ./placement {
  entry_of, has_no_loose_ends, homes_are_related, is_consistent, is_foreign_to, is_step,
  points_at_itself,
}
import ./upgrade { OldLineage }

pub const max_regions = 200
const max_entries = 100_000
const max_contributions_per_member = 100_000

// Rejected ones don't count toward this.
pub const max_contributions_per_entry = 5_000

pub data Region { name: Word }

pub data Entry {
  headword: Word,
  order: List<MeaningKey> = [],  // the current meanings, in the order that they're numbered
  joined_to: Text? = none,       // the entry that it became, which may since have been joined too

  // What an earlier version saved. upgrade.stet converts it as the server starts.
  old_lineage: OldLineage? = none,
}

pub Entry is store.Row { old_lineage as "lineage" }

// A meaning has this for good. `origin` is the entry in which it was made, and `serial` counts the
// meanings that were made there before it.
pub data MeaningKey { origin: Text, serial: Int }
pub MeaningKey is Ordered
pub MeaningKey is store.Row { origin as "entry" }

// Clients know a meaning by its `id`.
pub data Meaning { id: Text, gloss: Prose, regions: List<RegionCode> }

// A meaning with no `regions` is used everywhere.
pub fn Meaning.is_used_in(self, region: Str) -> Bool {
  @regions.is_empty() or @regions.any(code => code == region)
}

pub data MeaningIndexes { id: store.Index<Text> }

pub MeaningIndexes is store.Indexes<MeaningKey, Meaning> {
  fn add_keys(edit self, _key: MeaningKey, meaning: Meaning) { @id.add_unique(meaning.id) }
}

// An example with a `region` is only for that region's edition.
pub data Example { sentence: Prose, translation: Prose?, region: RegionCode? }

// Each spelling is a contribution of its own, so a meaning can have several, even in one region.
pub data Spelling { region: RegionCode, form: Word }

// A cross-reference from the contribution's meaning to the one whose id is `target`.
pub data Reference { target: Text }

pub type Content = example(Example) | spelling(Spelling) | reference(Reference)
pub Content is Json { tag = :member("type") }

pub fn Content.region(self) -> RegionCode? {
  match self {
    :example(example) => example.region
    :spelling(spelling) => spelling.region
    :reference(_) => none
  }
}

pub fn Content.is_blank_spelling(self) -> Bool {
  self is :spelling(spelling) and looks_blank(spelling.form)
}

// A contribution just as its author sent it. `meaning` is an id.
pub data Sent { author: Text, key: Word, meaning: Text, content: Content }

// `meaning` is the one that was sent, until an editor chooses another. It may have been retired,
// before the contribution arrived or since, and `meanings.home` finds where it leads. A
// cross-reference also has a `target`, which works the same way.
pub data Contribution {
  sent: Sent,
  received_at: Moment,
  meaning: MeaningKey,
  target: MeaningKey? = none,
  is_rejected: Bool = false,
  filed_under: Text? = none,  // See `entry`.
} where (target is not none) == (sent.content is :reference(_))

// The entry that its meaning belongs to. The indexes can only see this row, so it's noted here if
// the meaning has left its origin. A rejected one isn't indexed by entry, or kept up to date.
pub fn Contribution.entry(self) -> Str {
  if @filed_under is some(entry) { entry } else { @meaning.origin }
}

pub fn Contribution.file_under(edit self, entry: Str) {
  @filed_under = if entry == @meaning.origin { none } else { entry }
}

// Whether it's just like `other`, apart from the entry that it's filed under.
pub fn Contribution.is_like(self, other: Contribution) -> Bool {
  Contribution { sent, received_at, meaning, target, is_rejected, filed_under: _ } = other
  @sent == sent
    and @received_at == received_at
    and @meaning == meaning
    and @target == target
    and @is_rejected == is_rejected
}

pub fn Contribution.referred_to(self) -> MeaningKey {
  require @sent.content is :reference(_)

  @target else panic("a cross-reference has a target")
}

pub data ContributionIndexes {
  key: store.Index<(Text, Text)>,
  author: store.Index<Text>,
  entry: store.Index<Text>,
  meaning: store.Index<MeaningKey>,
  spelling: store.Index<(Text, Text)>,  // by region and entry
}

pub ContributionIndexes is store.Indexes<Text, Contribution> {
  fn add_keys(edit self, _id: Text, contribution: Contribution) {
    @key.add_unique((contribution.sent.author, contribution.sent.key))
    @author.add(contribution.sent.author)
    if contribution.is_rejected { return }
    @entry.add(contribution.entry())
    @meaning.add(contribution.meaning)
    if contribution.target is some(target) { @meaning.add(target) }
    if contribution.sent.content is :spelling(spelling) {
      @spelling.add((spelling.region, contribution.entry()))
    }
  }
}

pub type Contributions = store.Table<Text, Contribution, store.InMemory, ContributionIndexes>

pub type State {
  pub revision: Int = 0,  // counts the changes that may have altered an edition
  pub alphabet: Alphabet = southern_quechua(),
  pub regions: store.Table<Text, Region> = store.Table(),  // by code
  pub entries: store.Table<Text, Entry> = store.Table(),   // by id
  pub meanings: store.Table<MeaningKey, Meaning, store.InMemory, MeaningIndexes> = store.Table(),
  pub standings: Standings = store.Table(),

  // By id, so in the order that they arrived. Only the three methods below edit it.
  pub readonly contributions: Contributions = store.Table(),
}

pub State is store.Tables

pub fn State.new() -> State { State {} }

pub fn State.add_contribution(edit self, id: Str, take contribution: Contribution) {
  claim not (old @contributions).has(id) and @contributions.differs_only_at(old @contributions, id)

  @contributions.insert(id, contribution)
}

// The rules can't tell an editor's choice from another route's guess, so main.stet claims which
// routes call this.
pub fn State.revise_contribution(edit self, id: Str, take contribution: Contribution) {
  @contributions.put(id, contribution)
}

// Files under `into` those of `from`'s contributions whose meanings have gone there.
pub fn State.refile_contributions(edit self, from: Text, into: Text) {
  claim every id: Text { is_refiled(old self, id, from, into, @contributions.row(id)) }

  ids = @contributions.all_with_key(it => it.entry, from).keys()
  for done, id in ids {
    invariant every other: Text {
      if ids[..done].has(other) {
        is_refiled(old self, other, from, into, @contributions.row(other))
      } else {
        @contributions.row(other) == (old @contributions).row(other)
      }
    }

    var contribution = @contributions.get(id) else panic("it was just listed")
    if lineage.standing(self, contribution.meaning).entry != into { continue }
    contribution.file_under(into)
    @contributions.put(id, contribution)
  }
}

spec fn is_refiled(before: State, id: Text, from: Text, into: Text, now: Contribution?) -> Bool {
  was = before.contributions.row(id) else return now is none
  if not was.is_rejected and was.entry() == from and entry_of(before, was.meaning) == into {
    now is some(later) and later.is_like(was) and later.entry() == into
  } else {
    now == was
  }
}

// A route asks this after it has added or moved a contribution, and fails if so.
pub fn State.is_overfull(self, entry_id: Text) -> Bool {
  @contributions.count_by(it => it.entry, entry_id) > max_contributions_per_entry
}

pub fn State.is_self_reference(self, contribution: Contribution) -> Bool {
  claim result == points_at_itself(self, contribution)

  target = contribution.target else return false
  not contribution.is_rejected
    and @home(target) is some(home)
    and @home(contribution.meaning) == home
}

// Whether any region that the contribution names uses the meaning that it's on.
pub fn State.fits_its_region(self, contribution: Contribution) -> Bool {
  claim result == not is_foreign_to(self, contribution, contribution.meaning)

  region = contribution.sent.content.region() else return true
  meaning = @meanings.get(contribution.meaning) else return false
  meaning.is_used_in(region)
}

// Unlike `meanings.home`, this takes any key, since the rules have to judge a wrong one.
fn State.home(self, key: MeaningKey) -> MeaningKey? { (try @standings.get(key)).home }

pub fn State.is_current(self, key: MeaningKey) -> Bool {
  @standings.get(key) is some(standing) and standing.fate is :current
}

pub const database = saved_state.Database<State>.new()
