// The dictionary as one region's readers see it.
import error
import json { Json }
import server/http { Anyone, Request, Response }
import server/verbs { Verbs }
import ./alphabet { fold, normalize }
import ./fields { Prose }
import ./layout { are_headings_of, Heading, Layout }
import ./lineage
import ./meanings
import ./paging { page_bytes }
import ./placement { entry_of, home_of, id_of, is_attached, number_in }
import ./reading
import ./state { Contribution, Example, MeaningKey, State }

pub fn add_routes(edit router: http.Router<Text>) { router.read("GET /editions/:region", show) }

type EntryCount = Int where 1 <= it <= 10_000
data Wanted is http.Query { starts_with: Text = "", offset: Size = 0, limit: EntryCount = 10_000 }

// `next` is the following page's offset. Pages belong together if they have the same `revision`.
pub data Edition is Json {
  region: Text,
  revision: Int,
  total: Int,
  entries: List<Article>,
  next: Int?,
}

pub data Article is Json { id: Text, headword: Text, homograph: Int?, meanings: List<Definition> }

pub data Definition is Json {
  id: Text,
  number: Int,
  gloss: Text,
  spellings: List<Text> = [],
  examples: List<Quotation> = [],
  references: List<Citation> = [],
}

pub data Quotation is Json { sentence: Text, translation: Prose? }
pub data Citation is Json { entry: Text, headword: Text, homograph: Int?, number: Int }

fn show(_: Anyone, request: Request, region: Str, wanted: Wanted) -> Response {
  reading.reply(request, state => edition(state, region, wanted))
}

fn edition(state: State, region: Str, wanted: Wanted) -> Edition {
  claim succeeds == state.regions.has(region)

  // The pages have one article for each heading that matches, in order, and none is skipped
  // between them.
  claim if succeeds {
    plan = Layout(state, region)
    found = search(plan.headings, wanted.starts_with)
    end = wanted.offset + result.entries.size
    result.total == found.size
      and (if end < result.total {
        result.next == end and end > wanted.offset
      } else {
        result.next is none
      })
      and every i, written in result.entries {
        found.get(wanted.offset + i) is some(position)
          and plan.headings.get(position) is some(heading)
          and written.is_for(state, region, plan, heading)
      }
  }

  if not state.regions.has(region) { fail error.not_found() }

  // A page may refer to any entry, so all of them are laid out.
  plan = Layout(state, region)
  found = search(plan.headings, wanted.starts_with)
  total = found.size
  var entries = List<Article>(), bytes = 0, at = wanted.offset
  while at < total and entries.size < wanted.limit and bytes < page_bytes {
    invariant at == wanted.offset + entries.size and (bytes == 0 or entries.size > 0)

    written = article(state, region, plan, plan.headings[found[at]])
    bytes += json.encode(written).size
    entries.push(written)
    at += 1
  }

  Edition {
    region,
    revision: state.revision,
    total,
    entries,
    next: if at < total { at } else { none },
  }
}

// The positions of the headings that begin so, in order.
fn search(headings: [Heading], start: Str) -> List<Int> {
  claim every at: Int {
    result.has(at)
      == (0 <= at < headings.size and fold(headings[at].headword).starts_with(fold(start)))
  }

  claim every i in 1..result.size { result[i - 1] < result[i] }

  prefix = fold(start)
  var found = List<Int>()
  for at, heading in headings {
    // Folding every headword would slow down a whole edition.
    if prefix.is_empty() or fold(heading.headword).starts_with(prefix) { found.push(at) }
  }

  found
}

fn article(state: State, region: Str, plan: Layout, heading: Heading) -> Article {
  proved require are_headings_of(state, region, plan.headings), heading.is_for(state, region)
  claim result.is_for(state, region, plan, heading)

  var definitions = List.filled_by(heading.shown.size, position => {
    meaning = meanings.at(state, heading.shown[position])
    Definition { id: meaning.id, number: position + 1, gloss: meaning.gloss }
  })

  for row in state.contributions.all_with_key(it => it.entry, heading.entry) {
    invariant are_numbered_as(state, heading, definitions)
    invariant every position, definition in definitions {
      every item: Item {
        definition.has(item) == any id: Text {
          _rest.rows_left().get(id) is none
            and puts(state, region, plan, id, item, heading.entry, position + 1)
        }
      }
    }

    contribution = row.value()
    number = heading.number_of(meanings.home(state, contribution.meaning)) else continue
    item = item_for(state, region, plan, contribution, number) else continue
    definitions[number - 1].add(item)
  }

  Article {
    id: heading.entry,
    headword: heading.headword,
    homograph: heading.homograph,
    meanings: definitions.map(definition => definition.without_repeats()),
  }
}

// What a contribution adds to a definition.
type Item = spelling(Text) | example(Quotation) | reference(Citation)

// Returns none if the edition leaves this contribution out. `number` is that of its meaning.
fn item_for(
  state: State,
  region: Str,
  plan: Layout,
  contribution: Contribution,
  number: Int,
) -> Item? {
  proved require are_headings_of(state, region, plan.headings)
  claim every item: Item {
    (result == item) == item.is_from(state, region, plan, contribution, number)
  }

  if contribution.sent.content.region() is some(code) and code != region { return none }
  match contribution.sent.content {
    :example(Example { sentence, translation, .. }) => :example(Quotation { sentence, translation })
    :spelling(spelling) => :spelling(spelling.form)
    :reference(_) => {
      citation = try cite(state, plan, contribution.referred_to())

      // Merges can make a meaning refer to itself.
      if citation.entry == contribution.entry() and citation.number == number { return none }
      :reference(citation)
    }
  }
}

fn Definition.add(edit self, take item: Item) {
  claim every other: Item { @has(other) == ((old self).has(other) or other == old item) }
  claim @id == old @id and @number == old @number

  match take item {
    :spelling(form) => @spellings.push(form)
    :example(quotation) => @examples.push(quotation)
    :reference(citation) => @references.push(citation)
  }
}

// Contributors can send the same thing, and merges can bring repeats together.
fn Definition.without_repeats(self) -> Definition {
  claim result.has_no_repeats() and result.id == @id and result.number == @number
  claim every item: Item {
    if @has(item) { result.covers(item) } else { not result.has(item) }
  }

  Definition {
    ..self,
    spellings: first_of_each(@spellings, form => normalize(form)),
    references: first_of_each(@references, citation => citation),
  }
}

// Keeps the first item with each key. There may be thousands, so a set finds the repeats.
inline fn first_of_each<T: Copy + Equal, K: Key + Copy>(
  items: [T],
  key: pure fn(T) -> K,
) -> List<T> {
  var kept = List<T>(), seen = Set<K>()
  for done, item in items {
    invariant every k: K {
      seen.has(k) == any first in kept { key(first) == k }
    }

    invariant every first in kept { items.has(first) }
    invariant every i in 0..done { seen.has(key(items[i])) }

    if seen.add(key(item)) { kept.push(item) }
  }

  kept
}

// Returns none if the target waits for an editor, or isn't in this edition.
fn cite(state: State, plan: Layout, target: MeaningKey) -> Citation? {
  standing = lineage.standing(state, target)
  heading = try plan.find(standing.entry)
  Citation {
    entry: heading.entry,
    headword: heading.headword,
    homograph: heading.homograph,
    number: try heading.number_of(standing.home),
  }
}

// The rest of this file says what an article has to contain, for the claims above.

// Each of its meanings has what the saved contributions put there, and nothing else.
spec fn Article.is_for(self, state: State, region: Str, plan: Layout, heading: Heading) -> Bool {
  @id == heading.entry
    and @headword == heading.headword
    and @homograph == heading.homograph
    and are_numbered_as(state, heading, @meanings)
    and (every definition in @meanings { definition.has_no_repeats() })
    and every position, definition in @meanings {
      every item: Item {
        is_put = any id: Text {
          puts(state, region, plan, id, item, heading.entry, position + 1)
        }

        if is_put { definition.covers(item) } else { not definition.has(item) }
      }
    }
}

spec fn are_numbered_as(state: State, heading: Heading, definitions: [Definition]) -> Bool {
  definitions.size == heading.shown.size and every position, definition in definitions {
    definition.number == position + 1 and definition.id == id_of(state, heading.shown[position])
  }
}

spec fn Definition.has(self, item: Item) -> Bool {
  match item {
    :spelling(form) => @spellings.has(form)
    :example(quotation) => @examples.has(quotation)
    :reference(citation) => @references.has(citation)
  }
}

// Whether it has the item, or the same spelling from another keyboard.
spec fn Definition.covers(self, item: Item) -> Bool {
  :spelling(form) = item else return @has(item)
  any shown in @spellings { normalize(shown) == normalize(form) }
}

// No reader sees a spelling or a cross-reference twice under one meaning.
spec fn Definition.has_no_repeats(self) -> Bool {
  (every j in 0..@spellings.size {
    every i in 0..j { normalize(@spellings[i]) != normalize(@spellings[j]) }
  })
    and every j in 0..@references.size {
      every i in 0..j { @references[i] != @references[j] }
    }
}

// Whether the contribution `id` puts `item` under the meaning that has this number in this entry.
spec fn puts(
  state: State,
  region: Str,
  plan: Layout,
  id: Text,
  item: Item,
  entry: Text,
  number: Int,
) -> Bool {
  saved = state.contributions.row(id) else return false
  is_attached(state, saved)
    and saved.entry() == entry
    and number_in(state, region, entry, saved.meaning) == number
    and item.is_from(state, region, plan, saved, number)
}

spec fn Item.is_from(
  self,
  state: State,
  region: Str,
  plan: Layout,
  saved: Contribution,
  number: Int,
) -> Bool {
  match self {
    :spelling(form) =>
      saved.sent.content is :spelling(sent) and sent.region == region and sent.form == form
    :example(quotation) => saved.sent.content is :example(sent)
      and (sent.region is none or sent.region == region)
      and sent.sentence == quotation.sentence
      and sent.translation == quotation.translation
    :reference(citation) => saved.target is some(target)
      and citation.entry == entry_of(state, target)
      and citation.number == number_in(state, region, citation.entry, target)
      and (citation.entry != saved.entry() or citation.number != number)
      and any heading in plan.headings {
        heading.entry == citation.entry
          and heading.headword == citation.headword
          and heading.homograph == citation.homograph
      }
  }
}

// A reader who follows a cross-reference, on any page of one edition, finds an article with the
// cited headword, and under the cited number the meaning that a saved cross-reference leads to.
pub proof fn a_citation_leads_to_its_target(
  state: State,
  region: Str,
  plan: Layout,
  saved: Contribution,
  number: Int,
  citation: Citation,
  cited: Article,
  heading: Heading,
) {
  require are_headings_of(state, region, plan.headings), plan.headings.has(heading)
  require Item.reference(citation).is_from(state, region, plan, saved, number)
  require cited.is_for(state, region, plan, heading), cited.id == citation.entry
  claim cited.headword == citation.headword and cited.homograph == citation.homograph
  claim saved.target is some(target)
    and home_of(state, target) is some(home)
    and cited.meanings.get(citation.number - 1) is some(found)
    and found.number == citation.number
    and found.id == id_of(state, home)
}
