// The dictionary as one region's readers see it.
import error
import json { Json }
import server/http { Anyone, Request }
import server/verbs { Verbs }
import ./fields { Prose }
import ./layout { Heading, Layout }
import ./meanings
import ./paging { page_bytes }
import ./state { database, MeaningKey, State }

pub fn add_routes(edit router: http.Router<Text>) {
  router.with(paging.long_read, group => group.read("GET /editions/:region", show))
}

type EntryCount = Int where 1 <= it <= 10_000
data Wanted is http.Query { offset: Size = 0, limit: EntryCount = 10_000 }

// `next` is the following page's offset. Pages belong together if they have the same `revision`.
pub data Edition is Json {
  region: Text,
  revision: Int,
  total: Int,
  entries: List<Article>,
  next: Int?,
}

pub data Article is Json { id: Text, headword: Text, homograph: Int?, meanings: List<Definition> }

pub data Definition is Json {
  id: Text,
  number: Int,
  gloss: Text,
  spellings: List<Text> = [],
  examples: List<Quotation> = [],
  references: List<Citation> = [],
}

pub data Quotation is Json { sentence: Text, translation: Prose? }
pub data Citation is Json { entry: Text, headword: Text, homograph: Int?, number: Int }

fn show(_: Anyone, request: Request, region: Str, wanted: Wanted) -> Edition {
  database.read(request, state => edition(state, region, wanted))
}

fn edition(state: State, region: Str, wanted: Wanted) -> Edition {
  if not state.regions.has(region) { fail error.not_found() }

  // A page may refer to any entry, so all of them are laid out.
  plan = Layout(state, region)
  total = plan.headings.size
  var entries = List<Article>(), bytes = 0, at = wanted.offset
  while at < total and entries.size < wanted.limit and bytes < page_bytes {
    written = article(state, region, plan, plan.headings[at])
    bytes += json.encode(written).size
    entries.push(written)
    at += 1
  }

  Edition {
    region,
    revision: state.revision,
    total,
    entries,
    next: if at < total { at } else { none },
  }
}

fn article(state: State, region: Str, plan: Layout, heading: Heading) -> Article {
  var definitions = List<Definition>()
  for position, serial in heading.shown {
    meaning = meanings.at(state, MeaningKey { entry: heading.entry, serial })
    definitions.push(Definition { id: meaning.id, number: position + 1, gloss: meaning.gloss })
  }

  for row in state.contributions.all_with_key(it => it.entry, heading.entry) {
    contribution = row.value()
    if contribution.sent.content.region() is some(code) and code != region { continue }
    number = heading.number_of(contribution.meaning.serial) else continue
    edit definition = definitions[number - 1]

    // Merges can bring repeats together, and can make a meaning refer to itself.
    match contribution.sent.content {
      :example(example) => definition.examples.push(Quotation {
        sentence: example.sentence,
        translation: example.translation,
      })
      :spelling(spelling) => definition.spellings.push_unique(spelling.form)
      :reference(_) => {
        citation = cite(plan, contribution.referred_to()) else continue
        if citation.entry == heading.entry and citation.number == number { continue }
        definition.references.push_unique(citation)
      }
    }
  }

  Article {
    id: heading.entry,
    headword: heading.headword,
    homograph: heading.homograph,
    meanings: definitions,
  }
}

// Returns none if the target waits for an editor, or isn't in this edition.
fn cite(plan: Layout, target: MeaningKey) -> Citation? {
  heading = try plan.find(target.entry)
  Citation {
    entry: heading.entry,
    headword: heading.headword,
    homograph: heading.homograph,
    number: try heading.number_of(target.serial),
  }
}
