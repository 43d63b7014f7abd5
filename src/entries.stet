// The routes for adding, rewording and finding entries.
import error
import json { Json }
import server/http { Anyone, Created, Request, Response }
import server/verbs { Verbs }
import ./access { Editor }
import ./alphabet { fold }
import ./entry_view
import ./fields { Prose, VisibleWord }
import ./lineage { max_meanings, size_of, Standing }
import ./meanings { NewMeaning, RegionCodes }
import ./paging { PageSize }
import ./placement { has_no_loose_ends, is_consistent }
import ./reading
import ./state { database, Entry, MeaningKey, State }

pub fn add_routes(edit router: http.Router<Text>) {
  router.read("GET /entries", list)
  router.read("GET /entries/:id", show)
  router.write("POST /entries", create)
  router.write("PATCH /entries/:id", respell)
  router.write("POST /entries/:id/meanings", add_meaning)
  router.write("PATCH /meanings/:id", reword)
}

data Search is http.Query { starts_with: Text = "", offset: Size = 0, limit: PageSize = 50 }
data Headword is Json { id: Text, headword: Text }
data EntryList is Json { total: Int, entries: List<Headword> }

fn list(_: Anyone, request: Request, search: Search) -> Response {
  reading.reply(request, state => {
    prefix = fold(search.starts_with)
    var ids = List<Text>(), headwords = List<Text>()
    for row in state.entries.all() {
      entry = row.value()
      if entry.order.is_empty() or not fold(entry.headword).starts_with(prefix) { continue }
      ids.push(row.key())
      headwords.push(entry.headword)
    }

    sorted = state.alphabet.sort(headwords)
    page = sorted[min(search.offset, sorted.size)..].first_items(search.limit)
    EntryList {
      total: sorted.size,
      entries: page.map(word => Headword { id: ids[word.at], headword: headwords[word.at] }),
    }
  })
}

fn show(_: Anyone, request: Request, id: Str) -> Response {
  reading.reply(request, state => entry_view.of(state, meanings.entry_today(state, id)))
}

type FirstMeanings = List<NewMeaning> where 1 <= it.size <= 100
data NewEntry is Json { headword: VisibleWord, meanings: FirstMeanings }

fn create(editor: Editor, request: Request, new: NewEntry) -> Response {
  database.write(request, editor.caller, (state, tx) => {
    id = tx.new_id()
    spec before = state
    state.entries.insert(id, Entry { headword: new.headword })
    for meaning in new.meanings {
      invariant if has_no_loose_ends(before) { has_no_loose_ends(state) }
      invariant if is_consistent(before) { is_consistent(state) }
      invariant only_adds_to(before, state, id)

      meanings.add(edit state, edit tx, id, meaning)
    }

    Created(entry_view.of(state, id)).respond()
  })
}

// Whether any new meanings are current ones that fit in this entry, and the rest are untouched.
spec fn only_adds_to(before: State, after: State, entry_id: Text) -> Bool {
  every key: MeaningKey {
    if before.standings.row(key) is none and after.standings.row(key) is some(added) {
      added == Standing { entry: entry_id, home: key }
        and size_of(after.standings, entry_id) <= max_meanings
    } else {
      after.standings.row(key) == before.standings.row(key)
    }
  }
}

data NewHeadword is Json { headword: VisibleWord }

fn respell(editor: Editor, request: Request, id: Str, new: NewHeadword) -> Response {
  database.write(request, editor.caller, (state, _) => {
    entry = meanings.editable_entry(state, id)
    state.entries.put(id, Entry { ..entry, headword: new.headword })
    http.json_of(200, entry_view.of(state, id))
  })
}

fn add_meaning(editor: Editor, request: Request, id: Str, new: NewMeaning) -> Response {
  database.write(request, editor.caller, (state, tx) => {
    meanings.add(edit state, edit tx, id, new)
    Created(entry_view.of(state, id)).respond()
  })
}

data Rewording is Json { gloss: Prose?, regions: RegionCodes? }

fn reword(editor: Editor, request: Request, id: Str, new: Rewording) -> Response {
  database.write(request, editor.caller, (state, _) => {
    key = error.found(meanings.find(state, id))
    meanings.check_current(state, key)
    var meaning = meanings.at(state, key)
    if new.gloss is some(gloss) { meaning.gloss = gloss }
    if new.regions is some(codes) { meaning.regions = meanings.known_regions(state, codes) }
    state.meanings.put(key, meaning)
    http.json_of(200, entry_view.of(state, meanings.entry(state, key)))
  })
}
