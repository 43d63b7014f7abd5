// The routes for splitting, merging, renumbering and withdrawing meanings, and for reading what has
// become of one. Each edit names meanings by id, so an editor who hasn't seen a colleague's change
// gets 409 and can't undo it by accident.
import error
import json { Json }
import server/http { Anyone, Request, Response }
import server/verbs { Verbs }
import ./access { Editor }
import ./entry_view
import ./fields { Prose }
import ./keeping { Parts }
import ./lineage { max_meanings }
import ./meanings { NewMeaning, RegionCodes }
import ./reading
import ./state { database }

// For an edit that saves many contributions again. The largest split, join or transfer takes 0.6 s,
// and on a busy machine more than the 1 s that a change usually gets.
pub const long_edit = http.Options { cpu: 5s }

pub fn add_routes(edit router: http.Router<Text>) {
  router.read("GET /meanings/:id", show)
  router.write("DELETE /meanings/:id", withdraw)
  router.write("POST /entries/:id/merge", merge)
  router.write("PUT /entries/:id/order", renumber)
  router.with(long_edit, group => group.write("POST /meanings/:id/split", split))
}

fn show(_: Anyone, request: Request, id: Str) -> Response {
  reading.reply(request, state => entry_view.trail(state, error.found(meanings.find(state, id))))
}

data Split is Json { parts: Parts }

fn split(editor: Editor, request: Request, id: Str, body: Split) -> Response {
  database.write(request, editor.caller, (state, tx) => {
    key = error.found(meanings.find(state, id))
    _ = keeping.split(edit state, edit tx, key, body.parts)
    http.json_of(200, entry_view.of(state, meanings.entry(state, key)))
  })
}

fn withdraw(editor: Editor, request: Request, id: Str) -> Response {
  database.write(request, editor.caller, (state, _) => {
    key = error.found(meanings.find(state, id))
    meanings.withdraw(edit state, key)
    http.json_of(200, entry_view.of(state, meanings.entry(state, key)))
  })
}

type MeaningIds = List<Text> where it.size <= max_meanings
data Merge is Json { meanings: MeaningIds, gloss: Prose, regions: RegionCodes? }

fn merge(editor: Editor, request: Request, id: Str, body: Merge) -> Response {
  database.write(request, editor.caller, (state, tx) => {
    keys = meanings.in_entry(state, id, body.meanings)
    if Set.of(keys).size < 2 {
      fail error.bad_request("a merge takes at least two meanings")
    }

    merged = NewMeaning { gloss: body.gloss, regions: body.regions }
    _ = meanings.merge(edit state, edit tx, id, keys, merged)
    http.json_of(200, entry_view.of(state, id))
  })
}

data Order is Json { meanings: MeaningIds }

fn renumber(editor: Editor, request: Request, id: Str, body: Order) -> Response {
  database.write(request, editor.caller, (state, _) => {
    order = meanings.in_entry(state, id, body.meanings)
    meanings.renumber(edit state, id, order)
    http.json_of(200, entry_view.of(state, id))
  })
}
