// The routes that take meanings to another entry.
import error
import json { Json }
import server/http { Request, Response }
import server/verbs { Verbs }
import ./access { Editor }
import ./contributions { entry_full }
import ./entry_view
import ./fields { VisibleWord }
import ./lineage { max_meanings }
import ./meanings { explained }
import ./state { database, Entry, MeaningKey, State }

pub fn add_routes(edit router: http.Router<Text>) {
  router.write("POST /entries/:id/transfer", transfer)
  router.write("POST /entries/:id/join", join)
}

type Travellers = List<Text>
  where 1 <= it.size <= max_meanings and Set.of(it).size == it.size,
    "must have 1 to 1,000 meanings, once each"

data Transfer is Json { meanings: Travellers, into: Text?, headword: VisibleWord? }
  where (into is none) != (headword is none), "needs either into or headword"

fn transfer(editor: Editor, request: Request, id: Str, body: Transfer) -> Response {
  database.write(request, editor.caller, (state, tx) => {
    into = body.into else tx.new_id()
    if body.headword is some(headword) { state.entries.insert(into, Entry { headword }) }
    check_entries(state, id, into)
    transfer_meanings(edit state, id, into, meanings.in_entry(state, id, body.meanings))
    http.json_of(if body.into is none { 201 } else { 200 }, entry_view.of(state, into))
  })
}

data Join is Json { into: Text }

fn join(editor: Editor, request: Request, id: Str, body: Join) -> Response {
  database.write(request, editor.caller, (state, _) => {
    check_entries(state, id, body.into)
    join_entries(edit state, id, body.into)
    http.json_of(200, entry_view.of(state, body.into))
  })
}

fn check_entries(state: State, from: Str, into: Str) {
  if not state.entries.has(from) { fail error.not_found() }
  if into == from {
    fail error.with_field(error.bad_request("must be another entry"), "into")
  }

  if not state.entries.has(into) {
    fail error.with_field(error.bad_request("there's no such entry", code: "unknown_entry"), "into")
  }

  _ = meanings.editable_entry(state, from)
  _ = meanings.editable_entry(state, into)
}

fn transfer_meanings(edit state: State, from: Str, into: Str, keys: [MeaningKey]) {
  lineage.transfer(edit state, from, into, keys) catch refusal { fail explained(refusal) }
  bring_contributions(edit state, from, into)
}

fn join_entries(edit state: State, from: Str, into: Str) {
  lineage.join(edit state, from, into) catch refusal { fail explained(refusal) }
  bring_contributions(edit state, from, into)
}

// A failure discards the change.
fn bring_contributions(edit state: State, from: Text, into: Text) {
  state.refile_contributions(from)
  if state.is_overfull(into) { fail entry_full() }
}
