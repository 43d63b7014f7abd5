// The routes that take meanings to another entry.
import error
import json { Json }
import server/http { Request, Response }
import server/verbs { Verbs }
import ./access { Editor }
import ./contributions { entry_full }
import ./entry_view
import ./fields { VisibleWord }
import ./lineage { is_join, is_transfer, max_meanings }
import ./meanings { explained }
import ./placement { has_no_loose_ends, home_of, is_attached, is_meaning, is_open, waits }
import ./reshaping { long_edit }
import ./state { database, Entry, max_contributions_per_entry, MeaningKey, State }

pub fn add_routes(edit router: http.Router<Text>) {
  router.with(long_edit, group => {
    group.write("POST /entries/:id/transfer", transfer)
    group.write("POST /entries/:id/join", join)
  })
}

type Travellers = List<Text>
  where 1 <= it.size <= max_meanings and Set.of(it).size == it.size,
    "must have 1 to 1,000 meanings, once each"

data Transfer is Json { meanings: Travellers, into: Text?, headword: VisibleWord? }
  where (into is none) != (headword is none), "needs either into or headword"

fn transfer(editor: Editor, request: Request, id: Str, body: Transfer) -> Response {
  database.write(request, editor.caller, (state, tx) => {
    into = body.into else tx.new_id()
    if body.headword is some(headword) { state.entries.insert(into, Entry { headword }) }
    check_entries(state, id, into)
    transfer_meanings(edit state, id, into, meanings.in_entry(state, id, body.meanings))
    http.json_of(if body.into is none { 201 } else { 200 }, entry_view.of(state, into))
  })
}

data Join is Json { into: Text }

fn join(editor: Editor, request: Request, id: Str, body: Join) -> Response {
  database.write(request, editor.caller, (state, _) => {
    check_entries(state, id, body.into)
    join_entries(edit state, id, body.into)
    http.json_of(200, entry_view.of(state, body.into))
  })
}

fn check_entries(state: State, from: Str, into: Str) {
  if not state.entries.has(from) { fail error.not_found() }
  if into == from {
    fail error.with_field(error.bad_request("must be another entry"), "into")
  }

  if not state.entries.has(into) {
    fail error.with_field(error.bad_request("there's no such entry", code: "unknown_entry"), "into")
  }

  _ = meanings.editable_entry(state, from)
  _ = meanings.editable_entry(state, into)
}

fn transfer_meanings(edit state: State, from: Str, into: Str, keys: [MeaningKey]) {
  proved require from != into, is_open(state, into), keys.all_distinct(key => key)
  claim if succeeds { is_transfer(old state, state, from, into, keys) }
  claim if succeeds { contributions_follow(old state, state, into) }

  lineage.transfer(edit state, from, into, keys) catch refusal { fail explained(refusal) }
  bring_contributions(edit state, from, into)
}

fn join_entries(edit state: State, from: Str, into: Str) {
  proved require from != into, is_open(state, from), is_open(state, into)
  claim if succeeds { is_join(old state, state, from, into) }
  claim if succeeds { contributions_follow(old state, state, into) }

  lineage.join(edit state, from, into) catch refusal { fail explained(refusal) }
  bring_contributions(edit state, from, into)
}

// A failure discards the change.
fn bring_contributions(edit state: State, from: Text, into: Text) {
  state.refile_contributions(from, into)
  if state.is_overfull(into) { fail entry_full() }
}

// Whether the contributions have gone along with their meanings, and fit in `into`.
spec fn contributions_follow(before: State, after: State, into: Text) -> Bool {
  changes_no_status(before, after, into)
    and after.contributions.rows_with(it => it.entry, into).size() <= max_contributions_per_entry
    and (not has_no_loose_ends(before) or has_no_loose_ends(after))
}

// Whether each saved contribution is on the meanings that it was on, and each meaning has the home
// that it had. A status depends on nothing else, so that's the same too, even for late work. At
// most, a contribution has been filed under `into`.
spec fn changes_no_status(before: State, after: State, into: Str) -> Bool {
  (every key: MeaningKey {
    home_of(after, key) == home_of(before, key)
      and is_meaning(after, key) == is_meaning(before, key)
  })
    and every id: Text {
      if before.contributions.row(id) is some(was) {
        after.contributions.row(id) is some(now)
          and now.is_like(was)
          and (now == was or now.entry() == into)
          and waits(after, now) == waits(before, was)
          and is_attached(after, now) == is_attached(before, was)
      } else {
        after.contributions.row(id) is none
      }
    }
}
