// The routes by which editors settle what waits, and correct what's in the wrong place.
import error
import json { Json }
import server/http { Request, Response }
import server/verbs { Verbs }
import ./access { Editor }
import ./contributions { ContributionList, ContributionView, entry_full, status_of, view }
import ./descent { ancestors, has_become }
import ./meanings
import ./paging { page_bytes, PageSize }
import ./placement {
  entry_of, has_end_in, id_of, is_candidate, needs_choice, numbering, points_at_itself, waits,
}
import ./reading
import ./state { Contribution, database, Entry, MeaningKey, State }
import ./lineage

pub fn add_routes(edit router: http.Router<Text>) {
  router.read("GET /waiting", list_waiting)
  router.write("POST /contributions/:id/choice", choose)
  router.write("POST /contributions/:id/move", move)
  router.write("POST /contributions/:id/rejection", reject)
}

data Wanted is http.Query { entry: Text?, from: Text = "", limit: PageSize = 50 }

// Oldest first.
fn list_waiting(_: Editor, request: Request, wanted: Wanted) -> Response {
  reading.reply(request, state => {
    ids = if wanted.entry is some(id) {
      waiting_in(state, meanings.entry_today(state, id))
    } else {
      all_waiting(state)
    }

    remaining = ids.keys().filter(id => id >= wanted.from).sorted()
    var page = List<ContributionView>(), bytes = 0
    for (id, contribution) in state.contributions.get_all(remaining.first_items(wanted.limit)) {
      if bytes >= page_bytes { break }
      shown = view(state, id, contribution)
      bytes += json.encode(shown).size
      page.push(shown)
    }

    next = remaining.get(page.size)
    ContributionList { contributions: page, next }
  })
}

fn all_waiting(state: State) -> Set<Text> {
  claim every id: Text {
    result.has(id) == (state.contributions.row(id) is some(saved) and waits(state, saved))
  }

  meanings.contributions_at(state, state.standings.all_by(it => it.homeless).keys())
}

// All that the entry's page counts as waiting, and whatever else waits at an end that concerns it.
fn waiting_in(state: State, entry_id: Str) -> Set<Text> {
  claim succeeds == state.entries.has(entry_id)
  claim if succeeds {
    every id: Text {
      result.has(id)
        == (state.contributions.row(id) is some(saved)
          and waits(state, saved)
          and (saved.entry() == entry_id
            or concerns(state, entry_id, saved.meaning)
            or (saved.target is some(target) and concerns(state, entry_id, target))))
    }
  }

  homeless = homeless_for(state, entry_id, error.found(state.entries.get(entry_id)))
  var ids = meanings.contributions_at(state, homeless)
  for row in state.contributions.all_with_key(it => it.entry, entry_id) {
    invariant every id: Text {
      ids.has(id)
        == (has_end_in(state, id, homeless)
          or (_rest.rows_left().get(id) is none
            and state.contributions.row(id) is some(saved)
            and saved.entry() == entry_id
            and waits(state, saved)))
    }

    if status_of(state, row.value()) is :waiting { ids.add(row.key()) }
  }

  ids
}

fn homeless_for(state: State, entry_id: Str, entry: Entry) -> List<MeaningKey> {
  proved require state.entries.row(entry_id) == entry
  claim every key: MeaningKey { result.has(key) == concerns(state, entry_id, key) }

  own = state.standings.all_with_key(it => it.homeless, entry_id).keys()
  own + ancestors(state.standings, entry.order).keys().filter(key => {
    standing = lineage.standing(state, key)
    standing.home is none and standing.entry != entry_id
  })
}

// Whether a meaning needs a choice, and either belongs to the entry or has a candidate there.
spec fn concerns(state: State, entry_id: Str, key: MeaningKey) -> Bool {
  needs_choice(state, key)
    and (entry_of(state, key) == entry_id
      or any later in numbering(state, entry_id) { has_become(state.standings, key, later) })
}

// Only a cross-reference has a `target`, and its two ends can be settled together or one at a time.
data Place is Json { meaning: Text?, target: Text? }
  where meaning is not none or target is not none, "needs a meaning or a target"

fn choose(editor: Editor, request: Request, id: Str, place: Place) -> Response {
  revise(
    editor,
    request,
    id,
    (state, contribution) => apply_choice(state, edit contribution, place),
  )
}

// A choice settles just the ends that it names, and only if they wait.
fn apply_choice(state: State, edit contribution: Contribution, place: Place) {
  claim if succeeds {
    not old contribution.is_rejected and not contribution.is_rejected
  }

  claim if succeeds {
    if place.meaning is some(id) {
      is_choice(state, old contribution.meaning, id, contribution.meaning)
    } else {
      contribution.meaning == old contribution.meaning
    }
  }

  claim if succeeds {
    if place.target is some(id) {
      old contribution.target is some(waiting)
        and contribution.target is some(chosen)
        and is_choice(state, waiting, id, chosen)
    } else {
      contribution.target == old contribution.target
    }
  }

  // An editor can always choose a candidate, though `save` may then refuse where that leaves it.
  claim succeeds
    == (not old contribution.is_rejected
      and can_choose(state, old contribution.meaning, place.meaning)
      and can_choose(state, old contribution.target, place.target))

  if contribution.is_rejected { fail not_waiting() }
  if place.meaning is some(chosen) {
    contribution.meaning = candidate(state, contribution.meaning, "meaning", chosen)
  }

  if place.target is some(chosen) {
    contribution.target = candidate(state, target_of(contribution), "target", chosen)
  }
}

// Whether `chosen` is the meaning `id`, and one of the current ones that `waiting` has become.
spec fn is_choice(state: State, waiting: MeaningKey, id: Str, chosen: MeaningKey) -> Bool {
  needs_choice(state, waiting)
    and id_of(state, chosen) == id
    and is_candidate(state, waiting, chosen)
}

// An end that a request leaves out needs no candidate.
spec fn can_choose(state: State, end: MeaningKey?, named: Text?) -> Bool {
  id = named else return true
  end is some(waiting) and any chosen: MeaningKey { is_choice(state, waiting, id, chosen) }
}

fn not_waiting() -> error.Error {
  error.conflict("it isn't waiting for that", code: "not_waiting")
}

fn target_of(contribution: Contribution) -> MeaningKey {
  error.check_field("target", contribution.target, "is only for a cross-reference")
}

// Returns the meaning `id`, if `waiting` needs a choice and that's one of the meanings it has
// become.
fn candidate(state: State, waiting: MeaningKey, field: Str, id: Str) -> MeaningKey {
  claim if succeeds { is_choice(state, waiting, id, result) }
  claim if fails {
    every chosen: MeaningKey { not is_choice(state, waiting, id, chosen) }
  }

  if meanings.home(state, waiting) is not none { fail not_waiting() }
  chosen = meanings.named(state, field, id)
  if not meanings.candidates(state, waiting).has(chosen) {
    fail error.conflict("that meaning isn't one of the candidates", code: "not_a_candidate")
  }

  chosen
}

// Unlike a choice, this puts any contribution on any current meaning. It also undoes a rejection.
fn move(editor: Editor, request: Request, id: Str, place: Place) -> Response {
  revise(editor, request, id, (state, contribution) => apply_move(state, edit contribution, place))
}

fn apply_move(state: State, edit contribution: Contribution, place: Place) {
  claim if succeeds { not contribution.is_rejected }
  claim if succeeds {
    if place.meaning is some(id) {
      id_of(state, contribution.meaning) == id
    } else {
      contribution.meaning == old contribution.meaning
    }
  }

  claim if succeeds {
    if place.target is some(id) {
      contribution.target is some(target) and id_of(state, target) == id
    } else {
      contribution.target == old contribution.target
    }
  }

  if place.meaning is some(chosen) {
    contribution.meaning = meanings.current(state, "meaning", chosen)
  }

  if place.target is some(chosen) {
    _ = target_of(contribution)
    contribution.target = meanings.current(state, "target", chosen)
  }

  contribution.is_rejected = false
}

// The row stays, so that sending it again doesn't bring it back.
fn reject(editor: Editor, request: Request, id: Str) -> Response {
  revise(editor, request, id, (_, contribution) => { contribution.is_rejected = true })
}

inline fn revise(
  editor: Editor,
  request: Request,
  id: Str,
  change: pure fn(State, edit Contribution) fails error.Error,
) -> Response {
  database.write(request, editor.caller, (state, _) => {
    var contribution = error.found(state.contributions.get(id))
    change(state, edit contribution)
    contribution.file_under(meanings.entry(state, contribution.meaning))
    save(edit state, id, contribution)
    http.json_of(200, view(state, id, contribution))
  })
}

// A failure discards the change.
fn save(edit state: State, id: Str, contribution: Contribution) {
  claim fails == (state.is_overfull(contribution.entry()) or points_at_itself(state, contribution))

  state.revise_contribution(id, contribution)
  if state.is_overfull(contribution.entry()) { fail entry_full() }
  if state.is_self_reference(contribution) {
    fail error.conflict("a meaning can't refer to itself", code: "self_reference")
  }
}
