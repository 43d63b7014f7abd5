// Receiving what contributors have collected offline, and telling them what became of it.
import error
import json { Json }
import server/http { Request, Response, SignedIn }
import server/saved_state { Tx }
import server/verbs { Verbs }
import ./access { Contributor, Role }
import ./entry_view { Trail }
import ./fields { Word }
import ./meanings
import ./paging { Cursor }
import ./placement { entry_of, is_attached, waits }
import ./reading
import ./state {
  Content, Contribution, database, max_contributions_per_entry, MeaningKey, Sent, State,
}

pub fn add_routes(edit router: http.Router<Text>) {
  router.write("POST /contributions", upload)
  router.read("GET /contributions", list_own)
}

pub type Status = attached | waiting | rejected
pub Status is Json

pub fn status_of(state: State, contribution: Contribution) -> Status {
  claim (result is :waiting) == waits(state, contribution)
  claim (result is :attached) == is_attached(state, contribution)
  claim (result is :rejected) == contribution.is_rejected

  if contribution.is_rejected { return :rejected }
  if meanings.home(state, contribution.meaning) is none { return :waiting }
  if contribution.target is some(target) and meanings.home(state, target) is none {
    return :waiting
  }

  :attached
}

// `key` is the contributor's own name for it, which makes it safe to send again at any time.
data Submission is Json { key: Word, meaning: Text, content: Content }
type Submissions = List<Submission> where 1 <= it.size <= 500
data Upload is Json { contributions: Submissions }

data Receipt is Json { id: Text, key: Text, status: Status }
data Receipts is Json { contributions: List<Receipt> }

// All of an upload is saved, or none of it.
fn upload(contributor: Contributor, request: Request, body: Upload) -> Response {
  database.write(request, contributor.caller, (state, tx) => {
    receipts = receive_all(edit state, edit tx, body.contributions)
    http.json_of(200, Receipts { contributions: receipts })
  })
}

fn receive_all(edit state: State, edit tx: Tx, submissions: [Submission]) -> List<Receipt> {
  claim if succeeds {
    only_adds_what_fits(old state, state) and are_new_ones_sound(old state, state)
  }

  var receipts = List<Receipt>(), first_without_room: Int? = none
  for at, submission in submissions {
    invariant first_without_room is not none or only_adds_what_fits(old state, state)
    invariant are_new_ones_sound(old state, state)

    (id, contribution) = receive(edit state, edit tx, submission) catch refusal {
      fail match take refusal {
        error.Error(reason) => error.with_field(reason, "contributions[{at}]")
        BlankSpelling(_) => error.with_field(
          error.bad_request("must have a character that can be seen"),
          "contributions[{at}].content.form",
        )
      }
    }

    if first_without_room is none and state.is_overfull(contribution.entry()) {
      first_without_room = at
    }

    receipts.push(Receipt { id, key: submission.key, status: status_of(state, contribution) })
  }

  // This waits until now, since an item that's wrong in itself is refused first.
  if first_without_room is some(at) { fail error.with_field(entry_full(), "contributions[{at}]") }
  receipts
}

// Whether what was saved is untouched, and each new contribution's entry has room for it.
spec fn only_adds_what_fits(before: State, after: State) -> Bool {
  every id: Text {
    if before.contributions.row(id) is none and after.contributions.row(id) is some(added) {
      after.contributions.rows_with(it => it.entry, added.entry()).size()
        <= max_contributions_per_entry
    } else {
      identical(after.contributions.row(id), before.contributions.row(id))
    }
  }
}

// Whether each new contribution can be seen, and is on and filed with the meaning that it names.
spec fn are_new_ones_sound(before: State, after: State) -> Bool {
  every id: Text {
    if before.contributions.row(id) is none and after.contributions.row(id) is some(added) {
      not added.sent.content.is_blank_spelling()
        and entry_of(before, added.meaning) == added.entry()
        and before.is_placed_as_sent(added)
    }
  }
}

pub fn entry_full() -> error.Error {
  error.conflict("An entry can have at most 5,000 contributions.", code: "entry_full")
}

data BlankSpelling {}

fn receive(edit state: State, edit tx: Tx, submission: Submission) -> (Text, Contribution) {
  // What's acknowledged is saved, just as it was sent.
  claim if succeeds {
    sent = result.1.sent
    state.contributions.row(result.0) == result.1
      and sent.author == old tx.user_id
      and sent.key == submission.key
      and sent.meaning == submission.meaning
      and sent.content == submission.content
  }

  // Sending it again changes nothing, so it can't undo an editor's choice.
  claim every id: Text {
    if (old state).contributions.row(id) is some(earlier)
        and earlier.sent.author == old tx.user_id
        and earlier.sent.key == submission.key {
      identical(state.contributions, old state.contributions) and (fails or result.0 == id)
    }
  }

  Submission { key, meaning, content } = submission
  sent = Sent { author: tx.user_id, key, meaning, content }
  if state.contributions.find(it => it.key, (sent.author, key)) is some((id, earlier)) {
    if earlier.sent != sent {
      fail error.conflict("you've used this key for something else", code: "key_reused")
    }

    return (id, earlier)
  }

  if content.region() is some(code) { _ = meanings.known_regions(state, [code]) }
  var target: MeaningKey? = none
  if content is :reference(reference) {
    if not Role.editor.is_held_by(tx.role) {
      fail error.forbidden("only an editor adds cross-references")
    }

    if reference.target == meaning { fail error.bad_request("a meaning can't refer to itself") }
    target = meanings.named(state, "target", reference.target)
  }

  var contribution = Contribution {
    sent,
    received_at: tx.now,
    meaning: meanings.named(state, "meaning", meaning),
    target,
  }

  // Its type can't refuse this, since one that's already saved still gets its receipt.
  if content.is_blank_spelling() { fail BlankSpelling {} }

  id = tx.new_id()
  contribution.file_under(meanings.entry(state, contribution.meaning))
  state.add_contribution(id, contribution)
  (id, contribution)
}

pub data ContributionView is Json {
  id: Text,
  author: Text,
  key: Text,
  received_at: Moment,
  content: Content,
  status: Status,
  meaning: Trail,
  target: Trail?,
}

pub fn view(state: State, id: Str, contribution: Contribution) -> ContributionView {
  claim (result.status is :waiting) == waits(state, contribution)
  claim (result.status is :attached) == is_attached(state, contribution)
  claim result.id == id and result.key == contribution.sent.key
  claim result.content == contribution.sent.content

  // Each end shows its own history, so an editor is offered the right candidates for it.
  claim result.meaning.is_for(state, contribution.meaning)
  claim if contribution.target is some(key) {
    result.target is some(target) and target.is_for(state, key)
  } else {
    result.target is none
  }

  ContributionView {
    id,
    author: contribution.sent.author,
    key: contribution.sent.key,
    received_at: contribution.received_at,
    content: contribution.sent.content,
    status: status_of(state, contribution),
    meaning: entry_view.trail(state, contribution.meaning),
    target: contribution.target.map(target => entry_view.trail(state, target)),
  }
}

pub data ContributionList is Json { contributions: List<ContributionView>, next: Text? }

fn list_own(caller: SignedIn<Text>, request: Request, cursor: Cursor) -> Response {
  reading.reply(request, state => {
    own = state.contributions.all_with_key(it => it.author, caller.id)
    page = own.page(cursor.from, cursor.limit, (id, contribution) => view(state, id, contribution))
    ContributionList { contributions: page.items, next: page.next }
  })
}
