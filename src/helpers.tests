// Steps that the scenes share. They run the real server on a simulated network, disk and clock.
//
// A step that returns a `Reply`, as each `try_` one does, leaves its status for the test to judge.
// The others expect success.
import json
import server/scenarios { Reply, TestClient, anonymous, as_user }
import ./access { Role }
import ./editions { Edition }
import ./lineage
import ./main
import ./state { Content, Contribution, Entry, Meaning, MeaningKey, Region, Sent, State }

pub fn with_server(scene: fn()) {
  scenarios.run(main.main, settings: ["ADMIN_NAME=admin", "ADMIN_PASSWORD=admin password"], scene)
}

fn login(name: Str) -> Text {
  json.object().put("name", name).put("password", "{name} password").finish()
}

pub fn sign_up(name: Str) -> TestClient {
  as_user(name).with_login(anonymous().post("/join", login(name)))
}

pub fn sign_in_as(name: Str) -> TestClient {
  as_user(name).with_login(anonymous().post("/login", login(name)))
}

// Signs someone up, and has the admin give them a role.
pub fn sign_up_as(role: Role, name: Str) -> TestClient {
  member = anonymous().post("/join", login(name))
  body = json.object().put("role", role.name).finish()
  expect sign_in_as("admin").put("/members/{member.text_at("id")}/role", body).status() == 204
  as_user(name).with_login(member)
}

// Returns an editor, who has added the regions cusco and quito.
pub fn set_up_editor() -> TestClient {
  editor = sign_up_as(:editor, "eva")
  expect editor.put("/regions/cusco", `{"name":"Cusco"}`).status() == 200
  expect editor.put("/regions/quito", `{"name":"Quito"}`).status() == 200
  editor
}

// One text field of each item in the list at `path`.
pub fn column(reply: Reply, path: Str, field: Str) -> List<Text> {
  List.filled_by(reply.int_at("{path}.size"), i => reply.text_at("{path}.{i}.{field}"))
}

data Gloss is json.Json { gloss: Text }

// The ids of an entry, and of its meanings in order.
pub data Ids { id: Text, meanings: List<Text> }

pub fn try_entry(editor: TestClient, headword: Str, texts: [Str]) -> Reply {
  body =
    json.object().put("headword", headword).put("meanings", texts.map(gloss => Gloss { gloss }))

  editor.post("/entries", body.finish())
}

pub fn add_entry(editor: TestClient, headword: Str, texts: [Str]) -> Ids {
  added = try_entry(editor, headword, texts)
  expect added.status() == 201
  Ids { id: added.text_at("id"), meanings: column(added, "meanings", "id") }
}

pub fn try_split(editor: TestClient, meaning: Str, texts: [Str]) -> Reply {
  body = json.object().put("parts", texts.map(gloss => Gloss { gloss })).finish()
  editor.post("/meanings/{meaning}/split", body)
}

// Returns the ids of the parts.
pub fn split_into(editor: TestClient, meaning: Str, texts: [Str]) -> List<Text> {
  expect try_split(editor, meaning, texts).status() == 200
  column(editor.get("/meanings/{meaning}"), "candidates", "id")
}

data Part is json.Json { gloss: Text, regions: List<Text>? = none, keeps: Bool? = none }

// Asks for a split in which the part at `keeper` keeps, and has any `regions` that are given.
pub fn try_keeping(
  editor: TestClient,
  meaning: Str,
  texts: [Str],
  keeper: Int,
  regions: List<Text>? = none,
) -> Reply {
  var parts = texts.map(gloss => Part { gloss })
  parts[keeper] = Part { gloss: texts[keeper], regions, keeps: true }
  editor.post("/meanings/{meaning}/split", json.object().put("parts", parts).finish())
}

// Returns the ids of the parts.
pub fn split_keeping(
  editor: TestClient,
  meaning: Str,
  texts: [Str],
  keeper: Int,
  regions: List<Text>? = none,
) -> List<Text> {
  expect try_keeping(editor, meaning, texts, keeper, regions).status() == 200
  column(editor.get("/meanings/{meaning}"), "candidates", "id")
}

pub fn try_merge(editor: TestClient, entry: Str, meanings: [Text], gloss: Str) -> Reply {
  body = json.object().put("meanings", meanings).put("gloss", gloss).finish()
  editor.post("/entries/{entry}/merge", body)
}

// Returns the id of the new meaning.
pub fn merged(editor: TestClient, entry: Str, meanings: [Text], gloss: Str) -> Text {
  expect try_merge(editor, entry, meanings, gloss).status() == 200
  editor.get("/meanings/{meanings[0]}").text_at("home.id")
}

pub fn try_renumbering(editor: TestClient, entry: Str, meanings: [Text]) -> Reply {
  editor.put("/entries/{entry}/order", json.object().put("meanings", meanings).finish())
}

pub fn try_transfer(editor: TestClient, from: Str, meanings: [Text], into: Str) -> Reply {
  body = json.object().put("meanings", meanings).put("into", into).finish()
  editor.post("/entries/{from}/transfer", body)
}

pub fn try_transfer_to_new(
  editor: TestClient,
  from: Str,
  meanings: [Text],
  headword: Str,
) -> Reply {
  body = json.object().put("meanings", meanings).put("headword", headword).finish()
  editor.post("/entries/{from}/transfer", body)
}

pub fn try_join(editor: TestClient, from: Str, into: Str) -> Reply {
  editor.post("/entries/{from}/join", json.object().put("into", into).finish())
}

pub fn glosses(entry: Str) -> List<Text> {
  column(anonymous().get("/entries/{entry}"), "meanings", "gloss")
}

pub fn headwords(query: Str = "") -> List<Text> {
  column(anonymous().get("/entries{query}"), "entries", "headword")
}

pub fn waiting_count(entry: Str) -> Int { anonymous().get("/entries/{entry}").int_at("waiting") }

// The keys of what's on a waiting list.
pub fn waiting_keys(editor: TestClient, query: Str) -> List<Text> {
  column(editor.get("/waiting{query}"), "contributions", "key")
}

// As in "yaku 2. lake". `at` is a position in the waiting list, and `end` is "meaning" or "target".
pub fn candidates(editor: TestClient, at: Int = 0, end: Str = "meaning") -> List<Text> {
  (list, path) = (editor.get("/waiting"), "contributions.{at}.{end}.candidates")
  List.filled_by(list.int_at("{path}.size"), i => {
    one = "{path}.{i}"
    "{list.text_at("{one}.headword")} {list.int_at("{one}.number")}. {list.text_at("{one}.gloss")}"
  })
}

fn submission(key: Str, meaning: Str, content: Str) -> Text {
  "\{\"key\":{json.quote(key)},\"meaning\":{json.quote(meaning)},\"content\":{content}}"
}

// The sentence is also its key, unless another is given.
pub fn example(sentence: Str, meaning: Str, region: Str? = none, key: Str? = none) -> Text {
  content = json.object().put("type", "example").put("sentence", sentence).put("region", region)
  submission(key else sentence, meaning, content.finish())
}

pub fn spelling(region: Str, form: Str, meaning: Str) -> Text {
  content = json.object().put("type", "spelling").put("region", region).put("form", form)
  submission("{region} {form} {meaning}", meaning, content.finish())
}

pub fn reference(meaning: Str, target: Str, key: Str? = none) -> Text {
  content = json.object().put("type", "reference").put("target", target)
  submission(key else "{meaning} {target}", meaning, content.finish())
}

pub fn send(contributor: TestClient, submissions: [Text]) -> Reply {
  contributor.post("/contributions", "\{\"contributions\":[{submissions.join(",")}]}")
}

// Sends examples whose sentences count from "0".
pub fn fill(contributor: TestClient, meaning: Str, count: Int) {
  for items in List.filled_by(count, i => example("{i}", meaning)).chunks(500) {
    expect send(contributor, items).status() == 200
  }
}

pub fn expect_refusal(reply: Reply, status: Int, code: Str) {
  expect reply.status() == status and reply.text_at("error") == code
}

pub fn expect_bad_field(reply: Reply, field: Str) {
  expect reply.status() == 400 and reply.text_at("field") == field
}

// The body of a choice or a move, which leaves out an end that's none.
data Place is json.Json { meaning: Text?, target: Text? }

pub fn try_choice(editor: TestClient, id: Str, meaning: Str? = none, target: Str? = none) -> Reply {
  editor.post("/contributions/{id}/choice", json.encode(Place { meaning, target }))
}

pub fn try_move(editor: TestClient, id: Str, meaning: Str? = none, target: Str? = none) -> Reply {
  editor.post("/contributions/{id}/move", json.encode(Place { meaning, target }))
}

pub fn try_rejection(editor: TestClient, id: Str) -> Reply {
  editor.post("/contributions/{id}/rejection", "")
}

pub fn fetch_edition(path: Str) -> Edition {
  json.decode<Edition>(anonymous().get("/editions/{path}").body)
}

fn label(headword: Str, homograph: Int?) -> Text {
  if homograph is some(n) { "{headword}({n})" } else { headword }
}

// One line for each meaning, as it might be printed.
pub fn printed(path: Str) -> List<Text> {
  var lines = List<Text>()
  for entry in fetch_edition(path).entries {
    for meaning in entry.meanings {
      var line = "{label(entry.headword, entry.homograph)} {meaning.number}. {meaning.gloss}"
      for form in meaning.spellings { line += " [{form}]" }
      for quotation in meaning.examples { line += " <{quotation.sentence}>" }
      for to in meaning.references {
        line += " see {label(to.headword, to.homograph)} {to.number}"
      }

      lines.push(line)
    }
  }

  lines
}

// The only meaning of one of `plain_dictionary`'s entries. Its id is the same as its entry's.
pub fn meaning_of(entry: Int) -> MeaningKey { MeaningKey { origin: entry.zero_pad(32), serial: 0 } }

// For a test that needs no server. It has the region quito.
pub fn plain_dictionary(entries: Int) -> State {
  var state = State()
  state.regions.put("quito", Region { name: "Quito" })
  for i in 0..entries {
    key = meaning_of(i)
    state.entries.put(key.origin, Entry { headword: "yaku" })
    _ = lineage.add(edit state, key.origin) catch _ { panic("a new entry has room") }
    state.meanings.put(key, Meaning { id: key.origin, gloss: "water", regions: [] })
  }

  state
}

// Adds a contribution to one of `plain_dictionary`'s entries.
pub fn contribute(edit state: State, entry: Int, content: Content) {
  (id, meaning) = (state.contributions.size().zero_pad(32), meaning_of(entry))
  target = if content is :reference(to) {
    some(MeaningKey { origin: to.target, serial: 0 })
  } else {
    none
  }

  sent = Sent { author: "ann", key: id, meaning: meaning.origin, content }
  var contribution = Contribution { sent, received_at: Moment.epoch(), meaning, target }
  contribution.file_under(lineage.standing(state, meaning).entry)
  state.add_contribution(id, contribution)
}
