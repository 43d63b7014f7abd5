// Runs the built server, for what a simulation can't show: real sockets and files, and the
// largest entry and edition that the limits allow. PROGRAM has the server's path, PORT a free port,
// and URL its address.
import exec
import json { Json }
import settings
import tasks
import unix
import web

data Login is Json { name: Text, password: Text }
data Session is Json { token: Text }

data Gloss is Json { gloss: Text }
data Meaning is Json { id: Text }
data Entry is Json { id: Text, meanings: List<Meaning> }
data Example { sentence: Text, translation: Text }
data Spelling { region: Text, form: Text }
type Content = example(Example) | spelling(Spelling)
Content is Json { tag = :member("type") }
data Submission is Json { key: Text, meaning: Text, content: Content }

// JSON takes six bytes for each of these.
const longest_text = "\u{1}".repeat(2_000)
const admin = Login { name: "admin", password: "a long password" }

// Starts the server, and waits until it says that it's ready.
fn start() -> exec.Child {
  program = settings.program("PROGRAM") else panic("PROGRAM isn't set")
  options = exec.Start {
    output: :pipe,
    error: :inherit,
    overrides: exec.any_environment(),
    settings: [
      exec.EnvVar { name: "ADMIN_NAME", value: "admin" },
      exec.EnvVar { name: "ADMIN_PASSWORD", value: "a long password" },
    ],
  }

  :started(server) = exec.start(program, options) else panic("the server didn't start")
  if Exec.stream(server, :output)?.next() is none { panic("the server didn't start") }
  server
}

fn glosses(count: Int) -> List<Gloss> { List.filled(count, Gloss { gloss: longest_text }) }

fn add_entry(api: web.Client, headword: Str, meanings: [Gloss]) -> Entry {
  body = json.object().put("headword", headword).put("meanings", meanings)
  api.post_json<Entry>("/entries", body.finish())
}

fn upload(api: web.Client, items: [Submission]) {
  for chunk in items.chunks(125) {
    _ = api.post("/contributions", :json(json.object().put("contributions", chunk).finish()))
  }
}

fn upload_500(api: web.Client, batch: Int, meaning: Str) {
  content = Content.example(Example { sentence: longest_text, translation: longest_text })
  upload(api, List.filled_by(500, i => Submission { key: "{batch} {i}", meaning, content }))
}

// It has 1,000 meanings in its history and 5,000 examples, of which 500 wait for an editor.
fn add_largest_entry(api: web.Client) -> Entry {
  var entry = add_entry(api, "a".repeat(200), glosses(100))
  first = copy entry.meanings[0].id
  for _ in 0..9 {
    body = json.object().put("parts", glosses(100)).finish()
    entry = api.post_json<Entry>("/meanings/{entry.meanings[0].id}/split", body)
  }

  upload_500(api, 0, first)
  for batch in 1..10 { upload_500(api, batch, entry.meanings[batch].id) }
  entry
}

// Adds all the entries that there's room for, and uses the rest of the member's 100,000
// contributions to give them the longest spellings.
fn fill_dictionary(api: web.Client) {
  added = tasks.map_index(99_997, max_tasks: 64, i => add_entry(api, "{i}", [Gloss { gloss: "a" }]))
  upload(api, List.filled_by(95_000, i => {
    content = Content.spelling(Spelling { region: "quito", form: "{i}".pad_start(200, 'y') })
    Submission { key: "{i}", meaning: added[i].meanings[0].id, content }
  }))
}

// Transfers all of its current meanings to a new entry, and then joins what's left to that.
fn take_elsewhere(api: web.Client, entry: Entry) {
  ids = entry.meanings.map(meaning => meaning.id)
  transfer = json.object().put("meanings", ids).put("headword", "a".repeat(200)).finish()
  into = post(api, "/entries/{entry.id}/transfer", transfer).at("id").text()
  _ = post(api, "/entries/{entry.id}/join", json.object().put("into", into).finish())
}

fn post(api: web.Client, path: Url, body: Text) -> json.Tree {
  request = web.Request { method: "POST", body: :json(body), max_body: 256 << 20, timeout: 60s }
  json.parse(api.request(path, request).body).root().tree()
}

fn fetch(api: web.Client, path: Url) -> json.Tree {
  json.parse(api.request(path, web.Request { max_body: 256 << 20, timeout: 60s }).body)
    .root()
    .tree()
}

fn main() {
  url = settings.url("URL") else panic("URL isn't set")
  var api = web.Client { site: web.site(url) }, server = start()
  token = api.post_json<Session>("/login", json.encode(admin)).token
  api.auth = web.bearer_from_secret(copy token, url)
  _ = api.request("/regions/quito", web.Request { method: "PUT", body: :json(`{"name":"Quito"}`) })

  largest = add_largest_entry(api)
  take_elsewhere(api, largest)
  _ = add_entry(api, "yaku", glosses(1))

  // All of it is really on the disk.
  _ = exec.stop(server, :kill, 0s)
  server = start()
  if fetch(api, "/entries/{largest.id}").at("waiting").int() != 500 { panic("examples are lost") }

  // These pages end early, since their items are so long.
  edition = fetch(api, "/editions/quito")
  if edition.at("total").int() != 2 or edition.at("next").int() != 1 { panic("a wrong edition") }
  if fetch(api, "/waiting?limit=200").at("next").opt_text() is none { panic("a wrong queue") }

  // The joined entry counts toward the 100,000, and isn't in the edition.
  fill_dictionary(api)
  if fetch(api, "/editions/quito").at("total").int() != 99_999 { panic("a wrong full edition") }
  if fetch(api, "/editions/quito?starts_with=Y").at("total").int() != 95_001 {
    panic("a wrong search")
  }

  // On Windows, :term is a kill.
  stopped = exec.stop(server, :term, 10s)
  if stopped is not :exited(0) and Process.system() is not :windows {
    panic("the server didn't stop cleanly")
  }
}
