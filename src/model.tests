// Runs generated histories on the server and on a plain model, which shares no code with it. The
// model keeps a log of edits, and replays all of it to find where a contribution belongs.
import json
import server/scenarios { Reply, TestClient, kill, start }
import ./helpers {
  add_entry, column, example, expect_refusal, fetch_edition, merged, printed, reference, send,
  set_up_editor, spelling, split_into, split_keeping, try_choice, try_join, try_move, try_rejection,
  try_renumbering, try_transfer, try_transfer_to_new, waiting_count, with_server,
}

type Region = cusco | quito

// Forms with the same `rank` are one word from several keyboards. The ranks are in alphabetical
// order, which isn't the order of their characters.
table Form      | text: Str     | rank: Int {
  chuku         | "chuku"       | 0
  pasted_chuku  | "c\u{ad}huku" | 0
  chhala        | "chhala"      | 1
  chaki         | "ch'aki"      | 2
  spanish_chaki | "ch´aki"      | 2
}

// A `Pick` chooses from whatever there is to choose from.
type Pick = u8

type Step =
  | split(Pick)
  | split_keeping(Pick, Pick, Region?)
  | merge(Pick, Pick)
  | withdraw(Pick)
  | put_first(Pick)
  | limit(Pick, Region)
  | give_example(Pick, Region?)
  | give_spelling(Pick, Region, Form)
  | refer(Pick, Pick)
  | choose(Pick, Pick)
  | move(Pick, Pick, Pick)
  | reject(Pick)
  | transfer(Pick, Pick, Pick)
  | transfer_to_new(Pick, Form)
  | join(Pick, Pick)
  | crash

type Steps = List<Step> where it.size <= 30

// A retired meaning's `entry` is where it was when it was retired.
data Meaning { id: Text, entry: Int, gloss: Text, regions: List<Region> }
data Entry { id: Text, form: Form, order: List<Text>, became: Int? = none }

// An edit that put `added` in place of `retired`.
data Edit { retired: List<Text>, added: List<Text> }

// `ends` has the meaning, and then a cross-reference's target.
type Kind = example(Text, Region?) | spelling(Region, Form) | reference
data Item { id: Text, kind: Kind, ends: List<Text>, is_rejected: Bool = false }

data Model {
  entries: List<Entry> = [],
  meanings: List<Meaning> = [],
  log: List<Edit> = [],
  items: List<Item> = [],
}

fn pick<T: Copy>(choices: [T], n: Pick) -> T { choices[Int(n) % choices.size] }

fn Model.meaning(self, id: Str) -> Meaning {
  @meanings.first_where(meaning => meaning.id == id) else panic("no such meaning")
}

fn Model.pick_current(self, n: Pick) -> Meaning? {
  ids = @entries.flat_map(entry => entry.order)
  if ids.is_empty() { none } else { @meaning(pick(ids, n)) }
}

// What a meaning has become, and whether an editor has to choose.
fn Model.replay(self, id: Str) -> (List<Text>, Bool) {
  var became: List<Text> = [id], waits = false
  for change in @log {
    if not became.any(each => change.retired.has(each)) { continue }
    became = became.filter(each => not change.retired.has(each)) + change.added
    if change.added.size != 1 { waits = true }
  }

  (became, waits)
}

fn Model.home(self, id: Str) -> Text? {
  (became, waits) = @replay(id)
  if waits { none } else { became[0] }
}

fn Model.today(self, entry: Int) -> Int {
  if @entries[entry].became is some(next) { @today(next) } else { entry }
}

// Its home's entry, or else what became of the entry in which it lost its home.
fn Model.belongs(self, id: Str) -> Int {
  var last: Text = id
  for change in @log {
    if not change.retired.has(last) { continue }
    [successor] = change.added else break
    last = successor
  }

  @today(@meaning(last).entry)
}

// The oldest entry's first, then by number.
fn Model.candidates(self, id: Str) -> List<Text> {
  (became, waits) = @replay(id)
  @entries.flat_map(entry => entry.order).filter(each => waits and became.has(each))
}

fn Model.carry(edit self, ids: [Text], from: Int, into: Int) {
  @entries[from].order.retain(id => not ids.has(id))
  @entries[into].order.extend(ids)
  for edit meaning in @meanings {
    if ids.has(meaning.id) { meaning.entry = into }
  }
}

fn Model.is_waiting(self, item: Item) -> Bool {
  not item.is_rejected and item.ends.any(end => @home(end) is none)
}

fn Model.replace(edit self, entry: Int, retired: List<Text>, added: List<Meaning>) {
  ids = added.map(meaning => meaning.id)
  var order = List<Text>()
  for id in @entries[entry].order {
    if not retired.has(id) {
      order.push(id)
    } else if not order.any(each => ids.has(each)) {
      order.extend(ids)
    }
  }

  @entries[entry].order = order
  @meanings.extend(added)
  @log.push(Edit { retired, added: ids })
}

fn Kind.is_for(self, region: Region) -> Bool {
  match self {
    :example(_, named) => named is none or named == region
    :spelling(named, _) => named == region
    :reference => true
  }
}

// An item is kept if just one of its ends leads to the meaning that's about to be split, and it's
// for one of the part's regions.
fn Model.keep(edit self, whole: Str, part: Meaning) {
  for at in 0..@items.size {
    item = @items[at]
    if item.is_rejected or item.ends.count(end => @home(end) == whole) != 1 { continue }
    if not part.regions.any(region => item.kind.is_for(region)) { continue }
    @items[at].ends = item.ends.map(end => if @home(end) == whole { part.id } else { end })
  }
}

fn Model.give(edit self, editor: TestClient, submission: Text, kind: Kind, ends: List<Text>) {
  id = send(editor, [submission]).text_at("contributions.0.id")
  if not @items.any(item => item.id == id) { @items.push(Item { id, kind, ends }) }
}

// The `meaning` and the `target` of a choice or a move that names just one of an item's ends.
fn naming(end: Int, id: Text) -> (Text?, Text?) {
  if end == 0 { (id, none) } else { (none, id) }
}

// Follows a choice or a move that's refused only if both ends would have the same home.
fn Model.settle(edit self, reply: Reply, at: Int, end: Int, id: Str) {
  var item = Item { ..@items[at], is_rejected: false }
  item.ends[end] = id
  homes = item.ends.filter_map(each => @home(each))
  if homes.size == 2 and homes[0] == homes[1] {
    return expect_refusal(reply, 409, "self_reference")
  }

  expect reply.status() == 200
  @items[at] = item
}

// Contributions pick from all the meanings that there have ever been, so many of them are late.
fn Model.take_step(edit self, editor: TestClient, step: Step, name: Str) {
  match step {
    :split(n) => {
      whole = @pick_current(n) else return
      glosses: List<Text> = ["{name}a", "{name}b"]
      ids = split_into(editor, whole.id, glosses.map(gloss => gloss[..]))
      parts = [0, 1].map(i => Meaning { ..whole, id: ids[i], gloss: glosses[i] })
      @replace(whole.entry, [whole.id], parts)
    }
    :split_keeping(n, m, region) => {
      whole = @pick_current(n) else return
      (glosses, keeper) = (["{name}a", "{name}b"], Int(m) % 2)
      codes = region.map(only => [only].map(it => copy Str(it.name)))
      ids = split_keeping(editor, whole.id, glosses.map(gloss => gloss[..]), keeper, codes)
      var parts = [0, 1].map(i => Meaning { ..whole, id: ids[i], gloss: glosses[i] })
      if region is some(only) { parts[keeper].regions = [only] }
      @keep(whole.id, parts[keeper])
      @replace(whole.entry, [whole.id], parts)
    }
    :merge(n, m) => {
      a = @pick_current(n) else return
      others = @entries[a.entry].order.filter(id => id != a.id)
      if others.is_empty() { return }
      b = @meaning(pick(others, m))
      id = merged(editor, @entries[a.entry].id, [a.id, b.id], name)
      both = Meaning { id, entry: a.entry, gloss: name, regions: a.regions + b.regions }
      @replace(a.entry, [a.id, b.id], [both])
    }
    :withdraw(n) => {
      meaning = @pick_current(n) else return
      expect editor.delete("/meanings/{meaning.id}").status() == 200
      @replace(meaning.entry, [meaning.id], [])
    }
    :put_first(n) => {
      meaning = @pick_current(n) else return
      edit entry = @entries[meaning.entry]
      entry.order = [meaning.id] + entry.order.filter(id => id != meaning.id)
      expect try_renumbering(editor, entry.id, entry.order).status() == 200
    }
    :limit(n, region) => {
      edit meaning = @meanings[Int(n) % @meanings.size]
      is_retired = not @entries[meaning.entry].order.has(meaning.id)
      if not is_retired { meaning.regions = [region] }
      body = json.object().put("regions", [region.name]).finish()
      expect editor.patch("/meanings/{meaning.id}", body).status()
        == if is_retired { 409 } else { 200 }
    }
    :give_example(n, region) => {
      id = pick(@meanings, n).id
      @give(editor, example(name, id, region?.name), :example(name, region), [id])
    }
    :give_spelling(n, region, form) => {
      id = pick(@meanings, n).id
      @give(editor, spelling(region.name, form.text, id), :spelling(region, form), [id])
    }
    :refer(n, m) => {
      (from, to) = (pick(@meanings, n).id, pick(@meanings, m).id)
      if from != to { @give(editor, reference(from, to), :reference, [from, to]) }
    }
    :choose(n, m) => {
      if @items.is_empty() { return }
      at = Int(n) % @items.size
      end = @items[at].ends.find_where(id => @home(id) is none) else 0
      chosen = @pick_current(m) else return
      (candidates, waits) = @replay(@items[at].ends[end])
      is_allowed = waits and candidates.has(chosen.id) and not @items[at].is_rejected
      (meaning, target) = naming(end, chosen.id)
      reply = try_choice(editor, @items[at].id, meaning, target)
      if is_allowed { return @settle(reply, at, end, chosen.id) }
      is_open = waits and not @items[at].is_rejected
      expect_refusal(reply, 409, if is_open { "not_a_candidate" } else { "not_waiting" })
    }
    :move(n, m, which_end) => {
      if @items.is_empty() { return }
      chosen = @pick_current(m) else return
      at = Int(n) % @items.size
      end = Int(which_end) % @items[at].ends.size
      (meaning, target) = naming(end, chosen.id)
      reply = try_move(editor, @items[at].id, meaning, target)
      @settle(reply, at, end, chosen.id)
    }
    :reject(n) => {
      if @items.is_empty() { return }
      edit item = @items[Int(n) % @items.size]
      expect try_rejection(editor, item.id).status() == 200
      item.is_rejected = true
    }
    :transfer(n, m, to) => {
      first = @pick_current(n) else return
      (from, into) = (first.entry, Int(to) % @entries.size)
      var ids: List<Text> = [first.id]
      ids.push_unique(pick(@entries[from].order, m))
      reply = try_transfer(editor, @entries[from].id, ids, @entries[into].id)
      if from == into {
        expect reply.status() == 400
      } else if @entries[into].became is not none {
        expect_refusal(reply, 409, "retired")
      } else {
        @carry(ids, from, into)
        expect column(reply, "meanings", "id") == @entries[into].order
      }
    }
    :transfer_to_new(n, form) => {
      meaning = @pick_current(n) else return
      reply = try_transfer_to_new(editor, @entries[meaning.entry].id, [meaning.id], form.text)
      expect reply.status() == 201
      @entries.push(Entry { id: reply.text_at("id"), form, order: [] })
      @carry([meaning.id], meaning.entry, @entries.size - 1)
    }
    :join(n, m) => {
      (from, into) = (Int(n) % @entries.size, Int(m) % @entries.size)
      reply = try_join(editor, @entries[from].id, @entries[into].id)
      if from == into {
        expect reply.status() == 400
      } else if @entries[from].became is not none or @entries[into].became is not none {
        expect_refusal(reply, 409, "retired")
      } else {
        @carry(copy @entries[from].order, from, into)
        @entries[from].became = into
        expect column(reply, "meanings", "id") == @entries[into].order
      }
    }
    :crash => {
      kill()
      start([])
    }
  }
}

fn Model.shown(self, entry: Int, region: Region) -> List<Text> {
  @entries[entry].order.filter(id => @meaning(id).regions.has(region))
}

fn Model.attached(self, id: Str) -> List<Item> {
  @items.filter(
    item => not item.is_rejected and not @is_waiting(item) and @home(item.ends[0]) == id
  )
}

fn Model.form(self, entry: Int, region: Region) -> Form {
  for id in @shown(entry, region) {
    for item in @attached(id) {
      if item.kind is :spelling(its_region, form) and its_region == region { return form }
    }
  }

  @entries[entry].form
}

fn Model.listed(self, region: Region) -> List<Int> {
  List
    .filled_by(@entries.size, entry => entry)
    .filter(entry => not @shown(entry, region).is_empty())
    .sorted_by(entry => @form(entry, region).rank)
}

// As in "chuku(2) 1".
fn Model.citation(self, id: Str, region: Region) -> Text? {
  entry = @meaning(id).entry
  number = (try @shown(entry, region).find(id)) + 1
  form = @form(entry, region)
  alike = @listed(region).filter(other => @form(other, region).rank == form.rank)
  homograph = (try alike.find(entry)) + 1
  if alike.size > 1 { "{form.text}({homograph}) {number}" } else { "{form.text} {number}" }
}

fn Model.line(self, id: Str, region: Region) -> Text {
  var spellings = Map<Int, Text>(), examples = "", references = Set<Text>()
  for item in @attached(id) {
    match item.kind {
      :spelling(its_region, form) => if its_region == region {
        _ = spellings.get_or_insert(form.rank, " [{form.text}]")
      }
      :example(sentence, _) => if item.kind.is_for(region) { examples += " <{sentence}>" }
      :reference => if @home(item.ends[1]) is some(to)
          and to != id
          and @citation(to, region) is some(cited) {
        references.add(" see {cited}")
      }
    }
  }

  start_of_line = @citation(id, region) else panic("it isn't shown")
  "{start_of_line}. {@meaning(id).gloss}{spellings.values().join("")}{examples}{references.keys().join("")}"
}

fn Model.compare_waiting(self, editor: TestClient, id: Str, entry: Int) {
  waiting = @items.filter(item => @is_waiting(item))
  expect waiting_count(id) == waiting.count(item => @belongs(item.ends[0]) == entry)
  listed = waiting.filter(item => {
    @belongs(item.ends[0]) == entry or item.ends.any(end => {
      (@home(end) is none and @belongs(end) == entry)
        or @candidates(end).any(candidate => @meaning(candidate).entry == entry)
    })
  })

  expect column(editor.get("/waiting?entry={id}"), "contributions", "id")
    == listed.map(item => item.id)
}

fn Model.compare(self, editor: TestClient) {
  for region in Region.all {
    ids = @listed(region).flat_map(entry => @shown(entry, region))
    expect printed(region.name) == ids.map(id => @line(id, region))
    found = ids.filter(id => @form(@meaning(id).entry, region).rank == Form.chuku.rank)
    expect printed("{region.name}?starts_with=chu") == found.map(id => @line(id, region))
  }

  waiting = @items.filter(item => @is_waiting(item))
  queue = editor.get("/waiting")
  expect column(queue, "contributions", "id") == waiting.map(item => item.id)
  for i, item in waiting {
    for end, id in item.ends {
      path = "contributions.{i}.{if end == 0 { "meaning" } else { "target" }}"
      expect queue.text_at("{path}.entry") == @entries[@belongs(id)].id
      if @home(id) is none {
        expect column(queue, "{path}.candidates", "id") == @candidates(id)
      }
    }
  }

  for at, entry in @entries { @compare_waiting(editor, entry.id, @today(at)) }

  var from = ""
  for chunk in waiting.chunks(2) {
    page = editor.get("/waiting?limit=2&from={from}")
    expect column(page, "contributions", "id") == chunk.map(item => item.id)
    expect page.contains("next") == (chunk.last() != waiting.last())
    if page.contains("next") { from = page.text_at("next") }
  }

  statuses: List<Text> = @items.map(item => {
    if item.is_rejected { "rejected" } else if @is_waiting(item) { "waiting" } else { "attached" }
  })

  own = editor.get("/contributions")
  expect column(own, "contributions", "status") == statuses
  expect column(own, "contributions", "meaning.entry")
    == @items.map(item => @entries[@belongs(item.ends[0])].id)
}

fn expect_agreement(steps: [Step]) {
  with_server(() => {
    editor = set_up_editor()
    var model = Model {}
    for entry, form in [Form.chaki, :chuku] {
      glosses = ["x", "y"]
      ids = add_entry(editor, form.text, glosses)
      model.entries.push(Entry { id: ids.id, form, order: ids.meanings })
      for i, id in ids.meanings {
        model.meanings.push(Meaning { id, entry, gloss: glosses[i], regions: [:cusco, :quito] })
      }
    }

    for i, step in steps {
      was = fetch_edition("quito")
      model.take_step(editor, step, "s{i}")
      model.compare(editor)
      now = fetch_edition("quito")
      expect now == was or now.revision > was.revision
    }
  })
}

test "the server agrees with a log of edits" (steps: Steps) with scenarios {
  set_time_limit(120s)
  expect_agreement(steps)
}

// Drawn histories seldom get this far. The cross-reference is within one entry or between two.
test "it agrees on each move or choice of a cross-reference, after each kind of edit"
    with scenarios {
  set_time_limit(120s)
  var steps: List<Step> = [:refer(0, each(1, 2))]
  steps.push(each(Step.put_first(0), :merge(0, 0), :merge(2, 0), :split(0), :split(1), :reject(0)))
  to: Pick = each(0, 1, 2)
  steps.push(each(Step.move(0, to, 0), :move(0, to, 1), :choose(0, to)))
  expect_agreement(steps)
}

// Each meaning has something on it from the start, and more comes late.
test "it agrees on each kind of travel, between each two kinds of edit" with scenarios {
  set_time_limit(120s)
  var steps: List<Step> = [:give_spelling(0, :quito, :chhala), :refer(1, 2), :refer(3, 0)]
  steps.push(each(Step.merge(0, 0), :split(0), :withdraw(0)))
  steps.push(each(Step.transfer(0, 0, 1), :transfer_to_new(0, :chuku), :join(0, 1), :join(1, 0)))
  steps.push(each(Step.merge(2, 0), :split(2), :transfer(2, 0, 0), :join(1, 0)))
  expect_agreement(steps + [:give_example(0, none), :choose(0, 2)])
}

// The first meaning has something of each kind on it, and cross-references from both entries. A
// move afterwards shows where a rejected one was left.
test "it agrees on what a part keeps, between each two kinds of edit" with scenarios {
  set_time_limit(120s)
  var steps: List<Step> = [:refer(0, 1), :refer(2, 0), :refer(1, 0), :refer(0, 3)]
  steps += [:give_spelling(0, :quito, :chhala), :give_example(1, none)]
  steps.push(each(Step.merge(0, 0), :split(1), :withdraw(2), :reject(0), :join(0, 1), :join(1, 0)))
  steps += [:split_keeping(0, each(0, 1), none), :give_example(0, none)]
  steps.push(each(Step.split_keeping(1, 0, none), :split(0), :transfer(0, 0, 1), :move(0, 3, 1)))
  expect_agreement(steps)
}

// The first two meanings have each region's material, and may be limited or merged.
test "it agrees on what a part keeps, for each of its regions and of the whole's" with scenarios {
  set_time_limit(120s)
  var steps: List<Step> = [:give_spelling(0, :quito, :chhala), :give_spelling(1, :cusco, :chuku)]
  steps += [:give_example(0, :cusco), :give_example(1, :quito), :give_example(0, none)]
  steps += [:refer(0, 2), :refer(3, 0)]
  steps.push(each(Step.put_first(0), :limit(0, :cusco), :limit(0, :quito), :merge(0, 0)))
  region: Region? = each(none, some(Region.cusco), some(Region.quito))
  expect_agreement(steps + [:split_keeping(0, 0, region), :split_keeping(0, 1, :quito)])
}
