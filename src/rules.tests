// These tests break each rule in `State.rules` on purpose. The routes never do, so nothing else
// would notice if a rule were weakened or removed.
import server/members
import ./lineage { Standing }

fn key(serial: Int) -> MeaningKey { MeaningKey { origin: "yaku", serial } }

fn meaning(id: Str) -> Meaning { Meaning { id, gloss: "water", regions: [] } }

// Of its three meanings, the second is withdrawn.
fn yaku() -> Entry { Entry { headword: "yaku", order: [key(0), key(2)] } }

fn current(serial: Int) -> Standing { Standing { entry: "yaku", home: key(serial) } }

fn split_first(edit state: State) -> List<MeaningKey> {
  lineage.split(edit state, key(0), 2) catch _ { panic("the sample is wrong") }
}

fn example(author: Str, name: Str) -> Contribution {
  content = Content.example(Example { sentence: "Yakuta upyani.", translation: none, region: none })
  Contribution {
    sent: Sent { author, key: name, meaning: "m0", content },
    received_at: Moment.epoch(),
    meaning: key(0),
  }
}

// From the first meaning to the third.
fn cross_reference(author: Str, name: Str) -> Contribution {
  sent = Sent { ..example(author, name).sent, content: :reference(Reference { target: "m2" }) }
  Contribution { ..example(author, name), sent, target: key(2) }
}

fn sample() -> State {
  var state = State {}
  state.regions.put("cusco", Region { name: "Cusco" })
  state.entries.put("yaku", yaku())
  for serial in 0..3 { state.meanings.put(key(serial), meaning("m{serial}")) }
  for serial in [0, 2] { state.standings.put(key(serial), current(serial)) }
  state.standings.put(key(1), Standing { entry: "yaku", fate: :withdrawn, home: none })
  state.contributions.put("c0", example("bo", "a"))
  state.contributions.put("r0", cross_reference("bo", "r"))
  state
}

// Returns the rule that Ann breaks if she makes this edit to the sample in this role.
fn broken_rule(role: Role, make_edit: fn(edit State)) -> Text? {
  broken_rule_from(sample(), role, make_edit)
}

fn broken_rule_from(before: State, role: Role, make_edit: fn(edit State)) -> Text? {
  var after = copy before, tx = saved_state.fake_tx("ann", Moment.epoch(), Int(role))
  make_edit(edit after)
  saved_state.run_rules(before, after, edit tx)
  (tx.broken_rule?.text()).map(line => copy Str(line))
}

fn expect_only_editors_may(make_edit: fn(edit State)) {
  expect broken_rule(:editor, make_edit) is none
  expect broken_rule(:contributor, make_edit) == "only an editor changes the dictionary"
}

test "only an editor changes the dictionary" {
  one_letter = Alphabet(["a"])
  expect_only_editors_may(state => state.contributions.put("c1", cross_reference("ann", "b")))
  moved = Contribution { ..example("bo", "a"), meaning: key(2) }
  expect_only_editors_may(state => state.contributions.put("c0", moved))
  expect_only_editors_may(state => state.standings.put(key(3), current(3)))
  expect_only_editors_may(state => state.alphabet = one_letter)
  expect_only_editors_may(state => state.regions.put("quito", Region { name: "Quito" }))
  expect_only_editors_may(state => state.entries.put("yaku", Entry { ..yaku(), headword: "unu" }))
  expect_only_editors_may(state => state.meanings.put(key(0), Meaning {
    ..meaning("m0"),
    gloss: "a",
  }))
}

test "whoever lowers a role is still an admin" {
  var tx = saved_state.fake_tx("", Moment.epoch(), Int(Role.admin))
  id = members.add_account(edit tx, "ann", members.no_password(), database).id
  members.set_role(edit tx, id, Int(Role.admin), members.allowed_by_app(), database)
  saved_state.run_rules(sample(), sample(), edit tx)
  expect tx.broken_rule is none

  members.set_role(edit tx, id, Int(Role.editor), members.allowed_by_app(), database)
  saved_state.run_rules(sample(), sample(), edit tx)
  expect tx.broken_rule?.text() == "whoever lowers a role is still an admin"
}

test "a region is never removed" {
  expect broken_rule(:admin, state => state.regions.remove("cusco")) == "a region is never removed"
}

test "an entry's history is only added to" {
  rule = "an entry's history is only added to"
  expect broken_rule(:admin, state => state.standings.put(key(1), current(1))) == rule
  adopted = Standing { ..current(2), split_from: key(1) }
  expect broken_rule(:admin, state => state.standings.put(key(2), adopted)) == rule
  expect broken_rule(:admin, state => state.standings.remove(key(1))) == rule
  expect broken_rule(:admin, state => state.entries.remove("yaku")) == rule
}

test "a joined entry never changes" {
  var before = sample()
  joined = Entry { headword: "unu", joined_to: "yaku" }
  before.entries.put("unu", joined)
  edited = each(Entry { ..joined, joined_to: none }, Entry { ..joined, headword: "uno" })
  expect broken_rule_from(before, :admin, state => state.entries.put("unu", edited))
    == "a joined entry never changes"
}

test "a home only changes when that meaning is retired" {
  (serial, standing) = each(
    (1, Standing { entry: "yaku", fate: :withdrawn, home: key(0) }),
    (0, Standing { ..current(0), home: key(2) }),
    (0, Standing { ..current(0), home: none }),
    (3, Standing { ..current(3), home: key(2) }),
    (0, Standing { entry: "yaku", fate: :split, home: key(2) }),
    (0, Standing { entry: "yaku", fate: :merged(key(2)), home: none }),
  )

  expect broken_rule(:admin, state => state.standings.put(key(serial), standing))
    == "a home only changes when that meaning is retired"
}

test "travel changes no meaning's home" {
  travelled = Standing { ..current(2), entry: "unu" }
  expect broken_rule(:editor, state => state.standings.put(key(2), travelled)) is none
  broken = broken_rule(:editor, state => {
    state.standings.put(key(2), travelled)
    _ = split_first(edit state)
  })

  expect broken == "travel changes no meaning's home"
}

test "an entry has at most 1,000 meanings" {
  size = each(1_000, 1_001)
  broken =
    broken_rule(:editor, state => for i in 3..size { state.standings.put(key(i), current(i)) })
  expect (broken is none) == (size == 1_000)
}

test "a meaning keeps its id for good" {
  rule = "a meaning keeps its id for good"
  expect broken_rule(:admin, state => state.meanings.put(key(1), meaning("other"))) == rule
  expect broken_rule(:admin, state => state.meanings.remove(key(1))) == rule
}

test "there are at most 100,000 entries" {
  add_entries = each(99_999, 100_000)
  entry = yaku()
  broken =
    broken_rule(:editor, state => for i in 0..add_entries { state.entries.put("{i}", entry) })
  expect (broken is none) == (add_entries == 99_999)
}

test "a contribution is never removed or overwritten" {
  rule = "a contribution is never removed or overwritten"
  expect broken_rule(:admin, state => state.contributions.put("c0", example("bo", "b"))) == rule
  expect broken_rule(:admin, state => state.contributions.remove("c0")) == rule
}

test "a new contribution is on the meanings that it names" {
  misplaced = each(
    Contribution { ..example("ann", "b"), meaning: key(2) },
    Contribution { ..example("ann", "b"), meaning: key(9) },
    Contribution { ..example("ann", "b"), is_rejected: true },
    Contribution { ..cross_reference("ann", "b"), target: key(1) },
  )

  expect broken_rule(:admin, state => state.contributions.put("c1", misplaced))
    == "a new contribution is on the meanings that it names"

  sent = Sent { ..example("ann", "b").sent, meaning: "m1" }
  late = Contribution { ..example("ann", "b"), sent, meaning: key(1) }
  expect broken_rule(:contributor, state => state.contributions.put("c1", late)) is none
}

// Splits the first meaning, and saves what `revised` makes of its first part.
fn broken_by_split(before: State, id: Str, revised: fn(MeaningKey) -> Contribution) -> Text? {
  broken_rule_from(before, :editor, state => {
    part = split_first(edit state)[0]
    state.contributions.put(id, revised(part))
  })
}

test "editing an entry only moves what a part of a split keeps" {
  rule = "editing an entry only moves what a part of a split keeps"
  (saved, link) = (example("bo", "a"), cross_reference("bo", "r"))
  expect broken_rule(:editor, state => { _ = split_first(edit state) }) is none
  expect broken_by_split(sample(), "c0", part => Contribution { ..saved, meaning: part }) is none
  expect broken_by_split(sample(), "r0", part => Contribution { ..link, meaning: part }) is none

  expect broken_by_split(sample(), "c0", _ => Contribution { ..saved, meaning: key(2) }) == rule
  expect broken_by_split(sample(), "r0", part => Contribution { ..link, target: part }) == rule
  expect broken_by_split(sample(), "c0", _ => Contribution { ..saved, is_rejected: true }) == rule

  // What's rejected, waiting or on another meaning isn't kept.
  var before = sample()
  before.contributions.put(
    "c0",
    each(
      Contribution { ..saved, is_rejected: true },
      Contribution { ..saved, meaning: key(1) },
      Contribution { ..saved, meaning: key(2) },
    ),
  )

  expect broken_by_split(before, "c0", part => Contribution { ..saved, meaning: part }) == rule
}

test "a part only keeps what's for its regions" {
  content = each(
    Content.spelling(Spelling { region: "quito", form: "yacu" }),
    :example(Example { sentence: "Yakuta upyani.", translation: none, region: "quito" }),
  )

  saved = Contribution { ..example("bo", "a"), sent: Sent { ..example("bo", "a").sent, content } }
  var before = sample()
  before.contributions.put("c0", saved)
  regions: List<RegionCode> = each([], ["quito"], ["cusco", "quito"], ["cusco"])
  broken = broken_rule_from(before, :editor, state => {
    part = split_first(edit state)[0]
    state.meanings.put(part, Meaning { ..meaning("m3"), regions })
    state.contributions.put("c0", Contribution { ..saved, meaning: part })
  })

  if regions == ["cusco"] {
    expect broken == "a part only keeps what's for its regions"
  } else {
    expect broken is none
  }
}

test "no other edit of an entry moves a contribution" {
  broken = broken_rule(:editor, state => {
    merged = lineage.merge(edit state, "yaku", [key(0), key(2)]) catch _ {
      panic("they're current")
    }

    state.contributions.put("c0", Contribution { ..example("bo", "a"), meaning: merged })
  })

  expect broken == "editing an entry only moves what a part of a split keeps"
}

test "a contribution is only moved to a current meaning" {
  rule = "a contribution is only moved to a current meaning"
  place = each(key(1), key(9), MeaningKey { origin: "inti", serial: 0 })
  moved = Contribution { ..example("bo", "a"), meaning: place }
  expect broken_rule(:editor, state => state.contributions.put("c0", moved)) == rule
  retargeted = Contribution { ..cross_reference("bo", "r"), target: place }
  expect broken_rule(:editor, state => state.contributions.put("r0", retargeted)) == rule
}

test "a cross-reference is never moved onto itself" {
  saved = cross_reference("bo", "r")
  moved = each(Contribution { ..saved, meaning: key(2) }, Contribution { ..saved, target: key(0) })
  expect broken_rule(:editor, state => state.contributions.put("r0", moved))
    == "a cross-reference is never moved onto itself"
}

fn blank_spelling() -> Contribution {
  content = Content.spelling(Spelling { region: "cusco", form: "\u{200b}" })
  Contribution { ..example("ann", "b"), sent: Sent { ..example("ann", "b").sent, content } }
}

test "a new headword or spelling isn't blank" {
  rule = "a new headword or spelling isn't blank"
  (id, blank) = (each("yaku", "unu"), Entry { ..yaku(), headword: "\u{200b}" })
  expect broken_rule(:admin, state => state.entries.put(id, blank)) == rule
  expect broken_rule(:admin, state => state.contributions.put("c1", blank_spelling())) == rule
}

test "an editor can still work on a blank headword or spelling that's already saved" {
  var before = sample()
  before.entries.put("yaku", Entry { ..yaku(), headword: "\u{200b}" })
  before.contributions.put("c1", blank_spelling())

  expect broken_rule_from(before, :editor, state => { _ = split_first(edit state) }) is none
  rejected = Contribution { ..blank_spelling(), is_rejected: true }
  expect broken_rule_from(before, :editor, state => state.contributions.put("c1", rejected)) is none
}

test "a contributor adds only their own work" {
  rule = "a contributor adds only their own work"
  (own, forged) = (example("ann", "b"), example("bo", "b"))
  expect broken_rule(:contributor, state => state.contributions.put("c1", own)) is none
  expect broken_rule(:reader, state => state.contributions.put("c1", own)) == rule
  expect broken_rule(:admin, state => state.contributions.put("c1", forged)) == rule
}

fn has_room_for(count: Int, entry_count: Int) -> Bool {
  places = List.filled_by(entry_count, i => MeaningKey { origin: "entry {i}", serial: 0 })
  var before = sample()
  for place in places { before.meanings.put(place, meaning(place.origin)) }
  broken = broken_rule_from(
    before,
    :contributor,
    state => for i in 0..count {
      (own, place) = (example("ann", "{i}"), places[i % entry_count])
      sent = Sent { ..own.sent, meaning: place.origin }
      state.contributions.put("{i}", Contribution { ..own, sent, meaning: place })
    },
  )

  broken is none
}

test "an entry has at most 5,000 contributions, and a member 100,000" {
  set_time_limit(120s)
  expect has_room_for(5_000, 1) and not has_room_for(5_001, 1)
  expect has_room_for(100_000, 100) and not has_room_for(100_001, 100)
}
