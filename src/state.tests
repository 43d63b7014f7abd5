// These tests break each rule in `State.rules` on purpose. The routes never do, so nothing else
// would notice if a rule were weakened or removed.

fn sample() -> State {
  var state = State {}
  state.regions.put("cusco", Region { name: "Cusco" })
  state
}

// Returns the rule that Ann breaks if she makes this edit to the sample in this role.
fn broken_rule(role: Role, make_edit: fn(edit State)) -> Text? {
  before = sample()
  var after = copy before, tx = saved_state.fake_tx("ann", Moment.epoch(), Int(role))
  make_edit(edit after)
  saved_state.run_rules(before, after, edit tx)
  (tx.broken_rule?.text()).map(line => copy Str(line))
}

fn expect_only_editors_may(make_edit: fn(edit State)) {
  expect broken_rule(:editor, make_edit) is none
  expect broken_rule(:contributor, make_edit) == "only an editor changes the dictionary"
}

test "only an editor changes the dictionary" {
  one_letter = Alphabet(["a"])
  expect_only_editors_may(state => state.alphabet = one_letter)
  expect_only_editors_may(state => state.regions.put("quito", Region { name: "Quito" }))
}

test "a region is never removed" {
  expect broken_rule(:admin, state => state.regions.remove("cusco")) == "a region is never removed"
}
