import tasks
import server/saved_state
import ./fields { Word }
import ./helpers { contribute, plain_dictionary }
import ./reading
import ./state { Spelling }

// Every page of an edition needs the whole layout, so a reader can't ask for less.
fn expect_layout_fits(char: Char) {
  form = Word.of("{char}".repeat(200 / char.utf8_size())) else return
  var state = plain_dictionary(1_000)
  for i in 0..1_000 {
    contribute(edit state, i, :spelling(Spelling { region: "quito", form }))
  }

  limits = tasks.Limits { memory: (reading.limits.memory else panic("reads have a limit")) / 100 }
  expect tasks.isolated(limits: limits, () => Layout(state, "quito").headings.size) == 1_000
}

test "a hundredth of a full dictionary fits in a hundredth of a request's memory" (char: Char) {
  set_time_limit(120s)
  expect_layout_fits(char)
}

test "it fits with the most letters, and with characters that grow when they're folded" {
  expect_layout_fits(each('a', '\u{344}', '\u{1d160}'))
}

test "a hundredth of three million meanings fits too" {
  set_time_limit(120s)
  var state = plain_dictionary(300), tx = saved_state.fake_tx("eva", Moment.epoch())
  for id in state.entries.all().keys() {
    for _ in 1..100 {
      meanings.add(edit state, edit tx, id, meanings.NewMeaning { gloss: "a", regions: none })
    }
  }

  limits = tasks.Limits { memory: (reading.limits.memory else panic("reads have a limit")) / 100 }
  expect tasks.isolated(limits: limits, () => Layout(state, "quito").headings.size) == 300
}
