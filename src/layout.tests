import tasks
import ./fields { Word }
import ./helpers { contribute, plain_dictionary }
import ./reading
import ./state { Spelling }

// Every page of an edition needs the whole layout, so a reader can't ask for less.
test "a hundredth of a full dictionary is laid out in a hundredth of a request's memory" (
  drawn: Char,
) {
  // Folding makes the last two of these twice and three times as long.
  char = each(drawn, 'a', '\u{344}', '\u{1d160}')
  form = Word.of("{char}".repeat(200 / char.utf8_size())) else return
  var state = plain_dictionary(1_000)
  for i in 0..1_000 {
    contribute(edit state, i, :spelling(Spelling { region: "quito", form }))
  }

  limits = tasks.Limits { memory: (reading.limits.memory else panic("reads have a limit")) / 100 }
  expect tasks.isolated(limits: limits, () => Layout(state, "quito").headings.size) == 1_000
}
