import tasks
import ./helpers { contribute, meaning_of, plain_dictionary }
import ./state { Reference }

fn refer(edit state: State, from: Int, to: Int, count: Int) {
  for _ in 0..count {
    contribute(edit state, from, :reference(Reference { target: meaning_of(to).origin }))
  }
}

test "a contribution counts once toward the limit, even with both ends among the meanings" {
  var state = plain_dictionary(3)
  refer(edit state, 0, 1, 4)
  refer(edit state, 1, 2, 4)
  refer(edit state, 2, 0, 1)
  ends = [0, 1, 2].map(i => meaning_of(i))
  expect contributions_up_to(state, ends, 9)?.size == 9 and contributions_at(state, ends).size == 9
  expect contributions_up_to(state, ends, each(0, 5, 8)) is none
}

// A test's CPU time is a count of steps, so the limit doesn't depend on the machine.
test "gathering stops at its limit, whether the rest are on one meaning or on many" {
  var state = plain_dictionary(2_001)
  for i in 1..=2_000 { refer(edit state, i, 0, 10) }
  ends = if each(true, false) {
    [meaning_of(0)]
  } else {
    List.filled_by(2_000, i => meaning_of(i + 1))
  }

  limits = tasks.Limits { cpu: :total(1ms) }
  expect tasks.isolated(limits: limits, () => contributions_up_to(state, ends, 10) is none)
}
