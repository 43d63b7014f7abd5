fn with_meanings(count: Int) -> Lineage {
  var lineage = Lineage()
  for _ in 0..count { _ = lineage.add() }
  lineage
}

test "a contribution follows any number of merges" {
  var lineage = with_meanings(4)
  first = lineage.merge([2, 0])
  expect lineage.order == [first, 1, 3]
  second = lineage.merge([3, first])
  expect lineage.order == [second, 1]
  expect lineage.home(each(0, 2, 3, first)) == second and lineage.home(1) == 1
}

test "a contribution waits if there's a split on its way" {
  var lineage = with_meanings(3)
  merged = lineage.merge([0, 1])
  parts = lineage.split(merged, 2)
  expect lineage.order == parts + [2]
  expect lineage.home(0) is none and lineage.descendants(0) == parts

  smaller = lineage.split(parts[0], 2)
  wider = lineage.merge([parts[1], 2])
  expect lineage.home(0) is none and lineage.descendants(0) == smaller + [wider]
  expect lineage.home(2) == wider
}

test "a contribution still waits once the parts are merged again" {
  var lineage = with_meanings(1)
  parts = lineage.split(0, 2)
  whole = lineage.merge(parts)
  expect lineage.home(0) is none and lineage.descendants(0) == [whole]
}

test "a withdrawn meaning leads nowhere" {
  var lineage = with_meanings(2)
  lineage.withdraw(0)
  expect lineage.order == [1] and lineage.home(0) is none and lineage.descendants(0).is_empty()
}

test "a renumbering has to list each current meaning once" {
  var lineage = with_meanings(4)
  lineage.withdraw(3)
  lineage.renumber([2, 0, 1])
  expect lineage.order == [2, 0, 1] and lineage.home(0) == 0
  expect lineage.renumber([0, 1]) fails :not_each_once
  expect lineage.renumber([0, 1, 2, 2]) fails :not_each_once
  expect lineage.renumber([0, 1, 2, 3]) fails :not_current
}

test "a retired meaning can't be split, merged or withdrawn" {
  var lineage = with_meanings(2)
  _ = lineage.split(0, 2)
  expect lineage.split(0, 2) fails :not_current
  expect lineage.merge([1, 0]) fails :not_current
  expect lineage.withdraw(0) fails :not_current
}

test "a full history takes no more meanings" {
  var lineage = with_meanings(999)
  expect lineage.split(0, 2) fails :too_many
  _ = lineage.merge([0, 1])
  expect lineage.add() fails :too_many
  expect lineage.merge([2, 3]) fails :too_many
}
