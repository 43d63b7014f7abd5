// The history of one entry's meanings, and where that leads whatever was given for one of them.
//
// A meaning is known by its serial, which is its position among all that the entry has ever had.
// A split or a merge retires its meanings and adds new ones, so a serial always stands for what its
// contributor saw. Nothing that's attached to a meaning is moved. Its home is worked out from this
// history, so work that arrives late ends up just where it would have if it had been on time.
import server/store

// This counts the retired ones too.
pub const max_meanings = 1_000

pub type Fate = current | merged(Int) | split(List<Int>) | withdrawn

// `fates` is by serial. `order` has the current meanings, in the order that they're numbered.
pub type Lineage { pub readonly fates: List<Fate> = [], pub readonly order: List<Int> = [] }
  claim @fates.size <= max_meanings
  claim every serial, fate in @fates {
    if fate is :merged(into) { serial < into < @fates.size }
  }
  claim every serial, fate in @fates {
    if fate is :split(parts) {
      every part in parts { serial < part < @fates.size }
    }
  }
  // Each current meaning has exactly one number, and no other meaning has any.
  claim every serial in @order { 0 <= serial < @fates.size and @fates[serial] is :current }
  // allow(slow-guard): max_meanings keeps both lists short.
  claim every serial, fate in @fates {
    if fate is :current { @order.has(serial) }
  }
  // allow(slow-guard): the same.
  claim every i in 0..@order.size {
    every j in 0..i { @order[i] != @order[j] }
  }

pub Lineage is store.Row
pub Lineage is Equal

pub type Refusal = not_current | not_each_once | too_many

pub fn Lineage.new() -> Lineage { Lineage {} }

pub fn Lineage.is_current(self, serial: Int) -> Bool {
  0 <= serial < @fates.size and @fates[serial] is :current
}

// Where the merges of a meaning end.
spec fn last_merge(fates: [Fate], serial: Int) -> Int {
  claim if 0 <= serial < fates.size { serial <= result < fates.size }
  decreases fates.size - serial

  if 0 <= serial < fates.size and fates[serial] is :merged(into) and serial < into < fates.size {
    last_merge(fates, into)
  } else {
    serial
  }
}

pub spec fn home_in(fates: [Fate], serial: Int) -> Int? {
  last = last_merge(fates, serial)
  if 0 <= last < fates.size and fates[last] is :current { last } else { none }
}

// The current meaning that a contribution to `serial` is attached to. If there's none, because of a
// split or a withdrawal on the way, the contribution waits for an editor.
pub fn Lineage.home(self, serial: Int) -> Int? {
  require 0 <= serial < @fates.size
  claim result == home_in(@fates, serial)
  claim if result is some(home) { @order.has(home) }
  claim if @is_current(serial) { result == serial }
  claim if @fates[serial] is :split(_) | :withdrawn { result is none }

  var at = serial
  while @fates[at] is :merged(into) {
    // Every meaning along the way ends up in the same place.
    invariant 0 <= at < @fates.size and last_merge(@fates, at) == last_merge(@fates, serial)

    at = into
  }

  if @fates[at] is :current { at } else { none }
}

// Whether the merge or the split that retired a meaning made `later`.
spec fn gave_way_to(fate: Fate, later: Int) -> Bool {
  match fate {
    :merged(into) => into == later
    :split(parts) => parts.has(later)
    :current | :withdrawn => false
  }
}

// Whether `later` is `serial` itself, or came from it by any chain of merges and splits.
pub spec fn has_become(fates: [Fate], serial: Int, later: Int) -> Bool {
  decreases later

  0 <= serial <= later < fates.size
    and (later == serial or any at in serial..later {
      gave_way_to(fates[at], later) and has_become(fates, serial, at)
    })
}

// The current meanings that `serial` has become part of, in the order that they're numbered.
pub fn Lineage.descendants(self, serial: Int) -> List<Int> {
  require 0 <= serial < @fates.size
  claim result == @order.filter(meaning => has_become(@fates, serial, meaning))

  // A meaning only leads to later ones, so one pass finds them all.
  var is_reached = List.filled(@fates.size, false)
  is_reached[serial] = true
  for at in serial..@fates.size {
    invariant every later in 0..@fates.size {
      is_reached[later]
        == (later == serial or any earlier in serial..at {
          gave_way_to(@fates[earlier], later) and has_become(@fates, serial, earlier)
        })
    }

    prove is_reached[at] == has_become(@fates, serial, at)
    if not is_reached[at] { continue }
    match @fates[at] {
      :merged(into) => is_reached[into] = true
      :split(parts) => for part in parts { is_reached[part] = true }
      :current | :withdrawn => {}
    }
  }

  prove every later in 0..@fates.size { is_reached[later] == has_become(@fates, serial, later) }

  @order.filter(meaning => is_reached[meaning])
}

// Whether this only adds to the history in `earlier`.
pub fn Lineage.continues(self, earlier: Lineage) -> Bool {
  claim result == is_continued(earlier.fates, @fates)

  earlier.fates.size <= @fates.size
    and every serial, fate in earlier.fates { fate is :current or @fates[serial] == fate }
}

spec fn is_continued(earlier: [Fate], later: [Fate]) -> Bool {
  earlier.size <= later.size
    and every serial, fate in earlier { fate is :current or later[serial] == fate }
}

// Following a longer history takes up where the shorter one ended.
proof fn resumes(earlier: [Fate], later: [Fate], serial: Int) {
  require is_continued(earlier, later), 0 <= serial < earlier.size
  require every at, fate in earlier {
    if fate is :merged(into) { at < into < earlier.size }
  }

  claim last_merge(later, serial) == last_merge(later, last_merge(earlier, serial))
  claim earlier[last_merge(earlier, serial)] is not :merged(_)
  decreases earlier.size - serial

  if earlier[serial] is :merged(into) { resumes(earlier, later, into) }
}

// Adds a meaning with the last number, and returns its serial.
pub fn Lineage.add(edit self) -> Int {
  claim fails == (old @fates.size == max_meanings)
  claim if fails { identical(self, old self) }
  claim if succeeds {
    result == old @fates.size and @order == old @order + [result]
  }

  claim is_continued(old @fates, @fates)
  claim every given in 0..old @fates.size { home_in(@fates, given) == home_in(old @fates, given) }

  if @fates.size == max_meanings { fail Refusal.too_many }
  serial = @fates.size
  @fates.push(:current)
  @order.push(serial)
  prove every given in 0..serial { home_in(@fates, given) == home_in(old @fates, given) } by {
    resumes(old @fates, @fates, given)
  }

  serial
}

// Replaces a meaning with `count` new ones, which take its place in the numbering. Returns their
// serials.
pub fn Lineage.split(edit self, serial: Int, count: Int) -> List<Int> {
  require 2 <= count <= max_meanings
  claim succeeds == ((old self).is_current(serial) and old @fates.size + count <= max_meanings)
  claim if fails { identical(self, old self) }
  claim if succeeds {
    result == range_list(old @fates.size, old @fates.size + count)
      and @fates.size == old @fates.size + count
      and every part in result { @is_current(part) }
  }

  claim is_continued(old @fates, @fates)

  // It has become its parts, and nothing else.
  claim if succeeds {
    every later in serial + 1..@fates.size {
      has_become(@fates, serial, later) == result.has(later)
    }
  }

  // The parts are numbered where the meaning was, and the others keep their order.
  claim if succeeds {
    (old @order).find(serial) is some(place)
      and @order == (old @order)[..place] + result + (old @order)[place + 1..]
  }

  // Whatever led to this meaning now waits, and nothing else is affected.
  claim if succeeds {
    every given in 0..old @fates.size {
      home_in(@fates, given)
        == if home_in(old @fates, given) == serial { none } else { home_in(old @fates, given) }
    }
  }

  position = @order.find(serial) else fail Refusal.not_current
  if @fates.size + count > max_meanings { fail Refusal.too_many }
  first = @fates.size
  parts = List.filled_by(count, i => first + i)
  @fates[serial] = :split(parts)
  @fates.grow_by(count, :current)
  @order = @order[..position] + parts + @order[position + 1..]
  prove every part in first..first + count { @order[position + part - first] == part }
  prove every given in 0..first {
    home_in(@fates, given)
      == if home_in(old @fates, given) == serial { none } else { home_in(old @fates, given) }
  } by {
    resumes(old @fates, @fates, given)
  }

  parts
}

// Replaces meanings with one new one, which takes the place of the earliest in the numbering.
// Returns its serial.
pub fn Lineage.merge(edit self, serials: [Int]) -> Int {
  require not serials.is_empty()
  claim succeeds
    == (serials.all(serial => (old self).is_current(serial)) and old @fates.size < max_meanings)
  claim if fails { identical(self, old self) }
  claim if succeeds { result == old @fates.size and @is_current(result) }
  claim is_continued(old @fates, @fates)

  // It gets the lowest of their numbers, and the others keep their order.
  claim if succeeds {
    @order.find(result) == (old @order).find_where(serial => serials.has(serial))
  }

  claim if succeeds {
    @order.filter(serial => serial != result)
      == (old @order).filter(serial => not serials.has(serial))
  }

  // Whatever led to one of them now leads to the new one, and nothing else is affected.
  claim if succeeds {
    every given in 0..old @fates.size {
      home_in(@fates, given)
        == home_in(old @fates, given).map(home => if serials.has(home) { result } else { home })
    }
  }

  if not serials.all(serial => @is_current(serial)) { fail Refusal.not_current }
  if @fates.size == max_meanings { fail Refusal.too_many }
  merged = @fates.size
  position = @order.find_where(serial => serials.has(serial)) else panic("they have numbers")
  later = @order[position..].filter(serial => not serials.has(serial))
  @order = @order[..position] + [merged] + later
  @fates = List.filled_by(merged, at => if serials.has(at) { :merged(merged) } else { @fates[at] })
  @fates.push(:current)
  prove every given in 0..merged {
    home_in(@fates, given)
      == home_in(old @fates, given).map(home => if serials.has(home) { merged } else { home })
  } by {
    resumes(old @fates, @fates, given)
  }

  merged
}

// Retires a meaning that has no successor.
pub fn Lineage.withdraw(edit self, serial: Int) {
  claim succeeds == (old self).is_current(serial)
  claim if fails { identical(self, old self) }
  claim is_continued(old @fates, @fates)
  claim if succeeds { @order == (old @order).filter(other => other != serial) }
  claim if succeeds { @fates[serial] is :withdrawn }
  claim if succeeds {
    every given in 0..old @fates.size {
      home_in(@fates, given)
        == if home_in(old @fates, given) == serial { none } else { home_in(old @fates, given) }
    }
  }

  position = @order.find(serial) else fail Refusal.not_current
  @order.remove(position)
  @fates[serial] = :withdrawn
  prove every given in 0..@fates.size {
    home_in(@fates, given)
      == if home_in(old @fates, given) == serial { none } else { home_in(old @fates, given) }
  } by {
    resumes(old @fates, @fates, given)
  }
}

// Numbers the current meanings in a new order, which has to list each of them once.
pub fn Lineage.renumber(edit self, order: [Int]) {
  claim succeeds == is_permutation(order, old @order)
  claim @fates == old @fates  // So everything keeps its home.
  claim @order == if succeeds { order } else { old @order }

  if not order.all(serial => @is_current(serial)) { fail Refusal.not_current }
  has_each_once = @order.all(serial => order.has(serial))
    and every i in 0..order.size { order.find(order[i]) == i }
  if not has_each_once { fail Refusal.not_each_once }
  @order = copy order
}

// However an entry is edited from now on, no edit makes an editor's choice for them, and none pulls
// apart contributions that share a meaning.
pub proof fn later_edits_never_guess(earlier: Lineage, later: Lineage, a: Int, b: Int) {
  require later.continues(earlier), 0 <= a < earlier.fates.size, 0 <= b < earlier.fates.size
  claim if earlier.home(a) is none { later.home(a) is none }
  claim if earlier.home(a) == earlier.home(b) { later.home(a) == later.home(b) }

  resumes(earlier.fates, later.fates, a)
  resumes(earlier.fates, later.fates, b)
}

// A contribution never lands on an unrelated meaning, and is only attached if there's no other
// current meaning that it could have gone to.
pub proof fn a_home_is_the_only_descendant(lineage: Lineage, serial: Int, later: Int) {
  require 0 <= serial < lineage.fates.size, lineage.is_current(later)
  claim if lineage.home(serial) is some(home) {
    has_become(lineage.fates, serial, later) == (later == home)
  }

  if home_in(lineage.fates, serial) is not none {
    becomes_its_last_merge(lineage.fates, serial, serial)
    descendants_share_a_home(lineage.fates, serial, later)
  }
}

proof fn becomes_its_last_merge(fates: [Fate], serial: Int, at: Int) {
  require has_become(fates, serial, at)
  claim has_become(fates, serial, last_merge(fates, at))
  decreases fates.size - at

  if fates[at] is :merged(into) and at < into < fates.size {
    becomes_its_last_merge(fates, serial, into)
  }
}

proof fn descendants_share_a_home(fates: [Fate], serial: Int, later: Int) {
  require home_in(fates, serial) is not none
  claim if has_become(fates, serial, later) { home_in(fates, later) == home_in(fates, serial) }
  decreases later

  prove every at in serial..later {
    if has_become(fates, serial, at) { home_in(fates, at) == home_in(fates, serial) }
  } by {
    descendants_share_a_home(fates, serial, at)
  }
}
