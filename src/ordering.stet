// Orders items by their before and after constraints.
//
// A constraint is on a reference, which may cover any number of items. The pairs that it orders are
// never listed, since two snippets that are repeated over long lists would make too many.

import ./references { Reference }

// An item follows every other item that has one of the marks that it awaits.
pub data Constraints { marks: List<Mark> = [], awaited: List<Mark> = [] }

pub type Mark = covered_by(Reference) | ahead_of(Reference)

// Each of these items has to follow the next, and the last has to follow the first.
pub data Cycle { items: List<Int> }

// For an item that the first references cover, and that goes before and after what the others do.
pub fn Constraints.new(
  covering: [Reference],
  before: [Reference],
  after: [Reference],
) -> Constraints {
  claim every reference: Reference {
    result.marks.has(:covered_by(reference)) == covering.has(reference)
      and result.marks.has(:ahead_of(reference)) == before.has(reference)
      and result.awaited.has(:covered_by(reference)) == after.has(reference)
      and result.awaited.has(:ahead_of(reference)) == covering.has(reference)
  }

  Constraints {
    marks: covering.map(reference => Mark.covered_by(reference))
      + before.map(reference => Mark.ahead_of(reference)),
    awaited: after.map(reference => Mark.covered_by(reference))
      + covering.map(reference => Mark.ahead_of(reference)),
  }
}

// Sets aside each before and after that covers the item itself. Other items' constraints still
// reach it.
pub fn Constraints.without_self_references(self) -> Constraints {
  claim are_in_effect(result, self)

  Constraints {
    marks: @marks.filter(mark => mark is :covered_by(_) or not @awaited.has(mark)),
    awaited: @awaited.filter(mark => mark is :ahead_of(_) or not @marks.has(mark)),
  }
}

// Returns the items' positions in an order that meets every constraint. They keep the order that
// they were given in, except that whatever has to precede an item is moved up ahead of it.
pub fn order(items: [Constraints]) -> List<Int> fails Cycle {
  claim if succeeds {
    every item in 0..items.size { result.has(item) }
  }

  claim if succeeds {
    is_in_order(items, result) and moves_only_blockers(items, result)
  }

  claim if fails Cycle { items: cycle } { is_cycle(items, cycle) }

  var sorter = Sorter { pending: index_by_mark(items), is_placed: List.filled(items.size, false) }
  for item in 0..items.size {
    if not sorter.is_placed[item] { sorter.place_with_blockers(items, item) }
  }

  sorter.placed
}

// For each mark, the items that have it, latest first. Placed ones are dropped as they're met.
type Pending = Map<Mark, List<Int>>

type Sorter { pending: Pending, is_placed: List<Bool>, placed: List<Int> = [] }

fn index_by_mark(items: [Constraints]) -> Pending {
  claim every mark: Mark {
    every item: Int { lists(result, mark, item) == has_mark(items, item, mark) }
  }

  var pending = Pending()
  for item in reverse 0..items.size {
    invariant every mark: Mark {
      every other: Int {
        lists(pending, mark, other) == (other >= item and has_mark(items, other, mark))
      }
    }

    add_item(edit pending, item, items[item].marks)
  }

  pending
}

fn add_item(edit pending: Pending, item: Int, marks: [Mark]) {
  claim every mark: Mark {
    every other: Int {
      lists(pending, mark, other)
        == (lists(old pending, mark, other) or (other == item and marks.has(mark)))
    }
  }

  for mark in marks { pending.get_or_insert(mark, []).push(item) }
}

// A depth-first search, with a stack of its own so that a long chain can't overflow the real one.
fn Sorter.place_with_blockers(edit self, items: [Constraints], start: Int) fails Cycle {
  proved require @is_valid(items) and 0 <= start < items.size and not @is_placed[start]
  proved require @skips_only_for_blockers(items) and every item in 0..start { @is_placed[item] }
  claim if succeeds {
    @is_valid(items) and @is_placed[start] and @skips_only_for_blockers(items)
  }

  claim if succeeds {
    every item in 0..items.size {
      if (old @is_placed)[item] { @is_placed[item] }
    }
  }

  claim if fails Cycle { items: cycle } { is_cycle(items, cycle) }

  var chain: List<Int> = [start], depths = Map<Int, Int>()
  depths[start] = 0
  while chain.last() is some(item) {
    invariant @is_valid(items) and is_chain(items, chain)

    invariant @skips_only_for_blockers(items) and every earlier in 0..start { @is_placed[earlier] }
    invariant chain.is_empty() or chain[0] == start
    invariant chain.size < 2 or needs_reordering(items)

    invariant every depth, waiting in chain {
      not @is_placed[waiting] and depths.get(waiting) == depth
    }

    invariant every met, depth in depths {
      0 <= met < items.size and (@is_placed[met] or chain.get(depth) == met)
    }

    if @find_blocker(items, item) is some(blocker) {
      if depths.get(blocker) is some(depth) { fail Cycle { items: chain[depth..] } }
      depths[blocker] = chain.size
      chain.push(blocker)
    } else {
      @is_placed[item] = true
      @placed.push(item)
      _ = chain.pop()
    }
  }
}

// Returns the earliest item that this one has to follow and that hasn't been placed.
fn Sorter.find_blocker(edit self, items: [Constraints], item: Int) -> Int? {
  proved require @is_valid(items) and 0 <= item < items.size
  claim @is_valid(items) and @is_placed == old @is_placed
  claim if result is some(blocker) { follows(items, item, blocker) and not @is_placed[blocker] }
  claim if result is none { is_free(items, @is_placed, item) }

  var earliest: Int? = none
  for at, mark in items[item].awaited {
    invariant @is_valid(items) and @is_placed == old @is_placed

    invariant if earliest is none {
      every done in 0..at {
        every other in 0..items.size {
          other == item
            or @is_placed[other]
            or not items[other].marks.has(items[item].awaited[done])
        }
      }
    }

    if edit @pending.get(mark) is some(marked)
        and last_unplaced(edit marked, @is_placed, item) is some(blocker) {
      earliest = min(blocker, earliest else blocker)
    }
  }

  earliest
}

// Finds the last item that's neither placed nor the one to skip, and drops the placed ones after
// it.
fn last_unplaced(edit marked: List<Int>, is_placed: [Bool], skipped: Int) -> Int? {
  proved require every item in marked { 0 <= item < is_placed.size }
  claim every item in marked { (old marked).has(item) }
  claim every item in old marked { is_placed[item] or marked.has(item) }
  claim if result is some(item) {
    (old marked).has(item) and item != skipped and not is_placed[item]
  }

  claim if result is none {
    every item in old marked { item == skipped or is_placed[item] }
  }

  for at in reverse 0..marked.size {
    item = marked[at]
    if is_placed[item] { _ = marked.remove(at) } else if item != skipped { return item }
  }

  none
}

pub spec fn must_follow(later: Constraints, earlier: Constraints) -> Bool {
  any mark in later.awaited { earlier.marks.has(mark) }
}

// They're all that were written, apart from each before and after that covers the item itself.
pub spec fn are_in_effect(kept: Constraints, written: Constraints) -> Bool {
  every mark: Mark {
    is_own = written.marks.has(mark) and written.awaited.has(mark)
    kept.marks.has(mark) == (written.marks.has(mark) and not (is_own and mark is :ahead_of(_)))
      and kept.awaited.has(mark)
        == (written.awaited.has(mark) and not (is_own and mark is :covered_by(_)))
  }
}

// No item is there twice, or comes ahead of one that it has to follow.
pub spec fn is_in_order(items: [Constraints], order: [Int]) -> Bool {
  (every item in order { 0 <= item < items.size }) and every i in 0..order.size {
    every j in 0..i {
      order[j] != order[i] and not follows(items, order[j], order[i])
    }
  }
}

// An item only comes ahead of one that was given before it if it may move up.
pub spec fn moves_only_blockers(items: [Constraints], order: [Int]) -> Bool {
  every i in 0..order.size {
    every j in 0..i { order[j] < order[i] or may_move_up(items, order[j]) }
  }
}

// Another item has to follow it, and the order that they were given in won't do.
pub spec fn may_move_up(items: [Constraints], item: Int) -> Bool {
  needs_reordering(items) and any other in 0..items.size { follows(items, other, item) }
}

spec fn needs_reordering(items: [Constraints]) -> Bool {
  any i in 0..items.size {
    any j in 0..i { follows(items, j, i) }
  }
}

pub spec fn is_cycle(items: [Constraints], cycle: [Int]) -> Bool {
  cycle.size > 0 and is_chain(items, cycle) and follows(items, cycle[cycle.size - 1], cycle[0])
}

spec fn is_chain(items: [Constraints], chain: [Int]) -> Bool {
  (every item in chain { 0 <= item < items.size })
    and every i in 1..chain.size { follows(items, chain[i - 1], chain[i]) }
}

spec fn follows(items: [Constraints], later: Int, earlier: Int) -> Bool {
  0 <= later < items.size
    and 0 <= earlier < items.size
    and later != earlier
    and must_follow(items[later], items[earlier])
}

spec fn is_free(items: [Constraints], is_placed: [Bool], item: Int) -> Bool {
  every other in 0..is_placed.size { is_placed[other] or not follows(items, item, other) }
}

spec fn has_mark(items: [Constraints], item: Int, mark: Mark) -> Bool {
  0 <= item < items.size and items[item].marks.has(mark)
}

spec fn lists(pending: Pending, mark: Mark, item: Int) -> Bool {
  pending.get(mark) is some(marked) and marked.has(item)
}

spec fn Sorter.is_valid(self, items: [Constraints]) -> Bool {
  @is_placed.size == items.size
    and is_in_order(items, @placed)
    and (every item in 0..items.size { @is_placed[item] == @placed.has(item) })
    and (every item in @placed { is_free(items, @is_placed, item) })
    and (every mark, marked in @pending {
      every item in marked { has_mark(items, item, mark) }
    })
    and every item in 0..items.size {
      every mark in items[item].marks { @is_placed[item] or lists(@pending, mark, item) }
    }
}

spec fn Sorter.skips_only_for_blockers(self, items: [Constraints]) -> Bool {
  moves_only_blockers(items, @placed) and every item in @placed {
    may_move_up(items, item) or every earlier in 0..item { @is_placed.get(earlier) == true }
  }
}
