// Decides what goes in each slot: it gathers the contributions, merges the identical ones and puts
// them in order.

import ./ordering {
  Constraints, Mark, are_in_effect, is_cycle, may_move_up, moves_only_blockers, must_follow, order,
}
import ./precedence { Precedence }
import ./problem { Problem, SlotAddress, SnippetOrigin }

// A rendered snippet. Its lines have no endings, so those can't make two contributions differ.
pub data Contribution {
  slot: SlotAddress,
  feature: Text,
  lines: List<Text>,
  constraints: Constraints,
  key: Text = "",
  precedence: Frozen<Precedence> = Frozen.of(Precedence {}),
  // If it's overridden, it has the winner's lines, which it helps to place but gets no credit for.
  is_overridden: Bool = false,
}

// One text in a slot, merged from all of the contributions that have its lines.
pub data Passage {
  lines: List<Text>,
  features: List<Text> = [],
  constraints: Constraints = Constraints {},
}

// Returns the contributions to each of the slots.
pub fn gather(
  slots: Set<SlotAddress>,
  take contributions: List<Contribution>,
) -> Map<SlotAddress, List<Contribution>> {
  claim succeeds == every contribution in old contributions { slots.has(contribution.slot) }
  claim if succeeds {
    every slot in slots {
      result.get(slot) == (old contributions).filter(contribution => contribution.slot == slot)
    }
  }

  var gathered = Map<SlotAddress, List<Contribution>>()
  for slot in slots { gathered[slot] = [] }
  for contribution in take contributions {
    edit same_slot = gathered.get(contribution.slot)
      else fail Problem.missing_slot(contribution.slot, contribution.feature)
    same_slot.push(contribution)
  }

  gathered
}

// Returns the slots that will get a line that isn't blank. The keys have to have been settled.
pub fn filled_slots(contributions: [Contribution]) -> Set<SlotAddress> {
  claim every slot: SlotAddress { result.has(slot) == is_filled(slot, contributions) }

  var filled = Set<SlotAddress>()
  for contribution in contributions {
    if contribution.lines.any(line => not line.is_blank()) { filled.add(contribution.slot) }
  }

  filled
}

// Returns what one slot holds, in order. A before or an after counts even if the slot is sorted.
pub fn arrange(slot: SlotAddress, contributions: [Contribution], is_sorted: Bool) -> List<Passage> {
  proved require have_givers(contributions)
  claim if succeeds { is_arrangement(result, contributions) }
  claim succeeds == can_be_ordered(contributions)
  claim if succeeds and is_sorted { is_alphabetical(result, contributions) }

  // Snippets that all go after one thing, or all before it, can share any texts with it.
  claim every mark: Mark {
    if is_only_constraint(mark, contributions) { succeeds }
  }

  // No constraint is lost between two texts that aren't shared.
  claim if succeeds {
    every later in contributions {
      every earlier in contributions {
        if is_unshared(later, contributions)
            and is_unshared(earlier, contributions)
            and must_follow(later.constraints, earlier.constraints) {
          not comes_ahead(result, later.lines, earlier.lines)
        }
      }
    }
  }

  passages = starting_order(contributions, is_sorted)

  // A passage has the marks of all the snippets that gave it, so a before or after that covers it
  // names a snippet that gives the same text.
  constraints = passages.map(passage => passage.constraints.without_self_references())
  proof merging_keeps_order(contributions, passages, constraints)
  positions = order(constraints) catch cycle {
    prove every texts: List<List<Text>> { not is_order(texts, contributions) } by {
      cycle_rules_out(texts, contributions, passages, constraints, cycle.items)
    }

    fail Problem.contradictory_order(slot, cycle.items.map(at => passages[at].origin()))
  }

  arranged = positions.map(at => passages[at])
  prove has_each_once(arranged, contributions)

  // This is the order that can_be_ordered asks for.
  prove is_order(arranged.map(passage => passage.lines), contributions)
  prove if is_sorted { is_alphabetical(arranged, contributions) } by {
    ordering_keeps_sorting(contributions, passages, constraints, positions)
  }

  arranged
}

// Returns a slot's passages as they'd be with no before or after.
fn starting_order(contributions: [Contribution], is_sorted: Bool) -> List<Passage> {
  proved require have_givers(contributions)
  claim has_each_once(result, contributions)
  claim every passage in result { is_credited(passage, contributions) }
  claim every passage in result { adds_no_constraint(passage, contributions) }
  claim if is_sorted { is_ascending(result) }

  passages = merge(contributions)
  if is_sorted { alphabetized(passages) } else { passages }
}

fn merge(contributions: [Contribution]) -> List<Passage> {
  proved require have_givers(contributions)
  claim has_each_once(result, contributions)
  claim every passage in result { is_credited(passage, contributions) }
  claim every passage in result { adds_no_constraint(passage, contributions) }

  var passages = Map<List<Text>, Passage>()
  for at, contribution in contributions {
    invariant every lines, passage in passages {
      passage.lines == lines
        and credits_only_givers(passage, contributions)
        and adds_no_constraint(passage, contributions)
    }

    invariant every earlier in contributions[..at] {
      earlier.lines.is_empty()
        or (passages.get(earlier.lines) is some(passage) and passage.includes(earlier))
    }

    // Merging the empty ones would pool unrelated constraints, which could then contradict.
    if contribution.lines.is_empty() { continue }
    passages.get_or_insert(contribution.lines, Passage { lines: contribution.lines })
      .absorb(contribution)
  }

  passages.values()
}

fn Passage.absorb(edit self, contribution: Contribution) {
  claim @lines == old @lines
  claim if contribution.is_overridden {
    @features == old @features
  } else {
    is_union(@features, old @features, [contribution.feature])
  }

  claim is_union(@constraints.marks, old @constraints.marks, contribution.constraints.marks)
  claim is_union(@constraints.awaited, old @constraints.awaited, contribution.constraints.awaited)

  if not contribution.is_overridden { @features.push_unique(contribution.feature) }
  for mark in contribution.constraints.marks { @constraints.marks.push_unique(mark) }
  for mark in contribution.constraints.awaited { @constraints.awaited.push_unique(mark) }
}

// Different texts never tie, so the order that they were given in can't show through. Comparing
// UTF-8 by its bytes is the same as comparing its code points.
fn alphabetized(passages: [Passage]) -> List<Passage> {
  claim is_permutation(result, passages)
  claim every i in 0..result.size {
    every j in 0..i { not sorts_first(result[i].lines, result[j].lines) }
  }

  var keyed = passages.map(passage => (in_lowercase(passage.lines), copy passage))
  keyed.sort_with(((lower_a, a), (lower_b, b)) => {
    if lower_a == lower_b { a.lines < b.lines } else { lower_a < lower_b }
  })

  prove every pair in keyed { pair.0 == without_capitals(pair.1.lines) }
  keyed.map(pair => pair.1)
}

fn in_lowercase(lines: [Text]) -> List<Text> {
  claim result == without_capitals(lines)

  lines.map(line => line.lower_ascii())
}

fn Passage.origin(self) -> SnippetOrigin {
  SnippetOrigin { text: @lines.join("\n"), features: @features }
}

// Each overridden one has the lines of one in its slot that isn't overridden.
pub spec fn have_givers(contributions: [Contribution]) -> Bool {
  every loser in contributions {
    not loser.is_overridden or any giver in contributions {
      not giver.is_overridden and giver.slot == loser.slot and giver.lines == loser.lines
    }
  }
}

pub spec fn is_filled(slot: SlotAddress, contributions: [Contribution]) -> Bool {
  any contribution in contributions {
    contribution.slot == slot and any line in contribution.lines { not line.is_blank() }
  }
}

pub spec fn is_arrangement(passages: [Passage], contributions: [Contribution]) -> Bool {
  has_each_once(passages, contributions)
    and (every passage in passages { is_credited(passage, contributions) })
    and meets_constraints(passages, contributions)
}

spec fn has_each_once(passages: [Passage], contributions: [Contribution]) -> Bool {
  (every contribution in contributions {
    contribution.lines.is_empty() or any passage in passages { passage.includes(contribution) }
  })
    and every i in 0..passages.size {
      every j in 0..i { passages[i].lines != passages[j].lines }
    }
}

// The passage has lines and names some features, each of which did contribute those lines.
spec fn is_credited(passage: Passage, contributions: [Contribution]) -> Bool {
  passage.features.size > 0 and credits_only_givers(passage, contributions)
}

spec fn credits_only_givers(passage: Passage, contributions: [Contribution]) -> Bool {
  passage.lines.size > 0
    and (any contribution in contributions { contribution.lines == passage.lines })
    and every feature in passage.features {
      any contribution in contributions {
        contribution.feature == feature
          and contribution.lines == passage.lines
          and not contribution.is_overridden
      }
    }
}

// No contribution's lines come ahead of those of one that it has to follow.
spec fn meets_constraints(passages: [Passage], contributions: [Contribution]) -> Bool {
  every first in contributions {
    every second in contributions {
      if goes_after(first, second, contributions) {
        not comes_ahead(passages, first.lines, second.lines)
      }
    }
  }
}

// An `after` of the later one, or a `before` of the earlier one, says so and isn't set aside.
spec fn goes_after(
  later: Contribution,
  earlier: Contribution,
  contributions: [Contribution],
) -> Bool {
  any mark in later.constraints.awaited {
    earlier.constraints.marks.has(mark)
      and not is_set_aside(mark, later.lines, earlier.lines, contributions)
  }
}

// A snippet that the `after` names also gives the later text, or one that the `before` names also
// gives the earlier text.
spec fn is_set_aside(
  mark: Mark,
  later: [Text],
  earlier: [Text],
  contributions: [Contribution],
) -> Bool {
  any named in contributions {
    match mark {
      :covered_by(_) => named.constraints.marks.has(mark) and named.lines == later
      :ahead_of(_) => named.constraints.awaited.has(mark) and named.lines == earlier
    }
  }
}

// A text only comes ahead of one that's alphabetically earlier if another has to follow it, and
// alphabetical order would break a before or an after.
pub spec fn is_alphabetical(passages: [Passage], contributions: [Contribution]) -> Bool {
  every i in 0..passages.size {
    every j in 0..i {
      sorts_first(passages[j].lines, passages[i].lines)
        or (is_awaited(passages[j].lines, contributions) and clashes_with_sorting(contributions))
    }
  }
}

spec fn is_ascending(passages: [Passage]) -> Bool {
  every i in 0..passages.size {
    every j in 0..i { sorts_first(passages[j].lines, passages[i].lines) }
  }
}

// Lists compare item by item, and texts byte by byte. One that's the start of another comes first.
spec fn sorts_first(first: [Text], second: [Text]) -> Bool {
  if without_capitals(first) == without_capitals(second) {
    first < second
  } else {
    without_capitals(first) < without_capitals(second)
  }
}

spec fn without_capitals(lines: [Text]) -> List<Text> { lines.map(line => line.lower_ascii()) }

spec fn is_awaited(lines: [Text], contributions: [Contribution]) -> Bool {
  any other in contributions {
    other.lines.size > 0 and has_to_follow(other.lines, lines, contributions)
  }
}

spec fn clashes_with_sorting(contributions: [Contribution]) -> Bool {
  any first in contributions {
    any second in contributions {
      first.lines.size > 0
        and sorts_first(first.lines, second.lines)
        and has_to_follow(first.lines, second.lines, contributions)
    }
  }
}

spec fn is_only_constraint(mark: Mark, contributions: [Contribution]) -> Bool {
  every later in contributions {
    every earlier in contributions {
      every other in later.constraints.awaited {
        other == mark or not earlier.constraints.marks.has(other)
      }
    }
  }
}

// This holds if just one snippet gives the text, since its copies never have to follow each other.
spec fn is_unshared(contribution: Contribution, contributions: [Contribution]) -> Bool {
  not must_follow(contribution.constraints, contribution.constraints)
    and every other in contributions {
      other.lines != contribution.lines or other.constraints == contribution.constraints
    }
}

spec fn comes_ahead(passages: [Passage], first: [Text], second: [Text]) -> Bool {
  any i in 0..passages.size {
    any j in 0..i { passages[j].lines == first and passages[i].lines == second }
  }
}

pub spec fn can_be_ordered(contributions: [Contribution]) -> Bool {
  any texts: List<List<Text>> { is_order(texts, contributions) }
}

// It has each text that isn't empty, and none comes ahead of another that it has to follow.
spec fn is_order(texts: [List<Text>], contributions: [Contribution]) -> Bool {
  (every contribution in contributions {
    contribution.lines.is_empty() or texts.has(contribution.lines)
  })
    and every i in 0..texts.size {
      every j in 0..i { not has_to_follow(texts[j], texts[i], contributions) }
    }
}

spec fn has_to_follow(later: [Text], earlier: [Text], contributions: [Contribution]) -> Bool {
  later != earlier and any first in contributions {
    any second in contributions {
      first.lines == later and second.lines == earlier and goes_after(first, second, contributions)
    }
  }
}

spec fn adds_no_constraint(passage: Passage, contributions: [Contribution]) -> Bool {
  (every mark in passage.constraints.marks {
    any source in contributions {
      source.lines == passage.lines and source.constraints.marks.has(mark)
    }
  })
    and every mark in passage.constraints.awaited {
      any source in contributions {
        source.lines == passage.lines and source.constraints.awaited.has(mark)
      }
    }
}

spec fn Passage.includes(self, contribution: Contribution) -> Bool {
  @lines == contribution.lines
    and (contribution.is_overridden or @features.has(contribution.feature))
    and (every mark in contribution.constraints.marks { @constraints.marks.has(mark) })
    and every mark in contribution.constraints.awaited { @constraints.awaited.has(mark) }
}

spec fn is_union<T: Exact + Equal>(whole: [T], first: [T], second: [T]) -> Bool {
  (every item in whole { first.has(item) or second.has(item) })
    and (every item in first { whole.has(item) })
    and every item in second { whole.has(item) }
}

// These constraints order the passages just as the contributions order their texts.
spec fn agree_on_order(
  contributions: [Contribution],
  passages: [Passage],
  constraints: [Constraints],
) -> Bool {
  constraints.size == passages.size and every i in 0..passages.size {
    every j in 0..passages.size {
      i == j
        or must_follow(constraints[i], constraints[j])
          == has_to_follow(passages[i].lines, passages[j].lines, contributions)
    }
  }
}

proof fn merging_keeps_order(
  contributions: [Contribution],
  passages: [Passage],
  constraints: [Constraints],
) {
  require has_each_once(passages, contributions) and constraints.size == passages.size
  require every passage in passages {
    is_credited(passage, contributions) and adds_no_constraint(passage, contributions)
  }

  require every at, passage in passages { are_in_effect(constraints[at], passage.constraints) }
  claim agree_on_order(contributions, passages, constraints)
}

proof fn ordering_keeps_sorting(
  contributions: [Contribution],
  passages: [Passage],
  constraints: [Constraints],
  positions: [Int],
) {
  require is_ascending(passages)
    and every passage in passages { is_credited(passage, contributions) }
  require agree_on_order(contributions, passages, constraints)
  require every at in positions { 0 <= at < passages.size }
  require moves_only_blockers(constraints, positions)
  claim is_alphabetical(positions.map(at => passages[at]), contributions)

  // A text that's moved up is one that another awaits, and is only moved if there's a clash.
  prove every at, passage in passages {
    if may_move_up(constraints, at) {
      is_awaited(passage.lines, contributions) and clashes_with_sorting(contributions)
    }
  }
}

// In any order, each step around the cycle would lead to an earlier place.
proof fn cycle_rules_out(
  texts: [List<Text>],
  contributions: [Contribution],
  passages: [Passage],
  constraints: [Constraints],
  cycle: [Int],
) {
  require every passage in passages { is_credited(passage, contributions) }
  require agree_on_order(contributions, passages, constraints)
  require is_cycle(constraints, cycle)
  claim not is_order(texts, contributions)

  if is_order(texts, contributions) {
    places = passages.map(passage => texts.find(passage.lines) else 0)
    prove every i in 0..passages.size {
      every j in 0..passages.size {
        if i != j and must_follow(constraints[i], constraints[j]) { places[j] < places[i] }
      }
    }
  }
}
