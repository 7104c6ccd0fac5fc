// Puts a project's rendered files and snippets together, or finds why they don't fit.

import ./draft {
  Draft, Arrangements, credited, passages_reach_file, lines_have_sources, any_is_nonblank,
}
import ./layout { can_be_saved, check_paths }
import ./output { File }
import ./problem { Problem, SlotAddress }
import ./slots {
  Contribution, arrange, can_be_ordered, gather, have_givers, is_alphabetical, is_arrangement,
  is_filled,
}

// What the selected features' templates came to, with the snippets' keys settled.
pub data Rendering { drafts: List<Draft>, contributions: List<Contribution> }

pub fn assemble(take rendering: Rendering) -> List<File> {
  proved require have_givers(rendering.contributions)
  claim succeeds == (old rendering).fits_together()
  claim if succeeds { (old rendering).is_assembled_as(result) }
  claim if succeeds { (old rendering).loses_no_line(result) }
  claim if succeeds { (old rendering).credits_no_stranger(result) }

  spec whole = rendering
  Rendering { drafts, contributions } = take rendering
  check_paths(drafts.map(draft => draft.origin))
  arrangements = arrange_slots(all_slots(drafts), sorted_slots(drafts), contributions)
  files = drafts.map(draft => draft.finish(arrangements))
  prove whole.is_assembled_from(arrangements, files)
  proof filled_is_true_to_slots(whole, arrangements, files)
  proof no_line_is_lost(whole, arrangements, files)
  proof no_stranger_is_credited(whole, arrangements, files)
  files
}

fn all_slots(drafts: [Draft]) -> Set<SlotAddress> {
  claim if succeeds {
    every slot: SlotAddress {
      result.has(slot) == any draft in drafts { draft.has_slot(slot) }
    }
  }

  claim if succeeds {
    every draft in drafts { not draft.repeats_slot() }
  }

  claim if fails {
    any i in 0..drafts.size {
      drafts[i].repeats_slot() or any j in 0..i { drafts[j].origin.path == drafts[i].origin.path }
    }
  }

  var slots = Set<SlotAddress>()
  for at, draft in drafts {
    invariant every slot: SlotAddress {
      slots.has(slot) == any done in drafts[..at] { done.has_slot(slot) }
    }

    add_slots(edit slots, draft)
  }

  slots
}

fn add_slots(edit slots: Set<SlotAddress>, draft: Draft) {
  claim if succeeds {
    every slot: SlotAddress {
      slots.has(slot) == ((old slots).has(slot) or draft.has_slot(slot))
    }
  }

  claim fails == (draft.repeats_slot() or any slot in old slots { draft.has_slot(slot) })

  for at, piece in draft.pieces {
    invariant every slot: SlotAddress {
      slots.has(slot)
        == ((old slots).has(slot)
          or (slot.path == draft.origin.path
            and any done in 0..at { draft.pieces[done] is :slot(own) and own.name == slot.name }))
    }

    if piece is :slot(slot) and not slots.add(draft.address_of(slot)) {
      fail Problem.repeated_slot(draft.address_of(slot), draft.origin.feature)
    }
  }
}

fn sorted_slots(drafts: [Draft]) -> Set<SlotAddress> {
  claim every slot: SlotAddress {
    result.has(slot) == any draft in drafts { draft.sorts_slot(slot) }
  }

  var sorted = Set<SlotAddress>()
  for draft in drafts {
    for piece in draft.pieces {
      if piece is :slot(slot) and slot.is_sorted { sorted.add(draft.address_of(slot)) }
    }
  }

  sorted
}

fn arrange_slots(
  slots: Set<SlotAddress>,
  sorted: Set<SlotAddress>,
  take contributions: List<Contribution>,
) -> Arrangements {
  proved require have_givers(contributions)
  claim succeeds
    == ((every contribution in old contributions { slots.has(contribution.slot) })
      and every slot in slots { can_be_ordered(offered_to(slot, old contributions)) })
  claim if succeeds {
    every slot in slots {
      result.get(slot) is some(passages)
        and is_arrangement(passages, offered_to(slot, old contributions))
        and if sorted.has(slot) {
          is_alphabetical(passages, offered_to(slot, old contributions))
        }
    }
  }

  gathered = gather(slots, contributions)
  var arrangements = Arrangements()
  for slot in slots {
    arrangements[slot] = arrange(slot, gathered[slot], sorted.has(slot))
  }

  arrangements
}

// The paths can be saved, no file has a slot twice, each snippet has its slot, and each slot's
// snippets have an order.
pub spec fn Rendering.fits_together(self) -> Bool {
  can_be_saved(@drafts.map(draft => draft.origin.path))
    and (every draft in @drafts { not draft.repeats_slot() })
    and every contribution in @contributions {
      @has_slot(contribution.slot) and can_be_ordered(offered_to(contribution.slot, @contributions))
    }
}

// The files are the drafts, with an arrangement of each slot's own snippets in its place. That
// has a line that isn't blank just if the slot counts as filled, and is in alphabetical order if
// the slot is sorted.
pub spec fn Rendering.is_assembled_as(self, files: [File]) -> Bool {
  any arrangements: Arrangements {
    @is_assembled_from(arrangements, files)
      and @agrees_on_filled(arrangements)
      and @sorts_as_asked(arrangements)
  }
}

// Each line of each snippet that isn't overridden is in the file that it was meant for, and names
// the snippet's feature.
pub spec fn Rendering.loses_no_line(self, files: [File]) -> Bool {
  every contribution in @contributions {
    every text in contribution.lines {
      contribution.is_overridden or any file in files {
        file.path == contribution.slot.path and any line in file.lines {
          line.text.contains(text) and credited(line).features.has(contribution.feature)
        }
      }
    }
  }
}

// A line only names its file's feature, or one that sent that file a snippet with the line's text.
// An overridden snippet doesn't count.
pub spec fn Rendering.credits_no_stranger(self, files: [File]) -> Bool {
  every file in files {
    every line in file.lines {
      credited(line).features == [file.feature] or every feature in credited(line).features {
        any contribution in @contributions {
          contribution.feature == feature
            and not contribution.is_overridden
            and contribution.slot.path == file.path
            and any text in contribution.lines { line.text.contains(text) }
        }
      }
    }
  }
}

spec fn Rendering.is_assembled_from(self, arrangements: Arrangements, files: [File]) -> Bool {
  files.size == @drafts.size
    and (every at, draft in @drafts { draft.is_finished_as(files[at], arrangements) })
    and every slot: SlotAddress {
      if @has_slot(slot) {
        arrangements.get(slot) is some(passages)
          and is_arrangement(passages, offered_to(slot, @contributions))
      }
    }
}

spec fn Rendering.agrees_on_filled(self, arrangements: Arrangements) -> Bool {
  every slot, passages in arrangements {
    if @has_slot(slot) { any_is_nonblank(passages) == is_filled(slot, @contributions) }
  }
}

spec fn Rendering.sorts_as_asked(self, arrangements: Arrangements) -> Bool {
  every slot, passages in arrangements {
    if any draft in @drafts { draft.sorts_slot(slot) } {
      is_alphabetical(passages, offered_to(slot, @contributions))
    }
  }
}

spec fn Rendering.has_slot(self, slot: SlotAddress) -> Bool {
  any draft in @drafts { draft.has_slot(slot) }
}

spec fn offered_to(slot: SlotAddress, contributions: [Contribution]) -> List<Contribution> {
  contributions.filter(contribution => contribution.slot == slot)
}

proof fn filled_is_true_to_slots(parts: Rendering, arrangements: Arrangements, files: [File]) {
  require parts.is_assembled_from(arrangements, files)
  claim parts.agrees_on_filled(arrangements)
}

proof fn no_line_is_lost(parts: Rendering, arrangements: Arrangements, files: [File]) {
  require parts.is_assembled_from(arrangements, files)
  require every contribution in parts.contributions { parts.has_slot(contribution.slot) }
  claim parts.loses_no_line(files)

  prove every at, draft in parts.drafts { draft.has_passages(files[at], arrangements) } by {
    passages_reach_file(draft, files[at], arrangements)
  }
}

proof fn no_stranger_is_credited(parts: Rendering, arrangements: Arrangements, files: [File]) {
  require parts.is_assembled_from(arrangements, files)
  claim parts.credits_no_stranger(files)

  prove every at, draft in parts.drafts { draft.explains_lines(files[at], arrangements) } by {
    // Each line is its file's own, or comes from one of a slot's passages.
    lines_have_sources(draft, files[at], arrangements)
  }

  // A passage only names features that gave it, in copies that weren't overridden.
  prove every slot, passages in arrangements {
    if parts.has_slot(slot) {
      every passage in passages {
        every feature in passage.features {
          any giver in parts.contributions {
            giver.slot == slot
              and giver.feature == feature
              and giver.lines == passage.lines
              and not giver.is_overridden
          }
        }
      }
    }
  }
}
