// Decides which text a slot gets for each key.

import ./problem { Problem, SlotAddress, SnippetOrigin }
import ./slots { Contribution, have_givers }

data KeyAddress { slot: SlotAddress, key: Text }

// Marks the contributions that are overridden, and gives them the lines that won their keys.
pub fn settle_keys(take contributions: List<Contribution>) -> List<Contribution> {
  proved require every contribution in contributions { not contribution.is_overridden }
  claim succeeds == can_be_settled(old contributions)
  claim if succeeds { is_settlement(result, old contributions) }
  claim if succeeds {
    has_one_text_per_key(result) and overrides_only_as_told(result) and have_givers(result)
  }

  winners = find_winners(contributions)
  if winners.is_empty() { return contributions }

  var settled = List<Contribution>(), losers = Set<Contribution>()
  for at, contribution in take contributions {
    invariant every offer in (old contributions)[..at] {
      has_outcome(settled, offer, old contributions)
    }

    invariant every outcome in settled { has_offer(outcome, old contributions) }
    invariant every loser in losers {
      winners.get(KeyAddress { slot: loser.slot, key: loser.key }) is some(lines)
        and settled.has(Contribution { ..loser, lines })
    }

    if key_of(contribution) is some(address) and contribution.lines != winners[address] {
      // A repeated snippet may lose one key many times, and the winner may be too long to copy for
      // each. They only differed in their lines, so the first stands for them all.
      loser = Contribution { ..contribution, lines: [], is_overridden: true }
      if losers.add(loser) {
        settled.push(Contribution { ..loser, lines: winners[address] })
      }
    } else {
      settled.push(contribution)
    }
  }

  proof settling_does_no_harm(settled, old contributions)
  settled
}

fn key_of(contribution: Contribution) -> KeyAddress? {
  if contribution.key.is_empty() or contribution.lines.is_empty() { return none }
  KeyAddress { slot: contribution.slot, key: contribution.key }
}

fn find_winners(contributions: [Contribution]) -> Map<KeyAddress, List<Text>> {
  claim succeeds == can_be_settled(contributions)
  claim if succeeds {
    every contribution in contributions {
      if has_key(contribution) {
        result.get(KeyAddress { slot: contribution.slot, key: contribution.key }) is some(lines)
          and is_sole_winner(lines, rivals_of(contribution, contributions))
      }
    }
  }

  var winners = Map<KeyAddress, List<Text>>()
  for address, rivals in group_by_key(contributions) {
    winners[address] = sole_winner(rivals) else fail contest(address, rivals)
  }

  winners
}

fn group_by_key(contributions: [Contribution]) -> Map<KeyAddress, List<Contribution>> {
  claim every address, rivals in result {
    rivals.size > 0 and rivals == with_key(address, contributions)
  }

  claim every contribution in contributions {
    if has_key(contribution) {
      result.has(KeyAddress { slot: contribution.slot, key: contribution.key })
    }
  }

  var groups = Map<KeyAddress, List<Contribution>>()
  for contribution in contributions {
    if key_of(contribution) is some(address) {
      groups.get_or_insert(address, []).push(contribution)
    }
  }

  groups
}

// Returns the lines that win among one key's contributions, if exactly one text does.
fn sole_winner(rivals: [Contribution]) -> List<Text>? {
  claim if result is some(lines) {
    is_sole_winner(lines, rivals)
  } else {
    every rival in rivals { not is_sole_winner(rival.lines, rivals) }
  }

  [winner] = winning_texts(rivals).keys() else return none
  winner
}

fn winning_texts(rivals: [Contribution]) -> Set<List<Text>> {
  claim every lines in result {
    wins(lines, rivals) and any giver in rivals { giver.lines == lines }
  }

  claim every rival in rivals { result.has(rival.lines) or not wins(rival.lines, rivals) }

  others = representatives(rivals)
  by_text = rivals.group_by(rival => rival.lines)
  var winners = Set<List<Text>>()
  for lines, givers in by_text {
    invariant every rival in rivals {
      _rest.has(rival.lines) or winners.has(rival.lines) or not wins(rival.lines, rivals)
    }

    is_winner =
      others.all(other => other.lines == lines or givers.any(giver => overrides(giver, other)))
    prove is_winner == wins(lines, rivals) by {
      representatives_decide(lines, givers, others, rivals)
    }

    if is_winner { winners.add(lines) }
  }

  winners
}

fn overrides(contribution: Contribution, other: Contribution) -> Bool {
  contribution.precedence.is_over(other.precedence)
}

// Keeps at most two different texts from each snippet, since a repeated one can have too many
// copies to compare in pairs. If any of its copies differs from a text, one of those two does.
fn representatives(rivals: [Contribution]) -> List<Contribution> {
  claim stand_for(result, rivals)

  var kept = List<Contribution>()
  for rival in rivals {
    if not is_represented(rival, kept) { kept.push(rival) }
  }

  kept
}

// A snippet's copies come one after another, so only the last two that were kept can be its own.
fn is_represented(rival: Contribution, kept: [Contribution]) -> Bool {
  last = kept.last() else return false
  if last.precedence != rival.precedence { return false }
  last.lines == rival.lines
    or (kept.get(kept.size - 2) is some(other)
      and other.precedence == rival.precedence
      and other.lines != last.lines)
}

// It prefers two copies of which neither overrides the other, since the author has yet to choose
// between those.
fn contest(address: KeyAddress, rivals: [Contribution]) -> Problem {
  candidates = representatives(rivals)
  (first, second) = differing_pair(
    candidates,
    (a, b) => not overrides(a, b) and not overrides(b, a),
  )
    else differing_pair(candidates, (_, _) => true)
    else panic("a key's only text wins")
  :contested_key(address.slot, address.key, origin_of(first), origin_of(second))
}

fn differing_pair(
  rivals: [Contribution],
  is_wanted: fn(Contribution, Contribution) -> Bool,
) -> (Contribution, Contribution)? {
  for at, first in rivals {
    for second in rivals[at + 1..] {
      if first.lines != second.lines and is_wanted(first, second) { return (first, second) }
    }
  }

  none
}

fn origin_of(contribution: Contribution) -> SnippetOrigin {
  SnippetOrigin { text: contribution.lines.join("\n"), features: [contribution.feature] }
}

spec fn has_key(contribution: Contribution) -> Bool {
  contribution.key.size > 0 and contribution.lines.size > 0
}

spec fn share_key(a: Contribution, b: Contribution) -> Bool {
  has_key(a) and has_key(b) and a.slot == b.slot and a.key == b.key
}

spec fn with_key(address: KeyAddress, contributions: [Contribution]) -> List<Contribution> {
  contributions.filter(
    other => has_key(other) and other.slot == address.slot and other.key == address.key
  )
}

// They include the contribution itself, if it has a key.
spec fn rivals_of(contribution: Contribution, contributions: [Contribution]) -> List<Contribution> {
  with_key(KeyAddress { slot: contribution.slot, key: contribution.key }, contributions)
}

// Each copy with another text is named in the overrides of some copy that gives this one.
spec fn wins(lines: [Text], rivals: [Contribution]) -> Bool {
  every other in rivals {
    other.lines == lines or any giver in rivals {
      giver.lines == lines and giver.precedence.names_in_overrides(other.precedence)
    }
  }
}

spec fn is_sole_winner(lines: [Text], rivals: [Contribution]) -> Bool {
  (any giver in rivals { giver.lines == lines })
    and wins(lines, rivals)
    and every other in rivals { other.lines == lines or not wins(other.lines, rivals) }
}

pub spec fn can_be_settled(offered: [Contribution]) -> Bool {
  every contribution in offered {
    rivals = rivals_of(contribution, offered)
    if has_key(contribution) {
      any rival in rivals { is_sole_winner(rival.lines, rivals) }
    }
  }
}

// They're what became of the offered contributions, and nothing else.
pub spec fn is_settlement(settled: [Contribution], offered: [Contribution]) -> Bool {
  (every offer in offered { has_outcome(settled, offer, offered) })
    and every outcome in settled { has_offer(outcome, offered) }
}

spec fn has_outcome(settled: [Contribution], offer: Contribution, offered: [Contribution]) -> Bool {
  any outcome in settled { is_outcome(outcome, offer, offered) }
}

spec fn has_offer(outcome: Contribution, offered: [Contribution]) -> Bool {
  any offer in offered { is_outcome(outcome, offer, offered) }
}

// It has the lines that win its key, and is overridden just if they weren't its own. Nothing else
// about it changes.
spec fn is_outcome(outcome: Contribution, offer: Contribution, offered: [Contribution]) -> Bool {
  outcome
      == Contribution { ..offer, lines: outcome.lines, is_overridden: outcome.lines != offer.lines }
    and if has_key(offer) {
      is_sole_winner(outcome.lines, rivals_of(offer, offered))
    } else {
      outcome.lines == offer.lines
    }
}

pub spec fn has_one_text_per_key(settled: [Contribution]) -> Bool {
  every a in settled {
    every b in settled {
      if share_key(a, b) { a.lines == b.lines }
    }
  }
}

// Each overridden one is named by one that has its key and stays in its slot.
pub spec fn overrides_only_as_told(settled: [Contribution]) -> Bool {
  every loser in settled {
    not loser.is_overridden or any winner in settled {
      not winner.is_overridden
        and share_key(winner, loser)
        and winner.precedence.names_in_overrides(loser.precedence)
    }
  }
}

// They're some of the rivals. They have each one's text from its snippet, or else two of that
// snippet's texts.
spec fn stand_for(kept: [Contribution], rivals: [Contribution]) -> Bool {
  (every one in kept { rivals.has(one) }) and every rival in rivals { stand_for_one(kept, rival) }
}

spec fn stand_for_one(kept: [Contribution], rival: Contribution) -> Bool {
  any one in kept {
    one.precedence == rival.precedence
      and (one.lines == rival.lines or any other in kept {
        other.precedence == rival.precedence and other.lines != one.lines
      })
  }
}

proof fn representatives_decide(
  lines: [Text],
  givers: [Contribution],
  others: [Contribution],
  rivals: [Contribution],
) {
  require stand_for(others, rivals)
  require givers == rivals.filter(rival => rival.lines == lines)
  claim wins(lines, rivals) == every other in others {
    other.lines == lines
      or any giver in givers { giver.precedence.names_in_overrides(other.precedence) }
  }
}

proof fn settling_does_no_harm(settled: [Contribution], offered: [Contribution]) {
  require is_settlement(settled, offered)
  claim has_one_text_per_key(settled)
  claim overrides_only_as_told(settled)

  prove every loser in settled {
    if loser.is_overridden {
      any giver in offered {
        share_key(giver, loser)
          and giver.lines == loser.lines
          and giver.precedence.names_in_overrides(loser.precedence)
      }
    }
  }

  prove has_one_text_per_key(settled)
}
