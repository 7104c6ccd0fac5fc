// Decides which text a slot gets for each key.

import ./problem { Problem, SlotAddress, SnippetOrigin }
import ./slots { Contribution }

data KeyAddress { slot: SlotAddress, key: Text }

// Marks the contributions that are overridden, and gives them the lines that won their keys.
pub fn settle_keys(take contributions: List<Contribution>) -> List<Contribution> {
  winners = find_winners(contributions)
  for edit contribution in contributions {
    if key_of(contribution) is some(address) and contribution.lines != winners[address] {
      contribution.lines = winners[address]
      contribution.is_overridden = true
    }
  }

  contributions
}

fn key_of(contribution: Contribution) -> KeyAddress? {
  if contribution.key.is_empty() or contribution.lines.is_empty() { return none }
  KeyAddress { slot: contribution.slot, key: contribution.key }
}

fn find_winners(contributions: [Contribution]) -> Map<KeyAddress, List<Text>> {
  var winners = Map<KeyAddress, List<Text>>()
  for address, rivals in group_by_key(contributions) {
    winners[address] = sole_winner(rivals) else fail contest(address, rivals)
  }

  winners
}

fn group_by_key(contributions: [Contribution]) -> Map<KeyAddress, List<Contribution>> {
  var groups = Map<KeyAddress, List<Contribution>>()
  for contribution in contributions {
    if key_of(contribution) is some(address) {
      groups.get_or_insert(address, []).push(contribution)
    }
  }

  groups
}

// Returns the lines that win among one key's contributions, if exactly one text does.
fn sole_winner(rivals: [Contribution]) -> List<Text>? {
  others = representatives(rivals)
  var winner: List<Text>? = none
  for lines, givers in rivals.group_by(rival => rival.lines) {
    if others.all(other => other.lines == lines or givers.any(giver => overrides(giver, other))) {
      if winner is not none { return none }
      winner = lines
    }
  }

  winner
}

fn overrides(contribution: Contribution, other: Contribution) -> Bool {
  contribution.precedence.is_over(other.precedence)
}

// Keeps at most two different texts from each snippet, since a repeated one can have too many
// copies to compare in pairs. If any of its copies differs from a text, one of those two does.
fn representatives(rivals: [Contribution]) -> List<Contribution> {
  var kept = List<Contribution>()
  for rival in rivals {
    if not is_represented(rival, kept) { kept.push(rival) }
  }

  kept
}

// A snippet's copies come one after another, so only the last two that were kept can be its own.
fn is_represented(rival: Contribution, kept: [Contribution]) -> Bool {
  last = kept.last() else return false
  if last.precedence != rival.precedence { return false }
  last.lines == rival.lines
    or (kept.get(kept.size - 2) is some(other)
      and other.precedence == rival.precedence
      and other.lines != last.lines)
}

// It prefers two copies of which neither overrides the other, since the author has yet to choose
// between those.
fn contest(address: KeyAddress, rivals: [Contribution]) -> Problem {
  candidates = representatives(rivals)
  (first, second) = differing_pair(
    candidates,
    (a, b) => not overrides(a, b) and not overrides(b, a),
  )
    else differing_pair(candidates, (_, _) => true)
    else panic("a key's only text wins")
  :contested_key(address.slot, address.key, origin_of(first), origin_of(second))
}

fn differing_pair(
  rivals: [Contribution],
  is_wanted: fn(Contribution, Contribution) -> Bool,
) -> (Contribution, Contribution)? {
  for at, first in rivals {
    for second in rivals[at + 1..] {
      if first.lines != second.lines and is_wanted(first, second) { return (first, second) }
    }
  }

  none
}

fn origin_of(contribution: Contribution) -> SnippetOrigin {
  SnippetOrigin { text: contribution.lines.join("\n"), features: [contribution.feature] }
}
