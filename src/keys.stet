// Sees that a slot only gets one text for each key.

import ./problem { Problem, SlotAddress, SnippetOrigin }
import ./slots { Contribution }

data KeyAddress { slot: SlotAddress, key: Text }

pub fn check_keys(contributions: [Contribution]) {
  for address, rivals in group_by_key(contributions) {
    if rivals.first_where(rival => rival.lines != rivals[0].lines) is some(other) {
      fail Problem.contested_key(address.slot, address.key, origin_of(rivals[0]), origin_of(other))
    }
  }
}

fn key_of(contribution: Contribution) -> KeyAddress? {
  if contribution.key.is_empty() or contribution.lines.is_empty() { return none }
  KeyAddress { slot: contribution.slot, key: contribution.key }
}

fn group_by_key(contributions: [Contribution]) -> Map<KeyAddress, List<Contribution>> {
  var groups = Map<KeyAddress, List<Contribution>>()
  for contribution in contributions {
    if key_of(contribution) is some(address) {
      groups.get_or_insert(address, []).push(contribution)
    }
  }

  groups
}

fn origin_of(contribution: Contribution) -> SnippetOrigin {
  SnippetOrigin { text: contribution.lines.join("\n"), features: [contribution.feature] }
}
