// Says which snippets may override which.

import ./references { Reference, SnippetId, is_covered }

pub data Precedence { id: SnippetId = SnippetId {}, overrides: List<Reference> = [] }

pub fn Precedence.is_over(self, other: Precedence) -> Bool {
  claim result == @names_in_overrides(other)

  // A long list is searched much faster for one name at a time.
  other.id.names.any(
    name => @overrides.any(reference => reference.name == name and reference.covers(other.id))
  )
}

pub spec fn Precedence.names_in_overrides(self, other: Precedence) -> Bool {
  any reference in @overrides { is_covered(other.id, reference) }
}
