// Says which snippets may override which.

// All of a snippet's copies share one, and no other snippet has an equal one.
pub data Precedence {
  // The snippet's FEATURE, and its FEATURE.NAME if it has one.
  names: List<Text> = [],
  // Its place among its feature's snippets.
  position: Int = 0,
  overrides: List<Text> = [],
}

// As in a `before`, a snippet's own feature only means that feature's other snippets.
pub fn Precedence.is_over(self, other: Precedence) -> Bool {
  claim result == @names_in_overrides(other)

  self != other and other.names.any(name => @overrides.has(name))
}

pub spec fn Precedence.names_in_overrides(self, other: Precedence) -> Bool {
  self != other and any name in @overrides { other.names.has(name) }
}
