// A feature whose templates have been parsed and checked.

import ./expression { Bindings, Expression, Variable }
import ./ordering { Constraints }
import ./template { Template }

// It refers to other features by their positions in the definition.
pub data CompiledFeature {
  name: Text,
  condition: Expression,
  requires: List<Int>,
  conflicts: List<Int>,
  files: List<CompiledFile>,
  snippets: List<CompiledSnippet>,
}

pub data CompiledFile { repetition: Repetition, path: Template, contents: Template }

pub data CompiledSnippet {
  repetition: Repetition,
  file: Template,
  slot: Text,
  text: Template,
  constraints: Constraints,
}

// An `each` and a `when`.
pub data Repetition { loops: List<Variable>, condition: Expression }

// Calls visit for each combination of the loops' items that meets the condition.
pub fn Repetition.bind_each<E>(
  self,
  edit bindings: Bindings,
  visit: fn(edit Bindings) fails E,
  depth: Size = 0,
) fails E {
  if @loops.get(depth) is some(list) {
    // allow(may-not-terminate): each call is one loop deeper, and the loops run out
    list.bind_each(edit bindings, (edit inner) => @bind_each(edit inner, visit, depth + 1))
  } else if @condition.holds(bindings) {
    visit(edit bindings)
  }
}

// Each feature that's required, or ruled out, is one of these.
pub spec fn refer_to_each_other(features: [CompiledFeature]) -> Bool {
  every feature in features {
    (every at in feature.requires { 0 <= at < features.size })
      and every at in feature.conflicts { 0 <= at < features.size }
  }
}
