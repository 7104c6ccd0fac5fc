// Decides which features a project gets.

import graph { Graph }
import ./compiled { CompiledFeature }
import ./expression { Bindings }
import ./problem { Problem }

// Returns a flag for each feature, which is set if its condition holds or a selected feature
// requires it.
pub fn select(features: [CompiledFeature], bindings: Bindings) -> List<Bool> {
  var wanted = List<Int>()
  for at, feature in features {
    if feature.condition.holds(bindings) { wanted.push(at) }
  }

  is_selected =
    Graph.of(features, (edges, feature) => edges.add_all(feature.requires)).reached(wanted)
  for at, feature in features {
    if is_selected[at]
        and feature.conflicts.first_where(other => is_selected[other]) is some(rival) {
      fail Problem.conflict(feature.name, features[rival].name)
    }
  }

  is_selected
}
