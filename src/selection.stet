// Decides which features a project gets.

import graph
import ./compiled { CompiledFeature, refer_to_each_other }
import ./expression { Bindings }
import ./problem { Problem }

// Returns a flag for each feature, which is set if its condition holds or a selected feature
// requires it.
pub fn select(features: [CompiledFeature], bindings: Bindings) -> List<Bool> {
  proved require refer_to_each_other(features)
  claim if succeeds {
    is_least(features, bindings, result) and not has_conflict(features, result)
  }

  // It only fails if no selection would do.
  claim if fails {
    every other: List<Bool> {
      if is_closed(features, bindings, other) { has_conflict(features, other) }
    }
  }

  is_selected = needed_features(features, bindings)
  for at, feature in features {
    if is_selected[at]
        and feature.conflicts.first_where(other => is_selected[other]) is some(rival) {
      fail Problem.conflict(feature.name, features[rival].name)
    }
  }

  is_selected
}

fn needed_features(features: [CompiledFeature], bindings: Bindings) -> List<Bool> {
  proved require refer_to_each_other(features)
  claim is_least(features, bindings, result)

  var wanted = List<Int>()
  for at, feature in features {
    invariant every done in 0..at { wanted.has(done) == features[done].condition.holds(bindings) }

    if feature.condition.holds(bindings) { wanted.push(at) }
  }

  reached = graph.reachable(wanted, at => features[at].requires)
  prove every at in reached.keys() { 0 <= at < features.size } by {
    stays_within(features, wanted, reached.keys(), List.filled(features.size, true))
  }

  prove every other: List<Bool> {
    if is_closed(features, bindings, other) {
      every at in reached.keys() { other.get(at) == true }
    }
  }

  List.filled_by(features.size, at => reached.has(at))
}

// It's closed, and has nothing that could have been left out.
spec fn is_least(features: [CompiledFeature], bindings: Bindings, is_selected: [Bool]) -> Bool {
  is_closed(features, bindings, is_selected) and every other: List<Bool> {
    if is_closed(features, bindings, other) {
      every at in 0..features.size { other[at] or not is_selected[at] }
    }
  }
}

// The selection has each feature whose condition holds, and all that its features require.
spec fn is_closed(features: [CompiledFeature], bindings: Bindings, is_selected: [Bool]) -> Bool {
  is_selected.size == features.size and every at, feature in features {
    if is_selected[at] {
      every required in feature.requires { is_selected.get(required) == true }
    } else {
      not feature.condition.holds(bindings)
    }
  }
}

spec fn has_conflict(features: [CompiledFeature], is_selected: [Bool]) -> Bool {
  any at, feature in features {
    is_selected.get(at) == true
      and any rival in feature.conflicts { is_selected.get(rival) == true }
  }
}

// A search that starts among the flagged features can't leave them, if they have all they require.
proof fn stays_within(features: [CompiledFeature], starts: [Int], found: [Int], flags: [Bool]) {
  require flags.size == features.size
  require every start in starts { flags.get(start) == true }
  require every at, feature in features {
    if flags[at] {
      every required in feature.requires { flags.get(required) == true }
    }
  }

  require every i, at in found {
    starts.has(at) or any earlier in 0..i {
      features.get(found[earlier]) is some(feature) and feature.requires.has(at)
    }
  }

  claim every at in found { flags.get(at) == true }

  if found.size > 0 {
    stays_within(features, starts, found[..found.size - 1], flags)
  }
}
