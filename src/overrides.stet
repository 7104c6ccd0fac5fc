// Checks and compiles snippets' `overrides`. That takes two passes, since an idle override, which
// covers no snippet with a key, is only reported if the definition has no other mistake.

import ./compiled { CompiledFeature }
import ./definition { DefinitionError, Feature }
import ./precedence { Precedence }
import ./references { Reference, SnippetId, is_covered, is_id_of, meaning_of, refers_to, resolve }

// The first pass, which sees one snippet.
pub fn compile_overrides(
  feature: Feature,
  take id: SnippetId,
  defined: Set<Text>,
  place: Str,
) -> Precedence {
  proved require is_id_of(id, feature, id.position)
  claim if succeeds { is_precedence_of(result, feature, (old id).position) }

  snippet = feature.snippets[id.position]
  if snippet.key is none and not snippet.overrides.is_empty() {
    fail DefinitionError { place, reason: "only a snippet with a key can override" }
  }

  overrides = resolve(snippet.overrides, feature, id.position, defined, place)
  if overrides.first_where(reference => reference.covers(id)) is some(own) {
    fail DefinitionError { place, reason: "{own.name} overrides itself" }
  }

  Precedence { id, overrides }
}

// The second pass. An override only replaces a snippet that has its key, so an idle one would leave
// both texts in the slot.
pub fn refuse_idle_overrides(features: [CompiledFeature]) {
  claim succeeds == all_cover_keys(features)

  keyed = keyed_snippets(features)
  for feature_at, feature in features {
    invariant every done in features[..feature_at] {
      every snippet in done.snippets { each_covers_key(snippet.precedence, features) }
    }

    for at, snippet in feature.snippets {
      for reference in snippet.precedence.overrides {
        if not has_target(keyed, reference) {
          fail DefinitionError {
            place: "{feature.name}.snippets[{at}].overrides",
            reason: "{reference.name} names no other snippet that has a key",
          }
        }
      }
    }
  }
}

// The snippets that have a key, under each of their names.
type Keyed = Map<Text, List<Frozen<Precedence>>>

fn keyed_snippets(features: [CompiledFeature]) -> Keyed {
  claim lists_keyed_snippets(result, features, features.size, 0)

  var keyed = Keyed()
  for feature_at, feature in features {
    for at, snippet in feature.snippets {
      invariant lists_keyed_snippets(keyed, features, feature_at, at)

      if snippet.key is not none { add_snippet(edit keyed, snippet.precedence) }
    }
  }

  keyed
}

fn add_snippet(edit keyed: Keyed, snippet: Frozen<Precedence>) {
  claim every reference: Reference {
    lists_target(keyed, reference)
      == (lists_target(old keyed, reference) or is_covered(snippet.id, reference))
  }

  for name in snippet.id.names { keyed.get_or_insert(name, []).push(snippet) }
}

fn has_target(keyed: Keyed, reference: Reference) -> Bool {
  claim result == lists_target(keyed, reference)

  keyed.get(reference.name) is some(named) and named.any(other => reference.covers(other.id))
}

pub spec fn is_precedence_of(precedence: Precedence, feature: Feature, at: Int) -> Bool {
  feature.snippets.get(at) is some(snippet)
    and is_id_of(precedence.id, feature, at)
    and precedence.overrides == snippet.overrides.map(name => meaning_of(name, feature, at))
    and not precedence.names_in_overrides(precedence)
}

// Each name in a snippet's `overrides` refers to some other snippet that has a key.
pub spec fn have_no_idle_override(features: [Feature]) -> Bool {
  every feature in features {
    every at, snippet in feature.snippets {
      every name in snippet.overrides { refers_to_key(name, feature, at, features) }
    }
  }
}

spec fn refers_to_key(name: Str, feature: Feature, at: Int, features: [Feature]) -> Bool {
  any other in features {
    any other_at, target in other.snippets {
      target.key is not none and refers_to(name, feature, at, other, other_at)
    }
  }
}

spec fn all_cover_keys(features: [CompiledFeature]) -> Bool {
  every feature in features {
    every snippet in feature.snippets { each_covers_key(snippet.precedence, features) }
  }
}

spec fn each_covers_key(precedence: Precedence, features: [CompiledFeature]) -> Bool {
  every reference in precedence.overrides { covers_key(reference, features, features.size, 0) }
}

// It covers a snippet with a key, among those ahead of this position.
spec fn covers_key(
  reference: Reference,
  features: [CompiledFeature],
  feature_at: Int,
  at: Int,
) -> Bool {
  any i, feature in features {
    any j, target in feature.snippets {
      (i < feature_at or (i == feature_at and j < at))
        and target.key is not none
        and is_covered(target.precedence.id, reference)
    }
  }
}

spec fn lists_keyed_snippets(
  keyed: Keyed,
  features: [CompiledFeature],
  feature_at: Int,
  at: Int,
) -> Bool {
  every reference: Reference {
    lists_target(keyed, reference) == covers_key(reference, features, feature_at, at)
  }
}

spec fn lists_target(keyed: Keyed, reference: Reference) -> Bool {
  keyed.get(reference.name) is some(named)
    and any other in named { is_covered(other.id, reference) }
}

// Each snippet keeps its overrides, and has a key just if it was written with one.
spec fn keep_overrides(compiled: [CompiledFeature], features: [Feature]) -> Bool {
  compiled.size == features.size and every i, feature in features {
    compiled[i].snippets.size == feature.snippets.size
      and every at, snippet in compiled[i].snippets {
        is_precedence_of(snippet.precedence, feature, at)
          and (snippet.key is none) == (feature.snippets[at].key is none)
      }
  }
}

// The second pass refuses just the definitions that are written with an idle override.
pub proof fn idle_overrides_agree(compiled: [CompiledFeature], features: [Feature]) {
  require keep_overrides(compiled, features)
  require every feature in features { not feature.name.has('.') }
  require every i in 0..features.size {
    every j in 0..i { features[i].name != features[j].name }
  }

  claim all_cover_keys(compiled) == have_no_idle_override(features)
}

// One snippet may override another just if its `overrides` names it, and never its own copies.
//
// Nothing calls this, but it has to stay. The claims of `expand` only speak of a Precedence, and
// this is what ties them to what the author wrote.
pub proof fn overrides_as_written(
  own: Precedence,
  feature: Feature,
  at: Int,
  other: Precedence,
  other_feature: Feature,
  other_at: Int,
) {
  require is_precedence_of(own, feature, at) and is_precedence_of(other, other_feature, other_at)
  require not feature.name.has('.')
  require if feature.name == other_feature.name { identical(feature, other_feature) }
  claim own.names_in_overrides(other) == any name in feature.snippets[at].overrides {
    refers_to(name, feature, at, other_feature, other_at)
  }
}
