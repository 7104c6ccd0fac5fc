// Checks and compiles a snippet's `before` and `after`.

import ./definition { DefinitionError, Feature }
import ./ordering { Constraints, Mark, must_follow }
import ./references { Reference, SnippetId, is_id_of, is_name_of, meaning_of, resolve }

// `inward` is what inward_references returns for this feature.
pub fn compile_constraints(
  feature: Feature,
  id: SnippetId,
  inward: [Reference],
  defined: Set<Text>,
  place: Str,
) -> Constraints {
  proved require is_id_of(id, feature, id.position) and are_inward_references(inward, feature)
  claim if succeeds { are_constraints_of(result, feature, id.position) }

  // A snippet's copies share these, so a longer list can't make it contradict itself.
  claim if succeeds { not must_follow(result, result) }

  snippet = feature.snippets[id.position]
  before = resolve(snippet.before, feature, id.position, defined, "{place}.before")
  after = resolve(snippet.after, feature, id.position, defined, "{place}.after")
  if (before.first_where(reference => reference.covers(id))
        else after.first_where(reference => reference.covers(id)))
      is some(own) {
    fail DefinitionError { place, reason: "{own.name} is ordered against itself" }
  }

  covering =
    id.names.map(name => Reference { name }) + inward.filter(reference => reference.covers(id))
  Constraints.new(covering, before, after)
}

// Returns the references by which a feature's snippets go before or after the rest of it.
pub fn inward_references(feature: Feature) -> List<Reference> {
  claim are_inward_references(result, feature)

  var references = List<Reference>()
  for at, snippet in feature.snippets {
    if snippet.before.has(feature.name) or snippet.after.has(feature.name) {
      references.push(Reference.new(feature.name, feature, at))
    }
  }

  references
}

pub spec fn are_constraints_of(constraints: Constraints, feature: Feature, at: Int) -> Bool {
  feature.snippets.get(at) is some(snippet) and every reference: Reference {
    constraints.marks.has(:covered_by(reference)) == can_order(reference, feature, at)
      and constraints.marks.has(:ahead_of(reference))
        == is_meant_by(reference, snippet.before, feature, at)
      and constraints.awaited.has(:covered_by(reference))
        == is_meant_by(reference, snippet.after, feature, at)
      and constraints.awaited.has(:ahead_of(reference)) == can_order(reference, feature, at)
  }
}

spec fn is_meant_by(reference: Reference, written: [Text], feature: Feature, at: Int) -> Bool {
  written.has(reference.name) and reference == meaning_of(reference.name, feature, at)
}

// It covers this snippet, and could be in some `before` or `after`.
spec fn can_order(reference: Reference, feature: Feature, at: Int) -> Bool {
  if reference.apart_from is some(other) {
    other != at and is_inward(reference, feature)
  } else {
    is_name_of(reference.name, feature, at)
  }
}

pub spec fn are_inward_references(references: [Reference], feature: Feature) -> Bool {
  every reference: Reference { references.has(reference) == is_inward(reference, feature) }
}

spec fn is_inward(reference: Reference, feature: Feature) -> Bool {
  reference.name == feature.name
    and reference.apart_from is some(at)
    and feature.snippets.get(at) is some(snippet)
    and (snippet.before.has(feature.name) or snippet.after.has(feature.name))
}

// Nothing calls the two lemmas below, but they have to stay. The claims of `expand` only speak of
// marks, and these are what tie them to the `before` and `after` that the author wrote.

// One snippet has to follow another just if its `after` names the other, or the other's `before`
// names it.
pub proof fn follows_as_written(
  later: Constraints,
  later_feature: Feature,
  later_at: Int,
  earlier: Constraints,
  earlier_feature: Feature,
  earlier_at: Int,
) {
  require are_constraints_of(later, later_feature, later_at)
  require are_constraints_of(earlier, earlier_feature, earlier_at)
  require not later_feature.name.has('.') and not earlier_feature.name.has('.')
  require if later_feature.name == earlier_feature.name {
    identical(later_feature, earlier_feature) and later_at != earlier_at
  }

  spec after = later_feature.snippets[later_at].after
  spec before = earlier_feature.snippets[earlier_at].before
  claim must_follow(later, earlier)
    == ((any name in after { is_name_of(name, earlier_feature, earlier_at) })
      or any name in before { is_name_of(name, later_feature, later_at) })

  prove every name in after {
    if is_name_of(name, earlier_feature, earlier_at) {
      mark = Mark.covered_by(meaning_of(name, later_feature, later_at))
      later.awaited.has(mark) and earlier.marks.has(mark)
    }
  }

  prove every name in before {
    if is_name_of(name, later_feature, later_at) {
      mark = Mark.ahead_of(meaning_of(name, earlier_feature, earlier_at))
      later.awaited.has(mark) and earlier.marks.has(mark)
    }
  }

  prove every mark in later.awaited {
    if earlier.marks.has(mark) {
      match mark {
        :covered_by(Reference { name, .. }) =>
          after.has(name) and is_name_of(name, earlier_feature, earlier_at)
        :ahead_of(Reference { name, .. }) =>
          before.has(name) and is_name_of(name, later_feature, later_at)
      }
    }
  }
}

// The snippets that can set a `before` or `after` aside are those marked as covered by it. They're
// just the ones that it names, apart from the snippet that it's written in.
pub proof fn covered_as_written(
  name: Str,
  feature: Feature,
  at: Int,
  other: Constraints,
  other_feature: Feature,
  other_at: Int,
) {
  require feature.snippets.get(at) is some(snippet)
    and (snippet.before.has(name) or snippet.after.has(name))
  require are_constraints_of(other, other_feature, other_at)
  require not feature.name.has('.')
  require if feature.name == other_feature.name { identical(feature, other_feature) }

  spec reference = meaning_of(name, feature, at)
  spec is_named =
    is_name_of(name, other_feature, other_at) and not (name == feature.name and other_at == at)
  claim other.marks.has(:covered_by(reference)) == is_named
  claim other.awaited.has(:ahead_of(reference)) == is_named
}
