// Checks an author's definition, and parses its templates.

import ./answers { Question, have_distinct_names }
import ./compiled { CompiledFeature, CompiledSnippet, are_named_apart, refer_to_each_other }
import ./definition { Definition, DefinitionError, Feature, Snippet }
import ./expression_parser { Declared, Scope }
import ./names { check_names }
import ./ordering { Constraints, Label, Mark, must_follow }
import ./precedence { Precedence }
import ./questions { check_questions, declare }
import ./template_compiler { compile_condition, compile_file, compile_repetition, compile_template }
import ./template_parser { has_tags }

pub fn compile(definition: Definition) -> List<CompiledFeature> {
  claim if succeeds { refer_to_each_other(result) }
  claim if succeeds { are_compiled(result, definition.features) }
  claim if succeeds { have_no_idle_override(definition.features) }
  claim if succeeds {
    have_distinct_names(definition.questions) and are_named_apart(result)
  }

  check_questions(definition.questions, "questions")
  check_names(definition.features.map(feature => feature.name), "features")

  answers = definition.questions.map(question => declare(question))
  flags = definition.features.map(feature => Question { name: feature.name, kind: :flag })
  names = Names {
    answers,
    scope: answers + [Declared { name: "selected", kind: :record(flags) }],
    features: Set.of(definition.features.map(feature => feature.name)),
    snippets: Set.of(definition.features.flat_map(feature => snippet_labels(feature))),
  }

  compiled = definition.features.map(feature => compile_feature(feature, names))
  check_overrides(definition.features)
  compiled
}

// What a feature can refer to. Its own condition sees only the answers, since it decides the
// selection, and its templates see the whole scope.
data Names { answers: Scope, scope: Scope, features: Set<Text>, snippets: Set<Text> }

// A feature's position in the definition, and a snippet's position in that feature.
data SnippetId { feature_at: Int, at: Int }

fn compile_feature(feature: Feature, names: Names) -> CompiledFeature {
  claim if succeeds { is_compiled(result, feature, names.features.keys()) }

  name = feature.name
  check_names(feature.snippets.filter_map(snippet => snippet.name), "{name}.snippets")
  self_ordered = self_ordered_snippets(feature)
  CompiledFeature {
    name,
    condition: compile_condition(feature.when, names.answers, "{name}.when"),
    requires: find_features(feature.requires, names, "{name}.requires"),
    conflicts: find_features(feature.conflicts, names, "{name}.conflicts"),
    files: List.filled_by(
      feature.files.size,
      at => compile_file(feature.files[at], names.scope, "{name}.files[{at}]"),
    ),
    snippets: List.filled_by(
      feature.snippets.size,
      at => compile_snippet(feature, at, self_ordered, names),
    ),
  }
}

fn find_features(wanted: [Text], names: Names, place: Str) -> List<Int> {
  claim if succeeds { are_positions(result, wanted, names.features.keys()) }

  wanted.map(name => names.features.position(name)
    else fail DefinitionError { place, reason: "unknown feature {name}" })
}

fn compile_snippet(
  feature: Feature,
  at: Int,
  self_ordered: [Int],
  names: Names,
) -> CompiledSnippet {
  proved require are_self_ordered(self_ordered, feature)
  claim if succeeds {
    result.slot == feature.snippets[at].slot
      and are_constraints_of(result.constraints, feature, at)
      and is_precedence_of(result.precedence, feature, at)
  }

  snippet = feature.snippets[at]
  place = "{feature.name}.snippets[{at}]"
  var scope = copy names.scope
  repetition = compile_repetition(snippet.each, snippet.when, edit scope, place)
  CompiledSnippet {
    repetition,
    file: compile_template(snippet.file, scope, "{place}.file"),
    slot: snippet.slot,
    text: compile_template(snippet.text, scope, "{place}.text"),
    text_has_tags: has_tags(snippet.text),
    key: snippet.key.map(key => compile_template(key, scope, "{place}.key")),
    constraints: compile_constraints(feature, at, self_ordered, names, place),
    precedence: Frozen.of(compile_precedence(feature, at, names, place)),
  }
}

fn compile_precedence(feature: Feature, at: Int, names: Names, place: Str) -> Precedence {
  claim if succeeds { is_precedence_of(result, feature, at) }

  snippet = feature.snippets[at]
  if snippet.key is none and not snippet.overrides.is_empty() {
    fail DefinitionError {
      place: "{place}.overrides",
      reason: "only a snippet with a key can override",
    }
  }

  check_labels(snippet.overrides, names, "{place}.overrides")

  var own_names: List<Text> = [feature.name]
  if snippet_label(snippet, feature.name) is some(label) {
    if snippet.overrides.has(label) {
      fail DefinitionError { place: "{place}.overrides", reason: "{label} overrides itself" }
    }

    own_names.push(label)
  }

  Precedence { names: own_names, position: at, overrides: snippet.overrides }
}

fn compile_constraints(
  feature: Feature,
  at: Int,
  self_ordered: [Int],
  names: Names,
  place: Str,
) -> Constraints {
  proved require are_self_ordered(self_ordered, feature)
  claim if succeeds { are_constraints_of(result, feature, at) }

  // A snippet's copies share these, so a longer list can't make it contradict itself.
  claim if succeeds { not must_follow(result, result) }

  snippet = feature.snippets[at]
  check_labels(snippet.before, names, "{place}.before")
  check_labels(snippet.after, names, "{place}.after")

  var labels: List<Label> = [:named(feature.name)]
  if snippet_label(snippet, feature.name) is some(label) {
    if snippet.before.has(label) or snippet.after.has(label) {
      fail DefinitionError { place, reason: "{label} is ordered against itself" }
    }

    labels.push(:named(label))
  }

  others = self_ordered.filter(other => other != at)
  Constraints.new(
    labels + others.map(other => Label.rest_of(feature.name, other)),
    snippet.before.map(name => resolve_label(name, feature.name, at)),
    snippet.after.map(name => resolve_label(name, feature.name, at)),
  )
}

// Returns the positions of the snippets that go before or after their own feature.
fn self_ordered_snippets(feature: Feature) -> List<Int> {
  claim are_self_ordered(result, feature)

  var positions = List<Int>()
  for at, snippet in feature.snippets {
    if snippet.before.has(feature.name) or snippet.after.has(feature.name) { positions.push(at) }
  }

  positions
}

// Returns what a name means in the `before` or `after` of the feature's snippet at this position.
fn resolve_label(name: Str, feature: Str, at: Int) -> Label {
  if name == feature { :rest_of(feature, at) } else { :named(name) }
}

// A constraint on something that isn't in the slot has no effect, so this is the only chance to
// notice one that's misspelled.
fn check_labels(labels: [Text], names: Names, place: Str) {
  for label in labels {
    if not names.features.has(label) and not names.snippets.has(label) {
      fail DefinitionError { place, reason: "unknown feature or snippet {label}" }
    }
  }
}

// An override only replaces a snippet that has its key, so one that names no key would leave both
// texts in the slot.
fn check_overrides(features: [Feature]) {
  claim succeeds == have_no_idle_override(features)

  keyed = keyed_snippets(features)
  for feature_at, feature in features {
    invariant every done in 0..feature_at {
      every at, snippet in features[done].snippets {
        has_no_idle_entry(snippet, SnippetId { feature_at: done, at }, features)
      }
    }

    for at, snippet in feature.snippets {
      invariant every done in 0..at {
        has_no_idle_entry(feature.snippets[done], SnippetId { feature_at, at: done }, features)
      }

      own = SnippetId { feature_at, at }
      for entry in snippet.overrides {
        has_target = keyed.get(entry) is some(named) and named.any(other => other != own)
        if not has_target {
          fail DefinitionError {
            place: "{feature.name}.snippets[{at}].overrides",
            reason: "{entry} names no other snippet that has a key",
          }
        }
      }
    }
  }
}

// Returns the snippets that have a key, under each FEATURE and FEATURE.NAME that names some.
fn keyed_snippets(features: [Feature]) -> Map<Text, List<SnippetId>> {
  claim lists_keyed_snippets(result, features, features.size, 0)

  var keyed = Map<Text, List<SnippetId>>()
  for feature_at, feature in features {
    for at, snippet in feature.snippets {
      invariant lists_keyed_snippets(keyed, features, feature_at, at)

      if snippet.key is none { continue }
      id = SnippetId { feature_at, at }
      keyed.get_or_insert(feature.name, []).push(id)
      if snippet_label(snippet, feature.name) is some(label) {
        keyed.get_or_insert(label, []).push(id)
      }
    }
  }

  keyed
}

fn snippet_labels(feature: Feature) -> List<Text> {
  feature.snippets.filter_map(snippet => snippet_label(snippet, feature.name))
}

fn snippet_label(snippet: Snippet, feature: Str) -> Text? { "{feature}.{try snippet.name}" }

spec fn are_positions(positions: [Int], wanted: [Text], names: [Text]) -> Bool {
  positions.size == wanted.size
    and every i, at in positions { 0 <= at < names.size and names[at] == wanted[i] }
}

// Each feature keeps its name, the features that it refers to, and its snippets' slots.
pub spec fn are_compiled(compiled: [CompiledFeature], features: [Feature]) -> Bool {
  compiled.size == features.size and every at, feature in features {
    is_compiled(compiled[at], feature, features.map(other => other.name))
  }
}

spec fn is_compiled(compiled: CompiledFeature, feature: Feature, names: [Text]) -> Bool {
  compiled.name == feature.name
    and are_positions(compiled.requires, feature.requires, names)
    and are_positions(compiled.conflicts, feature.conflicts, names)
    and compiled.files.size == feature.files.size
    and compiled.snippets.size == feature.snippets.size
    and every at, snippet in feature.snippets {
      compiled.snippets[at].slot == snippet.slot
        and are_constraints_of(compiled.snippets[at].constraints, feature, at)
        and is_precedence_of(compiled.snippets[at].precedence, feature, at)
    }
}

spec fn are_constraints_of(constraints: Constraints, feature: Feature, at: Int) -> Bool {
  feature.snippets.get(at) is some(snippet) and every label: Label {
    constraints.marks.has(:labeled(label)) == is_label_of(label, feature, at)
      and constraints.marks.has(:ahead_of(label))
        == is_meant_by(label, snippet.before, feature.name, at)
      and constraints.awaited.has(:labeled(label))
        == is_meant_by(label, snippet.after, feature.name, at)
      and constraints.awaited.has(:ahead_of(label)) == is_label_of(label, feature, at)
  }
}

spec fn is_precedence_of(precedence: Precedence, feature: Feature, at: Int) -> Bool {
  feature.snippets.get(at) is some(snippet)
    and precedence.overrides == snippet.overrides
    and precedence.position == at
    and if snippet.name is some(own) {
      precedence.names == [feature.name, feature.name + "." + own]
    } else {
      precedence.names == [feature.name]
    }
}

spec fn is_meant_by(label: Label, written: [Text], feature: Str, at: Int) -> Bool {
  match label {
    :named(name) => name != feature and written.has(name)
    :rest_of(name, position) => name == feature and position == at and written.has(name)
  }
}

spec fn is_label_of(label: Label, feature: Feature, at: Int) -> Bool {
  match label {
    :named(name) => is_name_of(name, feature, at)
    :rest_of(name, other) =>
      name == feature.name and other != at and is_self_ordered(feature, other)
  }
}

spec fn is_name_of(name: Str, feature: Feature, at: Int) -> Bool {
  name == feature.name
    or (feature.snippets.get(at) is some(snippet)
      and snippet.name is some(own)
      and name == feature.name + "." + own)
}

// Each entry in a snippet's `overrides` names some other snippet that has a key.
pub spec fn have_no_idle_override(features: [Feature]) -> Bool {
  every feature_at, feature in features {
    every at, snippet in feature.snippets {
      has_no_idle_entry(snippet, SnippetId { feature_at, at }, features)
    }
  }
}

// Each name has just the keyed snippets that it names, among those ahead of this position.
spec fn lists_keyed_snippets(
  keyed: Map<Text, List<SnippetId>>,
  features: [Feature],
  feature_at: Int,
  at: Int,
) -> Bool {
  every name: Text {
    every id: SnippetId {
      is_ahead = id.feature_at < feature_at or (id.feature_at == feature_at and id.at < at)
      (keyed.get(name) is some(named) and named.has(id))
        == (is_ahead and names_keyed_snippet(name, id, features))
    }
  }
}

spec fn has_no_idle_entry(snippet: Snippet, own: SnippetId, features: [Feature]) -> Bool {
  every entry in snippet.overrides { names_another_key(entry, own, features) }
}

spec fn names_another_key(name: Str, own: SnippetId, features: [Feature]) -> Bool {
  any other: SnippetId { other != own and names_keyed_snippet(name, other, features) }
}

spec fn names_keyed_snippet(name: Str, id: SnippetId, features: [Feature]) -> Bool {
  features.get(id.feature_at) is some(feature)
    and feature.snippets.get(id.at) is some(snippet)
    and snippet.key is not none
    and is_name_of(name, feature, id.at)
}

spec fn is_self_ordered(feature: Feature, at: Int) -> Bool {
  feature.snippets.get(at) is some(snippet)
    and (snippet.before.has(feature.name) or snippet.after.has(feature.name))
}

spec fn are_self_ordered(positions: [Int], feature: Feature) -> Bool {
  every at: Int { positions.has(at) == is_self_ordered(feature, at) }
}

// One snippet has to follow another just if its `after` names the other, or the other's `before`
// names it.
pub proof fn follows_as_written(
  later: Constraints,
  later_feature: Feature,
  later_at: Int,
  earlier: Constraints,
  earlier_feature: Feature,
  earlier_at: Int,
) {
  require are_constraints_of(later, later_feature, later_at)
  require are_constraints_of(earlier, earlier_feature, earlier_at)
  require not later_feature.name.has('.') and not earlier_feature.name.has('.')
  require if later_feature.name == earlier_feature.name {
    identical(later_feature, earlier_feature) and later_at != earlier_at
  }

  spec after = later_feature.snippets[later_at].after
  spec before = earlier_feature.snippets[earlier_at].before
  claim must_follow(later, earlier)
    == ((any name in after { is_name_of(name, earlier_feature, earlier_at) })
      or any name in before { is_name_of(name, later_feature, later_at) })

  prove every name in after {
    if is_name_of(name, earlier_feature, earlier_at) {
      mark = Mark.labeled(resolve_label(name, later_feature.name, later_at))
      later.awaited.has(mark) and earlier.marks.has(mark)
    }
  }

  prove every name in before {
    if is_name_of(name, later_feature, later_at) {
      mark = Mark.ahead_of(resolve_label(name, earlier_feature.name, earlier_at))
      later.awaited.has(mark) and earlier.marks.has(mark)
    }
  }

  prove every mark in later.awaited {
    if earlier.marks.has(mark) {
      match mark {
        :labeled(:named(name) | :rest_of(name, _)) =>
          after.has(name) and is_name_of(name, earlier_feature, earlier_at)
        :ahead_of(:named(name) | :rest_of(name, _)) =>
          before.has(name) and is_name_of(name, later_feature, later_at)
      }
    }
  }
}

// The snippets that can set an entry of `before` or `after` aside are those with its label. They're
// just the ones that it names, apart from the snippet that has the entry.
pub proof fn labeled_as_written(
  entry: Str,
  feature: Feature,
  at: Int,
  other: Constraints,
  other_feature: Feature,
  other_at: Int,
) {
  require feature.snippets.get(at) is some(snippet)
    and (snippet.before.has(entry) or snippet.after.has(entry))
  require are_constraints_of(other, other_feature, other_at)
  require not feature.name.has('.')
  require if feature.name == other_feature.name { identical(feature, other_feature) }

  spec label = resolve_label(entry, feature.name, at)
  spec is_named =
    is_name_of(entry, other_feature, other_at) and not (entry == feature.name and other_at == at)
  claim other.marks.has(:labeled(label)) == is_named
  claim other.awaited.has(:ahead_of(label)) == is_named
}

// One snippet may override another just if its `overrides` names it, and never its own copies.
pub proof fn overrides_as_written(
  own: Precedence,
  feature: Feature,
  at: Int,
  other: Precedence,
  other_feature: Feature,
  other_at: Int,
) {
  require is_precedence_of(own, feature, at) and is_precedence_of(other, other_feature, other_at)
  require if feature.name == other_feature.name { identical(feature, other_feature) }

  spec is_itself = feature.name == other_feature.name and at == other_at
  claim own.names_in_overrides(other)
    == (not is_itself
      and any name in feature.snippets[at].overrides { is_name_of(name, other_feature, other_at) })
}
