// Checks and compiles an author's definition, part by part. Only the first mistake is reported, so
// callers can see the order of these steps.

import ./answers { Question, have_distinct_names }
import ./compiled { CompiledFeature, CompiledSnippet, are_named_apart, refer_to_each_other }
import ./constraints {
  are_constraints_of, are_inward_references, compile_constraints, inward_references,
}
import ./definition { Definition, DefinitionError, Feature }
import ./expression_parser { Declared, Scope }
import ./names { check_names }
import ./overrides {
  compile_overrides, have_no_idle_override, idle_overrides_agree, is_precedence_of,
  refuse_idle_overrides,
}
import ./questions { check_questions, declare }
import ./references { Reference, SnippetId, defined_names }
import ./template_compiler { compile_condition, compile_file, compile_repetition, compile_template }
import ./template_parser { has_tags }

pub fn compile(definition: Definition) -> List<CompiledFeature> {
  claim if succeeds { refer_to_each_other(result) }
  claim if succeeds { are_compiled(result, definition.features) }
  claim if succeeds { have_no_idle_override(definition.features) }
  claim if succeeds {
    have_distinct_names(definition.questions) and are_named_apart(result)
  }

  check_questions(definition.questions, "questions")
  check_names(definition.features.map(feature => feature.name), "features")

  answers = definition.questions.map(question => declare(question))
  flags = definition.features.map(feature => Question { name: feature.name, kind: :flag })
  var scope = answers + [Declared { name: "selected", kind: :record(flags) }]
  names = Names {
    answers,
    features: Set.of(definition.features.map(feature => feature.name)),
    referable: defined_names(definition.features),
  }

  var compiled = List<CompiledFeature>()
  for at, feature in definition.features {
    invariant compiled.size == at and every done in 0..at {
      is_compiled(compiled[done], definition.features[done], names.features.keys())
    }

    compiled.push(compile_feature(feature, names, edit scope))
  }

  refuse_idle_overrides(compiled)
  proof idle_overrides_agree(compiled, definition.features)
  compiled
}

// What a feature can refer to. Its own condition sees only the answers, since it decides the
// selection, and its templates see the whole scope.
data Names {
  answers: Scope,
  features: Set<Text>,
  // Each FEATURE and FEATURE.NAME.
  referable: Set<Text>,
}

fn compile_feature(feature: Feature, names: Names, edit scope: Scope) -> CompiledFeature {
  claim if succeeds { is_compiled(result, feature, names.features.keys()) }

  name = feature.name
  check_names(feature.snippets.filter_map(snippet => snippet.name), "{name}.snippets")
  inward = inward_references(feature)
  CompiledFeature {
    name,
    condition: compile_condition(feature.when, names.answers, "{name}.when"),
    requires: find_features(feature.requires, names, "{name}.requires"),
    conflicts: find_features(feature.conflicts, names, "{name}.conflicts"),
    files: List.filled_by(
      feature.files.size,
      at => compile_file(feature.files[at], scope, "{name}.files[{at}]"),
    ),
    snippets: List.filled_by(
      feature.snippets.size,
      at => compile_snippet(feature, at, inward, names, edit scope),
    ),
  }
}

fn find_features(wanted: [Text], names: Names, place: Str) -> List<Int> {
  claim if succeeds { are_positions(result, wanted, names.features.keys()) }

  wanted.map(name => names.features.position(name)
    else fail DefinitionError { place, reason: "unknown feature {name}" })
}

// The scope has a flag for every feature, so it's put back as it was rather than copied.
fn compile_snippet(
  feature: Feature,
  at: Int,
  inward: [Reference],
  names: Names,
  edit scope: Scope,
) -> CompiledSnippet {
  proved require are_inward_references(inward, feature)
  claim if succeeds { is_compiled_snippet(result, feature, at) }

  snippet = feature.snippets[at]
  id = SnippetId.new(feature, at)
  place = "{feature.name}.snippets[{at}]"
  outer_size = scope.size
  repetition = compile_repetition(snippet.each, snippet.when, edit scope, place)
  compiled = CompiledSnippet {
    repetition,
    file: compile_template(snippet.file, scope, "{place}.file"),
    slot: snippet.slot,
    text: compile_template(snippet.text, scope, "{place}.text"),
    text_has_tags: has_tags(snippet.text),
    key: snippet.key.map(key => compile_template(key, scope, "{place}.key")),
    constraints: compile_constraints(feature, id, inward, names.referable, place),
    precedence: Frozen.of(compile_overrides(feature, id, names.referable, "{place}.overrides")),
  }

  scope.truncate(outer_size)
  compiled
}

spec fn are_positions(positions: [Int], wanted: [Text], names: [Text]) -> Bool {
  positions.size == wanted.size
    and every i, at in positions { 0 <= at < names.size and names[at] == wanted[i] }
}

// Each feature keeps its name, the features that it refers to, and its snippets' slots and
// references. No name has a dot, which the lemmas on references rely on.
pub spec fn are_compiled(compiled: [CompiledFeature], features: [Feature]) -> Bool {
  compiled.size == features.size and every at, feature in features {
    is_compiled(compiled[at], feature, features.map(other => other.name))
      and not feature.name.has('.')
  }
}

spec fn is_compiled(compiled: CompiledFeature, feature: Feature, names: [Text]) -> Bool {
  compiled.name == feature.name
    and are_positions(compiled.requires, feature.requires, names)
    and are_positions(compiled.conflicts, feature.conflicts, names)
    and compiled.files.size == feature.files.size
    and compiled.snippets.size == feature.snippets.size
    and every at, snippet in compiled.snippets { is_compiled_snippet(snippet, feature, at) }
}

spec fn is_compiled_snippet(compiled: CompiledSnippet, feature: Feature, at: Int) -> Bool {
  feature.snippets.get(at) is some(snippet)
    and compiled.slot == snippet.slot
    and (compiled.key is none) == (snippet.key is none)
    and are_constraints_of(compiled.constraints, feature, at)
    and is_precedence_of(compiled.precedence, feature, at)
}
