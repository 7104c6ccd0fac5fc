// A reference is an item of a snippet's `before`, `after` or `overrides`. In all three, it covers
// the snippets that it names, apart from the one that it's written in.

import ./definition { DefinitionError, Feature, Snippet }

// All of a snippet's copies share one, and no other snippet has an equal one.
pub data SnippetId {
  // Its FEATURE, and its FEATURE.NAME if it has one.
  names: List<Text> = [],
  // Its place among its feature's snippets.
  position: Int = 0,
}

// The snippets that have this name, which are all in one feature, apart from any at that position.
pub data Reference { name: Text, apart_from: Int? = none }

pub fn SnippetId.new(feature: Feature, at: Int) -> SnippetId {
  claim is_id_of(result, feature, at)

  var names: List<Text> = [feature.name]
  if full_name(feature, feature.snippets[at]) is some(name) { names.push(name) }
  SnippetId { names, position: at }
}

// Returns every name that a reference may have.
pub fn defined_names(features: [Feature]) -> Set<Text> {
  var names = Set<Text>()
  for feature in features {
    names.add(feature.name)
    for snippet in feature.snippets {
      if full_name(feature, snippet) is some(name) { names.add(name) }
    }
  }

  names
}

fn full_name(feature: Feature, snippet: Snippet) -> Text? { "{feature.name}.{try snippet.name}" }

// Returns what a name means when it's written in the feature's snippet at this position.
pub fn Reference.new(name: Str, feature: Feature, at: Int) -> Reference {
  claim result == meaning_of(name, feature, at)

  Reference { name, apart_from: if name == feature.name { at } else { none } }
}

// A reference to something that isn't in the slot has no effect, so this is the only chance to
// notice one that's misspelled.
pub fn resolve(
  written: [Text],
  feature: Feature,
  at: Int,
  defined: Set<Text>,
  place: Str,
) -> List<Reference> {
  claim if succeeds { result == written.map(name => meaning_of(name, feature, at)) }

  written.map(name => {
    if not defined.has(name) {
      fail DefinitionError { place, reason: "unknown feature or snippet {name}" }
    }

    Reference.new(name, feature, at)
  })
}

pub fn Reference.covers(self, snippet: SnippetId) -> Bool {
  claim result == is_covered(snippet, self)

  snippet.names.has(@name) and @apart_from != snippet.position
}

pub spec fn is_covered(snippet: SnippetId, reference: Reference) -> Bool {
  snippet.names.has(reference.name) and reference.apart_from != snippet.position
}

pub spec fn is_id_of(id: SnippetId, feature: Feature, at: Int) -> Bool {
  feature.snippets.get(at) is some(snippet)
    and id.position == at
    and if snippet.name is some(own) {
      id.names == [feature.name, feature.name + "." + own]
    } else {
      id.names == [feature.name]
    }
}

// A snippet's own FEATURE.NAME needs no exception, since a definition that has one is refused.
pub spec fn meaning_of(name: Str, feature: Feature, at: Int) -> Reference {
  if name == feature.name { Reference { name, apart_from: at } } else { Reference { name } }
}

// The rule in an author's terms: a name that's written in the first snippet means the second.
pub spec fn refers_to(
  name: Str,
  feature: Feature,
  at: Int,
  other_feature: Feature,
  other_at: Int,
) -> Bool {
  is_name_of(name, other_feature, other_at)
    and not (feature.name == other_feature.name and at == other_at)
}

pub spec fn is_name_of(name: Str, feature: Feature, at: Int) -> Bool {
  name == feature.name
    or (feature.snippets.get(at) is some(snippet)
      and snippet.name is some(own)
      and name == feature.name + "." + own)
}
