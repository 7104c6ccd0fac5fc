// Renders the selected features' files and snippets, for one set of answers.

import ./answers { Answers, Value }
import ./assembly { Rendering }
import ./compiled {
  CompiledFeature, CompiledFile, CompiledSnippet, FileCopy, SnippetCopy, refer_to_each_other,
}
import ./draft { Draft }
import ./expression { Bindings }
import ./keys {
  can_be_settled, has_one_text_per_key, is_settlement, overrides_only_as_told, settle_keys,
}
import ./problem { FileOrigin, SlotAddress }
import ./selection { select }
import ./slots { Contribution, filled_slots, have_givers }

// The answers have to be complete, and in the order of their questions.
pub fn render_features(features: [CompiledFeature], answers: Answers) -> Rendering {
  proved require refer_to_each_other(features)
  claim if select(features, answers.values()) returns is_selected {
    bindings = with_selection(answers.values(), features, is_selected)
    offered = offered_snippets(features, is_selected, bindings)
    are_selected_snippets(offered, features, is_selected, bindings)
      and succeeds == can_be_settled(offered)
      and if succeeds {
        filled = filled_slots(result.contributions)
        is_settlement(result.contributions, offered)
          and result.drafts
            == selected_drafts(features, is_selected, features.size, bindings, filled)
      }
  } else {
    fails
  }

  claim if succeeds {
    have_givers(result.contributions)
      and has_one_text_per_key(result.contributions)
      and overrides_only_as_told(result.contributions)
  }

  values = answers.values()
  is_selected = select(features, values)
  var bindings = with_selection(values, features, is_selected)

  // The snippets come first, since a file can ask which of its slots they fill.
  contributions = settle_keys(render_selected_snippets(features, is_selected, edit bindings))
  drafts = render_selected_files(features, is_selected, edit bindings, filled_slots(contributions))
  Rendering { drafts, contributions }
}

// Adds the record that templates know as `selected`.
fn with_selection(
  take values: Bindings,
  features: [CompiledFeature],
  is_selected: [Bool],
) -> Bindings {
  claim result.size == (old values).size + 1 and identical(result[..result.size - 1], old values)

  // Features' names are distinct, since a definition is checked for that.
  claim result[result.size - 1] is :record(named) and every at, feature in features {
    features[at + 1..].any(later => later.name == feature.name)
      or (named.get(feature.name) is some(:flag(flag)) and flag == is_selected[at])
  }

  var flags = Answers()
  for at, feature in features { flags[feature.name] = :flag(is_selected[at]) }
  values.push(:record(flags))
  values
}

fn render_selected_files(
  features: [CompiledFeature],
  is_selected: [Bool],
  edit bindings: Bindings,
  filled: Set<SlotAddress>,
) -> List<Draft> {
  // The files are counted, since one copy more or less could make or hide a collision.
  claim result == selected_drafts(features, is_selected, features.size, old bindings, filled)

  var drafts = List<Draft>()
  for at, feature in features {
    invariant identical(bindings, old bindings)

    // The drafts so far are just the files of the selected features before this one.
    invariant drafts == selected_drafts(features, is_selected, at, old bindings, filled)

    if is_selected[at] { drafts.append(render_files(feature, edit bindings, filled)) }
  }

  drafts
}

fn render_selected_snippets(
  features: [CompiledFeature],
  is_selected: [Bool],
  edit bindings: Bindings,
) -> List<Contribution> {
  claim identical(bindings, old bindings)
  claim are_selected_snippets(result, features, is_selected, old bindings)

  var contributions = List<Contribution>()
  for at, feature in features {
    if is_selected[at] {
      contributions.append(render_snippets(feature, edit bindings))
    }
  }

  contributions
}

// This is for claims, which can't call a function that edits its argument.
fn offered_snippets(
  features: [CompiledFeature],
  is_selected: [Bool],
  take bindings: Bindings,
) -> List<Contribution> {
  render_selected_snippets(features, is_selected, edit bindings)
}

fn render_files(
  feature: CompiledFeature,
  edit bindings: Bindings,
  filled: Set<SlotAddress>,
) -> List<Draft> {
  claim identical(bindings, old bindings)
  claim result == drafts_of(feature, old bindings, filled)

  var drafts = List<Draft>()
  for at, file in feature.files {
    invariant identical(bindings, old bindings)
    invariant drafts
      == feature.files[..at].flat_map(done => copies_as_drafts(done, feature, old bindings, filled))

    for rendered in take file.render(edit bindings, filled) {
      FileCopy { path, pieces } = take rendered
      drafts.push(Draft { origin: FileOrigin { path, feature: feature.name }, pieces })
    }
  }

  drafts
}

fn render_snippets(feature: CompiledFeature, edit bindings: Bindings) -> List<Contribution> {
  claim identical(bindings, old bindings)
  claim has_snippets(result, feature, old bindings)
  claim every contribution in result { gave(feature, contribution, old bindings) }

  var contributions = List<Contribution>()
  for snippet in feature.snippets {
    for rendered in take snippet.render(edit bindings) {
      contributions.push(Contribution {
        slot: SlotAddress { path: rendered.file, name: snippet.slot },
        feature: feature.name,
        lines: lines_of(snippet, rendered.text),
        constraints: snippet.constraints,
        key: rendered.key,
        precedence: snippet.precedence,
      })
    }
  }

  contributions
}

// A text that's read from a file ends with a line break, which is left even if its `if` is false.
fn lines_of(snippet: CompiledSnippet, text: Str) -> List<Text> {
  lines = text.lines()
  if snippet.text_has_tags and lines.all(line => line.is_blank()) { return [] }
  lines.map(line => copy line)
}

// They're every copy of the selected features' snippets, and nothing else.
spec fn are_selected_snippets(
  contributions: [Contribution],
  features: [CompiledFeature],
  is_selected: [Bool],
  bindings: Bindings,
) -> Bool {
  (every at, feature in features {
    if is_selected.get(at) == true { has_snippets(contributions, feature, bindings) }
  })
    and every contribution in contributions {
      any at, feature in features {
        is_selected.get(at) == true and gave(feature, contribution, bindings)
      }
    }
}

// The files of the selected features among the first `count`, in the order that they're defined.
spec fn selected_drafts(
  features: [CompiledFeature],
  is_selected: [Bool],
  count: Int,
  bindings: Bindings,
  filled: Set<SlotAddress>,
) -> List<Draft> {
  range_list(0, count)
    .flat_map(at => if is_selected.get(at) == true and features.get(at) is some(feature) {
      drafts_of(feature, bindings, filled)
    } else {
      []
    })
}

spec fn drafts_of(
  feature: CompiledFeature,
  bindings: Bindings,
  filled: Set<SlotAddress>,
) -> List<Draft> {
  feature.files.flat_map(file => copies_as_drafts(file, feature, bindings, filled))
}

spec fn copies_as_drafts(
  file: CompiledFile,
  feature: CompiledFeature,
  bindings: Bindings,
  filled: Set<SlotAddress>,
) -> List<Draft> {
  file.copies(bindings, filled).map(rendered => Draft {
    origin: FileOrigin { path: rendered.path, feature: feature.name },
    pieces: rendered.pieces,
  })
}

spec fn has_snippets(
  contributions: [Contribution],
  feature: CompiledFeature,
  bindings: Bindings,
) -> Bool {
  every snippet in feature.snippets {
    every rendered in snippet.copies(bindings) {
      any contribution in contributions {
        is_contribution_of(contribution, feature, snippet, rendered)
      }
    }
  }
}

spec fn gave(feature: CompiledFeature, contribution: Contribution, bindings: Bindings) -> Bool {
  any snippet in feature.snippets {
    any rendered in snippet.copies(bindings) {
      is_contribution_of(contribution, feature, snippet, rendered)
    }
  }
}

spec fn is_contribution_of(
  contribution: Contribution,
  feature: CompiledFeature,
  snippet: CompiledSnippet,
  rendered: SnippetCopy,
) -> Bool {
  contribution.slot.path == rendered.file
    and contribution.slot.name == snippet.slot
    and contribution.feature == feature.name
    and contribution.lines
      == (if is_unused(snippet, rendered) { [] } else { rendered.text.lines() })
    and contribution.constraints == snippet.constraints
    and contribution.key == rendered.key
    and contribution.precedence == snippet.precedence
    and not contribution.is_overridden
}

// The snippet's text has tags, and they leave this copy with no line that would fill a slot.
spec fn is_unused(snippet: CompiledSnippet, rendered: SnippetCopy) -> Bool {
  snippet.text_has_tags and every line in rendered.text.lines() { line.is_blank() }
}
