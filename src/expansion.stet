// Renders the selected features' files and snippets, for one set of answers.

import ./answers { Answers, Value }
import ./assembly { Rendering }
import ./compiled { CompiledFeature, refer_to_each_other }
import ./draft { Draft }
import ./expression { Bindings }
import ./problem { FileOrigin, SlotAddress }
import ./selection { select }
import ./slots { Contribution }

// The answers have to be complete, and in the order of their questions.
pub fn render_features(features: [CompiledFeature], answers: Answers) -> Rendering {
  proved require refer_to_each_other(features)

  var bindings = answers.values()
  is_selected = select(features, bindings)
  bindings.push(selection_value(features, is_selected))

  var drafts = List<Draft>(), contributions = List<Contribution>()
  for at, feature in features {
    if not is_selected[at] { continue }
    drafts.append(render_files(feature, edit bindings))
    contributions.append(render_snippets(feature, edit bindings))
  }

  Rendering { drafts, contributions }
}

// The record that templates know as `selected`.
fn selection_value(features: [CompiledFeature], is_selected: [Bool]) -> Value {
  var flags = Answers()
  for at, feature in features { flags[feature.name] = :flag(is_selected[at]) }
  :record(flags)
}

fn render_files(feature: CompiledFeature, edit bindings: Bindings) -> List<Draft> {
  var drafts = List<Draft>()
  for file in feature.files {
    file.repetition.bind_each(edit bindings, (edit inner) => {
      origin = FileOrigin { path: file.path.render_text(edit inner), feature: feature.name }
      drafts.push(Draft { origin, pieces: file.contents.render(edit inner) })
    })
  }

  drafts
}

fn render_snippets(feature: CompiledFeature, edit bindings: Bindings) -> List<Contribution> {
  var contributions = List<Contribution>()
  for snippet in feature.snippets {
    snippet.repetition.bind_each(edit bindings, (edit inner) => {
      slot = SlotAddress { path: snippet.file.render_text(edit inner), name: snippet.slot }
      text = snippet.text.render_text(edit inner)
      contributions.push(Contribution {
        slot,
        feature: feature.name,
        lines: text.lines().map(line => copy line),
        constraints: snippet.constraints,
      })
    })
  }

  contributions
}
