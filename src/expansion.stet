// Turns features into files, for one set of answers.

import ./answers { Answers, Value }
import ./compiled { CompiledFeature, refer_to_each_other }
import ./draft { Draft, Fillings }
import ./expression { Bindings }
import ./layout { can_be_saved, check_paths }
import ./output { File }
import ./problem { FileOrigin, Problem, SlotAddress }
import ./selection { select }
import ./slots { Contribution, arrange, gather }

// The answers have to be complete, and in the order of their questions.
pub fn expand_features(features: [CompiledFeature], answers: Answers) -> List<File> {
  proved require refer_to_each_other(features)
  claim if succeeds { can_be_saved(result.map(file => file.path)) }

  var bindings = answers.values()
  is_selected = select(features, bindings)
  bindings.push(selection_value(features, is_selected))

  var drafts = List<Draft>(), contributions = List<Contribution>()
  for at, feature in features {
    if not is_selected[at] { continue }
    drafts.append(render_files(feature, edit bindings))
    contributions.append(render_snippets(feature, edit bindings))
  }

  check_paths(drafts.map(draft => draft.origin))
  gathered = gather(all_slots(drafts), contributions)
  var fillings = Fillings()
  for slot, offered in take gathered { fillings[slot] = arrange(slot, offered) }
  drafts.map(draft => draft.fill(fillings))
}

// The record that templates know as `selected`.
fn selection_value(features: [CompiledFeature], is_selected: [Bool]) -> Value {
  var flags = Answers()
  for at, feature in features { flags[feature.name] = :flag(is_selected[at]) }
  :record(flags)
}

fn render_files(feature: CompiledFeature, edit bindings: Bindings) -> List<Draft> {
  var drafts = List<Draft>()
  for file in feature.files {
    file.repetition.bind_each(edit bindings, (edit inner) => {
      origin = FileOrigin { path: file.path.render_text(edit inner), feature: feature.name }
      drafts.push(Draft { origin, pieces: file.contents.render(edit inner) })
    })
  }

  drafts
}

fn render_snippets(feature: CompiledFeature, edit bindings: Bindings) -> List<Contribution> {
  var contributions = List<Contribution>()
  for snippet in feature.snippets {
    snippet.repetition.bind_each(edit bindings, (edit inner) => {
      slot = SlotAddress { path: snippet.file.render_text(edit inner), name: snippet.slot }
      text = snippet.text.render_text(edit inner)
      contributions.push(Contribution {
        slot,
        feature: feature.name,
        lines: text.lines().map(line => copy line),
        constraints: snippet.constraints,
      })
    })
  }

  contributions
}

fn all_slots(drafts: [Draft]) -> Set<SlotAddress> {
  var slots = Set<SlotAddress>()
  for draft in drafts {
    for slot in draft.slots() {
      if not slots.add(slot) { fail Problem.repeated_slot(slot, draft.origin.feature) }
    }
  }

  slots
}
