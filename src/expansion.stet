// Turns features into files, for one set of answers.

import ./answers { Answers, Value }
import ./compiled { CompiledFeature }
import ./expression { Bindings }
import ./layout { check_paths }
import ./output { File, Line }
import ./problem { FileOrigin }
import ./selection { select }
import ./template { Piece }

// A file whose slots haven't been filled yet.
data Draft { origin: FileOrigin, pieces: List<Piece> }

// The answers have to be complete, and in the order of their questions.
pub fn expand_features(features: [CompiledFeature], answers: Answers) -> List<File> {
  var bindings = answers.values()
  is_selected = select(features, bindings)
  bindings.push(selection_value(features, is_selected))

  var drafts = List<Draft>()
  for at, feature in features {
    if is_selected[at] { drafts.append(render_files(feature, edit bindings)) }
  }

  check_paths(drafts.map(draft => draft.origin))
  drafts.map(draft => draft.finish())
}

// The record that templates know as `selected`.
fn selection_value(features: [CompiledFeature], is_selected: [Bool]) -> Value {
  var flags = Answers()
  for at, feature in features { flags[feature.name] = :flag(is_selected[at]) }
  :record(flags)
}

fn render_files(feature: CompiledFeature, edit bindings: Bindings) -> List<Draft> {
  var drafts = List<Draft>()
  for file in feature.files {
    file.repetition.bind_each(edit bindings, (edit inner) => {
      origin = FileOrigin { path: file.path.render_text(edit inner), feature: feature.name }
      drafts.push(Draft { origin, pieces: file.contents.render(edit inner) })
    })
  }

  drafts
}

fn Draft.finish(self) -> File {
  FileOrigin { path, feature } = @origin
  lines = @pieces.flat_map(piece => match piece {
    :text(text) => text.split_inclusive('\n').map(line => Line { text: line, feature })
    :slot(_) => List<Line>()
  })

  File { path, feature, lines }
}
