// Turns features into files, for one set of answers.

import ./compiled { CompiledFeature }
import ./expression { Bindings }
import ./layout { check_paths }
import ./output { File, Line }
import ./problem { FileOrigin }
import ./template { Piece }

// A file whose slots haven't been filled yet.
data Draft { origin: FileOrigin, pieces: List<Piece> }

pub fn expand_features(features: [CompiledFeature], take bindings: Bindings) -> List<File> {
  drafts = features.flat_map(feature => render_files(feature, edit bindings))
  check_paths(drafts.map(draft => draft.origin))
  drafts.map(draft => draft.finish())
}

fn render_files(feature: CompiledFeature, edit bindings: Bindings) -> List<Draft> {
  var drafts = List<Draft>()
  for file in feature.files {
    file.repetition.bind_each(edit bindings, (edit inner) => {
      origin = FileOrigin { path: file.path.render_text(edit inner), feature: feature.name }
      drafts.push(Draft { origin, pieces: file.contents.render(edit inner) })
    })
  }

  drafts
}

fn Draft.finish(self) -> File {
  FileOrigin { path, feature } = @origin
  lines = @pieces.flat_map(piece => match piece {
    :text(text) => text.split_inclusive('\n').map(line => Line { text: line, feature })
    :slot(_) => List<Line>()
  })

  File { path, feature, lines }
}
