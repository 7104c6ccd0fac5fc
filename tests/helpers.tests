import json
import skeleton { Answers, Definition, Feature, File, FileTemplate, Question, Skeleton, Snippet }

pub const questions: List<Question> = [
  Question { name: "name", default: :text("My App") },
  Question { name: "extras", kind: :list(:text), default: :list([]) },
  Question {
    name: "services",
    kind: :list(:record([
      Question { name: "name" },
      Question { name: "routes", kind: :list(:text), default: :list([]) },
    ])),
    default: :list([]),
  },
]

pub fn expand(features: [Feature], answers: Str = `{}`) -> List<File> {
  Skeleton.new(Definition { questions, features }).expand(json.decode<Answers>(answers))
}

pub fn with_file(name: Str, path: Str, contents: Str = "") -> Feature {
  Feature { name, files: [FileTemplate { path, contents }] }
}

pub fn paths_of(files: [File]) -> List<Text> { files.map(file => file.path) }

// Returns the message of the author's mistake, if there is one.
pub fn mistake_in(features: [Feature], asked: [Question] = questions) -> Text? {
  _ = Skeleton.new(Definition { questions: asked, features }) catch error { return "{error}" }
  none
}

// Returns each line of the main file, with the features that it's credited to.
pub fn summary(
  base: List<Snippet>,
  web: List<Snippet>,
  db: List<Snippet> = [],
  answers: Str = `{}`,
) -> Text {
  features = [
    with_file("main", "main", "\{% slot body %}\n\{% slot end %}\n"),
    with_file("other", "other", `{% slot body %}`),
    Feature { name: "base", snippets: base },
    Feature { name: "web", snippets: web },
    Feature { name: "db", snippets: db },
  ]

  with_credits(expand(features, answers)[0])
}

pub fn with_credits(file: File) -> Text {
  file.lines
    .map(line => "{line.text.trim()} ({([line.feature] + line.also_from).join(" ")})")
    .join(", ")
}
