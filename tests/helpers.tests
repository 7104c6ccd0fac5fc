// What the tests in this folder share: questions, snippets and a small project to put them in.

import json
import skeleton { Answers, Definition, Feature, File, FileTemplate, Question, Skeleton, Snippet }

pub const questions: List<Question> = [
  Question { name: "name", default: :text("My App") },
  Question { name: "extras", kind: :list(:text), default: :list([]) },
  Question {
    name: "services",
    kind: :list(:record([
      Question { name: "name" },
      Question { name: "routes", kind: :list(:text), default: :list([]) },
    ])),
    default: :list([]),
  },
]

pub const sorted_slot = `{% slot body sorted %}`

pub fn expand(features: [Feature], answers: Str = `{}`) -> List<File> {
  Skeleton.new(Definition { questions, features }).expand(json.decode<Answers>(answers))
}

pub fn with_file(name: Str, path: Str, contents: Str = "") -> Feature {
  Feature { name, files: [FileTemplate { path, contents }] }
}

pub fn with_snippets(name: Str, snippets: List<Snippet>) -> Feature { Feature { name, snippets } }

pub fn paths_of(files: [File]) -> List<Text> { files.map(file => file.path) }

// Returns the message of the author's mistake, if there is one.
pub fn mistake_in(features: [Feature], asked: [Question] = questions) -> Text? {
  _ = Skeleton.new(Definition { questions: asked, features }) catch error { return "{error}" }
  none
}

// A snippet for the slot `body` of the file `main`.
pub fn snippet(text: Text, before: List<Text> = [], after: List<Text> = []) -> Snippet {
  Snippet { file: "main", slot: "body", text, before, after }
}

pub fn keyed(text: Text, key: Text = "k", overrides: List<Text> = []) -> Snippet {
  Snippet { ..snippet(text), key, overrides }
}

pub fn for_each_extra(original: Snippet) -> Snippet {
  Snippet { ..original, each: ["extra in extras"] }
}

// Returns the answers in which `extras` is this list.
pub fn with_extras(extras: List<Text>) -> Text {
  json.object().raw("extras", json.encode(extras)).finish()
}

// Returns the file `main` of a project in which the features base, web and db give these snippets.
// The slot `end` and the file `other` are there for a snippet that has to go somewhere else.
pub fn main_file(
  base: List<Snippet> = [],
  web: List<Snippet> = [],
  db: List<Snippet> = [],
  answers: Str = `{}`,
  template: Str = "\{% slot body %}\n\{% slot end %}\n",
) -> File {
  features = [
    with_file("main", "main", template),
    with_file("other", "other", `{% slot body %}`),
    with_snippets("base", base),
    with_snippets("web", web),
    with_snippets("db", db),
  ]

  expand(features, answers)[0]
}

// Returns that file's lines with their credits.
pub fn summary(
  base: List<Snippet>,
  web: List<Snippet>,
  db: List<Snippet> = [],
  answers: Str = `{}`,
) -> Text {
  with_credits(main_file(base, web, db, answers))
}

// Returns each line of the file, with the features that it's credited to.
pub fn with_credits(file: File) -> Text {
  file.lines
    .map(line => "{line.text.trim()} ({([line.feature] + line.also_from).join(" ")})")
    .join(", ")
}
