// A skeleton for a small Python service. It prints each file, with the feature behind each line.
// Its one optional argument is the answers, in JSON.

import json
import skeleton { Answers, Definition, Feature, File, FileTemplate, Question, Skeleton, Snippet }

const sample_answers =
  `{"name": "Tide Tables", "database": "sqlite", "pages": ["home", "High Water"]}`

const questions: List<Question> = [
  Question { name: "name" },
  Question { name: "database", kind: :choice(["none", "sqlite"]), default: :text("none") },
  Question { name: "pages", kind: :list(:text), default: :list([]) },
]

const main_py = `{{ name | snake }}/__main__.py`
const main_template: Str = embed "templates/main.py.tmpl"
const page_template: Str = embed "templates/page.py.tmpl"

// Every project gets this feature. It leaves slots for the others to fill.
const base = Feature {
  name: "base",
  files: [FileTemplate { path: main_py, contents: main_template }],
}

// It has a file and two snippets for each page.
const web = Feature {
  name: "web",
  when: "pages",
  files: [
    FileTemplate {
      each: ["page in pages"],
      path: `{{ name | snake }}/pages/{{ page | snake }}.py`,
      contents: page_template,
    },
  ],
  snippets: [
    Snippet { file: main_py, slot: "imports", text: "import os" },
    Snippet {
      each: ["page in pages"],
      file: main_py,
      slot: "imports",
      text: `from .pages import {{ page | snake }}`,
    },
    Snippet { file: main_py, slot: "setup", text: `app["port"] = os.getenv("PORT", "8000")` },
    Snippet {
      each: ["page in pages"],
      file: main_py,
      slot: "setup",
      text: `app["/{{ page | kebab }}"] = {{ page | snake }}.render`,
    },
  ],
}

// It imports os as web does, and has to be set up first.
const database = Feature {
  name: "database",
  when: `database == "sqlite"`,
  snippets: [
    Snippet { file: main_py, slot: "imports", text: "import os" },
    Snippet { file: main_py, slot: "imports", text: "import sqlite3", before: ["web"] },
    Snippet {
      file: main_py,
      slot: "setup",
      text: `app["db"] = sqlite3.connect(os.getenv("DB", ":memory:"))`,
      before: ["web"],
    },
  ],
}

fn print_file(file: File) {
  Console.print("== {file.path}")
  for line in file.lines {
    features = ([line.feature] + line.also_from).join("+")
    Console.print("{features.pad_end(12)} | {line.text}".trim_end())
  }
}

fn main() {
  service = Skeleton.new(Definition { questions, features: [base, web, database] })
  answers = json.decode<Answers>(Env.args().first() else sample_answers)
  for file in service.expand(answers) { print_file(file) }
}
