// What an author writes. It's plain data, so it can be built in code or read from JSON.

import json { Json }
import ./answers { Question }

// Files come out in the order of their features.
pub data Definition { questions: List<Question> = [], features: List<Feature> }

pub data Feature {
  name: Text,
  // A condition on the answers. With "false", only another feature's `requires` selects this one.
  when: Text = "true",
  // The features that are selected along with this one, whatever their own conditions say.
  requires: List<Text> = [],
  // The features that can't be selected along with this one.
  conflicts: List<Text> = [],
  files: List<FileTemplate> = [],
  snippets: List<Snippet> = [],
}

pub data FileTemplate {
  path: Text,
  contents: Text = "",
  // Loops such as "service in services", outermost first. The file is repeated for each item.
  each: List<Text> = [],
  // A condition, which is tested for each repetition.
  when: Text = "true",
}

// Lines for a slot in any feature's file. `file`, `text` and `key` are templates.
pub data Snippet {
  file: Text,
  slot: Text,
  text: Text,
  // With a name, other snippets can refer to this one as FEATURE.NAME.
  name: Text? = none,
  // Each of these is a FEATURE, which means all of its snippets in this slot, or a FEATURE.NAME.
  before: List<Text> = [],
  after: List<Text> = [],
  // A slot only gets one text for each key.
  key: Text? = none,
  // The snippets whose texts this one replaces, if they have its key. They're named as in `before`.
  overrides: List<Text> = [],
  // These work as a file's do.
  each: List<Text> = [],
  when: Text = "true",
}

pub Definition is Json

// An author's mistake. The place is a route through the definition, such as web.files[0].path.
pub data DefinitionError { place: Text, reason: Text }

pub DefinitionError is Shown {
  fn text(self) -> Text { "{@place}: {@reason}" }
}
