// What an author writes. It's plain data, so it can be built in code or read from JSON.

import json { Json }
import ./answers { Question }

// Files come out in the order of their features.
pub data Definition { questions: List<Question> = [], features: List<Feature> }

pub data Feature {
  name: Text,
  // A condition on the answers. With "false", only another feature's `requires` selects this one.
  when: Text = "true",
  // The features that are selected along with this one, whatever their own conditions say.
  requires: List<Text> = [],
  // The features that can't be selected along with this one.
  conflicts: List<Text> = [],
  files: List<FileTemplate> = [],
}

pub data FileTemplate {
  path: Text,
  contents: Text = "",
  // Loops such as "service in services", outermost first. The file is repeated for each item.
  each: List<Text> = [],
  // A condition, which is tested for each repetition.
  when: Text = "true",
}

pub Definition is Json

// An author's mistake. The place is a route through the definition, such as web.files[0].path.
pub data DefinitionError { place: Text, reason: Text }

pub DefinitionError is Shown {
  fn text(self) -> Text { "{@place}: {@reason}" }
}
