// Names and values for the tests of expressions and templates.

import json
import ./answers { Kind, Question }
import ./expression { Bindings }
import ./expression_parser { Declared, Scope }

pub fn sample_scope() -> Scope {
  [
    Declared { name: "name", kind: :text },
    Declared { name: "yes", kind: :flag },
    Declared { name: "no", kind: :flag },
    Declared { name: "port", kind: :number },
    Declared { name: "license", kind: :choice(["MIT", "ISC"]) },
    Declared { name: "tags", kind: :list(:text) },
    Declared { name: "nothing", kind: :list(:choice(["a"])) },
    Declared { name: "owner", kind: :record([Question { name: "site" }]) },
  ]
}

pub fn sample_bindings() -> Bindings {
  json.decode<Bindings>(
    `["My App", true, false, 80, "MIT", ["a", "b"], [], {"site": "org.example"}]`
  )
}
