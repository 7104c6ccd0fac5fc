// What an author may call a question, a feature, a snippet or a loop's item.

import json
import ./definition { DefinitionError }

pub const name_chars = ascii_set_where(c => c is 'a'..='z' | 'A'..='Z' | '0'..='9' | '_')

pub fn is_name(name: Str) -> Bool {
  name.get(0) is some(first)
    and not first.is_digit()
    and name.bytes.all(byte => name_chars.has(byte))
}

// Whether a variable can have this name. A field comes after a dot, so it can have any.
pub fn is_free_name(name: Str) -> Bool {
  is_name(name) and name is not "and" | "or" | "not" | "in" | "true" | "false" | "loop" | "selected"
}

pub fn check_names(names: [Text], place: Str) {
  // So a FEATURE can't be mistaken for a FEATURE.NAME.
  claim if succeeds {
    every name in names { not name.has('.') }
  }

  claim if succeeds {
    every i in 0..names.size {
      every j in 0..i { names[i] != names[j] }
    }
  }

  var seen = Set<Text>()
  for name in names {
    if not is_name(name) {
      fail DefinitionError { place, reason: "{json.quote(name)} isn't a name like web_api2" }
    }

    if not seen.add(name) {
      fail DefinitionError { place, reason: "{name} is defined twice" }
    }
  }
}
