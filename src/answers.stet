// An author's questions, and the checking of a user's answers against them.

import json { Json }
import ./problem { Problem }

// The type of an answer.
pub type Kind =
  | text
  | flag
  | number
  // A text that has to be one of these.
  | choice(List<Text>)
  | list(Kind)
  | record(List<Question>)

pub type Value =
  | text(Text)
  | flag(Bool)
  | number(Int)
  | list(List<Value>)
  | record(Map<Text, Value>)

pub type Answers = Map<Text, Value>

// A question with no default has to be answered.
pub data Question { name: Text, kind: Kind = :text, default: Value? = none }

pub Kind is Json
pub Value is Json { tag = :untagged }
pub Question is Json

pub Kind is Shown {
  fn text(self) -> Text {
    match self {
      :text => "a text"
      :flag => "a flag"
      :number => "a number"
      :choice(options) => "one of {options.map(option => json.quote(option)).join(", ")}"
      :list(_) => "a list"
      :record(_) => "a record"
    }
  }
}

// Returns an answer of the right kind for each question, with the defaults filled in. The prefix
// says where in a larger answer these are, for the sake of a failure.
pub fn complete(questions: [Question], given: Answers, prefix: Str = "") -> Answers fails Problem {
  // A misspelled name would otherwise give the user a default that they meant to replace.
  for name, _ in given {
    if not questions.any(question => question.name == name) { fail :unknown_answer(prefix + name) }
  }

  var answers = Answers()
  for question in questions {
    place = prefix + question.name
    value = given.get(question.name) else question.default else fail :missing_answer(place)
    answers[question.name] = conform(value, question.kind, place)
  }

  answers
}

// Returns the value with its records' defaults filled in, or fails if it isn't of this kind.
pub fn conform(value: Value, kind: Kind, place: Str) -> Value fails Problem {
  match (kind, value) {
    (:text, :text(_)) | (:flag, :flag(_)) | (:number, :number(_)) => value
    (:choice(options), :text(chosen)) if options.has(chosen) => value
    (:list(item_kind), :list(items)) =>
      :list(List.filled_by(items.size, at => conform(items[at], item_kind, "{place}[{at}]")))
    (:record(questions), :record(fields)) => :record(complete(questions, fields, "{place}."))
    else => fail :wrong_answer(place, expected: "{kind}")
  }
}
