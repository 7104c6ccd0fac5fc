// An author's questions, and the checking of a user's answers against them.

import json { Json }
import ./problem { Problem }

// The type of an answer.
pub type Kind =
  | text
  | flag
  | number
  // A text that has to be one of these.
  | choice(List<Text>)
  | list(Kind)
  | record(List<Question>)

pub type Value =
  | text(Text)
  | flag(Bool)
  | number(Int)
  | list(List<Value>)
  | record(Map<Text, Value>)

pub type Answers = Map<Text, Value>

// A question with no default has to be answered.
pub data Question { name: Text, kind: Kind = :text, default: Value? = none }

pub Kind is Json
pub Value is Json { tag = :untagged }
pub Question is Json

pub Kind is Shown {
  fn text(self) -> Text {
    match self {
      :text => "a text"
      :flag => "a flag"
      :number => "a number"
      :choice(options) => "one of {options.map(option => json.quote(option)).join(", ")}"
      :list(_) => "a list"
      :record(_) => "a record"
    }
  }
}

// Returns an answer of the right kind for each question, with the defaults added. The prefix
// says where in a larger answer these are, for the sake of a failure.
pub fn complete(questions: [Question], given: Answers, prefix: Str = "") -> Answers fails Problem {
  claim succeeds == is_acceptable(:record(questions), :record(given))
  claim if succeeds { has_kind(:record(questions), :record(result)) }
  claim if succeeds {
    is_completed(:record(questions), :record(given), :record(result))
  }

  // A template finds an answer by its question's position.
  claim if succeeds and have_distinct_names(questions) {
    result.keys() == questions.map(question => question.name)
  }

  // A misspelled name would otherwise give the user a default that they meant to replace.
  for name, _ in given {
    if not questions.any(question => question.name == name) { fail :unknown_answer(prefix + name) }
  }

  var answers = Answers()
  for at, question in questions {
    invariant if have_distinct_names(questions) {
      answers.keys() == questions[..at].map(done => done.name)
    }

    place = prefix + question.name
    value = given.get(question.name) else question.default else fail :missing_answer(place)
    answers[question.name] = conform(value, question.kind, place)
  }

  answers
}

// Returns the value with its records' defaults added, or fails if it isn't of this kind.
pub fn conform(value: Value, kind: Kind, place: Str) -> Value fails Problem {
  claim succeeds == is_acceptable(kind, value)
  claim if succeeds { has_kind(kind, result) }
  claim if succeeds { is_completed(kind, value, result) }

  match (kind, value) {
    (:text, :text(_)) | (:flag, :flag(_)) | (:number, :number(_)) => value
    (:choice(options), :text(chosen)) if options.has(chosen) => value
    (:list(item_kind), :list(items)) =>
      :list(List.filled_by(items.size, at => conform(items[at], item_kind, "{place}[{at}]")))
    (:record(questions), :record(fields)) => :record(complete(questions, fields, "{place}."))
    else => fail :wrong_answer(place, expected: "{kind}")
  }
}

// The value is of this kind. A record has no stray field, and lacks none that has no default.
pub spec fn is_acceptable(kind: Kind, value: Value) -> Bool {
  match kind {
    :text => value is :text(_)
    :flag => value is :flag(_)
    :number => value is :number(_)
    :choice(options) => value is :text(chosen) and options.has(chosen)
    :list(item_kind) => value is :list(items)
      and every item in items { is_acceptable(item_kind, item) }
    :record(questions) => value is :record(fields)
      and (every name, _ in fields {
        any question in questions { question.name == name }
      })
      and every question in questions {
        (fields.get(question.name) else question.default) is some(field)
          and is_acceptable(question.kind, field)
      }
  }
}

// What a template relies on: the value is of this kind, and no field is missing at any depth.
pub spec fn has_kind(kind: Kind, value: Value) -> Bool {
  match kind {
    :text => value is :text(_)
    :flag => value is :flag(_)
    :number => value is :number(_)
    :choice(options) => value is :text(chosen) and options.has(chosen)
    :list(item_kind) => value is :list(items) and every item in items { has_kind(item_kind, item) }
    :record(questions) => value is :record(fields)
      and (every question in questions { fields.has(question.name) })
      and every name, field in fields {
        any question in questions { question.name == name and has_kind(question.kind, field) }
      }
  }
}

// The answer is just what was given, apart from a default for each field that was left out.
pub spec fn is_completed(kind: Kind, given: Value, answer: Value) -> Bool {
  match (kind, given, answer) {
    (:list(item_kind), :list(given_items), :list(items)) => items.size == given_items.size
      and every at in 0..items.size { is_completed(item_kind, given_items[at], items[at]) }
    (:record(questions), :record(given_fields), :record(fields)) => every name, field in fields {
      any question in questions {
        question.name == name
          and (given_fields.get(name) else question.default) is some(value)
          and is_completed(question.kind, value, field)
      }
    }
    else => identical(answer, given)
  }
}

pub spec fn have_distinct_names(questions: [Question]) -> Bool {
  every i in 0..questions.size {
    every j in 0..i { questions[i].name != questions[j].name }
  }
}
