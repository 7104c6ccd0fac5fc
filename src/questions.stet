// Checks an author's questions, and declares them for templates to use.

import ./answers { Kind, Question, conform, have_distinct_names }
import ./definition { DefinitionError }
import ./expression_parser { Declared }
import ./names { check_names, is_free_name }

pub fn check_questions(questions: [Question], place: Str) {
  claim if succeeds { have_distinct_names(questions) }

  check_names(questions.map(question => question.name), place)
  for question in questions {
    own_place = "{place}.{question.name}"
    check_kind(question.kind, own_place)
    if question.default is some(value) {
      _ = conform(value, question.kind, "default") catch problem {
        fail DefinitionError { place: own_place, reason: "{problem}" }
      }
    }
  }
}

pub fn declare(question: Question) -> Declared {
  if not is_free_name(question.name) {
    fail DefinitionError { place: "questions", reason: "{question.name} is a reserved word" }
  }

  Declared { name: question.name, kind: question.kind }
}

fn check_kind(kind: Kind, place: Str) {
  match kind {
    :text | :flag | :number => {}
    :choice(options) => if options.is_empty() {
      fail DefinitionError { place, reason: "a choice needs an option" }
    }
    :list(item_kind) => check_kind(item_kind, place)
    :record(questions) => check_questions(questions, place)
  }
}
