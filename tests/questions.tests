// Which questions an author may ask, and when their answers are checked.

import skeleton { Question }
import ./helpers { expand, mistake_in }

test "a wrong answer stops the expansion, even if nothing uses it" {
  expect expand([], `{"name":1}`) fails :wrong_answer("name", _)
}

test "a mistake in a question is found" {
  expect mistake_in([], [Question { name: "my-name" }])
    == `questions: "my-name" isn't a name like web_api2`
  twice = List.filled(2, Question { name: "b" })
  expect mistake_in([], twice) == "questions: b is defined twice"
  expect mistake_in([], [Question { name: "a", kind: :list(:record(twice)) }])
    == "questions.a: b is defined twice"
  expect mistake_in([], [Question { name: "loop" }]) == "questions: loop is a reserved word"
  expect mistake_in([], [Question { name: "a", kind: :record([Question { name: "loop" }]) }])
    is none
  expect mistake_in([], [Question { name: "a", kind: :list(:choice([])) }])
    == "questions.a: a choice needs an option"
  expect mistake_in([], [Question { name: "a", default: :flag(true) }])
    == "questions.a: default has to be a text"
}
