// Asks questions of random kinds, and prints all of each answer through a template. This is where
// the parser's idea of a kind meets the values that are accepted for it.

import random { Rng }
import skeleton { Answers, Definition, Kind, Question, Skeleton, Value }
import ./helpers { with_file }

// Any of these would change the output if it were read as a template.
const texts: List<Text> = ["", "a", `{{ a }}`, `{% endfor %}`, "\n\{% slot body %}\n", ` {`, `"\`]

// Returns a template that uses the value at this place in each way that its kind allows.
fn show(place: Str, kind: Kind) -> Text {
  printed = "<\{\{ {place} }}>"
  tested = "\{% if {place} %}+\{% endif %}"
  match kind {
    :text | :flag => printed + tested
    :number | :choice(_) => printed
    :list(item_kind) => "{tested}[\{% for item in {place} %}{show("item", item_kind)}\{% endfor %}]"
    :record(questions) => questions.map(field => show("{place}.{field.name}", field.kind)).join("")
  }
}

fn draw_kind(edit rng: Rng, depth: Int) -> Kind {
  match rng.below(if depth > 0 { 8 } else { 4 }) {
    0 => :text
    1 => :flag
    2 => :number
    3 => :choice(texts)
    4 | 5 => :list(draw_kind(edit rng, depth - 1))
    else => :record(draw_questions(edit rng, depth - 1))
  }
}

fn draw_questions(edit rng: Rng, depth: Int) -> List<Question> {
  var questions = List<Question>()
  for name in ["c", "a", "b"] {
    kind = draw_kind(edit rng, depth)
    default = if rng.below(2) == 0 { draw_value(edit rng, kind) } else { none }
    questions.push(Question { name, kind, default })
  }

  questions
}

// A record's fields come in another order than its questions, and some are left to their defaults.
fn draw_value(edit rng: Rng, kind: Kind) -> Value {
  match kind {
    :text | :choice(_) => :text(texts[rng.below(texts.size)])
    :flag => :flag(rng.below(2) == 0)
    :number => :number(rng.below(3) - 1)
    :list(item_kind) => :list(List.filled_by(rng.below(3), _ => draw_value(edit rng, item_kind)))
    :record(questions) => :record(draw_answers(edit rng, questions))
  }
}

fn draw_answers(edit rng: Rng, questions: [Question]) -> Answers {
  var answers = Answers()
  for question in questions.reversed() {
    if question.default is none or rng.below(2) == 0 {
      answers[question.name] = draw_value(edit rng, question.kind)
    }
  }

  answers
}

// What show's template should come to.
fn shown(value: Value, kind: Kind) -> Text {
  match (kind, value) {
    (:text, :text(text)) => "<{text}>{if text == "" { "" } else { "+" }}"
    (:choice(_), :text(text)) => "<{text}>"
    (:flag, :flag(flag)) => if flag { "<true>+" } else { "<false>" }
    (:number, :number(number)) => "<{number}>"
    (:list(_), :list([])) => "[]"
    (:list(item_kind), :list(items)) => "+[{items.map(item => shown(item, item_kind)).join("")}]"
    (:record(questions), :record(fields)) => questions
      .map(question => {
        field = fields.get(question.name) else question.default else panic("it was drawn")
        shown(field, question.kind)
      })
      .join("")
    else => panic("it was drawn for this kind")
  }
}

test "an answer of any kind reaches a template as data, with its defaults filled in" (seed: u64) {
  var rng = random.new(seed)
  questions = draw_questions(edit rng, depth: 3)
  given = draw_answers(edit rng, questions)
  contents = questions.map(question => show(question.name, question.kind)).join("")
  project = Skeleton.new(Definition { questions, features: [with_file("base", "a", contents)] })
  expect project.expand(given)[0].contents() == shown(:record(given), :record(questions))
}
