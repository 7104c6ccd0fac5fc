// `and` and `or` give a flag, so one that looks like a fallback can be tested but not printed.

import random { Rng }
import skeleton { Answers, Definition, Feature, FileTemplate, Question, Skeleton, Snippet }
import ./helpers { keyed, mistake_in, snippet, with_file, with_snippets }

const questions: List<Question> = [
  Question { name: "dir", default: :text("app") },
  Question { name: "xs", kind: :list(:text), default: :list([]) },
  Question { name: "a", kind: :flag, default: :flag(true) },
  Question { name: "b", kind: :flag, default: :flag(false) },
]

const advice = `this would only print true or false, so use {% if %} to choose a text`

fn contents_of(feature: Feature) -> List<Text> {
  Skeleton.new(Definition { questions, features: [feature] })
    .expand(Answers())
    .map(file => file.contents())
}

fn rendered(source: Str) -> Text { contents_of(with_file("base", "main", source))[0] }

test "an and or an or of a text or a list can't be printed, in any template" {
  value = each(
    `{{ dir or "src" }}/main.py`,
    `{{ a and "x" or "y" }}`,
    `{{ xs or a }}`,
    `{{ a or (b and dir) }}`,
  )

  (feature, place) = each(
    (with_file("base", value), "files[0].path"),
    (with_file("base", "main", value), "files[0].contents"),
    (with_snippets("base", [Snippet { ..snippet("x"), file: value }]), "snippets[0].file"),
    (with_snippets("base", [snippet(value)]), "snippets[0].text"),
    (with_snippets("base", [keyed("x", key: value)]), "snippets[0].key"),
  )

  expect mistake_in([feature], questions) == "base.{place}: line 1, column 4: {advice}"
}

test "one of flags can, and so can a not or a comparison" {
  expect rendered(each(`{{ a or b }}`, `{{ b or dir == "app" }}`, `{{ (dir or xs) == a }}`))
    == "true"
  expect rendered(each(`{{ not dir }}`, `{{ not (dir or xs) }}`)) == "false"
}

test "a condition can join texts and lists" {
  expect rendered(`{% if dir or xs %}y{% endif %}`) == "y"
  file = FileTemplate { path: "main", contents: "y", when: "dir or xs" }
  expect contents_of(Feature { name: "base", when: "dir or xs", files: [file] }) == ["y"]
}

// An expression, and what it comes to as a condition.
data Sample { source: Text, holds: Bool, shape: Shape = :flag }

// A fallback is an `and` or an `or` of which some side isn't a flag.
type Shape = flag | text_or_list | fallback

const operands: List<Sample> = [
  Sample { source: "a", holds: true },
  Sample { source: "b", holds: false },
  Sample { source: "false", holds: false },
  Sample { source: `dir != "src"`, holds: true },
  Sample { source: "dir in xs", holds: false },
  Sample { source: "dir", holds: true, shape: :text_or_list },
  Sample { source: `""`, holds: false, shape: :text_or_list },
  Sample { source: "xs", holds: false, shape: :text_or_list },
  Sample { source: "dir | upper", holds: true, shape: :text_or_list },
]

fn draw_expression(edit rng: Rng, depth: Int) -> Sample {
  joined("or", List.filled_by(1 + rng.below(3), _ => draw_and(edit rng, depth)))
}

fn draw_and(edit rng: Rng, depth: Int) -> Sample {
  joined("and", List.filled_by(1 + rng.below(3), _ => draw_term(edit rng, depth)))
}

fn draw_term(edit rng: Rng, depth: Int) -> Sample {
  if depth == 0 or rng.below(2) == 0 { return operands[rng.below(operands.size)] }
  inner = draw_expression(edit rng, depth - 1)
  match rng.below(3) {
    0 => Sample { source: "not ({inner.source})", holds: not inner.holds }
    1 if inner.shape != :text_or_list => Sample {
      source: "a == ({inner.source})",
      holds: inner.holds,
    }
    else => Sample { ..inner, source: "({inner.source})" }
  }
}

fn joined(word: Str, sides: [Sample]) -> Sample {
  if sides is [only] { return only }
  Sample {
    source: sides.map(side => side.source).join(" {word} "),
    holds: if word == "or" { sides.any(side => side.holds) } else { sides.all(side => side.holds) },
    shape: if sides.all(side => side.shape == :flag) { :flag } else { :fallback },
  }
}

test "any expression can be tested, and prints true or false just if it's made of flags" {
  var rng = random.new(1), shapes = List<Shape>()
  for _ in 0..1000 {
    Sample { source, holds, shape } = draw_expression(edit rng, depth: 2)
    expect rendered("\{% if {source} %}true\{% else %}false\{% endif %}") == "{holds}"
    printed = rendered("\{\{ {source} }}") catch mistake { "{mistake}" }
    match shape {
      :flag => expect printed == "{holds}"
      :text_or_list =>
        expect printed is "app" | "APP" | "" or printed.ends_with("can't print a list")
      :fallback => expect printed.ends_with(advice)
    }

    shapes.push(shape)
  }

  for shape in Shape.all { expect shapes.count(drawn => drawn == shape) > 10 }
}
