// `and` and `or` give a flag, so one that looks like a fallback can be tested but not printed.

import skeleton { Answers, Definition, Feature, FileTemplate, Question, Skeleton, Snippet }
import ./helpers { mistake_in, with_file }

const questions: List<Question> = [
  Question { name: "dir", default: :text("app") },
  Question { name: "xs", kind: :list(:text), default: :list([]) },
  Question { name: "a", kind: :flag, default: :flag(true) },
  Question { name: "b", kind: :flag, default: :flag(false) },
]

const advice = `this would only print true or false, so use {% if %} to choose a text`

fn contents_of(feature: Feature) -> List<Text> {
  Skeleton.new(Definition { questions, features: [feature] })
    .expand(Answers())
    .map(file => file.contents())
}

fn rendered(source: Str) -> Text { contents_of(with_file("base", "main", source))[0] }

test "an and or an or of a text or a list can't be printed, in any template" {
  value = each(
    `{{ dir or "src" }}/main.py`,
    `{{ a and "x" or "y" }}`,
    `{{ xs or a }}`,
    `{{ a or (b and dir) }}`,
  )

  snippet = Snippet { file: "main", slot: "body", text: "x" }
  (feature, place) = each(
    (with_file("base", value), "files[0].path"),
    (with_file("base", "main", value), "files[0].contents"),
    (Feature { name: "base", snippets: [Snippet { ..snippet, file: value }] }, "snippets[0].file"),
    (Feature { name: "base", snippets: [Snippet { ..snippet, text: value }] }, "snippets[0].text"),
    (Feature { name: "base", snippets: [Snippet { ..snippet, key: value }] }, "snippets[0].key"),
  )

  expect mistake_in([feature], questions) == "base.{place}: line 1, column 4: {advice}"
}

test "one of flags can, and so can a not or a comparison" {
  expect rendered(each(`{{ a or b }}`, `{{ b or dir == "app" }}`, `{{ (dir or xs) == a }}`))
    == "true"
  expect rendered(each(`{{ not dir }}`, `{{ not (dir or xs) }}`)) == "false"
}

test "a condition can join texts and lists" {
  expect rendered(`{% if dir or xs %}y{% endif %}`) == "y"
  file = FileTemplate { path: "main", contents: "y", when: "dir or xs" }
  expect contents_of(Feature { name: "base", when: "dir or xs", files: [file] }) == ["y"]
}
