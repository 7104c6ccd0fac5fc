// `filled(NAME)` says whether a file's slot ends up with a line that isn't blank.

import skeleton { Answers, Definition, Feature, FileTemplate, Line, Question, Skeleton, Snippet }
import ./helpers { expand, mistake_in, with_file }

const section: List<Text> = [
  `{% if filled(needs) %}`,
  "depends_on:",
  `{% endif %}`,
  `{% slot needs %}`,
]

fn need(text: Text, file: Text = "main") -> Snippet { Snippet { file, slot: "needs", text } }

fn main_of(lines: [Text], snippets: List<Snippet> = []) -> Text {
  features = [with_file("base", "main", lines.join("\n")), Feature { name: "web", snippets }]
  expand(features, `{"extras":["a","b"]}`)[0].contents()
}

test "a heading only appears in the copies of a file whose slot shows something" {
  file = FileTemplate { each: ["app in extras"], path: `{{ app }}`, contents: section.join("\n") }
  base = Feature { name: "base", files: [file] }
  answers = `{"extras":["a","b"]}`
  files = expand([base, Feature { name: "web", snippets: [need("- db", "a")] }], answers)
  expect files[0].lines
    == [Line { text: "depends_on:\n", feature: "base" }, Line { text: "- db\n", feature: "web" }]
  expect files[1].lines == []

  web = Feature { name: "web", snippets: [need("- db", "a"), need("\n", "b")] }
  expect expand([base, web], answers)[1].lines == [Line { text: "\n", feature: "web" }]
}

test "a comma can depend on the slot that follows it" {
  lines: List<Text> = [`"a": 1{% if filled(more) %},{% endif %}`, `{% slot more separator "," %}`]
  expect main_of(lines) == "\"a\": 1\n"
  more = [`"b": 2`, `"c": 3`].map(text => Snippet { file: "main", slot: "more", text })
  expect main_of(lines, more) == "\"a\": 1,\n\"b\": 2,\n\"c\": 3\n"
}

test "only a line that isn't blank fills a slot" {
  lines: List<Text> = [`{{ filled(needs) }}`, `{% slot needs %}`]
  expect main_of(lines, [need(each("", " \t", "\r\n\n", "\u{feff}"))]).starts_with("false")
  expect main_of(lines, [need(" "), need("\nx\n\n")]).starts_with("true")
}

test "it goes by the text that wins a key" {
  loser = Snippet { ..need("- db"), key: "k" }
  winner = Snippet { ..loser, overrides: ["web"] }
  expect main_of(section, [loser, Snippet { ..winner, text: "\n" }]) == "\n"
  expect main_of(section, [Snippet { ..loser, text: "\n" }, winner]) == "depends_on:\n- db\n"
}

test "it's a flag like any other, below its slot or inside a loop" {
  (source, expected) = each(
    (`{{ filled ( needs ) }} {{ filled(2nd) }}`, "true false"),
    (`{{ filled(needs) != filled(2nd) }}`, "true"),
    (`{{ name != "" and (filled(2nd) or not filled(needs)) }}`, "false"),
    (`{% if filled(2nd) %}1{% elif filled(needs) %}2{% endif %}`, "2"),
    (
      `{% for x in extras %}{% if filled(needs) %}{{ x }}{{ loop.index }}{% endif %}{% endfor %}`,
      "a1b2",
    ),
  )

  expect main_of([`{% slot needs %}`, `{% slot 2nd %}`, source], [need("x")]) == "x\n{expected}"
}

test "a slot inside a false if is still missing" {
  inside: List<Text> = [`{% if filled(needs) %}`, "depends_on:", `{% slot needs %}`, `{% endif %}`]
  expect main_of(inside) == ""
  expect main_of(inside, [need("- db")]) == "depends_on:\n- db\n"
  expect main_of(inside, [need(each("", "\n"))]) fails :missing_slot(_, "web")
  expect main_of(
    [`{% if not filled(needs) %}`, `{% slot needs %}`, `{% endif %}`],
    [need("- db")],
  ) fails :missing_slot(_, "web")
}

test "a question or a loop's item can still be named filled" {
  contents =
    `{{ filled }} {{ filled(filled) }} {% for filled in filled_in %}{{ filled }}{% endfor %}`
  definition = Definition {
    questions: [
      Question { name: "filled", default: :text("yes") },
      Question { name: "filled_in", kind: :list(:number), default: :list([:number(1)]) },
    ],
    features: [
      Feature {
        ..with_file("a", `{{ filled }}`, contents + "\n\{% slot filled %}"),
        when: "(filled)",
      },
    ],
  }

  expect Skeleton.new(definition).expand(Answers())[0].contents() == "yes false 1\n"
}

test "it can only name a slot of the same contents" {
  typo = each("", `{% raw %}{% slot typo %}{% endraw %}`)
  contents = "\{% slot needs %}\n\{% if false and filled(typo) %}\{% endif %}\n{typo}"
  expect mistake_in([with_file("a", "other", `{% slot typo %}`), with_file("b", "main", contents)])
    == "b.files[0].contents: line 2, column 17: this file has no slot typo"
  expect mistake_in(
    [with_file("a", "main", `{{ filled(typo) in flags }}`)],
    [Question { name: "flags", kind: :list(:flag) }],
  ) == "a.files[0].contents: line 1, column 4: this file has no slot typo"
  expect mistake_in([with_file("a", "main", each(`{{ filled() }}`, `{{ filled("needs") }}`))])
    == "a.files[0].contents: line 1, column 11: expected the slot's name"
}

test "it's refused anywhere but in a file's contents" {
  condition = "   filled(needs)"
  value = `{{ filled(needs) }}`
  file = FileTemplate { path: "main", contents: `{% slot needs %}` }
  base = Feature { name: "a", files: [file] }
  (feature, place) = each(
    (Feature { ..base, when: condition }, "when"),
    (Feature { ..base, files: [FileTemplate { ..file, path: value }] }, "files[0].path"),
    (Feature { ..base, files: [FileTemplate { ..file, when: condition }] }, "files[0].when"),
    (Feature { ..base, snippets: [need(value)] }, "snippets[0].text"),
    (Feature { ..base, snippets: [need("x", value)] }, "snippets[0].file"),
    (Feature { ..base, snippets: [Snippet { ..need("x"), key: value }] }, "snippets[0].key"),
    (Feature { ..base, snippets: [Snippet { ..need("x"), when: condition }] }, "snippets[0].when"),
  )

  expect mistake_in([feature])
    == "a.{place}: line 1, column 4: only a file's contents can use filled"
}
