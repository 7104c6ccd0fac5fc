// `filled(NAME)` says whether a file's slot ends up with a line that isn't blank.

import skeleton { Answers, Definition, Feature, FileTemplate, Line, Question, Skeleton, Snippet }
import ./helpers { expand, main_file, mistake_in, with_extras, with_file }

const section = "\{% if filled(needs) %}\ndepends_on:\n\{% endif %}\n\{% slot needs %}"

fn need(text: Text, file: Text = "main") -> Snippet { Snippet { file, slot: "needs", text } }

test "a heading only appears in the copies of a file whose slot shows something" {
  file = FileTemplate { each: ["app in extras"], path: `{{ app }}`, contents: section }
  base = Feature { name: "base", files: [file] }
  answers = `{"extras":["a","b"]}`
  files = expand([base, Feature { name: "web", snippets: [need("- db", "a")] }], answers)
  expect files[0].lines
    == [Line { text: "depends_on:\n", feature: "base" }, Line { text: "- db\n", feature: "web" }]
  expect files[1].lines == []

  web = Feature { name: "web", snippets: [need("- db", "a"), need("\n", "b")] }
  expect expand([base, web], answers)[1].lines == [Line { text: "\n", feature: "web" }]
}

test "a comma can depend on the slot that follows it" {
  template = [`"a": 1{% if filled(more) %},{% endif %}`, `{% slot more separator "," %}`].join("\n")
  expect main_file(template: template).contents() == "\"a\": 1\n"
  more = [`"b": 2`, `"c": 3`].map(text => Snippet { file: "main", slot: "more", text })
  expect main_file(web: more, template: template).contents() == "\"a\": 1,\n\"b\": 2,\n\"c\": 3\n"
}

test "only a line that isn't blank fills a slot" {
  template = [`{{ filled(needs) }}`, `{% slot needs %}`].join("\n")
  expect main_file(web: [need(each("", " \t", "\r\n\n", "\u{feff}"))], template: template)
    .contents()
    .starts_with("false")
  expect main_file(web: [need(" "), need("\nx\n\n")], template: template)
    .contents()
    .starts_with("true")
}

test "it goes by the text that wins a key" {
  loser = Snippet { ..need("- db"), key: "k" }
  winner = Snippet { ..loser, overrides: ["web"] }
  expect main_file(web: [loser, Snippet { ..winner, text: "\n" }], template: section).contents()
    == "\n"
  expect main_file(web: [Snippet { ..loser, text: "\n" }, winner], template: section).contents()
    == "depends_on:\n- db\n"
}

test "it's a flag like any other, below its slot or inside a loop" {
  (source, expected) = each(
    (`{{ filled ( needs ) }} {{ filled(2nd) }}`, "true false"),
    (`{{ filled(needs) != filled(2nd) }}`, "true"),
    (`{{ name != "" and (filled(2nd) or not filled(needs)) }}`, "false"),
    (`{% if filled(2nd) %}1{% elif filled(needs) %}2{% endif %}`, "2"),
    (
      `{% for x in extras %}{% if filled(needs) %}{{ x }}{{ loop.index }}{% endif %}{% endfor %}`,
      "a1b2",
    ),
  )

  template = [`{% slot needs %}`, `{% slot 2nd %}`, source].join("\n")
  file = main_file(web: [need("x")], answers: with_extras(["a", "b"]), template: template)
  expect file.contents() == "x\n{expected}"
}

test "a slot inside a false if is still missing" {
  template = [`{% if filled(needs) %}`, "depends_on:", `{% slot needs %}`, `{% endif %}`].join("\n")
  expect main_file(template: template).contents() == ""
  expect main_file(web: [need("- db")], template: template).contents() == "depends_on:\n- db\n"
  expect main_file(web: [need(each("", "\n"))], template: template) fails :missing_slot(_, "web")
  negated = [`{% if not filled(needs) %}`, `{% slot needs %}`, `{% endif %}`].join("\n")
  expect main_file(web: [need("- db")], template: negated) fails :missing_slot(_, "web")
}

test "a question or a loop's item can still be named filled" {
  contents =
    `{{ filled }} {{ filled(filled) }} {% for filled in filled_in %}{{ filled }}{% endfor %}`
  definition = Definition {
    questions: [
      Question { name: "filled", default: :text("yes") },
      Question { name: "filled_in", kind: :list(:number), default: :list([:number(1)]) },
    ],
    features: [
      Feature {
        ..with_file("a", `{{ filled }}`, contents + "\n\{% slot filled %}"),
        when: "(filled)",
      },
    ],
  }

  expect Skeleton.new(definition).expand(Answers())[0].contents() == "yes false 1\n"
}

test "it can only name a slot of the same contents" {
  typo = each("", `{% raw %}{% slot typo %}{% endraw %}`)
  contents = "\{% slot needs %}\n\{% if false and filled(typo) %}\{% endif %}\n{typo}"
  expect mistake_in([with_file("a", "other", `{% slot typo %}`), with_file("b", "main", contents)])
    == "b.files[0].contents: line 2, column 17: this file has no slot typo"
  expect mistake_in(
    [with_file("a", "main", `{{ filled(typo) in flags }}`)],
    [Question { name: "flags", kind: :list(:flag) }],
  ) == "a.files[0].contents: line 1, column 4: this file has no slot typo"
  expect mistake_in([with_file("a", "main", each(`{{ filled() }}`, `{{ filled("needs") }}`))])
    == "a.files[0].contents: line 1, column 11: expected the slot's name"
}

test "it's refused anywhere but in a file's contents" {
  condition = "   filled(needs)"
  value = `{{ filled(needs) }}`
  file = FileTemplate { path: "main", contents: `{% slot needs %}` }
  base = Feature { name: "a", files: [file] }
  (feature, place) = each(
    (Feature { ..base, when: condition }, "when"),
    (Feature { ..base, files: [FileTemplate { ..file, path: value }] }, "files[0].path"),
    (Feature { ..base, files: [FileTemplate { ..file, when: condition }] }, "files[0].when"),
    (Feature { ..base, snippets: [need(value)] }, "snippets[0].text"),
    (Feature { ..base, snippets: [need("x", value)] }, "snippets[0].file"),
    (Feature { ..base, snippets: [Snippet { ..need("x"), key: value }] }, "snippets[0].key"),
    (Feature { ..base, snippets: [Snippet { ..need("x"), when: condition }] }, "snippets[0].when"),
  )

  expect mistake_in([feature])
    == "a.{place}: line 1, column 4: only a file's contents can use filled"
}
