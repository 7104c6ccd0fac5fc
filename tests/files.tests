import skeleton { Feature, File, FileOrigin, FileTemplate, Line, Question, Snippet }
import ./helpers { expand, mistake_in, paths_of, with_file }

test "paths and contents are expanded, and each line names its feature" {
  files = expand([
    with_file("base", `{{ name | snake }}.md`, "# \{\{ name }}\r\n\nEnd"),
    with_file("git", ".keep"),
  ])
  lines = ["# My App\r\n", "\n", "End"].map(text => Line { text, feature: "base" })
  expect files == [
    File { path: "my_app.md", feature: "base", lines },
    File { path: ".keep", feature: "git", lines: [] },
  ]
  expect files[0].contents() == "# My App\r\n\nEnd"
}

test "a file is repeated over nested lists, where its condition holds" {
  file = FileTemplate {
    path: `{{ service.name }}/{{ loop.index }}-{{ route }}`,
    each: ["service in services", "route in service.routes"],
    when: `route != "skip"`,
  }

  features = [Feature { name: "base", files: [file] }]
  answers = `{"services":[{"name":"a","routes":["x","skip","y"]},{"name":"b","routes":["x"]}]}`
  expect paths_of(expand(features, answers)) == ["a/1-x", "a/3-y", "b/1-x"]
  expect expand(features) == []
}

test "each loop keeps its own place, even in the same list" {
  file = FileTemplate {
    each: ["own in services"],
    path: `{{ own.name }}`,
    contents: `{% for other in services %}{% for a in own.routes %}{% for own in other.routes %}`
      + `{{ other.name }}{{ a }}{{ own }} {% endfor %}{% endfor %}{% endfor %}{{ own.name }}`,
  }

  answers = `{"services":[{"name":"a","routes":["1","2"]},{"name":"b","routes":["3"]}]}`
  expect expand([Feature { name: "base", files: [file] }], answers).map(found => found.contents())
    == ["a11 a12 a21 a22 b13 b23 a", "a31 a32 b33 b"]
}

test "an answer can add folders, but can't lead out of the root" {
  features = [with_file("base", `{{ name }}/main.c`)]
  expect paths_of(expand(features, `{"name":"org/example"}`)) == ["org/example/main.c"]
  answers = each(`{"name":".."}`, `{"name":""}`, `{"name":"a/../.."}`, `{"name":"C:"}`)
  expect expand(features, answers) fails :unsafe_path(FileOrigin { feature: "base", .. }, _)
}

test "neither an answer nor an author can put a file in .git" {
  features = [with_file("web", each(`{{ name }}`, ".git/config"))]
  expect expand(features, `{"name":".git/config"}`) fails :unsafe_path(
    FileOrigin { path: ".git/config", feature: "web" },
    :git_name,
  )
}

test "two features or two repetitions can't share a path" {
  expect expand([with_file("a", "README"), with_file("b", "readme")]) fails :same_path(
    FileOrigin { feature: "a", .. },
    FileOrigin { feature: "b", .. },
  )

  file = FileTemplate { path: `{{ extra }}`, each: ["extra in extras"] }
  expect expand(
    [Feature { name: "a", files: [file] }],
    each(`{"extras":["User","user"]}`, `{"extras":["user","user"]}`),
  ) fails :same_path(_, _)
}

test "a name collides with its capitals, even if it has a mark after an iota subscript" {
  name = each("\u{1fb3}\u{34f}\u{301}", "\u{1fb3}\u{200c}\u{301}", "\u{1fb3}\u{301}", "\u{1fb4}")
  answers = "\{\"name\":\"{name}\"}"
  small = with_file("base", `{{ name }}`)
  expect expand([small, with_file("web", `{{ name | upper }}`)], answers) fails :same_path(_, _)
  expect expand([small, with_file("web", `{{ name | upper }}/x`)], answers) fails :file_is_folder(
    _, _,
  )
}

test "an invisible character doesn't make a path different" {
  features = [with_file("git", ".gitignore"), with_file("web", `{{ name }}`)]
  expect expand(features, `{"name":".git\u200cignore"}`) fails :same_path(_, _)
}

test "an invisible character doesn't make a path safe, and the problem gives the path with it" {
  path = each(
    "..◌/x",
    ".◌/x",
    ".git.◌/config",
    "◌",
    "◌/etc",
    "a/◌/b",
    "a ◌",
    "a◌ux.c",
    "n".repeat(253) + "◌",
  ).replace("◌", "\u{200c}")
  expect expand([with_file("base", path)]) fails :unsafe_path(_, _)
  message = paths_of(expand([with_file("base", path)]))[0] catch problem { "{problem}" }
  expect message.starts_with("the path \"{path}\" of feature base ")
}

test "a safe path keeps its invisible characters" {
  path = each("a\u{200c}b.txt", "\u{200c}.env", "\u{2764}\u{fe0f}.md")
  expect paths_of(expand([with_file("base", path)])) == [path]
}

test "a file can't be reached by its short name on Windows" {
  features = [with_file("git", ".gitignore"), with_file("web", `{{ name }}`)]
  expect expand(features, `{"name":"GITIGN~1"}`) fails :unsafe_path(_, :short_name)
}

test "an answer is never read as a template" {
  files = expand([with_file("base", "a", `{{ name }}`)], `{"name":"{{ name }}{% if"}`)
  expect files[0].contents() == `{{ name }}{% if`
}

test "nor is one that's in a path or a snippet" {
  base = with_file("base", `{{ name }}`, `{% slot body %}`)
  snippets: List<Snippet> = [Snippet { file: `{{ name }}`, slot: "body", text: `{{ name }}` }]
  files = expand([Feature { ..base, snippets }], `{"name":"{{ extras }}{% if"}`)
  expect files.map(file => (file.path, file.contents()))
    == [(`{{ extras }}{% if`, `{{ extras }}{% if` + "\n")]
}

test "a wrong answer stops the expansion, even if nothing uses it" {
  expect expand([], `{"name":1}`) fails :wrong_answer("name", _)
}

test "a mistake in a file is found before there are any answers" {
  expect mistake_in([with_file("web", "a", "\n\{\{ nmae }}")])
    == "web.files[0].contents: line 2, column 4: unknown name nmae"
  expect mistake_in([
    Feature { name: "web", files: [FileTemplate { path: "a", each: ["x in name"] }] },
  ]) == "web.files[0].each[0]: line 1, column 6: expected a list, not a text"
  expect mistake_in([with_file("web", `{% if true %}`.repeat(5000))])
    == "web.files[0].path: the nesting has reached the limit of 200"
  expect mistake_in([Feature { name: "a" }, Feature { name: "a" }])
    == "features: a is defined twice"
}

test "a mistake in a question is found" {
  expect mistake_in([], [Question { name: "my-name" }])
    == `questions: "my-name" isn't a name like web_api2`
  twice = List.filled(2, Question { name: "b" })
  expect mistake_in([], twice) == "questions: b is defined twice"
  expect mistake_in([], [Question { name: "a", kind: :list(:record(twice)) }])
    == "questions.a: b is defined twice"
  expect mistake_in([], [Question { name: "loop" }]) == "questions: loop is a reserved word"
  expect mistake_in([], [Question { name: "a", kind: :record([Question { name: "loop" }]) }])
    is none
  expect mistake_in([], [Question { name: "a", kind: :list(:choice([])) }])
    == "questions.a: a choice needs an option"
  expect mistake_in([], [Question { name: "a", default: :flag(true) }])
    == "questions.a: default has to be a text"
}

test "a file's loops have the same limit on nesting as a template's" {
  file = FileTemplate { path: "a", each: List.filled(200, "extra in extras") }
  expect mistake_in([Feature { name: "web", files: [file] }])
    == "web.files[0].each: the nesting has reached the limit of 200"
}

test "a byte order mark is kept" {
  expect expand([with_file("base", "a", "\u{feff}a\n")])[0].contents() == "\u{feff}a\n"
}

test "a tag that follows a byte order mark is still alone on its line" {
  file = with_file("base", "a", "\u{feff}\{% if name %}\n<?xml?>\n\{% endif %}\n")
  expect expand([file])[0].contents() == "\u{feff}<?xml?>\n"
}
