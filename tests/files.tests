// How a file's path and contents are rendered and repeated.

import skeleton { Feature, File, FileTemplate, Line, Snippet }
import ./helpers { expand, mistake_in, paths_of, with_file }

test "paths and contents are expanded, and each line names its feature" {
  files = expand([
    with_file("base", `{{ name | snake }}.md`, "# \{\{ name }}\r\n\nEnd"),
    with_file("git", ".keep"),
  ])
  lines = ["# My App\r\n", "\n", "End"].map(text => Line { text, feature: "base" })
  expect files == [
    File { path: "my_app.md", feature: "base", lines },
    File { path: ".keep", feature: "git", lines: [] },
  ]
  expect files[0].contents() == "# My App\r\n\nEnd"
}

test "a file is repeated over nested lists, where its condition holds" {
  file = FileTemplate {
    path: `{{ service.name }}/{{ loop.index }}-{{ route }}`,
    each: ["service in services", "route in service.routes"],
    when: `route != "skip"`,
  }

  features = [Feature { name: "base", files: [file] }]
  answers = `{"services":[{"name":"a","routes":["x","skip","y"]},{"name":"b","routes":["x"]}]}`
  expect paths_of(expand(features, answers)) == ["a/1-x", "a/3-y", "b/1-x"]
  expect expand(features) == []
}

test "each loop keeps its own place, even in the same list" {
  file = FileTemplate {
    each: ["own in services"],
    path: `{{ own.name }}`,
    contents: `{% for other in services %}{% for a in own.routes %}{% for own in other.routes %}`
      + `{{ other.name }}{{ a }}{{ own }} {% endfor %}{% endfor %}{% endfor %}{{ own.name }}`,
  }

  answers = `{"services":[{"name":"a","routes":["1","2"]},{"name":"b","routes":["3"]}]}`
  expect expand([Feature { name: "base", files: [file] }], answers).map(found => found.contents())
    == ["a11 a12 a21 a22 b13 b23 a", "a31 a32 b33 b"]
}

test "an answer is never read as a template" {
  files = expand([with_file("base", "a", `{{ name }}`)], `{"name":"{{ name }}{% if"}`)
  expect files[0].contents() == `{{ name }}{% if`
}

test "nor is one that's in a path or a snippet" {
  base = with_file("base", `{{ name }}`, `{% slot body %}`)
  snippets: List<Snippet> = [Snippet { file: `{{ name }}`, slot: "body", text: `{{ name }}` }]
  files = expand([Feature { ..base, snippets }], `{"name":"{{ extras }}{% if"}`)
  expect files.map(file => (file.path, file.contents()))
    == [(`{{ extras }}{% if`, `{{ extras }}{% if` + "\n")]
}

test "a mistake in a file is found before there are any answers" {
  expect mistake_in([with_file("web", "a", "\n\{\{ nmae }}")])
    == "web.files[0].contents: line 2, column 4: unknown name nmae"
  expect mistake_in([
    Feature { name: "web", files: [FileTemplate { path: "a", each: ["x in name"] }] },
  ]) == "web.files[0].each[0]: line 1, column 6: expected a list, not a text"
  expect mistake_in([with_file("web", `{% if true %}`.repeat(5000))])
    == "web.files[0].path: the nesting has reached the limit of 200"
  expect mistake_in([Feature { name: "a" }, Feature { name: "a" }])
    == "features: a is defined twice"
}

test "a file's loops have the same limit on nesting as a template's" {
  file = FileTemplate { path: "a", each: List.filled(200, "extra in extras") }
  expect mistake_in([Feature { name: "web", files: [file] }])
    == "web.files[0].each: the nesting has reached the limit of 200"
}

test "a byte order mark is kept" {
  expect expand([with_file("base", "a", "\u{feff}a\n")])[0].contents() == "\u{feff}a\n"
}

test "a tag that follows a byte order mark is still alone on its line" {
  file = with_file("base", "a", "\u{feff}\{% if name %}\n<?xml?>\n\{% endif %}\n")
  expect expand([file])[0].contents() == "\u{feff}<?xml?>\n"
}
