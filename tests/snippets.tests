import skeleton { Feature, FileTemplate, Line, SlotAddress, Snippet }
import ./helpers {
  expand, for_each_extra, main_file, mistake_in, snippet, with_file, with_snippets,
}

const framed = "top\n  \{% slot body %}\nend\n"
const base = with_file("base", "main", framed)

test "a slot that gets nothing leaves nothing" {
  unselected = Feature { ..with_snippets("a", [snippet("x")]), when: "false" }
  expect expand([base, unselected, with_snippets("b", [snippet("")])])[0].contents() == "top\nend\n"
}

test "a snippet is indented like its slot, and its lines name every feature that gave it" {
  files = expand([
    with_snippets("a", [snippet("My App\n\n y")]),
    base,
    with_snippets("b", [snippet("\{\{name}}\r\n\r\n y\r\n")]),
  ])
  shared = ["  My App\n", "\n", "   y\n"].map(text => Line { text, feature: "a", also_from: ["b"] })
  expect files[0].lines
    == [Line { text: "top\n", feature: "base" }]
      + shared
      + [Line { text: "end\n", feature: "base" }]
}

test "snippets that only share some lines are both kept whole" {
  expect main_file([snippet("x\n}"), snippet("X\n}")], template: framed).contents()
    == "top\n  x\n  }\n  X\n  }\nend\n"
}

test "a separator goes between snippets, and lines end as the slot's does" {
  list = "[\r\n\{% slot body separator \",\" %}\r\n]"
  expect main_file([snippet("[1,\n2]\n\n"), snippet("3"), snippet("\n")], template: list).contents()
    == "[\r\n[1,\r\n2],\r\n\r\n3\r\n\r\n]"
}

test "a separator's further lines are lines of their own, from the slot's feature" {
  spaced = `{% slot body separator ";\n\n# --" %}`
  lines = main_file(web: [snippet("x"), snippet("y")], template: spaced).lines
  expect lines == [
    Line { text: "x;\n", feature: "web" },
    Line { text: "\n", feature: "main" },
    Line { text: "# --\n", feature: "main" },
    Line { text: "y\n", feature: "web" },
  ]
}

test "a separator's line breaks end as the slot's line does" {
  spaced = `{% slot body separator ",\n" %}` + "\r\n"
  expect main_file([snippet("x"), snippet("y")], template: spaced).contents() == "x,\r\n\r\ny\r\n"
}

test "a snippet's whitespace is kept, and tells it from another" {
  texts: List<Text> = ["x", "x ", " x", "x\t", " ", "\n", "x\n \nx"]
  expect main_file(texts.map(text => snippet(text)), template: framed).contents()
    == "top\n  x\n  x \n   x\n  x\t\n   \n\n  x\n   \n  x\nend\n"
}

test "a snippet loses its byte order mark, which would land inside the file" {
  expect main_file([snippet("\u{feff}x"), snippet("x")], template: framed).contents()
    == "top\n  x\nend\n"
}

test "a byte order mark doesn't keep a snippet from merging" {
  marked = snippet("\u{feff}\{% if name %}\nx\n\{% endif %}\n")
  expect main_file([snippet("x"), marked], template: framed).contents() == "top\n  x\nend\n"
}

test "slots whose names differ in case are different slots" {
  shouted = with_snippets("a", [Snippet { ..snippet("x"), slot: "Body" }])
  expect expand([base, shouted]) fails :missing_slot(SlotAddress { name: "Body", .. }, "a")
  both = with_file("base", "main", "\{% slot body %}\n-\n\{% slot Body %}\n")
  expect expand([both, shouted])[0].contents() == "-\nx\n"
}

test "a constraint names a whole feature, or one of its snippets" {
  web = [snippet("1"), Snippet { ..snippet("2"), name: "listen" }]
  expect main_file([snippet("x", after: ["web"])], web, template: framed).contents()
    == "top\n  1\n  2\n  x\nend\n"
  expect main_file([], web, [snippet("x", before: ["web.listen"])], template: framed).contents()
    == "top\n  1\n  x\n  2\nend\n"
}

test "a repeated snippet can go before or after its feature's other snippets" {
  route = for_each_extra(snippet(`{{ extra }}`))
  answers = `{"extras":["a","b"]}`
  late = [Snippet { ..route, after: ["web"] }, snippet("x")]
  expect main_file(web: late, answers: answers, template: framed).contents()
    == "top\n  x\n  a\n  b\nend\n"
  early = [snippet("x"), Snippet { ..route, before: ["web"] }]
  expect main_file(web: early, answers: answers, template: framed).contents()
    == "top\n  a\n  b\n  x\nend\n"
}

test "two snippets can't each go after the rest of their feature" {
  web = with_snippets("web", [snippet("x", after: ["web"]), snippet("y", after: ["web"])])
  expect expand([base, web]) fails :contradictory_order(_, [_, _])
}

test "a contradiction stops the expansion, unless one side isn't selected" {
  features = [
    base,
    with_snippets("a", [snippet("x", before: ["b"])]),
    Feature { ..with_snippets("b", [snippet("y", before: ["a"])]), when: "extras" },
  ]

  expect expand(features)[0].contents() == "top\n  x\nend\n"
  expect expand(features, `{"extras":["b"]}`) fails :contradictory_order(
    SlotAddress { path: "main", name: "body" },
    [_, _],
  )
}

test "a contribution to a missing slot stops the expansion, even if it's empty" {
  owner = each(
    with_file("base", "main", `{% slot other %}`),
    with_file("base", "Main", `{% slot body %}`),
    with_file("base", "main", "\{% if extras %}\n\{% slot body %}\n\{% endif %}"),
    Feature { ..base, when: "false" },
  )

  expect expand([owner, with_snippets("a", [snippet(each("x", ""))])]) fails :missing_slot(
    SlotAddress { path: "main", name: "body" },
    "a",
  )
}

test "a snippet can be left out when its slot's feature is" {
  optional = Snippet { ..snippet("x"), when: "selected.base" }
  expect expand([Feature { ..base, when: "false" }, with_snippets("a", [optional])]) == []
}

test "a repeated snippet can go to repeated files" {
  file = FileTemplate {
    path: `{{ service.name }}`,
    contents: `{% slot routes %}`,
    each: ["service in services"],
  }

  route = Snippet {
    file: `{{ service.name }}`,
    slot: "routes",
    text: `{{ route }}`,
    each: ["service in services", "route in service.routes"],
  }

  answers = `{"services":[{"name":"a","routes":["y","x","y"]},{"name":"b","routes":["x"]}]}`
  files = expand([Feature { name: "web", files: [file], snippets: [route] }], answers)
  expect files.map(found => found.contents()) == ["y\nx\n", "x\n"]
}

test "a file can't have one slot twice, but each branch of an if may have it" {
  expect expand([with_file("a", "main", "\{% slot body %}\n".repeat(2))]) fails :repeated_slot(
    _,
    "a",
  )
  either = "\{% if name %}\n\{% slot body %}\n\{% else %}\n\{% slot body %}\n\{% endif %}"
  expect main_file([snippet("x")], template: either).contents() == "x\n"
}

test "an answer can't forge a slot" {
  features = [with_file("base", "main", `{{ name }}`), with_snippets("a", [snippet("x")])]
  expect expand(features, `{"name":"{% slot body %}"}`) fails :missing_slot(_, "a")
}

test "a mistake in a snippet is found before there are any answers" {
  expect mistake_in([with_snippets("a", [snippet("x", before: ["bsae"])])])
    == "a.snippets[0].before: unknown feature or snippet bsae"
  expect mistake_in([base, with_snippets("a", [snippet("x", after: ["base.x"])])])
    == "a.snippets[0].after: unknown feature or snippet base.x"
  expect mistake_in([with_snippets("a", [Snippet { ..snippet("x", after: ["a.x"]), name: "x" }])])
    == "a.snippets[0]: a.x is ordered against itself"
  expect mistake_in([with_snippets("a", List.filled(2, Snippet { ..snippet("x"), name: "x" }))])
    == "a.snippets: x is defined twice"
}

test "a snippet's loop names aren't in scope for what's defined after it" {
  first = for_each_extra(snippet(`{{ extra }}`))
  name = each("extra", "loop")
  value = "\{\{ {name} }}"
  expect mistake_in([with_snippets("a", [first, snippet(value)])])
    == "a.snippets[1].text: line 1, column 4: unknown name {name}"
  expect mistake_in([with_snippets("a", [first]), with_file("b", value)])
    == "b.files[0].path: line 1, column 4: unknown name {name}"
}
