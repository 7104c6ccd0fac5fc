// A before or after has no effect for a text that a snippet which it names also gives.

import skeleton { Snippet, SnippetOrigin }
import ./helpers { for_each_extra, snippet, summary }

test "shared imports merge, and the others go before or after them" {
  base = [snippet("import os"), snippet("import sys")]
  imports: List<Text> = ["import os", "import sys", "import flask"]
  expect summary(base, imports.map(text => snippet(text, after: ["base"])))
    == "import os (base web), import sys (base web), import flask (web)"
  expect summary(base, imports.map(text => snippet(text, before: ["base"])))
    == "import flask (web), import os (base web), import sys (base web)"
}

test "a shared import stays above its use" {
  base = [snippet("import os"), snippet("os.umask(0)")]
  expect summary(base, [snippet("import os", after: ["base"])])
    == "import os (base web), os.umask(0) (base)"
}

test "only the reference that names a giver of the text is set aside" {
  base = [snippet("X"), Snippet { ..snippet("Y"), name: "y" }]
  expect summary(base, [snippet("X", after: ["base.y"])]) == "Y (base), X (base web)"
  expect summary(base, [snippet("X", after: ["base", "base.y"])]) == "Y (base), X (base web)"
  expect summary(base, [snippet("X", after: ["base", "db"])], [snippet("Z")])
    == "Z (db), X (base web), Y (base)"
}

test "a merged text keeps the constraints of the snippet that was named" {
  base = [snippet("X", after: ["db"]), snippet("Y")]
  expect summary(base, [snippet("X", after: ["base"])], [snippet("Z")])
    == "Z (db), X (base web), Y (base)"
}

test "a contradiction that remains stops the expansion" {
  base = [snippet("X"), snippet("Y", after: ["web"])]
  web = [snippet("X", after: ["base"]), snippet("Z", after: ["base"])]
  expect summary(base, web) fails :contradictory_order(_, [
    SnippetOrigin { text: "Y", .. },
    SnippetOrigin { text: "Z", .. },
  ])
}

test "it's decided for each copy of a repeated snippet" {
  base = Snippet { ..snippet(`{{ service.name }}`), each: ["service in services"] }
  answers = `{"services":[{"name":"os"},{"name":"re"},{"name":"sys"}],"extras":["sys","json","os"]}`
  expect summary(
    [base],
    [for_each_extra(snippet(`{{ extra }}`, before: ["base"]))],
    answers: answers,
  ) == "json (web), os (base web), re (base), sys (base web)"
}

test "the same text in another slot or another file sets nothing aside" {
  elsewhere =
    each(Snippet { ..snippet("X"), slot: "end" }, Snippet { ..snippet("X"), file: "other" })
  expect summary([elsewhere, snippet("Y")], [snippet("X", before: ["base"])])
    .starts_with("X (web), Y (base)")
}

test "a reference on a snippet's own feature is set aside only by that feature's other snippets" {
  late = for_each_extra(snippet(`{{ extra }}`, after: ["web"]))
  answers = `{"extras":["X","X","Z"]}`
  expect summary([snippet("X")], [late, snippet("Y")], answers: answers)
    == "Y (web), X (base web), Z (web)"
  expect summary([], [late, snippet("Y"), snippet("X")], answers: answers)
    == "X (web), Y (web), Z (web)"
}

test "once a reference is set aside, its text is placed by where it's first defined" {
  web = [snippet("Y", after: ["db"])]
  expect summary([], web, [snippet("X"), snippet("Y")]) == "Y (web db), X (db)"
}
