// The order of a slot that says `sorted`.

import skeleton { Feature, FileTemplate, Snippet }
import ./helpers {
  expand, for_each_extra, keyed, main_file, mistake_in, snippet, sorted_slot, with_credits,
  with_extras, with_file,
}

fn snippets(texts: [Text], slot: Text = "body") -> List<Snippet> {
  texts.map(text => Snippet { ..snippet(text), slot })
}

// Returns what the slot says when these answers each give it a snippet.
fn sorted_answers(extras: List<Text>) -> Text {
  base = [for_each_extra(snippet(`{{ extra }}`))]
  main_file(base, answers: with_extras(extras), template: sorted_slot).contents()
}

test "a sorted slot keeps its credits, and the slot beside it keeps its order" {
  base: List<Text> = ["import sys", "import os"]
  web: List<Text> = ["import json", "import os"]
  file = main_file(
    snippets(base) + snippets(base, "end"),
    snippets(web) + snippets(web, "end"),
    template: "{sorted_slot}\n\{% slot end %}",
  )

  expect with_credits(file)
    == "import json (web), import os (base web), import sys (base), "
      + "import sys (base), import os (base web), import json (web)"
}

test "separators go by the order that comes out" {
  slot = each(`  {% slot body sorted separator "," %}`, `  {% slot body separator "," sorted %}`)
  file = main_file(
    [snippet(`"zod": "3"`)],
    snippets([`"react-dom": "19"`, `"react": "19"`]),
    template: slot,
  )
  expect file.contents().lines() == [`  "react": "19",`, `  "react-dom": "19",`, `  "zod": "3"`]
}

test "a separator and line endings aren't compared" {
  slot = "\{% slot body sorted separator \",\" %}\r\n"
  expect main_file(snippets(["a!", "a\t\n", "a\r\n"]), template: slot).contents()
    == "a,\r\na\t,\r\na!\r\n"
}

test "characters go by their code points, with A to Z read as a to z" {
  expect sorted_answers(["b", "é", "m2", "Z", "a", "m10", "B", "_x"]).lines()
    == ["_x", "a", "B", "b", "m10", "m2", "Z", "é"]
  expect sorted_answers(["\u{10000}", "à", "\u{ff5e}", "É", "~", " z"]).lines()
    == [" z", "~", "É", "à", "\u{ff5e}", "\u{10000}"]
}

test "a snippet moves as a whole, and is compared line by line" {
  expect main_file(snippets(["b c", "b\na", "A\nz", "b", "a\ny"]), template: sorted_slot).contents()
    == ["a\ny\n", "A\nz\n", "b\n", "b\na\n", "b c\n"].join("")

  // A tab's code point is below a line break's.
  expect sorted_answers(["a\tb", "a\nz", "\nz"]) == ["\nz\n", "a\nz\n", "a\tb\n"].join("")
}

test "capitals only decide between texts that are otherwise equal" {
  expect sorted_answers(["a\nB", "A\nb\nc", "a\nb", "A\nb"])
    == ["A\nb\n", "a\nB\n", "a\nb\n", "A\nb\nc\n"].join("")
}

test "a text that wins a key is sorted by its own words" {
  base = [keyed("a = 1"), snippet("m = 1")]
  web = [keyed("z = 1", overrides: ["base"])]
  expect with_credits(main_file(base, web, template: sorted_slot)) == "m = 1 (base), z = 1 (web)"
}

test "a slot that's named sorted has to say so too" {
  base = snippets(["b", "a"], "sorted")
  expect main_file(base, template: `{% slot sorted %}`).contents() == "b\na\n"
  expect main_file(base, template: `{% slot sorted sorted %}`).contents() == "a\nb\n"
}

test "saying sorted twice is found before there are any answers" {
  expect mistake_in([with_file("base", "main", `{% slot s sorted sorted %}`)])
    == "base.files[0].contents: line 1, column 1: this slot says sorted twice"
}

test "each copy of a file is sorted just if the slot that it renders says so" {
  file = FileTemplate {
    each: ["extra in extras"],
    path: `{{ extra }}`,
    contents: "\{% if loop.first %}\n{sorted_slot}\n\{% else %}\n\{% slot body %}\n\{% endif %}",
  }

  given = ["b", "a"].map(text => Snippet { ..for_each_extra(snippet(text)), file: file.path })
  files = expand([Feature { name: "base", files: [file], snippets: given }], `{"extras":["x","y"]}`)
  expect files.map(found => found.contents()) == ["a\nb\n", "b\na\n"]
}

test "a before or an after outranks alphabetical order" {
  future = snippet("z", before: ["base"])
  expect main_file(snippets(["m", "a"]), [future], template: sorted_slot).contents() == "z\na\nm\n"
  late = snippet("a", after: ["base"])
  expect main_file(snippets(["z", "y"]), [snippet("m"), late], template: sorted_slot).contents()
    == "y\nz\na\nm\n"
}

test "a before or an after moves nothing if it's met already, or is set aside" {
  base = snippets(["m", "a"])
  expect main_file(base, [snippet("z", after: ["base"]), snippet("b")], template: sorted_slot)
      .contents()
    == "a\nb\nm\nz\n"
  expect main_file(base, [snippet("a", after: ["base"])], template: sorted_slot).contents()
    == "a\nm\n"
}

test "a contradiction in a sorted slot stops the expansion" {
  base = [snippet("a", before: ["web"])]
  web = [snippet("b", before: ["base"])]
  expect main_file(base, web, template: sorted_slot) fails :contradictory_order(_, [_, _])
}
