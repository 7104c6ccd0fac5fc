// Which problem is reported, and what it says.

import skeleton { Feature, Snippet }
import ./helpers { expand, keyed, mistake_in, snippet, with_file, with_snippets }

fn message_of(features: [Feature], answers: Str = `{}`) -> Text {
  _ = expand(features, answers) catch problem { return "{problem}" }
  "no problem"
}

test "a refused answer's message names its place" {
  expect message_of([], `{"services":[{}]}`) == "services[0].name needs an answer"
  expect message_of([], `{"nmae":""}`) == `"nmae" isn't one of the questions`
  expect message_of([], `{"extras":[1]}`) == "extras[0] has to be a text"
}

test "a refused project's message names the features at fault, each in its own part" {
  expect message_of([Feature { name: "a" }, Feature { name: "b", conflicts: ["a"] }])
    == "the features b and a can't be used together"
  expect message_of([with_file("a", "ok"), with_file("b", "../x")])
    == `the path "../x" of feature b has . or .. in it`
  expect message_of([with_file("a", "x"), with_file("b", "X")])
    == `"x" of feature a and "X" of feature b would be the same file`
  expect message_of([with_file("a", "x/y"), with_file("b", "x")])
    == `"x" of feature b is a file, but "x/y" of feature a needs it as a folder`
  expect message_of([with_file("a", "x", "\{% slot body %}\n".repeat(2))])
    == `feature a has slot body of "x" twice`
  expect message_of([Feature { name: "a", snippets: [Snippet { file: "x", slot: "s", text: "" }] }])
    == `feature a contributes to slot s of "x", which isn't there`
}

test "an unsafe path's message gives the path, the feature and the reason" {
  features = [with_file("a", "ok"), with_file("b", `{{ name }}`)]
  expect message_of(features, `{"name":"what?.md"}`)
    == `the path "what?.md" of feature b has one of the characters <>"|?*, which Windows can't save`
  expect message_of(features, `{"name":"lib/.GIT/x"}`)
    == `the path "lib/.GIT/x" of feature b has a file or folder named .git, or one that a disk could take for it`
  long = "n".repeat(256)
  expect message_of(features, "\{\"name\":\"{long}\"}")
    == "the path \"{long}\" of feature b has a name of over 255 bytes"
}

test "a key's problem is reported first, then a path's, then a slot's, and then an order's" {
  slot = with_file("main", "main", `{% slot body %}`)
  outside = with_file("outside", "../x")
  cycle: List<Snippet> = [snippet("p", after: ["base"]), snippet("q", after: ["base"])]
  with_stray = cycle + [Snippet { ..snippet("x"), slot: "gone" }]
  with_rivals = with_stray + [keyed("A"), keyed("B")]
  expect expand([slot, outside, with_snippets("base", with_rivals)]) fails :contested_key(
    _, _, _, _,
  )
  expect expand([slot, outside, with_snippets("base", with_stray)]) fails :unsafe_path(_, _)
  expect expand([slot, with_snippets("base", with_stray)]) fails :missing_slot(_, _)
  expect expand([slot, with_snippets("base", cycle)]) fails :contradictory_order(_, _)
}

test "an override that names no key is reported after a later feature's mistakes" {
  base = with_snippets("base", [keyed("A", overrides: ["web"])])
  expect mistake_in([base, with_snippets("web", [snippet(`{{ nmae }}`, after: ["bsae"])])])
    == "web.snippets[0].text: line 1, column 4: unknown name nmae"
  expect mistake_in([base, with_snippets("web", [snippet("B", after: ["bsae"])])])
    == "web.snippets[0].after: unknown feature or snippet bsae"
  expect mistake_in([base, with_snippets("web", [snippet("B")])])
    == "base.snippets[0].overrides: web names no other snippet that has a key"
}
