import skeleton { Feature, Snippet }
import ./helpers { expand, with_file }

fn message_of(features: [Feature], answers: Str = `{}`) -> Text {
  _ = expand(features, answers) catch problem { return "{problem}" }
  "no problem"
}

test "a refused answer's message names its place" {
  expect message_of([], `{"services":[{}]}`) == "services[0].name needs an answer"
  expect message_of([], `{"nmae":""}`) == `"nmae" isn't one of the questions`
  expect message_of([], `{"extras":[1]}`) == "extras[0] has to be a text"
}

test "a refused project's message names the features at fault, each in its own part" {
  expect message_of([Feature { name: "a" }, Feature { name: "b", conflicts: ["a"] }])
    == "the features b and a can't be used together"
  expect message_of([with_file("a", "ok"), with_file("b", "../x")])
    == `the path "../x" of feature b has . or .. in it`
  expect message_of([with_file("a", "x"), with_file("b", "X")])
    == `"x" of feature a and "X" of feature b would be the same file`
  expect message_of([with_file("a", "x/y"), with_file("b", "x")])
    == `"x" of feature b is a file, but "x/y" of feature a needs it as a folder`
  expect message_of([with_file("a", "x", "\{% slot body %}\n".repeat(2))])
    == `feature a has slot body of "x" twice`
  expect message_of([Feature { name: "a", snippets: [Snippet { file: "x", slot: "s", text: "" }] }])
    == `feature a contributes to slot s of "x", which isn't there`
}

test "an unsafe path's message gives the path, the feature and the reason" {
  features = [with_file("a", "ok"), with_file("b", `{{ name }}`)]
  expect message_of(features, `{"name":"what?.md"}`)
    == `the path "what?.md" of feature b has one of the characters <>"|?*, which Windows can't save`
  expect message_of(features, `{"name":"lib/.GIT/x"}`)
    == `the path "lib/.GIT/x" of feature b has a file or folder named .git, or one that a disk could take for it`
  long = "n".repeat(256)
  expect message_of(features, "\{\"name\":\"{long}\"}")
    == "the path \"{long}\" of feature b has a name of over 255 bytes"
}
