// Which paths a project may have. The tests in src/ go through each rule in detail.

import skeleton { Feature, FileOrigin, FileTemplate }
import ./helpers { expand, paths_of, with_file }

test "an answer can add folders, but can't lead out of the root" {
  features = [with_file("base", `{{ name }}/main.c`)]
  expect paths_of(expand(features, `{"name":"org/example"}`)) == ["org/example/main.c"]
  answers = each(`{"name":".."}`, `{"name":""}`, `{"name":"a/../.."}`, `{"name":"C:"}`)
  expect expand(features, answers) fails :unsafe_path(FileOrigin { feature: "base", .. }, _)
}

test "neither an answer nor an author can put a file in .git" {
  features = [with_file("web", each(`{{ name }}`, ".git/config"))]
  expect expand(features, `{"name":".git/config"}`) fails :unsafe_path(
    FileOrigin { path: ".git/config", feature: "web" },
    :git_name,
  )
}

test "two features or two repetitions can't share a path" {
  expect expand([with_file("a", "README"), with_file("b", "readme")]) fails :same_path(
    FileOrigin { feature: "a", .. },
    FileOrigin { feature: "b", .. },
  )

  file = FileTemplate { path: `{{ extra }}`, each: ["extra in extras"] }
  expect expand(
    [Feature { name: "a", files: [file] }],
    each(`{"extras":["User","user"]}`, `{"extras":["user","user"]}`),
  ) fails :same_path(_, _)
}

test "a name collides with its capitals, even if it has a mark after an iota subscript" {
  name = each("\u{1fb3}\u{34f}\u{301}", "\u{1fb3}\u{200c}\u{301}", "\u{1fb3}\u{301}", "\u{1fb4}")
  answers = "\{\"name\":\"{name}\"}"
  small = with_file("base", `{{ name }}`)
  expect expand([small, with_file("web", `{{ name | upper }}`)], answers) fails :same_path(_, _)
  expect expand([small, with_file("web", `{{ name | upper }}/x`)], answers) fails :file_is_folder(
    _, _,
  )
}

test "an invisible character doesn't make a path different" {
  features = [with_file("git", ".gitignore"), with_file("web", `{{ name }}`)]
  expect expand(features, `{"name":".git\u200cignore"}`) fails :same_path(_, _)
}

test "an invisible character doesn't make a path safe, and the problem gives the path with it" {
  path = each(
    "..◌/x",
    ".◌/x",
    ".git.◌/config",
    "◌",
    "◌/etc",
    "a/◌/b",
    "a ◌",
    "a◌ux.c",
    "n".repeat(253) + "◌",
  ).replace("◌", "\u{200c}")
  expect expand([with_file("base", path)]) fails :unsafe_path(_, _)
  message = paths_of(expand([with_file("base", path)]))[0] catch problem { "{problem}" }
  expect message.starts_with("the path \"{path}\" of feature base ")
}

test "a safe path keeps its invisible characters" {
  path = each("a\u{200c}b.txt", "\u{200c}.env", "\u{2764}\u{fe0f}.md")
  expect paths_of(expand([with_file("base", path)])) == [path]
}

test "a file can't be reached by its short name on Windows" {
  features = [with_file("git", ".gitignore"), with_file("web", `{{ name }}`)]
  expect expand(features, `{"name":"GITIGN~1"}`) fails :unsafe_path(_, :short_name)
}

test "a path with two faults gets one reason" {
  expect expand([with_file("base", "/a:b")]) fails :unsafe_path(_, :absolute)
  expect expand([with_file("base", "../a:b")]) fails :unsafe_path(_, :bad_character)
  expect expand([with_file("base", each("a?/..", "../aux"))]) fails :unsafe_path(_, :dot_name)
  expect expand([with_file("base", "aux/..")]) fails :unsafe_path(_, :device_name)
  expect expand([with_file("base", ".git/" + "n".repeat(256))]) fails :unsafe_path(_, :long_name)
  path = each(".git/a?", "..\u{200c}/a?", "n".repeat(256) + "/a?")
  expect expand([with_file("base", path)]) fails :unsafe_path(_, :reserved_character)
}

test "case goes by Unicode's defaults, and .hg and ~ are ordinary names" {
  paths: List<Text> = ["İzmir", "izmir", ".hg/hgrc", "~/x"]
  files = paths.map(path => FileTemplate { path })
  expect paths_of(expand([Feature { name: "base", files }])) == paths
}

test "paths collide if they differ only in which side of an iota a mark is on" {
  expect expand([with_file("a", "Μάιος"), with_file("b", "Μαίος")]) fails :same_path(_, _)
}
