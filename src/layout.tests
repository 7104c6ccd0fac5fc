fn check_all(paths: [Str]) {
  check_paths(paths.map(path => FileOrigin { path, feature: "base" }))
}

test "ordinary paths are accepted" {
  check_all([])
  check_all([".gitignore", "src/a.c", "src/a.c.in", "Src/b.c", "a..b", "..a", "pages/[id].tsx"])
  check_all(["my notes/résumé", "my notes/resume", "console.log", "com/example", "com10", "a.aux"])
}

test "a path that could leave the root is refused" {
  expect check_all([each("/etc/passwd", "//host/share", "/")]) fails :unsafe_path(_, :absolute)
  expect check_all([each("..", "../a", "a/../../b", "a/..", "./a")]) fails :unsafe_path(
    _, :dot_name,
  )
  expect check_all([each("..\\a", "C:a", "..\u{0}a", "a\nb")]) fails :unsafe_path(_, :bad_character)
}

test "a path that's another name for something else is refused" {
  expect check_all([each("", "a//b", "a/")]) fails :unsafe_path(_, :empty_name)
  expect check_all([each("a.", ".. /a", "...")]) fails :unsafe_path(_, :bad_ending)
  device = each("NUL", "src/aux.tar.gz", "Com1/a", "lpt²", "con .txt")
  expect check_all([device]) fails :unsafe_path(_, :device_name)
}

test "paths that differ only in case or encoding are the same" {
  (first, second) = each(
    ("a", "a"),
    ("docs/README.md", "Docs/readme.MD"),
    ("É", "e\u{301}"),
    ("straße", "STRASSE"),
    ("ß", "ẞ"),
    ("οδος", "οδοσ"),
    ("ışık", "IŞIK"),
    ("\u{212a}", "k"),
  )

  expect check_all([first, "other", second]) fails Problem.same_path(
    FileOrigin { path: first, feature: "base" },
    FileOrigin { path: second, feature: "base" },
  )
}

test "a file can't also be a folder, whichever comes first" {
  paths = each(["a/B", "A/b/c/d"], ["A/b/c/d", "a/B"], ["a/B", "a/b.c", "a/b/c"])
  expect check_all(paths) fails :file_is_folder(FileOrigin { path: "a/B", .. }, _)
}

test "no accepted path walks above the root" (picks: List<u8>) {
  pieces = ["a", ".", "..", "/", "\\", " "]
  path = picks.map(pick => pieces[Int(pick) % pieces.size]).join("")
  if path_fault(path) is not none { return }

  var depth = 0
  for name in path.replace("\\", "/").split('/') {
    depth += match name.trim_end() {
      ".." => -1
      "" | "." => 0
      else => 1
    }

    expect depth > 0
  }
}
