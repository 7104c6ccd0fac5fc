import ./path_helpers { check_all, invisible_chars }

test "paths that differ only in case or encoding are the same" {
  (first, second) = each(
    ("a", "a"),
    ("docs/README.md", "Docs/readme.MD"),
    ("É", "e\u{301}"),
    ("straße", "STRASSE"),
    ("ß", "ẞ"),
    ("οδος", "οδοσ"),
    ("ışık", "IŞIK"),
    ("\u{212a}", "k"),
    // The iota subscript turns into a letter in capitals, so the marks have to be sorted first.
    ("α\u{345}\u{301}", "α\u{301}\u{345}"),
    ("ᾳ\u{301}", "ᾴ"),
    // Those two fold to these, so it can't matter which side of an iota a mark is on.
    ("αι\u{301}", "α\u{301}ι"),
  )

  expect check_all([first, "other", second]) fails Problem.same_path(
    FileOrigin { path: first, feature: "base" },
    FileOrigin { path: second, feature: "base" },
  )
}

test "no invisible character tells two files apart, or a file from a folder" {
  set_time_limit(120s)

  for char in invisible_chars() {
    for path in ["{char}É", "E{char}\u{301}", "é{char}"] {
      expect check_all(["é", path]) fails :same_path(_, _)
      expect check_all(["é", "{path}/a"]) fails :file_is_folder(_, _)
    }
  }
}

test "paths that differ in more than that are both accepted" {
  check_all(["e", "é", "è", "2", "²", "a b", "a  b", "a-b", "a_b", "ab", "a/b", "b", "ｂ"])
  check_all(["\u{3b1}", "\u{1fb3}", "\u{1fb4}", "ά", "αιι", "ια", "ία", "ιά"])
}

test "a file can't also be a folder, whichever comes first" {
  paths = each(["a/B", "A/b/c/d"], ["A/b/c/d", "a/B"], ["a/B", "a/b.c", "a/b/c"])
  expect check_all(paths) fails :file_is_folder(FileOrigin { path: "a/B", .. }, _)
}

test "any few paths are refused just if one is another, or another's folder" {
  paths = ["a", "A", "a/b", "A/B/c", "a.b", "a-", "a0", "a/b.c", "ab/c", "b/a"]
  for first in paths {
    for second in paths {
      for third in paths {
        folders = [first, second, third].map(path => "{path.lower_ascii()}/")
        if folders.any(outer => folders.count(inner => inner.starts_with(outer)) > 1) {
          expect check_all([first, second, third]) fails :same_path(_, _) | :file_is_folder(_, _)
        } else {
          check_all([first, second, third])
        }
      }
    }
  }
}
