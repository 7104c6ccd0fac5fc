fn check_all(paths: [Str]) {
  check_paths(paths.map(path => FileOrigin { path, feature: "base" }))
}

test "ordinary paths are accepted" {
  check_all([])
  check_all([".gitignore", "src/a.c", "src/a.c.in", "Src/b.c", "a..b", "..a", "pages/[id].tsx"])
  check_all(["my notes/résumé", "my notes/resume", "console.log", "com/example", "com10", "a.aux"])
}

test "a path that could leave the root is refused" {
  expect check_all([each("/etc/passwd", "//host/share", "/")]) fails :unsafe_path(_, :absolute)
  expect check_all([each("..", "../a", "a/../../b", "a/..", "./a")]) fails :unsafe_path(
    _, :dot_name,
  )
  expect check_all([each("..\\a", "C:a", "..\u{0}a", "a\nb")]) fails :unsafe_path(_, :bad_character)
}

test "a path that's another name for something else is refused" {
  expect check_all([each("", "a//b", "a/")]) fails :unsafe_path(_, :empty_name)
  expect check_all([each("a.", ".. /a", "...")]) fails :unsafe_path(_, :bad_ending)
  device = each("NUL", "src/aux.tar.gz", "Com1/a", "lpt²", "con .txt")
  expect check_all([device]) fails :unsafe_path(_, :device_name)
}

test "of the ASCII characters, just the controls and those that Windows reserves are refused" {
  refused =
    List.filled_by(128, code => u8(code)).filter(code => path_fault("a{Char(code)}b") is not none)
  expect refused
    == List.filled_by(32, code => u8(code)) + ['"', '*', ':', '<', '>', '?', '\\', '|', 127]
}

test "a character that Windows can't save is refused, in a file's name or a folder's" {
  path = each("what?.md", "a<b/c", "a/b>", `"a"`, "a|b", "*/a")
  expect check_all([path]) fails :unsafe_path(_, :reserved_character)
}

test "a name of over 255 bytes is refused, however few characters it has" {
  name = each("n".repeat(256), "\u{e9}".repeat(128), "n".repeat(253) + "\u{200c}")
  for path in [name, "a/{name}", "{name}/a"] {
    expect check_all([path]) fails :unsafe_path(_, :long_name)
  }
}

test "names of 255 bytes are accepted, however long their path is" {
  name = each("n".repeat(255), "\u{e9}".repeat(127) + "a")
  check_all([List.filled(each(1, 2, 300), name).join("/")])
}

test "no file or folder can be named .git, or anything that would collide with that" {
  name = each(".git", ".GIT", ".g\u{200c}it", "\u{feff}.Git\u{200d}", ".gıt")
  for path in [name, "{name}/config", "lib/{name}", "lib/{name}/hooks/x"] {
    expect check_all([path]) fails :unsafe_path(_, :git_name)
  }
}

test "nor can .git be reached by one of its other names on Windows" {
  name = each(".git.", ".git ", "GIT~1", ".git::$INDEX_ALLOCATION", "lib\\.git")
  expect check_all(["{name}/config"]) fails :unsafe_path(_, _)
}

test "a name that's only like .git is accepted" {
  check_all([".gitignore", ".github/ci.yml", "repo.git/x", "git/x", "..git", " .git", ".gít"])
}

test "every device's name is refused, in any case, in any folder and with any extension" {
  ports = "123456789¹²³".char_list().flat_map(digit => ["com{digit}", "lpt{digit}"])
  for device in ports + ["con", "prn", "aux", "nul", "conin$", "conout$"] {
    for name in [device, device.upper_ascii()] {
      for path in [name, "a/{name}", "{name}/a", "{name}.tar.gz", "{name}  .txt"] {
        expect path_fault(path) == :device_name
      }

      for path in ["a{name}", "{name}1", ".{name}", " {name}", "{name} a.txt"] {
        expect path_fault(path) is none
      }
    }
  }
}

// Windows keeps the start of a long name and of its extension, and adds a number.
fn short_name(long_name: Str, number: Int) -> Text {
  (stem, extension) = long_name.replace(" ", "").trim_prefix(".").cut_last('.')
  tail = "~{number}"
  start = unicode.first_graphemes(stem.replace(".", ""), 8 - tail.size) + tail
  if extension is some(kept) { "{start}.{unicode.first_graphemes(kept, 3)}" } else { start }
}

test "no file or folder can have another's short name" {
  long_name = each(".git", ".gitignore", "package.json", "a b.c", "a~b.tar.gz", "résumé 2.tëxt")
  for number in [1, 9, 10, 999999] {
    name = short_name(long_name, number)
    for path in [name, unicode.upper(name), "{name}/a"] {
      expect check_all(["src/{path}", "src/{long_name}"]) fails :unsafe_path(_, :short_name)
    }
  }
}

test "a tilde is accepted where it can't make a short name" {
  check_all(["a~", "~a", "a~b", "a~1b", "a.~1", "abcdefg~1", "a~1.html", "a~1.tar.gz", "b~1.c.d"])
}

test "paths that differ only in case or encoding are the same" {
  (first, second) = each(
    ("a", "a"),
    ("docs/README.md", "Docs/readme.MD"),
    ("É", "e\u{301}"),
    ("straße", "STRASSE"),
    ("ß", "ẞ"),
    ("οδος", "οδοσ"),
    ("ışık", "IŞIK"),
    ("\u{212a}", "k"),
    // The iota subscript turns into a letter in capitals, so the marks have to be sorted first.
    ("α\u{345}\u{301}", "α\u{301}\u{345}"),
    ("ᾳ\u{301}", "ᾴ"),
    // Those two fold to these, so it can't matter which side of an iota a mark is on.
    ("αι\u{301}", "α\u{301}ι"),
  )

  expect check_all([first, "other", second]) fails Problem.same_path(
    FileOrigin { path: first, feature: "base" },
    FileOrigin { path: second, feature: "base" },
  )
}

fn other_spellings(text: Str) -> List<Text> {
  others = [
    unicode.lower(text),
    unicode.upper(text),
    unicode.fold_simple(text),
    unicode.fold_full(text),
    Text.from_chars(text.char_list().map(char => unicode.upper_char(char))),
    Text.from_chars(text.char_list().map(char => unicode.title_char(char))),
    unicode.nfc(text),
    unicode.nfd(text),
  ]

  others.filter(other => other != text)
}

test "every character has the same key as its other cases and encodings, whatever is beside it" {
  (before, after) =
    each(("", ""), ("", "\u{301}"), ("\u{1fb3}", "\u{34f}\u{323}"), ("é", "\u{345}"))

  // No character past the third plane has a case or a decomposition.
  for code in 0..0x30000 {
    char = Char.of(u32(code)) else continue
    for other in other_spellings("{char}") {
      expect path_key("{before}{other}{after}") == path_key("{before}{char}{after}")
    }
  }
}

test "any few letters and marks have the same key as their other cases and encodings" {
  // There's each form of iota, letters whose capitals are longer, marks that sort in different
  // places, and invisible characters.
  chars = "aΣ/ιΙ\u{1fbe}\u{345}\u{1fb3}\u{1f88}\u{390}ßİǰ\u{301}\u{308}\u{323}\u{334}\u{34f}\u{200c}".char_list()
  for first in chars {
    for second in chars {
      for third in chars {
        text = "{first}{second}{third}"
        for other in other_spellings(text) { expect path_key(other) == path_key(text) }
      }
    }
  }
}

test "no invisible character tells two files apart, or a file from a folder" {
  set_time_limit(120s)

  for char in invisible_chars() {
    for path in ["{char}É", "E{char}\u{301}", "é{char}"] {
      expect check_all(["é", path]) fails :same_path(_, _)
      expect check_all(["é", "{path}/a"]) fails :file_is_folder(_, _)
    }
  }
}

test "no invisible character makes a path safe, wherever it's put" {
  set_time_limit(120s)

  // Each breaks a rule that one more visible character could get it past.
  paths = ["", "/a", "a//b", "../a", "a.", "a ", "aux", "a~1", ".git", "a.\u{200c}"]
  for char in invisible_chars() {
    for path in paths {
      for at in 0..=path.char_count() {
        var chars = path.char_list()
        chars.insert(at, char)
        expect path_fault(Text.from_chars(chars)) is not none
      }
    }
  }
}

fn invisible_chars() -> List<Char> {
  List
    .filled_by(0xe1000, code => code)
    .filter_map(code => Char.of(u32(code)))
    .filter(char => is_skipped_by_hfs(char) or unicode.is_default_ignorable(char))
}

fn is_skipped_by_hfs(char: Char) -> Bool {
  Int(char) is 0x200c..=0x200f | 0x202a..=0x202e | 0x206a..=0x206f | 0xfeff
}

test "paths that differ in more than that are both accepted" {
  check_all(["e", "é", "è", "2", "²", "a b", "a  b", "a-b", "a_b", "ab", "a/b", "b", "ｂ"])
  check_all(["\u{3b1}", "\u{1fb3}", "\u{1fb4}", "ά", "αιι", "ια", "ία", "ιά"])
}

test "a file can't also be a folder, whichever comes first" {
  paths = each(["a/B", "A/b/c/d"], ["A/b/c/d", "a/B"], ["a/B", "a/b.c", "a/b/c"])
  expect check_all(paths) fails :file_is_folder(FileOrigin { path: "a/B", .. }, _)
}

test "no accepted path walks above the root" (picks: List<u8>) {
  pieces = ["a", ".", "..", "/", "\\", " "]
  path = picks.map(pick => pieces[Int(pick) % pieces.size]).join("")
  if path_fault(path) is not none { return }

  var depth = 0
  for name in path.replace("\\", "/").split('/') {
    depth += match name.trim_end() {
      ".." => -1
      "" | "." => 0
      else => 1
    }

    expect depth > 0
  }
}

test "any few paths are refused just if one is another, or another's folder" {
  paths = ["a", "A", "a/b", "A/B/c", "a.b", "a-", "a0", "a/b.c", "ab/c", "b/a"]
  for first in paths {
    for second in paths {
      for third in paths {
        folders = [first, second, third].map(path => "{path.lower_ascii()}/")
        if folders.any(outer => folders.count(inner => inner.starts_with(outer)) > 1) {
          expect check_all([first, second, third]) fails :same_path(_, _) | :file_is_folder(_, _)
        } else {
          check_all([first, second, third])
        }
      }
    }
  }
}
