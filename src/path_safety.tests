import unicode
import ./path_helpers { check_all, invisible_chars }

// Windows keeps the start of a long name and of its extension, and adds a number.
fn short_name(long_name: Str, number: Int) -> Text {
  (stem, extension) = long_name.replace(" ", "").trim_prefix(".").cut_last('.')
  tail = "~{number}"
  start = unicode.first_graphemes(stem.replace(".", ""), 8 - tail.size) + tail
  if extension is some(kept) { "{start}.{unicode.first_graphemes(kept, 3)}" } else { start }
}

test "ordinary paths are accepted" {
  check_all([])
  check_all([".gitignore", "src/a.c", "src/a.c.in", "Src/b.c", "a..b", "..a", "pages/[id].tsx"])
  check_all(["my notes/résumé", "my notes/resume", "console.log", "com/example", "com10", "a.aux"])
}

test "a path that could leave the root is refused" {
  expect check_all([each("/etc/passwd", "//host/share", "/")]) fails :unsafe_path(_, :absolute)
  expect check_all([each("..", "../a", "a/../../b", "a/..", "./a")]) fails :unsafe_path(
    _, :dot_name,
  )
  expect check_all([each("..\\a", "C:a", "..\u{0}a", "a\nb")]) fails :unsafe_path(_, :bad_character)
}

test "a path that's another name for something else is refused" {
  expect check_all([each("", "a//b", "a/")]) fails :unsafe_path(_, :empty_name)
  expect check_all([each("a.", ".. /a", "...")]) fails :unsafe_path(_, :bad_ending)
  device = each("NUL", "src/aux.tar.gz", "Com1/a", "lpt²", "con .txt")
  expect check_all([device]) fails :unsafe_path(_, :device_name)
}

test "of the ASCII characters, just the controls and those that Windows reserves are refused" {
  refused =
    List.filled_by(128, code => u8(code)).filter(code => path_fault("a{Char(code)}b") is not none)
  expect refused
    == List.filled_by(32, code => u8(code)) + ['"', '*', ':', '<', '>', '?', '\\', '|', 127]
}

test "a character that Windows can't save is refused, in a file's name or a folder's" {
  path = each("what?.md", "a<b/c", "a/b>", `"a"`, "a|b", "*/a")
  expect check_all([path]) fails :unsafe_path(_, :reserved_character)
}

test "a name of over 255 bytes is refused, however few characters it has" {
  name = each("n".repeat(256), "\u{e9}".repeat(128), "n".repeat(253) + "\u{200c}")
  for path in [name, "a/{name}", "{name}/a"] {
    expect check_all([path]) fails :unsafe_path(_, :long_name)
  }
}

test "names of 255 bytes are accepted, however long their path is" {
  name = each("n".repeat(255), "\u{e9}".repeat(127) + "a")
  check_all([List.filled(each(1, 2, 300), name).join("/")])
}

test "no file or folder can be named .git, or anything that would collide with that" {
  name = each(".git", ".GIT", ".g\u{200c}it", "\u{feff}.Git\u{200d}", ".gıt")
  for path in [name, "{name}/config", "lib/{name}", "lib/{name}/hooks/x"] {
    expect check_all([path]) fails :unsafe_path(_, :git_name)
  }
}

test "nor can .git be reached by one of its other names on Windows" {
  name = each(".git.", ".git ", "GIT~1", ".git::$INDEX_ALLOCATION", "lib\\.git")
  expect check_all(["{name}/config"]) fails :unsafe_path(_, _)
}

test "a name that's only like .git is accepted" {
  check_all([".gitignore", ".github/ci.yml", "repo.git/x", "git/x", "..git", " .git", ".gít"])
}

test "every device's name is refused, in any case, in any folder and with any extension" {
  ports = "123456789¹²³".char_list().flat_map(digit => ["com{digit}", "lpt{digit}"])
  for device in ports + ["con", "prn", "aux", "nul", "conin$", "conout$"] {
    for name in [device, device.upper_ascii()] {
      for path in [name, "a/{name}", "{name}/a", "{name}.tar.gz", "{name}  .txt"] {
        expect path_fault(path) == :device_name
      }

      for path in ["a{name}", "{name}1", ".{name}", " {name}", "{name} a.txt"] {
        expect path_fault(path) is none
      }
    }
  }
}

test "no file or folder can have another's short name" {
  long_name = each(".git", ".gitignore", "package.json", "a b.c", "a~b.tar.gz", "résumé 2.tëxt")
  for number in [1, 9, 10, 999999] {
    name = short_name(long_name, number)
    for path in [name, unicode.upper(name), "{name}/a"] {
      expect check_all(["src/{path}", "src/{long_name}"]) fails :unsafe_path(_, :short_name)
    }
  }
}

test "a tilde is accepted where it can't make a short name" {
  check_all(["a~", "~a", "a~b", "a~1b", "a.~1", "abcdefg~1", "a~1.html", "a~1.tar.gz", "b~1.c.d"])
}

test "no invisible character makes a path safe, wherever it's put" {
  set_time_limit(120s)

  // Each breaks a rule that one more visible character could get it past.
  paths = ["", "/a", "a//b", "../a", "a.", "a ", "aux", "a~1", ".git", "a.\u{200c}"]
  for char in invisible_chars() {
    for path in paths {
      for at in 0..=path.char_count() {
        var chars = path.char_list()
        chars.insert(at, char)
        expect path_fault(Text.from_chars(chars)) is not none
      }
    }
  }
}

test "no accepted path walks above the root" (picks: List<u8>) {
  pieces = ["a", ".", "..", "/", "\\", " "]
  path = picks.map(pick => pieces[Int(pick) % pieces.size]).join("")
  if path_fault(path) is not none { return }

  var depth = 0
  for name in path.replace("\\", "/").split('/') {
    depth += match name.trim_end() {
      ".." => -1
      "" | "." => 0
      else => 1
    }

    expect depth > 0
  }
}
