// Decides whether a project's paths can all be written under its root. Projects travel between
// machines, so a path has to be safe on Linux, macOS and Windows alike.

import unicode
import ./problem { FileOrigin, PathFault, Problem }

// Fails unless every file has a place of its own under the root.
pub fn check_paths(files: [FileOrigin]) {
  claim if succeeds { are_safe(files.map(file => file.path)) }

  for file in files {
    if path_fault(file.path) is some(fault) { fail Problem.unsafe_path(file, fault) }
  }

  check_folders(files, index_by_key(files))
}

// Two paths have the same key if they differ only in case, or in how their accents are encoded.
// Some systems compare by folding and others by capitals, which disagree on the dotless i.
pub fn path_key(path: Str) -> Text {
  unicode.nfd(unicode.fold_full(unicode.upper(unicode.nfd(path))))
}

fn index_by_key(files: [FileOrigin]) -> Map<Text, Int> {
  claim succeeds == are_distinct(files)

  var positions = Map<Text, Int>()
  for at, file in files {
    invariant every key, earlier in positions {
      0 <= earlier < at and path_key(files[earlier].path) == key
    }

    key = path_key(file.path)
    if positions.get(key) is some(earlier) { fail Problem.same_path(files[earlier], file) }
    positions[key] = at
  }

  positions
}

// With a slash after each path, whatever is inside a path sorts directly after it.
fn check_folders(files: [FileOrigin], positions: Map<Text, Int>) {
  sorted = positions.map((key, at) => ("{key}/", at)).sorted()
  for next in 1..sorted.size {
    (outer, outer_at) = sorted[next - 1]
    (inner, inner_at) = sorted[next]
    if inner.starts_with(outer) {
      fail Problem.file_is_folder(files[outer_at], files[inner_at])
    }
  }
}

fn path_fault(path: Str) -> PathFault? {
  claim if result is none { stays_inside(path) }

  if path.starts_with("/") { return :absolute }

  // On Windows, a backslash separates names, and a colon names a drive or a stream of another file.
  if path.bytes.any(byte => byte is '\\' | ':' | 0..=31 | 127) { return :bad_character }
  for name in path.split('/') {
    if name_fault(name) is some(fault) { return fault }
  }

  none
}

fn name_fault(name: Str) -> PathFault? {
  if name.is_empty() { return :empty_name }
  if name == "." or name == ".." { return :dot_name }

  // Windows drops these endings, so "a." would overwrite "a".
  if name.ends_with(".") or name.ends_with(" ") { return :bad_ending }
  if is_device(name) { :device_name } else { none }
}

// On Windows, these names open a device, in any folder and with any extension.
fn is_device(name: Str) -> Bool {
  stem = name.cut('.').0.trim_end().lower_ascii()
  if (stem.strip_prefix("com") else stem.strip_prefix("lpt")) is some(number) {
    return number.char_list() is ['1'..='9' | '¹' | '²' | '³']
  }

  stem is "con" | "prn" | "aux" | "nul" | "conin$" | "conout$"
}

pub spec fn are_safe(paths: [Text]) -> Bool {
  (every path in paths { stays_inside(path) }) and every i in 0..paths.size {
    every j in 0..i { path_key(paths[i]) != path_key(paths[j]) }
  }
}

// The path doesn't start at a root or a drive, can't be cut short by a NUL, and only goes down.
pub spec fn stays_inside(path: Str) -> Bool {
  not path.starts_with("/")
    and (every byte in path.bytes { byte != '\\' and byte != ':' and byte != 0 })
    and every name in path.split('/') { name != "" and name != "." and name != ".." }
}

spec fn are_distinct(files: [FileOrigin]) -> Bool {
  every i in 0..files.size {
    every j in 0..i { path_key(files[i].path) != path_key(files[j].path) }
  }
}
