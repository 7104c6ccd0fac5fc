// Decides whether a project's paths can all be written under its root. Projects travel between
// machines, so a path has to be safe on Linux, macOS and Windows alike.

import unicode
import ./problem { FileOrigin, PathFault, Problem }

// Most disks can't save a longer name. A whole path's limit depends on where it's saved.
const max_name_bytes = 255

const iota = "\u{3b9}"
const iota_subscript = "\u{345}"

// Fails unless every file has a place of its own under the root.
pub fn check_paths(files: [FileOrigin]) {
  claim succeeds == can_be_saved(files.map(file => file.path))

  for file in files {
    if path_fault(file.path) is some(fault) { fail Problem.unsafe_path(file, fault) }
  }

  check_folders(files, index_by_key(files))
}

// Two paths have the same key if they differ only in case, in how their accents are encoded, or in
// invisible characters, which some disks skip.
fn path_key(path: Str) -> Text {
  claim result == caseless(path)
  claim if path.bytes.is_ascii() { result == path.lower_ascii() }

  with_sorted_marks(without_case(without_invisibles(path)))
}

// Some systems compare by folding and others by capitals, which disagree on the dotless i.
fn without_case(path: Str) -> Text {
  claim if path.bytes.is_ascii() { result == path.lower_ascii() }

  unicode.fold_full(unicode.upper(unicode.nfd(path)))
}

// An iota subscript sorts after its letter's other marks. But a change of case makes it a letter,
// which stays where it was written. So every iota is sorted as a subscript.
fn with_sorted_marks(folded: Str) -> Text {
  claim if folded.bytes.is_ascii() { result == folded }

  unicode.nfd(folded.replace(iota, iota_subscript))
}

fn without_invisibles(path: Str) -> Text {
  claim result == visible_part(path)
  claim if path.bytes.is_ascii() { result == path }

  visible = Text.from_chars(path.char_list().filter(char => not unicode.is_default_ignorable(char)))
  prove if path.bytes.is_ascii() { visible == path } by {
    prove every char in path.char_list() { not unicode.is_default_ignorable(char) }
    prove utf8_chars(visible) == utf8_chars(path)
    unicode.utf8_round_trips_text(path)
    unicode.utf8_round_trips_text(visible)
  }

  visible
}

fn index_by_key(files: [FileOrigin]) -> Map<Text, Int> {
  claim succeeds == are_distinct(files.map(file => file.path))
  claim if succeeds { is_index(result, files) }

  var positions = Map<Text, Int>()
  for at, file in files {
    invariant every key, earlier in positions {
      0 <= earlier < at and caseless(files[earlier].path) == key
    }

    invariant every earlier in 0..at { positions.get(caseless(files[earlier].path)) == earlier }

    invariant every earlier in files[..at] {
      if earlier.path.bytes.is_ascii() { caseless(earlier.path) == earlier.path.lower_ascii() }
    }

    key = path_key(file.path)
    if positions.get(key) is some(earlier) { fail Problem.same_path(files[earlier], file) }
    positions[key] = at
  }

  positions
}

// With a slash after each path, whatever is inside a path sorts directly after it.
fn check_folders(files: [FileOrigin], positions: Map<Text, Int>) {
  proved require is_index(positions, files)
  claim succeeds == has_no_file_as_folder(files.map(file => file.path))

  sorted = positions.map((key, at) => ("{key}/", at)).sorted()
  for next in 1..sorted.size {
    (outer, outer_at) = sorted[next - 1]
    (inner, inner_at) = sorted[next]
    if inner.starts_with(outer) {
      prove outer == caseless(files[outer_at].path) + "/"
      prove inner == caseless(files[inner_at].path) + "/"
      prove caseless(files[inner_at].path).starts_with(caseless(files[outer_at].path) + "/")
      fail Problem.file_is_folder(files[outer_at], files[inner_at])
    }
  }

  spec folders = sorted.map(pair => pair.0)
  proof only_neighbors_nest(folders)
  prove every file in files { folders.has(caseless(file.path) + "/") }
  prove every outer in files {
    every inner in files {
      if caseless(inner.path).starts_with(caseless(outer.path) + "/") {
        (caseless(inner.path) + "/").starts_with(caseless(outer.path) + "/")
          and caseless(inner.path) + "/" != caseless(outer.path) + "/"
      }
    }
  }
}

// Some disks skip invisible characters and others count them, so a path has to be safe both ways.
fn path_fault(path: Str) -> PathFault? {
  claim (result is none) == (is_safe(path) and is_safe(visible_part(path)))

  if literal_fault(path) is some(fault) { return fault }
  visible = without_invisibles(path)
  if visible == path { none } else { literal_fault(visible) }
}

fn literal_fault(path: Str) -> PathFault? {
  claim (result is none) == is_safe(path)

  if path.starts_with("/") { return :absolute }

  // On Windows, a backslash separates names, and a colon names a drive or a stream of another file.
  if path.bytes.any(byte => byte is '\\' | ':' | 0..=31 | 127) { return :bad_character }
  for name in path.split('/') {
    if name_fault(name) is some(fault) { return fault }
  }

  if path.bytes.any(byte => byte is '<' | '>' | '"' | '|' | '?' | '*') {
    return :reserved_character
  }

  if path.split('/').any(name => name.size > max_name_bytes) { return :long_name }
  if enters_git(path) { return :git_name }
  none
}

fn name_fault(name: Str) -> PathFault? {
  if name.is_empty() { return :empty_name }
  if name == "." or name == ".." { return :dot_name }

  // Windows drops these endings, so "a." would overwrite "a".
  if name.ends_with(".") or name.ends_with(" ") { return :bad_ending }
  if is_short_name(name) { return :short_name }
  if is_device(name) { :device_name } else { none }
}

// Windows gives a long name a second one, such as PACKAG~1.JSO, which opens the same file. Which
// one it picks depends on what else is in the folder, so every name of that shape is refused.
fn is_short_name(name: Str) -> Bool {
  claim result == could_be_short_name(name)

  (stem, extension) = name.cut('.')
  number = stem.cut_last('~').1 else return false
  if extension is some(ending) and (ending.char_count() > 3 or ending.has('.')) { return false }
  stem.char_count() <= 8 and not number.is_empty() and number.bytes.all(byte => byte.is_digit())
}

// On Windows, these names open a device, in any folder and with any extension.
fn is_device(name: Str) -> Bool {
  claim result == names_device(name)

  stem = name.cut('.').0.trim_end().lower_ascii()
  if (stem.strip_prefix("com") else stem.strip_prefix("lpt")) is some(number) {
    return number.char_list() is ['1'..='9' | '¹' | '²' | '³']
  }

  stem is "con" | "prn" | "aux" | "nul" | "conin$" | "conout$"
}

// Git runs commands that it finds in .git, and a file of that name can point it to another folder.
fn enters_git(path: Str) -> Bool {
  claim result != keeps_out_of_git(path)

  for name in path.split('/') {
    if is_git(name) { return true }
  }

  false
}

fn is_git(name: Str) -> Bool {
  claim result == names_git(name)

  // Most names are ASCII, and making a key for each would slow a large project down.
  if name.bytes.is_ascii() { return name.equals_no_case_ascii(".git") }
  path_key(name) == ".git"
}

pub spec fn can_be_saved(paths: [Text]) -> Bool {
  (every path in paths { is_safe(path) and is_safe(visible_part(path)) })
    and are_distinct(paths)
    and has_no_file_as_folder(paths)
}

spec fn is_safe(path: Str) -> Bool {
  stays_inside(path) and is_portable(path) and keeps_out_of_git(path)
}

// What a disk that skips invisible characters takes the path for.
pub spec fn visible_part(path: Str) -> Text {
  Text.from_chars(path.char_list().filter(char => not unicode.is_default_ignorable(char)))
}

// The path doesn't start at a root or a drive, can't be cut short by a NUL, and only goes down.
pub spec fn stays_inside(path: Str) -> Bool {
  not path.starts_with("/")
    and (every byte in path.bytes { byte != '\\' and byte != ':' and byte != 0 })
    and every name in path.split('/') { name != "" and name != "." and name != ".." }
}

// It has no character or name that a disk would refuse, and no name that Windows would shorten, or
// take for a device or for another file's short name.
spec fn is_portable(path: Str) -> Bool {
  (every byte in path.bytes { byte >= 32 and byte != 127 and not `<>"|?*`.bytes.has(byte) })
    and every name in path.split('/') {
      name.size <= 255
        and not name.ends_with(".")
        and not name.ends_with(" ")
        and not names_device(name)
        and not could_be_short_name(name)
    }
}

pub spec fn keeps_out_of_git(path: Str) -> Bool {
  every name in path.split('/') { not names_git(name) }
}

// An ASCII name's caseless form is its lowercase, as path_key's claims show.
spec fn names_git(name: Str) -> Bool {
  if name.bytes.is_ascii() { name.lower_ascii() == ".git" } else { caseless(name) == ".git" }
}

spec fn names_device(name: [u8]) -> Bool {
  stem = name.cut('.').0.trim_end().lower_ascii()
  stem is "con" | "prn" | "aux" | "nul" | "conin$" | "conout$"
    or ((stem.starts_with("com") or stem.starts_with("lpt"))
      and stem[3..] is "1" | "2" | "3" | "4" | "5" | "6" | "7" | "8" | "9" | "¹" | "²" | "³")
}

// Up to eight characters that end with a tilde and a number, and an extension of up to three.
spec fn could_be_short_name(name: [u8]) -> Bool {
  (stem, extension) = name.cut('.')
  stem.char_count() <= 8
    and (if extension is some(ending) { ending.char_count() <= 3 and not ending.has('.') })
    and any at in 0..stem.size - 1 {
      stem[at] == '~' and every later in at + 1..stem.size { '0' <= stem[later] <= '9' }
    }
}

spec fn are_distinct(paths: [Text]) -> Bool {
  every i in 0..paths.size {
    every j in 0..i {
      caseless(paths[i]) != caseless(paths[j]) and not differ_only_in_case(paths[i], paths[j])
    }
  }
}

// The plainest kind of collision, which is stated without any of Unicode's tables.
spec fn differ_only_in_case(first: Str, second: Str) -> Bool {
  first.bytes.is_ascii() and second.bytes.is_ascii() and first.lower_ascii() == second.lower_ascii()
}

spec fn has_no_file_as_folder(paths: [Text]) -> Bool {
  every outer in paths {
    every inner in paths { not caseless(inner).starts_with(caseless(outer) + "/") }
  }
}

// Unicode's canonical caseless form (its definition D145) of the visible characters, with capitals
// taken before the folding, and each iota as a subscript. It's kept apart from path_key, so that a
// weaker key can't weaken the claims with it.
pub spec fn caseless(path: Str) -> [u8] {
  unicode.nfd(
    unicode.fold_full(unicode.upper(unicode.nfd(visible_part(path)))).replace("ι", "\u{345}")
  )
}

spec fn is_index(positions: Map<Text, Int>, files: [FileOrigin]) -> Bool {
  (every key, at in positions { 0 <= at < files.size and caseless(files[at].path) == key })
    and every at in 0..files.size { positions.get(caseless(files[at].path)) == at }
}

// If no text in a sorted list starts with the one before it, none starts with any other.
proof fn only_neighbors_nest(texts: [[u8]]) {
  require every i in 0..texts.size {
    every j in 0..i { not texts[i].less(texts[j]) }
  }

  require every i in 1..texts.size { not texts[i].starts_with(texts[i - 1]) }
  claim every outer in texts {
    every inner in texts { inner == outer or not inner.starts_with(outer) }
  }
}
