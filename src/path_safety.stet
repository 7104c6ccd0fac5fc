// Decides whether one path is safe to save. Projects travel between machines, so it has to be safe
// on Linux, macOS and Windows alike.

import ./path_keys { caseless, path_key, visible_part, without_invisibles }
import ./problem { PathFault }

// Most disks can't save a longer name. A whole path's limit depends on where it's saved.
const max_name_bytes = 255

// Some disks skip invisible characters and others count them, so a path has to be safe both ways.
pub fn path_fault(path: Str) -> PathFault? {
  claim (result is none) == (is_safe(path) and is_safe(visible_part(path)))

  if literal_fault(path) is some(fault) { return fault }
  visible = without_invisibles(path)
  if visible == path { none } else { literal_fault(visible) }
}

// Returns the path's most urgent fault, or the earliest of those that tie.
fn literal_fault(path: Str) -> PathFault? {
  claim (result is none) == is_safe(path)

  var worst = character_fault(path)
  for name in path.split('/') {
    fault = name_fault(name) else continue
    if worst is some(earlier) and rank(earlier) <= rank(fault) { continue }
    worst = fault
  }

  worst
}

// The lowest is the most urgent. Callers match on the fault, so a new rule should be ranked last.
table rank(fault: PathFault) -> Int {
  // The path as a whole could lead somewhere else.
  :absolute           => 0
  :bad_character      => 1
  // One name could be taken for something else. A disk would meet the earliest first.
  :empty_name or :dot_name or :bad_ending or :short_name or :device_name => 2
  // A disk would only refuse the file.
  :reserved_character => 3
  :long_name          => 4
  // Any disk would save the file just where the path says.
  :git_name           => 5
}

// This and name_fault each try their rules in the order of their ranks.
fn character_fault(path: Str) -> PathFault? {
  if path.starts_with("/") { return :absolute }

  // On Windows, a backslash separates names, and a colon names a drive or a stream of another file.
  if path.bytes.any(byte => byte is '\\' | ':' | 0..=31 | 127) { return :bad_character }
  if path.bytes.any(byte => byte is '<' | '>' | '"' | '|' | '?' | '*') {
    return :reserved_character
  }

  none
}

fn name_fault(name: Str) -> PathFault? {
  if name.is_empty() { return :empty_name }
  if name == "." or name == ".." { return :dot_name }

  // Windows drops these endings, so "a." would overwrite "a".
  if name.ends_with(".") or name.ends_with(" ") { return :bad_ending }
  if is_short_name(name) { return :short_name }
  if is_device(name) { return :device_name }
  if name.size > max_name_bytes { return :long_name }
  if is_git(name) { :git_name } else { none }
}

// Windows gives a long name a second one, such as PACKAG~1.JSO, which opens the same file. Which
// one it picks depends on what else is in the folder, so every name of that shape is refused.
fn is_short_name(name: Str) -> Bool {
  claim result == could_be_short_name(name)

  (stem, extension) = name.cut('.')
  number = stem.cut_last('~').1 else return false
  if extension is some(ending) and (ending.char_count() > 3 or ending.has('.')) { return false }
  stem.char_count() <= 8 and not number.is_empty() and number.bytes.all(byte => byte.is_digit())
}

// On Windows, these names open a device, in any folder and with any extension.
fn is_device(name: Str) -> Bool {
  claim result == names_device(name)

  stem = name.cut('.').0.trim_end().lower_ascii()
  if (stem.strip_prefix("com") else stem.strip_prefix("lpt")) is some(number) {
    return number.char_list() is ['1'..='9' | '¹' | '²' | '³']
  }

  stem is "con" | "prn" | "aux" | "nul" | "conin$" | "conout$"
}

// Git runs commands that it finds in .git, and a file of that name can point it to another folder.
fn is_git(name: Str) -> Bool {
  claim result == names_git(name)

  // Most names are ASCII, and making a key for each would slow a large project down.
  if name.bytes.is_ascii() { return name.equals_no_case_ascii(".git") }
  path_key(name) == ".git"
}

pub spec fn is_safe(path: Str) -> Bool {
  stays_inside(path) and is_portable(path) and keeps_out_of_git(path)
}

// The path doesn't start at a root or a drive, can't be cut short by a NUL, and only goes down.
pub spec fn stays_inside(path: Str) -> Bool {
  not path.starts_with("/")
    and (every byte in path.bytes { byte != '\\' and byte != ':' and byte != 0 })
    and every name in path.split('/') { name != "" and name != "." and name != ".." }
}

// It has no character or name that a disk would refuse, and no name that Windows would shorten, or
// take for a device or for another file's short name.
spec fn is_portable(path: Str) -> Bool {
  (every byte in path.bytes { byte >= 32 and byte != 127 and not `<>"|?*`.bytes.has(byte) })
    and every name in path.split('/') {
      name.size <= 255
        and not name.ends_with(".")
        and not name.ends_with(" ")
        and not names_device(name)
        and not could_be_short_name(name)
    }
}

pub spec fn keeps_out_of_git(path: Str) -> Bool {
  every name in path.split('/') { not names_git(name) }
}

// An ASCII name's caseless form is its lowercase, as path_key's claims show.
spec fn names_git(name: Str) -> Bool {
  if name.bytes.is_ascii() { name.lower_ascii() == ".git" } else { caseless(name) == ".git" }
}

spec fn names_device(name: [u8]) -> Bool {
  stem = name.cut('.').0.trim_end().lower_ascii()
  stem is "con" | "prn" | "aux" | "nul" | "conin$" | "conout$"
    or ((stem.starts_with("com") or stem.starts_with("lpt"))
      and stem[3..] is "1" | "2" | "3" | "4" | "5" | "6" | "7" | "8" | "9" | "¹" | "²" | "³")
}

// Up to eight characters that end with a tilde and a number, and an extension of up to three.
spec fn could_be_short_name(name: [u8]) -> Bool {
  (stem, extension) = name.cut('.')
  stem.char_count() <= 8
    and (if extension is some(ending) { ending.char_count() <= 3 and not ending.has('.') })
    and any at in 0..stem.size - 1 {
      stem[at] == '~' and every later in at + 1..stem.size { '0' <= stem[later] <= '9' }
    }
}
