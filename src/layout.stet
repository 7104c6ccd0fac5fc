// Decides whether a project's paths can all be written under its root: each has to be safe, and no
// two may collide.

import ./path_keys { caseless, path_key, visible_part }
import ./path_safety { is_safe, path_fault }
import ./problem { FileOrigin, Problem }

// Fails unless every file has a place of its own under the root.
pub fn check_paths(files: [FileOrigin]) {
  claim succeeds == can_be_saved(files.map(file => file.path))

  for file in files {
    if path_fault(file.path) is some(fault) { fail Problem.unsafe_path(file, fault) }
  }

  check_folders(files, index_by_key(files))
}

fn index_by_key(files: [FileOrigin]) -> Map<Text, Int> {
  claim succeeds == are_distinct(files.map(file => file.path))
  claim if succeeds { is_index(result, files) }

  var positions = Map<Text, Int>()
  for at, file in files {
    invariant every key, earlier in positions {
      0 <= earlier < at and caseless(files[earlier].path) == key
    }

    invariant every earlier in 0..at { positions.get(caseless(files[earlier].path)) == earlier }

    invariant every earlier in files[..at] {
      if earlier.path.bytes.is_ascii() { caseless(earlier.path) == earlier.path.lower_ascii() }
    }

    key = path_key(file.path)
    if positions.get(key) is some(earlier) { fail Problem.same_path(files[earlier], file) }
    positions[key] = at
  }

  positions
}

// With a slash after each path, whatever is inside a path sorts directly after it.
fn check_folders(files: [FileOrigin], positions: Map<Text, Int>) {
  proved require is_index(positions, files)
  claim succeeds == has_no_file_as_folder(files.map(file => file.path))

  sorted = positions.map((key, at) => ("{key}/", at)).sorted()
  for next in 1..sorted.size {
    (outer, outer_at) = sorted[next - 1]
    (inner, inner_at) = sorted[next]
    if inner.starts_with(outer) {
      prove outer == caseless(files[outer_at].path) + "/"
      prove inner == caseless(files[inner_at].path) + "/"
      prove caseless(files[inner_at].path).starts_with(caseless(files[outer_at].path) + "/")
      fail Problem.file_is_folder(files[outer_at], files[inner_at])
    }
  }

  spec folders = sorted.map(pair => pair.0)
  proof only_neighbors_nest(folders)
  prove every file in files { folders.has(caseless(file.path) + "/") }
  prove every outer in files {
    every inner in files {
      if caseless(inner.path).starts_with(caseless(outer.path) + "/") {
        (caseless(inner.path) + "/").starts_with(caseless(outer.path) + "/")
          and caseless(inner.path) + "/" != caseless(outer.path) + "/"
      }
    }
  }
}

pub spec fn can_be_saved(paths: [Text]) -> Bool {
  (every path in paths { is_safe(path) and is_safe(visible_part(path)) })
    and are_distinct(paths)
    and has_no_file_as_folder(paths)
}

spec fn are_distinct(paths: [Text]) -> Bool {
  every i in 0..paths.size {
    every j in 0..i {
      caseless(paths[i]) != caseless(paths[j]) and not differ_only_in_case(paths[i], paths[j])
    }
  }
}

// The plainest kind of collision, which is stated without any of Unicode's tables.
spec fn differ_only_in_case(first: Str, second: Str) -> Bool {
  first.bytes.is_ascii() and second.bytes.is_ascii() and first.lower_ascii() == second.lower_ascii()
}

spec fn has_no_file_as_folder(paths: [Text]) -> Bool {
  every outer in paths {
    every inner in paths { not caseless(inner).starts_with(caseless(outer) + "/") }
  }
}

spec fn is_index(positions: Map<Text, Int>, files: [FileOrigin]) -> Bool {
  (every key, at in positions { 0 <= at < files.size and caseless(files[at].path) == key })
    and every at in 0..files.size { positions.get(caseless(files[at].path)) == at }
}

// If no text in a sorted list starts with the one before it, none starts with any other.
proof fn only_neighbors_nest(texts: [[u8]]) {
  require every i in 0..texts.size {
    every j in 0..i { not texts[i].less(texts[j]) }
  }

  require every i in 1..texts.size { not texts[i].starts_with(texts[i - 1]) }
  claim every outer in texts {
    every inner in texts { inner == outer or not inner.starts_with(outer) }
  }
}
