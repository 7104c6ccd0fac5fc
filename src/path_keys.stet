// Says which spellings of a path a disk could take for the same one.

import unicode

const iota = "\u{3b9}"
const iota_subscript = "\u{345}"

// Two paths have the same key if they differ only in case, in how their accents are encoded, or in
// invisible characters, which some disks skip.
pub fn path_key(path: Str) -> Text {
  claim result == caseless(path)
  claim if path.bytes.is_ascii() { result == path.lower_ascii() }

  with_sorted_marks(without_case(without_invisibles(path)))
}

// Some systems compare by folding and others by capitals, which disagree on the dotless i.
fn without_case(path: Str) -> Text {
  claim if path.bytes.is_ascii() { result == path.lower_ascii() }

  unicode.fold_full(unicode.upper(unicode.nfd(path)))
}

// An iota subscript sorts after its letter's other marks. But a change of case makes it a letter,
// which stays where it was written. So every iota is sorted as a subscript.
fn with_sorted_marks(folded: Str) -> Text {
  claim if folded.bytes.is_ascii() { result == folded }

  unicode.nfd(folded.replace(iota, iota_subscript))
}

pub fn without_invisibles(path: Str) -> Text {
  claim result == visible_part(path)
  claim if path.bytes.is_ascii() { result == path }

  visible = Text.from_chars(path.char_list().filter(char => not unicode.is_default_ignorable(char)))
  prove if path.bytes.is_ascii() { visible == path } by {
    prove every char in path.char_list() { not unicode.is_default_ignorable(char) }
    prove utf8_chars(visible) == utf8_chars(path)
    unicode.utf8_round_trips_text(path)
    unicode.utf8_round_trips_text(visible)
  }

  visible
}

// Unicode's canonical caseless form (its definition D145) of the visible characters, with capitals
// taken before the folding, and each iota as a subscript. It's kept apart from path_key, so that a
// weaker key can't weaken the claims with it.
pub spec fn caseless(path: Str) -> [u8] {
  unicode.nfd(
    unicode.fold_full(unicode.upper(unicode.nfd(visible_part(path)))).replace("ι", "\u{345}")
  )
}

// What a disk that skips invisible characters takes the path for.
pub spec fn visible_part(path: Str) -> Text {
  Text.from_chars(path.char_list().filter(char => not unicode.is_default_ignorable(char)))
}
