fn other_spellings(text: Str) -> List<Text> {
  others = [
    unicode.lower(text),
    unicode.upper(text),
    unicode.fold_simple(text),
    unicode.fold_full(text),
    Text.from_chars(text.char_list().map(char => unicode.upper_char(char))),
    Text.from_chars(text.char_list().map(char => unicode.title_char(char))),
    unicode.nfc(text),
    unicode.nfd(text),
  ]

  others.filter(other => other != text)
}

test "every character has the same key as its other cases and encodings, whatever is beside it" {
  (before, after) =
    each(("", ""), ("", "\u{301}"), ("\u{1fb3}", "\u{34f}\u{323}"), ("é", "\u{345}"))

  // No character past the third plane has a case or a decomposition.
  for code in 0..0x30000 {
    char = Char.of(u32(code)) else continue
    for other in other_spellings("{char}") {
      expect path_key("{before}{other}{after}") == path_key("{before}{char}{after}")
    }
  }
}

test "any few letters and marks have the same key as their other cases and encodings" {
  // There's each form of iota, letters whose capitals are longer, marks that sort in different
  // places, and invisible characters.
  chars = "aΣ/ιΙ\u{1fbe}\u{345}\u{1fb3}\u{1f88}\u{390}ßİǰ\u{301}\u{308}\u{323}\u{334}\u{34f}\u{200c}".char_list()
  for first in chars {
    for second in chars {
      for third in chars {
        text = "{first}{second}{third}"
        for other in other_spellings(text) { expect path_key(other) == path_key(text) }
      }
    }
  }
}
