// The ways that a template can respell a text, so that one answer can name a folder, a class and a
// constant.

import json
import unicode

pub type Spelling = lower | upper | snake | kebab | camel | pascal | quote

pub fn Spelling.apply(self, text: Str) -> Text {
  match self {
    :lower => unicode.lower(text)
    :upper => unicode.upper(text)
    :snake => lower_words(text).join("_")
    :kebab => lower_words(text).join("-")
    :camel => camel_case(lower_words(text))
    :pascal => lower_words(text).map(word => capitalized(word)).join("")
    :quote => json.quote(text)
  }
}

fn camel_case(words: [Text]) -> Text {
  first = words.first() else return ""
  first + words[1..].map(word => capitalized(word)).join("")
}

fn capitalized(word: Str) -> Text {
  var rest = word
  first = rest.next_char() else return ""
  "{unicode.title_char(first)}{rest}"
}

// Splits "my HTTPServer-v2" into my, http, server and v2.
fn lower_words(text: Str) -> List<Text> {
  var words = List<Text>()
  for run in unicode.split_where(text, char => not is_word_char(char)) {
    chars = run.char_list()
    for at, char in chars {
      if at == 0 or starts_word(chars[at - 1], char, chars.get(at + 1)) { words.push("") }
      words[words.size - 1].push_char(char)
    }
  }

  words.map(word => unicode.lower(word))
}

fn is_word_char(char: Char) -> Bool {
  unicode.is_letter(char)
    or unicode.is_digit(char)
    or unicode.category(char) is :nonspacing_mark | :spacing_mark
}

// A capital starts a word, unless it continues an abbreviation.
fn starts_word(previous: Char, char: Char, next: Char?) -> Bool {
  is_before_lower = next is some(following) and unicode.is_lower(following)
  unicode.is_upper(char) and (is_before_lower or not unicode.is_upper(previous))
}
