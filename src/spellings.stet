// The ways that a template can respell a text, so that one answer can name a folder, a class and a
// constant.

import json
import unicode

pub type Spelling = lower | upper | snake | kebab | camel | pascal | quote

pub fn Spelling.apply(self, text: Str) -> Text {
  match self {
    :lower => unicode.lower(text)
    :upper => unicode.upper(text)
    :snake => lower_words(text).join("_")
    :kebab => lower_words(text).join("-")
    :camel => camel_case(lower_words(text))
    :pascal => lower_words(text).map(word => capitalized(word)).join("")
    :quote => json.quote(text)
  }
}

fn camel_case(words: [Text]) -> Text {
  first = words.first() else return ""
  first + words[1..].map(word => capitalized(word)).join("")
}

fn capitalized(word: Str) -> Text {
  var rest = word
  first = rest.next_char() else return ""
  "{unicode.title_char(first)}{rest}"
}

// Splits "my HTTPServer-v2" into my, http, server and v2.
fn lower_words(text: Str) -> List<Text> {
  var words = List<Text>()
  for run in unicode.split_where(text, char => not is_word_char(char)) {
    letters = letters_of(run)
    for at, letter in letters {
      if at == 0 or starts_word(letters[at - 1].base, letter.base, letters.get(at + 1)?.base) {
        words.push("")
      }

      words[words.size - 1].add("{letter.base}{letter.marks}")
    }
  }

  words.map(word => unicode.lower(word))
}

// A letter or a digit, with the combining marks that follow it.
data Letter { base: Char, marks: Text = "" }

// A mark at the start belongs to the symbol before the run, and is dropped as that was.
fn letters_of(run: Str) -> List<Letter> {
  var letters = List<Letter>()
  for char in run.chars {
    if not is_mark(char) {
      letters.push(Letter { base: char })
    } else if not letters.is_empty() {
      letters[letters.size - 1].marks.push_char(char)
    }
  }

  letters
}

fn is_word_char(char: Char) -> Bool {
  unicode.is_letter(char) or unicode.is_digit(char) or is_mark(char)
}

fn is_mark(char: Char) -> Bool { unicode.category(char) is :nonspacing_mark | :spacing_mark }

// A capital starts a word, unless it continues an abbreviation such as HTTP or B2B.
fn starts_word(previous: Char, char: Char, next: Char?) -> Bool {
  is_before_lower = next is some(following) and unicode.is_lower(following)
  is_capital(char) and (is_before_lower or not (is_capital(previous) or unicode.is_digit(previous)))
}

// Unicode doesn't call ᾈ uppercase, though it's a capital alpha with marks.
fn is_capital(char: Char) -> Bool {
  unicode.is_upper(char) or unicode.category(char) is :titlecase_letter
}
