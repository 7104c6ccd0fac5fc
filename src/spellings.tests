test "a name is respelled the same way, however it was typed" {
  name = each("my http server2", "MyHTTPServer2", "myHttpServer2", "__MY_HTTP--SERVER2!")
  expect Spelling.snake.apply(name) == "my_http_server2"
  expect Spelling.kebab.apply(name) == "my-http-server2"
  expect Spelling.camel.apply(name) == "myHttpServer2"
  expect Spelling.pascal.apply(name) == "MyHttpServer2"
}

test "letters and accents of any script stay in their words" {
  expect Spelling.pascal.apply("école d'e\u{301}te\u{301}") == "ÉcoleDE\u{301}te\u{301}"
  expect Spelling.snake.apply("МойПроект हिन्दी") == "мой_проект_हिन्दी"
  expect Spelling.upper.apply("straße") == "STRASSE"
  expect Spelling.lower.apply("É-A") == "é-a"
}

test "a combining mark doesn't split a word, or make one" {
  expect Spelling.snake.apply("E\u{301}COLE") == "e\u{301}cole"
  expect Spelling.snake.apply("HTTPE\u{301}cole") == "http_e\u{301}cole"
  expect Spelling.kebab.apply("I \u{2764}\u{fe0f} NY") == "i-ny"
}

test "words are split at the same places, however their accents are encoded" {
  set_time_limit(120s)

  for char in decomposable_chars() {
    for name in ["{char}B", "a{char}b", "A{char}b", "A{char}B", "a {char} b"] {
      decomposed = Spelling.snake.apply(unicode.nfd(name))
      expect unicode.nfd(decomposed) == unicode.nfd(Spelling.snake.apply(name))
    }
  }
}

// None is past the third plane.
fn decomposable_chars() -> List<Char> {
  List
    .filled_by(0x30000, code => code)
    .filter_map(code => Char.of(u32(code)))
    .filter(char => unicode.nfd("{char}") != "{char}")
}

test "a text with no words has an empty name" {
  expect each(Spelling.snake, :kebab, :camel, :pascal).apply(each("", "../")) == ""
}

expect Spelling.quote.apply("say \"hi\"\n") == `"say \"hi\"\n"`
