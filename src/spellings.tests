test "a name is respelled the same way, however it was typed" {
  name = each("my http server2", "MyHTTPServer2", "myHttpServer2", "__MY_HTTP--SERVER2!")
  expect Spelling.snake.apply(name) == "my_http_server2"
  expect Spelling.kebab.apply(name) == "my-http-server2"
  expect Spelling.camel.apply(name) == "myHttpServer2"
  expect Spelling.pascal.apply(name) == "MyHttpServer2"
}

test "a capital after a digit starts a word only if a small letter follows it" {
  name = each("B2B Shop", "B2BShop")
  expect Spelling.snake.apply(name) == "b2b_shop"
  expect Spelling.kebab.apply(name) == "b2b-shop"
  expect Spelling.camel.apply(name) == "b2bShop"
  expect Spelling.pascal.apply(name) == "B2bShop"
  expect Spelling.snake.apply("3D Viewer") == "3d_viewer"
  expect Spelling.snake.apply("S3Bucket") == "s3_bucket"
  expect Spelling.snake.apply("s3URL") == "s3url"
}

test "that goes for any script's digits and capitals, but not for a letter that has no case" {
  expect Spelling.snake.apply("Б٢Б") == "б٢б"
  expect Spelling.snake.apply("3E\u{301} 3E\u{301}cole") == "3e\u{301}_3_e\u{301}cole"
  expect Spelling.snake.apply("店URL") == "店_url"
}

test "letters and accents of any script stay in their words" {
  expect Spelling.pascal.apply("école d'e\u{301}te\u{301}") == "ÉcoleDE\u{301}te\u{301}"
  expect Spelling.snake.apply("МойПроект हिन्दी") == "мой_проект_हिन्दी"
  expect Spelling.upper.apply("straße") == "STRASSE"
  expect Spelling.lower.apply("É-A") == "é-a"
}

test "a combining mark doesn't split a word, or make one" {
  expect Spelling.snake.apply("E\u{301}COLE") == "e\u{301}cole"
  expect Spelling.snake.apply("HTTPE\u{301}cole") == "http_e\u{301}cole"
  expect Spelling.kebab.apply("I \u{2764}\u{fe0f} NY") == "i-ny"
}

test "words are split at the same places, however their accents are encoded" {
  set_time_limit(120s)

  for char in decomposable_chars() {
    for name in ["{char}B", "a{char}b", "A{char}b", "A{char}B", "a {char} b"] {
      decomposed = Spelling.snake.apply(unicode.nfd(name))
      expect unicode.nfd(decomposed) == unicode.nfd(Spelling.snake.apply(name))
    }
  }
}

// None is past the third plane.
fn decomposable_chars() -> List<Char> {
  List
    .filled_by(0x30000, code => code)
    .filter_map(code => Char.of(u32(code)))
    .filter(char => unicode.nfd("{char}") != "{char}")
}

test "a text with no words has an empty name" {
  expect each(Spelling.snake, :kebab, :camel, :pascal).apply(each("", "../")) == ""
}

expect Spelling.quote.apply("say \"hi\"\n") == `"say \"hi\"\n"`
