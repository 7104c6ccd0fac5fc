import ./samples { sample_bindings, sample_scope }

fn value_of(source: Str) -> Text {
  var input = scan.new(source)
  parsed = parse_printable(edit input, sample_scope())
  input.expect_end()
  parsed.print(sample_bindings())
}

fn is_true(source: Str) -> Bool {
  var input = scan.new(source)
  parsed = parse_condition(edit input, sample_scope())
  input.expect_end()
  parsed.holds(sample_bindings())
}

fn mistake_in(source: Str) -> Text {
  value_of(source) catch scan.ParseError(error) { "{error.column}: {error.message}" }
}

test "names, fields and literals are printed" {
  expect value_of("name") == "My App"
  expect value_of("owner.site") == "org.example"
  expect value_of("port") == "80"
  expect value_of("-9223372036854775808") == "-9223372036854775808"
  expect value_of(`"}}\"é\n"`) == "}}\"é\n"
}

test "filters apply from left to right" {
  expect value_of("name | snake | upper") == "MY_APP"
  expect value_of(`owner.site | replace(".", "/")`) == "org/example"
  expect value_of(`tags | join(", ") | quote`) == `"a, b"`
}

test "comparisons" {
  holds =
    each(`license == "MIT"`, "port != 81", `"b" in tags`, `name | kebab == "my-app"`, "no == false")
  expect value_of(holds) == "true"
  expect value_of(each(`license != "MIT"`, "port == 81", "name in tags", "license == name"))
    == "false"
}

test "not binds tighter than and, and that tighter than or" {
  expect value_of(each("yes or yes and no", "no or no or true", "not not yes", `not "c" in tags`))
    == "true"
  expect value_of(each("(yes or yes) and no", "not no and no", "yes and yes and no")) == "false"
}

test "a text or a list holds unless it's empty" {
  expect is_true("name and tags")
  expect not is_true(`"" or nothing`)
}

test "a wrong name or kind is found even where it wouldn't be evaluated" {
  expect mistake_in("yes or nmae") == "8: unknown name nmae"
  expect mistake_in("owner.name") == "1: unknown name owner.name"
  expect mistake_in("name.size") == "1: unknown name name.size"
  expect mistake_in("tags") == "1: can't print a list"
  expect mistake_in("not port") == "5: expected a condition, not a number"
  expect mistake_in(`port == "80"`) == "1: can't compare a number with a text"
  expect mistake_in(`"a" in name`) == "8: expected a list, not a text"
  expect mistake_in("port | snake") == "8: can't apply snake to a number"
  expect mistake_in(`name | join("")`) == "8: can't apply join to a text"
}

test "a choice is only compared with its options" {
  expect mistake_in(`license == "mit"`) == `12: "mit" isn't one of "MIT", "ISC"`
  expect mistake_in(`"b" in nothing`) == `1: "b" isn't one of "a"`
  expect mistake_in("not license") == `5: expected a condition, not one of "MIT", "ISC"`
}

test "bad syntax is refused" {
  expect mistake_in("yes and") == "8: expected a value"
  expect mistake_in(each(`"a`, `"\q"`, `"\`)) == "1: malformed string"
  expect mistake_in(each("-", "1x", "9223372036854775808")) == "1: malformed number"
  filter = each("shout", "join", `snake("a")`, `replace("", "a")`)
  expect mistake_in("name | {filter}") == "8: unknown filter, or wrong arguments for it"
}

test "an expression may be long, but not endlessly deep" {
  expect value_of("no or ".repeat(5000) + "yes") == "true"
  expect value_of(each("(", "not ").repeat(5000)) fails TooDeep {}
}

test "whatever the parser accepts can be evaluated without a panic" {
  operands = sample_scope().map(declared => declared.name)
  filters = ["", "| snake", `| join("")`, `| replace("a", "b")`]
  terms = operands.flat_map(operand => filters.map(filter => "{operand} {filter}"))
  operator = each("==", "!=", "in", "and", "or", "and not")
  var accepted = 0
  for left in terms {
    for right in terms {
      _ = is_true("{left} {operator} {right}") catch scan.ParseError(_) { continue }
      accepted += 1
    }
  }

  expect accepted > 0
}
