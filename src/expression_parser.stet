// Parses an expression and checks its kinds, so that an author's mistake is found whatever the
// answers are. From the loosest to the tightest, the operators are: or, and, not, the comparisons,
// and the filter's bar.

import json
import scan { Scanner }
import ./answers { Kind }
import ./expression { Expression, Filter, SlotTest, Variable, loop_kind }
import ./names { is_free_name, name_chars }
import ./spellings { Spelling }

// A name that an expression can use. A loop's name stands for an item of the loop's list.
pub data Declared { name: Text, kind: Kind, item_of: Variable? = none }

// The names in scope. A later one hides an earlier one.
pub type Scope = List<Declared>

// Only a file's contents have this in scope. No author can write it, so it hides no question.
pub const slot_flags_name = "filled()"

// A fallback is an `and` or an `or` with a text, a list or another fallback on some side. It comes
// to a flag, though an author who knows Jinja would expect one of its sides.
data Typed { expression: Expression, kind: Kind, offset: Size, is_fallback: Bool = false }

// Parsing recurses, so unlimited nesting would overflow the stack.
pub const max_nesting = 200

pub fn parse_condition(edit input: Scanner, scope: Scope) -> Expression {
  as_condition(parse_or(edit input, scope), input)
}

pub fn parse_printable(edit input: Scanner, scope: Scope) -> Expression {
  typed = parse_or(edit input, scope)
  if not is_scalar(typed.kind) {
    fail input.error_at(typed.offset, "can't print {typed.kind}")
  }

  if typed.is_fallback {
    fail input.error_at(
      typed.offset,
      `this would only print true or false, so use {% if %} to choose a text`,
    )
  }

  typed.expression
}

// Parses "NAME in LIST", adds the name and `loop` to the scope, and returns the list.
pub fn parse_loop(edit input: Scanner, edit scope: Scope) -> Variable {
  start = token_offset(edit input)
  name = input.eat_word(name_chars)
  if not is_free_name(name) { fail input.error_at(start, "expected a name for each item") }
  if not input.eat_keyword("in", name_chars) { fail input.error("expected in") }
  (list, kind) = parse_list(edit input, scope)
  scope.push(Declared { name, kind, item_of: list })
  scope.push(Declared { name: "loop", kind: loop_kind })
  list
}

// Skips whitespace, and returns where the next token starts.
pub fn token_offset(edit input: Scanner) -> Size {
  _ = input.skip_to_token()
  input.offset()
}

// Parses a string in JSON's syntax.
pub fn parse_string(edit input: Scanner) -> Text {
  start = token_offset(edit input)
  input.expect_token("\"")
  while input.next() is some(char) and char != '"' {
    if char == '\\' { _ = input.next() }
  }

  json.unquote(input.text_since(start)) else fail input.error_at(start, "malformed string")
}

pub fn parse_slot_name(edit input: Scanner) -> Text {
  name = input.eat_word(name_chars)
  if name.is_empty() { fail input.error("expected the slot's name") }
  name
}

fn parse_or(edit input: Scanner, scope: Scope) -> Typed {
  parse_joined(
    edit input,
    "or",
    (edit rest) => parse_and(edit rest, scope),
    (take terms) => :any_of(terms),
  )
}

fn parse_and(edit input: Scanner, scope: Scope) -> Typed {
  parse_joined(
    edit input,
    "and",
    (edit rest) => parse_not(edit rest, scope),
    (take terms) => :all_of(terms),
  )
}

// Parses one side, or several with the keyword between them.
fn parse_joined(
  edit input: Scanner,
  keyword: Str,
  parse_side: fn(edit Scanner) -> Typed fails scan.ParseError | TooDeep,
  join: fn(take List<Expression>) -> Expression,
) -> Typed {
  first = parse_side(edit input)
  if not input.eat_keyword(keyword, name_chars) { return first }

  var terms: List<Expression> = [as_condition(first, input)]
  var is_fallback = makes_fallback(first)
  loop {
    side = parse_side(edit input)
    if makes_fallback(side) { is_fallback = true }
    terms.push(as_condition(side, input))
    if not input.eat_keyword(keyword, name_chars) {
      return Typed { expression: join(terms), kind: :flag, offset: first.offset, is_fallback }
    }
  }
}

fn makes_fallback(side: Typed) -> Bool { side.kind is not :flag or side.is_fallback }

fn parse_not(edit input: Scanner, scope: Scope) -> Typed {
  max_depth max_nesting

  start = token_offset(edit input)
  if not input.eat_keyword("not", name_chars) { return parse_comparison(edit input, scope) }
  flag(:negated(as_condition(parse_not(edit input, scope), input)), start)
}

fn parse_comparison(edit input: Scanner, scope: Scope) -> Typed {
  left = parse_filtered(edit input, scope)
  if input.eat_keyword("in", name_chars) {
    (list, item_kind) = parse_list(edit input, scope)
    check_comparable(left, item_kind, input)
    return flag(:member(left.expression, list), left.offset)
  }

  is_negated = input.eat_token("!=")
  if not is_negated and not input.eat_token("==") { return left }
  right = parse_filtered(edit input, scope)
  check_comparable(left, right.kind, input)
  check_comparable(right, left.kind, input)
  equal: Expression = :equal(left.expression, right.expression)
  flag(if is_negated { :negated(equal) } else { equal }, left.offset)
}

fn parse_filtered(edit input: Scanner, scope: Scope) -> Typed {
  operand = parse_operand(edit input, scope)
  if not input.eat_token("|") { return operand }

  var filters: List<Filter> = [parse_filter(edit input, operand.kind)]
  while input.eat_token("|") { filters.push(parse_filter(edit input, :text)) }
  Typed { expression: :filtered(operand.expression, filters), kind: :text, offset: operand.offset }
}

fn parse_filter(edit input: Scanner, kind: Kind) -> Filter {
  start = token_offset(edit input)
  name = input.eat_word(name_chars)
  arguments = parse_arguments(edit input)
  filter = filter_named(name, arguments)
    else fail input.error_at(start, "unknown filter, or wrong arguments for it")

  is_suitable = match filter {
    :spell(_) | :replace(_, _) => is_text(kind)
    :join(_) => kind is :list(item_kind) and is_scalar(item_kind)
  }

  if not is_suitable { fail input.error_at(start, "can't apply {name} to {kind}") }
  filter
}

fn filter_named(name: Str, arguments: [Text]) -> Filter? {
  match (name, arguments) {
    ("replace", [part, replacement]) if not part.is_empty() => :replace(part, replacement)
    ("join", [separator]) => :join(separator)
    (_, []) => :spell(try Spelling.from_name(name))
    else => none
  }
}

fn parse_arguments(edit input: Scanner) -> List<Text> {
  if not input.eat_token("(") { return [] }
  var arguments: List<Text> = [parse_string(edit input)]
  while input.eat_token(",") { arguments.push(parse_string(edit input)) }
  input.expect_token(")")
  arguments
}

fn parse_operand(edit input: Scanner, scope: Scope) -> Typed {
  offset = token_offset(edit input)
  if input.eat("(") {
    inner = parse_or(edit input, scope)
    input.expect_token(")")
    return inner
  }

  if input.eat_keyword("true", name_chars) { return flag(:literal(:flag(true)), offset) }
  if input.eat_keyword("false", name_chars) { return flag(:literal(:flag(false)), offset) }
  if opens_slot_test(input) {
    return flag(:filled(parse_slot_test(edit input, scope)), offset)
  }

  match input.peek() {
    some('"') => Typed {
      expression: :literal(:text(parse_string(edit input))),
      kind: :text,
      offset,
    }
    some('-' | '0'..='9') => Typed {
      expression: :literal(:number(parse_number(edit input))),
      kind: :number,
      offset,
    }
    else => {
      (variable, kind) = parse_variable(edit input, scope)
      Typed { expression: :variable(variable), kind, offset }
    }
  }
}

// Without a parenthesis after it, `filled` is a name like any other.
fn opens_slot_test(input: Scanner) -> Bool {
  var ahead = scan.new(input.rest)
  ahead.eat("filled") and ahead.eat_token("(")
}

fn parse_slot_test(edit input: Scanner, scope: Scope) -> SlotTest {
  offset = input.offset()
  position = scope.find_last_where(declared => declared.name == slot_flags_name)
    else fail input.error("only a file's contents can use filled")
  input.expect_token("filled")
  input.expect_token("(")
  slot = parse_slot_name(edit input)
  input.expect_token(")")
  SlotTest { slot, offset, position }
}

fn parse_number(edit input: Scanner) -> Int {
  start = input.offset()
  _ = input.eat("-")
  input.skip_while(name_chars)
  input.text_since(start).to_int() else fail input.error_at(start, "malformed number")
}

// Returns a variable that holds a list, and the kind of its items.
fn parse_list(edit input: Scanner, scope: Scope) -> (Variable, Kind) {
  start = token_offset(edit input)
  (variable, kind) = parse_variable(edit input, scope)
  :list(item_kind) = kind else fail input.error_at(start, "expected a list, not {kind}")
  (variable, item_kind)
}

fn parse_variable(edit input: Scanner, scope: Scope) -> (Variable, Kind) {
  start = token_offset(edit input)
  name = input.eat_while(name_chars)
  if name.is_empty() { fail input.error("expected a value") }
  position =
    scope.find_last_where(declared => declared.name == name) else fail unknown_name(input, start)

  var variable = if scope[position].item_of is some(list) {
    Variable { position: list.position, steps: list.steps + [:item(position)] }
  } else {
    Variable { position }
  }

  var kind: read Kind = scope[position].kind
  while input.eat(".") {
    field = input.eat_while(name_chars)
    :record(questions) = kind else fail unknown_name(input, start)
    at = questions.find_where(question => question.name == field)
      else fail unknown_name(input, start)
    kind = questions[at].kind
    variable.steps.push(:field(field))
  }

  (variable, kind)
}

fn unknown_name(input: Scanner, start: Size) -> scan.ParseError {
  input.error_at(start, "unknown name {input.text_since(start)}")
}

fn flag(take expression: Expression, offset: Size) -> Typed {
  Typed { expression, kind: :flag, offset }
}

// A choice is refused, because "if database" would be true even when the choice is "none".
fn as_condition(take typed: Typed, input: Scanner) -> Expression {
  if typed.kind is not :flag | :text | :list(_) {
    fail input.error_at(typed.offset, "expected a condition, not {typed.kind}")
  }

  typed.expression
}

fn check_comparable(typed: Typed, other: Kind, input: Scanner) {
  if typed.expression is :literal(:text(text))
      and other is :choice(options)
      and not options.has(text) {
    fail input.error_at(typed.offset, "{json.quote(text)} isn't {other}")
  }

  is_comparable = if is_text(other) {
    is_text(typed.kind)
  } else {
    is_scalar(other) and typed.kind == other
  }

  if not is_comparable {
    fail input.error_at(typed.offset, "can't compare {typed.kind} with {other}")
  }
}

fn is_text(kind: Kind) -> Bool { kind is :text | :choice(_) }

fn is_scalar(kind: Kind) -> Bool { kind is not :list(_) | :record(_) }
