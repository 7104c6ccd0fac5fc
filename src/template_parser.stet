// Parses a template: text with {{ values }} and {% tags %} in it.

import scan { Scanner }
import ./expression { SlotTest }
import ./expression_parser {
  Declared, Scope, max_nesting, parse_condition, parse_loop, parse_printable, parse_slot_name,
  parse_string, slot_flags_name,
}
import ./names { name_chars }
import ./template { Branch, Contents, Node, Separator, Slot, Template }

// A tag whose keyword has been read.
data Tag { keyword: Text, offset: Size }

// The tag is the one that ended the block, such as an else. It's none at the end of the source.
data Block { body: Template, end: Tag? }

data SlotOptions { is_sorted: Bool, separator: Separator }

type Parser {
  input: Scanner,
  scope: Scope,
  allows_slots: Bool,
  // Those that it has met so far, in any branch.
  slots: Set<Text> = Set(),
  slot_tests: List<SlotTest> = [],
}

const space_or_tab = ascii_set(" \t")
const byte_order_mark = "\u{feff}"

// Parses any template but a file's contents.
pub fn parse_template(source: Str, scope: Scope) -> Template {
  var parser = Parser { input: scan.new(source), scope, allows_slots: false }
  parser.parse_to_end()
}

pub fn parse_contents(source: Str, scope: Scope) -> Contents {
  var parser = Parser { input: scan.new(source), scope, allows_slots: true }
  parser.scope.push(Declared { name: slot_flags_name, kind: :record([]) })
  body = parser.parse_to_end()

  // This has to wait until the end, since a slot may be below its test.
  if parser.slot_tests.first_where(tested => not parser.slots.has(tested.slot)) is some(stray) {
    fail parser.input.error_at(stray.offset, "this file has no slot {stray.slot}")
  }

  Contents { body, tested_slots: parser.slot_tests.map(tested => tested.slot) }
}

// A parsed template can't tell this, since a raw block comes out as plain text.
pub fn has_tags(source: Str) -> Bool { source.contains(`{{`) or source.contains(`{%`) }

fn Parser.parse_to_end(edit self) -> Template {
  block = @parse_block()
  if block.end is some(tag) { fail @input.error_at(tag.offset, "unexpected {tag.keyword}") }
  block.body
}

fn Parser.parse_block(edit self) -> Block {
  max_depth max_nesting

  var nodes = List<Node>()
  loop {
    text = @eat_text()
    if not text.is_empty() { nodes.push(:text(text)) }
    if @input.is_at_end() { return Block { body: Template { nodes }, end: none } }
    if @input.eat(`{{`) {
      value = parse_printable(edit @input, @scope)
      @slot_tests.append(value.slot_tests())
      nodes.push(:value(value))
      @input.expect_token(`}}`)
      continue
    }

    tag = @open_tag()
    nodes.push(match tag.keyword {
      "if" => @parse_if(tag)
      "for" => @parse_for(tag)
      "raw" => @parse_raw(tag)
      "slot" => @parse_slot(tag)
      "elif" | "else" | "endif" | "endfor" | "endraw" => return Block {
        body: Template { nodes },
        end: tag,
      }
      else => fail @input.error_at(tag.offset, "unknown tag")
    })
  }
}

fn Parser.parse_if(edit self, opening: Tag) -> Node {
  var branches = List<Branch>(), tag = opening
  loop {
    is_else = tag.keyword == "else"
    condition = if not is_else {
      parse_condition(edit @input, @scope)
    } else {
      :literal(:flag(true))
    }

    @slot_tests.append(condition.slot_tests())
    @close_tag(tag)
    block = @parse_block()
    branches.push(Branch { condition, body: block.body })
    if not is_else and block.end is some(next) and next.keyword is "elif" | "else" {
      tag = next
    } else {
      @close_block(opening, block.end)
      return :branches(branches)
    }
  }
}

fn Parser.parse_for(edit self, opening: Tag) -> Node {
  outer_size = @scope.size
  list = parse_loop(edit @input, edit @scope)
  @close_tag(opening)
  block = @parse_block()
  @close_block(opening, block.end)
  @scope.truncate(outer_size)
  :repeat(list, block.body)
}

fn Parser.parse_raw(edit self, opening: Tag) -> Node {
  @close_tag(opening)
  start = @input.offset()
  loop {
    _ = @input.eat_until_text(`{%`)
    if @input.is_at_end() { fail @unclosed(opening) }
    tag = @open_tag()
    if tag.keyword == "endraw" {
      @close_tag(tag)
      return :text(@text_before_tag(start, tag.offset))
    }
  }
}

fn Parser.parse_slot(edit self, tag: Tag) -> Node {
  line = @slot_line(tag)
  name = parse_slot_name(edit @input)
  @slots.add(name)
  SlotOptions { is_sorted, separator } = @parse_slot_options(tag)
  @close_tag(tag)
  :slot(Slot { name, is_sorted, separator, indent: line.indent, line_ending: line.ending })
}

// Returns this tag's line, or fails if a slot can't be there.
fn Parser.slot_line(self, tag: Tag) -> TagLine {
  if not @allows_slots {
    fail @input.error_at(tag.offset, "only a file's contents can have a slot")
  }

  // The mark would be left on a line of its own, which would look like a blank one.
  if @input.text[..tag.offset].trim_end_chars(space_or_tab) == byte_order_mark {
    fail @input.error_at(tag.offset, "a slot can't share its line with a byte order mark")
  }

  tag_line(@input.text, tag.offset)
    else fail @input.error_at(tag.offset, "a slot needs a line to itself")
}

// Each option may be given once, in either order.
fn Parser.parse_slot_options(edit self, tag: Tag) -> SlotOptions {
  var is_sorted = false, separator: Separator? = none
  loop {
    if @input.eat_keyword("sorted", name_chars) {
      if is_sorted {
        fail @input.error_at(tag.offset, "this slot says sorted twice")
      }

      is_sorted = true
    } else if separator is none and @input.eat_keyword("separator", name_chars) {
      separator = split_separator(parse_string(edit @input))
    } else {
      return SlotOptions { is_sorted, separator: separator else Separator {} }
    }
  }
}

fn split_separator(text: Str) -> Separator {
  lines = text.replace("\r\n", "\n").split('\n').map(line => copy line)
  Separator { mark: lines[0], further_lines: lines[1..] }
}

// Consumes the text up to the next value or tag.
fn Parser.eat_text(edit self) -> Text {
  start = @input.offset()
  loop {
    _ = @input.eat_until('{')
    if @input.rest.starts_with(`{%`) { return @text_before_tag(start, @input.offset()) }

    // In a run of braces, as in ${{{ name }}}, the last ones open the value or the tag.
    opens_value = @input.rest.starts_with(`{{`) and @input.rest.get(2) is not some('{' | '%')
    if opens_value or not @input.eat(`{`) { return @input.text_since(start) }
  }
}

// A tag that's alone on its line takes the whole line with it. This leaves out its indent, and
// close_tag skips the rest.
fn Parser.text_before_tag(self, start: Size, tag_offset: Size) -> Text {
  indent = tag_line(@input.text, tag_offset)?.indent else ""
  @input.text[start..tag_offset - indent.size]
}

fn Parser.open_tag(edit self) -> Tag {
  offset = @input.offset()
  @input.expect_token(`{%`)
  Tag { keyword: @input.eat_word(name_chars), offset }
}

fn Parser.close_tag(edit self, tag: Tag) {
  @input.expect_token(`%}`)
  if tag_line(@input.text, tag.offset) is not none {
    _ = @input.eat_until('\n')
    _ = @input.eat("\n")
  }
}

fn Parser.close_block(edit self, opening: Tag, end: Tag?) {
  tag = end else fail @unclosed(opening)
  expected = "end{opening.keyword}"
  if tag.keyword != expected { fail @input.error_at(tag.offset, "expected {expected}") }
  @close_tag(tag)
}

fn Parser.unclosed(self, opening: Tag) -> scan.ParseError {
  @input.error_at(opening.offset, "this {opening.keyword} has no end{opening.keyword}")
}

data TagLine { indent: Text, ending: Text }

// Describes the line of the tag at this offset, or returns none if the line has anything else on
// it.
fn tag_line(source: Str, offset: Size) -> TagLine? {
  before = source[..offset].trim_end_chars(space_or_tab)
  if before != "" and before != byte_order_mark and not before.ends_with("\n") { return none }
  after = (try after_tag(source[offset..])).trim_start_chars(space_or_tab)
  if after.bytes is not [] | ['\n', ..] | ['\r', '\n', ..] { return none }

  // A last line that has no ending goes by the line above.
  is_crlf = if after.is_empty() { before.ends_with("\r\n") } else { after.starts_with("\r\n") }
  TagLine { indent: source[before.size..offset], ending: if is_crlf { "\r\n" } else { "\n" } }
}

// Returns what follows the tag that the source starts with, or none if it isn't closed.
fn after_tag(source: Str) -> Str? {
  var input = scan.new(source), is_in_string = false
  while is_in_string or not input.eat(`%}`) {
    char = try input.next()
    if char == '"' { is_in_string = not is_in_string }
    if char == '\\' { _ = input.next() }
  }

  input.rest
}
