// A parsed template, and how it's rendered. A slot comes out as a piece of its own, and never as a
// marker in the text, so no answer can pass for one.

import ./expression { Bindings, Expression, Variable }

pub data Template { nodes: List<Node> }

// A file's contents, and the slots that they test with `filled`. The body needs one more binding
// than a path does, which is a record with a flag for each of those.
pub data Contents { body: Template, tested_slots: List<Text> }

pub type Node =
  | text(Text)
  | value(Expression)
  // Only the first branch whose condition holds is rendered.
  | branches(List<Branch>)
  | repeat(Variable, Template)
  | slot(Slot)

pub data Branch { condition: Expression, body: Template }

// The indent and the line ending are those of the slot's own line.
pub data Slot {
  name: Text,
  is_sorted: Bool = false,
  separator: Separator = Separator {},
  indent: Text = "",
  line_ending: Text = "\n",
}

// The mark goes at the end of a snippet's line. The further lines have no endings of their own.
pub data Separator { mark: Text = "", further_lines: List<Text> = [] }

pub type Piece = text(Text) | slot(Slot)

// Returns whole lines of text, and the slots between them. Only the last line may lack an ending.
pub fn Template.render(self, edit bindings: Bindings) -> List<Piece> {
  claim identical(bindings, old bindings)

  var output = Output {}
  @render_into(edit output, edit bindings)
  output.end_text()
  output.pieces
}

// Renders a template that has no slots.
pub fn Template.render_text(self, edit bindings: Bindings) -> Text {
  claim identical(bindings, old bindings)

  var output = Output {}
  @render_into(edit output, edit bindings)
  if not output.pieces.is_empty() { panic("the parser refuses a slot outside a file's contents") }
  output.text
}

fn Template.render_into(self, edit output: Output, edit bindings: Bindings) {
  claim identical(bindings, old bindings)

  for node in @nodes {
    match node {
      :text(text) => output.text.add(text)
      :value(value) => output.text.add(value.print(bindings))
      :branches(branches) => if branches.first_where(branch => branch.condition.holds(bindings))
          is some(chosen) {
        chosen.body.render_into(edit output, edit bindings)
      }
      :repeat(list, body) =>
        list.bind_each(edit bindings, (edit inner) => body.render_into(edit output, edit inner))
      :slot(slot) => output.add_slot(slot)
    }
  }
}

// The text is what has been rendered since the last piece.
type Output { pieces: List<Piece> = [], text: Text = "" }

fn Output.add_slot(edit self, take slot: Slot) {
  // A skipped branch may have held this line's ending, and two features can't share a line.
  if not @text.is_empty() and not @text.ends_with("\n") { @text.add(slot.line_ending) }
  @end_text()
  @pieces.push(:slot(slot))
}

fn Output.end_text(edit self) {
  if not @text.is_empty() { @pieces.push(:text(replace(edit @text, ""))) }
}
