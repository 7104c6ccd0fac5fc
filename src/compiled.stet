// A feature whose templates have been parsed and checked.

import ./answers { Value }
import ./expression { Bindings, Expression, Variable }
import ./ordering { Constraints }
import ./precedence { Precedence }
import ./problem { SlotAddress }
import ./template { Contents, Piece, Template }

// It refers to other features by their positions in the definition.
pub data CompiledFeature {
  name: Text,
  condition: Expression,
  requires: List<Int>,
  conflicts: List<Int>,
  files: List<CompiledFile>,
  snippets: List<CompiledSnippet>,
}

pub data CompiledFile { repetition: Repetition, path: Template, contents: Contents }

pub data CompiledSnippet {
  repetition: Repetition,
  file: Template,
  slot: Text,
  text: Template,
  text_has_tags: Bool,
  key: Template?,
  constraints: Constraints,
  precedence: Frozen<Precedence>,
}

// An `each` and a `when`.
pub data Repetition { loops: List<Variable>, condition: Expression }

// What one repetition of a file, or of a snippet, renders to.
pub data FileCopy { path: Text, pieces: List<Piece> }
pub data SnippetCopy { file: Text, text: Text, key: Text }

pub fn CompiledFile.render(
  self,
  edit bindings: Bindings,
  filled: Set<SlotAddress>,
) -> List<FileCopy> {
  claim identical(bindings, old bindings)

  var copies = List<FileCopy>()
  @repetition.bind_each(edit bindings, (edit inner) => {
    path = @path.render_text(edit inner)
    inner.push(slot_flags(path, @contents.tested_slots, filled))
    pieces = @contents.body.render(edit inner)
    _ = inner.pop()
    copies.push(FileCopy { path, pieces })
  })

  copies
}

// Returns what `filled` comes to for each of these slots, in the file at this path.
fn slot_flags(path: Str, names: [Text], filled: Set<SlotAddress>) -> Value {
  claim result is :record(flags) and every name in names {
    flags.get(name) is some(:flag(flag)) and flag == filled.has(SlotAddress { path, name })
  }

  :record(Map.of(names, name => (name, Value.flag(filled.has(SlotAddress { path, name })))))
}

pub fn CompiledSnippet.render(self, edit bindings: Bindings) -> List<SnippetCopy> {
  claim identical(bindings, old bindings)

  var copies = List<SnippetCopy>()
  @repetition.bind_each(edit bindings, (edit inner) => {
    copies.push(SnippetCopy {
      file: @file.render_text(edit inner),
      text: @text.render_text(edit inner),
      key: if @key is some(key) { key.render_text(edit inner) } else { "" },
    })
  })

  copies
}

// These two are for claims, which can't call a function that edits its argument.
pub fn CompiledFile.copies(
  self,
  take bindings: Bindings,
  filled: Set<SlotAddress>,
) -> List<FileCopy> {
  @render(edit bindings, filled)
}

pub fn CompiledSnippet.copies(self, take bindings: Bindings) -> List<SnippetCopy> {
  @render(edit bindings)
}

// Calls visit for each combination of the loops' items that meets the condition.
fn Repetition.bind_each<E>(
  self,
  edit bindings: Bindings,
  visit: fn(edit Bindings) fails E,
  depth: Size = 0,
) fails E {
  claim identical(bindings, old bindings)

  if @loops.get(depth) is some(list) {
    // allow(may-not-terminate): each call is one loop deeper, and the loops run out
    list.bind_each(edit bindings, (edit inner) => @bind_each(edit inner, visit, depth + 1))
  } else if @condition.holds(bindings) {
    visit(edit bindings)
  }
}

// Each feature that's required, or ruled out, is one of these.
pub spec fn refer_to_each_other(features: [CompiledFeature]) -> Bool {
  every feature in features {
    (every at in feature.requires { 0 <= at < features.size })
      and every at in feature.conflicts { 0 <= at < features.size }
  }
}

pub spec fn are_named_apart(features: [CompiledFeature]) -> Bool {
  every i in 0..features.size {
    every j in 0..i { features[i].name != features[j].name }
  }
}
