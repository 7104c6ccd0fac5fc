// Draws nested templates along with what they should come to, without parsing anything.

import random { Rng }
import ./helpers { expand, with_file }

const answers = `{"extras":["x","y"]}`

// The outputs are for where `name` is the answer, a loop's first item, and a loop's second item.
data Sample { source: Text, outputs: List<Text> }

fn constant(source: Text, output: Text) -> Sample {
  Sample { source, outputs: List.filled(3, output) }
}

fn joined(parts: [Sample]) -> Sample {
  Sample {
    source: parts.map(part => part.source).join(""),
    outputs: List.filled_by(3, at => parts.map(part => part.outputs[at]).join("")),
  }
}

// It's either a part of one line, or else whole lines, with each tag alone on its own.
fn draw_body(edit rng: Rng, depth: Int, is_inline: Bool) -> Sample {
  joined(List.filled_by(rng.below(4), _ => match rng.below(if depth > 0 { 4 } else { 2 }) {
    2 => draw_if(edit rng, depth - 1, is_inline)
    3 => draw_for(edit rng, depth - 1, is_inline)
    else => if is_inline { draw_word(edit rng) } else { draw_line(edit rng, depth) }
  }))
}

fn draw_word(edit rng: Rng) -> Sample {
  words = [
    constant(" ", " "),
    constant(`{ é" %} }}`, `{ é" %} }}`),
    constant(`{{ "%} }}" }}`, `%} }}`),
    constant(`{% raw %}{{ name }}{% if{% endraw %}`, `{{ name }}{% if`),
    Sample { source: `{{ name }}`, outputs: ["My App", "x", "y"] },
  ]

  words[rng.below(words.size)]
}

fn draw_line(edit rng: Rng, depth: Int) -> Sample {
  ending = draw_ending(edit rng)
  joined([draw_body(edit rng, depth, is_inline: true), constant(ending, ending)])
}

fn draw_if(edit rng: Rng, depth: Int, is_inline: Bool) -> Sample {
  var source = "", outputs = List.filled(3, Text())
  for (tag, chosen_for) in [(`if name == "x"`, 1), ("elif name in extras", 2), ("else", 0)] {
    body = draw_body(edit rng, depth, is_inline)
    source.add(draw_tag(edit rng, tag, is_inline) + body.source)
    outputs[chosen_for] = body.outputs[chosen_for]
    if rng.below(4) == 0 { break }
  }

  Sample { source: source + draw_tag(edit rng, "endif", is_inline), outputs }
}

fn draw_for(edit rng: Rng, depth: Int, is_inline: Bool) -> Sample {
  opening = draw_tag(edit rng, "for name in extras", is_inline)
  body = draw_body(edit rng, depth, is_inline)
  closing = draw_tag(edit rng, "endfor", is_inline)
  constant(opening + body.source + closing, body.outputs[1] + body.outputs[2])
}

fn draw_tag(edit rng: Rng, words: Str, is_inline: Bool) -> Text {
  tag = "\{%{draw_gap(edit rng)}{words}{draw_gap(edit rng)}%}"
  if is_inline { return tag }
  draw_gap(edit rng) + tag + draw_gap(edit rng) + draw_ending(edit rng)
}

fn draw_gap(edit rng: Rng) -> Text { " \t"[..rng.below(3)] }

fn draw_ending(edit rng: Rng) -> Text {
  if rng.below(2) == 0 { "\n" } else { "\r\n" }
}

test "nested blocks come to what they should, inside a line or around whole ones" (seed: u64) {
  var rng = random.new(seed)
  sample = draw_body(edit rng, depth: 4, is_inline: false)
  expect expand([with_file("base", "a", sample.source)], answers)[0].contents() == sample.outputs[0]
}
