import ./samples { sample_bindings, sample_scope }
import ./template { Piece }

// In these tests, ¶ stands for LF and § for CR LF.
fn pieces_of(source: Str) -> List<Piece> {
  var bindings = sample_bindings()
  bindings.push(:record(Map()))  // None of them uses `filled`.
  parse_contents(source.replace("¶", "\n").replace("§", "\r\n"), sample_scope()).body
    .render(edit bindings)
}

fn text_of(source: Str) -> Text {
  pieces_of(source)
    .map(piece => match piece {
      :text(text) => text
      :slot(slot) => "<{slot.name}>"
    })
    .join("")
}

fn mistake_in(source: Str) -> Text {
  text_of(source) catch scan.ParseError(error) { "{error.line}:{error.column}: {error.message}" }
}

test "values are filled in, and other text is kept exactly" {
  expect text_of(` {{name}}:{{ port }} §{ é }} %}¶`) == " My App:80 \r\n\{ é }} %}\n"
  expect text_of(`${{{ name | snake }}} {{% if yes %}1{% endif %}} {`) == `${my_app} {1} {`
}

test "the first branch that holds is rendered" {
  expect text_of(`{% if yes %}1{% elif yes %}2{% else %}3{% endif %}`) == "1"
  expect text_of(`{% if no %}1{% elif yes %}2{% else %}3{% endif %}`) == "2"
  expect text_of(`{% if no %}1{% elif no %}2{% else %}3{% endif %}`) == "3"
  expect text_of(`{% if no %}1{% endif %}`) == ""
}

test "loops nest, and an inner name hides an outer one until its loop ends" {
  expect text_of(
    `{% for a in tags %}{% for b in tags %}{{a}}{{b}} {% endfor %}{{loop.index}} {% endfor %}`
  ) == "aa ab 1 ba bb 2 "
  expect text_of(`{% for name in tags %}{{name}}{% endfor %}{{name}}`) == "abMy App"
  expect text_of(`{% for a in tags %}{{loop.first}},{{loop.last}} {% endfor %}`)
    == "true,false false,true "
  expect text_of(`{% for a in nothing %}x{% endfor %}`) == ""
}

test "a tag that's alone on its line leaves no line behind" {
  expect text_of(`a¶  {% for t in tags %} §  {{ t }}¶  {% endfor %}¶b`) == "a\n  a\n  b\nb"
  expect text_of(` {% if name != "\"%}" %}¶a¶ {% endif %} `) == "a\n"
  expect text_of(` {% if yes %}a{% endif %}¶`) == " a\n"
}

test "raw text isn't read as a template" {
  expect text_of(`{% raw %}${{ secrets.KEY }} {% if " {% endraw %}`)
    == `${{ secrets.KEY }} {% if " `
  expect text_of(`{% raw %}¶ {% slot a %}¶ {%endraw%}¶`) == " \{% slot a %}\n"
}

test "a slot keeps its line's indent and ending" {
  slot = Slot { name: "a", separator: Separator { mark: "," }, indent: "  ", line_ending: "\r\n" }
  expect pieces_of(`[¶  {% slot a separator "," %}§]`) == [:text("[\n"), :slot(slot), :text("]")]
  expect pieces_of(`[§  {% slot a separator "," %}`) == [:text("[\r\n"), :slot(slot)]
}

test "a slot can say sorted once, on either side of its separator" {
  slot = Slot { name: "a", is_sorted: true, separator: Separator { mark: "," } }
  expect pieces_of(`{% slot a sorted separator "," %}`) == [:slot(slot)]
  expect pieces_of(`{% slot a separator "," sorted %}`) == [:slot(slot)]
  for options in [
    `sorted sorted`,
    `sorted sorted separator ","`,
    `sorted separator "," sorted`,
    `separator "," sorted sorted`,
  ] {
    expect mistake_in("\{% slot a {options} %}") == "1:1: this slot says sorted twice"
  }

  expect pieces_of(`{% slot a sorted_by %}`) fails scan.ParseError { .. }
  expect pieces_of(`{% slot a separator "," sorted separator ";" %}`) fails scan.ParseError { .. }
}

test "a slot always starts a new line" {
  expect text_of(`a{% if no %}¶{% else %}¶{% slot b %}¶{% endif %}`) == "a\n<b>"
}

test "a mistake is reported with its line and column" {
  expect mistake_in(`{% if no %}¶ {{ nmae }}{% endif %}`) == "2:5: unknown name nmae"
  expect mistake_in(`{% for a in tags %}{% endfor %}{{a}}`) == "1:34: unknown name a"
  expect mistake_in(`{% for loop in tags %}`) == "1:8: expected a name for each item"
  expect mistake_in(`a {% if yes %}`) == "1:3: this if has no endif"
  expect mistake_in(`{% raw %}a`) == "1:1: this raw has no endraw"
  expect mistake_in(`{% if no %}{% else %}{% else %}`) == "1:22: expected endif"
  expect mistake_in(`{% endfor %}`) == "1:1: unexpected endfor"
  expect mistake_in(`{% include a %}`) == "1:1: unknown tag"
  expect mistake_in(`{% slot a %} b`) == "1:1: a slot needs a line to itself"
  expect mistake_in("\u{feff}\{% slot a %}")
    == "1:2: a slot can't share its line with a byte order mark"
  expect parse_template(`{% slot a %}`, []) fails scan.ParseError {
    message: "only a file's contents can have a slot",
    ..,
  }
}

const fragments: List<Text> = [
  " ",
  "¶",
  "§",
  "é",
  `{`,
  `"`,
  `{{ name }}`,
  `{{ a | snake }}`,
  `{% if no %}`,
  `{% else %}`,
  `{% endif %}`,
  `{% for a in tags %}`,
  `{% endfor %}`,
  `{% raw %}`,
  `{% endraw %}`,
  `¶{% slot a %}¶`,
  `{%`,
  `%}`,
]

test "any source is refused, or else rendered in whole lines" (picks: List<u8>) {
  source = picks.map(pick => fragments[Int(pick) % fragments.size]).join("")
  pieces = pieces_of(source) catch failure {
    block_count = source.count(`{% if`) + source.count(`{% for`)
    expect failure is scan.ParseError(_) or block_count >= max_nesting
    return
  }

  for at, piece in pieces {
    if piece is :text(text) { expect text.ends_with("\n") or at == pieces.size - 1 }
  }
}

test "a byte order mark changes nothing in the text that follows it" {
  (opening, closing) = each(
    (`{% if yes %}`, `{% endif %}`),
    (`{% if no %}`, `{% endif %}`),
    (`{% for a in tags %}`, `{% endfor %}`),
    (`{% raw %}`, `{% endraw %}`),
    (`{{ name }}`, ""),
  )

  gaps = ["", " \t", "¶", " §", "a", "a¶"]
  for before in gaps {
    for inside in gaps {
      for after in gaps {
        source = "{before}{opening}{inside}{closing}{after}"
        expect text_of("\u{feff}{source}") == "\u{feff}" + text_of(source)
      }
    }
  }
}

test "blocks nest until they reach the limit" {
  depth = max_nesting - 1
  expect text_of(`{% if yes %}`.repeat(depth) + "a" + `{% endif %}`.repeat(depth)) == "a"
  expect text_of(`{% if yes %}`.repeat(max_nesting)) fails TooDeep {}
}
