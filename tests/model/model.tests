// A slow model of a whole expansion. It's written from the spec, and calls nothing of the
// package's.

import ./world { Feature, File, Lines, Outcome, Row, Slot, Snippet, World, full_name, is_repeated }

pub fn model(world: World) -> Outcome {
  written = world.features.flat_map(feature => feature.snippets)
  if written.any(
    snippet => snippet.overrides.any(reference => is_idle(reference, snippet, written))
  ) {
    return :idle_override
  }

  chosen = chosen_features(world.features).map(feature => with_copies(feature, world.items))
  if chosen.any(a => chosen.any(b => a.conflicts.has(b.name))) { return :conflict }
  snippets = settled(chosen.flat_map(feature => feature.snippets)) else return :no_winner
  files = chosen.flat_map(feature => feature.files)
  paths = files.map(file => file.path.lower_ascii())
  if paths.any(a => paths.count(b => a == b) > 1) { return :collision }
  if paths.any(a => paths.any(b => b.starts_with("{a}/"))) { return :file_is_folder }
  slots = files.flat_map(file => rendered_slots(file, snippets).map(slot => (file.path, slot.name)))
  if slots.any(a => slots.count(b => a == b) > 1) { return :repeated_slot }
  if snippets.any(snippet => not slots.has((snippet.path, snippet.slot))) { return :no_slot }

  var rows = List<Row>()
  for feature in chosen {
    for file in feature.files {
      for slot in rendered_slots(file, snippets) {
        if slot.if_filled == :nothing or is_filled(file, slot, snippets) {
          rows.push(Row { path: file.path, text: "heading\n", features: [feature.name] })
        }

        here = snippets.filter(
          snippet => snippet.path == file.path and snippet.slot == slot.name and snippet.lines != []
        )
        rows.append(slot_rows(file.path, feature.name, slot, here) else return :no_order)
      }
    }
  }

  :project(rows)
}

// An override is idle if it names no other snippet that has a key.
pub fn is_idle(reference: Text, writer: Snippet, written: [Snippet]) -> Bool {
  not written.any(other => refers_to(reference, writer, other) and other.key is not none)
}

pub fn chosen_features(features: [Feature]) -> List<Feature> {
  var chosen = List<Feature>()
  for _ in features {
    chosen = features.filter(
      feature => feature.is_wanted or chosen.any(other => other.requires.has(feature.name))
    )
  }

  chosen
}

// Replaces its files and snippets with their copies.
pub fn with_copies(feature: Feature, items: [Text]) -> Feature {
  var files = List<File>(), snippets = List<Snippet>()
  for file in feature.files {
    if not file.path.has('@') { files.push(file) }
    for item in items.filter(_ => file.path.has('@')) {
      files.push(File { ..file, path: file.path.replace("@", item) })
    }
  }

  for snippet in feature.snippets {
    if not is_repeated(snippet) {
      snippets.push(Snippet { ..snippet, lines: rendered(snippet, "") })
    }

    for item in items.filter(
      item => is_repeated(snippet) and not (snippet.is_picky and item == "1")
    ) {
      lines = rendered(snippet, item)
      key = snippet.key.map(written => written.replace("@", item))
      snippets.push(Snippet { ..snippet, path: snippet.path.replace("@", item), lines, key })
    }
  }

  Feature { ..feature, files, snippets }
}

fn rendered(snippet: Snippet, item: Text) -> Lines {
  has_tags = snippet.tags != "" or snippet.lines.any(line => line.has('@'))
  lines = snippet.lines.map(line => line.replace("@", item))
  if has_tags and not shows(lines) { [] } else { lines }
}

// Gives each snippet the text that wins its key, or returns none if a key lacks a single winner.
pub fn settled(snippets: [Snippet]) -> List<Snippet>? {
  var outcome = List<Snippet>()
  for snippet in snippets {
    rivals = [snippet] + snippets.filter(other => share_key(snippet, other))
    [lines] = Set.of(rivals.map(rival => rival.lines)).keys().filter(text => wins(text, rivals))
      else return none
    outcome.push(Snippet { ..snippet, lines, has_lost: lines != snippet.lines })
  }

  outcome
}

fn share_key(a: Snippet, b: Snippet) -> Bool {
  [a, b].all(snippet => (snippet.key else "") != "" and snippet.lines != [])
    and (a.path, a.slot, a.key) == (b.path, b.slot, b.key)
}

fn wins(text: Lines, rivals: [Snippet]) -> Bool {
  rivals
    .filter(rival => rival.lines != text)
    .all(loser => rivals.any(giver => giver.lines == text and is_named_by(loser, giver)))
}

pub fn is_named_by(snippet: Snippet, writer: Snippet) -> Bool {
  writer.overrides.any(reference => refers_to(reference, writer, snippet))
}

fn rendered_slots(file: File, snippets: [Snippet]) -> List<Slot> {
  file.slots.filter(slot => slot.if_filled != :heading_and_slot or is_filled(file, slot, snippets))
}

fn is_filled(file: File, slot: Slot, snippets: [Snippet]) -> Bool {
  snippets.any(
    snippet => (snippet.path, snippet.slot) == (file.path, slot.name)
      and not snippet.has_lost
      and shows(snippet.lines)
  )
}

// Returns a slot's lines, or none if its snippets have no order.
fn slot_rows(path: Text, owner: Text, slot: Slot, snippets: [Snippet]) -> List<Row>? {
  given = Set.of(snippets.map(snippet => snippet.lines)).keys()
  texts = if slot.sorting == :unsorted { given } else { alphabetized(given) }
  if not has_order(texts, snippets) { return none }
  ordered = Set.of(texts.flat_map(last => with_predecessors(last, texts, snippets))).keys()

  var rows = List<Row>()
  for at, lines in ordered {
    givers = snippets
      .filter(snippet => snippet.lines == lines and not snippet.has_lost)
      .map(snippet => snippet.owner)
    is_followed = ordered[at + 1..].any(later => shows(later))
    for index, line in lines {
      is_separated = is_followed and shows([line]) and not shows(lines[index + 1..])
      divider = if is_separated { slot.divider } else { none }
      indent = if line == "" { "" } else { slot.indent }
      mark = if is_separated { slot.mark } else { "" }
      text = "{indent}{line}{mark}{slot.ending}"
      rows.push(Row { path, text, features: Set.of(givers).keys() })
      if divider is some(rule) {
        rows.push(Row { path, text: rule + slot.ending, features: [owner] })
      }
    }
  }

  rows
}

// A text's place is the number of texts that are ahead of it.
fn alphabetized(texts: [Lines]) -> List<Lines> {
  List.filled_by(
    texts.size,
    place => texts.first_where(text => texts.count(other => is_ahead(other, text)) == place)
      else panic("different texts never tie"),
  )
}

fn is_ahead(a: Lines, b: Lines) -> Bool {
  ignoring_case = compare_texts(a, b, keeps_capitals: false)
  (if ignoring_case != 0 { ignoring_case } else { compare_texts(a, b, keeps_capitals: true) }) < 0
}

// It's negative if the first comes first, and 0 if they're equal.
fn compare_texts(a: Lines, b: Lines, keeps_capitals: Bool) -> Int {
  for at in 0..min(a.size, b.size) {
    first = code_points(a[at], keeps_capitals)
    second = code_points(b[at], keeps_capitals)
    for column in 0..min(first.size, second.size) {
      if first[column] != second[column] { return first[column] - second[column] }
    }

    if first.size != second.size { return first.size - second.size }
  }

  a.size - b.size
}

fn code_points(line: Str, keeps_capitals: Bool) -> List<Int> {
  line.char_list()
    .map(char => if char is 'A'..='Z' and not keeps_capitals { Int(char) + 32 } else { Int(char) })
}

fn shows(lines: [Text]) -> Bool { lines.join("").replace("\u{a0}", "").trim() != "" }

fn must_precede(first: Lines, second: Lines, snippets: [Snippet]) -> Bool {
  firsts = snippets.filter(snippet => snippet.lines == first)
  seconds = snippets.filter(snippet => snippet.lines == second)
  first != second and firsts.any(a => seconds.any(b => is_put_ahead(a, b, snippets)))
}

fn is_put_ahead(first: Snippet, second: Snippet, snippets: [Snippet]) -> Bool {
  first.before.any(
    reference => refers_to(reference, first, second) and has_effect(reference, first, snippets)
  )
    or second.after.any(
      reference => refers_to(reference, second, first) and has_effect(reference, second, snippets)
    )
}

// A reference has no effect for a text that a snippet which it refers to also gives.
pub fn has_effect(reference: Text, writer: Snippet, snippets: [Snippet]) -> Bool {
  not snippets.any(other => refers_to(reference, writer, other) and other.lines == writer.lines)
}

// A reference in the writer's before or after never means the writer's own copies.
fn refers_to(reference: Text, writer: Snippet, other: Snippet) -> Bool {
  are_copies = writer.owner == other.owner and writer.position == other.position
  not are_copies and (reference == other.owner or reference == full_name(other))
}

// Placing a text that waits for no other can't rule an order out, so it only tries the first.
fn has_order(texts: [Lines], snippets: [Snippet]) -> Bool {
  first = texts.first_where(text => not texts.any(other => must_precede(other, text, snippets)))
    else return texts.is_empty()
  has_order(texts.filter(text => text != first), snippets)
}

fn with_predecessors(last: Lines, texts: [Lines], snippets: [Snippet]) -> List<Lines> {
  earlier = texts.filter(text => must_precede(text, last, snippets))
  earlier.flat_map(text => with_predecessors(text, texts, snippets)) + [last]
}
