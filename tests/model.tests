// Compares whole expansions with a slow model that's written from the spec, and calls nothing of
// the package's. The worlds are tiny, so that texts, paths and constraints often meet.

import json
import random { Rng }
import skeleton { DefinitionError, SlotAddress, SnippetOrigin }
import ./helpers { expand }

// A file or a snippet that has an @ in it is repeated, and the @ stands for each of the items.
data World { features: List<Feature>, items: List<Text> }

data Feature {
  name: Text,
  is_wanted: Bool,
  requires: List<Text>,
  conflicts: List<Text>,
  files: List<File>,
  snippets: List<Snippet>,
}

// It has a heading above each slot.
data File { path: Text, slots: List<Slot> }

// Its separator is the mark, and then a line break and the divider if it has one.
data Slot {
  name: Text,
  indent: Text,
  mark: Text,
  line_break: Text,
  divider: Text?,
  ending: Text,
  if_filled: IfFilled = :nothing,
  sorting: Sorting = :unsorted,
}

// Where a slot says `sorted`, if it does.
type Sorting = unsorted | before_separator | after_separator

// What's inside an `if` on whether the slot is filled.
type IfFilled = nothing | heading | heading_and_slot

// If it's picky, it isn't repeated for the item "1".
data Snippet {
  owner: Text,
  // Its place among its owner's snippets, which all of its copies share.
  position: Int,
  name: Text?,
  path: Text,
  slot: Text,
  // Tags that render to nothing, which are written ahead of its lines.
  tags: Text = "",
  lines: Lines,
  ending: Text,
  is_picky: Bool,
  before: List<Text>,
  after: List<Text>,
  key: Text? = none,
  overrides: List<Text> = [],
  has_lost: Bool = false,
}

type Lines = List<Text>

// A line of a project.
data Row { path: Text, text: Text, features: List<Text> }

type Outcome =
  | project(List<Row>)
  | idle_override
  | conflict
  | no_winner
  | collision
  | file_is_folder
  | repeated_slot
  | no_slot
  | no_order

fn model(world: World) -> Outcome {
  written = world.features.flat_map(feature => feature.snippets)
  if written.any(
    snippet => snippet.overrides.any(reference => is_idle(reference, snippet, written))
  ) {
    return :idle_override
  }

  chosen = chosen_features(world.features).map(feature => with_copies(feature, world.items))
  if chosen.any(a => chosen.any(b => a.conflicts.has(b.name))) { return :conflict }
  snippets = settled(chosen.flat_map(feature => feature.snippets)) else return :no_winner
  files = chosen.flat_map(feature => feature.files)
  paths = files.map(file => file.path.lower_ascii())
  if paths.any(a => paths.count(b => a == b) > 1) { return :collision }
  if paths.any(a => paths.any(b => b.starts_with("{a}/"))) { return :file_is_folder }
  slots = files.flat_map(file => rendered_slots(file, snippets).map(slot => (file.path, slot.name)))
  if slots.any(a => slots.count(b => a == b) > 1) { return :repeated_slot }
  if snippets.any(snippet => not slots.has((snippet.path, snippet.slot))) { return :no_slot }

  var rows = List<Row>()
  for feature in chosen {
    for file in feature.files {
      for slot in rendered_slots(file, snippets) {
        if slot.if_filled == :nothing or is_filled(file, slot, snippets) {
          rows.push(Row { path: file.path, text: "heading\n", features: [feature.name] })
        }

        here = snippets.filter(
          snippet => snippet.path == file.path and snippet.slot == slot.name and snippet.lines != []
        )
        rows.append(slot_rows(file.path, feature.name, slot, here) else return :no_order)
      }
    }
  }

  :project(rows)
}

// An override is idle if it names no other snippet that has a key.
fn is_idle(reference: Text, writer: Snippet, written: [Snippet]) -> Bool {
  not written.any(other => refers_to(reference, writer, other) and other.key is not none)
}

fn chosen_features(features: [Feature]) -> List<Feature> {
  var chosen = List<Feature>()
  for _ in features {
    chosen = features.filter(
      feature => feature.is_wanted or chosen.any(other => other.requires.has(feature.name))
    )
  }

  chosen
}

// Replaces its files and snippets with their copies.
fn with_copies(feature: Feature, items: [Text]) -> Feature {
  var files = List<File>(), snippets = List<Snippet>()
  for file in feature.files {
    if not file.path.has('@') { files.push(file) }
    for item in items.filter(_ => file.path.has('@')) {
      files.push(File { ..file, path: file.path.replace("@", item) })
    }
  }

  for snippet in feature.snippets {
    if not is_repeated(snippet) {
      snippets.push(Snippet { ..snippet, lines: rendered(snippet, "") })
    }

    for item in items.filter(
      item => is_repeated(snippet) and not (snippet.is_picky and item == "1")
    ) {
      lines = rendered(snippet, item)
      key = snippet.key.map(written => written.replace("@", item))
      snippets.push(Snippet { ..snippet, path: snippet.path.replace("@", item), lines, key })
    }
  }

  Feature { ..feature, files, snippets }
}

fn rendered(snippet: Snippet, item: Text) -> Lines {
  has_tags = snippet.tags != "" or snippet.lines.any(line => line.has('@'))
  lines = snippet.lines.map(line => line.replace("@", item))
  if has_tags and not shows(lines) { [] } else { lines }
}

fn is_repeated(snippet: Snippet) -> Bool {
  snippet.path.has('@') or snippet.lines.any(line => line.has('@')) or snippet.key == "@"
}

// Gives each snippet the text that wins its key, or returns none if a key lacks a single winner.
fn settled(snippets: [Snippet]) -> List<Snippet>? {
  var outcome = List<Snippet>()
  for snippet in snippets {
    rivals = [snippet] + snippets.filter(other => share_key(snippet, other))
    [lines] = Set.of(rivals.map(rival => rival.lines)).keys().filter(text => wins(text, rivals))
      else return none
    outcome.push(Snippet { ..snippet, lines, has_lost: lines != snippet.lines })
  }

  outcome
}

fn share_key(a: Snippet, b: Snippet) -> Bool {
  [a, b].all(snippet => (snippet.key else "") != "" and snippet.lines != [])
    and (a.path, a.slot, a.key) == (b.path, b.slot, b.key)
}

fn wins(text: Lines, rivals: [Snippet]) -> Bool {
  rivals
    .filter(rival => rival.lines != text)
    .all(loser => rivals.any(giver => giver.lines == text and is_named_by(loser, giver)))
}

fn is_named_by(snippet: Snippet, writer: Snippet) -> Bool {
  writer.overrides.any(reference => refers_to(reference, writer, snippet))
}

fn rendered_slots(file: File, snippets: [Snippet]) -> List<Slot> {
  file.slots.filter(slot => slot.if_filled != :heading_and_slot or is_filled(file, slot, snippets))
}

fn is_filled(file: File, slot: Slot, snippets: [Snippet]) -> Bool {
  snippets.any(
    snippet => (snippet.path, snippet.slot) == (file.path, slot.name)
      and not snippet.has_lost
      and shows(snippet.lines)
  )
}

// Returns a slot's lines, or none if its snippets have no order.
fn slot_rows(path: Text, owner: Text, slot: Slot, snippets: [Snippet]) -> List<Row>? {
  given = Set.of(snippets.map(snippet => snippet.lines)).keys()
  texts = if slot.sorting == :unsorted { given } else { alphabetized(given) }
  if not has_order(texts, snippets) { return none }
  ordered = Set.of(texts.flat_map(last => with_predecessors(last, texts, snippets))).keys()

  var rows = List<Row>()
  for at, lines in ordered {
    givers = snippets
      .filter(snippet => snippet.lines == lines and not snippet.has_lost)
      .map(snippet => snippet.owner)
    is_followed = ordered[at + 1..].any(later => shows(later))
    for index, line in lines {
      is_separated = is_followed and shows([line]) and not shows(lines[index + 1..])
      divider = if is_separated { slot.divider } else { none }
      indent = if line == "" { "" } else { slot.indent }
      mark = if is_separated { slot.mark } else { "" }
      text = "{indent}{line}{mark}{slot.ending}"
      rows.push(Row { path, text, features: Set.of(givers).keys() })
      if divider is some(rule) {
        rows.push(Row { path, text: rule + slot.ending, features: [owner] })
      }
    }
  }

  rows
}

// A text's place is the number of texts that are ahead of it.
fn alphabetized(texts: [Lines]) -> List<Lines> {
  List.filled_by(
    texts.size,
    place => texts.first_where(text => texts.count(other => is_ahead(other, text)) == place)
      else panic("different texts never tie"),
  )
}

fn is_ahead(a: Lines, b: Lines) -> Bool {
  ignoring_case = compare_texts(a, b, keeps_capitals: false)
  (if ignoring_case != 0 { ignoring_case } else { compare_texts(a, b, keeps_capitals: true) }) < 0
}

// It's negative if the first comes first, and 0 if they're equal.
fn compare_texts(a: Lines, b: Lines, keeps_capitals: Bool) -> Int {
  for at in 0..min(a.size, b.size) {
    first = code_points(a[at], keeps_capitals)
    second = code_points(b[at], keeps_capitals)
    for column in 0..min(first.size, second.size) {
      if first[column] != second[column] { return first[column] - second[column] }
    }

    if first.size != second.size { return first.size - second.size }
  }

  a.size - b.size
}

fn code_points(line: Str, keeps_capitals: Bool) -> List<Int> {
  line.char_list()
    .map(char => if char is 'A'..='Z' and not keeps_capitals { Int(char) + 32 } else { Int(char) })
}

fn shows(lines: [Text]) -> Bool { lines.join("").replace("\u{a0}", "").trim() != "" }

fn must_precede(first: Lines, second: Lines, snippets: [Snippet]) -> Bool {
  firsts = snippets.filter(snippet => snippet.lines == first)
  seconds = snippets.filter(snippet => snippet.lines == second)
  first != second and firsts.any(a => seconds.any(b => is_put_ahead(a, b, snippets)))
}

fn is_put_ahead(first: Snippet, second: Snippet, snippets: [Snippet]) -> Bool {
  first.before.any(
    reference => refers_to(reference, first, second) and has_effect(reference, first, snippets)
  )
    or second.after.any(
      reference => refers_to(reference, second, first) and has_effect(reference, second, snippets)
    )
}

// A reference has no effect for a text that a snippet which it refers to also gives.
fn has_effect(reference: Text, writer: Snippet, snippets: [Snippet]) -> Bool {
  not snippets.any(other => refers_to(reference, writer, other) and other.lines == writer.lines)
}

// A reference in the writer's before or after never means the writer's own copies.
fn refers_to(reference: Text, writer: Snippet, other: Snippet) -> Bool {
  are_copies = writer.owner == other.owner and writer.position == other.position
  not are_copies and (reference == other.owner or reference == full_name(other))
}

// Placing a text that waits for no other can't rule an order out, so it only tries the first.
fn has_order(texts: [Lines], snippets: [Snippet]) -> Bool {
  first = texts.first_where(text => not texts.any(other => must_precede(other, text, snippets)))
    else return texts.is_empty()
  has_order(texts.filter(text => text != first), snippets)
}

fn with_predecessors(last: Lines, texts: [Lines], snippets: [Snippet]) -> List<Lines> {
  earlier = texts.filter(text => must_precede(text, last, snippets))
  earlier.flat_map(text => with_predecessors(text, texts, snippets)) + [last]
}

fn actual(world: World) -> Outcome {
  answers = json.object().raw("extras", json.encode(world.items)).finish()
  files = expand(world.features.map(feature => as_feature(feature)), answers) catch problem {
    return match problem {
      DefinitionError(error) if error.reason.ends_with("that has a key") => :idle_override
      :conflict(_, _) => :conflict
      :contested_key(address, key, first, second)
        if is_best_pair(world, address, key, first, second) => :no_winner
      :same_path(_, _) => :collision
      :file_is_folder(_, _) => :file_is_folder
      :repeated_slot(_, _) => :repeated_slot
      :missing_slot(_, _) => :no_slot
      :contradictory_order(_, _) => :no_order
      else => fail problem
    }
  }

  :project(files.flat_map(file => file.lines.map(line => Row {
    path: file.path,
    text: line.text,
    features: [line.feature] + line.also_from,
  })))
}

// They're two of the key's copies that differ, and neither names the other unless that can't be
// had.
fn is_best_pair(
  world: World,
  address: SlotAddress,
  key: Text,
  first: SnippetOrigin,
  second: SnippetOrigin,
) -> Bool {
  rivals = chosen_features(world.features)
    .flat_map(feature => with_copies(feature, world.items).snippets)
    .filter(
      snippet => snippet.path == address.path
        and snippet.slot == address.name
        and snippet.key == key
        and snippet.lines != []
    )
  pairs = rivals.flat_map(a => rivals.filter(b => a.lines != b.lines).map(b => (copy a, copy b)))
  strangers = pairs.filter(((a, b)) => not is_named_by(a, b) and not is_named_by(b, a))
  best = if strangers.is_empty() { pairs } else { strangers }
  settled(rivals) is none and best.any(((a, b)) => as_origin(a) == first and as_origin(b) == second)
}

fn as_origin(snippet: Snippet) -> SnippetOrigin {
  SnippetOrigin { text: snippet.lines.join("\n"), features: [snippet.owner] }
}

fn as_feature(feature: Feature) -> skeleton.Feature {
  skeleton.Feature {
    name: feature.name,
    when: "{feature.is_wanted}",
    requires: feature.requires,
    conflicts: feature.conflicts,
    files: feature.files.map(file => as_file(file)),
    snippets: feature.snippets.map(snippet => as_snippet(snippet)),
  }
}

fn as_file(file: File) -> skeleton.FileTemplate {
  var contents = ""
  for slot in file.slots {
    separator = slot.mark + (slot.divider.map(rule => slot.line_break + rule) else "")
    option = if separator == "" { "" } else { "separator {json.quote(separator)}" }
    options = match slot.sorting {
      :unsorted => option
      :before_separator => "sorted {option}"
      :after_separator => "{option} sorted"
    }

    slot_line = "{slot.indent}\{% slot {slot.name} {options} %}{slot.ending}"
    contents.add(match slot.if_filled {
      :nothing => "heading\n{slot_line}"
      :heading => "\{% if filled({slot.name}) %}\nheading\n\{% endif %}\n{slot_line}"
      :heading_and_slot => "\{% if filled({slot.name}) %}\nheading\n{slot_line}\{% endif %}\n"
    })
  }

  skeleton.FileTemplate { path: as_template(file.path), contents, each: loops(file.path.has('@')) }
}

fn as_snippet(snippet: Snippet) -> skeleton.Snippet {
  // An empty last line has to have an ending, or it wouldn't be a line.
  lacks_ending = snippet.ending == "" and snippet.lines.last() is some(last) and last != ""
  ending = if snippet.ending == "" { "\n" } else { snippet.ending }
  text = snippet.lines.map(line => line + ending).join("")
  skeleton.Snippet {
    file: as_template(snippet.path),
    slot: snippet.slot,
    text: snippet.tags + as_template(if lacks_ending { text.trim_suffix("\n") } else { text }),
    name: snippet.name,
    before: snippet.before,
    after: snippet.after,
    key: snippet.key.map(key => as_template(key)),
    overrides: snippet.overrides,
    each: loops(is_repeated(snippet)),
    when: if is_repeated(snippet) and snippet.is_picky { `extra != "1"` } else { "true" },
  }
}

fn as_template(text: Str) -> Text { text.replace("@", `{{ extra }}`) }

fn loops(is_repeated: Bool) -> List<Text> {
  if is_repeated { ["extra in extras"] } else { [] }
}

const feature_names: List<Text> = ["a", "b", "c", "d"]

// Many of these differ only in their whitespace or their case, or equal a repeated one.
const sample_texts: List<Lines> = [
  [],
  [""],
  [" "],
  ["0"],
  ["1"],
  ["@"],
  ["x"],
  ["X"],
  ["x "],
  [" x"],
  ["x", ""],
  ["x", "@"],
  ["x", " ", "0"],
  ["", "x", "\t"],
]

fn draw_world(edit rng: Rng) -> World {
  var features = feature_names.map(name => draw_feature(edit rng, name))
  references = feature_names
    + features.flat_map(feature => feature.snippets.filter_map(snippet => full_name(snippet)))
  for edit feature in features {
    for edit snippet in feature.snippets {
      others = references.filter(reference => reference != full_name(snippet))
      snippet.before = draw_some(edit rng, others, one_in: 14)
      snippet.after = draw_some(edit rng, others, one_in: 14)
    }
  }

  World {
    features,
    items: draw_some(edit rng, ["1", "x", "0"], one_in: 2) + draw_some(edit rng, ["X"], one_in: 25),
  }
}

// All of its snippets go to one slot and give one of a few texts, so most texts are shared.
fn draw_crowded_world(edit rng: Rng) -> World {
  var world = draw_world(edit rng)
  for edit feature in world.features {
    feature.is_wanted = true
    for edit snippet in feature.snippets {
      snippet.path = "main"
      snippet.slot = "body"
      snippet.lines = [draw_one(edit rng, ["0", "1", "x", "y", "@"])]
    }
  }

  world
}

fn draw_keyed_world(edit rng: Rng) -> World {
  without_idle_overrides(draw_careless_world(edit rng))
}

// Removes all but the first few of the entries that would have the definition refused.
fn without_idle_overrides(take world: World, kept: Int = 0) -> World {
  written = world.features.flat_map(feature => feature.snippets)
  var seen = 0
  for edit feature in world.features {
    for edit snippet in feature.snippets {
      snippet.overrides = snippet.overrides.filter(reference => {
        if not is_idle(reference, snippet, written) { return true }
        seen += 1
        seen <= kept
      })
    }
  }

  world
}

// Many of its snippets have keys and overrides, which may name anything. Many of its headings
// depend on their slots.
fn draw_careless_world(edit rng: Rng) -> World {
  var world = if rng.below(2) == 0 { draw_world(edit rng) } else { draw_crowded_world(edit rng) }
  references = feature_names
    + world.features.flat_map(feature => feature.snippets.filter_map(snippet => full_name(snippet)))
  for edit feature in world.features {
    for edit file in feature.files {
      for edit slot in file.slots { slot.if_filled = IfFilled.all[rng.below(3)] }
    }

    for edit snippet in feature.snippets {
      if rng.below(4) == 0 { continue }
      snippet.key = draw_one(edit rng, ["k", "k", "k", "K", "@", "x", ""])
      snippet.overrides = draw_some(
        edit rng,
        references.filter(reference => reference != full_name(snippet)),
        one_in: 2,
      )
    }
  }

  world
}

const empty_tags: List<Text> = [
  `{{ "" }}`,
  `{% if false %}x{% endif %}`,
  `{% for service in services %}x{% endfor %}`,
  `{% raw %}{% endraw %}`,
  "\{% if false %}\nx\n\{% endif %}\n",
]

// Many of its snippets are blank, and many have tags.
fn draw_blank_world(edit rng: Rng) -> World {
  var world = draw_keyed_world(edit rng)

  // A no-break space is a blank item that a path can still end with.
  world.items.append(draw_some(edit rng, ["\u{a0}"], one_in: 2))
  for edit feature in world.features {
    for edit snippet in feature.snippets {
      if rng.below(2) == 0 { snippet.tags = draw_one(edit rng, empty_tags) }
      if rng.below(2) == 0 {
        snippet.lines = List.filled_by(1 + rng.below(2), _ => draw_one(edit rng, ["", " \t"]))
      }
    }
  }

  world
}

// Characters on both sides of the letters and of a line break, and of each length in UTF-8.
const sample_pieces: List<Text> = [
  "",
  "a",
  "A",
  "a",
  "A",
  "Z",
  "_",
  "~",
  "1",
  " ",
  "\t",
  "é",
  "É",
  "\u{ff5e}",
  "\u{10000}",
]

// Most of its slots are sorted, and many of its texts are the same for a while.
fn draw_sorted_world(edit rng: Rng) -> World {
  var world = if rng.below(2) == 0 { draw_world(edit rng) } else { draw_keyed_world(edit rng) }
  for edit feature in world.features {
    for edit file in feature.files {
      for edit slot in file.slots { slot.sorting = Sorting.all[rng.below(3)] }
    }

    for edit snippet in feature.snippets {
      if rng.below(2) == 0 { continue }
      snippet.lines = List.filled_by(
        1 + rng.below(2),
        _ => draw_one(edit rng, ["", "x", "X"]) + draw_one(edit rng, sample_pieces),
      )
    }
  }

  world
}

fn full_name(snippet: Snippet) -> Text? { "{snippet.owner}.{try snippet.name}" }

fn draw_feature(edit rng: Rng, name: Text) -> Feature {
  paths: List<Text> = if name == "b" {
    ["main", "other", "each/@"]
  } else {
    draw_some(edit rng, ["extra", "MAIN", "Each", "other/@"], one_in: 50)
  }

  Feature {
    name,
    is_wanted: rng.below(4) > 0,
    requires: draw_some(edit rng, feature_names, one_in: 5),
    conflicts: draw_some(edit rng, feature_names.filter(other => other != name), one_in: 100),
    files: paths.map(path => draw_file(edit rng, path)),
    snippets: List.filled_by(rng.below(5), at => draw_snippet(edit rng, name, at)),
  }
}

fn draw_file(edit rng: Rng, path: Text) -> File {
  slot_names: List<Text> = match rng.below(40) {
    0 => ["body", "Body", "body"]
    1..=4 => ["body"]
    else => ["body", "Body"]
  }

  slots = slot_names.map(name => Slot {
    name,
    indent: draw_one(edit rng, ["", "  ", "\t"]),
    mark: draw_one(edit rng, ["", ","]),
    line_break: draw_one(edit rng, ["\n", "\r\n"]),
    divider: if rng.below(4) == 0 { draw_one(edit rng, ["", "--"]) } else { none },
    ending: draw_one(edit rng, ["\n", "\r\n"]),
  })

  File { path, slots }
}

fn draw_snippet(edit rng: Rng, owner: Text, position: Int) -> Snippet {
  Snippet {
    owner,
    position,
    name: if rng.below(3) == 0 { "s{position}" } else { none },
    path: if rng.below(4) > 0 { "main" } else { draw_one(edit rng, ["other", "each/@"]) },
    slot: if rng.below(5) > 0 { "body" } else { "Body" },
    lines: sample_texts[rng.below(sample_texts.size)],
    ending: draw_one(edit rng, ["", "\n", "\r\n"]),
    is_picky: rng.below(3) == 0,
    before: [],
    after: [],
  }
}

fn draw_one(edit rng: Rng, options: [Text]) -> Text { options[rng.below(options.size)] }

fn draw_some(edit rng: Rng, options: [Text], one_in: Int) -> List<Text> {
  options.filter(_ => rng.below(one_in) == 0)
}

test "expansions agree with the model, in worlds that end in every way" {
  set_time_limit(120s)

  var rng = random.new(1), outcomes = List<Outcome>()
  for _ in 0..3000 {
    world = draw_world(edit rng)
    expected = model(world)
    expect actual(world) == expected
    outcomes.push(expected)
  }

  projects = outcomes.filter_map(outcome => if outcome is :project(rows) { rows } else { none })
  expect projects.count(rows => rows.count(row => row.text != "heading\n") > 5) > 500
  expect projects.count(rows => rows.any(row => row.features.size > 1)) > 100
  expect projects.count(rows => rows.any(row => row.text.starts_with("--"))) > 100
  refusals = [Outcome.conflict, :collision, :file_is_folder, :repeated_slot, :no_slot, :no_order]
  for refusal in refusals { expect outcomes.count(outcome => outcome == refusal) > 100 }
}

test "expansions agree with the model, whatever the seed" (seed: u64) {
  var rng = random.new(seed)
  world = draw_world(edit rng)
  expect actual(world) == model(world)
}

fn sets_reference_aside(world: World) -> Bool {
  snippets = world.features.flat_map(feature => with_copies(feature, world.items).snippets)
  snippets.any(
    snippet => (snippet.before + snippet.after).any(
      reference => not has_effect(reference, snippet, snippets)
    )
  )
}

test "expansions agree with the model, in worlds where most texts are shared" {
  set_time_limit(120s)

  var rng = random.new(2), outcomes = List<Outcome>()
  for _ in 0..1000 {
    world = draw_crowded_world(edit rng)
    expected = model(world)
    expect actual(world) == expected
    if sets_reference_aside(world) { outcomes.push(expected) }
  }

  expect outcomes.count(outcome => outcome is :project(_)) > 100
  expect outcomes.count(outcome => outcome is :no_order) > 100
}

fn overrides_a_snippet(world: World) -> Bool {
  snippets =
    chosen_features(world.features).flat_map(feature => with_copies(feature, world.items).snippets)
  settled(snippets) is some(outcome) and outcome.any(snippet => snippet.has_lost)
}

test "expansions agree with the model, in worlds with keys, overrides and optional headings" {
  set_time_limit(120s)

  var rng = random.new(3), outcomes = List<Outcome>(), overriding = List<Outcome>()
  for _ in 0..4000 {
    world = draw_keyed_world(edit rng)
    expected = model(world)
    expect actual(world) == expected
    outcomes.push(expected)
    if overrides_a_snippet(world) { overriding.push(expected) }
  }

  expect outcomes.count(outcome => outcome is :no_winner) > 500
  expect overriding.count(outcome => outcome is :project(_)) > 200
  expect overriding.count(outcome => outcome is :no_order) > 50
}

test "expansions agree with the model, in worlds that may have one idle override" {
  set_time_limit(120s)

  var rng = random.new(7), refused = 0
  for run in 0..2000 {
    world = without_idle_overrides(draw_careless_world(edit rng), kept: run % 2)
    expected = model(world)
    expect actual(world) == expected
    if expected is :idle_override { refused += 1 }
  }

  expect 200 < refused < 1800
}

fn without_empty_tags(take world: World) -> World {
  for edit feature in world.features {
    for edit snippet in feature.snippets { snippet.tags = "" }
  }

  world
}

test "expansions agree with the model, in worlds where tags leave many snippets blank" {
  set_time_limit(120s)

  var rng = random.new(6), changed = 0, rescued = 0
  for _ in 0..2000 {
    world = draw_blank_world(edit rng)
    expected = model(world)
    expect actual(world) == expected
    untagged = model(without_empty_tags(world))
    if expected is not :project(_) or untagged == expected { continue }
    if untagged is :project(_) { changed += 1 } else { rescued += 1 }
  }

  expect changed > 100 and rescued > 100
}

fn with_sorting(take world: World, sorting: Sorting) -> World {
  for edit feature in world.features {
    for edit file in feature.files {
      for edit slot in file.slots { slot.sorting = sorting }
    }
  }

  world
}

fn without_constraints(take world: World) -> World {
  for edit feature in world.features {
    for edit snippet in feature.snippets {
      snippet.before = []
      snippet.after = []
    }
  }

  world
}

test "expansions agree with the model, in worlds with sorted slots" {
  set_time_limit(120s)

  var rng = random.new(4), reordered = 0, constrained = 0
  for _ in 0..2000 {
    world = draw_sorted_world(edit rng)
    expected = model(world)
    expect actual(world) == expected
    if expected is not :project(_) { continue }
    if model(with_sorting(world, :unsorted)) != expected { reordered += 1 }
    if model(without_constraints(world)) != expected { constrained += 1 }
  }

  expect reordered > 300 and constrained > 100
}

// Returns each file's lines without their credits, or none if there's no project.
fn wording(world: World) -> Map<Text, List<Text>>? {
  :project(rows) = actual(world) else return none
  var files = Map<Text, List<Text>>()
  for row in rows { files.get_or_insert(row.path, []).push(row.text) }
  files
}

test "what a sorted slot says doesn't depend on the order of the features" {
  set_time_limit(120s)

  var rng = random.new(5), would_differ = 0
  for _ in 0..2000 {
    world = with_sorting(draw_sorted_world(edit rng), :before_separator)
    var shuffled = copy world
    rng.shuffle(edit shuffled.features)
    expect wording(shuffled) == wording(world)
    if wording(with_sorting(shuffled, :unsorted)) != wording(with_sorting(world, :unsorted)) {
      would_differ += 1
    }
  }

  expect would_differ > 200
}
