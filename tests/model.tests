// Compares whole expansions with a slow model that's written from the spec, and calls nothing of
// the package's. The worlds are tiny, so that texts, paths and constraints often meet.

import json
import random { Rng }
import skeleton { DefinitionError, Feature, FileTemplate, SlotAddress, Snippet, SnippetOrigin }
import ./helpers { expand }

// A file or a snippet that has an @ in it is repeated, and the @ stands for each of the items.
data World { parts: List<Part>, items: List<Text> }

// A feature.
data Part {
  name: Text,
  is_wanted: Bool,
  requires: List<Text>,
  conflicts: List<Text>,
  pages: List<Page>,
  offers: List<Offer>,
}

// A file, which has a heading above each slot.
data Page { path: Text, holes: List<Hole> }

// A slot. Its separator is the mark, and then a line break and the divider if it has one.
data Hole {
  name: Text,
  indent: Text,
  mark: Text,
  line_break: Text,
  divider: Text?,
  ending: Text,
  if_filled: IfFilled = :nothing,
  sorting: Sorting = :unsorted,
}

// Where a slot says `sorted`, if it does.
type Sorting = unsorted | before_separator | after_separator

// What's inside an `if` on whether the slot is filled.
type IfFilled = nothing | heading | heading_and_slot

// A snippet. If it's picky, it isn't repeated for the item "1".
data Offer {
  owner: Text,
  // Its place among its owner's offers, which all of its copies share.
  position: Int,
  name: Text?,
  path: Text,
  hole: Text,
  // Tags that render to nothing, which are written ahead of its lines.
  tags: Text = "",
  lines: Lines,
  ending: Text,
  is_picky: Bool,
  before: List<Text>,
  after: List<Text>,
  key: Text? = none,
  overrides: List<Text> = [],
  has_lost: Bool = false,
}

type Lines = List<Text>

// A line of a project.
data Row { path: Text, text: Text, features: List<Text> }

type Outcome =
  | project(List<Row>)
  | idle_override
  | conflict
  | no_winner
  | collision
  | file_is_folder
  | repeated_slot
  | no_slot
  | no_order

fn model(world: World) -> Outcome {
  written = world.parts.flat_map(part => part.offers)
  if written.any(offer => offer.overrides.any(label => is_idle(label, offer, written))) {
    return :idle_override
  }

  chosen = chosen_parts(world.parts).map(part => repeated(part, world.items))
  if chosen.any(a => chosen.any(b => a.conflicts.has(b.name))) { return :conflict }
  offers = settled(chosen.flat_map(part => part.offers)) else return :no_winner
  pages = chosen.flat_map(part => part.pages)
  paths = pages.map(page => page.path.lower_ascii())
  if paths.any(a => paths.count(b => a == b) > 1) { return :collision }
  if paths.any(a => paths.any(b => b.starts_with("{a}/"))) { return :file_is_folder }
  slots = pages.flat_map(page => rendered_holes(page, offers).map(hole => (page.path, hole.name)))
  if slots.any(a => slots.count(b => a == b) > 1) { return :repeated_slot }
  if offers.any(offer => not slots.has((offer.path, offer.hole))) { return :no_slot }

  var rows = List<Row>()
  for part in chosen {
    for page in part.pages {
      for hole in rendered_holes(page, offers) {
        if hole.if_filled == :nothing or is_filled(page, hole, offers) {
          rows.push(Row { path: page.path, text: "heading\n", features: [part.name] })
        }

        here = offers.filter(
          offer => offer.path == page.path and offer.hole == hole.name and offer.lines != []
        )
        rows.append(filling(page.path, part.name, hole, here) else return :no_order)
      }
    }
  }

  :project(rows)
}

fn is_idle(label: Text, writer: Offer, written: [Offer]) -> Bool {
  not written.any(other => refers_to(label, writer, other) and other.key is not none)
}

fn chosen_parts(parts: [Part]) -> List<Part> {
  var chosen = List<Part>()
  for _ in parts {
    chosen =
      parts.filter(part => part.is_wanted or chosen.any(other => other.requires.has(part.name)))
  }

  chosen
}

fn repeated(part: Part, items: [Text]) -> Part {
  var pages = List<Page>(), offers = List<Offer>()
  for page in part.pages {
    if not page.path.has('@') { pages.push(page) }
    for item in items.filter(_ => page.path.has('@')) {
      pages.push(Page { ..page, path: page.path.replace("@", item) })
    }
  }

  for offer in part.offers {
    if not is_repeated(offer) { offers.push(Offer { ..offer, lines: rendered(offer, "") }) }
    for item in items.filter(item => is_repeated(offer) and not (offer.is_picky and item == "1")) {
      lines = rendered(offer, item)
      key = offer.key.map(written => written.replace("@", item))
      offers.push(Offer { ..offer, path: offer.path.replace("@", item), lines, key })
    }
  }

  Part { ..part, pages, offers }
}

fn rendered(offer: Offer, item: Text) -> Lines {
  has_tags = offer.tags != "" or offer.lines.any(line => line.has('@'))
  lines = offer.lines.map(line => line.replace("@", item))
  if has_tags and not shows(lines) { [] } else { lines }
}

fn is_repeated(offer: Offer) -> Bool {
  offer.path.has('@') or offer.lines.any(line => line.has('@')) or offer.key == "@"
}

// Gives each offer the text that wins its key, or returns none if a key lacks a single winner.
fn settled(offers: [Offer]) -> List<Offer>? {
  var outcome = List<Offer>()
  for offer in offers {
    rivals = [offer] + offers.filter(other => share_key(offer, other))
    [lines] = Set.of(rivals.map(rival => rival.lines)).keys().filter(text => wins(text, rivals))
      else return none
    outcome.push(Offer { ..offer, lines, has_lost: lines != offer.lines })
  }

  outcome
}

fn share_key(a: Offer, b: Offer) -> Bool {
  [a, b].all(offer => (offer.key else "") != "" and offer.lines != [])
    and (a.path, a.hole, a.key) == (b.path, b.hole, b.key)
}

fn wins(text: Lines, rivals: [Offer]) -> Bool {
  rivals
    .filter(rival => rival.lines != text)
    .all(loser => rivals.any(giver => giver.lines == text and is_named_by(loser, giver)))
}

fn is_named_by(offer: Offer, writer: Offer) -> Bool {
  writer.overrides.any(label => refers_to(label, writer, offer))
}

fn rendered_holes(page: Page, offers: [Offer]) -> List<Hole> {
  page.holes.filter(hole => hole.if_filled != :heading_and_slot or is_filled(page, hole, offers))
}

fn is_filled(page: Page, hole: Hole, offers: [Offer]) -> Bool {
  offers.any(
    offer => (offer.path, offer.hole) == (page.path, hole.name)
      and not offer.has_lost
      and shows(offer.lines)
  )
}

// Returns a slot's lines, or none if its offers have no order.
fn filling(path: Text, owner: Text, hole: Hole, offers: [Offer]) -> List<Row>? {
  given = Set.of(offers.map(offer => offer.lines)).keys()
  texts = if hole.sorting == :unsorted { given } else { alphabetized(given) }
  if not has_order(texts, offers) { return none }
  ordered = Set.of(texts.flat_map(last => with_predecessors(last, texts, offers))).keys()

  var rows = List<Row>()
  for at, lines in ordered {
    givers =
      offers.filter(offer => offer.lines == lines and not offer.has_lost).map(offer => offer.owner)
    is_followed = ordered[at + 1..].any(later => shows(later))
    for index, line in lines {
      is_separated = is_followed and shows([line]) and not shows(lines[index + 1..])
      divider = if is_separated { hole.divider } else { none }
      indent = if line == "" { "" } else { hole.indent }
      mark = if is_separated { hole.mark } else { "" }
      text = "{indent}{line}{mark}{hole.ending}"
      rows.push(Row { path, text, features: Set.of(givers).keys() })
      if divider is some(rule) {
        rows.push(Row { path, text: rule + hole.ending, features: [owner] })
      }
    }
  }

  rows
}

// A text's place is the number of texts that are ahead of it.
fn alphabetized(texts: [Lines]) -> List<Lines> {
  List.filled_by(
    texts.size,
    place => texts.first_where(text => texts.count(other => is_ahead(other, text)) == place)
      else panic("different texts never tie"),
  )
}

fn is_ahead(a: Lines, b: Lines) -> Bool {
  ignoring_case = compare_texts(a, b, keeps_capitals: false)
  (if ignoring_case != 0 { ignoring_case } else { compare_texts(a, b, keeps_capitals: true) }) < 0
}

// It's negative if the first comes first, and 0 if they're equal.
fn compare_texts(a: Lines, b: Lines, keeps_capitals: Bool) -> Int {
  for at in 0..min(a.size, b.size) {
    first = code_points(a[at], keeps_capitals)
    second = code_points(b[at], keeps_capitals)
    for column in 0..min(first.size, second.size) {
      if first[column] != second[column] { return first[column] - second[column] }
    }

    if first.size != second.size { return first.size - second.size }
  }

  a.size - b.size
}

fn code_points(line: Str, keeps_capitals: Bool) -> List<Int> {
  line.char_list()
    .map(char => if char is 'A'..='Z' and not keeps_capitals { Int(char) + 32 } else { Int(char) })
}

fn shows(lines: [Text]) -> Bool { lines.join("").replace("\u{a0}", "").trim() != "" }

fn must_precede(first: Lines, second: Lines, offers: [Offer]) -> Bool {
  firsts = offers.filter(offer => offer.lines == first)
  seconds = offers.filter(offer => offer.lines == second)
  first != second and firsts.any(a => seconds.any(b => is_put_ahead(a, b, offers)))
}

fn is_put_ahead(first: Offer, second: Offer, offers: [Offer]) -> Bool {
  first.before.any(label => refers_to(label, first, second) and has_effect(label, first, offers))
    or second.after.any(
      label => refers_to(label, second, first) and has_effect(label, second, offers)
    )
}

// A label has no effect for a text that an offer which it refers to also gives.
fn has_effect(label: Text, writer: Offer, offers: [Offer]) -> Bool {
  not offers.any(other => refers_to(label, writer, other) and other.lines == writer.lines)
}

// A label in the writer's before or after never means the writer's own copies.
fn refers_to(label: Text, writer: Offer, other: Offer) -> Bool {
  are_copies = writer.owner == other.owner and writer.position == other.position
  not are_copies and (label == other.owner or label == label_of(other))
}

// Placing a text that waits for no other can't rule an order out, so it only tries the first.
fn has_order(texts: [Lines], offers: [Offer]) -> Bool {
  first = texts.first_where(text => not texts.any(other => must_precede(other, text, offers)))
    else return texts.is_empty()
  has_order(texts.filter(text => text != first), offers)
}

fn with_predecessors(last: Lines, texts: [Lines], offers: [Offer]) -> List<Lines> {
  earlier = texts.filter(text => must_precede(text, last, offers))
  earlier.flat_map(text => with_predecessors(text, texts, offers)) + [last]
}

fn actual(world: World) -> Outcome {
  answers = json.object().raw("extras", json.encode(world.items)).finish()
  files = expand(world.parts.map(part => as_feature(part)), answers) catch problem {
    return match problem {
      DefinitionError(error) if error.reason.ends_with("that has a key") => :idle_override
      :conflict(_, _) => :conflict
      :contested_key(slot, key, first, second) if is_best_pair(world, slot, key, first, second) =>
        :no_winner
      :same_path(_, _) => :collision
      :file_is_folder(_, _) => :file_is_folder
      :repeated_slot(_, _) => :repeated_slot
      :missing_slot(_, _) => :no_slot
      :contradictory_order(_, _) => :no_order
      else => fail problem
    }
  }

  :project(files.flat_map(file => file.lines.map(line => Row {
    path: file.path,
    text: line.text,
    features: [line.feature] + line.also_from,
  })))
}

// They're two of the key's copies that differ, and neither names the other unless that can't be
// had.
fn is_best_pair(
  world: World,
  slot: SlotAddress,
  key: Text,
  first: SnippetOrigin,
  second: SnippetOrigin,
) -> Bool {
  rivals = chosen_parts(world.parts)
    .flat_map(part => repeated(part, world.items).offers)
    .filter(
      offer => offer.path == slot.path
        and offer.hole == slot.name
        and offer.key == key
        and offer.lines != []
    )
  pairs = rivals.flat_map(a => rivals.filter(b => a.lines != b.lines).map(b => (copy a, copy b)))
  strangers = pairs.filter(((a, b)) => not is_named_by(a, b) and not is_named_by(b, a))
  best = if strangers.is_empty() { pairs } else { strangers }
  settled(rivals) is none and best.any(((a, b)) => as_origin(a) == first and as_origin(b) == second)
}

fn as_origin(offer: Offer) -> SnippetOrigin {
  SnippetOrigin { text: offer.lines.join("\n"), features: [offer.owner] }
}

fn as_feature(part: Part) -> Feature {
  Feature {
    name: part.name,
    when: "{part.is_wanted}",
    requires: part.requires,
    conflicts: part.conflicts,
    files: part.pages.map(page => as_file(page)),
    snippets: part.offers.map(offer => as_snippet(offer)),
  }
}

fn as_file(page: Page) -> FileTemplate {
  var contents = ""
  for hole in page.holes {
    separator = hole.mark + (hole.divider.map(rule => hole.line_break + rule) else "")
    option = if separator == "" { "" } else { "separator {json.quote(separator)}" }
    options = match hole.sorting {
      :unsorted => option
      :before_separator => "sorted {option}"
      :after_separator => "{option} sorted"
    }

    slot = "{hole.indent}\{% slot {hole.name} {options} %}{hole.ending}"
    contents.add(match hole.if_filled {
      :nothing => "heading\n{slot}"
      :heading => "\{% if filled({hole.name}) %}\nheading\n\{% endif %}\n{slot}"
      :heading_and_slot => "\{% if filled({hole.name}) %}\nheading\n{slot}\{% endif %}\n"
    })
  }

  FileTemplate { path: as_template(page.path), contents, each: loops(page.path.has('@')) }
}

fn as_snippet(offer: Offer) -> Snippet {
  // An empty last line has to have an ending, or it wouldn't be a line.
  lacks_ending = offer.ending == "" and offer.lines.last() is some(last) and last != ""
  ending = if offer.ending == "" { "\n" } else { offer.ending }
  text = offer.lines.map(line => line + ending).join("")
  Snippet {
    file: as_template(offer.path),
    slot: offer.hole,
    text: offer.tags + as_template(if lacks_ending { text.trim_suffix("\n") } else { text }),
    name: offer.name,
    before: offer.before,
    after: offer.after,
    key: offer.key.map(key => as_template(key)),
    overrides: offer.overrides,
    each: loops(is_repeated(offer)),
    when: if is_repeated(offer) and offer.is_picky { `extra != "1"` } else { "true" },
  }
}

fn as_template(text: Str) -> Text { text.replace("@", `{{ extra }}`) }

fn loops(is_repeated: Bool) -> List<Text> {
  if is_repeated { ["extra in extras"] } else { [] }
}

const names: List<Text> = ["a", "b", "c", "d"]

// Many of these differ only in their whitespace or their case, or equal a repeated one.
const sample_texts: List<Lines> = [
  [],
  [""],
  [" "],
  ["0"],
  ["1"],
  ["@"],
  ["x"],
  ["X"],
  ["x "],
  [" x"],
  ["x", ""],
  ["x", "@"],
  ["x", " ", "0"],
  ["", "x", "\t"],
]

fn draw_world(edit rng: Rng) -> World {
  var parts = names.map(name => draw_part(edit rng, name))
  labels = names + parts.flat_map(part => part.offers.filter_map(offer => label_of(offer)))
  for edit part in parts {
    for edit offer in part.offers {
      others = labels.filter(label => label != label_of(offer))
      offer.before = draw_some(edit rng, others, one_in: 14)
      offer.after = draw_some(edit rng, others, one_in: 14)
    }
  }

  World {
    parts,
    items: draw_some(edit rng, ["1", "x", "0"], one_in: 2) + draw_some(edit rng, ["X"], one_in: 25),
  }
}

// All of its offers go to one slot and give one of a few texts, so most texts are shared.
fn draw_crowded_world(edit rng: Rng) -> World {
  var world = draw_world(edit rng)
  for edit part in world.parts {
    part.is_wanted = true
    for edit offer in part.offers {
      offer.path = "main"
      offer.hole = "body"
      offer.lines = [draw_one(edit rng, ["0", "1", "x", "y", "@"])]
    }
  }

  world
}

fn draw_keyed_world(edit rng: Rng) -> World {
  without_idle_overrides(draw_careless_world(edit rng))
}

// Removes all but the first few of the entries that would have the definition refused.
fn without_idle_overrides(take world: World, kept: Int = 0) -> World {
  written = world.parts.flat_map(part => part.offers)
  var seen = 0
  for edit part in world.parts {
    for edit offer in part.offers {
      offer.overrides = offer.overrides.filter(label => {
        if not is_idle(label, offer, written) { return true }
        seen += 1
        seen <= kept
      })
    }
  }

  world
}

// Many of its offers have keys and overrides, which may name anything. Many of its headings depend
// on their slots.
fn draw_careless_world(edit rng: Rng) -> World {
  var world = if rng.below(2) == 0 { draw_world(edit rng) } else { draw_crowded_world(edit rng) }
  labels = names + world.parts.flat_map(part => part.offers.filter_map(offer => label_of(offer)))
  for edit part in world.parts {
    for edit page in part.pages {
      for edit hole in page.holes { hole.if_filled = IfFilled.all[rng.below(3)] }
    }

    for edit offer in part.offers {
      if rng.below(4) == 0 { continue }
      offer.key = draw_one(edit rng, ["k", "k", "k", "K", "@", "x", ""])
      offer.overrides =
        draw_some(edit rng, labels.filter(label => label != label_of(offer)), one_in: 2)
    }
  }

  world
}

const idle_tags: List<Text> = [
  `{{ "" }}`,
  `{% if false %}x{% endif %}`,
  `{% for service in services %}x{% endfor %}`,
  `{% raw %}{% endraw %}`,
  "\{% if false %}\nx\n\{% endif %}\n",
]

// Many of its offers are blank, and many have tags.
fn draw_blank_world(edit rng: Rng) -> World {
  var world = draw_keyed_world(edit rng)

  // A no-break space is a blank item that a path can still end with.
  world.items.append(draw_some(edit rng, ["\u{a0}"], one_in: 2))
  for edit part in world.parts {
    for edit offer in part.offers {
      if rng.below(2) == 0 { offer.tags = draw_one(edit rng, idle_tags) }
      if rng.below(2) == 0 {
        offer.lines = List.filled_by(1 + rng.below(2), _ => draw_one(edit rng, ["", " \t"]))
      }
    }
  }

  world
}

// Characters on both sides of the letters and of a line break, and of each length in UTF-8.
const sample_pieces: List<Text> = [
  "",
  "a",
  "A",
  "a",
  "A",
  "Z",
  "_",
  "~",
  "1",
  " ",
  "\t",
  "é",
  "É",
  "\u{ff5e}",
  "\u{10000}",
]

// Most of its slots are sorted, and many of its texts are the same for a while.
fn draw_sorted_world(edit rng: Rng) -> World {
  var world = if rng.below(2) == 0 { draw_world(edit rng) } else { draw_keyed_world(edit rng) }
  for edit part in world.parts {
    for edit page in part.pages {
      for edit hole in page.holes { hole.sorting = Sorting.all[rng.below(3)] }
    }

    for edit offer in part.offers {
      if rng.below(2) == 0 { continue }
      offer.lines = List.filled_by(
        1 + rng.below(2),
        _ => draw_one(edit rng, ["", "x", "X"]) + draw_one(edit rng, sample_pieces),
      )
    }
  }

  world
}

fn label_of(offer: Offer) -> Text? { "{offer.owner}.{try offer.name}" }

fn draw_part(edit rng: Rng, name: Text) -> Part {
  paths: List<Text> = if name == "b" {
    ["main", "other", "each/@"]
  } else {
    draw_some(edit rng, ["extra", "MAIN", "Each", "other/@"], one_in: 50)
  }

  Part {
    name,
    is_wanted: rng.below(4) > 0,
    requires: draw_some(edit rng, names, one_in: 5),
    conflicts: draw_some(edit rng, names.filter(other => other != name), one_in: 100),
    pages: paths.map(path => draw_page(edit rng, path)),
    offers: List.filled_by(rng.below(5), at => draw_offer(edit rng, name, at)),
  }
}

fn draw_page(edit rng: Rng, path: Text) -> Page {
  hole_names: List<Text> = match rng.below(40) {
    0 => ["body", "Body", "body"]
    1..=4 => ["body"]
    else => ["body", "Body"]
  }

  holes = hole_names.map(name => Hole {
    name,
    indent: draw_one(edit rng, ["", "  ", "\t"]),
    mark: draw_one(edit rng, ["", ","]),
    line_break: draw_one(edit rng, ["\n", "\r\n"]),
    divider: if rng.below(4) == 0 { draw_one(edit rng, ["", "--"]) } else { none },
    ending: draw_one(edit rng, ["\n", "\r\n"]),
  })

  Page { path, holes }
}

fn draw_offer(edit rng: Rng, owner: Text, position: Int) -> Offer {
  Offer {
    owner,
    position,
    name: if rng.below(3) == 0 { "s{position}" } else { none },
    path: if rng.below(4) > 0 { "main" } else { draw_one(edit rng, ["other", "each/@"]) },
    hole: if rng.below(5) > 0 { "body" } else { "Body" },
    lines: sample_texts[rng.below(sample_texts.size)],
    ending: draw_one(edit rng, ["", "\n", "\r\n"]),
    is_picky: rng.below(3) == 0,
    before: [],
    after: [],
  }
}

fn draw_one(edit rng: Rng, options: [Text]) -> Text { options[rng.below(options.size)] }

fn draw_some(edit rng: Rng, options: [Text], one_in: Int) -> List<Text> {
  options.filter(_ => rng.below(one_in) == 0)
}

test "expansions agree with the model, in worlds that end in every way" {
  set_time_limit(120s)

  var rng = random.new(1), outcomes = List<Outcome>()
  for _ in 0..3000 {
    world = draw_world(edit rng)
    expected = model(world)
    expect actual(world) == expected
    outcomes.push(expected)
  }

  projects = outcomes.filter_map(outcome => if outcome is :project(rows) { rows } else { none })
  expect projects.count(rows => rows.count(row => row.text != "heading\n") > 5) > 500
  expect projects.count(rows => rows.any(row => row.features.size > 1)) > 100
  expect projects.count(rows => rows.any(row => row.text.starts_with("--"))) > 100
  refusals = [Outcome.conflict, :collision, :file_is_folder, :repeated_slot, :no_slot, :no_order]
  for refusal in refusals { expect outcomes.count(outcome => outcome == refusal) > 100 }
}

test "expansions agree with the model, whatever the seed" (seed: u64) {
  var rng = random.new(seed)
  world = draw_world(edit rng)
  expect actual(world) == model(world)
}

fn sets_label_aside(world: World) -> Bool {
  offers = world.parts.flat_map(part => repeated(part, world.items).offers)
  offers.any(
    offer => (offer.before + offer.after).any(label => not has_effect(label, offer, offers))
  )
}

test "expansions agree with the model, in worlds where most texts are shared" {
  set_time_limit(120s)

  var rng = random.new(2), outcomes = List<Outcome>()
  for _ in 0..1000 {
    world = draw_crowded_world(edit rng)
    expected = model(world)
    expect actual(world) == expected
    if sets_label_aside(world) { outcomes.push(expected) }
  }

  expect outcomes.count(outcome => outcome is :project(_)) > 100
  expect outcomes.count(outcome => outcome is :no_order) > 100
}

fn overrides_an_offer(world: World) -> Bool {
  offers = chosen_parts(world.parts).flat_map(part => repeated(part, world.items).offers)
  settled(offers) is some(outcome) and outcome.any(offer => offer.has_lost)
}

test "expansions agree with the model, in worlds with keys, overrides and optional headings" {
  set_time_limit(120s)

  var rng = random.new(3), outcomes = List<Outcome>(), overriding = List<Outcome>()
  for _ in 0..4000 {
    world = draw_keyed_world(edit rng)
    expected = model(world)
    expect actual(world) == expected
    outcomes.push(expected)
    if overrides_an_offer(world) { overriding.push(expected) }
  }

  expect outcomes.count(outcome => outcome is :no_winner) > 500
  expect overriding.count(outcome => outcome is :project(_)) > 200
  expect overriding.count(outcome => outcome is :no_order) > 50
}

test "expansions agree with the model, in worlds that may have one idle override" {
  set_time_limit(120s)

  var rng = random.new(7), refused = 0
  for run in 0..2000 {
    world = without_idle_overrides(draw_careless_world(edit rng), kept: run % 2)
    expected = model(world)
    expect actual(world) == expected
    if expected is :idle_override { refused += 1 }
  }

  expect 200 < refused < 1800
}

fn without_idle_tags(take world: World) -> World {
  for edit part in world.parts {
    for edit offer in part.offers { offer.tags = "" }
  }

  world
}

test "expansions agree with the model, in worlds where tags leave many snippets blank" {
  set_time_limit(120s)

  var rng = random.new(6), changed = 0, rescued = 0
  for _ in 0..2000 {
    world = draw_blank_world(edit rng)
    expected = model(world)
    expect actual(world) == expected
    untagged = model(without_idle_tags(world))
    if expected is not :project(_) or untagged == expected { continue }
    if untagged is :project(_) { changed += 1 } else { rescued += 1 }
  }

  expect changed > 100 and rescued > 100
}

fn with_sorting(take world: World, sorting: Sorting) -> World {
  for edit part in world.parts {
    for edit page in part.pages {
      for edit hole in page.holes { hole.sorting = sorting }
    }
  }

  world
}

fn without_constraints(take world: World) -> World {
  for edit part in world.parts {
    for edit offer in part.offers {
      offer.before = []
      offer.after = []
    }
  }

  world
}

test "expansions agree with the model, in worlds with sorted slots" {
  set_time_limit(120s)

  var rng = random.new(4), reordered = 0, constrained = 0
  for _ in 0..2000 {
    world = draw_sorted_world(edit rng)
    expected = model(world)
    expect actual(world) == expected
    if expected is not :project(_) { continue }
    if model(with_sorting(world, :unsorted)) != expected { reordered += 1 }
    if model(without_constraints(world)) != expected { constrained += 1 }
  }

  expect reordered > 300 and constrained > 100
}

// Returns each file's lines without their credits, or none if there's no project.
fn wording(world: World) -> Map<Text, List<Text>>? {
  :project(rows) = actual(world) else return none
  var files = Map<Text, List<Text>>()
  for row in rows { files.get_or_insert(row.path, []).push(row.text) }
  files
}

test "what a sorted slot says doesn't depend on the order of the features" {
  set_time_limit(120s)

  var rng = random.new(5), would_differ = 0
  for _ in 0..2000 {
    world = with_sorting(draw_sorted_world(edit rng), :before_separator)
    var shuffled = copy world
    rng.shuffle(edit shuffled.parts)
    expect wording(shuffled) == wording(world)
    if wording(with_sorting(shuffled, :unsorted)) != wording(with_sorting(world, :unsorted)) {
      would_differ += 1
    }
  }

  expect would_differ > 200
}
