// Compares whole expansions with a slow model that's written from the spec, and calls nothing of
// the package's. The worlds are tiny, so that texts, paths and constraints often meet.

import random { Rng }
import skeleton { Feature, FileTemplate, Snippet }
import ./helpers { expand }

// A feature. If it has a file, that's a heading and then a slot.
data Part {
  name: Text,
  is_wanted: Bool,
  requires: List<Text>,
  conflicts: List<Text>,
  paths: List<Text>,
  offers: List<Offer>,
}

data Offer { owner: Text, path: Text, text: Text, before: List<Text>, after: List<Text> }

// Each line of a project is its path, its text and its features.
type Outcome = project(List<(Text, Text, List<Text>)>) | conflict | collision | no_slot | no_order

fn model(parts: [Part]) -> Outcome {
  chosen = chosen_parts(parts)
  if chosen.any(a => chosen.any(b => a.conflicts.has(b.name))) { return :conflict }
  paths = chosen.flat_map(part => part.paths)
  if paths.any(a => paths.count(b => a.lower_ascii() == b.lower_ascii()) > 1) { return :collision }
  offers = chosen.flat_map(part => part.offers)
  if offers.any(offer => not paths.has(offer.path)) { return :no_slot }

  var lines = List<(Text, Text, List<Text>)>()
  for part in chosen {
    for path in part.paths {
      lines.push((path, "heading\n", [part.name]))
      here = offers.filter(offer => offer.path == path)
      texts = Set.of(here.map(offer => offer.text)).keys()
      if not has_order(texts, here) { return :no_order }
      for text in Set.of(texts.flat_map(last => with_predecessors(last, texts, here))) {
        owners = here.filter(offer => offer.text == text).map(offer => offer.owner)
        lines.push((path, "{text}\n", Set.of(owners).keys()))
      }
    }
  }

  :project(lines)
}

fn chosen_parts(parts: [Part]) -> List<Part> {
  var chosen = List<Part>()
  for _ in parts {
    chosen =
      parts.filter(part => part.is_wanted or chosen.any(other => other.requires.has(part.name)))
  }

  chosen
}

fn must_precede(first: Text, second: Text, offers: [Offer]) -> Bool {
  firsts = offers.filter(offer => offer.text == first)
  seconds = offers.filter(offer => offer.text == second)
  first != second
    and firsts.any(a => seconds.any(b => a.before.has(b.owner) or b.after.has(a.owner)))
}

// Tries every order.
fn has_order(texts: [Text], offers: [Offer]) -> Bool {
  starters = texts.filter(text => not texts.any(other => must_precede(other, text, offers)))
  texts.is_empty() or starters.any(first => has_order(texts.filter(text => text != first), offers))
}

fn with_predecessors(last: Text, texts: [Text], offers: [Offer]) -> List<Text> {
  earlier = texts.filter(text => must_precede(text, last, offers))
  earlier.flat_map(text => with_predecessors(text, texts, offers)) + [last]
}

fn actual(parts: [Part]) -> Outcome {
  files = expand(parts.map(part => as_feature(part))) catch problem {
    return match problem {
      :conflict(_, _) => :conflict
      :same_path(_, _) => :collision
      :missing_slot(_, _) => :no_slot
      :contradictory_order(_, _) => :no_order
      else => fail problem
    }
  }

  :project(
    files.flat_map(
      file => file.lines.map(line => (file.path, line.text, [line.feature] + line.also_from))
    )
  )
}

fn as_feature(part: Part) -> Feature {
  Feature {
    name: part.name,
    when: "{part.is_wanted}",
    requires: part.requires,
    conflicts: part.conflicts,
    files: part.paths.map(path => FileTemplate { path, contents: "heading\n\{% slot body %}" }),
    snippets: part.offers.map(offer => Snippet {
      file: offer.path,
      slot: "body",
      text: offer.text,
      before: offer.before,
      after: offer.after,
    }),
  }
}

const names: List<Text> = ["a", "b", "c", "d"]

fn draw_part(edit rng: Rng, name: Text) -> Part {
  Part {
    name,
    is_wanted: rng.below(4) > 0,
    requires: draw_some(edit rng, names, one_in: 5),
    conflicts: draw_some(edit rng, names.filter(other => other != name), one_in: 100),
    paths: if name == "b" {
      ["main", "other"]
    } else {
      draw_some(edit rng, ["extra", "MAIN"], one_in: 25)
    },
    offers: List.filled_by(rng.below(5), _ => draw_offer(edit rng, name)),
  }
}

fn draw_offer(edit rng: Rng, owner: Text) -> Offer {
  Offer {
    owner,
    path: if rng.below(5) > 0 { "main" } else { "other" },
    text: "{rng.below(6)}",
    before: draw_some(edit rng, names, one_in: 14),
    after: draw_some(edit rng, names, one_in: 14),
  }
}

fn draw_some(edit rng: Rng, options: [Text], one_in: Int) -> List<Text> {
  options.filter(_ => rng.below(one_in) == 0)
}

test "expansions agree with the model, in worlds that end in every way" {
  var rng = random.new(1), outcomes = List<Outcome>()
  for _ in 0..3000 {
    parts = names.map(name => draw_part(edit rng, name))
    expected = model(parts)
    expect actual(parts) == expected
    outcomes.push(expected)
  }

  expect outcomes.count(outcome => outcome is :project(lines) and lines.size > 5) > 500
  for refusal in [Outcome.conflict, :collision, :no_slot, :no_order] {
    expect outcomes.count(outcome => outcome == refusal) > 100
  }
}
