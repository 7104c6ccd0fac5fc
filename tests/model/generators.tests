// Draws random worlds. They're tiny, so that texts, paths and constraints often meet.

import random { Rng }
import ./model { is_idle }
import ./world { Feature, File, IfFilled, Lines, Slot, Snippet, Sorting, World, full_name }

// A change to a plain world, which makes some rules more likely to matter.
pub type Twist =
  // All of its snippets go to one slot and give one of a few texts, so most texts are shared.
  | crowded
  // Many snippets have keys and overrides, and many headings depend on their slots.
  | keyed
  // One of the snippets with a key is likely to get an idle override.
  | idle_override
  // Many snippets are blank, and many have tags.
  | blank
  // Most slots are sorted, and many texts are the same for a while.
  | sorted

const feature_names: List<Text> = ["a", "b", "c", "d"]

// Many of these differ only in their whitespace or their case, or equal a repeated one.
const sample_texts: List<Lines> = [
  [],
  [""],
  [" "],
  ["0"],
  ["1"],
  ["@"],
  ["x"],
  ["X"],
  ["x "],
  [" x"],
  ["x", ""],
  ["x", "@"],
  ["x", " ", "0"],
  ["", "x", "\t"],
]

const empty_tags: List<Text> = [
  `{{ "" }}`,
  `{% if false %}x{% endif %}`,
  `{% for service in services %}x{% endfor %}`,
  `{% raw %}{% endraw %}`,
  "\{% if false %}\nx\n\{% endif %}\n",
]

// Characters on both sides of the letters and of a line break, and of each length in UTF-8.
const sample_pieces: List<Text> = [
  "",
  "a",
  "A",
  "a",
  "A",
  "Z",
  "_",
  "~",
  "1",
  " ",
  "\t",
  "é",
  "É",
  "\u{ff5e}",
  "\u{10000}",
]

// The twists are applied in order.
pub fn draw_world(edit rng: Rng, twists: [Twist] = []) -> World {
  var world = World {
    features: feature_names.map(name => draw_feature(edit rng, name)),
    items: draw_some(edit rng, ["1", "x", "0"], one_in: 2) + draw_some(edit rng, ["X"], one_in: 25),
  }

  add_constraints(edit world, edit rng)
  for twist in twists {
    match twist {
      :crowded => crowd(edit world, edit rng)
      :keyed => {
        add_keys(edit world, edit rng)
        add_overrides(edit world, edit rng)
        add_optional_headings(edit world, edit rng)
      }
      :idle_override => add_idle_override(edit world, edit rng)
      :blank => add_blanks(edit world, edit rng)
      :sorted => add_sorting(edit world, edit rng)
    }
  }

  world
}

fn add_constraints(edit world: World, edit rng: Rng) {
  written = world.features.flat_map(feature => feature.snippets)
  for edit feature in world.features {
    for edit snippet in feature.snippets {
      references = possible_references(snippet, written)
      snippet.before = draw_some(edit rng, references, one_in: 14)
      snippet.after = draw_some(edit rng, references, one_in: 14)
    }
  }
}

fn crowd(edit world: World, edit rng: Rng) {
  for edit feature in world.features {
    feature.is_wanted = true
    for edit snippet in feature.snippets {
      snippet.path = "main"
      snippet.slot = "body"
      snippet.lines = [draw_one(edit rng, ["0", "1", "x", "y", "@"])]
    }
  }
}

fn add_keys(edit world: World, edit rng: Rng) {
  for edit feature in world.features {
    for edit snippet in feature.snippets {
      if rng.below(4) > 0 {
        snippet.key = draw_one(edit rng, ["k", "k", "k", "K", "@", "x", ""])
      }
    }
  }
}

fn add_overrides(edit world: World, edit rng: Rng) {
  written = world.features.flat_map(feature => feature.snippets)
  for edit feature in world.features {
    for edit snippet in feature.snippets {
      if snippet.key is none { continue }
      allowed = possible_references(snippet, written)
        .filter(reference => not is_idle(reference, snippet, written))
      snippet.overrides = draw_some(edit rng, allowed, one_in: 2)
    }
  }
}

fn add_optional_headings(edit world: World, edit rng: Rng) {
  for edit feature in world.features {
    for edit file in feature.files {
      for edit slot in file.slots { slot.if_filled = IfFilled.all[rng.below(3)] }
    }
  }
}

fn add_idle_override(edit world: World, edit rng: Rng) {
  written = world.features.flat_map(feature => feature.snippets)
  for edit feature in world.features {
    for edit snippet in feature.snippets {
      idle = possible_references(snippet, written)
        .filter(reference => is_idle(reference, snippet, written))
      if snippet.key is not none and draw_some(edit rng, idle, one_in: 2) is [reference, ..] {
        snippet.overrides.insert(rng.below(snippet.overrides.size + 1), reference)
        return
      }
    }
  }
}

fn add_blanks(edit world: World, edit rng: Rng) {
  // A no-break space is a blank item that a path can still end with.
  world.items.append(draw_some(edit rng, ["\u{a0}"], one_in: 2))
  for edit feature in world.features {
    for edit snippet in feature.snippets {
      if rng.below(2) == 0 { snippet.tags = draw_one(edit rng, empty_tags) }
      if rng.below(2) == 0 {
        snippet.lines = List.filled_by(1 + rng.below(2), _ => draw_one(edit rng, ["", " \t"]))
      }
    }
  }
}

fn add_sorting(edit world: World, edit rng: Rng) {
  for edit feature in world.features {
    for edit file in feature.files {
      for edit slot in file.slots { slot.sorting = Sorting.all[rng.below(3)] }
    }

    for edit snippet in feature.snippets {
      if rng.below(2) == 0 { continue }
      snippet.lines = List.filled_by(
        1 + rng.below(2),
        _ => draw_one(edit rng, ["", "x", "X"]) + draw_one(edit rng, sample_pieces),
      )
    }
  }
}

// Returns every name in the definition but the snippet's own.
fn possible_references(snippet: Snippet, written: [Snippet]) -> List<Text> {
  names = feature_names + written.filter_map(other => full_name(other))
  names.filter(name => name != full_name(snippet))
}

fn draw_feature(edit rng: Rng, name: Text) -> Feature {
  paths: List<Text> = if name == "b" {
    ["main", "other", "each/@"]
  } else {
    draw_some(edit rng, ["extra", "MAIN", "Each", "other/@"], one_in: 50)
  }

  Feature {
    name,
    is_wanted: rng.below(4) > 0,
    requires: draw_some(edit rng, feature_names, one_in: 5),
    conflicts: draw_some(edit rng, feature_names.filter(other => other != name), one_in: 100),
    files: paths.map(path => draw_file(edit rng, path)),
    snippets: List.filled_by(rng.below(5), at => draw_snippet(edit rng, name, at)),
  }
}

fn draw_file(edit rng: Rng, path: Text) -> File {
  slot_names: List<Text> = match rng.below(40) {
    0 => ["body", "Body", "body"]
    1..=4 => ["body"]
    else => ["body", "Body"]
  }

  slots = slot_names.map(name => Slot {
    name,
    indent: draw_one(edit rng, ["", "  ", "\t"]),
    mark: draw_one(edit rng, ["", ","]),
    line_break: draw_one(edit rng, ["\n", "\r\n"]),
    divider: if rng.below(4) == 0 { draw_one(edit rng, ["", "--"]) } else { none },
    ending: draw_one(edit rng, ["\n", "\r\n"]),
  })

  File { path, slots }
}

fn draw_snippet(edit rng: Rng, owner: Text, position: Int) -> Snippet {
  Snippet {
    owner,
    position,
    name: if rng.below(3) == 0 { "s{position}" } else { none },
    path: if rng.below(4) > 0 { "main" } else { draw_one(edit rng, ["other", "each/@"]) },
    slot: if rng.below(5) > 0 { "body" } else { "Body" },
    lines: sample_texts[rng.below(sample_texts.size)],
    ending: draw_one(edit rng, ["", "\n", "\r\n"]),
    is_picky: rng.below(3) == 0,
    before: [],
    after: [],
  }
}

fn draw_one(edit rng: Rng, options: [Text]) -> Text { options[rng.below(options.size)] }

fn draw_some(edit rng: Rng, options: [Text], one_in: Int) -> List<Text> {
  options.filter(_ => rng.below(one_in) == 0)
}
