// Draws random worlds. They're tiny, so that texts, paths and constraints often meet.

import random { Rng }
import ./model { is_idle }
import ./world { Feature, File, IfFilled, Lines, Slot, Snippet, Sorting, World, full_name }

const feature_names: List<Text> = ["a", "b", "c", "d"]

// Many of these differ only in their whitespace or their case, or equal a repeated one.
const sample_texts: List<Lines> = [
  [],
  [""],
  [" "],
  ["0"],
  ["1"],
  ["@"],
  ["x"],
  ["X"],
  ["x "],
  [" x"],
  ["x", ""],
  ["x", "@"],
  ["x", " ", "0"],
  ["", "x", "\t"],
]

pub fn draw_world(edit rng: Rng) -> World {
  var features = feature_names.map(name => draw_feature(edit rng, name))
  references = feature_names
    + features.flat_map(feature => feature.snippets.filter_map(snippet => full_name(snippet)))
  for edit feature in features {
    for edit snippet in feature.snippets {
      others = references.filter(reference => reference != full_name(snippet))
      snippet.before = draw_some(edit rng, others, one_in: 14)
      snippet.after = draw_some(edit rng, others, one_in: 14)
    }
  }

  World {
    features,
    items: draw_some(edit rng, ["1", "x", "0"], one_in: 2) + draw_some(edit rng, ["X"], one_in: 25),
  }
}

// All of its snippets go to one slot and give one of a few texts, so most texts are shared.
pub fn draw_crowded_world(edit rng: Rng) -> World {
  var world = draw_world(edit rng)
  for edit feature in world.features {
    feature.is_wanted = true
    for edit snippet in feature.snippets {
      snippet.path = "main"
      snippet.slot = "body"
      snippet.lines = [draw_one(edit rng, ["0", "1", "x", "y", "@"])]
    }
  }

  world
}

pub fn draw_keyed_world(edit rng: Rng) -> World {
  without_idle_overrides(draw_careless_world(edit rng))
}

// Removes all but the first few of the entries that would have the definition refused.
pub fn without_idle_overrides(take world: World, kept: Int = 0) -> World {
  written = world.features.flat_map(feature => feature.snippets)
  var seen = 0
  for edit feature in world.features {
    for edit snippet in feature.snippets {
      snippet.overrides = snippet.overrides.filter(reference => {
        if not is_idle(reference, snippet, written) { return true }
        seen += 1
        seen <= kept
      })
    }
  }

  world
}

// Many of its snippets have keys and overrides, which may name anything. Many of its headings
// depend on their slots.
pub fn draw_careless_world(edit rng: Rng) -> World {
  var world = if rng.below(2) == 0 { draw_world(edit rng) } else { draw_crowded_world(edit rng) }
  references = feature_names
    + world.features.flat_map(feature => feature.snippets.filter_map(snippet => full_name(snippet)))
  for edit feature in world.features {
    for edit file in feature.files {
      for edit slot in file.slots { slot.if_filled = IfFilled.all[rng.below(3)] }
    }

    for edit snippet in feature.snippets {
      if rng.below(4) == 0 { continue }
      snippet.key = draw_one(edit rng, ["k", "k", "k", "K", "@", "x", ""])
      snippet.overrides = draw_some(
        edit rng,
        references.filter(reference => reference != full_name(snippet)),
        one_in: 2,
      )
    }
  }

  world
}

const empty_tags: List<Text> = [
  `{{ "" }}`,
  `{% if false %}x{% endif %}`,
  `{% for service in services %}x{% endfor %}`,
  `{% raw %}{% endraw %}`,
  "\{% if false %}\nx\n\{% endif %}\n",
]

// Many of its snippets are blank, and many have tags.
pub fn draw_blank_world(edit rng: Rng) -> World {
  var world = draw_keyed_world(edit rng)

  // A no-break space is a blank item that a path can still end with.
  world.items.append(draw_some(edit rng, ["\u{a0}"], one_in: 2))
  for edit feature in world.features {
    for edit snippet in feature.snippets {
      if rng.below(2) == 0 { snippet.tags = draw_one(edit rng, empty_tags) }
      if rng.below(2) == 0 {
        snippet.lines = List.filled_by(1 + rng.below(2), _ => draw_one(edit rng, ["", " \t"]))
      }
    }
  }

  world
}

// Characters on both sides of the letters and of a line break, and of each length in UTF-8.
const sample_pieces: List<Text> = [
  "",
  "a",
  "A",
  "a",
  "A",
  "Z",
  "_",
  "~",
  "1",
  " ",
  "\t",
  "é",
  "É",
  "\u{ff5e}",
  "\u{10000}",
]

// Most of its slots are sorted, and many of its texts are the same for a while.
pub fn draw_sorted_world(edit rng: Rng) -> World {
  var world = if rng.below(2) == 0 { draw_world(edit rng) } else { draw_keyed_world(edit rng) }
  for edit feature in world.features {
    for edit file in feature.files {
      for edit slot in file.slots { slot.sorting = Sorting.all[rng.below(3)] }
    }

    for edit snippet in feature.snippets {
      if rng.below(2) == 0 { continue }
      snippet.lines = List.filled_by(
        1 + rng.below(2),
        _ => draw_one(edit rng, ["", "x", "X"]) + draw_one(edit rng, sample_pieces),
      )
    }
  }

  world
}

fn draw_feature(edit rng: Rng, name: Text) -> Feature {
  paths: List<Text> = if name == "b" {
    ["main", "other", "each/@"]
  } else {
    draw_some(edit rng, ["extra", "MAIN", "Each", "other/@"], one_in: 50)
  }

  Feature {
    name,
    is_wanted: rng.below(4) > 0,
    requires: draw_some(edit rng, feature_names, one_in: 5),
    conflicts: draw_some(edit rng, feature_names.filter(other => other != name), one_in: 100),
    files: paths.map(path => draw_file(edit rng, path)),
    snippets: List.filled_by(rng.below(5), at => draw_snippet(edit rng, name, at)),
  }
}

fn draw_file(edit rng: Rng, path: Text) -> File {
  slot_names: List<Text> = match rng.below(40) {
    0 => ["body", "Body", "body"]
    1..=4 => ["body"]
    else => ["body", "Body"]
  }

  slots = slot_names.map(name => Slot {
    name,
    indent: draw_one(edit rng, ["", "  ", "\t"]),
    mark: draw_one(edit rng, ["", ","]),
    line_break: draw_one(edit rng, ["\n", "\r\n"]),
    divider: if rng.below(4) == 0 { draw_one(edit rng, ["", "--"]) } else { none },
    ending: draw_one(edit rng, ["\n", "\r\n"]),
  })

  File { path, slots }
}

fn draw_snippet(edit rng: Rng, owner: Text, position: Int) -> Snippet {
  Snippet {
    owner,
    position,
    name: if rng.below(3) == 0 { "s{position}" } else { none },
    path: if rng.below(4) > 0 { "main" } else { draw_one(edit rng, ["other", "each/@"]) },
    slot: if rng.below(5) > 0 { "body" } else { "Body" },
    lines: sample_texts[rng.below(sample_texts.size)],
    ending: draw_one(edit rng, ["", "\n", "\r\n"]),
    is_picky: rng.below(3) == 0,
    before: [],
    after: [],
  }
}

fn draw_one(edit rng: Rng, options: [Text]) -> Text { options[rng.below(options.size)] }

fn draw_some(edit rng: Rng, options: [Text], one_in: Int) -> List<Text> {
  options.filter(_ => rng.below(one_in) == 0)
}
