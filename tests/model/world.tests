// A definition and its answers, as the slow model sees them. These types stand for the package's
// features, files, slots and snippets, but hold no templates, so the model has nothing to parse.

// A file or a snippet that has an @ in it is repeated, and the @ stands for each of the items.
pub data World { features: List<Feature>, items: List<Text> }

pub data Feature {
  name: Text,
  is_wanted: Bool,
  requires: List<Text>,
  conflicts: List<Text>,
  files: List<File>,
  snippets: List<Snippet>,
}

// It has a heading above each slot.
pub data File { path: Text, slots: List<Slot> }

// Its separator is the mark, and then a line break and the divider if it has one.
pub data Slot {
  name: Text,
  indent: Text,
  mark: Text,
  line_break: Text,
  divider: Text?,
  ending: Text,
  if_filled: IfFilled = :nothing,
  sorting: Sorting = :unsorted,
}

// Where a slot says `sorted`, if it does.
pub type Sorting = unsorted | before_separator | after_separator

// What's inside an `if` on whether the slot is filled.
pub type IfFilled = nothing | heading | heading_and_slot

// If it's picky, it isn't repeated for the item "1".
pub data Snippet {
  owner: Text,
  // Its place among its owner's snippets, which all of its copies share.
  position: Int,
  name: Text?,
  path: Text,
  slot: Text,
  // Tags that render to nothing, which are written ahead of its lines.
  tags: Text = "",
  lines: Lines,
  ending: Text,
  is_picky: Bool,
  before: List<Text>,
  after: List<Text>,
  key: Text? = none,
  overrides: List<Text> = [],
  has_lost: Bool = false,
}

pub type Lines = List<Text>

// A line of a project.
pub data Row { path: Text, text: Text, features: List<Text> }

pub type Outcome =
  | project(List<Row>)
  | idle_override
  | conflict
  | no_winner
  | collision
  | file_is_folder
  | repeated_slot
  | no_slot
  | no_order

pub fn is_repeated(snippet: Snippet) -> Bool {
  snippet.path.has('@') or snippet.lines.any(line => line.has('@')) or snippet.key == "@"
}

pub fn full_name(snippet: Snippet) -> Text? { "{snippet.owner}.{try snippet.name}" }

pub fn without_empty_tags(take world: World) -> World {
  for edit feature in world.features {
    for edit snippet in feature.snippets { snippet.tags = "" }
  }

  world
}

pub fn with_sorting(take world: World, sorting: Sorting) -> World {
  for edit feature in world.features {
    for edit file in feature.files {
      for edit slot in file.slots { slot.sorting = sorting }
    }
  }

  world
}

pub fn without_constraints(take world: World) -> World {
  for edit feature in world.features {
    for edit snippet in feature.snippets {
      snippet.before = []
      snippet.after = []
    }
  }

  world
}
