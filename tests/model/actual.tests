// Writes a world out as a real definition, and has the package expand it.

import json
import skeleton { DefinitionError, SlotAddress, SnippetOrigin }
import ../helpers { expand, with_extras }
import ./model { chosen_features, is_named_by, settled, with_copies }
import ./world { Feature, File, Outcome, Row, Snippet, World, is_repeated }

pub fn actual(world: World) -> Outcome {
  answers = with_extras(world.items)
  files = expand(world.features.map(feature => as_feature(feature)), answers) catch problem {
    return match problem {
      DefinitionError(error) if error.reason.ends_with("that has a key") => :idle_override
      :conflict(_, _) => :conflict
      :contested_key(address, key, first, second)
        if is_best_pair(world, address, key, first, second) => :no_winner
      :same_path(_, _) => :collision
      :file_is_folder(_, _) => :file_is_folder
      :repeated_slot(_, _) => :repeated_slot
      :missing_slot(_, _) => :no_slot
      :contradictory_order(_, _) => :no_order
      else => fail problem
    }
  }

  :project(files.flat_map(file => file.lines.map(line => Row {
    path: file.path,
    text: line.text,
    features: [line.feature] + line.also_from,
  })))
}

// They're two of the key's copies that differ, and neither names the other unless that can't be
// had.
fn is_best_pair(
  world: World,
  address: SlotAddress,
  key: Text,
  first: SnippetOrigin,
  second: SnippetOrigin,
) -> Bool {
  rivals = chosen_features(world.features)
    .flat_map(feature => with_copies(feature, world.items).snippets)
    .filter(
      snippet => snippet.path == address.path
        and snippet.slot == address.name
        and snippet.key == key
        and snippet.lines != []
    )
  pairs = rivals.flat_map(a => rivals.filter(b => a.lines != b.lines).map(b => (copy a, copy b)))
  strangers = pairs.filter(((a, b)) => not is_named_by(a, b) and not is_named_by(b, a))
  best = if strangers.is_empty() { pairs } else { strangers }
  settled(rivals) is none and best.any(((a, b)) => as_origin(a) == first and as_origin(b) == second)
}

fn as_origin(snippet: Snippet) -> SnippetOrigin {
  SnippetOrigin { text: snippet.lines.join("\n"), features: [snippet.owner] }
}

fn as_feature(feature: Feature) -> skeleton.Feature {
  skeleton.Feature {
    name: feature.name,
    when: "{feature.is_wanted}",
    requires: feature.requires,
    conflicts: feature.conflicts,
    files: feature.files.map(file => as_file(file)),
    snippets: feature.snippets.map(snippet => as_snippet(snippet)),
  }
}

fn as_file(file: File) -> skeleton.FileTemplate {
  var contents = ""
  for slot in file.slots {
    separator = slot.mark + (slot.divider.map(rule => slot.line_break + rule) else "")
    option = if separator == "" { "" } else { "separator {json.quote(separator)}" }
    options = match slot.sorting {
      :unsorted => option
      :before_separator => "sorted {option}"
      :after_separator => "{option} sorted"
    }

    slot_line = "{slot.indent}\{% slot {slot.name} {options} %}{slot.ending}"
    contents.add(match slot.if_filled {
      :nothing => "heading\n{slot_line}"
      :heading => "\{% if filled({slot.name}) %}\nheading\n\{% endif %}\n{slot_line}"
      :heading_and_slot => "\{% if filled({slot.name}) %}\nheading\n{slot_line}\{% endif %}\n"
    })
  }

  skeleton.FileTemplate { path: as_template(file.path), contents, each: loops(file.path.has('@')) }
}

fn as_snippet(snippet: Snippet) -> skeleton.Snippet {
  // An empty last line has to have an ending, or it wouldn't be a line.
  lacks_ending = snippet.ending == "" and snippet.lines.last() is some(last) and last != ""
  ending = if snippet.ending == "" { "\n" } else { snippet.ending }
  text = snippet.lines.map(line => line + ending).join("")
  skeleton.Snippet {
    file: as_template(snippet.path),
    slot: snippet.slot,
    text: snippet.tags + as_template(if lacks_ending { text.trim_suffix("\n") } else { text }),
    name: snippet.name,
    before: snippet.before,
    after: snippet.after,
    key: snippet.key.map(key => as_template(key)),
    overrides: snippet.overrides,
    each: loops(is_repeated(snippet)),
    when: if is_repeated(snippet) and snippet.is_picky { `extra != "1"` } else { "true" },
  }
}

fn as_template(text: Str) -> Text { text.replace("@", `{{ extra }}`) }

fn loops(is_repeated: Bool) -> List<Text> {
  if is_repeated { ["extra in extras"] } else { [] }
}
