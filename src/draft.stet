// A file that has been rendered, and how its slots are filled.

import ./output { File, Line }
import ./problem { FileOrigin, SlotAddress }
import ./slots { Contribution, Entry, arrange }
import ./template { Piece, Slot }

pub data Draft { origin: FileOrigin, pieces: List<Piece> }

pub fn Draft.slots(self) -> List<SlotAddress> {
  @pieces.filter_map(piece => if piece is :slot(slot) { @address_of(slot) } else { none })
}

// The map has to have an entry for each of this file's slots.
pub fn Draft.fill(self, contributions: Map<SlotAddress, List<Contribution>>) -> File {
  claim if succeeds { result.path == @origin.path }

  FileOrigin { path, feature } = @origin
  var lines = List<Line>()
  for piece in @pieces {
    match piece {
      :text(text) => lines.append(own_lines(text, feature))
      :slot(slot) => {
        address = @address_of(slot)
        lines.append(slot_lines(slot, arrange(address, contributions[address]), feature))
      }
    }
  }

  File { path, feature, lines }
}

fn Draft.address_of(self, slot: Slot) -> SlotAddress {
  SlotAddress { path: @origin.path, name: slot.name }
}

fn own_lines(text: Str, feature: Str) -> List<Line> {
  text.split_inclusive('\n').map(line => Line { text: line, feature })
}

// A separator only goes between lines that aren't blank, so a list never gets a stray comma.
fn slot_lines(slot: Slot, entries: [Entry], owner: Str) -> List<Line> {
  // If the separator has a line break, the slot's owner wrote the lines that follow it.
  separator = slot.separator + slot.line_ending
  (mark, further_lines) = separator.cut('\n')

  last_entry = entries.find_last_where(entry => last_visible_line(entry) is not none)
  var lines = List<Line>()
  for entry_index, entry in entries {
    separated_line = if entry_index == last_entry { none } else { last_visible_line(entry) }
    for line_index, line in entry.lines {
      if line_index == separated_line {
        lines.push(entry_line(entry, line, slot.indent, "{mark}\n"))
        lines.append(own_lines(further_lines else "", owner))
      } else {
        lines.push(entry_line(entry, line, slot.indent, slot.line_ending))
      }
    }
  }

  lines
}

fn entry_line(entry: Entry, line: Str, indent: Str, ending: Str) -> Line {
  Line {
    text: if line.is_empty() { ending } else { "{indent}{line}{ending}" },
    feature: entry.features[0],
    also_from: entry.features[1..],
  }
}

fn last_visible_line(entry: Entry) -> Int? {
  entry.lines.find_last_where(line => not line.is_blank())
}
