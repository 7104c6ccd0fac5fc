// A file that has been rendered, and how its slots are filled.

import ./output { File, Line }
import ./problem { FileOrigin, SlotAddress }
import ./slots { Entry }
import ./template { Piece, Slot }

pub data Draft { origin: FileOrigin, pieces: List<Piece> }

// What each of a project's slots holds, in order.
pub type Fillings = Map<SlotAddress, List<Entry>>

// The map has to have an entry for each of this file's slots.
pub fn Draft.fill(self, fillings: Fillings) -> File {
  claim @is_filled_as(result, fillings)

  FileOrigin { path, feature } = @origin
  var lines = List<Line>()
  for at, piece in @pieces {
    invariant lines.map(line => credited(line))
      == @pieces[..at].flat_map(done => @expected_lines(done, fillings))

    lines.append(match piece {
      :text(text) => own_lines(text, feature)
      :slot(slot) => slot_lines(slot, fillings[@address_of(slot)], feature)
    })
  }

  File { path, feature, lines }
}

pub fn Draft.address_of(self, slot: Slot) -> SlotAddress {
  SlotAddress { path: @origin.path, name: slot.name }
}

fn own_lines(text: Str, feature: Str) -> List<Line> {
  claim result.map(line => credited(line)) == written_by(feature, text)

  text.split_inclusive('\n').map(line => Line { text: line, feature })
}

// A separator only goes between lines that aren't blank, so a list never gets a stray comma.
fn slot_lines(slot: Slot, entries: [Entry], owner: Str) -> List<Line> {
  claim result.map(line => credited(line)) == filled_slot(slot, entries, owner)
  claim every line in result { line.text.ends_with(slot.line_ending) }

  last_entry = entries.find_last_where(entry => last_visible_line(entry) is not none)
  var lines = List<Line>()
  for at, entry in entries {
    invariant lines.map(line => credited(line)) == range_list(0, at)
      .flat_map(done => placed_entry(slot, entries[done], shows_any(entries[done + 1..]), owner))

    is_followed = last_entry is some(last) and at < last
    prove is_followed == shows_any(entries[at + 1..])
    lines.append(entry_lines(slot, entry, is_followed, owner))
  }

  lines
}

fn entry_lines(slot: Slot, entry: Entry, is_followed: Bool, owner: Str) -> List<Line> {
  claim result.map(line => credited(line)) == placed_entry(slot, entry, is_followed, owner)
  claim every line in result { line.text.ends_with(slot.line_ending) }

  separated_line = if is_followed { last_visible_line(entry) } else { none }
  var lines = List<Line>()
  for at, line in entry.lines {
    invariant lines.map(done => credited(done))
      == range_list(0, at).flat_map(done => placed_line(slot, entry, done, is_followed, owner))

    if at == separated_line {
      lines.push(entry_line(entry, line, slot.indent, slot.separator.mark + slot.line_ending))
      lines.append(further_lines(slot, owner))
    } else {
      lines.push(entry_line(entry, line, slot.indent, slot.line_ending))
    }
  }

  lines
}

// If the separator has a line break, the slot's owner wrote the lines that follow it.
fn further_lines(slot: Slot, owner: Str) -> List<Line> {
  slot.separator.further_lines.map(line => Line { text: line + slot.line_ending, feature: owner })
}

fn entry_line(entry: Entry, line: Str, indent: Str, ending: Str) -> Line {
  Line {
    text: if line.is_empty() { ending } else { "{indent}{line}{ending}" },
    feature: entry.features[0],
    also_from: entry.features[1..],
  }
}

fn last_visible_line(entry: Entry) -> Int? {
  entry.lines.find_last_where(line => not line.is_blank())
}

pub spec fn Draft.has_slot(self, address: SlotAddress) -> Bool {
  address.path == @origin.path
    and any piece in @pieces { piece is :slot(slot) and slot.name == address.name }
}

pub spec fn Draft.sorts_slot(self, address: SlotAddress) -> Bool {
  address.path == @origin.path and any piece in @pieces {
    piece is :slot(slot) and slot.name == address.name and slot.is_sorted
  }
}

pub spec fn Draft.repeats_slot(self) -> Bool {
  any i in 0..@pieces.size {
    any j in 0..i {
      @pieces[i] is :slot(later) and @pieces[j] is :slot(earlier) and later.name == earlier.name
    }
  }
}

// A line, with all of the features that it names.
pub spec data Credited { text: List<u8>, features: List<List<u8>> }

pub spec fn credited(line: Line) -> Credited {
  Credited { text: line.text, features: [line.feature] + line.also_from }
}

// The file has the draft's own lines and its slots' entries, in order, and nothing else.
pub spec fn Draft.is_filled_as(self, file: File, fillings: Fillings) -> Bool {
  file.path == @origin.path
    and file.feature == @origin.feature
    and file.lines.map(line => credited(line))
      == @pieces.flat_map(piece => @expected_lines(piece, fillings))
}

spec fn Draft.expected_lines(self, piece: Piece, fillings: Fillings) -> List<Credited> {
  match piece {
    :text(text) => written_by(@origin.feature, text)
    :slot(slot) => {
      entries = fillings.get(SlotAddress { path: @origin.path, name: slot.name }) else return []
      filled_slot(slot, entries, @origin.feature)
    }
  }
}

// The text's lines, each of which names just this feature.
spec fn written_by(feature: Str, text: Str) -> List<Credited> {
  // No text that a program can hold is left out by this.
  if text.size > Size.max_items() or not is_utf8(text) { return [] }
  text.split_inclusive('\n').map(line => Credited { text: line, features: [feature] })
}

spec fn filled_slot(slot: Slot, entries: [Entry], owner: Str) -> List<Credited> {
  claim every entry in entries {
    every text in entry.lines {
      any line in result { line.text.contains(text) and line.features == entry.features }
    }
  }

  claim every line in result {
    line.features == [owner] or any entry in entries { line.is_from(entry) }
  }

  range_list(0, entries.size)
    .flat_map(at => placed_entry(slot, entries[at], shows_any(entries[at + 1..]), owner))
}

spec fn placed_entry(slot: Slot, entry: Entry, is_followed: Bool, owner: Str) -> List<Credited> {
  claim every text in entry.lines {
    any line in result { line.text.contains(text) and line.features == entry.features }
  }

  claim every line in result { line.features == [owner] or line.is_from(entry) }

  range_list(0, entry.lines.size).flat_map(at => placed_line(slot, entry, at, is_followed, owner))
}

// A snippet's line gets the slot's indent unless it's empty, and the slot's ending. The separator
// follows the snippet's last visible line, if a later snippet shows something too.
spec fn placed_line(
  slot: Slot,
  entry: Entry,
  at: Int,
  is_followed: Bool,
  owner: Str,
) -> List<Credited> {
  claim if entry.lines.get(at) is some(text) {
    result.size > 0 and result[0].text.contains(text) and result[0].features == entry.features
  }

  claim every placed in result { placed.features == [owner] or placed.is_from(entry) }

  line = entry.lines.get(at) else return []
  start = if line.is_empty() { line } else { slot.indent + line }
  if not is_followed or line.is_blank() or shows(entry.lines[at + 1..]) {
    return [Credited { text: start + slot.line_ending, features: entry.features }]
  }

  [Credited { text: start + slot.separator.mark + slot.line_ending, features: entry.features }]
    + slot.separator.further_lines.map(further => Credited {
      text: further + slot.line_ending,
      features: [owner],
    })
}

pub spec fn shows_any(entries: [Entry]) -> Bool {
  any entry in entries { shows(entry.lines) }
}

spec fn shows(lines: [Text]) -> Bool {
  any line in lines { not line.is_blank() }
}

// Each line of its slots' entries is in the file, and names that entry's features.
pub spec fn Draft.shows_entries(self, file: File, fillings: Fillings) -> Bool {
  every slot, entries in fillings {
    if @has_slot(slot) {
      every entry in entries {
        every text in entry.lines {
          any line in file.lines {
            line.text.contains(text) and credited(line).features == entry.features
          }
        }
      }
    }
  }
}

// Each line of the file names the file's own feature, or comes from an entry and names its
// features.
pub spec fn Draft.explains_lines(self, file: File, fillings: Fillings) -> Bool {
  every line in file.lines {
    credited(line).features == [file.feature] or any slot, entries in fillings {
      @has_slot(slot) and any entry in entries { credited(line).is_from(entry) }
    }
  }
}

spec fn Credited.is_from(self, entry: Entry) -> Bool {
  @features == entry.features and any text in entry.lines { @text.contains(text) }
}

pub proof fn entries_reach_file(draft: Draft, file: File, fillings: Fillings) {
  require draft.is_filled_as(file, fillings)
  claim draft.shows_entries(file, fillings)
}

pub proof fn lines_have_sources(draft: Draft, file: File, fillings: Fillings) {
  require draft.is_filled_as(file, fillings)
  claim draft.explains_lines(file, fillings)
}
