// A file that has been rendered, and how its slots' passages are put into it.

import ./output { File, Line }
import ./problem { FileOrigin, SlotAddress }
import ./slots { Passage }
import ./template { Piece, Slot }

pub data Draft { origin: FileOrigin, pieces: List<Piece> }

// What each of a project's slots holds, in order.
pub type Arrangements = Map<SlotAddress, List<Passage>>

// There has to be an arrangement for each of this file's slots.
pub fn Draft.finish(self, arrangements: Arrangements) -> File {
  claim @is_finished_as(result, arrangements)

  FileOrigin { path, feature } = @origin
  var lines = List<Line>()
  for at, piece in @pieces {
    invariant lines.map(line => credited(line))
      == @pieces[..at].flat_map(done => @expected_lines(done, arrangements))

    lines.append(match piece {
      :text(text) => own_lines(text, feature)
      :slot(slot) => slot_lines(slot, arrangements[@address_of(slot)], feature)
    })
  }

  File { path, feature, lines }
}

pub fn Draft.address_of(self, slot: Slot) -> SlotAddress {
  SlotAddress { path: @origin.path, name: slot.name }
}

fn own_lines(text: Str, feature: Str) -> List<Line> {
  claim result.map(line => credited(line)) == written_by(feature, text)

  text.split_inclusive('\n').map(line => Line { text: line, feature })
}

// A separator only goes between lines that aren't blank, so a list never gets a stray comma.
fn slot_lines(slot: Slot, passages: [Passage], owner: Str) -> List<Line> {
  claim result.map(line => credited(line)) == placed_passages(slot, passages, owner)
  claim every line in result { line.text.ends_with(slot.line_ending) }

  last_passage = passages.find_last_where(passage => last_nonblank_line(passage) is not none)
  var lines = List<Line>()
  for at, passage in passages {
    invariant lines.map(line => credited(line)) == range_list(0, at).flat_map(
      done => placed_passage(slot, passages[done], any_is_nonblank(passages[done + 1..]), owner)
    )

    is_followed = last_passage is some(last) and at < last
    prove is_followed == any_is_nonblank(passages[at + 1..])
    lines.append(passage_lines(slot, passage, is_followed, owner))
  }

  lines
}

fn passage_lines(slot: Slot, passage: Passage, is_followed: Bool, owner: Str) -> List<Line> {
  claim result.map(line => credited(line)) == placed_passage(slot, passage, is_followed, owner)
  claim every line in result { line.text.ends_with(slot.line_ending) }

  separated_line = if is_followed { last_nonblank_line(passage) } else { none }
  var lines = List<Line>()
  for at, line in passage.lines {
    invariant lines.map(done => credited(done))
      == range_list(0, at).flat_map(done => placed_line(slot, passage, done, is_followed, owner))

    if at == separated_line {
      lines.push(passage_line(passage, line, slot.indent, slot.separator.mark + slot.line_ending))
      lines.append(further_lines(slot, owner))
    } else {
      lines.push(passage_line(passage, line, slot.indent, slot.line_ending))
    }
  }

  lines
}

// If the separator has a line break, the slot's owner wrote the lines that follow it.
fn further_lines(slot: Slot, owner: Str) -> List<Line> {
  slot.separator.further_lines.map(line => Line { text: line + slot.line_ending, feature: owner })
}

fn passage_line(passage: Passage, line: Str, indent: Str, ending: Str) -> Line {
  Line {
    text: if line.is_empty() { ending } else { "{indent}{line}{ending}" },
    feature: passage.features[0],
    also_from: passage.features[1..],
  }
}

fn last_nonblank_line(passage: Passage) -> Int? {
  passage.lines.find_last_where(line => not line.is_blank())
}

pub spec fn Draft.has_slot(self, address: SlotAddress) -> Bool {
  address.path == @origin.path
    and any piece in @pieces { piece is :slot(slot) and slot.name == address.name }
}

pub spec fn Draft.sorts_slot(self, address: SlotAddress) -> Bool {
  address.path == @origin.path and any piece in @pieces {
    piece is :slot(slot) and slot.name == address.name and slot.is_sorted
  }
}

pub spec fn Draft.repeats_slot(self) -> Bool {
  any i in 0..@pieces.size {
    any j in 0..i {
      @pieces[i] is :slot(later) and @pieces[j] is :slot(earlier) and later.name == earlier.name
    }
  }
}

// A line, with all of the features that it names.
pub spec data Credited { text: List<u8>, features: List<List<u8>> }

pub spec fn credited(line: Line) -> Credited {
  Credited { text: line.text, features: [line.feature] + line.also_from }
}

// The file has the draft's own lines and its slots' passages, in order, and nothing else.
pub spec fn Draft.is_finished_as(self, file: File, arrangements: Arrangements) -> Bool {
  file.path == @origin.path
    and file.feature == @origin.feature
    and file.lines.map(line => credited(line))
      == @pieces.flat_map(piece => @expected_lines(piece, arrangements))
}

spec fn Draft.expected_lines(self, piece: Piece, arrangements: Arrangements) -> List<Credited> {
  match piece {
    :text(text) => written_by(@origin.feature, text)
    :slot(slot) => {
      passages =
        arrangements.get(SlotAddress { path: @origin.path, name: slot.name }) else return []
      placed_passages(slot, passages, @origin.feature)
    }
  }
}

// The text's lines, each of which names just this feature.
spec fn written_by(feature: Str, text: Str) -> List<Credited> {
  // No text that a program can hold is left out by this.
  if text.size > Size.max_items() or not is_utf8(text) { return [] }
  text.split_inclusive('\n').map(line => Credited { text: line, features: [feature] })
}

spec fn placed_passages(slot: Slot, passages: [Passage], owner: Str) -> List<Credited> {
  claim every passage in passages {
    every text in passage.lines {
      any line in result {
        line.text.contains(text) and line.features == passage.features
      }
    }
  }

  claim every line in result {
    line.features == [owner] or any passage in passages { line.is_from(passage) }
  }

  range_list(0, passages.size)
    .flat_map(at => placed_passage(slot, passages[at], any_is_nonblank(passages[at + 1..]), owner))
}

spec fn placed_passage(
  slot: Slot,
  passage: Passage,
  is_followed: Bool,
  owner: Str,
) -> List<Credited> {
  claim every text in passage.lines {
    any line in result {
      line.text.contains(text) and line.features == passage.features
    }
  }

  claim every line in result { line.features == [owner] or line.is_from(passage) }

  range_list(0, passage.lines.size)
    .flat_map(at => placed_line(slot, passage, at, is_followed, owner))
}

// A snippet's line gets the slot's indent unless it's empty, and the slot's ending. The separator
// follows the snippet's last line that isn't blank, if a later snippet has such a line too.
spec fn placed_line(
  slot: Slot,
  passage: Passage,
  at: Int,
  is_followed: Bool,
  owner: Str,
) -> List<Credited> {
  claim if passage.lines.get(at) is some(text) {
    result.size > 0 and result[0].text.contains(text) and result[0].features == passage.features
  }

  claim every placed in result { placed.features == [owner] or placed.is_from(passage) }

  line = passage.lines.get(at) else return []
  start = if line.is_empty() { line } else { slot.indent + line }
  if not is_followed or line.is_blank() or has_nonblank_line(passage.lines[at + 1..]) {
    return [Credited { text: start + slot.line_ending, features: passage.features }]
  }

  [Credited { text: start + slot.separator.mark + slot.line_ending, features: passage.features }]
    + slot.separator.further_lines.map(further => Credited {
      text: further + slot.line_ending,
      features: [owner],
    })
}

pub spec fn any_is_nonblank(passages: [Passage]) -> Bool {
  any passage in passages { has_nonblank_line(passage.lines) }
}

spec fn has_nonblank_line(lines: [Text]) -> Bool {
  any line in lines { not line.is_blank() }
}

// Each line of its slots' passages is in the file, and names that passage's features.
pub spec fn Draft.has_passages(self, file: File, arrangements: Arrangements) -> Bool {
  every slot, passages in arrangements {
    if @has_slot(slot) {
      every passage in passages {
        every text in passage.lines {
          any line in file.lines {
            line.text.contains(text) and credited(line).features == passage.features
          }
        }
      }
    }
  }
}

// Each line of the file names the file's own feature, or comes from a passage and names its
// features.
pub spec fn Draft.explains_lines(self, file: File, arrangements: Arrangements) -> Bool {
  every line in file.lines {
    credited(line).features == [file.feature] or any slot, passages in arrangements {
      @has_slot(slot) and any passage in passages { credited(line).is_from(passage) }
    }
  }
}

spec fn Credited.is_from(self, passage: Passage) -> Bool {
  @features == passage.features and any text in passage.lines { @text.contains(text) }
}

pub proof fn passages_reach_file(draft: Draft, file: File, arrangements: Arrangements) {
  require draft.is_finished_as(file, arrangements)
  claim draft.has_passages(file, arrangements)
}

pub proof fn lines_have_sources(draft: Draft, file: File, arrangements: Arrangements) {
  require draft.is_finished_as(file, arrangements)
  claim draft.explains_lines(file, arrangements)
}
