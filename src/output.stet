// What an expansion returns.

// The path is relative to the project's root, with / between its names.
pub data File { path: Text, feature: Text, lines: List<Line> }

pub data Line {
  // It includes the line's ending, which only a file's last line may lack.
  text: Text,
  // The feature that wrote it. If several gave the same snippet, this is the first to be defined.
  feature: Text,
  // The others that gave that snippet.
  also_from: List<Text> = [],
}

pub fn File.contents(self) -> Text {
  claim result == @lines.flat_map(line => line.text.bytes)

  var contents = ""
  for line in @lines { contents.add(line.text) }
  contents
}
