// What an expansion returns.

// The path is relative to the project's root, with / between its names.
pub data File { path: Text, feature: Text, lines: List<Line> }

// The text includes the line's ending, which only a file's last line may lack.
pub data Line { text: Text, feature: Text }

pub fn File.contents(self) -> Text {
  var contents = ""
  for line in @lines { contents.add(line.text) }
  contents
}
