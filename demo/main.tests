import system { FakeEnv, FakeLog, FakeStdout }

fn output_for(arguments: List<Text>) -> Text {
  var stdout = FakeStdout.new()
  code = with Console = edit stdout, Log = FakeLog.new(), Env = FakeEnv { arguments } { main() }
  expect code == 0
  stdout.out.utf8_lossy()
}

test "the sample's features share an import, and the database is set up first" {
  output = output_for([])
  expect output.count("import os") == 1 and output.contains("web+database | import os\n")
  expect output.cut_text(`app["port"]`).0.contains(`database     |     app["db"]`)
  expect output.lines().filter(line => line.starts_with("==")) == [
    "== tide_tables/__main__.py",
    "== tide_tables/pages/home.py",
    "== tide_tables/pages/high_water.py",
  ]
}

test "a name alone gives only the base" {
  expect output_for([`{"name": "Tiny"}`]).lines() == [
    "== tiny/__main__.py",
    "base         |",
    "base         | def main():",
    `base         |     app = {"name": "Tiny"}`,
    "base         |     print(*app)",
    "base         |",
    "base         | main()",
  ]
}
