import ./references { Reference }

const imports = SlotAddress { path: "main.py", name: "imports" }
const setup = SlotAddress { path: "main.py", name: "setup" }

fn offer(
  feature: Text,
  line: Text,
  after: [Text] = [],
  slot: SlotAddress = imports,
) -> Contribution {
  constraints =
    Constraints.new([Reference { name: feature }], [], after.map(name => Reference { name }))
  Contribution { slot, feature, lines: [line], constraints }
}

fn summary(contributions: [Contribution]) -> Text {
  arrange(imports, contributions, is_sorted: false)
    .map(passage => "{passage.lines[0]}:{passage.features.join("")}")
    .join(" ")
}

test "each slot gets its own contributions, and a missing one stops them all" {
  contributions: List<Contribution> = [offer("a", "x"), offer("b", "x", slot: setup)]
  expect gather(Set.of([imports, setup]), contributions)[setup] == [contributions[1]]
  expect gather(Set.of([imports]), contributions) fails Problem.missing_slot(setup, "b")
}

test "identical contributions merge, and credit each feature once" {
  expect summary([offer("a", "x"), offer("a", "y"), offer("b", "x"), offer("b", "x")]) == "x:ab y:a"
}

test "a merged contribution keeps the names and constraints of all its copies" {
  expect summary([offer("a", "x"), offer("b", "x", after: ["c"]), offer("c", "y")]) == "y:c x:ab"
  expect summary([offer("a", "y", after: ["c"]), offer("b", "x"), offer("c", "x")]) == "x:bc y:a"
}

test "a contribution needn't follow its own copy" {
  expect summary([offer("a", "x"), offer("b", "x", after: ["a"])]) == "x:ab"
}

test "one text can't be on both sides of another" {
  contributions = [offer("a", "x"), offer("b", "y", after: ["a"]), offer("c", "x", after: ["b"])]
  expect (summary(contributions) catch problem { "{problem}" })
    == `in slot imports of "main.py", "x" (from a, c) has to follow "y" (from b), which has to follow the first`
}
