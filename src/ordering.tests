// Each letter is a reference.
fn item(covering: Str, before: Str = "", after: Str = "") -> Constraints {
  Constraints.new(letters(covering), letters(before), letters(after))
}

fn letters(text: Str) -> List<Reference> {
  text.char_list().map(char => Reference { name: "{char}" })
}

test "items keep their order unless a constraint moves them" {
  expect order([]) == []
  expect order([item("c"), item("b", before: "x"), item("a", after: "x")]) == [0, 1, 2]
  expect order([item("a"), item("b"), item("c", before: "b")]) == [0, 2, 1]
  expect order([item("a", after: "dc"), item("b"), item("c"), item("d")]) == [2, 3, 0, 1]
}

test "a constraint orders every item that its reference covers, apart from its own" {
  expect order([item("a", after: "a"), item("a"), item("b"), item("a")]) == [1, 3, 0, 2]
}

test "a contradiction is reported without the items that only lead to it" {
  items = [
    item("a", after: "b"),
    item("b", before: "d", after: "c"),
    item("c"),
    item("d", before: "c"),
  ]
  expect order(items) fails Cycle { items: [1, 2, 3] }
  expect order([item("a", before: "b", after: "b"), item("b")]) fails Cycle { items: [0, 1] }
}

test "a long chain is followed to its end" {
  count = 5000
  items = List.filled_by(
    count,
    at => Constraints.new([Reference { name: "{at}" }], [], [Reference { name: "{at + 1}" }]),
  )
  expect order(items) == List.filled_by(count, at => count - 1 - at)
}
