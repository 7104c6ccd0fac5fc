// Which of a key's texts wins, and what becomes of the copies that lose.

import skeleton { Feature, Snippet }
import ./helpers { for_each_extra, keyed, mistake_in, snippet, summary }

// It's never in the slot, but its key lets an override name its feature.
const absent = Snippet { ..keyed("absent"), when: "false" }

// Returns the slot's summary, or the two copies that the problem gives.
fn outcome(base: List<Snippet>, web: List<Snippet>, db: List<Snippet> = []) -> Text {
  summary(base, web, db, `{"extras":["a","b","c"]}`) catch problem {
    :contested_key(_, _, first, second) = problem else fail problem
    "{first} against {second}"
  }
}

test "an override replaces the text that it names, and takes all of the credit" {
  old_react = keyed("react 18", key: "react")
  new_react = keyed("react 19", key: "react", overrides: ["base"])
  expect outcome([old_react], [new_react]) == "react 19 (web)"
  expect outcome([Snippet { ..old_react, overrides: ["web"] }], [new_react])
    == `"react 18" (from base) against "react 19" (from web)`
  expect outcome([old_react], [Snippet { ..new_react, text: "" }]) == "react 18 (base)"
}

test "an override only affects copies with its key and another text" {
  expect outcome(
    [keyed("A", key: "other"), snippet("B"), keyed("C")],
    [keyed("C", overrides: ["base"])],
  ) == "A (base), B (base), C (base web)"
}

test "overrides don't chain" {
  base = [keyed("A")]
  web = [keyed("B", overrides: ["base"])]
  expect outcome(base, web, [keyed("C", overrides: ["web"])])
    == `"A" (from base) against "C" (from db)`
  expect outcome(base, web, [keyed("C", overrides: ["base", "web"])]) == "C (db)"
  expect outcome(base, [absent], [keyed("C", overrides: ["base", "web"])]) == "C (db)"
}

test "the copies that give a text under its key pool their overrides" {
  web = [keyed("B", overrides: ["base"])]
  expect outcome([keyed("A")], web, [keyed("A", overrides: ["web"])]) == "A (base db)"
  expect outcome([keyed("A")], web, [
    keyed("C", overrides: ["base"]),
    keyed("C", overrides: ["web"]),
  ]) == "C (db)"
  expect outcome([keyed("A")], [keyed("B")], [keyed("B", key: "other", overrides: ["base"])])
    == `"A" (from base) against "B" (from web)`
}

test "each copy with another text has to be named" {
  expect outcome([keyed("A")], [keyed("A")], [keyed("B", overrides: ["base"])])
    == `"A" (from web) against "B" (from db)`
  named = Snippet { ..keyed("A"), name: "a" }
  expect outcome([named, keyed("C")], [keyed("B", overrides: ["base.a"])])
    == `"A" (from base) against "C" (from base)`
  expect outcome([named, keyed("A")], [keyed("B", overrides: ["base.a"])])
    == `"A" (from base) against "B" (from web)`
}

test "an overridden text still appears if a copy without that key gives it" {
  expect outcome(
    [keyed("A")],
    [each(snippet("A"), keyed("A", key: "other"))],
    [keyed("B", overrides: ["base"])],
  ) == "B (db), A (web)"
}

test "a line's first feature is the first that really gave its text" {
  expect outcome([keyed("A")], [snippet("B")], [keyed("B", overrides: ["base"])]) == "B (web db)"
}

test "the winner takes an overridden copy's place, and the references that name it" {
  base = [
    snippet("URL = f(PORT)", after: ["base.port"]),
    Snippet { ..keyed("PORT = 80", key: "PORT"), name: "port" },
    snippet("DEBUG = 0"),
  ]

  web = [Snippet { ..keyed("PORT = 3000", key: "PORT", overrides: ["base.port"]), after: ["base"] }]
  expect outcome(base, web) == "PORT = 3000 (web), URL = f(PORT) (base), DEBUG = 0 (base)"
}

test "the winner keeps an overridden copy's before and after" {
  base = [Snippet { ..keyed("A"), after: ["db"] }]
  expect outcome(base, [keyed("B", overrides: ["base"])], [snippet("Z")]) == "Z (db), B (web)"
  expect summary(
    base,
    [Snippet { ..keyed("B", overrides: ["base"]), before: ["db"] }],
    [snippet("Z")],
  ) fails :contradictory_order(_, [_, _])
}

test "a snippet can override its feature's other snippets, but not its own copies" {
  copies = for_each_extra(keyed(`{{ extra }}`, overrides: ["base"]))
  expect outcome([keyed("A"), keyed("B", overrides: ["base"])], []) == "B (base)"
  expect outcome([copies, absent], []) == `"a" (from base) against "b" (from base)`
  expect outcome([copies, absent], [keyed("c", overrides: ["base"])]) == "c (base web)"
}

test "a mistake in overrides is found before there are any answers" {
  expect mistake_in([
    Feature { name: "a", snippets: [Snippet { ..snippet("x"), overrides: ["a"] }] },
  ]) == "a.snippets[0].overrides: only a snippet with a key can override"
  unknown = each("bsae", "a.x")
  expect mistake_in([Feature { name: "a", snippets: [keyed("x", overrides: [unknown])] }])
    == "a.snippets[0].overrides: unknown feature or snippet {unknown}"
  expect mistake_in([
    Feature { name: "a", snippets: [Snippet { ..keyed("x", overrides: ["a.x"]), name: "x" }] },
  ]) == "a.snippets[0].overrides: a.x overrides itself"
}

fn mistake_between(base: List<Snippet>, web: List<Snippet>, when: Text = "true") -> Text? {
  mistake_in([
    Feature { name: "base", snippets: base },
    Feature { name: "web", when, snippets: web },
  ])
}

test "a reference in overrides is refused if nothing that it names has a key" {
  base = [Snippet { ..snippet("react 18"), name: "react" }]
  reference = each("base.react", "base", "web")
  expect mistake_between(base, [keyed("react 19", overrides: [reference])], each("true", "false"))
    == "web.snippets[0].overrides: {reference} names no other snippet that has a key"
  expect mistake_between([], [keyed("react 19", overrides: ["base"])])
    == "web.snippets[0].overrides: base names no other snippet that has a key"
}

test "any key that's written will do, but only for the references that name its snippet" {
  other = Snippet { file: "other", slot: "end", text: "x", key: each("x", ""), when: "false" }
  base = [Snippet { ..snippet("react 18"), name: "react" }, other]
  expect mistake_between(base, [keyed("react 19", overrides: ["base", "web"]), other]) is none
  expect mistake_between(base, [keyed("react 19", overrides: ["base", "base.react"])])
    == "web.snippets[0].overrides: base.react names no other snippet that has a key"
}
