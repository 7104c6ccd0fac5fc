// Which of a key's texts wins, and what becomes of the copies that lose.

import skeleton { Feature, Snippet }
import ./helpers { mistake_in, summary }

fn plain(text: Text) -> Snippet { Snippet { file: "main", slot: "body", text } }

fn keyed(text: Text, overrides: List<Text> = [], key: Text = "k") -> Snippet {
  Snippet { ..plain(text), key, overrides }
}

fn repeated(snippet: Snippet) -> Snippet { Snippet { ..snippet, each: ["extra in extras"] } }

// It's never in the slot, but its key lets an override name its feature.
const absent = Snippet { ..keyed("absent"), when: "false" }

// Returns the slot's summary, or the two copies that the problem gives.
fn outcome(base: List<Snippet>, web: List<Snippet>, db: List<Snippet> = []) -> Text {
  summary(base, web, db, `{"extras":["a","b","c"]}`) catch problem {
    :contested_key(_, _, first, second) = problem else fail problem
    "{first} against {second}"
  }
}

test "an override replaces the text that it names, and takes all of the credit" {
  old_react = keyed("react 18", key: "react")
  new_react = keyed("react 19", ["base"], "react")
  expect outcome([old_react], [new_react]) == "react 19 (web)"
  expect outcome([Snippet { ..old_react, overrides: ["web"] }], [new_react])
    == `"react 18" (from base) against "react 19" (from web)`
  expect outcome([old_react], [Snippet { ..new_react, text: "" }]) == "react 18 (base)"
}

test "an override only affects copies with its key and another text" {
  expect outcome([keyed("A", key: "other"), plain("B"), keyed("C")], [keyed("C", ["base"])])
    == "A (base), B (base), C (base web)"
}

test "overrides don't chain" {
  base = [keyed("A")]
  web = [keyed("B", ["base"])]
  expect outcome(base, web, [keyed("C", ["web"])]) == `"A" (from base) against "C" (from db)`
  expect outcome(base, web, [keyed("C", ["base", "web"])]) == "C (db)"
  expect outcome(base, [absent], [keyed("C", ["base", "web"])]) == "C (db)"
}

test "the copies that give a text under its key pool their overrides" {
  web = [keyed("B", ["base"])]
  expect outcome([keyed("A")], web, [keyed("A", ["web"])]) == "A (base db)"
  expect outcome([keyed("A")], web, [keyed("C", ["base"]), keyed("C", ["web"])]) == "C (db)"
  expect outcome([keyed("A")], [keyed("B")], [keyed("B", ["base"], "other")])
    == `"A" (from base) against "B" (from web)`
}

test "each copy with another text has to be named" {
  expect outcome([keyed("A")], [keyed("A")], [keyed("B", ["base"])])
    == `"A" (from web) against "B" (from db)`
  named = Snippet { ..keyed("A"), name: "a" }
  expect outcome([named, keyed("C")], [keyed("B", ["base.a"])])
    == `"A" (from base) against "C" (from base)`
  expect outcome([named, keyed("A")], [keyed("B", ["base.a"])])
    == `"A" (from base) against "B" (from web)`
}

test "an overridden text still appears if a copy without that key gives it" {
  expect outcome([keyed("A")], [each(plain("A"), keyed("A", key: "other"))], [keyed("B", ["base"])])
    == "B (db), A (web)"
}

test "a line's first feature is the first that really gave its text" {
  expect outcome([keyed("A")], [plain("B")], [keyed("B", ["base"])]) == "B (web db)"
}

test "the winner takes an overridden copy's place, and the entries that name it" {
  base = [
    Snippet { ..plain("URL = f(PORT)"), after: ["base.port"] },
    Snippet { ..keyed("PORT = 80", key: "PORT"), name: "port" },
    plain("DEBUG = 0"),
  ]

  web = [Snippet { ..keyed("PORT = 3000", ["base.port"], "PORT"), after: ["base"] }]
  expect outcome(base, web) == "PORT = 3000 (web), URL = f(PORT) (base), DEBUG = 0 (base)"
}

test "the winner keeps an overridden copy's before and after" {
  base = [Snippet { ..keyed("A"), after: ["db"] }]
  expect outcome(base, [keyed("B", ["base"])], [plain("Z")]) == "Z (db), B (web)"
  expect summary(
    base,
    [Snippet { ..keyed("B", ["base"]), before: ["db"] }],
    [plain("Z")],
  ) fails :contradictory_order(_, [_, _])
}

test "a snippet can override its feature's other snippets, but not its own copies" {
  copies = repeated(keyed(`{{ extra }}`, ["base"]))
  expect outcome([keyed("A"), keyed("B", ["base"])], []) == "B (base)"
  expect outcome([copies, absent], []) == `"a" (from base) against "b" (from base)`
  expect outcome([copies, absent], [keyed("c", ["base"])]) == "c (base web)"
}

test "a mistake in overrides is found before there are any answers" {
  expect mistake_in([Feature { name: "a", snippets: [Snippet { ..plain("x"), overrides: ["a"] }] }])
    == "a.snippets[0].overrides: only a snippet with a key can override"
  unknown = each("bsae", "a.x")
  expect mistake_in([Feature { name: "a", snippets: [keyed("x", [unknown])] }])
    == "a.snippets[0].overrides: unknown feature or snippet {unknown}"
  expect mistake_in([
    Feature { name: "a", snippets: [Snippet { ..keyed("x", ["a.x"]), name: "x" }] },
  ]) == "a.snippets[0].overrides: a.x overrides itself"
}

fn mistake_between(base: List<Snippet>, web: List<Snippet>, when: Text = "true") -> Text? {
  mistake_in([
    Feature { name: "base", snippets: base },
    Feature { name: "web", when, snippets: web },
  ])
}

test "an entry in overrides is refused if nothing that it names has a key" {
  base = [Snippet { ..plain("react 18"), name: "react" }]
  entry = each("base.react", "base", "web")
  expect mistake_between(base, [keyed("react 19", [entry])], each("true", "false"))
    == "web.snippets[0].overrides: {entry} names no other snippet that has a key"
  expect mistake_between([], [keyed("react 19", ["base"])])
    == "web.snippets[0].overrides: base names no other snippet that has a key"
}

test "any key that's written will do, but only for the entries that name its snippet" {
  other = Snippet { file: "other", slot: "end", text: "x", key: each("x", ""), when: "false" }
  base = [Snippet { ..plain("react 18"), name: "react" }, other]
  expect mistake_between(base, [keyed("react 19", ["base", "web"]), other]) is none
  expect mistake_between(base, [keyed("react 19", ["base", "base.react"])])
    == "web.snippets[0].overrides: base.react names no other snippet that has a key"
}
