// A copy that its tags leave blank counts as rendering to nothing.

import skeleton { SlotAddress, Snippet }
import ./helpers { for_each_extra, keyed, snippet, summary }

// With these answers, `{% if extras %}` holds. By default it doesn't.
const wanted = `{"extras":["a"]}`

// It has a final line break, as a text that's read from a file does.
fn optional(text: Str) -> Text { "\{% if extras %}{text}\{% endif %}\n" }

test "an override that isn't used leaves the line that it would replace" {
  base = [keyed("react 18")]
  expect summary(base, [keyed(optional("react 19"), overrides: ["base"])]) == "react 18 (base)"
  expect summary(base, [keyed(optional("react 19"))]) == "react 18 (base)"
  expect summary(base, [keyed(optional("react 19"), overrides: ["base"])], answers: wanted)
    == "react 19 (web)"
}

test "any tag counts, and so does any whitespace that leaves a slot unfilled" {
  text = each(
    "  \{\{ name }}\r\n",
    "\{% for extra in extras %}\nx\n\{% endfor %}\n\n",
    "\{% if true %}\n\n\{% endif %}\n",
    `{% raw %} {% endraw %}`,
    "\u{feff}\u{a0}\{\{ name }}\u{200b}\n\t\u{3000}\n",
  )

  expect summary([keyed("react 18")], [keyed(text, overrides: ["base"])], answers: `{"name":""}`)
    == "react 18 (base)"
}

test "a text that's written blank, with no tag, still overrides" {
  expect summary([keyed("react 18")], [keyed("\n", overrides: ["base"])]) == " (web)"
}

test "it's only a tag in the text that counts" {
  blank = Snippet { ..keyed("\n", overrides: ["base"]), file: `{{ "main" }}`, key: `{{ "k" }}` }
  expect summary([keyed("react 18")], [blank]) == " (web)"
}

test "snippets that aren't used can't contradict each other" {
  web = [snippet(optional("a"), before: ["base"]), snippet(optional("b"), after: ["base"])]

  expect summary([snippet("run()")], web) == "run() (base)"
  expect summary([snippet("run()")], web, answers: wanted) == "a (web), run() (base), b (web)"
}

test "a snippet that isn't used gets no credit for another's blank line" {
  expect summary([snippet("\n")], [snippet(optional("a"))]) == " (base)"
}

test "a snippet that isn't used still needs its slot" {
  stray = Snippet { ..snippet(optional("a")), slot: "gone" }
  expect summary([], [stray], answers: each(`{}`, wanted)) fails :missing_slot(
    SlotAddress { path: "main", name: "gone" },
    "web",
  )
}

test "each copy is judged by itself, and one that shows something keeps its blank lines" {
  spaced = for_each_extra(snippet("\n\{\{ extra }}\n\n"))
  expect summary([], [spaced], answers: `{"extras":["","a"," \n"]}`) == " (web), a (web),  (web)"
}
