// A slot only gets one text for each key.

import skeleton { Feature, SlotAddress, Snippet, SnippetOrigin }
import ./helpers { for_each_extra, keyed, mistake_in, snippet, summary }

test "two texts for one key stop the expansion" {
  base = [keyed("react 18", "react")]
  web = [keyed("react 19", "react")]
  expect summary(base, web) fails :contested_key(
    SlotAddress { path: "main", name: "body" },
    "react",
    SnippetOrigin { text: "react 18", features: ["base"] },
    SnippetOrigin { text: "react 19", features: ["web"] },
  )
  expect (summary(base, web) catch problem { "{problem}" })
    == `in slot body of "main", the key "react" has both "react 18" (from base) and "react 19" (from web), and no single text wins`
}

test "identical texts merge, whatever their keys and line endings" {
  expect summary([keyed("A")], [keyed("A\r\n", each("k", "other"))], [snippet("A")])
    == "A (base web db)"
}

test "keys are compared exactly" {
  key = each("React", "react ", "react\n", "\u{feff}react")
  expect summary([keyed("react 18", "react")], [keyed("react 19", key)])
    == "react 18 (base), react 19 (web)"
}

test "a key only counts within one slot of one file" {
  elsewhere = each(Snippet { ..keyed("B"), slot: "end" }, Snippet { ..keyed("B"), file: "other" })
  expect summary([keyed("A")], [elsewhere]).starts_with("A (base)")
}

test "a copy whose key or text renders to nothing has no key" {
  nothing = `{% if extras %}k{% endif %}`
  expect summary([keyed("A", nothing)], [keyed("B", nothing)]) == "A (base), B (web)"
  expect summary([keyed("A")], [keyed(each(nothing, "\u{feff}"))]) == "A (base)"
}

test "a key is rendered for each copy" {
  answers = `{"extras":["a","b","a"]}`
  expect summary([for_each_extra(keyed(`{{ extra }}`, `{{ extra }}`))], [], answers: answers)
    == "a (base), b (base)"
  expect summary([for_each_extra(keyed(`{{ extra }}`))], [], answers: answers) fails :contested_key(
    _,
    "k",
    _,
    _,
  )
}

test "a mistake in a key is found before there are any answers" {
  expect mistake_in([Feature { name: "a", snippets: [keyed("x", `{{ nmae }}`)] }])
    == "a.snippets[0].key: line 1, column 4: unknown name nmae"
}
