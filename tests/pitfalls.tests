// Results that follow from the rules, but could surprise an author. README.md warns of each.

import skeleton { Feature, Snippet }
import ./helpers {
  expand, for_each_extra, main_file, snippet, sorted_slot, with_credits, with_extras, with_file,
  with_snippets,
}

test "order doesn't carry through a feature that's left out" {
  features = [
    with_file("main", "main", `{% slot body %}`),
    with_snippets("routes", [snippet("routes", after: ["log"])]),
    Feature { ..with_snippets("log", [snippet("log", after: ["auth"])]), when: "extras" },
    with_snippets("auth", [snippet("auth")]),
  ]

  expect expand(features, with_extras(["log"]))[0].contents() == "auth\nlog\nroutes\n"
  expect expand(features)[0].contents() == "routes\nauth\n"

  var mended = copy features
  mended[1].snippets[0].after.push("auth")
  expect expand(mended)[0].contents() == "auth\nroutes\n"
}

test "each feature that gives a shared line needs its own before" {
  future = "from __future__ import annotations"
  first = snippet(future, before: ["web"])
  views = snippet("from . import views")
  expect with_credits(main_file([first], [views], template: sorted_slot))
    == "{future} (base), {views.text} (web)"
  expect with_credits(main_file([first], [views, snippet(future)], template: sorted_slot))
    == "{views.text} (web), {future} (base web)"
  expect with_credits(main_file([first], [views, first], template: sorted_slot))
    == "{future} (base web), {views.text} (web)"
}

test "an exception in a sorted ignore file needs an after" {
  base = [snippet("*.log")]
  expect main_file(base, [snippet("!keep.log")], template: sorted_slot).contents()
    == "!keep.log\n*.log\n"
  expect main_file(base, [snippet("!keep.log", after: ["base"])], template: sorted_slot).contents()
    == "*.log\n!keep.log\n"
}

test "one after can put other snippets out of alphabetical order" {
  web = [snippet("a", after: ["base"]), snippet("m")]
  expect main_file([snippet("z")], web, template: sorted_slot).contents() == "z\na\nm\n"
}

test "a separator lands after a trailing comment" {
  base = [snippet(`"a" # why`), snippet(`"b"`)]
  expect main_file(base, template: `{% slot body separator "," %}`).contents().lines()
    == [`"a" # why,`, `"b"`]
}

test "loop.last counts an item that when leaves out, so it can leave a stray comma" {
  item = for_each_extra(snippet(`{{ extra }}{% if not loop.last %},{% endif %}`))
  base = [Snippet { ..item, when: `extra != "c"` }]
  expect main_file(base, answers: with_extras(["a", "b", "c"])).contents() == "a,\nb,\n"
}

test "a repeated snippet merges equal items, and a for inside one snippet keeps them" {
  answers = with_extras(["-e", "A=1", "-e", "B=2"])
  copies = for_each_extra(snippet(`{{ extra }}`))
  expect main_file([copies], answers: answers).contents() == "-e\nA=1\nB=2\n"
  whole = snippet("\{% for extra in extras %}\{\{ extra }}\n\{% endfor %}")
  expect main_file([whole], answers: answers).contents() == "-e\nA=1\n-e\nB=2\n"
}
