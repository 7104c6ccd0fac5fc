# Reviews

## 2027-01-08, at 6bc8200
No bug was found.

### What was tried
The library was called from a throwaway program that reads definitions and answers as JSON.
- 30,000 random definitions, each also with its features shuffled, against a separate model of the
  rules. They mixed sorted slots, shared and blank texts, `before`, `after`, keys, overrides,
  `filled`, separators and CR LF. Every line, credit and refusal agreed, and no sorted slot depended
  on the order of the features.
- 200,000 random templates, nearly half of them malformed. None panicked.
- By hand: text that resembles a tag, `raw` inside `raw`, `sorted` in odd places, nesting 199 and 200
  deep, byte order marks, odd paths, filters beyond ASCII, and extreme or repeated JSON answers.
- Sorted slots of 200,000 texts that were reversed, all the same, or different only in case took
  about a second or less. With 200,000 overrides and 200,000 more texts after them, one took 5 s.

### For the owner to decide
Each of these was seen. None breaks a written rule, but each could hurt a user.
1. **`or` prints `true` where an author means a fallback.** The path `{{ dir or "src" }}/main.py`
   gives `true/main.py`, whether `dir` is `app` or empty. The syntax looks like Jinja's, which would
   give `app` or `src`. Should printing an `and` or an `or` of texts be refused?
2. **Sharing a line can undo its `before`.** In a sorted slot, base gives
   `from __future__ import annotations` before `base` and `web`, and web gives `from . import views`.
   The first stays on top, as README.md suggests. If web gives the `__future__` line too, with no
   `before`, the entry is set aside and `from . import views` comes first, which Python refuses.
   Should a `before` still hold against the named feature's other texts?
3. **One `after` can unsort a snippet that has no constraint.** Base gives `import sys` and
   `import os`, web gives `import abc` after `base`, and db gives `import json`. The sorted slot holds
   os, sys, abc, json. The order json, os, sys, abc would meet the `after` too, with fewer pairs out
   of order. This belongs with the open question in NOTES.md.
4. **`loop.last` can leave a stray comma.** Repeat `{{ x }}{% if not loop.last %},{% endif %}` over b
   and a, and a sorted slot holds `a` and then `b,`. In any slot, a comma is also left if `when`
   leaves out the last item. Should README.md tell authors to use `separator` there?
5. **Sorting can change what an ignore file means.** `*.log` and `!keep.log` come out with
   `!keep.log` first, where git gives it no effect. The ticket names ignore patterns as a use. Should
   README.md say that such a line needs an `after`?
6. **A separator can land in a comment.** With the separator `,`, the snippet `"a" # why` becomes
   `"a" # why,`, so the list loses that comma. Should README.md warn of it?
7. **`x in list` is slow on two long lists.** A snippet with `each: ["x in xs"]` and
   `when: "not x in ys"`, where the lists share half their texts, takes 0.2 s at 10,000 texts each,
   16 s at 100,000 and 65 s at 200,000. With no `when`, 200,000 take a second. It isn't counted as a
   bug, since real lists are far shorter. Should the tickets' 10 seconds apply here too?
8. **An invisible character gets a name past the rules on dots.** `../x` and `.git./config` are
   accepted with U+200C just before the slash, though collisions and `.git` ignore that character.
   So is a name that's only U+200C. They're ordinary names on Linux, and macOS wasn't tried. Should
   every rule on paths ignore invisible characters?
9. **A JSON error doesn't name the answer.** `json.decode<Answers>` of `{"name": "a", "port": 80.5}`
   fails with `"*": must be a whole number`, and a `null` with `"*": is null`. Should the package
   have its own reader, which says which answer to mend?

### What's called proved
In a scratch copy, three slips were made together: `Skeleton.new` dropped every `key`, it ignored
every feature's `when`, and `filled` looked in the wrong file. All 156 claims were still proved, and
35 tests failed. README.md now says that those steps are only tested.

README.md also said that a slot whose constraints are "all the same `before`" always has an order.
That needs the `before` to be on another feature: two of base's snippets that each go before `base`
are refused, as they should be.
