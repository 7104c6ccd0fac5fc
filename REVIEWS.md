# Reviews
The second review's bug has since been fixed, and so have the faults in questions 1, 8, 10 and 13.
The owner has chosen to leave the others as built.

## 2027-01-08, at 6bc8200
No bug was found.

### What was tried
The library was called from a throwaway program that reads definitions and answers as JSON.
- 30,000 random definitions, each also with its features shuffled, against a separate model of the
  rules. They mixed sorted slots, shared and blank texts, `before`, `after`, keys, overrides,
  `filled`, separators and CR LF. Every line, credit and refusal agreed, and no sorted slot depended
  on the order of the features.
- 200,000 random templates, nearly half of them malformed. None panicked.
- By hand: text that resembles a tag, `raw` inside `raw`, `sorted` in odd places, nesting 199 and 200
  deep, byte order marks, odd paths, filters beyond ASCII, and extreme or repeated JSON answers.
- Sorted slots of 200,000 texts that were reversed, all the same, or different only in case took
  about a second or less. With 200,000 overrides and 200,000 more texts after them, one took 5 s.

### For the owner to decide
Each of these was seen. None breaks a written rule, but each could hurt a user.
1. **`or` prints `true` where an author means a fallback.** The path `{{ dir or "src" }}/main.py`
   gives `true/main.py`, whether `dir` is `app` or empty. The syntax looks like Jinja's, which would
   give `app` or `src`. Should printing an `and` or an `or` of texts be refused?
2. **Sharing a line can undo its `before`.** In a sorted slot, base gives
   `from __future__ import annotations` before `base` and `web`, and web gives `from . import views`.
   The first stays on top, as README.md suggests. If web gives the `__future__` line too, with no
   `before`, the entry is set aside and `from . import views` comes first, which Python refuses.
   Should a `before` still hold against the named feature's other texts?
3. **One `after` can unsort a snippet that has no constraint.** Base gives `import sys` and
   `import os`, web gives `import abc` after `base`, and db gives `import json`. The sorted slot holds
   os, sys, abc, json. The order json, os, sys, abc would meet the `after` too, with fewer pairs out
   of order. This belongs with the open question in NOTES.md.
4. **`loop.last` can leave a stray comma.** Repeat `{{ x }}{% if not loop.last %},{% endif %}` over b
   and a, and a sorted slot holds `a` and then `b,`. In any slot, a comma is also left if `when`
   leaves out the last item. Should README.md tell authors to use `separator` there?
5. **Sorting can change what an ignore file means.** `*.log` and `!keep.log` come out with
   `!keep.log` first, where git gives it no effect. The ticket names ignore patterns as a use. Should
   README.md say that such a line needs an `after`?
6. **A separator can land in a comment.** With the separator `,`, the snippet `"a" # why` becomes
   `"a" # why,`, so the list loses that comma. Should README.md warn of it?
7. **`x in list` is slow on two long lists.** A snippet with `each: ["x in xs"]` and
   `when: "not x in ys"`, where the lists share half their texts, takes 0.2 s at 10,000 texts each,
   16 s at 100,000 and 65 s at 200,000. With no `when`, 200,000 take a second. It isn't counted as a
   bug, since real lists are far shorter. Should the tickets' 10 seconds apply here too?
8. **An invisible character gets a name past the rules on dots.** `../x` and `.git./config` are
   accepted with U+200C just before the slash, though collisions and `.git` ignore that character.
   So is a name that's only U+200C. They're ordinary names on Linux, and macOS wasn't tried. Should
   every rule on paths ignore invisible characters?
9. **A JSON error doesn't name the answer.** `json.decode<Answers>` of `{"name": "a", "port": 80.5}`
   fails with `"*": must be a whole number`, and a `null` with `"*": is null`. Should the package
   have its own reader, which says which answer to mend?

### What's called proved
In a scratch copy, three slips were made together: `Skeleton.new` dropped every `key`, it ignored
every feature's `when`, and `filled` looked in the wrong file. All 156 claims were still proved, and
35 tests failed. README.md now says that those steps are only tested.

README.md also said that a slot whose constraints are "all the same `before`" always has an order.
That needs the `before` to be on another feature: two of base's snippets that each go before `base`
are refused, as they should be.

## 2027-01-08, a second review, at 1a09de8
One bug was found. It breaks a rule in SPEC.md, but needs a very unusual name.

### The bug: two paths that differ only in case are both accepted
**Input.** This definition, with the answers `{"n": "\u1fb3\u034f\u0301"}`. That's a Greek alpha with
an iota under it, an invisible joiner and an acute accent.
```json
{
  "questions": [{"name": "n"}],
  "features": [{"name": "base", "files": [{"path": "{{ n }}"}, {"path": "{{ n | upper }}"}]}]
}
```
**Right answer.** `:same_path`. SPEC.md says that two files never share a path even when case is
ignored, and rule 2 of NOTES.md says that none overwrites another. The second path is the package's
own `upper` of the first. They're also equal by Unicode's case folding and by its canonical caseless
match (D145), as computed in Python.

**What it did.** It returned both files, `\u1fb3\u034f\u0301` and `\u0391\u0399\u034f\u0301`.
- It does the same with U+200C in place of U+034F.
- With `{{ n | upper }}/x` as the second path, it returns both files, and not `:file_is_folder`.
- It also returns both for `\u1fb3\u0301`, with no invisible character. That pair is less clear, since
  it's equal by case folding but not by D145.
- It rightly refuses `\u1fb4`, `\u1fb3\u034f` and `\u03b1\u034f\u0301`. Every pair that it missed had
  an iota subscript.

The files weren't saved to a disk that ignores case, so no overwrite was seen.

### What was tried
The package was added to a throwaway program with `stet add`, as README.md says.
- 20,000 random well-formed templates against Jinja2, with a separate model of tags that are alone on
  their lines. They mixed nested loops, hidden names, records, conditions, `raw` and CR LF. All agreed.
- 20,000 random projects with repeated files and two slots in each, against a separate model of
  `when`, `requires`, `conflicts`, `selected` and `filled`. Every line, credit and refusal agreed.
  These and the templates were also written to JSON and read back, unchanged.
- Each character of Unicode 14 beyond ASCII against its other cases and encodings, as two paths. All
  17,333 pairs were refused. About 27,000 random pairs with combining marks showed the bug above.
- `quote` on every character, README.md's first example, the demo, and 3,000 good and bad calls on one
  `Skeleton`, 16 tasks at a time.
- 5,000 features, 10,000 questions, 50,000 slots in one file, a cycle of 50,000 snippets, a file of
  500,000 lines, and filters on a million characters. Each took about 3 s or less.

### For the owner to decide
Each of these was seen. None clearly breaks a written rule, and several follow from one, but each
could hurt a user. The numbers go on from the first review's.

10. **A final line break turns an unused snippet into a blank one that still counts.** Base gives
    `react 18` with a key. Web overrides it with `{% if new %}react 19{% endif %}` and a line break,
    as a text read from a file would have. If `new` is false, the slot holds just a blank line, and
    the dependency is gone. Without the line break, it holds `react 18`. Two such snippets with no
    key, one before `base` and one after it, merge and stop the expansion with
    `"run()" (from base) has to follow "" (from web)`. Should a blank text count as nothing there, or
    should README.md tell authors to use `when`?
11. **A repeated snippet silently loses items of a list.** `{{ x | quote }}` over `-e`, `A=1`, `-e`
    and `B=2` gives three lines, without the second `-e`. `{{ x | pascal }}` over `C`, `C++` and `C#`
    gives one. SPEC.md asks for merging. Should README.md say to use `{% for %}` for such lists?
12. **Turning a feature off can swap two others.** They're defined as routes, log, auth. Routes goes
    after `log`, and log after `auth`. The slot holds auth, log, routes, but without log it holds
    routes, auth. Should the order carry through a feature that's left out?
13. **An override of a snippet that has no key does nothing.** Web gives `"react": "19"` with a key,
    and overrides `base.react`, whose author gave it a `name` but no `key`. Both lines appear. Should
    `Skeleton.new` refuse an entry that can never have an effect?
14. **An author can't say what a text answer may hold.** `NAME={{ n }}` with a line break and
    `DEBUG=1` in the answer adds a setting. `{{ n | snake }}.py` gives `.py` for `🚀`. The demo accepts
    a page named `404` or `main`, and its Python then fails to start. Should a question have a check?
15. **The filters on names can garble one.** `snake` gives `ur_ls` for `URLs`, and `user_i_ds` for
    `userIDs`. It drops the Chinese zero, so `二〇二七` (2027) becomes `二_二七`, and `pascal` gives
    `二二七`. Should a plural `s` stay with its capitals, and should `〇` count as a digit?
16. **Only `.git` is kept out.** An answer can give `.hg/hgrc`, from which Mercurial runs commands. It
    can also give `~/.bashrc`, which would leave the project if the saving program expanded the `~`.
    Should those be refused?
17. **`Src/a` and `src/b` are accepted,** as NOTES.md says. They make two folders on Linux, and one
    where case is ignored. Should one folder have to be spelled one way?
18. **A stray CR defeats merging.** The texts `a` and `a` with a CR after it, as from splitting a
    Windows file at LF, give the lines `a` LF and `a` CR LF. Should a final CR count as an ending?
19. **Many snippets that go after their own feature are slow.** With one in each of 100 slots, the
    run takes 0.02 s. With 500 it takes 1.3 s, and with 2,000 it takes 44 s. It isn't counted as a
    bug, since nobody would write that many by hand. Do generated definitions matter?
