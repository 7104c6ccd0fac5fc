# Notes

## Rules that must always hold
1. No file lands outside my project's folder, whatever I answer and whatever the author wrote. Nor
   does a path have any of `<>"|?*`, a name of over 255 bytes of UTF-8, or a name that would collide
   with `.git`. Adding invisible characters never makes an unsafe path safe.
2. No file overwrites another, even on a disk that ignores case. So no two paths are equal in
   capitals or by Unicode's case folding, in any alphabet.
3. Every snippet reaches its slot, and appears there once, however many features contribute it. If
   it has no slot to go to, I get no project. It's left out only if it renders to nothing, or if one
   that's in that slot has its key and names it in `overrides`.
4. A snippet whose tags leave it blank never changes a slot or contradicts its order.
5. In every slot, snippets come in an order that meets each `before` and `after`, or I get no
   project. A reference in one of those is set aside just for a text that a snippet which it names
   also gives to that slot of that file. An overridden copy counts as giving the winning text.
6. No slot ever gets two different texts for one key. Unless exactly one wins, I get no project.
7. Each line names the feature that really wrote it, and never credits an overridden copy.
8. Sorting a slot changes only the order of its snippets, and never their texts or credits. That
   order doesn't depend on the order in which the features are defined.
9. `filled` always agrees with what's in the slot.
10. My answers are only data. One of the wrong type is refused, and none is read as a template.

## Other rules

### Answers and templates
- An answer to no question is refused, and none is converted to another kind.
- A choice or a number isn't a condition by itself. It has to be compared with something.
- In an `each`, `loop.index`, `loop.first` and `loop.last` count the items that `when` leaves out.
- `snake`, `kebab`, `camel` and `pascal` keep just letters and digits, with their combining marks.
- Blocks, expressions and `each` loops nest fewer than 200 deep, so that they can't overflow the
  stack.
- A file keeps its byte order mark, and a tag just after it still counts as alone on its line. Such
  a file can't start with a slot. If only tags come between the two, the mark gets a line of its
  own.

### Paths
- An answer with a slash in it makes folders. An empty name in a path is refused, and doesn't leave
  the file out.
- Two files can't share a path even if their contents are equal. `Src/a` and `src/b` are allowed,
  since neither overwrites the other.

### Slots and snippets
- A snippet names its file by its exact path, and its slot by its exact name, including case. It
  can't hold a slot itself.
- A slot is missing if its feature wasn't selected, or its `if` was false. A snippet that's optional
  says so, as in `when: "selected.docker"`.
- `filled` is false for a slot that this copy of the file leaves out.
- If each branch of an `if` has the same slot, the one that's rendered says whether it's sorted.
- Snippets are identical if their rendered lines are, whatever their line endings. All of their
  other whitespace counts. The line's `feature` is the first of their features to be defined, and
  `also_from` has the others.
- A snippet's empty lines aren't indented. A byte order mark at its start is dropped, since it would
  land inside a file.
- A line is blank if it has only Unicode's whitespace, U+200B to U+200D, U+2060 and U+FEFF.
- A separator goes after a snippet's last line that isn't blank, if a later snippet has such a line
  too. If it has a line break, the lines after that are credited to the slot's feature, and aren't
  indented. Each break becomes the slot's own line ending.

### Order and keys
- Whatever has to precede a snippet is moved up ahead of it, even in a slot that isn't sorted.
- A `before` or `after` on a feature or a snippet that has nothing in the slot has no effect.
- A reference in `before`, `after` or `overrides` is refused if it's a name that isn't defined, or
  the snippet's own name. One to its own feature means that feature's other snippets, and never its
  own copies.
- Whether a `before` or `after` is set aside is decided for each reference, and for each copy of a
  repeated snippet. A merged text keeps all that aren't, from every snippet that gave it.
- Only an empty key is no key. A snippet whose `key` is `""` may have `overrides`, which then have
  no effect.
- A text that's written blank, with no tag, keeps its key. So it can override a line, and leave
  `filled` false.

### Which problem is reported
- A key with no winner is reported ahead of any problem with a path or a slot, since a file's
  contents can depend on the winner. Each of the problem's two texts names just its copy's feature.
  Then come paths, then repeated and missing slots, and then order.
- A path with several faults gets one reason. A leading slash comes first, and then a backslash, a
  colon or a control character. Next is the first name that's empty, ends with a dot or a space, or
  is a Windows short name or device. Then come `<>"|?*`, a long name and `.git`. A fault that only
  shows without the path's invisible characters comes after all of those.
- An override that names no snippet with a key is reported only if the definition has no other
  mistake.
