# Notes

## Open questions
- Should `İzmir` and `izmir` collide? In Turkish they differ only in case, but they aren't equal in
  Unicode's default capitals or case folding, which rule 16 goes by. So both are accepted.

## Rules that must always hold
1. No file lands outside my project's folder, whatever I answer.
2. No file overwrites another, even on a disk that ignores case.
3. Every snippet reaches its slot, and appears there once, however many features contribute it. One
   is left out only if it renders to nothing, or if one that's in that slot has its key and names it
   in `overrides`.
4. Snippets come in an order that meets every before and after, apart from just those that are set
   aside: an entry has no effect for a text that a snippet which it names also gives to that slot of
   that file. An overridden copy counts as giving the winning text. If there's no such order, I get
   no project. All of this holds in a sorted slot too.
5. A snippet with no slot to go to is never dropped: I get no project.
6. Each line names the feature that really wrote it, and never credits an overridden copy.
7. My answers are only data. One of the wrong type is refused, and none is read as a template.
8. No file or folder is named `.git`, whatever I answer and whatever the author wrote. Names are
   compared as paths are for collisions.
9. No path has any of `<>"|?*`, or a name of over 255 bytes of UTF-8, whatever I answer.
10. No slot ever gets two different texts for one key. Unless exactly one wins, I get no project.
11. `filled` always agrees with what's in the slot.
12. Sorting never adds, drops or changes a snippet, or changes which features are credited for it.
13. What a sorted slot says doesn't depend on the order in which the features are defined.
14. A snippet whose tags leave it blank never changes a slot or contradicts its order.
15. Adding invisible characters never makes an unsafe path safe.
16. No two files have paths that differ only in case, in any alphabet. That means paths that are
    equal in capitals, or by Unicode's case folding.

## Other rules
- Files come out in the order that they're defined. So do a slot's snippets, except that whatever
  has to precede one is moved up ahead of it. A shared text's place is where it's first defined.
- A sorted slot starts from alphabetical order instead, and what has to precede a snippet is moved
  up in the same way. So `a`, `m` and `z` come out as `z`, `a`, `m` if `a` goes after `z`.
- If each branch of an `if` has the same slot, the one that's rendered says whether it's sorted.
- A constraint on a feature or a snippet that has nothing in the slot has no effect, and orders
  nothing through it. One on a name that isn't defined, or on the snippet's own name, is refused.
- A snippet may go before or after its own feature, which means that feature's other snippets. If
  it's repeated, that doesn't order its own copies.
- Whether a `before` or `after` is set aside is decided for each entry, and for each copy of a
  repeated snippet. One on the snippet's own feature is set aside only if another of that feature's
  snippets gives the text.
- A merged text belongs to every snippet and feature that gave it. Other texts' constraints on any
  of those apply to it, and it keeps all of their entries that aren't set aside.
- Snippets are identical if their rendered lines are, whatever their line endings. The line's
  `feature` is the first of their features to be defined, and `also_from` has the others, even in
  a sorted slot.
- Only an empty key is no key. Its case, whitespace and line endings all tell it from another. A
  snippet whose `key` is `""` may have `overrides`, which then have no effect.
- A snippet may override its own feature, which means that feature's other snippets, and never its
  own copies. An entry in `overrides` is never set aside.
- A text that's written blank, with no tag, keeps its key. So it can override a line, and leave
  `filled` false.
- A key with no winner is reported ahead of any problem with a path or a slot, since a file's
  contents can depend on the winner. Each of the problem's two texts names just its copy's feature.
- `filled` is false for a slot that this copy of the file leaves out.
- A byte order mark at the start of a snippet is dropped, since it would land inside a file. All of
  its other whitespace is kept, and tells it from another snippet.
- A file keeps its byte order mark, and a tag just after it still counts as alone on its line. Such
  a file can't start with a slot. If only tags come between the two, the mark gets a line of its
  own.
- A separator goes after a snippet's last line that isn't blank, if a later snippet has such a line
  too. If it has a line break, the lines after that are credited to the slot's feature, and aren't
  indented. Each break becomes the slot's own line ending.
- A line is blank if it has only Unicode's whitespace, U+200B to U+200D, U+2060 and U+FEFF.
- `{% raw %}` is a tag like any other, so a snippet that's a blank raw block renders to nothing.
- A slot is missing if its feature wasn't selected, or its `if` was false. A snippet that's optional
  says so, as in `when: "selected.docker"`.
- A snippet names its file by its exact path, and its slot by its exact name, including case. It
  can't hold a slot itself.
- A rendered file can't have the same slot twice.
- An answer with a slash in it makes folders. An empty name in a path is refused, and doesn't leave
  the file out.
- The file systems of Linux, macOS and Windows all count, wherever the package runs. So `aux.c` and
  `a:b` are refused, though Linux could hold them.
- A whole path has no limit on its length.
- A path is refused if it has an ASCII control character, or a name that ends with a dot or a space.
  So is a name with the shape of a Windows short name, such as `PACKAG~1.JSO` or `notes~2.txt`.
- Two files can't share a path even if their contents are equal, and no file can be another's folder.
  `Src/a` and `src/b` are allowed, since neither overwrites the other.
- Paths are also the same if they differ only in how accents are encoded, or in invisible characters
  such as U+200C. A path that's safe, and collides with no other, may have those.
- An answer to no question is refused, and none is converted to another kind.
- In an `each`, `loop.index`, `loop.first` and `loop.last` count the items that `when` leaves out.
- `snake`, `kebab`, `camel` and `pascal` keep just letters and digits, with their combining marks.
  A capital after a digit starts a word only if a small letter follows it.
- A choice or a number isn't a condition by itself. It has to be compared with something.
- Blocks, expressions and `each` loops nest fewer than 200 deep, so that they can't overflow the
  stack.
