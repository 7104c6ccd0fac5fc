# Notes

## Open questions
- **Do identical snippets keep all of their constraints when they merge?** Here they do, except
  against each other. So if `base` writes X and Y, and `web` writes both again "after base", that's a
  contradiction: each would have to follow the other. Stopping seemed safer than dropping a
  constraint in silence. The author can name a single snippet to order against. The alternative is
  that "after base" doesn't apply to a text that `base` writes too, so shared imports just merge.
- **Is a slot missing if its feature wasn't selected, or its `if` was false?** Here it is, and the
  expansion stops. A snippet that's optional says so, as in `when: "selected.docker"`.
- **Whose file systems count?** Here Linux's, macOS's and Windows's all do, wherever the package
  runs. So `aux.c` and `a:b` are refused, though Linux could hold them.
- **Should a path be refused if some system can't save it?** Here it isn't, since saving it fails
  and overwrites nothing. Windows refuses `<>"|?*`, and most disks refuse a name of over 255 bytes
  or characters. Refusing those here would spare a half-saved project.
- **Should a file be allowed in `.git`?** Here it is, since that's inside the root and an author may
  want to add a hook. But a stranger's answer, such as `.git/config`, can then put one there too.
- **Does a capital after a digit start a word?** Here it does, so `S3Bucket | snake` is `s3_bucket`,
  but `B2B Shop` is `b2_b_shop`. It could do so only before a small letter, to give `b2b_shop`.
- **May a file that has a byte order mark start with a slot?** Here it may not, since the mark would
  have to join another feature's line. The author has to drop the mark, or put a line above.

## Rules that must always hold
1. No file lands outside my project's folder, whatever I answer.
2. No file overwrites another, even on a disk that ignores case.
3. Every snippet reaches its slot, and appears there once, however many features contribute it.
4. Snippets come in an order that meets every before and after. If there's none, I get no project.
5. A snippet with no slot to go to is never dropped: I get no project.
6. Each line names the feature that really wrote it.
7. My answers are only data. One of the wrong type is refused, and none is read as a template.

## Other rules
- Files come out in the order that they're defined. So do a slot's snippets, except that whatever
  has to precede one is moved up ahead of it.
- A constraint on a feature or a snippet that has nothing in the slot has no effect, and orders
  nothing through it. One on a name that isn't defined, or on the snippet's own name, is refused.
- A snippet may go before or after its own feature, which means that feature's other snippets. If
  it's repeated, that doesn't order its own copies.
- Snippets are identical if their rendered lines are, whatever their line endings. The line's
  `feature` is the first of their features to be defined, and `also_from` has the others.
- A byte order mark at the start of a snippet is dropped, since it would land inside a file. All of
  its other whitespace is kept, and tells it from another snippet.
- A file keeps its byte order mark, and a tag just after it still counts as alone on its line. A
  slot there is refused. If only tags come between the two, the mark gets a line of its own.
- A separator goes after a snippet's last line that isn't blank, if a later snippet has such a line
  too. If it has a line break, the lines after that are credited to the slot's feature, and aren't
  indented. Each break becomes the slot's own line ending.
- A snippet that renders to nothing adds no line and no constraint, but its slot has to exist.
- A snippet names its file by its exact path, and its slot by its exact name, including case. It
  can't hold a slot itself.
- A rendered file can't have the same slot twice.
- An answer with a slash in it makes folders. An empty name in a path is refused, and doesn't leave
  the file out.
- A path is refused if it has an ASCII control character, or a name that ends with a dot or a space.
  So is a name with the shape of a Windows short name, such as `PACKAG~1.JSO` or `notes~2.txt`.
- Two files can't share a path even if their contents are equal, and no file can be another's folder.
  `Src/a` and `src/b` are allowed, since neither overwrites the other.
- Paths are also the same if they differ only in how accents are encoded, or in invisible characters
  such as U+200C. A path that collides with no other may have those.
- An answer to no question is refused, and none is converted to another kind.
- In an `each`, `loop.index`, `loop.first` and `loop.last` count the items that `when` leaves out.
- `snake`, `kebab`, `camel` and `pascal` keep just letters and digits, with their combining marks.
- A choice or a number isn't a condition by itself. It has to be compared with something.
- Blocks, expressions and `each` loops nest fewer than 200 deep, so that they can't overflow the
  stack.
