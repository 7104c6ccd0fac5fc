# Notes

## Open questions
- **Do identical snippets keep all of their constraints when they merge?** Here they do, except
  against each other. So if `base` writes X and Y, and `web` writes both again "after base", that's a
  contradiction: each would have to follow the other. Stopping seemed safer than dropping a
  constraint in silence. The author can name a single snippet to order against.
- **Is a slot missing if its feature wasn't selected, or its `if` was false?** Here it is, and the
  expansion stops. A snippet that's optional says so, as in `when: "features.docker"`.
- **Whose file systems count?** Here Linux's, macOS's and Windows's all do, wherever the package
  runs. So `aux.c` and `a:b` are refused, though Linux could hold them.

## Rules that must always hold
1. No file lands outside my project's folder, whatever I answer.
2. No file overwrites another, even on a disk that ignores case.
3. Every snippet reaches its slot, and appears there once, however many features contribute it.
4. Snippets come in an order that meets every before and after. If there's none, I get no project.
5. A snippet with no slot to go to is never dropped: I get no project.
6. Each line names the feature that really wrote it.
7. My answers are only data. One of the wrong type is refused, and none is read as a template.
