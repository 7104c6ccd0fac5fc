# skeleton
skeleton is a Stet package for programs that start new projects, where many files have to agree with
each other.

As the author, you write some *questions* and some *features*, such as "web" or "database". A
feature has templates for its own files. It can also add *snippets* to the *slots* that other files
leave for them, such as a list of imports. Given a user's answers, the package selects the features
and returns each file's path and contents, with the feature that wrote each line. It never touches
the disk, so saving the files is up to your program.

## Getting started
In an empty folder, run these commands, where DIR is this package's folder. A program that you
already have only needs the second.
```sh
echo 'stet 2' > package.stet
stet add DIR local/skeleton
```

Save this as main.stet, and run it with `stet run main.stet`:
```stet
import local/skeleton { Answers, Definition, Feature, FileTemplate, Question, Skeleton, Snippet }

fn main() {
  ignore = `{{ name | kebab }}/.gitignore`
  project = Skeleton.new(Definition {
    questions: [Question { name: "name" }, Question { name: "node", kind: :flag }],
    features: [
      Feature {
        name: "git",
        files: [FileTemplate { path: ignore, contents: ".env\n\{% slot patterns %}\n" }],
      },
      Feature {
        name: "node",
        when: "node",
        snippets: [Snippet { file: ignore, slot: "patterns", text: "node_modules/" }],
      },
    ],
  })

  answers = Answers.of_pairs([("name", :text("My App")), ("node", :flag(true))])
  for file in project.expand(answers) {
    Console.print(file.path)  // file.contents() is the whole text.
    for line in file.lines { Console.print("  {line.feature}: {line.text.trim_end()}") }
  }
}
```

It prints the project's one file, and the feature behind each line:
```text
my-app/.gitignore
  git: .env
  node: node_modules/
```

`Skeleton.new` checks the whole definition, and fails with a `DefinitionError` that says where the
mistake is. `expand` returns the whole project, or fails with a `Problem`, which you can print or
match on.

demo/main.stet is a fuller example to start from. In this folder, build it with
`stet build demo/main.stet -o tmp/demo`. Then run `tmp/demo`, or give it your own answers with
`tmp/demo '{"name": "Shop", "pages": ["cart"]}'`.

## Definitions
A `Definition` has a list of questions and a list of features. Files come out in the order that
they're defined.

| Type | Field | Meaning |
|-|-|-|
| `Question` | `name`, `kind` | The kind is `:text` (if left out), `:flag`, `:number`, `:choice(options)`, `:list(kind)` or `:record(questions)`. |
| | `default` | Without one, the question has to be answered. |
| `Feature` | `name`, `files`, `snippets` | A name has ASCII letters, digits and underscores. |
| | `when` | It's selected if this condition holds, and always if it has none. |
| | `requires`, `conflicts` | The features that it brings in, and those that it can't be used with. |
| `FileTemplate` | `path`, `contents` | Both are templates. |
| | `each`, `when` | Repeats it for loops such as `["app in apps", "page in app.pages"]`, where the condition holds. |
| `Snippet` | `file`, `slot`, `text` | Puts the text in that slot of that file. The file and the text are templates. |
| | `before`, `after` | Lists of *references*, such as `"web"`, for all of that feature's snippets in the slot, or `"web.listen"`, for the one whose `name` is `listen`. |
| | `key` | A template for the setting that the text gives. A slot only gets one text for each key. |
| | `overrides` | The snippets that it replaces if they have its key, named as in `before`. It needs a `key`. |
| | `each`, `when` | As for a file. |

A definition and its answers can also be read from JSON, with `json.decode_strict<Definition>` and
`json.decode<Answers>`:
```json
{
  "questions": [{"name": "pages", "kind": {"list": "text"}, "default": ["home"]}],
  "features": [{"name": "web", "files": [{"each": ["page in pages"], "path": "{{ page }}.html"}]}]
}
```

## Templates
A template is text with values and tags in it. It can use each answer by its question's name.

| Write | For |
|-|-|
| `{{ owner.name }}` | A text, a number or a flag. Nothing is escaped. |
| `{{ name \| snake \| upper }}` | Filters: `lower`, `upper`, `snake`, `kebab`, `camel`, `pascal`, `quote` (as a JSON string), `replace(".", "/")` and a list's `join(", ")`. |
| `{% if a %}`, `{% elif b %}`, `{% else %}`, `{% endif %}` | A condition is a flag, or a text or list, which holds unless it's empty. It can use `==`, `!=`, `x in list`, `not`, `and`, `or` and parentheses. |
| `selected.docker` | Whether that feature was selected. A feature's own `when` can't use this. |
| `{% for page in pages %}`, `{% endfor %}` | A loop, with `loop.index` (from 1), `loop.first` and `loop.last`. |
| `{% slot imports %}` | A slot, on a line by itself. Its snippets get that line's indent and ending. |
| `{% slot scripts separator "," %}` | The same, with a comma after each snippet but the last. |
| `{% slot imports sorted %}` | A slot in [alphabetical order](#sorted-slots). `sorted` can be said once, on either side of a separator, as in `{% slot deps sorted separator "," %}`. |
| `filled(imports)` | A flag: whether that slot, in this copy of the file, gets a line that isn't blank. Only a file's contents can use it, above or below the slot. |
| `{% raw %}`, `{% endraw %}` | Text to leave as it is. |

A `{% tag %}` that's alone on its line leaves no line behind.

`and` and `or` always give a flag. So a `{{ }}` is refused if its whole value is one of those with a
text or a list on some side, even inside parentheses or another `and` or `or`. For
`{{ dir or "src" }}`, write `{% if dir %}{{ dir }}{% else %}src{% endif %}`. A `not` or a comparison
counts as a flag, whatever is inside it.

In `snake`, `kebab`, `camel` and `pascal`, a capital after a digit starts a word only if a small
letter follows it. So `snake` gives `b2b_shop` for `B2B Shop`, and `s3_bucket` for `S3Bucket`. No
rule suits every name: `s3URL` becomes `s3url`.

## Slots and snippets
A slot's snippets come in the order that they're defined, unless a `before` or `after` moves them.
`expand` fails if those contradict each other, if a snippet's slot isn't there, or if a file renders
the same slot twice.

Identical snippets in a slot merge, and the text belongs to every snippet and feature that gave it.
Unless the slot is sorted, its place is where it's first defined, so define base features first.

A reference in `before` or `after` is *set aside* for a text that a snippet which it names also
gives to that slot. So if `web`'s imports go after `base`, that doesn't move the ones that `base`
gives too, and the rest follow all of `base`'s.

A copy of a snippet that renders to nothing adds no line, key, credit or constraint, but its slot
has to exist. If the text has any `{{ }}` or `{% %}`, a copy that has only blank lines counts as
rendering to nothing. So `{% if new %}react 19{% endif %}` does nothing unless `new` holds, even
with a line break after it. To add just a blank line, write it with no tag.

To leave out the heading of an empty section, test the slot with `filled`:
```text
{% if filled(needs) %}
depends_on:
{% endif %}
{% slot needs %}
```
Keep the slot outside the `if`. One that's inside a false `if` is missing, even for a snippet that
renders to nothing.

## Sorted slots
A slot's snippets come in the order that they're defined. With `{% slot imports sorted %}`, they
come in alphabetical order of their rendered texts, however the features are ordered.
- A snippet moves as a whole, and its own lines keep their order.
- Texts are compared line by line, without their line endings or the slot's indent and separator.
- Lines are compared character by character, by Unicode code point, with `A` to `Z` read as `a` to
  `z`. Digits and whitespace are characters like any other.
- A line that's the start of a longer one comes first. So does a text whose lines are the first
  lines of a longer one.
- If two whole texts are equal by that, they're compared again with their capitals left as they are.

So a slot might hold `_x`, `a`, `B`, `b`, `m10`, `m2`, `Z` and `é`, in that order. Separators go by
the order that comes out.

`before` and `after` still count, and win where they clash with the alphabet: whatever has to
precede a snippet is moved up ahead of it. Leave them off a snippet that should just be sorted.

## Sharing a settings file
Give a snippet a `key` if another feature might set the same thing. Two different texts for one key
in a slot make `expand` fail with `:contested_key`, unless one overrides the other:
```stet
react = Snippet { file: "package.json", slot: "needs", key: "react", text: `"react": "^18"` }
base = Feature { name: "base", snippets: [react] }
web = Feature {
  name: "web",
  snippets: [Snippet { ..react, text: `"react": "^19"`, overrides: ["base"] }],
}
```
- Keys are compared exactly. A copy whose key or text renders to nothing has no key.
- `Skeleton.new` refuses a reference in `overrides` if no snippet that it names has a `key`. That
  goes by what's written, whatever the answers, files or slots, and a `key` of `""` counts.
- A text wins if each copy with another text is named in the `overrides` of some copy that gives
  this text under that key. Exactly one has to win. Overrides don't chain, so a third feature would
  name both `base` and `web`.
- An overridden copy adds no line and gets no credit. Its text still appears if a copy with another
  key, or with none, gives it too.
- For ordering, it counts as having given the winning text. So the winner takes its place if that's
  earlier, keeps its `before` and `after`, and is meant by the references that name it. In a sorted
  slot, the winner is sorted by its own words.

## Paths
A path has to suit Linux, macOS and Windows alike, wherever the package runs. `expand` fails with
`:unsafe_path` if one starts with a slash, or has a backslash, a colon, an ASCII control character
or any of `<>"|?*`. It does the same if a file's or folder's name:
- is empty, `.` or `..`, or ends with a dot or a space
- is that of a Windows device, such as `aux.c`
- has the shape of a Windows short name, such as `PACKAG~1.JSO` or `notes~2.txt`
- is over 255 bytes of UTF-8. A whole path has no limit here, as that depends on where it's saved.

No file or folder can be named `.git`, even in an author's own path, since git runs commands from
there. Case and invisible characters are ignored, as they are for collisions.

Some disks skip invisible characters such as U+200C, so a path has to be safe both with and without
them. They're Unicode's default ignorable code points. A path that's accepted keeps them.

Two paths collide if they're equal in capitals or by Unicode's case folding, or differ only in
invisible characters or in how accents are encoded. That goes for a file and a folder too. One limit
follows from that: paths also collide if they differ only in which side of a Greek iota a mark is
on. So `Μάιος` and `Μαίος` can't both be used, since two encodings of `ᾴ` fold to `άι` and `αί`.
Case goes by Unicode's defaults, and not by one language's rules. So `İzmir` and `izmir` are both
accepted, though they differ only in case in Turkish.

## What to watch for
- **Sharing a line can set its `before` aside.** A `before` can keep `from __future__` at the top of
  a sorted slot, but not if the feature that it names gives that line too. So each feature that
  gives it needs its own, as in `before: ["web"]` on web's copy.
- **Sorting can change what an ignore file means.** `!keep.log` sorts ahead of `*.log`, where git
  gives it no effect. Give it an `after` that names the `*.log` snippet.
- **One `after` can put other snippets out of alphabetical order.** If `a` goes after `z`, then `a`,
  `m` and `z` come out as `z`, `a`, `m`. Name one snippet, and not a whole feature, to move fewer.
- **`loop.last` can leave a stray comma,** since it knows nothing of `when`, merging or sorting. For
  commas between snippets, give the slot a `separator`.
- **A separator lands after a trailing comment,** as in `"a" # why,`. Put the comment on a line
  above the item.
- **A repeated snippet merges equal items,** so `-e`, `A=1`, `-e`, `B=2` loses its second `-e`.
  Write a list of arguments as one snippet with a `{% for %}` in it.
- **Order doesn't carry through a feature that's left out.** If routes goes after log, and log after
  auth, routes may come first when log isn't selected. Name every feature that it has to follow.
- **A text answer can hold anything, including line breaks,** so it can add a setting to a file. Use
  a choice or the `quote` filter, or check the answer before you call `expand`.
- **`.git` is kept out of paths, but `.hg` and `~` aren't.** If you don't trust the answers, refuse
  those in the program that saves the files, and never let a shell expand a path.
- **Nested loops, and lists with nested defaults, can make any amount of work.** Limit the time and
  memory that you give `Skeleton.new` and `expand` on a stranger's definition.

## What's proved and what's tested
The proofs don't cover the template language. They start from what each condition, path, text and
key comes to, and from the copies that an `each` makes. From there, these are proved for every
definition and all answers:
- Answers are accepted just if they fit the questions, and reach the templates as they were given,
  with the defaults added.
- A project has just the features whose conditions hold, and those that they require. It has each
  copy of their files once.
- Every path meets the [rules above](#paths), so none leads out of the project's folder or into
  `.git`, and no two collide. Links and files that are already on the disk are up to your program.
- Each snippet's text appears once in its slot, unless it renders to nothing or is overridden by a
  snippet that names it. No slot gets two texts for one key.
- A slot's order meets every `before` and `after` that isn't set aside. A sorted slot is in
  alphabetical order whenever that order meets them too.
- A file has only its own lines, and those of its snippets and separators. Each line names just the
  features that wrote it.
- A slot counts as filled just if it gets a snippet's line that isn't blank.
- Good answers are refused only for a conflict between features, an unsafe or colliding path, a
  missing or repeated slot, a key with no single winner, or an order that can't be met.

The proofs don't rule out a panic, or a call that never ends. These are only tested:
- Templates, conditions and loops come to what the author wrote, and an answer is never read as a
  template. That includes a slot's options, whether a text has tags, and which slot `filled` reads.
- `Skeleton.new` accepts the right definitions, and keeps each of their templates.
- Beyond ASCII, the right characters count as the same in a path.
- Where constraints allow several orders, or clash with the alphabet, the one described above is
  chosen. A sorted slot's order doesn't depend on the order of the features.
- A shared line names its features in the order that they're defined.
- The right problem is reported, in the right words.

tests/model compares whole expansions with a slow model on 14,000 random definitions, and other
tests draw random answers, templates and expressions. test/large.stet expands 100,000 files, 400,000
snippets and 1,000 features, each in about two seconds or less. That a template only meets values of
the right kind is checked at run time. No test saves a project, so the rules for Windows and macOS
haven't been tried on those systems.

To check a change, run `stet prove --thorough` and then `stet test --thorough --scripts`. NOTES.md
has the rules that must always hold, and the finer ones that this page leaves out.
