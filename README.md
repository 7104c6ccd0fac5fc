# skeleton
A Stet package that expands a new project's files from templates and typed answers. An author
defines *features*, each with files and with *snippets* for *slots* in other files. The package
selects the features, repeats files over lists, orders the snippets, and returns paths and contents
with the feature behind each line. It never touches the disk.

Add it to a program with `stet add DIR local/skeleton`, where DIR is this folder.

```stet
import local/skeleton { Answers, Definition, Feature, FileTemplate, Question, Skeleton, Snippet }

fn main() {
  ignore = `{{ name | kebab }}/.gitignore`
  project = Skeleton.new(Definition {
    questions: [Question { name: "name" }, Question { name: "node", kind: :flag }],
    features: [
      Feature {
        name: "git",
        files: [FileTemplate { path: ignore, contents: ".env\n\{% slot patterns %}\n" }],
      },
      Feature {
        name: "node",
        when: "node",
        snippets: [Snippet { file: ignore, slot: "patterns", text: "node_modules/" }],
      },
    ],
  })

  answers = Answers.of_pairs([("name", :text("My App")), ("node", :flag(true))])
  for file in project.expand(answers) {
    Console.print(file.path)  // file.contents() is the whole text.
    for line in file.lines { Console.print("  {line.feature}: {line.text.trim_end()}") }
  }
}
```
```text
my-app/.gitignore
  git: .env
  node: node_modules/
```
demo/main.stet is a fuller example to start from. Build it with
`stet build demo/main.stet -o tmp/demo`, and run `tmp/demo`, or
`tmp/demo '{"name": "Shop", "pages": ["cart"]}'`.

`Skeleton.new` checks the syntax, names and kinds of every template, and fails with a
`DefinitionError` that says where the mistake is. `expand` returns the whole project, or fails with
a `Problem`, which you can print or match on. Nested loops, and lists with nested defaults, can make
any amount of work, so limit the time and memory that you give both calls on a stranger's
definition.

## Definitions
| Type | Field | Meaning |
|-|-|-|
| `Question` | `name`, `kind` | The kind is `:text` (if left out), `:flag`, `:number`, `:choice(options)`, `:list(kind)` or `:record(questions)`. |
| | `default` | Without one, the question has to be answered. |
| `Feature` | `name`, `files`, `snippets` | A name has ASCII letters, digits and underscores. |
| | `when` | It's selected if this condition holds, and always if it has none. |
| | `requires`, `conflicts` | The features that it brings in, and those that it can't be used with. |
| `FileTemplate` | `path`, `contents` | Both are templates. |
| | `each`, `when` | Repeats it for loops such as `["app in apps", "page in app.pages"]`, where the condition holds. |
| `Snippet` | `file`, `slot`, `text` | Puts the text in that slot of that file. The file and the text are templates. |
| | `before`, `after` | Lists of `"web"`, for all of that feature's snippets in the slot, or `"web.listen"`, for the one whose `name` is `listen`. |
| | `key` | A template for the setting that the text gives. A slot only gets one text for each key. |
| | `overrides` | The snippets that it replaces if they have its key, named as in `before`. It needs a `key`. |
| | `each`, `when` | As for a file. |

Identical snippets in a slot merge, and the text belongs to every snippet and feature that gave it.
An entry in `before` or `after` is set aside for a text that a snippet which it names also gives to
that slot. So if `web`'s imports go after `base`, that doesn't move the ones that `base` gives too,
and the rest follow all of `base`'s. Unless the slot is sorted, a shared text's place is where it's
first defined, so define base features first.

A copy of a snippet that renders to nothing adds no line, key, credit or constraint, but its slot
has to exist. If the text has any `{{ }}` or `{% %}`, a copy that has only blank lines counts as
rendering to nothing. So `{% if new %}react 19{% endif %}` does nothing unless `new` holds, even
with a line break after it. To add just a blank line, write it with no tag.

A definition and its answers can also be read from JSON, with `json.decode_strict<Definition>` and
`json.decode<Answers>`:
```json
{
  "questions": [{"name": "pages", "kind": {"list": "text"}, "default": ["home"]}],
  "features": [{"name": "web", "files": [{"each": ["page in pages"], "path": "{{ page }}.html"}]}]
}
```

## Sharing a settings file
Give a snippet a `key` if another feature might set the same thing. Two different texts for one key
in a slot make `expand` fail with `:contested_key`, unless one overrides the other:
```stet
react = Snippet { file: "package.json", slot: "needs", key: "react", text: `"react": "^18"` }
base = Feature { name: "base", snippets: [react] }
web = Feature {
  name: "web",
  snippets: [Snippet { ..react, text: `"react": "^19"`, overrides: ["base"] }],
}
```
- Keys are compared exactly. A copy whose key or text renders to nothing has no key.
- `Skeleton.new` refuses an entry in `overrides` if none of the snippets that it names has a `key`.
  That goes by what's written, whatever the answers, files or slots, and a `key` of `""` counts.
- A text wins if each copy with another text is named in the `overrides` of some copy that gives
  this text under that key. Exactly one has to win. Overrides don't chain, so a third feature would
  name both `base` and `web`.
- An overridden copy adds no line and gets no credit. Its text still appears if a copy with another
  key, or with none, gives it too.
- For ordering, it counts as having given the winning text. So the winner takes its place if that's
  earlier, keeps its `before` and `after`, and is meant by the entries that name it. In a sorted
  slot, the winner is sorted by its own words.

To leave out the heading of an empty section, test the slot with `filled`:
```text
{% if filled(needs) %}
depends_on:
{% endif %}
{% slot needs %}
```
Keep the slot outside the `if`. One that's inside a false `if` is missing, even for a snippet that
renders to nothing.

## Sorted slots
A slot's snippets come in the order that they're defined. With `{% slot imports sorted %}`, they
come in alphabetical order of their rendered texts, however the features are ordered.
- A snippet moves as a whole, and its own lines keep their order.
- Texts are compared line by line, without their line endings or the slot's indent and separator.
- Lines are compared character by character, by Unicode code point, with `A` to `Z` read as `a` to
  `z`. Digits and whitespace are characters like any other.
- A line that's the start of a longer one comes first. So does a text whose lines are the first
  lines of a longer one.
- If two whole texts are equal by that, they're compared again with their capitals left as they are.

So a slot might hold `_x`, `a`, `B`, `b`, `m10`, `m2`, `Z` and `é`, in that order. Separators go by
the order that comes out.

`before` and `after` still count, and win where they clash with the alphabet: whatever has to
precede a snippet is moved up ahead of it. That can keep `from __future__ import annotations` at the
top. Leave them off a snippet that should just be sorted.

## Paths
A path has to suit Linux, macOS and Windows alike, or `expand` fails with `:unsafe_path`. For
example, it can't have any of `<>"|?*`, or a file's or folder's name of over 255 bytes of UTF-8. A
whole path has no limit on its length here, since that depends on where it's saved.

No file or folder can be named `.git`, even in an author's own path, since git runs commands from
there. Case and invisible characters are ignored, as they are for collisions.

Some disks skip invisible characters such as U+200C, so a path has to be safe both with and without
them. They're Unicode's default ignorable code points. A path that's accepted keeps them.

Two paths collide if they're equal in capitals or by Unicode's case folding, or differ only in
invisible characters or in how accents are encoded. That goes for a file and a folder too. One limit
follows from that: paths also collide if they differ only in which side of a Greek iota a mark is
on. So `Μάιος` and `Μαίος` can't both be used, since two encodings of `ᾴ` fold to `άι` and `αί`.
Case goes by Unicode's defaults, and not by one language's rules. So `İzmir` and `izmir` are both
accepted, though they differ only in case in Turkish.

## Templates
| Write | For |
|-|-|
| `{{ owner.name }}` | A text, a number or a flag. Nothing is escaped. |
| `{{ name \| snake \| upper }}` | Filters: `lower`, `upper`, `snake`, `kebab`, `camel`, `pascal`, `quote` (as a JSON string), `replace(".", "/")` and a list's `join(", ")`. |
| `{% if a %}`, `{% elif b %}`, `{% else %}`, `{% endif %}` | A condition is a flag, or a text or list, which holds unless it's empty. It can use `==`, `!=`, `x in list`, `not`, `and`, `or` and parentheses. |
| `selected.docker` | Whether that feature was selected. A feature's own `when` can't use this. |
| `{% for page in pages %}`, `{% endfor %}` | A loop, with `loop.index` (from 1), `loop.first` and `loop.last`. |
| `{% slot imports %}` | A slot, on a line by itself. Its snippets get that line's indent and ending. |
| `{% slot scripts separator "," %}` | The same, with a comma after each snippet but the last. |
| `{% slot imports sorted %}` | A slot in [alphabetical order](#sorted-slots). `sorted` can be said once, on either side of a separator, as in `{% slot deps sorted separator "," %}`. |
| `filled(imports)` | A flag: whether that slot, in this copy of the file, gets a line that isn't blank. Only a file's contents can use it, above or below the slot. |
| `{% raw %}`, `{% endraw %}` | Text to leave as it is. |

A `{% tag %}` that's alone on its line leaves no line behind.

`and` and `or` always give a flag. So a `{{ }}` is refused if its whole value is one of those with a
text or a list on some side, even inside parentheses or another `and` or `or`. For
`{{ dir or "src" }}`, write `{% if dir %}{{ dir }}{% else %}src{% endif %}`. A `not` or a comparison
counts as a flag, whatever is inside it.

In `snake`, `kebab`, `camel` and `pascal`, a capital after a digit starts a word only if a small
letter follows it. So `snake` gives `b2b_shop` for `B2B Shop`, and `s3_bucket` for `S3Bucket`. No
rule suits every name: `s3URL` becomes `s3url`.

## What's proved and what's tested
The proofs don't cover the template language. They start from what each condition, path, text and
key comes to, and from the copies that an `each` makes. That those match what the author wrote is
only tested. The proofs also don't rule out a panic, or a call that never ends.

Proved of `expand`:
- **Answers.** They're accepted just if each has a question and is of its kind, at every depth, and
  every question without a default is answered. Templates get them as they were given, with the
  defaults filled in.
- **Features.** The selected ones are those whose conditions hold, all that those require, and no
  others. The selection is refused just if it has a conflict. Every copy of a selected feature's
  files and snippets is used, and nothing else is. Each copy of a file is used once, in the order
  that the files are defined.
- **Paths.** None leads out of the project's folder: none starts with a slash, or has a backslash, a
  colon or the name `..`. None has an ASCII control character or any of `<>"|?*`. No name in one is
  empty, is over 255 bytes long, ends with a dot or a space, is that of a Windows device, or has the
  shape of a Windows short name. No name is `.git`, compared as for collisions. All of that also
  holds with the path's invisible characters taken out. Links and files that are already on the disk
  are up to the program that saves the project.
- **Collisions.** No two files share a path, and no file is another's folder, even if case,
  invisible characters and the encoding of accents are ignored. Beyond ASCII, that this comparison
  treats the right characters as the same is only tested.
- **Blank copies.** A copy has the lines that it rendered, unless its text has tags and those lines
  are all blank. Then it's empty, and the rules below give it no line, key, credit or constraint.
  Whether a text has tags is only tested.
- **Keys.** No slot gets two texts for one key. A copy is overridden just if another text is the
  only one that wins its key. Each overridden copy is named in the `overrides` of one that has its
  key and stays in the slot. In the rules below, it counts as giving the winning text, but gets no
  credit.
- **Filled slots.** A slot is counted as filled just if it ends up with a snippet's line that isn't
  blank. That `filled(NAME)` gets the answer for the right slot of the right file is only tested.
- **Slots.** Each text that isn't empty appears once in the slot that it was sent to. The order
  meets every `before` and `after`, apart from those that are set aside because they name a snippet
  that gives the same text. If a slot's only constraint is that some snippets go after one other
  feature, it has an order whatever texts they share. The same goes for `before`.
- **Sorted slots.** The rules for slots hold for them too. One is in alphabetical order whenever
  that order meets its `before` and `after` constraints. If it doesn't, a text only comes ahead of
  an alphabetically earlier one if some text has to follow it.
- **Lines.** A file has just its own lines, and those of its slots' snippets and separators. A
  snippet's lines get the slot's indent (unless they're empty), separator and line ending. They're
  otherwise unchanged, except that a leading byte order mark is dropped. Each names just the
  features that gave that snippet, and any other line names the file's feature. `contents()` is just
  those lines, joined.
- **Refusals.** With good answers and no conflict, a project is refused just if it breaks a rule on
  paths or collisions, a file has a slot twice, a snippet has no slot, a key doesn't have exactly
  one winning text, or a slot has no order that would do.

Proved of `Skeleton.new`, if it accepts a definition: it keeps the questions, each feature's name,
`requires` and `conflicts`, and each snippet's slot, `before`, `after` and `overrides`. No two
questions have the same name, and nor do two features. A snippet's `before`, `after` and `overrides`
never refer to its own copies. Each entry in its `overrides` names another snippet that has a `key`.

Only tested:
- Parsing, checking and rendering templates, conditions and `each` loops. That includes which
  definitions are accepted, that a slot gets the indent, separator and `sorted` that were written,
  and that an answer is never read as a template.
- That `Skeleton.new` keeps each `when`, `each` and template, including a snippet's `key`.
- How ties between snippets are broken in a slot that isn't sorted, and which of a line's features
  is first.
- The exact order of a sorted slot whose constraints clash with the alphabet, and that it doesn't
  depend on the order of the features.
- Which `Problem` is reported, and what it says, such as which two copies it gives for a key.

Whole expansions are compared with a slow model on 14,000 random definitions, and 2,000 with sorted
slots are expanded again with their features shuffled. Answers of random kinds are printed through
templates, and random nested blocks and expressions are compared with what they should render. Each
character is compared with its other cases as a path, alone and beside marks, and each invisible one
is put into unsafe paths. test/large.stet expands 100,000 files, 300,000 snippets, 400,000 sorted
ones, 150,000 keys and 1,000 features, each in about two seconds or less. That a checked template
only meets values of the right kind is checked at run time. No test saves a project, so the rules
for Windows and macOS haven't been tried on those systems.
