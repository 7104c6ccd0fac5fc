# skeleton
A Stet package that expands a new project's files from templates and typed answers. An author
defines *features*, each with files and with *snippets* for *slots* in other files. The package
selects the features, repeats files over lists, orders the snippets, and returns paths and contents
with the feature behind each line. It never touches the disk.

Add it to a program with `stet add DIR local/skeleton`, where DIR is this folder.

```stet
import local/skeleton { Answers, Definition, Feature, FileTemplate, Question, Skeleton, Snippet }

fn main() {
  ignore = `{{ name | kebab }}/.gitignore`
  project = Skeleton.new(Definition {
    questions: [Question { name: "name" }, Question { name: "node", kind: :flag }],
    features: [
      Feature {
        name: "git",
        files: [FileTemplate { path: ignore, contents: ".env\n\{% slot patterns %}\n" }],
      },
      Feature {
        name: "node",
        when: "node",
        snippets: [Snippet { file: ignore, slot: "patterns", text: "node_modules/" }],
      },
    ],
  })

  answers = Answers.of_pairs([("name", :text("My App")), ("node", :flag(true))])
  for file in project.expand(answers) {
    Console.print(file.path)  // file.contents() is the whole text.
    for line in file.lines { Console.print("  {line.feature}: {line.text.trim_end()}") }
  }
}
```
```text
my-app/.gitignore
  git: .env
  node: node_modules/
```
demo/main.stet is a fuller example to start from. Build it with
`stet build demo/main.stet -o tmp/demo`, and run `tmp/demo`, or
`tmp/demo '{"name": "Shop", "pages": ["cart"]}'`.

`Skeleton.new` checks the syntax, names and kinds of every template, and fails with a
`DefinitionError` that says where the mistake is. `expand` returns the whole project, or fails with
a `Problem`, which you can print or match on. Nested loops can make any amount of output, so limit
the time and memory that you give a stranger's definition.

## Definitions
| Type | Field | Meaning |
|-|-|-|
| `Question` | `name`, `kind` | The kind is `:text` (if left out), `:flag`, `:number`, `:choice(options)`, `:list(kind)` or `:record(questions)`. |
| | `default` | Without one, the question has to be answered. |
| `Feature` | `name`, `files`, `snippets` | A name has ASCII letters, digits and underscores. |
| | `when` | It's selected if this condition holds, and always if it has none. |
| | `requires`, `conflicts` | The features that it brings in, and those that it can't be used with. |
| `FileTemplate` | `path`, `contents` | Both are templates. |
| | `each`, `when` | Repeats it for loops such as `["app in apps", "page in app.pages"]`, where the condition holds. |
| `Snippet` | `file`, `slot`, `text` | Puts the text in that slot of that file. The file and the text are templates. |
| | `before`, `after` | Lists of `"web"`, for all of that feature's snippets in the slot, or `"web.listen"`, for the one whose `name` is `listen`. |
| | `each`, `when` | As for a file. |

A definition and its answers can also be read from JSON, with `json.decode_strict<Definition>` and
`json.decode<Answers>`:
```json
{
  "questions": [{"name": "pages", "kind": {"list": "text"}, "default": ["home"]}],
  "features": [{"name": "web", "files": [{"each": ["page in pages"], "path": "{{ page }}.html"}]}]
}
```

## Templates
| Write | For |
|-|-|
| `{{ owner.name }}` | A text, a number or a flag. Nothing is escaped. |
| `{{ name \| snake \| upper }}` | Filters: `lower`, `upper`, `snake`, `kebab`, `camel`, `pascal`, `quote` (as a JSON string), `replace(".", "/")` and a list's `join(", ")`. |
| `{% if a %}`, `{% elif b %}`, `{% else %}`, `{% endif %}` | A condition is a flag, or a text or list, which holds unless it's empty. It can use `==`, `!=`, `x in list`, `not`, `and`, `or` and parentheses. |
| `selected.docker` | Whether that feature was selected. A feature's own `when` can't use this. |
| `{% for page in pages %}`, `{% endfor %}` | A loop, with `loop.index` (from 1), `loop.first` and `loop.last`. |
| `{% slot imports %}` | A slot, on a line by itself. Its snippets get that line's indent and ending. |
| `{% slot scripts separator "," %}` | The same, with a comma after each snippet but the last. |
| `{% raw %}`, `{% endraw %}` | Text to leave as it is. |

A `{% tag %}` that's alone on its line leaves no line behind.

## What's proved and what's tested
Proved of everything that `expand` returns:
- No path starts with a slash, has a backslash, a colon or a NUL, or has a name that's empty, `.` or
  `..`. Links and files that are already on the disk are up to the program that saves the project.
- No two paths are the same after case folding and normalization. That this folding matches the
  spellings that it should, such as `README` and `readme`, is tested.

Proved of the steps that decide what a slot holds, given the project's slots and rendered snippets:
- Each slot gets exactly its own snippets, and that step fails exactly when one has no slot.
- Each text that isn't empty appears once in its slot, credited to just the features that gave it.
- The order meets the before and after constraints of every copy of each text, against every other
  text. The sort gives up only on a real cycle in what it's given. That merging snippets adds no
  constraint of its own is tested.

The rest is only tested: checking answers, parsing and rendering templates, selecting features,
accepting good paths, refusing a file that's also a folder or a name that Windows treats specially,
breaking ties, and putting lines and their credits into the file. Whole expansions are compared with
a slow model on 3,000 random definitions, and test/large.stet expands 100,000 files, 300,000
snippets and 1,000 features, each in under a second. That a checked template only meets values of
the right kind is checked at run time.
