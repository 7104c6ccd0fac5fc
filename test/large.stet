// Expands projects that are far larger than real ones, each in a different direction.

import cores
import tasks
import skeleton {
  Answers, Definition, Feature, File, FileTemplate, Line, Problem, Question, Skeleton, Snippet,
  Value,
}

const item_count = 100_000
const feature_count = 1000

// A case takes about a second, and would take minutes if its work grew with the square of its size.
const time_limit = 20s

const items_question = Question { name: "items", kind: :list(:text) }

const groups_question = Question {
  name: "groups",
  kind: :list(:record([Question { name: "name", default: :text("all") }, items_question])),
}

const base = Feature {
  name: "base",
  files: [FileTemplate { path: "main", contents: `{% slot body %}` }],
}

fn expand(title: Str, features: List<Feature>) -> List<File> {
  items = List.filled_by(item_count, at => Value.text("Item {at}"))
  var answers = Answers.of_pairs([("items", :list(items))])
  answers["groups"] = :list([:record(answers)])
  definition = Definition { questions: [items_question, groups_question], features }
  expand_within(time_limit, title, definition, answers)
}

fn expand_within(
  limit: Duration,
  title: Str,
  definition: Definition,
  answers: Answers,
) -> List<File> {
  start = Clock.monotonic()
  files = tasks.isolated(limits: tasks.Limits { cpu: :total(limit) }, () => {
    cores.compute(() => Skeleton.new(definition).expand(answers)) else panic("nothing cancels it")
  })

  Console.print("{title}: {(Clock.monotonic() - start).ms()} ms")
  files
}

fn verify(holds: Bool) {
  if not holds { panic("the expansion is wrong") }
}

fn for_each_item(text: Text, after: List<Text> = []) -> Snippet {
  Snippet { each: ["item in items"], file: "main", slot: "body", text, after }
}

fn many_files() {
  file = FileTemplate {
    each: ["item in items"],
    path: `src/app/{{ item | snake }}/main.py`,
    contents: "\{\{ item }}\n".repeat(10),
  }

  verify(expand("many files", [Feature { name: "a", files: [file] }]).size == item_count)
}

// Each path is checked twice, and has marks that its key has to sort.
fn many_greek_files() {
  file = FileTemplate { each: ["item in items"], path: "\u{1fb3}\u{200c}\u{301}/\{\{ item }}" }
  verify(expand("many Greek files", [Feature { name: "a", files: [file] }]).size == item_count)
}

fn menu_in_each_file() {
  file = FileTemplate {
    each: ["group in groups", "item in group.items"],
    path: `{{ item }}`,
    contents: `{% for other in groups %}{{ other.name }}{% endfor %}`,
  }

  files = expand("a menu in each file", [Feature { name: "a", files: [file] }])
  verify(files.count(found => found.contents() == "all") == item_count)
}

// A template only pays for what it reads, however it reaches a value that holds a long list.
fn unread_items() {
  readers: List<Snippet> = [
    for_each_item(`{% if items and groups and "Item 0" in items %}all{% endif %}`),
    for_each_item(`{% for a in groups %}{% if a.items %}all{% endif %}{% endfor %}`),
    for_each_item(`{% for a in groups %}{% for b in groups %}{{ a.name }}{% endfor %}{% endfor %}`),
    Snippet { ..for_each_item(`{{ a.name | lower }}`), each: ["item in items", "a in groups"] },
  ]

  for snippet in readers {
    files = expand("unread items", [copy base, Feature { name: "a", snippets: [snippet] }])
    verify(files[0].contents() == "all\n")
  }
}

fn many_snippets() {
  late = Feature { name: "late", snippets: [for_each_item(`stop {{ item }}`, after: ["early"])] }
  early = Feature {
    name: "early",
    snippets: [for_each_item(`start {{ item }}`), for_each_item("ready")],
  }

  lines = expand("many snippets", [base, late, early])[0].lines
  verify(lines.size == 2 * item_count + 1 and lines[item_count].text == "ready\n")
}

// Base repeats its snippet over m1 to m100000, and web over m50001 to m150000.
fn expand_overlapping(title: Str, from_base: Snippet, from_web: Snippet) -> File {
  definition = Definition {
    questions: [items_question, Question { name: "extras", kind: :list(:text) }],
    features: [
      Feature { ..base, snippets: [from_base] },
      Feature { name: "web", snippets: [Snippet { ..from_web, each: ["item in extras"] }] },
    ],
  }

  values = List.filled_by(150_000, at => Value.text("m{at + 1}"))
  answers =
    Answers.of_pairs([("items", :list(values[..100_000])), ("extras", :list(values[50_000..]))])
  expand_within(10s, title, definition, answers)[0]
}

fn many_shared_snippets() {
  snippet = for_each_item(`{{ item }}`)
  file = expand_overlapping("many shared snippets", snippet, Snippet { ..snippet, after: ["base"] })
  verify(file.contents() == List.filled_by(150_000, at => "m{at + 1}\n").join(""))
  verify(file.lines.count(line => line.also_from == ["web"]) == 50_000)
}

fn many_keys() {
  snippet = Snippet { ..for_each_item(`{{ item }}=1`), key: `{{ item }}` }
  file = expand_overlapping("many keys", snippet, Snippet {
    ..snippet,
    text: `{{ item }}=2`,
    overrides: ["base"],
  })

  verify(
    file.lines == List.filled_by(150_000, at => if at < 50_000 {
      Line { text: "m{at + 1}=1\n", feature: "base" }
    } else {
      Line { text: "m{at + 1}=2\n", feature: "web" }
    })
  )
}

// Without the last feature no text wins, and the problem has to find two of the copies.
fn many_texts_for_one_key() {
  snippet = Snippet { ..for_each_item(`{{ item }}`), key: "k" }
  rivals: List<Feature> = [
    Feature { ..base, snippets: [Snippet { ..snippet, text: "first" }] },
    Feature { name: "web", snippets: [Snippet { ..snippet, overrides: ["base"] }] },
  ]

  last = Feature {
    name: "last",
    snippets: [Snippet { ..snippet, text: "last", overrides: ["base", "web"] }],
  }

  verify(expand("many texts for one key", rivals + [last])[0].contents() == "last\n")
  _ = expand("no winner", rivals) catch Problem(problem) {
    verify(
      problem is :contested_key(_, "k", first, second)
        and first.text == "Item 0"
        and second.text == "Item 1"
    )
    return
  }

  verify(false)
}

fn long_winner() {
  loser = Snippet { ..for_each_item(`{{ item }}`), key: "k" }
  winner = Snippet { ..loser, each: [], text: `{{ items | join("\n") }}`, overrides: ["base"] }
  features = [Feature { ..base, snippets: [loser] }, Feature { name: "web", snippets: [winner] }]
  verify(expand("a long text that overrides many", features)[0].lines.size == item_count)
}

// Each names all the others, which have to be searched for one with a key.
fn many_unused_overrides() {
  kept = Snippet { file: "main", slot: "body", text: "kept", key: "k" }
  unused = Snippet { ..kept, text: "\{% if false %}x\{% endif %}\n", overrides: ["base"] }
  snippets = List.filled(item_count, unused) + [kept]
  verify(expand("many unused overrides", [Feature { ..base, snippets }])[0].contents() == "kept\n")
}

// Each overrides all of those above it.
fn many_overriding_features() {
  chain = List.filled_by(feature_count, at => Feature {
    name: "f{at}",
    snippets: [
      Snippet {
        file: "main",
        slot: "body",
        text: "{at}",
        key: "k",
        overrides: List.filled_by(at, other => "f{other}"),
      },
    ],
  })

  verify(
    expand("many overriding features", [base] + chain)[0].contents() == "{feature_count - 1}\n"
  )
}

// Each goes before the one above it, and they all share one more snippet in another slot.
fn many_features() {
  shared = Feature {
    name: "shared",
    files: [FileTemplate { path: "shared", contents: `{% slot body %}` }],
  }

  chain = List.filled_by(feature_count, at => Feature {
    name: "f{at}",
    snippets: [
      Snippet {
        file: "main",
        slot: "body",
        text: "{at}",
        before: [if at > 0 { "f{at - 1}" } else { "base" }],
      },
      Snippet { file: "shared", slot: "body", text: "same" },
    ],
  })

  files = expand("many features", [base, shared] + chain)
  verify(files[0].lines[feature_count - 1].feature == "f0")
  verify(files[1].lines is [line] and line.also_from.size == feature_count - 1)
}

fn heading_in_each_file() {
  file = FileTemplate {
    each: ["item in items"],
    path: `{{ item }}`,
    contents: "\{% if filled(body) %}\nheading\n\{% endif %}\n\{% slot body %}",
  }

  snippet = Snippet { ..for_each_item("line"), file: `{{ item }}`, when: "not loop.first" }
  files =
    expand("a heading in each file", [Feature { name: "a", files: [file], snippets: [snippet] }])
  verify(files[0].contents() == "")
  verify(files.count(found => found.contents() == "heading\nline\n") == item_count - 1)
}

// The items go from m299999 down to m100000.
fn expand_sorted(title: Str, snippets: List<Snippet>) -> Text {
  file = FileTemplate { path: "main", contents: `{% slot body sorted %}` }
  definition = Definition {
    questions: [items_question],
    features: [Feature { ..base, files: [file], snippets }],
  }

  items = List.filled_by(200_000, at => Value.text("m{299_999 - at}"))
  expand_within(10s, title, definition, Answers.of_pairs([("items", :list(items))]))[0].contents()
}

fn ascending_items(suffix: Str = "") -> Text {
  List.filled_by(200_000, at => "m{100_000 + at}{suffix}\n").join("")
}

fn many_sorted_snippets() {
  verify(expand_sorted("many sorted snippets", [for_each_item(`{{ item }}`)]) == ascending_items())
}

// The two snippets' texts would alternate, if one didn't have to follow the other.
fn many_sorted_against_an_after() {
  snippets = [for_each_item(`{{ item }}a`, after: ["base"]), for_each_item(`{{ item }}b`)]
  verify(
    expand_sorted("many sorted against an after", snippets)
      == ascending_items("b") + ascending_items("a")
  )
}

fn long_line() {
  file = FileTemplate {
    path: "a",
    contents: `{ {% if items %}{{ 1 }}{% endif %}`.repeat(item_count),
  }

  files = expand("a long line", [Feature { name: "a", files: [file] }])
  verify(files[0].contents() == `{ 1`.repeat(item_count))
}

fn deep_path() {
  file = FileTemplate { path: `{{ items | join("/") }}` }
  files = expand("a deep path", [Feature { name: "a", files: [file] }])
  verify(files[0].path.count("/") == item_count - 1)
}

fn main() {
  many_files()
  many_greek_files()
  menu_in_each_file()
  unread_items()
  many_snippets()
  many_shared_snippets()
  many_keys()
  many_texts_for_one_key()
  long_winner()
  many_unused_overrides()
  many_overriding_features()
  many_features()
  heading_in_each_file()
  many_sorted_snippets()
  many_sorted_against_an_after()
  long_line()
  deep_path()
}
