import json
import skeleton { Answers, Definition, Skeleton }
import ./helpers { paths_of }

test "a definition is read from JSON, and expanded more than once" {
  questions = `[{"name": "pages", "kind": {"list": "text"}, "default": ["home"]}]`
  features = `[{"name": "web", "files": [{"each": ["page in pages"], "path": "{{ page }}.html"}]}]`
  source = json.object().raw("questions", questions).raw("features", features).finish()
  site = Skeleton.new(json.decode_strict<Definition>(source))
  expect paths_of(site.expand(Answers())) == ["home.html"]
  expect paths_of(site.expand(json.decode<Answers>(`{"pages": ["a", "b"]}`)))
    == ["a.html", "b.html"]
}

test "a key and its overrides are read from JSON" {
  source = `{"features": [`
    + [
      `{"name": "main", "files": [{"path": "f", "contents": "{% slot s %}"}]}`,
      `{"name": "a", "snippets": [{"file": "f", "slot": "s", "text": "A", "key": "k"}]}`,
      `{"name": "b", "snippets": [{"file": "f", "slot": "s", "text": "B", "key": "k", "overrides": ["a"]}]}`,
    ].join(",")
    + `]}`
  expect Skeleton.new(json.decode_strict<Definition>(source)).expand(Answers())[0].contents()
    == "B\n"
}
