import skeleton { Feature, Question }
import ./helpers { expand, mistake_in, paths_of, with_file }

// Each feature has one file, which is named after it.
fn feature(name: Str, when: Str, take requires: List<Text> = []) -> Feature {
  Feature { ..with_file(name, name), when, requires }
}

test "a feature is selected if its condition holds" {
  features = [with_file("base", "base"), feature("ci", `"ci" in extras`)]
  expect paths_of(expand(features)) == ["base"]
  expect paths_of(expand(features, `{"extras":["ci"]}`)) == ["base", "ci"]
}

test "a selected feature brings in all that it requires, even around a cycle" {
  features = [
    feature("logs", "false", ["db"]),
    feature("db", "false", ["logs"]),
    feature("web", "true", ["db"]),
    feature("admin", "false", ["web", "mail"]),
    feature("mail", "false"),
  ]

  expect paths_of(expand(features)) == ["logs", "db", "web"]
}

test "features that conflict can't both be selected" {
  features = [
    Feature { ..feature("sqlite", "name"), conflicts: ["postgres"] },
    feature("postgres", "false"),
    feature("search", "extras", ["postgres"]),
  ]

  expect paths_of(expand(features)) == ["sqlite"]
  expect paths_of(expand(features, `{"name":"","extras":["a"]}`)) == ["postgres", "search"]
  expect expand(features, `{"extras":["a"]}`) fails :conflict("sqlite", "postgres")
}

test "a template can ask which features were selected" {
  base = Feature {
    ..with_file("base", "a", `{{ selected.db }} {{ selected.ci }}`),
    requires: ["db"],
  }

  expect expand([base, feature("ci", "false"), feature("db", "false")])[0].contents()
    == "true false"
}

test "a reference to a feature is checked" {
  expect mistake_in([feature("web", "true", ["bd"])]) == "web.requires: unknown feature bd"
  expect mistake_in([Feature { name: "web", conflicts: ["bd"] }])
    == "web.conflicts: unknown feature bd"
  expect mistake_in([with_file("web", `{{selected.bd}}`)])
    == "web.files[0].path: line 1, column 3: unknown name selected.bd"
  expect mistake_in([], [Question { name: "selected" }]) == "questions: selected is a reserved word"
}

test "the selection can't depend on itself" {
  expect mistake_in([feature("web", "not selected.web")])
    == "web.when: line 1, column 5: unknown name selected"
}
