fn completed(given: Str) -> Text {
  service: Kind = :record([
    Question { name: "name" },
    Question { name: "port", kind: :number, default: :number(80) },
  ])

  questions = [
    Question { name: "title" },
    Question { name: "docker", kind: :flag, default: :flag(false) },
    Question { name: "license", kind: :choice(["MIT", "ISC"]), default: :text("MIT") },
    Question { name: "services", kind: :list(service), default: :list([]) },
  ]

  json.encode_deep(complete(questions, json.decode<Answers>(given)))
}

test "defaults stand in for missing answers, at any depth" {
  expect completed(`{"services":[{"name":"api"}],"title":"","license":"ISC"}`)
    == `{"title":"","docker":false,"license":"ISC","services":[{"name":"api","port":80}]}`
}

test "a missing answer is named" {
  expect completed(`{}`) fails Problem.missing_answer("title")
  expect completed(`{"title":"a","services":[{"name":"a"},{}]}`) fails Problem.missing_answer(
    "services[1].name"
  )
}

test "an answer to no question is refused" {
  expect completed(`{"title":"a","doker":true}`) fails Problem.unknown_answer("doker")
  expect completed(`{"title":"a","services":[{"name":"a","prot":1}]}`) fails Problem.unknown_answer(
    "services[0].prot"
  )
}

test "an answer of the wrong kind is refused, and never converted" {
  expect completed(`{"title":1}`) fails Problem.wrong_answer("title", "a text")
  expect completed(`{"title":"a","docker":"false"}`) fails Problem.wrong_answer("docker", "a flag")
  expect completed(`{"title":"a","services":{}}`) fails Problem.wrong_answer("services", "a list")
  expect completed(`{"title":"a","license":"mit"}`) fails Problem.wrong_answer(
    "license",
    `one of "MIT", "ISC"`,
  )
  expect completed(
    `{"title":"a","services":[{"name":"a","port":"80"}]}`
  ) fails Problem.wrong_answer("services[0].port", "a number")
}

test "each kind takes its own values and no others, at any depth" {
  samples: List<(Kind, Value)> = [
    (:text, :text("1")),
    (:flag, :flag(true)),
    (:number, :number(1)),
    (:list(:number), :list([:number(1)])),
    (:record([]), :record(Answers())),
  ]

  kind_at = each(0..5)
  value_at = each(0..5)
  (kind, value) = (samples[kind_at].0, samples[value_at].1)
  nested: List<(Kind, Value)> = [
    (kind, value),
    (:list(kind), :list([value])),
    (:record([Question { name: "a", kind }]), :record(Answers.of_pairs([("a", value)]))),
  ]

  for (asked, given) in nested {
    if kind_at == value_at {
      expect conform(given, asked, "a") == given
    } else {
      expect conform(given, asked, "a") fails :wrong_answer(_, _)
    }
  }
}
