// Compares whole expansions with the slow model. The counts show that the worlds reach the cases
// that each test is about.

import random
import ./actual { actual }
import ./generators {
  draw_blank_world, draw_careless_world, draw_crowded_world, draw_keyed_world, draw_sorted_world,
  draw_world, without_idle_overrides,
}
import ./model { chosen_features, has_effect, model, settled, with_copies }
import ./world { Outcome, World, with_sorting, without_constraints, without_empty_tags }

fn sets_reference_aside(world: World) -> Bool {
  snippets = world.features.flat_map(feature => with_copies(feature, world.items).snippets)
  snippets.any(
    snippet => (snippet.before + snippet.after).any(
      reference => not has_effect(reference, snippet, snippets)
    )
  )
}

fn overrides_a_snippet(world: World) -> Bool {
  snippets =
    chosen_features(world.features).flat_map(feature => with_copies(feature, world.items).snippets)
  settled(snippets) is some(outcome) and outcome.any(snippet => snippet.has_lost)
}

// Returns each file's lines without their credits, or none if there's no project.
fn wording(world: World) -> Map<Text, List<Text>>? {
  :project(rows) = actual(world) else return none
  var files = Map<Text, List<Text>>()
  for row in rows { files.get_or_insert(row.path, []).push(row.text) }
  files
}

test "expansions agree with the model, in worlds that end in every way" {
  set_time_limit(120s)

  var rng = random.new(1), outcomes = List<Outcome>()
  for _ in 0..3000 {
    world = draw_world(edit rng)
    expected = model(world)
    expect actual(world) == expected
    outcomes.push(expected)
  }

  projects = outcomes.filter_map(outcome => if outcome is :project(rows) { rows } else { none })
  expect projects.count(rows => rows.count(row => row.text != "heading\n") > 5) > 500
  expect projects.count(rows => rows.any(row => row.features.size > 1)) > 100
  expect projects.count(rows => rows.any(row => row.text.starts_with("--"))) > 100
  refusals = [Outcome.conflict, :collision, :file_is_folder, :repeated_slot, :no_slot, :no_order]
  for refusal in refusals { expect outcomes.count(outcome => outcome == refusal) > 100 }
}

test "expansions agree with the model, whatever the seed" (seed: u64) {
  var rng = random.new(seed)
  world = draw_world(edit rng)
  expect actual(world) == model(world)
}

test "expansions agree with the model, in worlds where most texts are shared" {
  set_time_limit(120s)

  var rng = random.new(2), outcomes = List<Outcome>()
  for _ in 0..1000 {
    world = draw_crowded_world(edit rng)
    expected = model(world)
    expect actual(world) == expected
    if sets_reference_aside(world) { outcomes.push(expected) }
  }

  expect outcomes.count(outcome => outcome is :project(_)) > 100
  expect outcomes.count(outcome => outcome is :no_order) > 100
}

test "expansions agree with the model, in worlds with keys, overrides and optional headings" {
  set_time_limit(120s)

  var rng = random.new(3), outcomes = List<Outcome>(), overriding = List<Outcome>()
  for _ in 0..4000 {
    world = draw_keyed_world(edit rng)
    expected = model(world)
    expect actual(world) == expected
    outcomes.push(expected)
    if overrides_a_snippet(world) { overriding.push(expected) }
  }

  expect outcomes.count(outcome => outcome is :no_winner) > 500
  expect overriding.count(outcome => outcome is :project(_)) > 200
  expect overriding.count(outcome => outcome is :no_order) > 50
}

test "expansions agree with the model, in worlds that may have one idle override" {
  set_time_limit(120s)

  var rng = random.new(7), refused = 0
  for run in 0..2000 {
    world = without_idle_overrides(draw_careless_world(edit rng), kept: run % 2)
    expected = model(world)
    expect actual(world) == expected
    if expected is :idle_override { refused += 1 }
  }

  expect 200 < refused < 1800
}

test "expansions agree with the model, in worlds where tags leave many snippets blank" {
  set_time_limit(120s)

  var rng = random.new(6), changed = 0, rescued = 0
  for _ in 0..2000 {
    world = draw_blank_world(edit rng)
    expected = model(world)
    expect actual(world) == expected
    untagged = model(without_empty_tags(world))
    if expected is not :project(_) or untagged == expected { continue }
    if untagged is :project(_) { changed += 1 } else { rescued += 1 }
  }

  expect changed > 100 and rescued > 100
}

test "expansions agree with the model, in worlds with sorted slots" {
  set_time_limit(120s)

  var rng = random.new(4), reordered = 0, constrained = 0
  for _ in 0..2000 {
    world = draw_sorted_world(edit rng)
    expected = model(world)
    expect actual(world) == expected
    if expected is not :project(_) { continue }
    if model(with_sorting(world, :unsorted)) != expected { reordered += 1 }
    if model(without_constraints(world)) != expected { constrained += 1 }
  }

  expect reordered > 300 and constrained > 100
}

test "what a sorted slot says doesn't depend on the order of the features" {
  set_time_limit(120s)

  var rng = random.new(5), would_differ = 0
  for _ in 0..2000 {
    world = with_sorting(draw_sorted_world(edit rng), :before_separator)
    var shuffled = copy world
    rng.shuffle(edit shuffled.features)
    expect wording(shuffled) == wording(world)
    if wording(with_sorting(shuffled, :unsorted)) != wording(with_sorting(world, :unsorted)) {
      would_differ += 1
    }
  }

  expect would_differ > 200
}
