// Compares whole expansions with the slow model. The counts show that the worlds reach the cases
// that each test is about.

import random { Rng }
import ./actual { actual }
import ./generators { Twist, draw_world }
import ./model { chosen_features, has_effect, model, settled, with_copies }
import ./world { Outcome, World, with_sorting, without_constraints, without_empty_tags }

// The kinds of world that a test draws in turn, each given by its twists.
type Mix = List<List<Twist>>

const keyed_mix: Mix = [[:keyed], [:crowded, :keyed]]
const sorted_mix: Mix = [[:sorted], [:sorted], [:keyed, :sorted], [:crowded, :keyed, :sorted]]

data Trial { world: World, outcome: Outcome }

// Expects the package to agree with the model on each world that it draws, and returns them all.
fn compare_worlds(seed: u64, count: Size, mix: Mix) -> List<Trial> {
  var rng = random.new(seed)
  List.filled_by(count, run => {
    world = draw_in_turn(edit rng, mix, run)
    outcome = model(world)
    expect actual(world) == outcome
    Trial { world, outcome }
  })
}

fn draw_in_turn(edit rng: Rng, mix: Mix, run: Int) -> World {
  draw_world(edit rng, mix[run % mix.size])
}

fn sets_reference_aside(world: World) -> Bool {
  snippets = world.features.flat_map(feature => with_copies(feature, world.items).snippets)
  snippets.any(
    snippet => (snippet.before + snippet.after).any(
      reference => not has_effect(reference, snippet, snippets)
    )
  )
}

fn overrides_a_snippet(world: World) -> Bool {
  snippets =
    chosen_features(world.features).flat_map(feature => with_copies(feature, world.items).snippets)
  settled(snippets) is some(outcome) and outcome.any(snippet => snippet.has_lost)
}

// Returns each file's lines without their credits, or none if there's no project.
fn wording(world: World) -> Map<Text, List<Text>>? {
  :project(rows) = actual(world) else return none
  var files = Map<Text, List<Text>>()
  for row in rows { files.get_or_insert(row.path, []).push(row.text) }
  files
}

test "expansions agree with the model, in worlds that end in every way" {
  set_time_limit(120s)

  outcomes = compare_worlds(seed: 1, count: 3000, mix: [[]]).map(trial => trial.outcome)
  projects = outcomes.filter_map(outcome => if outcome is :project(rows) { rows } else { none })
  expect projects.count(rows => rows.count(row => row.text != "heading\n") > 5) > 500
  expect projects.count(rows => rows.any(row => row.features.size > 1)) > 100
  expect projects.count(rows => rows.any(row => row.text.starts_with("--"))) > 100
  refusals = [Outcome.conflict, :collision, :file_is_folder, :repeated_slot, :no_slot, :no_order]
  for refusal in refusals { expect outcomes.count(outcome => outcome == refusal) > 100 }
}

test "expansions agree with the model, whatever the seed" (seed: u64) {
  var rng = random.new(seed)
  world = draw_world(edit rng)
  expect actual(world) == model(world)
}

test "expansions agree with the model, in worlds where most texts are shared" {
  set_time_limit(120s)

  trials = compare_worlds(seed: 2, count: 1000, mix: [[:crowded]])
  sharing = trials.filter(trial => sets_reference_aside(trial.world))
  expect sharing.count(trial => trial.outcome is :project(_)) > 100
  expect sharing.count(trial => trial.outcome is :no_order) > 100
}

test "expansions agree with the model, in worlds with keys, overrides and optional headings" {
  set_time_limit(120s)

  trials = compare_worlds(seed: 3, count: 4000, mix: keyed_mix)
  expect trials.count(trial => trial.outcome is :no_winner) > 500
  overriding = trials.filter(trial => overrides_a_snippet(trial.world))
  expect overriding.count(trial => trial.outcome is :project(_)) > 200
  expect overriding.count(trial => trial.outcome is :no_order) > 50
}

test "expansions agree with the model, in worlds that may have one idle override" {
  set_time_limit(120s)

  mix = keyed_mix + keyed_mix.map(twists => twists + [:idle_override])
  trials = compare_worlds(seed: 7, count: 2000, mix: mix)
  expect 200 < trials.count(trial => trial.outcome is :idle_override) < 1800
}

test "expansions agree with the model, in worlds where tags leave many snippets blank" {
  set_time_limit(120s)

  trials = compare_worlds(seed: 6, count: 2000, mix: keyed_mix.map(twists => twists + [:blank]))
  var changed = 0, rescued = 0
  for trial in trials {
    untagged = model(without_empty_tags(trial.world))
    if trial.outcome is not :project(_) or untagged == trial.outcome { continue }
    if untagged is :project(_) { changed += 1 } else { rescued += 1 }
  }

  expect changed > 100 and rescued > 100
}

test "expansions agree with the model, in worlds with sorted slots" {
  set_time_limit(120s)

  trials = compare_worlds(seed: 4, count: 2000, mix: sorted_mix)
  accepted = trials.filter(trial => trial.outcome is :project(_))
  expect accepted.count(trial => model(with_sorting(trial.world, :unsorted)) != trial.outcome) > 300
  expect accepted.count(trial => model(without_constraints(trial.world)) != trial.outcome) > 100
}

test "what a sorted slot says doesn't depend on the order of the features" {
  set_time_limit(120s)

  var rng = random.new(5), would_differ = 0
  for run in 0..2000 {
    world = with_sorting(draw_in_turn(edit rng, sorted_mix, run), :before_separator)
    var shuffled = copy world
    rng.shuffle(edit shuffled.features)
    expect wording(shuffled) == wording(world)
    if wording(with_sorting(shuffled, :unsorted)) != wording(with_sorting(world, :unsorted)) {
      would_differ += 1
    }
  }

  expect would_differ > 200
}
