// The first half of a search makes each legal run once, as far as it has room.

import random
import /model { Model, Step }
import /replica { Coverage, Guarantee, Setup }
import /samples

test "a search is exhaustive only if its last combination fits" {
  for (runs, is_exhaustive) in [(15, true), (14, false)] {
    coverage = Setup<Int> { runs }.check((edit store) => {
      store.put("ann", "bio", 1)
      for _ in 0..3 { _ = store.get("bo", "bio") }
    })

    expect coverage == Coverage { runs: if is_exhaustive { 8 } else { runs }, is_exhaustive }
  }
}

// All the answers that the model allows in a story, one list of values for each whole run.
fn legal_runs(plain: Model, story: [Step]) -> List<List<Int?>> {
  step = story.first() else return [[]]
  plain.branches(step).flat_map(branch => {
    legal_runs(branch.after, story[1..]).map(rest => branch.values + rest)
  })
}

// Two runs can see the same values, since a key may be missing at more than one version.
fn tally(runs: [List<Int?>]) -> Map<List<Int?>, Int> {
  var counts = Map<List<Int?>, Int>()
  for run in runs { counts.increment(run) }
  counts
}

fn expect_each_legal_run(guarantees: [Guarantee], story: [Step]) {
  var seen = List<List<Int?>>()
  setup = Setup<Int> { guarantees, initial: model.initial, runs: 1_000_000 }
  coverage = setup.check((edit store) => seen.push(samples.values_seen(edit store, story)))
  expect coverage.is_exhaustive
  expect tally(seen) == tally(legal_runs(Model.new(guarantees), story))
}

test "an exhaustive search makes each run that the model allows, once" (seed: Int) {
  set_time_limit(120s)
  var rng = random.new(seed)
  for guarantees in model.every_mix() {
    expect_each_legal_run(guarantees, model.story(edit rng, 9))
  }
}

// The stories above are too short for many writes to depend on each other.
fn tangled_writes(edit rng: random.Rng) -> List<Step> {
  var story = List<Step>()
  for _ in 0..7 {
    client = model.clients[rng.below(3)]
    if rng.chance(0.2) { story.push(:get(client, model.all_keys[rng.below(3)])) }
    story.push(:put(client, model.all_keys[rng.below(3)]))
  }

  story
}

test "a search makes each legal listing once, however its writes are tangled" (seed: Int) {
  set_time_limit(120s)
  var rng = random.new(seed)
  for guarantees in model.every_mix().filter(_ => rng.chance(0.3)) {
    expect_each_legal_run(guarantees, tangled_writes(edit rng) + [:list("ann", "")])
  }
}

test "a search makes each legal run once, when some tangled writes have settled" (seed: Int) {
  set_time_limit(120s)
  var rng = random.new(seed)
  for guarantees in model.every_mix().filter(_ => rng.chance(0.3)) {
    var story = tangled_writes(edit rng)
    for _ in 0..2 {
      prefix = model.prefixes[rng.below(model.prefixes.size)]
      story.insert(1 + rng.below(story.size), :settle_under(prefix))
    }

    story.push(:get("di", model.all_keys[rng.below(3)]))
    expect_each_legal_run(guarantees, story + [:list("ann", "")])
  }
}

test "a listing of keys that were written in order takes one run for each moment" (seed: Int) {
  var rng = random.new(seed)
  var keys = List.filled_by(rng.below(60), index => "part/{index}")
  rng.shuffle(edit keys)
  setup = Setup<Int> { guarantees: [each(Guarantee.monotonic_writes, :consistent_prefix, :causal)] }
  var sizes = Set<Int>()
  coverage = setup.check((edit store) => {
    for key in keys { store.put("ann", key, 1) }
    sizes.add(store.list("bo", "").size)
  })

  expect coverage == Coverage { runs: keys.size + 1, is_exhaustive: true }
  expect sizes.size == keys.size + 1
}

test "ordered runs go as far as a patience that's over 500" {
  coverage = Setup<Int> { runs: 2000, patience: 600 }.check((edit store) => {
    store.put("ann", "job", 1)
    for _ in 0..550 {
      if store.get("bo", "job") is not none { break }
    }
  })

  expect coverage == Coverage { runs: 551, is_exhaustive: true }
}

test "the ordered runs' bound on stale reads is for each key" {
  set_time_limit(120s)
  coverage = Setup<Int> { runs: 2000 }.check((edit store) => {
    for index in 0..600 { store.put("ann", "key/{index}", index) }
    for index in 0..600 {
      if store.get("bo", "key/{index}") is not none { break }
    }
  })

  expect coverage == Coverage { runs: 601, is_exhaustive: true }
}
