// The planned and the random runs of a search. See also tests/ordered_runs.tests and tests/waits/.

import random
import ./guarantees { Guarantee }
import ./model { Model, Step }
import ./replica { Diagnosis, ReadGroup, Setup }
import ./samples { Broken, outcome_of }

test "a stale read that breaks the logic is found" {
  :failed(failure) = outcome_of(Setup<Int> {}, samples.save_then_show) else panic("it passed")
  expect failure.error.why == "the edit vanished"
  expect Setup<Int> {}.check(samples.save_then_show) fails Diagnosis { stale_reads, .. }
    and stale_reads.map(stale => (stale.got, stale.newest)) == [(none, 1)]
    and stale_reads.map(stale => stale.choice) == failure.choices()
}

test "logic that's safe under its guarantees passes" {
  setup = Setup<Int> { guarantees: [:read_your_writes] }
  expect setup.check(samples.save_then_show) == Coverage { runs: 1, is_exhaustive: true }
}

test "a late failure that takes one fresh key and many stale reads of another is found" {
  outcome = outcome_of(Setup<Int> { seed: each(0..10) }, (edit store) => {
    samples.chatter(edit store, 50)
    store.put("ann", "go", 1)
    if store.get("bo", "go") is not none { samples.retry(edit store, 40) }
  })

  expect outcome is :failed(_)
}

// What Bo got in each run of a search that's too short to try every combination.
fn sampled_runs(seed: Int) -> List<List<Int?>> {
  var runs = List<List<Int?>>()
  _ = Setup<Int> { seed }.check((edit store) => {
    for version in 1..=9 { store.put("ann", "bio", version) }
    runs.push(List.filled_by(20, _ => store.get("bo", "bio")))
  })

  runs
}

test "the seed decides the random half of the runs, which differ from each other" {
  runs = sampled_runs(1)
  expect runs.size == 1000 and runs == sampled_runs(1)
  other = sampled_runs(2)
  expect runs[..501] == other[..501] and runs[501..] != other[501..]

  // About half of the erratic stores never lag on this key.
  expect Set.of(runs[501..]).size > 150
}

test "a failure that takes every read to be as old as it can be is found" {
  outcome = outcome_of(Setup<Int> { runs: each(2, 3, 1000) }, (edit store) => {
    for index in 0..50 { store.put("ann", "part/{index}", index) }
    if store.list("bo", "").is_empty() { fail Broken { why: "no parts" } }
  })

  expect outcome is :failed(_)
}

test "logic whose keys differ from run to run is refused, and isn't called safe" {
  var id = 0
  expect Setup<Int> {}.check((edit store) => {
    id += 1
    store.put("ann", "order/{id}", 1)
    if store.get("ann", "order/{id}") is none { fail Broken { why: "no order" } }
  }) fails Unrepeatable {}
}

test "a listing from the middle of many writes is found, even late in a long test" {
  outcome = outcome_of(Setup<Int> { guarantees: [:consistent_prefix] }, (edit store) => {
    samples.chatter(edit store, 100)
    store.put("ann", "site/album", 1)
    store.put("ann", "site/photo", 1)
    for index in 0..20 { store.put("ann", "site/tag/{index}", 1) }
    if store.list("bo", "site/").size == 1 { fail Broken { why: "the link is dead" } }
  })

  expect outcome is :failed(_)
}

// The loader trusts that the schema is there if all of the parts are.
fn load_parts(edit store: Replica<Int>, parts: Int) fails Broken {
  for index in 0..parts { store.put("job", "part/{index}", index) }
  store.put("job", "schema", 1)
  if store.list("loader", "part/").size < parts { return }
  if store.get("loader", "schema") is none { fail Broken { why: "no schema" } }
}

test "a large listing doesn't hide a stale read after it" {
  set_time_limit(120s)
  (parts, runs) = each((600, 1000), (5000, 20))
  setup = Setup<Int> { runs, seed: each(0..20) }
  expect setup.check((edit store) => load_parts(edit store, parts)) fails Diagnosis {
    stale_reads: [stale],
    needs: [[:strong]],
    ..,
  } and stale.choice == Choice { client: "loader", call: :get, key: "schema", nth: 1, behind: 1 }
}

// The values that the model gives in a story, if some gets or listings are as old as they may be
// and the rest are fresh.
fn run_with_oldest(guarantees: [Guarantee], story: [Step], stale_steps: [Int]) -> List<Int?> {
  var plain = Model.new(guarantees), values = List<Int?>()
  for at, step in story {
    branches = plain.branches(step)
    branch = branches[if stale_steps.has(at) { 0 } else { branches.size - 1 }]
    values += branch.values
    plain = branch.after
  }

  values
}

test "with ten runs for each get or listing, each is tried at its oldest by itself" (seed: Int) {
  set_time_limit(120s)
  var rng = random.new(seed), seen = List<(Int, List<Int?>)>()
  mixes = model.every_mix().filter(mix => mix != [:strong])
  guarantees = mixes[rng.below(mixes.size)]
  story = model.story(edit rng, 16)
  runs = 10 * (1 + story.count(step => step is :get(_, _) | :get_tagged(_, _) | :list(_, _)))

  // The first listing has from no keys to more than there are ordered runs.
  parts = rng.below(runs)
  coverage = Setup<Int> { guarantees, initial: model.initial, runs, seed }.check((edit store) => {
    for index in 0..parts { store.put("job", "part/{index}", index) }
    listed = store.list("loader", "part/").size
    seen.push((listed, samples.values_seen(edit store, story)))
  })

  expect coverage.runs == seen.size and seen.size <= runs
  expect seen.has((0, run_with_oldest(guarantees, story, [])))
  for at in 0..story.size {
    expect seen.has((parts, run_with_oldest(guarantees, story, [at])))
  }
}

// Who makes a plain read, and what it asks for.
fn question_in(step: Step) -> (Text, ReadGroup)? {
  match step {
    :get(client, key) | :get_tagged(client, key) => (client, :gets(key))
    :list(client, prefix) => (client, :listings(prefix))
    else => none
  }
}

// Its clients ask again and again, and some listings are of one key or of none.
fn repetitive_story(edit rng: random.Rng) -> List<Step> {
  var story = model.story(edit rng, 12)
  for _ in 0..2 {
    story.push(:list(model.clients[rng.below(3)], model.prefixes[rng.below(model.prefixes.size)]))
  }

  for _ in 0..12 {
    reads = story.filter(step => question_in(step) is not none or step is :get_strong(_, _))
    story.insert(rng.below(story.size + 1), reads[rng.below(reads.size)])
  }

  story
}

test "with ten runs for each get or listing, its client lags from there for all of its patience" (
  seed: Int,
) {
  set_time_limit(120s)
  var rng = random.new(seed), seen = List<List<Int?>>()
  mixes = model.every_mix()
  guarantees = mixes[rng.below(mixes.size)]
  story = repetitive_story(edit rng)
  reads = List.filled_by(story.size, at => at).filter(at => question_in(story[at]) is not none)
  patience = 1 + rng.below(4)
  setup = Setup<Int> { guarantees, initial: model.initial, patience, runs: 10 * reads.size, seed }
  coverage = setup.check((edit store) => seen.push(samples.values_seen(edit store, story)))

  expect coverage.runs == seen.size and seen.size <= setup.runs
  for start in reads {
    same = reads.filter(at => at >= start and question_in(story[at]) == question_in(story[start]))
    expect seen.has(run_with_oldest(guarantees, story, same.first_items(patience)))
  }
}

test "trying reads at their oldest costs no random run if it was done in order, or can't be done" {
  // Thirty runs have 15 in order, and room to try three reads.
  (reads, writes, planned) = each((3, 4, 0), (3, 5, 1), (3, 20, 3), (4, 20, 0))
  var seen = List<List<Int?>>()
  _ = Setup<Int> { runs: 30 }.check((edit store) => {
    for version in 1..=writes { store.put("ann", "bio", version) }
    seen.push(List.filled_by(reads, _ => store.get("bo", "bio")))
  })

  // Those runs come just before the one in which every read is at its oldest.
  expect seen.find_where(run => run.all(value => value is none)) == 15 + planned
}
