// Checks that a large `initial` doesn't slow the runs that never touch it.

import random
import replica { Diagnosis, Replica, Setup }
import /tests/helpers { diagnosis_of, stale_get }

// A store with a thousand times the keys may be a little slower, and the machine may be busy.
const most_slowdown = 10

data MissingRow {}

fn fixtures(count: Int) -> Map<Text, Int> {
  Map.of_pairs(List.filled_by(count, index => ("fixture/{index}", index)))
}

// Returns whether Ann can see her own row.
fn share_rows(edit store: Replica<Int>) -> Bool {
  for row in 0..10 { store.put("ann", "rows/{row}", row) }
  for row in 0..10 { _ = store.get("bo", "rows/{row}") }
  store.get("ann", "rows/1") is not none
}

fn blames_ann(setup: Setup<Int>) -> Bool {
  found = diagnosis_of(setup, (edit store) => {
    if not share_rows(edit store) { fail MissingRow {} }
  })

  found.needs == [[:read_your_writes]] and found.choices() == [stale_get("ann", "rows/1", 1)]
}

fn is_right_in_time<E>(name: Str, work: fn() -> Bool fails E) -> Bool {
  start = Clock.monotonic()
  is_right = work()
  took = Clock.monotonic() - start
  if is_right and took <= 5s { return true }
  Log.line("{name} took {took}, right: {is_right}")
  false
}

// Makes calls of every kind, on new keys and on a few of the first 100 fixtures.
fn wander(edit store: Replica<Int>, seed: Int) {
  var rng = random.new(seed)
  for value in 0..40 {
    client = "client {rng.below(3)}"
    key = if rng.chance(0.5) { "fixture/{rng.below(100)}" } else { "rows/{rng.below(3)}" }
    prefix = ["fixture/0", "rows/", "a", "z"][rng.below(4)]
    match rng.below(12) {
      0 => store.put(client, key, value)
      1 => store.delete(client, key)
      2 => _ = store.put_if(client, key, rng.below(2), value)
      3 => _ = store.delete_if(client, key, rng.below(2))
      4 => _ = store.put_if_missing(client, key, value)
      5 => _ = store.get(client, key)
      6 => _ = store.get_strong(client, key)
      7 => _ = store.list(client, prefix)
      8 => _ = store.list_strong(client, prefix)
      9 => store.advance(1s)
      10 => store.settle()
      else => store.settle_under(prefix)
    }
  }
}

// From the first run of a check to the last run of its diagnosis.
fn time_runs(setup: Setup<Int>, seed: Int) -> Duration {
  var starts = List<MonotonicTime>()
  _ = setup.check((edit store) => {
    starts.push(Clock.monotonic())
    wander(edit store, seed)
    if not share_rows(edit store) { fail MissingRow {} }
  }) catch Diagnosis(_) {}

  starts[starts.size - 1] - starts[0]
}

// It gets three tries, in case the machine was busy.
fn runs_keep_their_speed(seed: Int) -> Bool {
  for _ in 0..3 {
    small = time_runs(Setup { initial: fixtures(100), runs: 100 }, seed)
    large = time_runs(Setup { initial: fixtures(100_000), runs: 100 }, seed)
    if large <= small * most_slowdown { return true }
    Log.line("seed {seed}: the runs took {small} with few fixtures, and {large} with many")
  }

  false
}

fn main() -> u8 {
  for seed in 0..10 {
    if not runs_keep_their_speed(seed) { return 1 }
  }

  large = Setup<Int> { initial: fixtures(100_000) }
  is_quick = is_right_in_time(
    "a pass",
    () => large.check((edit store) => { _ = share_rows(edit store) }).runs == 1000,
  ) and is_right_in_time("a diagnosis", () => blames_ann(large))
  if is_quick { 0 } else { 1 }
}
