// In a test of few gets and listings, a client's earlier reads don't hide a retry limit that's
// within the patience.

import random
import /replica { Call, Choice, Diagnosis, Replica, Setup }
import /samples { outcome_of }
import /tests/helpers { diagnosis_of, stale_gets }

data GaveUp {}

test "the default patience outlasts 100 tries, and no more" {
  // With two runs, only the oldest answers can do it.
  setup = Setup<Int> { runs: 2 }
  expect outcome_of(setup, (edit store) => samples.retry(edit store, 100)) is :failed(_)
  expect outcome_of(setup, (edit store) => samples.retry(edit store, 101)) is :passed(_)
}

fn look(edit store: Replica<Int>, call: Call, key: Str) -> Int? {
  match call {
    :get => store.get("bo", key)
    :list => store.list("bo", "jobs/").get(key)
  }
}

fn ignore_then_retry(edit store: Replica<Int>, call: Call, key: Str) fails GaveUp {
  store.put("ann", key, 1)
  for _ in 0..60 { _ = look(edit store, call, key) }
  for _ in 0..50 {
    if look(edit store, call, key) is not none { return }
  }

  fail GaveUp {}
}

test "60 reads whose answers are ignored don't hide a limit of 50 tries" {
  set_time_limit(120s)
  (call, key) = each((Call.get, "job"), (Call.list, "jobs/1"))
  setup = Setup<Int> { seed: each(0..5) }
  found = diagnosis_of(setup, (edit store) => ignore_then_retry(edit store, call, key))
  expect found.needs == [[:strong]]
  expect found.choices()
    == List.filled_by(50, index => Choice { client: "bo", call, key, nth: 61 + index, behind: 1 })
}

test "nor do 200 more that can't be stale, though they take the test past a tenth of its runs" {
  set_time_limit(120s)
  found = diagnosis_of(Setup<Int> { seed: each(0..5) }, (edit store) => {
    for _ in 0..200 { _ = store.get("cy", "flags") }
    ignore_then_retry(edit store, :get, "job")
  })

  expect found.choices() == stale_gets("bo", "job", 61, 50) and found.needs == [[:strong]]
}

test "under monotonic_reads, the limit is found with patience for the earlier reads too" {
  set_time_limit(120s)
  setup = Setup<Int> { guarantees: [:monotonic_reads], patience: 110, seed: each(0..5) }
  found = diagnosis_of(setup, (edit store) => {
    for row in 0..20 { store.put("ann", "rows/{row}", row) }
    for row in 0..20 { _ = store.get("cy", "rows/{row}") }
    ignore_then_retry(edit store, :get, "job")
  })

  expect found.choices() == stale_gets("bo", "job", 1, 110) and found.needs == [[:strong]]
}

test "three rounds that may time out don't hide the limit of a fourth" {
  expect Setup<Int> {}.check((edit store) => {
    for round in 1..=4 {
      store.put("ann", "job", round)
      var tries = 0
      while tries < 30 and store.get("bo", "job") != round { tries += 1 }
      if round == 4 and tries == 30 { fail GaveUp {} }
    }
  }) fails Diagnosis { stale_reads, needs: [[:strong]], .. }
    and stale_reads.map(stale => stale.choice.nth) == List.filled_by(30, index => 4 + index)
}

test "whatever a client has read or waited for, a limit within its patience can run out" (
  seed: Int,
) {
  set_time_limit(120s)
  var rng = random.new(seed)
  call = Call.all[rng.below(2)]
  patience = 1 + rng.below(20)

  // Only the last round's limit is sure to be within the patience, and only it matters.
  limit = 1 + rng.below(patience)
  limits = List.filled_by(rng.below(8), _ => 1 + rng.below(2 * patience)) + [limit]
  expect Setup<Int> { patience, runs: 10 * limits.size, seed }.check((edit store) => {
    for round, most in limits {
      store.put("ann", "jobs/1", round)
      var tries = 0
      while tries < most and look(edit store, call, "jobs/1") != round { tries += 1 }
      if round == limits.size - 1 and tries == most { fail GaveUp {} }
    }
  }) fails Diagnosis { stale_reads, .. }
    and stale_reads.map(stale => stale.choice.nth)
      == List.filled_by(limit, index => limits.size + index)
}
