// Many clients of one key may be a single wait, which has to end. But those that aren't mustn't
// hide a stale read after them.

import random
import /replica { Replica, Setup }
import /samples { Broken, outcome_of, shop }
import /tests/helpers { diagnosis_of, stale_gets }
import /tests/scenarios { bill_after_crowd }

test "new clients begin caught up once as many others have lagged as the store has patience" {
  var store = Setup<Int> { ..shop([]), patience: 3 }.start()
  expect store.get("early", "tea") == 3
  store.put("ann", "tea", 4)
  store.put("ann", "jam", 6)
  expect List.filled_by(3, _ => store.get("bo", "tea")) == [3, 3, 3]
  expect List.filled_by(4, index => store.get("request {index}", "tea")) == [3, 3, 4, 4]

  // That leaves other keys, later writes and the clients that were already reading as they were.
  expect store.get("cy", "jam") == 5
  expect store.get("early", "tea") == 3 and store.get("request 0", "tea") == 3
  store.put("ann", "tea", 5)
  expect List.filled_by(3, index => store.get("late {index}", "tea")) == [4, 4, 5]
}

test "a crowd of other clients doesn't hide a stale read after them" {
  set_time_limit(120s)
  tries = each(1, 3)
  found = diagnosis_of(Setup<Int> {}, (edit store) => bill_after_crowd(edit store, tries))
  expect found.choices() == stale_gets("billing", "setting", 1, tries)
}

// Looks for the setting up to so many times, by gets or listings, as one client or as many.
fn finds_setting(edit store: Replica<Int>, name: Str, tries: Int, style: Int) -> Bool {
  for index in 0..tries {
    client = if style % 2 == 0 { "{name}" } else { "{name} try {index}" }
    got = if style < 2 {
      store.get(client, "setting")
    } else {
      store.list(client, "").get("setting")
    }

    if got is not none { return true }
  }

  false
}

test "however many others read or retry first, the last client can lag for all of its patience" (
  seed: Int,
) {
  var rng = random.new(seed)
  patience = 2 + rng.below(5)
  last_style = rng.below(4)

  // None of the others waits. Each gives up before its patience would end, and keeps its name.
  others = List.filled_by(rng.below(100), _ => (1 + rng.below(patience - 1), 2 * rng.below(2)))

  // Two runs leave nothing to luck.
  outcome = outcome_of(Setup<Int> { patience, runs: 2 }, (edit store) => {
    store.put("ops", "setting", 1)
    for index, (tries, style) in others {
      _ = finds_setting(edit store, "request {index}", tries, style)
    }

    if not finds_setting(edit store, "billing", patience, last_style) {
      fail Broken { why: "no setting" }
    }
  })

  expect outcome is :failed(_)
}

test "even after a crowd of waits, a read that every run makes can be stale" {
  style = each(0..4)
  outcome = outcome_of(Setup<Int> { patience: 3, runs: 2 }, (edit store) => {
    store.put("ops", "setting", 1)
    for index in 0..20 {
      expect finds_setting(edit store, "request {index}", 1000, style)
    }

    if store.get("billing", "setting") is none { fail Broken { why: "no setting" } }
  })

  expect outcome is :failed(_)
}

test "after a crowd, a failure that takes one fresh key and one stale key is found" {
  outcome = outcome_of(Setup<Int> { patience: 3, runs: 200, seed: each(0..10) }, (edit store) => {
    store.put("ops", "setting", 1)
    store.put("ops", "go", 1)
    for index in 0..300 { _ = store.get("request {index}", "setting") }
    if store.get("billing", "go") is not none and not finds_setting(edit store, "billing", 3, 0) {
      fail Broken { why: "no setting" }
    }
  })

  expect outcome is :failed(_)
}

test "only the first clients of a crowd that waits are kept waiting" {
  style = each(0..4)

  // The first 20 may take a try for each of their patience, and the rest take two.
  setup = Setup<Int> { patience: 20, runs: 2, max_steps: 1 + 20 * 21 + 1000 * 2 }
  coverage = setup.check((edit store) => {
    store.put("ops", "setting", 1)
    for index in 0..1020 {
      expect finds_setting(edit store, "request {index}", 1000, style)
    }
  })

  expect coverage.runs == 2
}
