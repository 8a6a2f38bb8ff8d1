// Code that waits for a write comes to an end, on a store that it starts and in a check.
// tests/tags.tests has the loops that retry a conditional write.

import random
import /model
import /replica { Coverage, Replica, Setup, Strategy }
import /samples { Broken, shop }

test "a client that keeps reading catches up when the store's patience ends" {
  var store = Setup<Int> { ..shop([]), patience: 2 }.start()
  store.put("ann", "tea", 4)
  expect List.filled_by(4, _ => store.get("bo", "tea")) == [3, 3, 4, 4]
  expect store.get("cy", "tea") == 3
  store.put("ann", "tea", 5)
  expect List.filled_by(3, _ => store.get("bo", "tea")) == [4, 4, 5]
}

test "a wait for many keys comes to an end, however often it changes client" {
  strategy = each(Strategy.oldest, :erratic(0), :erratic(1), :erratic(2), :erratic(3))
  var store = Setup<Int> { patience: 5 }.start(strategy), tries = 0
  tries_per_client = each(1, 2, 5, 7)
  for index in 0..100 { store.put("ann", "part/{index}", index) }
  while store.list("request {tries / tries_per_client}", "").size < 100 {
    // Each client that's given a short listing uses up some of the patience for one key or more.
    expect tries < 100 * 5 * tries_per_client
    tries += 1
  }
}

test "code that writes again until it sees its write comes to an end" (seed: Int) {
  var store = shop([]).start(each(Strategy.oldest, :erratic(seed))), price = 10
  while store.get("ann", "tea") != price {
    price += 1
    store.put("ann", "tea", price)
  }

  expect price <= 111
}

test "code that waits for many keys to be listed at once comes to an end" {
  var store = Setup<Int> { patience: 30 }.start(:erratic(each(0..20))), listings = 1
  for index in 0..100 { store.put("ann", "part/{index}", index) }
  while store.list("bo", "").size < 100 {
    // Each short listing uses up some of the patience for one key or more.
    expect listings <= 100 * 30
    listings += 1
  }
}

test "logic that waits for a write can't be covered in full, but its search ends" {
  setup = Setup<Int> { guarantees: [:causal], runs: each(1, 2, 3, 200) }
  var runs = 0
  coverage = setup.check((edit store) => {
    runs += 1
    samples.follow_link(edit store)
  })

  expect coverage == Coverage { runs, is_exhaustive: false } and runs == setup.runs
}

test "logic that waits as a new client on each try is checked to the end" {
  coverage = Setup<Int> {}.check((edit store) => {
    store.put("ann", "job", 1)
    var tries = 0
    while store.get("request {tries}", "job") is none {
      tries += 1
      if tries > 500 { fail Broken { why: "still waiting" } }
    }
  })

  expect coverage == Coverage { runs: 1000, is_exhaustive: false }
}

test "more runs don't make a wait longer and longer" {
  coverage = Setup<Int> { runs: 100_000, patience: 1 }.check((edit store) => {
    store.put("ann", "job", 1)
    var tries = 0
    while store.get("bo", "job") is none { tries += 1 }
    expect tries <= 500
  })

  expect coverage == Coverage { runs: 100_000, is_exhaustive: false }
}

test "however logic waits, a search keeps it waiting for the longer of its patience and 500 tries" {
  set_time_limit(120s)
  (patience, most) = each((3, 500), (600, 600))
  tries_per_client = each(1, 1000)
  is_listing = each(false, true)
  var longest = 0
  _ = Setup<Int> { runs: 1400, patience }.check((edit store) => {
    store.put("ann", "job", 1)
    var tries = 0
    loop {
      client = "request {tries / tries_per_client}"
      got = if is_listing { store.list(client, "").get("job") } else { store.get(client, "job") }
      if got is not none { break }
      tries += 1
    }

    longest = max(longest, tries)
  })

  expect longest == most
}

// Lists the parts until all are there, and returns how many tries were short.
fn wait_for_parts(edit store: Replica<Int>, parts: Int, tries_per_client: Int) -> Int {
  for index in 0..parts { store.put("job", "part/{index}", index) }
  var tries = 0
  while store.list("request {tries / tries_per_client}", "part/").size < parts { tries += 1 }
  tries
}

test "a wait for 100 keys, as a new client on each try, passes a check" {
  set_time_limit(120s)
  coverage = Setup<Int> {}.check((edit store) => { _ = wait_for_parts(edit store, 100, 1) })
  expect coverage == Coverage { runs: 1000, is_exhaustive: false }
}

test "a wait for a large listing doesn't run out of steps" {
  set_time_limit(120s)
  (parts, tries_per_client) = each((1500, 1), (5000, 1_000_000))
  coverage = Setup<Int> { runs: 20 }.check((edit store) => {
    _ = wait_for_parts(edit store, parts, tries_per_client)
  })

  expect coverage.runs == 20
}

test "a wait for a listing takes no more tries for having more keys" (seed: Int) {
  set_time_limit(120s)
  var rng = random.new(seed), longest = 0
  patience = 1 + rng.below(8)
  tries_per_client = [1, 2, 5, 1000][rng.below(4)]

  // With so many parts, no ordered run has a second stale listing.
  parts = 20 + rng.below(60)
  mixes = model.every_mix()
  setup = Setup<Int> { guarantees: mixes[rng.below(mixes.size)], patience, runs: 20, seed }
  _ = setup.check((edit store) => {
    longest = max(longest, wait_for_parts(edit store, parts, tries_per_client))
  })

  // The first try doesn't count for the keys that it showed. Under monotonic_reads, nor do that
  // client's other tries.
  counted_tries = if tries_per_client > patience { 1 } else { tries_per_client }
  expect longest <= (patience + 1) * counted_tries
}
