import random
import ./model { Step }
import ./replica { Coverage, Diagnosis, Setup, Trial }
import ./samples { Broken, search_passes }
import ./tests/helpers { diagnosis_of }

fn count_to_fifty(edit store: Replica<Int>, is_strong: Bool) fails Broken {
  for index in 0..50 {
    worker = "worker {index}"
    count = if is_strong { store.get_strong(worker, "n") } else { store.get(worker, "n") }
    store.put(worker, "n", 1 + (count else 0))
    store.put(worker, "log", index)
  }

  _ = store.get("audit", "log")
  if store.contents()["n"] != 50 { fail Broken { why: "an update was lost" } }
}

test "one entry stands for every client's gets, and a harmless read isn't named" {
  found = diagnosis_of(Setup<Int> {}, (edit store) => count_to_fifty(edit store, false))
  expect found.needs == [[:strong]]
  expect "{found}".ends_with("\nOr else make these reads strong: gets of \"n\".")
  expect Setup<Int> {}.check((edit store) => count_to_fifty(edit store, true))
    == Coverage { runs: 51, is_exhaustive: true }
}

// Returns whether the listing lacked anything, and whether the get did.
fn load(edit store: Replica<Int>) -> (Bool, Bool) {
  for key in ["out/1", "out/2", "schema"] { store.put("job", key, 1) }
  (store.list("loader", "out/").size < 2, store.get("loader", "schema") is none)
}

test "the list covers a failure that isn't the one reported" {
  found = diagnosis_of(Setup<Int> {}, (edit store) => {
    if load(edit store) != (false, false) { fail Broken { why: "something is missing" } }
  })

  expect found.stale_reads.size == 1
  expect "{found}".ends_with(
    `Or else make these reads strong: listings of "out/", gets of "schema".`
  )
}

test "a failure that takes two stale reads needs only one made strong" {
  found = diagnosis_of(Setup<Int> {}, (edit store) => {
    if load(edit store) == (true, true) { fail Broken { why: "both are missing" } }
  })

  expect found.strong_reads == [:listings("out/")]
}

// Ann puts so many keys, in reverse order, and Bo gets each.
fn count_missing(edit store: Replica<Int>, keys: Int) -> Int {
  var missing = 0
  for index in reverse 0..keys { store.put("ann", "key/{index}", 1) }
  for index in reverse 0..keys {
    if store.get("bo", "key/{index}") is none { missing += 1 }
  }

  missing
}

fn expect_every_key(edit store: Replica<Int>, keys: Int) fails Broken {
  if count_missing(edit store, keys) > 0 { fail Broken { why: "a key is missing" } }
}

test "the list may have ten entries, in order of key, but not eleven" {
  expect diagnosis_of(Setup<Int> {}, (edit store) => expect_every_key(edit store, 10)).strong_reads
    == List.filled_by(10, index => ReadGroup.gets("key/{index}"))
  found = diagnosis_of(Setup<Int> {}, (edit store) => expect_every_key(edit store, 11))
  expect found.strong_reads == []
  expect "{found}".ends_with("\nNo set of up to ten strong reads was found to help.")
}

test "a failure with more than ten stale keys may need just one of them" {
  found = diagnosis_of(Setup<Int> {}, (edit store) => {
    if count_missing(edit store, 12) == 12 { fail Broken { why: "every key is missing" } }
  })

  expect found.stale_reads.size == 12 and found.strong_reads.size == 1
}

test "a read that many failures share takes the place of their other reads" {
  found = diagnosis_of(Setup<Int> {}, (edit store) => {
    store.put("ann", "spare", 1)
    if count_missing(edit store, 15) > 0 and store.get("bo", "spare") is none {
      fail Broken { why: "nothing to fall back on" }
    }
  })

  expect found.strong_reads == [:gets("spare")]
}

test "each exact prefix has an entry of its own, and gets come first in a tie" {
  found = diagnosis_of(Setup<Int> {}, (edit store) => {
    store.put("ann", "job", 1)
    _ = store.list("bo", "jo")
    for prefix in ["job", "", "j"] {
      if store.list("bo", prefix).is_empty() { fail Broken { why: "not listed" } }
    }

    if store.get_tagged("bo", "job").tag == 0 { fail Broken { why: "not got" } }
  })

  expect found.strong_reads == [:listings(""), :listings("j"), :gets("job"), :listings("job")]
}

test "a stale listing is known by its own prefix, whatever was listed before it" {
  found = diagnosis_of(Setup<Int> { initial: Map.of_pairs([("config/rate", 5)]) }, (edit store) => {
    store.put("ann", "jobs/1", 1)
    for prefix in ["config/", "none/", ""] { _ = store.list("bo", prefix) }
    if store.list("bo", "jobs/").is_empty() { fail Broken { why: "no jobs" } }
  })

  expect found.choices() == [Choice { client: "bo", call: :list, key: "jobs/1", nth: 2, behind: 1 }]
  expect found.trials.has(Trial { guarantee: :monotonic_reads, effect: :fails_another_way })
  expect found.strong_reads == [:listings("jobs/")]
}

// The story as its author would rewrite it, with the strong calls themselves.
fn mended(story: [Step], strong: [ReadGroup]) -> List<Step> {
  story.map(step => match step {
    :get(client, key) if strong.has(:gets(key)) => Step.get_strong(client, key)
    :get_tagged(client, key) if strong.has(:gets(key)) => :get_tagged_strong(client, key)
    :list(client, prefix) if strong.has(:listings(prefix)) => :list_strong(client, prefix)
    else => step
  })
}

// These stories are short enough for every search to be exhaustive, and have only five groups.
test "logic that's mended as the list says passes, and fails with any entry left out" (seed: Int) {
  set_time_limit(120s)
  var rng = random.new(seed)
  for guarantees in model.every_mix().filter(_ => rng.chance(0.2)) {
    story = model.story(edit rng, 10)
    salt = rng.below(1_000_000)
    setup = Setup<Int> { guarantees, initial: model.initial, runs: 1_000_000 }
    _ = setup.check((edit store) => samples.picky(edit store, story, salt)) catch Diagnosis(found) {
      strong = found.strong_reads
      expect strong.is_empty() == found.stale_reads.is_empty()
      expect search_passes(setup, mended(story, strong), salt) == not strong.is_empty()
      for group in strong {
        expect not search_passes(setup, mended(story, strong.filter(other => other != group)), salt)
      }

      continue
    }
  }
}

test "the list stops a failure that was only met under a stronger guarantee" {
  expect Setup<Int> { runs: 20 }.check((edit store) => {
    samples.save_then_show(edit store)

    // Without read_your_writes, these use up the ordered runs.
    store.put("ann", "draft", 1)
    for _ in 0..50 { _ = store.get("ann", "draft") }

    for count in 1..=1000 { store.put("ann", "count", count) }
    if store.get("bo", "count") == 998 { fail Broken { why: "two behind" } }
  }) fails Diagnosis { strong_reads: [:gets("bio"), :gets("count")], .. }
}

test "but not one that can't happen under the guarantees that were chosen" {
  found = diagnosis_of(Setup<Int> {}, (edit store) => {
    samples.save_then_show(edit store)
    if not store.guarantees().is_empty() { samples.retry(edit store, 1) }
  })

  expect found.strong_reads == [:gets("bio")]
}

test "a read that only matters under a stronger guarantee doesn't use up one of the ten" {
  found = diagnosis_of(Setup<Int> {}, (edit store) => {
    samples.save_then_show(edit store)
    for index in 0..9 { store.put("ann", "key/{index}", 1) }

    // Under monotonic_reads, this has to be stale for a get to be.
    _ = store.list("bo", "")
    for index in 0..9 {
      if store.get("bo", "key/{index}") is none { fail Broken { why: "a key is missing" } }
    }
  })

  expect found.strong_reads.size == 10
}

// Each answer decides the next read, and whether the run fails. Returns the groups that were stale,
// if it does.
fn roam(edit store: Replica<Int>, salt: Int, strong: [ReadGroup]) -> Set<ReadGroup>? {
  var rng = random.new(salt), stale = Set<ReadGroup>()
  for round in 1..=10 {
    store.put(model.clients[rng.below(3)], model.all_keys[rng.below(3)], round)
    client = model.clients[rng.below(3)]
    name = ["", "a", "a/1", "a/2", "b"][rng.below(5)]
    group: ReadGroup = if rng.chance(0.5) { :gets(name) } else { :listings(name) }
    earlier = store.choices().size
    answer = match (group, strong.has(group)) {
      (:gets(_), false) => store.get(client, name) else 0
      (:gets(_), true) => store.get_strong(client, name) else 0
      (:listings(_), false) => store.list(client, name).values().sum()
      (:listings(_), true) => store.list_strong(client, name).values().sum()
    }

    if store.choices().size > earlier { stale.add(group) }
    rng = random.new(rng.below(1_000_000) + answer)
  }

  if not stale.is_empty() and rng.chance(0.15) { stale } else { none }
}

// With so few runs, some searches miss failures that others find.
test "the list stops every run that was seen to fail, and each entry alone stops one" (seed: Int) {
  set_time_limit(120s)
  setup = Setup<Int> { runs: 8, seed }
  var failures = List<Set<ReadGroup>>()
  _ = setup.check((edit store) => {
    if roam(edit store, seed, []) is some(stale) {
      failures.push(stale)
      fail Broken { why: "unlucky" }
    }
  }) catch Diagnosis(found) {
    strong = Set.of(found.strong_reads)
    expect failures.all(stale => stale.has_any(strong))
    for group in strong {
      expect failures.any(stale => stale.intersection(strong).keys() == [group])
    }

    _ = setup.check((edit store) => { expect roam(edit store, seed, found.strong_reads) is none })
    return
  }
}
