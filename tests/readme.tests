// The examples in README.md, which see only what a user would.

import replica { Diagnosis, Replica, Setup }

data EditVanished {}

// Ann saves her bio, and expects to see it on the next page.
fn edit_profile(edit store: Replica<Text>) {
  store.put("ann", "bio", "Birdwatcher")
  if store.get("ann", "bio") != "Birdwatcher" { fail EditVanished {} }
}

test "editing a profile is safe on our store" {
  coverage = Setup<Text> { guarantees: [:read_your_writes] }.check(edit_profile)
  expect coverage.is_exhaustive
}

test "it wouldn't be on a weaker one" {
  report = """
    Failed with EditVanished
    Stale reads that mattered:
      ann's get 1 of "bio" gave nothing instead of "Birdwatcher". It missed a write by ann just before.
    With each stronger guarantee:
      read_your_writes         helps
      monotonic_reads          still fails
      monotonic_writes         still fails
      writes_follow_reads      still fails
      consistent_prefix        still fails
      causal                   helps
      strong                   helps
    It appears to need read_your_writes.
    Or else make these reads strong: gets of "bio".
    """

  expect Setup<Text> {}.check(edit_profile) fails Diagnosis(found) and "{found}" == report
  expect Setup<Text> {}.check(edit_profile) fails Diagnosis { needs: [[:read_your_writes]], .. }
}

test "one run, and its replay" {
  setup = Setup<Int> { initial: Map.of_pairs([("stock", 3)]) }
  var store = setup.start()
  store.put("ann", "stock", 2)
  expect store.get("bo", "stock") == 3
  store.settle()
  expect store.get("bo", "stock") == 2

  var again = setup.start(:replay(store.choices()))
  again.put("ann", "stock", 2)
  expect again.get("bo", "stock") == 3
}

test "a deploy waits for its settings, while orders still lag" {
  var store = Setup<Int> {}.start()
  store.put("ann", "orders/1", 20)
  store.put("ops", "config/rate", 5)
  store.settle_under("config/")
  expect store.get("bo", "config/rate") == 5
  expect store.get("bo", "orders/1") is none
}

data LostUpdate {}

fn add_one(edit store: Replica<Int>, client: Str) {
  store.put(client, "n", 1 + (store.get(client, "n") else 0))
}

fn add_one_safely(edit store: Replica<Int>, client: Str) {
  loop {
    got = store.get_tagged(client, "n")
    if store.put_if(client, "n", got.tag, 1 + (got.value else 0)) is not none { return }
  }
}

fn count_to_two(edit store: Replica<Int>, add: fn(edit Replica<Int>, Str)) {
  for client in ["ann", "bo"] { add(edit store, client) }
  if store.contents().get("n") != 2 { fail LostUpdate {} }
}

test "a counter loses an update, until its write is conditional" {
  expect Setup<Int> {}.check((edit store) => count_to_two(edit store, add_one)) fails Diagnosis {
    needs: [[:strong]],
    strong_reads: [:gets("n")],
    ..,
  }

  _ = Setup<Int> {}.check((edit store) => count_to_two(edit store, add_one_safely))
}
