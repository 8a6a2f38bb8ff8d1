// The examples in README.md, which see only what a user would.

import replica { Diagnosis, Replica, Setup }

data EditVanished {}

fn edit_profile(edit store: Replica<Text>) {
  store.put("ann", "bio", "Birdwatcher")
  if store.get("ann", "bio") != "Birdwatcher" { fail EditVanished {} }
}

test "editing a profile is safe on our store" {
  _ = Setup<Text> { guarantees: [:read_your_writes] }.check(edit_profile)
}

test "it wouldn't be on a weaker one" {
  expect Setup<Text> {}.check(edit_profile) fails Diagnosis { needs: [[:read_your_writes]], .. }
}

test "one run, and its replay" {
  setup = Setup<Int> { initial: Map.of_pairs([("stock", 3)]) }
  var store = setup.start()
  store.put("ann", "stock", 2)
  expect store.get("bo", "stock") == 3
  store.settle()
  expect store.get("bo", "stock") == 2

  var again = setup.start(:replay(store.choices()))
  again.put("ann", "stock", 2)
  expect again.get("bo", "stock") == 3
}
