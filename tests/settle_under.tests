// Settling only the keys under a prefix. steps.tests has the steps that it takes.

import replica { Choice, Coverage, Diagnosis, Guarantee, Replica, Setup, Tagged }

data Missing { key: Text }

fn order_and_deploy(edit store: Replica<Int>) {
  store.put("ann", "orders/1", 1)
  store.put("ops", "config/rate", 5)
  store.settle_under("config/")
}

// The keys that a client's gets find.
fn found_by(edit store: Replica<Int>, client: Str) -> List<Text> {
  store.contents().keys().filter(key => store.get(client, key) is not none)
}

fn expect_only_settings(edit store: Replica<Int>) {
  store.put("ann", "orders/1", 1)
  store.put("ops", "config/rate", 5)
  store.put("ops", "config/zone", 2)
  store.settle_under("config/")
  expect store.get("bo", "config/rate") == 5 and store.get("bo", "config/zone") == 2
  expect store.get("bo", "orders/1") is none
  expect store.list("bo", "") == Map.of_pairs([("config/rate", 5), ("config/zone", 2)])
}

test "the settings settle while the orders lag, and a replay gives the same answers" {
  var store = Setup<Int> {}.start(:oldest)
  expect_only_settings(edit store)
  choice = Choice { client: "bo", call: :get, key: "orders/1", nth: 1, behind: 1 }
  expect store.choices() == [choice, Choice { ..choice, call: :list }]

  var again = Setup<Int> {}.start(:replay(store.choices()))
  expect_only_settings(edit again)
}

test "deletes and conditional writes settle too, and later writes lag again" {
  var store = Setup<Int> { initial: Map.of_pairs([("config/old", 1)]) }.start(:oldest)
  store.delete("ops", "config/old")
  store.put("ops", "config/rate", 5)
  expect store.put_if("ops", "config/rate", 1, 6) == 2
  store.settle_under("config/")
  expect store.list("bo", "config/") == Map.of_pairs([("config/rate", 6)])

  store.put("ops", "config/rate", 7)
  store.put("ops", "config/new", 8)
  expect store.get_tagged("bo", "config/rate") == Tagged { value: 6, tag: 2 }
  expect store.get("bo", "config/new") is none
}

test "it settles just the keys that begin with the prefix" {
  var store = Setup<Int> {}.start(:oldest)
  for key in ["config", "config/rate", "configs"] { store.put("ops", key, 1) }
  store.settle_under("x")
  expect found_by(edit store, "bo").is_empty()
  store.settle_under("config/")
  expect found_by(edit store, "bo") == ["config/rate"]
  store.settle_under("")
  expect found_by(edit store, "bo") == ["config", "config/rate", "configs"]
}

test "it doesn't move the clock, and the guarantees still hold for other keys" {
  var store = Setup<Int> { guarantees: [:read_your_writes, :staleness_limit(5s)] }.start(:oldest)
  order_and_deploy(edit store)
  expect store.elapsed() == 0s
  expect found_by(edit store, "ann") == ["config/rate", "orders/1"]
  expect found_by(edit store, "bo") == ["config/rate"]
  store.advance(5s)
  expect found_by(edit store, "bo") == ["config/rate", "orders/1"]
}

fn deploy_and_get(edit store: Replica<Int>, needed: [Text]) fails Missing {
  order_and_deploy(edit store)
  found = found_by(edit store, "bo")
  if needed.first_where(key => not found.has(key)) is some(key) { fail Missing { key } }
}

test "a check only tries, and only blames, the reads that can still be stale" {
  expect Setup<Int> {}.check((edit store) => deploy_and_get(edit store, ["config/rate"]))
    == Coverage { runs: 2, is_exhaustive: true }

  both: List<Text> = ["config/rate", "orders/1"]
  expect Setup<Int> {}.check((edit store) => deploy_and_get(edit store, both)) fails Diagnosis {
    stale_reads: [stale],
    strong_reads: [:gets("orders/1")],
    needs: [[:consistent_prefix]],
    ..,
  } and stale.choice == Choice { client: "bo", call: :get, key: "orders/1", nth: 1, behind: 1 }
}

test "a replay can't make a settled write go missing" {
  choice = Choice { client: "bo", call: :get, key: "config/rate", nth: 1, behind: 2 }
  var store = Setup<Int> {}.start(:replay([choice]))
  order_and_deploy(edit store)
  store.put("ops", "config/rate", 6)
  expect store.get("bo", "config/rate") == 5
  expect store.choices() == [Choice { ..choice, behind: 1 }]
}

fn found_after_deploy(guarantees: [Guarantee]) -> List<Text> {
  var store = Setup<Int> { guarantees }.start(:oldest)
  store.put("ann", "read", 1)
  store.put("cy", "unread", 1)
  store.put("ops", "own", 1)
  _ = store.get_strong("ops", "read")
  store.put("ops", "config", 1)
  store.put("ops", "later", 1)
  store.settle_under("config")
  found_by(edit store, "bo")
}

test "a settled write brings what the guarantees say a replica has with it, and no more" {
  expect found_after_deploy([]) == ["config"]
  expect found_after_deploy([:monotonic_writes]) == ["config", "own"]
  expect found_after_deploy([:writes_follow_reads]) == ["config", "read"]
  expect found_after_deploy([:causal]) == ["config", "own", "read"]
  expect found_after_deploy([:consistent_prefix]) == ["config", "own", "read", "unread"]
}

test "so does an overwritten one, even if its key's newest write had already settled as a cause" {
  var store = Setup<Int> { guarantees: [:monotonic_writes] }.start(:oldest)
  store.put("ann", "orders/1", 1)
  store.put("ann", "config/rate", 4)
  store.put("ops", "config/rate", 5)
  store.put("ops", "log", 1)
  store.settle_under("log")
  expect store.get("bo", "config/rate") == 5 and store.get("bo", "orders/1") is none
  store.settle_under("config/")
  expect store.get("bo", "orders/1") == 1
}
