// Tags, and the writes that are conditional on them.

import replica { Choice, Diagnosis, Replica, Setup, Store, Strategy, Tagged }
import tasks

data GaveUp {}
data LostUpdate {}

fn shop() -> Setup<Int> { Setup { initial: Map.of_pairs([("stock", 3)]) } }

test "a tag begins at 0, there or missing, and counts the puts and deletes of its key" {
  var store = Setup<Int> { ..shop(), guarantees: [:strong] }.start()
  expect store.get_tagged("bo", "stock") == Tagged { value: 3, tag: 0 }
  expect store.get_tagged("bo", "price") == Tagged { value: none, tag: 0 }
  store.put("ann", "stock", 3)
  store.delete("ann", "price")
  store.delete("cy", "price")
  expect store.get_tagged("bo", "stock") == Tagged { value: 3, tag: 1 }
  expect store.get_tagged("bo", "price") == Tagged { value: none, tag: 2 }
}

test "a tagged get is counted and replayed among the gets, and a stale value has its own tag" {
  choice = Choice { client: "bo", call: :get, key: "stock", nth: 2, behind: 1 }
  choices: List<Choice> = [choice, Choice { ..choice, nth: 3, behind: 2 }]
  var store = shop().start(:replay(choices))
  store.put("ann", "stock", 7)
  store.put("ann", "stock", 8)
  expect store.get("bo", "stock") == 8
  expect store.get_tagged("bo", "stock") == Tagged { value: 7, tag: 1 }
  expect store.get("bo", "stock") == 3
  expect store.choices() == choices
}

test "a put_if goes through with the newest tag alone, even if the value is back to what it was" {
  var store = shop().start(:oldest)
  expect store.put_if("ann", "stock", 0, 2) == 1
  expect store.get_tagged("bo", "stock") == Tagged { value: 3, tag: 0 }
  for tag in [0, 2, -1, Int.min_value(), Int.max_value()] {
    expect store.put_if("bo", "stock", tag, 9) is none
  }

  store.put("ann", "stock", 3)
  expect store.put_if("bo", "stock", 0, 9) is none
  expect store.get_tagged_strong("bo", "stock") == Tagged { value: 3, tag: 2 }
}

test "a lock can be taken again once it's deleted, and a refusal isn't a read" {
  var store = Setup<Text> { guarantees: [:causal] }.start(:oldest)
  expect store.put_if_missing("ann", "lock", "ann's") == 1
  expect store.put_if_missing("bo", "lock", "bo's") is none
  expect store.get("bo", "lock") is none
  expect store.delete_if("ann", "lock", 1) == 2
  expect store.put_if_missing("bo", "lock", "bo's") == 3
  expect store.delete_if("ann", "lock", 1) is none
  expect store.contents() == Map.of_pairs([("lock", "bo's")])
}

test "a key that's there from the start isn't missing, though its tag is 0" {
  var store = shop().start()
  expect store.put_if_missing("ann", "stock", 9) is none
  expect store.delete_if("ann", "price", 0) == 1 and store.put_if("ann", "size", 0, 5) == 1
  expect store.contents() == Map.of_pairs([("size", 5), ("stock", 3)])
}

// Three workers in turn add one to a counter. Each takes a new name after so many tries.
fn count_to_three(edit store: Replica<Int>, tries_per_client: Int, most_refusals: Int?) {
  for worker in 0..3 {
    var refusals = 0
    loop {
      client = "worker {worker}/{refusals / tries_per_client}"
      got = store.get_tagged(client, "n")
      if store.put_if(client, "n", got.tag, 1 + (got.value else 0)) is not none { break }
      refusals += 1
      if refusals == most_refusals { fail GaveUp {} }
    }
  }

  if store.contents().get("n") != 3 { fail LostUpdate {} }
}

test "a counter that tries until it goes through is safe, whichever clients it asks as" {
  set_time_limit(120s)
  tries_per_client = each(1, 3, 1_000_000)
  coverage = Setup<Int> {}.check((edit store) => count_to_three(edit store, tries_per_client, none))
  expect coverage.runs == 1000
}

test "such a loop ends with the store's patience" {
  var store = Setup<Int> { patience: 7 }.start(:oldest)
  count_to_three(edit store, each(1, 1_000_000), none)

  // The first worker has no write to miss.
  expect store.choices().size == 2 * 7
}

test "a counter that gives up at its third refusal is blamed on three stale reads" {
  expect Setup<Int> {}.check(
    (edit store) => count_to_three(edit store, 1_000_000, 3)
  ) fails Diagnosis { stale_reads: [_, _, _], strong_reads: [:gets("n")], .. }
}

test "tasks that race to add to a counter each get a tag of their own" (seed: Int) {
  var store = Setup<Int> { patience: 3 }.start(each(Strategy.oldest, :erratic(seed)))
  with Store = edit store {
    simulate(only: [], () => {
      tags = tasks.map(["ann", "bo", "cy"], client => {
        loop {
          got = Store<Int>.get_tagged(client, "n")
          _ = tasks.yield_now()
          count = 1 + (got.value else 0)
          if Store<Int>.put_if(client, "n", got.tag, count) is some(tag) { return tag }
        }
      })

      expect tags.sorted() == [1, 2, 3]
    })
  }

  expect store.contents().get("n") == 3
}
