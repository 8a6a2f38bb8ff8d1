// Writes among the initial contents. test/fixtures.stet times a check with a large `initial`.

import replica { Coverage, Replica, Setup }
import ./panics { runs_out_of_steps }

data Broken { why: Text }

test "each run begins with the initial contents, whatever the last one wrote among them" {
  set_time_limit(120s)
  initial = Map.of_pairs(List.filled_by(100_000, index => ("fixture/{index}", index)))
  coverage = Setup<Int> { initial }.check((edit store) => {
    if store.list("bo", "fixture/9999").size != 11 { fail Broken { why: "not as it began" } }
    store.delete("ann", "fixture/99990")
    for key in ["fixture/9999x", "fixture/9999y"] { store.put("ann", key, 1) }
    _ = store.list("bo", "fixture/9999")
  })

  expect coverage == Coverage { runs: 8, is_exhaustive: true }
}

// Takes ten steps.
fn after_stale_listing(max_steps: Int) -> Replica<Int> {
  var store = Setup<Int> { initial: Map.of_pairs([("d", 4), ("b", 2)]), max_steps }.start(:oldest)
  for (key, value) in [("e", 5), ("a", 1), ("b", 20), ("c", 3)] { store.put("ann", key, value) }
  store.delete("ann", "d")
  expect store.list("bo", "") == Map.of_pairs([("b", 2), ("d", 4)])
  expect store.choices().map(choice => choice.key) == ["a", "b", "c", "d", "e"]
  store
}

test "a listing reads initial and written keys in one order, with one step for each" {
  var store = after_stale_listing(max_steps: 15)
  listing = store.list_strong("bo", "")
  expect listing.keys() == ["a", "b", "c", "e"] and listing.values() == [1, 20, 3, 5]

  short = after_stale_listing(max_steps: 14)
  expect runs_out_of_steps(() => {
    var spent = copy short
    _ = spent.list_strong("bo", "")
  })
}
