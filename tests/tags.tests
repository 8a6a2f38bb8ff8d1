// Tags, and the writes that are conditional on them.

import replica { Choice, Setup, Tagged }

fn shop() -> Setup<Int> { Setup { initial: Map.of_pairs([("stock", 3)]) } }

test "a tag begins at 0, there or missing, and counts the puts and deletes of its key" {
  var store = Setup<Int> { ..shop(), guarantees: [:strong] }.start()
  expect store.get_tagged("bo", "stock") == Tagged { value: 3, tag: 0 }
  expect store.get_tagged("bo", "price") == Tagged { value: none, tag: 0 }
  store.put("ann", "stock", 3)
  store.delete("ann", "price")
  store.delete("cy", "price")
  expect store.get_tagged("bo", "stock") == Tagged { value: 3, tag: 1 }
  expect store.get_tagged("bo", "price") == Tagged { value: none, tag: 2 }
}

test "a tagged get is counted and replayed among the gets, and a stale value has its own tag" {
  choice = Choice { client: "bo", call: :get, key: "stock", nth: 2, behind: 1 }
  choices: List<Choice> = [choice, Choice { ..choice, nth: 3, behind: 2 }]
  var store = shop().start(:replay(choices))
  store.put("ann", "stock", 7)
  store.put("ann", "stock", 8)
  expect store.get("bo", "stock") == 8
  expect store.get_tagged("bo", "stock") == Tagged { value: 7, tag: 1 }
  expect store.get("bo", "stock") == 3
  expect store.choices() == choices
}
