// Writes among the initial contents. test/fixtures.stet times a check with a large `initial`.

import replica { Coverage, Setup }

data Broken { why: Text }

test "each run begins with the initial contents, whatever the last one wrote among them" {
  set_time_limit(120s)
  initial = Map.of_pairs(List.filled_by(100_000, index => ("fixture/{index}", index)))
  coverage = Setup<Int> { initial }.check((edit store) => {
    if store.list("bo", "fixture/9999").size != 11 { fail Broken { why: "not as it began" } }
    store.delete("ann", "fixture/99990")
    for key in ["fixture/9999x", "fixture/9999y"] { store.put("ann", key, 1) }
    _ = store.list("bo", "fixture/9999")
  })

  expect coverage == Coverage { runs: 8, is_exhaustive: true }
}
