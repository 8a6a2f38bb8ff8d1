// A diagnosis takes a few times what the test stores, plus the values that it reports.
// test/photos.stet measures a built program.

import random
import replica { Diagnosis, Replica, Setup }
import tasks

const photo_size = 100_000
const photo_count = 10

data GaveUp {}

// Reads a photo in one of the ways that can be stale.
fn has_photo(edit store: Replica<Text>, client: Str, key: Str, style: Int) -> Bool {
  match style {
    0 => store.get(client, key) is not none
    1 => store.get_tagged(client, key).value is not none
    else => store.list(client, key).has(key)
  }
}

// Hundreds of reads don't matter. Those of each of the last clients do, so that the searches for
// guarantees and for strong reads meet failures of their own.
fn browse(edit store: Replica<Text>, photo: Str, seed: Int) fails GaveUp {
  var rng = random.new(seed)
  for index in 0..photo_count { store.put("ann", "photos/{index}", photo) }
  for _ in 0..200 {
    key = "photos/{rng.below(photo_count)}"
    _ = has_photo(edit store, "visitor {rng.below(20)}", key, rng.below(3))
  }

  for client in ["ann", "bo"] {
    style = rng.below(3)
    if not has_photo(edit store, client, "photos/{rng.below(photo_count)}", style) {
      fail GaveUp {}
    }
  }
}

test "stale reads that aren't reported don't cost a diagnosis their values" (seed: Int) {
  set_time_limit(120s)
  photo = "x".repeat(photo_size)
  limits = tasks.Limits { memory: 4 * photo_count * photo_size }

  // With two runs, each failure is met with every read as old as it can be.
  expect tasks.isolated(limits: limits, () => {
    Setup<Text> { runs: 2 }.check((edit store) => browse(edit store, photo, seed))
  }) fails Diagnosis { stale_reads: [_], needs: [[:strong]], .. }
}
