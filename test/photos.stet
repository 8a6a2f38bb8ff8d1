// Checks the peak memory of a diagnosis, where the test stores large values that aren't to blame.

import replica { Replica, Setup }
import unix
import /tests/helpers { diagnosis_of, stale_gets }

data NoIndex {}

fn publish(edit store: Replica<Text>, photo: Str) fails NoIndex {
  for index in 0..50 {
    store.put("ann", "photos/{index}", photo)
    while store.get("bo", "photos/{index}") is none {}
  }

  store.put("ann", "index", "50 photos")
  for _ in 0..3 {
    if store.get("bo", "index") is not none { return }
  }

  fail NoIndex {}
}

fn blames_index(photo: Str) -> Bool {
  found = diagnosis_of(Setup<Text> {}, (edit store) => publish(edit store, photo))
  found.choices() == stale_gets("bo", "index", 1, 3)
}

fn main() -> u8 {
  for (photo_size, most_megabytes) in [(100_000, 100), (1_000_000, 500)] {
    if not blames_index("x".repeat(photo_size)) {
      Log.line("with photos of {photo_size} bytes, the three gets of the index weren't blamed")
      return 1
    }

    :ok(_, _, peak) = Process.resource_usage() else panic("the peak memory is unknown")
    if peak >= most_megabytes * 1_000_000 {
      Log.line("with photos of {photo_size} bytes, memory peaked at {peak / 1_000_000} MB")
      return 1
    }
  }

  0
}
