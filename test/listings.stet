// Checks that a listing's time goes by the keys that it lists, and not by all else in the store.

import replica { Guarantee, Setup }

// A store with a thousand times the keys may be a little slower, and the machine may be busy.
const most_slowdown = 20

data TooSlow { guarantees: List<Guarantee>, small: Duration, large: Duration }

// The best time for many listings of two keys, by a client that has read all of the others.
fn time_listings(guarantees: [Guarantee], other_keys: Int) -> Duration {
  var store = Setup<Int> { guarantees }.start(:replay([]))
  for index in 0..other_keys {
    store.put("ann", "other/{index}", index)
    _ = store.get("bo", "other/{index}")
  }

  store.put("ann", "inbox/1", 1)
  store.put("ann", "inbox/2", 2)
  var best = 1h
  for _ in 0..5 {
    start = Clock.monotonic()
    for _ in 0..200 { _ = store.list("bo", "inbox/") }
    best = min(best, Clock.monotonic() - start)
  }

  best
}

fn check_speed(guarantees: [Guarantee]) {
  small = time_listings(guarantees, 50)
  large = time_listings(guarantees, 50_000)
  if large > small * most_slowdown { fail TooSlow { guarantees, small, large } }
}

fn main() { check_speed([]) }
