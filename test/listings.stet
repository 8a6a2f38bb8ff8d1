// Checks that a listing's time goes by the keys that it lists, and not by all else in the store.

import replica { Choice, Guarantee, Setup }

const rounds = 5
const listings_per_round = 200

// A store with a thousand times the keys may be a little slower, and the machine may be busy.
const most_slowdown = 20

// The best time for a round of listings of two keys. Their author and their reader have both read
// all of the other keys.
fn time_listings(guarantees: [Guarantee], is_stale: Bool, other_keys: Int) -> Duration {
  choices = List.filled_by(if is_stale { rounds * listings_per_round } else { 0 }, index => {
    Choice { client: "bo", call: :list, key: "inbox/2", nth: index + 1, behind: 1 }
  })

  var store = Setup<Int> { guarantees }.start(:replay(choices))
  for index in 0..other_keys {
    store.put("ann", "other/{index}", index)
    for client in ["ann", "bo"] { _ = store.get(client, "other/{index}") }
  }

  store.put("ann", "inbox/1", 1)
  store.put("ann", "inbox/2", 2)
  var best = 1h
  for _ in 0..rounds {
    start = Clock.monotonic()
    for _ in 0..listings_per_round { _ = store.list("bo", "inbox/") }
    best = min(best, Clock.monotonic() - start)
  }

  best
}

fn is_too_slow(guarantees: [Guarantee], is_stale: Bool) -> Bool {
  small = time_listings(guarantees, is_stale, 50)
  large = time_listings(guarantees, is_stale, 50_000)
  if large <= small * most_slowdown { return false }
  Log.line("{guarantees}, stale: {is_stale}: {small} in a small store, and {large} in a large one")
  true
}

fn main() -> u8 {
  mixes: List<List<Guarantee>> = [
    [],
    [:read_your_writes, :monotonic_reads],
    [:monotonic_reads, :monotonic_writes],
    [:monotonic_reads, :writes_follow_reads],
    [:causal],
    [:consistent_prefix],
    [:staleness_limit(1s)],
    [:strong],
  ]

  // Without monotonic_reads, a stale listing follows its causes from the start, as README.md says.
  fresh_only: List<List<Guarantee>> = [[:monotonic_writes], [:writes_follow_reads]]
  slow_count = mixes.count(mix => is_too_slow(mix, true))
    + (mixes + fresh_only).count(mix => is_too_slow(mix, false))
  if slow_count == 0 { 0 } else { 1 }
}
