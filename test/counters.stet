// Checks tags, conditional writes and strong reads on a store that takes all of its default steps.

import random
import replica { Guarantee, Setup }

// Each try takes three steps.
const try_count = 1_000_000
const client_count = 20
const key_count = 1000

data WrongOutcome { key: Text, tag: Int }
data LostUpdate { key: Text }
data NeverRefused {}

fn check_at_size(guarantees: [Guarantee]) {
  var store = Setup<Int> { guarantees }.start(:erratic(3))
  var rng = random.new(1), counts = Map<Text, Int>()
  for _ in 0..try_count {
    client = "client {rng.below(client_count)}"
    key = "key {rng.below(key_count)}"
    edit count = counts.get_or_insert(key, 0)
    got = store.get_tagged(client, key)
    went_through = store.put_if(client, key, got.tag, 1 + (got.value else 0)) is not none
    if went_through != (got.tag == count) { fail WrongOutcome { key, tag: got.tag } }
    if went_through { count += 1 }
    if store.get_strong("audit", key) != count { fail LostUpdate { key } }
  }

  if counts.values().sum() == try_count { fail NeverRefused {} }
}

fn main() {
  check_at_size([])
  check_at_size([:causal])
}
