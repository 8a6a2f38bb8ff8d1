// The model's stories have at most seven writes. This checks a million calls by 20 clients, against
// the rules that are cheap to follow at that size.

import random
import replica { Guarantee, Replica, Setup }

const call_count = 1_000_000
const client_count = 20
const key_count = 1000

data WentBack { client: Text, key: Text, got: Int, had: Int }
data Disagreed { client: Text }
data ReplayDiffered {}
data NeverStale {}

// Each value is the number of the call that put it, so a later one is larger.
fn work(edit store: Replica<Int>) -> List<Int> {
  var rng = random.new(1), known = Map<(Text, Text), Int>(), answers = List<Int>()
  for call in 1..=call_count {
    client = "client {rng.below(client_count)}"
    key = "key {rng.below(key_count)}"
    edit had = known.get_or_insert((client, key), 0)
    if rng.chance(0.3) {
      store.put(client, key, call)
      had = call
    } else {
      got = store.get(client, key) else 0
      if got < had { fail WentBack { client, key, got, had } }
      had = got
      answers.push(got)
    }
  }

  answers
}

fn check_at_size(guarantees: [Guarantee]) {
  setup = Setup<Int> { guarantees }
  var store = setup.start(:erratic(3))
  answers = work(edit store)
  choices = store.choices()
  if choices.is_empty() { fail NeverStale {} }

  var again = setup.start(:replay(choices))
  if work(edit again) != answers { fail ReplayDiffered {} }

  store.settle()
  for index in 0..client_count {
    client = "client {index}"
    if store.list(client, "") != store.contents() { fail Disagreed { client } }
  }
}

fn main() {
  check_at_size([:read_your_writes, :monotonic_reads])
  check_at_size([:causal])
}
