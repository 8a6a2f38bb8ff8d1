// Small pieces of logic, each of which leans on the store in its own way.

import random
import ./harness { Harness }
import ./model { Step }
import ./replica { Guarantee, Replica, Setup }
import ./search { Coverage, Outcome }

pub data Broken { why: Text }

pub fn shop(guarantees: [Guarantee]) -> Setup<Int> {
  Setup { guarantees, initial: Map.of_pairs([("tea", 3), ("jam", 5)]) }
}

pub fn save_then_show(edit store: Replica<Int>) fails Broken {
  store.put("ann", "bio", 1)
  if store.get("ann", "bio") != 1 { fail Broken { why: "the edit vanished" } }
}

// Bo waits for Ann's album, and then expects its photo.
pub fn follow_link(edit store: Replica<Int>) fails Broken {
  store.put("ann", "photo", 1)
  store.put("ann", "album", 1)
  while store.get("bo", "album") is none {}
  if store.get("bo", "photo") is none { fail Broken { why: "the link is dead" } }
}

// Bo looks for Ann's job once a second, and gives up after so many tries.
pub fn retry(edit store: Replica<Int>, tries: Int) fails Broken {
  store.put("ann", "job", 1)
  for _ in 0..tries {
    if store.get("bo", "job") is not none { return }
    store.advance(1s)
  }

  fail Broken { why: "the job never came" }
}

// Many reads that may be stale, and that nothing depends on.
pub fn chatter(edit store: Replica<Int>, rounds: Int) {
  for round in 0..rounds {
    store.put("di", "noise/{round % 5}", round)
    _ = store.list("ed", "noise/")
  }
}

// Follows a story in which each value is its own version, and returns all that was read.
pub fn values_seen(edit store: Replica<Int>, story: [Step]) -> List<Int?> {
  var written = Map<Text, Int>(), seen = List<Int?>()
  for step in story {
    match step {
      :put(client, key) => {
        written.increment(key)
        store.put(client, key, written[key])
      }
      :delete(client, key) => {
        written.increment(key)
        store.delete(client, key)
      }
      :put_if(client, key, tag) => if store.put_if(client, key, tag, tag + 1) is not none {
        written.increment(key)
      }
      :delete_if(client, key, tag) => if store.delete_if(client, key, tag) is not none {
        written.increment(key)
      }
      :put_if_missing(client, key) => {
        version = 1 + (written.get(key) else 0)
        if store.put_if_missing(client, key, version) is not none { written.increment(key) }
      }
      :advance => store.advance(1s)
      :settle => store.settle()
      :settle_under(prefix) => store.settle_under(prefix)
      :get(client, key) => seen.push(store.get(client, key))
      :get_tagged(client, key) => seen.push(store.get_tagged(client, key).value)
      :get_strong(client, key) => seen.push(store.get_strong(client, key))
      :get_tagged_strong(client, key) => seen.push(store.get_tagged_strong(client, key).value)
      :list(client, prefix) => seen += values_in(store.list(client, prefix), prefix)
      :list_strong(client, prefix) => seen += values_in(store.list_strong(client, prefix), prefix)
    }
  }

  seen
}

// What a listing says of each of the model's keys under its prefix.
fn values_in(listing: Map<Text, Int>, prefix: Str) -> List<Int?> {
  model.all_keys.filter(key => key.starts_with(prefix)).map(key => listing.get(key))
}

// Fails on about one in eight of a story's runs, which the salt picks with no pattern.
pub fn picky(edit store: Replica<Int>, story: [Step], salt: Int) fails Broken {
  var mixed = salt
  for value in values_seen(edit store, story) {
    var rng = random.new(mixed + (value else -1))
    mixed = rng.below(1_000_000)
  }

  if mixed % 8 == 0 { fail Broken { why: "unlucky {mixed}" } }
}

// A check's search, without the time that a diagnosis takes.
pub fn outcome_of<E>(
  setup: Setup<Int>,
  logic: fn(edit Replica<Int>) fails E,
) -> Outcome<Coverage, E> {
  search.search(Harness.of(setup), logic)
}

pub fn search_passes(setup: Setup<Int>, story: [Step], salt: Int) -> Bool {
  outcome_of(setup, (edit store) => picky(edit store, story, salt)) is :passed(_)
}
