// The reads that always answer with the newest.

import random
import replica { Choice, Coverage, Diagnosis, Guarantee, Replica, Setup, Store, Strategy }

data Missing {}

type Style = get | get_tagged | list

fn read_strongly(edit store: Replica<Int>, style: Style, client: Str, key: Str) -> Int? {
  match style {
    :get => store.get_strong(client, key)
    :get_tagged => store.get_tagged_strong(client, key).value
    :list => store.list_strong(client, key).get(key)
  }
}

fn after_bo_found_post(guarantees: [Guarantee], style: Style) -> Replica<Int> {
  var store = Setup<Int> { guarantees }.start(:oldest)
  store.put("ann", "photo", 1)
  store.put("ann", "post", 2)
  expect read_strongly(edit store, style, "bo", "post") == 2
  store
}

test "a strong read settles nothing, and isn't counted or chosen" {
  var store = after_bo_found_post([], each(Style.all))
  choice = Choice { client: "bo", call: :get, key: "post", nth: 1, behind: 1 }
  expect store.get("bo", "post") is none and store.choices() == [choice]
  expect store.list("bo", "post").is_empty()
  expect store.choices() == [choice, Choice { ..choice, call: :list }]
}

test "its client has read what it showed, with all that the guarantees make of that" {
  var store = after_bo_found_post([:monotonic_reads, :monotonic_writes], each(Style.all))
  expect store.get("bo", "photo") == 1 and store.get("bo", "post") == 2
  expect store.get("cy", "photo") is none and store.get("cy", "post") is none
}

test "that goes for a deletion too" {
  setup = Setup<Int> { guarantees: [:monotonic_reads], initial: Map.of_pairs([("post", 1)]) }
  var store = setup.start(:oldest)
  store.delete("ann", "post")
  expect read_strongly(edit store, each(Style.all), "bo", "post") is none
  expect store.get("bo", "post") is none and store.get("cy", "post") == 1
}

// With so little patience, using it up or ceasing to be new to a key would soon show.
test "with no guarantees, strong reads change no other answer" (seed: Int) {
  var rng = random.new(seed)
  var plain = Setup<Int> { patience: 2 }.start(each(Strategy.oldest, :erratic(seed)))
  var mixed = copy plain
  for round in 0..40 {
    key = "key {rng.below(2)}"
    plain.put("ann", key, round)
    mixed.put("ann", key, round)
    expect read_strongly(edit mixed, Style.all[rng.below(3)], "{rng.below(12)}", key) == round
    client = "{rng.below(12)}"
    expect mixed.get(client, key) == plain.get(client, key)
    if rng.chance(0.3) { expect mixed.list(client, "") == plain.list(client, "") }
  }

  expect mixed.choices() == plain.choices()
}

fn claim_name(edit store: Replica<Text>, is_strong: Bool) fails Missing {
  for client in ["ann", "bo"] {
    if store.put_if_missing(client, "name", client) is not none { continue }
    owner = if is_strong { store.get_strong(client, "name") } else { store.get(client, "name") }
    if owner is none { fail Missing {} }
  }
}

test "even under causal, it takes a strong read to see who got a name first" {
  setup = Setup<Text> { guarantees: [:causal] }
  expect setup.check((edit store) => claim_name(edit store, false)) fails Diagnosis {
    stale_reads: [stale],
    ..,
  } and stale.choice == Choice { client: "bo", call: :get, key: "name", nth: 1, behind: 1 }

  expect setup.check((edit store) => claim_name(edit store, true))
    == Coverage { runs: 1, is_exhaustive: true }
}

test "strong reads don't count toward the tenth of runs" {
  var seen = List<(Int, Int?)>()
  _ = Setup<Int> { runs: 20 }.check((edit store) => {
    for index in 0..30 { store.put("job", "part/{index}", index) }
    store.put("job", "schema", 1)
    for style in Style.all { _ = read_strongly(edit store, style, "audit", "schema") }
    seen.push((store.list("loader", "part/").size, store.get("loader", "schema")))
  })

  // The listing and the get are each tried at their oldest, right after the ordered runs.
  expect seen[10] == (0, 1) and seen[11] == (30, none)
}

fn use_through_port<V: Owned + Copy + Equal>(value: V) {
  var store = Setup<V> {}.start(:oldest)
  with Store = edit store {
    expect Store<V>.put_if_missing("ann", "key", value) == 1
    expect Store<V>.put_if_missing("bo", "key", value) is none
    expect Store<V>.put_if("ann", "key", 1, value) == 2
    stale = Store<V>.get_tagged("bo", "key")
    expect stale.value is none and stale.tag == 0
    newest = Store<V>.get_tagged_strong("bo", "key")
    expect newest.value == some(value) and newest.tag == 2
    expect Store<V>.get_strong("bo", "key") == some(value)
    expect Store<V>.list_strong("bo", "").values() == [value]
    expect Store<V>.delete_if("bo", "key", 2) == 3
    expect Store<V>.get_strong("bo", "key") is none
  }
}

test "the port has the tagged, conditional and strong calls, even for a value that's optional" {
  use_through_port<Int>(1)
  use_through_port<Text>("tea")
  use_through_port<Int?>(none)
  use_through_port<Text?>("tea")
  use_through_port<(Text, F64)>(("tea", 0.5))
  use_through_port<List<u8>>([])
  use_through_port<Missing>(Missing {})
  use_through_port<()>(())
}
