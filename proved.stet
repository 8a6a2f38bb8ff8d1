// This file is only here for its proofs, and the package's users can't import it. Each law makes
// a user's calls and looks only at their answers, so it would also catch a mistake in the record,
// or in the definitions that the other claims rest on.

import ./replica { Replica, Setup, Span, Strategy }

pub type Step<V: Owned + Copy> =
  | put(Text, Text, V)
  | delete(Text, Text)
  | get(Text, Text)
  | list(Text, Text)
  | get_tagged(Text, Text)
  | put_if(Text, Text, Int, V)
  | delete_if(Text, Text, Int)
  | put_if_missing(Text, Text, V)
  | get_strong(Text, Text)
  | get_tagged_strong(Text, Text)
  | list_strong(Text, Text)
  | advance(Span)
  | settle
  | settle_under(Text)

// Makes any calls by any clients, apart from writes to the keys that a law is about.
fn meanwhile<V: Owned + Copy>(edit store: Replica<V>, steps: [Step<V>], spared: [Text]) {
  claim store.continues(old store)
  claim every key in spared { newest(store, key) == newest(old store, key) }

  for step in steps {
    invariant store.continues(old store)
    invariant every key in spared { newest(store, key) == newest(old store, key) }

    match step {
      :put(client, key, value) => if not spared.has(key) { store.put(client, key, value) }
      :delete(client, key) => if not spared.has(key) { store.delete(client, key) }
      :get(client, key) => _ = store.get(client, key)
      :list(client, prefix) => _ = store.list(client, prefix)
      :get_tagged(client, key) => _ = store.get_tagged(client, key)
      :put_if(client, key, tag, value) => if not spared.has(key) {
        _ = store.put_if(client, key, tag, value)
      }
      :delete_if(client, key, tag) => if not spared.has(key) {
        _ = store.delete_if(client, key, tag)
      }
      :put_if_missing(client, key, value) => if not spared.has(key) {
        _ = store.put_if_missing(client, key, value)
      }
      :get_strong(client, key) => _ = store.get_strong(client, key)
      :get_tagged_strong(client, key) => _ = store.get_tagged_strong(client, key)
      :list_strong(client, prefix) => _ = store.list_strong(client, prefix)
      :advance(span) => store.advance(span)
      :settle => store.settle()
      :settle_under(prefix) => store.settle_under(prefix)
    }
  }
}

spec fn newest<V: Owned + Copy>(store: Replica<V>, key: Str) -> Int {
  store.tracker.history.newest(key)
}

// A generic function is only proved for the types that it's used with, so this makes every call for
// both. Where the demo makes a call too, `--list-claims` names only the demo's type.
pub fn use_every_call(
  texts: Setup<Text>,
  text_steps: [Step<Text>],
  ints: Setup<Int>,
  int_steps: [Step<Int>],
) -> (Map<Text, Text>, Map<Text, Int>) {
  (contents_after(texts, text_steps), contents_after(ints, int_steps))
}

fn contents_after<V: Owned + Copy>(setup: Setup<V>, steps: [Step<V>]) -> Map<Text, V> {
  var store = setup.start()
  meanwhile(edit store, steps, [])
  store.contents()
}

// Any store, and any calls to make before, between and after a law's own.
pub data Scene { setup: Setup<Int>, strategy: Strategy, gaps: [List<Step<Int>>; 5] }

// Whether the write at a position is the only one to its key.
spec fn is_only_write(store: Replica<Int>, position: Int, key: Str, value: Int?) -> Bool {
  newest(store, key) == 1
    and store.newest_value(key) == value
    and store.tracker.history.writes.get(position) is some(write)
    and write.key == key
    and write.version == 1
}

// Whether a client was shown the write at a position, before there were more than so many writes.
spec fn was_shown(store: Replica<Int>, client: Str, position: Int, write_count: Int) -> Bool {
  any sighting in store.tracker.sightings {
    sighting.client == client
      and sighting.position == position
      and sighting.write_count <= write_count
  }
}

pub fn own_write_is_seen(scene: Scene, client: Text, key: Text, value: Int) -> Bool {
  require scene.setup.guarantees.has(:read_your_writes)
  claim result

  var store = scene.setup.start(scene.strategy)
  meanwhile(edit store, scene.gaps[0], [])
  store.put(client, key, value)
  meanwhile(edit store, scene.gaps[1], [key])
  store.get(client, key) == value
}

pub fn old_enough_write_is_seen(scene: Scene, limit: Span, key: Text, value: Int) -> Bool {
  require scene.setup.guarantees.has(:staleness_limit(limit))
  claim result

  var store = scene.setup.start(scene.strategy)
  meanwhile(edit store, scene.gaps[0], [])
  store.put("ann", key, value)
  meanwhile(edit store, scene.gaps[1], [key])
  store.advance(limit)
  store.get("bo", key) == value
}

pub fn strong_store_is_never_stale(scene: Scene, client: Text, key: Text) -> Bool {
  require scene.setup.guarantees.has(:strong)
  claim result

  var store = scene.setup.start(scene.strategy)
  meanwhile(edit store, scene.gaps[0], [])
  contents = store.contents()
  prove if newest(store, key) > 0 {
    store.tracker.must_see(client, store.tracker.history.position_of(key, newest(store, key)))
  }

  store.get(client, key) == contents.get(key)
}

// The key is there at first, and a listing has shown that it's gone.
pub fn deleted_key_stays_gone(scene: Scene, key: Text) -> Bool {
  require scene.setup.guarantees.has(:monotonic_reads) and scene.setup.initial.has(key)
  claim result

  var store = scene.setup.start(scene.strategy)
  meanwhile(edit store, scene.gaps[0], [key])
  spec deletion = store.tracker.history.writes.size
  store.delete("ann", key)
  meanwhile(edit store, scene.gaps[1], [key])

  // Only the deletion can keep the key out of a listing.
  prove is_only_write(store, deletion, key, none) and store.held(key, 0) is not none
  if store.list("bo", "").has(key) { return true }
  spec seen_by = store.tracker.history.writes.size
  prove was_shown(store, "bo", deletion, seen_by)
  meanwhile(edit store, scene.gaps[2], [key])

  // It's still the key's newest write, and Bo has still read it.
  prove is_only_write(store, deletion, key, none) and was_shown(store, "bo", deletion, seen_by)
  prove store.tracker.must_see("bo", deletion)
  store.get("bo", key) is none
}

// Bo replies to Ann's question. Cy, who has seen the reply, can then see the question.
pub fn reply_never_comes_without_its_question(scene: Scene) -> Bool {
  require scene.setup.guarantees.has(:causal)
  require not scene.setup.initial.has("question") and not scene.setup.initial.has("reply")
  claim result

  var store = scene.setup.start(scene.strategy)
  meanwhile(edit store, scene.gaps[0], ["question", "reply"])
  spec question = store.tracker.history.writes.size
  if not is_heard(edit store, "ann", "bo", "question", 1, "reply", scene.gaps[1], scene.gaps[2]) {
    return true
  }

  spec reply = store.tracker.history.writes.size
  if not is_heard(edit store, "bo", "cy", "reply", 2, "question", scene.gaps[3], scene.gaps[4]) {
    return true
  }

  prove was_shown(store, "bo", question, reply) and is_only_write(store, question, "question", 1)
  prove store.tracker.must_precede(question, reply) and store.tracker.must_see("cy", reply)
  prove store.tracker.must_see("cy", question)
  store.get("cy", "question") == 1
}

// One client puts a new key, and this returns whether another's get finds it. The calls before and
// after that get write neither that key nor the spared one.
fn is_heard(
  edit store: Replica<Int>,
  author: Str,
  reader: Str,
  key: Text,
  value: Int,
  spared: Text,
  before: [Step<Int>],
  after: [Step<Int>],
) -> Bool {
  spec position = old store.tracker.history.writes.size

  proved require key != spared and newest(store, key) == 0 and store.held(key, 0) is none
  claim store.continues(old store) and newest(store, spared) == newest(old store, spared)
  claim is_only_write(store, position, key, value)
    and store.tracker.history.writes[position].client == author
  claim if result {
    was_shown(store, reader, position, store.tracker.history.writes.size)
  }

  store.put(author, key, value)
  meanwhile(edit store, before, [key, spared])
  prove is_only_write(store, position, key, value) and store.held(key, 0) is none
  if store.get(reader, key) is none { return false }
  prove was_shown(store, reader, position, store.tracker.history.writes.size)
  meanwhile(edit store, after, [key, spared])
  true
}

// After a settle, one client's get and another's listing both give what the contents were before.
pub fn clients_agree_once_settled(
  edit store: Replica<Int>,
  getter: Str,
  lister: Str,
  key: Str,
) -> Bool {
  claim result

  contents = store.contents()
  store.settle()
  got = store.get(getter, key)
  listing = store.list(lister, "")
  got == contents.get(key) and listing.get(key) == contents.get(key)
}

// The listing may have any prefix that the key is under.
pub fn settled_key_agrees_until_its_next_write(
  scene: Scene,
  client: Text,
  key: Text,
  settled: Text,
  listed: Text,
  is_listing: Bool,
) -> Bool {
  require key.starts_with(settled) and key.starts_with(listed)
  claim result

  var store = scene.setup.start(scene.strategy)
  meanwhile(edit store, scene.gaps[0], [])
  store.settle_under(settled)
  meanwhile(edit store, scene.gaps[1], [key])
  contents = store.contents()
  prove if newest(store, key) > 0 {
    store.tracker.must_see(client, store.tracker.history.position_of(key, newest(store, key)))
  }

  got = if is_listing { store.list(client, listed).get(key) } else { store.get(client, key) }
  got == contents.get(key)
}

// Every replica has the setting, so one that missed the order would break the guarantee.
pub fn settled_write_brings_its_authors_earlier_one(scene: Scene) -> Bool {
  require scene.setup.guarantees.has(:monotonic_writes)
  claim result

  var store = scene.setup.start(scene.strategy)
  meanwhile(edit store, scene.gaps[0], [])
  spec order = store.tracker.history.writes.size
  store.put("ann", "order", 1)
  meanwhile(edit store, scene.gaps[1], ["order"])
  spec setting = store.tracker.history.writes.size
  store.put("ann", "setting", 2)
  meanwhile(edit store, scene.gaps[2], ["order"])
  store.settle_under("setting")
  meanwhile(edit store, scene.gaps[3], ["order"])
  prove store.tracker.must_precede(order, setting) and store.tracker.must_see("bo", setting)
  prove store.tracker.must_see("bo", order)
  store.get("bo", "order") == 1
}

// A put_if of the value, or a delete_if if it's none. Returns whether it went through.
fn change_if(edit store: Replica<Int>, client: Str, key: Str, tag: Int, value: Int?) -> Bool {
  present = value else return store.delete_if(client, key, tag) is not none
  store.put_if(client, key, tag, present) is not none
}

// Here the calls in between may write the key too.
pub fn tag_is_never_used_twice(
  scene: Scene,
  clients: [Text; 2],
  key: Text,
  tag: Int,
  values: [Int?; 2],
) -> Bool {
  claim result

  var store = scene.setup.start(scene.strategy)
  meanwhile(edit store, scene.gaps[0], [])
  if not change_if(edit store, clients[0], key, tag, values[0]) { return true }
  meanwhile(edit store, scene.gaps[1], [])
  not change_if(edit store, clients[1], key, tag, values[1])
}

// However stale a get was, and whatever is written after it, a write with its tag either replaces
// just the value that it showed, or is refused and leaves the key as it was.
pub fn conditional_write_loses_no_update(
  scene: Scene,
  client: Text,
  key: Text,
  value: Int?,
) -> Bool {
  claim result

  var store = scene.setup.start(scene.strategy)
  meanwhile(edit store, scene.gaps[0], [])
  got = store.get_tagged(client, key)
  meanwhile(edit store, scene.gaps[1], [])
  before = store.contents().get(key)
  if change_if(edit store, client, key, got.tag, value) {
    before == got.value and store.contents().get(key) == value
  } else {
    store.contents().get(key) == before
  }
}

pub fn strong_tag_works_until_the_next_write(
  scene: Scene,
  client: Text,
  key: Text,
  value: Int?,
) -> Bool {
  claim result

  var store = scene.setup.start(scene.strategy)
  meanwhile(edit store, scene.gaps[0], [])
  got = store.get_tagged_strong(client, key)
  meanwhile(edit store, scene.gaps[1], [key])
  change_if(edit store, client, key, got.tag, value)
}

pub fn strong_reads_agree_with_contents(
  edit store: Replica<Int>,
  client: Str,
  key: Str,
  prefix: Str,
) -> Bool {
  require key.starts_with(prefix)
  claim result

  expected = store.contents().get(key)
  store.get_strong(client, key) == expected
    and store.get_tagged_strong(client, key).value == expected
    and store.list_strong(client, prefix).get(key) == expected
}
