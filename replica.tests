import json
import random
import tasks
import ./model { Model, Step }
import ./samples { shop }
import ./tests/panics { ends_in_panic }

test "it serves old values, missing entries and outdated listings until it settles" {
  var store = shop([]).start()
  store.put("ann", "tea", 4)
  store.put("ann", "bun", 1)
  store.delete("ann", "jam")
  expect store.get("ann", "tea") == 3
  expect store.get("ann", "bun") is none
  expect store.list("ann", "").keys() == ["jam", "tea"]
  expect store.contents() == Map.of_pairs([("bun", 1), ("tea", 4)])

  store.settle()
  expect store.get("bo", "jam") is none
  expect store.list("bo", "").keys() == ["bun", "tea"]
  expect store.list("bo", "t") == Map.of_pairs([("tea", 4)])
}

test "an empty store, an empty key and an unnamed client are nothing special" {
  var store = Setup<Text> { guarantees: [:read_your_writes] }.start()
  expect store.get("", "") is none and store.list("", "").is_empty()
  store.put("", "", "")
  expect store.get("", "") == "" and store.get("bo", "") is none
}

test "a value that's itself optional isn't mistaken for a deletion" {
  var store = Setup<Int?> { guarantees: [:strong] }.start()
  store.put("ann", "tea", none)
  expect store.get("ann", "tea") is not none and store.list("ann", "").has("tea")
}

test "with monotonic_reads, a key that was seen to be deleted doesn't come back" {
  choice = Choice { client: "bo", call: :get, key: "tea", nth: 1, behind: 1 }
  var store = shop([:monotonic_reads]).start(:replay([choice, Choice { ..choice, client: "cy" }]))
  store.delete("ann", "tea")
  expect not store.list("bo", "").has("tea")
  expect store.get("bo", "tea") is none
  expect store.get("cy", "tea") == 3
}

test "a store gives its guarantees in the fewest words" {
  guarantees: List<Guarantee> = [
    :monotonic_writes,
    :staleness_limit(9s),
    :read_your_writes,
    :writes_follow_reads,
    :staleness_limit(2s),
    :monotonic_reads,
  ]
  expect Setup<Int> { guarantees }.start().guarantees() == [:causal, :staleness_limit(2s)]
}

fn years(count: Size) -> Span { 24h * 365 * count }

test "the clock is exact for 36,000 years, and panics rather than reach 40,000" {
  var store = Setup<Int> {}.start()
  store.advance(years(20_000))
  expect store.elapsed() == years(20_000)
  expect ends_in_panic(() => {
    var late = copy store
    late.advance(years(20_000))
  })

  store.advance(years(16_000))
  expect store.elapsed() == years(36_000)
}

test "an erratic store goes back and forth, and reaches every version" {
  var pairs = Set<(Int?, Int?)>()
  for seed in 0..1000 {
    var store = shop([]).start(:erratic(seed))
    store.put("ann", "tea", 4)
    store.delete("ann", "tea")
    pairs.add((store.get("bo", "tea"), store.get("bo", "tea")))
  }

  expect pairs.size == 9
}

test "erratic stores list what the store held at every moment of its past" (seed: Int) {
  set_time_limit(120s)
  var rng = random.new(seed)
  mixes = model.every_mix().filter(mix => mix != [:strong])
  setup = Setup<Int> { guarantees: mixes[rng.below(mixes.size)] }
  writes = List.filled_by(20, _ => (model.clients[rng.below(3)], "part/{rng.below(15)}"))

  var moments = Set<List<Int>>(), listed = Set<List<Int>>()
  for store_seed in 0..2000 {
    var store = setup.start(:erratic(store_seed))
    for index, (client, key) in writes {
      if store_seed == 0 { moments.add(store.contents().values()) }
      store.put(client, key, index)
    }

    listed.add(store.list("di", "").values())
  }

  expect moments.difference(listed).size == 0
}

test "a stale read says what it hid" {
  var store = shop([]).start()
  store.advance(1s)
  store.put("ann", "tea", 4)
  store.advance(2s)
  store.delete("cy", "tea")
  _ = store.get("bo", "jam")
  _ = store.list("bo", "")
  choice = Choice { client: "bo", call: :list, key: "tea", nth: 1, behind: 2 }
  expect store.stale_reads()
    == [StaleRead { choice, got: 3, newest: none, missed_writer: "ann", missed_age: 2s }]
  expect store.choices() == [choice] and store.elapsed() == 3s
}

test "later writes and time don't change what a stale read says" {
  var store = shop([]).start()
  store.put("ann", "tea", 4)
  _ = store.get("bo", "tea")
  before = store.stale_reads()
  store.advance(1s)
  store.put("cy", "tea", 5)
  store.settle()
  expect before.size == 1 and store.stale_reads() == before
}

test "a choice names its read by client, kind of call, key and count" {
  choice = Choice { client: "bo", call: :get, key: "tea", nth: 2, behind: 1 }
  unused = Choice { ..choice, client: "nobody" }
  var store = Setup<Int> { ..shop([]), patience: 1 }.start(:replay([
    unused,
    choice,
    Choice { ..choice, nth: 3 },
  ]))

  store.put("ann", "tea", 4)
  store.put("ann", "jam", 6)
  for _ in 0..2 {
    expect store.get("cy", "tea") == 4 and store.get("bo", "jam") == 6
    expect store.list("bo", "") == store.contents()
  }

  expect List.filled_by(4, _ => store.get("bo", "tea")) == [4, 3, 3, 4]
  expect store.choices() == [choice, Choice { ..choice, nth: 3 }]
}

test "choices that were saved as JSON can still be read" {
  saved = `[{"client":"bo","call":"list","key":"tea","nth":2,"behind":3}]`
  expect json.decode<List<Choice>>(saved)
    == [Choice { client: "bo", call: :list, key: "tea", nth: 2, behind: 3 }]
}

test "a replay never breaks a guarantee, whatever its choices say" {
  choice = Choice { client: "ann", call: :get, key: "tea", nth: 1, behind: Int.max_value() }
  var store = shop([:read_your_writes]).start(:replay([choice]))
  store.put("ann", "tea", 4)
  store.put("bo", "tea", 5)
  expect store.get("ann", "tea") == 4
  expect store.get("ann", "tea") == 5
  expect store.choices() == [Choice { ..choice, behind: 1 }]
}

// In a story, each value is its own key and version, so an answer shows where it came from.
type Stamp = (Text, Int)

fn story_setup(guarantees: [Guarantee]) -> Setup<Stamp> {
  initial = Map.of_pairs(model.initial.map((key, version) => (copy key, (copy key, version))))
  Setup { guarantees, initial, patience: 3 }
}

// A get or a listing, with the choices that the store recorded for it.
data Answer { keys: List<Text>, values: List<Stamp?>, choices: List<Choice> }

fn Answer.of_listing(listing: Map<Text, Stamp>, prefix: Str, choices: [Choice]) -> Answer {
  keys = model.all_keys.filter(key => key.starts_with(prefix))
  expect listing.keys() == keys.filter(key => listing.has(key))
  Answer { keys, values: keys.map(key => listing.get(key)), choices }
}

// An answer of none could come from any deletion, so the choices say which versions were served.
// Those have to have the values that were given, and the model has to allow them.
fn judge(edit plain: Model, client: Str, answer: Answer) -> List<Int> {
  versions = answer.keys.map(key => {
    behind = answer.choices.first_where(choice => choice.key == key)?.behind else 0
    plain.writes_to(key).size - behind
  })

  expect plain.legal_answers(client, answer.keys).has(versions)
  for index, key in answer.keys {
    expect answer.values[index]
      == plain.value_at(key, versions[index]).map(value => (copy key, value))
    plain.read(client, key, versions[index])
  }

  versions
}

// Runs a story, and returns the versions in each answer.
fn tell(edit store: Replica<Stamp>, guarantees: [Guarantee], story: [Step]) -> List<List<Int>> {
  var plain = Model.new(guarantees), answers = List<List<Int>>()
  for step in story {
    earlier = store.choices().size
    match step {
      :put(client, key) => {
        plain.put(client, key)
        store.put(client, key, (key, plain.writes_to(key).size))
      }
      :delete(client, key) => {
        plain.delete(client, key)
        store.delete(client, key)
      }
      :get(client, key) => {
        value = store.get(client, key)
        answer = Answer { keys: [key], values: [value], choices: store.choices()[earlier..] }
        answers.push(judge(edit plain, client, answer))
      }
      :list(client, prefix) => {
        listing = store.list(client, prefix)
        answer = Answer.of_listing(listing, prefix, store.choices()[earlier..])
        answers.push(judge(edit plain, client, answer))
      }
      :get_tagged(client, key) => {
        got = store.get_tagged(client, key)
        answer = Answer { keys: [key], values: [got.value], choices: store.choices()[earlier..] }
        expect judge(edit plain, client, answer) == [got.tag]
        answers.push([got.tag])
      }
      :put_if(client, key, tag) => {
        expect store.put_if(client, key, tag, (key, tag + 1)) == plain.put_if(client, key, tag)
      }
      :delete_if(client, key, tag) => {
        expect store.delete_if(client, key, tag) == plain.delete_if(client, key, tag)
      }
      :put_if_missing(client, key) => {
        stamp: Stamp = (key, plain.writes_to(key).size + 1)
        expect store.put_if_missing(client, key, stamp) == plain.put_if_missing(client, key)
      }
      // With no choices, the model expects the newest versions.
      :get_strong(client, key) => {
        answer = Answer { keys: [key], values: [store.get_strong(client, key)], choices: [] }
        answers.push(judge(edit plain, client, answer))
      }
      :get_tagged_strong(client, key) => {
        got = store.get_tagged_strong(client, key)
        answer = Answer { keys: [key], values: [got.value], choices: [] }
        expect judge(edit plain, client, answer) == [got.tag]
        answers.push([got.tag])
      }
      :list_strong(client, prefix) => {
        answer = Answer.of_listing(store.list_strong(client, prefix), prefix, [])
        answers.push(judge(edit plain, client, answer))
      }
      :advance => {
        store.advance(1s)
        plain.advance(1s)
      }
      :settle => {
        store.settle()
        plain.settle()
      }
      :settle_under(prefix) => {
        store.settle_under(prefix)
        plain.settle_under(prefix)
        expect store.choices().size == earlier
      }
    }
  }

  expect store.contents().keys()
    == model.all_keys.filter(key => plain.value_at(key, plain.writes_to(key).size) is not none)
  answers
}

test "every answer is real and legal, and everyone agrees after a settle" (seed: Int) {
  set_time_limit(120s)
  var rng = random.new(seed)
  for guarantees in model.every_mix() {
    strategy: Strategy = if rng.chance(0.2) { :oldest } else { :erratic(rng.below(1_000_000)) }
    var store = story_setup(guarantees).start(strategy)
    _ = tell(edit store, guarantees, model.story(edit rng, 24))

    store.settle()
    contents = store.contents()
    for client in model.clients + ["newcomer"] {
      expect store.list(client, "") == contents
      for key in model.all_keys { expect store.get(client, key) == contents.get(key) }
    }
  }
}

test "replaying saved choices gives the same answers" (seed: Int) {
  set_time_limit(120s)
  var rng = random.new(seed)
  for guarantees in model.every_mix() {
    story = model.story(edit rng, 24)
    var first = story_setup(guarantees).start(:erratic(rng.below(1_000_000)))
    answers = tell(edit first, guarantees, story)

    saved = json.decode<List<Choice>>(json.encode(first.choices()))
    var again = story_setup(guarantees).start(:replay(saved))
    expect tell(edit again, guarantees, story) == answers
    expect again.stale_reads() == first.stale_reads()
  }
}

// With so little patience, using any of it up would soon show.
test "settle_under acts as settle with the empty prefix, and not at all with an unwritten one" (
  seed: Int,
) {
  set_time_limit(120s)
  var rng = random.new(seed)
  for guarantees in model.every_mix().filter(_ => rng.chance(0.3)) {
    story = model.story(edit rng, 24)
    setup = Setup<Int> { guarantees, initial: Map.of_pairs([("unwritten", 0)]), patience: 2 }
    var whole = setup.start(if rng.chance(0.2) { :oldest } else { :erratic(rng.below(1_000_000)) })
    _ = samples.values_seen(edit whole, story[..8])

    var under = copy whole
    under.settle_under("unwritten")
    expect samples.values_seen(edit under, story[8..16])
      == samples.values_seen(edit whole, story[8..16])

    under.settle_under("")
    whole.settle()
    expect samples.values_seen(edit under, story[16..])
      == samples.values_seen(edit whole, story[16..])
    expect under.stale_reads() == whole.stale_reads()
  }
}

test "tasks can deploy through the port at once, and the orders between still lag" {
  var store = Setup<Int> {}.start(:oldest)
  with Store = edit store {
    simulate(only: [], () => tasks.each_index(3, index => {
      client = model.clients[index]
      for round in 1..=3 {
        Store<Int>.put(client, "orders/{client}", round)
        Store<Int>.put(client, "config/{client}", round)
        _ = tasks.yield_now()
        Store<Int>.settle_under("config/")
        _ = tasks.yield_now()
        expect Store<Int>.get("di", "config/{client}") == round
        expect Store<Int>.list("di", "orders/").is_empty()
      }
    }))
  }
}

test "tasks can share a store, and each keeps its own session" (seed: Int) {
  var store = shop([:read_your_writes, :monotonic_reads]).start(:erratic(seed))
  with Store = edit store {
    simulate(only: [], () => tasks.each_index(3, index => {
      client = model.clients[index]
      for round in 1..=3 {
        Store<Int>.put(client, client, round)
        _ = tasks.yield_now()
        expect Store<Int>.get(client, client) == round
        expect Store<Int>.list(client, "").get(client) == round
      }

      Store<Int>.delete(client, "tea")
    }))

    Store<Int>.advance(1s)
    Store<Int>.settle()
    expect Store<Int>.list("di", "") == Map.of_pairs([("ann", 3), ("bo", 3), ("cy", 3), ("jam", 5)])
  }

  expect store.elapsed() == 1s
}

test "the first write of a long chain is still a cause of the last" {
  set_time_limit(120s)
  var store = Setup<Int> { guarantees: [:causal] }.start(:replay([
    Choice { client: "last", call: :get, key: "0", nth: 1, behind: 1 },
  ]))

  for link in 0..10_000 {
    client = "relay {link % 10}"
    _ = store.get(client, "{link - 1}")
    store.put(client, "{link}", link)
  }

  expect store.get("last", "9999") == 9999 and store.get("last", "0") == 0
}
