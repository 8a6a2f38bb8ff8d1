import random
import ./guarantees { Span }
import ./model { Step }
import ./replica { Setup }
import ./samples { Broken, search_passes }
import ./search { Unrepeatable }
import ./tests/helpers { diagnosis_of }

fn under(guarantees: [Guarantee]) -> Setup<Int> { Setup { guarantees, runs: 200 } }

test "showing an edit needs read_your_writes" {
  found = diagnosis_of(under([]), samples.save_then_show)
  expect found.needs == [[:read_your_writes]]
  expect found.trials.map(trial => (trial.guarantee, trial.effect)) == [
    (:read_your_writes, :helps),
    (:monotonic_reads, :still_fails),
    (:monotonic_writes, :still_fails),
    (:writes_follow_reads, :still_fails),
    (:consistent_prefix, :still_fails),
    (:causal, :helps),
    (:strong, :helps),
  ]
}

test "following a link needs two guarantees together, less any that were chosen" {
  expect diagnosis_of(under([]), samples.follow_link).needs
    == [[:monotonic_reads, :monotonic_writes]]
  found = diagnosis_of(under([:consistent_prefix]), samples.follow_link)
  expect found.needs == [[:monotonic_reads]]
  expect found.trials.map(trial => trial.guarantee)
    == [:read_your_writes, :monotonic_reads, :causal, :strong]
}

test "a reply that's listed without its question needs writes_follow_reads" {
  found = diagnosis_of(under([]), (edit store) => {
    store.put("ann", "question", 1)
    if store.get("bo", "question") is not none { store.put("bo", "reply", 1) }
    if store.list("cy", "").keys() == ["reply"] { fail Broken { why: "a reply to nothing" } }
  })

  expect found.needs == [[:writes_follow_reads]]
}

test "retries need a limit on staleness, and the longest that works is found" {
  found = diagnosis_of(
    under([:staleness_limit(each(4001ms, 1h))]),
    (edit store) => samples.retry(edit store, 5),
  )
  expect found.needs == [[:staleness_limit(4s)]]
  expect found.trials.has(Trial { guarantee: :staleness_limit(4s), effect: :helps })
}

test "a guarantee that only uncovers a second failure doesn't count as helping" {
  found = diagnosis_of(under([]), (edit store) => {
    samples.save_then_show(edit store)
    samples.retry(edit store, 3)
  })

  expect found.trials[0] == Trial { guarantee: :read_your_writes, effect: :fails_another_way }
  expect found.needs == [[:read_your_writes, :staleness_limit(2s)]]
}

test "where either of two guarantees will do, both are given" {
  found = diagnosis_of(under([]), (edit store) => {
    store.put("ann", "bio", 1)
    store.advance(3s)
    if store.get("ann", "bio") is none { fail Broken { why: "the edit vanished" } }
  })

  expect found.needs == [[:read_your_writes], [:staleness_limit(3s)]]
}

test "the shortest need comes first" {
  found = diagnosis_of(under([]), (edit store) => {
    store.put("ann", "photo", 1)
    store.advance(3s)
    store.put("ann", "album", 1)
    if store.get("bo", "album") is not none and store.get("bo", "photo") is none {
      fail Broken { why: "the link is dead" }
    }
  })

  expect found.needs == [[:staleness_limit(3s)], [:monotonic_reads, :monotonic_writes]]
}

test "a counter that two clients add to needs a strong store" {
  found = diagnosis_of(under([:causal]), (edit store) => {
    for client in ["ann", "bo"] { store.put(client, "n", 1 + (store.get(client, "n") else 0)) }
    if store.contents()["n"] != 2 { fail Broken { why: "an update was lost" } }
  })

  expect found.needs == [[:strong]]
}

test "nothing helps logic that fails on a perfect store" {
  found = diagnosis_of(under([]), (edit _store) => fail Broken { why: "always" })
  expect found.strong_reads == []
  expect found.needs == [] and found.trials.all(trial => trial.effect == :still_fails)
}

test "a failure that takes the initial contents is retried with them" {
  setup = Setup<Int> { initial: Map.of_pairs([("stock", 1)]) }
  found = diagnosis_of(setup, (edit store) => {
    store.put("ann", "stock", 0)
    if store.get("ann", "stock") == 1 { fail Broken { why: "oversold" } }
  })

  expect found.needs == [[:read_your_writes]]
  expect found.trials.map(trial => trial.effect)
    == [:helps, :still_fails, :still_fails, :still_fails, :still_fails, :helps, :helps]
}

// What Bo got in each run that `check` made under read_your_writes alone.
fn runs_with_own_writes(setup: Setup<Int>) -> List<List<Int?>> {
  var runs = List<List<Int?>>()
  _ = setup.check((edit store) => {
    store.put("cy", "stock", 0)
    got = List.filled_by(8, _ => store.get("bo", "stock"))
    if store.guarantees() == [:read_your_writes] { runs.push(got) }
    samples.save_then_show(edit store)
  }) catch Diagnosis(_) {
    return runs
  }

  runs
}

test "a retry is the whole search that the setup asks for, with only the guarantees changed" {
  setup = Setup<Int> { initial: Map.of_pairs([("stock", 1)]), patience: 5, runs: 40, seed: 7 }
  direct = runs_with_own_writes(Setup { ..setup, guarantees: [:read_your_writes] })
  expect direct.size == 40

  // Its first run is a replay of the failure.
  expect runs_with_own_writes(setup)[1..] == direct
}

test "every retry keeps the guarantees that were chosen" {
  chosen: List<Guarantee> = [:monotonic_reads, :staleness_limit(2s)]
  found = diagnosis_of(under(chosen), (edit store) => {
    expect Rules.of(store.guarantees()).implies(Rules.of(chosen))
    samples.save_then_show(edit store)
    samples.retry(edit store, 5)
  })

  expect found.needs == [[:read_your_writes]]
}

test "logic that fails under a stronger guarantee with no stale read is refused" {
  expect Setup<Int> {}.check((edit store) => {
    if store.guarantees().has(:consistent_prefix) { fail Broken { why: "not about the answers" } }
    samples.save_then_show(edit store)
  }) fails Unrepeatable {}
}

fn replay_fails(setup: Setup<Int>, choices: [Choice], story: [Step], salt: Int) -> Bool {
  var store = setup.start(:replay(choices))
  samples.picky(edit store, story, salt) catch _ { return true }
  false
}

// These stories are short enough for every search to be exhaustive, so each verdict is exact.
test "logic passes under just those guarantees that cover one of its needs" (seed: Int) {
  set_time_limit(120s)
  var rng = random.new(seed)
  story = model.story(edit rng, 9)
  salt = rng.below(1_000_000)
  setup = Setup<Int> { initial: model.initial, runs: 1_000_000 }
  _ = setup.check((edit store) => samples.picky(edit store, story, salt)) catch Diagnosis(found) {
    for guarantees in model.every_mix() + [[:staleness_limit(1s)]] {
      expect search_passes(Setup { ..setup, guarantees }, story, salt)
        == found.needs.any(need => Rules.of(guarantees).implies(Rules.of(need)))
    }

    return
  }
}

test "each trial has its true effect, and no need has more than it takes" (seed: Int) {
  set_time_limit(120s)
  var rng = random.new(seed)
  for chosen in model.every_mix().filter(_ => rng.chance(0.1)) {
    story = model.story(edit rng, 9)
    salt = rng.below(1_000_000)
    setup = Setup<Int> { guarantees: chosen, initial: model.initial, runs: 1_000_000 }
    _ = setup.check((edit store) => samples.picky(edit store, story, salt)) catch Diagnosis(found) {
      for trial in found.trials {
        stronger = Setup { ..setup, guarantees: chosen + [trial.guarantee] }
        expect (trial.effect == :helps) == search_passes(stronger, story, salt)
        expect (trial.effect == :still_fails)
          == replay_fails(stronger, found.choices(), story, salt)
      }

      expect found.needs.map(need => need.size).is_sorted()
      for need in found.needs {
        expect search_passes(Setup { ..setup, guarantees: chosen + need }, story, salt)
        for weaker in weakenings(need) {
          expect not search_passes(Setup { ..setup, guarantees: chosen + weaker }, story, salt)
        }
      }

      continue
    }
  }
}

// Each way to leave one guarantee out, or to make a limit a little longer.
fn weakenings(need: [Guarantee]) -> List<List<Guarantee>> {
  need.map(weakened => need.filter(kept => kept != weakened) + loosened(weakened))
}

fn loosened(guarantee: Guarantee) -> List<Guarantee> {
  match guarantee {
    :staleness_limit(limit) => [:staleness_limit(limit + 1us)]
    :strong => [:staleness_limit(1us)]
    else => []
  }
}

// These are too long for so few runs, so some searches miss failures that others find.
test "no need is covered by guarantees that failed in some run" (seed: Int) {
  set_time_limit(120s)
  var rng = random.new(seed), failed_under = List<Rules>()
  story = model.story(edit rng, 30)
  salt = rng.below(1_000_000)
  setup = Setup<Int> { initial: model.initial, runs: 6, seed }
  _ = setup.check((edit store) => {
    samples.picky(edit store, story, salt) catch broken {
      failed_under.push_unique(Rules.of(store.guarantees()))
      fail broken
    }
  }) catch Diagnosis(found) {
    helpful = found.trials.filter(trial => trial.effect == :helps)
    for guarantees in found.needs + helpful.map(trial => [trial.guarantee].list()) {
      expect not failed_under.any(rules => rules.implies(Rules.of(guarantees)))
      expect not replay_fails(Setup { ..setup, guarantees }, found.choices(), story, salt)
    }

    return
  }
}

test "ordering writes doesn't help a link that's written too early, however many writes follow" {
  found = diagnosis_of(under([]), (edit store) => {
    store.put("ann", "album", 1)
    store.put("ann", "photo", 1)
    for index in 0..40 { store.put("ann", "tag/{index}", 1) }
    listing = store.list("bo", "")
    if listing.has("album") and not listing.has("photo") { fail Broken { why: "the link is dead" } }
  })

  expect found.needs == [[:strong]]
}

// Bo reads rows that Ann wrote a second apart, oldest first, and can do without the last few.
fn read_rows(edit store: Replica<Int>, rows: Int, spared: Int) fails Broken {
  for row in 0..rows {
    store.put("ann", "row/{row}", row)
    store.advance(1s)
  }

  for row in 0..rows - spared {
    if store.get("bo", "row/{row}") is none { fail Broken { why: "row {row} is missing" } }
  }
}

test "finding a limit on staleness doesn't take a search for each write" {
  var runs = 0
  found = diagnosis_of(under([]), (edit store) => {
    runs += 1
    read_rows(edit store, 500, 0)
  })

  expect found.needs == [[:staleness_limit(1s)]]
  expect runs < 200
}

test "the longest limit that passes is found in a few tries, wherever it is" (seed: Int) {
  set_time_limit(120s)
  var rng = random.new(seed), tried = Set<Duration?>()
  rows = 1 + rng.below(256)
  spared = rng.below(rows)
  expect Setup<Int> { runs: 4 }.check((edit store) => {
    tried.add(Rules.of(store.guarantees()).staleness_limit)
    read_rows(edit store, rows, spared)
  }) fails Diagnosis { needs, .. } and needs == [[:staleness_limit(Span(1s * (spared + 1)))]]

  // Two for each halving of 256 rows, and a few at the ends.
  expect tried.size <= 2 * 8 + 4
}
