import random
import ./model
import ./samples { Broken }

fn diagnosis_of(
  chosen: [Guarantee],
  logic: fn(edit Replica<Int>) fails Broken,
) -> Diagnosis<Int, Broken> {
  _ = Setup<Int> { guarantees: chosen, runs: 200 }.check(logic) catch Diagnosis(found) {
    return found
  }

  panic("it passed")
}

test "showing an edit needs read_your_writes" {
  found = diagnosis_of([], samples.save_then_show)
  expect found.needs == [[:read_your_writes]]
  expect found.trials.map(trial => (trial.guarantee, trial.effect)) == [
    (:read_your_writes, :helps),
    (:monotonic_reads, :still_fails),
    (:monotonic_writes, :still_fails),
    (:writes_follow_reads, :still_fails),
    (:consistent_prefix, :still_fails),
    (:causal, :helps),
    (:strong, :helps),
  ]
}

test "following a link needs two guarantees together, less any that were chosen" {
  expect diagnosis_of([], samples.follow_link).needs == [[:monotonic_reads, :monotonic_writes]]
  found = diagnosis_of([:consistent_prefix], samples.follow_link)
  expect found.needs == [[:monotonic_reads]]
  expect found.trials.map(trial => trial.guarantee)
    == [:read_your_writes, :monotonic_reads, :causal, :strong]
}

test "a reply that's listed without its question needs writes_follow_reads" {
  found = diagnosis_of([], (edit store) => {
    store.put("ann", "question", 1)
    if store.get("bo", "question") is not none { store.put("bo", "reply", 1) }
    if store.list("cy", "").keys() == ["reply"] { fail Broken { why: "a reply to nothing" } }
  })

  expect found.needs == [[:writes_follow_reads]]
}

test "retries need a limit on staleness, and the longest that works is found" {
  found =
    diagnosis_of([:staleness_limit(each(4001ms, 1h))], (edit store) => samples.retry(edit store, 5))
  expect found.needs == [[:staleness_limit(4s)]]
  expect found.trials.has(Trial { guarantee: :staleness_limit(4s), effect: :helps })
}

test "a guarantee that only uncovers a second failure doesn't count as helping" {
  found = diagnosis_of([], (edit store) => {
    samples.save_then_show(edit store)
    samples.retry(edit store, 3)
  })

  expect found.trials[0] == Trial { guarantee: :read_your_writes, effect: :fails_another_way }
  expect found.needs == [[:read_your_writes, :staleness_limit(2s)]]
}

test "where either of two guarantees will do, both are given" {
  found = diagnosis_of([], (edit store) => {
    store.put("ann", "bio", 1)
    store.advance(3s)
    if store.get("ann", "bio") is none { fail Broken { why: "the edit vanished" } }
  })

  expect found.needs == [[:read_your_writes], [:staleness_limit(3s)]]
}

test "a counter that two clients add to needs a strong store" {
  found = diagnosis_of([:causal], (edit store) => {
    for client in ["ann", "bo"] { store.put(client, "n", 1 + (store.get(client, "n") else 0)) }
    if store.contents()["n"] != 2 { fail Broken { why: "an update was lost" } }
  })

  expect found.needs == [[:strong]]
}

test "nothing helps logic that fails on a perfect store" {
  found = diagnosis_of([], (edit _store) => fail Broken { why: "always" })
  expect found.needs == [] and found.trials.all(trial => trial.effect == :still_fails)
}

// These stories are short enough for every search to be exhaustive, so each verdict is exact.
test "logic passes under just those guarantees that cover one of its needs" (seed: Int) {
  set_time_limit(120s)
  var rng = random.new(seed)
  story = model.story(edit rng, 9)
  salt = rng.below(1_000_000)
  setup = Setup<Int> { runs: 1_000_000 }
  _ = setup.check((edit store) => samples.picky(edit store, story, salt)) catch Diagnosis(found) {
    for guarantees in model.every_mix() + [[:staleness_limit(1s)]] {
      outcome = search.search(
        Setup { ..setup, guarantees },
        (edit store) => samples.picky(edit store, story, salt),
      )
      expect (outcome is :passed(_))
        == found.needs.any(need => Rules.of(guarantees).implies(Rules.of(need)))
    }

    return
  }
}

// These are too long for so few runs, so some searches miss failures that others find.
test "no need is covered by guarantees that failed in some run" (seed: Int) {
  set_time_limit(120s)
  var rng = random.new(seed), failed_under = List<Rules>()
  story = model.story(edit rng, 30)
  salt = rng.below(1_000_000)
  _ = Setup<Int> { runs: 6, seed }.check((edit store) => {
    samples.picky(edit store, story, salt) catch broken {
      failed_under.push_unique(Rules.of(store.guarantees()))
      fail broken
    }
  }) catch Diagnosis(found) {
    for need in found.needs {
      expect not failed_under.any(rules => rules.implies(Rules.of(need)))
    }

    return
  }
}
