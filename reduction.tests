import random
import ./replica { Diagnosis, Setup }
import ./choices { Count }
import ./harness { misses_in }
import ./model
import ./samples { Broken, outcome_of }
import ./tests/helpers { diagnosis_of }

fn reduced_from_oldest(logic: fn(edit Replica<Int>) fails Broken) -> List<Choice> {
  var store = Setup<Int> {}.start(:oldest)
  found = run_on(edit store, logic) else panic("it passed")
  reduce(Harness.of(Setup<Int> {}), found.choices(), logic).choices()
}

test "noise and a long wait are cut away, which leaves the read that mattered" {
  choices = reduced_from_oldest((edit store) => {
    samples.chatter(edit store, 30)
    samples.follow_link(edit store)
    samples.chatter(edit store, 30)
  })

  expect choices == [Choice { client: "bo", call: :get, key: "photo", nth: 1, behind: 1 }]
}

test "every try of a retry loop matters" {
  choices = reduced_from_oldest((edit store) => samples.retry(edit store, 5))
  expect choices.map(choice => choice.nth) == [1, 2, 3, 4, 5]
}

test "a read is left only as stale as the failure needs" {
  choices = reduced_from_oldest((edit store) => {
    for count in 1..=1000 { store.put("ann", "count", count) }
    if (store.get("bo", "count") else 0) <= 300 { fail Broken { why: "far behind" } }
  })

  expect choices.map(choice => choice.behind) == [700]
}

test "a diagnosis has the reduced failure and its error, and not the first that was met" {
  // With two runs, the failure is met with every read as old as it can be.
  found = diagnosis_of(Setup<Int> { runs: 2 }, (edit store) => {
    samples.chatter(edit store, 3)
    for count in 1..=10 { store.put("ann", "count", count) }
    count = store.get("bo", "count") else 0
    if count <= 7 { fail Broken { why: "only {count}" } }
  })

  expect found.error.why == "only 7"
  expect found.choices() == [Choice { client: "bo", call: :get, key: "count", nth: 1, behind: 3 }]
}

test "logic that fails on a perfect store is blamed on no read" {
  expect Setup<Int> {}.check((edit store) => {
    samples.chatter(edit store, 3)
    fail Broken { why: "always" }
  }) fails Diagnosis { stale_reads: [], .. }
}

test "a failure that has nothing to do with the answers is refused" {
  // It fails either once, or from then on.
  var runs = 0, is_lasting = each(false, true)
  expect Setup<Int> {}.check((edit store) => {
    samples.chatter(edit store, 3)
    runs += 1
    if runs == 3 or is_lasting and runs > 3 { fail Broken { why: "flaky" } }
  }) fails Unrepeatable {}
}

// The same choices, with one of them a version newer.
fn one_newer(choices: [Choice], changed: Choice) -> List<Choice> {
  others = choices.filter(choice => choice != changed)
  behind = Count.of(changed.behind - 1) else return others
  others + [Choice { ..changed, behind }]
}

test "a reduced failure happens, and needs each of its stale reads" (seed: Int) {
  set_time_limit(120s)
  var rng = random.new(seed)
  for guarantees in model.every_mix() {
    setup = Setup<Int> { guarantees, initial: model.initial, runs: 50 }
    story = model.story(edit rng, 24)
    salt = rng.below(1_000_000)
    :failed(found) =
      outcome_of(setup, (edit store) => samples.picky(edit store, story, salt)) else continue
    reduced = reduce(
      Harness.of(setup),
      found.choices(),
      (edit store) => samples.picky(edit store, story, salt),
    )

    var again = setup.start(:replay(reduced.choices()))
    expect samples.picky(edit again, story, salt) fails Broken { why } and why == reduced.error.why
    expect misses_in(again) == reduced.misses
    for dropped in reduced.choices() {
      var fresher = setup.start(:replay(reduced.choices().filter(choice => choice != dropped)))
      expect samples.picky(edit fresher, story, salt) succeeds
      var newer = setup.start(:replay(one_newer(reduced.choices(), dropped)))
      expect samples.picky(edit newer, story, salt) succeeds
    }
  }
}
