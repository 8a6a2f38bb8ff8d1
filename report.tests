import random
import ./replica { Call, Choice, Replica, Setup }
import ./samples { Broken }
import ./tests/helpers { diagnosis_of }

fn report_of(logic: fn(edit Replica<Int>) fails Broken) -> Text {
  found = diagnosis_of(Setup<Int> { guarantees: [:monotonic_writes] }, logic)
  "{found}"
}

test "a report has the error, the reads, the trials and the needs" {
  report = report_of((edit store) => {
    store.put("ann", "stock", 7)
    store.settle()
    store.put("cy", "stock", 6)
    store.advance(1500ms)
    store.delete("ann", "stock")
    if store.list("ann", "").get("stock") == 7 { fail Broken { why: "oversold" } }
  })

  expect report == """
    Failed with Broken \{ why: "oversold" }
    Stale reads that mattered:
      ann's listing 1 of "stock" gave "7" instead of nothing. It missed 2 writes, the first by cy 1.5s before.
    With each stronger guarantee:
      read_your_writes         helps
      monotonic_reads          still fails
      writes_follow_reads      still fails
      consistent_prefix        still fails
      causal                   helps
      staleness_limit(1.5s)    helps
      strong                   helps
    It appears to need read_your_writes, or else staleness_limit(1.5s).
    Or else make these reads strong: listings of "".
    """
}

test "a report tells a failure that remains from one that's uncovered, and joins what's needed" {
  report = report_of((edit store) => {
    samples.save_then_show(edit store)
    samples.retry(edit store, 3)
  })

  expect report == """
    Failed with Broken \{ why: "the edit vanished" }
    Stale reads that mattered:
      ann's get 1 of "bio" gave nothing instead of "1". It missed a write by ann just before.
    With each stronger guarantee:
      read_your_writes         fails another way
      monotonic_reads          still fails
      writes_follow_reads      still fails
      consistent_prefix        still fails
      causal                   fails another way
      strong                   helps
    It appears to need read_your_writes and staleness_limit(2s).
    Or else make these reads strong: gets of "bio", gets of "job".
    """
}

test "a report says when staleness isn't to blame" {
  expect report_of((edit _store) => fail Broken { why: "always" }) == """
    Failed with Broken \{ why: "always" }
    It fails with no stale read, so no guarantee will help.
    """
}

// The line for the only stale read that mattered.
fn line_of(found: Diagnosis<Int, Broken>) -> Text {
  expect found.stale_reads.size == 1
  "{found}".lines()[2].trim()
}

test "a key's listings are counted from when it first exists" {
  found = diagnosis_of(Setup<Int> {}, (edit store) => {
    store.put("ann", "jobs/1", 1)
    for _ in 0..2 { _ = store.list("bo", "jobs/") }
    store.put("ann", "jobs/2", 2)
    if not store.list("bo", "jobs/").has("jobs/2") { fail Broken { why: "not listed" } }
  })

  expect line_of(found)
    == `bo's listing 1 of "jobs/2" gave nothing instead of "2". It missed a write by ann just before.`
}

test "a report gives the tags of a lease that was renewed with the same value" {
  found = diagnosis_of(Setup<Int> { guarantees: [:causal] }, (edit store) => {
    store.put("ann", "lease", 1)
    store.settle()
    store.put("ann", "lease", 1)
    got = store.get_tagged("bo", "lease")
    if store.put_if("bo", "lease", got.tag, 2) is none { fail Broken { why: "refused" } }
  })

  expect line_of(found)
    == `bo's get 1 of "lease" gave "1" (tag 1) instead of "1" (tag 2). It missed a write by ann just before.`
}

test "and the tags of a lock that came and went" {
  found = diagnosis_of(Setup<Int> {}, (edit store) => {
    store.put("ann", "lock", 1)
    store.delete("ann", "lock")
    got = store.get_tagged("bo", "lock")
    if got.value is not none { return }
    if store.put_if("bo", "lock", got.tag, 2) is none { fail Broken { why: "refused" } }
  })

  expect line_of(found)
    == `bo's get 1 of "lock" gave nothing (tag 0) instead of nothing (tag 2). It missed 2 writes, the first by ann just before.`
}

test "and the tags of an initial value that was put again" {
  found = diagnosis_of(Setup<Int> { initial: Map.of_pairs([("stock", 3)]) }, (edit store) => {
    store.put("ann", "stock", 3)
    got = store.get_tagged("bo", "stock")
    if store.put_if("bo", "stock", got.tag, 2) is none { fail Broken { why: "refused" } }
  })

  expect line_of(found)
    == `bo's get 1 of "stock" gave "3" (tag 0) instead of "3" (tag 1). It missed a write by ann just before.`
}

// Two of these can differ, and still print the same.
data Lease { holder: Text, serial: Int }

Lease is Shown {
  fn text(self) -> Text { @holder }
}

test "a report tells any two versions apart, and has tags only where it takes them" (seed: Int) {
  var rng = random.new(seed)
  (call, word) = each((Call.get, "get"), (Call.list, "listing"))
  newest = 1 + rng.below(5)
  tag = rng.below(newest)
  choice = Choice { client: "bo", call, key: "lease", nth: 1, behind: newest - tag }
  var store = Setup<Lease> {}.start(:replay([choice])), printed: List<Text> = ["nothing"]
  for serial in 1..=newest {
    holder = ["ann", "nothing"][rng.below(2)]
    if rng.chance(0.3) {
      store.delete("ann", "lease")
      printed.push("nothing")
    } else {
      store.put("ann", "lease", Lease { holder, serial })
      printed.push("\"{holder}\"")
    }
  }

  _ = (store.get("bo", "lease"), store.list("bo", ""))
  store.delete("ann", "lease")
  sides = if printed[tag] == printed[newest] {
    "{printed[tag]} (tag {tag}) instead of {printed[newest]} (tag {newest})"
  } else {
    "{printed[tag]} instead of {printed[newest]}"
  }

  expect describe_read(store.stale_reads()[0]).cut('.').0
    == "bo's {word} 1 of \"lease\" gave {sides}"
}
