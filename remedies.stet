// Finds the weakest guarantees under which the caller's logic stops failing.

import ./choices { Choice }
import ./guarantees { Rules, Span }
import ./harness { Failure, Harness }
import ./reduction
import ./replica { Replica }
import ./search { Unrepeatable }

// Each result is stronger than the setup's rules, and none is stronger than another. `known` is a
// failure that has at least one stale read.
pub fn weakest_passing<V: Owned + Copy, E>(
  harness: Harness<V>,
  known: [Choice],
  logic: fn(edit Replica<V>) fails E,
) -> List<Rules> {
  var passing = List<Rules>()
  for candidate in Rules.of(harness.guarantees).strengthenings() {
    // What failed under stronger rules can happen under these, even if a search would miss it. So
    // these need a limit on staleness that's at least as tight.
    stronger = passing.filter(rules => rules.implies_apart_from_limit(candidate))
    inherited = stronger.filter_map(rules => rules.staleness_limit).min()
    start = Rules { ..candidate, staleness_limit: inherited else candidate.staleness_limit }
    passing.push(tighten_until_passing(harness, start, known, logic))
  }

  weakest(passing)
}

// A failure is legal under any limit that's longer than the oldest write which it missed. So that
// write's age is the next limit that's worth a try. At 0s, no read can be stale.
fn tighten_until_passing<V: Owned + Copy, E>(
  harness: Harness<V>,
  start: Rules,
  known: [Choice],
  logic: fn(edit Replica<V>) fails E,
) -> Rules {
  var limit = oldest_missed(harness, start, known, logic) else return start
  var passed: Span = 0s
  while oldest_missed(harness, limited(start, limit), known, logic) is some(age) {
    limit = age

    // There may be a failure for each write, so this skips half of the limits that are left.
    if limit < passed { passed = 0s }  // That search missed this failure.
    if limit == passed { continue }
    middle = Span(passed + (limit - passed) / 2)
    if oldest_missed(harness, limited(start, middle), known, logic) is some(shorter) {
      limit = shorter
    } else {
      passed = middle
    }
  }

  limited(start, limit)
}

fn limited(rules: Rules, limit: Span) -> Rules { Rules { ..rules, staleness_limit: limit } }

// The age of the oldest write that a failure under these rules missed, if one is found.
fn oldest_missed<V: Owned + Copy, E>(
  harness: Harness<V>,
  rules: Rules,
  known: [Choice],
  logic: fn(edit Replica<V>) fails E,
) -> Span? {
  stronger = Harness { ..harness, guarantees: rules.beyond(Rules.of([])) }
  failure = try find_failure(stronger, known, logic)
  Span(failure.misses.map(miss => miss.age).max() else fail Unrepeatable {})
}

// That the known failure is gone isn't enough, since the logic may have another.
fn find_failure<V: Owned + Copy, E>(
  harness: Harness<V>,
  known: [Choice],
  logic: fn(edit Replica<V>) fails E,
) -> Failure<E>? {
  if harness.replay(known, logic) is some(failure) {
    return reduction.reduce(harness, failure.choices(), logic)
  }

  :failed(failure) = search.search(harness, logic) else return none
  reduction.reduce(harness, failure.choices(), logic)
}

fn weakest(candidates: [Rules]) -> List<Rules> {
  var kept = List<Rules>()
  for rules in candidates {
    if kept.any(other => rules.implies(other)) { continue }
    kept.retain(other => not other.implies(rules))
    kept.push(rules)
  }

  kept
}
