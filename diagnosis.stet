// Explains a failure of the caller's logic.

import ./choices { Choice }
import ./chooser { Chooser }
import ./guarantees { Guarantee, Rules }
import ./harness { Harness, run_on }
import ./reduction
import ./remedies
import ./replica { Diagnosis, Effect, Replica, StaleRead, Trial }
import ./search { Unrepeatable }
import ./strong_reads { FailingRun, watch }

pub fn diagnose<V: Owned + Copy, E>(
  harness: Harness<V>,
  found: [Choice],
  logic: fn(edit Replica<V>) fails E,
) -> Diagnosis<V, E> {
  // The strong reads come last, since they have to stop every failure that's seen on the way.
  var seen = List<FailingRun>()
  failure = reduction.reduce(harness, found, (edit store) => watch(edit store, edit seen, logic))
  known = failure.choices()
  (needs, trials) =
    try_guarantees(harness, known, (edit store) => watch(edit store, edit seen, logic))
  stale_reads = stale_reads_in(harness, known, logic)
  Diagnosis {
    error: take failure.error,
    needs,
    strong_reads: if stale_reads.is_empty() { [] } else { strong_reads.find(harness, seen, logic) },
    stale_reads,
    trials,
  }
}

// Returns a diagnosis's needs and its trials.
fn try_guarantees<V: Owned + Copy, E>(
  harness: Harness<V>,
  known: [Choice],
  logic: fn(edit Replica<V>) fails E,
) -> (List<List<Guarantee>>, List<Trial>) {
  chosen = Rules.of(harness.guarantees)
  passing: List<Rules> = if known.is_empty() {
    []
  } else {
    remedies.weakest_passing(harness, known, logic)
  }

  needs = passing.map(rules => rules.beyond(chosen)).sorted_by(added => added.size)
  trials = worth_trying(chosen, passing).map(guarantee => {
    Trial { guarantee, effect: effect_of(guarantee, harness, known, passing, logic) }
  })

  (needs, trials)
}

// Makes a failing run once more, for the values that it reads.
fn stale_reads_in<V: Owned + Copy, E>(
  harness: Harness<V>,
  known: [Choice],
  logic: fn(edit Replica<V>) fails E,
) -> List<StaleRead<V>> {
  var store = Replica.new(harness, Chooser.replayer(known))
  if run_on(edit store, logic) is none { fail Unrepeatable {} }
  store.stale_reads()
}

// Of all the limits on staleness, this has the longest that's enough by itself, if one is.
fn worth_trying(chosen: Rules, passing: [Rules]) -> List<Guarantee> {
  var stronger = guarantees.separate_guarantees + [:causal]
  for rules in passing {
    if rules.beyond(chosen) is [:staleness_limit(limit)] { stronger.push(:staleness_limit(limit)) }
  }

  stronger.push(:strong)
  stronger.filter(guarantee => not chosen.has(guarantee))
}

fn effect_of<V: Owned + Copy, E>(
  added: Guarantee,
  harness: Harness<V>,
  known: [Choice],
  passing: [Rules],
  logic: fn(edit Replica<V>) fails E,
) -> Effect {
  stronger = Harness { ..harness, guarantees: harness.guarantees + [added] }
  if passing.any(rules => Rules.of(stronger.guarantees).implies(rules)) { return :helps }
  if stronger.replay(known, logic) is none { :fails_another_way } else { :still_fails }
}
