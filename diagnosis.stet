// Explains a failure of the caller's logic.

import ./choices { Choice }
import ./guarantees { Guarantee, Rules }
import ./reduction
import ./remedies
import ./replica { Diagnosis, Effect, Replica, Setup, StaleRead, Trial }
import ./search { Unrepeatable }
import ./strong_reads { FailingRun }

pub fn diagnose<V: Owned + Copy, E>(
  setup: Setup<V>,
  found: [Choice],
  logic: fn(edit Replica<V>) fails E,
) -> Diagnosis<V, E> {
  var seen = List<FailingRun>()
  diagnosis = try_guarantees(
    setup,
    found,
    (edit store) => strong_reads.watch(edit store, [], edit seen, logic),
  )
  if diagnosis.stale_reads.is_empty() { return diagnosis }
  Diagnosis { ..diagnosis, strong_reads: strong_reads.find(setup, seen, logic) }
}

// All of a diagnosis but its strong reads.
fn try_guarantees<V: Owned + Copy, E>(
  setup: Setup<V>,
  found: [Choice],
  logic: fn(edit Replica<V>) fails E,
) -> Diagnosis<V, E> {
  failure = reduction.reduce(setup, found, logic)
  known = failure.choices()
  chosen = Rules.of(setup.guarantees)
  passing: List<Rules> = if known.is_empty() {
    []
  } else {
    remedies.weakest_passing(setup, known, logic)
  }

  needs = passing.map(rules => rules.beyond(chosen)).sorted_by(added => added.size)
  trials = worth_trying(chosen, passing).map(guarantee => {
    Trial { guarantee, effect: effect_of(guarantee, setup, known, passing, logic) }
  })

  stale_reads = stale_reads_in(setup, known, logic)
  Diagnosis { error: take failure.error, needs, strong_reads: [], stale_reads, trials }
}

// Makes a failing run once more, for the values that it reads.
fn stale_reads_in<V: Owned + Copy, E>(
  setup: Setup<V>,
  known: [Choice],
  logic: fn(edit Replica<V>) fails E,
) -> List<StaleRead<V>> {
  var store = setup.start(:replay(known))
  if search.run_on(edit store, logic) is none { fail Unrepeatable {} }
  store.stale_reads()
}

// Of all the limits on staleness, this has the longest that's enough by itself, if one is.
fn worth_trying(chosen: Rules, passing: [Rules]) -> List<Guarantee> {
  var stronger = guarantees.separate_guarantees + [:causal]
  for rules in passing {
    if rules.beyond(chosen) is [:staleness_limit(limit)] { stronger.push(:staleness_limit(limit)) }
  }

  stronger.push(:strong)
  stronger.filter(guarantee => not chosen.has(guarantee))
}

fn effect_of<V: Owned + Copy, E>(
  added: Guarantee,
  setup: Setup<V>,
  known: [Choice],
  passing: [Rules],
  logic: fn(edit Replica<V>) fails E,
) -> Effect {
  stronger = Setup { ..setup, guarantees: setup.guarantees + [added] }
  if passing.any(rules => Rules.of(stronger.guarantees).implies(rules)) { return :helps }
  if search.attempt(stronger, :replay(known), logic) is none {
    :fails_another_way
  } else {
    :still_fails
  }
}
