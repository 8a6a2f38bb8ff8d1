// Explains a failure of the caller's logic.

import ./choices { Choice }
import ./guarantees { Guarantee, Rules }
import ./reduction
import ./remedies
import ./replica { Diagnosis, Effect, Replica, Setup, Trial }
import ./search { Failure }

pub fn diagnose<V: Owned + Copy, E>(
  setup: Setup<V>,
  found: [Choice],
  logic: fn(edit Replica<V>) fails E,
) -> Diagnosis<V, E> {
  failure = reduction.reduce(setup, found, logic)
  known = failure.choices()
  chosen = Rules.of(setup.guarantees)
  passing: List<Rules> = if known.is_empty() {
    []
  } else {
    remedies.weakest_passing(setup, known, logic)
  }

  needs = passing.map(rules => rules.beyond(chosen)).sorted_by(added => added.size)
  trials = worth_trying(chosen, passing).map(guarantee => {
    stronger = Setup { ..setup, guarantees: setup.guarantees + [guarantee] }
    Trial { guarantee, effect: effect_under(stronger, known, passing, logic) }
  })

  Failure { error, stale_reads } = take failure
  Diagnosis { error, stale_reads, needs, trials }
}

// Of all the limits on staleness, this has the longest that's enough by itself, if one is.
fn worth_trying(chosen: Rules, passing: [Rules]) -> List<Guarantee> {
  var stronger = guarantees.separate_guarantees + [:causal]
  for rules in passing {
    if rules.beyond(chosen) is [:staleness_limit(limit)] { stronger.push(:staleness_limit(limit)) }
  }

  stronger.push(:strong)
  stronger.filter(guarantee => not chosen.has(guarantee))
}

fn effect_under<V: Owned + Copy, E>(
  setup: Setup<V>,
  known: [Choice],
  passing: [Rules],
  logic: fn(edit Replica<V>) fails E,
) -> Effect {
  if passing.any(rules => Rules.of(setup.guarantees).implies(rules)) { return :helps }
  if search.attempt(setup, :replay(known), logic) is none {
    :fails_another_way
  } else {
    :still_fails
  }
}
