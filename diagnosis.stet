// Explains a failure of the caller's logic.

import ./choices { Choice }
import ./guarantees { Guarantee, Rules }
import ./reduction
import ./remedies
import ./replica { Replica, Setup, StaleRead }
import ./report
import ./search { Failure }

pub data Diagnosis<V: Owned + Copy, E> {
  // How the logic failed.
  error: E,
  // The stale reads that mattered, in order. With none, the logic fails on a perfect store too.
  stale_reads: List<StaleRead<V>>,
  // The weakest additions to the chosen guarantees under which no failure was found, shortest
  // first. Any one of the lists will do, and all that's in it is needed.
  needs: List<List<Guarantee>>,
  // What adding each stronger guarantee does by itself.
  trials: List<Trial>,
}

Diagnosis<V: Owned + Copy + Shown, E: Shown> is Shown {
  fn text(self) -> Text { report.describe(self) }
}

pub data Trial { guarantee: Guarantee, effect: Effect }

pub type Effect =
  // No failure was found.
  | helps
  // The same choices, as far as they're still legal, make the logic fail.
  | still_fails
  // Those choices pass, but others don't.
  | fails_another_way

// Start the same setup with `:replay` of these to see the failure again.
pub fn Diagnosis.choices(self) -> List<Choice> { @stale_reads.map(stale => stale.choice) }

pub fn diagnose<V: Owned + Copy, E>(
  setup: Setup<V>,
  found: [Choice],
  logic: fn(edit Replica<V>) fails E,
) -> Diagnosis<V, E> {
  failure = reduction.reduce(setup, found, logic)
  known = failure.choices()
  chosen = Rules.of(setup.guarantees)
  passing: List<Rules> = if known.is_empty() {
    []
  } else {
    remedies.weakest_passing(setup, known, logic)
  }

  needs = passing.map(rules => rules.beyond(chosen)).sorted_by(added => added.size)
  trials = worth_trying(chosen, passing).map(guarantee => {
    stronger = Setup { ..setup, guarantees: setup.guarantees + [guarantee] }
    Trial { guarantee, effect: effect_under(stronger, known, passing, logic) }
  })

  Failure { error, stale_reads } = take failure
  Diagnosis { error, stale_reads, needs, trials }
}

// Of all the limits on staleness, this has the longest that's enough by itself, if one is.
fn worth_trying(chosen: Rules, passing: [Rules]) -> List<Guarantee> {
  var stronger = guarantees.separate_guarantees + [:causal]
  for rules in passing {
    if rules.beyond(chosen) is [:staleness_limit(limit)] { stronger.push(:staleness_limit(limit)) }
  }

  stronger.push(:strong)
  stronger.filter(guarantee => not chosen.has(guarantee))
}

fn effect_under<V: Owned + Copy, E>(
  setup: Setup<V>,
  known: [Choice],
  passing: [Rules],
  logic: fn(edit Replica<V>) fails E,
) -> Effect {
  if passing.any(rules => Rules.of(setup.guarantees).implies(rules)) { return :helps }
  if search.attempt(setup, :replay(known), logic) is none {
    :fails_another_way
  } else {
    :still_fails
  }
}
