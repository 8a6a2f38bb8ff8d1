// Explains a failure of the caller's logic.

import ./choices { Choice }
import ./reduction
import ./replica { Replica, Setup, StaleRead }
import ./search { Failure }

pub data Diagnosis<V: Owned + Copy, E> {
  // How the logic failed.
  error: E,
  // The stale reads that mattered, in order. With none, the logic fails on a perfect store too.
  stale_reads: List<StaleRead<V>>,
}

// Start the same setup with `:replay` of these to see the failure again.
pub fn Diagnosis.choices(self) -> List<Choice> { @stale_reads.map(stale => stale.choice) }

pub fn diagnose<V: Owned + Copy, E>(
  setup: Setup<V>,
  found: [Choice],
  logic: fn(edit Replica<V>) fails E,
) -> Diagnosis<V, E> {
  Failure { error, stale_reads } = reduction.reduce(setup, found, logic)
  Diagnosis { error, stale_reads }
}
