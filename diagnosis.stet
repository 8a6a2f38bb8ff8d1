// Explains a failure of the caller's logic.

import ./choices { Choice }
import ./replica { StaleRead }
import ./search { Failure }

pub data Diagnosis<V: Owned + Copy, E> {
  // How the logic failed.
  error: E,
  // The stale reads that made it fail, in order.
  stale_reads: List<StaleRead<V>>,
}

// Start the same setup with `:replay` of these to see the failure again.
pub fn Diagnosis.choices(self) -> List<Choice> { @stale_reads.map(stale => stale.choice) }

pub fn diagnose<V: Owned + Copy, E>(take found: Failure<V, E>) -> Diagnosis<V, E> {
  Failure { error, stale_reads } = take found
  Diagnosis { error, stale_reads }
}
