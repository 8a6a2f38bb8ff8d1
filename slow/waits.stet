// Checks that 110 waits that ended well get no blame, with each of 20 seeds. It takes too long for
// test/, so build it with `stet build slow/waits.stet -o tmp/waits`, and run that.

import replica { Setup }
import /tests/helpers { diagnosis_of, stale_gets }
import /tests/scenarios { follow_job }

fn blames_last_tries(seed: Int, tries: Int) -> Bool {
  found = diagnosis_of(Setup<Int> { seed }, (edit store) => follow_job(edit store, tries))
  found.needs == [[:monotonic_reads]] and found.choices() == stale_gets("bo", "job", 111, tries)
}

fn main() -> u8 {
  for seed in 0..20 {
    for tries in [1, 2] {
      if not blames_last_tries(seed, tries) {
        Log.line("with seed {seed}, the diagnosis isn't of just the last {tries} gets")
        return 1
      }
    }
  }

  0
}
