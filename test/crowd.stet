// Checks that a crowd of 5000 clients hides nothing from a check, with each of 20 seeds.

import replica { Setup }
import /tests/helpers { diagnosis_of, stale_gets }
import /tests/scenarios { bill_after_crowd }

fn blames_billing(seed: Int, tries: Int) -> Bool {
  found = diagnosis_of(Setup<Int> { seed }, (edit store) => bill_after_crowd(edit store, tries))
  found.choices() == stale_gets("billing", "setting", 1, tries)
}

fn main() -> u8 {
  for seed in 0..20 {
    for tries in [1, 3] {
      if not blames_billing(seed, tries) {
        Log.line("with seed {seed}, billing's {tries} stale reads weren't found")
        return 1
      }
    }
  }

  0
}
