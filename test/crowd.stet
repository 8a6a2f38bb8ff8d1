// Checks that a crowd of 5000 clients hides nothing from a check, with each of 20 seeds.

import replica { Choice, Diagnosis, Replica, Setup }

data NoSetting {}

fn bill_after_crowd(edit store: Replica<Int>, tries: Int) fails NoSetting {
  store.put("ops", "setting", 1)
  for index in 0..5000 { _ = store.get("request {index}", "setting") }
  for _ in 0..tries {
    if store.get("billing", "setting") is not none { return }
  }

  fail NoSetting {}
}

fn blames_billing(seed: Int, tries: Int) -> Bool {
  first = Choice { client: "billing", call: :get, key: "setting", nth: 1, behind: 1 }
  _ = Setup<Int> { seed }.check(
    (edit store) => bill_after_crowd(edit store, tries)
  ) catch Diagnosis(found) {
    return found.choices() == List.filled_by(tries, index => Choice { ..first, nth: index + 1 })
  }

  false
}

fn main() -> u8 {
  for seed in 0..20 {
    for tries in [1, 3] {
      if not blames_billing(seed, tries) {
        Log.line("with seed {seed}, billing's {tries} stale reads weren't found")
        return 1
      }
    }
  }

  0
}
