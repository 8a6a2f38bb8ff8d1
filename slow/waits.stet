// Checks that 110 waits that ended well get no blame, with each of 20 seeds. It takes too long for
// test/, so build it with `stet build slow/waits.stet -o tmp/waits`, and run that.

import replica { Choice, Diagnosis, Replica, Setup }

data WentBack {}

fn follow_job(edit store: Replica<Int>, last_tries: Int) fails WentBack {
  for round in 1..=110 {
    store.put("ann", "job", round)
    while store.get("bo", "job") != round {}
  }

  for _ in 0..last_tries {
    if store.get("bo", "job") == 110 { return }
  }

  fail WentBack {}
}

fn blames_last_tries(seed: Int, tries: Int) -> Bool {
  first = Choice { client: "bo", call: :get, key: "job", nth: 111, behind: 1 }
  _ = Setup<Int> { seed }.check(
    (edit store) => follow_job(edit store, tries)
  ) catch Diagnosis(found) {
    return found.needs == [[:monotonic_reads]]
      and found.choices() == List.filled_by(tries, index => Choice { ..first, nth: 111 + index })
  }

  false
}

fn main() -> u8 {
  for seed in 0..20 {
    for tries in [1, 2] {
      if not blames_last_tries(seed, tries) {
        Log.line("with seed {seed}, the diagnosis isn't of just the last {tries} gets")
        return 1
      }
    }
  }

  0
}
