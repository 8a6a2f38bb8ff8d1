// Checks that a large `initial` doesn't slow the runs that never touch it.

import replica { Choice, Diagnosis, Replica, Setup }

data MissingRow {}

fn fixtures(count: Int) -> Map<Text, Int> {
  Map.of_pairs(List.filled_by(count, index => ("fixture/{index}", index)))
}

// Returns whether Ann can see her own row.
fn share_rows(edit store: Replica<Int>) -> Bool {
  for row in 0..10 { store.put("ann", "rows/{row}", row) }
  for row in 0..10 { _ = store.get("bo", "rows/{row}") }
  store.get("ann", "rows/1") is not none
}

fn blames_ann(setup: Setup<Int>) -> Bool {
  _ = setup.check((edit store) => {
    if not share_rows(edit store) { fail MissingRow {} }
  }) catch Diagnosis(found) {
    return found.needs == [[:read_your_writes]]
      and found.choices()
        == [Choice { client: "ann", call: :get, key: "rows/1", nth: 1, behind: 1 }]
  }

  false
}

fn is_right_in_time<E>(name: Str, work: fn() -> Bool fails E) -> Bool {
  start = Clock.monotonic()
  is_right = work()
  took = Clock.monotonic() - start
  if is_right and took <= 5s { return true }
  Log.line("{name} took {took}, right: {is_right}")
  false
}

fn main() -> u8 {
  large = Setup<Int> { initial: fixtures(100_000) }
  is_quick = is_right_in_time(
    "a pass",
    () => large.check((edit store) => { _ = share_rows(edit store) }).runs == 1000,
  ) and is_right_in_time("a diagnosis", () => blames_ann(large))
  if is_quick { 0 } else { 1 }
}
