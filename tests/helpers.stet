// What the tests and the scripts share. A script can't import a .tests file.

import replica { Choice, Count, Diagnosis, Replica, Setup }

// The check has to fail.
pub fn diagnosis_of<V: Owned + Copy, E>(
  setup: Setup<V>,
  logic: fn(edit Replica<V>) fails E,
) -> Diagnosis<V, E> {
  _ = setup.check(logic) catch Diagnosis(found) { return found }
  panic("the check passed")
}

// A get that's one version behind.
pub fn stale_get(client: Str, key: Str, nth: Count) -> Choice {
  Choice { client, call: :get, key, nth, behind: 1 }
}

// So many of those in a row.
pub fn stale_gets(client: Str, key: Str, first: Count, count: Size) -> List<Choice> {
  List.filled_by(count, index => stale_get(client, key, first + index))
}
